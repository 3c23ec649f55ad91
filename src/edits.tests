fn delete(text: Str) -> Edit { :delete(copy text.bytes) }

fn insert(text: Str) -> Edit { :insert(copy text.bytes) }

fn paste(start: Size, end: Size) -> Edit { :paste(Span { start, end }) }

expect apply("a red hat", [:keep(2), delete("red"), insert("blue"), :keep(4)]) == "a blue hat".bytes
expect apply("ab\n\ncd", [paste(4, 6), :cut(2), :keep(2), :cut(2), paste(0, 2)]) == "cd\n\nab".bytes
expect apply("", []).is_empty()

test "edits that don't fit the draft are refused" {
  expect apply("abc", [:keep(2)]) fails Misfit {}
  expect apply("abc", [:keep(4)]) fails Misfit {}
  expect apply("abc", [delete("abd")]) fails Misfit {}
  expect apply("abc", [:keep(3), paste(2, 4)]) fails Misfit {}
}

test "a sound list gives the second draft, and splits no word of either" {
  expect is_sound("a cat", [:keep(2), delete("cat"), insert("car")], "a car")
  expect not is_sound("a cat", [:keep(2), delete("cat"), insert("cab")], "a car")
  expect not is_sound("a cat", [:keep(5)], "a cat sat")
  expect not is_sound("a cat", [:keep(4), delete("t"), insert("r")], "a car")
  expect not is_sound("a cat", [:keep(5), insert("s")], "a cats")
  expect not is_sound("a cats", [:keep(5), delete("s")], "a cat")
}

test "a wrong mark can't get a list through" {
  list: List<Edit> = [:keep(2), delete("cat"), insert("car")]
  mark = Mark { count: each(0..5), first_at: each(0..7), second_at: each(0..7) }
  is_right =
    (mark.count, mark.first_at, mark.second_at) is (0, 0, 0) | (1, 2, 2) | (2, 5, 2) | (3, 5, 5)
  expect is_sound("a cat", list, "a car", [mark]) == is_right
  expect not is_sound("a cat", list, "a cab", [mark])
}
