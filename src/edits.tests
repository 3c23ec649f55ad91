fn delete(text: Str) -> Edit { :delete(copy text.bytes) }

fn insert(text: Str) -> Edit { :insert(copy text.bytes) }

fn paste(start: Size, end: Size) -> Edit { :paste(Span { start, end }) }

expect apply("a red hat", [:keep(2), delete("red"), insert("blue"), :keep(4)]) == "a blue hat".bytes
expect apply("ab\n\ncd", [paste(4, 6), :cut(2), :keep(2), :cut(2), paste(0, 2)]) == "cd\n\nab".bytes
expect apply("", []).is_empty()

test "edits that don't fit the draft are refused" {
  expect apply("abc", [:keep(2)]) fails Misfit {}
  expect apply("abc", [:keep(4)]) fails Misfit {}
  expect apply("abc", [delete("abd")]) fails Misfit {}
  expect apply("abc", [:keep(3), paste(2, 4)]) fails Misfit {}
}

test "a sound list gives the second draft, and splits no word of either" {
  expect is_sound("a cat", [:keep(2), delete("cat"), insert("car")], "a car")
  expect not is_sound("a cat", [:keep(2), delete("cat"), insert("cab")], "a car")
  expect not is_sound("a cat", [:keep(5)], "a cat sat")
  expect not is_sound("a cat", [:keep(4), delete("t"), insert("r")], "a car")
  expect not is_sound("a cat", [:keep(5), insert("s")], "a cats")
  expect not is_sound("a cats", [:keep(5), delete("s")], "a cat")
}

test "a wrong checkpoint can't get a list through" {
  list: List<Edit> = [:keep(2), delete("cat"), insert("car")]
  checkpoint = Checkpoint { count: each(0..5), first_at: each(0..7), second_at: each(0..7) }
  is_right = (checkpoint.count, checkpoint.first_at, checkpoint.second_at) is (0, 0, 0)
    | (1, 2, 2)
    | (2, 5, 2)
    | (3, 5, 5)
  expect is_sound("a cat", list, "a car", [checkpoint]) == is_right
  expect not is_sound("a cat", list, "a cab", [checkpoint])
}

// The list gives this second draft, so only its moves can be at fault.
fn has_sound_moves(first: Str, list: [Edit], second: Str) -> Bool {
  expect apply(first, list) == second.bytes
  is_sound(first, list, second)
}

test "a sound list moves only whole paragraphs" {
  expect has_sound_moves(
    "a b\n\nc",
    [:cut(3), delete("\n\n"), :keep(1), insert("\n \n"), paste(0, 3)],
    "c\n \na b",
  )

  // It's only the start or the end of a paragraph in the first draft.
  expect not has_sound_moves(
    "a b",
    [:cut(1), delete(" "), :keep(1), insert("\n\n"), paste(0, 1)],
    "b\n\na",
  )
  expect not has_sound_moves("a\nb", [paste(2, 3), insert("\n\n"), :keep(2), :cut(1)], "b\n\na\n")

  // Or in the second.
  expect not has_sound_moves("a\n\nb", [:cut(1), :keep(3), insert("\n"), paste(0, 1)], "\n\nb\na")
  expect not has_sound_moves("a\n\nb", [paste(3, 4), insert(" "), :keep(3), :cut(1)], "b a\n\n")

  // It takes spaces along, or is empty.
  expect not has_sound_moves(
    "a\n\nb",
    [:cut(3), :keep(1), insert("\n\n"), paste(0, 3)],
    "b\n\na\n\n",
  )
  expect not has_sound_moves("a", [:cut(0), :keep(1), paste(0, 0)], "a")
}

test "a byte-order checkpoint is no part of a word or a paragraph, but a later U+FEFF is" {
  bom = "\u{feff}"
  expect is_sound("{bom}a", [delete(bom), :keep(1)], "a")
  expect not is_sound("{bom}a", [:keep(2), :keep(2)], "{bom}a")
  expect not is_sound("{bom}{bom}a", [:keep(3), delete(bom), :keep(1)], "{bom}a")
  expect has_sound_moves("{bom}a", [:keep(3), :cut(1), paste(3, 4)], "{bom}a")
  expect not has_sound_moves("{bom}a", [:cut(4), paste(0, 4)], "{bom}a")
}

test "a sound list pastes each cut once, and nothing else" {
  expect not has_sound_moves("a", [:cut(1)], "")
  expect not has_sound_moves("a", [:keep(1), insert("\n\n"), paste(0, 1)], "a\n\na")
  expect not has_sound_moves("a", [:cut(1), paste(0, 1), insert("\n\n"), paste(0, 1)], "a\n\na")
  expect not has_sound_moves("a\n\nb", [:cut(1), paste(3, 4), :keep(3)], "b\n\nb")
}
