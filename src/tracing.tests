import ./excerpts { Marker, Markers }
import ./omissions { Extra }

const mark = " {"#".repeat(marker_size - 2)} "
const stretch = " stands for all of this text,\n\nwhich both drafts have "

// Takes two drafts that have a * for the stretch, and a list that's right once they're abridged.
fn is_carried_over(first: Str, list: [Edit], second: Str) -> Bool {
  marker = Marker {
    first: first.find_or_end('*'),
    second: second.find_or_end('*'),
    extra: Extra { size: stretch.size - marker_size },
  }

  (short_first, short_second) = (first.replace("*", mark), second.replace("*", mark))
  markers = Markers.check(
    [marker],
    short_first,
    short_second,
    first.replace("*", stretch),
    second.replace("*", stretch),
  ) else panic("the marker is true")
  var text = Excerpts.with_room_for(0, 0)
  text.add(short_first, short_second, markers)
  expect edits.is_sound(short_first, list, short_second)
  carries_over(text, list)
}

fn delete(text: Str) -> Edit { :delete(copy text.bytes) }

fn insert(text: Str) -> Edit { :insert(copy text.bytes) }

test "a list carries over if it keeps the marker, whatever it does around it" {
  expect is_carried_over("old a*b", [delete("old"), insert("newer"), :keep(25)], "newer a*b")
  expect is_carried_over(
    "a*b\n\nc",
    [:paste(Span { start: 26, end: 27 }), insert("\n\n"), :keep(24), delete("\n\n"), :cut(1)],
    "c\n\na*b",
  )
}

test "a marker can't be deleted, inserted or moved" {
  expect not is_carried_over("a*b", [delete("a{mark}b"), insert("a{mark}b")], "a*b")
  expect not is_carried_over("a*b", [:cut(24), :paste(Span { start: 0, end: 24 })], "a*b")
}

test "a marker can't be matched with text that only looks like it" {
  expect not is_carried_over("a*b{mark}c", [:keep(47)], "a{mark}b*c")
}

test "an edit can't end at a marker or inside it, where the full draft may have a word" {
  size = each(1, 2, 22, 23)
  expect not is_carried_over("a*b", [:keep(size), :keep(24 - size)], "a*b")
}
