import ./drafts
import ./plain_reuse

// Checks the pairs against the plain rules, and returns them.
fn checked_pairs(first: [u8], list: [Edit], second: [u8]) -> List<Pair> {
  pairs = find(first, list, second).pairs
  expect pairs.map(pair => (pair.place, pair.list)) == plain_reuse.pairs(first, list, second)
  pairs
}

// Takes a deletion and an insertion.
fn count_pairs(first: [u8], second: [u8]) -> Size {
  checked_pairs(first, [:delete(copy first), :insert(copy second)], second).size
}

test "a piece has at least eight words" {
  (seven, eight) = ("a b c d e f g", "a b c d e f g h")
  expect count_pairs(eight, eight) == 1
  expect count_pairs(seven, eight) == 0 and count_pairs(eight, seven) == 0
}

test "a piece ends at a blank line, and not at a line break" {
  whole = "a b c d e f g h"
  expect count_pairs("a b c d\r\ne f g h", whole) == 1
  expect count_pairs("a b c d\r\n \r\ne f g h", whole) == 0
}

test "a phrase in a part that's too short to be a piece isn't a second copy" {
  expect count_pairs("a b c d\n\na b c d e f g h", "a b c d w x y z\n\na b c d") == 1
}

test "at least half of the words of each piece have to stay" {
  (eight, nine) = ("a b c d e f g h", "a b c d v w x y z")
  expect count_pairs(eight, "a b c d w x y z") == 1
  expect count_pairs(eight, nine) == 0 and count_pairs(nine, eight) == 0
}

test "pieces that differ too much get no second choice" {
  rewritten = "a b c d e f 1 2 3 4 5 6 7"
  expect count_pairs("a b c d e f g h i j", "a x c d x f g h i j") == 1
  expect count_pairs("a b c d e f g h i j", "{rewritten}\n\na x c d x f g h i j") == 0
}

test "moved text is never a piece, or a second copy of a phrase" {
  (moved, stays) = ("a b c d e f g h", "s".repeat(99))
  for (first, second, count) in [
    ("{moved}\n\n{stays}", "{stays}\n\n{moved}", 0),
    ("{moved}\n\n{moved} i\n\n{stays}", "{stays}\n\n{moved}\n\n{moved} j", 1),
  ] {
    expect checked_pairs(first, compare.compare(first, second), second).size == count
  }
}

test "a U+FEFF that starts a piece is part of its first word" {
  (first, second) = ("s \u{feff}a b c d e f g h", "s a b c d e f g h")
  list: List<Edit> = [:keep(2), :delete(copy first.bytes[2..]), :insert(copy second.bytes[2..])]
  expect checked_pairs(first, list, second)[0].list[1..3]
    == [:delete(copy "\u{feff}a".bytes), :insert(copy "a".bytes)]
}

test "the pairs are the ones that the plain rules give" (seed: u32) {
  for (first, second) in [drafts.reused_pair(seed), drafts.pair(seed, scale: 2)] {
    _ = checked_pairs(first, compare.compare(first, second), second)
  }
}

test "many of the generated drafts have a pair, and some have several" {
  counts = List.filled_by(100, seed => {
    (first, second) = drafts.reused_pair(seed)
    find(first, compare.compare(first, second), second).pairs.size
  })

  expect counts.count(count => count > 0) >= 40 and counts.count(count => count > 1) >= 10
}
