import random
import ./plain_prose
import ./plain_reuse

// Each paragraph is a piece.
fn matched(first: [u8], second: [u8]) -> List<(Int, Int)> {
  deleted = plain_prose.paragraphs(first, plain_prose.whole(first))
  inserted = plain_prose.paragraphs(second, plain_prose.whole(second))
  found = matches(first, deleted, second, inserted).map(it => (Int(it.deleted), Int(it.inserted)))
  expect found == plain_reuse.matches(first, deleted, second, inserted)
  found
}

test "four words in a row tie two pieces, whatever the spacing" {
  expect matched("x\n\na b c d e", "y a\nb  c\u{b}d") == [(1, 0)]
  expect matched("a b c d", each("a b c e", "a b c D", "a b cd e", "a b\n\nc d", "")).is_empty()
}

test "a phrase that either side has twice ties nothing" {
  twice = each("a b c d\n\na b c d", "a b c d a b c d")
  expect matched(twice, "a b c d").is_empty() and matched("a b c d", twice).is_empty()
}

test "words that run on into the next piece aren't a second copy" {
  expect matched("a b\n\nc d\n\na b c d", "a b c d\n\na\n\nb c d") == [(2, 0)]
}

test "a piece chooses the most ties, and then the earliest" {
  whole = "a b c d e f g h i"
  expect matched(whole, "a b c d\n\ne f g h i") == [(0, 1)]
  expect matched(whole, "f g h i\n\na b c d") == [(0, 0)]
  expect matched("f g h i\n\na b c d", whole) == [(0, 0)]
}

test "a piece that isn't chosen back has no second choice" {
  expect matched("a b c d e f\n\ng h i j k x p q r s", "a b c d e f g h i j k\n\np q r s")
    == [(0, 0)]
}

// With so few words, phrases often repeat, and pieces often have equally many ties.
fn any_pieces(edit rng: random.Rng) -> Text {
  words: List<Text> = ["a", "a\u{0}", "a-word-of-many-letters", "a-word-of-many-letter"]
  var text = ""
  for _ in 0..rng.below(100) {
    text += words[rng.below(words.size)]
    text += if rng.below(10) == 0 { "\n\n" } else if rng.below(4) == 0 { " \n" } else { " " }
  }

  text
}

test "the matches are the ones that the plain rules give" (seed: u32) {
  var rng = random.new(seed)
  first = any_pieces(edit rng)
  _ = matched(first, any_pieces(edit rng))
}
