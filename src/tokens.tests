import ./drafts
import ./plain_tokens as plain

test "only what changed is cut into words" {
  same = "This sentence is in both drafts."
  first = "Start.\n\nMoved on.\n\n{same} Old words.\n\nEnd."
  second = "Start.\n\n{same} New words.\n\nMoved on.\n\nEnd."
  tokens = cut(first, second, changed_middle(first, second))
  texts = tokens.spans[..tokens.first_count].map(span => span.of(first).utf8_lossy())
  expect texts == ["Moved on.", same, "Old", "words."]
}

// Equal keys have to go with equal numbers, and different keys with different ones.
fn are_numbered(keys: [List<u8>], numbers: [u32]) -> Bool {
  keys.map(key => keys.find(key)) == numbers.map(number => numbers.find(number))
}

test "tokens and phrases match the plain version's" (seed: u32) {
  (first, second) = drafts.pair(seed)
  middle = changed_middle(first, second)
  expect middle == plain.changed_middle(first, second)

  tokens = cut(first, second, middle)
  (of_first, of_second) = plain.cut(first, second, middle)
  expect tokens.first_count == of_first.size
  expect tokens.spans == (of_first + of_second).map(token => token.span)
  expect are_numbered(plain.token_keys(of_first + of_second), tokens.ids)
  expect are_numbered(
    plain.phrase_keys(of_first) + plain.phrase_keys(of_second),
    tokens.phrase_ids(),
  )
}
