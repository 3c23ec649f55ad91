import ./census { Census, changed_middle }
import ./drafts
import ./numbering
import ./plain_tokens as plain
import ./tokens { long_size }

fn cut(first: [u8], second: [u8], middle: Gap, batch_size: Size = usual_batch_size) -> Tokens {
  require middle.first.end <= first.size, middle.second.end <= second.size, batch_size > 0

  counted = Census.of(into_paragraphs(first, second, middle, numbering.new_seed(), batch_size))
  finer(counted.paragraphs, counted.is_balanced, batch_size)
}

fn Tokens.spans(self) -> List<Span> { List.filled_by(@list.size, i => @span(i)) }

test "only what changed is cut into words" {
  same = "This sentence is in both drafts."
  first = "Start.\n\nMoved on.\n\n{same} Old words.\n\nEnd."
  second = "Start.\n\n{same} New words.\n\nMoved on.\n\nEnd."
  tokens = cut(first, second, changed_middle(first, second))
  texts = tokens.spans()[..tokens.first_count].map(span => span.of(first).utf8_lossy())
  expect texts == ["Moved on.", same, "Old", "words."]
}

// Equal keys have to go with equal numbers, and different keys with different ones.
fn are_numbered(keys: [List<u8>], numbers: [u32]) -> Bool {
  keys.map(key => keys.find(key)) == numbers.map(number => numbers.find(number))
}

fn check_against_plain(first: [u8], second: [u8], batch_size: Size) {
  middle = changed_middle(first, second)
  expect middle == plain.changed_middle(first, second)

  tokens = cut(first, second, middle, batch_size)
  (of_first, of_second) = plain.cut(first, second, middle)
  expect tokens.first_count == of_first.size
  expect tokens.spans() == (of_first + of_second).map(token => token.span)

  // A phrase may go on past the end of its gap.
  all = tokens.everything()
  inner =
    all.without(min(of_first.size, of_second.size) / 3, min(of_first.size, of_second.size) / 4)
  (words, phrases) = (
    plain.token_keys(of_first + of_second),
    plain.phrase_keys(of_first) + plain.phrase_keys(of_second),
  )
  for gap in [all, inner] {
    items = List.filled_by(gap.first.size() + gap.second.size(), place => gap.item(place))
    expect are_numbered(items.map(i => words[i]), keys.token_keys(tokens, gap))
    expect are_numbered(items.map(i => phrases[i]), keys.phrase_keys(tokens, gap))
  }
}

test "tokens and phrases match the plain version's" (seed: u32, batch_size: u8) {
  (first, second) = drafts.pair(seed)
  check_against_plain(first, second, 1 + Int(batch_size))
}

test "a token may be too long for its size to be stored" {
  long = "a".repeat(long_size + each(-1, 0, 1))
  check_against_plain("x {long}b  {long}c\n\n{long}", "{long}\n\ny {long}c {long}b \n", 100)
}
