import ./plain_prose as plain

fn add_words(text: [u8], part: Span, edit words: List<Span>) {
  var found = List.filled(words_in(text, part), part)
  expect fill_with_words(text, part, word => word, edit found) == found.size
  words.append(found)
}

fn add_sentences(text: [u8], part: Span, edit sentences: List<Span>) {
  Grain.sentence.add_units(text, part, edit sentences)
}

fn texts(text: Str, add: fn([u8], Span, edit List<Span>)) -> List<Text> {
  var spans = List<Span>()
  add(text, plain.whole(text), edit spans)
  spans.map(span => span.of(text).utf8_lossy())
}

expect texts(" don't\tpay 3.14,\r\nZoë ", add_words) == ["don't", "pay", "3.14,", "Zoë"]
expect texts("Is it 3.14? Yes \nit is.", add_sentences) == ["Is it 3.14?", "Yes", "it is."]
expect texts("\n a\n b \r\n \r\n  c\n\n\nd\n", add_paragraphs) == ["a\n b", "c", "d"]

expect first_words(" a bb c ", 2) == " a bb".bytes and last_words(" a bb c ", 2) == "bb c ".bytes
expect first_words(" a ", 9) == " a".bytes and last_words(" a ", 9) == "a ".bytes
expect count_newlines("line\n".repeat(99)) == 99

test "only ASCII white space separates words" {
  for byte in 0..256 { expect is_space(u8(byte)) == plain.is_blank(u8(byte)) }
}

table Fragment | text: Str {
  letter       | "a"
  long_word    | "abcdefghijklmnopqrstuvwxyzé0123456789abcdefghijklmnopqrstuvwx"
  space        | " "
  newline      | "\n"
  crlf         | "\r\n"
  stop         | "."
  question     | "?"
}

test "vectors find what a plain loop does, in any part" (
  fragments: List<Fragment>,
  head: u8,
  tail: u8,
) {
  joined = fragments.map(fragment => fragment.text).join("")
  text = joined.bytes
  start = min(Int(head), text.size)
  for part in [plain.whole(text), Span { start, end: max(start, text.size - tail) }] {
    var words = List<Span>(), sentences = List<Span>(), paragraphs = List<Span>()
    add_words(text, part, edit words)
    add_sentences(text, part, edit sentences)
    add_paragraphs(text, part, edit paragraphs)
    expect words == plain.words(text, part)
    expect sentences == plain.sentences(text, part)
    expect paragraphs == plain.paragraphs(text, part)
    expect count_words(part.of(text)) == words.size
  }

  all_words = plain.words(text, plain.whole(text))
  for count in 0..all_words.size + 2 {
    expect first_words(text, count) == text[..all_words.first_items(count).last()?.end else 0]
    expect last_words(text, count)
      == text[(all_words.last_items(count).first()?.start else text.size)..]
  }

  expected = plain.paragraphs(text, plain.whole(text))
  for at, byte in text {
    if plain.is_blank(byte) { continue }
    expect starts_paragraph(text, at) == expected.any(paragraph => paragraph.start == at)
    expect ends_paragraph(text, at + 1) == expected.any(paragraph => paragraph.end == at + 1)
  }
}

test "a boundary is found wherever it is in a block" {
  for size in 1..140 {
    word = "a".repeat(size)
    expect texts(word, add_words) == [word]
    expect texts("{word} {word}", add_words) == [word, word]
    expect texts("{word}! {word}", add_sentences) == ["{word}!", word]
    expect texts("{word}\n\n{word}", add_paragraphs) == [word, word]
  }
}
