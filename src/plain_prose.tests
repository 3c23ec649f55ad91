// Words, sentences and paragraphs, found a byte at a time. This calls none of the program's code.
import ./prose { Span }

pub fn is_blank(byte: u8) -> Bool { byte is ' ' | '\t' | '\n' | '\r' | 11 | 12 }

pub fn lower(text: [u8]) -> List<u8> {
  text.map(byte => if byte is 'A'..='Z' { byte - 'A' + 'a' } else { byte })
}

pub fn whole(text: [u8]) -> Span { Span { start: 0, end: text.size } }

// Leaves out a byte-order mark.
pub fn body(draft: [u8]) -> Span {
  Span { start: if draft.starts_with("\u{feff}") { 3 } else { 0 }, end: draft.size }
}

pub fn words(text: [u8], part: Span) -> List<Span> {
  var found = List<Span>()
  for at in part.start..part.end {
    if is_blank(text[at]) { continue }
    start = if at > part.start and not is_blank(text[at - 1]) {
      found.remove(found.size - 1).start
    } else {
      at
    }

    found.push(Span { start, end: at + 1 })
  }

  found
}

pub fn words_of(text: [u8]) -> List<List<u8>> {
  words(text, whole(text)).map(word => copy text[word.start..word.end])
}

pub fn sentences(text: [u8], part: Span) -> List<Span> {
  group_words(text, part, (last_byte, newlines) => newlines >= 1 or last_byte is '.' | '!' | '?')
}

pub fn paragraphs(text: [u8], part: Span) -> List<Span> {
  group_words(text, part, (_, newlines) => newlines >= 2)
}

// `is_break` gets the last byte of a word, and the number of newlines before the next word.
fn group_words(text: [u8], part: Span, is_break: fn(u8, Int) -> Bool) -> List<Span> {
  var groups = List<Span>()
  for word in words(text, part) {
    if groups.last() is some(group)
        and not is_break(text[group.end - 1], text[group.end..word.start].count(b => b == '\n')) {
      groups[groups.size - 1] = Span { start: group.start, end: word.end }
    } else {
      groups.push(word)
    }
  }

  groups
}
