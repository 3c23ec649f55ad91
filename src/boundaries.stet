// Says where words and paragraphs start and end, a byte at a time. Only claims use this, and it
// calls none of the program's code.

pub spec fn is_blank(byte: u8) -> Bool { byte is ' ' | 9..=13 }

pub spec fn newlines_in(text: [u8]) -> Int { text.count(byte => byte == '\n') }

pub spec fn is_in_word(text: [u8], at: Int) -> Bool {
  0 <= at < text.size and not is_blank(text[at])
}

pub spec fn splits_word(text: [u8], at: Int) -> Bool {
  is_in_word(text, at - 1) and is_in_word(text, at)
}

// Where the spaces that come just before a position start.
pub spec fn spaces_start(text: [u8], at: Int) -> Int {
  require 0 <= at <= text.size
  claim 0 <= result <= at and every i in result..at { is_blank(text[i]) }
  claim result == 0 or not is_blank(text[result - 1])

  if at > 0 and is_blank(text[at - 1]) { spaces_start(text, at - 1) } else { at }
}

// Where the spaces from a position on end.
pub spec fn spaces_end(text: [u8], at: Int) -> Int {
  require 0 <= at <= text.size
  decreases text.size - at
  claim at <= result <= text.size and every i in at..result { is_blank(text[i]) }
  claim result == text.size or not is_blank(text[result])

  if at < text.size and is_blank(text[at]) { spaces_end(text, at + 1) } else { at }
}

// A word starts here that's the text's first, or the first after a blank line.
pub spec fn starts_paragraph(text: [u8], at: Int) -> Bool {
  is_in_word(text, at)
    and (spaces_start(text, at) == 0 or newlines_in(text[spaces_start(text, at)..at]) >= 2)
}

// A word ends here that's the text's last, or the last before a blank line.
pub spec fn ends_paragraph(text: [u8], at: Int) -> Bool {
  is_in_word(text, at - 1)
    and (spaces_end(text, at) == text.size or newlines_in(text[at..spaces_end(text, at)]) >= 2)
}

pub spec fn are_whole_paragraphs(text: [u8], start: Int, end: Int) -> Bool {
  start < end and starts_paragraph(text, start) and ends_paragraph(text, end)
}
