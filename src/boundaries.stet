// Says where words, sentences and paragraphs start and end, a byte at a time. Only claims use this,
// and it calls none of the program's code.
import ./prose { Grain, Span }

pub spec fn is_blank(byte: u8) -> Bool { byte is ' ' | 9..=13 }

pub spec fn newlines_in(text: [u8]) -> Int { text.count(byte => byte == '\n') }

pub spec fn is_in_word(text: [u8], at: Int) -> Bool {
  0 <= at < text.size and not is_blank(text[at])
}

// A byte-order mark is spacing if it's a draft's first three bytes. So the functions that take a
// `draft` need all of one, and those that take a `text` need a part that has no such mark.
pub spec fn bom_size(draft: [u8]) -> Int {
  if draft.size >= 3 and draft[0] == 0xef and draft[1] == 0xbb and draft[2] == 0xbf { 3 } else { 0 }
}

// A place inside a byte-order mark counts too.
pub spec fn splits_word(draft: [u8], at: Int) -> Bool {
  is_in_word(draft, at - 1) and is_in_word(draft, at) and at != bom_size(draft)
}

// Where the spaces that come just before a position start.
pub spec fn spaces_start(text: [u8], at: Int) -> Int {
  require 0 <= at <= text.size
  claim 0 <= result <= at and every i in result..at { is_blank(text[i]) }
  claim result == 0 or not is_blank(text[result - 1])

  if at > 0 and is_blank(text[at - 1]) { spaces_start(text, at - 1) } else { at }
}

// Where the spaces from a position on end.
pub spec fn spaces_end(text: [u8], at: Int) -> Int {
  require 0 <= at <= text.size
  decreases text.size - at
  claim at <= result <= text.size and every i in at..result { is_blank(text[i]) }
  claim result == text.size or not is_blank(text[result])

  if at < text.size and is_blank(text[at]) { spaces_end(text, at + 1) } else { at }
}

// A word starts here that's the draft's first, or the first after a blank line.
pub spec fn starts_paragraph(draft: [u8], at: Int) -> Bool {
  is_in_word(draft, at)
    and (spaces_start(draft, at) == bom_size(draft)
      or newlines_in(draft[spaces_start(draft, at)..at]) >= 2)
}

// A word ends here that's the text's last, or the last before a blank line.
pub spec fn ends_paragraph(text: [u8], at: Int) -> Bool {
  is_in_word(text, at - 1)
    and (spaces_end(text, at) == text.size or newlines_in(text[at..spaces_end(text, at)]) >= 2)
}

pub spec fn are_whole_paragraphs(draft: [u8], start: Int, end: Int) -> Bool {
  start < end and starts_paragraph(draft, start) and ends_paragraph(draft, end)
}

// A word ends here that's the last of the text or of its line, or that ends with . or ! or ?.
pub spec fn ends_sentence(text: [u8], at: Int) -> Bool {
  if not is_in_word(text, at - 1) or is_in_word(text, at) { return false }
  next = spaces_end(text, at)
  next == text.size or newlines_in(text[at..next]) >= 1 or text[at - 1] is '.' | '!' | '?'
}

pub spec fn ends_unit(grain: Grain, text: [u8], at: Int) -> Bool {
  match grain {
    :paragraph => ends_paragraph(text, at)
    :sentence => ends_sentence(text, at)
  }
}

// The first end of a unit after a position.
pub spec fn unit_end(grain: Grain, text: [u8], at: Int) -> Int {
  require 0 <= at < text.size
  decreases text.size - at
  claim at < result <= text.size

  if at + 1 == text.size or ends_unit(grain, text, at + 1) {
    at + 1
  } else {
    unit_end(grain, text, at + 1)
  }
}

// The sentences or the paragraphs of a text, if it's taken to start at `from`.
pub spec fn units_from(grain: Grain, text: [u8], from: Int) -> [Span] {
  require 0 <= from <= text.size <= Size.largest()
  decreases text.size - from

  start = spaces_end(text, from)
  if start == text.size { return [] }
  end = unit_end(grain, text, start)
  [Span { start, end }] + units_from(grain, text, end)
}

// One part of a text, taken as if it were all of it.
pub spec data Part { text: List<u8>, span: Span }

pub spec fn Part.is_in_word(self, at: Int) -> Bool {
  @span.start <= at < @span.end and is_in_word(@text, at)
}

pub spec fn Part.starts_word(self, at: Int) -> Bool { @is_in_word(at) and not @is_in_word(at - 1) }

pub spec fn Part.ends_word(self, at: Int) -> Bool { @is_in_word(at - 1) and not @is_in_word(at) }

// Where the word that comes just before a position starts.
pub spec fn Part.word_start(self, at: Int) -> Int {
  decreases at
  claim min(at, @span.start) <= result <= at and not @is_in_word(result - 1)
  claim every i in result..at { @is_in_word(i) }

  if @is_in_word(at - 1) { @word_start(at - 1) } else { at }
}

pub spec fn Part.words(self) -> [Span] { @words_before(@span.end + 1) }

// The words whose ends are less than `limit`.
pub spec fn Part.words_before(self, limit: Int) -> [Span] {
  decreases limit

  if limit <= @span.start { return [] }
  end = limit - 1
  if @ends_word(end) {
    @words_before(end) + [Span { start: @word_start(end), end }]
  } else {
    @words_before(end)
  }
}
