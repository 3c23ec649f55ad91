// Two drafts as a list of tokens, each of which is a word, a sentence or a paragraph.
import ./gap { Gap, TokenGap }
import ./prose { Span }

// A phrase needs this many bytes before a match is taken to be more than chance.
pub const phrase_size = 24

pub type Kind = word | sentence | paragraph

// There can be a token for every word, so it's packed: its start in 48 bits, its size in 14 and its
// kind in 2. One of `long_size` bytes or more is stored as that long.
pub data Token { bits: u64 }

pub const long_size = (1 << 14) - 1

pub inline fn Token.new(span: Span, kind: Kind) -> Token {
  Token { bits: (u64(span.start) << 16) | u64((min(span.size(), long_size) << 2) | Int(kind)) }
}

pub inline fn Token.start(self) -> Size { Int(@bits >> 16) }

pub inline fn Token.stored_size(self) -> Size { Int(@shape() >> 2) }

pub inline fn Token.shape(self) -> u16 { u16.wrap(@bits) }

pub inline fn Token.is_a(self, kind: Kind) -> Bool { Int(@bits & 3) == Int(kind) }

// The first draft's tokens, followed by the second's. Two are equal if their kinds and texts are.
pub type Tokens {
  pub readonly first: [u8],
  pub readonly second: [u8],
  pub readonly middle: Gap,  // the bytes that the tokens were cut from
  pub readonly seed: u64,    // for their hashes
  pub readonly list: List<Token> = [],
  pub readonly first_count: Size = 0,
}

// Returns the drafts with no tokens yet.
pub fn Tokens.new(first: [u8], second: [u8], middle: Gap, seed: u64) -> Tokens {
  require middle.first.end <= first.size, middle.second.end <= second.size

  Tokens { first, second, middle, seed }
}

// The tokens have to be in order, and have all the words of the middle and no others.
pub fn Tokens.replace(edit self, take list: List<Token>, first_count: Size) {
  (@list, @first_count) = (list, first_count)
}

// Takes the same drafts in another case, which has the same boundaries.
pub fn Tokens.in_another_case(take self, first: [u8], second: [u8]) -> Tokens {
  require first.size == @first.size, second.size == @second.size

  Tokens {
    first,
    second,
    middle: @middle,
    seed: @seed,
    list: take @list,
    first_count: @first_count,
  }
}

pub fn Tokens.everything(self) -> TokenGap {
  TokenGap {
    first: Span { start: 0, end: @first_count },
    second: Span { start: @first_count, end: @list.size },
  }
}

pub inline fn Tokens.text_of(self, i: Size) -> [u8] {
  if i < @first_count { @first } else { @second }
}

pub inline fn Tokens.draft_end(self, i: Size) -> Size {
  if i < @first_count { @first_count } else { @list.size }
}

// Returns where a token starts in its own draft.
pub inline fn Tokens.start(self, i: Size) -> Size { @list[i].start() }

pub inline fn Tokens.is_paragraph(self, i: Size) -> Bool { @list[i].is_a(:paragraph) }

pub inline fn Tokens.size(self, i: Size) -> Size {
  size = @list[i].stored_size()
  if size < long_size { size } else { @measure(i) }
}

// Only spaces come between one token and the next.
fn Tokens.measure(self, i: Size) -> Size {
  end = if i < @first_count { @middle.first.end } else { @middle.second.end }
  next = if i + 1 < @draft_end(i) { @start(i + 1) } else { end }
  prose.skip_spaces_back(@text_of(i), next) - @start(i)
}

pub inline fn Tokens.span(self, i: Size) -> Span {
  Span { start: @start(i), end: @start(i) + @size(i) }
}

// Returns the bytes from the start of the first of these tokens to the end of the last.
pub inline fn Tokens.covered(self, part: Span) -> Span {
  if part.size() == 0 { return Span { start: 0, end: 0 } }
  Span { start: @start(part.start), end: @span(part.end - 1).end }
}

// Returns the bytes between the tokens before a gap and those after it.
pub fn Tokens.around(self, gap: TokenGap) -> Gap {
  (first, second) = (gap.first, gap.second)
  Gap {
    first: Span {
      start: if first.start > 0 { @span(first.start - 1).end } else { @middle.first.start },
      end: if first.end < @first_count { @start(first.end) } else { @middle.first.end },
    },
    second: Span {
      start: if second.start > @first_count {
        @span(second.start - 1).end
      } else {
        @middle.second.start
      },
      end: if second.end < @list.size { @start(second.end) } else { @middle.second.end },
    },
  }
}

// Leaves out the spaces between the tokens.
pub fn Tokens.text_size(self, part: Span) -> Size {
  var total: Size = 0
  for i in part.start..part.end { total += @size(i) }
  total
}

pub inline fn Tokens.are_equal(self, i: Size, j: Size) -> Bool {
  (ours, theirs) = (@list[i], @list[j])
  if ours.shape() != theirs.shape() { return false }
  if ours.stored_size() > short_size { return @span(i).of(@text_of(i)) == @span(j).of(@text_of(j)) }
  short_text(@text_of(i), ours) == short_text(@text_of(j), theirs)
}

// Nearly all words fit in two numbers, which takes no branch on their size.
pub const short_size = 16

const byte_masks: List<(u64, u64)> =
  List.filled_by(short_size + 1, size => { (low_bytes(min(size, 8)), low_bytes(max(size - 8, 0))) })

fn low_bytes(count: Int) -> u64 {
  if count == 8 { u64.max_value() } else { (u64(1) << (8 * count)) - 1 }
}

pub inline fn short_text(text: [u8], token: Token) -> (u64, u64) {
  at = token.start()
  (low, high) = if at + short_size <= text.size {
    (text.load_le64(at), text.load_le64(at + 8))
  } else {
    (text[at..].load_le64_padded(), text[min(at + 8, text.size)..].load_le64_padded())
  }

  masks = byte_masks[token.stored_size()]
  (low & masks.0, high & masks.1)
}
