// Cuts two drafts into tokens, which are as large as they can be. A paragraph that both drafts have
// equally often is one token. Any other is cut into sentences, and those in turn into words.
import parallel
import ./gap { Gap, TokenGap }
import ./keys { are_balanced, token_keys }
import ./prose { Grain, Span }

// A phrase needs this many bytes before a match is taken to be more than chance.
pub const phrase_size = 24

// A core cuts about this many bytes at a time.
const usual_batch_size = 1 << 17

type Kind = word | sentence | paragraph

// There can be a token for every word, so it's packed: its start in 48 bits, its size in 14 and its
// kind in 2. One of `long_size` bytes or more is stored as that long.
pub data Token { bits: u64 }

const long_size = (1 << 14) - 1

inline fn Token.new(span: Span, kind: Kind) -> Token {
  Token { bits: (u64(span.start) << 16) | u64((min(span.size(), long_size) << 2) | Int(kind)) }
}

pub inline fn Token.start(self) -> Size { Int(@bits >> 16) }

pub inline fn Token.stored_size(self) -> Size { Int(@shape() >> 2) }

pub inline fn Token.shape(self) -> u16 { u16.wrap(@bits) }

inline fn Token.is_a(self, kind: Kind) -> Bool { Int(@bits & 3) == Int(kind) }

// The first draft's tokens, followed by the second's. Two are equal if their kinds and texts are.
pub type Tokens {
  pub readonly first: [u8],
  pub readonly second: [u8],
  pub readonly middle: Gap,
  pub readonly seed: u64,
  pub readonly list: List<Token> = [],
  pub readonly first_count: Size = 0,
}

// Cuts some bytes of each draft into paragraphs.
pub fn Tokens.of_paragraphs(
  first: [u8],
  second: [u8],
  middle: Gap,
  seed: u64,
  batch_size: Size = usual_batch_size,
) -> Tokens {
  require middle.first.end <= first.size, middle.second.end <= second.size, batch_size > 0

  var tokens = Tokens { first, second, middle, seed }
  tokens.join(
    paragraphs(first, middle.first, batch_size),
    paragraphs(second, middle.second, batch_size),
  )

  tokens
}

// Cuts the paragraphs that don't stay whole into sentences, and those in turn into words unless
// they're long and both drafts have them equally often.
pub fn finer(
  take coarse: Tokens,
  stays_whole: [Bool],
  batch_size: Size = usual_batch_size,
) -> Tokens {
  require stays_whole.size == coarse.list.size, batch_size > 0

  var tokens = coarse
  tokens.cut_into_sentences(stays_whole, batch_size)
  tokens.cut_changed_sentences(batch_size)
  tokens
}

fn paragraphs(text: [u8], part: Span, batch_size: Size) -> List<List<Token>> {
  require batch_size > 0

  parallel.map(Grain.paragraph.sections(text, part, batch_size), section => {
    var spans = List<Span>()
    prose.add_paragraphs(text, section, edit spans)
    spans.map(span => Token.new(span, :paragraph))
  })
}

fn Tokens.join(edit self, take of_first: List<List<Token>>, take of_second: List<List<Token>>) {
  @first_count = of_first.sum(batch => batch.size)
  var batches = of_first
  batches.append(of_second)
  @list =
    filled_in_parts(batches.map(batch => batch.size), (i, edit part) => part.copy_from(batches[i]))
}

inline fn filled_in_parts(sizes: [Size], fill: pure fn(Int, edit [Token])) -> List<Token> {
  var bounds: List<Int> = [0]
  for i, size in sizes { bounds.push(bounds[i] + size) }
  var list = List.filled(bounds[sizes.size], Token { bits: 0 })
  parallel.parts(edit list, bounds, fill)
  list
}

fn Tokens.cut_into_sentences(edit self, stays_whole: [Bool], batch_size: Size) {
  (of_first, of_second) = @batches(batch_size)
  var batches = parallel.map(of_first + of_second, batch => @sentences_of(batch, stays_whole))
  later = batches.split_off(of_first.size)
  @join(batches, later)
}

simd fn Tokens.sentences_of(self, batch: Span, stays_whole: [Bool]) -> List<Token> {
  var made = List<Token>(), text = @text_of(batch.start)
  @go_through(batch, stays_whole, (uncut, whole) => {
    if uncut is some(part) {
      Grain.sentence.add_for_each_unit(text, part, span => Token.new(span, :sentence), edit made)
    }

    if whole is some(token) { made.push(token) }
  })

  made
}

fn Tokens.cut_changed_sentences(edit self, batch_size: Size) {
  var stays_whole = are_balanced(token_keys(self, @everything()), @first_count)
  stays_whole.parallel_chunks(
    batch_size,
    (start, edit part) => for i in 0..part.size {
      token = @list[start + i]
      part[i] = token.is_a(:paragraph) | (part[i] & (token.stored_size() >= phrase_size))
    },
  )

  @cut_into_words(stays_whole, batch_size)
}

// A sentence that found no match may have been edited, so this cuts it into words if the other side
// of its gap has any text. Returns the same gaps, counted in the new tokens.
pub fn Tokens.cut_sentences_in(edit self, gaps: [TokenGap]) -> List<TokenGap> {
  var sentences = List<Size>()
  var wider = List<TokenGap>()
  var first_gain: Size = 0
  var second_gain: Size = 0
  for gap in gaps {
    (first_start, second_start) = (gap.first.start + first_gain, gap.second.start + second_gain)
    if not gap.is_one_sided() {
      first_gain += @add_sentences(gap.first, edit sentences)
      second_gain += @add_sentences(gap.second, edit sentences)
    }

    wider.push(TokenGap {
      first: Span { start: first_start, end: gap.first.end + first_gain },
      second: Span { start: second_start, end: gap.second.end + second_gain },
    })
  }

  if sentences.is_empty() { return wider }

  var stays_whole = List.filled(@list.size, true)
  for i in sentences { stays_whole[i] = false }
  @cut_into_words(stays_whole, usual_batch_size)

  // The second draft's tokens come after all of the first's.
  for edit gap in wider {
    gap.second = Span { start: gap.second.start + first_gain, end: gap.second.end + first_gain }
  }

  wider
}

// Lists the sentences among some tokens. Returns how many more tokens their words would make.
fn Tokens.add_sentences(self, part: Span, edit sentences: List<Size>) -> Size {
  var gain: Size = 0
  for i in part.start..part.end {
    if not @list[i].is_a(:sentence) { continue }
    sentences.push(i)
    gain += prose.count_words(@span(i).of(@text_of(i))) - 1
  }

  gain
}

// There are many words, so they're counted first, and then written just once.
fn Tokens.cut_into_words(edit self, stays_whole: [Bool], batch_size: Size) {
  (of_first, of_second) = @batches(batch_size)
  batches = of_first + of_second
  counts = parallel.map(batches, batch => @count_with_words(batch, stays_whole))
  @list =
    filled_in_parts(counts, (i, edit part) => @fill_with_words(batches[i], stays_whole, edit part))
  @first_count = counts[..of_first.size].sum()
}

simd fn Tokens.count_with_words(self, batch: Span, stays_whole: [Bool]) -> Size {
  var count: Size = 0, text = @text_of(batch.start)
  @go_through(batch, stays_whole, (uncut, whole) => {
    if uncut is some(part) { count += prose.words_in(text, part) }
    if whole is not none { count += 1 }
  })

  count
}

simd fn Tokens.fill_with_words(self, batch: Span, stays_whole: [Bool], edit made: [Token]) {
  var count: Size = 0, text = @text_of(batch.start)
  @go_through(batch, stays_whole, (uncut, whole) => {
    if uncut is some(part) {
      count += prose.fill_with_words(text, part, span => Token.new(span, :word), edit made[count..])
    }

    if whole is some(token) {
      made[count] = token
      count += 1
    }
  })
}

// Divides each draft's tokens into batches of about `size` bytes.
fn Tokens.batches(self, size: Size) -> (List<Span>, List<Span>) {
  (@batches_of(@everything().first, size), @batches_of(@everything().second, size))
}

fn Tokens.batches_of(self, draft: Span, size: Size) -> List<Span> {
  var batches = List<Span>(), start = draft.start
  while start < draft.end {
    limit = @start(start) + size
    end = start + @list[start..draft.end].partition_point(token => token.start() < limit)
    batches.push(Span { start, end })
    start = end
  }

  batches
}

// Visits each token that stays whole, along with the bytes of the others just before it.
inline fn Tokens.go_through(self, batch: Span, stays_whole: [Bool], visit: fn(Span?, Token?)) {
  var from = batch.start
  for i in batch.start..=batch.end {
    if i < batch.end and not stays_whole[i] { continue }
    uncut: Span? = if from < i { @covered(Span { start: from, end: i }) } else { none }
    visit(uncut, if i < batch.end { @list[i] } else { none })
    from = i + 1
  }
}

// Takes the same drafts in another case, which has the same boundaries.
pub fn Tokens.in_another_case(take self, first: [u8], second: [u8]) -> Tokens {
  require first.size == @first.size, second.size == @second.size

  Tokens {
    first,
    second,
    middle: @middle,
    seed: @seed,
    list: take @list,
    first_count: @first_count,
  }
}

pub fn Tokens.everything(self) -> TokenGap {
  TokenGap {
    first: Span { start: 0, end: @first_count },
    second: Span { start: @first_count, end: @list.size },
  }
}

pub inline fn Tokens.text_of(self, i: Size) -> [u8] {
  if i < @first_count { @first } else { @second }
}

pub inline fn Tokens.draft_end(self, i: Size) -> Size {
  if i < @first_count { @first_count } else { @list.size }
}

// Returns where a token starts in its own draft.
pub inline fn Tokens.start(self, i: Size) -> Size { @list[i].start() }

pub inline fn Tokens.is_paragraph(self, i: Size) -> Bool { @list[i].is_a(:paragraph) }

pub inline fn Tokens.size(self, i: Size) -> Size {
  size = @list[i].stored_size()
  if size < long_size { size } else { @measure(i) }
}

// Only spaces come between one token and the next.
fn Tokens.measure(self, i: Size) -> Size {
  end = if i < @first_count { @middle.first.end } else { @middle.second.end }
  next = if i + 1 < @draft_end(i) { @start(i + 1) } else { end }
  prose.skip_spaces_back(@text_of(i), next) - @start(i)
}

pub inline fn Tokens.span(self, i: Size) -> Span {
  Span { start: @start(i), end: @start(i) + @size(i) }
}

// Returns the bytes from the start of the first of these tokens to the end of the last.
pub inline fn Tokens.covered(self, part: Span) -> Span {
  if part.size() == 0 { return Span { start: 0, end: 0 } }
  Span { start: @start(part.start), end: @span(part.end - 1).end }
}

// Returns the bytes between the tokens before a gap and those after it.
pub fn Tokens.around(self, gap: TokenGap) -> Gap {
  (first, second) = (gap.first, gap.second)
  Gap {
    first: Span {
      start: if first.start > 0 { @span(first.start - 1).end } else { @middle.first.start },
      end: if first.end < @first_count { @start(first.end) } else { @middle.first.end },
    },
    second: Span {
      start: if second.start > @first_count {
        @span(second.start - 1).end
      } else {
        @middle.second.start
      },
      end: if second.end < @list.size { @start(second.end) } else { @middle.second.end },
    },
  }
}

// Leaves out the spaces between the tokens.
pub fn Tokens.text_size(self, part: Span) -> Size {
  var total: Size = 0
  for i in part.start..part.end { total += @size(i) }
  total
}

pub inline fn Tokens.are_equal(self, i: Size, j: Size) -> Bool {
  (ours, theirs) = (@list[i], @list[j])
  if ours.shape() != theirs.shape() { return false }
  if ours.stored_size() > short_size { return @span(i).of(@text_of(i)) == @span(j).of(@text_of(j)) }
  short_text(@text_of(i), ours) == short_text(@text_of(j), theirs)
}

// Nearly all words fit in two numbers, which takes no branch on their size.
pub const short_size = 16

const byte_masks: List<(u64, u64)> =
  List.filled_by(short_size + 1, size => { (low_bytes(min(size, 8)), low_bytes(max(size - 8, 0))) })

fn low_bytes(count: Int) -> u64 {
  if count == 8 { u64.max_value() } else { (u64(1) << (8 * count)) - 1 }
}

pub inline fn short_text(text: [u8], token: Token) -> (u64, u64) {
  at = token.start()
  (low, high) = if at + short_size <= text.size {
    (text.load_le64(at), text.load_le64(at + 8))
  } else {
    (text[at..].load_le64_padded(), text[min(at + 8, text.size)..].load_le64_padded())
  }

  masks = byte_masks[token.stored_size()]
  (low & masks.0, high & masks.1)
}
