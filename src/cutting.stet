// Cuts two drafts into tokens, which are as large as they can be. A paragraph that both drafts have
// equally often is one token. Any other is cut into sentences, and those in turn into words.
import parallel
import ./gap { Gap, TokenGap }
import ./keys { are_balanced, token_keys }
import ./prose { Grain, Span }
import ./tokens { Token, Tokens, phrase_size }

// A core cuts about this many bytes at a time.
const usual_batch_size = 1 << 17

// Cuts some bytes of each draft into paragraphs.
pub fn into_paragraphs(
  first: [u8],
  second: [u8],
  middle: Gap,
  seed: u64,
  batch_size: Size = usual_batch_size,
) -> Tokens {
  require middle.first.end <= first.size, middle.second.end <= second.size, batch_size > 0

  var tokens = Tokens.new(first, second, middle, seed)
  join(
    edit tokens,
    paragraphs(first, middle.first, batch_size),
    paragraphs(second, middle.second, batch_size),
  )

  tokens
}

// Cuts the paragraphs that don't stay whole into sentences, and those in turn into words unless
// they're long and both drafts have them equally often.
pub fn finer(
  take coarse: Tokens,
  stays_whole: [Bool],
  batch_size: Size = usual_batch_size,
) -> Tokens {
  require stays_whole.size == coarse.list.size, batch_size > 0

  var tokens = coarse
  cut_into_sentences(edit tokens, stays_whole, batch_size)
  cut_changed_sentences(edit tokens, batch_size)
  tokens
}

fn paragraphs(text: [u8], part: Span, batch_size: Size) -> List<List<Token>> {
  require batch_size > 0

  parallel.map(Grain.paragraph.sections(text, part, batch_size), section => {
    var spans = List<Span>()
    prose.add_paragraphs(text, section, edit spans)
    spans.map(span => Token.new(span, :paragraph))
  })
}

fn join(edit tokens: Tokens, take of_first: List<List<Token>>, take of_second: List<List<Token>>) {
  first_count = of_first.sum(batch => batch.size)
  var batches = of_first
  batches.append(of_second)
  list =
    filled_in_parts(batches.map(batch => batch.size), (i, edit part) => part.copy_from(batches[i]))
  tokens.replace(list, first_count)
}

inline fn filled_in_parts(sizes: [Size], fill: pure fn(Int, edit [Token])) -> List<Token> {
  var bounds: List<Int> = [0]
  for i, size in sizes { bounds.push(bounds[i] + size) }
  var list = List.filled(bounds[sizes.size], Token { bits: 0 })
  parallel.parts(edit list, bounds, fill)
  list
}

fn cut_into_sentences(edit tokens: Tokens, stays_whole: [Bool], batch_size: Size) {
  (of_first, of_second) = in_batches(tokens, batch_size)
  var batches =
    parallel.map(of_first + of_second, batch => sentences_of(tokens, batch, stays_whole))
  later = batches.split_off(of_first.size)
  join(edit tokens, batches, later)
}

simd fn sentences_of(tokens: Tokens, batch: Span, stays_whole: [Bool]) -> List<Token> {
  var made = List<Token>(), text = tokens.text_of(batch.start)
  go_through(tokens, batch, stays_whole, (uncut, whole) => {
    if uncut is some(part) {
      Grain.sentence.add_for_each_unit(text, part, span => Token.new(span, :sentence), edit made)
    }

    if whole is some(token) { made.push(token) }
  })

  made
}

fn cut_changed_sentences(edit tokens: Tokens, batch_size: Size) {
  var stays_whole = are_balanced(token_keys(tokens, tokens.everything()), tokens.first_count)
  stays_whole.parallel_chunks(
    batch_size,
    (start, edit part) => for i in 0..part.size {
      token = tokens.list[start + i]
      part[i] = token.is_a(:paragraph) | (part[i] & (token.stored_size() >= phrase_size))
    },
  )

  cut_into_words(edit tokens, stays_whole, batch_size)
}

// A sentence that found no match may have been edited, so this cuts it into words if the other side
// of its gap has any text. Returns the same gaps, counted in the new tokens.
pub fn cut_sentences_in(edit tokens: Tokens, gaps: [TokenGap]) -> List<TokenGap> {
  var sentences = List<Size>(), wider = List<TokenGap>()
  var first_gain: Size = 0, second_gain: Size = 0
  for gap in gaps {
    (first_start, second_start) = (gap.first.start + first_gain, gap.second.start + second_gain)
    if not gap.is_one_sided() {
      first_gain += add_sentences(tokens, gap.first, edit sentences)
      second_gain += add_sentences(tokens, gap.second, edit sentences)
    }

    wider.push(TokenGap {
      first: Span { start: first_start, end: gap.first.end + first_gain },
      second: Span { start: second_start, end: gap.second.end + second_gain },
    })
  }

  if sentences.is_empty() { return wider }

  var stays_whole = List.filled(tokens.list.size, true)
  for i in sentences { stays_whole[i] = false }
  cut_into_words(edit tokens, stays_whole, usual_batch_size)

  // The second draft's tokens come after all of the first's.
  for edit gap in wider {
    gap.second = Span { start: gap.second.start + first_gain, end: gap.second.end + first_gain }
  }

  wider
}

// Lists the sentences among some tokens. Returns how many more tokens their words would make.
fn add_sentences(tokens: Tokens, part: Span, edit sentences: List<Size>) -> Size {
  var gain: Size = 0
  for i in part.start..part.end {
    if not tokens.list[i].is_a(:sentence) { continue }
    sentences.push(i)
    gain += prose.count_words(tokens.span(i).of(tokens.text_of(i))) - 1
  }

  gain
}

// There are many words, so they're counted first, and then written just once.
fn cut_into_words(edit tokens: Tokens, stays_whole: [Bool], batch_size: Size) {
  (of_first, of_second) = in_batches(tokens, batch_size)
  batches = of_first + of_second
  counts = parallel.map(batches, batch => count_with_words(tokens, batch, stays_whole))
  list = filled_in_parts(
    counts,
    (i, edit part) => fill_with_words(tokens, batches[i], stays_whole, edit part),
  )
  tokens.replace(list, counts[..of_first.size].sum())
}

simd fn count_with_words(tokens: Tokens, batch: Span, stays_whole: [Bool]) -> Size {
  var count: Size = 0, text = tokens.text_of(batch.start)
  go_through(tokens, batch, stays_whole, (uncut, whole) => {
    if uncut is some(part) { count += prose.words_in(text, part) }
    if whole is not none { count += 1 }
  })

  count
}

simd fn fill_with_words(tokens: Tokens, batch: Span, stays_whole: [Bool], edit made: [Token]) {
  var count: Size = 0, text = tokens.text_of(batch.start)
  go_through(tokens, batch, stays_whole, (uncut, whole) => {
    if uncut is some(part) {
      count += prose.fill_with_words(text, part, span => Token.new(span, :word), edit made[count..])
    }

    if whole is some(token) {
      made[count] = token
      count += 1
    }
  })
}

// Divides each draft's tokens into batches of about `size` bytes.
fn in_batches(tokens: Tokens, size: Size) -> (List<Span>, List<Span>) {
  (
    batches_of(tokens, tokens.everything().first, size),
    batches_of(tokens, tokens.everything().second, size),
  )
}

fn batches_of(tokens: Tokens, draft: Span, size: Size) -> List<Span> {
  var batches = List<Span>(), start = draft.start
  while start < draft.end {
    limit = tokens.start(start) + size
    end = start + tokens.list[start..draft.end].partition_point(token => token.start() < limit)
    batches.push(Span { start, end })
    start = end
  }

  batches
}

// Visits each token that stays whole, along with the bytes of the others just before it.
inline fn go_through(tokens: Tokens, batch: Span, stays_whole: [Bool], visit: fn(Span?, Token?)) {
  var from = batch.start
  for i in batch.start..=batch.end {
    if i < batch.end and not stays_whole[i] { continue }
    uncut: Span? = if from < i { tokens.covered(Span { start: from, end: i }) } else { none }
    visit(uncut, if i < batch.end { tokens.list[i] } else { none })
    from = i + 1
  }
}
