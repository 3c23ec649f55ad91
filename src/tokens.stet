// Cuts two drafts into tokens, which are as large as they can be. A paragraph that both drafts have
// equally often is one token. Any other is cut into sentences, and those in turn into words.
import ./gap { Gap }
import ./numbering
import ./prose { Span }
import ./stretches

// A phrase needs this many bytes before a match is taken to be more than chance.
pub const phrase_size = 24

// The first draft's tokens, followed by the second's. Each span is a place in its own draft.
pub type Tokens {
  pub readonly spans: List<Span>,
  pub readonly ids: List<u32>,  // These are equal for tokens of the same grain and text.
  pub readonly id_count: Size,  // Every id is below this, and so is every phrase's.
  pub readonly first_count: Size,
}

type Grain = paragraph | sentence | word
data Token { span: Span, id: u32 }

// One draft, partway through being cut.
data Cutting { tokens: List<Token> = [], uncut: List<Span> }

// Returns what's left of the drafts without the identical paragraphs at their starts and ends.
pub fn changed_middle(first: [u8], second: [u8]) -> Gap {
  start = prose.after_last_blank_line(first[..stretches.common_prefix(first, second)])
  suffix = first.last_items(stretches.common_suffix(first[start..], second[start..]))
  tail_size = suffix.size - prose.before_first_blank_line(suffix)
  Gap {
    first: Span { start, end: first.size - tail_size },
    second: Span { start, end: second.size - tail_size },
  }
}

pub fn cut(first: [u8], second: [u8], middle: Gap) -> Tokens {
  require middle.first.end <= first.size, middle.second.end <= second.size

  var of_first = Cutting { uncut: [middle.first] }, of_second = Cutting { uncut: [middle.second] }
  var id_count: Size = 0
  for grain in Grain.all {
    var units = List<Span>()
    grain.add_units(first, of_first.uncut, edit units)
    first_count = units.size
    grain.add_units(second, of_second.uncut, edit units)

    numbers = number_items(
      units.size,
      i => units[i].of(if i < first_count { first } else { second }),
      numbering.hash_text,
    )

    var surplus = List.filled(units.size, i32(0))
    for i, number in numbers {
      surplus[number] += if i < first_count { 1 } else { -1 }
    }

    of_first.settle(grain, units[..first_count], numbers[..first_count], surplus, id_count)
    of_second.settle(grain, units[first_count..], numbers[first_count..], surplus, id_count)
    id_count += units.size
  }

  first_count = of_first.tokens.size
  count = first_count + of_second.tokens.size
  var spans = List<Span>(), ids = List<u32>()
  spans.reserve(count)
  ids.reserve(count)
  for tokens in [of_first.tokens[..], of_second.tokens[..]] {
    for token in tokens {
      spans.push(token.span)
      ids.push(token.id)
    }
  }

  Tokens { spans, ids, id_count, first_count }
}

inline fn number_items<T: Equal>(
  count: Size,
  item: pure fn(Size) -> [T],
  hash: pure fn([T], u64) -> u32,
) -> List<u32> {
  // With a seed that's known, a draft could be written so that all its words collide.
  numbering.first_equal(
    count,
    u64(Random.below(Int.max_value())),
    (start, seed, edit hashes) => for i in 0..hashes.size {
      hashes[i] = hash(item(start + i), seed)
    },
    (earlier, later, _) => Int(item(earlier) == item(later)),
  )
}

fn Grain.add_units(self, text: [u8], parts: [Span], edit units: List<Span>) {
  for part in parts {
    match self {
      :paragraph => prose.add_paragraphs(text, part, edit units)
      :sentence => prose.add_sentences(text, part, edit units)
      :word => prose.add_words(text, part, edit units)
    }
  }
}

// `surplus` is how many more times the first draft has the unit than the second.
fn Grain.stays_whole(self, unit: Span, surplus: Int) -> Bool {
  match self {
    :paragraph => surplus == 0
    :sentence => surplus == 0 and unit.size() >= phrase_size
    :word => true
  }
}

// Merges the units that stay whole into the tokens, and leaves the others for the next grain.
fn Cutting.settle(
  edit self,
  grain: Grain,
  units: [Span],
  numbers: [u32],
  surplus: [i32],
  first_id: Size,
) {
  earlier = @tokens.take()
  @uncut.clear()
  var next: Size = 0
  for i, span in units {
    if not grain.stays_whole(span, surplus[numbers[i]]) {
      @uncut.push(span)
      continue
    }

    while next < earlier.size and earlier[next].span.start < span.start {
      @tokens.push(earlier[next])
      next += 1
    }

    @tokens.push(Token { span, id: u32(first_id + numbers[i]) })
  }

  @tokens.extend(earlier[next..])
}

// Numbers the phrase that starts at each token: the fewest tokens that have `phrase_size` bytes, or
// else the rest of that draft's. Phrases are equal if their tokens are, however they're spaced.
pub fn Tokens.phrase_ids(self) -> List<u32> {
  var lengths = List<u8>()
  add_phrase_lengths(@spans[..@first_count], edit lengths)
  add_phrase_lengths(@spans[@first_count..], edit lengths)
  number_items(@ids.size, i => @ids[i..i + lengths[i]], numbering.hash_ids)
}

fn add_phrase_lengths(spans: [Span], edit lengths: List<u8>) {
  var end: Size = 0, size = 0
  for start, span in spans {
    while size < phrase_size and end < spans.size {
      size += spans[end].size()
      end += 1
    }

    lengths.push(u8(end - start))
    size -= span.size()
  }
}
