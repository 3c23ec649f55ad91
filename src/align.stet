// Decides which tokens of the first draft stay in the second.
import parallel
import ./chain { Run }
import ./cutting
import ./gap { TokenGap }
import ./keys { phrase_keys, token_keys }
import ./omissions { Needed, Omitted }
import ./prose { Span }
import ./tokens { Tokens, phrase_size }

// A match of up to this many bytes, such as "of the", means nothing in the middle of a rewrite.
const max_coincidence_size = 8

// A core takes this many gaps at a time, or `tokens_per_gap` times as many tokens.
const usual_batch_size = 256
const tokens_per_gap = 64

// In a gap with more pairs of tokens than this, it's quicker to number them than to try each pair.
const max_pairs = 256

// Each new search reads both drafts, so they stop once this many have gained less than an eighth.
const max_poor_searches = 2

// What the second side has of a key, if it isn't the index of just one token.
const unseen: u32 = 0
const repeated = u32.max_value()

// A search of one gap, by a key for each of its tokens. Tokens whose keys are equal are too. Two
// tokens are partners if they're the only ones with their key, unless `by_rare_keys` adds more.
type Search {
  tokens: read Tokens,
  omitted: read Omitted,
  whole: TokenGap,
  keys: [u32],          // the first side's, and then the second's
  partners: List<u32>,  // for each of the first side's keys
  batch_size: Size,
} where batch_size > 0

// How often each side has a key.
data KeyCount { first: u32 = 0, second: u32 = 0 }

// Returns the least n such that neither side has more than 2^n copies.
fn KeyCount.level(self) -> Size { (Int(max(@first, @second)) - 1).bit_width() }

// Returns the gaps between the tokens that stay, in order, and may cut some sentences into words
// to narrow them. Fails if a marker doesn't stay.
pub fn find_gaps(
  edit tokens: Tokens,
  omitted: Omitted = Omitted {},
  batch_size: Size = usual_batch_size,
) -> List<TokenGap> {
  require batch_size > 0

  coarse = cutting.cut_sentences_in(edit tokens, coarse_gaps(tokens, omitted, batch_size))
  fine = split_each(coarse, batch_size, (wide, edit smaller) => {
    gap = trimmed(wide, (i, j) => tokens.are_equal(i, j))
    if gap.is_empty() { return }
    if not may_have_match(tokens, gap) { return smaller.push(gap) }
    keys = token_keys(tokens, gap)
    smaller.append(Search.new(tokens, omitted, gap, keys, batch_size).split_at_anchors())
  })

  without_coincidences(tokens, fine)
}

// Returns the gaps that are left once phrases have been matched.
fn coarse_gaps(tokens: Tokens, omitted: Omitted, batch_size: Size) -> List<TokenGap> {
  require batch_size > 0

  whole = trimmed(tokens.everything(), (i, j) => tokens.are_equal(i, j))
  if whole.is_empty() { return [] }
  keys = phrase_keys(tokens, whole)
  search = Search.new(tokens, omitted, whole, keys, batch_size)

  // A unique phrase can mislead, if it has moved across a lot of text that repeats.
  anchored = search.split_at_anchors()
  unanchored = search.split_without_anchors(anchored)

  // A marker's weight may be too low, which only matters to a choice that leaves it in a gap.
  search.fail_if_markers_in(anchored)
  if search.weight_of(unanchored) >= search.weight_of(anchored) { return search.improved(anchored) }
  search.fail_if_markers_in(unanchored)
  search.improved(unanchored)
}

// Where text repeats, the nearest key may be a line that recurs, and lead the search astray. That
// strands rarer keys in the gaps of both sides. So this searches again by keys as rare as those,
// and returns the lightest gaps that it finds.
fn Search.improved(self, take gaps: List<TokenGap>) -> List<TokenGap> {
  var best = gaps, stranded = @stranded(best), tried = List<Size>(), poor_searches = 0
  if stranded.is_empty() { return best }

  counts = @count_keys()
  while poor_searches < max_poor_searches {
    var weights = [0; 33]
    for token in stranded {
      weights[counts[@second_key(token)].level()] += @tokens.size(token)
    }

    for level in tried { weights[level] = 0 }
    level = weights.find_where(weight => weight > 0 and weight == weights.max()) else break
    tried.push(level)

    other = @split_at_nearest(@by_rare_keys(counts, level).split_at_anchors())
    @fail_if_markers_in(other)
    (before, after) = (@weight_of(best), @weight_of(other))
    if 8 * after > 7 * before { poor_searches += 1 }
    if after < before {
      best = other
      stranded = @stranded(best)
    }
  }

  best
}

// Returns the second side's tokens in these gaps whose keys repeat, and are in the first side's
// too.
fn Search.stranded(self, gaps: [TokenGap]) -> List<u32> {
  var is_in_gap = List.filled(@partners.size, false), found = List<u32>()
  for gap in gaps {
    for token in gap.first.start..gap.first.end { is_in_gap[@first_key(token)] = true }
  }

  for gap in gaps {
    for token in gap.second.start..gap.second.end {
      key = @second_key(token)
      if is_in_gap.get(key) == true and @partners[key] == repeated { found.push(u32(token)) }
    }
  }

  found
}

// Counts the keys that the first side has.
fn Search.count_keys(self) -> List<KeyCount> {
  var counts = List.filled(@partners.size, KeyCount {})
  for key in @keys[..counts.size] { counts[key].first += 1 }
  for key in @keys[counts.size..] {
    if edit counts.get(key) is some(count) { count.second += 1 }
  }

  counts
}

// Returns a search that passes over the keys above a level. If both sides have one of the others
// equally often, its copies are partners in order.
fn Search.by_rare_keys(self, counts: [KeyCount], level: Size) -> Search {
  // The second side's tokens, as a linked list for each key.
  var heads = List.filled(counts.size, unseen), links = List.filled(@whole.second.size(), unseen)
  for i, key in reverse @keys[counts.size..] {
    if edit heads.get(key) is some(head) {
      links[i] = replace(edit head, u32(@whole.second.start + i))
    }
  }

  var partners = List.filled(counts.size, unseen)
  for i, key in @keys[..counts.size] {
    if counts[key].second == 0 or counts[key].level() > level { continue }
    if counts[key].first == counts[key].second {
      partners[i] = heads[key]
      heads[key] = links[partners[i] - @whole.second.start]
    } else {
      partners[i] = repeated
    }
  }

  Search {
    tokens: @tokens,
    omitted: @omitted,
    whole: @whole,
    keys: @keys,
    partners,
    batch_size: @batch_size,
  }
}

inline fn split_each(
  gaps: [TokenGap],
  batch_size: Size,
  split: pure fn(TokenGap, edit List<TokenGap>),
) -> List<TokenGap> {
  require batch_size > 0

  parallel
    .map(gaps.chunks(batch_size).list(), batch => {
      var smaller = List<TokenGap>()
      for gap in batch { split(gap, edit smaller) }
      smaller
    })
    .flatten()
}

fn may_have_match(tokens: Tokens, gap: TokenGap) -> Bool {
  if gap.is_one_sided() { return false }
  if gap.first.size() > max_pairs / gap.second.size() { return true }
  for i in gap.first.start..gap.first.end {
    for j in gap.second.start..gap.second.end {
      if tokens.are_equal(i, j) { return true }
    }
  }

  false
}

// Each key has to be the place of the first key that equals it.
fn Search.new(
  tokens: Tokens,
  omitted: Omitted,
  whole: TokenGap,
  keys: [u32],
  batch_size: Size,
) -> Search {
  require batch_size > 0

  split = whole.first.size()
  var partners = List.filled(split, unseen)
  for i, key in keys[..split] {
    if key != i { partners[key] = repeated }
  }

  for i, key in keys[split..] {
    if edit partners.get(key) is some(partner) {
      partner = if partner == unseen { u32(whole.second.start + i) } else { repeated }
    }
  }

  Search { tokens, omitted, whole, keys, partners, batch_size }
}

inline fn Search.first_key(self, token: Size) -> u32 { @keys[token - @whole.first.start] }

inline fn Search.second_key(self, token: Size) -> u32 {
  @keys[token - @whole.second.start + @whole.first.size()]
}

// Returns false for most of the keys that only one side has.
inline fn Search.may_be_shared(self, key: u32) -> Bool {
  @partners.get(key) is some(partner) and partner != unseen
}

// Returns the tokens that have partners, in the first draft's order.
fn Search.partner_runs(self) -> List<Run> {
  size = @batch_size * tokens_per_gap
  parallel
    .filled_by(@partners.size.ceil_div(size), batch => {
      partners = @partners.chunk_up_to(batch, size)
      var runs = List<Run>(), at: Size = 0
      while at < partners.size {
        second = partners[at]
        var length: Size = 1
        if second != unseen and second != repeated {
          while at + length < partners.size and partners[at + length] == Int(second) + length {
            length += 1
          }

          first = @whole.first.start + batch * size + at
          runs.push(Run {
            first,
            second,
            length,
            weight: @weight(Span { start: first, end: first + length }),
          })
        }

        at += length
      }

      runs
    })
    .flatten()
}

// Matches the heaviest chain of partners, which are the anchors, and then the nearest keys between
// them.
fn Search.split_at_anchors(self) -> List<TokenGap> {
  var between = List<TokenGap>(), rest = @whole
  for run in chain.heaviest(@partner_runs()) {
    between.push(rest.up_to(run.first, run.second))
    rest = rest.starting_at(run.first + run.length, run.second + run.length)
  }

  between.push(rest)
  @split_at_nearest(between)
}

fn Search.split_at_nearest(self, gaps: [TokenGap]) -> List<TokenGap> {
  split_each(gaps, @batch_size, (gap, edit smaller) => {
    rest_of_gap = @walk(@trimmed(gap), gap.first.end, edit smaller)
    if not rest_of_gap.is_empty() { smaller.push(rest_of_gap) }
  })
}

// Matches only the nearest keys. That's one walk from start to end, but it's likely to come to the
// gaps that the anchors left. So cores walk on from some of those, and each walk is used if it
// joins up. They don't start at anchors, since many of those may lead through one long stretch.
fn Search.split_without_anchors(self, anchored: [TokenGap]) -> List<TokenGap> {
  var starts: List<TokenGap> = [@whole]
  for i in @batch_size..anchored.size by @batch_size {
    starts.push(@trimmed(@whole.starting_at(anchored[i].first.start, anchored[i].second.start)))
  }

  ends = starts[1..].map(start => start.first.start) + [@whole.first.end]
  walks = parallel.filled_by(starts.size, i => {
    var gaps = List<TokenGap>()
    rest = @walk(starts[i], ends[i], edit gaps)
    (gaps, rest)
  })

  var gaps = List<TokenGap>(), rest = @whole
  for i, (gaps_of_walk, rest_of_walk) in walks {
    if rest == starts[i] {
      gaps.extend(gaps_of_walk)
      rest = rest_of_walk
    } else {
      rest = @walk(rest, ends[i], edit gaps)
    }
  }

  if not rest.is_empty() { gaps.push(rest) }
  gaps
}

// Splits a trimmed gap at the nearest key that both sides have, again and again, until it gets to
// the token `end` of the first draft. This finds the way through text that repeats itself, where no
// key is unique. Returns what's left of the gap.
fn Search.walk(self, gap: TokenGap, end: Size, edit gaps: List<TokenGap>) -> TokenGap {
  var rest = gap, seen = Map<u32, u32>()
  while rest.first.start < min(end, rest.first.end) {
    (first, second) = @nearest_match(rest, edit seen) else (rest.first.end, rest.second.end)
    skipped = @trimmed(rest.up_to(first, second))
    if not skipped.is_empty() { gaps.push(skipped) }
    rest = @trimmed(rest.starting_at(first, second))
  }

  rest
}

// Reads both sides in step until one has a key that the other has had. The time that this takes is
// in proportion to the distance to the match. That's measured in bytes, since one token may be a
// word and another a paragraph. `seen` is scratch space, for the first token with each key.
fn Search.nearest_match(self, gap: TokenGap, edit seen: Map<u32, u32>) -> (Size, Size)? {
  if gap.is_one_sided() { return none }

  // Clearing a map takes as long as it has ever been.
  if seen.size > 64 { seen = Map() } else { seen.clear() }

  var first = gap.first.start, second = gap.second.start, first_skip = 0, second_skip = 0
  (first_origin, second_origin) = (@first_position(first), @second_position(second))
  while first < gap.first.end or second < gap.second.end {
    if second == gap.second.end or (first < gap.first.end and first_skip <= second_skip) {
      if @may_be_shared(@first_key(first)) {
        earliest = Int(seen.get_or_insert(@first_key(first), u32(first)))
        if earliest >= gap.second.start { return (first, earliest) }
      }

      first += 1
      if first < gap.first.end { first_skip = @first_position(first) - first_origin }
    } else {
      if @may_be_shared(@second_key(second)) {
        earliest = Int(seen.get_or_insert(@second_key(second), u32(second)))
        if earliest < gap.first.end { return (earliest, second) }
      }

      second += 1
      if second < gap.second.end { second_skip = @second_position(second) - second_origin }
    }
  }

  none
}

// These return where a token starts in its full draft.
inline fn Search.first_position(self, token: Size) -> Size {
  @omitted.first.full_position(@tokens.start(token))
}

inline fn Search.second_position(self, token: Size) -> Size {
  @omitted.second.full_position(@tokens.start(token))
}

fn Search.trimmed(self, gap: TokenGap) -> TokenGap {
  trimmed(gap, (i, j) => @first_key(i) == @second_key(j) or @tokens.are_equal(i, j))
}

// Leaves out the tokens that the two sides have in common at their starts, and then at their ends.
inline fn trimmed(gap: TokenGap, are_equal: fn(Size, Size) -> Bool) -> TokenGap {
  room = min(gap.first.size(), gap.second.size())
  var prefix: Size = 0, suffix: Size = 0
  while prefix < room and are_equal(gap.first.start + prefix, gap.second.start + prefix) {
    prefix += 1
  }

  while prefix + suffix < room
      and are_equal(gap.first.end - 1 - suffix, gap.second.end - 1 - suffix) {
    suffix += 1
  }

  gap.without(prefix, suffix)
}

// Takes some tokens of either draft.
fn Search.weight(self, part: Span) -> Int {
  omissions = if part.start < @tokens.first_count { @omitted.first } else { @omitted.second }
  @tokens.text_size(part) + omissions.weight_in(@tokens.covered(part))
}

fn Search.weight_of(self, gaps: [TokenGap]) -> Int {
  parallel
    .map(gaps.chunks(@batch_size).list(), batch => {
      batch.sum(gap => @weight(gap.first) + @weight(gap.second))
    })
    .sum()
}

fn Search.fail_if_markers_in(self, gaps: [TokenGap]) {
  markers = parallel
    .map(gaps.chunks(@batch_size).list(), batch => {
      batch.flat_map(gap => copy @omitted.first.markers_in(@tokens.covered(gap.first)))
    })
    .flatten()
  if not markers.is_empty() { fail Needed { markers } }
}

// Joins two rewritten passages that have only a short word or two between them.
fn without_coincidences(tokens: Tokens, gaps: [TokenGap]) -> List<TokenGap> {
  var joined = List<TokenGap>()
  for i, gap in gaps {
    if edit joined.last() is some(last)
        and is_coincidence(tokens, Span { start: last.first.end, end: gap.first.start })
        and is_rewrite(tokens, gaps[i - 1])
        and is_rewrite(tokens, gap) {
      last = last.up_to(gap.first.end, gap.second.end)
    } else {
      joined.push(gap)
    }
  }

  joined
}

fn is_rewrite(tokens: Tokens, gap: TokenGap) -> Bool {
  not gap.is_one_sided()
    and max(tokens.text_size(gap.first), tokens.text_size(gap.second)) >= phrase_size
}

// A paragraph that stayed is never a coincidence, however short it is.
fn is_coincidence(tokens: Tokens, kept: Span) -> Bool {
  if kept.size() > max_coincidence_size or tokens.text_size(kept) > max_coincidence_size {
    return false
  }

  for i in kept.start..kept.end {
    if prose.starts_paragraph(tokens.first, tokens.start(i)) { return false }
  }

  true
}
