// Decides which tokens of the first draft stay in the second. Here, a Gap's spans count tokens.
import ./chain { Run }
import ./gap { Gap }
import ./omissions { Needed, Omitted }
import ./prose { Span }
import ./tokens { Tokens, phrase_size }

// A match of up to this many bytes, such as "of the", means nothing in the middle of a rewrite.
const max_coincidence_size = 8

// Where a search has met a key in each draft: a token's index, `unseen` or `repeated`.
data Places { first: u32 = unseen, second: u32 = unseen }

const unseen = u32.max_value()
const repeated = unseen - 1

// Every search leaves `places` as it found it, so that it only takes time for its own gap.
type Search { tokens: read Tokens, ids: [u32], omitted: read Omitted, places: List<Places> }

// Returns the gaps between the tokens that stay, in order. Fails if a marker doesn't stay.
pub fn find_gaps(tokens: Tokens, first: [u8], omitted: Omitted = Omitted {}) -> List<Gap> {
  everything = tokens.everything()
  (phrases, ids) = (tokens.phrase_numbers(everything), tokens.token_numbers(everything))
  var search = Search { tokens, ids, omitted, places: List.filled(ids.size, Places {}) }
  var whole = List<Gap>()
  search.add_gap(everything, edit whole)

  // A unique phrase can mislead, if it has moved across a lot of text that repeats.
  anchored = search.split_at_nearest(phrases, search.split_at_unique(phrases, whole))
  unanchored = search.split_at_nearest(phrases, whole)
  is_misled = search.changed_weight(unanchored) < search.changed_weight(anchored)
  coarse = if is_misled { unanchored } else { anchored }

  // A marker's weight may be too low, which only matters to a choice that leaves it in a gap.
  search.fail_if_markers_in(anchored)
  search.fail_if_markers_in(coarse)

  fine = search.split_at_nearest(ids, search.split_at_unique(ids, coarse))
  without_coincidences(tokens, first, fine)
}

// Splits each gap at keys that both of its sides have just once. `keys` has one for each token.
fn Search.split_at_unique(edit self, keys: [u32], gaps: [Gap]) -> List<Gap> {
  var smaller = List<Gap>()
  for gap in gaps {
    var rest = gap
    for run in chain.heaviest(@unique_runs(keys, gap)) {
      @add_gap(rest.up_to(run.first, run.second), edit smaller)
      rest = rest.starting_at(run.first + run.length, run.second + run.length)
    }

    @add_gap(rest, edit smaller)
  }

  smaller
}

fn Search.unique_runs(edit self, keys: [u32], gap: Gap) -> List<Run> {
  for i in gap.first.start..gap.first.end { note_place(edit @places[keys[i]].first, i) }
  for i in gap.second.start..gap.second.end { note_place(edit @places[keys[i]].second, i) }

  var runs = List<Run>()
  for first in gap.first.start..gap.first.end {
    places = @places[keys[first]]
    if places.first >= repeated or places.second >= repeated { continue }

    second = Int(places.second)
    weight = @tokens.span(first).size() + @omitted.first.weight_in(@tokens.span(first))
    if edit runs.last() is some(run)
        and run.first + run.length == first
        and run.second + run.length == second {
      run.length += 1
      run.weight += weight
    } else {
      runs.push(Run { first, second, length: 1, weight })
    }
  }

  @forget(keys, gap)
  runs
}

fn note_place(edit place: u32, index: Size) {
  place = if place == unseen { u32(index) } else { repeated }
}

// Splits each gap at the nearest key that both sides have, again and again. This finds the way
// through text that repeats itself, where no key is unique.
fn Search.split_at_nearest(edit self, keys: [u32], gaps: [Gap]) -> List<Gap> {
  var smaller = List<Gap>()
  for gap in gaps {
    var rest = gap
    while @nearest_match(keys, rest) is some((first, second)) {
      @add_gap(rest.up_to(first, second), edit smaller)
      rest = @trimmed(rest.starting_at(first + 1, second + 1))
    }

    @add_gap(rest, edit smaller)
  }

  smaller
}

// Reads both sides in step until one has a key that the other has had. The time that this takes is
// in proportion to the distance to the match. That's measured in bytes, since one token may be a
// word and another a paragraph.
fn Search.nearest_match(edit self, keys: [u32], gap: Gap) -> (Size, Size)? {
  if gap.is_one_sided() { return none }

  offset = @position(gap.second.start) - @position(gap.first.start)
  var found: (Size, Size)? = none, first = gap.first.start, second = gap.second.start
  while found is none and (first < gap.first.end or second < gap.second.end) {
    is_first_behind = second == gap.second.end
      or (first < gap.first.end and @position(first) + offset <= @position(second))
    if is_first_behind {
      edit places = @places[keys[first]]
      places.first = min(places.first, u32(first))
      if places.second != unseen { found = (first, Int(places.second)) }
      first += 1
    } else {
      edit places = @places[keys[second]]
      places.second = min(places.second, u32(second))
      if places.first != unseen { found = (Int(places.first), second) }
      second += 1
    }
  }

  @forget(keys, gap.up_to(first, second))
  found
}

// Returns where a token starts in its full draft.
fn Search.position(self, token: Size) -> Size {
  omissions = if token < @tokens.first_count { @omitted.first } else { @omitted.second }
  omissions.full_position(@tokens.span(token).start)
}

fn Search.forget(edit self, keys: [u32], gap: Gap) {
  for key in keys[gap.first.start..gap.first.end] { @places[key] = Places {} }
  for key in keys[gap.second.start..gap.second.end] { @places[key] = Places {} }
}

fn Search.add_gap(self, gap: Gap, edit gaps: List<Gap>) {
  rest = @trimmed(gap)
  if rest.first.size() > 0 or rest.second.size() > 0 { gaps.push(rest) }
}

// Leaves out the tokens that the two sides have in common at their starts, and then at their ends.
fn Search.trimmed(self, gap: Gap) -> Gap {
  first = @ids[gap.first.start..gap.first.end]
  second = @ids[gap.second.start..gap.second.end]
  prefix = first.common_prefix(second).size
  gap.without(prefix, first[prefix..].common_suffix(second[prefix..]).size)
}

fn Search.changed_weight(self, gaps: [Gap]) -> Int {
  gaps.sum(gap => {
    @tokens.text_size(gap.first)
      + @omitted.first.weight_in(@tokens.covered(gap.first))
      + @tokens.text_size(gap.second)
      + @omitted.second.weight_in(@tokens.covered(gap.second))
  })
}

fn Search.fail_if_markers_in(self, gaps: [Gap]) {
  var markers = List<Size>()
  for gap in gaps {
    markers.extend(@omitted.first.markers_in(@tokens.covered(gap.first)))
  }

  if not markers.is_empty() { fail Needed { markers } }
}

// Joins two rewritten passages that have only a short word or two between them.
fn without_coincidences(tokens: Tokens, first: [u8], gaps: [Gap]) -> List<Gap> {
  var joined = List<Gap>()
  for i, gap in gaps {
    if edit joined.last() is some(last)
        and is_rewrite(tokens, gaps[i - 1])
        and is_rewrite(tokens, gap)
        and is_coincidence(tokens, first, Span { start: last.first.end, end: gap.first.start }) {
      last = last.up_to(gap.first.end, gap.second.end)
    } else {
      joined.push(gap)
    }
  }

  joined
}

fn is_rewrite(tokens: Tokens, gap: Gap) -> Bool {
  not gap.is_one_sided()
    and max(tokens.text_size(gap.first), tokens.text_size(gap.second)) >= phrase_size
}

// A paragraph that stayed is never a coincidence, however short it is.
fn is_coincidence(tokens: Tokens, first: [u8], kept: Span) -> Bool {
  tokens.text_size(kept) <= max_coincidence_size
    and not List
      .filled_by(kept.size(), i => tokens.start(kept.start + i))
      .any(start => prose.starts_paragraph(first, start))
}
