// Works out the edit list that turns one draft into another. Here, a Gap's spans count bytes.
import ./align
import ./edits { Edit }
import ./gap { Gap }
import ./moves { Move }
import ./omissions { Omitted }
import ./prose { Span }
import ./stretches
import ./tokens { Tokens }

// If the drafts are abridged, this keeps every marker, or else fails with `omissions.Needed`.
pub fn compare(first: [u8], second: [u8], omitted: Omitted = Omitted {}) -> List<Edit> {
  claim if succeeds {
    edits.fits(first, result) and edits.written(first, result) == second
  }

  claim if succeeds { edits.keeps_words_whole(first, result, second) }

  // The search isn't proved, so its answer goes through a check that is.
  list = propose(first, second, omitted)
  if not edits.is_sound(first, list, second) { panic("the comparison made a wrong edit list") }
  list
}

fn propose(first: [u8], second: [u8], omitted: Omitted) -> List<Edit> {
  middle = tokens.changed_middle(first, second)
  cut = tokens.cut(first, second, middle)
  changes = find_changes(first, second, middle, cut, align.find_gaps(cut, first, omitted))

  all_moves = moves.find(first, second, changes)
  all_sources = all_moves.map(move => move.source).sorted_by(source => source.start)

  var list = List<Edit>(), at: Size = 0
  for wide in changes {
    sources = within(wide.first, all_sources, source => source.start)
    arrivals = within(wide.second, all_moves, move => move.target.start)
    change = narrowed(first, second, wide, sources, arrivals)
    if change.first.start > at { list.push(:keep(change.first.start - at)) }
    add_removals(first, change.first, sources, edit list)
    add_additions(second, change.second, arrivals, edit list)
    at = change.first.end
  }

  if first.size > at { list.push(:keep(first.size - at)) }
  list
}

// Returns the places where the text differs between one token that stays and the next. Some of them
// differ only in their spaces.
fn find_changes(first: [u8], second: [u8], middle: Gap, cut: Tokens, skipped: [Gap]) -> List<Gap> {
  var changes = List<Gap>(), rest = middle
  var first_token: Size = 0, second_token = cut.first_count, next_skip: Size = 0
  loop {
    if skipped.get(next_skip) is some(skip) and skip.first.start == first_token {
      (first_token, second_token) = (skip.first.end, skip.second.end)
      next_skip += 1
    }

    if first_token == cut.first_count { break }
    (in_first, in_second) = (cut.span(first_token), cut.span(second_token))
    between = rest.up_to(in_first.start, in_second.start)
    if between.first.of(first) != between.second.of(second) { changes.push(between) }
    rest = rest.starting_at(in_first.end, in_second.end)
    first_token += 1
    second_token += 1
  }

  if rest.first.of(first) != rest.second.of(second) { changes.push(rest) }
  changes
}

// Returns the items that start inside a span. They have to be in order.
fn within<T>(span: Span, items: [T], start_of: fn(T) -> Size) -> [T] {
  later = items[items.partition_point(item => start_of(item) < span.start)..]
  later[..later.partition_point(item => start_of(item) < span.end)]
}

// Leaves out what the two sides of a change start and end with, short of cutting into a word or a
// moved paragraph.
fn narrowed(first: [u8], second: [u8], change: Gap, sources: [Span], arrivals: [Move]) -> Gap {
  head = change.up_to(
    sources.first()?.start else change.first.end,
    arrivals.first()?.target.start else change.second.end,
  )

  var prefix = stretches.common_prefix(head.first.of(first), head.second.of(second))
  while splits_word(first, second, head.first.start + prefix, head.second.start + prefix) {
    prefix -= 1
  }

  tail = change.starting_at(
    sources.last()?.end else (change.first.start + prefix),
    arrivals.last()?.target.end else (change.second.start + prefix),
  )

  var suffix = stretches.common_suffix(tail.first.of(first), tail.second.of(second))
  while splits_word(first, second, tail.first.end - suffix, tail.second.end - suffix) {
    suffix -= 1
  }

  change.without(prefix, suffix)
}

fn splits_word(first: [u8], second: [u8], first_at: Size, second_at: Size) -> Bool {
  prose.is_mid_word(first, first_at) or prose.is_mid_word(second, second_at)
}

fn add_removals(first: [u8], part: Span, sources: [Span], edit list: List<Edit>) {
  var at = part.start
  for source in sources {
    if source.start > at { list.push(:delete(copy first[at..source.start])) }
    list.push(:cut(source.size()))
    at = source.end
  }

  if part.end > at { list.push(:delete(copy first[at..part.end])) }
}

fn add_additions(second: [u8], part: Span, arrivals: [Move], edit list: List<Edit>) {
  var at = part.start
  for move in arrivals {
    if move.target.start > at { list.push(:insert(copy second[at..move.target.start])) }
    list.push(:paste(move.source))
    at = move.target.end
  }

  if part.end > at { list.push(:insert(copy second[at..part.end])) }
}
