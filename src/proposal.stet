// Turns the changes and the moves that a search found into an edit list, and has that checked.
import parallel
import ./edits { Checkpoint, Edit }
import ./gap { Gap }
import ./moves { Ends, Move }
import ./prose { Span }
import ./stretches

// An edit list that hasn't been checked, with a checkpoint where each batch of changes starts.
pub type Proposal { pub readonly list: List<Edit>, checkpoints: List<Checkpoint> }

// The moved paragraphs have to be inside the changes.
pub fn Proposal.of(first: [u8], second: [u8], batches: [List<Gap>], ends: Ends) -> Proposal {
  parts = parallel.map(batches, changes => edits_of_batch(first, second, changes, ends))
  var list = List<Edit>(), checkpoints = List<Checkpoint>(), at: Size = 0
  list.reserve(parts.sum(part => part.0.size + 1) + 2)

  // The search leaves out byte-order marks, so one that came or went is an edit by itself.
  (first_bom, second_bom) = (first[..prose.bom_size(first)], second[..prose.bom_size(second)])
  if first_bom != second_bom {
    list.push(if first_bom.is_empty() { :insert(copy second_bom) } else { :delete(copy first_bom) })
    at = first_bom.size
  }

  for (part, covered) in take parts {
    place = covered else continue
    add_kept(place.first.start - at, edit list)
    checkpoints.push(Checkpoint {
      count: list.size,
      first_at: place.first.start,
      second_at: place.second.start,
    })

    list.append(part)
    at = place.first.end
  }

  add_kept(first.size - at, edit list)
  Proposal { list, checkpoints }
}

// The search isn't proved, so its answer goes through a check that is.
pub fn Proposal.checked(take self, first: [u8], second: [u8]) -> List<Edit> {
  claim edits.is_right(first, result, second)

  if not edits.is_sound(first, @list, second, @checkpoints) {
    panic("the comparison made a wrong edit list")
  }

  take @list
}

// Returns the edits, and the bytes that they cover.
fn edits_of_batch(first: [u8], second: [u8], changes: [Gap], all_ends: Ends) -> (List<Edit>, Gap?) {
  var list = List<Edit>(), covered: Gap? = none
  last = changes.last() else return (list, covered)
  nearby = all_ends.inside(changes[0].up_to(last.first.end, last.second.end))
  list.reserve(3 * changes.size)
  for wide in changes {
    ends = nearby.inside(wide)
    change = narrowed(first, second, wide, ends)
    if change.is_empty() { continue }
    if covered is some(earlier) { add_kept(change.first.start - earlier.first.end, edit list) }
    add_removals(first, change.first, ends.sources, edit list)
    add_additions(second, change.second, ends.arrivals, edit list)
    covered = (covered else change).up_to(change.first.end, change.second.end)
  }

  (list, covered)
}

// Leaves out what the two sides of a change start and end with, short of cutting into a word or a
// moved paragraph.
fn narrowed(first: [u8], second: [u8], change: Gap, ends: Ends) -> Gap {
  head = change.up_to(
    ends.sources.first()?.start else change.first.end,
    ends.arrivals.first()?.target.start else change.second.end,
  )

  var prefix = stretches.common_prefix(head.first.of(first), head.second.of(second))
  while splits_word(first, second, head.first.start + prefix, head.second.start + prefix) {
    prefix -= 1
  }

  tail = change.starting_at(
    ends.sources.last()?.end else (change.first.start + prefix),
    ends.arrivals.last()?.target.end else (change.second.start + prefix),
  )

  var suffix = stretches.common_suffix(tail.first.of(first), tail.second.of(second))
  while splits_word(first, second, tail.first.end - suffix, tail.second.end - suffix) {
    suffix -= 1
  }

  change.without(prefix, suffix)
}

fn splits_word(first: [u8], second: [u8], first_at: Size, second_at: Size) -> Bool {
  prose.is_mid_word(first, first_at) or prose.is_mid_word(second, second_at)
}

fn add_kept(size: Size, edit list: List<Edit>) {
  if size > 0 { list.push(:keep(size)) }
}

fn add_removals(first: [u8], part: Span, sources: [Span], edit list: List<Edit>) {
  var at = part.start
  for source in sources {
    if source.start > at { list.push(:delete(copy first[at..source.start])) }
    list.push(:cut(source.size()))
    at = source.end
  }

  if part.end > at { list.push(:delete(copy first[at..part.end])) }
}

fn add_additions(second: [u8], part: Span, arrivals: [Move], edit list: List<Edit>) {
  var at = part.start
  for move in arrivals {
    if move.target.start > at { list.push(:insert(copy second[at..move.target.start])) }
    list.push(:paste(move.source))
    at = move.target.end
  }

  if part.end > at { list.push(:insert(copy second[at..part.end])) }
}
