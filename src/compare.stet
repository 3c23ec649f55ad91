// Works out the edit list that turns one draft into another.
import parallel
import ./align
import ./census { Census }
import ./cutting
import ./edits { Edit, Checkpoint }
import ./gap { Gap }
import ./kept { Kept }
import ./moves { Move }
import ./omissions { Omitted }
import ./ordered { within }
import ./prose { Span }
import ./respacing
import ./stretches
import ./tokens { Tokens }

// A core takes this many gaps at a time.
pub const usual_batch_size = 256

pub data Drafts { first: [u8], second: [u8] }

// If the drafts are abridged, this keeps every marker, or else fails with `omissions.Needed`.
pub fn compare(
  first: [u8],
  second: [u8],
  omitted: Omitted = Omitted {},
  batch_size: Size = usual_batch_size,
) -> List<Edit> {
  require batch_size > 0
  claim if succeeds { edits.is_right(first, result, second) }
  claim if succeeds { edits.keeps_the_rules(first, result, second) }

  // The search isn't proved, so its answer goes through a check that is.
  (list, checkpoints) =
    propose(Census.of_middle(first, second), Drafts { first, second }, omitted, batch_size)
  if not edits.is_sound(first, list, second, checkpoints) {
    panic("the comparison made a wrong edit list")
  }

  proof edits.right_edits_keep_the_rules(first, list, second)
  list
}

// Returns the edit list, and the places in it where each batch of changes starts. `own` has
// the drafts' own letters, which decide what moved. The census's text may be in another case.
pub fn propose(
  take census: Census,
  own: Drafts,
  omitted: Omitted,
  batch_size: Size,
) -> (List<Edit>, List<Checkpoint>) {
  require batch_size > 0

  (first, second) = (census.paragraphs.first, census.paragraphs.second)
  (batches, all_moves) = find_changes_and_moves(census, own, omitted, batch_size)
  all_sources = sources_of(all_moves)

  // Each batch gives its edits, and the bytes that they cover.
  parts = parallel.map(batches, changes => {
    var list = List<Edit>(), covered: Gap? = none
    last = changes.last() else return (list, covered)
    all = changes[0].up_to(last.first.end, last.second.end)
    near_sources = within(all.first, all_sources, source => source.start)
    near_moves = within(all.second, all_moves, move => move.target.start)
    list.reserve(3 * changes.size)
    for wide in changes {
      sources = within(wide.first, near_sources, source => source.start)
      arrivals = within(wide.second, near_moves, move => move.target.start)
      change = narrowed(first, second, wide, sources, arrivals)
      if change.is_empty() { continue }
      if covered is some(earlier) { add_kept(change.first.start - earlier.first.end, edit list) }
      add_removals(first, change.first, sources, edit list)
      add_additions(second, change.second, arrivals, edit list)
      covered = (covered else change).up_to(change.first.end, change.second.end)
    }

    (list, covered)
  })

  var list = List<Edit>(), checkpoints = List<Checkpoint>(), at: Size = 0
  list.reserve(parts.sum(part => part.0.size + 1) + 2)

  // The search leaves out byte-order marks, so one that came or went is an edit by itself.
  (first_bom, second_bom) = (first[..prose.bom_size(first)], second[..prose.bom_size(second)])
  if first_bom != second_bom {
    list.push(if first_bom.is_empty() { :insert(copy second_bom) } else { :delete(copy first_bom) })
    at = first_bom.size
  }

  for (part, covered) in take parts {
    place = covered else continue
    add_kept(place.first.start - at, edit list)
    checkpoints.push(Checkpoint {
      count: list.size,
      first_at: place.first.start,
      second_at: place.second.start,
    })

    list.append(part)
    at = place.first.end
  }

  add_kept(first.size - at, edit list)
  (list, checkpoints)
}

// Returns the changes in batches, and the moves, whose paragraphs are inside those changes.
fn find_changes_and_moves(
  take census: Census,
  own: Drafts,
  omitted: Omitted,
  batch_size: Size,
) -> (List<List<Gap>>, List<Move>) {
  require batch_size > 0

  Census { paragraphs, is_balanced, shared } = take census
  var cut = cutting.finer(paragraphs, is_balanced)
  batches = find_changes(edit cut, own, omitted, batch_size)
  searched = Kept.between(own.first, own.second, cut.middle, batches)
  outcome = moves.find(searched, shared, omitted.first)
  all_moves = outcome.moves
  kept = outcome.revised else return (batches, all_moves)

  // A change that's new hasn't been searched for words that stay. That's safe unless it has a move.
  sources = sources_of(all_moves)
  revised = parallel.map(kept.changes().chunks(batch_size).list(), changes => {
    changes.flat_map(change => {
      if not (prose.has_words(change.first.of(own.first))
            and prose.has_words(change.second.of(own.second)))
          or searched.has_change(change)
          or not within(change.first, sources, source => source.start).is_empty()
          or not within(change.second, all_moves, move => move.target.start).is_empty() {
        return [change]
      }

      coarse = cutting.into_paragraphs(cut.first, cut.second, change, cut.seed)
      none_whole = List.filled(coarse.list.size, false)
      var part = cutting.finer(coarse, none_whole)
      find_changes(edit part, own, Omitted {}, batch_size).flatten()
    })
  })

  (revised, all_moves)
}

// Returns them in order.
fn sources_of(all_moves: [Move]) -> List<Span> {
  all_moves.map(move => move.source).sorted_by(source => source.start)
}

// Returns the places where the text differs between one token that stays and the next, in batches.
// Some of them differ only in their spaces, or in case.
fn find_changes(
  edit cut: Tokens,
  own: Drafts,
  omitted: Omitted,
  batch_size: Size,
) -> List<List<Gap>> {
  require batch_size > 0

  var gaps = align.find_gaps(edit cut, omitted)

  // The spaces before the first token and after the last may differ too.
  all = cut.everything()
  if gaps.first()?.first.start != 0 { gaps.insert(0, all.up_to(all.first.start, all.second.start)) }
  if gaps.last()?.first.end != all.first.end {
    gaps.push(all.starting_at(all.first.end, all.second.end))
  }

  passages = respacing.passages(cut, gaps, omitted)
  parallel.filled_by(passages.size.ceil_div(batch_size), batch => {
    var changes = List<Gap>()
    for i, passage in passages.chunk_up_to(batch, batch_size) {
      (gap, around) = (passage.gap, cut.around(passage.gap))
      if passage.has_same_words {
        respacing.add_spaces_between_words(cut.first, cut.second, around, edit changes)
      } else if around.first.of(own.first) != around.second.of(own.second) {
        changes.push(around)
      }

      next = passages.get(batch * batch_size + i + 1)?.gap else break
      respacing.add_spaces_between_tokens(
        cut,
        gap.first.end,
        gap.second.end,
        next.first.start - gap.first.end,
        edit changes,
      )
    }

    changes
  })
}

// Leaves out what the two sides of a change start and end with, short of cutting into a word or a
// moved paragraph.
fn narrowed(first: [u8], second: [u8], change: Gap, sources: [Span], arrivals: [Move]) -> Gap {
  head = change.up_to(
    sources.first()?.start else change.first.end,
    arrivals.first()?.target.start else change.second.end,
  )

  var prefix = stretches.common_prefix(head.first.of(first), head.second.of(second))
  while splits_word(first, second, head.first.start + prefix, head.second.start + prefix) {
    prefix -= 1
  }

  tail = change.starting_at(
    sources.last()?.end else (change.first.start + prefix),
    arrivals.last()?.target.end else (change.second.start + prefix),
  )

  var suffix = stretches.common_suffix(tail.first.of(first), tail.second.of(second))
  while splits_word(first, second, tail.first.end - suffix, tail.second.end - suffix) {
    suffix -= 1
  }

  change.without(prefix, suffix)
}

fn splits_word(first: [u8], second: [u8], first_at: Size, second_at: Size) -> Bool {
  prose.is_mid_word(first, first_at) or prose.is_mid_word(second, second_at)
}

fn add_kept(size: Size, edit list: List<Edit>) {
  if size > 0 { list.push(:keep(size)) }
}

fn add_removals(first: [u8], part: Span, sources: [Span], edit list: List<Edit>) {
  var at = part.start
  for source in sources {
    if source.start > at { list.push(:delete(copy first[at..source.start])) }
    list.push(:cut(source.size()))
    at = source.end
  }

  if part.end > at { list.push(:delete(copy first[at..part.end])) }
}

fn add_additions(second: [u8], part: Span, arrivals: [Move], edit list: List<Edit>) {
  var at = part.start
  for move in arrivals {
    if move.target.start > at { list.push(:insert(copy second[at..move.target.start])) }
    list.push(:paste(move.source))
    at = move.target.end
  }

  if part.end > at { list.push(:insert(copy second[at..part.end])) }
}
