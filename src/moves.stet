// Pairs the paragraphs that were taken out in one place and put in, unchanged, at another, and
// decides which of them moved.
//
// Four words in a row that stay are firm, and so is a whole paragraph. The firm runs divide the
// drafts into regions, and a paragraph that's still in the same region has passed only stray words.
import ./census { Shared }
import ./chain { Run }
import ./copies { Copies, Paragraph }
import ./gap { Gap }
import ./kept { Kept }
import ./omissions { Omissions }
import ./ordered
import ./prose { Span }

// One or more whole paragraphs, and their place in each draft.
pub data Move { source: Span, target: Span }

// Returns the moves in the second draft's order, and revises what's kept to go with them.
pub fn find(edit kept: Kept, shared: Shared, omissions: Omissions) -> List<Move> {
  var found = copies.of(kept, shared)
  if found.first.is_empty() { return [] }
  if keep_those_in_order(found, edit kept, omissions) { found = copies.of(kept, shared) }

  var moves = settle(found, edit kept, omissions)

  // The words that were given up may have come from other copies, which could start a long chain.
  // Pairing all that didn't stay whole ends it, since only one draft then has any left over.
  if kept.is_revised and paired(copies.of(kept, shared), []).size > moves.size {
    moves = settle(copies.of(kept, shared, is_strict: true), edit kept, omissions)
  }

  joined(moves, kept.first, kept.second)
}

// Pairs the loose copies, so that each pair either stays whole or moves. Returns those that move.
fn settle(found: Copies, edit kept: Kept, omissions: Omissions) -> List<Move> {
  var firm = kept.firm_runs(omissions)
  pairs = paired(found, firm)
  (sources, targets) = (pairs.map(pair => pair.source), pairs.map(pair => pair.target))
  if kept.give_up(sources.sorted_by(span => span.start), targets.sorted_by(span => span.start)) {
    firm = kept.firm_runs(omissions)
  }

  without_those_that_stay(pairs, firm, edit kept)
}

fn first_region(firm: [Gap], span: Span) -> Int {
  firm.partition_point(run => run.first.end <= span.end)
}

fn second_region(firm: [Gap], span: Span) -> Int {
  firm.partition_point(run => run.second.end <= span.end)
}

// Stray words can match a heading with the wrong copy, and leave another to move past it. So this
// sets aside the paragraphs that may have been mixed up, and wherever a region then has those in
// the same order in both drafts, they all stay. Returns true if any did.
fn keep_those_in_order(found: Copies, edit kept: Kept, omissions: Omissions) -> Bool {
  mixed = found.partly_loose()
  if mixed.first.is_empty() { return false }

  var others = copy kept
  others.give_up(mixed.first.map(it => it.span), mixed.second.map(it => it.span))
  firm = others.firm_runs(omissions)

  var staying = List<Gap>()
  for ours in mixed.first.chunks_by(it => first_region(firm, it.span)) {
    if not ours.any(it => it.is_loose()) { continue }
    region = first_region(firm, ours[0].span)
    theirs = ordered.run_of(
      mixed.second,
      it => second_region(firm, it.span) < region,
      it => second_region(firm, it.span) <= region,
    )

    if ours.map(it => it.number) == theirs.map(it => it.number) {
      for i, one in ours {
        staying.push(Gap { first: one.span, second: theirs[i].span })
      }
    }
  }

  kept.make_way_for(staying)
  not staying.is_empty()
}

// Pairs copies in order: first those that are gone from the same region, then the others that are
// gone, and last those that were edited where they are.
fn paired(found: Copies, firm: [Gap]) -> List<Move> {
  var moves = List<Move>()
  (other_sources, other_targets) = pair_in_order(
    found.first.filter(it => it.fate is :gone),
    source => (source.number, first_region(firm, source.span)),
    found.second.filter(it => it.fate is :gone),
    target => (target.number, second_region(firm, target.span)),
    edit moves,
  )

  _ = pair_in_order(
    other_sources + found.first.filter(it => it.fate is :edited),
    source => (source.number, 0),
    other_targets + found.second.filter(it => it.fate is :edited),
    target => (target.number, 0),
    edit moves,
  )

  moves
}

// Pairs those that have the same key, and returns the others.
inline fn pair_in_order(
  sources: [Paragraph],
  source_key: fn(Paragraph) -> (Int, Int),
  targets: [Paragraph],
  target_key: fn(Paragraph) -> (Int, Int),
  edit moves: List<Move>,
) -> (List<Paragraph>, List<Paragraph>) {
  ours = sources.map(it => (source_key(it), it)).sorted_by(it => it.0)
  theirs = targets.map(it => (target_key(it), it)).sorted_by(it => it.0)
  var other_sources = List<Paragraph>(), other_targets = List<Paragraph>(), i = 0, j = 0
  while i < ours.size or j < theirs.size {
    if j == theirs.size or (i < ours.size and ours[i].0 < theirs[j].0) {
      other_sources.push(ours[i].1)
      i += 1
    } else if i == ours.size or theirs[j].0 < ours[i].0 {
      other_targets.push(theirs[j].1)
      j += 1
    } else {
      moves.push(Move { source: ours[i].1.span, target: theirs[j].1.span })
      (i, j) = (i + 1, j + 1)
    }
  }

  (other_sources, other_targets)
}

// Of the paragraphs that passed nothing firm, the heaviest chain stays. So each of the others has
// passed one of those.
fn without_those_that_stay(moves: [Move], firm: [Gap], edit kept: Kept) -> List<Move> {
  var nearby = moves
    .filter(move => first_region(firm, move.source) == second_region(firm, move.target))
    .map(move => Run {
      first: move.source.start,
      second: move.target.start,
      length: move.source.size(),
      weight: move.source.size(),
    })

  nearby.sort_by_int(run => run.first)

  staying = chain.heaviest(nearby).map(run => Gap {
    first: Span { start: run.first, end: run.first + run.length },
    second: Span { start: run.second, end: run.second + run.length },
  })

  kept.make_way_for(staying)
  starts = Set.of(staying.map(place => place.first.start))
  moves.filter(move => not starts.has(move.source.start))
}

// Puts the moves in the second draft's order, and joins those of paragraphs that moved together.
fn joined(take moves: List<Move>, first: [u8], second: [u8]) -> List<Move> {
  var in_order = moves, together = List<Move>()
  in_order.sort_by_int(move => move.target.start)
  for next in in_order {
    if edit together.last() is some(last) and last.is_continued_by(next, first, second) {
      last.source.end = next.source.end
      last.target.end = next.target.end
    } else {
      together.push(next)
    }
  }

  together
}

// Paragraphs moved together if they're neighbors in both drafts, with the same spaces between them.
fn Move.is_continued_by(self, next: Move, first: [u8], second: [u8]) -> Bool {
  between = second[@target.end..next.target.start]
  not prose.has_words(between) and first.slice(@source.end, next.source.start) == between
}
