// Pairs the paragraphs that were taken out in one place and put in, unchanged, at another, and
// decides which of them moved. Here, a Gap's spans count bytes.
//
// Four words in a row that stay are firm, and so is a whole paragraph. The firm runs divide the
// drafts into regions, and a paragraph that's still in the same region has passed only stray words.
import ./chain { Run }
import ./gap { Gap }
import ./kept { Kept }
import ./omissions { Omissions }
import ./prose { Span }
import ./tokens { Shared }

// One or more whole paragraphs, and their place in each draft.
pub data Move { source: Span, target: Span }

// A paragraph that didn't stay. Copies of one paragraph have the same number.
data Loose { span: Span, number: Int }

// Returns the moves in the second draft's order, and revises what's kept to go with them.
pub fn find(edit kept: Kept, shared: Shared, omissions: Omissions) -> List<Move> {
  (sources, targets) = loose_paragraphs(kept, shared)
  if sources.is_empty() or targets.is_empty() { return [] }
  firm = kept.firm_runs(omissions)
  moves = without_those_that_stay(paired(sources, targets, firm), firm, edit kept)
  joined(moves, kept.first, kept.second)
}

// Returns those of the first draft, and those of the second that have a copy among them.
fn loose_paragraphs(kept: Kept, shared: Shared) -> (List<Loose>, List<Loose>) {
  var numbers = Map<[u8], Int>(), sources = List<Loose>(), targets = List<Loose>()
  for span in outside(shared.first, kept.stretches, stretch => stretch.first) {
    sources.push(Loose { span, number: numbers.get_or_insert(span.of(kept.first), sources.size) })
  }

  for span in outside(shared.second, kept.stretches, stretch => stretch.second) {
    targets.push(Loose { span, number: numbers.get(span.of(kept.second)) else continue })
  }

  (sources, targets)
}

inline fn outside(paragraphs: [Span], stretches: [Gap], side: fn(Gap) -> Span) -> List<Span> {
  var found = List<Span>(), rest = stretches
  for span in paragraphs {
    while rest.first() is some(stretch) and side(stretch).end <= span.start { rest = rest[1..] }
    if rest.is_empty() or span.end <= side(rest[0]).start { found.push(span) }
  }

  found
}

fn first_region(firm: [Gap], span: Span) -> Int {
  firm.partition_point(run => run.first.end <= span.end)
}

fn second_region(firm: [Gap], span: Span) -> Int {
  firm.partition_point(run => run.second.end <= span.end)
}

// Pairs copies in order: first those that share a region, and then the rest.
fn paired(sources: [Loose], targets: [Loose], firm: [Gap]) -> List<Move> {
  var moves = List<Move>()
  (other_sources, other_targets) = pair_in_order(
    sources,
    source => (source.number, first_region(firm, source.span)),
    targets,
    target => (target.number, second_region(firm, target.span)),
    edit moves,
  )

  _ = pair_in_order(
    other_sources,
    it => (it.number, 0),
    other_targets,
    it => (it.number, 0),
    edit moves,
  )
  moves
}

// Pairs those that have the same key, and returns the others.
inline fn pair_in_order(
  sources: [Loose],
  source_key: fn(Loose) -> (Int, Int),
  targets: [Loose],
  target_key: fn(Loose) -> (Int, Int),
  edit moves: List<Move>,
) -> (List<Loose>, List<Loose>) {
  ours = sources.map(it => (source_key(it), it)).sorted_by(it => it.0)
  theirs = targets.map(it => (target_key(it), it)).sorted_by(it => it.0)
  var other_sources = List<Loose>(), other_targets = List<Loose>(), i = 0, j = 0
  while i < ours.size or j < theirs.size {
    if j == theirs.size or (i < ours.size and ours[i].0 < theirs[j].0) {
      other_sources.push(ours[i].1)
      i += 1
    } else if i == ours.size or theirs[j].0 < ours[i].0 {
      other_targets.push(theirs[j].1)
      j += 1
    } else {
      moves.push(Move { source: ours[i].1.span, target: theirs[j].1.span })
      (i, j) = (i + 1, j + 1)
    }
  }

  (other_sources, other_targets)
}

// Of the paragraphs that passed nothing firm, the heaviest chain stays. So each of the others has
// passed one of those.
fn without_those_that_stay(moves: [Move], firm: [Gap], edit kept: Kept) -> List<Move> {
  var nearby = moves
    .filter(move => first_region(firm, move.source) == second_region(firm, move.target))
    .map(move => Run {
      first: move.source.start,
      second: move.target.start,
      length: move.source.size(),
      weight: move.source.size(),
    })

  nearby.sort_by_int(run => run.first)

  staying = chain.heaviest(nearby).map(run => Gap {
    first: Span { start: run.first, end: run.first + run.length },
    second: Span { start: run.second, end: run.second + run.length },
  })

  kept.make_way_for(staying)
  starts = Set.of(staying.map(place => place.first.start))
  moves.filter(move => not starts.has(move.source.start))
}

// Puts the moves in the second draft's order, and joins those of paragraphs that moved together.
fn joined(take moves: List<Move>, first: [u8], second: [u8]) -> List<Move> {
  var in_order = moves, together = List<Move>()
  in_order.sort_by_int(move => move.target.start)
  for next in in_order {
    if edit together.last() is some(last) and last.is_continued_by(next, first, second) {
      last.source.end = next.source.end
      last.target.end = next.target.end
    } else {
      together.push(next)
    }
  }

  together
}

// Paragraphs moved together if they're neighbors in both drafts, with the same spaces between them.
fn Move.is_continued_by(self, next: Move, first: [u8], second: [u8]) -> Bool {
  between = second[@target.end..next.target.start]
  not prose.has_words(between) and first.slice(@source.end, next.source.start) == between
}
