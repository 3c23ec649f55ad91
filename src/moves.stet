// Pairs the paragraphs that were taken out in one place and put in, unchanged, at another, and
// decides which of them moved.
//
// Four words in a row that stay are firm, and so is a whole paragraph. The firm runs divide the
// drafts into regions, and a paragraph that's still in the same region has passed only stray words.
import ./census { Shared }
import ./chain { Run }
import ./copies { Copies, Paragraph }
import ./gap { Gap }
import ./kept { Kept }
import ./omissions { Omissions }
import ./ordered { run_of, within }
import ./prose { Span }

// One or more whole paragraphs, and their place in each draft.
pub data Move { source: Span, target: Span }

pub type Outcome {
  moves: List<Move> = [],              // in the second draft's order
  sources: List<Span> = [],            // in the first draft's order
  pub readonly revised: Kept? = none,  // all that stays, unless that's just what the search kept
}

// The paragraphs that left some part of the first draft, and the moves that came to some part of
// the second. Each list is in its draft's order.
pub data Ends { sources: [Span], arrivals: [Move] }

pub fn Outcome.ends(self) -> Ends { Ends { sources: @sources, arrivals: @moves } }

pub inline fn Ends.inside(self, gap: Gap) -> Ends {
  Ends {
    sources: within(gap.first, @sources, source => source.start),
    arrivals: within(gap.second, @arrivals, move => move.target.start),
  }
}

pub fn Ends.is_empty(self) -> Bool { @sources.is_empty() and @arrivals.is_empty() }

// What stays and what moves so far.
type Plan {
  searched: read Kept,  // what the search kept
  shared: read Shared,
  omissions: read Omissions,
  copies: Copies,  // as `kept` leaves them
  revised: Kept? = none,
  moves: List<Move> = [],
}

// The rules are those of NOTES.md.
pub fn find(searched: Kept, shared: Shared, omissions: Omissions) -> Outcome {
  var plan = Plan { searched, shared, omissions, copies: copies.of(searched, shared) }
  if not plan.has_unpaired_copies() { return Outcome {} }

  // Rule 17: a copy doesn't move past another just because stray words mixed them up.
  plan.keep_copies_in_order()

  // Rules 4 and 18: copies that lost words are paired. By rule 17, some pairs then stay.
  plan.pair(it => it.has_lost_words())

  // Rule 18 again: that can take words from other copies, which could start a long chain. Pairing
  // all that didn't stay whole ends it, since only one draft then has any left over.
  if plan.has_unpaired_copies() { plan.pair(it => it.fate is not :whole) }

  moves = joined(take plan.moves, searched.first, searched.second)
  sources = moves.map(move => move.source).sorted_by(source => source.start)
  Outcome { moves, sources, revised: take plan.revised }
}

fn Plan.kept(self) -> read Kept { @revised else @searched }

fn Plan.revise(edit self, take kept: Kept) {
  @copies = copies.of(kept, @shared)
  @revised = kept
}

// Returns true if the plan breaks rule 18: a paragraph has words deleted, and an identical one has
// words inserted.
fn Plan.has_unpaired_copies(self) -> Bool {
  losing = @copies.filter(it => it.has_lost_words())
  Copies {
    first: all_but(losing.first, @moves.map(move => move.source.start)),
    second: all_but(losing.second, @moves.map(move => move.target.start)),
  }.have_a_pair()
}

fn all_but(paragraphs: [Paragraph], starts: [Size]) -> List<Paragraph> {
  unwanted = Set.of(starts)
  paragraphs.filter(it => not unwanted.has(it.span.start))
}

// Pairs the copies that are loose, so that each pair either stays whole or moves.
inline fn Plan.pair(edit self, is_loose: pure fn(Paragraph) -> Bool) {
  var firm = @kept().firm_runs(@omissions)
  pairs = paired(@copies.filter(is_loose), firm)

  // A paired copy gives up the words that were matched with other text.
  (sources, targets) = (pairs.map(pair => pair.source), pairs.map(pair => pair.target))
  rest =
    @kept().without(sources.sorted_by(span => span.start), targets.sorted_by(span => span.start))
  has_given_up = rest.stretches != @kept().stretches
  if has_given_up { firm = rest.firm_runs(@omissions) }

  staying = those_that_stay(pairs, firm)
  starts = Set.of(staying.map(place => place.first.start))
  @moves = pairs.filter(pair => not starts.has(pair.source.start))
  if not staying.is_empty() {
    @revise(rest.with_paragraphs(staying))
  } else if has_given_up {
    @revise(rest)
  }
}

fn first_region(firm: [Gap], span: Span) -> Int {
  firm.partition_point(run => run.first.end <= span.end)
}

fn second_region(firm: [Gap], span: Span) -> Int {
  firm.partition_point(run => run.second.end <= span.end)
}

// Stray words can match a heading with the wrong copy, and leave another to move past it. So this
// sets aside the paragraphs that may have been mixed up, and wherever a region then has those in
// the same order in both drafts, they all stay.
fn Plan.keep_copies_in_order(edit self) {
  mixed = @copies.maybe_mixed_up()
  if mixed.first.is_empty() { return }

  others = @kept().without(mixed.first.map(it => it.span), mixed.second.map(it => it.span))
  firm = others.firm_runs(@omissions)

  var staying = List<Gap>()
  for ours in mixed.first.chunks_by(it => first_region(firm, it.span)) {
    if not ours.any(it => it.has_lost_words()) { continue }
    region = first_region(firm, ours[0].span)
    theirs = run_of(
      mixed.second,
      it => second_region(firm, it.span) < region,
      it => second_region(firm, it.span) <= region,
    )

    if ours.map(it => it.number) == theirs.map(it => it.number) {
      for i, one in ours {
        staying.push(Gap { first: one.span, second: theirs[i].span })
      }
    }
  }

  if not staying.is_empty() { @revise(@kept().with_paragraphs(staying)) }
}

// Pairs copies in order: first those that are gone from the same region, then the others that are
// gone, and last those that are still where they were, at least in part.
fn paired(found: Copies, firm: [Gap]) -> List<Move> {
  var moves = List<Move>()
  (other_sources, other_targets) = pair_in_order(
    found.first.filter(it => it.fate is :gone),
    source => (source.number, first_region(firm, source.span)),
    found.second.filter(it => it.fate is :gone),
    target => (target.number, second_region(firm, target.span)),
    edit moves,
  )

  _ = pair_in_order(
    other_sources + found.first.filter(it => it.fate is not :gone),
    source => (source.number, 0),
    other_targets + found.second.filter(it => it.fate is not :gone),
    target => (target.number, 0),
    edit moves,
  )

  moves
}

// Pairs those that have the same key, and returns the others.
inline fn pair_in_order(
  sources: [Paragraph],
  source_key: fn(Paragraph) -> (Int, Int),
  targets: [Paragraph],
  target_key: fn(Paragraph) -> (Int, Int),
  edit moves: List<Move>,
) -> (List<Paragraph>, List<Paragraph>) {
  ours = sources.map(it => (source_key(it), it)).sorted_by(it => it.0)
  theirs = targets.map(it => (target_key(it), it)).sorted_by(it => it.0)
  var other_sources = List<Paragraph>(), other_targets = List<Paragraph>(), i = 0, j = 0
  while i < ours.size or j < theirs.size {
    if j == theirs.size or (i < ours.size and ours[i].0 < theirs[j].0) {
      other_sources.push(ours[i].1)
      i += 1
    } else if i == ours.size or theirs[j].0 < ours[i].0 {
      other_targets.push(theirs[j].1)
      j += 1
    } else {
      moves.push(Move { source: ours[i].1.span, target: theirs[j].1.span })
      (i, j) = (i + 1, j + 1)
    }
  }

  (other_sources, other_targets)
}

// Rule 17: of the paragraphs that passed nothing firm, the heaviest chain stays. So each of the
// others has passed one of those.
fn those_that_stay(moves: [Move], firm: [Gap]) -> List<Gap> {
  var nearby = moves
    .filter(move => first_region(firm, move.source) == second_region(firm, move.target))
    .map(move => Run {
      first: move.source.start,
      second: move.target.start,
      length: move.source.size(),
      weight: move.source.size(),
    })

  nearby.sort_by_int(run => run.first)

  chain.heaviest(nearby).map(run => Gap {
    first: Span { start: run.first, end: run.first + run.length },
    second: Span { start: run.second, end: run.second + run.length },
  })
}

// Puts the moves in the second draft's order, and joins those of paragraphs that moved together.
fn joined(take moves: List<Move>, first: [u8], second: [u8]) -> List<Move> {
  var in_order = moves, together = List<Move>()
  in_order.sort_by_int(move => move.target.start)
  for next in in_order {
    if edit together.last() is some(last) and last.is_continued_by(next, first, second) {
      last.source.end = next.source.end
      last.target.end = next.target.end
    } else {
      together.push(next)
    }
  }

  together
}

// Paragraphs moved together if they're neighbors in both drafts, with the same spaces between them.
fn Move.is_continued_by(self, next: Move, first: [u8], second: [u8]) -> Bool {
  between = second[@target.end..next.target.start]
  not prose.has_words(between) and first.slice(@source.end, next.source.start) == between
}
