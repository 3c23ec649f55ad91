// The plain comparison, which has to give the same edit list as the program's. It works a byte at a
// time, with no vectors or hashing, and calls none of the program's code.
import ./edits { Edit }
import ./gap { Gap }
import ./plain_align
import ./plain_moves { is_inside }
import ./plain_prose { is_blank }
import ./plain_respacing
import ./plain_tokens { Whole }
import ./prose { Span }

// A moved byte has the place, in the first draft, of all that moved with it.
type Fate = kept | changed | moved(Span)

// Which text has to match exactly. The case of the rest is ignored.
type Exact = all | paragraphs | moves

pub fn compare(first: [u8], second: [u8]) -> List<Edit> { compare_drafts(first, second, :all) }

// The list is for the drafts in lower case.
pub fn compare_ignoring_case(first: [u8], second: [u8]) -> List<Edit> {
  list = compare_drafts(first, second, :moves)
  (ours, theirs) = (plain_prose.lower(first), plain_prose.lower(second))
  if copies_of_changed(first, list, second).has((1, 1))
      or copies_of_changed(ours, list, theirs).any(counts => counts.0 == counts.1) {
    return compare_drafts(first, second, :paragraphs)
  }

  list
}

// For each paragraph that has a deleted or inserted byte, returns how often each draft has it.
fn copies_of_changed(first: [u8], list: [Edit], second: [u8]) -> List<(Int, Int)> {
  var is_deleted = List<Bool>(), is_inserted = List<Bool>()
  for step in list {
    match step {
      :keep(size) => {
        is_deleted.grow_by(size, false)
        is_inserted.grow_by(size, false)
      }
      :delete(text) => is_deleted.grow_by(text.size, true)
      :insert(text) => is_inserted.grow_by(text.size, true)
      :cut(size) => is_deleted.grow_by(size, false)
      :paste(source) => is_inserted.grow_by(source.end - source.start, false)
    }
  }

  (ours, theirs) = (flagged_paragraphs(first, is_deleted), flagged_paragraphs(second, is_inserted))
  (ours + theirs)
    .filter(it => it.1)
    .map(
      it => (Int(ours.count(other => other.0 == it.0)), Int(theirs.count(other => other.0 == it.0)))
    )
}

// Returns each paragraph, and whether any of its bytes has a flag.
fn flagged_paragraphs(draft: [u8], flags: [Bool]) -> List<(List<u8>, Bool)> {
  plain_prose.paragraphs(draft, plain_prose.body(draft))
    .map(span => (copy draft[span.start..span.end], flags[span.start..span.end].has(true)))
}

fn compare_drafts(first: [u8], second: [u8], exact: Exact) -> List<Edit> {
  (ours, theirs) = (plain_prose.body(first).start, plain_prose.body(second).start)
  var list = compare_bodies(first[ours..], second[theirs..], exact)
  for edit step in list {
    if step is :paste(source) {
      step = :paste(Span { start: ours + source.start, end: ours + source.end })
    }
  }

  if ours > theirs {
    list.insert(0, :delete(copy first[..ours]))
  } else if ours < theirs {
    list.insert(0, :insert(copy second[..theirs]))
  } else if list.first() is some(:keep(size)) {
    list[0] = :keep(ours + size)
  } else if ours > 0 {
    list.insert(0, :keep(ours))
  }

  list
}

fn compare_bodies(own_first: [u8], own_second: [u8], exact: Exact) -> List<Edit> {
  first = if exact is :all { copy own_first } else { plain_prose.lower(own_first) }
  second = if exact is :all { copy own_second } else { plain_prose.lower(own_second) }
  var middle = plain_tokens.changed_middle(first, second), whole = Whole.balanced
  if exact is :paragraphs {
    middle = Gap { first: plain_prose.whole(first), second: plain_prose.whole(second) }
    whole = :balanced_in(own_first, own_second)
  }

  found = kept_words(first, second, middle, whole)
  settled = plain_moves.settle(own_first, own_second, middle, found)

  // A change that's new is searched by itself, unless it has a move.
  earlier = changes_between(found, middle)
  changes = changes_between(settled.kept, middle).flat_map(change => {
    has_move = settled.moves.any(
      move => is_inside(move.first, change.first) or is_inside(move.second, change.second)
    )
    if has_move or earlier.has(change) { return [change] }
    changes_between(kept_words(first, second, change, :nothing), change)
  })

  // Everything stays, apart from what lies between the matched words and isn't the same.
  var first_fates = List.filled(first.size, Fate.kept)
  var second_fates = List.filled(second.size, Fate.kept)
  for change in changes {
    first_fates[change.first.start..change.first.end].fill(:changed)
    second_fates[change.second.start..change.second.end].fill(:changed)
  }

  mark_moves(settled.moves, first, edit first_fates, second, edit second_fates)

  for change in changes {
    start = (change.first.start, change.second.start)
    (first_end, second_end) = (change.first.end, change.second.end)
    var prefix = 0, suffix = 0
    room = min(first_end - start.0, second_end - start.1)
    for size in 1..=room {
      (a, b) = (start.0 + size, start.1 + size)
      if first[a - 1] != second[b - 1] or is_moved(first_fates[a - 1], second_fates[b - 1]) {
        break
      }

      if can_cut(first, a) and can_cut(second, b) { prefix = size }
    }

    for size in 1..=room - prefix {
      (a, b) = (first_end - size, second_end - size)
      if first[a] != second[b] or is_moved(first_fates[a], second_fates[b]) { break }
      if can_cut(first, a) and can_cut(second, b) { suffix = size }
    }

    first_fates[start.0..start.0 + prefix].fill(:kept)
    first_fates[first_end - suffix..first_end].fill(:kept)
    second_fates[start.1..start.1 + prefix].fill(:kept)
    second_fates[second_end - suffix..second_end].fill(:kept)
  }

  list_edits(first, first_fates, second, second_fates)
}

fn kept_words(first: [u8], second: [u8], part: Gap, whole: Whole) -> List<Gap> {
  tokens = plain_align.match_drafts(first, second, part, whole)
  (of_first, of_second) =
    (plain_respacing.items(first, tokens.first), plain_respacing.items(second, tokens.second))
  plain_respacing.kept_pairs(tokens.first, tokens.second, tokens.pairs, of_first, of_second)
    .flat_map(((i, j)) => plain_moves.word_by_word(first, second, Gap {
      first: of_first[i].span,
      second: of_second[j].span,
    }))
}

fn changes_between(kept: [Gap], all: Gap) -> List<Gap> {
  List.filled_by(kept.size + 1, i => Gap {
    first: Span {
      start: kept.get(i - 1)?.first.end else all.first.start,
      end: kept.get(i)?.first.start else all.first.end,
    },
    second: Span {
      start: kept.get(i - 1)?.second.end else all.second.start,
      end: kept.get(i)?.second.start else all.second.end,
    },
  })
}

fn mark_moves(
  moves: [Gap],
  first: [u8],
  edit first_fates: [Fate],
  second: [u8],
  edit second_fates: [Fate],
) {
  var last: (Span, Span)? = none
  for move in moves {
    var source = move.first, target = move.second
    if last is some((last_source, last_target)) and last_source.end <= source.start {
      between = first[last_source.end..source.start]
      if between.all(is_blank) and between == second[last_target.end..target.start] {
        (source.start, target.start) = (last_source.start, last_target.start)
      }
    }

    first_fates[source.start..source.end].fill(:moved(source))
    second_fates[target.start..target.end].fill(:moved(source))
    last = (source, target)
  }
}

fn is_moved(first: Fate, second: Fate) -> Bool { first is :moved(_) or second is :moved(_) }

fn can_cut(text: [u8], at: Int) -> Bool {
  at == 0 or at == text.size or is_blank(text[at - 1]) or is_blank(text[at])
}

fn list_edits(first: [u8], first_fates: [Fate], second: [u8], second_fates: [Fate]) -> List<Edit> {
  var list = List<Edit>(), a = 0, b = 0
  while a < first.size or b < second.size {
    (first_run, second_run) = (run_size(first_fates[a..]), run_size(second_fates[b..]))
    if first_fates.get(a) is some(:changed) {
      list.push(:delete(copy first[a..a + first_run]))
      a += first_run
    } else if first_fates.get(a) is some(:moved(_)) {
      list.push(:cut(first_run))
      a += first_run
    } else if second_fates.get(b) is some(:moved(source)) {
      list.push(:paste(source))
      b += second_run
    } else if second_fates.get(b) is some(:changed) {
      list.push(:insert(copy second[b..b + second_run]))
      b += second_run
    } else {
      size = min(first_run, second_run)
      list.push(:keep(size))
      (a, b) = (a + size, b + size)
    }
  }

  list
}

fn run_size(fates: [Fate]) -> Int { fates.find_where(fate => fate != fates[0]) else fates.size }
