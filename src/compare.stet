// Works out the edit list that turns one draft into another.
import parallel
import ./align
import ./census { Census }
import ./cutting
import ./edits { Edit }
import ./gap { Gap }
import ./kept { Kept }
import ./moves { Ends }
import ./omissions { Omitted }
import ./proposal { Proposal }
import ./prose
import ./respacing
import ./tokens { Tokens }

// A core takes this many gaps at a time.
pub const usual_batch_size = 256

// The drafts have their own letters, which decide what moved.
pub data Comparer { first: [u8], second: [u8], omitted: read Omitted, batch_size: Size }
  where batch_size > 0

// If the drafts are abridged, this keeps every marker, or else fails with `omissions.Needed`.
pub fn compare(
  first: [u8],
  second: [u8],
  omitted: Omitted = Omitted {},
  batch_size: Size = usual_batch_size,
) -> List<Edit> {
  require batch_size > 0
  claim if succeeds { edits.is_right(first, result, second) }
  claim if succeeds { edits.keeps_the_rules(first, result, second) }

  comparer = Comparer { first, second, omitted, batch_size }
  list = comparer.propose(Census.of_middle(first, second)).checked(first, second)
  proof edits.right_edits_keep_the_rules(first, list, second)
  list
}

// The census has the text to match, which may be the drafts in another case. The list is for that
// text.
pub fn Comparer.propose(self, take census: Census) -> Proposal {
  Census { paragraphs, is_balanced, shared } = take census
  var cut = cutting.finer(paragraphs, is_balanced)
  var batches = @find_changes(edit cut)

  searched = Kept.between(@first, @second, cut.middle, batches)
  outcome = moves.find(searched, shared, @omitted.first)
  if outcome.revised is some(revised) {
    batches = parallel.map(revised.changes().chunks(@batch_size).list(), changes => {
      changes.flat_map(change => {
        if @needs_search(change, searched, outcome.ends()) {
          @search_again(cut, change)
        } else {
          [change]
        }
      })
    })
  }

  Proposal.of(cut.first, cut.second, batches, outcome.ends())
}

// Returns the places where the text differs between one token that stays and the next, in batches.
// Some of them differ only in their spaces, or in case.
fn Comparer.find_changes(self, edit cut: Tokens) -> List<List<Gap>> {
  var gaps = align.find_gaps(edit cut, @omitted)

  // The spaces before the first token and after the last may differ too.
  all = cut.everything()
  if gaps.first()?.first.start != 0 { gaps.insert(0, all.up_to(all.first.start, all.second.start)) }
  if gaps.last()?.first.end != all.first.end {
    gaps.push(all.starting_at(all.first.end, all.second.end))
  }

  passages = respacing.passages(cut, gaps, @omitted)
  parallel.filled_by(passages.size.ceil_div(@batch_size), batch => {
    var changes = List<Gap>()
    for i, passage in passages.chunk_up_to(batch, @batch_size) {
      (gap, around) = (passage.gap, cut.around(passage.gap))
      if passage.has_same_words {
        respacing.add_spaces_between_words(cut.first, cut.second, around, edit changes)
      } else if around.first.of(@first) != around.second.of(@second) {
        changes.push(around)
      }

      next = passages.get(batch * @batch_size + i + 1)?.gap else break
      respacing.add_spaces_between_tokens(
        cut,
        gap.first.end,
        gap.second.end,
        next.first.start - gap.first.end,
        edit changes,
      )
    }

    changes
  })
}

// Once the moves have revised what stays, a change that's new hasn't been searched for words that
// stay. One that has a move is left as it is, since such words could be the moved paragraph's.
fn Comparer.needs_search(self, change: Gap, searched: Kept, ends: Ends) -> Bool {
  @has_words_on_both_sides(change)
    and not searched.has_change(change)
    and ends.inside(change).is_empty()
}

fn Comparer.has_words_on_both_sides(self, change: Gap) -> Bool {
  prose.has_words(change.first.of(@first)) and prose.has_words(change.second.of(@second))
}

// Searches a change by itself, with no paragraph left whole. Every marker has stayed by now, so
// nothing has been left out of it.
fn Comparer.search_again(self, cut: Tokens, change: Gap) -> List<Gap> {
  paragraphs = cutting.into_paragraphs(cut.first, cut.second, change, cut.seed)
  stays_whole = List.filled(paragraphs.list.size, false)
  var part = cutting.finer(paragraphs, stays_whole)
  nothing = Omitted {}
  Comparer { ..self, omitted: nothing }.find_changes(edit part).flatten()
}
