// Finds the paragraphs that may have moved, and their copies.
import parallel
import ./census { Shared }
import ./gap { Gap }
import ./kept { Kept }
import ./prose { Span }

// A core looks up this many paragraphs at a time.
const batch_size = 1024

pub type Fate =
  | gone      // At most half of its words stayed.
  | edited    // More did, but not all.
  | reshaped  // All did, but it was spaced anew, joined to another or added to.
  | whole     // It stayed as it was.

// Identical paragraphs have the same number.
pub data Paragraph { span: Span, fate: Fate, number: Size = 0 }

pub fn Paragraph.has_lost_words(self) -> Bool { @fate is :gone | :edited }

// Some paragraphs of each draft, in order.
pub data Copies { first: List<Paragraph> = [], second: List<Paragraph> = [] }

// Finds the first draft's paragraphs that didn't stay whole, and returns every copy of them in both
// drafts. If none of them lost a word, nothing can move, so it returns no copies.
pub fn of(kept: Kept, shared: Shared) -> Copies {
  (ours, theirs) = parallel.both_complete(
    () => judged(shared.first, kept.first, kept.second, kept.stretches, it => it),
    () => judged(shared.second, kept.second, kept.first, kept.stretches, it => it.swapped()),
  )

  if not ours.any(it => it.has_lost_words()) { return Copies {} }

  var numbers = Map<[u8], Size>()
  for one in ours {
    if one.fate is not :whole {
      _ = numbers.get_or_insert(one.span.of(kept.first), numbers.size)
    }
  }

  Copies {
    first: numbered(ours, kept.first, numbers),
    second: numbered(theirs, kept.second, numbers),
  }
}

pub inline fn Copies.filter(self, is_wanted: pure fn(Paragraph) -> Bool) -> Copies {
  Copies { first: @first.filter(is_wanted), second: @second.filter(is_wanted) }
}

// Returns true if one of the first draft's is identical to one of the second's.
pub fn Copies.have_a_pair(self) -> Bool {
  numbers = numbers_of(@first)
  @second.any(it => numbers.has(it.number))
}

// Returns every copy of the paragraphs that may have been matched with the wrong one. Those lost
// words somewhere in each draft, and kept them all somewhere else in the first.
pub fn Copies.maybe_mixed_up(self) -> Copies {
  intact = numbers_of(@first.filter(it => not it.has_lost_words()))
  losing = @filter(it => it.has_lost_words() and intact.has(it.number))
  mixed = numbers_of(losing.first).intersection(numbers_of(losing.second))
  @filter(it => mixed.has(it.number))
}

fn numbers_of(paragraphs: [Paragraph]) -> Set<Size> { Set.of(paragraphs.map(it => it.number)) }

fn numbered(paragraphs: [Paragraph], draft: [u8], numbers: Map<[u8], Size>) -> List<Paragraph> {
  parallel
    .map(paragraphs.chunks(batch_size).list(), batch => {
      batch.filter_map(one => some(Paragraph {
        ..one,
        number: try numbers.get(one.span.of(draft)),
      }))
    })
    .flatten()
}

// Takes some paragraphs of `draft`. `turned` has to put that draft's side of a stretch first.
inline fn judged(
  spans: [Span],
  draft: [u8],
  other: [u8],
  stretches: [Gap],
  turned: pure fn(Gap) -> Gap,
) -> List<Paragraph> {
  var rest = stretches
  spans.map(span => {
    while rest.first() is some(next) and turned(next).first.end <= span.start { rest = rest[1..] }
    var staying_words = 0
    for next in rest {
      stretch = turned(next)
      if stretch.first.start >= span.end { break }
      (start, end) = (max(stretch.first.start, span.start), min(stretch.first.end, span.end))
      if (start, end) == (span.start, span.end) {
        shift = stretch.second.start - stretch.first.start

        // Away from its ends, a stretch has the same blank lines in both drafts.
        is_whole = (stretch.first.start < start and end < stretch.first.end)
          or prose.are_whole_paragraphs(other, start + shift, end + shift)
        return Paragraph { span, fate: if is_whole { :whole } else { :reshaped } }
      }

      staying_words += prose.count_words(draft[start..end])
    }

    if staying_words == 0 { return Paragraph { span, fate: :gone } }
    words = prose.count_words(span.of(draft))
    fate: Fate = if 2 * staying_words <= words {
      :gone
    } else if staying_words < words {
      :edited
    } else {
      :reshaped
    }

    Paragraph { span, fate }
  })
}
