// Finds the paragraphs that may have moved, and their copies.
import parallel
import ./census { Shared }
import ./gap { Gap }
import ./kept { Kept }
import ./prose { Span }

// A core looks up this many paragraphs at a time.
const batch_size = 1024

// A paragraph is gone if at most half of its words stayed, and edited if more did, but not all.
pub type Fate = gone | edited | stayed

// Identical paragraphs have the same number.
pub data Paragraph { span: Span, fate: Fate, number: Size = 0 }

pub fn Paragraph.is_loose(self) -> Bool { @fate is not :stayed }

// In each draft's order, every copy of the paragraphs that are loose somewhere in both drafts.
pub data Copies { first: List<Paragraph> = [], second: List<Paragraph> = [] }

// If `is_strict`, a paragraph also counts as edited unless it stayed whole, with the same spacing.
pub fn of(kept: Kept, shared: Shared, is_strict: Bool = false) -> Copies {
  (ours, theirs) = parallel.both_complete(
    () => judged(shared.first, kept.first, kept.second, kept.stretches, it => it, is_strict),
    () => judged(
      shared.second,
      kept.second,
      kept.first,
      kept.stretches,
      it => it.swapped(),
      is_strict,
    ),
  )

  var numbers = Map<[u8], Size>()
  for i, one in ours {
    if one.is_loose() { _ = numbers.get_or_insert(one.span.of(kept.first), i) }
  }

  if numbers.is_empty() { return Copies {} }
  found = Copies {
    first: numbered(ours, kept.first, numbers),
    second: numbered(theirs, kept.second, numbers),
  }

  found.alike(found.second.filter(it => it.is_loose()))
}

// Returns just the copies of those that stayed somewhere in the first draft.
pub fn Copies.partly_loose(self) -> Copies { @alike(@first.filter(it => not it.is_loose())) }

fn Copies.alike(self, wanted: [Paragraph]) -> Copies {
  numbers = Set.of(wanted.map(it => it.number))
  Copies {
    first: @first.filter(it => numbers.has(it.number)),
    second: @second.filter(it => numbers.has(it.number)),
  }
}

fn numbered(paragraphs: [Paragraph], draft: [u8], numbers: Map<[u8], Size>) -> List<Paragraph> {
  parallel
    .map(paragraphs.chunks(batch_size).list(), batch => {
      batch.filter_map(one => some(Paragraph {
        ..one,
        number: try numbers.get(one.span.of(draft)),
      }))
    })
    .flatten()
}

// Takes some paragraphs of `draft`. `turned` has to put that draft's side of a stretch first.
inline fn judged(
  spans: [Span],
  draft: [u8],
  other: [u8],
  stretches: [Gap],
  turned: pure fn(Gap) -> Gap,
  is_strict: Bool,
) -> List<Paragraph> {
  var rest = stretches
  spans.map(span => {
    while rest.first() is some(next) and turned(next).first.end <= span.start { rest = rest[1..] }
    var staying_words = 0
    for next in rest {
      stretch = turned(next)
      if stretch.first.start >= span.end { break }
      (start, end) = (max(stretch.first.start, span.start), min(stretch.first.end, span.end))
      if (start, end) == (span.start, span.end) {
        shift = stretch.second.start - stretch.first.start
        has_stayed = not is_strict or prose.are_whole_paragraphs(other, start + shift, end + shift)
        return Paragraph { span, fate: if has_stayed { :stayed } else { :edited } }
      }

      staying_words += prose.count_words(draft[start..end])
    }

    if staying_words == 0 { return Paragraph { span, fate: :gone } }
    words = prose.count_words(span.of(draft))
    fate: Fate = if 2 * staying_words <= words {
      :gone
    } else if staying_words < words or is_strict {
      :edited
    } else {
      :stayed
    }

    Paragraph { span, fate }
  })
}
