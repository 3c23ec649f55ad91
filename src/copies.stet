// Finds the paragraphs that may have moved, and their copies. Here, a Gap's spans count bytes.
import parallel
import ./gap { Gap }
import ./kept { Kept }
import ./prose { Span }
import ./tokens { Shared }

// A core looks up this many paragraphs at a time.
const batch_size = 1024

// Identical paragraphs have the same number. One is loose if none of its words stayed.
pub data Paragraph { span: Span, number: Size = 0, is_loose: Bool }

// In each draft's order, every copy of the paragraphs that are loose somewhere in both drafts.
pub data Copies { first: List<Paragraph> = [], second: List<Paragraph> = [] }

pub fn of(kept: Kept, shared: Shared) -> Copies {
  ours = judged(shared.first, kept.stretches, stretch => stretch.first)
  theirs = judged(shared.second, kept.stretches, stretch => stretch.second)
  var numbers = Map<[u8], Size>()
  for i, one in ours {
    if one.is_loose { _ = numbers.get_or_insert(one.span.of(kept.first), i) }
  }

  if numbers.is_empty() { return Copies {} }
  found = Copies {
    first: numbered(ours, kept.first, numbers),
    second: numbered(theirs, kept.second, numbers),
  }

  found.alike(found.second.filter(it => it.is_loose))
}

// Returns just the copies of those that aren't loose everywhere in the first draft.
pub fn Copies.partly_loose(self) -> Copies { @alike(@first.filter(it => not it.is_loose)) }

fn Copies.alike(self, wanted: [Paragraph]) -> Copies {
  numbers = Set.of(wanted.map(it => it.number))
  Copies {
    first: @first.filter(it => numbers.has(it.number)),
    second: @second.filter(it => numbers.has(it.number)),
  }
}

fn numbered(paragraphs: [Paragraph], draft: [u8], numbers: Map<[u8], Size>) -> List<Paragraph> {
  parallel
    .map(paragraphs.chunks(batch_size).list(), batch => {
      batch.filter_map(one => some(Paragraph {
        ..one,
        number: try numbers.get(one.span.of(draft)),
      }))
    })
    .flatten()
}

inline fn judged(spans: [Span], stretches: [Gap], side: fn(Gap) -> Span) -> List<Paragraph> {
  var rest = stretches
  spans.map(span => {
    while rest.first() is some(stretch) and side(stretch).end <= span.start { rest = rest[1..] }
    Paragraph { span, is_loose: rest.is_empty() or span.end <= side(rest[0]).start }
  })
}
