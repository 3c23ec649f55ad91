// Recognizes paragraphs that were taken out in one place and put in, unchanged, at another.
import parallel
import ./gap { Gap }
import ./prose { Span }

// One or more whole paragraphs, and their place in each draft.
pub data Move { source: Span, target: Span }

// Returns the moves among some batches of changes, in the second draft's order. Copies of one
// paragraph are paired in order.
pub fn find(first: [u8], second: [u8], batches: [List<Gap>]) -> List<Move> {
  var removed = Map<[u8], Deque<Span>>()
  for source in whole_paragraphs(first, batches, change => change.first) {
    removed.get_or_insert(source.of(first), Deque()).push_back(source)
  }

  var moves = List<Move>()
  for target in whole_paragraphs(second, batches, change => change.second) {
    edit sources = removed.get(target.of(second)) else continue
    next = Move { source: sources.pop_front() else continue, target }
    if edit moves.last() is some(last) and last.is_continued_by(next, first, second) {
      last.source.end = next.source.end
      last.target.end = next.target.end
    } else {
      moves.push(next)
    }
  }

  moves
}

inline fn whole_paragraphs(
  text: [u8],
  batches: [List<Gap>],
  side: pure fn(Gap) -> Span,
) -> List<Span> {
  parallel
    .map(batches, changes => {
      var found = List<Span>()
      for change in changes {
        if prose.has_words(side(change).of(text)) {
          prose.add_paragraphs(text, side(change), edit found)
        }
      }

      found.retain(span => {
        prose.starts_paragraph(text, span.start) and prose.ends_paragraph(text, span.end)
      })

      found
    })
    .flatten()
}

// Paragraphs moved together if they're neighbors in both drafts, with the same spaces between them.
fn Move.is_continued_by(self, next: Move, first: [u8], second: [u8]) -> Bool {
  between = second[@target.end..next.target.start]
  not prose.has_words(between) and first.slice(@source.end, next.source.start) == between
}
