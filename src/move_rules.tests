// The rules about moves, judged from an edit list alone. This calls none of the program's code, and
// none of the plain comparison's.
import ./edits { Edit }
import ./plain_prose
import ./prose { Span }

// A word that stayed, by its place among each draft's words.
type Stayed = (Int, Int)

// Rule 17 of NOTES.md.
pub fn check_moves_pass_something(first: [u8], list: [Edit], second: [u8]) {
  (ours, theirs) = (words_of(first), words_of(second))
  var stayed = List<Stayed>(), moves = List<(Int, Int)>(), first_at = 0, second_at = 0
  for step in list {
    if step is :keep(size) {
      for i, word in ours {
        if first_at <= word.start < first_at + size {
          stayed.push((i, count_before(theirs, word.start - first_at + second_at)))
        }
      }
    } else if step is :paste(source) {
      moves.push((count_before(ours, source.start), count_before(theirs, second_at)))
    }

    (first_at, second_at) = (first_at + step.read_size(), second_at + step.written_size())
  }

  (our_paragraphs, their_paragraphs) = (paragraphs_of(first, ours), paragraphs_of(second, theirs))
  for (from, to) in moves {
    passed = stayed.filter(((i, j)) => (i < from) != (j < to))
    expect passed.any(((i, j)) => {
      var length = 0
      while length < 4 and passed.has((i + length, j + length)) { length += 1 }
      length == 4 or [1, 2, 3].any(size => {
        size <= length and our_paragraphs.has((i, size)) and their_paragraphs.has((j, size))
      })
    })
  }
}

fn words_of(draft: [u8]) -> List<Span> { plain_prose.words(draft, plain_prose.body(draft)) }

fn count_before(words: [Span], at: Int) -> Int { words.count(word => word.start < at) }

// Returns each paragraph's first word, and how many it has.
fn paragraphs_of(draft: [u8], words: [Span]) -> List<(Int, Int)> {
  plain_prose.paragraphs(draft, plain_prose.body(draft)).map(span => {
    (
      count_before(words, span.start),
      count_before(words, span.end) - count_before(words, span.start),
    )
  })
}
