// The rules about moves, judged from an edit list alone. This calls none of the program's code, and
// none of the plain comparison's.
import ./edits { Edit }
import ./plain_prose
import ./prose { Span }

// A word that stayed, by its place among each draft's words.
type Stayed = (Int, Int)

pub fn check(first: [u8], list: [Edit], second: [u8]) {
  check_moves_pass_something(first, list, second)
  check_copies_are_paired(first, list, second)
}

// Rule 17 of NOTES.md.
fn check_moves_pass_something(first: [u8], list: [Edit], second: [u8]) {
  (ours, theirs) = (words_of(first), words_of(second))
  var stayed = List<Stayed>(), moves = List<(Int, Int)>(), first_at = 0, second_at = 0
  for step in list {
    if step is :keep(size) {
      for i, word in ours {
        if first_at <= word.start < first_at + size {
          stayed.push((i, count_before(theirs, word.start - first_at + second_at)))
        }
      }
    } else if step is :paste(source) {
      moves.push((count_before(ours, source.start), count_before(theirs, second_at)))
    }

    (first_at, second_at) = (first_at + step.read_size(), second_at + step.written_size())
  }

  (our_paragraphs, their_paragraphs) = (paragraphs_of(first, ours), paragraphs_of(second, theirs))
  for (from, to) in moves {
    passed = stayed.filter(((i, j)) => (i < from) != (j < to))
    expect passed.any(((i, j)) => {
      var length = 0
      while length < 4 and passed.has((i + length, j + length)) { length += 1 }
      length == 4 or [1, 2, 3].any(size => {
        size <= length and our_paragraphs.has((i, size)) and their_paragraphs.has((j, size))
      })
    })
  }
}

// Rule 18.
fn check_copies_are_paired(first: [u8], list: [Edit], second: [u8]) {
  var deleted = List<Span>(), inserted = List<Span>(), first_at = 0, second_at = 0
  for step in list {
    (first_end, second_end) = (first_at + step.read_size(), second_at + step.written_size())
    if step is :delete(_) {
      deleted.append(plain_prose.words(first, Span { start: first_at, end: first_end }))
    } else if step is :insert(_) {
      inserted.append(plain_prose.words(second, Span { start: second_at, end: second_end }))
    }

    (first_at, second_at) = (first_end, second_end)
  }

  gaining = paragraphs_with(inserted, second)
  expect paragraphs_with(deleted, first).filter(text => gaining.has(text)) == []
}

fn paragraphs_with(words: [Span], draft: [u8]) -> List<List<u8>> {
  plain_prose.paragraphs(draft, plain_prose.body(draft))
    .filter(span => words.any(word => span.start <= word.start < span.end))
    .map(span => copy draft[span.start..span.end])
}

fn words_of(draft: [u8]) -> List<Span> { plain_prose.words(draft, plain_prose.body(draft)) }

fn count_before(words: [Span], at: Int) -> Int { words.count(word => word.start < at) }

// Returns each paragraph's first word, and how many it has.
fn paragraphs_of(draft: [u8], words: [Span]) -> List<(Int, Int)> {
  plain_prose.paragraphs(draft, plain_prose.body(draft)).map(span => {
    (
      count_before(words, span.start),
      count_before(words, span.end) - count_before(words, span.start),
    )
  })
}
