// The rules of --reuse, followed a word at a time. This calls none of the program's code.
import ./plain_prose
import ./prose { Span }

// Returns each phrase of each piece, with that piece's place in the list.
fn phrases(draft: [u8], pieces: [Span]) -> List<(List<u8>, Int)> {
  var found = List<(List<u8>, Int)>()
  for i, piece in pieces {
    words = plain_prose.words(draft, piece).map(word => copy draft[word.start..word.end])
    for end in 4..=words.size { found.push((words[end - 4..end].join(" "), i)) }
  }

  found
}

// Takes a piece's ties with each piece of the other side.
fn choice(ties: [Int]) -> Int? { ties.find_where(count => count > 0 and count == ties.max()) }

// Returns the places of each deleted and inserted piece that choose each other.
pub fn matches(first: [u8], deleted: [Span], second: [u8], inserted: [Span]) -> List<(Int, Int)> {
  (ours, theirs) = (phrases(first, deleted), phrases(second, inserted))
  var ties = List.filled(deleted.size, List.filled(inserted.size, 0))
  for (phrase, i) in ours {
    if ours.count(other => other.0 == phrase) == 1
        and theirs.filter(other => other.0 == phrase) is [(_, j)] {
      ties[i][j] += 1
    }
  }

  var found = List<(Int, Int)>()
  for j in 0..inserted.size {
    if choice(ties.map(row => row[j])) is some(i) and choice(ties[i]) == j { found.push((i, j)) }
  }

  found
}
