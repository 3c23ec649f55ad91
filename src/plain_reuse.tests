// The rules of --reuse, followed a word at a time. This calls none of the program's code.
import ./edits { Edit }
import ./gap { Gap }
import ./plain_compare
import ./plain_prose
import ./prose { Span }

// Returns each phrase of each piece, with that piece's place in the list.
fn phrases(draft: [u8], pieces: [Span]) -> List<(List<u8>, Int)> {
  var found = List<(List<u8>, Int)>()
  for i, piece in pieces {
    words = plain_prose.words(draft, piece).map(word => copy draft[word.start..word.end])
    for end in 4..=words.size { found.push((words[end - 4..end].join(" "), i)) }
  }

  found
}

// Takes a piece's ties with each piece of the other side.
fn choice(ties: [Int]) -> Int? { ties.find_where(count => count > 0 and count == ties.max()) }

// Returns the places of each deleted and inserted piece that choose each other.
pub fn matches(first: [u8], deleted: [Span], second: [u8], inserted: [Span]) -> List<(Int, Int)> {
  (ours, theirs) = (phrases(first, deleted), phrases(second, inserted))
  var ties = List.filled(deleted.size, List.filled(inserted.size, 0))
  for (phrase, i) in ours {
    if ours.count(other => other.0 == phrase) == 1
        and theirs.filter(other => other.0 == phrase) is [(_, j)] {
      ties[i][j] += 1
    }
  }

  var found = List<(Int, Int)>()
  for j in 0..inserted.size {
    if choice(ties.map(row => row[j])) is some(i) and choice(ties[i]) == j { found.push((i, j)) }
  }

  found
}

// Returns the place of each pair, and the list that turns one of its pieces into the other. For
// that list, each piece follows a byte-order mark.
pub fn pairs(first: [u8], list: [Edit], second: [u8]) -> List<(Gap, List<Edit>)> {
  var deleted = List<Span>(), inserted = List<Span>(), a = 0, b = 0
  for step in list {
    match step {
      :keep(size) => (a, b) = (a + size, b + size)
      :cut(size) => a += size
      :paste(source) => b += source.end - source.start
      :delete(text) => {
        deleted.append(pieces(first, Span { start: a, end: a + text.size }))
        a += text.size
      }
      :insert(text) => {
        inserted.append(pieces(second, Span { start: b, end: b + text.size }))
        b += text.size
      }
    }
  }

  var found = List<(Gap, List<Edit>)>()
  for (i, j) in matches(first, deleted, second, inserted) {
    ours = first[deleted[i].start..deleted[i].end]
    theirs = second[inserted[j].start..inserted[j].end]
    steps = plain_compare.compare(concat(["\u{feff}", ours]), concat(["\u{feff}", theirs]))
    lost = steps.sum(step => if step is :delete(text) { word_count(text) } else { 0 })
    gained = steps.sum(step => if step is :insert(text) { word_count(text) } else { 0 })
    if 2 * lost <= word_count(ours) and 2 * gained <= word_count(theirs) {
      found.push((Gap { first: deleted[i], second: inserted[j] }, steps))
    }
  }

  found
}

fn pieces(draft: [u8], part: Span) -> List<Span> {
  plain_prose.paragraphs(draft, part).filter(span => plain_prose.words(draft, span).size >= 8)
}

fn word_count(text: [u8]) -> Int { plain_prose.words(text, plain_prose.whole(text)).size }
