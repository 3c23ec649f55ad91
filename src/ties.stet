// Finds the deleted and inserted pieces that share the most phrases. A piece is known by its place
// in its list, which is in the order of its draft.
import parallel
import ./numbering
import ./prose { Span }

const phrase_words = 4

pub data Match { deleted: Size, inserted: Size }

// What one side has of a phrase, if it isn't the one piece that has it just once.
const unseen = u32.max_value()
const repeated = u32.max_value() - 1

// The piece that has the most ties so far.
data Choice { piece: Size = 0, ties: Size = 0 }

// The words of the deleted pieces, followed by those of the inserted ones.
type Words {
  first: [u8],
  second: [u8],
  list: List<Span>,
  bounds: List<Int>,  // where each piece starts in the list, and where the last one ends
  first_count: Size,
}

// Returns the pieces that choose each other, in the order of the inserted ones.
pub fn matches(first: [u8], deleted: [Span], second: [u8], inserted: [Span]) -> List<Match> {
  claim every found in result {
    found.deleted < deleted.size and found.inserted < inserted.size
  }

  claim every j in 0..result.size {
    every i in 0..j {
      result[i].inserted < result[j].inserted and result[i].deleted != result[j].deleted
    }
  }

  if deleted.is_empty() or inserted.is_empty() { return [] }

  var of_deleted = List.filled(deleted.size, Choice {})
  var of_inserted = List.filled(inserted.size, Choice {})
  for tied, ties in count_ties(Words.of(first, deleted, second, inserted), deleted.size) {
    of_deleted[tied.deleted].consider(tied.inserted, ties)
    of_inserted[tied.inserted].consider(tied.deleted, ties)
  }

  var found = List<Match>()
  for i, choice in of_inserted {
    invariant every earlier in found {
      earlier.inserted < i
        and earlier.deleted < deleted.size
        and of_deleted[earlier.deleted].piece == earlier.inserted
    }

    if choice.ties > 0 and of_deleted[choice.piece].piece == i {
      found.push(Match { deleted: choice.piece, inserted: i })
    }
  }

  found
}

fn Choice.consider(edit self, piece: Size, ties: Size) {
  if ties > @ties or (ties == @ties and piece < @piece) { self = Choice { piece, ties } }
}

// Returns how many ties there are between each two pieces that have any.
fn count_ties(words: Words, deleted_count: Size) -> Map<Match, Int> {
  // A phrase's number is the place of its first copy, so a tie's is among the deleted words.
  numbers = words.phrase_numbers()
  sources = owners(numbers, words.bounds[..deleted_count + 1], words.first_count)
  targets = owners(numbers, words.bounds[deleted_count..], words.first_count)

  var ties = Map<Match, Int>()
  for number, source in sources {
    if source < repeated and targets[number] < repeated {
      ties.increment(Match { deleted: source, inserted: targets[number] })
    }
  }

  ties
}

// Takes the bounds of one side's pieces. Returns the piece that has each number below `limit`.
fn owners(numbers: [u32], bounds: [Int], limit: Size) -> List<u32> {
  var found = List.filled(limit, unseen)
  for piece in 0..bounds.size - 1 {
    for start in bounds[piece]..=bounds[piece + 1] - phrase_words {
      if edit found.get(numbers[start]) is some(owner) {
        owner = if owner == unseen { u32(piece) } else { repeated }
      }
    }
  }

  found
}

fn Words.of(first: [u8], deleted: [Span], second: [u8], inserted: [Span]) -> Words {
  pieces = deleted.map(piece => (first, piece)) + inserted.map(piece => (second, piece))
  var bounds: List<Int> = [0]
  for i, count in parallel.map(pieces, ((draft, piece)) => prose.count_words(piece.of(draft))) {
    bounds.push(bounds[i] + count)
  }

  var list = List.filled(bounds[pieces.size], Span { start: 0, end: 0 })
  parallel.parts(edit list, bounds, (i, edit part) => {
    _ = prose.fill_with_words(pieces[i].0, pieces[i].1, word => word, edit part)
  })

  first_count = bounds[deleted.size]
  Words { first, second, list, bounds, first_count }
}

inline fn Words.text(self, i: Size) -> [u8] {
  @list[i].of(if i < @first_count { @first } else { @second })
}

// Numbers the phrase that starts at each word, even if it runs on into the next piece.
fn Words.phrase_numbers(self) -> List<u32> {
  numbering.first_equal(
    max(@list.size - (phrase_words - 1), 0),
    numbering.new_seed(),
    (start, seed, edit hashes) => @hash_phrases(start, seed, edit hashes),
    (earlier, later, _) => Int(@are_equal_phrases(earlier, later)),
  )
}

fn Words.hash_phrases(self, start: Size, seed: u64, edit hashes: [u32]) {
  of_words = List.filled_by(hashes.size + phrase_words - 1, i => hash_word(@text(start + i), seed))
  for i in 0..hashes.size {
    var state: u32 = 0
    for hash in of_words[i..i + phrase_words] { state = numbering.extend_hash(state, hash) }
    hashes[i] = state
  }
}

fn hash_word(word: [u8], seed: u64) -> u32 {
  if word.size >= 16 { return numbering.hash_text(word, seed) }
  (low, high) = (word.load_le64_padded(), word[min(8, word.size)..].load_le64_padded())
  numbering.hash_short(low, high, seed) +% u32(word.size)
}

fn Words.are_equal_phrases(self, i: Size, j: Size) -> Bool {
  for k in 0..phrase_words {
    if @text(i + k) != @text(j + k) { return false }
  }

  true
}
