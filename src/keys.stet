// Gives equal tokens, or equal phrases, the same number, which is their key.
import masks
import ./gap { TokenGap }
import ./numbering
import ./prose
import ./tokens { Tokens, phrase_size, short_size, short_text }

// A core looks up this many keys at a time.
const batch_size = 1 << 17

// Returns a key for each token of a gap, with the first draft's before the second's. It's the
// place in that list of the first equal token.
pub fn token_keys(tokens: Tokens, gap: TokenGap) -> List<u32> {
  keys_by(
    tokens,
    gap,
    (start, seed, edit hashes) => hash_tokens(tokens, start, seed, edit hashes),
    (earlier, later, _) => Int(tokens.are_equal(earlier, later)),
  )
}

// The same for the phrase that starts at each token: the fewest tokens that have `phrase_size`
// bytes, or else the rest of that draft's. Phrases are equal if their tokens are, however they're
// spaced.
pub fn phrase_keys(tokens: Tokens, gap: TokenGap) -> List<u32> {
  keys_by(
    tokens,
    gap,
    (start, seed, edit hashes) => hash_phrases(tokens, start, seed, edit hashes),
    (earlier, later, limit) => count_equal_phrases(tokens, earlier, later, limit),
  )
}

// Takes the keys of all the tokens, and returns true for each that both drafts have equally often.
pub fn are_balanced(keys: [u32], first_count: Size) -> List<Bool> {
  var surplus = List.filled(first_count, i32(0))
  for key in keys[..first_count] { surplus[key] += 1 }
  for key in keys[first_count..] {
    if key < first_count { surplus[key] -= 1 }
  }

  var flags = List.filled(keys.size, false)
  flags.parallel_chunks(
    batch_size,
    (start, edit part) => for i in 0..part.size { part[i] = surplus.get(keys[start + i]) == 0 },
  )

  flags
}

// The functions are those of `numbering.first_equal`, but each call stays within one draft.
inline fn keys_by(
  tokens: Tokens,
  gap: TokenGap,
  hash: pure fn(Size, u64, edit [u32]),
  agreeing: pure fn(Size, Size, Size) -> Size,
) -> List<u32> {
  split = gap.first.size()
  count = split + gap.second.size()
  numbering.first_equal(
    count,
    tokens.seed,
    (start, seed, edit hashes) => {
      in_first = (split - start).clamp(0, hashes.size)
      if in_first > 0 { hash(gap.item(start), seed, edit hashes[..in_first]) }
      if in_first < hashes.size {
        hash(gap.item(start + in_first), seed, edit hashes[in_first..])
      }
    },
    (earlier, later, limit) => {
      room = if later < split {
        split - later
      } else if earlier < split {
        split - earlier
      } else {
        limit
      }

      agreeing(gap.item(earlier), gap.item(later), min(limit, room))
    },
  )
}

// Fills in the hashes of one draft's tokens from `start` on.
fn hash_tokens(tokens: Tokens, start: Size, seed: u64, edit hashes: [u32]) {
  text = tokens.text_of(start)
  for i, token in tokens.list[start..start + hashes.size] {
    text.prefetch(token.start() + prose.prefetch_distance)
    hashes[i] = if token.stored_size() <= short_size {
      (low, high) = short_text(text, token)
      numbering.hash_short(low, high, seed) +% token.shape()
    } else {
      numbering.hash_text(tokens.span(start + i).of(text), seed) +% token.shape()
    }
  }
}

const lanes = 16

// Fills in the hashes of the phrases that start at one draft's tokens from `start` on.
simd fn hash_phrases(tokens: Tokens, start: Size, seed: u64, edit hashes: [u32]) {
  // Past the end of the draft, there are tokens that end every phrase.
  room = hashes.size + lanes + phrase_size
  var of_tokens = List.filled(room, u32(0)), sizes = List.filled(room, u32(phrase_size))
  count = min(room, tokens.draft_end(start) - start)
  hash_tokens(tokens, start, seed, edit of_tokens[..count])
  for i, token in tokens.list[start..start + count] { sizes[i] = u32(token.stored_size()) }

  for at in 0..hashes.size by lanes {
    var states = [u32(0); lanes], totals = [u32(0); lanes]
    for step in at..at + phrase_size {
      (next_hashes, next_sizes) = (of_tokens[step..step + lanes], sizes[step..step + lanes])
      for k in 0..lanes {
        states[k] = if totals[k] < phrase_size {
          numbering.extend_hash(states[k], next_hashes[k])
        } else {
          states[k]
        }

        totals[k] = totals[k] +% next_sizes[k]
      }

      if masks.bitmask_x16(k => totals[k] < phrase_size) == 0 { break }
    }

    if at + lanes <= hashes.size {
      hashes[at..at + lanes].copy_from(states)
    } else {
      hashes[at..].copy_from(states[..hashes.size - at])
    }
  }
}

// Counts the phrases from these two tokens on that are equal, up to a limit.
fn count_equal_phrases(tokens: Tokens, i: Size, j: Size, limit: Size) -> Size {
  (ours, theirs) = (tokens.draft_end(i) - i, tokens.draft_end(j) - j)
  room = min(ours, theirs)
  var length: Size = 0, last_size = 0  // the bytes so far of the last phrase that's asked about
  while length < room and last_size < phrase_size and tokens.are_equal(i + length, j + length) {
    if length + 1 >= limit { last_size += tokens.list[i + length].stored_size() }
    length += 1
  }

  if length == ours and length == theirs { return min(length, limit) }

  // A phrase is equal if it has enough bytes before the tokens differ.
  var size = 0
  for count in reverse 1..=length {
    size += tokens.list[i + count - 1].stored_size()
    if size >= phrase_size { return min(count, limit) }
  }

  0
}
