// Gives equal items the same number, so that later steps compare numbers and not text. A hash only
// says where to look, so the numbers don't depend on it.

// Items are hashed this many at a time, so that their slots arrive from memory together.
const batch = 32

// An odd number whose bits look random: 2^64 divided by the golden ratio.
const multiplier: u64 = 0x9e37_79b9_7f4a_7c15

// Returns, for each of `count` items, the index of the first item that equals it.
pub inline fn first_equal<T: Equal>(
  count: Size,
  item: fn(Size) -> [T],
  hash: fn([T], u64) -> u32,
) -> List<u32> {
  // With a seed that's known, a draft could be written so that all its words collide.
  seed = u64(Random.below(Int.max_value()))
  var numbers = List.filled(count, u32(0)), seen = Table.new(), guess: Size = 0
  var hashes = [u32(0); batch], hashed_until: Size = 0
  for i in 0..count {
    current = item(i)

    // In an identical stretch, an item equals the one after the last match, and needs no hash.
    if guess < i and item(guess) == current {
      numbers[i] = numbers[guess]
      guess += 1
      continue
    }

    if i >= hashed_until {
      hashed_until = min(i + batch, count)
      for ahead in i..hashed_until {
        hashes[ahead % batch] = hash(item(ahead), seed)
        seen.slots.prefetch(seen.home_of(hashes[ahead % batch]))
      }
    }

    numbers[i] = seen.find_or_add(hashes[i % batch], i, earlier => item(earlier) == current)
    guess = Int(numbers[i]) + 1
  }

  numbers
}

// `end` is an item's index plus one, and 0 in a slot that's empty.
data Slot { hash: u32 = 0, end: u32 = 0 }

// A hash table with linear probing. Its size is a power of two, and it's at most half full.
type Table { slots: List<Slot>, used: Size = 0 }

fn Table.new() -> Table { Table { slots: List.filled(256, Slot {}) } }

// The high bits choose the slot, so that growing the table goes through memory in order.
inline fn Table.home_of(self, hash: u32) -> Size { (Int(hash) * @slots.size) >> 32 }

inline fn Table.slot_after(self, at: Size) -> Size { (at + 1) & (@slots.size - 1) }

inline fn Table.find_or_add(edit self, hash: u32, index: Size, is_equal: fn(Size) -> Bool) -> u32 {
  var at = @home_of(hash)
  while @slots[at].end != 0 {
    slot = @slots[at]
    if slot.hash == hash and is_equal(slot.end - 1) { return slot.end - 1 }
    at = @slot_after(at)
  }

  @slots[at] = Slot { hash, end: u32(index + 1) }
  @used += 1
  if 2 * @used > @slots.size { @grow() }
  u32(index)
}

fn Table.grow(edit self) {
  for slot in replace(edit @slots, List.filled(2 * @slots.size, Slot {})) {
    if slot.end == 0 { continue }
    var at = @home_of(slot.hash)
    while @slots[at].end != 0 { at = @slot_after(at) }
    @slots[at] = slot
  }
}

pub inline fn hash_text(text: [u8], seed: u64) -> u32 {
  var state = mix(seed ^ u64(text.size), multiplier), at: Size = 0
  while at + 16 <= text.size {
    state = mix(text.load_le64(at) ^ seed, text.load_le64(at + 8) ^ state)
    at += 16
  }

  high_half = if at + 8 < text.size { text.load_le64(text.size - 8) } else { 0 }
  u32(mix(mix(text[at..].load_le64_padded() ^ seed, high_half ^ state), multiplier) >> 32)
}

pub inline fn hash_ids(ids: [u32], seed: u64) -> u32 {
  var state = seed
  for id in ids { state = mix(state ^ id, multiplier) }
  u32(state >> 32)
}

pub inline fn mix(a: u64, b: u64) -> u64 { (a *% b) ^ a.mul_high(b) }
