// Gives equal items the same number, so that later steps compare numbers and not text. A hash only
// says where to look, so the numbers don't depend on it.
import parallel

// A core hashes this many items at a time, and later checks as many.
const usual_batch_size = 1 << 14

const max_bucket_bits = 8

// An odd number whose bits look random: 2^64 divided by the golden ratio.
const multiplier: u64 = 0x9e37_79b9_7f4a_7c15

// The same idea in 32 bits: a prime that's close to 2^32 divided by the golden ratio.
const phrase_multiplier: u32 = 0x9e37_79b1

// `end` is an item's index plus one, and 0 in a slot that's empty.
data Entry { hash: u32 = 0, end: u32 = 0 }

// An item, and the first one that has the same hash.
data SameHash { later: u32, earlier: u32 }

// Returns, for each of `count` items, the index of the first item that equals it.
// - `hash` takes an index and a seed, and fills in the hashes of the items from there on.
// - `agreeing` takes two indexes and a limit, and counts the items from there on that are equal.
//   It may stop early, but not before the first.
pub inline fn first_equal(
  count: Size,
  seed: u64,
  hash: pure fn(Size, u64, edit [u32]),
  agreeing: pure fn(Size, Size, Size) -> Size,
  batch_size: Size = usual_batch_size,
) -> List<u32> {
  require batch_size > 0

  batch_count = count.ceil_div(batch_size)
  bucket_bits = min(batch_count.bit_width(), max_bucket_bits)
  matches = find_matches(
    count,
    batch_size,
    bucket_bits,
    (start, edit hashes) => hash(start, seed, edit hashes),
  )
  var numbers = List.filled(count, u32(0)), collisions = List.filled(batch_count, List<Size>())
  parallel.each_index(batch_count, batch => {
    start = batch * batch_size
    edit part = numbers.chunk_up_to(batch, batch_size)
    fill_in(start, matches, edit part)

    // In an identical stretch, one comparison confirms many matches in a row.
    var distance = 0, confirmed_until = 0
    for i, number in part {
      later = start + i
      if number == later or (later < confirmed_until and later - number == distance) { continue }
      is_in_stretch = later < confirmed_until
      length = agreeing(number, later, if is_in_stretch { 1 } else { part.size - i })
      if length == 0 { collisions[batch].push(later) }
      if not is_in_stretch {
        (distance, confirmed_until) = (later - number, later + length)
      }
    }
  })

  // An item that differs from the first with its hash can only equal another such item.
  var seen = Map<u32, List<Size>>()
  for later in collisions.flatten() {
    var second_hash = [u32(0)]
    hash(later, mix(seed, multiplier), edit second_hash)
    edit alike = seen.get_or_insert(second_hash[0], [])
    number = alike.first_where(earlier => agreeing(earlier, later, 1) > 0) else later
    numbers[later] = u32(number)
    if number == later { alike.push(later) }
  }

  numbers
}

// Returns each bucket's matches, in the order of their later items.
inline fn find_matches(
  count: Size,
  batch_size: Size,
  bucket_bits: Int,
  hash: pure fn(Size, edit [u32]),
) -> List<List<SameHash>> {
  require batch_size > 0, 0 <= bucket_bits <= max_bucket_bits

  // Each batch's entries are grouped by bucket, and `bounds` says where those start and end.
  (batch_count, bucket_count) = (count.ceil_div(batch_size), 1 << bucket_bits)
  var entries = List.filled(count, Entry {})
  var bounds = List.filled(batch_count * (bucket_count + 1), u32(0))
  parallel.each_index(batch_count, batch => {
    start = batch * batch_size
    var hashes = List.filled(min(batch_size, count - start), u32(0))
    hash(start, edit hashes)
    edit own_entries = entries.chunk_up_to(batch, batch_size)
    edit own_bounds = bounds.chunk(batch, bucket_count + 1)
    group(start, hashes, bucket_bits, edit own_entries, edit own_bounds)
  })

  parallel.filled_by(bucket_count, bucket => {
    matches_among(List.filled_by(batch_count, batch => {
      at = batch * (bucket_count + 1) + bucket
      entries[batch * batch_size..][bounds[at]..bounds[at + 1]]
    }))
  })
}

fn group(start: Size, hashes: [u32], bucket_bits: Int, edit entries: [Entry], edit bounds: [u32]) {
  require 0 <= bucket_bits <= max_bucket_bits

  var next = [u32(0); 1 << max_bucket_bits]
  for hash in hashes { next[Int(hash) >> (32 - bucket_bits)] += 1 }
  for bucket in 0..1 << bucket_bits {
    bounds[bucket + 1] = bounds[bucket] + next[bucket]
    next[bucket] = bounds[bucket]
  }

  for i, hash in hashes {
    edit at = next[Int(hash) >> (32 - bucket_bits)]
    entries[at] = Entry { hash, end: u32(start + i + 1) }
    at += 1
  }
}

fn matches_among(groups: [[Entry]]) -> List<SameHash> {
  count = groups.sum(entries => entries.size)

  // A hash table with linear probing, which is never half full.
  var slots = List.filled(2 << count.bit_width(), Entry {}), matches = List<SameHash>()
  matches.reserve(count / 2)
  for i, entries in groups {
    if groups.get(i + 3) is some(later) {
      for at in 0..later.size by 8 { later.prefetch(at) }
    }

    for entry in entries {
      var at = Int(mix(entry.hash, multiplier) & u64(slots.size - 1))
      while (slots[at].end != 0) & (slots[at].hash != entry.hash) {
        at = (at + 1) & (slots.size - 1)
      }

      if slots[at].end == 0 {
        slots[at] = entry
      } else {
        matches.push(SameHash { later: entry.end - 1, earlier: slots[at].end - 1 })
      }
    }
  }

  matches
}

// Numbers the items from `start` on, as if equal hashes meant equal items.
fn fill_in(start: Size, matches: [List<SameHash>], edit numbers: [u32]) {
  for i in 0..numbers.size { numbers[i] = u32(start + i) }
  for bucket in matches {
    for found in bucket[bucket.partition_point(found => found.later < start)..] {
      if found.later - start >= numbers.size { break }
      numbers[found.later - start] = found.earlier
    }
  }
}

// With a seed that's known, a draft could be written so that all its words collide.
pub fn new_seed() -> u64 { u64(Random.below(Int.max_value())) }

// Takes up to 16 bytes, padded with zeros. The caller has to add something for their number.
pub inline fn hash_short(low: u64, high: u64, seed: u64) -> u32 {
  u32(mix(low ^ seed, high ^ ~seed.rotate_left(32)) >> 32)
}

// Takes the hash of a phrase so far, which starts as 0, and that of what comes next. Multiplying
// makes their order count.
pub inline fn extend_hash(so_far: u32, next: u32) -> u32 { so_far *% phrase_multiplier +% next }

// Takes at least 16 bytes. A branch on their number would be mispredicted, so most sentences take
// just one round, which reads the last bytes again and again.
pub inline fn hash_text(text: [u8], seed: u64) -> u32 {
  require text.size >= 16

  var state = mix(seed ^ u64(text.size), multiplier)
  for start in 0..text.size by 128 {
    var sum = state
    for k in 0..8 {
      at = min(start + 16 * k, text.size - 16)
      sum = sum +% mix(text.load_le64(at) ^ seed, text.load_le64(at + 8) ^ state.rotate_left(7 * k))
    }

    state = sum
  }

  u32(state >> 32)
}

pub inline fn mix(a: u64, b: u64) -> u64 { (a *% b) ^ a.mul_high(b) }
