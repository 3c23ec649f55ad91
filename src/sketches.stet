// Finds the units that may occur more than once in the drafts. Equal units have equal sketches, and
// if others do too, that only keeps them from being left out.
import parallel
import ./numbering
import ./prose { Grain, Span }
import ./tokens { phrase_size }

// Sketches are grouped by their top bits, so that each group's table fits in a core's cache.
const bucket_bits = 6
const bucket_count = 1 << bucket_bits

// The two cases of a letter differ in just one bit. This has it for each of eight bytes.
const case_bits: u64 = 0x2020_2020_2020_2020

// A hash of a long unit's size, start, middle and end, or 0 for a short one.
pub inline fn sketch(text: [u8], unit: Span, seed: u64, ignores_case: Bool = false) -> u64 {
  if unit.size() < phrase_size { return 0 }
  ignored: u64 = if ignores_case { case_bits } else { 0 }
  var state = u64(unit.size())
  for at in [unit.start, unit.start + unit.size() / 2 - 8, unit.end - 16] {
    (low, high) = (text.load_le64(at) | ignored, text.load_le64(at + 8) | ignored)
    state = state +% numbering.mix(low ^ seed, high ^ state ^ ~seed)
  }

  state | 1
}

// The sketches of one part of a draft, a bucket after another.
pub type Sketches { pub readonly all: List<u64>, ends: [u32; bucket_count] }

pub fn Sketches.of(sketches: [u64]) -> Sketches {
  var ends = [u32(0); bucket_count]
  for one in sketches { ends[bucket_of(one)] += 1 }

  // Each bucket starts out empty, so it ends where it starts.
  var total: u32 = 0
  for edit end in ends { (end, total) = (total, total + end) }

  var all = List.filled(sketches.size, u64(0))
  for one in sketches {
    edit end = ends[bucket_of(one)]
    all[end] = one
    end += 1
  }

  Sketches { all, ends }
}

inline fn bucket_of(one: u64) -> Size { Int(one >> (64 - bucket_bits)) }

fn Sketches.bucket(self, number: Size) -> [u64] {
  @all[(@ends.get(number - 1) else 0)..@ends[number]]
}

pub fn of_draft(draft: [u8], grain: Grain, seed: u64, ignores_case: Bool) -> List<Sketches> {
  parallel.map(grain.sections(draft, prose.body(draft)), section => {
    var units = List<Span>()
    grain.add_units(draft, section, edit units)
    Sketches.of(units.map(unit => sketch(draft, unit, seed, ignores_case)))
  })
}

// Returns the sketches that are among those left out, and that come again in either list.
pub fn repeated(left_out: [Sketches], kept: [Sketches]) -> List<u64> {
  found = parallel.filled_by(bucket_count, bucket => {
    var seen = Seen.with_room_for(left_out.sum(part => part.bucket(bucket).size))
    var again = List<u64>()
    each_in_bucket(left_out, bucket, one => {
      edit slot = seen.slot_of(one)
      if slot != 0 { again.push(one) }
      slot = one
    })

    each_in_bucket(kept, bucket, one => if seen.slot_of(one) != 0 { again.push(one) })
    again
  })

  found.flatten()
}

// Each part's share is short, and was written by another core, so this fetches ahead.
inline fn each_in_bucket(parts: [Sketches], bucket: Size, visit: fn(u64)) {
  for i, part in parts {
    if parts.get(i + 3)?.bucket(bucket) is some(later) {
      for at in 0..later.size by 8 { later.prefetch(at) }
    }

    for one in part.bucket(bucket) { visit(one) }
  }
}

// A set of sketches, with linear probing. Its size is a power of two, and an empty slot has 0.
type Seen { slots: List<u64> }

fn Seen.with_room_for(count: Size) -> Seen {
  Seen { slots: List.filled(4 << count.bit_width(), 0) }
}

// Returns the slot that has the sketch, or else the empty one where it belongs.
inline fn Seen.slot_of(self, one: u64) -> edit u64 {
  var at = Int(one >> 16) & (@slots.size - 1)
  while (@slots[at] != 0) & (@slots[at] != one) { at = (at + 1) & (@slots.size - 1) }
  @slots[at]
}
