// Why the masks have just the words that a plain scan finds.
part of prose

spec fn ones_below(mask: u64, count: Int) -> Int {
  claim 0 <= result <= max(count, 0)

  if count <= 0 { 0 } else { ones_below(mask, count - 1) + Int(has_bit(mask, count - 1)) }
}

proof fn ones_are_counted(mask: u64) { claim mask.count_ones() == ones_below(mask, 64) }

spec fn are_bits_from(mask: u64, from: Int, rest: u64) -> Bool {
  0 <= from <= block
    and every k in 0..block { has_bit(rest, k) == (k >= from and has_bit(mask, k)) }
}

proof fn no_ones_between(mask: u64, from: Int, to: Int) {
  require 0 <= from <= to, every k in from..to { not has_bit(mask, k) }
  claim ones_below(mask, to) == ones_below(mask, from)

  if from < to { no_ones_between(mask, from, to - 1) }
}

proof fn next_bit(mask: u64, from: Int, rest: u64) {
  require are_bits_from(mask, from, rest)
  claim ones_below(mask, masks.first_set_bit(rest)) == ones_below(mask, from)
  claim rest != 0 or ones_below(mask, from) == mask.count_ones()

  ones_are_counted(mask)
  no_ones_between(mask, from, masks.first_set_bit(rest))
}

spec fn is_carry(scan: Part, at: Int, carry: u64) -> Bool { carry == Int(scan.is_in_word(at - 1)) }

// These say that a mask has the bits of the block at `at`, from bit `from` on.
spec fn are_starts(scan: Part, at: Int, from: Int, mask: u64) -> Bool {
  0 <= from <= block
    and every k in 0..block { has_bit(mask, k) == (k >= from and scan.starts_word(at + k)) }
}

spec fn are_ends(scan: Part, at: Int, from: Int, mask: u64) -> Bool {
  0 <= from <= block
    and every k in 0..block { has_bit(mask, k) == (k >= from and scan.ends_word(at + k)) }
}

proof fn no_word_ends(scan: Part, from: Int, to: Int) {
  require from <= to, every at in from..to { not scan.ends_word(at) }
  decreases to - from
  claim scan.words_before(to) == scan.words_before(from)
  claim every at in from - 1..to {
    if scan.is_in_word(at) { scan.word_start(to) == scan.word_start(at) }
  }

  if from < to { no_word_ends(scan, from, to - 1) }
}

proof fn first_word_end(scan: Part, at: Int, from: Int, ends: u64) {
  spec end = at + masks.first_set_bit(ends)

  require are_ends(scan, at, from, ends), ends != 0

  claim at + from <= end and scan.ends_word(end)
  claim scan.words_before(end + 1)
    == scan.words_before(at + from) + [Span { start: scan.word_start(end), end }]
  claim every i in at + from - 1..end {
    if scan.is_in_word(i) { scan.word_start(end) == scan.word_start(i) }
  }

  no_word_ends(scan, at + from, end)
}

proof fn first_word_start(scan: Part, at: Int, from: Int, starts: u64, ends: u64) {
  spec end = masks.first_set_bit(ends)

  require are_starts(scan, at, from, starts), are_ends(scan, at, from, ends), ends != 0
  require not scan.is_in_word(at + from - 1)

  claim at + masks.first_set_bit(starts) == scan.word_start(at + end)
  claim are_starts(scan, at, end + 1, masks.clear_first_set_bit(starts))

  first_word_end(scan, at, from, ends)
  prove has_bit(starts, scan.word_start(at + end) - at)
  prove every k in 0..=end { has_bit(starts, k) == (at + k == scan.word_start(at + end)) }
}

// Takes a block that has no more ends.
proof fn last_word_start(scan: Part, at: Int, from: Int, starts: u64) {
  require are_starts(scan, at, from, starts), are_ends(scan, at, from, 0)
  claim scan.words_before(at + block) == scan.words_before(at + from)
  claim if starts != 0 {
    scan.word_start(at + block) == at + masks.first_set_bit(starts)
  }

  claim if starts == 0 and scan.is_in_word(at + block - 1) {
    scan.is_in_word(at + from - 1) and scan.word_start(at + block) == scan.word_start(at + from)
  }

  no_word_ends(scan, at + from, at + block)
}

proof fn ends_are_counted(scan: Part, at: Int, ends: u64) {
  require are_ends(scan, at, 0, ends)
  claim every k in 0..=block {
    scan.words_before(at + k).size == scan.words_before(at).size + ones_below(ends, k)
  }

  claim scan.words_before(at + block).size == scan.words_before(at).size + ends.count_ones()

  ones_are_counted(ends)
}

// How many words start before a position.
spec fn words_begun(scan: Part, at: Int) -> Int {
  scan.words_before(at).size + Int(scan.is_in_word(at - 1))
}

proof fn starts_are_counted(scan: Part, at: Int, end: Int, starts: u64) {
  require at <= end <= at + block
  require every k in 0..block {
    has_bit(starts, k) == (at + k < end and scan.starts_word(at + k))
  }

  claim every k in 0..=end - at {
    words_begun(scan, at + k) == words_begun(scan, at) + ones_below(starts, k)
  }

  claim words_begun(scan, end) == words_begun(scan, at) + starts.count_ones()

  ones_are_counted(starts)
  no_ones_between(starts, end - at, block)
}

proof fn word_is_listed(scan: Part, end: Int, limit: Int) {
  require scan.ends_word(end), end < limit
  decreases limit
  claim scan.words_before(limit).get(scan.words_before(end).size)
    == Span { start: scan.word_start(end), end }

  if end + 1 < limit { word_is_listed(scan, end, limit - 1) }
}

spec fn word_end(scan: Part, at: Int) -> Int {
  decreases scan.span.end - at
  claim at <= result
    and not scan.is_in_word(result)
    and every i in at..result { scan.is_in_word(i) }

  if scan.is_in_word(at) { word_end(scan, at + 1) } else { at }
}

proof fn start_is_listed(scan: Part, start: Int) {
  require scan.starts_word(start)
  claim scan.words().get(words_begun(scan, start)) is some(word) and word.start == start

  no_word_ends(scan, start, word_end(scan, start))
  word_is_listed(scan, word_end(scan, start), scan.span.end + 1)
}

proof fn last_word_ends_at_the_spaces(scan: Part) {
  spec end = boundaries.spaces_start(scan.text, scan.text.size)

  require scan.span.start == 0, scan.span.end == scan.text.size

  claim (scan.words().last()?.end else 0) == end

  no_word_ends(scan, end + 1, scan.text.size + 1)
}

proof fn first_word_starts_after_the_spaces(scan: Part) {
  spec start = boundaries.spaces_end(scan.text, 0)

  require scan.span.start == 0, scan.span.end == scan.text.size

  claim (scan.words().first()?.start else scan.span.end) == start

  no_word_ends(scan, 0, start)
  if start < scan.text.size { start_is_listed(scan, start) }
}
