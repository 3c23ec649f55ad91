// Why the likely ends lead to just the sentences and paragraphs that a plain scan finds.
part of prose

// Each likely end is one of these.
spec fn may_be_end(grain: Grain, text: [u8], at: Int) -> Bool {
  0 <= at < text.size and (text[at] == '\n' or (grain is :sentence and text[at] is '.' | '!' | '?'))
}

// And each of these is a likely end.
spec fn must_be_tried(grain: Grain, text: [u8], at: Int) -> Bool {
  may_be_end(grain, text, at)
    and ((grain is :sentence and text[at] == '\n')
      or (at + 1 < text.size and boundaries.is_blank(text[at + 1])))
}

spec fn shows_end(grain: Grain, text: [u8], at: Int) -> Bool {
  opaque

  if not (0 <= at < text.size) { return false }
  (end, next) = (boundaries.spaces_start(text, at + 1), boundaries.spaces_end(text, at + 1))
  if grain is :sentence { end < next } else { boundaries.newlines_in(text[end..next]) >= 2 }
}

// No end of the unit at `start` has been missed before `limit`.
spec fn goes_on(grain: Grain, text: [u8], start: Int, limit: Int) -> Bool {
  every at in start..limit {
    not (must_be_tried(grain, text, at) and shows_end(grain, text, at))
  }
}

spec fn is_unit_number(grain: Grain, text: [u8], units: [Span], number: Int, start: Int) -> Bool {
  0 <= number <= units.size
    and 0 <= start <= text.size <= Size.largest()
    and (start == text.size or boundaries.is_in_word(text, start))
    and units[number..] == units_from(grain, text, start)
}

spec fn are_likely_ends(grain: Grain, text: [u8], at: Int, mask: u64) -> Bool {
  (every k in 0..block {
    if has_bit(mask, k) { may_be_end(grain, text, at + k) }
  })
    and every i in at..at + block {
      if must_be_tried(grain, text, i) { has_bit(mask, i - at) }
    }
}

// The position that follows the first `count` offsets.
spec fn after_noted(origin: Int, offsets: [u16], count: Int) -> Int {
  if 0 < count <= offsets.size { origin + offsets[count - 1] + 1 } else { origin }
}

// The offsets have all that must be tried before `limit`, in order.
spec fn are_noted(grain: Grain, text: [u8], origin: Int, offsets: [u16], limit: Int) -> Bool {
  (every i, offset in offsets {
    may_be_end(grain, text, origin + offset)
      and can_be_skipped(grain, text, after_noted(origin, offsets, i), origin + offset)
  }) and can_be_skipped(grain, text, after_noted(origin, offsets, offsets.size), limit)
}

spec fn can_be_skipped(grain: Grain, text: [u8], from: Int, to: Int) -> Bool {
  every at in from..to { not must_be_tried(grain, text, at) }
}

// The list has `base` plus the position of each set bit below `limit`, in order.
spec fn are_set_bits(mask: u64, base: Int, list: [u16], limit: Int) -> Bool {
  (every i, offset in list {
    has_bit(mask, offset - base) and has_no_bits(mask, after_listed(base, list, i), offset - base)
  }) and has_no_bits(mask, after_listed(base, list, list.size), limit)
}

spec fn after_listed(base: Int, list: [u16], count: Int) -> Int {
  if 0 < count <= list.size { list[count - 1] - base + 1 } else { 0 }
}

spec fn has_no_bits(mask: u64, from: Int, to: Int) -> Bool {
  every k in from..to { not has_bit(mask, k) }
}

// The bits that `rest` has lost are listed, and the next one goes at `count`.
spec fn is_listing(
  mask: u64,
  base: Int,
  start: Int,
  offsets: [u16],
  count: Int,
  rest: u64,
) -> Bool {
  next = masks.first_set_bit(rest)
  end = start + ones_below(mask, next)
  0 <= start
    and start + block <= offsets.size
    and are_bits_from(mask, next, rest)
    and (count == end or (count > end and rest == 0))
    and are_set_bits(mask, base, offsets[start..end], next)
}

proof fn listing_goes_on(
  mask: u64,
  base: Int,
  start: Int,
  earlier: [u16],
  count: Int,
  rest: u64,
  offsets: [u16],
) {
  require is_listing(mask, base, start, earlier, count, rest)
  require count < offsets.size, offsets.size == earlier.size, offsets[..count] == earlier[..count]
  require offsets[count] == base + masks.first_set_bit(rest)
  claim is_listing(mask, base, start, offsets, count + 1, masks.clear_first_set_bit(rest))

  if rest != 0 {
    next_bit(mask, masks.first_set_bit(rest) + 1, masks.clear_first_set_bit(rest))
    prove offsets[start..count + 1] == earlier[start..count] + [offsets[count]]
  }
}

proof fn block_is_noted(
  grain: Grain,
  text: [u8],
  origin: Int,
  base: Int,
  mask: u64,
  earlier: [u16],
  offsets: [u16],
) {
  require are_noted(grain, text, origin, earlier, origin + base),
    are_likely_ends(grain, text, origin + base, mask)
  require earlier.is_prefix_of(offsets), are_set_bits(mask, base, offsets[earlier.size..], block)
  claim are_noted(grain, text, origin, offsets, origin + base + block)
}

proof fn unlikely_ends_are_passed(
  grain: Grain,
  text: [u8],
  start: Int,
  at: Int,
  likely: u64,
  tried: Int,
  rest: u64,
) {
  require are_likely_ends(grain, text, at, likely), are_bits_from(likely, tried, rest)
  require goes_on(grain, text, start, at + tried)
  claim goes_on(grain, text, start, at + masks.first_set_bit(rest))
}

// A unit's end has a byte that shows it, unless no word follows.
proof fn no_end_is_missed(grain: Grain, text: [u8], start: Int, end: Int) {
  require 0 <= start < end <= text.size, boundaries.spaces_end(text, end) < text.size
  require goes_on(grain, text, start, boundaries.spaces_end(text, end))
  claim not boundaries.ends_unit(grain, text, end)
}

proof fn first_end_is_the_end(grain: Grain, text: [u8], start: Int, end: Int) {
  require 0 <= start < end <= text.size, boundaries.ends_unit(grain, text, end)
  require goes_on(grain, text, start, end - 1)
  decreases end - start
  claim boundaries.unit_end(grain, text, start) == end

  if start + 1 < end {
    no_end_is_missed(grain, text, start, start + 1)
    first_end_is_the_end(grain, text, start + 1, end)
  }
}

proof fn unit_is_found(grain: Grain, text: [u8], start: Int, at: Int) {
  spec end = boundaries.spaces_start(text, at + 1)
  spec next = boundaries.spaces_end(text, at + 1)

  require boundaries.is_in_word(text, start), start <= at, text.size <= Size.largest()
  require goes_on(grain, text, start, at), may_be_end(grain, text, at), shows_end(grain, text, at)

  claim start < end and boundaries.ends_unit(grain, text, end)
  claim units_from(grain, text, start) == [Span { start, end }] + units_from(grain, text, next)

  first_end_is_the_end(grain, text, start, end)
}

proof fn last_unit_is_found(grain: Grain, text: [u8], start: Int) {
  spec end = boundaries.spaces_start(text, text.size)

  require boundaries.is_in_word(text, start),
    text.size <= Size.largest(),
    goes_on(grain, text, start, text.size)

  claim start < end and boundaries.ends_unit(grain, text, end)
  claim units_from(grain, text, start) == [Span { start, end }]

  first_end_is_the_end(grain, text, start, end)
}
