// Finds the words, sentences and paragraphs of a text. None of them starts or ends with a space.
// A function that takes a `draft` needs all of one, to tell its byte-order mark from other U+FEFFs.
part proofs/words, proofs/units

import masks
import ./boundaries { Part, units_from }

const block = 64

// How many bytes are searched for the ends of units, before those are looked at.
const window = 16 * block

// The processor doesn't fetch far enough ahead by itself.
pub const prefetch_distance = 2048

const section_size = 1 << 17

// A range of positions, which leaves out its end.
pub data Span { start: Size, end: Size } where start <= end

pub fn Span.size(self) -> Size { @end - @start }

pub fn Span.of(self, text: [u8]) -> [u8] {
  require @end <= text.size

  text[@start..@end]
}

// Bytes outside ASCII always belong to a word, so a UTF-8 character is never cut in two.
pub inline fn is_space(byte: u8) -> Bool { (byte == ' ') | ((byte -% '\t') <= '\r' - '\t') }

// Returns 3 if a draft starts with a byte-order mark, which is spacing, and otherwise 0.
pub fn bom_size(draft: [u8]) -> Size {
  claim result == boundaries.bom_size(draft)

  if draft.starts_with("\u{feff}") { 3 } else { 0 }
}

// All of a draft but its byte-order mark.
pub fn body(draft: [u8]) -> Span { Span { start: bom_size(draft), end: draft.size } }

pub fn is_mid_word(draft: [u8], at: Size) -> Bool {
  claim result == boundaries.splits_word(draft, at)

  0 < at < draft.size
    and not is_space(draft[at - 1])
    and not is_space(draft[at])
    and at != bom_size(draft)
}

// This is quicker than `is_space` for one byte at a time.
const space_bytes = ascii_set_where(c => is_space(c))

// Returns the first position from `start` on that has no space, or else the text's size.
pub fn skip_spaces(text: [u8], start: Size) -> Size {
  claim result == if start <= text.size { boundaries.spaces_end(text, start) } else { start }

  var at = start
  while at < text.size and space_bytes.has(text[at]) { at += 1 }
  at
}

// Returns where the spaces that come just before `end` start.
pub fn skip_spaces_back(text: [u8], end: Size) -> Size {
  require end <= text.size
  claim result == boundaries.spaces_start(text, end)

  var at = end
  while at > 0 and space_bytes.has(text[at - 1]) { at -= 1 }
  at
}

// Takes the spaces between two words.
inline fn has_blank_line(spaces: [u8]) -> Bool {
  claim result == (boundaries.newlines_in(spaces) >= 2)

  spaces.size >= 2 and (spaces.starts_with("\n\n") or spaces.count(byte => byte == '\n') >= 2)
}

// Takes the position of a byte of a word.
pub fn starts_paragraph(draft: [u8], at: Size) -> Bool {
  claim if boundaries.is_in_word(draft, at) { result == boundaries.starts_paragraph(draft, at) }

  spaces_start = skip_spaces_back(draft, at)
  spaces_start == bom_size(draft) or has_blank_line(draft[spaces_start..at])
}

// Takes the position that follows a byte of a word.
pub fn ends_paragraph(text: [u8], at: Size) -> Bool {
  claim if boundaries.is_in_word(text, at - 1) { result == boundaries.ends_paragraph(text, at) }

  spaces_end = skip_spaces(text, at)
  spaces_end == text.size or has_blank_line(text[at..spaces_end])
}

pub fn are_whole_paragraphs(draft: [u8], start: Size, end: Size) -> Bool {
  claim result == boundaries.are_whole_paragraphs(draft, start, end)

  start < end <= draft.size
    and not is_space(draft[start])
    and not is_space(draft[end - 1])
    and starts_paragraph(draft, start)
    and ends_paragraph(draft, end)
}

// Returns true if there are words before and after a part of a draft, with a blank line between
// them.
pub fn parts_paragraphs(draft: [u8], part: Span) -> Bool {
  (start, end) = (skip_spaces_back(draft, part.start), skip_spaces(draft, part.end))
  bom_size(draft) < start
    and end < draft.size
    and before_first_blank_line(draft[start..end]) < end - start
}

// Returns the start of a text, up to the end of its first `count` words.
pub simd fn first_words(text: [u8], count: Size) -> [u8] {
  spec words = all_words(text)
  claim result == text[..words.get(min(count, words.size) - 1)?.end else 0]

  if count == 0 { return text[..0] }
  whole = Span { start: 0, end: text.size }
  spec scan = Part { text, span: whole }
  var left = count, carry: u64 = 0, at = 0
  while at <= text.size {
    invariant is_carry(scan, at, carry) and left > 0 and left == count - scan.words_before(at).size

    (_, ends, next_carry) = word_edges(text, whole, at, carry)
    proof ends_are_counted(scan, at, ends)
    if ends.count_ones() >= left {
      end = at + set_bit_after(ends, left - 1)
      proof word_is_listed(scan, end, text.size + 1)
      return text[..end]
    }

    (left, at, carry) = (left - ends.count_ones(), at + block, next_carry)
  }

  proof last_word_ends_at_the_spaces(scan)

  text[..skip_spaces_back(text, text.size)]
}

// Returns the end of a text, from the start of its last `count` words.
pub simd fn last_words(text: [u8], count: Size) -> [u8] {
  spec words = all_words(text)
  claim result == text[(words.get(max(words.size - count, 0))?.start else text.size)..]

  var left = count, end = text.size
  if count == 0 { return text[end..] }
  spec scan = Part { text, span: Span { start: 0, end: text.size } }
  while end > 0 {
    invariant end <= text.size
      and left > 0
      and left == count - (words.size - words_begun(scan, end))

    at = max(end - block, 0)
    carry = u64(Int(at > 0 and not is_space(text[at - 1])))
    (starts, _, _) = word_edges(text, Span { start: 0, end }, at, carry)
    proof starts_are_counted(scan, at, end, starts)
    if starts.count_ones() >= left {
      start = at + set_bit_after(starts, starts.count_ones() - left)
      proof start_is_listed(scan, start)
      return text[start..]
    }

    (left, end) = (left - starts.count_ones(), at)
  }

  proof first_word_starts_after_the_spaces(scan)
  text[skip_spaces(text, 0)..]
}

pub fn has_words(text: [u8]) -> Bool { skip_spaces(text, 0) < text.size }

pub fn count_newlines(text: [u8]) -> Size {
  claim result == boundaries.newlines_in(text)

  count_byte(text, '\n')
}

pub simd fn count_byte(text: [u8], wanted: u8) -> Size {
  claim result == text.count(byte => byte == wanted)

  var count: Size = 0, at: Size = 0
  while at + block <= text.size {
    invariant at <= text.size and count == text[..at].count(byte => byte == wanted)

    text.prefetch(at + prefetch_distance)
    found = masks.bitmask_x64(k => text[at + k] == wanted)
    proof ones_are_counted(found)
    prove every k in 0..=block {
      text[..at + k].count(byte => byte == wanted) == count + ones_below(found, k)
    }

    count += found.count_ones()
    at += block
  }

  count + text[at..].count(byte => byte == wanted)
}

// Returns the position after the text's last blank line, or else 0.
pub fn after_last_blank_line(text: [u8]) -> Size {
  var end = text.size
  while text[..end].find_last('\n') is some(newline) {
    end = skip_spaces_back(text, newline)
    if has_blank_line(text[end..newline + 1]) { return newline + 1 }
  }

  0
}

// Returns the position of the newline before the text's first blank line, or else the text's size.
pub fn before_first_blank_line(text: [u8]) -> Size {
  var start: Size = 0
  while text[start..].find('\n') is some(offset) {
    newline = start + offset
    start = skip_spaces(text, newline)
    if has_blank_line(text[newline..start]) { return newline }
  }

  text.size
}

pub type Grain = paragraph | sentence

// Adds the units of one part of a text, as if that part were all of it.
pub simd fn Grain.add_units(self, text: [u8], part: Span, edit units: List<Span>) {
  require part.end <= text.size
  claim units == old units + units_from(self, text[..part.end], part.start)

  @add_for_each_unit(text, part, unit => unit, edit units)
}

// The same, but adds something that's made from each.
pub inline fn Grain.add_for_each_unit<T: Plain + Equal>(
  self,
  text: [u8],
  part: Span,
  make: pure fn(Span) -> T,
  edit list: List<T>,
) {
  spec units = units_from(self, text[..part.end], part.start)
  require part.end <= text.size
  claim list.size == old list.size + units.size and list[..old list.size] == old list
  claim every i, unit in units { list[old list.size + i] == make(unit) }

  // Each grain gets a loop of its own.
  match self {
    :sentence => add_for_each(:sentence, text, part, make, edit list)
    :paragraph => add_for_each(:paragraph, text, part, make, edit list)
  }
}

// Where a unit ends is hard to predict. So this notes the likely ends in a whole window, with
// hardly a branch, and only then looks at them.
inline fn add_for_each<T: Plain + Equal>(
  grain: Grain,
  text: [u8],
  part: Span,
  make: pure fn(Span) -> T,
  edit list: List<T>,
) {
  spec units = units_from(grain, text[..part.end], part.start)
  require part.end <= text.size
  claim list.size == old list.size + units.size and list[..old list.size] == old list
  claim every i, unit in units { list[old list.size + i] == make(unit) }

  head = text[..part.end]
  var start = skip_spaces(head, part.start), offsets = [u16(0); window + 2]
  for origin in part.start..part.end by window {
    // The plain scan's next unit is at `start`, and no end of it has been missed.
    invariant is_unit_number(grain, head, units, list.size - old list.size, start)
      and goes_on(grain, head, start, origin)
    invariant every i in 0..list.size - old list.size { list[old list.size + i] == make(units[i]) }

    count = grain.note_likely_ends(text, origin, part.end, edit offsets)
    for done, offset in offsets[..count] {
      invariant is_unit_number(grain, head, units, list.size - old list.size, start)
      invariant goes_on(grain, head, start, after_noted(origin, offsets[..count], done))

      if origin + offset >= start
          and grain.ending_after(head, origin + offset) is some((end, next)) {
        proof unit_is_found(grain, head, start, origin + offset)
        list.push(make(Span { start, end }))
        start = next
      }
    }
  }

  if start < part.end {
    proof last_unit_is_found(grain, head, start)
    list.push(make(Span { start, end: skip_spaces_back(head, part.end) }))
  }
}

// Writes the offsets of the likely ends in the window at `origin`, and returns how many there are.
inline fn Grain.note_likely_ends(
  self,
  text: [u8],
  origin: Size,
  end: Size,
  edit offsets: [u16; window + 2],
) -> Size {
  require origin <= end <= text.size
  claim result <= window
    and are_noted(self, text[..end], origin, offsets[..result], origin + window)

  spec head = text[..end]
  var count: Size = 0, offset = 0
  while offset < min(window, end - origin) {
    invariant offset % block == 0 and count <= offset <= window

    text.prefetch(origin + offset + prefetch_distance)
    found = @likely_ends(text, origin + offset, end)
    spec earlier = offsets[..count]
    list_set_bits(found, offset, self is :sentence, count, edit offsets)
    proof block_is_noted(
      self,
      head,
      origin,
      offset,
      found,
      earlier,
      offsets[..count + found.count_ones()],
    )
    (count, offset) = (count + found.count_ones(), offset + block)
  }

  count
}

// Writes `base` plus the position of each set bit, from `start` on. To save branches, this may
// write over two more places.
inline fn list_set_bits(
  mask: u64,
  base: Int,
  is_by_twos: Bool,
  start: Size,
  edit offsets: [u16; window + 2],
) {
  proved require start <= base <= window - block
  claim offsets[..start] == old offsets[..start]
  claim are_set_bits(mask, base, offsets[start..start + mask.count_ones()], block)

  var rest = mask, count = start
  proof next_bit(mask, 0, rest)
  loop {
    list_next_bit(base, edit rest, edit count, edit offsets, proof_only(mask), proof_only(start))
    if is_by_twos {
      list_next_bit(base, edit rest, edit count, edit offsets, proof_only(mask), proof_only(start))
    }

    if rest == 0 { break }
  }

  proof ones_are_counted(mask)
}

inline fn list_next_bit(
  base: Int,
  edit rest: u64,
  edit count: Size,
  edit offsets: [u16; window + 2],
  mask: ProofOnly<u64>,
  start: ProofOnly<Size>,
) {
  proved require is_listing(mask, base, start, offsets, count, rest)
  claim is_listing(mask, base, start, offsets, count, rest)
    and offsets[..start] == (old offsets)[..start]

  spec earlier = offsets
  offsets[count] = u16(base + masks.first_set_bit(rest))
  proof listing_goes_on(mask, base, start, earlier, count, rest, offsets)
  (rest, count) = (masks.clear_first_set_bit(rest), count + 1)
}

// Returns a bit for each byte of the block at `at` that a unit may end at or just before.
inline fn Grain.likely_ends(self, text: [u8], at: Size, end: Size) -> u64 {
  proved require at <= end <= text.size
  claim are_likely_ends(self, text[..end], at, result)

  newlines = block_mask(text, at, end, byte => byte == '\n')
  spaces = block_mask(text, at, end, byte => byte <= ' ')
  if self is :paragraph { return just_before(newlines, spaces) }
  stops = block_mask(text, at, end, byte => (byte == '.') | (byte == '!') | (byte == '?'))
  newlines | just_before(stops, spaces)
}

// Keeps the bits that are followed by one of `next`, and the last, which may be.
inline fn just_before(mask: u64, next: u64) -> u64 {
  claim every k in 0..64 {
    has_bit(result, k) == (has_bit(mask, k) and (k == 63 or has_bit(next, k + 1)))
  } by bits

  mask & ((next >> 1) | (u64(1) << 63))
}

// Takes a likely end. If a unit does end there, returns its end and the start of the next word.
// A sentence ends with its line, or with a word that ends with . or ! or ?. Paragraphs have a blank
// line between them.
inline fn Grain.ending_after(self, text: [u8], at: Size) -> (Size, Size)? {
  require at < text.size
  claim (result is not none) == shows_end(self, text, at)
  claim if result is some((end, next)) {
    end == boundaries.spaces_start(text, at + 1) and next == boundaries.spaces_end(text, at + 1)
  }

  (end, next) = (skip_spaces_back(text, at + 1), skip_spaces(text, at + 1))
  is_end = if self is :sentence { end < next } else { has_blank_line(text[end..next]) }
  if is_end { (end, next) } else { none }
}

// Divides a part of a text between units, into sections that cores can work on side by side.
pub fn Grain.sections(self, text: [u8], part: Span, size: Size = section_size) -> List<Span> {
  require part.end <= text.size, size > 0
  claim (result.last()?.end else part.start) == part.end
  claim are_sections(self, text[..part.end], part.start, result)

  var sections = List<Span>(), start = part.start
  while start < part.end {
    end = @unit_from(text[..part.end], start + size)?.end else part.end
    sections.push(Span { start, end })
    start = end
  }

  sections
}

// They follow one another, and each ends where a unit or the text does.
pub spec fn are_sections(grain: Grain, text: [u8], start: Int, spans: [Span]) -> Bool {
  every i, span in spans {
    span.start == (spans.get(i - 1)?.end else start)
      and (span.end == text.size or boundaries.ends_unit(grain, text, span.end))
  }
}

// Returns the unit that starts with the first word from `at` on.
pub simd fn Grain.unit_from(self, text: [u8], from: Size) -> Span? {
  claim result == if from <= text.size { units_from(self, text, from).first() } else { none }
  claim if result is some(unit) {
    unit.end <= text.size and boundaries.ends_unit(self, text, unit.end)
  }

  start = skip_spaces(text, from)
  if start >= text.size { return none }
  for at in start..text.size by block {
    var found = @likely_ends(text, at, text.size)
    spec likely = found
    spec var tried = 0
    while found != 0 {
      proof unlikely_ends_are_passed(self, text, start, at, likely, tried, found)
      if @ending_after(text, at + masks.first_set_bit(found)) is some((end, _)) {
        proof unit_is_found(self, text, start, at + masks.first_set_bit(found))
        return Span { start, end }
      }

      spec tried = masks.first_set_bit(found) + 1
      found = masks.clear_first_set_bit(found)
    }
  }

  proof last_unit_is_found(self, text, start)
  Span { start, end: skip_spaces_back(text, text.size) }
}

// Fills in a slot for each word of one part of a text, as if that part were all of it. Returns how
// many there are.
pub inline fn fill_with_words<T: Plain + Equal>(
  text: [u8],
  part: Span,
  make: pure fn(Span) -> T,
  edit slots: [T],
) -> Size {
  spec scan = Part { text, span: part }
  require part.end <= text.size
  claim result == scan.words().size and result <= slots.size
  claim every i, word in scan.words() { slots[i] == make(word) }

  var count: Size = 0, word_start = part.start, carry: u64 = 0, at = Int(part.start)
  while at <= part.end {
    invariant part.start <= at
      and is_carry(scan, at, carry)
      and (carry == 0 or word_start == scan.word_start(at))
    invariant count == scan.words_before(at).size and count <= slots.size

    text.prefetch(at + prefetch_distance)
    var (starts, ends, next_carry) = word_edges(text, part, at, carry)
    spec var from = 0
    if (carry != 0) & (ends != 0) {
      proof first_word_end(scan, at, from, ends)
      slots[count] = make(Span { start: word_start, end: at + masks.first_set_bit(ends) })
      spec from = masks.first_set_bit(ends) + 1
      (count, ends) = (count + 1, masks.clear_first_set_bit(ends))
    }

    while ends != 0 {
      invariant are_starts(scan, at, from, starts) and are_ends(scan, at, from, ends)
      invariant not scan.is_in_word(at + from - 1) or (from == 0 and ends == 0)
      invariant count == scan.words_before(at + from).size and count <= slots.size
      invariant every i, word in scan.words_before(at + from) { slots[i] == make(word) }

      proof first_word_end(scan, at, from, ends)
      proof first_word_start(scan, at, from, starts, ends)
      slots[count] =
        make(Span { start: at + masks.first_set_bit(starts), end: at + masks.first_set_bit(ends) })
      spec from = masks.first_set_bit(ends) + 1
      (starts, ends) = (masks.clear_first_set_bit(starts), masks.clear_first_set_bit(ends))
      count += 1
    }

    proof last_word_start(scan, at, from, starts)
    word_start = if starts != 0 { at + masks.first_set_bit(starts) } else { word_start }
    (at, carry) = (at + block, next_carry)
  }

  proof no_word_ends(scan, part.end + 1, at)
  count
}

pub simd fn count_words(text: [u8]) -> Size {
  claim result == all_words(text).size

  words_in(text, Span { start: 0, end: text.size })
}

pub spec fn all_words(text: [u8]) -> [Span] {
  Part { text, span: Span { start: 0, end: text.size } }.words()
}

pub inline fn words_in(text: [u8], part: Span) -> Size {
  spec scan = Part { text, span: part }
  require part.end <= text.size
  claim result == scan.words().size

  var count: Size = 0, carry: u64 = 0, at = Int(part.start)
  while at <= part.end {
    text.prefetch(at + prefetch_distance)
    (_, ends, next_carry) = word_edges(text, part, at, carry)
    proof ends_are_counted(scan, at, ends)
    (count, at, carry) = (count + ends.count_ones(), at + block, next_carry)
  }

  proof no_word_ends(scan, part.end + 1, at)
  count
}

// Returns a bit for each start of a word in the block at `at`, one for each end, and the carry for
// the next block. That's 1 if the byte before a block is in a word.
inline fn word_edges(text: [u8], part: Span, at: Size, carry: u64) -> (u64, u64, u64) {
  spec scan = Part { text, span: part }
  proved require part.start <= at <= part.end <= text.size and is_carry(scan, at, carry)
  claim are_starts(scan, at, 0, result.0) and are_ends(scan, at, 0, result.1)
  claim is_carry(scan, at + block, result.2)

  word_bytes = block_mask(text, at, part.end, byte => not is_space(byte))
  edges_of_runs(word_bytes, carry)
}

inline fn edges_of_runs(mask: u64, carry: u64) -> (u64, u64, u64) {
  proved require carry <= 1
  claim every k in 0..64 {
    is_after_run = if k == 0 { carry == 1 } else { has_bit(mask, k - 1) }
    has_bit(result.0, k) == (has_bit(mask, k) and not is_after_run)
      and has_bit(result.1, k) == (is_after_run and not has_bit(mask, k))
  } by bits

  claim result.2 == Int(has_bit(mask, 63))

  shifted = (mask <<% 1) | carry
  (mask & ~shifted, shifted & ~mask, mask >> 63)
}

// Returns a bit for each byte of the block at `at` that matches and comes before `end`.
inline fn block_mask(text: [u8], at: Size, end: Size, matches: fn(u8) -> Bool) -> u64 {
  proved require at <= end <= text.size
  claim every k in 0..block {
    has_bit(result, k) == (at + k < end and matches(text[at + k]))
  }

  if at + block <= end { return masks.bitmask_x64(k => matches(text[at + k])) }
  if at + block <= text.size {
    return first_bits(masks.bitmask_x64(k => matches(text[at + k])), end - at)
  }

  var bits: u64 = 0
  for i in reverse at..end { bits = with_bit_in_front(bits, matches(text[i])) }

  bits
}

inline fn first_bits(mask: u64, count: masks.Lane64) -> u64 {
  claim every k in 0..64 { has_bit(result, k) == (k < count and has_bit(mask, k)) } by bits

  mask & ((u64(1) << count) - 1)
}

inline fn with_bit_in_front(mask: u64, is_set: Bool) -> u64 {
  claim every k in 0..64 {
    has_bit(result, k) == if k == 0 { is_set } else { has_bit(mask, k - 1) }
  } by bits

  (mask <<% 1) | u64(Int(is_set))
}

// Returns the position of the set bit that has `count` others below it.
inline fn set_bit_after(mask: u64, count: Int) -> Int {
  proved require 0 <= count < mask.count_ones()
  claim has_bit(mask, result) and ones_below(mask, result) == count

  var rest = mask
  spec var from = 0
  for i in 0..count {
    invariant are_bits_from(mask, from, rest) and ones_below(mask, from) == i

    proof next_bit(mask, from, rest)
    spec from = masks.first_set_bit(rest) + 1
    rest = masks.clear_first_set_bit(rest)
  }

  proof next_bit(mask, from, rest)
  masks.first_set_bit(rest)
}

pub fn add_paragraphs(text: [u8], part: Span, edit paragraphs: List<Span>) {
  Grain.paragraph.add_units(text, part, edit paragraphs)
}
