// Abridged text that's known to be true to the full drafts: around its markers it has just their
// text, and each marker stands for the same bytes in both. Only proofs can read the full text, so
// it takes no memory.
import parallel
import ./omissions { Extra, Omissions, Omitted }

pub const marker_size = 22

// A marker's place in each abridged chunk.
pub data Marker { first: Size, second: Size, extra: Extra }

// Something of the first draft, and what goes with it of the second.
pub spec data Texts { first: List<u8>, second: List<u8> }

// The markers of a pair of chunks, which have been checked against their text.
pub type Markers {
  pub readonly list: List<Marker>,
  pub readonly short: ProofOnly<Texts>,
  pub readonly full: ProofOnly<Texts>,
}
  claim every i in 0..@list.size { is_true_in_chunk(@short, @full, @list, i) }
  claim ends_truly(@short, @full, place_after(@list))

// A place in both abridged texts, and how much later the full ones have it.
spec data Place { first: Int, second: Int, shift: Int }

// Returns none unless the markers are all that's different about the abridged chunks.
pub fn Markers.check(
  take list: List<Marker>,
  first: [u8],
  second: [u8],
  full_first: [u8],
  full_second: [u8],
) -> Markers? {
  spec short = Texts { first, second }
  spec full = Texts { first: full_first, second: full_second }
  claim if result is some(markers) { markers.short == short and markers.full == full }

  var first_at = 0, second_at = 0, shift = 0
  for i, marker in list {
    invariant Place { first: first_at, second: second_at, shift } == place_after(list[..i])

    stretch_end = marker.first + marker_size + shift + marker.extra.size
    if not (is_copied(first, first_at, marker.first, full_first, shift)
        and is_copied(second, second_at, marker.second, full_second, shift)
        and is_copied(
          full_first,
          marker.first + shift,
          stretch_end,
          full_second,
          marker.second - marker.first,
        )) {
      return none
    }

    (first_at, second_at) = (marker.first + marker_size, marker.second + marker_size)
    shift += marker.extra.size
  }

  if not (first.size + shift == full_first.size
      and second.size + shift == full_second.size
      and is_copied(first, first_at, first.size, full_first, shift)
      and is_copied(second, second_at, second.size, full_second, shift)) {
    return none
  }

  Markers { list, short: proof_only(short), full: proof_only(full) }
}

fn is_copied(text: [u8], start: Int, end: Int, other: [u8], shift: Int) -> Bool {
  claim result == recurs(text, start, end, other, shift)

  part = text.slice(start, end) else return false
  other.slice(start + shift, end + shift) == part
}

// The abridged drafts, as far as they've been read.
pub type Excerpts {
  pub readonly first: List<u8> = [],
  pub readonly second: List<u8> = [],
  pub readonly omitted: Omitted = Omitted {},
  pub readonly full: ProofOnly<Texts> = proof_only(Texts { first: [], second: [] }),
}
  claim abridges(Texts { first: @first, second: @second }, @full, @omitted)
  claim @full.first.size <= Size.largest()

// Room that isn't used takes no memory, and the text never has to move.
pub fn Excerpts.with_room_for(first_size: Size, second_size: Size) -> Excerpts {
  claim result.full == Texts { first: [], second: [] }

  var excerpts = Excerpts {}
  excerpts.first.reserve(first_size)
  excerpts.second.reserve(second_size)
  excerpts
}

// Adds the next pair of abridged chunks.
pub fn Excerpts.add(edit self, first: [u8], second: [u8], markers: Markers) {
  proved require markers.short == Texts { first, second }
  proved require @full.first.size + markers.full.first.size <= Size.largest()
  claim @first == old @first + first and @second == old @second + second
  claim @full == joined(old @full, markers.full)

  spec short = Texts { first: @first, second: @second }
  add_markers(edit @omitted, @first.size, @second.size, markers, proof_only(short), @full)
  @first.extend(first)
  @second.extend(second)
  @full = proof_only(joined(@full, markers.full))
}

// `short` and `full` are the text before the chunk.
fn add_markers(
  edit omitted: Omitted,
  first_at: Size,
  second_at: Size,
  markers: Markers,
  short: ProofOnly<Texts>,
  full: ProofOnly<Texts>,
) {
  spec all_short = joined(short, markers.short)
  spec all_full = joined(full, markers.full)
  proved require abridges(short, full, omitted)
  proved require first_at == short.first.size and second_at == short.second.size
  claim abridges(all_short, all_full, omitted)

  for i, marker in markers.list {
    invariant goes_on_with(old omitted, markers.list[..i], first_at, second_at, omitted)

    omitted.first.add(first_at + marker.first, marker.extra)
    omitted.second.add(second_at + marker.second, marker.extra)
  }

  proof joining_keeps_it_true(short, full, old omitted, markers, omitted)
}

// The sizes of the full drafts so far.
pub fn Excerpts.full_sizes(self) -> (Size, Size) {
  claim result.0 == @full.first.size and result.1 == @full.second.size

  (@omitted.first.full_position(@first.size), @omitted.second.full_position(@second.size))
}

// The same drafts with the letters A to Z in lower case.
pub fn Excerpts.in_lower_case(self) -> Excerpts {
  claim result.full == @full.in_lower_case() and result.omitted == @omitted

  (first, second) = parallel.both_complete(() => @first.lower_ascii(), () => @second.lower_ascii())
  Excerpts { first, second, omitted: @omitted, full: proof_only(@full.in_lower_case()) }
}

pub spec fn Texts.in_lower_case(self) -> Texts {
  Texts { first: @first.lower_ascii(), second: @second.lower_ascii() }
}

// A part of one text is in another too, `shift` bytes later.
pub spec fn recurs(text: [u8], start: Int, end: Int, other: [u8], shift: Int) -> Bool {
  0 <= start <= end <= text.size
    and 0 <= start + shift
    and end + shift <= other.size
    and text[start..end] == other[start + shift..end + shift]
}

pub spec fn abridges(short: Texts, full: Texts, omitted: Omitted) -> Bool {
  count = omitted.first.markers.size
  omitted.second.markers.size == count
    and (every i in 0..=count { omitted.first.shift(i) == omitted.second.shift(i) })
    and keeps_the_rest(short.first, full.first, omitted.first)
    and keeps_the_rest(short.second, full.second, omitted.second)
    and every i in 0..count { hides_no_change(full, omitted, i) }
}

// Between its markers, an abridged draft has the full one's text.
pub spec fn keeps_the_rest(short: [u8], full: [u8], omissions: Omissions) -> Bool {
  full.size == short.size + omissions.shift(omissions.markers.size)
    and every i in 0..=omissions.markers.size { keeps_part(short, full, omissions, i) }
}

// The same for the part that follows `count` markers.
pub spec fn keeps_part(short: [u8], full: [u8], omissions: Omissions, count: Int) -> Bool {
  require 0 <= count <= omissions.markers.size

  start = if count > 0 { omissions.markers[count - 1] + marker_size } else { 0 }
  end = if count < omissions.markers.size { omissions.markers[count] } else { short.size }
  recurs(short, start, end, full, omissions.shift(count))
}

// A marker stands for the same bytes in both drafts.
pub spec fn hides_no_change(full: Texts, omitted: Omitted, i: Int) -> Bool {
  require 0 <= i < omitted.first.markers.size, i < omitted.second.markers.size

  at = omitted.first.markers[i]
  recurs(
    full.first,
    at + omitted.first.shift(i),
    at + marker_size + omitted.first.shift(i + 1),
    full.second,
    omitted.second.markers[i] - at,
  )
}

pub spec fn joined(earlier: Texts, later: Texts) -> Texts {
  Texts { first: earlier.first + later.first, second: earlier.second + later.second }
}

spec fn place_after(list: [Marker]) -> Place {
  last = list.last() else return Place { first: 0, second: 0, shift: 0 }
  Place {
    first: last.first + marker_size,
    second: last.second + marker_size,
    shift: list.sum(marker => marker.extra.size),
  }
}

// A chunk's marker hides no change, and the text since the one before has been kept.
spec fn is_true_in_chunk(short: Texts, full: Texts, list: [Marker], i: Int) -> Bool {
  require 0 <= i < list.size

  (from, marker, to) = (place_after(list[..i]), list[i], place_after(list[..i + 1]))
  recurs(short.first, from.first, marker.first, full.first, from.shift)
    and recurs(short.second, from.second, marker.second, full.second, from.shift)
    and recurs(
      full.first,
      marker.first + from.shift,
      to.first + to.shift,
      full.second,
      marker.second - marker.first,
    )
}

spec fn ends_truly(short: Texts, full: Texts, from: Place) -> Bool {
  full.first.size == short.first.size + from.shift
    and full.second.size == short.second.size + from.shift
    and recurs(short.first, from.first, short.first.size, full.first, from.shift)
    and recurs(short.second, from.second, short.second.size, full.second, from.shift)
}

// `all` has the earlier markers, and then those of a chunk that starts at these places.
spec fn goes_on_with(
  earlier: Omitted,
  list: [Marker],
  first_at: Int,
  second_at: Int,
  all: Omitted,
) -> Bool {
  extends(earlier.first, list, list.map(marker => Int(marker.first)), first_at, all.first)
    and extends(earlier.second, list, list.map(marker => Int(marker.second)), second_at, all.second)
}

// The same for one draft, whose chunk has its markers at `starts`.
spec fn extends(
  earlier: Omissions,
  list: [Marker],
  starts: [Int],
  at: Int,
  all: Omissions,
) -> Bool {
  count = earlier.markers.size
  starts.size == list.size
    and all.markers.size == count + list.size
    and (every i in 0..count { all.markers[i] == earlier.markers[i] })
    and (every i in 0..=count { all.shift(i) == earlier.shift(i) })
    and (every i in count..all.markers.size { all.markers[i] == at + starts[i - count] })
    and every i in count..=all.markers.size {
      all.shift(i) == earlier.shift(count) + place_after(list[..i - count]).shift
    }
}

proof fn joining_keeps_it_true(
  short: Texts,
  full: Texts,
  earlier: Omitted,
  markers: Markers,
  all: Omitted,
) {
  require abridges(short, full, earlier)
  require goes_on_with(earlier, markers.list, short.first.size, short.second.size, all)
  claim abridges(joined(short, markers.short), joined(full, markers.full), all)

  (list, count) = (markers.list, all.first.markers.size)
  (firsts, seconds) =
    (list.map(marker => Int(marker.first)), list.map(marker => Int(marker.second)))
  prove every i in 0..=list.size {
    keeps_part_of_chunk(markers.short.first, markers.full.first, list, firsts, i)
      and keeps_part_of_chunk(markers.short.second, markers.full.second, list, seconds, i)
  }

  prove every i in 0..=count {
    keeps_part(short.first + markers.short.first, full.first + markers.full.first, all.first, i)
  }

  prove every i in 0..=count {
    keeps_part(
      short.second + markers.short.second,
      full.second + markers.full.second,
      all.second,
      i,
    )
  } by {
    joining_keeps_part(
      short.second, full.second, earlier.second, markers.short.second, markers.full.second, list,
      seconds, all.second, i,
    )
  }

  prove every i in 0..count { hides_no_change(joined(full, markers.full), all, i) } by {
    if i >= earlier.first.markers.size {
      prove is_true_in_chunk(markers.short, markers.full, list, i - earlier.first.markers.size)
    }
  }
}

spec fn keeps_part_of_chunk(
  short: [u8],
  full: [u8],
  list: [Marker],
  starts: [Int],
  count: Int,
) -> Bool {
  require 0 <= count <= list.size, starts.size == list.size

  start = if count > 0 { starts[count - 1] + marker_size } else { 0 }
  end = if count < list.size { starts[count] } else { short.size }
  recurs(short, start, end, full, place_after(list[..count]).shift)
}

proof fn joining_keeps_part(
  short: [u8],
  full: [u8],
  earlier: Omissions,
  short_chunk: [u8],
  full_chunk: [u8],
  list: [Marker],
  starts: [Int],
  all: Omissions,
  i: Int,
) {
  require keeps_the_rest(short, full, earlier), extends(earlier, list, starts, short.size, all)
  require every k in 0..=list.size {
    keeps_part_of_chunk(short_chunk, full_chunk, list, starts, k)
  }

  require 0 <= i <= all.markers.size
  claim keeps_part(short + short_chunk, full + full_chunk, all, i)
}
