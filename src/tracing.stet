// Shows that a list that's right for the abridged drafts is right for the full ones, once its sizes
// and places have been traced back to those. That takes one test, and the rest is proved.
part proofs/tracing

import ./boundaries { spaces_end, spaces_start }
import ./edits { Edit, position, second_position, size_read, size_written }
import ./excerpts { Excerpts, marker_size }
import ./omissions { Omissions }
import ./prose { Span }

// Tests that each marker is kept opposite its twin, and that no edit starts or ends at one.
pub fn carries_over(text: Excerpts, list: [Edit]) -> Bool {
  proved require edits.is_right(text.first, list, text.second)
  claim if result {
    edits.keeps_the_rules(text.full.first, traced(list, text.omitted.first), text.full.second)
  }

  if not are_clear(text, 0, 0, 0) or not all_avoid_markers(text, list) { return false }
  proof traced_list_is_right(text, list)
  true
}

fn all_avoid_markers(text: Excerpts, list: [Edit]) -> Bool {
  proved require edits.is_right(text.first, list, text.second)
  claim if result {
    every i in 0..list.size {
      avoids_markers(text, position(list[..i]), list[i], second_position(list[..i]))
    }
  }

  if text.omitted.first.markers.is_empty() { return true }
  var first_at: Size = 0, second_at: Size = 0, count: Size = 0
  for i, step in list {
    // `count` is how many markers the earlier edits have passed.
    invariant count == text.omitted.first.passed(first_at)
    invariant first_at == position(list[..i]) and second_at == second_position(list[..i])

    count = passed_after(text, count, first_at, step, second_at) else return false
    (first_at, second_at) = (first_at + step.read_size(), second_at + step.written_size())
  }

  true
}

// Takes the number of markers before an edit. Returns how many come before its end, if it passes.
inline fn passed_after(
  text: Excerpts,
  count: Size,
  first_at: Size,
  step: Edit,
  second_at: Size,
) -> Size? {
  proved require count == text.omitted.first.passed(first_at)
  claim if result is some(later) {
    avoids_markers(text, first_at, step, second_at)
      and later == text.omitted.first.passed(first_at + size_read(step))
  }

  (ours, theirs) = (text.omitted.first, text.omitted.second)
  (first_end, second_end) = (first_at + step.read_size(), second_at + step.written_size())
  var later = count
  match step {
    :keep(_) => while later < ours.markers.size and ours.markers[later] < first_end {
      invariant every i in count..later {
        theirs.markers[i] - second_at == ours.markers[i] - first_at
      }

      if theirs.markers[later] - second_at != ours.markers[later] - first_at { return none }
      later += 1
    }
    :cut(_) => if not has_clear_spaces(text.first, ours, count, first_at, first_end) { return none }
    :paste(source) => {
      if not has_clear_spaces(text.second, theirs, count, second_at, second_end) { return none }
      if not has_clear_spaces(
        text.first,
        ours,
        ours.count_before(source.start),
        source.start,
        source.end,
      ) {
        return none
      }
    }
    :delete(_) | :insert(_) => {}
  }

  if are_clear(text, later, first_end, second_end) { later } else { none }
}

inline fn are_clear(text: Excerpts, count: Size, first_at: Size, second_at: Size) -> Bool {
  is_clear(text.omitted.first, count, first_at) and is_clear(text.omitted.second, count, second_at)
}

inline fn is_clear(omissions: Omissions, count: Size, at: Size) -> Bool {
  claim result == is_in_part(omissions, count, at)

  count <= omissions.markers.size
    and (count == 0 or omissions.markers[count - 1] + marker_size < at)
    and (count == omissions.markers.size or at < omissions.markers[count])
}

fn has_clear_spaces(text: [u8], omissions: Omissions, count: Size, start: Size, end: Size) -> Bool {
  require start <= end <= text.size
  claim result == is_in_part_with_spaces(text, omissions, count, start, end)

  is_clear(omissions, count, prose.skip_spaces_back(text, start))
    and is_clear(omissions, count, prose.skip_spaces(text, end))
}

// The list for the full drafts.
pub spec fn traced(list: [Edit], omissions: Omissions) -> [Edit] {
  opaque

  claim result.size == list.size
  claim every i in 0..list.size {
    result[i] == traced_edit(list[i], position(list[..i]), omissions)
  }

  range_list(0, list.size).map(i => traced_edit(list[i], position(list[..i]), omissions))
}

// An edit that fits the draft never takes an `else` here.
pub spec fn traced_edit(step: Edit, at: Int, omissions: Omissions) -> Edit {
  match step {
    :keep(size) => if Size.of(omissions.traced(at + size) - omissions.traced(at))
        is some(full_size) {
      :keep(full_size)
    } else {
      step
    }
    :paste(source) => if Size.of(omissions.traced(source.start)) is some(start)
        and Size.of(start + source.end - source.start) is some(end) {
      :paste(Span { start, end })
    } else {
      step
    }
    :delete(_) | :insert(_) | :cut(_) => step
  }
}

// A place follows `count` markers and comes before the next, and touches neither.
spec fn is_in_part(omissions: Omissions, count: Int, at: Int) -> Bool {
  0 <= count <= omissions.markers.size
    and (count == 0 or omissions.markers[count - 1] + marker_size < at)
    and (count == omissions.markers.size or at < omissions.markers[count])
}

// The spaces around a move decide whether it's whole paragraphs.
spec fn is_in_part_with_spaces(
  text: [u8],
  omissions: Omissions,
  count: Int,
  start: Int,
  end: Int,
) -> Bool {
  0 <= start <= end <= text.size
    and is_in_part(omissions, count, spaces_start(text, start))
    and is_in_part(omissions, count, spaces_end(text, end))
}

spec fn are_in_same_part(text: Excerpts, first_at: Int, second_at: Int) -> Bool {
  count = text.omitted.first.passed(first_at)
  is_in_part(text.omitted.first, count, first_at)
    and is_in_part(text.omitted.second, count, second_at)
}

spec fn avoids_markers(text: Excerpts, first_at: Int, step: Edit, second_at: Int) -> Bool {
  opaque

  (ours, theirs) = (text.omitted.first, text.omitted.second)
  (first_end, second_end) = (first_at + size_read(step), second_at + size_written(step))
  (count, later) = (ours.passed(first_at), ours.passed(first_end))
  are_in_same_part(text, first_end, second_end) and match step {
    :keep(_) => every i in count..later {
      theirs.markers[i] - second_at == ours.markers[i] - first_at
    }
    :cut(_) =>
      later == count and is_in_part_with_spaces(text.first, ours, count, first_at, first_end)
    :paste(source) => later == count
      and is_in_part_with_spaces(text.second, theirs, count, second_at, second_end)
      and is_in_part_with_spaces(
        text.first,
        ours,
        ours.passed(source.start),
        source.start,
        source.end,
      )
    :delete(_) | :insert(_) => later == count
  }
}
