// Why a list that avoids the markers is right for the full drafts.
part of tracing

proof fn traced_list_is_right(text: Excerpts, list: [Edit]) {
  require edits.is_right(text.first, list, text.second), are_in_same_part(text, 0, 0)
  require every i in 0..list.size {
    avoids_markers(text, position(list[..i]), list[i], second_position(list[..i]))
  }

  claim edits.keeps_the_rules(text.full.first, traced(list, text.omitted.first), text.full.second)

  (ours, theirs) = (text.omitted.first, text.omitted.second)
  full_list = traced(list, ours)
  prove every i in 0..list.size {
    is_traced_truly(text, position(list[..i]), list[i], second_position(list[..i]))
  } by {
    edit_is_traced_truly(text, position(list[..i]), list[i], second_position(list[..i]))
  }

  prove every i in 0..list.size {
    edits.is_right_at(
      text.full.first,
      position(full_list[..i]),
      full_list[i],
      text.full.second,
      second_position(full_list[..i]),
    )
  } by {
    places_are_traced(text, list, i)
  }

  places_are_traced(text, list, list.size)
  moves_are_traced(text, list, list.size)
  permutation_map(edits.pastes(list), edits.cuts(list), move => traced_move(move, ours))
  edits.right_edits_keep_the_rules(text.full.first, full_list, text.full.second)
}

// The traced edit is right at the traced places, and leads to the next ones.
spec fn is_traced_truly(text: Excerpts, first_at: Int, step: Edit, second_at: Int) -> Bool {
  opaque

  (ours, theirs) = (text.omitted.first, text.omitted.second)
  full_step = traced_edit(step, first_at, ours)
  edits.is_right_at(
    text.full.first,
    ours.traced(first_at),
    full_step,
    text.full.second,
    theirs.traced(second_at),
  )
    and ours.traced(first_at) + size_read(full_step) == ours.traced(first_at + size_read(step))
    and theirs.traced(second_at) + size_written(full_step)
      == theirs.traced(second_at + size_written(step))
    and if step is :paste(source) {
      full_step is :paste(full_source) and full_source.start == ours.traced(source.start)
    }
}

spec fn are_traced_truly(text: Excerpts, list: [Edit]) -> Bool {
  every i in 0..list.size {
    is_traced_truly(text, position(list[..i]), list[i], second_position(list[..i]))
  }
}

proof fn places_are_traced(text: Excerpts, list: [Edit], count: Int) {
  require 0 <= count <= list.size, are_traced_truly(text, list)
  claim position(traced(list, text.omitted.first)[..count])
    == text.omitted.first.traced(position(list[..count]))
  claim second_position(traced(list, text.omitted.first)[..count])
    == text.omitted.second.traced(second_position(list[..count]))

  if count > 0 {
    places_are_traced(text, list, count - 1)
    unfold is_traced_truly(
      text,
      position(list[..count - 1]),
      list[count - 1],
      second_position(list[..count - 1]),
    )
  }
}

spec fn traced_move(move: (Int, Int), omissions: Omissions) -> (Int, Int) {
  (omissions.traced(move.0), move.1)
}

proof fn moves_are_traced(text: Excerpts, list: [Edit], count: Int) {
  spec ours = text.omitted.first

  require 0 <= count <= list.size, are_traced_truly(text, list)

  claim edits.cuts(traced(list, ours)[..count])
    == edits.cuts(list[..count]).map(move => traced_move(move, ours))
  claim edits.pastes(traced(list, ours)[..count])
    == edits.pastes(list[..count]).map(move => traced_move(move, ours))

  if count > 0 {
    moves_are_traced(text, list, count - 1)
    places_are_traced(text, list, count - 1)
    unfold is_traced_truly(
      text,
      position(list[..count - 1]),
      list[count - 1],
      second_position(list[..count - 1]),
    )
  }
}

proof fn edit_is_traced_truly(text: Excerpts, first_at: Int, step: Edit, second_at: Int) {
  require 0 <= first_at, first_at + size_read(step) <= text.first.size
  require edits.is_right_at(text.first, first_at, step, text.second, second_at)
  require are_in_same_part(text, first_at, second_at),
    avoids_markers(text, first_at, step, second_at)
  claim is_traced_truly(text, first_at, step, second_at)

  (ours, theirs) = (text.omitted.first, text.omitted.second)
  (first_end, second_end) = (first_at + size_read(step), second_at + size_written(step))
  (count, later) = (ours.passed(first_at), ours.passed(first_end))
  words_split_alike(text.first, text.full.first, ours, later, first_end)
  words_split_alike(text.second, text.full.second, theirs, later, second_end)
  if step is :keep(_) {
    kept_text_is_equal(text, first_at, first_end, second_at - first_at, count, later)
  } else {
    part_is_kept(text.first, text.full.first, ours, count, first_at, first_end)
    part_is_kept(text.second, text.full.second, theirs, count, second_at, second_end)
  }

  if step is :cut(_) {
    paragraphs_stay_whole(text.first, text.full.first, ours, count, first_at, first_end)
  }

  if step is :paste(source) {
    part_is_kept(
      text.first,
      text.full.first,
      ours,
      ours.passed(source.start),
      source.start,
      source.end,
    )
    paragraphs_stay_whole(text.second, text.full.second, theirs, count, second_at, second_end)
  }
}

proof fn part_is_kept(
  short: [u8],
  full: [u8],
  omissions: Omissions,
  count: Int,
  start: Int,
  end: Int,
) {
  require excerpts.keeps_the_rest(short, full, omissions), 0 <= start <= end <= short.size
  require is_in_part(omissions, count, start), is_in_part(omissions, count, end)
  claim omissions.passed(start) == count and omissions.passed(end) == count
  claim excerpts.recurs(short, start, end, full, omissions.shift(count))
}

proof fn words_split_alike(short: [u8], full: [u8], omissions: Omissions, count: Int, at: Int) {
  require excerpts.keeps_the_rest(short, full, omissions),
    0 <= at <= short.size,
    is_in_part(omissions, count, at)
  claim omissions.passed(at) == count
  claim boundaries.splits_word(full, at + omissions.shift(count))
    == (boundaries.splits_word(short, at)
      and at + omissions.shift(count) != boundaries.bom_size(full))
}

proof fn paragraphs_stay_whole(
  short: [u8],
  full: [u8],
  omissions: Omissions,
  count: Int,
  start: Int,
  end: Int,
) {
  spec shift = omissions.shift(count)

  require excerpts.keeps_the_rest(short, full, omissions)
  require is_in_part_with_spaces(short, omissions, count, start, end)
  require boundaries.are_whole_paragraphs(short, start, end)

  claim boundaries.are_whole_paragraphs(full, start + shift, end + shift)
}

// Takes text that the second abridged draft has `offset` bytes later, with the markers `from..to`.
proof fn kept_text_is_equal(text: Excerpts, start: Int, end: Int, offset: Int, from: Int, to: Int) {
  spec ours = text.omitted.first
  spec theirs = text.omitted.second

  require 0 <= from <= to <= ours.markers.size
  require excerpts.recurs(text.first, start, end, text.second, offset)
  require every i in from..to { theirs.markers[i] == ours.markers[i] + offset }
  require is_in_part(ours, from, start), is_in_part(theirs, from, start + offset)
  require to == from or ours.markers[to - 1] + marker_size <= end
  require to == ours.markers.size
    or (end <= ours.markers[to] and end + offset <= theirs.markers[to])
  decreases to

  claim excerpts.recurs(
    text.full.first,
    start + ours.shift(from),
    end + ours.shift(to),
    text.full.second,
    offset,
  )

  if from < to {
    kept_text_is_equal(text, start, ours.markers[to - 1], offset, from, to - 1)
  }
}
