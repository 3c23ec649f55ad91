part of edit_file

// The lines for some edits that start at this place in the abridged draft.
spec fn traced_lines(list: [Edit], start: Int, omissions: Omissions) -> [u8] {
  last = list.last() else return []
  earlier = list[..list.size - 1]
  traced_lines(earlier, start, omissions)
    + line_of(tracing.traced_edit(last, start + edits.position(earlier), omissions))
    + ['\n']
}

proof fn sections_join_up(
  list: [Edit],
  omissions: Omissions,
  parts: [Section],
  pieces: [List<u8>],
  count: Int,
) {
  spec ranges = parts.map(section => section.range)

  require 0 <= count <= parts.size, pieces.size == parts.size
  require sections.divide(ranges, list.size), every section in parts { section.is_part_of(list) }
  require every i, section in parts {
    pieces[i] == traced_lines(section.edits, section.place.first.start, omissions)
  }

  claim pieces[..count].flat_map(piece => piece)
    == lines_of(tracing.traced(list, omissions)[..sections.end_of(ranges, count)])

  if count > 0 {
    sections_join_up(list, omissions, parts, pieces, count - 1)
    lines_go_on(list, omissions, ranges[count - 1].start, ranges[count - 1].end)
  }
}

proof fn lines_go_on(list: [Edit], omissions: Omissions, from: Int, to: Int) {
  spec full_list = tracing.traced(list, omissions)

  require 0 <= from <= to <= list.size

  claim lines_of(full_list[..to])
    == lines_of(full_list[..from])
      + traced_lines(list[from..to], edits.position(list[..from]), omissions)

  if from < to {
    lines_go_on(list, omissions, from, to - 1)
    edits.positions_add_up(list, from, to - 1)
  }
}

proof fn nothing_to_escape(text: [u8]) {
  require every byte in text { not escaped.has(byte) }
  claim with_escapes(text) == text

  if text.size > 0 { nothing_to_escape(text[..text.size - 1]) }
}

proof fn first_escape(text: [u8], at: Int) {
  require 0 <= at < text.size, every i in 0..at { not escaped.has(text[i]) }
  claim with_escapes(text)
    == text[..at] + list_format.spelling_of(text[at]) + with_escapes(text[at + 1..])

  nothing_to_escape(text[..at])
  prove text == text[..at] + [text[at]] + text[at + 1..]
}
