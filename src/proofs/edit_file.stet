// Why the pieces of a saved list make up its file, and why that reads back.
part of edit_file

// The lines for some edits that start at this place in the abridged draft.
spec fn traced_lines(list: [Edit], start: Int, omissions: Omissions) -> [u8] {
  last = list.last() else return []
  earlier = list[..list.size - 1]
  traced_lines(earlier, start, omissions)
    + line_of(tracing.traced_edit(last, start + edits.position(earlier), omissions))
    + ['\n']
}

proof fn sections_join_up(
  list: [Edit],
  omissions: Omissions,
  parts: [Section],
  pieces: [List<u8>],
  count: Int,
) {
  spec ranges = parts.map(section => section.range)

  require 0 <= count <= parts.size, pieces.size == parts.size
  require sections.divide(ranges, list.size), every section in parts { section.is_part_of(list) }
  require every i, section in parts {
    pieces[i] == traced_lines(section.edits, section.place.first.start, omissions)
  }

  claim pieces[..count].flat_map(piece => piece)
    == lines_of(tracing.traced(list, omissions)[..sections.end_of(ranges, count)])

  if count > 0 {
    sections_join_up(list, omissions, parts, pieces, count - 1)
    lines_go_on(list, omissions, ranges[count - 1].start, ranges[count - 1].end)
  }
}

proof fn lines_go_on(list: [Edit], omissions: Omissions, from: Int, to: Int) {
  spec full_list = tracing.traced(list, omissions)

  require 0 <= from <= to <= list.size

  claim lines_of(full_list[..to])
    == lines_of(full_list[..from])
      + traced_lines(list[from..to], edits.position(list[..from]), omissions)

  if from < to {
    lines_go_on(list, omissions, from, to - 1)
    edits.positions_add_up(list, from, to - 1)
  }
}

proof fn nothing_to_escape(text: [u8]) {
  require every byte in text { not escaped.has(byte) }
  claim with_escapes(text) == text

  if text.size > 0 { nothing_to_escape(text[..text.size - 1]) }
}

proof fn first_escape(text: [u8], at: Int) {
  require 0 <= at < text.size, every i in 0..at { not escaped.has(text[i]) }
  claim with_escapes(text)
    == text[..at] + list_format.spelling_of(text[at]) + with_escapes(text[at + 1..])

  nothing_to_escape(text[..at])
}

// `text` has been read of what was saved, and `rest` spells the rest.
spec fn is_partly_read(saved: [u8], text: [u8], rest: [u8]) -> Bool {
  text.size <= saved.size
    and text == saved[..text.size]
    and rest == with_escapes(saved[text.size..])
}

spec fn is_next_escape(saved: [u8], text: [u8], rest: [u8], at: Int) -> Bool {
  byte = saved.get(text.size + at) else return false
  spelling = list_format.spelling_of(byte)
  escaped.has(byte)
    and 0 <= at <= rest.size
    and rest[at..].starts_with(spelling)
    and is_partly_read(saved, text + rest[..at] + [byte], rest[at + spelling.size..])
}

proof fn escape_is_found(saved: [u8], text: [u8], rest: [u8], at: Int) {
  require is_partly_read(saved, text, rest)
  require 0 <= at < rest.size, escaped.has(rest[at]), every i in 0..at { not escaped.has(rest[i]) }
  claim is_next_escape(saved, text, rest, at)

  unread = saved[text.size..]
  if unread.find_where(byte => escaped.has(byte)) is some(first) {
    first_escape(unread, first)
  } else {
    nothing_to_escape(unread)
  }
}

proof fn no_escape_is_left(text: [u8]) {
  require every byte in with_escapes(text) { not escaped.has(byte) }
  claim with_escapes(text) == text

  // The first byte that needed an escape would have left a backslash, which needs one too.
  if text.find_where(byte => escaped.has(byte)) is some(first) {
    first_escape(text, first)
    prove escaped.has(with_escapes(text)[first])
  }
}

spec fn first_line(text: [u8]) -> [u8] {
  (line, later) = text.cut('\n')
  if later is not none and line.last() == '\r' { line[..line.size - 1] } else { line }
}

spec fn later_lines(text: [u8]) -> [u8] { text.cut('\n').1 else [] }

spec fn lines_in(text: [u8]) -> [[u8]] {
  decreases text.size
  claim result.size <= text.size

  if text.is_empty() { [] } else { [first_line(text)] + lines_in(later_lines(text)) }
}

spec fn are_batches_of(lines: [[u8]], batches: [[u8]], size: Int) -> Bool {
  size > 0 and every i, batch in batches {
    i * size < lines.size and lines_in(batch) == lines[i * size..min(i * size + size, lines.size)]
  }
}

spec fn are_lines_of(lines: [[u8]], list: [Edit]) -> Bool {
  lines.size == list.size and every i, step in list { lines[i] == line_of(step) }
}

spec fn are_readable(lines: [[u8]]) -> Bool {
  every line in lines { is_readable(line) }
}

spec fn is_readable(line: [u8]) -> Bool {
  any step: Edit { line == line_of(step) }
}

// No other edit has this line.
spec fn reads_as(line: [u8], found: Edit) -> Bool {
  every step: Edit {
    if line == line_of(step) { step == found }
  }
}

proof fn line_reads_back(line: [u8], rest: [u8]) {
  require list_format.is_one_line(line)
  claim first_line(line + ['\n'] + rest) == line and later_lines(line + ['\n'] + rest) == rest
}

spec fn has_heading(file: [u8], saved: Saved) -> Bool {
  (second, third) = (later_lines(file), later_lines(later_lines(file)))
  first_line(file) == header.bytes
    and first_line(second) == "first ".bytes + saved.prints.first.bytes
    and first_line(third) == "second ".bytes + saved.prints.second.bytes
    and later_lines(third) == lines_of(saved.list)
}

proof fn heading_reads_back(file: [u8]) {
  claim every saved: Saved {
    if file == file_of(saved.prints, saved.list) and list_format.take_one_line_each(saved.prints) {
      has_heading(file, saved)
    }
  } by {
    (second, third) =
      ("first ".bytes + saved.prints.first.bytes, "second ".bytes + saved.prints.second.bytes)
    from_third = third + ['\n'] + lines_of(saved.list)
    from_second = second + ['\n'] + from_third
    prove file == header.bytes + ['\n'] + from_second
    line_reads_back(header.bytes, from_second)
  }
}

proof fn lines_read_back(list: [Edit]) {
  claim are_lines_of(lines_in(lines_of(list)), list)

  if list.size > 0 {
    line_reads_back(line_of(list[0]), lines_of(list[1..]))
    lines_read_back(list[1..])
  }
}

proof fn lines_are_counted(text: [u8]) {
  decreases text.size
  claim lines_in(text).size
    == boundaries.newlines_in(text) + Int(text.size > 0 and text[text.size - 1] != '\n')

  if text.find('\n') is some(at) { lines_are_counted(text[at + 1..]) }
}

proof fn lines_divide(text: [u8], at: Int) {
  require 0 <= at <= text.size, at == 0 or at == text.size or text[at - 1] == '\n'
  decreases at
  claim lines_in(text) == lines_in(text[..at]) + lines_in(text[at..])

  if 0 < at < text.size and text.find('\n') is some(end) {
    lines_divide(text[end + 1..], at - end - 1)
  }
}
