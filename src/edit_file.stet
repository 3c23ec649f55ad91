// The saved form of an edit list. README.md describes it.
part proofs/edit_file

import parallel
import ./boundaries
import ./edits { Edit }
import ./fingerprint { Fingerprints }
import ./list_format { file_of, line_of, lines_of, with_escapes }
import ./omissions { Omissions, Omitted }
import ./prose { Span }
import ./sections { Section }
import ./tracing

const header = "worddiff edits 1"

// The bytes that are escaped inside quotes.
const escaped = ascii_set_where(c => c < ' ' or c is '"' | '\\' | 127)

const hex_digits = "0123456789abcdef"

// A core reads this many lines at a time.
const usual_batch_size = 2048

// Lines are counted this many bytes at a time.
const stride = 256

pub type Problem = not_an_edit_list | bad_line(Int) | wrong_draft | damaged

pub Problem is Shown {
  fn text(self) -> LogLine {
    match self {
      :not_an_edit_list => "that isn't an edit list"
      :bad_line(number) => "line {number} of the edit list is damaged"
      :wrong_draft => "the edit list was made from a different draft"
      :damaged => "the edit list is damaged or incomplete"
    }
  }
}

pub data Saved { prints: Fingerprints, list: List<Edit> }

// Returns the file in pieces. If the list is for an abridged draft, it's saved for the full one.
pub fn encode(
  prints: Fingerprints,
  list: [Edit],
  omitted: Omitted = Omitted {},
  section_size: Size = sections.usual_size,
) -> List<List<u8>> {
  require section_size > 0
  claim result.flat_map(piece => piece) == file_of(prints, tracing.traced(list, omitted.first))

  parts = sections.of(list, section_size)
  var pieces = parallel.map(parts, section => encode_lines(section, omitted.first))
  proof sections_join_up(list, omitted.first, parts, pieces, parts.size)
  pieces.insert(0, "{header}\nfirst {prints.first}\nsecond {prints.second}\n".into_bytes())
  pieces
}

fn encode_lines(section: Section, omissions: Omissions) -> List<u8> {
  claim result == traced_lines(section.edits, section.place.first.start, omissions)

  var out = List<u8>(), at = section.place.first.start
  for i, step in section.edits {
    invariant at == section.place.first.start + edits.position(section.edits[..i])

    add_line(step, at, omissions, edit out)
    out.push('\n')
    at += step.read_size()
  }

  out
}

inline fn add_line(step: Edit, at: Size, omissions: Omissions, edit out: List<u8>) {
  claim out == old out + line_of(tracing.traced_edit(step, at, omissions))

  match step {
    :keep(size) => {
      out.extend("keep ")
      out.extend_number(Size(omissions.full_position(at + size) - omissions.full_position(at)), 10)
    }
    :delete(text) => add_quoted("delete \"", text, edit out)
    :insert(text) => add_quoted("insert \"", text, edit out)
    :cut(size) => out.extend("cut {size}")
    :paste(source) => {
      start = omissions.full_position(source.start)
      full_source = Span { start, end: start + source.size() }
      out.extend("paste {full_source.start} {full_source.size()}")
    }
  }
}

// Fails with a Problem if a line can't be read. Whether the edits fit a draft is left to rebuild.
pub fn decode(file: [u8], batch_size: Size = usual_batch_size) -> Saved {
  require batch_size > 0

  // A saved list reads back as the same edits.
  claim every saved: Saved {
    if file == file_of(saved.prints, saved.list) and list_format.take_one_line_each(saved.prints) {
      succeeds and result == saved
    }
  }

  claim never panics

  proof heading_reads_back(file)
  var at: Size = 0
  if next_line(file, edit at) != header.bytes { fail Problem.not_an_edit_list }
  first = next_line(file, edit at)?.strip_prefix("first ") else fail Problem.bad_line(2)
  second = next_line(file, edit at)?.strip_prefix("second ") else fail Problem.bad_line(3)
  list = decode_lines(file[at..], batch_size)
  Saved { prints: Fingerprints { first: first.utf8_lossy(), second: second.utf8_lossy() }, list }
}

fn decode_lines(text: [u8], batch_size: Size) -> List<Edit> {
  require batch_size > 0
  claim every saved: List<Edit> {
    if text == lines_of(saved) { succeeds and result == saved }
  }

  claim never panics

  spec lines = lines_in(text)
  prove every saved: List<Edit> {
    if text == lines_of(saved) { are_lines_of(lines, saved) and are_readable(lines) }
  } by {
    lines_read_back(saved)
  }

  (batches, line_count) = batches_of(text, batch_size)
  var list = List.filled(line_count, Edit.keep(0))
  var bad_lines = List<Size?>.filled(batches.size, none)
  parallel.each_index(batches.size, batch => {
    invariant if are_readable(lines) {
      (every i in 0..min(batch * batch_size, line_count) { reads_as(lines[i], list[i]) })
        and every i in 0..batch { bad_lines[i] is none }
    }

    bad_lines[batch] = parse_lines(batches[batch], edit list.chunk_up_to(batch, batch_size))
  })

  for batch, bad_line in bad_lines {
    if bad_line is some(line) { fail Problem.bad_line(4 + batch * batch_size + line) }
  }

  list
}

// Divides a text into batches of `size` lines, and counts the lines.
fn batches_of(text: [u8], size: Size) -> (List<[u8]>, Size) {
  spec lines = lines_in(text)
  require size > 0
  claim are_batches_of(lines, result.0, size)
    and result.1 == lines.size
    and lines.size <= result.0.size * size
  claim never panics

  var batches = List<[u8]>(), count: Size = 0, rest = text
  while not rest.is_empty() {
    invariant batches.size <= count
      and count == min(batches.size * size, lines.size)
      and lines[count..] == lines_in(rest)

    (batch, newlines) = first_lines(rest, size)
    proof {
      lines_are_counted(batch)
      lines_divide(rest, batch.size)
    }

    count += newlines + Int(not batch.ends_with("\n"))
    batches.push(batch)
    rest = rest[batch.size..]
  }

  (batches, count)
}

// Returns up to `count` lines from the start of a text, and how many newlines they have.
fn first_lines(text: [u8], count: Size) -> ([u8], Size) {
  claim result.0.is_prefix_of(text) and result.1 == boundaries.newlines_in(result.0)
  claim if result.1 < count {
    result.0 == text
  } else {
    result.1 == count and (count == 0 or result.0.last() == '\n')
  }

  var at: Size = 0, newlines: Size = 0
  while at + stride <= text.size {
    invariant at <= text.size
      and newlines == boundaries.newlines_in(text[..at])
      and (newlines < count or at == 0)

    with_next = newlines + prose.count_newlines(text[at..at + stride])
    if with_next >= count { break }
    (at, newlines) = (at + stride, with_next)
  }

  while at < text.size and newlines < count {
    newlines += Int(text[at] == '\n')
    at += 1
  }

  (text[..at], newlines)
}

// Fills in an edit for each line. Returns the index of the first that can't be read, if any.
inline fn parse_lines(text: [u8], edit part: [Edit]) -> Size? {
  spec lines = lines_in(text)
  proved require part.size == lines.size
  claim if are_readable(lines) {
    result is none and every i in 0..part.size { reads_as(lines[i], part[i]) }
  }

  claim never panics

  var at: Size = 0
  for i in 0..part.size {
    invariant at <= text.size and lines_in(text[at..]) == lines[i..]

    line = next_line(text, edit at) else panic("the lines were counted")
    part[i] = parse_edit(line) else return i
  }

  none
}

// A line ends with LF or CR LF, or with the file.
inline fn next_line(text: [u8], edit at: Size) -> [u8]? {
  require at <= text.size
  claim (result is none) == (old at == text.size)
  claim if result is some(line) { line == first_line(text[old at..]) }
  claim at <= text.size and text[at..] == later_lines(text[old at..])

  if at == text.size { return none }
  (line, later) = text[at..].cut('\n')
  at = text.size - (later?.size else 0)
  if later is not none and line.last() == '\r' { line[..line.size - 1] } else { line }
}

inline fn parse_edit(line: [u8]) -> Edit? {
  claim every step: Edit {
    if line == line_of(step) { result == step }
  }

  if line.strip_prefix("keep ") is some(size) { return :keep(try parse_size(size)) }
  if line.strip_prefix("delete ") is some(text) { return :delete(try unquote(text)) }
  if line.strip_prefix("insert ") is some(text) { return :insert(try unquote(text)) }
  if line.strip_prefix("cut ") is some(size) { return :cut(try parse_size(size)) }
  :paste(try parse_span(try line.strip_prefix("paste ")))
}

fn parse_size(digits: [u8]) -> Size? {
  claim every size: Size {
    if digits == decimal(size) { result == size }
  }

  Size.of(try digits.parse_digits(10))
}

fn parse_span(text: [u8]) -> Span? {
  claim every span: Span {
    if text == decimal(span.start) + [' '] + decimal(span.end - span.start) { result == span }
  }

  (start_digits, some(size_digits)) = text.cut(' ') else return none
  start = try parse_size(start_digits)
  Span { start, end: try Size.of(start + try parse_size(size_digits)) }
}

inline fn add_quoted(opening: Str, text: [u8], edit out: List<u8>) {
  claim out == old out + opening.bytes + with_escapes(text) + ['"']

  out.extend(opening)
  var rest = text
  while rest.find_in(escaped) is some(at) {
    invariant out + with_escapes(rest) == old out + opening.bytes + with_escapes(text)

    proof first_escape(rest, at)
    out.extend(rest[..at])
    add_escape(rest[at], edit out)
    rest = rest[at + 1..]
  }

  proof nothing_to_escape(rest)
  out.extend(rest)
  out.push('"')
}

inline fn add_escape(byte: u8, edit out: List<u8>) {
  proved require escaped.has(byte)
  claim out == old out + list_format.spelling_of(byte)

  match byte {
    '\n' => out.extend(`\n`)
    '\r' => out.extend(`\r`)
    '\t' => out.extend(`\t`)
    '"' | '\\' => out.extend(['\\', byte])
    else => out.extend(['\\', 'x', hex_digits[byte / 16], hex_digits[byte % 16]])
  }
}

fn unquote(quoted: [u8]) -> List<u8>? {
  claim every saved: List<u8> {
    if quoted == list_format.quoted(saved) { result == saved }
  }

  var rest = try quoted.strip_prefix("\"")?.strip_suffix("\"")
  var text = List<u8>()
  while rest.find_in(escaped) is some(at) {
    invariant every saved: List<u8> {
      if quoted == list_format.quoted(saved) { is_partly_read(saved, text, rest) }
    }

    prove every saved: List<u8> {
      if is_partly_read(saved, text, rest) { is_next_escape(saved, text, rest, at) }
    } by {
      escape_is_found(saved, text, rest, at)
    }

    (byte, size) = try unescape(rest[at..])
    text.extend(rest[..at])
    text.push(byte)
    rest = rest[at + size..]
  }

  prove every saved: List<u8> {
    if is_partly_read(saved, text, rest) { text + rest == saved }
  } by {
    no_escape_is_left(saved[text.size..])
  }

  text.extend(rest)
  text
}

// Reads the escape at the start of a text. Returns the byte that it stands for, and its size.
inline fn unescape(text: [u8]) -> (u8, Size)? {
  require not text.is_empty()
  claim if result is some((_, size)) { size <= text.size }
  claim every byte: u8 {
    if escaped.has(byte) and text.starts_with(list_format.spelling_of(byte)) {
      result is some((found, size)) and found == byte and size == list_format.spelling_of(byte).size
    }
  }

  if text[0] != '\\' { return none }
  letter = try text.get(1)
  match letter {
    'n' => ('\n', 2)
    'r' => ('\r', 2)
    't' => ('\t', 2)
    '"' | '\\' => (letter, 2)
    'x' => (try u8.of(try text.slice(2, 4)?.parse_digits(16)), 4)
    else => none
  }
}
