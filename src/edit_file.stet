// The saved form of an edit list. README.md describes it.
part proofs/edit_file

import parallel
import ./edits { Edit }
import ./fingerprint { Fingerprints }
import ./list_format { file_of, line_of, lines_of, with_escapes }
import ./omissions { Omissions, Omitted }
import ./prose { Span }
import ./sections { Section }
import ./tracing

const header = "worddiff edits 1"

// The bytes that are escaped inside quotes.
const escaped = ascii_set_where(c => c < ' ' or c is '"' | '\\' | 127)

const hex_digits = "0123456789abcdef"

// A core reads about this many bytes of lines at a time.
const usual_batch_size = 1 << 15

pub type Problem = not_an_edit_list | bad_line(Int) | wrong_draft | damaged

pub Problem is Shown {
  fn text(self) -> LogLine {
    match self {
      :not_an_edit_list => "that isn't an edit list"
      :bad_line(number) => "line {number} of the edit list is damaged"
      :wrong_draft => "the edit list was made from a different draft"
      :damaged => "the edit list is damaged or incomplete"
    }
  }
}

pub data Saved { prints: Fingerprints, list: List<Edit> }

// Returns the file in pieces. If the list is for an abridged draft, it's saved for the full one.
pub fn encode(
  prints: Fingerprints,
  list: [Edit],
  omitted: Omitted = Omitted {},
  section_size: Size = sections.usual_size,
) -> List<List<u8>> {
  require section_size > 0
  claim result.flat_map(piece => piece) == file_of(prints, tracing.traced(list, omitted.first))

  parts = sections.of(list, section_size)
  var pieces = parallel.map(parts, section => encode_lines(section, omitted.first))
  proof sections_join_up(list, omitted.first, parts, pieces, parts.size)
  pieces.insert(0, "{header}\nfirst {prints.first}\nsecond {prints.second}\n".into_bytes())
  pieces
}

fn encode_lines(section: Section, omissions: Omissions) -> List<u8> {
  claim result == traced_lines(section.edits, section.place.first.start, omissions)

  var out = List<u8>(), at = section.place.first.start
  for i, step in section.edits {
    invariant at == section.place.first.start + edits.position(section.edits[..i])
    invariant out == traced_lines(section.edits[..i], section.place.first.start, omissions)

    add_line(step, at, omissions, edit out)
    out.push('\n')
    at += step.read_size()
  }

  out
}

inline fn add_line(step: Edit, at: Size, omissions: Omissions, edit out: List<u8>) {
  claim out == old out + line_of(tracing.traced_edit(step, at, omissions))

  proof unfold line_of(tracing.traced_edit(step, at, omissions))
  match step {
    :keep(size) => {
      out.extend("keep ")
      out.extend_number(Size(omissions.full_position(at + size) - omissions.full_position(at)), 10)
    }
    :delete(text) => add_quoted("delete \"", text, edit out)
    :insert(text) => add_quoted("insert \"", text, edit out)
    :cut(size) => out.extend("cut {size}")
    :paste(source) => {
      start = omissions.full_position(source.start)
      full_source = Span { start, end: start + source.size() }
      out.extend("paste {full_source.start} {full_source.size()}")
    }
  }
}

// Fails with a Problem if a line can't be read. Whether the edits fit a draft is left to rebuild.
pub fn decode(file: [u8], batch_size: Size = usual_batch_size) -> Saved {
  var at: Size = 0
  if next_line(file, edit at) != header.bytes { fail Problem.not_an_edit_list }
  first = next_line(file, edit at)?.strip_prefix("first ") else fail Problem.bad_line(2)
  second = next_line(file, edit at)?.strip_prefix("second ") else fail Problem.bad_line(3)

  // `bounds` counts the edits before each batch.
  var batches = List<[u8]>(), bounds: List<Int> = [0], rest = file[at..]
  while not rest.is_empty() {
    start = min(batch_size, rest.size)
    batch = rest.first_items(start + rest[start..].find_or_end('\n') + 1)
    bounds.push(bounds[batches.size] + prose.count_newlines(batch) + Int(not batch.ends_with("\n")))
    batches.push(batch)
    rest = rest[batch.size..]
  }

  var list = List.filled(bounds[batches.size], Edit.keep(0))
  parallel.parts(edit list, bounds, (batch, edit part) => {
    var line_at: Size = 0
    for i in 0..part.size {
      line = next_line(batches[batch], edit line_at) else panic("the lines were counted")
      part[i] = parse_edit(line) else fail Problem.bad_line(4 + bounds[batch] + i)
    }
  })

  Saved { prints: Fingerprints { first: first.utf8_lossy(), second: second.utf8_lossy() }, list }
}

// A line ends with LF or CR LF, or with the file.
inline fn next_line(text: [u8], edit at: Size) -> [u8]? {
  if at == text.size { return none }
  (line, later) = text[at..].cut('\n')
  at = text.size - (later?.size else 0)
  if later is not none and line.last() == '\r' { line[..line.size - 1] } else { line }
}

inline fn parse_edit(line: [u8]) -> Edit? {
  if line.strip_prefix("keep ") is some(size) { return :keep(try parse_size(size)) }
  if line.strip_prefix("delete ") is some(text) { return :delete(try unquote(text)) }
  if line.strip_prefix("insert ") is some(text) { return :insert(try unquote(text)) }
  if line.strip_prefix("cut ") is some(size) { return :cut(try parse_size(size)) }
  :paste(try parse_span(try line.strip_prefix("paste ")))
}

fn parse_size(digits: [u8]) -> Size? { Size.of(try digits.parse_digits(10)) }

fn parse_span(text: [u8]) -> Span? {
  (start_digits, some(size_digits)) = text.cut(' ') else return none
  start = try parse_size(start_digits)
  Span { start, end: try Size.of(start + try parse_size(size_digits)) }
}

inline fn add_quoted(opening: Str, text: [u8], edit out: List<u8>) {
  claim out == old out + opening.bytes + with_escapes(text) + ['"']

  out.extend(opening)
  var rest = text
  while rest.find_in(escaped) is some(at) {
    invariant out + with_escapes(rest) == old out + opening.bytes + with_escapes(text)

    proof first_escape(rest, at)
    out.extend(rest[..at])
    add_escape(rest[at], edit out)
    rest = rest[at + 1..]
  }

  proof nothing_to_escape(rest)
  out.extend(rest)
  out.push('"')
}

inline fn add_escape(byte: u8, edit out: List<u8>) {
  proved require escaped.has(byte)
  claim out == old out + list_format.spelling_of(byte)

  match byte {
    '\n' => out.extend(`\n`)
    '\r' => out.extend(`\r`)
    '\t' => out.extend(`\t`)
    '"' | '\\' => out.extend(['\\', byte])
    else => out.extend(['\\', 'x', hex_digits[byte / 16], hex_digits[byte % 16]])
  }
}

fn unquote(quoted: [u8]) -> List<u8>? {
  var rest = try quoted.strip_prefix("\"")?.strip_suffix("\"")
  var text = List<u8>()
  while rest.find_in(escaped) is some(at) {
    if rest[at] != '\\' { return none }
    letter = try rest.get(at + 1)
    text.extend(rest[..at])
    text.push(match letter {
      'n' => '\n'
      'r' => '\r'
      't' => '\t'
      '"' | '\\' => letter
      'x' => try u8.of(try rest.slice(at + 2, at + 4)?.parse_digits(16))
      else => return none
    })

    rest = rest[at + if letter == 'x' { 4 } else { 2 }..]
  }

  text.extend(rest)
  text
}
