// The saved form of an edit list. README.md describes it.
import ./edits { Edit }
import ./fingerprint { Fingerprints }
import ./omissions { Omitted }
import ./prose { Span }

const header = "worddiff edits 1"

// The bytes that are escaped inside quotes.
const escaped = ascii_set_where(c => c < ' ' or c is '"' | '\\' | 127)

pub type Problem = not_an_edit_list | bad_line(Int) | wrong_draft | damaged

pub Problem is Shown {
  fn text(self) -> LogLine {
    match self {
      :not_an_edit_list => "that isn't an edit list"
      :bad_line(number) => "line {number} of the edit list is damaged"
      :wrong_draft => "the edit list was made from a different draft"
      :damaged => "the edit list is damaged or incomplete"
    }
  }
}

pub data Saved { prints: Fingerprints, list: List<Edit> }

// If the list is for an abridged draft, this saves the one for the full draft.
pub fn encode(prints: Fingerprints, list: [Edit], omitted: Omitted = Omitted {}) -> List<u8> {
  var out = List<u8>(), at: Size = 0
  out.extend("{header}\nfirst {prints.first}\nsecond {prints.second}\n")
  for step in list {
    match step {
      :keep(size) => out.extend(
        "keep {omitted.first.full_position(at + size) - omitted.first.full_position(at)}"
      )
      :delete(text) => add_quoted("delete", text, edit out)
      :insert(text) => add_quoted("insert", text, edit out)
      :cut(size) => out.extend("cut {size}")
      :paste(source) =>
        out.extend("paste {omitted.first.full_position(source.start)} {source.size()}")
    }

    out.push('\n')
    at += step.read_size()
  }

  out
}

// Fails with a Problem if a line can't be read. Whether the edits fit a draft is left to rebuild.
pub fn decode(file: [u8]) -> Saved {
  lines = file.lines()
  if lines.first() != header.bytes { fail Problem.not_an_edit_list }
  first = lines.get(1)?.strip_prefix("first ") else fail Problem.bad_line(2)
  second = lines.get(2)?.strip_prefix("second ") else fail Problem.bad_line(3)

  var list = List<Edit>()
  for i in 3..lines.size {
    list.push(parse_edit(lines[i]) else fail Problem.bad_line(i + 1))
  }

  Saved { prints: Fingerprints { first: first.utf8_lossy(), second: second.utf8_lossy() }, list }
}

fn parse_edit(line: [u8]) -> Edit? {
  (name, some(operand)) = line.cut(' ') else return none
  match try name.utf8() {
    "keep" => :keep(try parse_size(operand))
    "delete" => :delete(try unquote(operand))
    "insert" => :insert(try unquote(operand))
    "cut" => :cut(try parse_size(operand))
    "paste" => :paste(try parse_span(operand))
    else => none
  }
}

fn parse_size(digits: [u8]) -> Size? { Size.of(try digits.parse_digits(10)) }

fn parse_span(text: [u8]) -> Span? {
  (start_digits, some(size_digits)) = text.cut(' ') else return none
  start = try parse_size(start_digits)
  Span { start, end: try Size.of(start + try parse_size(size_digits)) }
}

fn add_quoted(name: Str, text: [u8], edit out: List<u8>) {
  out.extend("{name} \"")
  var rest = text
  while rest.find_in(escaped) is some(at) {
    out.extend(rest[..at])
    match rest[at] {
      '\n' => out.extend(`\n`)
      '\r' => out.extend(`\r`)
      '\t' => out.extend(`\t`)
      '"' | '\\' => out.extend(['\\', rest[at]])
      else => out.extend("\\x{Int(rest[at]).hex(2)}")
    }

    rest = rest[at + 1..]
  }

  out.extend(rest)
  out.push('"')
}

fn unquote(quoted: [u8]) -> List<u8>? {
  var rest = try quoted.strip_prefix("\"")?.strip_suffix("\"")
  var text = List<u8>()
  while rest.find_in(escaped) is some(at) {
    if rest[at] != '\\' { return none }
    letter = try rest.get(at + 1)
    text.extend(rest[..at])
    text.push(match letter {
      'n' => '\n'
      'r' => '\r'
      't' => '\t'
      '"' | '\\' => letter
      'x' => try u8.of(try rest.slice(at + 2, at + 4)?.parse_digits(16))
      else => return none
    })

    rest = rest[at + if letter == 'x' { 4 } else { 2 }..]
  }

  text.extend(rest)
  text
}
