// Says what a saved edit list looks like, as README.md does. Only claims use this.
import ./edits { Edit }
import ./fingerprint { Fingerprints }

pub spec fn file_of(prints: Fingerprints, list: [Edit]) -> [u8] {
  heading_of(prints) + lines_of(list)
}

pub spec fn heading_of(prints: Fingerprints) -> [u8] {
  "worddiff edits 1\nfirst ".bytes
    + prints.first.bytes
    + "\nsecond ".bytes
    + prints.second.bytes
    + ['\n']
}

pub spec fn take_one_line_each(prints: Fingerprints) -> Bool {
  is_one_line(prints.first.bytes) and is_one_line(prints.second.bytes)
}

pub spec fn is_one_line(text: [u8]) -> Bool {
  every byte in text { byte != '\n' and byte != '\r' }
}

pub spec fn lines_of(list: [Edit]) -> [u8] { list.flat_map(step => line_of(step) + ['\n']) }

pub spec fn line_of(step: Edit) -> [u8] {
  opaque

  match step {
    :keep(size) => "keep ".bytes + decimal(size)
    :delete(text) => "delete ".bytes + quoted(text)
    :insert(text) => "insert ".bytes + quoted(text)
    :cut(size) => "cut ".bytes + decimal(size)
    :paste(source) =>
      "paste ".bytes + decimal(source.start) + [' '] + decimal(source.end - source.start)
  }
}

pub spec fn quoted(text: [u8]) -> [u8] { "\"".bytes + with_escapes(text) + "\"".bytes }

pub spec fn with_escapes(text: [u8]) -> [u8] { text.flat_map(spelling_of) }

pub spec fn spelling_of(byte: u8) -> List<u8> {
  match byte {
    '\n' => ['\\', 'n']
    '\r' => ['\\', 'r']
    '\t' => ['\\', 't']
    '"' | '\\' => ['\\', byte]
    0..=31 | 127 => ['\\', 'x', hex_digit(byte / 16), hex_digit(byte % 16)]
    else => [byte]
  }
}

spec fn hex_digit(value: Int) -> u8 {
  require 0 <= value < 16

  u8(if value < 10 { 48 + value } else { 87 + value })
}
