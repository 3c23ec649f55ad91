// Turns a draft's bytes into text that's safe to print, with codes for those that aren't.

// These bytes are shown as they are.
const printable = ascii_set_where(c => c is ' '..='~' | '\n' | '\t')

// How each byte is shown if it isn't part of valid UTF-8. Some drafts have little else.
const byte_codes: List<Text> = List.filled_by(256, byte => "<{byte.hex(2).upper_ascii()}>")

// A draft mustn't be able to send commands to the reader's terminal, and a change mustn't be hidden
// from the reader.
pub fn add_text(text: [u8], edit shown: List<u8>, is_changed: Bool = false) {
  var at: Size = 0
  loop {
    end = text.skip(at, printable)
    shown.extend(text[at..end])
    if end == text.size { return }
    (char, size) = text.decode_char(end) else {
      shown.extend(byte_codes[text[end]])
      at = end + 1
      continue
    }

    at = end + size
    match char {
      '\r' if text.get(at) == '\n' => {}
      '\r' | '\u{b}' | '\u{c}' => shown.push(' ')
      else => if char.is_unsafe_to_print() or (is_changed and is_hard_to_see(Int(char))) {
        shown.extend("<U+{Int(char).hex(4).upper_ascii()}>")
      } else {
        shown.extend(text[end..at])
      }
    }
  }
}

// These look like an ordinary space, or like nothing.
table is_hard_to_see(code: Int) -> Bool {
  0xa0 or 0xad or 0x34f or 0x115f or 0x1160    => true
  0x17b4 or 0x17b5 or 0x180b..=0x180f          => true
  0x2000..=0x200d or 0x202f or 0x2060..=0x206f => true
  0x3164 or 0xfe00..=0xfe0f or 0xfeff          => true
  0xffa0 or 0xfff0..=0xfff8                    => true
  0x1_bca0..=0x1_bca3 or 0x1_d173..=0x1_d17a   => true
  0xe_0000..=0xe_0fff                          => true
  else                                         => false
}

// Makes spacing visible.
pub fn pictures_of(spaces: [u8]) -> Text { spaces.map(picture_of).join("") }

table picture_of(space: u8) -> Text {
  '\n' => "↵"
  '\r' => "␍"
  '\t' => "⇥"
  else => "␣"
}
