import unicode
import ./comparing { marked }
import ./plain_prose
import ./reading { read_back }
import ./style { Style }

test "a byte that isn't UTF-8 is shown by its digits" {
  (pounds, euros) = (concat(["Pay ", [0xa3], "500 now."]), concat(["Pay ", [0x80], "500 now."]))
  expect marked(pounds, euros).contains("\nPay [-<A3>500-]\{+<80>500+} now.\n")
}

test "a no-break space or a soft hyphen is shown by its code, but only in a change" {
  expect marked(
    "Under §\u{a0}4 of this con\u{ad}tract, payment is due in 30 days from delivery.\n",
    "Under §\u{a0}4 of this contract, payment is due in 30\u{a0}days from delivery.\n",
    Style { context_words: 8 },
  )
    == "@@ line 1 → 1 @@\nUnder §\u{a0}4 of this [-con<U+00AD>tract,-]\{+contract,+} payment is "
      + "due in [-30 days-]\{+30<U+00A0>days+} from delivery.\n\n"
      + "3 words deleted, 2 words inserted, 0 paragraphs moved.\n"
}

test "a control character or a direction mark is shown by its code" {
  expect marked("\u{1b}[1m \u{fffd} Acme\u{200e}", "\u{1b}[1m \u{fffd} Acme\u{200f}")
    .contains("\n<U+001B>[1m \u{fffd} [-Acme<U+200E>-]\{+Acme<U+200F>+}\n")
}

test "no draft can send a control character to the terminal" (first: List<u8>, second: List<u8>) {
  text = marked(first + [27, '[', 0xc2, 0x9b], second)
  expect text.chars.all(char => char is '\n' | '\t' or not char.is_unsafe_to_print())
}

// Most of these bytes are spacing, or parts of characters that need a code.
fn awkward_text(pieces: [(u8, Bool)]) -> List<u8> {
  choices: [u8; 16] = [
    'a', '\r', '\n', '\t', 11, 27, 127, 0xc2, 0x9b, 0xa0, 0xe2, 0x80, 0xa8, 0xef, 0xbb, 0xbf,
  ]
  concat(["x", pieces.map(((byte, is_any)) => if is_any { byte } else { choices[byte % 16] })])
}

// Returns what the copy should show for a text, which has no CR LF. Unicode's own table says which
// characters are invisible.
fn spelled(text: [u8], is_changed: Bool) -> Text {
  var shown = "", rest = text
  while not rest.is_empty() {
    if [1, 2, 3, 4].first_where(size => rest.first_items(size).utf8() is not none) is some(size) {
      char = rest[..size].utf8_lossy().char_list()[0]
      is_faint = unicode.is_default_ignorable(char) or Int(char) is 0xa0 | 0x2000..=0x200a | 0x202f
      if char is '\r' | '\u{b}' | '\u{c}' {
        shown.push(' ')
      } else if char is not '\n' | '\t'
          and (char.is_unsafe_to_print() or (is_faint and is_changed)) {
        shown += "<U+{Int(char).hex(4).upper_ascii()}>"
      } else {
        shown.push_char(char)
      }

      rest = rest[size..]
    } else {
      shown += "<{Int(rest[0]).hex(2).upper_ascii()}>"
      rest = rest[1..]
    }
  }

  shown
}

test "text is cleaned as it would be a character at a time" (pieces: List<(u8, Bool)>) {
  text = awkward_text(pieces)
  expected = spelled(text.replace("\r\n", "\n"), is_changed: true)
  expect marked("", text).contains("\{+{expected}+}")
  expect marked(text, "").contains("[-{expected}-]")
}

test "each character and stray byte is shown rightly in a change, in context and in a move" {
  var word = List.filled_by(128, i => u8(0xff - i))
  for code in 0..0x11_0000 {
    if Char.of(u32(code)) is some(char) and char is not ' ' | '\t'..='\r' { word.extend("{char}") }
  }

  (changed, unchanged) = (spelled(word, is_changed: true), spelled(word, is_changed: false))
  expect marked(word, "").contains("\n[-{changed}-]\n")
  expect marked("", word).contains("\n\{+{changed}+}\n")
  expect marked(concat([word, " a ", word]), concat([word, " b ", word]))
    .contains("\n{unchanged} [-a-]\{+b+} {unchanged}\n")

  stays = "s".repeat(word.size + 1)
  moved = marked(concat([word, "\n\n", stays]), concat([stays, "\n\n", word]))
  expect moved.contains("to line 3: {unchanged}~]") and moved.contains("from line 1: {unchanged}~}")
}

test "the copy tells just which bytes a changed word has" (pieces: List<(u8, Bool)>) {
  // A draft's own < or > may look like a part of a code.
  word =
    awkward_text(pieces).filter(byte => not plain_prose.is_blank(byte) and byte is not '<' | '>')
  line = marked(word, word + ['s']).lines()[1]
  expect read_back(line) == concat(["[-", word, "-]\{+", word, "s+}"])
}
