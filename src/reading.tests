// Reads a marked-up copy back, for tests. This calls none of the program's code.
import ./plain_prose { words_of }

// Turns the codes back into bytes.
pub fn read_back(shown: Str) -> List<u8> {
  var text = List<u8>()
  for part in shown.split('<') {
    (code, some(after)) = part.cut('>') else {
      text.extend(part)
      continue
    }

    number = code.trim_prefix("U+").parse_digits(16) else panic("a code has hex digits")
    if code.starts_with("U+") {
      text.extend("{Char.of(u32(number)) else panic("a code names a character")}")
    } else {
      text.push(u8(number))
    }

    text.extend(after)
  }

  text
}

// Drops the marks, and the text inside the ones that start with `dropped`.
pub fn words_without(dropped: u8, page: Str) -> List<List<u8>> {
  var rest = page.bytes[page.bytes.find_or_end('\n')..page.find_last_bytes("\n\n") else 0]
  var text = List<u8>()
  while rest.find_in(ascii_set("[\{")) is some(start) {
    end = rest.find_in_or_end(ascii_set("]}"))
    inside = rest[start + 2..end - 1]
    text.extend(rest[..start])
    text.push(' ')
    if rest[start] != dropped { text.extend(inside.cut(':').1 else inside) }
    text.push(' ')
    rest = rest[end + 1..]
  }

  text.extend(rest)
  words_of(without_pictures(text))
}

fn without_pictures(shown: [u8]) -> List<u8> {
  var text = copy shown
  for picture in ["↵", "␍", "⇥", "␣"] { text = text.replace(picture, " ") }
  text
}

// Leaves out the count of changes that only affect spacing.
pub fn up_to_totals(page: Str) -> Str { page.cut_text("Only the spacing").0 }

// A mark with the words inside it, or the words between two marks.
pub data Segment { mark: Text, words: List<List<u8>> }

pub fn segments_of(page: Str) -> List<Segment> {
  lines = page[..page.find_last_bytes("\n\n") else 0].lines()
  body = lines.filter(line => not line.starts_with("@@")).join("\n")
  var rest = body.bytes, segments = List<Segment>()
  while rest.find_in(ascii_set("[\{")) is some(start) {
    end = rest.find_in_or_end(ascii_set("]}"))
    inside = (rest[..end].find(':') else (start + 1)) + 1
    segments.push(Segment { mark: "", words: words_of(rest[..start]) })
    segments.push(Segment {
      mark: rest[start..inside].utf8_lossy(),
      words: words_of(rest[inside..end - 1]),
    })

    rest = rest[end + 1..]
  }

  segments.push(Segment { mark: "", words: words_of(rest) })
  segments
}

pub fn count_marked(mark: Str, page: Str) -> Text {
  segments_of(without_pictures(page).utf8_lossy())
    .sum(it => if it.mark == mark { it.words.size } else { 0 })
    .with_noun("word", "words")
}

// A mark of reused text.
pub data ReuseMark { line: Int?, text: Text }

pub const departure = ("[~reused at line ", "~]")
pub const arrival = ("\{~reused from line ", "~}")

// Returns the marks of one kind, and the copy with `replaced` of each one's text in its place.
pub fn take_out(kind: (Str, Str), page: Str, replaced: fn(Str) -> Text) -> (List<ReuseMark>, Text) {
  var marks = List<ReuseMark>(), rest_of_page = "", rest = page
  while rest.cut_text(kind.0) is (before, some(opened)) {
    (inside, some(after)) = opened.cut_text(kind.1) else panic("a mark is closed")
    (line, some(text)) = inside.cut_text(": ") else panic("a mark has a line")
    marks.push(ReuseMark { line: line.to_int(), text })
    rest_of_page += "{before}{replaced(text)}"
    rest = after
  }

  (marks, rest_of_page + rest)
}

pub fn marks_of(kind: (Str, Str), page: Str) -> List<ReuseMark> { take_out(kind, page, _ => "").0 }

pub fn inner_words_without(dropped: u8, text: Str) -> List<List<u8>> {
  words_without(dropped, "\n{text}\n\n")
}

// Returns the copy with the new text of each reused piece as an insertion.
pub fn with_arrivals_inserted(page: Str) -> Text {
  take_out(arrival, page, text => "\{+{inner_words_without('[', text).join(" ").utf8_lossy()}+}").1
}

// Returns the headings, the moves and the words of the context.
pub fn frame_of(page: Str) -> (List<Text>, List<Segment>) {
  segments = segments_of(take_out(arrival, page, _ => "\{++}").1)
    .filter(it => it.mark.contains("moved") or (it.mark.is_empty() and not it.words.is_empty()))
  (page.lines().filter(line => line.starts_with("@@")).map(line => "{line}"), segments)
}
