import ./comparing { marked }
import ./compare
import ./drafts
import ./plain_prose { words_of }
import ./plain_reuse
import ./reading {
  arrival, count_marked, departure, frame_of, inner_words_without, marks_of, segments_of, take_out,
  up_to_totals, with_arrivals_inserted, words_without,
}

expect marked("a", "a") == "The drafts are identical.\n"

test "changes share a passage if their contexts meet" {
  expect marked("a b c d e f g h i\nj k l m n o p q", "a b c D e f g h I\nj k l m\nn O p q") == """
    @@ line 1 → 1 @@
    … b c [-d-]\{+D+} e f g h [-i-]\{+I+}
    j k …

    @@ line 2 → 3 @@
    … m
    n [-o-]\{+O+} p q

    3 words deleted, 3 words inserted, 0 paragraphs moved.
    Only the spacing changed in 1 place. To see where, add --spaces.

    """
}

test "each end of a move names the other" {
  (moved, stays) = ("One two three four five.", "This longer paragraph stays where it was.")
  expect marked("{moved}\n\n{stays}\n\nEnd\n", "{stays}\n\n{moved}\n\nEnd\n") == """
    @@ line 1 → 1 @@
    [~moved to line 3: One two … four five.~]

    This longer …

    @@ line 3 → 1 @@
    … it was.

    \{~moved from line 1: One two … four five.~}

    End

    0 words deleted, 0 words inserted, 1 paragraph moved.

    """
}

test "spacing is shown if it's asked for, or if it joins or splits paragraphs" {
  expect not marked("a b\n", "a\nb\r\n").contains("@@")
  expect marked("a b\n", "a\nb\r\n", Style { context_words: 2, shows_spaces: true })
    .contains("a[-␣-]\{+↵+}\nb\{+␍+}\n")
  expect marked("a\n\nb", "a b").contains("a[-↵↵-]\{+␣+}b\n")
  expect marked("a\nb", "a\n\nb").contains("a\n\{+↵+}\nb\n")
}

test "a join or a split is shown even if a paragraph moved from there or to there" {
  (apart, joined) =
    ("One two.\n\nMoved\n\nThree four five six.", "One two. Three four five six.\n\nMoved")
  expect marked(apart, joined).contains("two.[-↵↵-][~moved to line 3: Moved~][-↵↵-]\{+␣+}Three")
  expect marked(joined, apart)
    .contains("two.[-␣-]\{+↵↵+}\n\n\{~moved from line 3: Moved~}\{+↵↵+}\n\nThree")
}

test "blank lines at a draft's start or end don't split a paragraph" {
  expect marked("a b\n", each("\n\na b\n", "a b\n\n")).starts_with("0 words deleted")
}

expect marked("a b c", "a x c", Style { context_words: 0 }).contains("\n… [-b-]\{+x+} …\n")

expect marked("a", "", Style { context_words: 0, has_color: true })
  .contains("\u{1b}[31m[-a-]\u{1b}[0m")

test "with enough context, the copy has every word of both drafts" (seed: u32, spaces: Bool) {
  (first, second) = drafts.pair(seed)
  page = marked(first, second, Style { context_words: 1_000_000, shows_spaces: spaces })
  if page.starts_with("@@") {
    expect words_without('\{', page) == words_of(first)
    expect words_without('[', page) == words_of(second)
  } else {
    expect words_of(first) == words_of(second)
  }
}

fn paragraphs_of(text: [u8]) -> List<List<List<u8>>> {
  plain_prose.paragraphs(text, plain_prose.whole(text)).map(span => words_of(span.of(text)))
}

// Returns every way to divide some words into paragraphs.
fn layouts(words: [Str]) -> List<Text> {
  if words.size == 1 { return [words[0]] }
  layouts(words[1..]).flat_map(rest => ["{words[0]} {rest}", "{words[0]}\n\n{rest}"])
}

test "the copy has a mark if the paragraphs changed, and no passage if they didn't" {
  var seconds = List<Text>()
  for order in ["a b c d", "a c b d", "b a c d", "a c d b", "d a b c", "c d a b", "d c b a"] {
    for text in layouts(order.words().list()) { seconds.extend([text, "\n\n{text}", "{text}\n\n"]) }
  }

  for first in layouts(["a", "b", "c", "d"]) {
    for second in seconds {
      (page, before, after) = (marked(first, second), paragraphs_of(first), paragraphs_of(second))
      if before.sorted() != after.sorted() { expect page.contains("[-") or page.contains("\{+") }
      if before == after { expect not page.contains("@@") }
    }
  }
}

fn check_boms_are_hidden(first: [u8], second: [u8], style: Style) {
  page = marked(first, second, style)
  for (ours, theirs) in drafts.pairs_with_boms(first, second) {
    if ours.size - first.size == theirs.size - second.size {
      expect marked(ours, theirs, style) == page
    } else if style.shows_spaces {
      shown = if ours.size > first.size { "[-<U+FEFF>-]" } else { "\{+<U+FEFF>+}" }
      with_bom = marked(ours, theirs, style)
      expect with_bom.starts_with("@@ line 1 → 1 @@\n{shown}") and with_bom.count("FEFF") == 1
      expect not with_bom.contains("\u{feff}")
      expect first == second or with_bom.lines().last() == page.lines().last()
    } else if first != second {
      expect up_to_totals(marked(ours, theirs, style)) == up_to_totals(page)
    }
  }
}

test "a byte-order mark is only shown by --spaces, and only if it came or went" (
  seed: u32,
  shows_spaces: Bool,
) {
  (first, second) = drafts.pair(seed)
  check_boms_are_hidden(first, second, Style { context_words: seed % 4, shows_spaces })
}

test "that's so however the drafts start" {
  starts = ["", "\n\n", "a", " a", "\n\na", "b", "a b", "a\n\nb", "b\n\na"]
  style = Style { context_words: each(0, 2), shows_spaces: each(false, true) }
  for first in starts {
    for second in starts { check_boms_are_hidden(first, second, style) }
  }
}

test "a second U+FEFF at a draft's start is part of a word" {
  expect marked("\u{feff}a b", "\u{feff}\u{feff}a b").contains("\n[-a-]\{+<U+FEFF>a+} b\n")
  expect marked("\u{feff}\u{feff}a b", "a b").contains("\n[-<U+FEFF>a-]\{+a+} b\n")
  expect marked("\u{feff}\u{feff}a b", "\u{feff}\u{feff}a c").contains("\n\u{feff}a [-b-]")
  expect marked("", "\u{feff}\u{feff}").contains("0 words deleted, 1 word inserted")
}

fn shortened(words: [List<u8>], head: Size, gap: Str, tail: Size) -> List<List<u8>> {
  if words.size <= head + tail { return copy words }
  words.first_items(head) + words_of(gap) + words.last_items(tail)
}

// The test above checks the whole copy. One in passages has to be the same, with a … in place of
// each stretch that's beyond the context. Returns how many passages there are.
fn check_passages(first: [u8], second: [u8], style: Style) -> Size {
  context = style.context_words
  var expected = segments_of(marked(first, second, Style { ..style, context_words: 1_000_000 }))
  var passages = Int(expected.size > 1)
  last = expected.size - 1
  for i in 0..=last {
    edit segment = expected[i]
    if i == 0 {
      segment.words = shortened(segment.words, 0, "…", context)
    } else if i == last {
      segment.words = shortened(segment.words, context, "…", 0)
    } else if segment.mark.is_empty() {
      passages += Int(segment.words.size > 2 * context)
      segment.words = shortened(segment.words, context, "… …", context)
    } else if segment.mark.contains("moved") {
      segment.words = shortened(segment.words, context, "…", context)
    }
  }

  page = marked(first, second, style)
  expect segments_of(page) == expected
  expect page.count("@@ line") == passages
  passages
}

test "a copy in passages loses no change, and none of its context" (seed: u32, spaces: Bool) {
  (first, second) = drafts.pair(seed, scale: 2)
  for context_words in [0, 1, 3, 8] {
    _ = check_passages(first, second, Style { context_words, shows_spaces: spaces })
  }
}

test "passages lose nothing where one core's batch of changes ends" {
  // Changes are 15 to 18 words apart, so half of the gaps are too long for the usual context.
  first = List
    .filled_by(801, i => "old{i} " + List.filled_by(15 + i % 4, k => "w{i}x{k} ").join(""))
    .join("")
  expect check_passages(first, first.replace("old", "new"), Style { context_words: 8 }) == 401
}

fn line_at(text: [u8], at: Int) -> Int { 1 + text[..at].count(byte => byte == '\n') }

test "each line that the copy names is where its change or its move starts" (seed: u32) {
  (first, second) = drafts.pair(seed, scale: 2)
  var headings = List<Text>(), sources = List<Text>(), targets = List<(Int, Text)>()
  var first_at = 0, second_at = 0, is_in_change = false
  for step in compare.compare(first, second) {
    (first_line, second_line) = (line_at(first, first_at), line_at(second, second_at))
    if not is_in_change and step is not :keep(_) {
      headings.push("@@ line {first_line} → {second_line} @@")
    }

    if step is :paste(source) {
      sources.push("\{~moved from line {line_at(first, source.start)}:")
      targets.push((source.start, "[~moved to line {second_line}:"))
    }

    is_in_change = step is not :keep(_)
    first_at += step.read_size()
    second_at += step.written_size()
  }

  page = marked(first, second, Style { context_words: 0 })
  marks = segments_of(page).map(segment => segment.mark)
  expect page.lines().all(line => not line.starts_with("@@") or headings.has("{line}"))
  expect marks.filter(mark => mark.contains("from")) == sources
  expect marks.filter(mark => mark.contains("to")) == targets.sorted().map(target => target.1)
}

const reusing = Style { context_words: 2, shows_reuse: true }
const long_sentence = "This sentence is longer than the one that goes past it, so it stays."
const clause = "One two three four five six seven eight."

// The clause goes past some text that stays, and comes back as `revised`.
fn reused_as(revised: Str, style: Style = reusing) -> Text {
  marked("{clause}\n\n{long_sentence}", "{long_sentence}\n\n{revised}", style)
}

test "with no context, only a pair's changes are left of its text" {
  page = reused_as("One two three four five 6 seven 8.", Style { ..reusing, context_words: 0 })
  expect page.contains("[~reused at line 3: …~]")
  expect page.contains("\{~reused from line 1: …[-six-]\{+6+}…[-eight.-]\{+8.+}~}")
}

test "a pair's marks have the color of a move, even after a change inside" {
  (red, green, cyan, plain) = ("\u{1b}[31m", "\u{1b}[32m", "\u{1b}[36m", "\u{1b}[0m")
  page = reused_as(clause.replace("two", "2"), Style { ..reusing, has_color: true })
  expect page.contains("{cyan}[~reused at line 3: One two … seven eight.~]{plain}\n")
  expect page.contains(
    "{cyan}\{~reused from line 1: One {red}[-two-]{plain}{green}\{+2+}{plain}"
      + "{cyan} three four … seven eight.~}{plain}\n"
  )
}

test "spacing inside a pair is counted with the rest, or else shown" {
  first = "{clause}\n\n{long_sentence}"
  second =
    "{long_sentence.replace(", ", ",\n")}\n\n{clause.replace("r f", "r\nf").replace("x s", "x  s")}"
  expect marked(first, second, reusing)
    .ends_with("Only the spacing changed in 3 places. To see where, add --spaces.\n")
  expect marked(first, second, Style { ..reusing, shows_spaces: true }).ends_with(
    "four[-␣-]\{+↵+}\nfive six \{+␣+}seven eight.~}\n\n"
      + "0 words deleted, 0 words inserted, 0 paragraphs moved, 1 piece reused.\n"
  )
}

test "a join or a split is shown even if a piece was reused from there or to there" {
  (apart, joined) = ("A.\n\n{clause}\n\n{long_sentence}", "A. {long_sentence} {clause}")
  expect marked(apart, joined, reusing)
    .contains("A.[-↵↵-][~reused at line 1: One two … seven eight.~][-↵↵-]\{+␣+}This")
  expect marked(joined, apart, reusing)
    .contains("A.[-␣-]\{+↵↵+}\n\n\{~reused from line 1: One two … seven eight.~}\{+↵↵+}\n\nThis")
}

test "a pair shows unsafe characters by their codes, and faint ones only in its changes" {
  (before, after) = ("\u{feff}a b c d e f \u{1b} g\u{ad}", "a b c d e f \u{1b} g\u{ad}")
  page = marked("A\n\n{before}\n\n{long_sentence}", "A\n\n{long_sentence}\n\n{after}", reusing)
  expect page.contains("[~reused at line 5: \u{feff}a b … <U+001B> g\u{ad}~]")
  expect page.contains("line 3: [-<U+FEFF>a-]\{+a+} b c … <U+001B> g\u{ad}~}")
}

test "reuse hides no change, and a pair's marks give each other's lines" (seed: u32, spaces: Bool) {
  (first, second) = drafts.reused_pair(seed)
  page = marked(first, second, Style { ..reusing, context_words: 1_000_000, shows_spaces: spaces })
  places = plain_reuse.pairs(first, compare.compare(first, second), second).map(pair => pair.0)

  (departures, arrivals) = (marks_of(departure, page), marks_of(arrival, page))
  expect departures.size == places.size and arrivals.size == places.size
  for i, place in places {
    expect arrivals[i].line == line_at(first, place.first.start)
    expect inner_words_without('\{', arrivals[i].text) == words_of(place.first.of(first))
    expect inner_words_without('[', arrivals[i].text) == words_of(place.second.of(second))
  }

  for i, place in places.sorted_by(place => place.first.start) {
    expect departures[i].line == line_at(second, place.second.start)
    expect words_of(departures[i].text) == words_of(place.first.of(first))
  }

  // Nor is any word lost around the pairs.
  if page.starts_with("@@") {
    flat = with_arrivals_inserted(page)
    expect words_without('\{', flat) == words_of(first)
    expect words_without('[', flat) == words_of(second)
  }
}

test "the summary counts the pairs, and the words that are still marked" (seed: u32, spaces: Bool) {
  (first, second) = drafts.reused_pair(seed)
  if first == second { return }
  style = Style { context_words: seed % 4, shows_spaces: spaces }
  (arrivals, page) =
    take_out(arrival, marked(first, second, Style { ..style, shows_reuse: true }), text => text)
  (_, some(moved)) = up_to_totals(marked(first, second, style)).cut_text(" inserted, ")
    else panic("the copy has a summary")
  expect up_to_totals(page).lines().last()
    == "{count_marked("[-", page)} deleted, {count_marked("\{+", page)} inserted, "
      + "{moved.trim_suffix(".\n")}, {arrivals.size.with_noun("piece", "pieces")} reused."
}

test "reuse changes no heading, context or move" (seed: u32, spaces: Bool) {
  (first, second) = drafts.reused_pair(seed)
  style = Style { context_words: seed % 4, shows_spaces: spaces }
  expect frame_of(marked(first, second, Style { ..style, shows_reuse: true }))
    == frame_of(marked(first, second, style))
}

test "a pair's marks are shortened like moved text, apart from its changes" (
  seed: u32,
  spaces: Bool,
) {
  (first, second) = drafts.reused_pair(seed)
  (context, style) = (Int(seed % 4), Style { ..reusing, shows_spaces: spaces })
  whole = marked(first, second, Style { ..style, context_words: 1_000_000 })
  page = marked(first, second, Style { ..style, context_words: context })
  for kind in [departure, arrival] {
    var expected = marks_of(kind, whole).flat_map(mark => segments_of("{mark.text}\n\n"))
    for edit segment in expected {
      if segment.mark.is_empty() {
        segment.words = shortened(segment.words, context, "…", context)
      }
    }

    expect marks_of(kind, page).flat_map(mark => segments_of("{mark.text}\n\n")) == expected
  }
}

test "a byte-order mark changes no pair" (seed: u32, spaces: Bool) {
  (first, second) = drafts.reused_pair(seed)
  check_boms_are_hidden(first, second, Style { ..reusing, shows_spaces: spaces })
}

const any_case = Style { context_words: 2, ignores_case: true }

test "only the case of A to Z is ignored" {
  for one in 0..256 {
    for other in 0..256 {
      page = marked(['x', u8(one)], ['x', u8(other)], any_case)
      is_recased = (one - other).abs() == 32 and 'A' <= min(one, other) <= 'Z'
      expect (page == "The drafts are identical.\n") == (one == other)
      expect (page == "The drafts differ only in case.\n") == is_recased
    }
  }
}

test "a change of case hides no change of spacing, and isn't counted as one" {
  expect marked("a b c", "A B\nC", any_case).contains("Only the spacing changed in 1 place.")
  expect marked("a", "\u{feff}A", any_case).contains("Only the spacing changed in 1 place.")
  expect marked("a b\n\nc", "A B C", any_case).contains("\nA B[-↵↵-]\{+␣+}C\n")
  expect marked("a b", "A  B", Style { ..any_case, shows_spaces: true }).contains("\nA \{+␣+}B\n")
}

test "a pair ignores case too, and each of its words has its own draft's letters" {
  style = Style { ..reusing, ignores_case: true }
  page = reused_as("Uno TWO THREE FOUR FIVE SIX SEVEN EIGHT.", style)
  expect page.contains("[~reused at line 3: One two … seven eight.~]")
  expect page.contains("\{~reused from line 1: [-One-]\{+Uno+} TWO THREE … SEVEN EIGHT.~}")
  expect reused_as(clause.upper_ascii(), style)
    .ends_with("0 words deleted, 0 words inserted, 0 paragraphs moved, 1 piece reused.\n")
}

fn in_lower_case(words: [List<u8>]) -> List<List<u8>> { words.map(word => plain_prose.lower(word)) }

test "ignoring case hides nothing else, and the copy has each draft's own letters" (
  seed: u32,
  shows_spaces: Bool,
  shows_reuse: Bool,
) {
  (ours, revised) = drafts.reused_pair(seed)
  theirs = each(revised, ours, ours.replace("  ", " "))
  (first, second) = (drafts.recased(ours, seed), drafts.recased(theirs, Int(seed) + 1))
  page =
    marked(first, second, Style { ..any_case, context_words: 1_000_000, shows_spaces, shows_reuse })
  if not page.starts_with("@@") {
    expect in_lower_case(words_of(first)) == in_lower_case(words_of(second))
    return
  }

  flat = with_arrivals_inserted(page)
  expect words_without('[', flat) == words_of(second)
  expect in_lower_case(words_without('\{', flat)) == in_lower_case(words_of(first))

  var rest = words_of(first)[..]
  for segment in segments_of(flat) {
    if segment.mark.starts_with("\{") or segment.words.any(word => word[0] == 0xe2) { continue }
    if segment.mark.starts_with("[") { expect rest.starts_with(segment.words) }
    rest = rest[segment.words.size..]
  }
}

test "the copy is that of the drafts in lower case, if they have no paragraph in common" (
  seed: u32,
  shows_reuse: Bool,
) {
  // Without blank lines, each draft is one paragraph.
  (ours, theirs) = drafts.reused_pair(seed)
  (first, second) = (ours.words().list().join(" "), theirs.words().list().join(" ") + ['.'])
  style = Style { context_words: seed % 4, shows_reuse }
  page = marked(drafts.recased(first, seed), drafts.recased(second, Int(seed) + 1), Style {
    ..style,
    ignores_case: true,
  })

  expect page.lower_ascii()
    == marked(first.lower_ascii(), second.lower_ascii(), style).lower_ascii()
}
