fn rules_for(grain: Grain) -> Rules { Rules { grain, margin_words: 2, min_size: 1, seed: 12_345 } }

// Returns the two abridged chunks, with … for each marker.
fn skimmed(first: Str, second: Str, rules: Rules) -> (Text, Text) {
  chunks = skim(first, second, 0, rules)
  (shown(chunks.first), shown(chunks.second))
}

fn shown(chunk: [u8]) -> Text {
  chunk.split(' ')
    .map(word => if word.first() == marker_byte { "…" } else { word.utf8_lossy() })
    .join(" ")
}

const one = "One is the first of the paragraphs here, and it's a long one."
const two = "Two is the second of the paragraphs here, and it's long too."
const three = "Three is the third of the paragraphs here, and it's the last."

fn between_ends(units: [Text], spaces: Str = "\n\n") -> Text {
  "Start.{spaces}{units.join(spaces)}{spaces}End."
}

test "a stretch is cut down to its first and last words" {
  first = between_ends([one, "Notes", two, "Old.", three])
  second = between_ends([one, "Notes", two, "New words.", three])
  expect skimmed(first, second, rules_for(:paragraph))
    == (
      between_ends(["One is … long too.", "Old.", "Three is … the last."]),
      between_ends(["One is … long too.", "New words.", "Three is … the last."]),
    )

  chunks = skim(first, second, 0, rules_for(:paragraph))
  expect chunks.sketches.size == 3
  expect chunks.markers.map(marker => marker.extra.newlines) == [4, 0]
  expect chunks.first.size + chunks.markers.sum(marker => marker.extra.size) == first.size
}

test "sentences are left out within a paragraph, and not across two" {
  text = between_ends([one, "{two}\n\n{three}"], " ")
  expect skimmed(text, text, rules_for(:sentence)).0
    == "Start. One is … long too.\n\nThree is … the last. End."
}

test "what could be a phrase elsewhere is kept" {
  for middle in ["Further reading\n\nNotes on it", "A heading that may come again"] {
    text = between_ends([one, middle, two])
    expect skimmed(text, text, rules_for(:paragraph)).0
      == between_ends(["One is … long one.", middle, "Two is … long too."])
  }

  text = between_ends([one, two, three])
  repeated = Set.of([sketch(two, Span { start: 0, end: two.size }, 12_345)])
  expect skimmed(text, text, Rules { ..rules_for(:paragraph), repeated }).0
    == between_ends(["One is … long one.", two, "Three is … the last."])
}

test "a paragraph that moved ahead of a longer stretch is kept" {
  (first, second) =
    (between_ends([one, two, three, "Old."]), between_ends([three, one, two, "New."]))
  expect skimmed(first, second, rules_for(:paragraph)).0
    == between_ends(["One is … long too.", three, "Old."])
}

test "a marker's byte in the text is noticed" {
  text = between_ends([one, two])
  expect not skim(text, text, 0, rules_for(:paragraph)).has_false_marker()
  expect skim(text, text.bytes + [marker_byte], 0, rules_for(:paragraph)).has_false_marker()
}
