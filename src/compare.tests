import ./drafts
import ./plain_compare

// Returns the whole comparison in one string.
fn shown(first: Str, second: Str) -> Text {
  var text = "", at = 0
  for step in compare(first, second) {
    text += match step {
      :keep(size) => "{first[at..at + size]}"
      :delete(bytes) => "[{bytes.utf8_lossy()}]"
      :insert(bytes) => "({bytes.utf8_lossy()})"
      :cut(size) => "[~{first[at..at + size]}]"
      :paste(source) => "(~{first[source.start..source.end]})"
    }

    at += step.read_size()
  }

  text
}

test shown {
  "", ""                         => ""
  "", "new"                      => "(new)"
  "gone\n", ""                   => "[gone\n]"
  "the same", "the same"         => "the same"
  "a red hat", "a blue hat"      => "a [red](blue) hat"
  "a hat", "a red hat"           => "a (red )hat"
  "one cat", "one cats"          => "one [cat](cats)"
  "unhappy man", "happy man"     => "[unhappy](happy) man"
  "café noir", "cafè noir"       => "[café](cafè) noir"
  "a b c d e", "a x c y e"       => "a [b](x) c [d](y) e"
  "one two\nsix", "one\ntwo six" => "one[ ](\n)two[\n]( )six"
  "A.\n\nB.", "A. B."            => "A.[\n\n]( )B."
  "end", "end\n"                 => "end(\n)"
}

test "a stray word doesn't split a rewritten passage" {
  expect shown(
    "So everybody wandered homeward and nobody remembered anything later.",
    "So thunderstorms approached quickly and fishermen abandoned their nets later.",
  )
    == "So [everybody wandered homeward and nobody remembered anything]"
      + "(thunderstorms approached quickly and fishermen abandoned their nets) later."
}

test "changes are found in text that has no unique phrase" {
  filler = "so it goes on and ".repeat(40)
  expect shown("a {filler}b {filler}c", "x {filler}y z {filler}w")
    == "[a](x) {filler}[b](y z) {filler}[c](w)"
}

fn check_rules(first: [u8], second: [u8]) {
  list = compare(first, second)
  expect edits.apply(first, list) == second
  expect list == plain_compare.compare(first, second)
}

test "the rules hold for revised drafts" (seed: u32) {
  (first, second) = drafts.pair(seed)
  check_rules(first, second)
}

test "the rules hold for any bytes" (first: List<u8>, second: List<u8>) {
  check_rules(first, second)
}

test "the rules hold for all tiny drafts" {
  var texts: List<Text> = [""]
  for i in 0..40 { texts.extend(["{texts[i]}a", "{texts[i]} ", "{texts[i]}\n"]) }
  for first in texts {
    for second in texts { check_rules(first, second) }
  }
}
