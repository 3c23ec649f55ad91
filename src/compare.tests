import ./comparing { check_rules, shown }
import ./drafts

test shown {
  "", ""                         => ""
  "", "new"                      => "(new)"
  "gone\n", ""                   => "[gone\n]"
  "the same", "the same"         => "the same"
  "a red hat", "a blue hat"      => "a [red](blue) hat"
  "a hat", "a red hat"           => "a (red )hat"
  "one cat", "one cats"          => "one [cat](cats)"
  "unhappy man", "happy man"     => "[unhappy](happy) man"
  "café noir", "cafè noir"       => "[café](cafè) noir"
  "a b c d e", "a x c y e"       => "a [b](x) c [d](y) e"
  "one two\nsix", "one\ntwo six" => "one[ ](\n)two[\n]( )six"
  "A.\n\nB.", "A. B."            => "A.[\n\n]( )B."
  "end", "end\n"                 => "end(\n)"
}

test "a stray word doesn't split a rewritten passage" {
  expect shown(
    "So everybody wandered homeward and nobody remembered anything later.",
    "So thunderstorms approached quickly and fishermen abandoned their nets later.",
  )
    == "So [everybody wandered homeward and nobody remembered anything]"
      + "(thunderstorms approached quickly and fishermen abandoned their nets) later."
}

test "changes are found in text that has no unique phrase" {
  filler = "so it goes on and ".repeat(40)
  expect shown("a {filler}b {filler}c", "x {filler}y z {filler}w")
    == "[a](x) {filler}[b](y z) {filler}[c](w)"
}

test "a paragraph moves only if its text is identical" {
  stays = "The long paragraph that stays."
  expect shown("The ox.\n\n{stays}", "{stays}\n\nThe ox.")
    == "[~The ox.][\n\n]{stays}(\n\n)(~The ox.)"
  expect shown("The ox.\n\n{stays}", "{stays}\n\nThe  ox.") == "[The ox.\n\n]{stays}(\n\nThe  ox.)"
  expect shown("The ox.\n\n{stays}", "{stays} The ox.") == "[The ox.\n\n]{stays}( The ox.)"
}

test "neighbors move together" {
  stays = "The long paragraph that stays."
  expect shown("A\n\nB\n\n{stays}\n", "{stays}\n\nA\n\nB\n")
    == "[~A\n\nB][\n\n]{stays}\n(\n)(~A\n\nB)(\n)"
}

test "a paragraph that's moved and copied counts as one move" {
  stays = "The long paragraph that stays."
  expect shown("A\n\n{stays}", "{stays}\n\nA\n\nA") == "[~A][\n\n]{stays}(\n\n)(~A)(\n\nA)"
}

test "a paragraph that passes an edited one doesn't hide the edit" {
  (start, end) = ("It was a bright cold day in", "and the clocks were all striking.")
  expect shown("Title\n\n{start} April {end}", "{start} May {end}\n\nTitle")
    == "[~Title][\n\n]{start} [April](May) {end}(\n\n)(~Title)"
}

test "a paragraph moves past four words in a row or a whole paragraph, and past nothing less" {
  expect shown("Ox\n\na b c d e", "a b\nc d x\n\nOx") == "[~Ox][\n\n]a b[ ](\n)c d [e](x\n\n)(~Ox)"
  expect shown("Ox\n\na b c e", "a b c x\n\nOx") == "(a b c x\n\n)Ox[\n\na b c e]"
  expect shown("Ox\n\na b c d e", "a b x c d e\n\nOx") == "(a b x c d e\n\n)Ox[\n\na b c d e]"
  expect shown("Ox\n\naa bb", "aa\nbb\n\nOx") == "[~Ox][\n\n]aa[ ](\n)bb(\n\n)(~Ox)"
  expect shown("Ox\n\naa bb", "aa bb cc\n\nOx") == "(aa bb cc\n\n)Ox[\n\naa bb]"
}

test "the words beside a paragraph that stays are matched, once stray ones are out of the way" {
  expect shown("a red hat, notwithstanding\n\nOx\n\nb", "a big red cap\n\nOx\n\nnotwithstanding c")
    == "a (big )red [hat, notwithstanding](cap)\n\nOx\n\n[b](notwithstanding c)"
  expect shown("x notwithstanding\n\nOx\n\nb of d", "y\n\nOx\n\nc of notwithstanding e")
    == "[x notwithstanding](y)\n\nOx\n\n[b](c) of [d](notwithstanding e)"
}

test "a heading that stayed isn't taken for a copy that went from elsewhere" {
  stays = "The long paragraph that stays."
  expect shown("Ox\n\n{stays}\n\nx notwithstanding\n\nOx", "{stays}\n\nOx\n\nnotwithstanding y")
    == "[Ox\n\n]{stays}\n\n[x notwithstanding\n\n]Ox(\n\nnotwithstanding y)"
}

test "a heading doesn't move past a copy of itself, if both are still in their places" {
  expect shown("a notwithstanding\n\nOx\n\nb\n\nOx\n\nc", "x\n\nOx\n\ny notwithstanding\n\nOx\n\nz")
    == "[a notwithstanding](x)\n\nOx\n\n[b](y notwithstanding)\n\nOx\n\n[c](z)"
}

test "a copy that was edited where it is only moves if no other can" {
  (stays, notice) = ("The long paragraph that stays.", "Pay in ten days.")
  expect shown(
    "{notice}\n\nA\n\n{notice}\n\n{stays}",
    "Pay in six days.\n\nA\n\n{stays}\n\n{notice}",
  ) == "Pay in [ten](six) days.\n\nA\n\n[~{notice}][\n\n]{stays}(\n\n)(~{notice})"
  expect shown("{notice}\n\n{stays}", "Pay in six days.\n\n{stays}\n\n{notice}\n\n{notice}")
    == "[~{notice}](Pay in six days.)\n\n{stays}(\n\n)(~{notice})(\n\n{notice})"
}

test "a copy that loses its words to a paragraph that stays is then paired too" {
  expect shown("f\n\nf\n\nc\n\nc", "c c c\n\nc\n\nf")
    == "(c c c\n\n)(~c)(\n\n)f[\n\nf\n\n][~c][\n\nc]"
}

test "a paragraph that passes many copies of another is the one that moved" {
  filler = "Nothing to see.\n\n".repeat(20)
  lone = "The only paragraph that's different."
  expect shown("{lone}\n\n{filler}End", "{filler}{lone}\n\nEnd")
    == "[~{lone}][\n\n]{filler.trim_end()}(\n\n)(~{lone})\n\nEnd"
}

test "in text that repeats, a word and a paragraph aren't equally far to skip" {
  cycle = "One two three four five six seven.\n\nThe second paragraph is this.\n\n"
    + "The third paragraph is this.\n\nThe fourth paragraph is this.\n\n"
    + "The fifth paragraph is this.\n\nThe sixth paragraph is this.\n\n"
  added = "One two three four five six seven.\n\n"
  (head, tail) = (cycle[..cycle.find_bytes("The fourth") else 0], cycle.repeat(3))
  rest = cycle[head.size..]
  expect shown("A\n\n{cycle}{tail}B", "X\n\n{head}{added}{rest}{tail}Y")
    == "[A](X)\n\n{head}({added}){rest}{tail}[B](Y)"
}

test "wrapping changes no word, even if a line of one draft is elsewhere in the other" {
  expect shown(
    "We grant you and your heirs\nthe right to copy this work\nand we grant all others the right\nto copy this work too.",
    "We grant you and your heirs the right\nto copy this work and we grant all others\nthe right to copy this work\ntoo.",
  )
    == "We grant you and your heirs[\n]( )the right[ ](\n)to copy this work[\n]( )"
      + "and we grant all others[ ](\n)the right[\n]( )to copy this work[ ](\n)too."
}

test "wrapping moves no paragraph, even one that's shorter than such a line" {
  (line, wrapped) = ("the right to copy this work", "the right\nto copy this work")
  expect shown("1.\n{line}\n\nAlso\n\n2.\n{wrapped}", "1.\n{wrapped}\n\nAlso\n\n2.\n{line}")
    == "1.\nthe right[ ](\n)to copy this work\n\nAlso\n\n2.\nthe right[\n]( )to copy this work"
}

test "only the changed words of a line are shown, even if the other draft has it elsewhere" {
  (line, stays) = ("Ann may copy this work in May.", "This long paragraph stays just where it was.")
  expect shown(
    "1. {line}\n\n{stays}\n\n2.",
    "1. Bob may copy this work in June.\n\n{stays}\n\n2. {line}",
  ) == "1. [Ann](Bob) may copy this work in [May.](June.)\n\n{stays}\n\n2.( {line})"
  expect shown(
    "1. {line}\n\n{stays}\n\n2.",
    "1. Ann\nmay copy this work in June.\n\n{stays}\n\n2. {line}",
  ) == "1. Ann[ ](\n)may copy this work in [May.](June.)\n\n{stays}\n\n2.( {line})"
}

test "the rules hold for revised drafts" (seed: u32) {
  (first, second) = drafts.pair(seed)
  check_rules(first, second)
}

// Returns the words that are deleted, inserted or moved.
fn changed_words(first: Str, second: Str) -> List<Text> {
  compare(first, second).flat_map(step => {
    text = match step {
      :delete(bytes) | :insert(bytes) => bytes.utf8_lossy()
      :paste(source) => source.of(first).utf8_lossy()
      :keep(_) | :cut(_) => ""
    }

    text.words().map(word => "{word}")
  })
}

test "paragraphs that were only spaced anew have no changed words" (seed: u32) {
  (first, second) = drafts.respaced_pair(seed)
  expect changed_words(first, second).is_empty()
  check_rules(first, second)

  (opening, closing) = ("This paragraph comes before them.", "And this one comes after them.")
  (before, after) =
    ("Ann\n\n{opening}\n\n{first}{closing}\n\nMay", "Bob\n\n{opening}\n\n{second}{closing}\n\nJune")
  expect changed_words(before, after) == ["Ann", "Bob", "May", "June"]
  check_rules(before, after)
}

test "in clauses that repeat, just the words that were replaced are changed" (seed: u32) {
  (first, second, replaced) = drafts.reworded_pair(seed)
  expect changed_words(first, second).sorted() == replaced.sorted()
  check_rules(first, second)
}

// Counts the words that are deleted, inserted and moved.
fn totals(first: Str, second: Str) -> (Int, Int, Int) {
  var deleted = 0, inserted = 0, moved = 0
  for step in compare(first, second) {
    match step {
      :delete(text) => deleted += text.words().count()
      :insert(text) => inserted += text.words().count()
      :paste(source) => moved += source.of(first).words().count()
      :keep(_) | :cut(_) => {}
    }
  }

  (deleted, inserted, moved)
}

test "in copies of a contract, just the clauses that went or came are marked" (seed: u32) {
  (first, second, (deleted, inserted)) = drafts.repeated_pair(seed, scale: each(1, 3, 10))
  expect totals(first, second) == (deleted, inserted, 0)
  expect totals(second, first) == (inserted, deleted, 0)
}

test "the rules hold for copies of a contract" (seed: u32) {
  (first, second, _) = drafts.repeated_pair(seed)
  check_rules(first, second)
  check_rules(second, first)
}

test "headings stay, whatever stray words the rewritten text around them shares" (seed: u32) {
  (first, second) = drafts.rewritten_pair(seed)
  expect totals(first, second).2 == 0
  check_rules(first, second)
}

test "the rules hold for short paragraphs that are much alike" (seed: u32) {
  (first, second) = drafts.jumbled_pair(seed)
  check_rules(first, second)
}

// Returns the text of each edit that deletes, inserts or moves something.
fn changed_texts(first: [u8], second: [u8]) -> List<List<u8>> {
  compare(first, second).filter_map(step => match step {
    :delete(text) => some(concat(["-", text]))
    :insert(text) => some(concat(["+", text]))
    :paste(source) => some(concat(["~", source.of(first)]))
    :keep(_) | :cut(_) => none
  })
}

test "a byte-order mark never changes which words changed or which paragraphs moved" (seed: u32) {
  (first, second) = drafts.pair(seed)
  for (ours, theirs) in drafts.pairs_with_boms(first, second) {
    expect changed_texts(ours, theirs).filter(text => text[1..] != "\u{feff}".bytes)
      == changed_texts(first, second)
    check_rules(ours, theirs)
  }
}

test "the rules hold wherever a tiny draft has U+FEFF, or the start of one" {
  pieces: List<List<u8>> = [[0xef, 0xbb, 0xbf], [0xef, 0xbb], ['a'], ['\n', '\n']]
  var texts: List<List<u8>> = [[]]
  for i in 0..21 {
    for piece in pieces { texts.push(texts[i] + piece) }
  }

  for first in texts {
    for second in texts { check_rules(first, second) }
  }
}

test "the rules hold for any bytes" (first: List<u8>, second: List<u8>) {
  check_rules(first, second)
}

test "a vertical tab is spacing" { check_rules("\u{b}", "\t\u{b}\t") }

test "the rules hold for all tiny drafts" {
  var texts: List<Text> = [""]
  for i in 0..40 { texts.extend(["{texts[i]}a", "{texts[i]} ", "{texts[i]}\n"]) }
  for first in texts {
    for second in texts { check_rules(first, second) }
  }
}
