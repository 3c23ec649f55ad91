import ./drafts
import ./move_rules
import ./plain_compare
import ./plain_prose { lower }

fn list_of(first: [u8], second: [u8], batch_size: Size = compare.usual_batch_size) -> List<Edit> {
  require batch_size > 0

  (ours, theirs) = (lower(first), lower(second))
  find_edits(
    Drafts { first, second },
    Drafts { first: ours, second: theirs },
    batch_size: batch_size,
  )
}

// Returns the whole comparison in one string, with what's kept as the second draft has it.
fn shown(first: Str, second: Str) -> Text {
  var text = "", first_at = 0, second_at = 0
  for step in list_of(first, second) {
    passed = first[first_at..first_at + step.read_size()]
    written = second[second_at..second_at + step.written_size()]
    text += match step {
      :keep(_) => "{written}"
      :delete(_) => "[{passed}]"
      :insert(_) => "({written})"
      :cut(_) => "[~{passed}]"
      :paste(_) => "(~{written})"
    }

    (first_at, second_at) = (first_at + passed.size, second_at + written.size)
  }

  text
}

test shown {
  "", ""                               => ""
  "a Red hat", "A blue HAT"            => "A [Red](blue) HAT"
  "one two", "ONE\nTWO"                => "ONE[ ](\n)TWO"
  "Yes\n\nYES\n\nb", "YES\n\nYes\n\nc" => "YES\n\nYes\n\n[b](c)"
}

test "a paragraph moves only if its case is the same too" {
  (stays, loud) = ("The long paragraph that stays.", "THE LONG PARAGRAPH THAT STAYS.")
  expect shown("The ox.\n\n{stays}", "{loud}\n\nThe ox.")
    == "[~The ox.][\n\n]{loud}(\n\n)(~The ox.)"
  expect shown("The ox.\n\n{stays}", "{loud}\n\nThe Ox.") == "[The ox.\n\n]{loud}(\n\nThe Ox.)"
  expect shown("ox\n\nOX\n\n{stays}", "{stays}\n\nOX\n\nox")
    == "[~ox][\n\n][~OX][\n\n]{stays}(\n\n)(~OX)(\n\n)(~ox)"
}

test "a paragraph that each draft has once isn't lost to a copy in another case" {
  expect shown("Notice\n\nNOTICE", "NOTICE") == "[Notice\n\n]NOTICE"
  expect shown("notice", "NOTICE\n\nnotice") == "(NOTICE\n\n)notice"

  stays = "The long paragraph that stays."
  expect shown("ox\n\n{stays}\n\nOx\n\nEnd", "Ox\n\n{stays}\n\nEnd")
    == "[ox](~Ox)\n\n{stays}\n\n[~Ox][\n\n]End"

  // Rule 4 says nothing of one that they have twice.
  expect shown("ox\n\n{stays}\n\nOx\n\nOx\n\nEnd", "Ox\n\n{stays}\n\nOx\n\nEnd")
    == "Ox\n\n{stays}\n\nOx\n\n[Ox\n\n]End"
}

test "a paragraph keeps its words, even if there's a copy in another case elsewhere" {
  stays = "The long paragraph that stays."
  expect shown("a b\n\n{stays}\n\nA\nB", "a\nb\n\n{stays}\n\nA B")
    == "a[ ](\n)b\n\n{stays}\n\nA[\n]( )B"
  expect shown("The old ox.\n\n{stays}", "A old cow.\n\n{stays}\n\nTHE OLD OX.")
    == "[The](A) old [ox.](cow.)\n\n{stays}(\n\nTHE OLD OX.)"
}

fn check_rules(first: [u8], second: [u8]) {
  list = list_of(first, second)
  expect edits.apply(lower(first), list) == lower(second)
  expect list == plain_compare.compare_ignoring_case(first, second)
  expect list == list_of(first, second, batch_size: 1)
  move_rules.check(first, list, second)

  var at = 0
  for step in list {
    if step is :paste(source) { expect second[at..].starts_with(source.of(first)) }
    at += step.written_size()
  }

  // Rules 4 and 10.
  expect not plain_compare.copies_of_changed(first, list, second).has((1, 1))
  bom_edits = Int(plain_prose.body(first).start != plain_prose.body(second).start)
  expect not plain_compare.replaces_a_word_by_itself(list[bom_edits..])
}

test "the rules hold for revised drafts" (seed: u32) {
  (first, second) = drafts.recased_pair(seed)
  check_rules(first, second)
}

test "the rules hold for headings among stray words, and for paragraphs that are much alike" (
  seed: u32,
) {
  for (first, second) in [drafts.rewritten_pair(seed), drafts.jumbled_pair(seed)] {
    check_rules(drafts.recased(first, seed), drafts.recased(second, Int(seed) + 1))
  }
}

test "the rules hold with byte-order marks" (seed: u32) {
  (first, second) = drafts.recased_pair(seed)
  for (ours, theirs) in drafts.pairs_with_boms(first, second) { check_rules(ours, theirs) }
}

test "the rules hold for all tiny drafts" {
  var texts: List<Text> = [""]
  for i in 0..21 {
    for piece in ["a\n\n", "A\n\n", "b\n\n", "A "] { texts.push(texts[i] + piece) }
  }

  for first in texts {
    for second in texts { check_rules(first, second) }
  }
}

test "drafts that were only spaced anew and changed in case have no changed words" (seed: u32) {
  (first, second) = drafts.respaced_pair(seed)
  (ours, theirs) = (drafts.recased(first, seed), drafts.recased(second, Int(seed) + 1))
  for step in list_of(ours, theirs) {
    expect step is :keep(_)
      or (step is :delete(text) | :insert(text) and text.all(plain_prose.is_blank))
  }
}

test "the rules hold for any bytes" (first: List<u8>, second: List<u8>) {
  check_rules(first, second)
}

test "drafts with no capitals get the usual list" (seed: u32) {
  (first, second) = drafts.pair(seed)
  (ours, theirs) = (lower(first), lower(second))
  expect list_of(ours, theirs) == compare.compare(ours, theirs)
}

test "case makes no difference, unless a paragraph would have moved" (seed: u32) {
  (first, second, _) = drafts.reworded_pair(seed)
  expect list_of(drafts.recased(first, seed), drafts.recased(second, Int(seed) + 1))
    == compare.compare(first, second)
}
