import ./comparing { check_rules, list_of, shown }
import ./drafts
import ./plain_prose { lower }

fn shown_in_any_case(first: Str, second: Str) -> Text { shown(first, second, ignores_case: true) }

test shown_in_any_case {
  "", ""                               => ""
  "a Red hat", "A blue HAT"            => "A [Red](blue) HAT"
  "one two", "ONE\nTWO"                => "ONE[ ](\n)TWO"
  "Yes\n\nYES\n\nb", "YES\n\nYes\n\nc" => "YES\n\nYes\n\n[b](c)"
}

test "a paragraph moves only if its case is the same too" {
  (stays, loud) = ("The long paragraph that stays.", "THE LONG PARAGRAPH THAT STAYS.")
  expect shown_in_any_case("The ox.\n\n{stays}", "{loud}\n\nThe ox.")
    == "[~The ox.][\n\n]{loud}(\n\n)(~The ox.)"
  expect shown_in_any_case("The ox.\n\n{stays}", "{loud}\n\nThe Ox.")
    == "[The ox.\n\n]{loud}(\n\nThe Ox.)"
  expect shown_in_any_case("ox\n\nOX\n\n{stays}", "{stays}\n\nOX\n\nox")
    == "[~ox][\n\n][~OX][\n\n]{stays}(\n\n)(~OX)(\n\n)(~ox)"
}

test "a paragraph that each draft has once isn't lost to a copy in another case" {
  expect shown_in_any_case("Notice\n\nNOTICE", "NOTICE") == "[Notice\n\n]NOTICE"
  expect shown_in_any_case("notice", "NOTICE\n\nnotice") == "(NOTICE\n\n)notice"

  stays = "The long paragraph that stays."
  expect shown_in_any_case("ox\n\n{stays}\n\nOx\n\nEnd", "Ox\n\n{stays}\n\nEnd")
    == "[ox](~Ox)\n\n{stays}\n\n[~Ox][\n\n]End"

  // Rule 4 says nothing of one that they have twice.
  expect shown_in_any_case("ox\n\n{stays}\n\nOx\n\nOx\n\nEnd", "Ox\n\n{stays}\n\nOx\n\nEnd")
    == "Ox\n\n{stays}\n\nOx\n\n[Ox\n\n]End"
}

test "a paragraph keeps its words, even if there's a copy in another case elsewhere" {
  stays = "The long paragraph that stays."
  expect shown_in_any_case("a b\n\n{stays}\n\nA\nB", "a\nb\n\n{stays}\n\nA B")
    == "a[ ](\n)b\n\n{stays}\n\nA[\n]( )B"
  expect shown_in_any_case("The old ox.\n\n{stays}", "A old cow.\n\n{stays}\n\nTHE OLD OX.")
    == "[The](A) old [ox.](cow.)\n\n{stays}(\n\nTHE OLD OX.)"
}

test "the rules hold for revised drafts" (seed: u32) {
  (first, second) = drafts.recased_pair(seed)
  check_rules(first, second, ignores_case: true)
}

test "the rules hold for headings among stray words, and for paragraphs that are much alike" (
  seed: u32,
) {
  for (first, second) in [drafts.rewritten_pair(seed), drafts.jumbled_pair(seed)] {
    check_rules(
      drafts.recased(first, seed),
      drafts.recased(second, Int(seed) + 1),
      ignores_case: true,
    )
  }
}

test "the rules hold with byte-order marks" (seed: u32) {
  (first, second) = drafts.recased_pair(seed)
  for (ours, theirs) in drafts.pairs_with_boms(first, second) {
    check_rules(ours, theirs, ignores_case: true)
  }
}

test "the rules hold for all tiny drafts" {
  var texts: List<Text> = [""]
  for i in 0..21 {
    for piece in ["a\n\n", "A\n\n", "b\n\n", "A "] { texts.push(texts[i] + piece) }
  }

  for first in texts {
    for second in texts { check_rules(first, second, ignores_case: true) }
  }
}

test "drafts that were only spaced anew and changed in case have no changed words" (seed: u32) {
  (first, second) = drafts.respaced_pair(seed)
  (ours, theirs) = (drafts.recased(first, seed), drafts.recased(second, Int(seed) + 1))
  for step in list_of(ours, theirs, ignores_case: true) {
    expect step is :keep(_)
      or (step is :delete(text) | :insert(text) and text.all(plain_prose.is_blank))
  }
}

test "the rules hold for any bytes" (first: List<u8>, second: List<u8>) {
  check_rules(first, second, ignores_case: true)
}

test "drafts with no capitals get the usual list" (seed: u32) {
  (first, second) = drafts.pair(seed)
  (ours, theirs) = (lower(first), lower(second))
  expect list_of(ours, theirs, ignores_case: true) == compare.compare(ours, theirs)
}

test "case makes no difference, unless a paragraph would have moved" (seed: u32) {
  (first, second, _) = drafts.reworded_pair(seed)
  expect list_of(
    drafts.recased(first, seed),
    drafts.recased(second, Int(seed) + 1),
    ignores_case: true,
  ) == compare.compare(first, second)
}
