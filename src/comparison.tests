import io
import random
import system { FakeDisk }
import ./comparing
import ./drafts
import ./omissions { Needed }
import ./plain_compare
import ./plain_prose
import ./prose { Grain }
import ./plain_fingerprint

// Checks that abridging changes nothing, and returns how many markers were left in the end.
fn check_same(first: [u8], second: [u8], settings: Settings) -> Size {
  Settings { context_words, ignores_case, .. } = settings
  comparison = Comparison.of(Input.of(first), Input.of(second), settings)
  list = comparing.list_of(first, second, ignores_case)
  if ignores_case {
    expect comparison.are_same() == (plain_prose.lower(first) == plain_prose.lower(second))
  } else {
    expect comparison.are_same() == (first == second)
    expect comparison.saved_list().flatten().utf8_lossy()
      == edit_file.encode(plain_fingerprint.of(first, second), list).flatten().utf8_lossy()
  }

  for (shows_spaces, shows_reuse) in [(false, false), (true, false), (false, true)] {
    style = Style { context_words, shows_spaces, shows_reuse, ignores_case }
    expect comparison.marked_up(style).flatten()
      == markup.render(first, list, second, style).flatten()
  }

  comparison.abridged.drafts.text.omitted.first.markers.size
}

fn in_any_case(settings: Settings) -> Settings { Settings { ..settings, ignores_case: true } }

fn any_settings(seed: Int) -> Settings {
  var rng = random.new(seed + 1)
  Settings {
    context_words: rng.below(4),
    chunk_size: 100 << rng.below(8),
    min_size: 1 + 30 * rng.below(3),
    grain: rng.choice(Grain.all),
  }
}

test "abridged drafts give the same list and the same copy" (seed: u32) {
  (first, second) = drafts.pair(seed, scale: 4)
  _ = check_same(first, second, any_settings(seed))
}

test "so do drafts that were only spaced anew" (seed: u32) {
  (first, second) = drafts.respaced_pair(seed)
  _ = check_same(first, second, any_settings(seed))
}

test "so do clauses that repeat, with some words replaced" (seed: u32) {
  (first, second, _) = drafts.reworded_pair(seed)
  _ = check_same(first, second, any_settings(seed))
}

test "so do copies of a contract, among paragraphs that don't repeat" (seed: u32) {
  (first, second, _) = drafts.repeated_pair(seed, scale: 2)
  (before, after) = (paragraphs(0, seed % 7), paragraphs(7, 7 + seed % 5))
  _ = check_same(
    "A\n\n{before}{first}\n\n{after}B",
    "X\n\n{before}{second}\n\n{after}Y",
    any_settings(seed),
  )
}

test "so do headings among stray words, and paragraphs that are much alike" (seed: u32) {
  ((first, second), (ours, theirs)) = (drafts.rewritten_pair(seed), drafts.jumbled_pair(seed))
  stays = paragraphs(0, seed % 5)
  _ = check_same("{first}{stays}{ours}", "{second}{stays}{theirs}", any_settings(seed))
}

test "so do drafts with reused text" (seed: u32) {
  (first, second) = drafts.reused_pair(seed)
  _ = check_same(first, second, any_settings(seed))
}

test "so do drafts with byte-order marks" (seed: u32) {
  (first, second) = drafts.pair(seed, scale: 4)
  for (ours, theirs) in drafts.pairs_with_boms(first, second) {
    _ = check_same(ours, theirs, any_settings(seed))
  }
}

test "a stretch is put back if its words decide whether only the spacing changed" {
  seed = 2_575_489_556
  (first, second) = drafts.respaced_pair(seed)
  _ = check_same(first, second, any_settings(seed))
}

// Few seeds are like these. The first needs distances to be measured in the full drafts, and in the
// second, only the search without anchors leaves a marker in a gap.
test "abridging changes nothing in two rare cases" {
  seed = each(404_622_744, 1_940_800_721)
  (first, second) = drafts.pair(seed, scale: 4)
  _ = check_same(first, second, any_settings(seed))
}

test "most of the generated drafts do get abridged" {
  abridged = List.filled_by(60, seed => {
    (first, second) = drafts.pair(seed, scale: 4)
    check_same(first, second, any_settings(seed)) > 0
  })

  expect abridged.count(it => it) >= 25
}

test "abridged drafts give the plain comparison's list" (seed: u32) {
  (first, second) = drafts.pair(seed)
  comparison = Comparison.of(Input.of(first), Input.of(second), any_settings(seed))
  saved = edit_file.decode(comparison.saved_list().flatten())
  expect saved.list == plain_compare.compare(first, second)
}

fn paragraphs(from: Int, to: Int) -> Text {
  List
    .filled_by(
      to - from,
      i => "Paragraph {from + i} is like the others, and too long to be a heading.\n\n",
    )
    .join("")
}

const tiny = Settings { context_words: 2, min_size: 1, grain: :paragraph }

test "a draft is identical to itself, even if it's empty" {
  draft = each("", "\n", paragraphs(0, 9))
  _ = check_same(draft, draft, tiny)
}

test "a paragraph is kept if there's a copy of it anywhere" {
  first = "A\n\n{paragraphs(0, 9)}B"
  expect check_same(first, "X\n\n{paragraphs(0, 9)}Y", tiny) == 1
  expect check_same(first, "X\n\n{paragraphs(0, 9)}{paragraphs(4, 5)}Y", tiny) == 2
  expect check_same("A\n\n{first}\n\n{first}", "X\n\n{first}\n\n{first}", tiny) == 0
}

test "a paragraph is kept if its copy comes just after a byte-order mark" {
  (plain, with_copy) = ("A\n\n{paragraphs(0, 9)}B", "\u{feff}{paragraphs(4, 5)}{paragraphs(0, 9)}Y")
  expect check_same(plain, with_copy, tiny) == 2 and check_same(with_copy, plain, tiny) == 2
}

test "a stretch is put back if it turns out to have moved" {
  // The stretch is at the same place in both drafts, but a longer passage has gone past it.
  (stretch, passage) = (paragraphs(0, 5), List.filled_by(200, i => "w{i}").join(" "))
  first = "A\n\n{"b ".repeat(445)}\n\n{stretch}{passage} end\n\nB"
  second = "X\n\n{passage} END\n\n{stretch}Y"
  short = abridge.read(Input.of(first), Input.of(second), tiny).drafts.text
  expect compare.compare(short.first, short.second, short.omitted) fails Needed { .. }
  expect check_same(first, second, tiny) == 0
}

test "a stretch is put back if its words decide whether a paragraph moved" {
  sentence = "This sentence has more than four words."
  (first, second) = ("Ox\n\nA. {sentence} B", "X. {sentence} Y\n\nOx")
  settings = Settings { ..tiny, context_words: 1, grain: :sentence }
  short = abridge.read(Input.of(first), Input.of(second), settings).drafts.text
  expect compare.compare(short.first, short.second, short.omitted) fails Needed { .. }
  expect check_same(first, second, settings) == 0
}

test "drafts that have a marker's byte aren't abridged" {
  first = "A\n\n{paragraphs(0, 9)}B"
  expect check_same(first, first.bytes + [0xff], tiny) == 0
}

test "the answer is the same in whatever order the cores finish their chunks" {
  (first, second) = ("A\n\n{paragraphs(0, 30)}B", "X\n\n{paragraphs(0, 30)}{paragraphs(4, 5)}Y")
  simulate(() => {
    expect check_same(first, second, Settings { ..tiny, chunk_size: 400 }) > 0
  })
}

test "drafts that change while they're open aren't compared"
    with Fs, Disk, FileInfo, FileControl = FakeDisk.new() {
  for name in ["first", "second"] { io.save("./{name}", "word ".repeat(300_000)) }
  (first, second) = input.open_pair("first", "second")
  io.open_to_write(each<Path>("first", "second")).resize(each(10, 2_000_000))
  expect Comparison.of(first, second, tiny) fails io.Error { reason: :changed, .. }
}

test "abridged drafts give the same copy if case is ignored" (seed: u32) {
  (first, second) = drafts.recased_pair(seed, scale: 4)
  _ = check_same(first, second, in_any_case(any_settings(seed)))
  _ = check_same(first, drafts.recased(first, seed), in_any_case(any_settings(seed)))
}

test "many of those do get abridged" {
  abridged = List.filled_by(100, seed => {
    (first, second) = drafts.recased_pair(seed, scale: 4)
    check_same(first, second, in_any_case(any_settings(seed))) > 0
  })

  expect abridged.count(it => it) >= 15
}

test "if case is ignored, a paragraph is kept if there's a copy of it in another case" {
  first = "A\n\n{paragraphs(0, 9)}B"
  second = "X\n\n{paragraphs(0, 9)}{paragraphs(4, 5).upper_ascii()}Y"
  expect check_same(first, second, tiny) == 1
  expect check_same(first, second, in_any_case(tiny)) == 2
}

test "stretches are put back to count the copies of a short paragraph" {
  stretch = "{paragraphs(0, 3)}{each("Ox", "Cow")}\n\n{paragraphs(3, 6)}"
  expect check_same("ox\n\n{stretch}Ox\n\nEnd", "Ox\n\n{stretch}End", in_any_case(tiny)) == 0
}
