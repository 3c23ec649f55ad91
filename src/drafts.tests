// Makes pairs of drafts for tests. Their words, sentences and paragraphs often repeat.
import random
import ./plain_prose

const common_words: List<Text> = ["the", "a", "of", "cat", "cats", "end.", "Zoë,", "nevertheless"]
const word_spaces: List<Text> = [" ", " ", " ", " ", " ", " ", " ", " ", "  ", "\n", "\t", "\r\n"]
const paragraph_spaces: List<Text> = ["\n\n", "\n\n", "\n\n", "\n\n\n", " \n \n  ", "\r\n\r\n"]

// Each word has the spaces that follow it.
data Word { text: Text, spaces: Text }
data Paragraph { words: List<Word>, spaces: Text }
type Writer { rng: random.Rng, rare_percent: Int, max_words: Int }

// `scale` multiplies the number of paragraphs.
pub fn pair(seed: Int, scale: Int = 1) -> (List<u8>, List<u8>) {
  var rng = random.new(seed)
  rare_percent = 30 * rng.below(4)
  max_words = 1 + rng.below(30)
  var writer = Writer { rng, rare_percent, max_words }

  var draft = List.filled_by(scale * writer.below(9), _ => writer.paragraph())
  for _ in 0..writer.below(4) { writer.revise(edit draft) }
  first = writer.text(draft)
  for _ in 0..writer.below(7) { writer.revise(edit draft) }
  (first, writer.text(draft))
}

// Returns two drafts with a byte-order mark before the first, the second or both.
pub fn pairs_with_boms(first: [u8], second: [u8]) -> List<(List<u8>, List<u8>)> {
  (ours, theirs) = (concat(["\u{feff}", first]), concat(["\u{feff}", second]))
  [(ours, copy second), (copy first, theirs), (ours, theirs)]
}

// Puts some words, or some whole paragraphs, in upper case.
pub fn recased(draft: [u8], seed: Int) -> List<u8> {
  var rng = random.new(seed), text = copy draft
  (all, percent) = (plain_prose.whole(draft), [0, 3, 30, 90][rng.below(4)])
  units = if rng.below(2) == 0 {
    plain_prose.words(draft, all)
  } else {
    plain_prose.paragraphs(draft, all)
  }

  for unit in units {
    if rng.below(100) < percent {
      text[unit.start..unit.end].copy_from(unit.of(draft).upper_ascii())
    }
  }

  text
}

pub fn recased_pair(seed: Int, scale: Int = 1) -> (List<u8>, List<u8>) {
  (first, second) = pair(seed, scale)
  (recased(first, seed + 1), recased(second, seed + 2))
}

const stock_phrases: List<Text> = [
  "notwithstanding",
  "the aforementioned contributor",
  "hereby grants a licence.",
]

// Two layouts of the same paragraphs. Those differ from each other but share phrases, so a line of
// one draft is often somewhere else in the other.
pub fn respaced_pair(seed: Int) -> (Text, Text) {
  var rng = random.new(seed), first = "", second = ""
  (phrase_count, line_words, respaced_percent) =
    (1 + rng.below(3), 2 + rng.below(6), 5 + 30 * rng.below(3))
  for number in 0..1 + rng.below(4) {
    first += "§{number}"
    second += "§{number}"
    for _ in 0..rng.below(20) {
      for word in stock_phrases[rng.below(phrase_count)].words() {
        is_break = rng.below(line_words) == 0
        is_respaced = rng.below(100) < respaced_percent
        first += if is_break { "\n{word}" } else { " {word}" }
        second += if is_break != is_respaced { "\n{word}" } else { " {word}" }
      }
    }

    first += "\n\n"
    second += "\n\n"
  }

  (first, second)
}

// None of these words is short enough to match by coincidence.
const clause = "whereupon everybody concerned purchases worldwide perpetual permission regardless"

// Two drafts that have a clause under each heading, wrapped in various ways. Some of its words are
// replaced in the second. Also returns those words, and the ones that replace them.
pub fn reworded_pair(seed: Int) -> (Text, Text, List<Text>) {
  var rng = random.new(seed), first = "", second = "", replaced = List<Text>()
  for number in 0..2 + rng.below(4) {
    // This is long enough to keep each clause in its place.
    heading = "§{number} {"=".repeat(500)}\n\n{number})"
    first += heading
    second += heading
    for word in clause.words() {
      new_word = if rng.below(6) == 0 { "new{replaced.size}" } else { "{word}" }
      if new_word != word { replaced.extend(["{word}", new_word]) }
      first += if rng.below(3) == 0 { "\n{word}" } else { " {word}" }
      second += if rng.below(3) == 0 { "\n{new_word}" } else { " {new_word}" }
    }

    first += "\n\n"
    second += "\n\n"
  }

  (first, second, replaced)
}

const closings: List<Text> = [
  "Initialled by the buyer and the seller.",
  "Signed.",
  "Witnessed by an officer of the company, who has read all of it, and who keeps a copy on file.",
]

// Two drafts that have several copies of a contract, whose clauses end in a few ways. The second
// lacks some clauses, in one copy or in all, and may have a word changed at each end. Also returns
// how many words were deleted and inserted. `scale` multiplies the number of clauses and copies.
pub fn repeated_pair(seed: Int, scale: Int = 1) -> (Text, Text, (Int, Int)) {
  var rng = random.new(seed), first = "", second = "", deleted = 0, inserted = 0
  (spaces, closing_count) = (["\n", "\n\n"][rng.below(2)], 1 + rng.below(3))
  clauses = List.filled_by(3 + rng.below(4 * scale), n => {
    "Clause {n} covers lot {n} of the goods.{spaces}{closings[rng.below(closing_count)]}{spaces}"
  })

  // The first clause always stays, so that something of each copy does.
  percent = 10 + 30 * rng.below(3)
  is_gone = List.filled_by(clauses.size, n => n > 0 and rng.below(100) < percent)
  copy_count = 2 + rng.below(2 * scale)
  edited = rng.below(3 * copy_count)
  for number in 0..copy_count {
    for n, text in clauses {
      first += text
      if is_gone[n] and (edited == number or edited >= copy_count) {
        deleted += text.words().count()
      } else {
        second += text
      }
    }
  }

  if rng.below(2) == 0 {
    (first, second) = ("Draft{spaces}{first}May", "Final{spaces}{second}June")
    (deleted, inserted) = (deleted + 2, 2)
  }

  (first, second, (deleted, inserted))
}

const headings: List<Text> = ["Fees", "* * *", "Chapter 2", "Ox", "On to the next part"]
const strays: List<Text> = ["the buyer", "goes to the", "notwithstanding", "of", "to the office"]

// Two drafts with the same headings in the same order. The text between those either stays or is
// unrelated, apart from some stray words, which never make four in a row or a whole paragraph.
pub fn rewritten_pair(seed: Int) -> (Text, Text) {
  var rng = random.new(seed), first = "", second = ""
  for number in 0..2 + rng.below(5) {
    if number > 0 {
      heading = "{headings[rng.below(headings.size)]}\n\n"
      (first, second) = (first + heading, second + heading)
    }

    if rng.below(5) == 0 {
      stays = "Section {number} stays just as it was.\n\n"
      (first, second) = (first + stays, second + stays)
    } else {
      first += with_strays("old{number}", edit rng)
      second += with_strays("new{number}", edit rng)
    }
  }

  (first, second)
}

fn with_strays(word: Str, edit rng: random.Rng) -> Text {
  count = rng.below(4)
  if count == 0 { return "" }
  List.filled_by(count, _ => "{word} {strays[rng.below(strays.size)]} ").join("") + "{word}.\n\n"
}

// Two drafts of short paragraphs, made of so few words that they often have copies or match in
// part.
pub fn jumbled_pair(seed: Int) -> (Text, Text) {
  var rng = random.new(seed)
  (vocabulary, max_words) = (2 + rng.below(12), 1 + rng.below(7))
  stock = List.filled_by(2 + rng.below(7), _ => {
    List.filled_by(1 + rng.below(max_words), _ => "w{rng.below(vocabulary)}").join(" ")
  })

  drafts = List.filled_by(2, _ => {
    List
      .filled_by(rng.below(9), _ => {
        stock[rng.below(stock.size)] + if rng.below(6) == 0 { "\n" } else { "\n\n" }
      })
      .join("")
  })

  (drafts[0], drafts[1])
}

// Two drafts in which some paragraphs, or their ends, were moved and then edited.
pub fn reused_pair(seed: Int) -> (List<u8>, List<u8>) {
  var rng = random.new(seed)
  rare_percent = 30 + 30 * rng.below(3)
  var writer = Writer { rng, rare_percent, max_words: 30 }

  var draft = List.filled_by(6 + writer.below(8), _ => writer.paragraph())
  first = writer.text(draft)
  for _ in 0..2 + writer.below(6) { writer.reuse(edit draft) }
  for _ in 0..writer.below(3) { writer.revise(edit draft) }
  (first, writer.text(draft))
}

fn Writer.reuse(edit self, edit draft: List<Paragraph>) {
  at = @below(draft.size)
  start = if @below(2) == 0 { 0 } else { @below(draft[at].words.size) }
  var words = draft[at].words.split_off(start)
  if start == 0 { _ = draft.remove(at) }

  for _ in 0..@below(words.size) {
    word_at = @below(words.size)
    match @below(6) {
      0 => words[word_at] = @word()
      1 => words.insert(word_at, @word())
      2 => _ = words.remove(word_at)
      3 => words[word_at].spaces = @pick(word_spaces)
      else => {}
    }
  }

  spaces = if @below(3) == 0 { @pick(word_spaces) } else { @pick(paragraph_spaces) }
  draft.insert(@below(draft.size + 1), Paragraph { words, spaces })
}

fn Writer.below(edit self, limit: Int) -> Int { @rng.below(limit) }

fn Writer.pick(edit self, choices: [Text]) -> Text { choices[@below(choices.size)] }

fn Writer.word(edit self) -> Word {
  text = if @below(100) < @rare_percent { "word{@below(300)}" } else { @pick(common_words) }
  Word { text, spaces: @pick(word_spaces) }
}

fn Writer.paragraph(edit self) -> Paragraph {
  words = List.filled_by(1 + @below(@max_words), _ => @word())
  Paragraph { words, spaces: @pick(paragraph_spaces) }
}

fn Writer.revise(edit self, edit draft: List<Paragraph>) {
  if draft.is_empty() {
    draft.push(@paragraph())
    return
  }

  at = @below(draft.size)
  word_at = @below(draft[at].words.size)
  match @below(12) {
    0 => draft.insert(at, @paragraph())
    1 => draft.remove(at)
    2 => draft.insert(@below(draft.size + 1), copy draft[at])
    3 | 4 => {
      moved = draft.remove(at)
      draft.insert(@below(draft.size + 1), moved)
    }
    5 => draft.rotate_left(at)
    6 => draft[at] = @paragraph()
    7 => draft[at].spaces = @pick(word_spaces)
    8 => draft[at].words[word_at].spaces = @pick(paragraph_spaces)
    9 => draft[at].words[word_at].text += "s"
    10 => draft[at].words.insert(word_at, @word())
    else => draft[at].words[word_at] = @word()
  }
}

fn Writer.text(edit self, draft: [Paragraph]) -> List<u8> {
  var text = if @below(8) == 0 { "\n" } else { "" }
  for paragraph in draft {
    for i, word in paragraph.words {
      text += word.text
      text += if i + 1 < paragraph.words.size { word.spaces } else { paragraph.spaces }
    }
  }

  if @below(4) == 0 { copy text.bytes.trim_end() } else { text.into_bytes() }
}
