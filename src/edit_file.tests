import ./compare
import ./drafts
import ./input { Input }
import ./rebuild
import ./plain_fingerprint

fn encoded(first: [u8], list: [Edit], second: [u8]) -> List<u8> {
  prints = plain_fingerprint.of(first, second)
  file = encode(prints, list).flatten()
  expect encode(prints, list, section_size: 1).flatten() == file
  file
}

fn saved(first: [u8], second: [u8]) -> List<u8> {
  encoded(first, compare.compare(first, second), second)
}

fn apply(first: [u8], file: [u8]) -> List<u8> {
  draft = Input.of(first)
  decoded = decode(file, batch_size: 2)
  var second = List<u8>()
  _ = rebuild.check(draft, decoded).write(draft, block => second.extend(block))
  second
}

const before = "Title\n\nShe said that the \"red\" hat was hers.\n"
const after = "She said that the blue\\\u{1b} hat was hers.\n\nTitle\n"

test "a list has a line for each edit" {
  expect saved("", "").utf8_lossy()
    == "worddiff edits 1\nfirst 0 ef46db3751d8e999\nsecond 0 ef46db3751d8e999\n"
  expect saved(before, after).utf8_lossy().lines()[3..] == [
    "cut 5",
    `delete "\n\n"`,
    "keep 18",
    `delete "\"red\""`,
    `insert "blue\\\x1b"`,
    "keep 15",
    `insert "\n"`,
    "paste 0 5",
    `insert "\n"`,
  ]
}

test "a saved list gives the second draft" (seed: u32) {
  (first, second) = drafts.pair(seed)
  expect apply(first, saved(first, second)) == second
}

test "any bytes can be saved" (first: List<u8>, second: List<u8>) {
  expect apply(first, saved(first, second)) == second
}

test "every byte can be saved, even if the list's lines are given CR LF" {
  second = List.filled_by(256, i => u8(i))
  expect apply("", saved("", second)) == second
  expect apply("", saved("", second).replace("\n", "\r\n")) == second
}

test "lines end where the library says that they do" (choices: List<u8>) {
  file = choices.map(choice => "a\r\n".bytes[choice % 3])
  var at: Size = 0, lines = List<[u8]>()
  while next_line(file, edit at) is some(line) { lines.push(line) }
  expect lines == file.lines()
}

test "each problem is named" {
  file = saved(before, after)
  expect apply(before, before) fails :not_an_edit_list
  expect apply(before.replace("hers", "ours"), file) fails :wrong_draft
  expect apply(before, file.replace("keep 18", "keep -1")) fails :bad_line(6)
  expect apply(before, file.replace("keep 18", "keep 99999999999999999999")) fails :bad_line(6)
  expect apply(before, file.replace("keep 18", "keep 72057594037927936")) fails :damaged
  expect apply(before, file.replace("paste 0 5", "paste 0 72057594037927936")) fails :damaged
  expect apply(before.replace("hers", "theirs"), file) fails :wrong_draft
  expect apply(before, file.replace("blue", "pink")) fails :damaged
}

test "a list can't paste what it hasn't cut" {
  expect apply(
    "a",
    encoded("a", [:keep(1), :paste(Span { start: 0, end: 1 })], "aa"),
  ) fails :damaged
}

fn is_refused_or_harmless(file: [u8]) -> Bool {
  (apply(before, file) == after.bytes) catch _ { true }
}

test "damage to any byte never gives a wrong draft" {
  file = saved(before, after)
  for at in 0..file.size {
    expect is_refused_or_harmless(file[..at])
    expect is_refused_or_harmless(file[..at] + file[at + 1..])
    for byte in "09 \n\"\\xa".bytes {
      var damaged = copy file
      damaged[at] = byte
      expect is_refused_or_harmless(damaged)
    }
  }
}

test "a long list reads back, and its first bad line is the one that's named" {
  prints = plain_fingerprint.of("", "")
  list = List.filled_by(5000, i => Edit.keep(i))
  file = encode(prints, list).flatten()
  expect decode(file) == Saved { prints, list }
  for i in [0, 2047, 2048, 4998] {
    expect decode(file.replace("keep {i}\n", "keep\n").replace("keep 4999", "?")) fails :bad_line(
      number
    ) and number == 4 + i
  }
}
