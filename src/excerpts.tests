const mark = "#".repeat(marker_size)
const one = " a stretch that both of the drafts have "
const two = " a short one "

const texts: List<Text> = [
  "A{mark}old{mark}Z",
  "AA{mark}new!{mark}ZZ",
  "A{one}old{two}Z",
  "AA{one}new!{two}ZZ",
]

fn true_markers() -> List<Marker> {
  [
    Marker { first: 1, second: 2, extra: Extra { size: one.size - marker_size } },
    Marker { first: 26, second: 28, extra: Extra { size: two.size - marker_size } },
  ]
}

fn all_bytes() -> List<List<u8>> { texts.map(text => copy text.bytes) }

fn checked(list: [Marker], all: [List<u8>]) -> Markers? {
  Markers.check(copy list, all[0], all[1], all[2], all[3])
}

test "chunks are joined with their markers" {
  markers = checked(true_markers(), all_bytes()) else panic("true markers were refused")
  var excerpts = Excerpts {}
  for _ in 0..2 { excerpts.add(texts[0], texts[1], markers) }
  expect excerpts.omitted.first.markers == [1, 26, 50, 75]
  expect excerpts.omitted.second.markers == [2, 28, 54, 80]
  expect excerpts.full_sizes() == (2 * texts[2].size, 2 * texts[3].size)
}

test "a byte that's changed, lost or added is noticed, in what's kept or left out" {
  which = each(0..4)
  text = texts[which].bytes
  for at, byte in text {
    if byte == '#' { continue }
    for middle in ["?", "", "{Char(byte)}?"] {
      var all = all_bytes()
      all[which] = concat([text[..at], middle, text[at + 1..]])
      expect checked(true_markers(), all) is none
    }
  }
}

test "a marker's place or size can't be off by one" {
  var list = true_markers()
  (i, slip) = (each(0, 1), each(-1, 1))
  match each(0..3) {
    0 => list[i].first += slip
    1 => list[i].second += slip
    else => list[i].extra.size += slip
  }

  expect checked(list, all_bytes()) is none
}
