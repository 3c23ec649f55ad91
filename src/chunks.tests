fn places(first: [u8], second: [u8], chunk_size: Size) -> List<Gap> {
  var chunks = Chunks.new(chunk_size), found = List<Gap>()
  (of_first, of_second) = (Input.of(first), Input.of(second))
  while chunks.next(of_first, of_second) is some((number, place)) {
    expect number == found.size
    found.push(place)
  }

  found
}

test "the chunks make up both drafts" (first: List<u8>, second: List<u8>, size: u8) {
  found = places(first, second, 1 + size % 20)
  expect found.flat_map(place => copy place.first.of(first)) == first
  expect found.flat_map(place => copy place.second.of(second)) == second
}

test "the chunks are in step again after a long insertion or deletion" {
  text = List.filled_by(30_000, i => "{i}").join(" ")
  longer = text[..1000] + "new ".repeat(5000) + text[1000..]
  for (first, second) in [(text, longer), (longer, text)] {
    for place in places(first, second, 10_000)[6..] {
      expect place.first.of(first) == place.second.of(second)
    }
  }
}
