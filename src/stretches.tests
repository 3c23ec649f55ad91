test "one changed byte is found wherever it is in a block" {
  for size in [1, 63, 64, 65, 128, 200] {
    text = List.filled_by(size, i => u8(i))
    expect common_prefix(text, text) == size and common_suffix(text, text) == size
    for at in 0..size {
      var changed = copy text
      changed[at] = 255
      expect common_prefix(text, changed) == at
      expect common_suffix(text, changed) == size - 1 - at
    }
  }
}

test "the shorter text sets the limit" {
  text = "ab".repeat(100)
  expect common_prefix(text, text[..130]) == 130
  expect common_suffix(text[70..], text) == 130
  expect common_prefix("", text) == 0 and common_suffix(text, "") == 0
}
