import ./omissions { Extra, Omitted }

test "a line's number counts the newlines before it, and those that were left out" {
  text = "one\n\ntwo three\n".repeat(each(0, 34, 35, 128))
  var omitted = Omitted {}
  omitted.first.add(600, Extra { newlines: 1000 })
  lines = Lines.of(text, omitted.first)
  for at in 0..=text.size {
    kept = text.bytes[..at].count(byte => byte == '\n')
    expect lines.number_at(at) == 1 + kept + if at > 600 { 1000 } else { 0 }
  }
}
