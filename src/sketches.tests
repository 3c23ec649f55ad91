// These crowd into a few buckets and slots, and often repeat.
fn crowded(choices: [u8]) -> List<u64> {
  choices.map(choice => (u64(choice & 3) << 62) | (u64(choice & 12) << 14) | u64(choice & 48) | 1)
}

test "a sketch is repeated if it was left out, and comes again" (
  left_out: List<List<u8>>,
  kept: List<List<u8>>,
) {
  (ours, others) = (left_out.map(part => crowded(part)), kept.map(part => crowded(part)))
  all = ours.flatten() + others.flatten()
  expected = ours.flatten().filter(one => all.count(other => other == one) > 1)
  found = repeated(ours.map(part => Sketches.of(part)), others.map(part => Sketches.of(part)))
  expect Set.of(found) == Set.of(expected)
}

test "a unit has the same sketch wherever it is" {
  unit = "abc ".repeat(40)[..each(phrase_size..100)]
  expect sketch("Before. {unit} after", Span { start: 8, end: 8 + unit.size }, 12_345)
    == sketch(unit, Span { start: 0, end: unit.size }, 12_345)
}
