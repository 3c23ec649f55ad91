import random

test "the numbers are right, even if hashes collide" (seed: u32) {
  var rng = random.new(seed)
  variety = 1 + rng.below(400)
  items = List.filled_by(rng.below(400), _ => "{rng.below(variety)}".repeat(1 + rng.below(9)))
  expected = items.map(item => u32(items.find(item) else panic("it's in the list")))
  expect first_equal(items.size, i => items[i].bytes, hash_text) == expected
  expect first_equal(items.size, i => items[i].bytes, (_, _) => u32.max_value()) == expected
}

test "every byte of a text counts toward its hash" {
  for size in 1..50 {
    text = List.filled(size, u8('a'))
    for at in 0..size {
      var changed = copy text
      changed[at] = 'b'
      expect hash_text(changed, 12_345) != hash_text(text, 12_345)
    }
  }
}
