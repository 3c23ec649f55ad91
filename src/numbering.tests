import random

// Only the bits of `mask` are kept of each hash.
fn numbered(items: [Text], mask: u32, batch_size: Size) -> List<u32> {
  first_equal(
    items.size,
    12_345,
    (start, seed, edit hashes) => for i in 0..hashes.size {
      hashes[i] = hash_text(items[start + i].pad_end(16), seed) & mask
    },
    (earlier, later, limit) => items[earlier..].common_prefix(items[later..later + limit]).size,
    batch_size,
  )
}

test "the numbers are right, even if hashes collide" (seed: u32) {
  var rng = random.new(seed)
  variety = 1 + rng.below(400)
  var items = List.filled_by(rng.below(400), _ => "{rng.below(variety)}".repeat(1 + rng.below(9)))
  items += items.first_items(rng.below(50)).list()
  expected = items.map(item => u32(items.find(item) else panic("it's in the list")))
  for mask in [u32.max_value(), 0xf000_0003, 0] {
    expect numbered(items, mask, 1 + rng.below(500)) == expected
  }
}

test "every byte of a text counts toward its hash" {
  for size in 16..300 {
    text = List.filled(size, u8('a'))
    for at in 0..size {
      var changed = copy text
      changed[at] = 'b'
      expect hash_text(changed, 12_345) != hash_text(text, 12_345)
    }
  }
}
