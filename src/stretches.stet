// Measures identical stretches of two texts, a block of bytes at a time.
must not panic

import masks

const block = 64

// Returns the number of bytes at the start that the two texts have in common.
pub simd fn common_prefix(first: [u8], second: [u8]) -> Size {
  claim result <= min(first.size, second.size)
  claim every i in 0..result { first[i] == second[i] }
  claim result == min(first.size, second.size) or first[result] != second[result]

  limit = min(first.size, second.size)
  var size: Size = 0
  while size + block <= limit {
    differences = masks.bitmask_x64(k => first[size + k] != second[size + k])
    if differences != 0 { return size + masks.first_set_bit(differences) }
    size += block
  }

  while size < limit and first[size] == second[size] { size += 1 }

  size
}

// Returns the number of bytes at the end that the two texts have in common.
pub simd fn common_suffix(first: [u8], second: [u8]) -> Size {
  claim result <= min(first.size, second.size)
  claim every i in 0..result { from_end(first, i) == from_end(second, i) }
  claim result == min(first.size, second.size)
    or from_end(first, result) != from_end(second, result)

  limit = min(first.size, second.size)
  var size: Size = 0
  while size + block <= limit {
    first_at = first.size - size - block
    second_at = second.size - size - block
    if masks.bitmask_x64(k => first[first_at + k] != second[second_at + k]) != 0 { break }
    size += block
  }

  while size < limit and first[first.size - 1 - size] == second[second.size - 1 - size] {
    size += 1
  }

  size
}

spec fn from_end(text: [u8], distance: Int) -> u8 {
  require 0 <= distance < text.size

  text[text.size - 1 - distance]
}
