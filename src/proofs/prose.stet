part of prose

spec fn ones_below(mask: u64, count: Int) -> Int {
  claim 0 <= result <= max(count, 0)

  if count <= 0 { 0 } else { ones_below(mask, count - 1) + Int(has_bit(mask, count - 1)) }
}

proof fn ones_are_counted(mask: u64) { claim mask.count_ones() == ones_below(mask, 64) }
