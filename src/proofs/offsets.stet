part of offsets

// `start` plus the position of each set bit, from the lowest up.
spec fn set_bits(start: Int, mask: u64) -> [Int] {
  decreases mask
  claim result.size == mask.count_ones()
  claim every at: Int { result.has(at) == has_bit(mask, at - start) }
  claim is_rising(result)

  if mask == 0 { return [] }
  [start + masks.first_set_bit(mask)] + set_bits(start, masks.clear_first_set_bit(mask))
}

proof fn join_rising(low: [Int], high: [Int], limit: Int) {
  require is_rising(low), is_rising(high)
  require every at in low { at < limit }, every at in high { at >= limit }
  claim is_rising(low + high)
}
