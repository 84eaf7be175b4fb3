part of pieces

proof fn bits_count_bytes(mask: u64, bytes: [u8], wanted: u8) {
  require bytes.size <= 64, every k in 0..64 { has_bit(mask, k) == (bytes.get(k) == wanted) }
  decreases bytes.size
  claim mask.count_ones() == bytes.count(byte => byte == wanted)

  if bytes.size > 0 {
    halve(mask)
    bits_count_bytes(mask >> 1, bytes[1..], wanted)
  }
}

proof fn halve(mask: u64) {
  claim mask.count_ones() == (mask >> 1).count_ones() + Int(mask & 1)
  claim every k in 0..64 { has_bit(mask >> 1, k) == has_bit(mask, k + 1) }
}
