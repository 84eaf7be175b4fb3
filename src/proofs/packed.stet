part of packed

proof fn expansions_are_right(byte: u8) {
  spec (word, bytes) = (expansions[byte], expansion_of(byte))
  claim (word >> 24) == bytes.size and (word & 0xff) == bytes[0]
  claim if bytes.size == 3 {
    ((word >> 8) & 0xff) == bytes[1] and ((word >> 16) & 0xff) == bytes[2]
  }
}
