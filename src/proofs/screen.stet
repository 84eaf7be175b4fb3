part of screen

// The window has the text's bytes from `at` on, and zeros after its end.
spec fn is_window(window: [u8], text: [u8], at: Int) -> Bool {
  at >= 0 and every k, byte in window { byte == (text.get(at + k) else 0) }
}

spec fn Screen.is_mask_at(self, mask: u64, text: [u8], start: Int) -> Bool {
  every at in start..start + lanes { has_bit(mask, at - start) == @has_suspect_at(text, at) }
}

// The last three lanes have the kinds of the three bytes before `at`.
spec fn Screen.are_kinds_before(self, kinds: [u8; lanes], text: [u8], at: Int) -> Bool {
  kinds[61] == @kind_of(char_at(text, at - 3))
    and kinds[62] == @kind_of(char_at(text, at - 2))
    and kinds[63] == @kind_of(char_at(text, at - 1))
}

spec fn Screen.has_found(self, suspects: Offsets, text: [u8], end: Int) -> Bool {
  every at: Int { suspects.has(at) == (at < end and @has_suspect_at(text, at)) }
}

proof fn block_has_its_suspects(screen: Screen, found: [u64], text: [u8], start: Int) {
  require found.size == windows
  require every w in 0..windows { screen.is_mask_at(found[w], text, start + w * lanes) }
  claim every at in start..start + block_bytes {
    offsets.block_has(found, at - start) == screen.has_suspect_at(text, at)
  } by {
    prove screen.is_mask_at(found[(at - start) / lanes], text, start + (at - start) / lanes * lanes)
  }
}
