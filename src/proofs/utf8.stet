// UTF-8 as a rule about each byte and the three before it, with zeros around the text.
part of utf8

spec fn continues(byte: u8) -> Bool { 0x80 <= byte <= 0xbf }

// Table 3-7 of the Unicode standard, for a character's first two bytes.
spec fn may_follow(first: u8, second: u8) -> Bool {
  match first {
    0x00..=0x7f => not continues(second)
    0x80..=0xbf => true
    0xe0 => 0xa0 <= second <= 0xbf
    0xed => 0x80 <= second <= 0x9f
    0xf0 => 0x90 <= second <= 0xbf
    0xf4 => 0x80 <= second <= 0x8f
    else => 0xc2 <= first <= 0xf4 and continues(second)
  }
}

spec fn fits(third_back: u8, second_back: u8, previous: u8, byte: u8) -> Bool {
  may_follow(previous, byte)
    and (continues(previous) and continues(byte)) == (second_back >= 0xe0 or third_back >= 0xf0)
}

spec fn byte_at(bytes: [u8], at: Int) -> u8 {
  if 0 <= at < bytes.size { bytes[at] } else { 0 }
}

spec fn fits_at(bytes: [u8], at: Int) -> Bool {
  fits(byte_at(bytes, at - 3), byte_at(bytes, at - 2), byte_at(bytes, at - 1), byte_at(bytes, at))
}

spec fn fit_up_to(bytes: [u8], end: Int) -> Bool {
  every at in 0..end { fits_at(bytes, at) }
}

spec fn is_window(window: [u8], bytes: [u8], at: Int) -> Bool {
  every k, byte in window { byte == byte_at(bytes, at + k - behind) }
}

spec fn are_clear(faults: [u8; lanes]) -> Bool {
  every lane in 0..lanes { faults[lane] == 0 }
}

proof fn utf8_fits(bytes: [u8], end: Int) {
  require is_utf8(bytes)
  claim fit_up_to(bytes, end)
}

proof fn what_fits_is_utf8(bytes: [u8]) {
  require fit_up_to(bytes, bytes.size + 1)
  claim is_utf8(bytes)
}
