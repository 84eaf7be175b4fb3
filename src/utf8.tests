// The first and last byte of each range that UTF-8 treats alike.
const edges: List<u8> = [0x00, 0x7f, 0x80, 0x8f, 0x90, 0x9f, 0xa0, 0xbf, 0xc0, 0xc1, 0xc2, 0xdf]
  + [0xe0, 0xe1, 0xec, 0xed, 0xee, 0xef, 0xf0, 0xf1, 0xf3, 0xf4, 0xf5, 0xff]

fn agrees_with_prelude(bytes: [u8]) { expect is_valid(bytes) == (bytes.utf8() is not none) }

test "it agrees with the prelude on any first byte, with each kind of ending" {
  for first in 0..256 {
    for second in edges {
      for continued in 0..4 {
        agrees_with_prelude(concat([[u8(first), second], List.filled(continued, u8(0x80))]))
      }
    }
  }
}

test "a character is checked in every lane, whole or cut off at either end" {
  for character in ["é", "ก", "🏨"] {
    for before in 0..135 {
      for cut in 0..character.size {
        for after in ["", "x"] {
          agrees_with_prelude(concat(["x".repeat(before), character.bytes[cut..], after]))
          agrees_with_prelude(concat(["x".repeat(before), character.bytes[..cut], after]))
        }
      }
    }
  }
}

test "it agrees with the prelude on text with one byte changed" (text: Text, at: u8, byte: u8) {
  var bytes = concat([text, "éก🏨x".repeat(26)])
  expect is_valid(bytes)
  bytes[at] = byte
  agrees_with_prelude(bytes)
}
