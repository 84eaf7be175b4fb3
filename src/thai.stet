// The characters of Unicode's Thai block, U+0E00 to U+0E7F. In UTF-8 each takes three bytes: E0,
// then B8 or B9, and then a byte whose low six bits finish the number.

pub const block_size = 128
pub const char_bytes = 3
const block_start = 0x0e00

// A character's position in the block.
pub type Code = u8 where it < block_size

pub fn all_codes() -> List<Code> { List.filled_by(block_size, code => Code(code)) }

// The Thai character whose first byte is at `at`. It's none for any other character, and outside
// the text.
pub fn code_at(text: [u8], at: Int) -> Code? {
  if at < 0 or at > text.size - char_bytes { return none }
  if text[at] != 0xe0 or text[at + 1] is not 0xb8 | 0xb9 { return none }
  ((text[at + 1] & 1) << 6) | (text[at + 2] & 63)
}

// The Thai characters of a text, without any others.
pub fn decode(text: [u8]) -> List<Code> {
  var codes = List<Code>()
  for at in 0..text.size {
    if code_at(text, at) is some(code) { codes.push(code) }
  }

  codes
}

pub fn encode(codes: [Code]) -> Text {
  var text = ""
  for code in codes {
    text.push_char(Char.of(block_start + u32(code)) else panic("the Thai block is all characters"))
  }

  text
}

// Mai ek, mai tho, mai tri and mai chattawa.
pub const tones: [Code; 4] = [0x48, 0x49, 0x4a, 0x4b]

pub fn is_tone(code: Code) -> Bool { 0x48 <= code <= 0x4b }

// Writes characters as "U+0E01 U+0E48", since a slip can't be seen in the characters themselves.
pub fn code_points(codes: [Code]) -> Text {
  codes.map(code => "U+{(block_start + Int(code)).hex(4).upper_ascii()}").join(" ")
}

pub fn parse_code_point(word: Str) -> Code? {
  digits = try word.strip_prefix("U+")
  number = try digits.parse_digits(16)
  Code.of(number - block_start)
}
