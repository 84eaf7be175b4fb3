// The characters of Unicode's Thai block, U+0E00 to U+0E7F. In UTF-8 each takes three bytes: E0,
// then B8 or B9, and then a byte whose low six bits finish the number.

pub const block_size = 128
pub const char_bytes = 3
const block_start = 0x0e00

// A character's position in the block.
pub type Code = u8 where it < block_size

pub fn all_codes() -> List<Code> {
  claim result.size == block_size and every code: Code { result[code] == code }
  claim every code: Code { result.has(code) }

  List.filled_by(block_size, code => Code(code))
}

// The Thai character whose first byte is at `at`. It's none for any other bytes, and outside the
// text.
pub spec fn char_at(text: [u8], at: Int) -> Code? {
  if not 0 <= at <= text.size - 3 { return none }
  if text[at] == 0xe0 and 0xb8 <= text[at + 1] <= 0xb9 and 0x80 <= text[at + 2] <= 0xbf {
    Code(64 * (text[at + 1] - 0xb8) + (text[at + 2] - 0x80))
  } else {
    none
  }
}

// Whether the text has these characters, one after another from `start`.
pub spec fn has_codes_at(text: [u8], start: Int, codes: [Code]) -> Bool {
  every index, code in codes { char_at(text, start + 3 * index) == code }
}

// There are only Thai characters between these offsets, and at least one.
pub spec fn is_run(text: [u8], start: Int, end: Int) -> Bool {
  0 <= start < end <= text.size and (end - start) % 3 == 0 and every at in start..end {
    if (at - start) % 3 == 0 { char_at(text, at) is not none }
  }
}

// The characters between two offsets, if they're all Thai.
pub spec fn codes_between(text: [u8], start: Int, end: Int) -> [Code] {
  range_list(0, (end - start) / 3).map(index => char_at(text, start + 3 * index) else 0)
}

pub spec fn encoded(codes: [Code]) -> [u8] {
  claim result.size == 3 * codes.size
  claim has_codes_at(result, 0, codes)

  last = codes.last() else return []
  encoded(codes[..codes.size - 1]) + [0xe0, u8(0xb8 + last / 64), u8(0x80 + last % 64)]
}

pub fn code_at(text: [u8], at: Int) -> Code? {
  claim result == char_at(text, at)

  if at < 0 or at > text.size - char_bytes { return none }
  if text[at] != 0xe0 or text[at + 1] is not 0xb8 | 0xb9 or text[at + 2] is not 0x80..=0xbf {
    return none
  }

  ((text[at + 1] & 1) << 6) | (text[at + 2] & 63)
}

// The Thai characters of a text, without any others.
pub fn decode(text: [u8]) -> List<Code> {
  spec all = codes_between(text, 0, text.size)
  claim if text.size % 3 == 0 and has_codes_at(text, 0, all) { result == all }

  var codes = List<Code>()
  codes.reserve(text.size / char_bytes)
  for at in 0..text.size {
    invariant if text.size % 3 == 0 and has_codes_at(text, 0, all) { codes == all[..(at + 2) / 3] }

    if code_at(text, at) is some(code) { codes.push(code) }
  }

  codes
}

pub fn encode(codes: [Code]) -> Text {
  claim result.bytes == encoded(codes)

  var text = ""
  for code in codes {
    text.push_char(Char.of(block_start + u32(code)) else panic("the Thai block is all characters"))
  }

  text
}

// Ko kai to ho nokhuk, with ru and lu, whatever a table calls them.
pub fn is_consonant(code: Code) -> Bool { 0x01 <= code <= 0x2e }

// Mai ek, mai tho, mai tri and mai chattawa.
pub const tones: [Code; 4] = [0x48, 0x49, 0x4a, 0x4b]

pub fn is_tone(code: Code) -> Bool { 0x48 <= code <= 0x4b }

// Whether it's drawn above or below the character before it. These are Unicode's nonspacing marks.
pub spec fn sits_on_consonant(code: Code) -> Bool {
  code == 0x31 or 0x34 <= code <= 0x3a or 0x47 <= code <= 0x4e
}

pub const nonspacing_marks: [Code; 16] = [
  0x31, 0x34, 0x35, 0x36, 0x37, 0x38, 0x39, 0x3a, 0x47, 0x48, 0x49, 0x4a, 0x4b, 0x4c, 0x4d, 0x4e,
]

// Writes characters as "U+0E01 U+0E48", since a slip can't be seen in the characters themselves.
pub fn code_points(codes: [Code]) -> Text {
  codes.map(code => "U+{(block_start + Int(code)).hex(4).upper_ascii()}").join(" ")
}

pub fn parse_code_point(word: Str) -> Code? {
  digits = try word.strip_prefix("U+")
  number = try digits.parse_digits(16)
  Code.of(number - block_start)
}

pub proof fn slice_has_same_codes(text: [u8], start: Int, end: Int) {
  spec codes = codes_between(text, start, end)

  require 0 <= start <= end <= text.size, has_codes_at(text, start, codes)

  claim codes_between(text[start..end], 0, end - start) == codes
  claim has_codes_at(text[start..end], 0, codes)
}

pub proof fn part_of_a_run(text: [u8], from: Int, to: Int, first: Int, last: Int) {
  spec (start, end) = (from + 3 * first, from + 3 * last)

  require is_run(text, from, to), from <= start < end <= to

  claim is_run(text, start, end) and has_codes_at(text, start, codes_between(text, start, end))
  claim codes_between(text, start, end) == codes_between(text, from, to)[first..last]
}

pub proof fn encode_both(first: [Code], second: [Code]) {
  claim encoded(first + second) == encoded(first) + encoded(second)
}

pub proof fn a_run_is_its_encoding(text: [u8], start: Int, end: Int) {
  require is_run(text, start, end)
  decreases end - start
  claim text[start..end] == encoded(codes_between(text, start, end))

  if start < end - 3 { a_run_is_its_encoding(text, start, end - 3) }
}

pub proof fn find_encoding(text: [u8], start: Int, codes: [Code]) {
  require 0 <= start <= text.size - 3 * codes.size,
    text[start..start + 3 * codes.size] == encoded(codes)
  claim has_codes_at(text, start, codes)
}
