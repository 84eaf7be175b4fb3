test "the block's characters are decoded, and its neighbors' aren't" {
  for number in 0x0d00..0x1000 {
    character = Char.of(u32(number)) else panic("these are all characters")
    expected = if 0x0e00 <= number <= 0x0e7f { Code.of(number - 0x0e00) } else { none }
    expect code_at("{character}", 0) == expected
  }
}

test "there's no character outside the text, or inside another" {
  for at in [-3, -1, 1, 2, 3, Int.max_value()] { expect code_at("ก", at) is none }
}

test "a character's last byte has to be a continuation" {
  expect code_at([0xe0, 0xb8, each(u8(0), 0x41, 0xc1, 0xe0)], 0) is none
}

test "characters read back as they were written" (codes: List<Code>) {
  expect decode(encode(codes)) == codes
  expect code_points(codes).words().filter_map(word => parse_code_point(word)) == codes
}

expect code_points(decode("น้ำ")) == "U+0E19 U+0E49 U+0E33"
expect decode("\u{e48}\u{e49}\u{e4a}\u{e4b}").all(code => is_tone(code) and tones.has(code))
expect not decode("\u{e47}\u{e4c}").any(code => is_tone(code))

test parse_code_point {
  "U+0E4d" => 0x4d
  "U+0DFF" => none
  "U+0E80" => none
  "0E01"   => none
  "U+"     => none
}
