import sim
import ./samples { any_rules, any_text, keys, standard_rules }

fn Lookup.plain_get(self, code: Code) -> u8 {
  if code < 64 { @low[code] } else { @high[code - 64] }
}

fn Screen.plain_suspects(self, text: [u8]) -> List<Size> {
  var suspects = List<Size>()
  for at in 0..text.size {
    code = thai.code_at(text, at) else continue
    kind = if thai.code_at(text, at - 3) is some(previous) { @kinds.plain_get(previous) } else { 1 }
    if (kind & @forbidden.plain_get(code)) != 0 { suspects.push(at) }
  }

  suspects
}

test "a doubled mark is found in every lane, across windows and at the end of the text" {
  screen = Screen(standard_rules())
  for before in 0..140 {
    for after in [0, 1, 2, 70] {
      text = "x".repeat(before) + keys("ก ek ek") + "x".repeat(after)
      expect screen.find_suspects(text) == [before + 6]
    }
  }
}

test "most correct text has no suspects" {
  text = "โรงแรมที่พักผู้ใหญ่ บ้านเก่า ศักดิ์ ศรีพันธุ์ ภูเก็ต ทองคำ ໂຮງແຮມນ້ຳ Hôtel"
  expect Screen(standard_rules()).find_suspects(text) == []
}

test "a character that's cut off isn't a suspect" {
  expect Screen(rules.parse(samples.standard_table + "doubtful U+0E40")).find_suspects([0xe0, 0xb9])
    == []
}

test "the vector code agrees with a plain loop, on any bytes" (start: List<u8>, end: List<u8>) {
  screen = Screen(any_rules())
  text = concat([start, any_text(Sim.below(200)), end])
  expect screen.find_suspects(text) == screen.plain_suspects(text)
}

test "a second look clears sara am after a tone mark, but only if a consonant carries them" {
  rules = standard_rules()
  screen = Screen(rules)
  expect screen.find_suspects(keys("น tho am")) == [6]
  expect screen.clears(rules, keys("น tho am"), 6)
  expect not screen.clears(rules, keys("น i tho am"), 9)
  expect not screen.clears(rules, keys("A tho am"), 4)
}

test "the vector code agrees with a plain loop, across the edge of a block" (shift: u8) {
  screen = Screen(any_rules())
  text = any_text(30) + "x".repeat(block_bytes - 300 + shift) + any_text(Sim.below(100))
  expect screen.find_suspects(text) == screen.plain_suspects(text)
}
