import ./samples { standard_rules }

const small_table = "class base U+0E01\n"
  + "marks vowel U+0E31 U+0E34-U+0E3A U+0E47 U+0E4C-U+0E4E\n"
  + "marks tone U+0E48-U+0E4B\n"

test "the standard table permits a tone mark after a vowel, and not before it" {
  rules = standard_rules()
  expect rules.permits(0x01, 0x35) and rules.permits(0x35, 0x48) and rules.permits(0x01, 0x48)
  expect not rules.permits(0x48, 0x35) and not rules.permits(0x48, 0x48)
  expect not rules.permits(0x40, 0x48)
  expect rules.is_mark(0x48) and not rules.is_mark(0x01)
  expect rules.sequences[0] == Sequence { typed: [0x40, 0x40], meant: [0x41] }
  expect rules.sequences[3] == Sequence { typed: [0x24, 0x32], meant: none }
}

test "tidying keeps each mark on its own consonant" {
  rules = standard_rules()
  expect rules.tidy([0x01, 0x48, 0x35, 0x48, 0x01, 0x48]) == [0x01, 0x35, 0x48, 0x01, 0x48]
  expect rules.tidy([0x01, 0x01, 0x49, 0x48]) == [0x01, 0x01, 0x49, 0x48]
}

test "a table may have a byte-order mark, CR LF, and an order above its classes" {
  rules = parse("\u{feff}order tone after base # why\r\n\r\n" + small_table)
  expect rules.permits(0x01, 0x48) and not rules.permits(0x01, 0x34)
}

fn refusal_of(line: Str) -> Text {
  _ = parse(small_table + line) catch e {
    expect e.line == 4
    return e.message
  }

  "accepted"
}

test refusal_of {
  "clas x U+0E02"          => "expected class, marks, order, lookalike or doubtful"
  "class x"                => "expected a name and its characters"
  "class base U+0E02"      => "there's already a class base"
  "class x U+0E32-U+0E34"  => "U+0E34 is already in the class vowel"
  "class x U+0E03-U+0E02"  => "the range U+0E03-U+0E02 runs backward"
  "class x U+0041"         => `expected a character from U+0E00 to U+0E7F, and found "U+0041"`
  "class x U+0E50-U+0E7F"  => "accepted"
  "order tone after"       => "expected order MARKS after CLASS..."
  "order tone after x"     => "there's no class x"
  "order base after tone"  => "base isn't a class of marks"
  "order tone after tone"  => "tone can only follow marks that are declared above it"
  "order vowel after tone" => "vowel can only follow marks that are declared above it"
  "lookalike U+0E40"       => "expected lookalike TYPED... -> MEANT..."
  "lookalike U+0E40 ->"    => "expected at least one character"
  "doubtful"               => "expected at least one character"
  "doubtful U+0E48 U+0E34" => "write its marks once each and in order, as U+0E34 U+0E48"
}

expect parse(small_table + "doubtful U+0E40\nlookalike U+0E40 -> U+0E41") fails TableError {
  line: 5,
  message: "it's listed already",
}

test "a table has to keep the tone marks together" {
  text = each("", "class tone U+0E48-U+0E4B", "marks a U+0E48\nmarks b U+0E49-U+0E4B")
  expect parse(text) fails TableError { line: none, .. }
}

// Sara am isn't among them, since it takes room of its own, and many tables count it as a letter.
test "a table is refused exactly when it leaves out a mark that sits on a consonant" {
  nonspacing = thai.decode("กั กิ กี กึ กื กุ กู กฺ ก็ ก์ กํ ก๎".replace("ก", ""))
  others = thai.all_codes().filter(code => not thai.is_tone(code))
  for left_out in others {
    marks = thai.code_points(others.filter(code => code != left_out))
    text = "marks other {marks}\nmarks tone U+0E48-U+0E4B"
    refusal = "these sit on a consonant, and have to be marks: {thai.code_points([left_out])}"
    if nonspacing.has(left_out) {
      expect parse(text) fails TableError { line: none, message: refusal }
    } else {
      expect not parse(text).is_mark(left_out)
    }
  }
}
