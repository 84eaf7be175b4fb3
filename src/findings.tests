import ./model
import ./samples { Key, any_rules, any_text, key_names, keys, standard_rules, type_keys }

fn Checker.repair(self, text: Str) -> Text {
  var repaired = List<u8>()
  write_repaired(edit repaired, text, Span { start: 0, end: text.size }, @check(text))
  repaired.into_text() else panic("a repair broke a character")
}

fn Checker.doubtful_clusters(self, text: Str) -> List<List<u8>> {
  @check(text)
    .filter(finding => finding.verdict is :review(_))
    .map(finding => copy text.bytes[finding.span.start..finding.span.end])
}

fn repaired_keys(typed: Str) -> Text { key_names(Checker(standard_rules()).repair(keys(typed))) }

test repaired_keys {
  "เ เ ม ek ek ร i ม น nikhahit tho า" => "แ ม ek ร i ม น tho am"
  "ม ek tho เ เ ก ek ek"               => "ม ek tho แ ก ek"
  "A ek ek ก ek ii 1"                  => "A ek ek ก ii ek 1"
  ""                                   => ""
}

test "correct names have no findings" {
  names = """
    โรงแรมแม่น้ำ ริเวอร์ไซด์ กรุงเทพฯ, บ้านพักผู้ใหญ่ลี เชียงใหม่, ศรีพันธุ์ รีสอร์ท & สปา ๒๕๖๐
    เกสต์เฮ้าส์ป่าตอง ภูเก็ต, ศักดิ์สิทธิ์ อินน์, ฤๅษี โฮมสเตย์, กุ๊กกิ๊ก ก๋วยเตี๋ยว, ถ้ำค้ำคูณ ดีๆ
    Hôtel 東京 ໂຮງແຮມນ້ຳຂອງ 🏨
    """
  expect Checker(standard_rules()).check(names) == []
}

test "a repair that would make a new lookalike with its neighbor goes to review" {
  checker = Checker(rules.parse(samples.standard_table + "lookalike U+0E41 U+0E41 -> U+0E41"))
  text = each("แเเ", "เเแ")
  expect checker.check(text)
    == [Finding { span: Span { start: 0, end: 9 }, verdict: :review(:lookalike) }]
}

test "with any table, a second run makes no repairs and asks for the same reviews" (_run: u16) {
  checker = Checker(any_rules())
  text = any_text(400)
  repaired = checker.repair(text)
  expect checker.check(repaired).all(finding => finding.verdict is :review(_))
  expect checker.doubtful_clusters(repaired) == checker.doubtful_clusters(text)
}

test "with any table, two different tone marks are left alone for review" (_run: u16) {
  checker = Checker(any_rules())
  for _ in 0..20 {
    between = samples.any_marks()
    consonant =
      keys("ก") + samples.any_marks() + keys("tho") + between + keys("ek") + samples.any_marks()
    before = any_text(3)
    text = before + consonant + any_text(3)
    expect checker.repair(text).contains(consonant)
    expect checker.check(text).any(
      finding => finding.verdict == :review(:two_tones)
        and finding.span.start <= before.size
        and before.size + consonant.size <= finding.span.end
    )
  }
}

fn Checker.slips_in(self, text: Str) -> List<model.Slip> {
  @check(text).map(finding => model.Slip {
    at: finding.span.start,
    typed: text.bytes[finding.span.start..finding.span.end].utf8_lossy(),
    repaired: if finding.verdict is :repair(_, codes) { thai.encode(codes) } else { none },
  })
}

test "the findings are the model's, for every pair of Thai characters after a consonant" {
  checker = Checker(standard_rules())
  for first in thai.all_codes() {
    text = thai.all_codes().map(second => thai.encode([0x01, first, second])).join(" ")
    expect checker.slips_in(text) == model.slips_in(text)
  }
}

test "the findings are the model's, for every three keys after a consonant" {
  checker = Checker(standard_rules())
  for first in Key.all {
    for second in Key.all {
      text = Key.all.map(third => type_keys([:ko, first, second, third])).join(" ")
      expect checker.slips_in(text) == model.slips_in(text)
    }
  }
}

test "the findings are the model's, for generated text" (pressed: List<Key>) {
  text = type_keys(pressed) + any_text(400)
  expect Checker(standard_rules()).slips_in(text) == model.slips_in(text)
}

// Judges every cluster of each whole phrase, with no screen and no stretches.
fn Checker.plain_check(self, text: Str) -> List<Finding> {
  var findings = List<Finding>(), at = 0
  while at < text.size {
    if thai.code_at(text, at) is none {
      at += 1
      continue
    }

    start = at
    while thai.code_at(text, at) is not none { at += 3 }
    for cluster in clusters.split(@rules, thai.decode(text.bytes[start..at])) {
      span = Span { start: start + 3 * cluster.start, end: start + 3 * cluster.end }
      if cluster.verdict is some(found) { findings.push(Finding { span, verdict: found }) }
    }
  }

  findings
}

test "with any table, the screen misses nothing that a plain check finds" (_run: u16) {
  checker = Checker(any_rules())
  text = any_text(400)
  expect checker.check(text) == checker.plain_check(text)
}

test "the screen misses nothing when a table has more kinds than bits" {
  var table_text = copy samples.standard_table
  for code in 1..20 {
    table_text.add("doubtful {thai.code_points([Code(code), Code(code + 1)])}\n")
  }

  checker = Checker(rules.parse(table_text))
  for first in thai.all_codes() {
    text = thai.all_codes().map(second => thai.encode([first, second])).join(" ")
    expect checker.check(text) == checker.plain_check(text)
  }
}

test "with any table, repairing in place gives the same text as copying" (_run: u16) {
  checker = Checker(any_rules())
  text = any_text(60)
  var bytes = copy text.bytes
  repair_in_place(edit bytes, checker.check(text))
  expect bytes == checker.repair(text).bytes
}

test "a repair may be longer than its slip" {
  checker = Checker(rules.parse(samples.standard_table + "lookalike U+0E42 -> U+0E43 U+0E44"))
  var bytes = copy "โxเเโ".bytes
  repair_in_place(edit bytes, checker.check("โxเเโ"))
  expect bytes == "ใไxแใไ".bytes
}
