// Tables, text and listings that the tests of several modules use.
import sim
import ./audit { Audit }
import ./findings { Checker, Finding }
import ./listings { Grid, Header, Rows }
import ./rules { Rules }
import ./thai { Code }

pub const standard_table: Str = embed "../rules/thai.rules"

pub fn standard_rules() -> Rules {
  rules.parse(standard_table) catch e { panic("{e.message}") }
}

// Tests name their marks, since the order of marks can't be seen in the text itself. So few keys
// are drawn that generated text is full of slips, and generated tables have rules that interact.
pub table Key | text: Str | is_mark: Bool | is_drawn: Bool {
  ko          | "ก"       | false         | true
  no          | "น"       | false         | true
  ru          | "ฤ"       | false         | true
  e           | "เ"       | false         | true
  ae          | "แ"       | false         | true
  aa          | "า"       | false         | true
  am          | "\u{e33}" | true          | true
  i           | "\u{e34}" | true          | true
  ii          | "\u{e35}" | true          | false
  u           | "\u{e38}" | true          | true
  uu          | "\u{e39}" | true          | false
  taikhu      | "\u{e47}" | true          | false
  ek          | "\u{e48}" | true          | true
  tho         | "\u{e49}" | true          | true
  karan       | "\u{e4c}" | true          | true
  nikhahit    | "\u{e4d}" | true          | true
  space       | " "       | false         | true
  lao_ek      | "\u{ec8}" | false         | true
}

const marks: List<Key> = Key.all.filter(key => key.is_mark)
const drawn_keys: List<Key> = Key.all.filter(key => key.is_drawn)

// The text that keystrokes such as "น tho am" give.
pub fn keys(names: Str) -> Text {
  names.words().map(name => Key.from_name(name)?.text else name).join("")
}

pub fn key_names(text: Str) -> Text {
  text.char_list()
    .map(key => if marks.first_where(mark => mark.text == "{key}") is some(mark) {
      "{mark.name}"
    } else {
      "{key}"
    })
    .join(" ")
}

pub fn type_keys(pressed: [Key]) -> Text { pressed.map(key => key.text).join("") }

pub fn any_text(key_count: Size) -> Text {
  type_keys(List.filled_by(key_count, _ => sim.one_of(drawn_keys)))
}

pub fn any_marks() -> Text {
  type_keys(List.filled_by(Sim.below(3), _ => sim.one_of(marks)))
}

pub fn any_codes(alphabet: [Code], longest: Size) -> List<Code> {
  List.filled_by(1 + Sim.below(longest), _ => sim.one_of(alphabet))
}

// A line of a table, which makes that sequence doubtful or a lookalike.
pub fn any_line_for(typed: [Code], alphabet: [Code]) -> Text {
  if Sim.below(3) == 0 { return "doubtful {thai.code_points(typed)}\n" }
  "lookalike {thai.code_points(typed)} -> {thai.code_points(any_codes(alphabet, 3))}\n"
}

// It's the same table if the line would be refused.
pub fn with_line(table_text: Str, line: Str) -> Text {
  _ = rules.parse(table_text + line) catch _ { return table_text }
  table_text + line
}

// The standard table, with up to eight more sequences and orders that may make no sense.
pub fn any_table(alphabet: [Code], longest_sequence: Size) -> Text {
  classes = ["consonant", "sara_u", "sara_i", "tone", "thanthakhat", "nikhahit", "sara_am"]
  var text = copy standard_table
  for _ in 0..Sim.below(9) {
    line = if Sim.below(4) == 0 {
      "order {sim.one_of(classes)} after {sim.one_of(classes)}\n"
    } else {
      any_line_for(any_codes(alphabet, longest_sequence), alphabet)
    }

    text = with_line(text, line)
  }

  text
}

pub fn any_rules() -> Rules {
  rules.parse(any_table(thai.decode(type_keys(drawn_keys)), 3)) catch e { panic("{e.message}") }
}

// A whole file of listings, and what the standard table finds in it.
pub data Sample { text: [u8], header: Header, found: List<Finding> }

pub fn Sample.new(text: Str, columns: [Text]) -> Sample {
  rows = Rows { text: text.bytes, line: 1 }
  header = rows.read_header(columns) else panic("there's no header")
  Sample { text: text.bytes, header, found: Checker(standard_rules()).check(text) }
}

pub fn Sample.grid(self) -> Grid { Rows { text: @text, line: 1 }.grid(@header) }
pub fn Sample.audit(self) -> Audit { Audit(@text, @grid(), @found) }

pub fn Sample.repaired_by(self, chosen: [Finding]) -> Text {
  var file = copy @text
  findings.repair_in_place(edit file, chosen)
  file.into_text() else panic("a change broke a character")
}
