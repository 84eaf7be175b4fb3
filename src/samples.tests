// Tables and text that the tests of several modules use.
import sim
import ./rules { Rules }
import ./thai

pub const standard_table: Str = embed "../rules/thai.rules"

pub fn standard_rules() -> Rules {
  rules.parse(standard_table) catch e { panic("{e.message}") }
}

// Tests name their marks, since the order of marks can't be seen in the text itself.
table Mark | text: Str {
  am       | "\u{e33}"
  i        | "\u{e34}"
  ii       | "\u{e35}"
  u        | "\u{e38}"
  uu       | "\u{e39}"
  taikhu   | "\u{e47}"
  ek       | "\u{e48}"
  tho      | "\u{e49}"
  karan    | "\u{e4c}"
  nikhahit | "\u{e4d}"
}

// The text that keystrokes such as "น tho am" give.
pub fn keys(names: Str) -> Text {
  names.words().map(name => Mark.from_name(name)?.text else name).join("")
}

pub fn key_names(text: Str) -> Text {
  text.char_list()
    .map(key => if Mark.all.first_where(mark => mark.text == "{key}") is some(mark) {
      "{mark.name}"
    } else {
      "{key}"
    })
    .join(" ")
}

// With so few keys, generated text is full of slips, and generated tables have rules that interact.
pub table Key | text: Str {
  ko          | "ก"
  no          | "น"
  ru          | "ฤ"
  e           | "เ"
  ae          | "แ"
  aa          | "า"
  am          | "\u{e33}"
  i           | "\u{e34}"
  u           | "\u{e38}"
  ek          | "\u{e48}"
  tho         | "\u{e49}"
  karan       | "\u{e4c}"
  nikhahit    | "\u{e4d}"
  space       | " "
  lao_ek      | "\u{ec8}"
}

pub fn type_keys(pressed: [Key]) -> Text { pressed.map(key => key.text).join("") }

fn any_sequence() -> Text {
  thai_keys = Key.all.filter(key => key is not :space | :lao_ek)
  thai.code_points(
    thai.decode(type_keys(List.filled_by(1 + Sim.below(3), _ => sim.one_of(thai_keys))))
  )
}

// The standard table, with up to eight more lookalikes and orders that may make no sense.
pub fn any_rules() -> Rules {
  classes = ["consonant", "sara_u", "sara_i", "tone", "thanthakhat", "nikhahit", "sara_am"]
  var text = copy standard_table
  for _ in 0..Sim.below(9) {
    line = match Sim.below(4) {
      0 => "order {sim.one_of(classes)} after {sim.one_of(classes)}\n"
      1 => "doubtful {any_sequence()}\n"
      else => "lookalike {any_sequence()} -> {any_sequence()}\n"
    }

    _ = rules.parse(text + line) catch _ { continue }
    text.add(line)
  }

  rules.parse(text) catch e { panic("{e.message}") }
}

pub fn any_text(key_count: Size) -> Text {
  type_keys(List.filled_by(key_count, _ => sim.one_of(Key.all)))
}

pub fn any_marks() -> Text {
  List.filled_by(Sim.below(3), _ => sim.one_of(Mark.all).text).join("")
}
