// Tables and text that the tests of several modules use.
import ./rules { Rules }

pub const standard_table: Str = embed "../rules/thai.rules"

pub fn standard_rules() -> Rules {
  rules.parse(standard_table) catch e { panic("{e.message}") }
}

// Tests name their marks, since the order of marks can't be seen in the text itself.
table Mark | text: Str {
  am       | "\u{e33}"
  i        | "\u{e34}"
  ii       | "\u{e35}"
  u        | "\u{e38}"
  uu       | "\u{e39}"
  taikhu   | "\u{e47}"
  ek       | "\u{e48}"
  tho      | "\u{e49}"
  karan    | "\u{e4c}"
  nikhahit | "\u{e4d}"
}

// The text that keystrokes such as "น tho am" give.
pub fn keys(names: Str) -> Text {
  names.words().map(name => Mark.from_name(name)?.text else name).join("")
}

pub fn key_names(text: Str) -> Text {
  text.char_list()
    .map(key => if Mark.all.first_where(mark => mark.text == "{key}") is some(mark) {
      "{mark.name}"
    } else {
      "{key}"
    })
    .join(" ")
}
