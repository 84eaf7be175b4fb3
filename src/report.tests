import sim

// Whichever way a row is written, it's what the CSV library would write.
fn agrees_with_library(heading: Str, contents: Str) {
  var text = List<u8>(), out = List<u8>()
  packed.pack(edit text, contents)
  (column, reason) = (Label(heading), Label("doubled mark"))
  row = Row {
    action: "repair",
    line: 1_234_567_890_123,
    column,
    reason,
    typed: [0x00, 0x4d, 0x7f],
    repaired: [],
    text,
  }

  add_row(edit out, row)
  expect out == escaped_row(row.cells()).bytes
}

const characters: List<Text> = List.filled_by(128, byte => "{Char(u8(byte))}")
  + thai.all_codes().map(code => thai.encode([code]))
  + ["é", "…", "＝", "\u{202e}"]

test "a row is the library's, with any character at either end of its text or in its heading" {
  for character in characters {
    for text in ["{character}ก", "ก{character}", "ก {character} ก", "1{character}๑"] {
      agrees_with_library("name", text)
      agrees_with_library(text, "ก")
    }

    agrees_with_library(character, "ก")
  }
}

test "a row is the library's, for text that's nearly simple" (heading: Text) {
  parts = ["ก", "๑", "฿", "1", "e", "TRUE", " ", ".", "&", "/", "(", ")", "!", "?", ":", "_", "-"]
  for _ in 0..30 {
    around = List.filled_by(2, _ => List.filled_by(Sim.below(4), _ => sim.one_of(parts)).join(""))
    text = around.join(sim.one_of(["ก", "๑", "฿"]))
    agrees_with_library("name", text)
    agrees_with_library(heading, text)
  }
}

test "a group's rows are the library's, whatever their lines" {
  (heading, contents) = (each("name", "0,0"), each("ก0", "=ก0", "ก "))
  lines: List<Int> = [2, 100, 400_638_133_393]
  var name = List<u8>(), out = List<u8>()
  packed.pack(edit name, contents)
  add_group(edit out, 10, name, lines, Label(heading))
  rows =
    lines.map(line => escaped_row(["identical", "{line}", heading, "group 10", "", "", contents]))
  expect out == rows.join("").bytes
}

test "a row is the library's, for a name that has no Thai left" {
  agrees_with_library("name", each("", "Hotel", "007", "1e5", "1/2", "1234567890123456", "TRUE"))
}
