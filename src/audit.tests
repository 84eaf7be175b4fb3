import sim
import ./findings { Checker }
import ./model
import ./samples { any_text, keys, standard_rules }

fn audit_of(text: Str, columns: [Text]) -> Audit {
  rows = listings.Rows { text: text.bytes, line: 1 }
  header = rows.read_header(columns) else panic("there's no header")
  Audit(text, rows.grid(header), Checker(standard_rules()).check(text))
}

fn repaired_file(text: Str, columns: [Text]) -> Text {
  var file = copy text.bytes
  findings.repair_in_place(edit file, audit_of(text, columns).into_findings())
  file.into_text() else panic("a repair broke a character")
}

test "only the chosen columns are repaired, and every other byte is kept" {
  (slip, mended) = (keys("ม ek ek"), keys("ม ek"))
  text =
    "\u{feff}{slip},name,about\r\n{slip},\"{slip} \"\"{slip}\"\"\",{slip}\r\n\n\"1\",{slip},{slip}"
  expect repaired_file(text, ["name"])
    == "\u{feff}{slip},name,about\r\n{slip},\"{mended} \"\"{mended}\"\"\",{slip}\r\n\n\"1\",{mended},{slip}"
  expect repaired_file(text, ["name", "about"])
    == "\u{feff}{slip},name,about\r\n{slip},\"{mended} \"\"{mended}\"\"\",{mended}\r\n\n\"1\",{mended},{mended}"
}

test "a doubtful case in another column needs no review" {
  text = "name,about\nก,{keys("ม ek tho")}\n"
  expect not audit_of(text, ["name"]).needs_review()
  expect audit_of(text, ["name", "about"]).needs_review()
}

test "each name is repaired as the model would repair it alone" (row_count: u8) {
  var text = "id,name\n", expected = "id,name\n"
  for _ in 0..row_count {
    (id, name) = (any_text(3), any_text(Sim.below(8)))
    text.add("{id},{name}\n")
    expected.add("{id},{model.repaired(name)}\n")
  }

  expect repaired_file(text, ["name"]) == expected
}
