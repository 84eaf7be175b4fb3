import sim
import ./model
import ./samples { Sample, any_text, keys }

fn repaired_file(text: Str, columns: [Text]) -> Text {
  sample = Sample(text, columns)
  sample.repaired_by(sample.audit().into_findings())
}

test "only the chosen columns are repaired, and every other byte is kept" {
  (slip, mended) = (keys("ม ek ek"), keys("ม ek"))
  text =
    "\u{feff}{slip},name,about\r\n{slip},\"{slip} \"\"{slip}\"\"\",{slip}\r\n\n\"1\",{slip},{slip}"
  expect repaired_file(text, ["name"])
    == "\u{feff}{slip},name,about\r\n{slip},\"{mended} \"\"{mended}\"\"\",{slip}\r\n\n\"1\",{mended},{slip}"
  expect repaired_file(text, ["name", "about"])
    == "\u{feff}{slip},name,about\r\n{slip},\"{mended} \"\"{mended}\"\"\",{mended}\r\n\n\"1\",{mended},{mended}"
}

test "a doubtful case in another column needs no review" {
  text = "name,about\nก,{keys("ม ek tho")}\n"
  expect not Sample(text, ["name"]).audit().needs_review()
  expect Sample(text, ["name", "about"]).audit().needs_review()
}

test "each name is repaired as the model would repair it alone" (row_count: u8) {
  var text = "id,name\n", expected = "id,name\n"
  for _ in 0..row_count {
    (id, name) = (any_text(3), any_text(Sim.below(8)))
    text.add("{id},{name}\n")
    expected.add("{id},{model.repaired(name)}\n")
  }

  expect repaired_file(text, ["name"]) == expected
}
