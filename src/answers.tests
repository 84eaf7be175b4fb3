import ./samples { Sample, keys }

fn saved_with_answers(text: Str) -> Text {
  var known = Answers()
  for (phrase, outcome) in [
    ("ek", Outcome.replace([])),
    ("แ ฤ า", :replace(thai.decode("กขคงจ"))),
    ("ฤ า แ", :keep),
    ("แ ก", :replace(thai.decode("ข"))),
  ] {
    known.add(keys(phrase), Answer { outcome, source: "a:2" })
  }

  sample = Sample(text, ["name"])
  sample.repaired_by(known.apply(sample.grid(), sample.found))
}

test "an answer applies to its whole phrase, however that was typed, and only if it has a doubt" {
  expect saved_with_answers("name\nแฤา เเฤา-กแฤา แฤาก") == "name\nกขคงจ กขคงจ-กแฤา แฤาก"
  expect saved_with_answers("name\nแก เเก") == "name\nแก แก"
}

test "a kept phrase still gets its clear repairs" {
  expect saved_with_answers("name\nฤาเเ") == "name\nฤาแ"
}

test "a row that's left blank is saved as two quotes, and no other cell gets any" {
  ek = keys("ek")
  expect saved_with_answers("name\n{ek}\n{ek}\r\n\n{ek}") == "name\n\"\"\n\"\"\r\n\n\"\""
  expect saved_with_answers("name\n\"{ek}\"\n {ek}\n{ek} {ek}\n\"\n{ek}\n\"")
    == "name\n\"\"\n \n \n\"\n\n\""
  expect saved_with_answers("name,id\n{ek},\n") == "name,id\n,\n"
}
