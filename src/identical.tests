import ./model
import ./samples { Sample, keys }

fn lines_of_groups(text: Str) -> List<List<Int>> {
  sample = Sample(text, ["name", "about"])
  names = Names(record_repaired_names(sample.audit()), 0)
  var members = List<u8>()
  names.find_members(text, sample.grid().column(name_column), edit members)
  groups = names.into_groups(members)
  var found = List<List<Int>>()
  groups.visit(0, groups.listing_count(), (_, _, lines) => found.push(copy lines))
  found
}

table Name           | keys: Str {
  correct            | "น tho am"
  misordered         | "น am tho"
  lookalike          | "น nikhahit tho า"
  other_tone         | "น ek am"
  other_doubled      | "น ek ek am"
  doubtful           | "แ ม ek tho"
  doubtful_and_clear | "เ เ ม ek tho"
  empty              | ""
}

test "listings are grouped if a repair makes their names the same" {
  (correct, slip) = (keys("น tho am"), keys("น am tho"))
  expect lines_of_groups("name,about\n{correct},\nx,\n\"{slip}\",\n{correct},") == [[2, 4, 5]]
  expect lines_of_groups("name,about\n{correct},\n{correct},") == []
  expect lines_of_groups("name,about\n{slip},\n\"{slip}\",") == []
  expect lines_of_groups("name,about\n{slip},{correct}") == []
  expect lines_of_groups("name,about\n{correct},{slip}") == []
}

test "the groups are those of comparing every pair" (rows: List<(Name, Name)>) {
  names = rows.map(row => keys(row.0.keys))
  repaired = names.map(name => model.repaired(name))
  var text = "name,about\n", expected = List<List<Int>>()
  for index, (name, about) in rows {
    text.add("{keys(name.keys)},{keys(about.keys)}\n")
    same =
      List.filled_by(rows.size, other => other).filter(other => repaired[other] == repaired[index])
    if same[0] == index and same.any(other => names[other] != names[index]) {
      expected.push(same.map(other => other + 2))
    }
  }

  expect lines_of_groups(text) == expected
}

test "names that hash alike are still told apart" {
  var records = List<u8>()
  packed.put_bytes(edit records, "a")
  packed.put_bytes(edit records, difference("a", "aa"))
  packed.put_number(edit records, 2)
  names = Names(records, 0)
  expect names.slots[names.slot_for(hash("a", 0), "a")] != 0
  expect names.slots[names.slot_for(hash("a", 0), "b")] == 0

  others = List.filled_by(2000, number => "แ{number},\n")
  expect lines_of_groups("name,about\nเเ,\n" + others.join("")) == []
}

test "two spellings of a name have the same difference only if they're the same" {
  var spellings: List<Text> = [""]
  for _ in 0..4 {
    spellings = [""] + spellings.flat_map(text => [text + "a", text + "b"])
  }

  for name in spellings {
    expect Set.of(spellings.map(typed => difference(name, typed))).size == spellings.size
  }
}
