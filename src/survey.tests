import sim
import ./plain { Outcome }
import ./rules { Rules }
import ./samples { any_rules, any_text, keys, standard_rules }

fn Job.outcome(self, bytes: [u8]) -> Outcome {
  var repaired = List<u8>(), rows = List<u8>(), part = List<u8>()
  found = @run(:held(copy bytes), piece => repaired.extend(piece))
  for index in 0..found.part_count() {
    found.write_part(index, edit part)
    rows.extend(part)
  }

  Outcome { repaired, report: rows, needs_review: found.needs_review }
}

fn Job.agrees_with_plain_run(self, bytes: [u8]) {
  expected = plain.run(@checker, bytes, @columns) catch refusal {
    expect @outcome(bytes) fails ListingsError { line: refusal.line, message: refusal.message }
    return
  }

  expect @outcome(bytes) == expected
}

fn job(take rules: Rules, piece_bytes: PieceBytes, seed: u64 = 0) -> Job {
  Job { checker: Checker(rules), columns: ["name", "about"], piece_bytes, seed }
}

// Few enough names that they meet, and now and then a cell that's awkward to read or to report.
fn any_cell() -> Text {
  name = sim.one_of(["น tho am", "น am tho", "น tho tho am", "เ เ ม ek tho", "แ ม ek tho", "ก"])
  match Sim.below(8) {
    0 => any_text(Sim.below(80))
    1 => "\"{keys(name)}\""
    2 => "\"{sim.one_of(["=", "\"\"", ",", "\n", "\r\n", "é", " ", "\u{1}"])}{keys(name)}\""
    3 => "{"é🏨x".repeat(Sim.below(16))}{keys(name)}{"x🏨é".repeat(Sim.below(16))}"
    else => keys(name)
  }
}

fn any_listings(row_count: Size) -> List<u8> {
  var text = sim.one_of(["", "\u{feff}", "\n\r\n"]) + "about,{any_text(2)}x,\"name\""
  for _ in 0..row_count {
    text.add(sim.one_of(["\n", "\n", "\r\n", "\n\n"]))
    text.add("{any_cell()},{any_cell()},{any_cell()}")
  }

  concat([text, sim.one_of(["", "\n"])])
}

test "wherever the pieces end, the answers are the plain version's" (size: u8, seed: u64) {
  job(standard_rules(), 1 + Int(size), seed).agrees_with_plain_run(any_listings(Sim.below(40)))
}

test "with any table, the answers are the plain version's" (size: u8, seed: u64) {
  job(any_rules(), 1 + Int(size), seed).agrees_with_plain_run(any_listings(Sim.below(20)))
}

test "a damaged file is refused for the mistake that the plain version finds" (size: u8) {
  checking = job(standard_rules(), 1 + Int(size))
  for _ in 0..10 {
    var bytes = any_listings(Sim.below(8))
    for _ in 0..1 + Sim.below(2) {
      bytes.insert(Sim.below(bytes.size + 1), sim.one_of(['"', '"', ',', '\r', '\n', u8(0xe0)]))
    }

    checking.agrees_with_plain_run(bytes)
  }
}

test "a file with no listings gets the plain version's answer" {
  checking = job(standard_rules(), each(1, 2, 100))
  for text in ["", "\u{feff}", "\n\r\n\n", "\u{feff}\n\n", "\r", "name,about", "\n\nabout,name\n"] {
    checking.agrees_with_plain_run(text)
  }
}

test "a report in several parts is the plain version's" {
  rows =
    List.filled_by(1100, at => "{"x".repeat(at % 7 * 20)}{if at % 3 == 0 { "แ" } else { "เเ" }},\n")
  job(standard_rules(), 4096).agrees_with_plain_run("name,about\n" + rows.join(""))
}
