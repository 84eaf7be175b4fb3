import sim
import system { FakeDisk }
import ./plain { Outcome }
import ./rules { Rules }
import ./samples { any_rules, any_text, keys, standard_rules }

locked port Output = Written { add, contents }

type Written { bytes: List<u8> = [] }

fn Written.add(edit self, piece: [u8]) { @bytes.extend(piece) }
fn Written.contents(self) -> List<u8> { @bytes }

fn Survey.outcome(self, take repaired: List<u8>) -> Outcome {
  report = List.filled_by(@part_count(), part => @report_part(part)).flatten()
  Outcome { repaired, report, needs_review: @needs_review }
}

fn Job.outcome_on_cores(self, bytes: [u8]) -> Outcome {
  with Output = Written {} {
    found = @run(:held(copy bytes), piece => Output.add(piece))
    found.outcome(Output.contents())
  }
}

fn Job.outcome_in_order(self, bytes: [u8]) -> Outcome {
  var repaired = List<u8>()
  found = @run_in_order(:held(copy bytes), piece => repaired.extend(piece))
  found.outcome(repaired)
}

fn Job.agrees_with_plain_run(self, bytes: [u8]) {
  expected = plain.run(@checker, bytes, @columns) catch refusal {
    ListingsError { line, message } = refusal
    expect @outcome_on_cores(bytes) fails ListingsError { line, message }
    expect @outcome_in_order(bytes) fails ListingsError { line, message }
    return
  }

  expect @outcome_on_cores(bytes) == expected
  expect @outcome_in_order(bytes) == expected
}

fn job(take rules: Rules, piece_bytes: PieceBytes, seed: u64 = 0) -> Job {
  Job { checker: Checker(rules), columns: ["name", "about"], piece_bytes, seed }
}

// Few enough names that they meet, and now and then a cell that's awkward to read or to report.
fn any_cell() -> Text {
  name = sim.one_of(["น tho am", "น am tho", "น tho tho am", "เ เ ม ek tho", "แ ม ek tho", "ก"])
  match Sim.below(8) {
    0 => any_text(Sim.below(80))
    1 => "\"{keys(name)}\""
    2 => "\"{sim.one_of(["=", "\"\"", ",", "\n", "\r\n", "é", " ", "\u{1}"])}{keys(name)}\""
    3 => "{"é🏨x".repeat(Sim.below(16))}{keys(name)}{"x🏨é".repeat(Sim.below(16))}"
    else => keys(name)
  }
}

fn any_listings(row_count: Size) -> List<u8> {
  var text = sim.one_of(["", "\u{feff}", "\n\r\n"]) + "about,{any_text(2)}x,\"name\""
  for _ in 0..row_count {
    text.add(sim.one_of(["\n", "\n", "\r\n", "\n\n"]))
    text.add("{any_cell()},{any_cell()},{any_cell()}")
  }

  concat([text, sim.one_of(["", "\n"])])
}

test "wherever the pieces end, the answers are the plain version's" (size: u8, seed: u64) {
  job(standard_rules(), 1 + Int(size), seed).agrees_with_plain_run(any_listings(Sim.below(40)))
}

test "with any table, the answers are the plain version's" (size: u8, seed: u64) {
  job(any_rules(), 1 + Int(size), seed).agrees_with_plain_run(any_listings(Sim.below(20)))
}

test "a damaged file is refused for the mistake that the plain version finds" (size: u8) {
  checking = job(standard_rules(), 1 + Int(size))
  for _ in 0..10 {
    var bytes = any_listings(Sim.below(8))
    for _ in 0..1 + Sim.below(2) {
      bytes.insert(Sim.below(bytes.size + 1), sim.one_of(['"', '"', ',', '\r', '\n', u8(0xe0)]))
    }

    checking.agrees_with_plain_run(bytes)
  }
}

test "a file with no listings gets the plain version's answer" {
  checking = job(standard_rules(), each(1, 2, 100))
  for text in ["", "\u{feff}", "\n\r\n\n", "\u{feff}\n\n", "\r", "name,about", "\n\nabout,name\n"] {
    checking.agrees_with_plain_run(text)
  }
}

test "a report in several parts is the plain version's" {
  rows =
    List.filled_by(3000, at => "{"x".repeat(at % 7 * 20)}{if at % 3 == 0 { "แ" } else { "เเ" }},\n")
  job(standard_rules(), 65_536).agrees_with_plain_run("name,about\n" + rows.join(""))
}

test "cores that finish in any order give the same file, and the same first mistake" {
  checking = job(standard_rules(), 12)
  text = "name,about\n" + "เเ,\nแ,เเเ\n".repeat(3) + each("", "a\n\"a\"b,\n" + "a,a,a\n".repeat(4))
  simulate(only: [], () => checking.agrees_with_plain_run(text))
}

test "a file that changes between the passes is noticed"
    with Fs, Disk, FileInfo, FileControl = FakeDisk.new() {
  io.save("in", "name,about\nเเ,\nแ,\n")
  source = pieces.open("in", 12)
  expect job(standard_rules(), 12).run_in_order(source, piece => {
    if piece == "แ,\n".bytes { io.open_to_write("in").resize(each(0, 11, 13)) }
  }) fails io.Error { reason: :changed, .. }
}

fn any_version(path: Path) -> Source {
  io.save(path, any_listings(Sim.below(8)))
  :file(io.open(path))
}

// A run only asks whether the file has changed at its end, so it has to get that far.
test "a run ends in a survey or a refusal, whichever version each pass reads" (size: u8)
    with Fs, Disk, FileInfo, FileControl = FakeDisk.new() {
  checking = job(standard_rules(), 1 + Int(size))
  for _ in 0..5 {
    {
      header = any_version("a").read_header(checking.columns, checking.piece_bytes)
      tally = checking.check_on_cores(any_version("b"), header, _ => {})
      _ = checking.finish(any_version("c"), header, tally)
    } catch ListingsError(_) {}
  }
}
