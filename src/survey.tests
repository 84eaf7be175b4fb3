import csv
import sim
import system { FakeDisk }
import ./answer_sheets
import ./documents { Document }
import ./plain { Outcome }
import ./rules { Rules }
import ./samples { any_rules, any_text, keys, standard_rules }
import ./thai

locked port Output = Written { add, contents }

type Written { bytes: List<u8> = [] }

fn Written.add(edit self, piece: [u8]) { @bytes.extend(piece) }
fn Written.contents(self) -> List<u8> { @bytes }

fn bytes_of<D: Document>(document: D) -> List<u8> {
  var written = List<u8>()
  documents.write(document, rows => written.extend(rows))
  written
}

fn rows_of(document: List<u8>?) -> List<List<Text>> {
  csv.rows((document else panic("it wasn't wanted")).utf8_lossy(), ',')[1..]
}

fn Job.outcome(self, found: Survey, take repaired: List<u8>) -> Outcome {
  Outcome {
    repaired,
    report: if @wanted is :sheet { none } else { bytes_of(@report(found)) },
    sheet: if @wanted is :report { none } else { bytes_of(@sheet(found)) },
    needs_review: found.needs_review,
  }
}

fn Job.outcome_on_cores(self, bytes: [u8]) -> Outcome {
  with Output = Written {} {
    found = @run(:held(copy bytes), piece => Output.add(piece))
    @outcome(found, Output.contents())
  }
}

fn Job.outcome_in_order(self, bytes: [u8]) -> Outcome {
  var repaired = List<u8>()
  found = @run_in_order(:held(copy bytes), piece => repaired.extend(piece))
  @outcome(found, repaired)
}

fn Job.agrees_with_plain_run(self, bytes: [u8], said: [plain.Answer] = []) {
  expected = plain.run(@checker, bytes, @columns, said, @wanted) catch refusal {
    ListingsError { line, message } = refusal
    expect @outcome_on_cores(bytes) fails ListingsError { line, message }
    expect @outcome_in_order(bytes) fails ListingsError { line, message }
    return
  }

  expect @outcome_on_cores(bytes) == expected
  expect @outcome_in_order(bytes) == expected
}

fn job(take rules: Rules, piece_bytes: PieceBytes, seed: u64 = 0) -> Job {
  Job { checker: Checker(rules), columns: ["name", "about"], piece_bytes, seed }
}

// Few enough names that they meet, and now and then a cell that's awkward to read or to report.
fn any_cell() -> Text {
  name = sim.one_of(["น tho am", "น am tho", "น tho tho am", "เ เ ม ek tho", "แ ม ek tho", "ก"])
  match Sim.below(8) {
    0 => any_text(Sim.below(80))
    1 => "\"{keys(name)}\""
    2 => "\"{sim.one_of(["=", "\"\"", ",", "\n", "\r\n", "é", " ", "\u{1}"])}{keys(name)}\""
    3 => "{"é🏨x".repeat(Sim.below(16))}{keys(name)}{"x🏨é".repeat(Sim.below(16))}"
    else => keys(name)
  }
}

fn any_listings(row_count: Size) -> List<u8> {
  var text = sim.one_of(["", "\u{feff}", "\n\r\n"]) + "about,{any_text(2)}x,\"name\""
  for _ in 0..row_count {
    text.add(sim.one_of(["\n", "\n", "\r\n", "\n\n"]))
    text.add("{any_cell()},{any_cell()},{any_cell()}")
  }

  concat([text, sim.one_of(["", "\n"])])
}

test "wherever the pieces end, the file and report are the plain version's" (size: u8, seed: u64) {
  job(standard_rules(), 1 + Int(size), seed).agrees_with_plain_run(any_listings(Sim.below(40)))
}

test "with any table, the file and report are the plain version's" (size: u8, seed: u64) {
  job(any_rules(), 1 + Int(size), seed).agrees_with_plain_run(any_listings(Sim.below(20)))
}

test "a damaged file is refused for the mistake that the plain version finds" (size: u8) {
  checking = job(standard_rules(), 1 + Int(size))
  for _ in 0..10 {
    var bytes = any_listings(Sim.below(8))
    for _ in 0..1 + Sim.below(2) {
      bytes.insert(Sim.below(bytes.size + 1), sim.one_of(['"', '"', ',', '\r', '\n', u8(0xe0)]))
    }

    checking.agrees_with_plain_run(bytes)
  }
}

test "a file with no listings gets the plain version's result" {
  checking = job(standard_rules(), each(1, 2, 100))
  for text in ["", "\u{feff}", "\n\r\n\n", "\u{feff}\n\n", "\r", "name,about", "\n\nabout,name\n"] {
    checking.agrees_with_plain_run(text)
  }
}

test "a report in several parts is the plain version's" {
  rows =
    List.filled_by(3000, at => "{"x".repeat(at % 7 * 20)}{if at % 3 == 0 { "แ" } else { "เเ" }},\n")
  job(standard_rules(), 65_536).agrees_with_plain_run("name,about\n" + rows.join(""))
}

test "cores that finish in any order give the same file, and the same first mistake" {
  checking = job(standard_rules(), 12)
  text = "name,about\n" + "เเ,\nแ,เเเ\n".repeat(3) + each("", "a\n\"a\"b,\n" + "a,a,a\n".repeat(4))
  simulate(only: [], () => checking.agrees_with_plain_run(text))
}

test "a file that changes between the passes is noticed"
    with Fs, Disk, FileInfo, FileControl = FakeDisk.new() {
  io.save("in", "name,about\nเเ,\nแ,\n")
  source = pieces.open("in", 12)
  expect job(standard_rules(), 12).run_in_order(source, piece => {
    if piece == "แ,\n".bytes { io.open_to_write("in").resize(each(0, 11, 13)) }
  }) fails io.Error { reason: :changed, .. }
}

fn any_version(path: Path) -> Source {
  io.save(path, any_listings(Sim.below(8)))
  :file(io.open(path))
}

// A run only asks whether the file has changed at its end, so it has to get that far.
test "a run ends in a survey or a refusal, whichever version each pass reads" (size: u8)
    with Fs, Disk, FileInfo, FileControl = FakeDisk.new() {
  checking = job(standard_rules(), 1 + Int(size))
  for _ in 0..5 {
    {
      header = any_version("a").read_header(checking.columns, checking.piece_bytes)
      tally = checking.check_on_cores(any_version("b"), header, _ => {})
      _ = checking.finish(any_version("c"), header, tally)
    } catch ListingsError(_) {}
  }
}

// Short phrases, so that the same doubts come up again, and some cells are only a mark.
fn any_doubtful_cell() -> Text {
  match Sim.below(5) {
    0 => any_cell()
    1 => sim.one_of([keys("ek"), "\"{keys("tho")}\"", "\"\"", "007", keys("007 ek")])
    else => any_text(Sim.below(5))
  }
}

// With any table, and one column or three.
fn any_job_and_listings(piece_bytes: PieceBytes) -> (Job, Text) {
  var checking = job(if Sim.below(2) == 0 { standard_rules() } else { any_rules() }, piece_bytes)
  width = sim.one_of([1, 3])
  if width == 1 { checking.columns = ["name"] }
  var text: Text = if width == 1 { "name" } else { "about,id,name" }
  for _ in 0..Sim.below(25) {
    text.add(sim.one_of(["\n", "\r\n"]) + List.filled_by(width, _ => any_doubtful_cell()).join(","))
  }

  (checking, text + sim.one_of(["", "\n"]))
}

fn Job.ask(self, text: [u8]) -> List<List<Text>> {
  rows_of(Job { ..self, wanted: :sheet }.outcome_in_order(text).sheet)
}

// Answers these questions in every way that a reviewer can, and gives the job that sheet.
fn Job.fill_in(edit self, asked: [List<Text>]) -> List<plain.Answer> {
  var sheet = "phrase,answer,suggestions\n", said = List<plain.Answer>()
  for at, row in asked {
    (phrase, suggested) = (row[0], row[2])
    var choices: List<(Text, Text?)> = [("keep", none), ("ข", "ข"), ("ขวบขวบ", "ขวบขวบ")]
    if thai.decode(phrase).all(code => @checker.is_mark(code)) { choices.push(("drop", "")) }
    words = suggested.words().list()
    for entry in words.chunks(2) { choices.push((entry[0], entry[1].replace("drop", ""))) }

    (typed, replacement) = sim.one_of(choices)
    sheet.add("{phrase},{typed},{suggested}\n")
    said.push(plain.Answer { phrase, replacement, source: "sheet:{at + 2}" })
  }

  answer_sheets.read(edit @answers, @checker, "sheet", sheet)
  said
}

test "with some answers, the file, report and questions are the plain version's" (size: u8) {
  (fresh, text) = any_job_and_listings(1 + Int(size))
  var checking = fresh
  said = checking.fill_in(checking.ask(text).filter(_ => Sim.below(2) == 0))
  for wanted in Wanted.all { Job { ..checking, wanted }.agrees_with_plain_run(text, said) }
}

// Each of these names is one phrase, so the report's lines say which phrases it leaves for review.
test "a run's sheet asks about exactly what its report leaves for review" (size: u8) {
  names = List.filled_by(Sim.below(40), _ => thai.encode(thai.decode(any_text(Sim.below(5)))))
  text = "name,about\n" + names.map(name => "{name},\n").join("")
  var checking = Job { ..job(any_rules(), 1 + Int(size)), wanted: :both }
  _ = checking.fill_in(checking.ask(text).filter(_ => Sim.below(2) == 0))

  outcome = checking.outcome_on_cores(text)
  saved = csv.rows(outcome.repaired.utf8_lossy(), ',')
  reviews = rows_of(outcome.report).filter(row => row[0] == "review")
  var left = Map<Text, Int>()
  for at, listing in saved {
    if reviews.any(row => row[1] == "{at + 1}") { left.increment(listing[0]) }
  }

  expect rows_of(outcome.sheet).map(row => "{row[0]} {row[3]}").sorted()
    == left.map((phrase, count) => "{phrase} {count}").sorted()
}

test "a second run changes nothing, and asks just what wasn't answered" (size: u8) {
  (fresh, text) = any_job_and_listings(1 + Int(size))
  var checking = fresh
  asked = checking.ask(text)
  answered = asked.filter(_ => Sim.below(2) == 0)
  _ = checking.fill_in(answered)

  saved = checking.outcome_on_cores(text).repaired
  expect checking.outcome_on_cores(saved).repaired == saved
  expect checking.ask(saved).map(row => row[..6].join(","))
    == asked.filter(row => not answered.has(row)).map(row => row[..6].join(","))
}

test "once every question is answered, no review is left and no listing is lost" (size: u8) {
  (fresh, text) = any_job_and_listings(1 + Int(size))
  var checking = fresh
  _ = checking.fill_in(checking.ask(text))

  first = checking.outcome_on_cores(text)
  expect not first.needs_review and checking.ask(text) == []
  expect not checking.outcome_on_cores(first.repaired).needs_review
  expect csv.rows(first.repaired.utf8_lossy(), ',').size == csv.rows(text, ',').size
}

test "questions in several parts are the plain version's" {
  rows = List.filled_by(
    each(512, 700),
    at => "{thai.encode([thai.Code(1 + at % 30), thai.Code(1 + at / 30)])}ฤา,\n",
  )
  Job { ..job(standard_rules(), 1000), wanted: each(:sheet, :both) }.agrees_with_plain_run(
    "name,about\n" + rows.join("") + rows[300]
  )
}
