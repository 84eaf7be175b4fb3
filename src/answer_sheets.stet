// Reads a sheet that a reviewer has filled in, and checks each answer, whether or not it's needed.
import ./answers { Answer, Answers, Conflict, Outcome }
import ./findings { Checker }
import ./listings { Cell, Grid, ListingsError, Rows }
import ./phrases
import ./suggestions
import ./thai { Code }

// `source` is the sheet's name and line, as FILE:LINE.
pub data SheetError { source: Text, message: Text }

table Mistake    | message: Str {
  foreign_phrase | "the phrase isn't all Thai"
  unknown_answer | "expected Thai characters alone, drop, keep or a suggestion's number"
  no_suggestion  | "the row has no suggestion with that number"
  flawed_answer  | "the answer has a slip or a doubt of its own"
  dropped_letter | "only a phrase that's all marks can be dropped"
  no_consonant   | "the phrase has a consonant and the answer has none; choose a suggestion with 0-9"
}

pub fn read(edit known: Answers, checker: Checker, name: Str, bytes: [u8]) fails SheetError {
  rows = answered_rows(bytes) catch e {
    fail SheetError { source: "{name}:{e.line}", message: e.message }
  }

  for row in rows {
    source = "{name}:{row.line}"
    add_row(edit known, checker, row, source) catch e {
      message: Text = match e {
        Mistake(mistake) => mistake.message
        Conflict(conflict) => "the phrase has a different answer at {conflict.earlier_source}"
      }

      fail SheetError { source, message }
    }
  }
}

// Whether it can be read as a sheet, and has anything in an `answer` cell, valid or not.
pub fn has_answers(bytes: [u8]) -> Bool {
  with_grid(
    bytes,
    grid => Column.answer.cells(grid).any(cell => is_filled(cell)),
  ) catch ListingsError(_) {
    false
  }
}

// Each is named as its heading is. A sheet may lack the last.
type Column = phrase | answer | suggestions

fn Column.cells(self, grid: Grid) -> List<Cell> { grid.column(Int(self)) }

fn with_grid<T: Owned>(bytes: [u8], use: fn(Grid) -> T) -> T fails ListingsError {
  listings.check_encoding(bytes, 1)
  sheet = Rows { text: bytes, line: 1 }
  columns =
    Column.all.filter(column => column is not :suggestions or sheet.has_heading(column.name))
  header = sheet.read_header(columns.map(column => "{column.name}"))
    else fail listings.missing_header(1 + bytes.count(byte => byte == '\n'))
  use(sheet.grid(header))
}

fn is_filled(cell: Cell) -> Bool { cell.span.start < cell.span.end }

fn text_of(cell: Cell, grid: Grid) -> Text { listings.unescape(cell.contents(grid.text)) }

type Row { line: Int, phrase: Text, answer: Text, suggestions: Text }

fn answered_rows(bytes: [u8]) -> List<Row> fails ListingsError {
  with_grid(bytes, grid => {
    (asked, suggested) = (Column.phrase.cells(grid), Column.suggestions.cells(grid))
    var rows = List<Row>()
    for at, answer in Column.answer.cells(grid) {
      if not is_filled(answer) { continue }
      rows.push(Row {
        line: answer.line,
        phrase: text_of(asked[at], grid),
        answer: text_of(answer, grid),
        suggestions: if suggested.is_empty() { "" } else { text_of(suggested[at], grid) },
      })
    }

    rows
  })
}

fn add_row(edit known: Answers, checker: Checker, row: Row, source: Str) {
  if not is_all_thai(row.phrase) { fail Mistake.foreign_phrase }
  found = checker.check(row.phrase)
  phrase = phrases.whole(row.phrase, found).repaired()
  known.add(phrase, Answer { outcome: row.outcome(checker, thai.decode(phrase)), source })
}

// The answer as it was typed, or the suggestion that its number chooses.
fn Row.spelled_out(self) -> Str? {
  number = @answer.parse_digits(10) else return @answer
  suggestions.entry(@suggestions, number)
}

fn Row.outcome(self, checker: Checker, phrase: [Code]) -> Outcome fails Mistake {
  // No answer brings in a slip or a doubt, and `drop` never removes a letter.
  claim if succeeds {
    @spelled_out() is some(said) and match result {
      :keep => said == "keep"
      :replace(codes) => if said == "drop" {
        codes.size == 0 and every code in phrase { checker.is_mark(code) }
      } else {
        codes == thai.decode(said) and checker.check(said).size == 0
      }
    }
  }

  // A phrase only loses all of its consonants by `drop` or by a suggestion's number.
  claim if succeeds and result is :replace(codes) and any code in phrase { 0x01 <= code <= 0x2e } {
    @answer == "drop"
      or @answer.parse_digits(10) is not none
      or any code in codes { 0x01 <= code <= 0x2e }
  }

  said = @spelled_out() else fail Mistake.no_suggestion
  if said == "keep" { return :keep }
  if said == "drop" {
    if not phrase.all(code => checker.is_mark(code)) { fail Mistake.dropped_letter }
    return :replace([])
  }

  (codes, is_typed_out) = (thai.decode(said), said == @answer)
  if not is_all_thai(said) { fail Mistake.unknown_answer }
  if not checker.check(said).is_empty() { fail Mistake.flawed_answer }
  if is_typed_out and loses_consonants(phrase, codes) { fail Mistake.no_consonant }
  :replace(codes)
}

// If it's typed out, such an answer was probably meant as a number, with the keyboard set to Thai.
fn loses_consonants(phrase: [Code], answer: [Code]) -> Bool {
  phrase.any(code => thai.is_consonant(code)) and not answer.any(code => thai.is_consonant(code))
}

fn is_all_thai(text: Str) -> Bool {
  not text.is_empty() and thai.decode(text).size * thai.char_bytes == text.size
}
