// Finds the cells of a CSV file (RFC 4180). It gives their places and doesn't copy them, so that
// the repaired file can keep every other byte.
import ./clusters { Span }
import ./utf8

// `span` leaves out the cell's own quotes, `line` is where its listing starts, and `column` is an
// index into the columns that were asked for.
pub data Cell { span: Span, line: Int, column: Size }

pub data ListingsError { line: Int, message: Text }

const byte_order_mark = "\u{feff}"
const ends_plain_cell = ascii_set(",\"\r\n")
const quote_or_newline = ascii_set("\"\n")

pub fn check_encoding(bytes: [u8]) {
  if utf8.is_valid(bytes) { return }
  invalid_at = bytes.find_invalid_utf8() else panic("the bytes aren't UTF-8")
  line = 1 + bytes[..invalid_at].count(byte => byte == '\n')
  fail ListingsError { line, message: "the text isn't UTF-8" }
}

// The cells below the headings that `columns` names, in the order of the file.
pub fn find_cells(text: [u8], columns: [Text]) -> List<Cell> {
  start = if text.starts_with(byte_order_mark) { byte_order_mark.size } else { 0 }
  var reader = Reader { text, at: start }, row = List<Span>()
  header_line = reader.read_row(edit row) else fail reader.mistake("there's no header row")
  headings = row.map(span => unescape(text[span.start..span.end]))
  for column in columns {
    count = headings.count(heading => heading == column)
    if count != 1 {
      fail ListingsError {
        line: header_line,
        message: "expected one column \"{column}\", and found {count}",
      }
    }
  }

  asked_for = headings.map(heading => columns.find(heading))
  var cells = List<Cell>()
  while reader.read_row(edit row) is some(line) {
    if row.size != headings.size {
      fail ListingsError {
        line,
        message: "expected {headings.size.with_noun("cell", "cells")}, and found {row.size}",
      }
    }

    for index, span in row {
      if asked_for[index] is some(column) { cells.push(Cell { span, line, column }) }
    }
  }

  cells
}

// What a cell's bytes stand for. A cell has quotes only as the pairs that stand for one.
pub fn unescape(contents: [u8]) -> Text { contents.utf8_lossy().replace(`""`, `"`) }

type Reader { text: [u8], at: Size, line: Int = 1 }

fn Reader.mistake(self, message: Str) -> ListingsError { ListingsError { line: @line, message } }

// Returns the line where the row starts, or none if only blank lines are left.
fn Reader.read_row(edit self, edit row: List<Span>) -> Int? {
  while @skip_line_ending() {}
  if @at == @text.size { return none }

  line = @line
  row.clear()
  loop {
    row.push(if @text.get(@at) == '"' { @read_quoted_cell() } else { @read_plain_cell() })
    if @text.get(@at) != ',' { break }
    @at += 1
  }

  if @at == @text.size or @skip_line_ending() { return line }
  fail @mistake(match @text[@at] {
    '"' => "there's a quote in a cell that isn't quoted"
    '\r' => "there's a CR with no LF"
    else => "there's text after a closing quote"
  })
}

fn Reader.skip_line_ending(edit self) -> Bool {
  match @text[@at..] {
    ['\n', ..] => @at += 1
    ['\r', '\n', ..] => @at += 2
    else => return false
  }

  @line += 1
  true
}

fn Reader.read_plain_cell(edit self) -> Span {
  start = @at
  rest = @text[start..]
  @at += rest.find_in(ends_plain_cell) else rest.size
  Span { start, end: @at }
}

fn Reader.read_quoted_cell(edit self) -> Span {
  (start, line) = (@at + 1, @line)
  @at = start
  while @text[@at..].find_in(quote_or_newline) is some(distance) {
    found = @at + distance
    @at = found + 1
    if @text[found] == '\n' {
      @line += 1
    } else if @text.get(@at) == '"' {
      @at += 1
    } else {
      return Span { start, end: found }
    }
  }

  fail ListingsError { line, message: "a quote is never closed" }
}
