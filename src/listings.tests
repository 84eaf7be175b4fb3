import csv
import sim

// Also checks that the vector scan and the plain reader agree.
fn find_cells(text: Str, columns: [Text]) -> List<Cell> {
  rows = Rows { text: text.bytes, line: 1 }
  header = rows.read_header(columns) else fail missing_header(1)
  plain: List<Cell>? = rows.read_cells(header) catch _ { none }
  expect rows.scan(header).map(grid => grid.cells(columns.size)) == plain
  rows.grid(header).cells(columns.size)
}

fn Grid.cells(self, column_count: Size) -> List<Cell> {
  var cells = List<Cell>()
  for column in 0..column_count { cells.append(@column(column)) }
  for cell in cells {
    if cell.span.start < cell.span.end {
      expect @cell_at(cell.span.start) == cell and @cell_at(cell.span.end - 1) == cell
    }
  }

  cells.sorted_by(cell => cell.span.start)
}

fn contents(text: Str, cell: Cell) -> Text { unescape(text.bytes[cell.span.start..cell.span.end]) }

// Each name with its line, or else the mistake.
fn names_in(text: Str) -> Text {
  cells = find_cells(text, ["name"]) catch e { return "line {e.line}: {e.message}" }
  cells.map(cell => "{cell.line}={contents(text, cell)}").join(" ")
}

test names_in {
  "name"                                 => ""
  "id,name\n1,a\n2,\n3,c"                => "2=a 3= 4=c"
  "\u{feff}\"name\",id\r\n\r\na,1\r\n\n" => "3=a"
  "name,id\n\"a,\"\"b\"\"\nc\",1\nd,2"   => "2=a,\"b\"\nc 4=d"
  ""                                     => "line 1: there's no header row"
  "id\n1"                                => `line 1: expected one column "name", and found 0`
  "\nname,name"                          => `line 2: expected one column "name", and found 2`
  "id,name\n1,a\n2"                      => "line 3: expected 2 cells, and found 1"
  "name\na,b"                            => "line 2: expected 1 cell, and found 2"
  "name\na\"b"                           => "line 2: there's a quote in a cell that isn't quoted"
  "name\n\"a\"b"                         => "line 2: there's text after a closing quote"
  "name\na\rb"                           => "line 2: there's a CR with no LF"
  "name\n\"a\n\nb"                       => "line 2: a quote is never closed"
}

test "cells come in the file's order, whatever the order of the columns asked for" {
  cells = find_cells("about,id,name\na,1,b\nc,2,d", ["name", "about"])
  expect cells.map(cell => cell.column) == [1, 0, 1, 0]
}

expect check_encoding(concat(["name\nก\n", [u8(0xa1)]]), 1) fails ListingsError { line: 3, .. }

table Piece | text: Str {
  letter    | "ก"
  comma     | ","
  quote     | "\""
  newline   | "\n"
  cr        | "\r"
}

fn agrees_with_library(text: Str) {
  found: List<Text>? = find_cells(text, ["a", "b"]).map(cell => contents(text, cell)) catch _ {
    none
  }

  rows: List<List<Text>>? = csv.rows(text, ',') catch _ { none }
  if rows is some(all) and all.all(row => row.size == 2) {
    expect found == all[1..].flat_map(row => row)
  } else {
    expect found is none
  }
}

test "it reads and refuses what the CSV library does, for every short file" {
  var texts: List<Text> = ["a,b\n"]
  for _ in 0..6 {
    texts = texts.flat_map(text => Piece.all.map(piece => text + piece.text))
    for text in texts { agrees_with_library(text) }
  }
}

test "it reads what the CSV library writes" (rows: List<(Text, Text)>, ending: csv.LineEnding) {
  var text = "a,b\n"
  for (a, b) in rows { csv.add_exact_row(edit text, [a, b], ',', ending) }
  agrees_with_library(text)
}

test "the scan reads and refuses what the plain reader does, across a window's edge" {
  var texts: List<Text> = [""]
  for _ in 0..4 {
    texts = texts.flat_map(text => Piece.all.map(piece => text + piece.text))
  }

  for before in 54..61 {
    for text in texts {
      agrees_with_library("a,b\n{"x".repeat(before)},{text}")
      agrees_with_library("a,b\n\"{"x".repeat(before)}{text},\n")
    }
  }
}

test "the scan gives the plain reader's cells and lines in a long file" (row_count: u8) {
  cells = ["", "ก", "x".repeat(70), `""`, `"a,""b"""`, "\"\n\r\n\"", "\"{",".repeat(70)}\r\""]
  var text = sim.one_of(["", "\u{feff}", "\n"]) + "\"a\",x,b"
  for _ in 0..row_count {
    text.add(sim.one_of(["\n", "\r\n", "\n\r\n\n"]))
    text.add(List.filled_by(3, _ => sim.one_of(cells)).join(","))
  }

  expect find_cells(text, ["b", "a"]).size == 2 * Int(row_count)
}

test "the scan reads and refuses what the plain reader does, across a block's edge" {
  var texts: List<Text> = [""]
  for _ in 0..3 {
    texts = texts.flat_map(text => Piece.all.map(piece => text + piece.text))
  }

  for before in 4088..4093 {
    for text in texts {
      agrees_with_library("a,b\n{"x".repeat(before)},{text}")
      agrees_with_library("a,b\n\"{"x".repeat(before)}{text},\n")
    }
  }
}
