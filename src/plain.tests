// A plain version of a whole run, for the fast one to be compared with. It holds the file whole,
// reads it a cell at a time, groups the names in a Map and writes every row with the CSV library.
import csv
import printf
import ./clusters { Span }
import ./findings { Checker, Finding }
import ./listings { Cell, ListingsError, Rows }
import ./thai

pub data Outcome { repaired: List<u8>, report: List<u8>, needs_review: Bool }

pub fn run(checker: Checker, bytes: [u8], columns: [Text]) -> Outcome {
  text = bytes.utf8() else fail ListingsError {
    line: last_line(bytes[..(bytes.find_invalid_utf8() else 0)]),
    message: "the text isn't UTF-8",
  }

  rows = Rows { text: bytes, line: 1 }
  header = rows.read_header(columns) else fail listings.missing_header(last_line(bytes))
  all_findings = checker.check(bytes)

  var writer = csv.Writer.for_people(',', line_ending: :lf), kept = List<Finding>()
  var by_name = Map<List<u8>, List<Cell>>()
  writer.write_row(["action", "line", "column", "reason", "typed", "repaired", "text"])
  for cell in rows.read_cells(header) {
    inside = all_findings.filter(finding => cell.span.start <= finding.span.start < cell.span.end)
    for finding in inside { writer.write_row(finding_row(text, columns, cell, finding)) }
    kept.extend(inside)
    if cell.column == 0 {
      by_name.get_or_insert(repaired(bytes, cell.span, inside), []).push(cell)
    }
  }

  var number = 0
  for name, cells in by_name {
    if cells.all(cell => cell.contents(bytes) == cells[0].contents(bytes)) { continue }
    number += 1
    for cell in cells {
      writer.write_row([
        "identical",
        "{cell.line}",
        columns[0],
        "group {number}",
        "",
        "",
        printable(name),
      ])
    }
  }

  Outcome {
    repaired: repaired(bytes, Span { start: 0, end: bytes.size }, kept),
    report: concat(["\u{feff}", writer.take_text()]),
    needs_review: kept.any(finding => finding.verdict is :review(_)),
  }
}

fn repaired(bytes: [u8], part: Span, findings: [Finding]) -> List<u8> {
  var text = copy bytes[part.start..part.end]
  for finding in reverse findings {
    :repair(_, codes) = finding.verdict else continue
    (start, end) = (finding.span.start - part.start, finding.span.end - part.start)
    text = concat([text[..start], thai.encode(codes), text[end..]])
  }

  text
}

fn last_line(bytes: [u8]) -> Int { 1 + bytes.count(byte => byte == '\n') }

fn finding_row(text: Str, columns: [Text], cell: Cell, finding: Finding) -> List<Text> {
  (line, column) = ("{cell.line}", columns[cell.column])
  typed = thai.code_points(thai.decode(text.bytes[finding.span.start..finding.span.end]))
  shown = excerpt(text, cell.span, finding.span)
  match finding.verdict {
    :repair(slip, codes) => [
      "repair",
      line,
      column,
      slip.reason,
      typed,
      thai.code_points(codes),
      shown,
    ]
    :review(doubt) => ["review", line, column, doubt.reason, typed, "", shown]
    else => panic("a check only repairs or asks for review")
  }
}

fn excerpt(text: Str, cell: Span, cluster: Span) -> Text {
  start = cluster.start - text[cell.start..cluster.start].last_bytes(90).size
  end = cluster.end + text[cluster.end..cell.end].first_bytes(90).size
  opening = if start > cell.start { "…" } else { "" }
  closing = if end < cell.end { "…" } else { "" }
  "{opening}{printable(text[start..end])}{closing}"
}

fn printable(contents: [u8]) -> Text { printf.replace_control_chars(listings.unescape(contents)) }
