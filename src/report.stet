// The report, as CSV with a row for each finding, and then for each listing whose name
// becomes identical to another.
import csv
import printf
import ./audit { Audit, name_column }
import ./clusters { Span }
import ./findings { Finding }
import ./identical
import ./listings { Cell }
import ./thai
import ./utf8

const headings: List<Text> = ["action", "line", "column", "reason", "typed", "repaired", "text"]

// This is enough for most names, and keeps a long cell from being repeated for each of its slips.
const context_bytes = 30 * thai.char_bytes

pub fn write_report<E>(audit: Audit, add: fn([u8]) fails E) {
  // Reviewers open the report in a spreadsheet, where a name mustn't run as a formula. Excel needs
  // the byte-order mark to show Thai.
  add("\u{feff}")
  var writer = csv.Writer.for_people(',', line_ending: :lf)
  writer.write_row(headings)
  add(writer.take_text())
  for flawed in audit.flawed {
    for finding in flawed.findings {
      writer.write_row(finding_row(audit, flawed.cell, finding))
      add(writer.take_text())
    }
  }

  column = audit.columns[name_column]
  for index, group in identical.find_groups(audit) {
    (reason, name) = ("group {index + 1}", printable(group.name))
    for cell in group.cells {
      writer.write_row(["identical", "{cell.line}", column, reason, "", "", name])
      add(writer.take_text())
    }
  }
}

fn finding_row(audit: Audit, cell: Cell, finding: Finding) -> List<Text> {
  (line, column) = ("{cell.line}", audit.columns[cell.column])
  typed = thai.code_points(thai.decode(audit.text[finding.span.start..finding.span.end]))
  text = excerpt(audit.text, cell.span, finding.span)
  match finding.verdict {
    :repair(slip, codes) => [
      "repair",
      line,
      column,
      slip.reason,
      typed,
      thai.code_points(codes),
      text,
    ]
    :review(doubt) => ["review", line, column, doubt.reason, typed, "", text]
  }
}

// The part of a cell that's around a cluster.
fn excerpt(text: [u8], cell: Span, cluster: Span) -> Text {
  var start = max(cluster.start - context_bytes, cell.start)
  while utf8.is_continuation(text[start]) { start += 1 }
  var end = min(cluster.end + context_bytes, cell.end)
  while end < cell.end and utf8.is_continuation(text[end]) { end -= 1 }

  opening = if start > cell.start { "…" } else { "" }
  closing = if end < cell.end { "…" } else { "" }
  "{opening}{printable(text[start..end])}{closing}"
}

fn printable(contents: [u8]) -> Text { printf.replace_control_chars(listings.unescape(contents)) }
