// A plain version of a whole run, for the fast one to be compared with. It holds the file whole,
// reads it a cell at a time, groups the names in a Map and writes every row with the CSV library.
import csv
import printf
import ./findings { Checker, Finding }
import ./listings { Cell, ListingsError, Rows }
import ./spans { Span }
import ./survey { Wanted }
import ./thai

// It has whichever of the report and the sheet were wanted.
pub data Outcome { repaired: List<u8>, report: List<u8>?, sheet: List<u8>?, needs_review: Bool }

// With no replacement, it's `keep`.
pub data Answer { phrase: Text, replacement: Text?, source: Text }

pub fn run(
  checker: Checker,
  bytes: [u8],
  columns: [Text],
  answers: [Answer],
  wanted: Wanted,
) -> Outcome {
  text = bytes.utf8() else fail ListingsError {
    line: last_line(bytes[..(bytes.find_invalid_utf8() else 0)]),
    message: "the text isn't UTF-8",
  }

  rows = Rows { text: bytes, line: 1 }
  header = rows.read_header(columns) else fail listings.missing_header(last_line(bytes))
  all_findings = checker.check(bytes)

  var writer = csv.Writer.for_people(',', line_ending: :lf), changes = List<Change>()
  var by_name = Map<Text, List<Cell>>(), doubtful = List<Doubtful>()
  writer.write_row(["action", "line", "column", "reason", "typed", "repaired", "text"])
  for cell in rows.read_cells(header) {
    for span in phrases_in(text, cell.span) {
      inside = all_findings.filter(finding => span.start <= finding.span.start < span.end)
      phrase = changed(text, span, repairs_among(inside))
      has_doubt = inside.any(finding => finding.verdict is :review(_))
      answer = answers.first_where(answer => has_doubt and answer.phrase == phrase)
      entries: List<Entry> = if answer is some(said) and said.replacement is some(repaired) {
        changes.push(Change { span, text: repaired })
        [Entry { action: "decided", reason: said.source, span, repaired }]
      } else {
        changes.append(repairs_among(inside))
        inside.map(finding => entry_for(finding, is_kept: answer is not none))
      }

      for entry in entries { writer.write_row(entry.row(text, columns, cell)) }
      if entries.first_where(entry => entry.action == "review") is some(entry) {
        doubtful.push(Doubtful { phrase, row: entry.row(text, columns, cell) })
      }
    }

    contents = changed(text, cell.span, changes)
    if cell.column == 0 { by_name.get_or_insert(contents, []).push(cell) }
    is_emptied = contents == "" and cell.span.start < cell.span.end
    if is_emptied and text[cell.span.start - 1] == '\n' and text.get(cell.span.end) != ',' {
      changes[changes.size - 1].text = `""`
    }
  }

  var number = 0
  for name, cells in by_name {
    if cells.all(cell => cell.contents(bytes) == cells[0].contents(bytes)) { continue }
    number += 1
    for cell in cells {
      writer.write_row([
        "identical",
        "{cell.line}",
        columns[0],
        "group {number}",
        "",
        "",
        printable(name),
      ])
    }
  }

  questions = questions_about(checker, doubtful)
  Outcome {
    repaired: changed(text, Span { start: 0, end: bytes.size }, changes).into_bytes(),
    report: if wanted is :sheet { none } else { concat(["\u{feff}", writer.take_text()]) },
    sheet: if wanted is :report { none } else { concat(["\u{feff}", questions]) },
    needs_review: not doubtful.is_empty(),
  }
}

// The whole runs of Thai in a cell.
fn phrases_in(text: Str, cell: Span) -> List<Span> {
  var found = List<Span>(), start = cell.start, at = cell.start
  for c in "{text[cell.start..cell.end]} ".chars {
    if c is not '\u{e00}'..='\u{e7f}' {
      if start < at { found.push(Span { start, end: at }) }
      start = at + c.utf8_size()
    }

    at += c.utf8_size()
  }

  found
}

data Change { span: Span, text: Text }

fn repairs_among(findings: [Finding]) -> List<Change> {
  findings.filter_map(finding => {
    :repair(_, codes) = finding.verdict else return none
    Change { span: finding.span, text: thai.encode(codes) }
  })
}

fn changed(text: Str, part: Span, changes: [Change]) -> Text {
  var out = "", at = part.start
  for change in changes.filter(change => part.start <= change.span.start < part.end) {
    out.add(text[at..change.span.start] + change.text)
    at = change.span.end
  }

  out + text[at..part.end]
}

fn last_line(bytes: [u8]) -> Int { 1 + bytes.count(byte => byte == '\n') }

// A row of the report, apart from its cell.
data Entry { action: Text, reason: Text, span: Span, repaired: Text = "" }

fn entry_for(finding: Finding, is_kept: Bool) -> Entry {
  span = finding.span
  match finding.verdict {
    :repair(slip, codes) => Entry {
      action: "repair",
      reason: slip.reason,
      span,
      repaired: thai.encode(codes),
    }
    :review(doubt) => Entry {
      action: if is_kept { "kept" } else { "review" },
      reason: doubt.reason,
      span,
    }
    else => panic("a check only repairs or asks for review")
  }
}

fn Entry.row(self, text: Str, columns: [Text], cell: Cell) -> List<Text> {
  [
    @action,
    "{cell.line}",
    columns[cell.column],
    @reason,
    thai.code_points(thai.decode(text[@span.start..@span.end])),
    thai.code_points(thai.decode(@repaired)),
    excerpt(text, cell.span, @span),
  ]
}

// An occurrence of a phrase that needs review, with its first such row in the report.
data Doubtful { phrase: Text, row: List<Text> }

fn questions_about(checker: Checker, doubtful: [Doubtful]) -> Text {
  var writer = csv.Writer.for_people(',', line_ending: :lf), asked = List<Text>()
  writer.write_row(["phrase", "answer", "suggestions", "count", "line", "column", "reason", "text"])
  for one in doubtful { asked.push_unique(one.phrase) }
  for phrase in asked.sorted_by(phrase => -doubtful.count(one => one.phrase == phrase)) {
    all = doubtful.filter(one => one.phrase == phrase)
    row = all[0].row
    writer.write_row([
      phrase,
      "",
      suggested(checker, phrase),
      "{all.size}",
      row[1],
      row[2],
      row[3],
      row[6],
    ])
  }

  writer.take_text()
}

fn suggested(checker: Checker, phrase: Str) -> Text {
  doubts = checker.check(phrase).filter(finding => finding.verdict is :review(_))
  if doubts.size != 1 { return "" }
  Span { start, end } = doubts[0].span
  if phrase[start..end].char_count() > 8 { return "" }

  var tried = List<Text>(), clear = List<Text>(), entries = List<Text>()
  for at in start..end by 3 {
    mark = phrase[at..at + 3]
    if not checker.is_mark(thai.decode(mark)[0]) { continue }
    tried.push(phrase[..start] + phrase[start..end].replace(mark, "") + phrase[end..])
    others = phrase[..at] + phrase[at + 3..]
    for to in [at - 3, at + 3] {
      if doubts[0].verdict == :review(:stray_mark) and 0 <= to <= others.size {
        tried.push(others[..to] + mark + others[to..])
      }
    }
  }

  for text in tried {
    found = checker.check(text)
    if found.all(finding => finding.verdict is :repair(_, _)) {
      clear.push_unique(changed(text, Span { start: 0, end: text.size }, repairs_among(found)))
    }
  }

  for at, text in clear.sorted() {
    entries.push("{at + 1} {if text == "" { "drop" } else { text }}")
  }

  entries.join(" ")
}

fn excerpt(text: Str, cell: Span, cluster: Span) -> Text {
  start = cluster.start - text[cell.start..cluster.start].last_bytes(90).size
  end = cluster.end + text[cluster.end..cell.end].first_bytes(90).size
  opening = if start > cell.start { "…" } else { "" }
  closing = if end < cell.end { "…" } else { "" }
  "{opening}{printable(text[start..end])}{closing}"
}

fn printable(contents: [u8]) -> Text { printf.replace_control_chars(listings.unescape(contents)) }
