// The report, as CSV with a row for each finding, and then for each listing whose name
// becomes identical to another.
//
// It can't be printed until the repaired file is saved, so each finding is first kept as a packed
// note, which is about a quarter of the size of its row.
import printf
import ./audit { Audit, name_column }
import ./display { escaped_row, pack_excerpt, printable }
import ./documents { Document }
import ./identical { Groups }
import ./packed
import ./thai { Code }
import ./verdict { Doubt, Slip }

// Excel needs the byte-order mark to show Thai.
const heading_row = "\u{feff}action,line,column,reason,typed,repaired,text\n"

// A note has a finding's line, column, index in the reasons, typed codes, repaired codes and
// excerpt. They come in pages, so that a piece with very many needn't have all its rows made at
// once.
pub fn take_notes(audit: Audit) -> List<List<u8>> {
  var pages = List<List<u8>>(), notes = List<u8>(), shown = List<u8>()
  for flawed in audit.flawed {
    for finding in flawed.findings {
      packed.put_number(edit notes, flawed.cell.line)
      packed.put_number(edit notes, flawed.cell.column)
      (reason, repaired) = match finding.verdict {
        :repair(slip, codes) => (Int(slip), codes[..])
        :review(doubt) => (first_review + Int(doubt), no_codes)
        :kept(doubt) => (first_kept + Int(doubt), no_codes)
        :decided(answer, codes) => (first_decided + answer, codes[..])
        :emptied_row(answer) => (first_decided + answer, no_codes)
      }

      packed.put_number(edit notes, reason)
      put_codes(edit notes, thai.decode(audit.text[finding.span.start..finding.span.end]))
      put_codes(edit notes, repaired)
      shown.clear()
      pack_excerpt(edit shown, audit.text, flawed.cell.span, finding.span)
      packed.put_bytes(edit notes, shown)
      if notes.size >= page_bytes { end_page(edit pages, edit notes) }
    }
  }

  if not notes.is_empty() { end_page(edit pages, edit notes) }
  pages
}

const page_bytes = 8000

fn end_page(edit pages: List<List<u8>>, edit notes: List<u8>) {
  pages.push(copy notes[..])  // The copy has no spare room.
  notes.clear()
}

const no_codes: [Code] = []

// A row's action and reason. It's simple if it needs no quotes or escapes.
type Reason { action: Text, text: Text, is_simple: Bool }

fn Reason.new(action: Str, reason: Str) -> Reason {
  text = printf.replace_control_chars(reason)
  Reason { action, is_simple: needs_no_escapes(text), text }
}

// All that a note can give.
fn all_reasons(sources: [Text]) -> List<Reason> {
  Slip.all.map(slip => Reason("repair", slip.reason))
    + Doubt.all.map(doubt => Reason("review", doubt.reason))
    + Doubt.all.map(doubt => Reason("kept", doubt.reason))
    + sources.map(source => Reason("decided", source))
}

const first_review = Slip.all.size
const first_kept = first_review + Doubt.all.size
const first_decided = first_kept + Doubt.all.size

fn put_codes(edit notes: List<u8>, codes: [Code]) {
  packed.put_number(edit notes, codes.size)
  for code in codes { notes.push(code) }
}

// The heading of a chosen column. It's simple if it needs no quotes or escapes in a row.
type Column { heading: Text, is_simple: Bool }

fn Column.new(heading: Str) -> Column { Column { heading, is_simple: needs_no_escapes(heading) } }

fn needs_no_escapes(cell: Str) -> Bool { escaped_row(["a", cell, "b"]) == "a,{cell},b\n" }

pub type Report {
  columns: List<Column>,
  reasons: List<Reason>,
  notes: [List<u8>],
  groups: read Groups,
}

// `headings` are those of the chosen columns, and `sources` says where each answer is from.
pub fn Report.new(headings: [Text], sources: [Text], notes: [List<u8>], groups: Groups) -> Report {
  from notes, groups

  Report {
    columns: headings.map(heading => Column(heading)),
    reasons: all_reasons(sources),
    notes,
    groups,
  }
}

const pages_per_part = 6
const listings_per_part = 768

pub Report is Document {
  fn part_count(self) -> Size {
    @finding_part_count() + @groups.listing_count().ceil_div(listings_per_part)
  }

  fn add_part(self, edit out: List<u8>, part: Size) {
    if part == 0 { out.extend(heading_row) }
    if part < @finding_part_count() {
      for notes in @notes[part * pages_per_part..].first_items(pages_per_part) {
        add_findings(edit out, notes, @columns, @reasons)
      }
    } else {
      from = (part - @finding_part_count()) * listings_per_part
      to = min(from + listings_per_part, @groups.listing_count())
      @groups.visit(from, to, (number, name, lines) => {
        add_group(edit out, number, name, lines, @columns)
      })
    }
  }
}

// There's always one, for the row of headings.
fn Report.finding_part_count(self) -> Size { @notes.size / pages_per_part + 1 }

fn add_findings(edit out: List<u8>, notes: [u8], columns: [Column], reasons: [Reason]) {
  var at = 0
  while at < notes.size {
    line = packed.read_number(notes, edit at)
    column = columns[packed.read_number(notes, edit at)]
    reason = reasons[packed.read_number(notes, edit at)]
    typed = packed.read_bytes(notes, edit at)
    repaired = packed.read_bytes(notes, edit at)
    text = packed.read_bytes(notes, edit at)
    add_row(edit out, Row {
      action: reason.action,
      line,
      column,
      reason: reason.text,
      has_simple_reason: reason.is_simple,
      typed,
      repaired,
      text,
    })
  }
}

// Adds the rows of a group of identical names, whose `name` is packed.
fn add_group(edit out: List<u8>, number: Int, name: [u8], lines: [Int], columns: [Column]) {
  // The rows differ only in their lines, and the first zero in this one is its line.
  var sample = List<u8>()
  sample.reserve(128 + thai.char_bytes * name.size)
  (column, reason) = (columns[name_column], "group {number}")
  add_row(edit sample, Row {
    action: "identical",
    line: 0,
    column,
    reason,
    typed: [],
    repaired: [],
    text: name,
  })

  (before, some(after)) = sample.cut('0') else panic("the row has its line")
  for line in lines {
    out.extend(before)
    out.extend_number(line, 10)
    out.extend(after)
  }
}

// `typed` and `repaired` are codes, and `text` is packed.
type Row {
  action: Str,
  line: Int,
  column: read Column,
  reason: Str,
  has_simple_reason: Bool = true,
  typed: [u8],
  repaired: [u8],
  text: [u8],
}

fn add_row(edit out: List<u8>, row: Row) {
  if row.column.is_simple and row.has_simple_reason and is_simple(row.text) {
    add_simple_row(edit out, row)
  } else {
    out.extend(escaped_row(row.cells()))
  }
}

fn Row.cells(self) -> List<Text> {
  [
    @action,
    "{@line}",
    @column.heading,
    @reason,
    thai.code_points(@typed.map(code => Code(code))),
    thai.code_points(@repaired.map(code => Code(code))),
    printable(@text),
  ]
}

// Whether packed text is sure to be printable, and to need no quotes or escapes. A name that
// `drop` has left with no Thai may be empty, or look like a number.
fn is_simple(text: [u8]) -> Bool {
  text.any(byte => packed.is_thai(byte))
    and is_wordlike(text[0])
    and is_wordlike(text[text.size - 1])
    and text.all(byte => simple_bytes[byte])
}

fn is_wordlike(byte: u8) -> Bool {
  packed.is_thai(byte) or byte == packed.ellipsis or byte.is_letter() or byte.is_digit()
}

const simple_bytes: List<Bool> =
  List.filled_by(256, byte => is_wordlike(u8(byte)) or " .&/()".has(u8(byte)))

fn add_simple_row(edit out: List<u8>, row: Row) {
  out.extend(row.action)
  out.push(',')
  out.extend_number(row.line, 10)
  out.push(',')
  out.extend(row.column.heading)
  out.push(',')
  out.extend(row.reason)
  out.push(',')
  add_code_points(edit out, row.typed)
  out.push(',')
  add_code_points(edit out, row.repaired)
  out.push(',')
  packed.unpack(edit out, row.text)
  out.push('\n')
}

const hex_digits = "0123456789ABCDEF"

fn add_code_points(edit out: List<u8>, codes: [u8]) {
  for index, code in codes {
    if index > 0 { out.push(' ') }
    out.extend(['U', '+', '0', 'E', hex_digits[code >> 4], hex_digits[code & 15]])
  }
}
