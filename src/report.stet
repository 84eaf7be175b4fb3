// The report, as CSV with a row for each finding, and then for each listing whose name
// becomes identical to another.
import printf
import ./audit { name_column }
import ./display { escaped_row, printable }
import ./documents { Document }
import ./identical { Groups }
import ./notes { Note, Page }
import ./packed
import ./thai { Code }
import ./verdict { Doubt, Slip }

// Excel needs the byte-order mark to show Thai.
const heading_row = "\u{feff}action,line,column,reason,typed,repaired,text\n"

// A heading or a reason, which many rows may have. It's simple if it needs no quotes or escapes.
type Label { text: Text, is_simple: Bool }

fn Label.new(take text: Text) -> Label {
  Label { is_simple: escaped_row(["a", text, "b"]) == "a,{text},b\n", text }
}

pub type Report {
  columns: List<Label>,
  slips: List<Label>,
  doubts: List<Label>,
  answers: List<Label>,
  pages: [Page],
  groups: read Groups,
}

// `headings` are those of the chosen columns, and `sources` says where each answer is from.
pub fn Report.new(headings: [Text], sources: [Text], pages: [Page], groups: Groups) -> Report {
  from pages, groups

  Report {
    columns: headings.map(heading => Label(heading)),
    slips: Slip.all.map(slip => Label(slip.reason)),
    doubts: Doubt.all.map(doubt => Label(doubt.reason)),
    answers: sources.map(source => Label(printf.replace_control_chars(source))),
    pages,
    groups,
  }
}

const pages_per_part = 6
const listings_per_part = 768

pub Report is Document {
  fn part_count(self) -> Size {
    @finding_part_count() + @groups.listing_count().ceil_div(listings_per_part)
  }

  fn add_part(self, edit out: List<u8>, part: Size) {
    if part == 0 { out.extend(heading_row) }
    if part < @finding_part_count() {
      for page in @pages[part * pages_per_part..].first_items(pages_per_part) {
        page.visit(note => @add_finding(edit out, note))
      }
    } else {
      from = (part - @finding_part_count()) * listings_per_part
      to = min(from + listings_per_part, @groups.listing_count())
      @groups.visit(from, to, (number, name, lines) => {
        add_group(edit out, number, name, lines, @columns[name_column])
      })
    }
  }
}

// There's always one, for the row of headings.
fn Report.finding_part_count(self) -> Size { @pages.size / pages_per_part + 1 }

fn Report.add_finding(self, edit out: List<u8>, note: Note) {
  reasons = match note.action {
    :repair => @slips[..]
    :review | :kept => @doubts[..]
    :decided => @answers[..]
  }

  add_row(edit out, Row {
    action: note.action.name,
    line: note.line,
    column: @columns[note.column],
    reason: reasons[note.reason],
    typed: note.typed,
    repaired: note.repaired,
    text: note.excerpt,
  })
}

// Adds the rows of a group of identical names, whose `name` is packed.
fn add_group(edit out: List<u8>, number: Int, name: [u8], lines: [Int], column: Label) {
  // The rows differ only in their lines, and the first zero in this one is its line.
  var sample = List<u8>()
  sample.reserve(128 + thai.char_bytes * name.size)
  reason = Label { text: "group {number}", is_simple: true }
  add_row(edit sample, Row {
    action: "identical",
    line: 0,
    column,
    reason,
    typed: [],
    repaired: [],
    text: name,
  })

  (before, some(after)) = sample.cut('0') else panic("the row has its line")
  for line in lines {
    out.extend(before)
    out.extend_number(line, 10)
    out.extend(after)
  }
}

// `typed` and `repaired` are codes, and `text` is packed.
type Row {
  action: Str,
  line: Int,
  column: read Label,
  reason: read Label,
  typed: [u8],
  repaired: [u8],
  text: [u8],
}

fn add_row(edit out: List<u8>, row: Row) {
  if row.column.is_simple and row.reason.is_simple and is_simple(row.text) {
    add_simple_row(edit out, row)
  } else {
    out.extend(escaped_row(row.cells()))
  }
}

fn Row.cells(self) -> List<Text> {
  [
    @action,
    "{@line}",
    @column.text,
    @reason.text,
    thai.code_points(@typed.map(code => Code(code))),
    thai.code_points(@repaired.map(code => Code(code))),
    printable(@text),
  ]
}

// Whether packed text is sure to be printable, and to need no quotes or escapes. A name that
// `drop` has left with no Thai may be empty, or look like a number.
fn is_simple(text: [u8]) -> Bool {
  text.any(byte => packed.is_thai(byte))
    and is_wordlike(text[0])
    and is_wordlike(text[text.size - 1])
    and text.all(byte => simple_bytes[byte])
}

fn is_wordlike(byte: u8) -> Bool {
  packed.is_thai(byte) or byte == packed.ellipsis or byte.is_letter() or byte.is_digit()
}

const simple_bytes: List<Bool> =
  List.filled_by(256, byte => is_wordlike(u8(byte)) or " .&/()".has(u8(byte)))

fn add_simple_row(edit out: List<u8>, row: Row) {
  out.extend(row.action)
  out.push(',')
  out.extend_number(row.line, 10)
  out.push(',')
  out.extend(row.column.text)
  out.push(',')
  out.extend(row.reason.text)
  out.push(',')
  add_code_points(edit out, row.typed)
  out.push(',')
  add_code_points(edit out, row.repaired)
  out.push(',')
  packed.unpack(edit out, row.text)
  out.push('\n')
}

const hex_digits = "0123456789ABCDEF"

fn add_code_points(edit out: List<u8>, codes: [u8]) {
  for index, code in codes {
    if index > 0 { out.push(' ') }
    out.extend(['U', '+', '0', 'E', hex_digits[code >> 4], hex_digits[code & 15]])
  }
}
