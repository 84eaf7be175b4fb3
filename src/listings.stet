// Finds the cells of a CSV file (RFC 4180). It gives their places and doesn't copy them, so that
// the repaired file can keep every other byte.
import ./offsets { is_rising, lists }
import ./separators { byte_at, ends_cell, is_quoted_line_feed }
import ./spans { Span }
import ./thai
import ./utf8

part proofs/listings

// `span` leaves out the cell's own quotes, `line` is where its listing starts, and `column` is an
// index into the columns that were asked for.
pub data Cell { span: Span, line: Int, column: Size }

pub fn Cell.contents(self, text: [u8]) -> [u8] { text[@span.start..@span.end] }

pub data ListingsError { line: Int, message: Text }

const byte_order_mark = "\u{feff}"
const ends_plain_cell = ascii_set(",\"\r\n")
const quote_or_newline = ascii_set("\"\n")

pub fn check_encoding(bytes: [u8], first_line: Int) {
  claim succeeds == is_utf8(bytes)

  if utf8.is_valid(bytes) { return }
  invalid_at = bytes.find_invalid_utf8() else panic("the bytes aren't UTF-8")
  line = first_line + bytes[..invalid_at].count(byte => byte == '\n')
  fail ListingsError { line, message: "the text isn't UTF-8" }
}

// `asked_for` has an item for each heading: its index in the columns that were asked for, if any.
pub data Header { line: Int, asked_for: List<Size?> } where asked_for.size > 0

// Whole rows of a file, which begin on that line of it.
pub data Rows { text: [u8], line: Int }

// The text without any byte-order mark that starts the file.
pub spec fn without_mark(text: [u8], line: Int) -> [u8] {
  if line == 1 and text.size >= 3 and text[..3] == [0xef, 0xbb, 0xbf] { text[3..] } else { text }
}

fn Rows.start(self) -> Size {
  claim result <= @text.size and @text[result..] == without_mark(@text, @line)

  if @line == 1 and @text.starts_with(byte_order_mark) { byte_order_mark.size } else { 0 }
}

fn Rows.reader(self) -> Reader { Reader { text: @text, at: @start(), line: @line } }

// Whether the text has a mistake that nothing after it could mend.
pub fn Rows.has_stray(self) -> Bool {
  claim result == separators.has_any_stray(without_mark(@text, @line))

  separators.find(@text[@start()..]).has_stray
}

// Reads the first row as the header. It's none if there are only blank lines.
pub fn Rows.read_header(self, columns: [Text]) -> Header? {
  var reader = @reader(), row = List<Span>()
  line = try reader.read_row(edit row)
  headings = row.map(span => unescape(@text[span.start..span.end]))
  for column in columns {
    count = headings.count(heading => heading == column)
    if count != 1 {
      fail ListingsError { line, message: "expected one column \"{column}\", and found {count}" }
    }
  }

  Header { line, asked_for: headings.map(heading => columns.find(heading)) }
}

pub fn Rows.has_heading(self, heading: Str) -> Bool {
  var reader = @reader(), row = List<Span>()
  _ = reader.read_row(edit row)
  row.any(span => unescape(@text[span.start..span.end]) == heading)
}

pub fn missing_header(line: Int) -> ListingsError {
  ListingsError { line, message: "there's no header row" }
}

// The cells below the headings that were asked for, in the order of the file.
pub fn Rows.read_cells(self, header: Header) -> List<Cell> {
  var reader = @reader(), row = List<Span>(), cells = List<Cell>()
  width = header.asked_for.size
  while reader.read_row(edit row) is some(line) {
    if row.size != width {
      fail ListingsError {
        line,
        message: "expected {width.with_noun("cell", "cells")}, and found {row.size}",
      }
    }

    if line == header.line { continue }
    for index, span in row {
      if header.asked_for[index] is some(column) { cells.push(Cell { span, line, column }) }
    }
  }

  cells
}

pub spec fn ends_row(text: [u8], at: Int) -> Bool {
  ends_cell(text, at) and byte_at(text, at) == '\n'
}

// Where the row of this byte starts, and how many of its cells end before the byte.
pub spec fn row_start(text: [u8], at: Int) -> Int {
  decreases max(at, 0)
  claim 0 <= result <= max(at, 0)

  if at <= 0 { 0 } else if ends_row(text, at - 1) { at } else { row_start(text, at - 1) }
}

pub spec fn cells_before(text: [u8], at: Int) -> Int {
  decreases max(at, 0)
  claim result >= 0

  if at <= 0 or ends_row(text, at - 1) {
    0
  } else {
    cells_before(text, at - 1) + Int(ends_cell(text, at - 1))
  }
}

// The line where the row of this byte starts.
pub spec fn line_of_row(text: [u8], first_line: Int, at: Int) -> Int {
  first_line + line_feeds_before(text, row_start(text, at))
}

pub spec fn line_feeds_before(text: [u8], at: Int) -> Int {
  decreases max(at, 0)

  if at <= 0 {
    0
  } else {
    line_feeds_before(text, at - 1) + Int(byte_at(text, at - 1) == '\n')
  }
}

// Whether this byte is in a column that was asked for, and isn't in its heading.
pub spec fn Header.chooses(self, text: [u8], first_line: Int, at: Int) -> Bool {
  @asked_for.get(cells_before(text, at)) is some(some(_))
    and line_of_row(text, first_line, at) != @line
}

// It's strict CSV, and each row has this many cells unless it's blank.
pub spec fn is_table(text: [u8], line: Int, width: Int) -> Bool {
  body = without_mark(text, line)
  not separators.has_any_stray(body)
    and not separators.is_in_quotes(body, body.size)
    and every end in 0..=text.size { has_width_at(text, text.size - body.size, end, width) }
}

// Any row that ends here has that width or is blank. The text's first `skipped` bytes don't count.
pub spec fn has_width_at(text: [u8], skipped: Int, end: Int, width: Int) -> Bool {
  start = max(row_start(text, end), skipped)
  is_blank = end == start or (end == start + 1 and byte_at(text, start) == '\r')
  not ends_row(text, end) or is_blank or cells_before(text, end) == width - 1
}

// Where the listings are in some rows. Few of their cells are ever needed, so each is only worked
// out when it's asked for. `ends` has the offset of the separator after every cell and blank line.
pub type Grid {
  pub readonly text: [u8],
  pub readonly header: read Header,
  pub readonly first_line: Int,
  ends: List<Size>,
  listings: List<Listing>,
}
  claim are_ends_of(@text, @ends)
    and are_listings(@text, @ends, @header, @first_line, @listings, @ends.size)

// `first` is the index in `ends` of its first cell.
type Listing { line: Int, first: Size }

pub fn Rows.grid(self, header: Header) -> Grid {
  claim succeeds == is_table(@text, @line, header.asked_for.size)
  claim if succeeds {
    result.text == @text and result.header == header and result.first_line == @line
  }

  // The vector scan only knows that there's a mistake, and the plain reader says what it is.
  @scan(header) else {
    _ = @read_cells(header)
    panic("the reader accepts rows that the scan refuses")
  }
}

// It has the cells that `read_cells` gives, and is none wherever that fails.
fn Rows.scan(self, header: Header) -> Grid? {
  claim (result is not none) == is_table(@text, @line, header.asked_for.size)
  claim if result is some(grid) {
    grid.text == @text and grid.header == header and grid.first_line == @line
  }

  (text, skipped, width) = (@text, @start(), header.asked_for.size)
  var found = separators.find(text[skipped..])
  if found.has_stray or found.has_open_quote { return none }
  spec unshifted = found
  if skipped > 0 {
    shift(edit found.ends, skipped)
    shift(edit found.quoted_line_feeds, skipped)
  }

  proof the_mark_has_no_separators(text, skipped, unshifted, found)
  ends = found.ends[..]
  var listings = List<Listing>(), line = @line
  var start: Size = skipped, next: Size = 0, quoted_lines: Size = 0
  listings.reserve(ends.size / width)
  while next < ends.size {
    invariant next <= ends.size
      and starts_row(text, ends, next)
      and start == max(cell_start(ends, next), skipped)
    invariant every end in 0..cell_start(ends, next) { has_width_at(text, skipped, end, width) }
    invariant are_listings(text, ends, header, @line, listings, next)
    invariant is_rank(found.quoted_line_feeds, quoted_lines, cell_start(ends, next))
    invariant line == @line + line_feeds_before(text, cell_start(ends, next))

    spec (first, earlier, earlier_quoted, listing_line) = (next, listings, quoted_lines, line)
    if text[start..ends[next]] is [] | ['\r'] and text.get(ends[next]) != ',' {
      proof pass_row(text, skipped, ends, next, next, width)
      proof count_lines(text, ends, found.quoted_line_feeds, next, next, quoted_lines, quoted_lines)
      (start, next, line) = (ends[next] + 1, next + 1, line + 1)
      continue
    }

    proof refuse_row(text, skipped, ends, next, width)
    if next + width > ends.size { return none }
    last = ends[next + width - 1]
    if text.get(last) == ',' or ends[next..next + width - 1].any(end => text[end] != ',') {
      return none
    }

    proof pass_row(text, skipped, ends, next, next + width - 1, width)
    if line != header.line { listings.push(Listing { line, first: next }) }
    (start, next, line) = (last + 1, next + width, line + 1)
    while found.quoted_line_feeds.get(quoted_lines) is some(at) and at < start {
      invariant line == listing_line + 1 + quoted_lines - earlier_quoted

      (quoted_lines, line) = (quoted_lines + 1, line + 1)
    }

    proof count_lines(
      text,
      ends,
      found.quoted_line_feeds,
      first,
      next - 1,
      earlier_quoted,
      quoted_lines,
    )
    proof pass_listing(text, ends, header, @line, earlier, first, listings)
  }

  Grid { text, header, first_line: @line, ends: take found.ends, listings }
}

fn shift(edit places: [Size], by_bytes: Size) {
  claim every index in 0..places.size { places[index] == (old places)[index] + by_bytes }

  for edit at in places { at += by_bytes }
}

// One of the columns that were asked for, from top to bottom.
pub fn Grid.column(self, column: Size) -> List<Cell> {
  index = @header.asked_for.find(column) else return []
  @listings.map(listing => @cell(listing, index, column))
}

// The cell that has the Thai character at this offset, if it's in a column that was asked for.
pub fn Grid.cell_at(self, at: Size) -> Cell? {
  spec line = line_of_row(@text, @first_line, at)
  spec column = @header.asked_for.get(cells_before(@text, at)) else none
  claim if thai.char_at(@text, at) is not none {
    if result is some(cell) {
      cell.line == line and line != @header.line and cell.column == column
    } else {
      line == @header.line or column is none
    }
  }

  position = @ends.partition_point(end => end < at)
  proof if at < @text.size { describe_position(self, position, at) }
  listing = try @listings.get(@listings.partition_point(listing => listing.first <= position) - 1)
  index = position - listing.first

  // It's in the header's row, which only comes after a listing if the file has changed.
  if index >= @header.asked_for.size { return none }
  @cell(listing, index, try @header.asked_for[index])
}

// Whether these Thai characters are a whole row, without even quotes around them.
pub fn Grid.is_whole_row(self, span: Span) -> Bool {
  @header.asked_for.size == 1 and @cell_at(span.start)?.span == span and @text.get(span.end) != '"'
}

inline fn Grid.cell(self, listing: Listing, index: Size, column: Size) -> Cell {
  position = listing.first + index
  start = if position == 0 { 0 } else { @ends[position - 1] + 1 }
  Cell { span: contents_between(@text, start, @ends[position]), line: listing.line, column }
}

// A well-formed cell, without its quotes or the CR of a line ending.
inline fn contents_between(text: [u8], start: Size, separator: Size) -> Span {
  if start == separator { return Span { start, end: start } }
  end = separator - Int(text[separator - 1] == '\r')
  quote_size = Int(text[start] == '"')
  Span { start: start + quote_size, end: end - quote_size }
}

// What a cell's bytes stand for. A cell has quotes only as the pairs that stand for one.
pub fn unescape(contents: [u8]) -> Text { contents.utf8_lossy().replace(`""`, `"`) }

type Reader { text: [u8], at: Size, line: Int = 1 }

fn Reader.mistake(self, message: Str) -> ListingsError { ListingsError { line: @line, message } }

// Returns the line where the row starts, or none if only blank lines are left.
fn Reader.read_row(edit self, edit row: List<Span>) -> Int? {
  while @skip_line_ending() {}
  if @at == @text.size { return none }

  line = @line
  row.clear()
  loop {
    row.push(if @text.get(@at) == '"' { @read_quoted_cell() } else { @read_plain_cell() })
    if @text.get(@at) != ',' { break }
    @at += 1
  }

  if @at == @text.size or @skip_line_ending() { return line }
  fail @mistake(match @text[@at] {
    '"' => "there's a quote in a cell that isn't quoted"
    '\r' => "there's a CR with no LF"
    else => "there's text after a closing quote"
  })
}

fn Reader.skip_line_ending(edit self) -> Bool {
  match @text[@at..] {
    ['\n', ..] => @at += 1
    ['\r', '\n', ..] => @at += 2
    else => return false
  }

  @line += 1
  true
}

fn Reader.read_plain_cell(edit self) -> Span {
  start = @at
  rest = @text[start..]
  @at += rest.find_in(ends_plain_cell) else rest.size
  Span { start, end: @at }
}

fn Reader.read_quoted_cell(edit self) -> Span {
  (start, line) = (@at + 1, @line)
  @at = start
  while @text[@at..].find_in(quote_or_newline) is some(distance) {
    found = @at + distance
    @at = found + 1
    if @text[found] == '\n' {
      @line += 1
    } else if @text.get(@at) == '"' {
      @at += 1
    } else {
      return Span { start, end: found }
    }
  }

  fail ListingsError { line, message: "a quote is never closed" }
}
