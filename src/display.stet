// How the report and the sheet both show what was typed: as a short excerpt that's safe to open.
import csv
import printf
import ./listings
import ./packed
import ./spans { Span }
import ./thai
import ./utf8

// This is enough for most names, and keeps a long cell from being repeated for each of its slips.
const context_bytes = 30 * thai.char_bytes

// Appends the part of a cell that's around a cluster.
pub fn pack_excerpt(edit out: List<u8>, text: [u8], cell: Span, cluster: Span) {
  var start = max(cluster.start - context_bytes, cell.start)
  while utf8.is_continuation(text[start]) { start += 1 }
  var end = min(cluster.end + context_bytes, cell.end)
  while end < cell.end and utf8.is_continuation(text[end]) { end -= 1 }

  if start > cell.start { out.push(packed.ellipsis) }
  packed.pack(edit out, text[start..end])
  if end < cell.end { out.push(packed.ellipsis) }
}

// What's shown for packed text from a cell.
pub fn printable(packed_text: [u8]) -> Text {
  var text = List<u8>()
  packed.unpack(edit text, packed_text)
  printf.replace_control_chars(listings.unescape(text))
}

// Reviewers open these in a spreadsheet, where a name mustn't run as a formula.
pub fn escaped_row(cells: [Text]) -> Text {
  var writer = csv.Writer.for_people(',', line_ending: :lf)
  writer.write_row(cells)
  writer.take_text()
}
