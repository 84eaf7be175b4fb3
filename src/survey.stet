// Checks a whole file a piece at a time, and keeps only what its report needs.
import ./audit { Audit, name_column }
import ./findings { Checker }
import ./identical { Groups, Names }
import ./listings { Header, ListingsError, Rows }
import ./pieces { Cutter, PieceBytes, Place, Source }
import ./report { Column }

// `columns` are the headings of the chosen columns, and `seed` is for hashing names.
pub data Job { checker: Checker, columns: List<Text>, piece_bytes: PieceBytes, seed: u64 }

// Passes `add` the whole file, with its repairs made.
pub fn Job.run<E>(self, source: Source, add: fn([u8]) fails E) -> Survey {
  source.fail_if_changed(() => @read_twice(source, add) catch ListingsError(e) {
    // A file that isn't UTF-8 is refused for that, even if it has an earlier mistake.
    source.check_encoding(@piece_bytes)
    fail e
  })
}

fn Job.read_twice<E>(self, source: Source, add: fn([u8]) fails E) -> Survey {
  header = source.read_header(@columns, @piece_bytes)
  var cutter = Cutter(@piece_bytes), bytes = List<u8>(), repaired = List<u8>(), tally = Tally {}
  while cutter.next(source, edit bytes) is some(place) {
    tally.add(@check_piece(header, place, bytes, edit repaired))
    add(repaired)
  }

  Tally { places, notes, note_ends, repaired_names, needs_review } = take tally
  names = Names(repaired_names, @seed)
  var members = List<u8>()
  if not names.is_empty() {
    names_only = header.only(name_column)
    for place in places {
      source.read(place.at, place.size, edit bytes)
      cells = Rows { text: bytes, line: place.line }.find_cells(names_only)
      members.append(names.find_members(bytes, cells))
    }
  }

  columns = @columns.map(heading => Column(heading))
  Survey { columns, notes, note_ends, groups: names.into_groups(members), needs_review }
}

type CheckedPiece { place: Place, notes: List<u8>, repaired_names: List<u8>, needs_review: Bool }

// Puts the piece in `repaired`, with its repairs made.
fn Job.check_piece(
  self,
  header: Header,
  place: Place,
  text: [u8],
  edit repaired: List<u8>,
) -> CheckedPiece {
  // A piece with a stray quote may end inside a character, so its cells come before its encoding.
  cells = Rows { text, line: place.line }.find_cells(header)
  listings.check_encoding(text, place.line)

  checked = Audit(@checker, text, cells)
  repaired.clear()
  checked.write_listings(part => repaired.extend(part))
  CheckedPiece {
    place,
    notes: report.take_notes(checked),
    repaired_names: identical.record_repaired_names(checked),
    needs_review: checked.needs_review(),
  }
}

// The pieces so far. `note_ends` are the offsets at which `notes` can be divided.
type Tally {
  places: List<Place> = [],
  notes: List<u8> = [],
  note_ends: List<Size> = [],
  repaired_names: List<u8> = [],
  needs_review: Bool = false,
}

// Each of these makes about 128 KB of the report.
const note_bytes_per_part = 32 * 1024
const listings_per_part = 1024

fn Tally.add(edit self, piece: CheckedPiece) {
  if @notes.size - (@note_ends.last() else 0) >= note_bytes_per_part {
    @note_ends.push(@notes.size)
  }

  @places.push(piece.place)
  @notes.extend(piece.notes)
  @repaired_names.extend(piece.repaired_names)
  @needs_review = @needs_review or piece.needs_review
}

pub type Survey {
  columns: List<Column>,
  notes: List<u8>,
  note_ends: List<Size>,
  groups: Groups,
  pub readonly needs_review: Bool,
}

// The report comes in parts, which can be written apart from each other.
pub fn Survey.part_count(self) -> Size {
  @note_ends.size + 1 + @groups.listing_count().ceil_div(listings_per_part)
}

// Puts the rows of one part in `out`.
pub fn Survey.write_part(self, part: Size, edit out: List<u8>) {
  require part < @part_count()

  out.clear()
  if part == 0 { out.extend(report.heading_row) }
  if part <= @note_ends.size {
    (start, end) = (@note_ends.get(part - 1) else 0, @note_ends.get(part) else @notes.size)
    report.add_findings(edit out, @notes[start..end], @columns)
  } else {
    from = (part - @note_ends.size - 1) * listings_per_part
    to = min(from + listings_per_part, @groups.listing_count())
    @groups.visit(from, to, (number, name, lines) => {
      report.add_group(edit out, number, name, lines, @columns)
    })
  }
}
