// Checks a whole file a piece at a time, and keeps only what its report needs.
import cores
import io
import tasks
import ./audit { Audit, name_column }
import ./findings { Checker }
import ./identical { Groups, Names }
import ./listings { Header, ListingsError, Rows }
import ./pieces { Cutter, PieceBytes, Place, Source }
import ./report { Column }

// `columns` are the headings of the chosen columns, and `seed` is for hashing names.
pub data Job {
  checker: Checker,
  columns: List<Text>,
  piece_bytes: PieceBytes,
  core_count: Int,
  seed: u64,
} where 1 <= core_count <= 256

// Passes `write_at` each piece of the repaired file and its offset there, from several cores.
pub fn Job.run(self, source: Source, write_at: concurrent fn(Size, [u8]) fails io.Error) -> Survey {
  @read_twice(source, header => @check_on_cores(source, header, write_at))
}

// Like `run`, for an output that takes its pieces in order, from one core.
pub fn Job.run_in_order(self, source: Source, add: fn([u8]) fails io.Error) -> Survey {
  @read_twice(source, header => {
    var cutter = Cutter(@piece_bytes), bytes = List<u8>(), repaired = List<u8>(), tally = Tally {}
    while cutter.next(source, edit bytes) is some(place) {
      tally.add(@check_piece(header, place, bytes, edit repaired))
      add(repaired)
    }

    tally
  })
}

fn Job.read_twice(
  self,
  source: Source,
  first_pass: fn(Header) -> Tally fails io.Error | ListingsError,
) -> Survey {
  source.fail_if_changed(
    () => {
      header = source.read_header(@columns, @piece_bytes)
      @finish(source, header, first_pass(header))
    } catch ListingsError(e) {
      // A file that isn't UTF-8 is refused for that, even if it has an earlier mistake.
      source.check_encoding(@piece_bytes)
      fail e
    }
  )
}

// Each core reads, checks and writes one piece after another, in buffers that stay in its cache. A
// piece's offset in the repaired file depends on those before it, so they're tallied in order.
fn Job.check_on_cores(
  self,
  source: Source,
  header: Header,
  write_at: concurrent fn(Size, [u8]) fails io.Error,
) -> Tally {
  core_count = min(@core_count, source.size() / @piece_bytes + 1)
  with Reading = SharedCutter { cutter: Cutter(@piece_bytes) }, Tallying = SharedTally {} {
    cores.each(core_count, core => {
      var bytes = List<u8>(), repaired = List<u8>()
      while Reading.next(source, edit bytes) is some(place) {
        piece = @check_piece(header, place, bytes, edit repaired) catch mistake {
          // The mistake to report is the first in the file, and not the first to be found.
          wait_for_turn(place)
          fail mistake
        }

        wait_for_turn(place)
        write_at(Tallying.add(piece), repaired)

        // The caller's other tasks share the first core.
        if core == 0 { _ = tasks.sleep(0s) }
      }
    })

    Tallying.take_tally()
  }
}

locked port Reading = SharedCutter { next }

type SharedCutter { cutter: Cutter }

fn SharedCutter.next(edit self, source: Source, edit bytes: List<u8>) -> Place? fails io.Error {
  @cutter.next(source, edit bytes)
}

locked port Tallying = SharedTally { is_next, add, take_tally }

type SharedTally { tally: Tally = Tally {}, read_to: Size = 0, written_to: Size = 0 }

const piece_tallied = tasks.Notify.new()

fn SharedTally.is_next(self, place: Place) -> Bool { place.at == @read_to }

// Returns the piece's offset in the repaired file.
fn SharedTally.add(edit self, piece: CheckedPiece) -> Size {
  @tally.add(piece)
  @read_to += piece.place.size
  @written_to += piece.repaired_size
  piece_tallied.wake_all()
  @written_to - piece.repaired_size
}

fn SharedTally.take_tally(edit self) -> Tally { replace(edit @tally, Tally {}) }

// It's only canceled by another failure, which is the one that's reported.
fn wait_for_turn(place: Place) {
  if not piece_tallied.wait_until(() => Tallying.is_next(place)) or tasks.is_canceled() {
    fail io.Error { path: "", reason: :canceled }
  }
}

const pieces_per_batch = 16

// Makes the second pass, which finds the listings that already had one of the repaired names.
fn Job.finish(self, source: Source, header: Header, take tally: Tally) -> Survey {
  Tally { places, notes, note_ends, repaired_names, needs_review } = take tally
  names = Names(repaired_names, @seed)
  names_only = header.only(name_column)
  batches = if names.is_empty() { [] } else { places.chunks(pieces_per_batch).list() }
  members = cores
    .map(batches, batch => {
      var bytes = List<u8>(), found = List<u8>()
      for place in batch {
        source.read(place.at, place.size, edit bytes)
        cells = Rows { text: bytes, line: place.line }.find_cells(names_only)
        found.append(names.find_members(bytes, cells))
      }

      found
    })
    .flatten()

  columns = @columns.map(heading => Column(heading))
  Survey { columns, notes, note_ends, groups: names.into_groups(members), needs_review }
}

type CheckedPiece {
  place: Place,
  repaired_size: Size,
  notes: List<u8>,
  repaired_names: List<u8>,
  needs_review: Bool,
}

// Puts the piece in `repaired`, with its repairs made.
fn Job.check_piece(
  self,
  header: Header,
  place: Place,
  text: [u8],
  edit repaired: List<u8>,
) -> CheckedPiece {
  // A piece with a stray quote may end inside a character, so its cells come before its encoding.
  cells = Rows { text, line: place.line }.find_cells(header)
  listings.check_encoding(text, place.line)

  checked = Audit(@checker, text, cells)
  repaired.clear()
  checked.write_listings(part => repaired.extend(part))
  CheckedPiece {
    place,
    repaired_size: repaired.size,
    notes: report.take_notes(checked),
    repaired_names: identical.record_repaired_names(checked),
    needs_review: checked.needs_review(),
  }
}

// The pieces so far. `note_ends` are the offsets at which `notes` can be divided.
type Tally {
  places: List<Place> = [],
  notes: List<u8> = [],
  note_ends: List<Size> = [],
  repaired_names: List<u8> = [],
  needs_review: Bool = false,
}

// Each of these makes about 128 KB of the report.
const note_bytes_per_part = 32 * 1024
const listings_per_part = 1024

fn Tally.add(edit self, piece: CheckedPiece) {
  if @notes.size - (@note_ends.last() else 0) >= note_bytes_per_part {
    @note_ends.push(@notes.size)
  }

  @places.push(piece.place)
  @notes.extend(piece.notes)
  @repaired_names.extend(piece.repaired_names)
  @needs_review = @needs_review or piece.needs_review
}

pub type Survey {
  columns: List<Column>,
  notes: List<u8>,
  note_ends: List<Size>,
  groups: Groups,
  pub readonly needs_review: Bool,
}

// The report comes in parts, which can be made apart from each other.
pub fn Survey.part_count(self) -> Size {
  @note_ends.size + 1 + @groups.listing_count().ceil_div(listings_per_part)
}

pub fn Survey.report_part(self, part: Size) -> List<u8> {
  require part < @part_count()

  var out = List<u8>()
  if part == 0 { out.extend(report.heading_row) }
  if part <= @note_ends.size {
    (start, end) = (@note_ends.get(part - 1) else 0, @note_ends.get(part) else @notes.size)
    report.add_findings(edit out, @notes[start..end], @columns)
  } else {
    from = (part - @note_ends.size - 1) * listings_per_part
    to = min(from + listings_per_part, @groups.listing_count())
    @groups.visit(from, to, (number, name, lines) => {
      report.add_group(edit out, number, name, lines, @columns)
    })
  }

  out
}
