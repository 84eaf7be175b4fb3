// Cuts a file of listings into pieces of whole rows, which can be checked apart from each other.
import io
import masks
import ./listings { Header, Rows }
import ./separators

part proofs/pieces

// A large file is read as it's needed. Anything else, such as a pipe, is held whole.
pub type Source = file(io.File) | held(List<u8>)

pub fn open(path: Path, piece_bytes: Size) -> Source {
  if io.stat(path) is some(stat) and stat.kind is :file and stat.size > piece_bytes {
    :file(io.open(path))
  } else {
    :held(read_whole(path))
  }
}

// `io.read` would take a file that grew meanwhile to have been appended to, and could mix versions.
pub fn read_whole(path: Path) -> List<u8> { io.open(path).read_all() }

// Whether all that has been read from it agrees with these contents.
pub spec fn Source.holds(self, contents: [u8]) -> Bool {
  match self {
    :file(file) => io.holds(file.name, contents)
    :held(all) => all == contents
  }
}

// Puts `size` bytes in `bytes`, or fewer at the end of the file.
pub fn Source.read(self, at: Size, size: Size, edit bytes: List<u8>) {
  claim every contents: List<u8> {
    if succeeds and @holds(contents) and at <= contents.size {
      bytes == contents[at..min(at + size, contents.size)]
    }
  }

  match self {
    :file(file) => {
      room = min(size, max(file.size() - at, 0))
      bytes.grow_to(room, 0)
      bytes.truncate(file.read_at(at, edit bytes[..room]))
    }
    :held(all) => {
      bytes.clear()
      bytes.extend(all[at..min(at + size, all.size)])
    }
  }
}

// What several reads found only adds up if the file stayed the same.
pub fn Source.fail_if_changed<T: Owned, E>(self, reads: fn() -> T fails E | io.Error) -> T {
  match self {
    :file(file) => file.fail_if_changed(reads)
    :held(_) => reads()
  }
}

// Where a piece is in the file.
pub data Place { at: Size, size: Size, line: Int }

pub type PieceBytes = Size where it > 0
pub type Cutter { piece_bytes: PieceBytes, pub readonly at: Size = 0, pub readonly line: Int = 1 }

pub fn Cutter.new(piece_bytes: PieceBytes) -> Cutter {
  claim result.at == 0 and result.line == 1

  Cutter { piece_bytes }
}

// A row ends at a line feed that has an even number of quotes before it.
spec fn ends_a_row(text: [u8]) -> Bool {
  text.last() == '\n' and text.count(byte => byte == '"') % 2 == 0
}

// It has a stray that nothing after it could mend, as a line feed could mend a CR.
spec fn will_be_refused(text: [u8], line: Int) -> Bool {
  separators.has_any_stray(
    listings.without_mark(if text.last() == '\r' { text[..text.size - 1] } else { text }, line)
  )
}

// Puts the next piece in `bytes`. It's only longer than `piece_bytes` if its first row is.
pub fn Cutter.next(edit self, source: Source, edit bytes: List<u8>) -> Place? {
  claim never uses files except [files.read]

  // Each piece starts where the last one ended, and knows its line.
  claim if succeeds and result is some(place) {
    place.at == old @at
      and place.line == old @line
      and place.size == bytes.size
      and bytes.size > 0
      and @at == old @at + bytes.size
      and @line == old @line + bytes.count(byte => byte == '\n')
  }

  // It has the file's bytes, no row is cut in two, and there are pieces until the file ends.
  claim every contents: List<u8> {
    if succeeds and source.holds(contents) and old @at <= contents.size {
      if result is none {
        old @at == contents.size
      } else {
        @at <= contents.size
          and bytes == contents[old @at..@at]
          and (ends_a_row(bytes) or @at == contents.size or will_be_refused(bytes, old @line))
      }
    }
  }

  var wanted: Size = @piece_bytes
  loop {
    invariant wanted > 0

    source.read(@at, wanted, edit bytes)
    if bytes.is_empty() { return none }

    (quotes, line_feeds) = count_quotes_and_line_feeds(bytes)
    end = if bytes.size < wanted { bytes.size } else { find_cut(bytes, @line, quotes) }
    if end is some(size) {
      place = Place { at: @at, size, line: @line }
      @at += size
      @line += line_feeds - bytes[size..].count(byte => byte == '\n')
      bytes.truncate(size)
      return place
    }

    wanted *= 2
  }
}

fn find_cut(text: [u8], line: Int, quote_count: Int) -> Size? {
  proved require text.size > 0 and quote_count == text.count(byte => byte == '"')
  claim if result is some(size) {
    0 < size <= text.size
      and (ends_a_row(text[..size]) or (size == text.size and will_be_refused(text, line)))
  }

  var end = text.size, quotes_before = quote_count
  loop {
    invariant 0 <= end <= text.size and quotes_before == text[..end].count(byte => byte == '"')

    start = if quotes_before == 0 { 0 } else { last_quote(text[..end]) + 1 }
    if quotes_before % 2 == 0 and text[start..end].find_last('\n') is some(at) {
      return start + at + 1
    }

    if quotes_before == 0 { break }
    (end, quotes_before) = (start - 1, quotes_before - 1)
  }

  // After a stray quote no row may ever seem to end. The piece will be refused wherever it's cut.
  if (Rows { text: text.strip_suffix("\r") else text, line }).has_stray() {
    text.size
  } else {
    none
  }
}

fn last_quote(text: [u8]) -> Size { text.find_last('"') else panic("the quotes were counted") }

simd fn count_quotes_and_line_feeds(text: [u8]) -> (Int, Int) {
  claim result.0 == text.count(byte => byte == '"') and result.1 == text.count(byte => byte == '\n')

  var quotes = 0, line_feeds = 0, at: Size = 0
  while at + 64 <= text.size {
    invariant at <= text.size and quotes == text[..at].count(byte => byte == '"')
    invariant line_feeds == text[..at].count(byte => byte == '\n')

    window = text[at..at + 64]
    quotes += count_in_window(window, '"')
    line_feeds += count_in_window(window, '\n')
    prove text[..at + 64] == text[..at] + window
    at += 64
  }

  rest = text[at..]
  prove text == text[..at] + rest
  (quotes + rest.count(byte => byte == '"'), line_feeds + rest.count(byte => byte == '\n'))
}

inline fn count_in_window(window: [u8], wanted: u8) -> Int {
  require window.size == 64
  claim result == window.count(byte => byte == wanted)

  mask = masks.bitmask_x64(k => window[k] == wanted)
  proof bits_count_bytes(mask, window, wanted)
  mask.count_ones()
}

pub fn Source.read_header(self, columns: [Text], piece_bytes: PieceBytes) -> Header {
  var cutter = Cutter(piece_bytes), bytes = List<u8>()
  while cutter.next(self, edit bytes) is some(place) {
    if (Rows { text: bytes, line: place.line }).read_header(columns) is some(header) {
      return header
    }
  }

  fail listings.missing_header(cutter.line)
}

// Fails at the first byte of the file that isn't UTF-8, whether or not the file is CSV.
pub fn Source.check_encoding(self, piece_bytes: Size) {
  wanted = max(piece_bytes, 4)  // That's room for any character.
  var at: Size = 0, line = 1, bytes = List<u8>()
  loop {
    @read(at, wanted, edit bytes)
    is_last = bytes.size < wanted
    text = if is_last { bytes[..] } else { bytes.trim_partial_char() }
    listings.check_encoding(text, line)
    if is_last { return }
    at += text.size
    line += count_quotes_and_line_feeds(text).1
  }
}
