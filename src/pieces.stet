// Cuts a file of listings into pieces of whole rows, which can be checked apart from each other.
import io
import masks
import ./listings { Header, Rows }

// A large file is read as it's needed. Anything else, such as a pipe, is held whole.
pub type Source = file(io.File) | held(List<u8>)

pub fn open(path: Path, piece_bytes: Size) -> Source {
  if io.stat(path) is some(stat) and stat.kind is :file and stat.size > piece_bytes {
    :file(io.open(path))
  } else {
    :held(io.read(path))
  }
}

// Puts `size` bytes in `bytes`, or fewer at the end of the file.
pub fn Source.read(self, at: Size, size: Size, edit bytes: List<u8>) {
  match self {
    :file(file) => {
      room = min(size, max(file.size() - at, 0))
      bytes.grow_to(room, 0)
      bytes.truncate(file.read_at(at, edit bytes[..room]))
    }
    :held(all) => {
      bytes.clear()
      bytes.extend(all[at..min(at + size, all.size)])
    }
  }
}

// What several reads found only adds up if the file stayed the same.
pub fn Source.fail_if_changed<T: Owned, E>(self, reads: fn() -> T fails E | io.Error) -> T {
  match self {
    :file(file) => file.fail_if_changed(reads)
    :held(_) => reads()
  }
}

// Where a piece is in the file.
pub data Place { at: Size, size: Size, line: Int }

pub type PieceBytes = Size where it > 0
pub type Cutter { piece_bytes: PieceBytes, at: Size = 0, line: Int = 1 }

pub fn Cutter.new(piece_bytes: PieceBytes) -> Cutter { Cutter { piece_bytes } }

// Puts the next piece in `bytes`. It's only longer than `piece_bytes` if its first row is.
pub fn Cutter.next(edit self, source: Source, edit bytes: List<u8>) -> Place? {
  var wanted: Size = @piece_bytes
  loop {
    source.read(@at, wanted, edit bytes)
    if bytes.is_empty() { return none }

    (quotes, line_feeds) = count_quotes_and_line_feeds(bytes)
    end = if bytes.size < wanted { bytes.size } else { find_cut(bytes, @line, quotes) }
    if end is some(size) {
      place = Place { at: @at, size, line: @line }
      @at += size
      @line += line_feeds - bytes[size..].count(byte => byte == '\n')
      bytes.truncate(size)
      return place
    }

    wanted *= 2
  }
}

// A row ends at a line feed that has an even number of quotes before it.
fn find_cut(text: [u8], line: Int, quote_count: Int) -> Size? {
  var end = text.size
  for quotes_before in reverse 0..=quote_count {
    start = if quotes_before == 0 { 0 } else { last_quote(text[..end]) + 1 }
    if quotes_before % 2 == 0 and text[start..end].find_last('\n') is some(at) {
      return start + at + 1
    }

    end = start - 1
  }

  // After a stray quote no row may ever seem to end. The piece will be refused wherever it's cut.
  if (Rows { text: text.strip_suffix("\r") else text, line }).has_stray() {
    text.size
  } else {
    none
  }
}

fn last_quote(text: [u8]) -> Size { text.find_last('"') else panic("the quotes were counted") }

simd fn count_quotes_and_line_feeds(text: [u8]) -> (Int, Int) {
  var quotes = 0, line_feeds = 0, at: Size = 0
  while at + 64 <= text.size {
    window = text[at..at + 64]
    quotes += masks.bitmask_x64(k => window[k] == '"').count_ones()
    line_feeds += masks.bitmask_x64(k => window[k] == '\n').count_ones()
    at += 64
  }

  rest = text[at..]
  (quotes + rest.count(byte => byte == '"'), line_feeds + rest.count(byte => byte == '\n'))
}

pub fn Source.read_header(self, columns: [Text], piece_bytes: PieceBytes) -> Header {
  var cutter = Cutter(piece_bytes), bytes = List<u8>()
  while cutter.next(self, edit bytes) is some(place) {
    if (Rows { text: bytes, line: place.line }).read_header(columns) is some(header) {
      return header
    }
  }

  fail listings.missing_header(cutter.line)
}

// Fails at the first byte of the file that isn't UTF-8, whether or not the file is CSV.
pub fn Source.check_encoding(self, piece_bytes: Size) {
  wanted = max(piece_bytes, 4)  // That's room for any character.
  var at: Size = 0, line = 1, bytes = List<u8>()
  loop {
    @read(at, wanted, edit bytes)
    is_last = bytes.size < wanted
    text = if is_last { bytes[..] } else { bytes.trim_partial_char() }
    listings.check_encoding(text, line)
    if is_last { return }
    at += text.size
    line += count_quotes_and_line_feeds(text).1
  }
}
