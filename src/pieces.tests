fn pieces_of(text: Str, piece_bytes: PieceBytes) -> Text {
  source = Source.held(copy text.bytes)
  var cutter = Cutter(piece_bytes), bytes = List<u8>(), found = List<Text>()
  while cutter.next(source, edit bytes) is some(place) {
    expect bytes == text.bytes[place.at..place.at + place.size]
    found.push("{place.line}={bytes.utf8_lossy()}")
  }

  found.join(" ")
}

test "pieces end where rows do, and grow to hold a long one" {
  expect pieces_of("", 4) == ""
  expect pieces_of("a\nb\nc\nd", 5) == "1=a\nb\n 3=c\nd"
  expect pieces_of("a\n\"b\nc\"\r\nd\n", 6) == "1=a\n 2=\"b\nc\"\r\nd\n"
  expect pieces_of("abc\r\nd\ne", 2) == "1=abc\r\nd\n 3=e"
  expect pieces_of("\u{feff}\"a\nb\"\nc", 9) == "1=\u{feff}\"a\nb\"\n 3=c"
}

test "a stray quote doesn't make one piece of the rest of the file" {
  expect pieces_of("a\"\nb\nc\n", 5) == "1=a\"\nb\n 3=c\n"
}

test "bytes that aren't UTF-8 are found on their line, wherever the reads end" {
  piece_bytes = each(1..12)
  Source.held(copy "ก\n🏨\né".bytes).check_encoding(piece_bytes)
  expect Source.held(concat(["ก\n🏨\né", [u8(0xe0), 0xb8]]))
    .check_encoding(piece_bytes) fails listings.ListingsError { line: 3, .. }
}
