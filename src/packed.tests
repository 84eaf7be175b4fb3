import ./samples { any_text }

test "text is unpacked as it was" (before: Text, after: Text) {
  text = before + "\u{0}\u{1}…é" + any_text(20) + after
  var small = List<u8>(), restored = List<u8>()
  pack(edit small, text)
  unpack(edit restored, small)
  expect restored == text.bytes
}

test "Thai and ASCII take a byte for each character" {
  var small = List<u8>()
  pack(edit small, "บ้าน 12")
  expect small.size == 7
}

test "records are read as they were put" (number: Size, bytes: List<u8>) {
  var records = List<u8>(), at = 0
  put_bytes(edit records, bytes)
  put_number(edit records, number)
  expect read_bytes(records, edit at) == bytes
  expect read_number(records, edit at) == number and at == records.size
}
