// A compact form for what has to be held until the report is printed. Thai takes a third of its
// usual room, and numbers take only the bytes that they need.
import leb128
import ./thai { Code, char_bytes }

part proofs/packed

// In packed text, a Thai character is its code with the top bit set, and ASCII is itself, apart
// from these two. Any other byte comes after `escape`.
const escape: u8 = 0
pub const ellipsis: u8 = 1
const thai_bit: u8 = 0x80

pub spec fn packed_form(text: [u8]) -> [u8] {
  decreases text.size

  byte = text.first() else return []
  if thai.char_at(text, 0) is some(code) { return [u8(thai_bit + code)] + packed_form(text[3..]) }
  (if ellipsis < byte < thai_bit { [byte] } else { [escape, byte] }) + packed_form(text[1..])
}

pub spec fn unpacked_form(text: [u8]) -> [u8] {
  decreases text.size

  byte = text.first() else return []
  if byte == escape and text.size > 1 { return [text[1]] + unpacked_form(text[2..]) }
  expansion_of(byte) + unpacked_form(text[1..])
}

spec fn expansion_of(byte: u8) -> [u8] {
  if byte >= thai_bit {
    [0xe0, u8(0xb8 + (byte - thai_bit) / 64), u8(0x80 + byte % 64)]
  } else if byte == ellipsis {
    [0xe2, 0x80, 0xa6]
  } else {
    [byte]
  }
}

// So different texts have different forms.
pub proof fn unpacking_undoes_packing(text: [u8]) {
  decreases text.size
  claim unpacked_form(packed_form(text)) == text

  if thai.char_at(text, 0) is not none {
    unpacking_undoes_packing(text[3..])
  } else if text.size > 0 {
    unpacking_undoes_packing(text[1..])
  }
}

// Appends the packed form of some text.
pub fn pack(edit out: List<u8>, text: [u8]) {
  claim out == old out + packed_form(text)

  var from: Size = 0, to = out.size
  out.grow_by(2 * text.size, 0)
  while from < text.size {
    invariant out[..to] + packed_form(text[from..]) == old out + packed_form(text)

    if thai.code_at(text, from) is some(code) {
      out[to] = thai_bit | code
      (from, to) = (from + char_bytes, to + 1)
    } else {
      byte = text[from]
      out[to] = escape
      to += Int(byte <= ellipsis or byte >= thai_bit)
      out[to] = byte
      (from, to) = (from + 1, to + 1)
    }
  }

  out.truncate(to)
}

// What each packed byte stands for, with the number of those bytes in the top one.
const expansions: [u32; 256] = all_expansions()

fn all_expansions() -> [u32; 256] {
  var found = [u32(0); 256]
  for byte in 0..256 {
    text = if byte >= thai_bit {
      thai.encode([Code(byte - thai_bit)])
    } else if byte == ellipsis {
      "…"
    } else {
      "{Char(u8(byte))}"
    }

    found[byte] = u32(text.bytes.load_le64_padded()) | (u32(text.size) << 24)
  }

  found
}

pub fn unpack(edit out: List<u8>, text: [u8]) {
  claim out == old out + unpacked_form(text)

  var from: Size = 0, to = out.size
  out.grow_by(char_bytes * text.size + 1, 0)
  while from < text.size {
    invariant out[..to] + unpacked_form(text[from..]) == old out + unpacked_form(text)

    proof expansions_are_right(text[from])
    if text[from] == escape {
      out[to] = text[from + 1]
      (from, to) = (from + 2, to + 1)
    } else {
      expansion = expansions[text[from]]
      out.store_le32(to, expansion)
      (from, to) = (from + 1, to + Int(expansion >> 24))
    }
  }

  out.truncate(to)
}

pub fn is_thai(packed_byte: u8) -> Bool { packed_byte >= thai_bit }

pub spec fn number_form(number: Int) -> [u8] { leb128.encoding(max(number, 0)) }
pub spec fn bytes_form(bytes: [u8]) -> [u8] { number_form(bytes.size) + bytes }

pub fn put_number(edit out: List<u8>, number: Int) {
  claim out == old out + number_form(number)

  leb128.put(edit out, u64(number))
}

pub fn put_bytes(edit out: List<u8>, bytes: [u8]) {
  claim out == old out + bytes_form(bytes)

  put_number(edit out, bytes.size)
  out.extend(bytes)
}

// What was put at an offset, and where that ends.
pub spec fn number_at(records: [u8], at: Int) -> Int {
  leb128.first(part_of(records, at, records.size))
}

pub spec fn number_end(records: [u8], at: Int) -> Int {
  at + leb128.end(part_of(records, at, records.size), 0)
}

pub spec fn bytes_end(records: [u8], at: Int) -> Int {
  number_end(records, at) + number_at(records, at)
}

pub spec fn bytes_at(records: [u8], at: Int) -> [u8] {
  part_of(records, number_end(records, at), bytes_end(records, at))
}

pub spec fn part_of(bytes: [u8], start: Int, end: Int) -> [u8] {
  if 0 <= start <= end <= bytes.size { bytes[start..end] } else { [] }
}

// These read what was put at `at`, and move that past it.
pub inline fn read_number(records: [u8], edit at: Int) -> Size {
  claim result == number_at(records, old at) and at == number_end(records, old at) and old at < at

  Size(leb128.read(records, edit at) else panic("a number was put here"))
}

pub inline fn read_bytes(records: [u8], edit at: Int) -> [u8] {
  claim result == bytes_at(records, old at) and at == bytes_end(records, old at) and old at < at

  size = read_number(records, edit at)
  at += size
  records[at - size..at]
}

pub proof fn a_number_reads_back(records: [u8], at: Int, number: u64) {
  spec end = at + number_form(number).size

  require 0 <= at, end <= records.size, records[at..end] == number_form(number)

  claim number_at(records, at) == number and number_end(records, at) == end
}

pub proof fn bytes_read_back(records: [u8], at: Int, bytes: [u8]) {
  spec end = at + bytes_form(bytes).size

  require bytes.size < 1 << 64, 0 <= at, end <= records.size, records[at..end] == bytes_form(bytes)

  claim bytes_at(records, at) == bytes and bytes_end(records, at) == end
}
