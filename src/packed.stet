// A compact form for what has to be held until the report is printed. Thai takes a third of its
// usual room, and numbers take only the bytes that they need.
import leb128
import ./thai { Code, char_bytes }

// In packed text, a Thai character is its code with the top bit set, and ASCII is itself, apart
// from these two. Any other byte comes after `escape`.
const escape: u8 = 0
pub const ellipsis: u8 = 1
const thai_bit: u8 = 0x80

// Appends the packed form of some text. Different texts have different forms.
pub fn pack(edit out: List<u8>, text: [u8]) {
  var from: Size = 0, to = out.size
  out.grow_by(2 * text.size, 0)
  while from < text.size {
    if thai.code_at(text, from) is some(code) {
      out[to] = thai_bit | code
      (from, to) = (from + char_bytes, to + 1)
    } else {
      byte = text[from]
      out[to] = escape
      to += Int(byte <= ellipsis or byte >= thai_bit)
      out[to] = byte
      (from, to) = (from + 1, to + 1)
    }
  }

  out.truncate(to)
}

// What each packed byte stands for, with the number of those bytes in the top one.
const expansions: [u32; 256] = all_expansions()

fn all_expansions() -> [u32; 256] {
  var found = [u32(0); 256]
  for byte in 0..256 {
    text = if byte >= thai_bit {
      thai.encode([Code(byte - thai_bit)])
    } else if byte == ellipsis {
      "…"
    } else {
      "{Char(u8(byte))}"
    }

    found[byte] = u32(text.bytes.load_le64_padded()) | (u32(text.size) << 24)
  }

  found
}

pub fn unpack(edit out: List<u8>, text: [u8]) {
  var from: Size = 0, to = out.size
  out.grow_by(char_bytes * text.size + 1, 0)
  while from < text.size {
    if text[from] == escape {
      out[to] = text[from + 1]
      (from, to) = (from + 2, to + 1)
    } else {
      expansion = expansions[text[from]]
      out.store_le32(to, expansion)
      (from, to) = (from + 1, to + Int(expansion >> 24))
    }
  }

  out.truncate(to)
}

pub fn is_thai(packed_byte: u8) -> Bool { packed_byte >= thai_bit }

pub fn put_number(edit out: List<u8>, number: Int) { leb128.put(edit out, u64(number)) }

pub fn put_bytes(edit out: List<u8>, bytes: [u8]) {
  put_number(edit out, bytes.size)
  out.extend(bytes)
}

// These read what was put at `at`, and move that past it.
pub inline fn read_number(records: [u8], edit at: Int) -> Size {
  Size(leb128.read(records, edit at) else panic("a number was put here"))
}

pub inline fn read_bytes(records: [u8], edit at: Int) -> [u8] {
  size = read_number(records, edit at)
  at += size
  records[at - size..at]
}
