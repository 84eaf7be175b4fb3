// Finds the names that were spelled differently, and are the same once they're repaired.
//
// Every group has a name that a repair changed, so only those names are kept. A second pass over
// the file then looks up each listing's name among them.
import ./audit { Audit, name_column }
import ./findings { write_repaired }
import ./listings { Cell, Grid }
import ./packed

// A record for each repaired name: its packed text, how it was typed, and its line.
pub fn record_repaired_names(audit: Audit) -> List<u8> {
  var records = List<u8>(), typed = List<u8>(), repaired = List<u8>(), name = List<u8>()
  for flawed in audit.flawed {
    if flawed.cell.column != name_column or not flawed.has_repair() { continue }
    typed.clear()
    packed.pack(edit typed, flawed.cell.contents(audit.text))
    repaired.clear()
    write_repaired(edit repaired, audit.text, flawed.cell.span, flawed.findings)
    name.clear()
    packed.pack(edit name, repaired)
    packed.put_bytes(edit records, name)
    packed.put_bytes(edit records, difference(name, typed))
    packed.put_number(edit records, flawed.cell.line)
  }

  records
}

// A few bytes that tell one spelling of a name from any other.
fn difference(name: [u8], typed: [u8]) -> List<u8> {
  var start = name.common_prefix(typed).size, name_end = name.size, end = typed.size
  while start < min(name_end, end) and name[name_end - 1] == typed[end - 1] {
    (name_end, end) = (name_end - 1, end - 1)
  }

  var found = List<u8>()
  packed.put_number(edit found, start)
  packed.put_number(edit found, name_end)
  found.extend(typed[start..end])
  found
}

type Record { name: [u8], difference: [u8], line: Int }

fn read_record(records: [u8], edit at: Int) -> Record {
  name = packed.read_bytes(records, edit at)
  spelling = packed.read_bytes(records, edit at)
  Record { name, difference: spelling, line: packed.read_number(records, edit at) }
}

// A hash table of the repaired names. A full slot has the offset of the name's first record, plus
// one, above a byte of its hash. A *member* is a listing that has one of the names, and is packed
// as its line and the name's slot.
pub type Names {
  records: List<u8>,
  seed: u64,
  slots: List<u64>,
  // Two bits for each name. Most other names lack one of theirs, and never reach `slots`.
  sieve: List<u64>,
  has_two_spellings: List<Bool>,
  repaired_members: List<u8> = [],
}

// No answer depends on the seed. A random one keeps a supplier from choosing names that collide.
pub fn Names.new(take records: List<u8>, seed: u64) -> Names {
  var count = 0, at = 0
  while at < records.size {
    _ = read_record(records, edit at)
    count += 1
  }

  slot_count = count + count / 3 + 1
  var names = Names {
    records,
    seed,
    slots: List.filled(slot_count, 0),
    sieve: List.filled(count / 4 + 1, 0),
    has_two_spellings: List.filled(slot_count, false),
  }

  names.fill_slots()
  names
}

fn Names.fill_slots(edit self) {
  var at = 0, text = List<u8>()
  while at < @records.size {
    start = at
    record = read_record(@records, edit at)
    text.clear()
    packed.unpack(edit text, record.name)
    hashed = hash(text, @seed)
    @sieve[place_in(@sieve, hashed)] |= sieve_bits(hashed)
    slot = @slot_for(hashed, record.name)
    if @slots[slot] == 0 {
      @slots[slot] = (u64(start + 1) << 8) | (hashed & 0xff)
    } else if @record_in(slot).difference != record.difference {
      @has_two_spellings[slot] = true
    }

    put_member(edit @repaired_members, Member { line: record.line, slot })
  }
}

fn place_in(words: [u64], hashed: u64) -> Size { Size(hashed.mul_high(u64(words.size))) }

fn sieve_bits(hashed: u64) -> u64 {
  (u64(1) << Int((hashed >> 8) & 63)) | (u64(1) << Int((hashed >> 14) & 63))
}

// The slot of a packed name, or else the empty one where that would go.
fn Names.slot_for(self, hashed: u64, name: [u8]) -> Size {
  @probe(hashed, record_at => name_at(@records, record_at) == name)
}

inline fn Names.probe(self, hashed: u64, is_wanted: fn(Size) -> Bool) -> Size {
  var slot = place_in(@slots, hashed)
  while @slots[slot] != 0 {
    if u8.wrap(@slots[slot] ^ hashed) == 0 and is_wanted(record_offset(@slots[slot])) { break }
    slot = if slot + 1 == @slots.size { 0 } else { slot + 1 }
  }

  slot
}

fn name_at(records: [u8], record_at: Size) -> [u8] {
  var at: Int = record_at
  packed.read_bytes(records, edit at)
}

fn Names.record_in(self, slot: Size) -> Record {
  var at: Int = record_offset(@slots[slot])
  read_record(@records, edit at)
}

fn record_offset(full_slot: u64) -> Size { Size((full_slot >> 8) - 1) }

// This mixes as wyhash does, 16 bytes at a time.
fn hash(bytes: [u8], seed: u64) -> u64 {
  key = seed.rotate_left(29) ^ 0xe703_7ed1_a0b4_28db
  var state = seed ^ 0xa076_1d64_78bd_642f, at: Size = 0
  while at + 16 < bytes.size {
    state = mix(bytes.load_le64(at) ^ key, bytes.load_le64(at + 8) ^ state)
    at += 16
  }

  (low, high) = if bytes.size >= 16 {
    (bytes.load_le64(bytes.size - 16), bytes.load_le64(bytes.size - 8))
  } else {
    (bytes.first_items(8).load_le64_padded(), bytes.last_items(8).load_le64_padded())
  }

  mix(mix(low ^ key, high ^ state), key ^ u64(bytes.size))
}

fn mix(a: u64, b: u64) -> u64 { (a *% b) ^ a.mul_high(b) }

pub fn Names.is_empty(self) -> Bool { @records.is_empty() }

// Adds the members among these listings that needed no repair. A repaired name needs no more
// repairs, so this never finds one of the repaired members again.
pub fn Names.find_members(self, text: [u8], grid: Grid, edit members: List<u8>) {
  // The tables are seldom in the cache, so each loop fetches what the next one will read.
  var hashed_cells = List<(Cell, u64)>()
  grid.each_cell(name_column, cell => {
    hashed = hash(cell.contents(text), @seed)
    @sieve.prefetch(place_in(@sieve, hashed))
    hashed_cells.push((cell, hashed))
  })

  hashed_cells.retain(
    ((_, hashed)) => (sieve_bits(hashed) & ~@sieve[place_in(@sieve, hashed)]) == 0
  )
  for (_, hashed) in hashed_cells { @slots.prefetch(place_in(@slots, hashed)) }
  for (_, hashed) in hashed_cells {
    first_match = @slots[@probe(hashed, _ => true)]
    if first_match != 0 { @records.prefetch(record_offset(first_match)) }
  }

  var name = List<u8>()
  for (cell, hashed) in hashed_cells {
    name.clear()
    packed.pack(edit name, cell.contents(text))
    slot = @slot_for(hashed, name)
    if @slots[slot] != 0 { put_member(edit members, Member { line: cell.line, slot }) }
  }
}

type Member { line: Int, slot: Size }

fn put_member(edit members: List<u8>, member: Member) {
  packed.put_number(edit members, member.line)
  packed.put_number(edit members, member.slot)
}

fn read_member(members: [u8], edit at: Int) -> Member? {
  if at == members.size { return none }
  line = packed.read_number(members, edit at)
  Member { line, slot: packed.read_number(members, edit at) }
}

// Visits the members of both lists in the order of their lines, which each list is in already.
fn each_member(left: [u8], right: [u8], visit: fn(Member)) {
  var left_at = 0, right_at = 0, waiting = read_member(left, edit left_at)
  loop {
    next = read_member(right, edit right_at)
    while waiting is some(member) and (next is none or member.line < (next?.line else 0)) {
      visit(member)
      waiting = read_member(left, edit left_at)
    }

    visit(next else return)
  }
}

// `lines` has the lines of each group in turn, and the groups are in the order of their first ones.
pub type Groups { records: List<u8>, groups: List<Group>, lines: List<Int> }

// A group's lines come just before the index `end`.
type Group { record_at: Size, end: Size }

// `unrepaired` is what `find_members` found, in the order of the file.
pub fn Names.into_groups(take self, unrepaired: [u8]) -> Groups {
  Names { records, slots: table_slots, has_two_spellings, repaired_members, .. } = take self
  var slots = table_slots, is_listed = has_two_spellings, at = 0
  while read_member(unrepaired, edit at) is some(member) { is_listed[member.slot] = true }

  // Once a name has a group, its slot holds the index of that.
  var groups = List<Group>(), has_group = List.filled(slots.size, false)
  groups.reserve_exact(is_listed.count(listed => listed))
  each_member(repaired_members, unrepaired, member => if is_listed[member.slot] {
    if not replace(edit has_group[member.slot], true) {
      groups.push(Group { record_at: record_offset(slots[member.slot]), end: 0 })
      slots[member.slot] = u64(groups.size - 1)
    }

    groups[Size(slots[member.slot])].end += 1
  })

  // Each `end` goes from being the group's size to its start, and advances as its lines are placed.
  var total: Size = 0
  for edit group in groups { total += replace(edit group.end, total) }
  var lines = List.filled(total, 0)
  each_member(repaired_members, unrepaired, member => if is_listed[member.slot] {
    edit group = groups[Size(slots[member.slot])]
    lines[group.end] = member.line
    group.end += 1
  })

  Groups { records, groups, lines }
}

pub fn Groups.listing_count(self) -> Size { @lines.size }

// Passes `visit` the number, packed name and lines of each group, but only the listings from the
// index `from` up to `to`, counted over all the groups.
pub fn Groups.visit(self, from: Size, to: Size, visit: fn(Int, [u8], [Int])) {
  require from <= to <= @listing_count()

  var index = @groups.partition_point(group => group.end <= from), start = from
  while start < to {
    if @groups.get(index + 4) is some(later) { @records.prefetch(later.record_at) }
    end = min(@groups[index].end, to)
    visit(index + 1, name_at(@records, @groups[index].record_at), @lines[start..end])
    (index, start) = (index + 1, end)
  }
}
