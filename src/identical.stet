// Finds the names that were spelled differently, and are the same once they're repaired.
//
// Every group has a name that a repair changed, so only those names are kept. A second pass over
// the file then looks up each listing's name among them. Here a reviewer's decision is a repair
// too.
import ./audit { Audit, name_column }
import ./findings { with_repairs, write_repaired }
import ./listings { Cell }
import ./packed { bytes_at, bytes_end, bytes_form, number_form, packed_form }

part proofs/identical

// A record for each repaired name: its packed text, how it was typed, and its line.
pub fn record_repaired_names(audit: Audit) -> List<u8> {
  var records = List<u8>(), typed = List<u8>(), repaired = List<u8>(), name = List<u8>()
  for flawed in audit.flawed {
    if flawed.cell.column != name_column or not flawed.is_changed() { continue }
    typed.clear()
    packed.pack(edit typed, flawed.cell.contents(audit.text))
    repaired.clear()

    // The quotes that stand for an emptied row aren't part of its name.
    if flawed.findings[0].verdict is not :emptied_row(_) {
      write_repaired(edit repaired, audit.text, flawed.cell.span, flawed.findings)
    }

    name.clear()
    packed.pack(edit name, repaired)
    put_record(edit records, Record {
      name,
      difference: difference(name, typed),
      line: flawed.cell.line,
    })
  }

  records
}

// The spelling that a difference stands for: the name, with some bytes in place of a part of it.
spec fn respelled(name: [u8], difference: [u8]) -> [u8] {
  second = packed.number_end(difference, 0)
  packed.part_of(name, 0, packed.number_at(difference, 0))
    + packed.part_of(difference, packed.number_end(difference, second), difference.size)
    + packed.part_of(name, packed.number_at(difference, second), name.size)
}

// A few bytes that tell one spelling of a name from any other.
fn difference(name: [u8], typed: [u8]) -> List<u8> {
  claim respelled(name, result) == typed

  var start = name.common_prefix(typed).size, name_end = name.size, end = typed.size
  while start < min(name_end, end) and name[name_end - 1] == typed[end - 1] {
    invariant start <= name_end <= name.size
      and start <= end <= typed.size
      and name[name_end..] == typed[end..]

    (name_end, end) = (name_end - 1, end - 1)
  }

  var found = List<u8>()
  packed.put_number(edit found, start)
  packed.put_number(edit found, name_end)
  found.extend(typed[start..end])
  found
}

type Record { name: [u8], difference: [u8], line: Int }

// The parts of the record at an offset.
spec fn name_of(records: [u8], at: Int) -> [u8] { bytes_at(records, at) }
spec fn difference_of(records: [u8], at: Int) -> [u8] { bytes_at(records, bytes_end(records, at)) }
spec fn line_offset(records: [u8], at: Int) -> Int { bytes_end(records, bytes_end(records, at)) }

spec fn record_end(records: [u8], at: Int) -> Int {
  packed.number_end(records, line_offset(records, at))
}

spec fn is_record_at(records: [u8], at: Int, record: Record) -> Bool {
  name_of(records, at) == record.name
    and difference_of(records, at) == record.difference
    and packed.number_at(records, line_offset(records, at)) == record.line
}

// The offset of each record, from the one at `at` on.
spec fn record_offsets(records: [u8], at: Int) -> [Int] {
  decreases max(records.size - at, 0)

  if at < min(records.size, record_end(records, at)) {
    [at] + record_offsets(records, record_end(records, at))
  } else {
    []
  }
}

fn put_record(edit records: List<u8>, record: Record) {
  claim (old records).is_prefix_of(records)
  claim is_record_at(records, old records.size, record)
    and record_end(records, old records.size) == records.size

  packed.put_bytes(edit records, record.name)
  packed.put_bytes(edit records, record.difference)
  packed.put_number(edit records, record.line)
}

fn read_record(records: [u8], edit at: Int) -> Record {
  claim is_record_at(records, old at, result) and at == record_end(records, old at) and old at < at

  name = packed.read_bytes(records, edit at)
  spelling = packed.read_bytes(records, edit at)
  Record { name, difference: spelling, line: packed.read_number(records, edit at) }
}

// A hash table of the repaired names. A full slot has the offset of the name's first record, plus
// one, above a byte of its hash. A *member* is a listing that has one of the names, and is packed
// as its line and the name's slot.
pub type Names {
  records: List<u8>,
  seed: u64,
  slots: List<u64>,
  // Two bits for each name. Most other names lack one of theirs, and never reach `slots`.
  sieve: List<u64>,
  has_two_spellings: List<Bool>,
  repaired_members: List<u8> = [],
}
  claim @slots.size > 0 and @sieve.size > 0 and @has_two_spellings.size == @slots.size
  // Whatever the seed, a name that's in a slot passes the sieve, and its search ends there.
  claim every text: List<u8> {
    every slot in 0..@slots.size {
      if @slots[slot] != 0 and packed.unpacked_form(name_in(@slots, @records, slot)) == text {
        is_findable(@sieve, @slots, @records, hash(text, @seed), slot)
      }
    }
  }

spec fn offset_in(slots: [u64], slot: Int) -> Int { ((slots.get(slot) else 0) >> 8) - 1 }

spec fn name_in(slots: [u64], records: [u8], slot: Int) -> [u8] {
  name_of(records, offset_in(slots, slot))
}

spec fn Names.holds(self, slot: Int, name: [u8]) -> Bool {
  0 <= slot < @slots.size and @slots[slot] != 0 and name_in(@slots, @records, slot) == name
}

// The slots have the names of these records and no others, and know which have two spellings.
spec fn Names.has_exactly(self, offsets: [Int]) -> Bool {
  (every at in offsets {
    any slot in 0..@slots.size { @holds(slot, name_of(@records, at)) }
  })
    and every slot in 0..@slots.size {
      first = offset_in(@slots, slot)
      (@slots[slot] == 0 or offsets.has(first))
        and @has_two_spellings[slot] == any at in offsets {
          @holds(slot, name_of(@records, at))
            and difference_of(@records, at) != difference_of(@records, first)
        }
    }
}

// No answer depends on the seed. A random one keeps a supplier from choosing names that collide.
pub fn Names.new(take records: List<u8>, seed: u64) -> Names {
  claim result.records == old records and result.has_exactly(record_offsets(old records, 0))

  var count = 0, at = 0
  while at < records.size {
    _ = read_record(records, edit at)
    count += 1
  }

  slot_count = count + count / 3 + 1
  var names = Names {
    records,
    seed,
    slots: List.filled(slot_count, 0),
    sieve: List.filled(count / 4 + 1, 0),
    has_two_spellings: List.filled(slot_count, false),
  }

  at = 0
  var text = List<u8>()
  spec var done: [Int] = []
  while at < names.records.size {
    invariant done + record_offsets(old records, at) == record_offsets(old records, 0)

    spec start = at
    names.add_record(edit at, edit text, proof_only(done))
    spec done = done + [start]
  }

  names
}

// Adds the record at `at`, and moves that past it. `text` is scratch space.
fn Names.add_record(edit self, edit at: Int, edit text: List<u8>, done: ProofOnly<[Int]>) {
  proved require at >= 0 and @has_exactly(done)
  claim @records == old @records and at == record_end(@records, old at) and old at < at
  claim @has_exactly(done + [old at])

  start = at
  record = read_record(@records, edit at)
  text.clear()
  packed.unpack(edit text, record.name)
  hashed = hash(text, @seed)
  slot = @slot_for(hashed, record.name)
  prove every other in 0..@slots.size {
    @holds(other, record.name) == (other == slot and @slots[slot] != 0)
  } by {
    a_search_finds_its_name(self, text, record.name, slot, other)
  }

  if @slots[slot] == 0 {
    full_slot = (u64(start + 1) << 8) | (hashed & 0xff)
    prove full_slot != 0 and (full_slot >> 8) == start + 1 and (full_slot & 0xff) == (hashed & 0xff)
    add_to_sieve(edit @sieve, hashed)
    @slots[slot] = full_slot
  } else if @record_in(slot).difference != record.difference {
    @has_two_spellings[slot] = true
  }

  prove @holds(slot, record.name)
  prove every other in 0..@slots.size { other == slot or @slots[other] == (old @slots)[other] }
  put_member(edit @repaired_members, Member { line: record.line, slot })
}

fn add_to_sieve(edit sieve: [u64], hashed: u64) {
  require sieve.size > 0
  claim passes_sieve(sieve, hashed)
  claim every other: u64 {
    if passes_sieve(old sieve, other) { passes_sieve(sieve, other) }
  }

  place = place_in(sieve, hashed)
  prove every bits: u64 {
    if (bits & ~sieve[place]) == 0 { (bits & ~(sieve[place] | sieve_bits(hashed))) == 0 }
  }

  sieve[place] |= sieve_bits(hashed)
}

fn place_in(words: [u64], hashed: u64) -> Size {
  claim result == home_of(hashed, words.size)

  Size(hashed.mul_high(u64(words.size)))
}

fn sieve_bits(hashed: u64) -> u64 {
  (u64(1) << Int((hashed >> 8) & 63)) | (u64(1) << Int((hashed >> 14) & 63))
}

// The slot of a packed name, or else the empty one where that would go.
fn Names.slot_for(self, hashed: u64, name: [u8]) -> Size {
  claim ends_search(@slots, @records, hashed, name, result)

  @probe(hashed, record_at => name_at(@records, record_at) == name)
}

inline fn Names.probe(self, hashed: u64, is_wanted: fn(Size) -> Bool) -> Size {
  var slot = place_in(@slots, hashed)
  while @slots[slot] != 0 {
    invariant slot < @slots.size and every other in 0..@slots.size {
      if is_between(home_of(hashed, @slots.size), other, slot) {
        @slots[other] != 0
          and not ((@slots[other] & 0xff) == (hashed & 0xff)
            and is_wanted(record_offset(@slots[other])))
      }
    }

    prove (u8.wrap(@slots[slot] ^ hashed) == 0) == ((@slots[slot] & 0xff) == (hashed & 0xff))
    if u8.wrap(@slots[slot] ^ hashed) == 0 and is_wanted(record_offset(@slots[slot])) { break }
    slot = if slot + 1 == @slots.size { 0 } else { slot + 1 }
  }

  slot
}

fn name_at(records: [u8], record_at: Size) -> [u8] {
  var at: Int = record_at
  packed.read_bytes(records, edit at)
}

fn Names.record_in(self, slot: Size) -> Record {
  var at: Int = record_offset(@slots[slot])
  read_record(@records, edit at)
}

fn record_offset(full_slot: u64) -> Size { Size((full_slot >> 8) - 1) }

// This mixes as wyhash does, 16 bytes at a time.
fn hash(bytes: [u8], seed: u64) -> u64 {
  key = seed.rotate_left(29) ^ 0xe703_7ed1_a0b4_28db
  var state = seed ^ 0xa076_1d64_78bd_642f, at: Size = 0
  while at + 16 < bytes.size {
    state = mix(bytes.load_le64(at) ^ key, bytes.load_le64(at + 8) ^ state)
    at += 16
  }

  (low, high) = if bytes.size >= 16 {
    (bytes.load_le64(bytes.size - 16), bytes.load_le64(bytes.size - 8))
  } else {
    (bytes.first_items(8).load_le64_padded(), bytes.last_items(8).load_le64_padded())
  }

  mix(mix(low ^ key, high ^ state), key ^ u64(bytes.size))
}

fn mix(a: u64, b: u64) -> u64 { (a *% b) ^ a.mul_high(b) }

pub fn Names.is_empty(self) -> Bool { @records.is_empty() }

// The member that a listing is, if its name is in any slot.
spec fn Names.member_form(self, text: [u8], cell: Cell) -> [u8] {
  name = packed_form(packed.part_of(text, cell.span.start, cell.span.end))
  slot = range_list(0, @slots.size).first_where(slot => @holds(slot, name)) else return []
  number_form(cell.line) + number_form(slot)
}

// Adds the members among these listings that needed no repair. A repaired name needs no more
// repairs, so this never finds one of the repaired members again.
pub fn Names.find_members(self, text: [u8], cells: [Cell], edit members: List<u8>) {
  // The sieve and the hashes change no answer.
  claim members == old members + cells.flat_map(cell => @member_form(text, cell))

  // The tables are seldom in the cache, so each loop fetches what the next one will read.
  var hashes = List<u64>(), sifted = List<(Cell, u64)>()
  hashes.reserve(cells.size)
  for at, cell in cells {
    invariant hashes.size == at
      and every done in 0..at { @is_hash_of(text, cells[done], hashes[done]) }

    hashed = hash(cell.contents(text), @seed)
    @sieve.prefetch(place_in(@sieve, hashed))
    hashes.push(hashed)
  }

  for at, hashed in hashes {
    invariant every pair in sifted { @is_hash_of(text, pair.0, pair.1) }
    invariant sifted.flat_map(pair => @member_form(text, pair.0))
      == cells[..at].flat_map(cell => @member_form(text, cell))

    if (sieve_bits(hashed) & ~@sieve[place_in(@sieve, hashed)]) == 0 {
      @slots.prefetch(place_in(@slots, hashed))
      sifted.push((cells[at], hashed))
    } else {
      proof the_sieve_loses_no_member(self, text, cells[at], hashed)
    }
  }

  for (_, hashed) in sifted {
    first_match = @slots[@probe(hashed, _ => true)]
    if first_match != 0 { @records.prefetch(record_offset(first_match)) }
  }

  var name = List<u8>()
  for at, (cell, hashed) in sifted {
    invariant members == old members + sifted[..at].flat_map(pair => @member_form(text, pair.0))

    name.clear()
    packed.pack(edit name, cell.contents(text))
    slot = @slot_for(hashed, name)
    proof a_search_finds_the_member(self, text, cell, hashed, slot)
    if @slots[slot] != 0 { put_member(edit members, Member { line: cell.line, slot }) }
  }
}

type Member { line: Int, slot: Size }

fn put_member(edit members: List<u8>, member: Member) {
  packed.put_number(edit members, member.line)
  packed.put_number(edit members, member.slot)
}

fn read_member(members: [u8], edit at: Int) -> Member? {
  if at == members.size { return none }
  line = packed.read_number(members, edit at)
  Member { line, slot: packed.read_number(members, edit at) }
}

// Visits the members of both lists in the order of their lines, which each list is in already.
fn each_member(left: [u8], right: [u8], visit: fn(Member)) {
  var left_at = 0, right_at = 0, waiting = read_member(left, edit left_at)
  loop {
    next = read_member(right, edit right_at)
    while waiting is some(member) and (next is none or member.line < (next?.line else 0)) {
      visit(member)
      waiting = read_member(left, edit left_at)
    }

    visit(next else return)
  }
}

// `lines` has the lines of each group in turn, and the groups are in the order of their first ones.
pub type Groups { records: List<u8>, groups: List<Group>, lines: List<Int> }

// A group's lines come just before the index `end`.
type Group { record_at: Size, end: Size }

// `unrepaired` is what `find_members` found, in the order of the file.
pub fn Names.into_groups(take self, unrepaired: [u8]) -> Groups {
  Names { records, slots: table_slots, has_two_spellings, repaired_members, .. } = take self
  var slots = table_slots, is_listed = has_two_spellings, at = 0
  while read_member(unrepaired, edit at) is some(member) { is_listed[member.slot] = true }

  // Once a name has a group, its slot holds the index of that.
  var groups = List<Group>(), has_group = List.filled(slots.size, false)
  groups.reserve_exact(is_listed.count(listed => listed))
  each_member(repaired_members, unrepaired, member => if is_listed[member.slot] {
    if not replace(edit has_group[member.slot], true) {
      groups.push(Group { record_at: record_offset(slots[member.slot]), end: 0 })
      slots[member.slot] = u64(groups.size - 1)
    }

    groups[Size(slots[member.slot])].end += 1
  })

  // Each `end` goes from being the group's size to its start, and advances as its lines are placed.
  var total: Size = 0
  for edit group in groups { total += replace(edit group.end, total) }
  var lines = List.filled(total, 0)
  each_member(repaired_members, unrepaired, member => if is_listed[member.slot] {
    edit group = groups[Size(slots[member.slot])]
    lines[group.end] = member.line
    group.end += 1
  })

  Groups { records, groups, lines }
}

pub fn Groups.listing_count(self) -> Size { @lines.size }

// Passes `visit` the number, packed name and lines of each group, but only the listings from the
// index `from` up to `to`, counted over all the groups.
pub fn Groups.visit(self, from: Size, to: Size, visit: fn(Int, [u8], [Int])) {
  require from <= to <= @listing_count()

  var index = @groups.partition_point(group => group.end <= from), start = from
  while start < to {
    if @groups.get(index + 4) is some(later) { @records.prefetch(later.record_at) }
    end = min(@groups[index].end, to)
    visit(index + 1, name_at(@records, @groups[index].record_at), @lines[start..end])
    (index, start) = (index + 1, end)
  }
}
