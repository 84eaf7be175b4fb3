part of identical

spec fn home_of(hashed: u64, size: Int) -> Int { hashed * size / (1 << 64) }

spec fn passes_sieve(sieve: [u64], hashed: u64) -> Bool {
  sieve.get(home_of(hashed, sieve.size)) is some(word) and (sieve_bits(hashed) & ~word) == 0
}

// A search for this name goes on past this slot.
spec fn is_passed_over(slots: [u64], records: [u8], hashed: u64, name: [u8], slot: Int) -> Bool {
  slots.get(slot) is some(word)
    and word != 0
    and not ((word & 0xff) == (hashed & 0xff) and name_in(slots, records, slot) == name)
}

// A search starts at the name's home, and wraps around at the end.
spec fn reaches(slots: [u64], records: [u8], hashed: u64, name: [u8], slot: Int) -> Bool {
  home = home_of(hashed, slots.size)
  0 <= home < slots.size and 0 <= slot < slots.size and every other in 0..slots.size {
    if is_between(home, other, slot) { is_passed_over(slots, records, hashed, name, other) }
  }
}

spec fn is_between(home: Int, other: Int, slot: Int) -> Bool {
  home <= other < slot or other < slot < home or slot < home <= other
}

spec fn ends_search(slots: [u64], records: [u8], hashed: u64, name: [u8], slot: Int) -> Bool {
  reaches(slots, records, hashed, name, slot)
    and not is_passed_over(slots, records, hashed, name, slot)
}

spec fn is_findable(sieve: [u64], slots: [u64], records: [u8], hashed: u64, slot: Int) -> Bool {
  passes_sieve(sieve, hashed)
    and slots.get(slot) != 0
    and ends_search(slots, records, hashed, name_in(slots, records, slot), slot)
}

proof fn a_search_finds_its_name(names: Names, text: List<u8>, name: [u8], slot: Int, other: Int) {
  require packed.unpacked_form(name) == text
  require ends_search(names.slots, names.records, hash(text, names.seed), name, slot)
  claim names.holds(other, name) == (other == slot and names.slots[slot] != 0)

  if names.holds(other, name) {
    prove is_findable(names.sieve, names.slots, names.records, hash(text, names.seed), other)
  }
}

spec fn Names.is_hash_of(self, text: [u8], cell: Cell, hashed: u64) -> Bool {
  cell.span.end <= text.size and hash(text[cell.span.start..cell.span.end], @seed) == hashed
}

proof fn the_sieve_loses_no_member(names: Names, text: [u8], cell: Cell, hashed: u64) {
  require names.is_hash_of(text, cell, hashed), not passes_sieve(names.sieve, hashed)
  claim names.member_form(text, cell).size == 0

  spec typed = text[cell.span.start..cell.span.end]
  packed.unpacking_undoes_packing(typed)
}

proof fn a_search_finds_the_member(names: Names, text: [u8], cell: Cell, hashed: u64, slot: Int) {
  spec typed = text[cell.span.start..cell.span.end]

  require names.is_hash_of(text, cell, hashed)
  require ends_search(names.slots, names.records, hashed, packed_form(typed), slot)

  claim names.member_form(text, cell)
    == if names.slots[slot] == 0 { [] } else { number_form(cell.line) + number_form(slot) }

  packed.unpacking_undoes_packing(typed)
  prove every other in 0..names.slots.size {
    names.holds(other, packed_form(typed)) == (other == slot and names.slots[slot] != 0)
  }
}
