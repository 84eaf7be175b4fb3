part of screen

// The window has the text's bytes from `at` on, and zeros after its end.
spec fn is_window(window: [u8], text: [u8], at: Int) -> Bool {
  at >= 0 and every k, byte in window { byte == (text.get(at + k) else 0) }
}

spec fn Screen.is_mask_at(self, mask: u64, text: [u8], start: Int) -> Bool {
  every at in start..start + lanes { has_bit(mask, at - start) == @has_suspect_at(text, at) }
}

// The last three lanes have the kinds of the three bytes before `at`.
spec fn Screen.are_kinds_before(self, kinds: [u8; lanes], text: [u8], at: Int) -> Bool {
  kinds[61] == @kind_of(char_at(text, at - 3))
    and kinds[62] == @kind_of(char_at(text, at - 2))
    and kinds[63] == @kind_of(char_at(text, at - 1))
}

spec fn Screen.has_found(self, suspects: Offsets, text: [u8], end: Int) -> Bool {
  every at: Int { suspects.has(at) == (at < end and @has_suspect_at(text, at)) }
}

spec fn Lookup.has(self, code: Code, kind: Int) -> Bool {
  has_bit(@at(code), min(kind, kind_count - 1))
}

proof fn share_a_bit(left: u8, right: u8, bit: Int) {
  require has_bit(left, bit), has_bit(right, bit)
  claim (left & right) != 0
}

spec fn is_suspect_anywhere(rules: Rules, code: Code) -> Bool {
  rules.is_mark(code) or any sequence in rules.sequences { sequence.typed == [code] }
}

// It's a mark that isn't permitted after `previous`, or after something that could come before
// that.
spec fn may_be_misplaced(rules: Rules, previous: Code, code: Code) -> Bool {
  rules.is_mark(code) and any before: Code {
    (before == previous or rules.permits(before, previous)) and not rules.permits(before, code)
  }
}

spec fn has_suspects_after(
  rules: Rules,
  previous: Code,
  in_sequence: [Bool; block_size],
  followers: [Bool; block_size],
) -> Bool {
  every code: Code {
    if in_sequence[code] or may_be_misplaced(rules, previous, code) { followers[code] }
  }
}

spec fn has_sequence_pairs(rules: Rules, pairs: [[Bool; block_size]; block_size]) -> Bool {
  every sequence in rules.sequences { has_pairs_of(sequence.typed, pairs) }
}

spec fn has_pairs_of(typed: [Code], pairs: [[Bool; block_size]; block_size]) -> Bool {
  (if typed.size == 1 {
    every previous in 0..block_size { pairs[previous][typed[0]] }
  }) and if typed.size > 1 { pairs[typed[0]][typed[1]] }
}

proof fn unflagged_marks_are_in_place(
  screen: Screen,
  rules: Rules,
  text: [u8],
  start: Int,
  codes: [Code],
  at: Int,
) {
  require screen.covers(rules), thai.has_codes_at(text, start, codes), 0 <= at < codes.size
  require if rules.is_mark(codes[0]) { char_at(text, start - 3) is none }
  require every offset in start..start + 3 * codes.size { not screen.flags(rules, text, offset) }
  decreases at
  claim verdict.is_in_place(rules, codes, at)

  spec mark = codes[at]
  if not rules.is_mark(mark) { return }
  unflagged_marks_are_in_place(screen, rules, text, start, codes, at - 1)
  prove every before in 0..at {
    if verdict.has_only_marks(rules, codes, before + 1, at) { rules.permits(codes[before], mark) }
  } by {
    if screen.suspects(codes[at - 1], mark) {
      a_carried_mark_is_permitted(rules, text, start, codes, before, at, mark)
    }
  }
}

proof fn a_carried_mark_is_permitted(
  rules: Rules,
  text: [u8],
  start: Int,
  codes: [Code],
  before: Int,
  at: Int,
  mark: Code,
) {
  require thai.has_codes_at(text, start, codes), 0 <= before < at <= codes.size
  require is_carried(rules, text, start + 3 * at, mark),
    verdict.has_only_marks(rules, codes, before + 1, at)
  decreases at
  claim rules.permits(codes[before], mark)

  if before < at - 1 {
    a_carried_mark_is_permitted(rules, text, start, codes, before, at - 1, mark)
  }
}
