// Finds the little of a text that has to be looked at around a suspect.
//
// A *stretch* is a run of Thai that ends before the next character that's neither a mark nor in any
// of the table's sequences. No repair changes such a character, and no cluster reaches over its
// start. So each stretch can be checked by itself.
import ./rules { Rules, tidying_keeps_the_ends }
import ./spans { Span }
import ./thai { Code, block_size, char_bytes }
import ./verdict

part proofs/stretches

pub type Stretches { continuing: [Bool; block_size] }

// Whether it's in one stretch with any Thai character before it.
pub spec fn Stretches.go_on_at(self, code: Code) -> Bool { @continuing[code] }

pub spec fn Stretches.go_through(self, codes: [Code]) -> Bool {
  every code in codes { @go_on_at(code) }
}

pub spec fn Stretches.cover(self, rules: Rules) -> Bool {
  (every code: Code {
    if rules.is_mark(code) { @go_on_at(code) }
  })
    and every sequence in rules.sequences {
      @go_through(sequence.typed) and if sequence.meant is some(meant) { @go_through(meant) }
    }
}

pub fn Stretches.new(rules: Rules) -> Stretches {
  claim result.cover(rules)

  var stretches = Stretches { continuing: [false; block_size] }
  stretches.include(thai.all_codes().filter(code => rules.is_mark(code)))
  for sequence in rules.sequences {
    stretches.include(sequence.typed)
    if sequence.meant is some(meant) { stretches.include(meant) }
  }

  stretches
}

fn Stretches.include(edit self, codes: [Code]) {
  claim every code: Code {
    @go_on_at(code) == ((old self).go_on_at(code) or codes.has(code))
  }

  for code in codes { @continuing[code] = true }
}

// Whether the characters on each side of this byte offset are in one stretch.
pub spec fn Stretches.are_joined_at(self, text: [u8], at: Int) -> Bool {
  thai.char_at(text, at - 3) is not none
    and thai.char_at(text, at) is some(next)
    and @go_on_at(next)
}

// Thai characters that are joined to each other, and not to what's on either side.
pub spec fn Stretches.is_stretch(self, text: [u8], start: Int, end: Int) -> Bool {
  0 <= start < end <= text.size
    and (end - start) % 3 == 0
    and thai.char_at(text, start) is not none
    and not @are_joined_at(text, start)
    and not @are_joined_at(text, end)
    and every at in start + 1..end {
      if (at - start) % 3 == 0 { @are_joined_at(text, at) }
    }
}

fn Stretches.is_joined_at(self, text: [u8], at: Size) -> Bool {
  claim result == @are_joined_at(text, at)

  thai.code_at(text, at - char_bytes) is not none
    and thai.code_at(text, at) is some(next)
    and @continuing[next]
}

// The stretch of the Thai character that starts at `at`.
pub fn Stretches.stretch_at(self, text: [u8], at: Size) -> Span {
  require thai.code_at(text, at) is not none
  claim @is_stretch(text, result.start, result.end)
  claim result.start <= at < result.end and (at - result.start) % 3 == 0

  var start = at, end = at + char_bytes
  while @is_joined_at(text, start) {
    invariant every inside in start + 1..end {
      if (inside - start) % 3 == 0 { @are_joined_at(text, inside) }
    }

    start -= char_bytes
  }

  while @is_joined_at(text, end) {
    invariant at < end <= text.size and (end - start) % 3 == 0

    end += char_bytes
  }

  Span { start, end }
}

pub proof fn stretches_never_overlap(
  stretches: Stretches,
  text: [u8],
  start: Int,
  end: Int,
  other_start: Int,
  other_end: Int,
) {
  require stretches.is_stretch(text, start, end), stretches.is_stretch(text, other_start, other_end)
  claim end <= other_start or other_end <= start or (start == other_start and end == other_end)
}

pub spec fn Stretches.starts_in(self, codes: [Code]) -> Int {
  codes.count(code => not @go_on_at(code))
}

// Both or neither go on from what's before them, and as many stretches start in each.
pub spec fn Stretches.cut_alike(self, before: [Code], after: [Code]) -> Bool {
  before.size > 0
    and after.size > 0
    and @go_on_at(after[0]) == @go_on_at(before[0])
    and @starts_in(after) == @starts_in(before)
}

pub proof fn a_repair_cuts_alike(
  stretches: Stretches,
  rules: Rules,
  typed: [Code],
  repaired: [Code],
) {
  require stretches.cover(rules), verdict.is_faithful(rules, typed, repaired), typed.size > 0
  claim stretches.cut_alike(typed, repaired)

  prove every tidied: List<Code> {
    every replaced: List<Code> {
      if rules.have_same_marks(typed, tidied)
          and verdict.is_replaced(rules, tidied, replaced)
          and rules.have_same_marks(replaced, repaired) {
        stretches.cut_alike(typed, repaired)
      }
    }
  } by {
    tidying_cuts_alike(stretches, rules, typed, tidied)
    replacing_cuts_alike(stretches, rules, tidied, replaced)

    // A replacement is tidied too.
    tidying_cuts_alike(stretches, rules, replaced, repaired)
  }
}

// A run with a break at each end is one stretch, if it's cut like another that is.
pub proof fn is_one_stretch_too(
  stretches: Stretches,
  text: [u8],
  from: Int,
  to: Int,
  other: [u8],
  start: Int,
  codes: [Code],
) {
  spec (typed, end) = (thai.codes_between(text, from, to), start + 3 * codes.size)

  require stretches.is_stretch(text, from, to),
    stretches.cut_alike(typed, codes),
    thai.has_codes_at(other, start, codes)
  require not stretches.are_joined_at(other, start), not stretches.are_joined_at(other, end)

  claim stretches.is_stretch(other, start, end) and thai.codes_between(other, start, end) == codes

  prove stretches.starts_in(typed[1..]) == 0
}
