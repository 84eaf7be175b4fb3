// Screens text for forbidden neighbors, 64 bytes at a time, so that only a few clusters are judged.
//
// Two lookups give each Thai character two masks of eight bits. One has the bit of its own kind,
// and the other has the kinds that it shouldn't follow. Every character takes three bytes, so
// shifting the kinds along by three lanes puts each beside the next character's forbidden kinds.
//
// Every cluster with a slip has a suspect. A correct cluster may have one too, as น้ำ does, since
// its last two characters would be wrong after a vowel.
import masks
import ./offsets { Offsets, block_bytes, lanes, windows }
import ./rules { Sequence, Rules }
import ./thai { Code, block_size, char_at, char_bytes }
import ./verdict

part proofs/screen

// A character that starts in the last lane ends two bytes later.
const overhang = char_bytes - 1
const window_bytes = lanes + overhang

// The kind of whatever isn't Thai, and of the start of the text.
const foreign_kind: u8 = 1
const kind_count = 8

// A lookup table, in the halves that a character's second byte chooses between. A table of 64
// bytes is read by vector shuffles, and a larger one wouldn't be.
type Lookup { low: [u8; 64] = [0; 64], high: [u8; 64] = [0; 64] }

pub type Screen {
  kinds: Lookup,
  forbidden: Lookup,
  // By a character and the next: whether a sequence starts with both, or is just the second.
  begins_sequence: [[Bool; block_size]; block_size],
}

spec fn Lookup.at(self, code: Code) -> u8 {
  if code < 64 { @low[code] } else { @high[code - 64] }
}

spec fn Screen.kind_of(self, character: Code?) -> u8 {
  if character is some(code) { @kinds.at(code) } else { foreign_kind }
}

pub spec fn Screen.suspects(self, previous: Code?, code: Code) -> Bool {
  (@kind_of(previous) & @forbidden.at(code)) != 0
}

pub spec fn Screen.has_suspect_at(self, text: [u8], at: Int) -> Bool {
  char_at(text, at) is some(code) and @suspects(char_at(text, at - 3), code)
}

// Whether the lookups make a suspect of all that these rules could forbid.
pub spec fn Screen.covers(self, rules: Rules) -> Bool {
  has_sequence_pairs(rules, @begins_sequence) and every code: Code {
    (if is_suspect_anywhere(rules, code) { @suspects(none, code) }) and every previous: Code {
      if @begins_sequence[previous][code] or may_be_misplaced(rules, previous, code) {
        @suspects(previous, code)
      }
    }
  }
}

// Characters are of one kind if they have the same suspect followers. Any kinds beyond the eighth
// share its bit, which makes more suspects and misses none.
pub fn Screen.new(rules: Rules) -> Screen {
  claim result.covers(rules)

  begins_sequence = sequence_pairs(rules)
  var kinds = Lookup {}, followers_by_kind: List<[Bool; block_size]> = [suspects_anywhere(rules)]
  spec var kind_by_code: [Int] = []
  for at, code in thai.all_codes() {
    invariant followers_by_kind.size > 0 and kind_by_code.size == at

    // The first kind is that of whatever isn't Thai.
    invariant every code: Code {
      if is_suspect_anywhere(rules, code) { followers_by_kind[0][code] }
    }

    invariant every done, kind in kind_by_code {
      0 <= kind < followers_by_kind.size
        and kinds.has(Code(done), kind)
        and has_suspects_after(rules, Code(done), begins_sequence[done], followers_by_kind[kind])
    }

    followers = suspects_after(rules, code, begins_sequence[code])
    kind = followers_by_kind.find(followers) else followers_by_kind.size
    if kind == followers_by_kind.size { followers_by_kind.push(followers) }
    kinds.add(code, kind)
    spec kind_by_code = kind_by_code + [kind]
  }

  screen = Screen { kinds, forbidden: forbidden_kinds(followers_by_kind), begins_sequence }

  prove every previous: Code {
    every code: Code {
      if begins_sequence[previous][code] or may_be_misplaced(rules, previous, code) {
        screen.suspects(previous, code)
      }
    }
  } by {
    spec kind = kind_by_code[previous]
    share_a_bit(kinds.at(previous), screen.forbidden.at(code), min(kind, kind_count - 1))
  }

  screen
}

// For each character, the kinds after which it's a suspect.
fn forbidden_kinds(followers_by_kind: [[Bool; block_size]]) -> Lookup {
  claim every kind, followers in followers_by_kind {
    every code: Code {
      if followers[code] { result.has(code, kind) }
    }
  }

  var forbidden = Lookup {}
  for kind, followers in followers_by_kind {
    for at, code in thai.all_codes() {
      invariant every other: Code {
        if other < at and followers[other] { forbidden.has(other, kind) }
      }

      if followers[code] { forbidden.add(code, kind) }
    }
  }

  forbidden
}

fn Lookup.add(edit self, code: Code, kind: Size) {
  claim @has(code, kind)
  claim every other: Code {
    every had: Int {
      if (old self).has(other, had) { @has(other, had) }
    }
  }

  bit = foreign_kind << min(kind, kind_count - 1)
  if code < 64 { @low[code] |= bit } else { @high[code - 64] |= bit }
}

// The suspects where no Thai character comes before: the marks, and sequences of one character.
fn suspects_anywhere(rules: Rules) -> [Bool; block_size] {
  claim every code: Code {
    if is_suspect_anywhere(rules, code) { result[code] }
  }

  var suspects = [false; block_size]
  for code in thai.all_codes() { suspects[code] = rules.is_mark(code) }
  for sequence in rules.sequences {
    if sequence.typed is [only] { suspects[only] = true }
  }

  suspects
}

fn sequence_pairs(rules: Rules) -> [[Bool; block_size]; block_size] {
  claim has_sequence_pairs(rules, result)

  var pairs = [[false; block_size]; block_size]
  for sequence in rules.sequences {
    match sequence.typed {
      [only] => for previous in 0..block_size { pairs[previous][only] = true }
      [first, second, ..] => pairs[first][second] = true
      else => {}
    }
  }

  pairs
}

fn suspects_after(
  rules: Rules,
  previous: Code,
  in_sequence: [Bool; block_size],
) -> [Bool; block_size] {
  claim has_suspects_after(rules, previous, in_sequence, result)

  // A mark is only safe if it's also permitted after all that could come before `previous`.
  codes = thai.all_codes()
  could_come_before = codes.filter(code => code == previous or rules.permits(code, previous))
  var suspects = in_sequence
  for code in codes {
    if rules.is_mark(code) and could_come_before.any(before => not rules.permits(before, code)) {
      suspects[code] = true
    }
  }

  suspects
}

// Whether all that comes before `at` permits this mark, back to a character that carries it.
pub spec fn is_carried(rules: Rules, text: [u8], at: Int, mark: Code) -> Bool {
  decreases max(at, 0)

  before = char_at(text, at - 3) else return false
  rules.permits(before, mark)
    and (not rules.is_mark(before) or is_carried(rules, text, at - 3, mark))
}

// Whether there's a suspect at `at` that a second look doesn't clear.
pub spec fn Screen.flags(self, rules: Rules, text: [u8], at: Int) -> Bool {
  @has_suspect_at(text, at) and not @is_harmless(rules, text, at)
}

pub spec fn Screen.is_harmless(self, rules: Rules, text: [u8], at: Int) -> Bool {
  char_at(text, at - 3) is some(before)
    and char_at(text, at) is some(suspect)
    and not (@begins_sequence[before][suspect]
      and (rules.has_sequence_at(text, at - 3) or rules.has_sequence_at(text, at)))
    and if rules.is_mark(suspect) { is_carried(rules, text, at, suspect) }
}

// A second look, which clears a suspect such as the last character of น้ำ far sooner than judging
// its cluster would.
pub inline fn Screen.clears(self, rules: Rules, text: [u8], suspect_at: Size) -> Bool {
  claim result == @is_harmless(rules, text, suspect_at)

  suspect = thai.code_at(text, suspect_at) else panic("a suspect is a Thai character")
  var at = suspect_at - char_bytes
  var before = thai.code_at(text, at) else return false
  if @begins_sequence[before][suspect]
      and (rules.is_sequence_start(text, at) or rules.is_sequence_start(text, suspect_at)) {
    return false
  }

  if not rules.is_mark(suspect) { return true }

  while rules.permits(before, suspect) {
    invariant char_at(text, at) == before
    invariant is_carried(rules, text, at + 3, suspect)
      == is_carried(rules, text, suspect_at, suspect)

    if not rules.is_mark(before) { return true }
    at -= char_bytes
    before = thai.code_at(text, at) else return false
  }

  false
}

// The offsets at which the suspect characters start, in order.
pub simd fn Screen.find_suspects(self, text: [u8]) -> List<Size> {
  claim offsets.is_rising(result)
  claim every at: Int { offsets.lists(result, at) == @has_suspect_at(text, at) }

  var suspects = Offsets(), last_kinds = [foreign_kind; lanes], at: Size = 0
  var found = [u64(0); windows]
  while at + block_bytes + overhang <= text.size {
    invariant at <= text.size
      and @has_found(suspects, text, at)
      and @are_kinds_before(last_kinds, text, at)

    block = text[at..at + block_bytes + overhang]
    for w in 0..windows {
      invariant every done in 0..w { @is_mask_at(found[done], text, at + done * lanes) }

      window = block[w * lanes..w * lanes + window_bytes]
      found[w] = @screen_window(window, edit last_kinds, proof_only((text, at + w * lanes)))
    }

    suspects.add_block<1>(at, found)
    at += block_bytes
  }

  while at + window_bytes <= text.size {
    invariant at <= text.size
      and @has_found(suspects, text, at)
      and @are_kinds_before(last_kinds, text, at)

    mask = @screen_window(text[at..at + window_bytes], edit last_kinds, proof_only((text, at)))
    suspects.add<1>(at, mask)
    at += lanes
  }

  // Zeros can't complete a character that the end of the text cuts off.
  rest = text[at..]
  var padded = [u8(0); window_bytes]
  padded[..rest.size].copy_from(rest)
  suspects.add<1>(at, @screen_window(padded, edit last_kinds, proof_only((text, at))))
  suspects.into_list()
}

// Returns a bit for each lane where a suspect starts. `last_kinds` passes from window to window.
// `place` has the whole text, and the window's offset in it.
inline fn Screen.screen_window(
  self,
  window: [u8],
  edit last_kinds: [u8; lanes],
  place: ProofOnly<([u8], Int)>,
) -> u64 {
  require window.size == window_bytes
  proved require is_window(window, place.0, place.1)
    and @are_kinds_before(last_kinds, place.0, place.1)
  claim @is_mask_at(result, place.0, place.1)
    and @are_kinds_before(last_kinds, place.0, place.1 + lanes)

  var kinds = [u8(0); lanes], forbidden = [u8(0); lanes], shifted = [u8(0); lanes]
  for k in 0..lanes {
    invariant every done in 0..k {
      kinds[done] == @kind_of(char_at(window, done))
        and forbidden[done]
          == if char_at(window, done) is some(code) { @forbidden.at(code) } else { 0 }
    }

    is_thai = (window[k] == 0xe0) & ((window[k + 1] | 1) == 0xb9) & ((window[k + 2] & 0xc0) == 0x80)
    kinds[k] = if is_thai { @kinds.get(window[k + 1], window[k + 2]) } else { foreign_kind }
    forbidden[k] = if is_thai { @forbidden.get(window[k + 1], window[k + 2]) } else { 0 }
  }

  for k in 0..lanes {
    shifted[k] = if k < char_bytes {
      last_kinds[k + lanes - char_bytes]
    } else {
      kinds[k - char_bytes]
    }
  }

  prove every k in 0..lanes { char_at(window, k) == char_at(place.0, place.1 + k) }
  prove every k in 0..lanes { shifted[k] == @kind_of(char_at(place.0, place.1 + k - 3)) }
  last_kinds = kinds
  masks.bitmask_x64(k => (shifted[k] & forbidden[k]) != 0)
}

inline fn Lookup.get(self, second_byte: u8, third_byte: u8) -> u8 {
  (low, high) = (@low, @high)
  index = Int(third_byte & 63)
  if second_byte == 0xb8 { low[index] } else { high[index] }
}

// The screen misses nothing. These characters could be a cluster: no Thai one comes before a mark
// that starts them.
pub proof fn every_slip_is_flagged(
  screen: Screen,
  rules: Rules,
  text: [u8],
  start: Int,
  codes: [Code],
) {
  require screen.covers(rules), thai.has_codes_at(text, start, codes)
  require if codes.first() is some(first) and rules.is_mark(first) {
    char_at(text, start - 3) is none
  }

  claim verdict.is_correct(rules, codes)
    or any at in start..start + 3 * codes.size { screen.flags(rules, text, at) }

  if every at in start..start + 3 * codes.size { not screen.flags(rules, text, at) } {
    prove every at in 0..codes.size { verdict.is_in_place(rules, codes, at) } by {
      unflagged_marks_are_in_place(screen, rules, text, start, codes, at)
    }

    prove every at in 0..codes.size {
      every sequence in rules.sequences { not verdict.has_at(codes, at, sequence.typed) }
    }
  }
}
