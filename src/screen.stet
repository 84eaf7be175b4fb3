// Screens text for forbidden neighbors, 64 bytes at a time, so that only a few clusters are judged.
//
// Two lookups give each Thai character two masks of eight bits. One has the bit of its own kind,
// and the other has the kinds that it shouldn't follow. Every character takes three bytes, so
// shifting the kinds along by three lanes puts each beside the next character's forbidden kinds.
//
// Every cluster with a slip has a suspect. A correct cluster may have one too, as น้ำ does, since
// its last two characters would be wrong after a vowel.
import masks
import ./offsets { Offsets, block_bytes, lanes, windows }
import ./rules { Rules }
import ./thai { Code, block_size, char_at, char_bytes }

part proofs/screen

// A character that starts in the last lane ends two bytes later.
const overhang = char_bytes - 1
const window_bytes = lanes + overhang

// The kind of whatever isn't Thai, and of the start of the text.
const foreign_kind: u8 = 1
const kind_count = 8

// A lookup table, in the halves that a character's second byte chooses between. A table of 64
// bytes is read by vector shuffles, and a larger one wouldn't be.
type Lookup { low: [u8; 64] = [0; 64], high: [u8; 64] = [0; 64] }

pub type Screen {
  kinds: Lookup,
  forbidden: Lookup,
  // By a character and the next: whether a lookalike starts with both, or is just the second.
  begins_lookalike: [[Bool; block_size]; block_size],
}

spec fn Lookup.at(self, code: Code) -> u8 {
  if code < 64 { @low[code] } else { @high[code - 64] }
}

spec fn Screen.kind_of(self, character: Code?) -> u8 {
  if character is some(code) { @kinds.at(code) } else { foreign_kind }
}

pub spec fn Screen.suspects(self, previous: Code?, code: Code) -> Bool {
  (@kind_of(previous) & @forbidden.at(code)) != 0
}

pub spec fn Screen.has_suspect_at(self, text: [u8], at: Int) -> Bool {
  char_at(text, at) is some(code) and @suspects(char_at(text, at - 3), code)
}

// Characters are of one kind if they have the same suspect followers. Any kinds beyond the eighth
// share its bit, which makes more suspects and misses none.
pub fn Screen.new(rules: Rules) -> Screen {
  begins_lookalike = lookalike_pairs(rules)
  var screen = Screen { kinds: Lookup {}, forbidden: Lookup {}, begins_lookalike }
  var kinds: List<[Bool; block_size]> = [suspects_anywhere(rules)]
  for code in thai.all_codes() {
    followers = suspects_after(rules, code, begins_lookalike[code])
    kind = kinds.find(followers) else kinds.size
    if kind == kinds.size { kinds.push(followers) }
    screen.kinds.add(code, kind_bit(kind))
  }

  for kind, followers in kinds {
    for code in thai.all_codes() {
      if followers[code] { screen.forbidden.add(code, kind_bit(kind)) }
    }
  }

  screen
}

fn kind_bit(kind: Size) -> u8 { foreign_kind << min(kind, kind_count - 1) }

fn Lookup.add(edit self, code: Code, bit: u8) {
  if code < 64 { @low[code] |= bit } else { @high[code - 64] |= bit }
}

// The suspects where no Thai character comes before: the marks, and lookalikes of one character.
fn suspects_anywhere(rules: Rules) -> [Bool; block_size] {
  var suspects = [false; block_size]
  for code in thai.all_codes() { suspects[code] = rules.is_mark(code) }
  for lookalike in rules.lookalikes {
    if lookalike.typed is [only] { suspects[only] = true }
  }

  suspects
}

fn lookalike_pairs(rules: Rules) -> [[Bool; block_size]; block_size] {
  var pairs = [[false; block_size]; block_size]
  for lookalike in rules.lookalikes {
    match lookalike.typed {
      [only] => for edit followers in pairs { followers[only] = true }
      [first, second, ..] => pairs[first][second] = true
      else => {}
    }
  }

  pairs
}

fn suspects_after(
  rules: Rules,
  previous: Code,
  in_lookalike: [Bool; block_size],
) -> [Bool; block_size] {
  // A mark is only safe if it's also permitted after all that could come before `previous`.
  codes = thai.all_codes()
  could_come_before = codes.filter(code => code == previous or rules.permits(code, previous))
  var suspects = in_lookalike
  for code in codes {
    if rules.is_mark(code) and could_come_before.any(before => not rules.permits(before, code)) {
      suspects[code] = true
    }
  }

  suspects
}

// A second look, which clears a suspect such as the last character of น้ำ far sooner than judging
// its cluster would. Every cluster with a slip has a suspect that this doesn't clear.
pub inline fn Screen.clears(self, rules: Rules, text: [u8], suspect_at: Size) -> Bool {
  suspect = thai.code_at(text, suspect_at) else panic("a suspect is a Thai character")
  var at = suspect_at - char_bytes
  var before = thai.code_at(text, at) else return false
  if @begins_lookalike[before][suspect] { return false }
  if not rules.is_mark(suspect) { return true }

  while rules.permits(before, suspect) {
    if not rules.is_mark(before) { return true }
    at -= char_bytes
    before = thai.code_at(text, at) else return false
  }

  false
}

// The offsets at which the suspect characters start, in order.
pub simd fn Screen.find_suspects(self, text: [u8]) -> List<Size> {
  claim offsets.is_rising(result)
  claim every at: Int { offsets.lists(result, at) == @has_suspect_at(text, at) }

  var suspects = Offsets(), last_kinds = [foreign_kind; lanes], at: Size = 0
  var found = [u64(0); windows]
  while at + block_bytes + overhang <= text.size {
    invariant at <= text.size
      and @has_found(suspects, text, at)
      and @are_kinds_before(last_kinds, text, at)

    block = text[at..at + block_bytes + overhang]
    for w in 0..windows {
      invariant @are_kinds_before(last_kinds, text, at + w * lanes)
      invariant every done in 0..w { @is_mask_at(found[done], text, at + done * lanes) }

      window = block[w * lanes..w * lanes + window_bytes]
      found[w] = @screen_window(window, edit last_kinds, proof_only((text, at + w * lanes)))
    }

    proof block_has_its_suspects(self, found, text, at)
    suspects.add_block<1>(at, found)
    at += block_bytes
  }

  while at + window_bytes <= text.size {
    invariant at <= text.size
      and @has_found(suspects, text, at)
      and @are_kinds_before(last_kinds, text, at)

    mask = @screen_window(text[at..at + window_bytes], edit last_kinds, proof_only((text, at)))
    suspects.add<1>(at, mask)
    at += lanes
  }

  // Zeros can't complete a character that the end of the text cuts off.
  rest = text[at..]
  var padded = [u8(0); window_bytes]
  padded[..rest.size].copy_from(rest)
  suspects.add<1>(at, @screen_window(padded, edit last_kinds, proof_only((text, at))))
  suspects.into_list()
}

// Returns a bit for each lane where a suspect starts. `last_kinds` passes from window to window.
// `place` has the whole text, and the window's offset in it.
inline fn Screen.screen_window(
  self,
  window: [u8],
  edit last_kinds: [u8; lanes],
  place: ProofOnly<([u8], Int)>,
) -> u64 {
  require window.size == window_bytes
  proved require is_window(window, place.0, place.1)
    and @are_kinds_before(last_kinds, place.0, place.1)
  claim @is_mask_at(result, place.0, place.1)
    and @are_kinds_before(last_kinds, place.0, place.1 + lanes)

  var kinds = [u8(0); lanes], forbidden = [u8(0); lanes], shifted = [u8(0); lanes]
  for k in 0..lanes {
    invariant every done in 0..k {
      kinds[done] == @kind_of(char_at(window, done))
        and forbidden[done]
          == if char_at(window, done) is some(code) { @forbidden.at(code) } else { 0 }
    }

    is_thai = (window[k] == 0xe0) & ((window[k + 1] | 1) == 0xb9) & ((window[k + 2] & 0xc0) == 0x80)
    kinds[k] = if is_thai { @kinds.get(window[k + 1], window[k + 2]) } else { foreign_kind }
    forbidden[k] = if is_thai { @forbidden.get(window[k + 1], window[k + 2]) } else { 0 }
  }

  for k in 0..lanes {
    shifted[k] = if k < char_bytes {
      last_kinds[k + lanes - char_bytes]
    } else {
      kinds[k - char_bytes]
    }
  }

  prove every k in 0..lanes { char_at(window, k) == char_at(place.0, place.1 + k) }
  prove every k in 0..lanes { shifted[k] == @kind_of(char_at(place.0, place.1 + k - 3)) }
  last_kinds = kinds
  masks.bitmask_x64(k => (shifted[k] & forbidden[k]) != 0)
}

inline fn Lookup.get(self, second_byte: u8, third_byte: u8) -> u8 {
  (low, high) = (@low, @high)
  index = Int(third_byte & 63)
  if second_byte == 0xb8 { low[index] } else { high[index] }
}
