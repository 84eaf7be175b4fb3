// Checks that bytes are UTF-8, 64 at a time. It's Keiser and Lemire's method ("Validating UTF-8 in
// less than one instruction per byte"), and several times as fast as the prelude's check on Thai.
//
// Each bit below is a way for two neighbors to be wrong. Three lookups, by the halves of the first
// byte and the top half of the second, each give the faults that they allow. A fault that all three
// allow has happened.
part proofs/utf8

const too_short: u8 = 1        // a lead byte, and then no continuation
const too_long: u8 = 2         // ASCII, and then a continuation
const overlong_3: u8 = 4       // E0 80..9F
const too_large: u8 = 8        // F4..FF 90..BF
const surrogate: u8 = 16       // ED A0..BF
const overlong_2: u8 = 32      // C0..C1 80..BF
const bad_4: u8 = 64           // F0 80..8F, or F5..FF 80..8F
const continuations: u8 = 128  // two continuations, which is only right in a longer character

const by_first_top: [u8; 16] = by_half(half => match half {
  0..=7 => too_long
  8..=11 => continuations
  12 => too_short | overlong_2
  13 => too_short
  14 => too_short | overlong_3 | surrogate
  else => too_short | too_large | bad_4
})

const by_first_bottom: [u8; 16] = by_half(
  half => too_short | too_long | continuations | match half {
    0 => overlong_2 | overlong_3 | bad_4
    1 => overlong_2
    2..=3 => 0
    4 => too_large
    13 => too_large | bad_4 | surrogate
    else => too_large | bad_4
  }
)

const any_continuation = too_long | overlong_2 | continuations

const by_second_top: [u8; 16] = by_half(half => match half {
  8 => any_continuation | overlong_3 | bad_4
  9 => any_continuation | overlong_3 | too_large
  10..=11 => any_continuation | surrogate | too_large
  else => too_short
})

fn by_half(faults: fn(Int) -> u8) -> [u8; 16] {
  var lookup = [u8(0); 16]
  for half in 0..16 { lookup[half] = faults(half) }
  lookup
}

pub fn is_continuation(byte: u8) -> Bool { (byte & 0xc0) == 0x80 }

const lanes = 64

// Each byte is judged with the three before it.
const behind = 3
const window_bytes = behind + lanes

pub simd fn is_valid(bytes: [u8]) -> Bool {
  claim result == is_utf8(bytes)

  var faults = [u8(0); lanes]
  add_faults(padded_window(bytes, 0), edit faults, proof_only((bytes, 0)))

  var at: Size = lanes
  while at + lanes <= bytes.size {
    invariant at >= lanes and are_clear(faults) == fit_up_to(bytes, at)

    add_faults(bytes[at - behind..at + lanes], edit faults, proof_only((bytes, at)))
    at += lanes
  }

  // The padding shows up a character that the end cuts off.
  if at <= bytes.size {
    add_faults(padded_window(bytes, at), edit faults, proof_only((bytes, at)))
  }

  proof {
    if is_utf8(bytes) { utf8_fits(bytes, at + lanes) }
    if fit_up_to(bytes, bytes.size + 1) { what_fits_is_utf8(bytes) }
  }

  faults == [0; lanes]
}

// The window whose lanes start at `at`, with zeros for what's outside the bytes.
fn padded_window(bytes: [u8], at: Size) -> [u8; window_bytes] {
  claim is_window(result, bytes, at)

  var window = [u8(0); window_bytes]
  for from in max(at - behind, 0)..min(at + lanes, bytes.size) {
    window[from - at + behind] = bytes[from]
  }

  window
}

// `place` has all of the bytes, and the offset of the window's first lane.
inline fn add_faults(window: [u8], edit faults: [u8; lanes], place: ProofOnly<([u8], Int)>) {
  require window.size == window_bytes
  proved require is_window(window, place.0, place.1)
  claim are_clear(faults)
    == (are_clear(old faults) and every at in place.1..place.1 + lanes { fits_at(place.0, at) })

  (first_top, first_bottom, second_top) = (by_first_top, by_first_bottom, by_second_top)
  for k in 0..lanes {
    invariant every lane in 0..lanes {
      (faults[lane] == 0)
        == ((old faults)[lane] == 0 and (lane >= k or fits_at(place.0, place.1 + lane)))
    }

    (first, second) = (window[k + 2], window[k + 3])
    pair = first_top[Int(first >> 4)] & first_bottom[Int(first & 15)] & second_top[Int(second >> 4)]

    // The top bit is set after a lead of three bytes that's two back, or one of four that's three.
    is_late = window[k + 1].saturating_sub(0xe0 - 0x80) | window[k].saturating_sub(0xf0 - 0x80)
    prove ((pair ^ (is_late & continuations)) == 0) == fits(window[k], window[k + 1], first, second)
    faults[k] |= pair ^ (is_late & continuations)
  }
}
