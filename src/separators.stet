// Finds the commas and line feeds that end the cells of CSV text, with a mask for each 64 bytes.
// The masks of a block are then combined by vectors too, and only those with an end are visited.
import masks
import ./offsets { Offsets, block_bytes, is_rising, lanes, lists, windows }

part proofs/separators

// `ends` finishes with the text's size, as if a line feed came after it. The rest mean nothing if
// there's a stray: a quote or a CR where CSV allows none, or text after a closing quote.
pub data Separators {
  ends: List<Size>,
  quoted_line_feeds: List<Size>,
  has_stray: Bool,
  has_open_quote: Bool,
}

// It's as if the text had line feeds on both sides.
pub spec fn byte_at(text: [u8], at: Int) -> u8 {
  if 0 <= at < text.size { text[at] } else { '\n' }
}

// Whether an odd number of quotes come before this byte.
pub spec fn is_in_quotes(text: [u8], at: Int) -> Bool {
  decreases max(at, 0)
  claim result == (text[..at.clamp(0, text.size)].count(byte => byte == '"') % 2 == 1)

  at > 0 and is_in_quotes(text, at - 1) != (byte_at(text, at - 1) == '"')
}

pub spec fn ends_cell(text: [u8], at: Int) -> Bool {
  byte_at(text, at) is ',' | '\n' and not is_in_quotes(text, at)
}

pub spec fn is_quoted_line_feed(text: [u8], at: Int) -> Bool {
  byte_at(text, at) == '\n' and is_in_quotes(text, at)
}

// Outside quotes, CSV doesn't allow this byte after the one before it.
pub spec fn is_stray(text: [u8], at: Int) -> Bool {
  byte = byte_at(text, at)
  not is_in_quotes(text, at) and match byte_at(text, at - 1) {
    ',' | '\n' => false
    '"' => byte is not ',' | '\n' | '\r' | '"'
    '\r' => byte != '\n'
    else => byte == '"'
  }
}

pub spec fn has_any_stray(text: [u8]) -> Bool {
  (any at in 0..=text.size { is_stray(text, at) })
    or (text.last() == '\r' and not is_in_quotes(text, text.size))
}

// The text has to start at the start of a row.
pub simd fn find(text: [u8]) -> Separators {
  claim is_rising(result.ends) and is_rising(result.quoted_line_feeds)
  claim every at: Int {
    lists(result.ends, at) == (0 <= at <= text.size and ends_cell(text, at))
  }

  claim every at: Int {
    lists(result.quoted_line_feeds, at) == (0 <= at <= text.size and is_quoted_line_feed(text, at))
  }

  claim result.has_stray == has_any_stray(text)
  claim result.has_open_quote == is_in_quotes(text, text.size)

  var block = Block {}, ends = Offsets(), quoted_line_feeds = Offsets()
  var padded = [u8('\n'); block_bytes], at: Size = 0
  loop {
    invariant at <= text.size and every byte in padded { byte == '\n' }
    invariant block.is_quoted == u64(Int(is_in_quotes(text, at))) and block.carries(text, at)
    invariant are_found_before(ends, quoted_line_feeds, text, at)

    rest = text[at..]
    is_last = rest.size < block_bytes
    if is_last { padded[..rest.size].copy_from(rest) }
    block.classify(if is_last { padded[..] } else { rest[..block_bytes] }, proof_only((text, at)))
    block.combine(proof_only((text, at)))
    proof describe_block(block, text, at)

    // The padding is line feeds, of which only the first counts.
    if is_last { block.drop_after(rest.size) }
    ends.add_block<3>(at, block.ends[1..])
    quoted_line_feeds.add_block<1>(at, block.quoted_line_feeds)
    if is_last { break }
    at += block_bytes
  }

  has_open_quote = block.is_quoted != 0
  Separators {
    ends: ends.into_list(),
    quoted_line_feeds: quoted_line_feeds.into_list(),
    has_stray: block.strays != 0 or (text.last() == '\r' and not has_open_quote),
    has_open_quote,
  }
}

type Masks = [u64; windows]

// These start with the last mask of the block before.
type LongerMasks = [u64; windows + 1]

type Block {
  quotes: Masks = [0; windows],
  commas: Masks = [0; windows],
  line_feeds: Masks = [0; windows],
  crs: Masks = [0; windows],
  // It's 1 if a window starts inside quotes, and `is_quoted` is the same for the next block.
  starts_quoted: Masks = [0; windows],
  is_quoted: u64 = 0,
  quoted_line_feeds: Masks = [0; windows],
  // It's as if a cell ended just before the text.
  ends: LongerMasks = [1 << 63; windows + 1],
  closing_quotes: LongerMasks = [0; windows + 1],
  unquoted_crs: LongerMasks = [0; windows + 1],
  strays: u64 = 0,
}

// Here and below, `place` has the whole text, and the block's offset in it.
inline fn Block.classify(edit self, bytes: [u8], place: ProofOnly<([u8], Int)>) {
  require bytes.size == block_bytes
  proved require place.1 >= 0 and every k, byte in bytes { byte == byte_at(place.0, place.1 + k) }
  proved require @is_quoted == u64(Int(is_in_quotes(place.0, place.1)))
  claim every w in 0..windows { @is_classified(w, place.0, place.1 + w * lanes) }
  claim @is_quoted == u64(Int(is_in_quotes(place.0, place.1 + block_bytes)))
  claim @ends == old @ends and @closing_quotes == old @closing_quotes
  claim @unquoted_crs == old @unquoted_crs and @strays == old @strays

  var is_quoted = @is_quoted
  for w in 0..windows {
    invariant every done in 0..w { @is_classified(done, place.0, place.1 + done * lanes) }

    window = bytes[w * lanes..w * lanes + lanes]
    quotes = masks.bitmask_x64(k => window[k] == '"')
    @quotes[w] = quotes
    @commas[w] = masks.bitmask_x64(k => window[k] == ',')
    @line_feeds[w] = masks.bitmask_x64(k => window[k] == '\n')
    @crs[w] = masks.bitmask_x64(k => window[k] == '\r')
    @starts_quoted[w] = is_quoted
    proof count_gives_parity(quotes, is_quoted, place.0, place.1 + w * lanes)
    is_quoted ^= u64(quotes.count_ones() & 1)
  }

  @is_quoted = is_quoted
}

// A pair of quotes inside a cell counts as closing it and opening it again.
inline fn Block.combine(edit self, place: ProofOnly<([u8], Int)>) {
  proved require place.1 >= 0 and @carries(place.0, place.1)
  proved require every w in 0..windows { @is_classified(w, place.0, place.1 + w * lanes) }
  claim every w in 0..windows { @is_combined(w, place.0, place.1 + w * lanes) }
  claim @carries(place.0, place.1 + block_bytes) and @is_quoted == old @is_quoted

  @ends[0] = @ends[windows]
  @closing_quotes[0] = @closing_quotes[windows]
  @unquoted_crs[0] = @unquoted_crs[windows]
  for w in 0..windows {
    invariant every done in 0..w { @is_combined(done, place.0, place.1 + done * lanes) }

    prove (old self).is_classified(w, place.0, place.1 + w * lanes)
    quoted = running_parity(@quotes[w] ^ @starts_quoted[w])
    proof parity_marks_quoted_bytes(
      @quotes[w],
      @starts_quoted[w],
      place.0,
      place.1 + w * lanes,
      lanes,
    )
    @ends[w + 1] = (@commas[w] | @line_feeds[w]) & ~quoted
    @closing_quotes[w + 1] = @quotes[w] & ~quoted
    @unquoted_crs[w + 1] = @crs[w] & ~quoted
    @quoted_line_feeds[w] = @line_feeds[w] & quoted
    prove @is_combined(w, place.0, place.1 + w * lanes)
  }

  var strays = @strays
  for w in 0..windows {
    invariant (strays != 0) == has_stray_before(place.0, place.1 + w * lanes)

    proof masks_show_strays(self, w, place.0, place.1 + w * lanes)
    strays |= @strays_in(w)
  }

  @strays = strays
}

inline fn Block.strays_in(self, w: masks.Lane64) -> u64 {
  opening_quotes = @quotes[w] ^ @closing_quotes[w + 1]
  after_closing = bytes_after(@closing_quotes, w)
  (opening_quotes & ~(bytes_after(@ends, w) | after_closing))
    | (after_closing & ~(@ends[w + 1] | @unquoted_crs[w + 1] | @quotes[w]))
    | (bytes_after(@unquoted_crs, w) & ~@line_feeds[w])
}

// The bytes of window `w` that come straight after one of those found.
inline fn bytes_after(found: LongerMasks, w: masks.Lane64) -> u64 {
  claim every k in 0..lanes {
    has_bit(result, k) == if k == 0 { has_bit(found[w], 63) } else { has_bit(found[w + 1], k - 1) }
  }

  (found[w + 1] <<% 1) | (found[w] >> 63)
}

fn Block.drop_after(edit self, last: Size) {
  require last < block_bytes
  claim every at in 0..block_bytes {
    offsets.block_has(@ends[1..], at) == (at <= last and offsets.block_has((old @ends)[1..], at))
      and offsets.block_has(@quoted_line_feeds, at)
        == (at <= last and offsets.block_has(old @quoted_line_feeds, at))
  }

  claim @strays == old @strays and @is_quoted == old @is_quoted

  for w in last / lanes..windows {
    kept = if w == last / lanes { u64.max_value() >> (lanes - 1 - last % lanes) } else { 0 }
    @ends[w + 1] &= kept
    @quoted_line_feeds[w] &= kept
  }
}

// Sets each bit that has an odd number of the mask's bits at or below it.
inline fn running_parity(mask: u64) -> u64 {
  claim (result ^ (result <<% 1)) == mask by bits

  var parity = mask
  for step in 0..6 { parity ^= parity <<% (1 << step) }
  parity
}

// Rows are read the same apart as together, so a file can be cut after any line feed that isn't in
// quotes.
pub proof fn rows_are_read_the_same_apart(first: [u8], rest: [u8], at: Int) {
  spec whole = first + rest

  require first.last() == '\n', first.count(byte => byte == '"') % 2 == 0

  claim if 0 <= at < first.size { is_read_alike(whole, at, first, at) }
  claim if 0 <= at <= rest.size { is_read_alike(whole, first.size + at, rest, at) }
}

pub spec fn is_read_alike(text: [u8], at: Int, other: [u8], other_at: Int) -> Bool {
  is_in_quotes(text, at) == is_in_quotes(other, other_at)
    and ends_cell(text, at) == ends_cell(other, other_at)
    and is_stray(text, at) == is_stray(other, other_at)
}
