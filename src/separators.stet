// Finds the commas and line feeds that end the cells of CSV text, with a mask for each 64 bytes.
// The masks of a block are then combined by vectors too, and only those with an end are visited.
import masks
import ./offsets { Offsets, block_bytes, lanes, windows }

// `ends` finishes with the text's size, as if a line feed came after it. The rest mean nothing if
// there's a stray: a quote or a CR where CSV allows none, or text after a closing quote.
pub data Separators {
  ends: List<Size>,
  quoted_line_feeds: List<Size>,
  has_stray: Bool,
  has_open_quote: Bool,
}

// The text has to start at the start of a row.
pub simd fn find(text: [u8]) -> Separators {
  var block = Block {}, ends = Offsets(), quoted_line_feeds = Offsets()
  var padded = [u8('\n'); block_bytes]
  for at in 0..=text.size by block_bytes {
    rest = text[at..]
    if rest.size < block_bytes { padded[..rest.size].copy_from(rest) }
    block.classify(if rest.size < block_bytes { padded[..] } else { rest[..block_bytes] })
    block.combine()

    // The padding is line feeds, of which only the first counts.
    if rest.size < block_bytes { block.drop_after(rest.size) }
    ends.add_block<3>(at, block.ends[1..])
    quoted_line_feeds.add_block<1>(at, block.quoted_line_feeds)
  }

  has_open_quote = block.is_quoted != 0
  Separators {
    ends: ends.into_list(),
    quoted_line_feeds: quoted_line_feeds.into_list(),
    has_stray: block.strays != 0 or (text.last() == '\r' and not has_open_quote),
    has_open_quote,
  }
}

type Masks = [u64; windows]

// These start with the last mask of the block before.
type LongerMasks = [u64; windows + 1]

type Block {
  quotes: Masks = [0; windows],
  commas: Masks = [0; windows],
  line_feeds: Masks = [0; windows],
  crs: Masks = [0; windows],
  // It's 1 if a window starts inside quotes, and `is_quoted` is the same for the next block.
  starts_quoted: Masks = [0; windows],
  is_quoted: u64 = 0,
  quoted_line_feeds: Masks = [0; windows],
  // It's as if a cell ended just before the text.
  ends: LongerMasks = [1 << 63; windows + 1],
  closing_quotes: LongerMasks = [0; windows + 1],
  unquoted_crs: LongerMasks = [0; windows + 1],
  strays: u64 = 0,
}

inline fn Block.classify(edit self, text: [u8]) {
  require text.size == block_bytes

  var is_quoted = @is_quoted
  for w in 0..windows {
    window = text[w * lanes..w * lanes + lanes]
    quotes = masks.bitmask_x64(k => window[k] == '"')
    @quotes[w] = quotes
    @commas[w] = masks.bitmask_x64(k => window[k] == ',')
    @line_feeds[w] = masks.bitmask_x64(k => window[k] == '\n')
    @crs[w] = masks.bitmask_x64(k => window[k] == '\r')
    @starts_quoted[w] = is_quoted
    is_quoted ^= u64(quotes.count_ones() & 1)
  }

  @is_quoted = is_quoted
}

// A pair of quotes inside a cell counts as closing it and opening it again.
inline fn Block.combine(edit self) {
  @ends[0] = @ends[windows]
  @closing_quotes[0] = @closing_quotes[windows]
  @unquoted_crs[0] = @unquoted_crs[windows]
  for w in 0..windows {
    quoted = running_parity(@quotes[w] ^ @starts_quoted[w])
    @ends[w + 1] = (@commas[w] | @line_feeds[w]) & ~quoted
    @closing_quotes[w + 1] = @quotes[w] & ~quoted
    @unquoted_crs[w + 1] = @crs[w] & ~quoted
    @quoted_line_feeds[w] = @line_feeds[w] & quoted
  }

  var strays = @strays
  for w in 0..windows {
    opening_quotes = @quotes[w] ^ @closing_quotes[w + 1]
    after_closing = bytes_after(@closing_quotes, w)
    strays |= opening_quotes & ~(bytes_after(@ends, w) | after_closing)
    strays |= after_closing & ~(@ends[w + 1] | @unquoted_crs[w + 1] | @quotes[w])
    strays |= bytes_after(@unquoted_crs, w) & ~@line_feeds[w]
  }

  @strays = strays
}

// The bytes of window `w` that come straight after one of those found.
inline fn bytes_after(found: LongerMasks, w: masks.Lane64) -> u64 {
  (found[w + 1] <<% 1) | (found[w] >> 63)
}

fn Block.drop_after(edit self, last: Size) {
  require last < block_bytes

  for w in last / lanes..windows {
    kept = if w == last / lanes { u64.max_value() >> (lanes - 1 - last % lanes) } else { 0 }
    @ends[w + 1] &= kept
    @quoted_line_feeds[w] &= kept
  }
}

// Sets each bit that has an odd number of the mask's bits at or below it.
inline fn running_parity(mask: u64) -> u64 {
  var parity = mask
  for step in 0..6 { parity ^= parity <<% (1 << step) }
  parity
}
