// Finds the commas and line feeds that end the cells of CSV text, 64 bytes at a time.
import masks
import ./offsets { Offsets, lanes }

// `ends` finishes with the text's size, as if a line feed came after it. The rest mean nothing if
// there's a stray: a quote or a CR where CSV allows none, or text after a closing quote.
pub data Separators {
  ends: List<Size>,
  quoted_line_feeds: List<Size>,
  has_stray: Bool,
  has_open_quote: Bool,
}

// What passes from one window to the next. `quoted` is all ones or all zeros, and each `after_`
// has a bit for the first lane if the window ended with that.
type Carry {
  quoted: u64 = 0,
  after_end: u64 = 1,
  after_closing: u64 = 0,
  after_cr: u64 = 0,
  strays: u64 = 0,
}

// The text has to start at the start of a row.
pub simd fn find(text: [u8]) -> Separators {
  var ends = Offsets(), quoted_line_feeds = Offsets(), carry = Carry {}, at: Size = 0
  while at + lanes <= text.size {
    (end_mask, quoted_mask) = carry.scan(text[at..at + lanes])
    ends.add<3>(at, end_mask)
    if quoted_mask != 0 { quoted_line_feeds.add<1>(at, quoted_mask) }
    at += lanes
  }

  // The padding is line feeds, of which only the first is an end.
  rest = text[at..]
  var padded = [u8('\n'); lanes]
  padded[..rest.size].copy_from(rest)
  (end_mask, quoted_mask) = carry.scan(padded)
  kept = u64.max_value() >> (lanes - 1 - rest.size)
  ends.add<0>(at, end_mask & kept)
  quoted_line_feeds.add<0>(at, quoted_mask & kept)

  has_open_quote = carry.quoted != 0
  Separators {
    ends: ends.into_list(),
    quoted_line_feeds: quoted_line_feeds.into_list(),
    has_stray: carry.strays != 0 or (text.last() == '\r' and not has_open_quote),
    has_open_quote,
  }
}

// Returns a mask of the ends of cells, and one of the line feeds inside quotes.
inline fn Carry.scan(edit self, window: [u8]) -> (u64, u64) {
  require window.size == lanes

  quotes = masks.bitmask_x64(k => window[k] == '"')
  line_feeds = masks.bitmask_x64(k => window[k] == '\n')
  commas = masks.bitmask_x64(k => window[k] == ',')

  // A pair of quotes inside a cell counts as closing it and opening it again.
  quoted = running_parity(quotes) ^ @quoted
  (opening, closing) = (quotes & quoted, quotes & ~quoted)
  ends = (commas | line_feeds) & ~quoted
  crs = masks.bitmask_x64(k => window[k] == '\r') & ~quoted

  after_end = (ends <<% 1) | @after_end
  after_closing = (closing <<% 1) | @after_closing
  after_cr = (crs <<% 1) | @after_cr
  @strays |= opening & ~(after_end | after_closing)
  @strays |= after_closing & ~(ends | crs | quotes)
  @strays |= after_cr & ~line_feeds

  @quoted = 0 -% (quoted >> 63)
  (@after_end, @after_closing, @after_cr) = (ends >> 63, closing >> 63, crs >> 63)
  (ends, line_feeds & quoted)
}

// Sets each bit that has an odd number of the mask's bits at or below it.
inline fn running_parity(mask: u64) -> u64 {
  var parity = mask
  for step in 0..6 { parity ^= parity <<% (1 << step) }
  parity
}
