// What each of a block's masks holds. `start` is the offset in the text of a window's first byte.
part of separators

spec fn marks_byte(mask: u64, text: [u8], start: Int, byte: u8) -> Bool {
  every k in 0..lanes { has_bit(mask, k) == (byte_at(text, start + k) == byte) }
}

spec fn closes_quote(text: [u8], at: Int) -> Bool {
  byte_at(text, at) == '"' and is_in_quotes(text, at)
}

spec fn is_unquoted_cr(text: [u8], at: Int) -> Bool {
  byte_at(text, at) == '\r' and not is_in_quotes(text, at)
}

spec fn has_stray_before(text: [u8], end: Int) -> Bool {
  any at in 0..end { is_stray(text, at) }
}

spec fn Block.is_classified(self, w: masks.Lane64, text: [u8], start: Int) -> Bool {
  marks_byte(@quotes[w], text, start, '"')
    and marks_byte(@commas[w], text, start, ',')
    and marks_byte(@line_feeds[w], text, start, '\n')
    and marks_byte(@crs[w], text, start, '\r')
    and @starts_quoted[w] == u64(Int(is_in_quotes(text, start)))
}

spec fn Block.is_combined(self, w: masks.Lane64, text: [u8], start: Int) -> Bool {
  are_combined(
    @ends[w + 1],
    @closing_quotes[w + 1],
    @unquoted_crs[w + 1],
    @quoted_line_feeds[w],
    text,
    start,
  )
}

spec fn are_combined(
  ends: u64,
  closing_quotes: u64,
  crs: u64,
  line_feeds: u64,
  text: [u8],
  start: Int,
) -> Bool {
  every k in 0..lanes {
    has_bit(ends, k) == ends_cell(text, start + k)
      and has_bit(closing_quotes, k) == closes_quote(text, start + k)
      and has_bit(crs, k) == is_unquoted_cr(text, start + k)
      and has_bit(line_feeds, k) == is_quoted_line_feed(text, start + k)
  }
}

// The top bits of the longer masks at this index are about the byte before `start`.
spec fn Block.has_byte_before(self, index: Int, text: [u8], start: Int) -> Bool {
  0 <= index <= windows
    and has_bit(@ends[index], 63) == ends_cell(text, start - 1)
    and has_bit(@closing_quotes[index], 63) == closes_quote(text, start - 1)
    and has_bit(@unquoted_crs[index], 63) == is_unquoted_cr(text, start - 1)
}

// It has what the block at `start` needs from those before it.
spec fn Block.carries(self, text: [u8], start: Int) -> Bool {
  @has_byte_before(windows, text, start) and (@strays != 0) == has_stray_before(text, start)
}

spec fn are_found_before(ends: Offsets, quoted_line_feeds: Offsets, text: [u8], end: Int) -> Bool {
  (every at: Int { ends.has(at) == (0 <= at < end and ends_cell(text, at)) }) and every at: Int {
    quoted_line_feeds.has(at) == (0 <= at < end and is_quoted_line_feed(text, at))
  }
}

proof fn parity_marks_quoted_bytes(
  quotes: u64,
  starts_quoted: u64,
  text: [u8],
  start: Int,
  count: Int,
) {
  spec quoted = running_parity(quotes ^ starts_quoted)

  require start >= 0, 0 <= count <= lanes, marks_byte(quotes, text, start, '"')
  require starts_quoted == u64(Int(is_in_quotes(text, start)))
  decreases count

  claim every k in 0..count { has_bit(quoted, k) == is_in_quotes(text, start + k + 1) }

  if count > 0 {
    parity_marks_quoted_bytes(quotes, starts_quoted, text, start, count - 1)
  }
}

proof fn count_gives_parity(quotes: u64, starts_quoted: u64, text: [u8], start: Int) {
  require start >= 0, marks_byte(quotes, text, start, '"')
  require starts_quoted == u64(Int(is_in_quotes(text, start)))
  claim (starts_quoted ^ u64(quotes.count_ones() & 1))
    == u64(Int(is_in_quotes(text, start + lanes)))

  parity_marks_quoted_bytes(quotes, starts_quoted, text, start, lanes)
  last_parity_is_the_count(quotes, starts_quoted)
}

proof fn last_parity_is_the_count(quotes: u64, starts_quoted: u64) {
  require starts_quoted <= 1
  claim (running_parity(quotes ^ starts_quoted) >> 63)
    == (starts_quoted ^ u64(quotes.count_ones() & 1)) by bits
}

proof fn masks_show_strays(block: Block, w: masks.Lane64, text: [u8], start: Int) {
  require start >= 0, block.is_classified(w, text, start), block.is_combined(w, text, start)
  require block.has_byte_before(w, text, start)
  claim has_stray_before(text, start + lanes)
    == (has_stray_before(text, start) or block.strays_in(w) != 0)

  spec strays = block.strays_in(w)
  prove every k in 0..lanes { has_bit(strays, k) == is_stray(text, start + k) } by {
    prove has_bit(bytes_after(block.ends, w), k) == ends_cell(text, start + k - 1)
    prove has_bit(bytes_after(block.closing_quotes, w), k) == closes_quote(text, start + k - 1)
    prove has_bit(bytes_after(block.unquoted_crs, w), k) == is_unquoted_cr(text, start + k - 1)
  }
}

proof fn describe_block(block: Block, text: [u8], start: Int) {
  require every w in 0..windows { block.is_combined(w, text, start + w * lanes) }
  claim every at in start..start + block_bytes {
    offsets.block_has(block.ends[1..], at - start) == ends_cell(text, at)
      and offsets.block_has(block.quoted_line_feeds, at - start) == is_quoted_line_feed(text, at)
  }
}
