part of listings

spec fn are_ends_of(text: [u8], ends: [Int]) -> Bool {
  is_rising(ends)
    and ends.last() == text.size
    and (every end in ends { 0 <= end <= text.size and ends_cell(text, end) })
    and every at in 0..=text.size {
      if ends_cell(text, at) { lists(ends, at) }
    }
}

spec fn are_quoted_line_feeds_of(text: [u8], places: [Int]) -> Bool {
  is_rising(places)
    and (every at in places { 0 <= at <= text.size and is_quoted_line_feed(text, at) })
    and every at in 0..=text.size {
      if is_quoted_line_feed(text, at) { lists(places, at) }
    }
}

spec fn cell_start(ends: [Int], index: Int) -> Int { (ends.get(index - 1) else -1) + 1 }

spec fn starts_row(text: [u8], ends: [Int], index: Int) -> Bool {
  index == 0 or ends_row(text, cell_start(ends, index) - 1)
}

spec fn have_commas(text: [u8], ends: [Int], from: Int, to: Int) -> Bool {
  0 <= from and to <= ends.size and every index in from..to { byte_at(text, ends[index]) == ',' }
}

spec fn is_shifted(before: [Int], after: [Int], distance: Int) -> Bool {
  after.size == before.size
    and every index in 0..after.size { after[index] == before[index] + distance }
}

proof fn the_mark_has_no_separators(
  text: [u8],
  skipped: Int,
  unshifted: separators.Separators,
  found: separators.Separators,
) {
  spec body = text[skipped..]

  require skipped == 0 or (skipped == 3 and text.size >= 3 and text[..3] == [0xef, 0xbb, 0xbf])
  require not separators.is_in_quotes(body, body.size),
    is_rising(unshifted.ends),
    is_rising(unshifted.quoted_line_feeds)
  require every at: Int {
    lists(unshifted.ends, at) == (0 <= at <= body.size and ends_cell(body, at))
  }

  require every at: Int {
    lists(unshifted.quoted_line_feeds, at)
      == (0 <= at <= body.size and is_quoted_line_feed(body, at))
  }

  require is_shifted(unshifted.ends, found.ends, skipped),
    is_shifted(unshifted.quoted_line_feeds, found.quoted_line_feeds, skipped)

  claim are_ends_of(text, found.ends) and are_quoted_line_feeds_of(text, found.quoted_line_feeds)
  claim found.ends[0] >= skipped

  prove every at in skipped..=text.size {
    ends_cell(text, at) == ends_cell(body, at - skipped)
      and is_quoted_line_feed(text, at) == is_quoted_line_feed(body, at - skipped)
  } by {
    prove text[..at] == text[..skipped] + body[..at - skipped]
  }

  prove every at in unshifted.ends { lists(unshifted.ends, at) }
  prove every at in unshifted.quoted_line_feeds { lists(unshifted.quoted_line_feeds, at) }
  prove every at in 0..=text.size {
    if ends_cell(text, at) { lists(found.ends, at) }
  } by {
    prove lists(unshifted.ends, at - skipped)
  }

  prove every at in 0..=text.size {
    if is_quoted_line_feed(text, at) { lists(found.quoted_line_feeds, at) }
  } by {
    prove lists(unshifted.quoted_line_feeds, at - skipped)
  }
}

// Nothing ends inside a cell, so its bytes are all in the same row and column.
proof fn describe_cell(text: [u8], ends: [Int], index: Int, at: Int) {
  spec start = cell_start(ends, index)

  require are_ends_of(text, ends), 0 <= index < ends.size, start <= at <= ends[index]
  decreases at

  claim row_start(text, at) == row_start(text, start)
    and cells_before(text, at) == cells_before(text, start)
  claim at == ends[index] or not ends_cell(text, at)

  if at > start { describe_cell(text, ends, index, at - 1) }
}

// The cells from `first` to `last` start a row, and have commas between them.
proof fn describe_row(text: [u8], ends: [Int], first: Int, last: Int) {
  spec start = cell_start(ends, first)

  require are_ends_of(text, ends),
    first <= last < ends.size,
    starts_row(text, ends, first),
    have_commas(text, ends, first, last)
  decreases last - first

  claim every index in first..=last {
    row_start(text, ends[index]) == start and cells_before(text, ends[index]) == index - first
  }

  claim every at in start..ends[last] { not ends_row(text, at) }

  if last > first { describe_row(text, ends, first, last - 1) }
  describe_cell(text, ends, last, ends[last])
}

proof fn pass_row(text: [u8], skipped: Int, ends: [Int], first: Int, last: Int, width: Int) {
  spec start = max(cell_start(ends, first), skipped)

  require are_ends_of(text, ends),
    first <= last < ends.size,
    starts_row(text, ends, first),
    have_commas(text, ends, first, last)
  require byte_at(text, ends[last]) != ','
  require last - first == width - 1
    or ends[last] == start
    or (ends[last] == start + 1 and byte_at(text, start) == '\r')

  claim starts_row(text, ends, last + 1)
  claim every end in cell_start(ends, first)..=ends[last] {
    has_width_at(text, skipped, end, width)
  }

  describe_row(text, ends, first, last)
}

// A row that isn't blank is too short or too long, unless its commas are in just these places.
proof fn refuse_row(text: [u8], skipped: Int, ends: [Int], first: Int, width: Int) {
  spec start = max(cell_start(ends, first), skipped)

  require are_ends_of(text, ends),
    0 <= first < ends.size,
    starts_row(text, ends, first),
    width > 0,
    start <= ends[first]
  require byte_at(text, ends[first]) == ','
    or not (ends[first] == start or (ends[first] == start + 1 and byte_at(text, start) == '\r'))

  claim if every end in 0..=text.size { has_width_at(text, skipped, end, width) } {
    first + width <= ends.size
      and have_commas(text, ends, first, first + width - 1)
      and byte_at(text, ends[first + width - 1]) != ','
  }

  spec last = last_cell(text, ends, first)
  describe_row(text, ends, first, last)
}

spec fn last_cell(text: [u8], ends: [Int], first: Int) -> Int {
  require 0 <= first < ends.size, ends.last() == text.size
  decreases ends.size - first
  claim first <= result < ends.size
    and have_commas(text, ends, first, result)
    and byte_at(text, ends[result]) != ','

  if byte_at(text, ends[first]) == ',' { last_cell(text, ends, first + 1) } else { first }
}

// How many of the places come before `limit`.
spec fn is_rank(places: [Int], rank: Int, limit: Int) -> Bool {
  0 <= rank <= places.size and every index, at in places { (index < rank) == (at < limit) }
}

proof fn count_quoted_lines(
  text: [u8],
  places: [Int],
  start: Int,
  end: Int,
  rank: Int,
  end_rank: Int,
) {
  require are_quoted_line_feeds_of(text, places), 0 <= start <= end <= text.size
  require is_rank(places, rank, start),
    is_rank(places, end_rank, end),
    every at in start..end { not ends_row(text, at) }
  decreases end - start
  claim line_feeds_before(text, end) == line_feeds_before(text, start) + end_rank - rank

  if start == end {} else if byte_at(text, end - 1) == '\n' {
    prove end_rank > 0 and places[end_rank - 1] == end - 1
    count_quoted_lines(text, places, start, end - 1, rank, end_rank - 1)
  } else {
    count_quoted_lines(text, places, start, end - 1, rank, end_rank)
  }
}

// A row has one line more than it has line feeds in quotes.
proof fn count_lines(
  text: [u8],
  ends: [Int],
  places: [Int],
  first: Int,
  last: Int,
  rank: Int,
  end_rank: Int,
) {
  spec start = cell_start(ends, first)

  require are_ends_of(text, ends),
    first <= last < ends.size,
    starts_row(text, ends, first),
    have_commas(text, ends, first, last)
  require byte_at(text, ends[last]) != ',', are_quoted_line_feeds_of(text, places)
  require is_rank(places, rank, start), is_rank(places, end_rank, ends[last] + 1)

  claim line_feeds_before(text, ends[last] + 1)
    == line_feeds_before(text, start) + 1 + end_rank - rank

  count_quoted_lines(text, places, start, ends[last], rank, end_rank)
}

spec fn is_listing(
  text: [u8],
  ends: [Int],
  header: Header,
  first_line: Int,
  listing: Listing,
) -> Bool {
  starts_row(text, ends, listing.first)
    and have_commas(text, ends, listing.first, listing.first + header.asked_for.size - 1)
    and listing.line == first_line + line_feeds_before(text, cell_start(ends, listing.first))
    and listing.line != header.line
}

// The cell is blank or a heading, so it's in no listing.
spec fn is_unlisted(text: [u8], ends: [Int], header: Header, first_line: Int, index: Int) -> Bool {
  end = ends.get(index) else return true
  line_of_row(text, first_line, end) == header.line
    or every at in cell_start(ends, index)..=end { byte_at(text, at) != 0xe0 }
}

// They're the listings among the first `cell_count` cells, in order.
spec fn are_listings(
  text: [u8],
  ends: [Int],
  header: Header,
  first_line: Int,
  listings: [Listing],
  cell_count: Int,
) -> Bool {
  width = header.asked_for.size
  (every listing in listings {
    listing.first + width <= cell_count and is_listing(text, ends, header, first_line, listing)
  })
    and (every later in 0..listings.size {
      every earlier in 0..later { listings[earlier].first < listings[later].first }
    })
    and every index in 0..cell_count {
      is_unlisted(text, ends, header, first_line, index) or is_listed(listings, width, index)
    }
}

spec fn is_listed(listings: [Listing], width: Int, index: Int) -> Bool {
  any listing in listings { listing.first <= index < listing.first + width }
}

proof fn pass_listing(
  text: [u8],
  ends: [Int],
  header: Header,
  first_line: Int,
  earlier: [Listing],
  first: Int,
  listings: [Listing],
) {
  spec next = first + header.asked_for.size
  spec line = first_line + line_feeds_before(text, cell_start(ends, first))

  require are_ends_of(text, ends),
    next <= ends.size,
    starts_row(text, ends, first),
    have_commas(text, ends, first, next - 1)
  require are_listings(text, ends, header, first_line, earlier, first)
  require if line == header.line {
    listings == earlier
  } else {
    listings.last() is some(last)
      and last.line == line
      and last.first == first
      and listings == earlier + [last]
  }

  claim are_listings(text, ends, header, first_line, listings, next)

  describe_row(text, ends, first, next - 1)
}

proof fn describe_position(grid: Grid, position: Int, at: Int) {
  spec (text, ends) = (grid.text, grid.ends)

  require 0 <= at < text.size, is_rank(ends, position, at)

  claim every listing in grid.listings {
    if listing.first <= position < listing.first + grid.header.asked_for.size {
      line_of_row(text, grid.first_line, at) == listing.line
        and listing.line != grid.header.line
        and cells_before(text, at) == position - listing.first
    }
  } by {
    describe_row(text, ends, listing.first, position)
  }

  claim text[at] != 0xe0
    or line_of_row(text, grid.first_line, at) == grid.header.line
    or is_listed(grid.listings, grid.header.asked_for.size, position)

  describe_cell(text, ends, position, at)
  describe_cell(text, ends, position, ends[position])
}
