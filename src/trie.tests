import sim

// With so few characters, sequences overlap, and begin and end inside each other.
fn any_codes(size: Size) -> List<Code> {
  List.filled_by(size, _ => sim.one_of([Code(0), Code(1), Code(127)]))
}

test "the matches are those of comparing every sequence at every place" (_run: u16) {
  var sequences = List<List<Code>>(), trie = Trie()
  for _ in 0..Sim.below(12) { sequences.push_unique(any_codes(1 + Sim.below(4))) }
  for number, sequence in sequences { trie.add(sequence, number) }

  codes = any_codes(Sim.below(20))
  var expected = List<Match>()
  for start in 0..codes.size {
    for end in start + 1..=codes.size {
      number = sequences.find_where(sequence => sequence == codes[start..end]) else continue
      expected.push(Match { start, end, number })
    }
  }

  expect trie.find_all(codes) == expected

  text = thai.encode(codes)
  for at in -3..=text.size {
    expect trie.first_at(text, at)
      == expected.first_where(found => found.start * char_bytes == at)?.number
  }
}
