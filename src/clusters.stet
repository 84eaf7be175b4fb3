// Cuts text into clusters, which are judged one at a time.
//
// Two Thai neighbors are joined if the second is a mark, if they're neighbors in a lookalike, or if
// a repair could turn them into a joined pair. So a repair never joins its cluster to the next one,
// which is why a second run finds nothing new.
import ./rules { Rules }
import ./thai { Code, block_size, char_bytes }

// The bytes from `start` up to `end`.
pub data Span { start: Size, end: Size } where start <= end

pub type Joins { pairs: [[Bool; block_size]; block_size] }

pub fn Joins.new(rules: Rules) -> Joins {
  marks = thai.all_codes().filter(code => rules.is_mark(code))
  var joins = Joins { pairs: [[false; block_size]; block_size] }
  for edit followers in joins.pairs {
    for mark in marks { followers[mark] = true }
  }

  for lookalike in rules.lookalikes {
    typed = lookalike.typed
    for at in 1..typed.size { joins.pairs[typed[at - 1]][typed[at]] = true }
  }

  loop {
    before = joins.pairs
    joins.anticipate_tidying(marks)
    for lookalike in rules.lookalikes {
      if lookalike.meant is some(meant) { joins.anticipate_replacing(lookalike.typed, meant) }
    }

    if joins.pairs == before { return joins }
  }
}

// Tidying can bring any of a run's marks to its end.
fn Joins.anticipate_tidying(edit self, marks: [Code]) {
  for next in 0..block_size {
    if marks.any(mark => @pairs[mark][next]) {
      for mark in marks { @pairs[mark][next] = true }
    }
  }
}

// Whatever would join either end of the replacement joins that end of what was typed.
fn Joins.anticipate_replacing(edit self, typed: rules.Sequence, meant: rules.Sequence) {
  (typed_last, meant_last) = (typed[typed.size - 1], meant[meant.size - 1])
  for other in 0..block_size {
    if @pairs[other][meant[0]] { @pairs[other][typed[0]] = true }
    if @pairs[meant_last][other] { @pairs[typed_last][other] = true }
  }
}

// Whether the characters on each side of this byte offset are in one cluster.
fn Joins.is_joined_at(self, text: [u8], at: Size) -> Bool {
  thai.code_at(text, at - char_bytes) is some(previous)
    and thai.code_at(text, at) is some(next)
    and @pairs[previous][next]
}

// The cluster of the Thai character that starts at `at`.
pub fn Joins.cluster_at(self, text: [u8], at: Size) -> Span {
  require thai.code_at(text, at) is not none

  var start = at, end = at + char_bytes
  while @is_joined_at(text, start) { start -= char_bytes }
  while @is_joined_at(text, end) { end += char_bytes }
  Span { start, end }
}
