// Cuts text into clusters, which are judged one at a time.
//
// Two Thai neighbors are joined if the second is a mark, if they're neighbors in a lookalike, or if
// a repair could turn them into a joined pair. So a repair never joins its cluster to the next one,
// which is why a second run finds nothing new.
import ./rules { Rules }
import ./thai { Code, block_size, char_bytes }

// The bytes from `start` up to `end`.
pub data Span { start: Size, end: Size } where start <= end

pub type Joins { pairs: [[Bool; block_size]; block_size] }

pub spec fn Joins.joins(self, previous: Code, next: Code) -> Bool { @pairs[previous][next] }

// No slip is cut in two.
pub spec fn Joins.keeps_slips_whole(self, rules: Rules) -> Bool {
  (every previous: Code {
    every mark: Code {
      if rules.is_mark(mark) { @joins(previous, mark) }
    }
  }) and every lookalike in rules.lookalikes { @joins_all(lookalike.typed) }
}

pub spec fn Joins.joins_all(self, codes: [Code]) -> Bool {
  every at in 1..codes.size { @joins(codes[at - 1], codes[at]) }
}

// No repair joins two clusters.
pub spec fn Joins.anticipates_repairs(self, rules: Rules) -> Bool {
  @anticipates_tidying(self, rules) and every lookalike in rules.lookalikes {
    if lookalike.meant is some(meant) { @anticipates(self, lookalike.typed, meant) }
  }
}

spec fn Joins.anticipates_tidying(self, known: Joins, rules: Rules) -> Bool {
  every mark: Code {
    every other: Code {
      every next: Code {
        if rules.is_mark(mark) and rules.is_mark(other) and known.joins(other, next) {
          @joins(mark, next)
        }
      }
    }
  }
}

pub spec fn Joins.anticipates(self, known: Joins, typed: [Code], meant: [Code]) -> Bool {
  typed.size > 0 and meant.size > 0 and every other: Code {
    (if known.joins(other, meant[0]) { @joins(other, typed[0]) })
      and if known.joins(meant[meant.size - 1], other) { @joins(typed[typed.size - 1], other) }
  }
}

spec fn Joins.includes(self, other: Joins) -> Bool {
  every previous: Code {
    every next: Code {
      if other.joins(previous, next) { @joins(previous, next) }
    }
  }
}

pub fn Joins.new(rules: Rules) -> Joins {
  claim result.keeps_slips_whole(rules) and result.anticipates_repairs(rules)

  marks = thai.all_codes().filter(code => rules.is_mark(code))
  var joins = Joins { pairs: [[false; block_size]; block_size] }
  for previous in 0..block_size {
    invariant every done in 0..previous {
      every mark in marks { joins.pairs[done][mark] }
    }

    for mark in marks { joins.pairs[previous][mark] = true }
  }

  spec with_marks = joins
  for index, lookalike in rules.lookalikes {
    invariant joins.includes(with_marks)
    invariant every done in rules.lookalikes[..index] { joins.joins_all(done.typed) }

    spec so_far = joins
    typed = lookalike.typed
    for at in 1..typed.size {
      invariant joins.includes(so_far) and joins.joins_all(typed[..at])

      joins.pairs[typed[at - 1]][typed[at]] = true
    }
  }

  loop {
    invariant joins.keeps_slips_whole(rules)

    before = joins
    joins.anticipate_tidying(marks)
    for at, lookalike in rules.lookalikes {
      invariant joins.includes(before) and joins.anticipates_tidying(before, rules)
      invariant every done in rules.lookalikes[..at] {
        if done.meant is some(meant) { joins.anticipates(before, done.typed, meant) }
      }

      if lookalike.meant is some(meant) { joins.anticipate_replacing(lookalike.typed, meant) }
    }

    if joins.pairs == before.pairs { return joins }
  }
}

// Tidying can bring any of a run's marks to its end.
fn Joins.anticipate_tidying(edit self, marks: [Code]) {
  claim @includes(old self)
  claim every mark in marks {
    every other in marks {
      every next: Code {
        if (old self).joins(other, next) { @joins(mark, next) }
      }
    }
  }

  for next in 0..block_size {
    invariant @includes(old self)
    invariant every mark in marks {
      every other in marks {
        every done in 0..next {
          if (old self).pairs[other][done] { @pairs[mark][done] }
        }
      }
    }

    spec so_far = self
    if marks.any(mark => @pairs[mark][next]) {
      for at, mark in marks {
        invariant @includes(so_far) and every done in marks[..at] { @pairs[done][next] }

        @pairs[mark][next] = true
      }
    }
  }
}

// Whatever would join either end of the replacement joins that end of what was typed.
fn Joins.anticipate_replacing(edit self, typed: rules.Sequence, meant: rules.Sequence) {
  claim @includes(old self) and @anticipates(old self, typed, meant)

  (typed_last, meant_last) = (typed[typed.size - 1], meant[meant.size - 1])
  for other in 0..block_size {
    if @pairs[other][meant[0]] { @pairs[other][typed[0]] = true }
    if @pairs[meant_last][other] { @pairs[typed_last][other] = true }
  }
}

// Whether the characters on each side of this byte offset are in one cluster.
pub spec fn Joins.are_joined_at(self, text: [u8], at: Int) -> Bool {
  thai.char_at(text, at - 3) is some(previous)
    and thai.char_at(text, at) is some(next)
    and @joins(previous, next)
}

// Thai characters that are joined to each other, and not to what's on either side.
pub spec fn Joins.is_cluster(self, text: [u8], start: Int, end: Int) -> Bool {
  0 <= start < end <= text.size
    and (end - start) % 3 == 0
    and thai.char_at(text, start) is not none
    and not @are_joined_at(text, start)
    and not @are_joined_at(text, end)
    and every at in start + 1..end {
      if (at - start) % 3 == 0 { @are_joined_at(text, at) }
    }
}

fn Joins.is_joined_at(self, text: [u8], at: Size) -> Bool {
  claim result == @are_joined_at(text, at)

  thai.code_at(text, at - char_bytes) is some(previous)
    and thai.code_at(text, at) is some(next)
    and @pairs[previous][next]
}

// The cluster of the Thai character that starts at `at`.
pub fn Joins.cluster_at(self, text: [u8], at: Size) -> Span {
  require thai.code_at(text, at) is not none
  claim @is_cluster(text, result.start, result.end)
  claim result.start <= at < result.end and (at - result.start) % 3 == 0

  var start = at, end = at + char_bytes
  while @is_joined_at(text, start) {
    invariant every inside in start + 1..end {
      if (inside - start) % 3 == 0 { @are_joined_at(text, inside) }
    }

    start -= char_bytes
  }

  while @is_joined_at(text, end) {
    invariant at < end <= text.size and (end - start) % 3 == 0

    end += char_bytes
  }

  Span { start, end }
}

pub proof fn has_its_codes(joins: Joins, text: [u8], start: Int, end: Int) {
  require joins.is_cluster(text, start, end)
  claim thai.has_codes_at(text, start, thai.codes_between(text, start, end))
}

pub proof fn clusters_never_overlap(
  joins: Joins,
  text: [u8],
  start: Int,
  end: Int,
  other_start: Int,
  other_end: Int,
) {
  require joins.is_cluster(text, start, end), joins.is_cluster(text, other_start, other_end)
  claim end <= other_start or other_end <= start or (start == other_start and end == other_end)
}
