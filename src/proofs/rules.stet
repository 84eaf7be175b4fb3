part of rules

spec fn is_index_of(sequences: [Sequence], index: Trie) -> Bool {
  (every number, sequence in sequences { index.number_of(sequence.typed) == number })
    and every codes: List<Code> {
      if index.number_of(codes) is some(number) {
        number < sequences.size and sequences[number].typed == codes
      }
    }
}

proof fn run_is_on_the_last_letter(rules: Rules, before: [Code], run: [Code]) {
  require every mark in run { rules.is_mark(mark) }
  claim rules.letters(before + run) == rules.letters(before)
  claim every letter: Int {
    rules.marks_on(before + run, letter)
      == rules.marks_on(before, letter)
        + if letter == rules.letters(before).size { run } else { [] }
  }

  if run.size > 0 {
    run_is_on_the_last_letter(rules, before, run[..run.size - 1])
  }
}

proof fn describe_the_ends(rules: Rules, codes: [Code]) {
  spec letters = rules.letters(codes)
  claim (rules.marks_on(codes, 0).size > 0) == (codes.size > 0 and rules.is_mark(codes[0]))
  claim (rules.marks_on(codes, letters.size).size > 0)
    == (codes.size > 0 and rules.is_mark(codes[codes.size - 1]))
  claim if codes.size > 0 and not rules.is_mark(codes[0]) { letters.first() == codes[0] }
  claim if codes.size > 0 and not rules.is_mark(codes[codes.size - 1]) {
    letters.last() == codes.last()
  }

  if codes.last() is some(last) { describe_the_ends(rules, codes[..codes.size - 1]) }
}

proof fn both_or_neither_have_marks(rules: Rules, before: [Code], after: [Code], letter: Int) {
  spec (marks, marks_after) = (rules.marks_on(before, letter), rules.marks_on(after, letter))

  require rules.have_same_marks(before, after), 0 <= letter <= before.size

  claim (marks.size > 0) == (marks_after.size > 0)

  if marks.first() is some(mark) { prove marks.has(mark) and marks_after.has(mark) }
  if marks_after.first() is some(mark) { prove marks_after.has(mark) and marks.has(mark) }
}
