part of rules

proof fn run_is_on_the_last_letter(rules: Rules, before: [Code], run: [Code]) {
  require every mark in run { rules.is_mark(mark) }
  claim rules.letters(before + run) == rules.letters(before)
  claim every letter: Int {
    rules.marks_on(before + run, letter)
      == rules.marks_on(before, letter)
        + if letter == rules.letters(before).size { run } else { [] }
  }

  if run.size > 0 {
    run_is_on_the_last_letter(rules, before, run[..run.size - 1])
    prove (before + run)[..before.size + run.size - 1] == before + run[..run.size - 1]
  }
}
