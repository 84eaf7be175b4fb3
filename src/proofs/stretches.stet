part of stretches

proof fn only_letters_start_stretches(stretches: Stretches, rules: Rules, codes: [Code]) {
  require stretches.cover(rules)
  claim stretches.starts_in(rules.letters(codes)) == stretches.starts_in(codes)
}

proof fn tidying_cuts_alike(stretches: Stretches, rules: Rules, before: [Code], after: [Code]) {
  require stretches.cover(rules), rules.have_same_marks(before, after), before.size > 0
  claim stretches.cut_alike(before, after)

  tidying_keeps_the_ends(rules, before, after)
  only_letters_start_stretches(stretches, rules, before)
}

proof fn replacing_cuts_alike(stretches: Stretches, rules: Rules, before: [Code], after: [Code]) {
  require stretches.cover(rules), verdict.is_replaced(rules, before, after), before.size > 0
  decreases before.size
  claim stretches.cut_alike(before, after)

  spec (most, most_after) = (before[..before.size - 1], after[..max(after.size - 1, 0)])
  if after.last() == before.last() and verdict.is_replaced(rules, most, most_after) {
    if most.size > 0 { replacing_cuts_alike(stretches, rules, most, most_after) }
  } else {
    prove every sequence in rules.sequences {
      if verdict.ends_in_replacement(rules, before, after, sequence) {
        stretches.cut_alike(before, after)
      }
    } by {
      if sequence.meant is some(meant) {
        spec (rest, rest_after) =
          (before[..before.size - sequence.typed.size], after[..after.size - meant.size])
        if rest.size > 0 { replacing_cuts_alike(stretches, rules, rest, rest_after) }
      }
    }
  }
}
