part of verdict

proof fn keep_codes(rules: Rules, before: [Code], after: [Code], kept: [Code]) {
  require is_replaced(rules, before, after)
  claim is_replaced(rules, before + kept, after + kept)

  if kept.size > 0 {
    most = kept[..kept.size - 1]
    keep_codes(rules, before, after, most)
    prove (before + kept)[..before.size + most.size] == before + most
    prove (after + kept)[..after.size + most.size] == after + most
  }
}

proof fn replace_one(rules: Rules, before: [Code], after: [Code], lookalike: Lookalike) {
  require is_replaced(rules, before, after), rules.lookalikes.has(lookalike)
  claim if lookalike.meant is some(meant) {
    is_replaced(rules, before + lookalike.typed, after + meant)
  }

  if lookalike.meant is some(meant) {
    prove (before + lookalike.typed)[..before.size] == before
    prove (after + meant)[..after.size] == after
    prove ends_in(before + lookalike.typed, lookalike.typed) and ends_in(after + meant, meant)
  }
}
