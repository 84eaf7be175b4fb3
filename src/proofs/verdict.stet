part of verdict

proof fn keep_codes(rules: Rules, before: [Code], after: [Code], kept: [Code]) {
  require is_replaced(rules, before, after)
  claim is_replaced(rules, before + kept, after + kept)

  if kept.size > 0 {
    most = kept[..kept.size - 1]
    keep_codes(rules, before, after, most)
  }
}
