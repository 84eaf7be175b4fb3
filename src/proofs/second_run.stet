// Why a repair makes no new slip. Its characters are correct, and its ends join nothing that the
// slip's ends didn't. So each cluster of the new text is inside the repair, or was there before.
// The repairs are taken from last to first, which leaves the earlier ones' offsets as they were.
part of findings

spec fn Checker.is_sound(self, text: [u8], finding: Finding) -> Bool {
  @joins.is_cluster(text, finding.span.start, finding.span.end)
    and finding.verdict is :repair(_, _) | :review(_)
    and if finding.verdict is :repair(_, codes) {
      verdict.is_correct(@rules, codes)
        and verdict.is_faithful(
          @rules,
          codes_between(text, finding.span.start, finding.span.end),
          codes,
        )
    }
}

spec fn joins_no_more(joins: Joins, before: [Code], after: [Code]) -> Bool {
  before.size > 0 and after.size > 0 and every other: Code {
    (if joins.joins(other, after[0]) { joins.joins(other, before[0]) })
      and if joins.joins(after[after.size - 1], other) {
        joins.joins(before[before.size - 1], other)
      }
  }
}

proof fn tidying_joins_no_more(checker: Checker, before: [Code], after: [Code]) {
  require checker.rules.have_same_marks(before, after), before.size > 0
  claim joins_no_more(checker.joins, before, after)

  rules.tidying_keeps_the_ends(checker.rules, before, after)
}

proof fn replacing_joins_no_more(checker: Checker, before: [Code], after: [Code]) {
  require verdict.is_replaced(checker.rules, before, after), before.size > 0
  decreases before.size
  claim joins_no_more(checker.joins, before, after)

  spec (most, most_after) = (before[..before.size - 1], after[..max(after.size - 1, 0)])
  if after.last() == before.last() and verdict.is_replaced(checker.rules, most, most_after) {
    if most.size > 0 { replacing_joins_no_more(checker, most, most_after) }
  } else {
    prove every lookalike in checker.rules.lookalikes {
      if verdict.ends_in_replacement(checker.rules, before, after, lookalike) {
        joins_no_more(checker.joins, before, after)
      }
    } by {
      if lookalike.meant is some(meant) {
        spec (rest, rest_after) =
          (before[..before.size - lookalike.typed.size], after[..after.size - meant.size])
        if rest.size > 0 { replacing_joins_no_more(checker, rest, rest_after) }
      }
    }
  }
}

proof fn a_repair_joins_no_more(checker: Checker, typed: [Code], repaired: [Code]) {
  require verdict.is_faithful(checker.rules, typed, repaired), typed.size > 0
  claim joins_no_more(checker.joins, typed, repaired)

  prove every tidied: List<Code> {
    every replaced: List<Code> {
      if checker.rules.have_same_marks(typed, tidied)
          and verdict.is_replaced(checker.rules, tidied, replaced)
          and checker.rules.have_same_marks(replaced, repaired) {
        joins_no_more(checker.joins, typed, repaired)
      }
    }
  } by {
    tidying_joins_no_more(checker, typed, tidied)
    replacing_joins_no_more(checker, tidied, replaced)

    // A replacement is tidied too.
    tidying_joins_no_more(checker, replaced, repaired)
  }
}

// `after` has the characters of `before` outside the cluster from `start` to `end`, and `codes` in
// its place, which are cut off from their neighbors as it was.
spec fn is_spliced(
  joins: Joins,
  before: [u8],
  start: Int,
  end: Int,
  codes: [Code],
  after: [u8],
) -> Bool {
  new_end = start + 3 * codes.size
  joins.is_cluster(before, start, end)
    and codes.size > 0
    and after.size - new_end == before.size - end
    and thai.has_codes_at(after, start, codes)
    and (every at in -3..start { char_at(after, at) == char_at(before, at) })
    and (every at in new_end - 2..=after.size {
      char_at(after, at) == char_at(before, at - new_end + end)
    })
    and not joins.are_joined_at(after, start)
    and not joins.are_joined_at(after, new_end)
}

proof fn splice(checker: Checker, text: [u8], span: Span, codes: [Code], after: [u8]) {
  spec typed = codes_between(text, span.start, span.end)

  require checker.joins.is_cluster(text, span.start, span.end),
    verdict.is_faithful(checker.rules, typed, codes)
  require after == text[..span.start] + thai.encoded(codes) + text[span.end..]

  claim is_spliced(checker.joins, text, span.start, span.end, codes, after)

  a_repair_joins_no_more(checker, typed, codes)
  clusters.has_its_codes(checker.joins, text, span.start, span.end)
  prove every index, code in codes { char_at(after, span.start + 3 * index) == code }
}

// Two texts have the same cluster where they have the same characters, and are cut alike around
// them.
proof fn move_cluster(joins: Joins, text: [u8], start: Int, end: Int, other: [u8], to: Int) {
  spec to_end = to + end - start

  require joins.is_cluster(text, start, end), 0 <= to, to_end <= other.size
  require every at in to..to_end { char_at(other, at) == char_at(text, at - to + start) }
  require not joins.are_joined_at(other, to), not joins.are_joined_at(other, to_end)

  claim joins.is_cluster(other, to, to_end)
  claim codes_between(other, to, to_end) == codes_between(text, start, end)
}

// No cluster lies across a cut that has a character beside it.
proof fn no_cluster_crosses(joins: Joins, text: [u8], start: Int, end: Int, cut: Int) {
  require joins.is_cluster(text, start, end), not joins.are_joined_at(text, cut)
  require char_at(text, cut) is not none or char_at(text, cut - 3) is not none
  claim end <= cut or cut <= start
}

proof fn a_slip_is_outside_the_splice(
  checker: Checker,
  before: [u8],
  span: Span,
  codes: [Code],
  after: [u8],
  start: Int,
  end: Int,
) {
  spec new_end = span.start + 3 * codes.size
  spec from = if start < span.start { start } else { start - new_end + span.end }

  require is_spliced(checker.joins, before, span.start, span.end, codes, after)
  require verdict.is_correct(checker.rules, codes), checker.has_slip(after, start, end)

  claim end <= span.start or new_end <= start
  claim checker.joins.is_cluster(before, from, from + end - start)
  claim codes_between(before, from, from + end - start) == codes_between(after, start, end)

  // The slip doesn't cross the repair's start.
  no_cluster_crosses(checker.joins, after, start, end, span.start)

  // Nor does it cross the repair's end, or lie inside the repair.
  no_cluster_crosses(checker.joins, after, start, end, new_end)
  no_slip_is_in_correct_text(checker, after, span.start, codes, start, end)

  // So it has the same characters and the same cuts as before.
  move_cluster(checker.joins, after, start, end, before, from)
}

proof fn a_slip_was_there_before(
  checker: Checker,
  text: [u8],
  findings: [Finding],
  start: Int,
  end: Int,
) {
  spec repaired = with_repairs(text, findings)
  spec from = offset_before_repairs(findings, start)

  require are_in_order(findings, text.size),
    every finding in findings { checker.is_sound(text, finding) }
  require checker.has_slip(repaired, start, end)
  decreases findings.size

  claim checker.joins.is_cluster(text, from, from + end - start)
  claim codes_between(text, from, from + end - start) == codes_between(repaired, start, end)
  claim every finding in findings {
    if finding.verdict is :repair(_, _) { finding.span.start != from }
  }

  if findings.last() is some(last) {
    spec earlier = findings[..findings.size - 1]
    if last.verdict is :repair(_, codes) {
      spec spliced = text[..last.span.start] + thai.encoded(codes) + text[last.span.end..]
      splice(checker, text, last.span, codes, spliced)
      prove every finding in earlier { checker.is_sound(spliced, finding) }

      keep_the_rest(spliced, earlier, last.span.start)
      a_slip_was_there_before(checker, spliced, earlier, start, end)
      spec between = offset_before_repairs(earlier, start)
      a_slip_is_outside_the_splice(
        checker,
        text,
        last.span,
        codes,
        spliced,
        between,
        between + end - start,
      )
    } else {
      a_slip_was_there_before(checker, text, earlier, start, end)
    }
  }
}
