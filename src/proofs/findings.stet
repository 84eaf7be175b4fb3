part of findings

// The findings are the slips before `limit`, and no cluster lies across that.
spec fn Checker.is_checked_to(self, text: [u8], findings: [Finding], limit: Int) -> Bool {
  every start: Size {
    every end: Size {
      has_finding(findings, start, end) == (end <= limit and @has_slip(text, start, end))
        and if @joins.is_cluster(text, start, end) { end <= limit or limit <= start }
    }
  }
}

proof fn a_slip_is_flagged(checker: Checker, text: [u8], start: Int, end: Int) {
  require checker.has_slip(text, start, end)
  claim any at in start..end { checker.screen.flags(checker.rules, text, at) }

  spec codes = codes_between(text, start, end)
  screen.every_slip_is_flagged(checker.screen, checker.rules, text, start, codes)
}

proof fn check_one_more(
  checker: Checker,
  text: [u8],
  earlier: [Finding],
  judged_to: Int,
  at: Int,
  span: Span,
  findings: [Finding],
) {
  require checker.is_checked_to(text, earlier, judged_to),
    checker.joins.is_cluster(text, span.start, span.end)
  require judged_to <= at, span.start <= at < span.end
  require every before in judged_to..at { not checker.screen.flags(checker.rules, text, before) }
  require if checker.has_slip(text, span.start, span.end) {
    findings.last() is some(last) and last.span == span and findings == earlier + [last]
  } else {
    findings == earlier
  }

  claim judged_to <= span.start
  claim checker.is_checked_to(text, findings, span.end)

  prove every start: Size {
    every end: Size {
      has_finding(findings, start, end) == (end <= span.end and checker.has_slip(text, start, end))
        and if checker.joins.is_cluster(text, start, end) { end <= span.end or span.end <= start }
    }
  } by {
    if checker.joins.is_cluster(text, start, end) {
      clusters.clusters_never_overlap(checker.joins, text, start, end, span.start, span.end)
    }

    if checker.has_slip(text, start, end) { a_slip_is_flagged(checker, text, start, end) }
  }
}

proof fn check_the_rest(checker: Checker, text: [u8], findings: [Finding], judged_to: Int) {
  require checker.is_checked_to(text, findings, judged_to)
  require every at in judged_to..text.size { not checker.screen.flags(checker.rules, text, at) }
  claim every start: Size {
    every end: Size {
      has_finding(findings, start, end) == checker.has_slip(text, start, end)
    }
  } by {
    if checker.has_slip(text, start, end) { a_slip_is_flagged(checker, text, start, end) }
  }
}

spec fn repairs_end_by(findings: [Finding], limit: Int) -> Bool {
  every finding in findings {
    if finding.verdict.saved_form() is not none { finding.span.end <= limit }
  }
}

proof fn keep_the_rest(text: [u8], findings: [Finding], limit: Int) {
  require 0 <= limit <= text.size, repairs_end_by(findings, limit)
  claim with_repairs(text, findings) == with_repairs(text[..limit], findings) + text[limit..]

  if findings.last() is some(last) { keep_the_rest(text, findings[..findings.size - 1], limit) }
}

proof fn two_tones_are_in_their_cluster(
  checker: Checker,
  text: [u8],
  span: Span,
  at: Int,
  marks: [Code],
) {
  spec codes = codes_between(text, span.start, span.end)

  require checker.joins.is_cluster(text, span.start, span.end), (at - span.start) % 3 == 0
  require span.start <= at, at + 3 * marks.size <= span.end, thai.has_codes_at(text, at, marks)
  require verdict.are_rival_tones(checker.rules, marks, 0, marks.size - 1)

  claim verdict.carries_two_tones(checker.rules, codes)

  spec first = (at - span.start) / 3
  prove every index in first..first + marks.size { codes[index] == marks[index - first] }
  prove verdict.are_rival_tones(checker.rules, codes, first, first + marks.size - 1)
}

proof fn no_slip_is_in_correct_text(
  checker: Checker,
  text: [u8],
  at: Int,
  codes: [Code],
  start: Int,
  end: Int,
) {
  require thai.has_codes_at(text, at, codes), verdict.is_correct(checker.rules, codes)
  claim if at <= start and end <= at + 3 * codes.size { not checker.has_slip(text, start, end) }

  if at <= start and end <= at + 3 * codes.size and checker.joins.is_cluster(text, start, end) {
    spec first = (start - at) / 3
    spec last = (end - at) / 3
    verdict.part_of_correct_text_is_correct(checker.rules, codes, first, last)
  }
}

proof fn thai_has_no_ascii(codes: [Code]) {
  claim ascii_of(thai.encoded(codes)).size == 0

  if codes.size > 0 { thai_has_no_ascii(codes[..codes.size - 1]) }
}

proof fn keep_ascii(text: [u8], size: Int, findings: [Finding]) {
  require 0 <= size <= text.size, are_in_order(findings, size), not empties_a_row(findings)
  require every finding in findings {
    ascii_of(text[finding.span.start..finding.span.end]).size == 0
  }

  decreases findings.size
  claim ascii_of(with_repairs(text[..size], findings)) == ascii_of(text[..size])

  if findings.last() is some(last) {
    spec (start, end) = (last.span.start, last.span.end)
    if last.verdict is :repair(_, codes) | :decided(_, codes) {
      keep_ascii(text, start, findings[..findings.size - 1])
      thai_has_no_ascii(codes)
      prove text[..size] == text[..start] + text[start..end] + text[end..size]
    } else {
      keep_ascii(text, size, findings[..findings.size - 1])
    }
  }
}

spec fn cuts_no_character(text: [u8], span: Span) -> Bool {
  not is_continuation_byte(text, span.start) and not is_continuation_byte(text, span.end)
}

proof fn keep_utf8(text: [u8], size: Int, findings: [Finding]) {
  require is_utf8(text),
    0 <= size <= text.size,
    not is_continuation_byte(text, size),
    are_in_order(findings, size)
  require every finding in findings { cuts_no_character(text, finding.span) }
  decreases findings.size
  claim is_utf8(with_repairs(text[..size], findings))

  if findings.last() is some(last) {
    spec (start, end) = (last.span.start, last.span.end)
    spec earlier = findings[..findings.size - 1]
    if last.verdict.saved_form() is some(mended) {
      keep_utf8(text, start, earlier)
      utf8_join(with_repairs(text[..start], earlier), mended)
    } else {
      keep_utf8(text, size, earlier)
    }
  }
}
