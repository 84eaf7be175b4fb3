part of findings

// The findings are the slips before `limit`, and no stretch lies across that.
spec fn Checker.is_checked_to(self, text: [u8], findings: [Finding], limit: Int) -> Bool {
  every start: Size {
    every end: Size { @is_known(text, findings, limit, start, end) }
  }
}

spec fn Checker.is_known(
  self,
  text: [u8],
  findings: [Finding],
  limit: Int,
  start: Int,
  end: Int,
) -> Bool {
  has_finding(findings, start, end) == (end <= limit and @has_slip(text, start, end))
    and if @stretches.is_stretch(text, start, end) {
      limit <= start or (end <= limit and @is_accounted_for(text, start, end))
    }
}

// Whether a flawed one of these clusters, of the stretch at `from`, is between these offsets.
spec fn has_verdict(found: [Cluster], from: Int, start: Int, end: Int) -> Bool {
  any cluster in found {
    cluster.verdict is not none
      and start == from + 3 * cluster.start
      and end == from + 3 * cluster.end
  }
}

spec fn Checker.adds_stretch(
  self,
  text: [u8],
  earlier: [Finding],
  stretch: Span,
  findings: [Finding],
) -> Bool {
  found = @clusters_in(text, stretch.start, stretch.end)
  found.size > 0 and every start: Size {
    every end: Size {
      has_finding(findings, start, end)
        == (has_finding(earlier, start, end) or has_verdict(found, stretch.start, start, end))
    }
  }
}

// It's a run of Thai that isn't cut off from a character that could carry its first.
spec fn Checker.stands_alone(self, text: [u8], start: Int, end: Int) -> Bool {
  thai.is_run(text, start, end)
    and thai.has_codes_at(text, start, codes_between(text, start, end))
    and if char_at(text, start) is some(first) and @rules.is_mark(first) {
      char_at(text, start - 3) is none
    }
}

proof fn describe_cluster(checker: Checker, text: [u8], from: Int, to: Int, index: Int) {
  spec found = checker.clusters_in(text, from, to)

  require checker.stretches.is_stretch(text, from, to), 0 <= index < found.size

  spec cluster = found[index]
  spec (start, end) = (from + 3 * cluster.start, from + 3 * cluster.end)
  claim end <= to
    and checker.is_cluster(text, start, end)
    and checker.stands_alone(text, start, end)
  claim verdict.is_judged(checker.rules, codes_between(text, start, end), cluster.verdict)
  claim checker.has_slip(text, start, end) == (cluster.verdict is not none)

  thai.part_of_a_run(text, from, to, cluster.start, cluster.end)
}

proof fn a_cluster_stands_alone(checker: Checker, text: [u8], start: Int, end: Int) {
  require checker.is_cluster(text, start, end)
  claim checker.stands_alone(text, start, end)

  prove every from in 0..=start {
    every to in end..=text.size {
      if checker.is_cluster_in(text, from, to, start, end) {
        checker.stands_alone(text, start, end)
      }
    }
  } by {
    prove every at, cluster in checker.clusters_in(text, from, to) {
      checker.stands_alone(text, from + 3 * cluster.start, from + 3 * cluster.end)
    } by {
      describe_cluster(checker, text, from, to, at)
    }
  }
}

// A stretch has just the slips that its own clusters do.
proof fn slips_of_stretch(checker: Checker, text: [u8], from: Int, to: Int, start: Int, end: Int) {
  spec found = checker.clusters_in(text, from, to)

  require checker.stretches.is_stretch(text, from, to)

  claim has_verdict(found, from, start, end)
    == (checker.has_slip(text, start, end) and from < end and start < to)
  claim if has_verdict(found, from, start, end) { from <= start < end <= to }

  prove every at, cluster in found {
    from + 3 * cluster.end <= to
      and checker.has_slip(text, from + 3 * cluster.start, from + 3 * cluster.end)
        == (cluster.verdict is not none)
  } by {
    describe_cluster(checker, text, from, to, at)
  }

  prove every other_from in 0..=start {
    every other_to in end..=text.size {
      if checker.is_cluster_in(text, other_from, other_to, start, end)
          and from < end
          and start < to {
        other_from == from and other_to == to
      }
    }
  } by {
    stretches.stretches_never_overlap(checker.stretches, text, from, to, other_from, other_to)
  }
}

proof fn a_slip_is_flagged(checker: Checker, text: [u8], start: Int, end: Int) {
  claim if checker.has_slip(text, start, end) or not checker.is_accounted_for(text, start, end) {
    end <= text.size and any at in start..end { checker.screen.flags(checker.rules, text, at) }
  }

  if checker.is_cluster(text, start, end) {
    a_cluster_stands_alone(checker, text, start, end)
  } else if not checker.stretches.is_stretch(text, start, end) {
    return
  }

  spec codes = codes_between(text, start, end)
  screen.every_slip_is_flagged(checker.screen, checker.rules, text, start, codes)
}

proof fn check_one_more(
  checker: Checker,
  text: [u8],
  earlier: [Finding],
  judged_to: Int,
  at: Int,
  stretch: Span,
  findings: [Finding],
) {
  require checker.is_checked_to(text, earlier, judged_to),
    checker.stretches.is_stretch(text, stretch.start, stretch.end)
  require judged_to <= at, stretch.start <= at < stretch.end
  require every before in judged_to..at { not checker.screen.flags(checker.rules, text, before) }
  require checker.adds_stretch(text, earlier, stretch, findings)

  claim checker.is_checked_to(text, findings, stretch.end)

  prove checker.is_known(text, earlier, judged_to, stretch.start, stretch.end)
  prove every start: Size {
    every end: Size { checker.is_known(text, findings, stretch.end, start, end) }
  } by {
    if checker.stretches.is_stretch(text, start, end) {
      stretches.stretches_never_overlap(
        checker.stretches, text, start, end, stretch.start, stretch.end,
      )
    }

    slips_of_stretch(checker, text, stretch.start, stretch.end, start, end)
    a_slip_is_flagged(checker, text, start, end)
  }
}

proof fn check_the_rest(checker: Checker, text: [u8], findings: [Finding], judged_to: Int) {
  require checker.is_checked_to(text, findings, judged_to)
  require every at in judged_to..text.size { not checker.screen.flags(checker.rules, text, at) }
  claim every start: Size {
    every end: Size {
      has_finding(findings, start, end) == checker.has_slip(text, start, end)
        and checker.is_accounted_for(text, start, end)
    }
  } by {
    a_slip_is_flagged(checker, text, start, end)
  }
}

spec fn repairs_end_by(findings: [Finding], limit: Int) -> Bool {
  every finding in findings {
    if finding.verdict.saved_form() is not none { finding.span.end <= limit }
  }
}

proof fn keep_the_rest(text: [u8], findings: [Finding], limit: Int) {
  require 0 <= limit <= text.size, repairs_end_by(findings, limit)
  claim with_repairs(text, findings) == with_repairs(text[..limit], findings) + text[limit..]

  if findings.last() is some(last) { keep_the_rest(text, findings[..findings.size - 1], limit) }
}

proof fn two_tones_are_in_their_run(
  rules: Rules,
  text: [u8],
  start: Int,
  end: Int,
  at: Int,
  marks: [Code],
) {
  spec codes = codes_between(text, start, end)

  require start <= at,
    (at - start) % 3 == 0,
    at + 3 * marks.size <= end,
    thai.has_codes_at(text, at, marks)
  require verdict.are_rival_tones(rules, marks, 0, marks.size - 1)

  claim verdict.carries_two_tones(rules, codes)

  spec first = (at - start) / 3
  prove every index in first..first + marks.size { codes[index] == marks[index - first] }
}

proof fn two_tones_are_in_one_slip(checker: Checker, text: [u8], at: Size, marks: [Code]) {
  require checker.check(text) returns _, thai.has_codes_at(text, at, marks)
  require verdict.are_rival_tones(checker.rules, marks, 0, marks.size - 1)
  claim any finding in checker.check(text) {
    finding.verdict == :review(:two_tones)
      and finding.span.start <= at
      and at + 3 * marks.size <= finding.span.end
  }

  spec stretch = checker.stretches.stretch_at(text, at)
  spec (from, to) = (stretch.start, stretch.end)
  two_tones_are_in_their_run(checker.rules, text, from, to, at, marks)
  a_flawed_stretch_has_clusters(checker, text, from, to)

  spec found = checker.clusters_in(text, from, to)
  spec index = found.find_where(cluster => at < from + 3 * cluster.end) else 0
  spec (start, end) = (from + 3 * found[index].start, from + 3 * found[index].end)
  describe_cluster(checker, text, from, to, index)
  if index + 1 < found.size { describe_cluster(checker, text, from, to, index + 1) }
  marks_go_on(checker.rules, text, at, marks, end)
  two_tones_are_in_their_run(checker.rules, text, start, end, at, marks)
  prove has_finding(checker.check(text), start, end)
}

proof fn a_flawed_stretch_has_clusters(checker: Checker, text: [u8], from: Size, to: Size) {
  require checker.check(text) returns _
  claim checker.is_accounted_for(text, from, to)

  prove are_runs_of(text, checker.check(text))
}

proof fn marks_go_on(rules: Rules, text: [u8], at: Int, marks: [Code], cut: Int) {
  require thai.has_codes_at(text, at, marks), every mark in marks { rules.is_mark(mark) }
  claim if at < cut < at + 3 * marks.size and (cut - at) % 3 == 0 {
    char_at(text, cut - 3) is not none and char_at(text, cut) is some(mark) and rules.is_mark(mark)
  }
}

proof fn no_slip_is_in_correct_text(
  checker: Checker,
  text: [u8],
  at: Int,
  codes: [Code],
  start: Int,
  end: Int,
) {
  require thai.has_codes_at(text, at, codes), verdict.is_correct(checker.rules, codes)
  claim if at <= start and end <= at + 3 * codes.size { not checker.has_slip(text, start, end) }

  if at <= start and end <= at + 3 * codes.size and checker.is_cluster(text, start, end) {
    a_cluster_stands_alone(checker, text, start, end)
    spec first = (start - at) / 3
    spec last = (end - at) / 3
    prove char_at(text, at + 3 * first) == codes[first]
    verdict.part_of_correct_text_is_correct(checker.rules, codes, first, last)
  }
}

proof fn thai_has_no_ascii(codes: [Code]) {
  claim ascii_of(thai.encoded(codes)).size == 0

  if codes.size > 0 { thai_has_no_ascii(codes[..codes.size - 1]) }
}

proof fn keep_ascii(text: [u8], size: Int, findings: [Finding]) {
  require 0 <= size <= text.size, are_in_order(findings, size), not empties_a_row(findings)
  require every finding in findings {
    ascii_of(text[finding.span.start..finding.span.end]).size == 0
  }

  decreases findings.size
  claim ascii_of(with_repairs(text[..size], findings)) == ascii_of(text[..size])

  if findings.last() is some(last) {
    spec (start, end) = (last.span.start, last.span.end)
    if last.verdict is :repair(_, codes) | :decided(_, codes) {
      keep_ascii(text, start, findings[..findings.size - 1])
      thai_has_no_ascii(codes)
      prove text[..size] == text[..start] + text[start..end] + text[end..size]
    } else {
      keep_ascii(text, size, findings[..findings.size - 1])
    }
  }
}

spec fn cuts_no_character(text: [u8], span: Span) -> Bool {
  not is_continuation_byte(text, span.start) and not is_continuation_byte(text, span.end)
}

proof fn keep_utf8(text: [u8], size: Int, findings: [Finding]) {
  require is_utf8(text),
    0 <= size <= text.size,
    not is_continuation_byte(text, size),
    are_in_order(findings, size)
  require every finding in findings { cuts_no_character(text, finding.span) }
  decreases findings.size
  claim is_utf8(with_repairs(text[..size], findings))

  if findings.last() is some(last) {
    spec (start, end) = (last.span.start, last.span.end)
    spec earlier = findings[..findings.size - 1]
    if last.verdict.saved_form() is some(mended) {
      keep_utf8(text, start, earlier)
      utf8_join(with_repairs(text[..start], earlier), mended)
    } else {
      keep_utf8(text, size, earlier)
    }
  }
}
