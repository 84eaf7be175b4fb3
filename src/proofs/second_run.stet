// Why a repair makes no new slip. It moves no end of a stretch, so each stretch of the new text is
// an old one, as it was or with all of its repairs. Splitting that again finds nothing new.
part of findings

// A run over `text`, which saves the repairs among its `chosen` findings.
spec data FirstRun { checker: Checker, text: List<u8>, all: List<Finding>, chosen: List<Finding> }

spec fn FirstRun.is_real(self) -> Bool {
  @checker.are_judged(@text, @all)
    and are_whole_phrases(@text, @chosen, @all)
    and (every finding in @chosen { is_sound(@checker.stretches, @text, finding) })
    and every start: Size {
      every end: Size {
        has_finding(@all, start, end) == @checker.has_slip(@text, start, end)
      }
    }
    and @text.size <= Size.max_items()
}

spec fn FirstRun.saved(self) -> [u8] { with_repairs(@text, @chosen) }
spec fn FirstRun.moved(self, at: Int) -> Int { offset_after_repairs(@text, @chosen, at) }

spec fn FirstRun.chooses(self, from: Int, to: Int) -> Bool {
  any finding in @chosen { from < finding.span.end <= to }
}

spec fn is_sound(stretches: Stretches, text: [u8], finding: Finding) -> Bool {
  thai.is_run(text, finding.span.start, finding.span.end)
    and finding.verdict is :repair(_, _) | :review(_)
    and if finding.verdict is :repair(_, codes) {
      codes.size > 0
        and goes_on(stretches, text, finding.span.start) == stretches.go_on_at(codes[0])
    }
}

spec fn goes_on(stretches: Stretches, text: [u8], at: Int) -> Bool? {
  stretches.go_on_at(try char_at(text, at))
}

// It's inside neither a stretch nor a Thai character.
spec fn is_break(stretches: Stretches, text: [u8], at: Int) -> Bool {
  0 <= at <= text.size
    and not stretches.are_joined_at(text, at)
    and char_at(text, at - 1) is none
    and char_at(text, at - 2) is none
}

proof fn pass_unrepaired(text: [u8], findings: [Finding], start: Int, end: Int) {
  require 0 <= start <= end <= text.size
  require every finding in findings {
    finding.verdict.saved_form() is none or not start < finding.span.end <= end
  }

  claim with_repairs(text[..end], findings)
    == with_repairs(text[..start], findings) + text[start..end]

  if findings.size > 0 {
    pass_unrepaired(text, findings[..findings.size - 1], start, end)
  }
}

proof fn pass_repair(text: [u8], findings: [Finding], repair: Finding) {
  require are_runs_of(text, findings), findings.has(repair)
  claim if repair.verdict.saved_form() is some(mended) {
    with_repairs(text[..repair.span.end], findings)
      == with_repairs(text[..repair.span.start], findings) + mended
  }

  if findings.last() != repair { pass_repair(text, findings[..findings.size - 1], repair) }
}

// The repairs are taken from last to first, which leaves the earlier ones' offsets as they were.
proof fn keep_both_sides(stretches: Stretches, text: [u8], findings: [Finding], at: Int) {
  require 0 <= at <= text.size, are_in_order(findings, text.size)
  require every finding in findings {
    is_sound(stretches, text, finding) and not finding.span.start < at < finding.span.end
  }

  spec (before, saved) = (with_repairs(text[..at], findings), with_repairs(text, findings))

  decreases findings.size

  claim before.size <= saved.size and saved[..before.size] == before
  claim goes_on(stretches, saved, before.size) == goes_on(stretches, text, at)
  claim (char_at(saved, before.size - 3) is none) == (char_at(text, at - 3) is none)

  if findings.last() is some(last) {
    spec (earlier, start, end) = (findings[..findings.size - 1], last.span.start, last.span.end)
    if last.verdict is :repair(_, codes) {
      if at <= start {
        spec spliced = text[..start] + thai.encoded(codes) + text[end..]
        prove char_at(thai.encoded(codes), 0) == codes[0] and char_at(text, start) is not none
        prove every offset in -3..start { char_at(spliced, offset) == char_at(text, offset) }
        keep_the_rest(spliced, earlier, start)
        prove saved == with_repairs(spliced, earlier)
          and before == with_repairs(spliced[..at], earlier)
        keep_both_sides(stretches, spliced, earlier, at)
      }
    } else {
      keep_both_sides(stretches, text, earlier, at)
    }
  }
}

proof fn keep_break(run: FirstRun, at: Int) {
  spec cutter = run.checker.stretches

  require run.is_real(), is_break(cutter, run.text, at)

  claim run.moved(at) <= run.saved().size
    and run.saved()[..run.moved(at)] == with_repairs(run.text[..at], run.chosen)
  claim not cutter.are_joined_at(run.saved(), run.moved(at))
  claim if char_at(run.text, at) is none { char_at(run.saved(), run.moved(at)) is none }

  prove every finding in run.chosen { not finding.span.start < at < finding.span.end } by {
    no_cluster_crosses(run.checker, run.text, finding.span.start, finding.span.end, at)
  }

  keep_both_sides(cutter, run.text, run.chosen, at)
}

proof fn no_cluster_crosses(checker: Checker, text: [u8], start: Int, end: Int, at: Int) {
  require checker.is_cluster(text, start, end), is_break(checker.stretches, text, at)
  claim not start < at < end
}

// The first run's finding for that cluster of a stretch, if it has one.
proof fn find_cluster(run: FirstRun, from: Int, to: Int, index: Int) {
  spec found = run.checker.clusters_in(run.text, from, to)

  require run.is_real(),
    run.checker.stretches.is_stretch(run.text, from, to),
    0 <= index < found.size

  spec (start, end) = (from + 3 * found[index].start, from + 3 * found[index].end)
  claim found[index].verdict is none or any finding in run.all {
    finding.span.start == start
      and finding.span.end == end
      and finding.verdict == found[index].verdict
  }

  describe_cluster(run.checker, run.text, from, to, index)
  prove found[index].verdict is none or has_finding(run.all, Size(start), Size(end))
}

proof fn choose_whole_stretch(run: FirstRun, from: Int, to: Int, other: Finding) {
  require run.is_real(), run.checker.stretches.is_stretch(run.text, from, to), run.chooses(from, to)
  require run.all.has(other),
    from <= other.span.start,
    other.span.end <= to,
    (other.span.start - from) % 3 == 0
  claim run.chosen.has(other)

  if run.chosen.first_where(finding => from < finding.span.end <= to) is some(made) {
    is_from_a_cluster(run, from, to, made)
    prove thai.is_run(run.text, from, to)
    prove thai.is_run(
      run.text,
      min(made.span.start, other.span.start),
      max(made.span.end, other.span.end),
    )
  }
}

proof fn is_from_a_cluster(run: FirstRun, from: Int, to: Int, finding: Finding) {
  require run.is_real(),
    run.checker.stretches.is_stretch(run.text, from, to),
    run.chosen.has(finding)
  claim if from < finding.span.end <= to {
    has_verdict(
      run.checker.clusters_in(run.text, from, to),
      from,
      finding.span.start,
      finding.span.end,
    )
  }

  slips_of_stretch(run.checker, run.text, from, to, finding.span.start, finding.span.end)
}

proof fn pass_cluster(run: FirstRun, from: Int, to: Int, index: Int) {
  spec (typed, found) =
    (codes_between(run.text, from, to), run.checker.clusters_in(run.text, from, to))

  require run.is_real(), run.checker.stretches.is_stretch(run.text, from, to), run.chooses(from, to)
  require 0 <= index < found.size

  spec (start, end) = (from + 3 * found[index].start, from + 3 * found[index].end)
  claim end <= to
    and with_repairs(run.text[..end], run.chosen)
      == with_repairs(run.text[..start], run.chosen) + thai.encoded(found[index].saved_form(typed))

  spec cluster = found[index]
  describe_cluster(run.checker, run.text, from, to, index)
  if cluster.verdict is some(:repair(_, _)) {
    find_cluster(run, from, to, index)
    if run.all.first_where(
      finding => finding.span.start == start
        and finding.span.end == end
        and finding.verdict == cluster.verdict
    ) is some(repair) {
      choose_whole_stretch(run, from, to, repair)
      pass_repair(run.text, run.chosen, repair)
    }
  } else {
    prove every finding in run.chosen {
      if start < finding.span.end <= end { finding.verdict == cluster.verdict }
    } by {
      is_from_a_cluster(run, from, to, finding)
      clusters.clusters_never_overlap(run.checker.rules, typed, found)
      prove finding.span.start == start and finding.span.end == end
    }

    pass_unrepaired(run.text, run.chosen, start, end)
    thai.part_of_a_run(run.text, from, to, cluster.start, cluster.end)
    thai.a_run_is_its_encoding(run.text, start, end)
  }
}

// What the first `count` clusters of a chosen stretch become.
proof fn pass_clusters(run: FirstRun, from: Int, to: Int, count: Int) {
  spec (typed, found) =
    (codes_between(run.text, from, to), run.checker.clusters_in(run.text, from, to))

  require run.is_real(), run.checker.stretches.is_stretch(run.text, from, to), run.chooses(from, to)
  require 0 <= count <= found.size

  spec end = if count == 0 { from } else { from + 3 * found[count - 1].end }

  decreases count

  claim end <= to
    and with_repairs(run.text[..end], run.chosen)
      == with_repairs(run.text[..from], run.chosen)
        + thai.encoded(clusters.saved_form(typed, found[..count]))

  if count > 0 {
    pass_clusters(run, from, to, count - 1)
    pass_cluster(run, from, to, count - 1)
    thai.encode_both(
      clusters.saved_form(typed, found[..count - 1]),
      found[count - 1].saved_form(typed),
    )
  }
}

proof fn saving_cuts_alike(checker: Checker, typed: [Code], found: [Cluster], count: Int) {
  require clusters.are_clusters_of(checker.rules, typed, found), 0 < count <= found.size
  decreases count
  claim checker.stretches.cut_alike(
    typed[..found[count - 1].end],
    clusters.saved_form(typed, found[..count]),
  )

  spec last = found[count - 1]
  prove typed[..last.end] == typed[..last.start] + typed[last.start..last.end]
  if count > 1 { saving_cuts_alike(checker, typed, found, count - 1) }
  if last.verdict is some(:repair(_, codes)) {
    stretches.a_repair_cuts_alike(
      checker.stretches,
      checker.rules,
      typed[last.start..last.end],
      codes,
    )
  }
}

proof fn keep_stretch(run: FirstRun, from: Int, to: Int) {
  spec (typed, found) =
    (codes_between(run.text, from, to), run.checker.clusters_in(run.text, from, to))
  spec codes = if run.chooses(from, to) { clusters.saved_form(typed, found) } else { typed }

  require run.is_real(), run.checker.stretches.is_stretch(run.text, from, to)

  claim run.checker.stretches.is_stretch(run.saved(), run.moved(from), run.moved(to))
  claim codes_between(run.saved(), run.moved(from), run.moved(to)) == codes
  claim if run.chooses(from, to) { found.size > 0 }

  if run.chosen.first_where(finding => from < finding.span.end <= to) is some(made) {
    is_from_a_cluster(run, from, to, made)
    pass_clusters(run, from, to, found.size)
    saving_cuts_alike(run.checker, typed, found, found.size)
  } else {
    pass_unrepaired(run.text, run.chosen, from, to)
    thai.a_run_is_its_encoding(run.text, from, to)
  }

  prove with_repairs(run.text[..to], run.chosen)
    == with_repairs(run.text[..from], run.chosen) + thai.encoded(codes)
  keep_break(run, from)
  keep_break(run, to)
  thai.find_encoding(run.saved(), run.moved(from), codes)
  stretches.is_one_stretch_too(
    run.checker.stretches,
    run.text,
    from,
    to,
    run.saved(),
    run.moved(from),
    codes,
  )
}

// It's a finding of the second run.
spec fn FirstRun.is_followed_by(self, again: Finding) -> Bool {
  @checker.has_slip(@saved(), again.span.start, again.span.end)
    and @checker.are_judged(@saved(), [again])
}

proof fn was_left_in_its_stretch(run: FirstRun, from: Int, to: Int, again: Finding) {
  require run.is_real(),
    run.is_followed_by(again),
    run.checker.stretches.is_stretch(run.text, from, to)
  require run.moved(from) <= again.span.start < run.moved(to)
  claim was_left(run.text, run.all, run.chosen, again)

  spec (checker, new_from, new_to) = (run.checker, run.moved(from), run.moved(to))
  spec (typed, found) = (codes_between(run.text, from, to), checker.clusters_in(run.text, from, to))
  spec later = checker.clusters_in(run.saved(), new_from, new_to)
  keep_stretch(run, from, to)
  slips_of_stretch(checker, run.saved(), new_from, new_to, again.span.start, again.span.end)
  prove has_verdict(later, new_from, again.span.start, again.span.end)
  spec index = later.find_where(
    cluster => again.span.start == new_from + 3 * cluster.start
      and again.span.end == new_from + 3 * cluster.end
  ) else 0
  describe_cluster(checker, run.saved(), new_from, new_to, index)
  prove later[index].verdict == again.verdict
    and again.span.start == new_from + 3 * later[index].start
  if run.chooses(from, to) {
    clusters.a_second_split_finds_nothing_new(
      checker.rules,
      typed,
      clusters.saved_form(typed, found),
    )
    prove clusters.are_left_by(typed, found, later)
    prove every at, cluster in found {
      if cluster.verdict == again.verdict
          and again.verdict is not :repair(_, _)
          and later[index].start == clusters.saved_form(typed, found[..at]).size {
        was_left(run.text, run.all, run.chosen, again)
      }
    } by {
      find_cluster(run, from, to, at)
      pass_clusters(run, from, to, at)
      prove run.moved(from + 3 * cluster.start) == again.span.start
    }
  } else {
    prove later == found
    find_cluster(run, from, to, index)
    pass_unrepaired(run.text, run.chosen, from, from + 3 * found[index].start)
    prove run.moved(from + 3 * found[index].start) == again.span.start
  }
}

// Goes back from a break, by a stretch or a byte of something else, to the finding's stretch.
proof fn was_left_before(run: FirstRun, at: Int, again: Finding) {
  require run.is_real(), run.is_followed_by(again), is_break(run.checker.stretches, run.text, at)
  require again.span.start < run.moved(at)
  decreases at
  claim was_left(run.text, run.all, run.chosen, again)

  nothing_is_before_the_start(run.text, run.chosen)
  if char_at(run.text, at - 3) is none {
    pass_unrepaired(run.text, run.chosen, at - 1, at)
    keep_break(run, at - 1)
    was_left_before(run, at - 1, again)
  } else {
    spec stretch = run.checker.stretches.stretch_at(run.text, at - 3)
    if again.span.start < run.moved(stretch.start) {
      was_left_before(run, stretch.start, again)
    } else {
      was_left_in_its_stretch(run, stretch.start, at, again)
    }
  }
}

proof fn nothing_is_before_the_start(text: [u8], findings: [Finding]) {
  require every finding in findings { finding.span.end > 0 }
  claim with_repairs(text[..0], findings).size == 0
}

proof fn a_finding_was_left(
  checker: Checker,
  text: [u8],
  chosen: [Finding],
  saved: [u8],
  again: Finding,
) {
  require checker.check(text) returns _, checker.check(saved) returns _
  require are_whole_phrases(text, chosen, checker.check(text)), saved == with_repairs(text, chosen)
  require checker.check(saved).has(again)
  claim was_left(text, checker.check(text), chosen, again)

  prove every finding in chosen { is_sound(checker.stretches, text, finding) } by {
    if finding.verdict is :repair(_, codes) {
      spec typed = codes_between(text, finding.span.start, finding.span.end)
      stretches.a_repair_cuts_alike(checker.stretches, checker.rules, typed, codes)
    }
  }

  was_left_before(FirstRun { checker, text, all: checker.check(text), chosen }, text.size, again)
}
