// Finds the slips in a text, and writes the text with its repairs.
import ./clusters { Cluster }
import ./rules { Rules }
import ./screen { Screen }
import ./spans { Span }
import ./stretches { Stretches }
import ./thai { Code, char_at, char_bytes, codes_between }
import ./verdict { Verdict }

part proofs/findings, proofs/second_run

pub data Finding { span: Span, verdict: Verdict }

pub type Checker { rules: Rules, stretches: Stretches, screen: Screen }
  claim @stretches.cover(@rules)
  claim @screen.covers(@rules)

pub fn Checker.new(take rules: Rules) -> Checker {
  claim identical(result.rules, rules)

  Checker { stretches: Stretches(rules), screen: Screen(rules), rules }
}

pub fn Checker.is_mark(self, code: Code) -> Bool { @rules.is_mark(code) }

// The findings are inside the text and in order, and don't overlap.
pub spec fn are_in_order(findings: [Finding], size: Int) -> Bool {
  every later, finding in findings {
    finding.span.end <= size
      and every earlier in 0..later { findings[earlier].span.end <= finding.span.start }
  }
}

// They're in order, and each is a run of Thai.
pub spec fn are_runs_of(text: [u8], findings: [Finding]) -> Bool {
  are_in_order(findings, text.size)
    and every finding in findings { thai.is_run(text, finding.span.start, finding.span.end) }
}

// The clusters of the stretch between these offsets.
pub spec fn Checker.clusters_in(self, text: [u8], from: Int, to: Int) -> [Cluster] {
  claim result.size == 0 or clusters.are_clusters_of(@rules, codes_between(text, from, to), result)

  codes = codes_between(text, from, to)
  can_split = codes.size <= Size.max_items() and clusters.split(@rules, codes) returns _
  if can_split { clusters.split(@rules, codes) } else { [] }
}

pub spec fn Checker.is_cluster(self, text: [u8], start: Int, end: Int) -> Bool {
  any from in 0..=start {
    any to in end..=text.size { @is_cluster_in(text, from, to, start, end) }
  }
}

pub spec fn Checker.is_cluster_in(
  self,
  text: [u8],
  from: Int,
  to: Int,
  start: Int,
  end: Int,
) -> Bool {
  @stretches.is_stretch(text, from, to) and any cluster in @clusters_in(text, from, to) {
    start == from + 3 * cluster.start and end == from + 3 * cluster.end
  }
}

// No stretch with a slip has been passed over, and left without clusters.
pub spec fn Checker.is_accounted_for(self, text: [u8], from: Int, to: Int) -> Bool {
  not @stretches.is_stretch(text, from, to)
    or @clusters_in(text, from, to).size > 0
    or verdict.is_correct(@rules, codes_between(text, from, to))
}

// There's a cluster between these offsets, and the table doesn't permit it.
pub spec fn Checker.has_slip(self, text: [u8], start: Int, end: Int) -> Bool {
  @is_cluster(text, start, end) and not verdict.is_correct(@rules, codes_between(text, start, end))
}

pub spec fn has_finding(findings: [Finding], start: Int, end: Int) -> Bool {
  any finding in findings { finding.span.start == start and finding.span.end == end }
}

// Each has the table's verdict on a run of Thai.
pub spec fn Checker.are_judged(self, text: [u8], findings: [Finding]) -> Bool {
  every finding in findings {
    thai.is_run(text, finding.span.start, finding.span.end)
      and verdict.is_judged(
        @rules,
        codes_between(text, finding.span.start, finding.span.end),
        finding.verdict,
      )
  }
}

// The findings are those of a plain check, which would judge every cluster in turn.
pub fn Checker.check(self, text: [u8]) -> List<Finding> {
  claim are_runs_of(text, result)
  claim every start: Size {
    every end: Size {
      has_finding(result, start, end) == @has_slip(text, start, end)
    }
  }

  claim @are_judged(text, result)
  claim every from: Size {
    every to: Size { @is_accounted_for(text, from, to) }
  }

  var findings = List<Finding>(), judged_to = 0
  suspects = @screen.find_suspects(text)
  for index, at in suspects {
    // Every slip before `judged_to` has been found, and no suspect after it has been passed over.
    invariant 0 <= judged_to <= text.size and @is_checked_to(text, findings, judged_to)
    invariant are_in_order(findings, judged_to) and @are_judged(text, findings)
    invariant every done in suspects[..index] {
      done < judged_to or not @screen.flags(@rules, text, done)
    }

    if at < judged_to or @screen.clears(@rules, text, at) { continue }
    stretch = @stretches.stretch_at(text, at)

    spec earlier = findings
    @check_stretch(text, stretch, edit findings)
    proof check_one_more(self, text, earlier, judged_to, at, stretch, findings)
    judged_to = stretch.end
  }

  proof check_the_rest(self, text, findings, judged_to)
  findings
}

fn Checker.check_stretch(self, text: [u8], stretch: Span, edit findings: List<Finding>) {
  proved require @stretches.is_stretch(text, stretch.start, stretch.end)
  proved require are_in_order(findings, stretch.start) and @are_judged(text, findings)
  claim are_in_order(findings, stretch.end) and @are_judged(text, findings)
  claim @adds_stretch(text, old findings, stretch, findings)

  (from, to) = (stretch.start, stretch.end)
  proof thai.slice_has_same_codes(text, from, to)
  judged = clusters.split(@rules, thai.decode(text[from..to]))
  spec all = judged
  for at, cluster in take judged {
    invariant are_in_order(findings, from + if at == 0 { 0 } else { 3 * all[at - 1].end })

    // The new findings are exactly the clusters so far that have a verdict.
    invariant every start: Size {
      every end: Size {
        has_finding(findings, start, end)
          == (has_finding(old findings, start, end) or has_verdict(all[..at], from, start, end))
      }
    }

    proof describe_cluster(self, text, from, to, at)
    span = Span { start: from + char_bytes * cluster.start, end: from + char_bytes * cluster.end }
    if take cluster.verdict is some(found) { findings.push(Finding { span, verdict: found }) }
  }
}

// The text with each repair or decision in place of what was typed, and every other byte as it was.
pub spec fn with_repairs(text: [u8], findings: [Finding]) -> [u8] {
  last = findings.last() else return text
  earlier = findings[..findings.size - 1]
  if last.verdict.saved_form() is some(mended) and last.span.end <= text.size {
    with_repairs(text[..last.span.start], earlier) + mended + text[last.span.end..]
  } else {
    with_repairs(text, earlier)
  }
}

// Appends that part of the text, with the repairs among its `findings` made.
pub fn write_repaired(edit out: List<u8>, text: [u8], part: Span, findings: [Finding]) {
  require part.end <= text.size
  claim out == old out + with_repairs(text[..part.end], findings)[part.start..]

  var written_to = part.start
  for at, finding in findings {
    invariant part.start <= written_to and repairs_end_by(findings[..at], written_to)
    invariant if written_to <= text.size {
      part.start <= with_repairs(text[..written_to], findings[..at]).size
        and out == old out + with_repairs(text[..written_to], findings[..at])[part.start..]
    }

    if finding.verdict.replacement() is some(mended) {
      out.extend(text[written_to..finding.span.start])
      out.extend(mended)
      written_to = finding.span.end
    }
  }

  out.extend(text[written_to..part.end])
  proof keep_the_rest(text[..part.end], findings, written_to)
}

// It makes no second copy unless a repair is longer than its slip.
pub fn repair_in_place(edit text: List<u8>, findings: [Finding]) {
  proved require are_in_order(findings, text.size)
  claim text == with_repairs(old text, findings)

  if findings.any(finding => finding.is_lengthened()) {
    var repaired = List<u8>()
    write_repaired(edit repaired, text, Span { start: 0, end: text.size }, findings)
    text = repaired
    return
  }

  var from: Size = 0, to: Size = 0
  for at, finding in findings {
    invariant to <= from <= text.size
      and text.size == (old text).size
      and text[from..] == (old text)[from..]
    invariant repairs_end_by(findings[..at], from)
      and every later in findings[at..] { from <= later.span.start }
    invariant text[..to] == with_repairs((old text)[..from], findings[..at])

    mended = finding.verdict.replacement() else continue
    kept = finding.span.start - from
    text.copy_items(from, to, kept)
    text[to + kept..to + kept + mended.size].copy_from(mended)
    (from, to) = (finding.span.end, to + kept + mended.size)
  }

  proof keep_the_rest(old text, findings, from)
  text.remove_range(to, from)
}

fn Finding.is_lengthened(self) -> Bool {
  @verdict.replacement_size() is some(size) and size > @span.end - @span.start
}

// Wherever a consonant carries two different tone marks, one review covers both, and no repair
// touches them. What's between them sits on the consonant too, or else is one of the table's marks.
pub proof fn two_tones_are_left_for_review(checker: Checker, text: [u8], at: Size, marks: [Code]) {
  spec end = at + 3 * marks.size

  require checker.check(text) returns _, thai.has_codes_at(text, at, marks)
  require marks.size > 0, marks.first() != marks.last()
  require 0x48 <= marks[0] <= 0x4b, 0x48 <= marks[marks.size - 1] <= 0x4b
  require every mark in marks { thai.sits_on_consonant(mark) or checker.rules.is_mark(mark) }

  claim any finding in checker.check(text) {
    finding.verdict == :review(:two_tones) and finding.span.start <= at and end <= finding.span.end
  }

  claim every finding in checker.check(text) {
    if finding.verdict is :repair(_, _) { finding.span.end <= at or end <= finding.span.start }
  }

  two_tones_are_in_one_slip(checker, text, at, marks)
}

// Text that the table permits has no findings, wherever it's cut into clusters.
pub proof fn correct_text_has_no_findings(
  checker: Checker,
  text: [u8],
  start: Size,
  codes: [Code],
) {
  spec end = start + 3 * codes.size

  require thai.has_codes_at(text, start, codes), verdict.is_correct(checker.rules, codes)

  claim every finding in checker.check(text) {
    finding.span.start < start or end < finding.span.end
  } by {
    no_slip_is_in_correct_text(checker, text, start, codes, finding.span.start, finding.span.end)
  }
}

// With any finding, they have all the others of its phrase.
pub spec fn are_whole_phrases(text: [u8], chosen: [Finding], all: [Finding]) -> Bool {
  are_in_order(chosen, text.size) and every finding in chosen {
    all.has(finding) and every other in all {
      if thai.is_run(
        text,
        min(finding.span.start, other.span.start),
        max(finding.span.end, other.span.end),
      ) {
        chosen.has(other)
      }
    }
  }
}

// Whichever phrases a first run repairs, each finding of a second run is one that the first left
// alone. So no repair makes a new slip, even with its neighbors.
pub proof fn repairs_make_no_new_findings(
  checker: Checker,
  text: [u8],
  chosen: [Finding],
  repaired: [u8],
) {
  require checker.check(text) returns _, checker.check(repaired) returns _
  require are_whole_phrases(text, chosen, checker.check(text))
  require repaired == with_repairs(text, chosen)
  claim every again in checker.check(repaired) {
    was_left(text, checker.check(text), chosen, again)
  } by {
    a_finding_was_left(checker, text, chosen, repaired, again)
  }
}

pub spec fn was_left(text: [u8], all: [Finding], chosen: [Finding], again: Finding) -> Bool {
  any first in all {
    first.verdict == again.verdict
      and again.span.start == offset_after_repairs(text, chosen, first.span.start)
      and not (first.verdict is :repair(_, _) and chosen.has(first))
  }
}

// Where a byte of the text as typed is in the repaired text.
pub spec fn offset_after_repairs(text: [u8], findings: [Finding], at: Int) -> Int {
  with_repairs(text[..max(min(at, text.size), 0)], findings).size
}

pub proof fn a_second_run_makes_no_repairs(checker: Checker, text: [u8], repaired: [u8]) {
  require checker.check(text) returns _, checker.check(repaired) returns _
  require repaired == with_repairs(text, checker.check(text))
  claim every again in checker.check(repaired) { again.verdict is :review(_) }

  repairs_make_no_new_findings(checker, text, checker.check(text), repaired)
}

// No repair or decision breaks a character. Nor does one add, drop or reorder a comma, a quote, a
// line ending or any other ASCII, unless it empties a row.
pub proof fn repairs_damage_nothing(text: [u8], chosen: [Finding]) {
  require are_runs_of(text, chosen)
  claim if is_utf8(text) { is_utf8(with_repairs(text, chosen)) }
  claim empties_a_row(chosen) or ascii_of(with_repairs(text, chosen)) == ascii_of(text)

  if is_utf8(text) { keep_utf8(text, text.size, chosen) }

  if not empties_a_row(chosen) { keep_ascii(text, text.size, chosen) }
}

pub spec fn empties_a_row(findings: [Finding]) -> Bool {
  any finding in findings { finding.verdict is :emptied_row(_) }
}

pub spec fn ascii_of(text: [u8]) -> [u8] { text.filter(byte => byte < 0x80) }
