// Finds the slips in a text, and writes the text with its repairs.
import ./clusters { Joins, Span }
import ./rules { Rules }
import ./screen { Screen }
import ./thai
import ./verdict { Verdict }

pub data Finding { span: Span, verdict: Verdict }

pub type Checker { rules: Rules, joins: Joins, screen: Screen }

pub fn Checker.new(take rules: Rules) -> Checker {
  Checker { joins: Joins(rules), screen: Screen(rules), rules }
}

// The findings are in order, and don't overlap.
pub fn Checker.check(self, text: [u8]) -> List<Finding> {
  var findings = List<Finding>(), judged_to = 0
  for at in @screen.find_suspects(text) {
    if at < judged_to or @screen.clears(@rules, text, at) { continue }
    span = @joins.cluster_at(text, at)
    judged_to = span.end
    if verdict.judge(@rules, thai.decode(text[span.start..span.end])) is some(found) {
      findings.push(Finding { span, verdict: found })
    }
  }

  findings
}

// Passes `add` that part of the text, with the repairs among its `findings` made.
pub fn write_repaired<E>(text: [u8], part: Span, findings: [Finding], add: fn([u8]) fails E) {
  require part.end <= text.size

  var written_to = part.start
  for finding in findings {
    if finding.verdict is :repair(_, codes) {
      add(text[written_to..finding.span.start])
      add(thai.encode(codes))
      written_to = finding.span.end
    }
  }

  add(text[written_to..part.end])
}

// Gives the same text as `write_repaired`, with no second copy unless a repair is longer than its
// slip.
pub fn repair_in_place(edit text: List<u8>, findings: [Finding]) {
  if findings.any(finding => finding.is_lengthened()) {
    var repaired = List<u8>()
    write_repaired(text, Span { start: 0, end: text.size }, findings, part => repaired.extend(part))
    text = repaired
    return
  }

  var from: Size = 0, to: Size = 0
  for finding in findings {
    :repair(_, codes) = finding.verdict else continue
    (kept, mended) = (finding.span.start - from, thai.encode(codes))
    text.copy_items(from, to, kept)
    text[to + kept..to + kept + mended.size].copy_from(mended)
    (from, to) = (finding.span.end, to + kept + mended.size)
  }

  text.remove_range(to, from)
}

fn Finding.is_lengthened(self) -> Bool {
  @verdict is :repair(_, codes) and codes.size * thai.char_bytes > @span.end - @span.start
}
