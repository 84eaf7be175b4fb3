// Finds the slips in a text, and writes the text with its repairs.
import ./clusters { Joins, Span }
import ./rules { Rules }
import ./thai
import ./verdict { Verdict }

pub data Finding { span: Span, verdict: Verdict }

pub type Checker { rules: Rules, joins: Joins }

pub fn Checker.new(take rules: Rules) -> Checker {
  joins = Joins.new(rules)
  Checker { rules, joins }
}

// The findings are in order, and don't overlap.
pub fn Checker.check(self, text: [u8]) -> List<Finding> {
  var findings = List<Finding>(), judged_to = 0
  for at in 0..text.size {
    if at < judged_to or thai.code_at(text, at) is none { continue }
    span = @joins.cluster_at(text, at)
    judged_to = span.end
    if verdict.judge(@rules, thai.decode(text[span.start..span.end])) is some(found) {
      findings.push(Finding { span, verdict: found })
    }
  }

  findings
}

// Passes `add` that part of the text, with the repairs among its `findings` made.
pub fn write_repaired<E>(text: [u8], part: Span, findings: [Finding], add: fn([u8]) fails E) {
  var written_to = part.start
  for finding in findings {
    if finding.verdict is :repair(_, codes) {
      add(text[written_to..finding.span.start])
      add(thai.encode(codes))
      written_to = finding.span.end
    }
  }

  add(text[written_to..part.end])
}
