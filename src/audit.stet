// Checks some rows of listings, and keeps the findings that are in the chosen columns.
import ./findings { Checker, Finding }
import ./listings { Cell, Grid }

pub data FlawedCell { cell: Cell, findings: List<Finding> }

pub fn FlawedCell.has_repair(self) -> Bool {
  @findings.any(finding => finding.verdict is :repair(_, _))
}

// The names are in the first of the chosen columns.
pub const name_column = 0

pub type Audit { pub readonly text: [u8], pub readonly flawed: List<FlawedCell> }

pub fn Audit.new(checker: Checker, text: [u8], grid: Grid) -> Audit {
  from text

  // The text is screened in one pass. A cluster is all Thai, so it never crosses a cell's edge.
  var flawed = List<FlawedCell>()
  for finding in take checker.check(text) {
    cell = grid.cell_at(finding.span.start) else continue
    if flawed.last()?.cell != cell { flawed.push(FlawedCell { cell, findings: [] }) }
    flawed[flawed.size - 1].findings.push(finding)
  }

  Audit { text, flawed }
}

pub fn Audit.needs_review(self) -> Bool {
  @flawed.any(flawed => flawed.findings.any(finding => finding.verdict is :review(_)))
}

pub fn Audit.into_findings(take self) -> List<Finding> {
  var all = List<Finding>()
  for flawed in take @flawed { all.append(take flawed.findings) }
  all
}
