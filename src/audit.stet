// Checks some rows of listings, and keeps the findings that are in the chosen columns.
import ./findings { Checker, Finding }
import ./listings { Cell }

pub data FlawedCell { cell: Cell, findings: List<Finding> }

pub fn FlawedCell.has_repair(self) -> Bool {
  @findings.any(finding => finding.verdict is :repair(_, _))
}

// The names are in the first of the chosen columns.
pub const name_column = 0

pub type Audit { pub readonly text: [u8], pub readonly flawed: List<FlawedCell> }

pub fn Audit.new(checker: Checker, text: [u8], cells: [Cell]) -> Audit {
  from text

  // The text is screened in one pass. A cluster is all Thai, so it never crosses a cell's edge.
  Audit { text, flawed: sort_into_cells(checker.check(text), cells) }
}

fn sort_into_cells(take findings: List<Finding>, cells: [Cell]) -> List<FlawedCell> {
  var flawed = List<FlawedCell>(), next = 0
  for finding in take findings {
    while next < cells.size and cells[next].span.end <= finding.span.start { next += 1 }
    cell = cells.get(next) else break
    if finding.span.start < cell.span.start { continue }
    if flawed.last()?.cell != cell { flawed.push(FlawedCell { cell, findings: [] }) }
    flawed[flawed.size - 1].findings.push(finding)
  }

  flawed
}

pub fn Audit.needs_review(self) -> Bool {
  @flawed.any(flawed => flawed.findings.any(finding => finding.verdict is :review(_)))
}

pub fn Audit.into_findings(take self) -> List<Finding> {
  var all = List<Finding>()
  for flawed in take @flawed { all.append(take flawed.findings) }
  all
}
