// Checks some rows of listings, and keeps the findings that are in the chosen columns.
import ./findings { Finding, are_in_order, are_runs_of }
import ./listings { Cell, Grid }
import ./thai

pub data FlawedCell { cell: Cell, findings: List<Finding> }

pub fn FlawedCell.is_changed(self) -> Bool {
  @findings.any(finding => finding.verdict.replacement_size() is not none)
}

// The names are in the first of the chosen columns.
pub const name_column = 0

pub type Audit { pub readonly text: [u8], pub readonly flawed: List<FlawedCell> }
  claim are_in_order(findings_in(@flawed), @text.size)
  claim every flawed in @flawed { are_runs_of(@text, flawed.findings) }

pub spec fn findings_in(flawed: [FlawedCell]) -> [Finding] {
  flawed.flat_map(each => each.findings)
}

pub fn Audit.new(text: [u8], grid: Grid, take found: List<Finding>) -> Audit {
  from text
  proved require grid.text == text and are_runs_of(text, found)
  claim result.text == text

  // It has each of the text's findings that's in a chosen cell, under that cell, and no others.
  claim every finding in findings_in(result.flawed) { (old found).has(finding) }
  claim every finding in old found {
    findings_in(result.flawed).has(finding)
      == grid.header.chooses(text, grid.first_line, finding.span.start)
  }

  claim every flawed in result.flawed {
    every finding in flawed.findings { grid.cell_at(finding.span.start) == flawed.cell }
  }

  // A finding is all Thai, so it never crosses a cell's edge.
  var flawed = List<FlawedCell>()
  spec all = found
  for at, finding in take found {
    invariant are_in_order(findings_in(flawed), text.size)
    invariant every each in flawed { are_runs_of(text, each.findings) }
    invariant every kept in findings_in(flawed) {
      all[..at].has(kept) and grid.cell_at(kept.span.start) is not none
    }

    invariant every done in all[..at] {
      if grid.cell_at(done.span.start) is not none { findings_in(flawed).has(done) }
    }

    // Each finding is kept under its own cell.
    invariant every each in flawed {
      every kept in each.findings { grid.cell_at(kept.span.start) == each.cell }
    }

    cell = grid.cell_at(finding.span.start) else continue
    spec before = findings_in(flawed)
    if flawed.last()?.cell != cell { flawed.push(FlawedCell { cell, findings: [] }) }
    prove findings_in(flawed) == before
    spec opened = flawed
    prove opened == opened[..opened.size - 1] + [opened[opened.size - 1]]
    flawed[flawed.size - 1].findings.push(finding)
    prove flawed == opened[..opened.size - 1] + [flawed[opened.size - 1]]
    prove findings_in(flawed) == before + [all[at]]
  }

  prove every finding in all { thai.char_at(text, finding.span.start) is not none }

  Audit { text, flawed }
}

pub fn Audit.needs_review(self) -> Bool {
  claim result == any finding in findings_in(@flawed) { finding.verdict is :review(_) }

  @flawed.any(flawed => flawed.findings.any(finding => finding.verdict is :review(_)))
}

pub fn Audit.into_findings(take self) -> List<Finding> {
  claim result == findings_in((old self).flawed)

  var all = List<Finding>()
  for flawed in take @flawed { all.append(take flawed.findings) }
  all
}
