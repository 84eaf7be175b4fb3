// Finds the names that were spelled differently, and are the same once they're repaired.
import ./audit { Audit, FlawedCell, name_column }
import ./findings { write_repaired }
import ./listings { Cell }

// `name` is the repaired contents of each of the cells, which are in the order of the file.
pub data Group { name: List<u8>, cells: List<Cell> }

// The groups are in the order of their first listings.
pub fn find_groups(audit: Audit) -> List<Group> {
  // Every group has a name that a repair changed, so the map only needs those.
  var by_name = Map<List<u8>, List<Cell>>()
  for flawed in audit.flawed {
    if flawed.cell.column == name_column and flawed.has_repair() {
      by_name.get_or_insert(repaired_contents(audit.text, flawed), []).push(flawed.cell)
    }
  }

  // A repaired name needs no more repairs, so this doesn't add any of those cells again.
  for cell in audit.cells {
    if cell.column == name_column and edit by_name.get(contents(audit.text, cell)) is some(cells) {
      cells.push(cell)
    }
  }

  var groups = List<Group>()
  for name, cells in by_name {
    if cells.any(cell => contents(audit.text, cell) != contents(audit.text, cells[0])) {
      groups.push(Group { name, cells: cells.sorted_by(cell => cell.line) })
    }
  }

  groups.sort_by(group => group.cells[0].line)
  groups
}

fn contents(text: [u8], cell: Cell) -> [u8] { text[cell.span.start..cell.span.end] }

fn repaired_contents(text: [u8], flawed: FlawedCell) -> List<u8> {
  var repaired = List<u8>()
  write_repaired(text, flawed.cell.span, flawed.findings, piece => repaired.extend(piece))
  repaired
}
