// Writes the report or the sheet. Its parts are made on every core, and it's never held whole.
import cores
import io

// Its parts can be made apart from each other.
pub trait Document {
  part_count(self) -> Size
  add_part(self, edit out: List<u8>, part: Size)
}

pub fn print<D: Document>(document: D) {
  // Another core can't call `with_stdout`'s function, but it still fails if any output was lost.
  io.with_stdout(_ => {
    _ = fold_parts(document, all_parts(document), 0, (edit _, take rows) => { Stdout.write(rows) })
  })
}

const parts_per_batch = 32

// For an output that only one core can write to, so the others wait while it takes each batch.
pub fn write<D: Document>(document: D, add: fn([u8]) fails io.Error) {
  for batch in all_parts(document).chunks(parts_per_batch) {
    made = fold_parts(document, batch, List<List<u8>>(), (edit all, take rows) => all.push(rows))
    for rows in made { add(rows) }
  }
}

fn all_parts<D: Document>(document: D) -> List<Size> {
  List.filled_by(document.part_count(), part => Size(part))
}

const usual_part_bytes = 160 * 1024

fn fold_parts<D: Document, S: Owned>(
  document: D,
  parts: [Size],
  take initial: S,
  add: concurrent fn(edit S, take List<u8>),
) -> S {
  // With `cores.map`, the build adds a test to the program's hot loops, and every run is slower.
  cores.fold(parts, :in_order, initial, part => {
    var rows = List<u8>()
    rows.reserve_exact(usual_part_bytes)
    document.add_part(edit rows, part)
    rows
  }, add)
}
