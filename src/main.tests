// What the tests of the whole command share. They're in command/, by subject.
import sim
import server/scenarios { CommandResult, run_command }
import ./samples { keys, standard_table }

pub const header = "\u{feff}action,line,column,reason,typed,repaired,text\n"
pub const questions_header = "\u{feff}phrase,answer,suggestions,count,line,column,reason,text\n"

pub const doubled: Text = keys("แ ม ek ek")
pub const mended: Text = keys("แ ม ek")
pub const two_tones: Text = keys("แ ม ek tho")

pub const weekly_listings =
  "id,name\n1,ทา่เรือ Inn\n2,บ้่านสวน\n3,ป่่าตอง\n4,บ้านสวน\n5,Villa บ้่านสวน\n6,ซอย ๒่\n"

// A file of more than one piece is read as it's needed, and not held.
pub const small_pieces = 16
pub const usual_pieces = usual_piece_bytes

// The machine starts with these listings in "in", and the standard table in "table".
pub fn with_listings(text: Str, piece_bytes: PieceBytes = usual_pieces, scene: fn()) {
  files: List<(Str, [u8])> = [("in", text), ("table", standard_table)]
  if piece_bytes == usual_pieces {
    scenarios.run(main, autostart: false, files: files, scene)
  } else {
    scenarios.run(() => run_and_report(piece_bytes), autostart: false, files: files, scene)
  }
}

// The test is run once for each of the command's file operations, of which there have to be fewer
// than `limit`, and `disturb` is called just before that one.
pub fn run_disturbed<T, E>(
  arguments: Str,
  limit: Int,
  disturb: concurrent fn() -> T fails E,
) -> (CommandResult, T?) {
  operation = each(1..=limit)
  (result, disturbance) =
    sim.pause_at_file_operation(operation, 1m, () => run_command(arguments), _ => disturb())
  if operation == limit { expect disturbance is none }
  (result, disturbance)
}
