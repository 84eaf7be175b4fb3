// Refuses a run whose outputs would replace an input, each other or a reviewer's answers.
import cli
import io
import ./answer_sheets
import ./options { Options }
import ./pieces
import ./saving

// A save would replace a file that's still needed. The text is the name that --ask was given.
pub type Clash = out_is_input | ask_is_input(Text) | ask_is_out(Text) | ask_is_answered(Text)

pub fn Clash.message(self) -> Text {
  match self {
    :out_is_input => "--out is one of the inputs"
    :ask_is_input(name) => "{name}: --ask is one of the inputs"
    :ask_is_out(name) => "{name}: --ask and --out are the same file"
    :ask_is_answered(name) => "{name}: --ask would replace a sheet that holds answers"
  }
}

pub fn refuse_shared_files(options: Options) {
  claim if succeeds and options.out is some(file) { is_input(file, options) returned false }
  claim if succeeds and options.ask is some(file) { is_input(file, options) returned false }
  claim if succeeds and options.ask is some(sheet) and options.out is some(repaired) {
    saving.would_collide(sheet.path(), repaired.path()) returned false
  }

  if options.out is some(out) and is_input(out, options) { fail Clash.out_is_input }
  ask = options.ask else return
  if is_input(ask, options) { fail Clash.ask_is_input(ask.text()) }
  if options.out is some(out) and saving.would_collide(ask.path(), out.path()) {
    fail Clash.ask_is_out(ask.text())
  }
}

pub fn refuse_answered_sheet(options: Options) {
  claim if succeeds and options.ask is some(file) {
    (any io.stat(path) returned stat { path == file.path() and stat?.kind != :file })
      or any pieces.read_whole(path) returned bytes {
        path == file.path() and not answer_sheets.has_answers(bytes)
      }
  }

  ask = options.ask else return
  if io.stat(ask.path())?.kind != :file { return }  // Reading a pipe or a device might never end.
  if answer_sheets.has_answers(pieces.read_whole(ask.path())) {
    fail Clash.ask_is_answered(ask.text())
  }
}

fn is_input(file: cli.File, options: Options) -> Bool {
  claim if succeeds and not result {
    io.is_same_file(file.path(), options.listings.path()) returned false
      and io.is_same_file(file.path(), options.rules.path()) returned false
      and every sheet in options.answers {
        io.is_same_file(file.path(), sheet.path()) returned false
      }
  }

  io.is_same_file(file.path(), options.listings.path())
    or io.is_same_file(file.path(), options.rules.path())
    or options.answers.any(sheet => io.is_same_file(file.path(), sheet.path()))
}
