// thai-slips LISTINGS --rules TABLE [--out FILE] [--name COLUMN] [--also COLUMN]...
//   [--questions] [--ask FILE] [--answers FILE]...
import cli
import cores
import file_changes
import io
import system
import ./answer_sheets
import ./answers { Answers }
import ./documents
import ./findings { Checker }
import ./listings
import ./pieces { PieceBytes, Source }
import ./rules
import ./saving
import ./survey { Job, Survey }

// Finds doubled and misordered Thai marks in a CSV file of listings, and prints a report as CSV.
// Exits with 0 if nothing needs review, 1 if something does, and 2 if it couldn't finish.
data Options {
  listings: cli.File,
  rules: cli.File,          // the table of classes, orders and lookalikes
  out: cli.File?,           // save the repaired listings here
  name: Text = "name",      // the heading of the hotels' names
  also: List<Text>,         // check this column too
  questions: Bool,          // print a sheet of questions for a reviewer, in place of the report
  ask: cli.File?,           // save such a sheet here
  answers: List<cli.File>,  // apply the answers in such a sheet
}

Options is cli.Cli {
  listings as "LISTINGS",
  rules as "--rules TABLE",
  out as "--out FILE",
  name as "--name COLUMN",
  also as "--also COLUMN",
  ask as "--ask FILE",
  answers as "--answers FILE"
}

// A save would replace a file that's still needed. The text is the name that --ask was given.
type Clash = out_is_input | ask_is_input(Text) | ask_is_out(Text) | ask_is_answered(Text)

// Every write is an all-or-nothing save, to a file that isn't an input.
claim before io.save_with(out, _, _) { was_cleared(out) }
claim before saving.save(out, _) { was_cleared(out) }

spec fn was_cleared(out: Path) -> Bool {
  any check_outputs(options) returned _ {
    (options.out is some(file) and file.path() == out)
      or (options.ask is some(file) and file.path() == out)
  }
}

// A draft is only committed after a run over the listings has succeeded, with none failing.
claim before file_changes.PendingFile.commit(_) inside saving.save {
  Job.run returned _ and Job.run never failed
}

claim never uses files except [
  files.read,
  io.save_with,
  saving.save,
  saving.Draft.append,
  saving.would_collide,
]

// A piece fits in a core's own cache. Smaller ones take longer to write.
const usual_piece_bytes = 512 * 1024

// Returns whether anything needs review.
fn run(options: Options, piece_bytes: PieceBytes) -> Bool {
  // The files that it reads are those that were compared with the outputs.
  claim before check_outputs(compared) { compared == options }
  claim before pieces.open(input, _) { input == options.listings.path() }

  // Neither save goes to the other's file.
  claim before save(_, _, to, _) { options.out is some(file) and file.path() == to }
  claim before save_sheet(_, _, to, _) { options.ask is some(file) and file.path() == to }

  // Nothing is saved if the --ask file holds answers.
  claim before save(_, _, _, _) { check_unanswered(options) returned _ }

  // No report tells of repairs that weren't saved, and no run succeeds without its report.
  claim before print_report_or_sheet(_, _) { options.out is none or save returned _ }
  claim if succeeds {
    any print_report_or_sheet(_, found) returned _ { result == found.needs_review }
  }

  // The sheet is only saved once the listings have been accepted and saved. That's before anything
  // is printed, and both come from one survey.
  claim before save_sheet(_, found, _, _) {
    any check_and_save(_, _, _) returned checked { identical(checked, found) }
  }

  claim before save_sheet(_, _, _, _) { options.out is none or save returned _ }
  claim before print_report_or_sheet(_, found) {
    options.ask is none or any save_sheet(_, saved, _, _) returned _ { identical(saved, found) }
  }

  check_outputs(options)
  check_unanswered(options)

  checker = Checker(read_table(options.rules.path()))
  job = Job {
    answers: read_answers(checker, options.answers),
    checker,
    columns: [options.name] + options.also,
    wanted: if options.questions { :sheet } else if options.ask is none { :report } else { :both },
    piece_bytes,
    seed: Random.bytes(8).load_le64(0),
  }

  path = options.listings.path()
  source = pieces.open(path, piece_bytes)

  // For a single piece, starting threads would take longer than the work.
  if source is :held(bytes) and bytes.size <= piece_bytes { cores.at_most(1) }

  // The file is saved first, so that a failure to save it leaves no report of its repairs.
  found = check_and_save(job, source, options) catch io.Error { reason: :changed, .. } {
    check_and_save(job, :held(pieces.read_whole(path)), options)
  }

  if options.ask is some(file) { save_sheet(job, found, file.path(), options) }
  print_report_or_sheet(job, found)
  found.needs_review
}

fn read_table(path: Path) -> rules.Rules {
  rules.parse(pieces.read_whole(path).into_text() else fail io.error(path, :not_utf8))
}

fn read_answers(checker: Checker, sheets: [cli.File]) -> Answers {
  var known = Answers()
  for sheet in sheets {
    answer_sheets.read(edit known, checker, sheet.text(), pieces.read_whole(sheet.path()))
  }

  known
}

fn check_and_save(job: Job, source: Source, options: Options) -> Survey {
  out = options.out else return job.run(source, _ => {})
  save(job, source, out.path(), options) catch io.Error(e) {
    // A mistake in the listings is reported before a failure to save them.
    if e.reason is not :changed {
      _ = job.run(source, _ => {})
    }

    fail e
  }
}

// A link may have changed since the run began. A save has chosen its file by the time that it calls
// its function, so each asks again there, and no later change can lead it to an input.
fn save(job: Job, source: Source, path: Path, options: Options) -> Survey {
  claim if succeeds { check_outputs(options) returned _ }

  if saving.can_draft(path) {
    return saving.save(path, (edit draft) => {
      check_outputs(options)
      with saving.Output = edit draft { job.run(source, bytes => saving.Output.add(bytes)) }
    })
  }

  var found: Survey? = none
  io.save_with(path, add => {
    check_outputs(options)
    found = job.run_in_order(source, add)
  })

  found else panic("a save that succeeds has called its function")
}

fn save_sheet(job: Job, found: Survey, path: Path, options: Options) {
  proved require job.wanted is :sheet | :both
  claim if succeeds {
    check_outputs(options) returned _
      and check_unanswered(options) returned _
      and io.save_with(path, _, _) returned _
  }

  io.save_with(path, add => {
    check_outputs(options)
    documents.write(job.sheet(found), add)

    // A reviewer may have saved answers since the run began, so this comes as late as it can.
    check_unanswered(options)
  })
}

fn print_report_or_sheet(job: Job, found: Survey) {
  match job.wanted {
    :report | :both => documents.print(job.report(found))
    :sheet => documents.print(job.sheet(found))
  }
}

fn check_outputs(options: Options) {
  claim if succeeds and options.out is some(file) { is_input(file, options) returned false }
  claim if succeeds and options.ask is some(file) { is_input(file, options) returned false }
  claim if succeeds and options.ask is some(sheet) and options.out is some(repaired) {
    saving.would_collide(sheet.path(), repaired.path()) returned false
  }

  if options.out is some(out) and is_input(out, options) { fail Clash.out_is_input }
  ask = options.ask else return
  if is_input(ask, options) { fail Clash.ask_is_input(ask.text()) }
  if options.out is some(out) and saving.would_collide(ask.path(), out.path()) {
    fail Clash.ask_is_out(ask.text())
  }
}

fn check_unanswered(options: Options) {
  claim if succeeds and options.ask is some(file) {
    (any io.stat(path) returned stat { path == file.path() and stat?.kind != :file })
      or any pieces.read_whole(path) returned bytes {
        path == file.path() and not answer_sheets.has_answers(bytes)
      }
  }

  ask = options.ask else return
  if io.stat(ask.path())?.kind != :file { return }  // Reading a pipe or a device might never end.
  if answer_sheets.has_answers(pieces.read_whole(ask.path())) {
    fail Clash.ask_is_answered(ask.text())
  }
}

fn is_input(file: cli.File, options: Options) -> Bool {
  claim if succeeds and not result {
    io.is_same_file(file.path(), options.listings.path()) returned false
      and io.is_same_file(file.path(), options.rules.path()) returned false
      and every sheet in options.answers {
        io.is_same_file(file.path(), sheet.path()) returned false
      }
  }

  io.is_same_file(file.path(), options.listings.path())
    or io.is_same_file(file.path(), options.rules.path())
    or options.answers.any(sheet => io.is_same_file(file.path(), sheet.path()))
}

fn describe(file: cli.File, line: Int?, message: Str) -> Text {
  if line is some(number) {
    "{file.text()}:{number}: {message}"
  } else {
    "{file.text()}: {message}"
  }
}

fn main() -> u8 { run_and_report(usual_piece_bytes) }

fn run_and_report(piece_bytes: PieceBytes) -> u8 {
  options = cli.read<Options>("thai-slips", reject_repeats: true) catch e { return cli.report(e) }
  needs_review = run(options, piece_bytes) catch failure {
    message = match failure {
      Clash(:out_is_input) => "--out is one of the inputs"
      Clash(:ask_is_input(name)) => "{name}: --ask is one of the inputs"
      Clash(:ask_is_out(name)) => "{name}: --ask and --out are the same file"
      Clash(:ask_is_answered(name)) => "{name}: --ask would replace a sheet that holds answers"
      rules.TableError(e) => describe(options.rules, e.line, e.message)
      listings.ListingsError(e) => describe(options.listings, e.line, e.message)
      answer_sheets.SheetError(e) => "{e.source}: {e.message}"
      io.Error(e) => "{e.unquoted()}"
    }

    return io.report(2, "thai-slips: {system.unquoted_line(message)}")
  }

  if needs_review { 1 } else { 0 }
}
