// A run reads the table and the answers, surveys the listings, saves its outputs and then prints.
import cli
import cores
import file_changes
import io
import system
import ./answer_sheets
import ./answers { Answers }
import ./findings { Checker }
import ./guards { Clash, refuse_answered_sheet, refuse_shared_files }
import ./listings
import ./options { Options }
import ./outputs { print_report_or_sheet, save_sheet, survey_into_file }
import ./pieces { PieceBytes, Source }
import ./rules
import ./saving
import ./survey { Job, Survey }

// Returns whether anything needs review.
fn run(options: Options, piece_bytes: PieceBytes) -> Bool {
  // The files that it reads are those that were compared with the outputs.
  claim before refuse_shared_files(compared) { compared == options }
  claim before pieces.open(input, _) { input == options.listings.path() }

  // Neither save goes to the other's file.
  claim before survey_into_file(_, _, to, _) { options.out is some(file) and file.path() == to }
  claim before save_sheet(_, _, to, _) { options.ask is some(file) and file.path() == to }

  // Nothing is saved if the --ask file holds answers.
  claim before survey_into_file(_, _, _, _) { refuse_answered_sheet(options) returned _ }

  // No report tells of repairs that weren't saved, and no run succeeds without its report.
  claim before print_report_or_sheet(_, _) { options.out is none or survey_into_file returned _ }
  claim if succeeds {
    any print_report_or_sheet(_, found) returned _ { result == found.needs_review }
  }

  // The sheet is only saved once the listings have been accepted and saved. That's before anything
  // is printed, and both come from one survey.
  claim before save_sheet(_, found, _, _) {
    any survey_listings(_, _, _) returned checked { identical(checked, found) }
  }

  claim before save_sheet(_, _, _, _) { options.out is none or survey_into_file returned _ }
  claim before print_report_or_sheet(_, found) {
    options.ask is none or any save_sheet(_, saved, _, _) returned _ { identical(saved, found) }
  }

  refuse_shared_files(options)
  refuse_answered_sheet(options)

  job = read_job(options, piece_bytes)
  path = options.listings.path()
  source = pieces.open(path, piece_bytes)

  // For a single piece, starting threads would take longer than the work.
  if source is :held(bytes) and bytes.size <= piece_bytes { cores.at_most(1) }

  // The file is saved first, so that a failure to save it leaves no report of its repairs.
  found = survey_listings(job, source, options) catch io.Error { reason: :changed, .. } {
    survey_listings(job, :held(pieces.read_whole(path)), options)
  }

  if options.ask is some(file) { save_sheet(job, found, file.path(), options) }
  print_report_or_sheet(job, found)
  found.needs_review
}

fn read_job(options: Options, piece_bytes: PieceBytes) -> Job {
  checker = Checker(read_table(options.rules.path()))
  Job {
    answers: read_answers(checker, options.answers),
    checker,
    columns: [options.name] + options.also,
    wanted: if options.questions { :sheet } else if options.ask is none { :report } else { :both },
    piece_bytes,
    seed: Random.bytes(8).load_le64(0),
  }
}

fn read_table(path: Path) -> rules.Rules {
  rules.parse(pieces.read_whole(path).into_text() else fail io.error(path, :not_utf8))
}

fn read_answers(checker: Checker, sheets: [cli.File]) -> Answers {
  var known = Answers()
  for sheet in sheets {
    answer_sheets.read(edit known, checker, sheet.text(), pieces.read_whole(sheet.path()))
  }

  known
}

// With --out, the repaired listings are saved on the way.
fn survey_listings(job: Job, source: Source, options: Options) -> Survey {
  out = options.out else return job.run(source, _ => {})
  survey_into_file(job, source, out.path(), options) catch io.Error(e) {
    // A mistake in the listings is reported before a failure to save them.
    if e.reason is not :changed {
      _ = job.run(source, _ => {})
    }

    fail e
  }
}

fn describe(file: cli.File, line: Int?, message: Str) -> Text {
  if line is some(number) {
    "{file.text()}:{number}: {message}"
  } else {
    "{file.text()}: {message}"
  }
}

// A piece fits in a core's own cache. Smaller ones take longer to write.
const usual_piece_bytes = 512 * 1024

fn main() -> u8 { run_and_report(usual_piece_bytes) }

fn run_and_report(piece_bytes: PieceBytes) -> u8 {
  options = cli.read<Options>("thai-slips", reject_repeats: true) catch e { return cli.report(e) }
  needs_review = run(options, piece_bytes) catch failure {
    message = match failure {
      Clash(clash) => clash.message()
      rules.TableError(e) => describe(options.rules, e.line, e.message)
      listings.ListingsError(e) => describe(options.listings, e.line, e.message)
      answer_sheets.SheetError(e) => "{e.source}: {e.message}"
      io.Error(e) => "{e.unquoted()}"
    }

    return io.report(2, "thai-slips: {system.unquoted_line(message)}")
  }

  if needs_review { 1 } else { 0 }
}

// Every write is an all-or-nothing save, to a file that isn't an input.
claim before io.save_with(out, _, _) { was_cleared(out) }
claim before saving.save(out, _) { was_cleared(out) }

spec fn was_cleared(out: Path) -> Bool {
  any refuse_shared_files(options) returned _ {
    (options.out is some(file) and file.path() == out)
      or (options.ask is some(file) and file.path() == out)
  }
}

// A draft is only committed after a run over the listings has succeeded, with none failing.
claim before file_changes.PendingFile.commit(_) inside saving.save {
  Job.run returned _ and Job.run never failed
}

claim never uses files except [
  files.read,
  io.save_with,
  saving.save,
  saving.Draft.append,
  saving.would_collide,
]
