// thai-slips LISTINGS --rules TABLE [--out FILE] [--name COLUMN] [--also COLUMN]...
import cli
import io
import system
import ./audit { Audit }
import ./findings { Checker }
import ./identical
import ./listings
import ./packed
import ./report
import ./rules

// Finds doubled and misordered Thai marks in a CSV file of listings, and prints a report as CSV.
// Exits with 0 if nothing needs review, 1 if something does, and 2 if it couldn't finish.
data Options {
  listings: cli.File,
  rules: cli.File,      // the table of classes, orders and lookalikes
  out: cli.File?,       // save the repaired listings here
  name: Text = "name",  // the heading of the hotels' names
  also: List<Text>,     // check this column too
}

Options is cli.Cli {
  listings as "LISTINGS",
  rules as "--rules TABLE",
  out as "--out FILE",
  name as "--name COLUMN",
  also as "--also COLUMN"
}

type OutputIsInput {}

// The only write is an all-or-nothing save, to a file that isn't an input.
claim before io.save_with(_, _, _) { would_overwrite_input returned false }
claim never uses files except [files.read, io.save_with]

// Returns whether anything needs review.
fn run(options: Options) -> Bool {
  if would_overwrite_input(options) { fail OutputIsInput {} }

  checker = Checker(rules.parse(io.read_text(options.rules.path())))
  bytes = io.read(options.listings.path())
  listings.check_encoding(bytes, 1)
  columns = [options.name] + options.also
  checked = Audit(checker, bytes, columns)

  // The file is saved first, so that a failure to save it leaves no report of its repairs.
  if options.out is some(out) { io.save_with(out.path(), add => checked.write_listings(add)) }
  io.with_stdout(add => write_report(checked, add))
  checked.needs_review()
}

fn write_report<E>(checked: Audit, add: fn([u8]) fails E) {
  columns = checked.columns.map(heading => report.Column(heading))
  add(report.heading_row)
  add(report.finding_rows(report.take_notes(checked), columns))
  for index, group in identical.find_groups(checked) {
    var name = List<u8>(), rows = List<u8>()
    packed.pack(edit name, group.name)
    report.add_group(edit rows, index + 1, name, group.cells.map(cell => cell.line), columns)
    add(rows)
  }
}

fn would_overwrite_input(options: Options) -> Bool {
  out = options.out else return false
  io.is_same_file(out.path(), options.listings.path())
    or io.is_same_file(out.path(), options.rules.path())
}

fn describe(file: cli.File, line: Int?, message: Str) -> Text {
  if line is some(number) {
    "{file.text()}:{number}: {message}"
  } else {
    "{file.text()}: {message}"
  }
}

fn main() -> u8 {
  options = cli.read<Options>("thai-slips") catch e { return cli.report(e) }
  needs_review = run(options) catch failure {
    message = match failure {
      OutputIsInput(_) => "--out is one of the inputs"
      rules.TableError(e) => describe(options.rules, e.line, e.message)
      listings.ListingsError(e) => describe(options.listings, e.line, e.message)
      io.Error(e) => "{e.unquoted()}"
    }

    return io.report(2, "thai-slips: {system.unquoted_line(message)}")
  }

  if needs_review { 1 } else { 0 }
}
