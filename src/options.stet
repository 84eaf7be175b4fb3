// thai-slips LISTINGS --rules TABLE [--out FILE] [--name COLUMN] [--also COLUMN]...
//   [--questions] [--ask FILE] [--answers FILE]...
import cli

// Finds doubled and misordered Thai marks in a CSV file of listings, and prints a report as CSV.
// Exits with 0 if nothing needs review, 1 if something does, and 2 if it couldn't finish.
pub data Options {
  listings: cli.File,
  rules: cli.File,          // the table of classes, orders and lookalikes
  out: cli.File?,           // save the repaired listings here
  name: Text = "name",      // the heading of the hotels' names
  also: List<Text>,         // check this column too
  questions: Bool,          // print a sheet of questions for a reviewer, in place of the report
  ask: cli.File?,           // save such a sheet here
  answers: List<cli.File>,  // apply the answers in such a sheet
}

pub Options is cli.Cli {
  listings as "LISTINGS",
  rules as "--rules TABLE",
  out as "--out FILE",
  name as "--name COLUMN",
  also as "--also COLUMN",
  ask as "--ask FILE",
  answers as "--answers FILE"
}
