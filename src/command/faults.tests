// Each output is old or whole, whatever fails or changes during the run.
import server/scenarios {
  CommandResult, check_all_or_nothing, check_concurrent, read_file, run_command, write_file,
}
import ../main { doubled, run_disturbed, small_pieces, two_tones, weekly_listings, with_listings }

test "a mistake in a late piece leaves the old output, and no report" with scenarios {
  with_listings("name\n" + "{doubled}\n".repeat(5) + "a,b\n", small_pieces, () => {
    write_file("out", "an earlier run's output")
    expect run_command("in --rules table --out {each("out", "gone/out")}")
      == CommandResult { exit_code: 2, stderr: "thai-slips: in:7: expected 1 cell, and found 2\n" }
    expect read_file("out") == "an earlier run's output"
  })
}

test "whatever fails, the output is the old file or the whole new one" with scenarios {
  with_listings("name\n{doubled}\n", () => {
    write_file("out", "an earlier run's output")
    check_all_or_nothing("in --rules table --out out")
  })
}

test "whatever fails while several cores write, the output is old or whole" with scenarios {
  with_listings("name\n" + "{doubled}\n".repeat(3), small_pieces, () => {
    write_file("out", "an earlier run's output")
    check_all_or_nothing("in --rules table --out out")
  })
}

test "whatever fails, the saved sheet is the old one or the whole new one" with scenarios {
  with_listings(weekly_listings, () => {
    write_file("q", "last week's questions")
    check_all_or_nothing("in --rules table --ask q")
  })
}

test "whatever fails in either of two saves, the sheet is old or whole" with scenarios {
  with_listings("name\n{two_tones}\n", () => {
    write_file("q", "last week's questions")
    check_all_or_nothing("in --rules table --out out --ask q", ignored_files: ["out"])
  })
}

test "two runs that save one sheet at the same time leave one of them whole" with scenarios {
  with_listings(weekly_listings, () => {
    write_file("other", "name\nฤา\n")
    check_concurrent("in --rules table --ask q", "other --rules table --ask q")
  })
}

test "listings that change during a run give one version's output and report" with scenarios {
  slips = "name\n" + "{doubled}\n".repeat(3)
  changes: List<(Text, Text, Text)> = [
    ("--out", slips, "name\nเเก\n"),
    ("--out", slips, "name\n\"a\nb\"\n{two_tones}\nเเก\nแก\n{two_tones}\n"),
    ("--ask", "name\n{doubled}\n{two_tones}\n{two_tones}\n", "name\nฤา\nเเก\n"),
  ]
  (option, typed, changed) = each(changes)
  options = "--rules table {option} saved"
  with_listings(typed, small_pieces, () => {
    write_file("changed", changed)
    undisturbed =
      ["in", "changed"].map(name => (run_command("{name} {options}"), read_file("saved")))
    write_file("saved", "an earlier run's output")
    (result, _) = run_disturbed("in {options}", 70, () => write_file("in", changed))
    expect undisturbed.has((result, read_file("saved")))
  })
}

test "listings whose header moves up during a run are read again" with scenarios {
  with_listings("\nname\n" + "{doubled}\n".repeat(3), small_pieces, () => {
    (result, _) = run_disturbed("in --rules table", 30, () => write_file("in", "name\nเเ\n"))
    expect result.exit_code == 0 and result.stderr == ""
  })
}
