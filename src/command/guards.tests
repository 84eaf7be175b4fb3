// A save never replaces an input, the other output or a reviewer's answers.
import file_details
import io
import sim
import server/scenarios { CommandResult, read_file, run_command, write_file }
import ../main {
  doubled, header, mended, questions_header, run_disturbed, weekly_listings, with_listings,
}
import ../samples { standard_table }

test "an input isn't overwritten through a link to it" with scenarios {
  input: Path = if each(false, true) { "in" } else { "table" }
  is_hard = each(false, true)
  with_listings("name\n{doubled}\n", () => {
    if is_hard {
      file_details.make_hard_link(input, "link")
    } else {
      file_details.make_symlink(input, "link")
    }

    expect run_command("in --rules table --out link")
      == CommandResult { exit_code: 2, stderr: "thai-slips: --out is one of the inputs\n" }
    expect read_file("in") == "name\n{doubled}\n" and read_file("table") == standard_table
  })
}

// Ways for an output to come to lead to an input: that link is made, or else pointed somewhere new.
table Relinking | out: Str    | link: Path | target: Path {
  new_link      | "free"      | "free"     | "in"
  to_listings   | "link"      | "link"     | "in"
  to_table      | "link"      | "link"     | "table"
  to_sheet      | "link"      | "link"     | "sheet"
  folder        | "latest/in" | "latest"   | "."
}

test "an input isn't overwritten, whenever a link comes to lead to it" with scenarios {
  (option, relinking) = (each("--out", "--ask"), each(Relinking.all))
  with_listings("name\n{doubled}\n", () => {
    write_file("sheet", "phrase,answer")
    io.make_folders("saved")
    file_details.make_symlink("saved", "latest")
    file_details.make_symlink("saved/in", "link")
    _ = run_disturbed("in --rules table --answers sheet {option} {relinking.out}", 60, () => {
      io.remove(relinking.link)
      file_details.make_symlink(relinking.target, relinking.link)
    })

    expect read_file("sheet") == "phrase,answer"
    expect read_file("in") == "name\n{doubled}\n" and read_file("table") == standard_table
  })
}

test "--ask and --out can't be one file, however it's named, even if it's new" with scenarios {
  names = ["q", "./q", "here/q", "link", "link_to_link"]
  (out, ask, exists) = (each(names), each(names), each(false, true))
  with_listings(weekly_listings, () => {
    if exists { write_file("q", "last week's questions") }
    file_details.make_symlink(".", "here")
    file_details.make_symlink("q", "link")
    file_details.make_symlink("link", "link_to_link")
    before = read_file("q")
    expect run_command("in --rules table --out {out} --ask {ask}") == CommandResult {
      exit_code: 2,
      stderr: "thai-slips: {ask}: --ask and --out are the same file\n",
    }

    expect read_file("q") == before
  })
}

test "--ask and --out may have one name in different folders" with scenarios {
  with_listings("name\n{doubled}\n", () => {
    io.make_folders("asked")
    expect run_command("in --rules table --out week --ask asked/week").exit_code == 0
    expect read_file("week") == "name\n{mended}\n" and read_file("asked/week") == questions_header
  })
}

const holds_answers = "--ask would replace a sheet that holds answers"

test "a sheet that was filled in where it is survives the same command" with scenarios {
  rows = """
    ทา่เรือ,,1 ทาเรือ 2 ท่าเรือ,2,3,name,mark with nothing to carry it,ทา่เรือ
    บ้่านสวน,2,1 บ่านสวน 2 บ้านสวน,1,2,name,two different tone marks,บ้่านสวน
    """
  decided = """
    decided,2,name,q.csv:3,U+0E1A U+0E49 U+0E48 U+0E32 U+0E19 U+0E2A U+0E27 U+0E19,U+0E1A U+0E49 U+0E32 U+0E19 U+0E2A U+0E27 U+0E19,บ้่านสวน
    """
  with_listings("id,name\n1,บ้่านสวน\n", () => {
    write_file("q.csv", "{questions_header}{rows}\n")
    expect run_command("in --rules table --out out --ask q.csv")
      == CommandResult { exit_code: 2, stderr: "thai-slips: q.csv: {holds_answers}\n" }
    expect read_file("q.csv") == "{questions_header}{rows}\n" and read_file("out") is none

    expect run_command("in --rules table --answers q.csv --ask next.csv")
      == CommandResult { stdout: "{header}{decided}\n" }
  })
}

test "--ask is refused exactly if its sheet has anything in an answer cell" (_run: u16)
    with scenarios {
  headings = sim.one_of(["phrase,answer", "answer,note,phrase", "\"answer\",suggestions,phrase"])
  cells = ["", "", "", `""`, "keep", "2", " ", "no idea", "เเ", `""""`, "\"\n\""]
  typed = List.filled_by(Sim.below(4), _ => sim.one_of(cells))
  var sheet = sim.one_of(["", "\u{feff}", "\n"]) + headings
  for answer in typed {
    other = sim.one_of(["", "ฤา", "x"])
    sheet.add(sim.one_of(["\n", "\r\n", "\n\n"]))
    sheet.add(
      headings.split(',')
        .map(name => if name.contains("answer") { answer } else { other })
        .join(",")
    )
  }

  ask = sim.one_of(["q", "link"])
  more = sim.one_of(["", " --questions", " --answers a"])
  with_listings("name\nฤา\n", () => {
    write_file("q", sheet)
    write_file("a", "phrase,answer\nฤา,keep\n")
    file_details.make_symlink("q", "link")
    result = run_command("in --rules table --out out --ask {ask}{more}")
    if typed.all(answer => answer is "" | `""`) {
      expect result.stderr == "" and read_file("q")?.starts_with(questions_header) == true
    } else {
      expect result
        == CommandResult { exit_code: 2, stderr: "thai-slips: {ask}: {holds_answers}\n" }
      expect read_file("q") == sheet and read_file("out") is none
    }
  })
}

test "--ask replaces a file that can't be read as a sheet" with scenarios {
  contents = each(
    concat([""]),
    concat(["phrase,reply\nฤา,keep\n"]),
    concat(["question,answer\nฤา,keep\n"]),
    concat(["phrase,answer\nฤา,keep\nก\n"]),
    concat(["phrase,answer\nฤา,\"keep\n"]),
    concat(["phrase,answer\n", [u8(0xa1)], ",keep\n"]),
  )
  with_listings("name\n", () => {
    write_file("q", contents)
    expect run_command("in --rules table --ask q") == CommandResult { stdout: header }
    expect read_file("q") == questions_header
  })
}

test "answers that are saved while the listings are being checked survive" with scenarios {
  sheet = "phrase,answer\nทา่เรือ,keep\n"
  with_listings(weekly_listings, () => {
    write_file("q", questions_header)
    (result, was_answered) = run_disturbed("in --rules table --out out --ask q", 90, () => {
      is_checking = read_file("out") is none
      if is_checking { write_file("q", sheet) }
      is_checking
    })

    if was_answered == true {
      expect result == CommandResult { exit_code: 2, stderr: "thai-slips: q: {holds_answers}\n" }
      expect read_file("q") == sheet
    }
  })
}

test "whatever fails, a sheet's answers survive" with scenarios {
  sheet = "phrase,answer\nทา่เรือ,keep\n"
  with_listings(weekly_listings, () => {
    write_file("q", sheet)
    simulate(() => for ask in ["q", "next"] { _ = run_command("in --rules table --ask {ask}") })
    expect read_file("q") == sheet
  })
}
