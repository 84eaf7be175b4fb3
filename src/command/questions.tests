// The sheet that --questions prints and --ask saves.
import file_details
import io
import server/scenarios { CommandResult, read_file, run_command, write_file }
import ../main {
  doubled, header, mended, questions_header, small_pieces, weekly_listings, with_listings,
}

test "each doubtful phrase is asked about once, and the commonest comes first" with scenarios {
  text = """
    id,name
    1,ทา่เรือ Inn
    2,บ้่านแสง Resort
    3,Hotel่
    4,บ้่านเเสง
    5,ฤาษี
    6,บ้่านน้่ำ
    7,บ้านแสง
    8,Villa บ้่านแสง
    """
  rows = """
    บ้่านแสง,,1 บ่านแสง 2 บ้านแสง,3,3,name,two different tone marks,บ้่านแสง Resort
    ทา่เรือ,,1 ทาเรือ 2 ท่าเรือ,1,2,name,mark with nothing to carry it,ทา่เรือ Inn
    \u{e48},,1 drop,1,4,name,mark with nothing to carry it,Hotel่
    ฤาษี,,,1,6,name,doubtful lookalike,ฤาษี
    บ้่านน้่ำ,,,1,7,name,two different tone marks,บ้่านน้่ำ
    """
  with_listings(text, small_pieces, () => {
    expect run_command("in --rules table --questions --out out")
      == CommandResult { exit_code: 1, stdout: "{questions_header}{rows}\n" }
    expect read_file("out") == text.replace("เเ", "แ")
  })
}

test "a question counts every occurrence in a cell, and is as safe as the report" with scenarios {
  with_listings("name\n=ฤา\u{1b}ฤา\n", () => {
    expect run_command("in --rules table --questions").stdout
      == questions_header
        + `"ฤา","","","2","2","name","doubtful lookalike",`
        + "\"'=ฤา\u{fffd}ฤา\"\n"
  })
}

test "with no doubts, there are no questions" with scenarios {
  with_listings("name\n{doubled}\n{mended}\n", () => {
    expect run_command("in --rules table --questions") == CommandResult { stdout: questions_header }
  })
}

test "a zero-width space ends a phrase, and a private-use mark passes unseen" with scenarios {
  row = """
    "\u{e49}านสวน","","1 านสวน","1","2","name","mark with nothing to carry it","บ\u{200b}\u{e49}านสวน"
    """
  with_listings("name\nบ\u{200b}\u{e49}านสวน\nป\u{f705}าตอง\nป\u{e48}\u{f706}าตอง\n", () => {
    expect run_command("in --rules table --questions")
      == CommandResult { exit_code: 1, stdout: "{questions_header}{row}\n" }
  })
}

test "--ask saves what --questions prints, and changes nothing else" with scenarios {
  command = "in --rules table{each("", " --answers a")}{each("", " --out out", " --out link")}"
  printing = command + each("", " --questions")
  with_listings(weekly_listings, small_pieces, () => {
    write_file("a", "phrase,answer\nบ้่านสวน,บ้านสวน\nทา่เรือ,keep\n")
    file_details.make_symlink("out", "link")
    without = (run_command(printing), read_file("out"))
    io.remove("out")
    expect (run_command("{printing} --ask q"), read_file("out")) == without
    expect read_file("q") == run_command("{command} --questions").stdout
  })
}

test "each run replaces the saved sheet with what's still unanswered" with scenarios {
  first_report = """
    review,2,name,mark with nothing to carry it,U+0E32 U+0E48,,ทา่เรือ Inn
    review,3,name,two different tone marks,U+0E1A U+0E49 U+0E48,,บ้่านสวน
    repair,4,name,doubled mark,U+0E1B U+0E48 U+0E48,U+0E1B U+0E48,ป่่าตอง
    review,6,name,two different tone marks,U+0E1A U+0E49 U+0E48,,Villa บ้่านสวน
    review,7,name,mark with nothing to carry it,U+0E52 U+0E48,,ซอย ๒่
    """
  doubts_in_sheet = """
    review,2,phrase,two different tone marks,U+0E1A U+0E49 U+0E48,,บ้่านสวน
    review,3,phrase,mark with nothing to carry it,U+0E32 U+0E48,,ทา่เรือ
    review,4,phrase,mark with nothing to carry it,U+0E52 U+0E48,,๒่
    """
  last_question = "ทา่เรือ,,1 ทาเรือ 2 ท่าเรือ,1,2,name,mark with nothing to carry it,ทา่เรือ Inn\n"
  last_doubt = "review,2,phrase,mark with nothing to carry it,U+0E32 U+0E48,,ทา่เรือ\n"
  last_report = """
    kept,2,name,mark with nothing to carry it,U+0E32 U+0E48,,ทา่เรือ Inn
    decided,3,name,a.csv:2,U+0E1A U+0E49 U+0E48 U+0E32 U+0E19 U+0E2A U+0E27 U+0E19,U+0E1A U+0E49 U+0E32 U+0E19 U+0E2A U+0E27 U+0E19,บ้่านสวน
    repair,4,name,doubled mark,U+0E1B U+0E48 U+0E48,U+0E1B U+0E48,ป่่าตอง
    decided,6,name,a.csv:2,U+0E1A U+0E49 U+0E48 U+0E32 U+0E19 U+0E2A U+0E27 U+0E19,U+0E1A U+0E49 U+0E32 U+0E19 U+0E2A U+0E27 U+0E19,Villa บ้่านสวน
    decided,7,name,a.csv:3,U+0E52 U+0E48,U+0E52,ซอย ๒่
    identical,3,name,group 1,,,บ้านสวน
    identical,5,name,group 1,,,บ้านสวน
    """
  with_listings(weekly_listings, () => {
    check_sheet = "q.csv --rules table --name phrase"
    expect run_command("in --rules table --out out --ask q.csv")
      == CommandResult { exit_code: 1, stdout: "{header}{first_report}\n" }
    expect run_command(check_sheet)
      == CommandResult { exit_code: 1, stdout: "{header}{doubts_in_sheet}\n" }

    write_file("a.csv", "phrase,answer\nบ้่านสวน,บ้านสวน\n๒่,๒\n")
    expect run_command("in --rules table --answers a.csv --questions --ask q.csv")
      == CommandResult { exit_code: 1, stdout: questions_header + last_question }
    expect read_file("q.csv") == questions_header + last_question
    expect run_command(check_sheet) == CommandResult { exit_code: 1, stdout: header + last_doubt }

    write_file("b.csv", "phrase,answer\nทา่เรือ,keep\n")
    expect run_command("in --rules table --answers a.csv --answers b.csv --ask q.csv")
      == CommandResult { stdout: "{header}{last_report}\n" }
    expect read_file("q.csv") == questions_header
    expect run_command(check_sheet) == CommandResult { stdout: header }
  })
}
