import file_details
import sim
import server/scenarios { CommandResult, read_file, run_command, write_file }
import ./samples { keys, standard_table }

pub const header = "\u{feff}action,line,column,reason,typed,repaired,text\n"
pub const doubled: Text = keys("แ ม ek ek")
pub const mended: Text = keys("แ ม ek")
pub const two_tones: Text = keys("แ ม ek tho")

// A file of more than one piece is read as it's needed, and not held.
pub const small_pieces = 16
pub const usual_pieces = usual_piece_bytes

// The machine starts with these listings in "in", and the standard table in "table".
pub fn with_listings(text: Str, piece_bytes: PieceBytes = usual_pieces, scene: fn()) {
  files: List<(Str, [u8])> = [("in", text), ("table", standard_table)]
  scenarios.run(() => run_and_report(piece_bytes), autostart: false, files: files, scene)
}

// The test is run once for each of the command's file operations, of which there have to be fewer
// than `limit`, and `disturb` is called just before that one.
pub fn run_disturbed<T, E>(
  arguments: Str,
  limit: Int,
  disturb: concurrent fn() -> T fails E,
) -> (CommandResult, T?) {
  operation = each(1..=limit)
  (result, disturbance) =
    sim.pause_at_file_operation(operation, 1m, () => run_command(arguments), _ => disturb())
  if operation == limit { expect disturbance is none }
  (result, disturbance)
}

test "clear cases are repaired, and doubtful ones are left for review" with scenarios {
  with_listings("id,name\n1,{doubled}\n2,{two_tones}\n", () => {
    repair = "repair,2,name,doubled mark,U+0E21 U+0E48 U+0E48,U+0E21 U+0E48,{doubled}\n"
    review = "review,3,name,two different tone marks,U+0E21 U+0E48 U+0E49,,{two_tones}\n"
    expect run_command("in --rules table --out out")
      == CommandResult { exit_code: 1, stdout: header + repair + review }
    expect read_file("out") == "id,name\n1,{mended}\n2,{two_tones}\n"

    expect run_command("out --rules table --out again")
      == CommandResult { exit_code: 1, stdout: header + review }
    expect read_file("again") == read_file("out")
  })
}

test "names that become identical are listed" with scenarios {
  with_listings("name\nแก\n{mended}\n{doubled}\nเเก\n", () => {
    expect run_command("in --rules table").stdout.lines()[3..] == [
      "identical,2,name,group 1,,,แก",
      "identical,5,name,group 1,,,แก",
      "identical,3,name,group 2,,,{mended}",
      "identical,4,name,group 2,,,{mended}",
    ]
  })
}

test "correct listings are copied as they are" with scenarios {
  text = "\u{feff}name\r\n\"{mended}\"\r\n"
  with_listings(text, () => {
    expect run_command("in --rules table --out out") == CommandResult { stdout: header }
    expect read_file("out") == text
  })
}

test "the user chooses the columns" with scenarios {
  with_listings("name,ชื่อ,city\nเเ,เเ,เเ\n", () => {
    expect run_command("in --rules table --name ชื่อ --also city").stdout
      == header
        + "repair,2,ชื่อ,lookalike,U+0E40 U+0E40,U+0E41,เเ\n"
        + "repair,2,city,lookalike,U+0E40 U+0E40,U+0E41,เเ\n"
  })
}

test "the report shortens a long cell, and is safe in a terminal or a spreadsheet" with scenarios {
  with_listings("name\n\"=\"\"เเ\u{1b}\n\"\n{"ก".repeat(31)}เเ{"ก".repeat(31)}\n", () => {
    expect run_command("in --rules table").stdout
      == header
        + `"repair","2","name","lookalike","U+0E40 U+0E40","U+0E41",`
        + "\"'=\"\"เเ\u{fffd}\u{fffd}\"\n"
        + "repair,4,name,lookalike,U+0E40 U+0E40,U+0E41,…{"ก".repeat(30)}เเ{"ก".repeat(30)}…\n"
  })
}

test "a file that's read in pieces is repaired and reported as a whole" with scenarios {
  with_listings("name\nแก\n\"a\nb\"\n{two_tones}\nเเก", small_pieces, () => {
    result = run_command("in --rules table --out out")
    expect result.exit_code == 1
      and result.stdout.lines()[1..] == [
        "review,5,name,two different tone marks,U+0E21 U+0E48 U+0E49,,{two_tones}",
        "repair,6,name,lookalike,U+0E40 U+0E40,U+0E41,เเก",
        "identical,2,name,group 1,,,แก",
        "identical,6,name,group 1,,,แก",
      ]
    expect read_file("out") == "name\nแก\n\"a\nb\"\n{two_tones}\nแก"
  })
}

pub const questions_header = "\u{feff}phrase,answer,suggestions,count,line,column,reason,text\n"

test "each doubtful phrase is asked about once, and the commonest comes first" with scenarios {
  text = """
    id,name
    1,ทา่เรือ Inn
    2,บ้่านแสง Resort
    3,Hotel่
    4,บ้่านเเสง
    5,ฤาษี
    6,บ้่านน้่ำ
    7,บ้านแสง
    8,Villa บ้่านแสง
    """
  rows = """
    บ้่านแสง,,1 บ่านแสง 2 บ้านแสง,3,3,name,two different tone marks,บ้่านแสง Resort
    ทา่เรือ,,1 ทาเรือ 2 ท่าเรือ,1,2,name,mark with nothing to carry it,ทา่เรือ Inn
    \u{e48},,1 drop,1,4,name,mark with nothing to carry it,Hotel่
    ฤาษี,,,1,6,name,doubtful lookalike,ฤาษี
    บ้่านน้่ำ,,,1,7,name,two different tone marks,บ้่านน้่ำ
    """
  with_listings(text, small_pieces, () => {
    expect run_command("in --rules table --questions --out out")
      == CommandResult { exit_code: 1, stdout: "{questions_header}{rows}\n" }
    expect read_file("out") == text.replace("เเ", "แ")
  })
}

test "a question counts every occurrence in a cell, and is as safe as the report" with scenarios {
  with_listings("name\n=ฤา\u{1b}ฤา\n", () => {
    expect run_command("in --rules table --questions").stdout
      == questions_header
        + `"ฤา","","","2","2","name","doubtful lookalike",`
        + "\"'=ฤา\u{fffd}ฤา\"\n"
  })
}

test "with no doubts, there are no questions" with scenarios {
  with_listings("name\n{doubled}\n{mended}\n", () => {
    expect run_command("in --rules table --questions") == CommandResult { stdout: questions_header }
  })
}

test "answers are applied and reported, and a second run changes nothing" with scenarios {
  sheet = """
    \u{feff}phrase,answer,suggestions,count
    บ้่านแสง,2,1 บ่านแสง 2 บ้านแสง,1
    ฤาษีแดง,keep,,1
    ทา่เรือ,ท่าเรือ,,1
    """
  rows = """
    decided,3,name,a.csv:2,U+0E1A U+0E49 U+0E48 U+0E32 U+0E19 U+0E40 U+0E40 U+0E2A U+0E07,U+0E1A U+0E49 U+0E32 U+0E19 U+0E41 U+0E2A U+0E07,บ้่านเเสง
    kept,4,name,doubtful lookalike,U+0E24 U+0E32,,ฤาษีเเดง
    repair,4,name,lookalike,U+0E40 U+0E40,U+0E41,ฤาษีเเดง
    decided,5,name,a.csv:4,U+0E17 U+0E32 U+0E48 U+0E40 U+0E23 U+0E37 U+0E2D,U+0E17 U+0E48 U+0E32 U+0E40 U+0E23 U+0E37 U+0E2D,ทา่เรือ ป่่า
    repair,5,name,doubled mark,U+0E1B U+0E48 U+0E48,U+0E1B U+0E48,ทา่เรือ ป่่า
    identical,2,name,group 1,,,บ้านแสง
    identical,3,name,group 1,,,บ้านแสง
    """
  with_listings("id,name\n1,บ้านแสง\n2,บ้่านเเสง\n3,ฤาษีเเดง\n4,ทา่เรือ ป่่า\n", () => {
    write_file("a.csv", "{sheet}\n".replace("\n", "\r\n"))
    expect run_command("in --rules table --answers a.csv --out out")
      == CommandResult { stdout: "{header}{rows}\n" }
    expect read_file("out") == "id,name\n1,บ้านแสง\n2,บ้านแสง\n3,ฤาษีแดง\n4,ท่าเรือ ป่า\n"

    expect run_command("out --rules table --answers a.csv --out again")
      == CommandResult { stdout: header + "kept,4,name,doubtful lookalike,U+0E24 U+0E32,,ฤาษีแดง\n" }
    expect read_file("again") == read_file("out")
  })
}

test "several sheets answer for the checked columns, and the rest is asked again" with scenarios {
  rows = """
    decided,2,about,a.csv:2,U+0E1A U+0E49 U+0E48 U+0E32 U+0E19,U+0E1A U+0E49 U+0E32 U+0E19,บ้่าน บ้่านสวน
    review,2,about,two different tone marks,U+0E1A U+0E49 U+0E48,,บ้่าน บ้่านสวน
    decided,3,name,b.csv:3,U+0E48,,Hotel่
    identical,2,name,group 1,,,Hotel
    identical,3,name,group 1,,,Hotel
    """
  question = "บ้่านสวน,,1 บ่านสวน 2 บ้านสวน,1,2,about,two different tone marks,บ้่าน บ้่านสวน\n"
  with_listings("id,name,about,photo\n1,Hotel,บ้่าน บ้่านสวน,บ้่าน.jpg\n2,Hotel่,ป่า,x.jpg\n", () => {
    write_file("a.csv", "answer,phrase\nบ้าน,บ้่าน\n,บ้่านสวน\nป้า,ป่า\n")
    write_file("b.csv", "phrase,answer,suggestions\nบ้่าน,2,1 บ่าน 2 บ้าน\n\u{e48},1,1 drop\n")
    command = "in --rules table --also about --answers a.csv --answers b.csv"
    expect run_command(command) == CommandResult { exit_code: 1, stdout: "{header}{rows}\n" }
    expect run_command("{command} --questions --out out")
      == CommandResult { exit_code: 1, stdout: questions_header + question }
    expect read_file("out") == "id,name,about,photo\n1,Hotel,บ้าน บ้่านสวน,บ้่าน.jpg\n2,Hotel,ป่า,x.jpg\n"
  })
}

test "a name that's dropped whole is still a listing, and joins the empty names" with scenarios {
  with_listings("name\n\u{e48}\n\"\"\n", () => {
    write_file("a", "phrase,answer\n\u{e48},drop\n")
    expect run_command("in --rules table --answers a --out out").stdout.lines()[1..] == [
      "decided,2,name,a:2,U+0E48,,\u{e48}",
      "identical,2,name,group 1,,,",
      "identical,3,name,group 1,,,",
    ]
    expect read_file("out") == "name\n\"\"\n\"\"\n"
  })
}

test "a sheet's name is safe in the report" with scenarios {
  with_listings("name\nฤา\n", () => {
    write_file("=a,\u{1b}", "phrase,answer\nฤา,ก\n")
    expect run_command("in --rules table --answers =a,\u{1b}").stdout
      == header
        + `"decided","2","name",`
        + "\"'=a,\u{fffd}:2\","
        + `"U+0E24 U+0E32","U+0E01","ฤา"`
        + "\n"
  })
}

pub const weekly_listings =
  "id,name\n1,ทา่เรือ Inn\n2,บ้่านสวน\n3,ป่่าตอง\n4,บ้านสวน\n5,Villa บ้่านสวน\n6,ซอย ๒่\n"

test "each run replaces the saved sheet with what's still unanswered" with scenarios {
  first_report = """
    review,2,name,mark with nothing to carry it,U+0E32 U+0E48,,ทา่เรือ Inn
    review,3,name,two different tone marks,U+0E1A U+0E49 U+0E48,,บ้่านสวน
    repair,4,name,doubled mark,U+0E1B U+0E48 U+0E48,U+0E1B U+0E48,ป่่าตอง
    review,6,name,two different tone marks,U+0E1A U+0E49 U+0E48,,Villa บ้่านสวน
    review,7,name,mark with nothing to carry it,U+0E52 U+0E48,,ซอย ๒่
    """
  doubts_in_sheet = """
    review,2,phrase,two different tone marks,U+0E1A U+0E49 U+0E48,,บ้่านสวน
    review,3,phrase,mark with nothing to carry it,U+0E32 U+0E48,,ทา่เรือ
    review,4,phrase,mark with nothing to carry it,U+0E52 U+0E48,,๒่
    """
  last_question = "ทา่เรือ,,1 ทาเรือ 2 ท่าเรือ,1,2,name,mark with nothing to carry it,ทา่เรือ Inn\n"
  last_doubt = "review,2,phrase,mark with nothing to carry it,U+0E32 U+0E48,,ทา่เรือ\n"
  last_report = """
    kept,2,name,mark with nothing to carry it,U+0E32 U+0E48,,ทา่เรือ Inn
    decided,3,name,a.csv:2,U+0E1A U+0E49 U+0E48 U+0E32 U+0E19 U+0E2A U+0E27 U+0E19,U+0E1A U+0E49 U+0E32 U+0E19 U+0E2A U+0E27 U+0E19,บ้่านสวน
    repair,4,name,doubled mark,U+0E1B U+0E48 U+0E48,U+0E1B U+0E48,ป่่าตอง
    decided,6,name,a.csv:2,U+0E1A U+0E49 U+0E48 U+0E32 U+0E19 U+0E2A U+0E27 U+0E19,U+0E1A U+0E49 U+0E32 U+0E19 U+0E2A U+0E27 U+0E19,Villa บ้่านสวน
    decided,7,name,a.csv:3,U+0E52 U+0E48,U+0E52,ซอย ๒่
    identical,3,name,group 1,,,บ้านสวน
    identical,5,name,group 1,,,บ้านสวน
    """
  with_listings(weekly_listings, () => {
    check_sheet = "q.csv --rules table --name phrase"
    expect run_command("in --rules table --out out --ask q.csv")
      == CommandResult { exit_code: 1, stdout: "{header}{first_report}\n" }
    expect run_command(check_sheet)
      == CommandResult { exit_code: 1, stdout: "{header}{doubts_in_sheet}\n" }

    write_file("a.csv", "phrase,answer\nบ้่านสวน,บ้านสวน\n๒่,๒\n")
    expect run_command("in --rules table --answers a.csv --questions --ask q.csv")
      == CommandResult { exit_code: 1, stdout: questions_header + last_question }
    expect read_file("q.csv") == questions_header + last_question
    expect run_command(check_sheet) == CommandResult { exit_code: 1, stdout: header + last_doubt }

    write_file("b.csv", "phrase,answer\nทา่เรือ,keep\n")
    expect run_command("in --rules table --answers a.csv --answers b.csv --ask q.csv")
      == CommandResult { stdout: "{header}{last_report}\n" }
    expect read_file("q.csv") == questions_header
    expect run_command(check_sheet) == CommandResult { stdout: header }
  })
}

test "--ask saves what --questions prints, and changes nothing else" with scenarios {
  command = "in --rules table{each("", " --answers a")}{each("", " --out out", " --out link")}"
  printing = command + each("", " --questions")
  with_listings(weekly_listings, small_pieces, () => {
    write_file("a", "phrase,answer\nบ้่านสวน,บ้านสวน\nทา่เรือ,keep\n")
    file_details.make_symlink("out", "link")
    without = (run_command(printing), read_file("out"))
    io.remove("out")
    expect (run_command("{printing} --ask q"), read_file("out")) == without
    expect read_file("q") == run_command("{command} --questions").stdout
  })
}

test "a lookalike spoils no word that has only a part of it" with scenarios {
  rows = """
    review,2,name,two different tone marks,U+0E19 U+0E49 U+0E48 U+0E33,,แม่น้่ำ
    repair,3,name,doubled mark,U+0E21 U+0E48 U+0E48,U+0E21 U+0E48,แม่่น้่ำ
    review,3,name,two different tone marks,U+0E19 U+0E49 U+0E48 U+0E33,,แม่่น้่ำ
    repair,4,name,lookalike,U+0E40 U+0E1B U+0E49 U+0E49 U+0E19,U+0E40 U+0E1B U+0E47 U+0E19,เป้้นสุข
    identical,2,name,group 1,,,แม่น้่ำ
    identical,3,name,group 1,,,แม่น้่ำ
    """
  questions = """
    แม่น้่ำ,,1 แม่น่ำ 2 แม่น้ำ,2,2,name,two different tone marks,แม่น้่ำ
    """
  with_listings("name\nแม่น้่ำ\nแม่่น้่ำ\nเป้้นสุข\n", () => {
    line = "lookalike U+0E40 U+0E1B U+0E49 U+0E19 -> U+0E40 U+0E1B U+0E47 U+0E19"
    write_file("table", standard_table + line)
    expect run_command("in --rules table")
      == CommandResult { exit_code: 1, stdout: "{header}{rows}\n" }
    expect run_command("in --rules table --questions")
      == CommandResult { exit_code: 1, stdout: "{questions_header}{questions}\n" }
  })
}

test "a doubt on sara aa leaves the consonant before it alone" with scenarios {
  rows = """
    repair,2,name,doubled mark,U+0E1B U+0E48 U+0E48,U+0E1B U+0E48,ป่่า้ตอง
    review,2,name,mark with nothing to carry it,U+0E32 U+0E49,,ป่่า้ตอง
    review,3,name,mark with nothing to carry it,U+0E32 U+0E49,,ป่า้ตอง
    review,4,name,mark with nothing to carry it,U+0E32 U+0E49 U+0E49,,บ้า้้น
    repair,5,name,lookalike,U+0E19 U+0E4D U+0E49 U+0E32,U+0E19 U+0E49 U+0E33,นํ้า
    review,6,name,doubtful lookalike,U+0E19 U+0E4D U+0E49 U+0E32 U+0E32,,นํ้าา
    identical,2,name,group 1,,,ป่า้ตอง
    identical,3,name,group 1,,,ป่า้ตอง
    """
  questions = """
    ป่า้ตอง,,1 ป่าตอง 2 ป่าต้อง,2,2,name,mark with nothing to carry it,ป่่า้ตอง
    บ้า้้น,,1 บ้าน,1,4,name,mark with nothing to carry it,บ้า้้น
    นํ้าา,,1 น้าา,1,6,name,doubtful lookalike,นํ้าา
    """
  with_listings("name\nป่่า้ตอง\nป่า้ตอง\nบ้า้้น\nนํ้า\nนํ้าา\n", () => {
    expect run_command("in --rules table")
      == CommandResult { exit_code: 1, stdout: "{header}{rows}\n" }
    expect run_command("in --rules table --questions")
      == CommandResult { exit_code: 1, stdout: "{questions_header}{questions}\n" }
  })
}

test "lines count the file's own, and names that were already the same aren't listed"
    with scenarios {
  rows = """
    repair,2,name,misordered marks,U+0E17 U+0E48 U+0E35,U+0E17 U+0E35 U+0E48,ท่ีพัก
    repair,5,name,misordered marks,U+0E19 U+0E33 U+0E49,U+0E19 U+0E49 U+0E33,นำ้
    repair,6,name,misordered marks,U+0E19 U+0E33 U+0E49,U+0E19 U+0E49 U+0E33,นำ้
    repair,7,name,doubled mark,U+0E17 U+0E35 U+0E48 U+0E48,U+0E17 U+0E35 U+0E48,ที่่พัก
    identical,2,name,group 1,,,ที่พัก
    identical,7,name,group 1,,,ที่พัก
    """
  text = "\u{feff}name,note\r\n\"ท่ีพัก\",\"two\r\nlines\"\r\n\r\nนำ้,\r\nนำ้,\r\nที่่พัก,\r\nที่พัก ,"
  with_listings(text, () => {
    expect run_command("in --rules table") == CommandResult { stdout: "{header}{rows}\n" }
  })
}

test "only the row that a spreadsheet would run is quoted" with scenarios {
  with_listings("name\n=เเก\n{"ก".repeat(31)}เเ{"ข".repeat(31)}\n", () => {
    rows = """
      "repair","2","name","lookalike","U+0E40 U+0E40","U+0E41","'=เเก"
      repair,3,name,lookalike,U+0E40 U+0E40,U+0E41,…{"ก".repeat(30)}เเ{"ข".repeat(30)}…
      """
    expect run_command("in --rules table") == CommandResult { stdout: "{header}{rows}\n" }
  })
}

test "dropping one name leaves another's doubt for review" with scenarios {
  rows = """
    decided,2,name,a.csv:2,U+0E48,,\u{e48}
    review,4,name,marks with no permitted order,U+0E01 U+0E34 U+0E38,,กิุน
    identical,2,name,group 1,,,
    identical,3,name,group 1,,,
    """
  with_listings("name\n\u{e48}\n\"\"\nกิุน\n", () => {
    write_file("a.csv", "phrase,answer\n\u{e48},drop\n")
    expect run_command("in --rules table --answers a.csv --out out")
      == CommandResult { exit_code: 1, stdout: "{header}{rows}\n" }
  })
}

test "a repair joins its neighbor if it would complete a sequence, or make a mark" with scenarios {
  rows = """
    review,2,name,two different tone marks,U+0E40 U+0E40 U+0E01 U+0E48 U+0E35 U+0E49,,เเก่ี้
    repair,3,name,lookalike,U+0E40 U+0E40,U+0E41,เเข่ี้
    review,3,name,two different tone marks,U+0E02 U+0E48 U+0E35 U+0E49,,เเข่ี้
    repair,4,name,lookalike,U+0E19 U+0E49 U+0E45,U+0E19 U+0E49 U+0E33,น้ๅ
    """
  with_listings("name\nเเก่ี้\nเเข่ี้\nน้ๅ\n", () => {
    lines = "doubtful U+0E41 U+0E01 U+0E48\nlookalike U+0E45 -> U+0E33\n"
    write_file("table", standard_table + lines)
    expect run_command("in --rules table")
      == CommandResult { exit_code: 1, stdout: "{header}{rows}\n" }
  })
}

test "a zero-width space ends a phrase, and a private-use mark passes unseen" with scenarios {
  row = """
    "\u{e49}านสวน","","1 านสวน","1","2","name","mark with nothing to carry it","บ\u{200b}\u{e49}านสวน"
    """
  with_listings("name\nบ\u{200b}\u{e49}านสวน\nป\u{f705}าตอง\nป\u{e48}\u{f706}าตอง\n", () => {
    expect run_command("in --rules table --questions")
      == CommandResult { exit_code: 1, stdout: "{questions_header}{row}\n" }
  })
}
