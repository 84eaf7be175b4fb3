// The repaired file and the report.
import server/scenarios { CommandResult, read_file, run_command, write_file }
import ../main { doubled, header, mended, questions_header, small_pieces, two_tones, with_listings }
import ../samples { standard_table }

test "clear cases are repaired, and doubtful ones are left for review" with scenarios {
  with_listings("id,name\n1,{doubled}\n2,{two_tones}\n", () => {
    repair = "repair,2,name,doubled mark,U+0E21 U+0E48 U+0E48,U+0E21 U+0E48,{doubled}\n"
    review = "review,3,name,two different tone marks,U+0E21 U+0E48 U+0E49,,{two_tones}\n"
    expect run_command("in --rules table --out out")
      == CommandResult { exit_code: 1, stdout: header + repair + review }
    expect read_file("out") == "id,name\n1,{mended}\n2,{two_tones}\n"

    expect run_command("out --rules table --out again")
      == CommandResult { exit_code: 1, stdout: header + review }
    expect read_file("again") == read_file("out")
  })
}

test "correct listings are copied as they are" with scenarios {
  text = "\u{feff}name\r\n\"{mended}\"\r\n"
  with_listings(text, () => {
    expect run_command("in --rules table --out out") == CommandResult { stdout: header }
    expect read_file("out") == text
  })
}

test "the user chooses the columns" with scenarios {
  with_listings("name,ชื่อ,city\nเเ,เเ,เเ\n", () => {
    expect run_command("in --rules table --name ชื่อ --also city").stdout
      == header
        + "repair,2,ชื่อ,lookalike,U+0E40 U+0E40,U+0E41,เเ\n"
        + "repair,2,city,lookalike,U+0E40 U+0E40,U+0E41,เเ\n"
  })
}

test "names that become identical are listed" with scenarios {
  with_listings("name\nแก\n{mended}\n{doubled}\nเเก\n", () => {
    expect run_command("in --rules table").stdout.lines()[3..] == [
      "identical,2,name,group 1,,,แก",
      "identical,5,name,group 1,,,แก",
      "identical,3,name,group 2,,,{mended}",
      "identical,4,name,group 2,,,{mended}",
    ]
  })
}

test "lines count the file's own, and names that were already the same aren't listed"
    with scenarios {
  rows = """
    repair,2,name,misordered marks,U+0E17 U+0E48 U+0E35,U+0E17 U+0E35 U+0E48,ท่ีพัก
    repair,5,name,misordered marks,U+0E19 U+0E33 U+0E49,U+0E19 U+0E49 U+0E33,นำ้
    repair,6,name,misordered marks,U+0E19 U+0E33 U+0E49,U+0E19 U+0E49 U+0E33,นำ้
    repair,7,name,doubled mark,U+0E17 U+0E35 U+0E48 U+0E48,U+0E17 U+0E35 U+0E48,ที่่พัก
    identical,2,name,group 1,,,ที่พัก
    identical,7,name,group 1,,,ที่พัก
    """
  text = "\u{feff}name,note\r\n\"ท่ีพัก\",\"two\r\nlines\"\r\n\r\nนำ้,\r\nนำ้,\r\nที่่พัก,\r\nที่พัก ,"
  with_listings(text, () => {
    expect run_command("in --rules table") == CommandResult { stdout: "{header}{rows}\n" }
  })
}

test "a file that's read in pieces is repaired and reported as a whole" with scenarios {
  with_listings("name\nแก\n\"a\nb\"\n{two_tones}\nเเก", small_pieces, () => {
    result = run_command("in --rules table --out out")
    expect result.exit_code == 1
      and result.stdout.lines()[1..] == [
        "review,5,name,two different tone marks,U+0E21 U+0E48 U+0E49,,{two_tones}",
        "repair,6,name,lookalike,U+0E40 U+0E40,U+0E41,เเก",
        "identical,2,name,group 1,,,แก",
        "identical,6,name,group 1,,,แก",
      ]
    expect read_file("out") == "name\nแก\n\"a\nb\"\n{two_tones}\nแก"
  })
}

test "the report shortens a long cell, and is safe in a terminal or a spreadsheet" with scenarios {
  with_listings("name\n\"=\"\"เเ\u{1b}\n\"\n{"ก".repeat(31)}เเ{"ก".repeat(31)}\n", () => {
    expect run_command("in --rules table").stdout
      == header
        + `"repair","2","name","lookalike","U+0E40 U+0E40","U+0E41",`
        + "\"'=\"\"เเ\u{fffd}\u{fffd}\"\n"
        + "repair,4,name,lookalike,U+0E40 U+0E40,U+0E41,…{"ก".repeat(30)}เเ{"ก".repeat(30)}…\n"
  })
}

test "only the row that a spreadsheet would run is quoted" with scenarios {
  with_listings("name\n=เเก\n{"ก".repeat(31)}เเ{"ข".repeat(31)}\n", () => {
    rows = """
      "repair","2","name","lookalike","U+0E40 U+0E40","U+0E41","'=เเก"
      repair,3,name,lookalike,U+0E40 U+0E40,U+0E41,…{"ก".repeat(30)}เเ{"ข".repeat(30)}…
      """
    expect run_command("in --rules table") == CommandResult { stdout: "{header}{rows}\n" }
  })
}

test "a lookalike spoils no word that has only a part of it" with scenarios {
  rows = """
    review,2,name,two different tone marks,U+0E19 U+0E49 U+0E48 U+0E33,,แม่น้่ำ
    repair,3,name,doubled mark,U+0E21 U+0E48 U+0E48,U+0E21 U+0E48,แม่่น้่ำ
    review,3,name,two different tone marks,U+0E19 U+0E49 U+0E48 U+0E33,,แม่่น้่ำ
    repair,4,name,lookalike,U+0E40 U+0E1B U+0E49 U+0E49 U+0E19,U+0E40 U+0E1B U+0E47 U+0E19,เป้้นสุข
    identical,2,name,group 1,,,แม่น้่ำ
    identical,3,name,group 1,,,แม่น้่ำ
    """
  questions = """
    แม่น้่ำ,,1 แม่น่ำ 2 แม่น้ำ,2,2,name,two different tone marks,แม่น้่ำ
    """
  with_listings("name\nแม่น้่ำ\nแม่่น้่ำ\nเป้้นสุข\n", () => {
    line = "lookalike U+0E40 U+0E1B U+0E49 U+0E19 -> U+0E40 U+0E1B U+0E47 U+0E19"
    write_file("table", standard_table + line)
    expect run_command("in --rules table")
      == CommandResult { exit_code: 1, stdout: "{header}{rows}\n" }
    expect run_command("in --rules table --questions")
      == CommandResult { exit_code: 1, stdout: "{questions_header}{questions}\n" }
  })
}

test "a doubt on sara aa leaves the consonant before it alone" with scenarios {
  rows = """
    repair,2,name,doubled mark,U+0E1B U+0E48 U+0E48,U+0E1B U+0E48,ป่่า้ตอง
    review,2,name,mark with nothing to carry it,U+0E32 U+0E49,,ป่่า้ตอง
    review,3,name,mark with nothing to carry it,U+0E32 U+0E49,,ป่า้ตอง
    review,4,name,mark with nothing to carry it,U+0E32 U+0E49 U+0E49,,บ้า้้น
    repair,5,name,lookalike,U+0E19 U+0E4D U+0E49 U+0E32,U+0E19 U+0E49 U+0E33,นํ้า
    review,6,name,doubtful lookalike,U+0E19 U+0E4D U+0E49 U+0E32 U+0E32,,นํ้าา
    identical,2,name,group 1,,,ป่า้ตอง
    identical,3,name,group 1,,,ป่า้ตอง
    """
  questions = """
    ป่า้ตอง,,1 ป่าตอง 2 ป่าต้อง,2,2,name,mark with nothing to carry it,ป่่า้ตอง
    บ้า้้น,,1 บ้าน,1,4,name,mark with nothing to carry it,บ้า้้น
    นํ้าา,,1 น้าา,1,6,name,doubtful lookalike,นํ้าา
    """
  with_listings("name\nป่่า้ตอง\nป่า้ตอง\nบ้า้้น\nนํ้า\nนํ้าา\n", () => {
    expect run_command("in --rules table")
      == CommandResult { exit_code: 1, stdout: "{header}{rows}\n" }
    expect run_command("in --rules table --questions")
      == CommandResult { exit_code: 1, stdout: "{questions_header}{questions}\n" }
  })
}

test "a repair joins its neighbor if it would complete a sequence, or make a mark" with scenarios {
  rows = """
    review,2,name,two different tone marks,U+0E40 U+0E40 U+0E01 U+0E48 U+0E35 U+0E49,,เเก่ี้
    repair,3,name,lookalike,U+0E40 U+0E40,U+0E41,เเข่ี้
    review,3,name,two different tone marks,U+0E02 U+0E48 U+0E35 U+0E49,,เเข่ี้
    repair,4,name,lookalike,U+0E19 U+0E49 U+0E45,U+0E19 U+0E49 U+0E33,น้ๅ
    """
  with_listings("name\nเเก่ี้\nเเข่ี้\nน้ๅ\n", () => {
    lines = "doubtful U+0E41 U+0E01 U+0E48\nlookalike U+0E45 -> U+0E33\n"
    write_file("table", standard_table + lines)
    expect run_command("in --rules table")
      == CommandResult { exit_code: 1, stdout: "{header}{rows}\n" }
  })
}
