// What a reviewer's answers do to the repaired file and the report.
import server/scenarios { CommandResult, read_file, run_command, write_file }
import ../main { doubled, header, questions_header, with_listings }

test "answers are applied and reported, and a second run changes nothing" with scenarios {
  sheet = """
    \u{feff}phrase,answer,suggestions,count
    บ้่านแสง,2,1 บ่านแสง 2 บ้านแสง,1
    ฤาษีแดง,keep,,1
    ทา่เรือ,ท่าเรือ,,1
    """
  rows = """
    decided,3,name,a.csv:2,U+0E1A U+0E49 U+0E48 U+0E32 U+0E19 U+0E40 U+0E40 U+0E2A U+0E07,U+0E1A U+0E49 U+0E32 U+0E19 U+0E41 U+0E2A U+0E07,บ้่านเเสง
    kept,4,name,doubtful lookalike,U+0E24 U+0E32,,ฤาษีเเดง
    repair,4,name,lookalike,U+0E40 U+0E40,U+0E41,ฤาษีเเดง
    decided,5,name,a.csv:4,U+0E17 U+0E32 U+0E48 U+0E40 U+0E23 U+0E37 U+0E2D,U+0E17 U+0E48 U+0E32 U+0E40 U+0E23 U+0E37 U+0E2D,ทา่เรือ ป่่า
    repair,5,name,doubled mark,U+0E1B U+0E48 U+0E48,U+0E1B U+0E48,ทา่เรือ ป่่า
    identical,2,name,group 1,,,บ้านแสง
    identical,3,name,group 1,,,บ้านแสง
    """
  with_listings("id,name\n1,บ้านแสง\n2,บ้่านเเสง\n3,ฤาษีเเดง\n4,ทา่เรือ ป่่า\n", () => {
    write_file("a.csv", "{sheet}\n".replace("\n", "\r\n"))
    expect run_command("in --rules table --answers a.csv --out out")
      == CommandResult { stdout: "{header}{rows}\n" }
    expect read_file("out") == "id,name\n1,บ้านแสง\n2,บ้านแสง\n3,ฤาษีแดง\n4,ท่าเรือ ป่า\n"

    expect run_command("out --rules table --answers a.csv --out again")
      == CommandResult { stdout: header + "kept,4,name,doubtful lookalike,U+0E24 U+0E32,,ฤาษีแดง\n" }
    expect read_file("again") == read_file("out")
  })
}

test "several sheets answer for the checked columns, and the rest is asked again" with scenarios {
  rows = """
    decided,2,about,a.csv:2,U+0E1A U+0E49 U+0E48 U+0E32 U+0E19,U+0E1A U+0E49 U+0E32 U+0E19,บ้่าน บ้่านสวน
    review,2,about,two different tone marks,U+0E1A U+0E49 U+0E48,,บ้่าน บ้่านสวน
    decided,3,name,b.csv:3,U+0E48,,Hotel่
    identical,2,name,group 1,,,Hotel
    identical,3,name,group 1,,,Hotel
    """
  question = "บ้่านสวน,,1 บ่านสวน 2 บ้านสวน,1,2,about,two different tone marks,บ้่าน บ้่านสวน\n"
  with_listings("id,name,about,photo\n1,Hotel,บ้่าน บ้่านสวน,บ้่าน.jpg\n2,Hotel่,ป่า,x.jpg\n", () => {
    write_file("a.csv", "answer,phrase\nบ้าน,บ้่าน\n,บ้่านสวน\nป้า,ป่า\n")
    write_file("b.csv", "phrase,answer,suggestions\nบ้่าน,2,1 บ่าน 2 บ้าน\n\u{e48},1,1 drop\n")
    command = "in --rules table --also about --answers a.csv --answers b.csv"
    expect run_command(command) == CommandResult { exit_code: 1, stdout: "{header}{rows}\n" }
    expect run_command("{command} --questions --out out")
      == CommandResult { exit_code: 1, stdout: questions_header + question }
    expect read_file("out") == "id,name,about,photo\n1,Hotel,บ้าน บ้่านสวน,บ้่าน.jpg\n2,Hotel,ป่า,x.jpg\n"
  })
}

test "a name that's dropped whole is still a listing, and joins the empty names" with scenarios {
  with_listings("name\n\u{e48}\n\"\"\n", () => {
    write_file("a", "phrase,answer\n\u{e48},drop\n")
    expect run_command("in --rules table --answers a --out out").stdout.lines()[1..] == [
      "decided,2,name,a:2,U+0E48,,\u{e48}",
      "identical,2,name,group 1,,,",
      "identical,3,name,group 1,,,",
    ]
    expect read_file("out") == "name\n\"\"\n\"\"\n"
  })
}

test "dropping one name leaves another's doubt for review" with scenarios {
  rows = """
    decided,2,name,a.csv:2,U+0E48,,\u{e48}
    review,4,name,marks with no permitted order,U+0E01 U+0E34 U+0E38,,กิุน
    identical,2,name,group 1,,,
    identical,3,name,group 1,,,
    """
  with_listings("name\n\u{e48}\n\"\"\nกิุน\n", () => {
    write_file("a.csv", "phrase,answer\n\u{e48},drop\n")
    expect run_command("in --rules table --answers a.csv --out out")
      == CommandResult { exit_code: 1, stdout: "{header}{rows}\n" }
  })
}

test "a sheet's name is safe in the report" with scenarios {
  with_listings("name\nฤา\n", () => {
    write_file("=a,\u{1b}", "phrase,answer\nฤา,ก\n")
    expect run_command("in --rules table --answers =a,\u{1b}").stdout
      == header
        + `"decided","2","name",`
        + "\"'=a,\u{fffd}:2\","
        + `"U+0E24 U+0E32","U+0E01","ฤา"`
        + "\n"
  })
}
