// Runs that can't finish.
import file_details
import server/scenarios { CommandResult, read_file, run_command, write_file }
import ../main { questions_header, small_pieces, usual_pieces, weekly_listings, with_listings }
import ../samples { keys, standard_table }

const files: List<(Text, Text)> = [
  ("in", weekly_listings),
  ("short", "id,name\n1,\"เเก\nInn\"\n2\n"),
  ("ragged", weekly_listings + "7\n"),
  ("table", standard_table),
  ("bad", "class"),
  ("twice", standard_table + "doubtful U+0E40 U+0E40\n"),
  ("q", "phrase,answer\nทา่เรือ,\n"),
  ("a", "phrase,answer\nบ้่านสวน,บ้านสวน\n"),
  ("b", "phrase,answer\nบ้่านสวน,keep\n"),
  ("digit", "phrase,answer,suggestions\nบ้่านสวน,๒,1 บ่านสวน 2 บ้านสวน\n"),
  ("flawed", "phrase,answer\nบ้่านสวน,บ้านสวน\nบ้่านแดง,บ้านเเดง\n"),
  ("number", "phrase,answer\nทา่เรือ,1\n"),
]

table Refusal        | arguments: Str                                        | message: Str {
  // The listings
  no_listings        | "gone --rules table --out out"                        | "gone: no such file or folder"
  no_column          | "in --rules table --also x --out out"                 | `in:1: expected one column "x", and found 0`
  not_utf8           | "tis620 --rules table --out out"                      | "tis620:2: the text isn't UTF-8"
  short_row          | "short --rules table --out out"                       | "short:4: expected 2 cells, and found 1"
  late_mistake       | "ragged --rules table --ask q"                        | "ragged:8: expected 2 cells, and found 1"

  // The table
  no_table           | "in --rules gone --out out"                           | "gone: no such file or folder"
  bad_table          | "in --rules bad --out out"                            | "bad:1: expected a name and its characters"
  empty_table        | "in --rules in --out out"                             | "in: the tone marks U+0E48-U+0E4B have to be in one class of marks"
  repeated_line      | "in --rules twice --out out"                          | "twice:35: it's listed already"

  // The answers
  no_sheet           | "in --rules table --answers gone --out out"           | "gone: no such file or folder"
  unused_answer      | "in --rules table --answers flawed --out out"         | "flawed:3: the answer has a slip or a doubt of its own"
  thai_digit         | "in --rules table --answers digit --out out"          | "digit:2: the phrase has a consonant and the answer has none; choose a suggestion with 0-9"
  bad_number         | "in --rules table --answers number --ask q"           | "number:2: the row has no suggestion with that number"
  conflict           | "in --rules table --answers a --answers b --out out"  | "b:2: the phrase has a different answer at a:2"

  // An output that's an input
  out_is_listings    | "in --rules table --out ./in"                         | "--out is one of the inputs"
  out_is_table       | "in --rules table --out table"                        | "--out is one of the inputs"
  out_is_sheet       | "in --rules table --answers a --out a"                | "--out is one of the inputs"
  out_is_later_sheet | "in --rules table --answers b --answers a --out ./a"  | "--out is one of the inputs"
  ask_is_listings    | "in --rules table --out out --ask ./in"               | "./in: --ask is one of the inputs"
  ask_is_table       | "in --rules table --ask table"                        | "table: --ask is one of the inputs"
  ask_is_sheet       | "in --rules table --answers b --ask b"                | "b: --ask is one of the inputs"
  ask_links_to_sheet | "in --rules table --answers b --ask link"             | "link: --ask is one of the inputs"

  // An output that can't be saved
  unsaved_out        | "in --rules table --out gone/out"                     | "gone/out: no such file or folder"
  unsaved_before_ask | "in --rules table --out gone/out --ask q"             | "gone/out: no such file or folder"
  unsaved_ask        | "in --rules table --ask missing/q.csv"                | "missing/q.csv: no such file or folder"
  unsaved_after_out  | "in --rules table --out out --ask missing/q.csv"      | "missing/q.csv: no such file or folder"
  broken_link        | "in --rules table --out out --questions --ask broken" | "broken (it's a link that this program can't follow): access is denied"
}

test "a run that can't finish says only why, and changes no file that was there" with scenarios {
  refusal = each(Refusal.all)
  with_listings(weekly_listings, each(small_pieces, usual_pieces), () => {
    for (name, text) in files { write_file(name, text) }
    write_file("tis620", concat(["name\n", [u8(0xa1)]]))
    file_details.make_symlink("b", "link")
    file_details.make_symlink("gone/q", "broken")
    expect run_command(refusal.arguments)
      == CommandResult { exit_code: 2, stderr: "thai-slips: {refusal.message}\n" }
    for (name, text) in files { expect read_file(name) == text }

    // --out is saved before --ask is tried.
    expect (read_file("out") is not none) == (refusal is :unsaved_after_out | :broken_link)
  })
}

test "a table can't hide two tone marks by calling the vowel between them a letter" with scenarios {
  with_listings("name\n{keys("ก ek i tho")}\n", () => {
    write_file(
      "lax",
      """
        class consonant U+0E01-U+0E2E
        class vowel U+0E34-U+0E37
        marks tone U+0E48-U+0E4B
        marks other U+0E31 U+0E38-U+0E3A U+0E47 U+0E4C-U+0E4E
        order tone after consonant vowel
        """,
    )
    message = "these sit on a consonant, and have to be marks: U+0E34 U+0E35 U+0E36 U+0E37"
    expect run_command("in --rules lax")
      == CommandResult { exit_code: 2, stderr: "thai-slips: lax: {message}\n" }
  })
}

test "a wrong command line exits with 2, and isn't mistaken for a review" with scenarios {
  with_listings("name\n", () => {
    result = run_command("in")
    expect result.exit_code == 2 and result.stderr.contains("--rules")
  })
}

test "an option that takes one value is refused if it's repeated" with scenarios {
  (option, same, other) = each(
    ("--name", "name", "alias"),
    ("--rules", "table", "./table"),
    ("--out", "out", "other"),
    ("--ask", "q", "other"),
  )
  again = "{option}{each(" ", "=")}{each(same, other)}"
  with_listings("name,alias\nบ้่านสวน,Garden House\n", () => {
    result = run_command("in --rules table --name name --out out --ask q {again}")
    expect result.exit_code == 2 and result.stdout == ""
    expect result.stderr.contains("{option} was given twice")
    expect ["out", "q", "other"].all(name => read_file(name) is none)
  })
}

test "the other options may be repeated" with scenarios {
  with_listings("name,alias,city\nฤา,ฦา,เเเ\n", () => {
    write_file("a", "phrase,answer\nฤา,keep\n")
    write_file("b", "phrase,answer\nเเเ,keep\n")
    repeated = "--also alias --also city --answers a --answers b --questions --questions"
    expect run_command("in --rules table {repeated}") == CommandResult {
      exit_code: 1,
      stdout: questions_header + "ฦา,,,1,2,alias,doubtful lookalike,ฦา\n",
    }
  })
}
