# thai-slips

Thai puts its vowel and tone marks above and below the consonants, so different keystrokes can look
the same on screen. A hotel name that has a doubled or misordered mark looks right, but doesn't match
a search for it. This command finds such slips in a CSV file of listings. It repairs the clear cases,
asks a reviewer about the doubtful ones, and lists the names that become identical.

## From listings to a repaired file
Run these commands from the top of the project.

**1. Build the program, and check the listings.**

    stet build -o tmp/thai-slips
    tmp/thai-slips sample/listings.csv --rules rules/thai.rules --ask tmp/questions.csv

It prints this report, and exits with 1 because line 6 needs review:

    action,line,column,reason,typed,repaired,text
    repair,3,name,lookalike,U+0E40 U+0E40,U+0E41,โรงเเรมแม่นํ้า
    repair,3,name,lookalike,U+0E19 U+0E4D U+0E49 U+0E32,U+0E19 U+0E49 U+0E33,โรงเเรมแม่นํ้า
    repair,4,name,misordered marks,U+0E17 U+0E48 U+0E35,U+0E17 U+0E35 U+0E48,ท่ีพักริมทะเล
    repair,5,name,doubled mark,U+0E1B U+0E48 U+0E48,U+0E1B U+0E48,บ้านป่่าตอง
    review,6,name,two different tone marks,U+0E1A U+0E49 U+0E48,,บ้่านสวน
    identical,2,name,group 1,,,โรงแรมแม่น้ำ
    identical,3,name,group 1,,,โรงแรมแม่น้ำ

**2. Answer the questions.** That run also saved this sheet in tmp/questions.csv:

    phrase,answer,suggestions,count,line,column,reason,text
    บ้่านสวน,,1 บ่านสวน 2 บ้านสวน,1,6,name,two different tone marks,บ้่านสวน

A reviewer opens it in a spreadsheet, fills in the column `answer`, and saves it under a new name as
CSV in UTF-8. This command does the same, and chooses the second suggestion:

    sed '2s/,,/,2,/' tmp/questions.csv > tmp/answers.csv

**3. Apply the answers, and save the repaired file.**

    tmp/thai-slips sample/listings.csv --rules rules/thai.rules --answers tmp/answers.csv \
      --out tmp/repaired.csv --ask tmp/questions.csv

This run exits with 0, and leaves only the header in tmp/questions.csv. In its report, a row that says
where the answer was given takes the place of the review:

    decided,6,name,tmp/answers.csv:2,U+0E1A U+0E49 U+0E48 U+0E32 U+0E19 U+0E2A U+0E27 U+0E19,U+0E1A U+0E49 U+0E32 U+0E19 U+0E2A U+0E27 U+0E19,บ้่านสวน

The repaired listings are now in tmp/repaired.csv:

    id,name,city
    101,โรงแรมแม่น้ำ,กรุงเทพฯ
    102,โรงแรมแม่น้ำ,กรุงเทพฯ
    103,ที่พักริมทะเล,ภูเก็ต
    104,บ้านป่าตอง,ภูเก็ต
    105,บ้านสวน,เชียงใหม่

Keep the answered sheet for the next export, and you'll only be asked what's still unanswered.

## Options
The listings have to be CSV in UTF-8, with a header row.

| Option | What it does |
|-|-|
| `--rules TABLE` | Names the table to check against. Every run needs one. |
| `--name COLUMN` | Chooses the column of hotel names, which is otherwise `name`. |
| `--also COLUMN` | Checks one more column. It may be repeated. |
| `--out FILE` | Saves the repaired listings, and replaces any file of that name. |
| `--ask FILE` | Saves the sheet of questions, even if there are none. |
| `--questions` | Prints that sheet in place of the report. |
| `--answers FILE` | Applies an answered sheet. It may be repeated. |

The exit code is 0 if nothing needs review, 1 if something does, and 2 if the run couldn't finish.

A run is refused if it has a second `--name`, `--rules`, `--out` or `--ask`, or if an output is the
listings, the table, one of its `--answers` or the other output. It's also refused, and saves nothing,
if the `--ask` file is a sheet with anything in an `answer` cell, valid or not. If the sheet can't be
saved, the run prints only the error, though `--out` may have been saved by then.

## Answering the doubts
A *phrase* is a whole unbroken run of Thai in a checked cell. Phrases are compared exactly, after
their clear repairs. The sheet has a row for each different phrase that needs review, with the
commonest first.

A phrase gets suggestions if it has one doubtful *cluster* (a character and its marks) of at most eight
characters. Each suggestion deletes one of that cluster's marks, or moves one by a place if a mark has
nothing to carry it, and leaves no doubt. The reviewer gives one of these answers, or leaves the cell
empty to be asked again:

| Answer | Meaning |
|-|-|
| Thai characters alone | Replace the phrase with these. The table has to find nothing in them. If the phrase has a consonant (U+0E01 to U+0E2E), they need one too, so that `๒` or `ๅ` typed for a number is refused |
| `drop` | Remove a phrase that's only marks. A row that's left blank is saved as `""` |
| A number | Use that entry of the row's `suggestions`, as if it had been typed, though it needs no consonant |
| `keep` | Accept the phrase's doubts. It still gets its clear repairs |

An answer applies wherever its phrase occurs with a doubt, and identical names are worked out
afterward. In the report, one `decided` row takes the place of all the rows of a phrase that's replaced
or dropped. A kept phrase's `review` rows say `kept`.

A sheet needs only the columns `phrase` and `answer`. An answer that isn't in the table above, an
answered phrase that isn't all Thai, or two different outcomes for one phrase stop the run with exit
code 2 and the sheet's name and line, and nothing is saved.

## The table
[rules/thai.rules](rules/thai.rules) is a table for standard Thai, which you can use or adapt.
Characters are written as code points from U+0E00 to U+0E7F, and `#` starts a comment.

| Line | Meaning |
|-|-|
| `class consonant U+0E01-U+0E23 U+0E25` | A class of characters that can carry marks |
| `marks tone U+0E48-U+0E4B` | A class of marks. Declare these in the order in which they're typed, with the four tone marks in one class. All that sits above or below a consonant has to be a mark: U+0E31, U+0E34-U+0E3A and U+0E47-U+0E4E |
| `order tone after consonant above` | The classes that may come before this mark: what carries it, and the other marks on that |
| `lookalike U+0E40 U+0E40 -> U+0E41` | A sequence to replace. Write its marks once each and in order, since it's replaced after they've been sorted |
| `doubtful U+0E24 U+0E32` | A sequence to send for review |

Text is judged a *cluster* at a time: a character and its marks. If a cluster breaks the table, its
repeated marks are dropped, the rest are put in order, and its lookalikes are replaced. If the table
permits the result, that's the repair. If not, the cluster is left as it is for review. So is one in
which sorting the marks would break up a lookalike or a doubtful sequence.

Neighbors are one cluster only where a whole lookalike or doubtful sequence runs across them, as typed
or at some step of their repair. So `นํ้า` is one repair, and `นํ้าา` and `เเเ` are one review each.

## Limits that could cost you data or hide a slip
**Unfinished files can pass.**
- An export has to be finished before the run, or only part of it is saved.
- A table or a sheet that's cut short can pass too. The slips that the table's lost lines describe are
  then missed, and an answer that's cut short replaces its phrase.
- Listings that change during a run are read again. But a change is noticed by the file's size and
  time, so one that keeps both can give you a mix of two versions.

**Some files aren't protected.**
- `--out` replaces an answered sheet that isn't among the run's `--answers`.
- `--ask` only spares answers in a file that can be read as a sheet. One that isn't UTF-8 or strict CSV,
  has a row of the wrong length, or has lost or repeated a heading that `--answers` needs is replaced,
  whatever was typed in it. So is one that has `suggestions` twice.
- `--ask` looks for answers again just before it replaces the sheet, but any that are saved between
  that look and the replacement are lost.
- The guard on inputs doesn't cover `>>`, piped listings or a `.saving~` file. So `>> listings.csv` adds
  the report to your listings, and an output can replace the file that you pipe in. If you give an
  interrupted run's hidden `.saving~` file as the listings, a run with the same `--out` deletes it.
- If you redirect what's printed to an answered sheet, the shell empties that sheet. If you redirect it
  to the `--out` or `--ask` file, that save replaces it with no warning.

**Some slips and wrong answers get through.**
- The program isn't a spelling checker, so a wrong mark in a permitted place passes.
- Older Thai fonts' private-use marks, such as U+F705, pass unseen, and a table can't name them.
- A zero-width space ends a phrase, so no answer mends a mark that it cuts off from its consonant.
  Remove that space from the listings yourself.
- Any one consonant passes as an answer, and so does a Thai digit if the phrase has no consonant. So a
  suggestion's number that's typed with the keyboard set to Thai can replace the phrase.

## Speed
On four cores, two million listings (1.1 GB) with three columns checked take about a second and 35 MB
of memory, or under half a second without `--out`. You can time that yourself:

    python3 bench/export.py 2000000 > tmp/export.csv
    tmp/thai-slips tmp/export.csv --rules rules/thai.rules --also address --also description \
      --out tmp/repaired.csv > tmp/report.csv

The file is checked by vector code on every core, and `STET_CORES` sets how many. Memory grows with the
findings, the answers and the longest row. Listings that come through a pipe or change during the run
are held whole, as is the old `--ask` file. A long table costs little time, unless it chains thousands
of repairs in one phrase, which the standard table never does.

## What's proved, and what's tested
`stet prove` checks the proofs, and `stet test --scripts` runs the tests. The proofs are about the code
that really runs, and hold for any text, and for any table once it has been read. They don't rule out a
crash, and they rely on what Stet's library claims of itself.

**These things are proved of the slips that it finds,** before any answers are applied:
- It finds just what a plain check of every cluster in turn would. Each cluster that the table doesn't
  permit gets a repair or a review, and no other does, so correct Thai is left alone. A cluster never
  ends just before a mark, or inside a lookalike.
- Two different tone marks on one consonant go to review together, and no repair touches them, whatever
  other marks are between them.
- A cluster that has a doubtful sequence is never repaired. If one that has a lookalike is repaired,
  the slip is called `lookalike`.
- Except where it replaces one of your lookalikes, a repair keeps the same letters in the same order,
  and the same set of marks on each.
- Making all of a phrase's repairs creates no new slip or doubt, so checking it again makes no repairs.
  Between close neighbors, that rests on a check that's made as it runs, which is listed below.

**These are proved of the questions and answers:**
- Each part of the file that's checked asks about exactly its phrases that still need review. Putting
  those questions together and sorting them neither loses a phrase nor adds one.
- Answers change nothing in a phrase that has no doubt or no answer. An answered phrase has nothing
  left to review.
- A replacement or `drop` changes exactly its phrase, to what the answer says, and records which answer
  that was. `keep` accepts the phrase's doubts, and leaves its repairs as they were.
- A second answer for a phrase never replaces the first, and is refused exactly if their outcomes
  differ. A typed-out answer with no consonant is refused if its phrase has one. It's only tested that
  every answered row of a sheet gets these two checks, against its own phrase.

**These are proved of your listings,** which are checked in parts of whole rows:
- While the file stays the same, the parts have all of it in order, with the right line numbers. No row
  is cut in two, unless its CSV has a mistake.
- A part is refused exactly when it isn't UTF-8, isn't strict CSV, or has a row that's neither blank nor
  as wide as the header.
- The slips that count are exactly those in your chosen columns, below the headings. Each is recorded
  with its listing's line.
- A part changes only by those slips' repairs and answers, and is still UTF-8. Its commas, quotes, line
  endings and other ASCII stay the same, unless `drop` empties a row.
- When it looks for identical names, it recognizes exactly the names that were recorded as repaired,
  and knows which were typed in more than one way. It never mistakes one name or spelling for another.
  It's only tested that every repaired name is recorded, and that every listing's name is looked up.

**These are proved of saving:**
- Only `--out` and `--ask` are saved, and only after the system has said that neither is the listings,
  the table or one of the run's `--answers`. A save only succeeds if the system has said so again.
- `--out` is only saved after any `--ask` file has passed the check for answers, and a save of `--ask`
  only succeeds if it has passed again. What that check finds is only tested.
- Each file is saved by the library's all-or-nothing save, or else through a hidden draft. A draft only
  replaces your file once the listings have been accepted, no write or sync has failed, and it has been
  cut to size. If it can't replace the file, the save fails.
- The listings are checked and `--out` is saved, then `--ask` is saved, and then the report is printed.
  Each step only starts if those before it reported no failure. The sheet and the report come from one
  check of the file.

**These are checked on every run:**
- The table permits each repaired cluster. If it doesn't, the cluster goes to review.
- Checking repaired clusters and their close neighbors again would find only the doubts that were left.
  If not, they're judged as one cluster. Only these first two checks are proved never to be skipped.
- An answer has no slip or doubt of its own, and a phrase that's dropped is all marks. If not, the
  answer is refused.
- Each part of the file is written straight after the one before it, and on several cores, the last
  part isn't left out. If not, the run crashes and keeps the old file.

**These are only tested:**
- Clear slips get a repair and not a review, and each gets the right reason. An independent model
  checks the repairs, but only for the standard table.
- Clusters are no longer than they have to be, and a line of the table changes nothing in a phrase that
  never has its sequence. [NOTES.md](NOTES.md) gives the one rare exception.
- The table, the sheets, the header and each cell's text are read correctly, `drop` empties the right
  rows, and a refusal gives the right words and line.
- The report's rows, the groups of identical names and the exit code are right, and so are the sheet's
  suggestions, counts and order.
- A whole file's sheet asks about exactly its report's reviews, and answering all of them leaves nothing
  to review. A second run over the saved file, with the same answers, changes nothing.
- The parts add up to the whole. A run on several cores gives the same file, report and refusals as a
  plain run, wherever the parts end.
- `--out` gets the repaired listings. `--ask` gets what `--questions` prints, changes nothing else, and
  is refused if it's the same file as `--out`.
- Within the limits above, `--ask` never replaces an answered sheet, a link that changes during a run
  can't lead a save to an input, and listings that change give one version's file and report.
- After a kill, a power cut or a failing disk, each output is the old file or the whole new one.
- The built program gives the known results for a million listings, and for two million with 20,000
  answers. Long tables cost it little time.
