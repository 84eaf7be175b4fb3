# thai-slips

Finds doubled and misordered Thai marks that look right on screen, but stop hotel names from
matching searches. It repairs the clear cases, reports the doubtful ones for review, and lists the
names that become identical. A reviewer can answer each doubt once, in a spreadsheet.

    stet build -o tmp/thai-slips
    tmp/thai-slips sample/listings.csv --rules rules/thai.rules --out tmp/repaired.csv

That saves the repaired listings, and prints this report as CSV:

    action,line,column,reason,typed,repaired,text
    repair,3,name,lookalike,U+0E40 U+0E40,U+0E41,โรงเเรมแม่นํ้า
    repair,3,name,lookalike,U+0E19 U+0E4D U+0E49 U+0E32,U+0E19 U+0E49 U+0E33,โรงเเรมแม่นํ้า
    repair,4,name,misordered marks,U+0E17 U+0E48 U+0E35,U+0E17 U+0E35 U+0E48,ท่ีพักริมทะเล
    repair,5,name,doubled mark,U+0E1B U+0E48 U+0E48,U+0E1B U+0E48,บ้านป่่าตอง
    review,6,name,two different tone marks,U+0E1A U+0E49 U+0E48,,บ้่านสวน
    identical,2,name,group 1,,,โรงแรมแม่น้ำ
    identical,3,name,group 1,,,โรงแรมแม่น้ำ

The listings are CSV in UTF-8, with a header row. The column `name` is checked. `--name COLUMN`
chooses another, and `--also COLUMN` checks one more. Without `--out`, you only get the report.
A second `--name`, `--rules`, `--out` or `--ask` is refused.
The exit code is 0 if nothing needs review, 1 if something does, and 2 if the run couldn't finish.

## Answering the doubts
A *phrase* is a whole unbroken run of Thai in a checked cell. Phrases are compared exactly, after
their clear repairs. `--ask FILE` saves a sheet with a row for each different phrase that needs
review, with the commonest first. The same run prints the report as usual:

    tmp/thai-slips sample/listings.csv --rules rules/thai.rules --ask tmp/questions.csv \
      > tmp/report.csv

    phrase,answer,suggestions,count,line,column,reason,text
    บ้่านสวน,,1 บ่านสวน 2 บ้านสวน,1,6,name,two different tone marks,บ้่านสวน

A phrase gets suggestions if it has one doubtful cluster, of at most eight characters. Each deletes
one of that cluster's marks, or moves one by a place if a mark has nothing to carry it, and leaves no
doubt. The reviewer fills in `answer`, or leaves it empty to be asked again:

| Answer | Meaning |
|-|-|
| Thai characters alone | Replace the phrase with these. The table has to find nothing in them. If the phrase has a consonant (U+0E01 to U+0E2E), they need one too, so that `๒` or `ๅ` typed for a number is refused |
| `drop` | Remove a phrase that's only marks. A row that's left blank is saved as `""` |
| A number | Use that entry of the row's `suggestions`, as if it had been typed, though it needs no consonant |
| `keep` | Accept the phrase's doubts. It still gets its clear repairs |

With `2` as the answer above, and the sheet saved under a new name as CSV in UTF-8, this run exits
with 0, and leaves only the header in tmp/questions.csv:

    tmp/thai-slips sample/listings.csv --rules rules/thai.rules --answers tmp/sheet.csv \
      --out tmp/repaired.csv --ask tmp/questions.csv

In its report, one row takes the place of all the phrase's own, and says where the answer was given:

    decided,6,name,tmp/sheet.csv:2,U+0E1A U+0E49 U+0E48 U+0E32 U+0E19 U+0E2A U+0E27 U+0E19,U+0E1A U+0E49 U+0E32 U+0E19 U+0E2A U+0E27 U+0E19,บ้่านสวน

A kept phrase's `review` rows say `kept`. An answer applies wherever its phrase occurs with a doubt,
and identical names are worked out afterward.

Keep the answered sheet for the next export. `--answers` may be repeated, and you're only asked what's
still unanswered. Each run replaces the `--ask` file, even with nothing to ask, unless it holds
answers. If it's a sheet with anything in an `answer` cell, valid or not, the run exits with 2 and
saves nothing. **That only protects a file that can be read as a sheet.** One that isn't UTF-8 or
strict CSV, has a row of the wrong length, or has lost or repeated a heading that `--answers` reads
is replaced, whatever was typed in it.

The `--ask` file can't be one of the run's `--answers`, another input or `--out`. A run that's refused
leaves it as it was. If it can't be saved, the run exits with 2 and prints only the error, though
`--out` may have been saved.

`--questions` prints the same sheet in place of the report. Don't redirect that to an answered sheet,
since the shell would empty it.

A sheet needs only the columns `phrase` and `answer`. An answer that isn't in the table above, an
answered phrase that isn't all Thai, or two different outcomes for one phrase stop the run with exit
code 2 and the sheet's name and line, and nothing is saved.

## The table
[rules/thai.rules](rules/thai.rules) is a table for standard Thai, which you can use or adapt.
Characters are written as code points from U+0E00 to U+0E7F, and `#` starts a comment.

| Line | Meaning |
|-|-|
| `class consonant U+0E01-U+0E23 U+0E25` | A class of characters that can carry marks |
| `marks tone U+0E48-U+0E4B` | A class of marks. Declare these in the order in which they're typed, with the four tone marks in one class. All that sits above or below a consonant has to be a mark: U+0E31, U+0E34-U+0E3A and U+0E47-U+0E4E |
| `order tone after consonant above` | The classes that may come before this mark: what carries it, and the other marks on that |
| `lookalike U+0E40 U+0E40 -> U+0E41` | A sequence to replace. Write its marks once each and in order, since it's replaced after they've been sorted |
| `doubtful U+0E24 U+0E32` | A sequence to send for review |

Text is judged a *cluster* at a time: a character and its marks. If a cluster breaks the table, its
repeated marks are dropped, the rest are put in order, and its lookalikes are replaced. If the table
permits the result, that's the repair. If not, the cluster is left as it is for review. So is one in
which sorting the marks would break up a lookalike or a doubtful sequence. It isn't a spelling
checker, so a wrong mark in a permitted place passes.

Neighbors are one cluster only where a whole lookalike or doubtful sequence runs across them, as typed
or at some step of their repair. So `นํ้า` is one repair, and `นํ้าา` and `เเเ` are one review each.

## Speed
Two million listings (1.1 GB), with three columns checked, the repaired file saved and the report
sent to a file, take 0.7 to 1.0 seconds and 34 MB of memory on four cores of a 2.1 GHz Xeon. The
disk sets that time: a bare copy and sync of the file takes 0.6 to 0.9 seconds there. Replacing an
earlier output adds about 0.3 seconds, to free it. Without `--out`, a run takes under 0.5 seconds.

    python3 bench/export.py 2000000 > tmp/export.csv
    tmp/thai-slips tmp/export.csv --rules rules/thai.rules --also address --also description \
      --out tmp/repaired.csv > tmp/report.csv

With that export, `--questions` is quicker than the report, and answering its 8,900 questions adds
under 0.1 seconds. If every one of two million short listings takes one of 20,000 answers, a run with
`--out` takes about 2 seconds, and 255 MB for its two million findings. `--ask` adds under 0.1 seconds
and 5 MB to the export's run. With two million different questions, a run takes about 2 seconds and 440 MB.
Looking for answers in an old `--ask` file of that size adds half a second and 340 MB.

- The file is cut into pieces of whole rows, which are checked on every core
  ([src/survey.stet](src/survey.stet)). `STET_CORES` sets how many.
- [src/screen.stet](src/screen.stet) classifies 64 bytes at a time by vector lookups, and shifts the
  masks by one character to reveal forbidden neighbors. Only those clusters are judged. The cells
  are found, and the UTF-8 is checked, by vector code too.
- The lookalikes are in a trie ([src/trie.stet](src/trie.stet)), so their number matters little. With
  the 1,232 more that [REVIEWS.md](REVIEWS.md) gives, a run without `--out` takes under twice as long.
- The repaired file goes to the disk while it's being written ([src/saving.stet](src/saving.stet)).
  Meanwhile a second pass over the listings finds the names that match a repaired one.
- Memory grows with the findings, the answers and the longest row, and not with the file. But listings
  that come through a pipe, or that change during a run, are held whole, as is the old `--ask` file.
  An `--out` that's a link is written from one core.
- A table can chain repairs, so that holding one back for review holds back the next. Time then grows
  with the square of the chain's length: 5,000 in one phrase take 3.5 seconds. The standard table
  makes no such chains.

## What's proved, and what's tested
The file is checked in *pieces* of whole rows. The proofs hold for any text and any table once it's
read, on the vector code that really runs. They cover the calls that return, so they don't rule out
a panic, and they assume the claims of Stet's library. `stet prove --list-claims` lists them.

**Proved of the findings,** before any answers ([src/findings.stet](src/findings.stet), [src/verdict.stet](src/verdict.stet)):
- The findings are those of a plain check of every cluster in turn: one for each cluster that the
  table doesn't permit, and no others. A cluster never ends just before a mark, or inside a lookalike.
- Two different tone marks on one consonant are in one review, and in no repair, whatever else sits
  above or below it. So are two with any of the table's other marks between them.
- A run of Thai that the table permits has no finding inside it.
- A cluster that has a doubtful sequence is never repaired. If a cluster that has a lookalike is
  repaired, the reason given is `lookalike`.
- Except where it replaces one of the table's lookalikes, a repair keeps the same letters in the same
  order, and the same set of marks on each.
- Making all of a phrase's repairs creates no new slip or doubt, so a second check makes no repairs.
  Between close neighbors, that rests on a check as it runs, which is listed below.

**Proved of the answers** ([src/answers.stet](src/answers.stet), [src/phrases.stet](src/phrases.stet), [src/answer_sheets.stet](src/answer_sheets.stet)):
- A phrase that has no doubt, or no answer, keeps its findings as they are. An answered one has none
  left to review.
- A replaced or dropped phrase has one finding, which covers exactly that phrase, names its answer
  and has that answer's characters. A kept one has its own findings, with each review marked as kept.
- A second answer for a phrase never replaces the first, and is refused exactly if their outcomes differ.
- A typed-out replacement with no consonant is refused if its phrase has one.

Those last two are proved of the checks themselves. It's only tested that every answered row of a
sheet goes through the checks on answers, and is checked against its own phrase.

**Proved of the questions** ([src/questions.stet](src/questions.stet)):
- A piece's questions are exactly its phrases that have a doubt left for review.
- Joining two pieces' questions, and sorting them for the sheet, neither loses a phrase nor adds one.

**Proved of a piece** ([src/survey.stet](src/survey.stet), [src/pieces.stet](src/pieces.stet)):
- It's refused exactly when it isn't UTF-8, isn't strict CSV, or has a row that's neither blank nor
  as wide as the header.
- Once the answers are applied, it keeps exactly the findings that are in the chosen columns below
  their headings, each with its listing's line.
- It changes only by those repairs and decisions, and every other byte is kept. It's still UTF-8.
  Unless `drop` empties one of its rows, it has the same commas, quotes, line endings and other ASCII.
- While the file stays the same, the pieces have all of its bytes in order, and each knows its first
  line. A piece ends with a row or with the file, unless it has a mistake in its CSV.

**Proved of the identical names** ([src/identical.stet](src/identical.stet)):
- The index of repaired names has exactly the names that it's given, and knows which of them were
  typed in more than one way. The second pass finds a name exactly when it's in that index.
- Two different names, or two spellings of one, are never mistaken for each other there.

**Proved of saving** ([src/main.stet](src/main.stet), [src/saving.stet](src/saving.stet)):
- Only `--out` and `--ask` are saved, and only after the system has said that neither is the listings,
  the table or an answer sheet. A save only succeeds if the system has said so again.
- `--out` is only saved after the `--ask` file, if there is one, has passed the check for answers. A
  save of `--ask` only succeeds if it has passed again. What that check finds is only tested.
- A file is saved either by the library's all-or-nothing save, or piece by piece in a hidden draft.
  The draft only replaces the file after the listings have been accepted, no write or sync has failed,
  and it has been cut to size. If it can't replace the file, the save fails.
- The steps come in this order, and each only starts if those before it reported no failure: checking
  the listings and saving `--out`, saving `--ask`, and printing. The sheet and the report come from one
  check of the file.

**Checked as it runs:**
- The table permits each repaired cluster. If it doesn't, the cluster goes to review.
- A second check of repaired clusters and their close neighbors would find only the doubts that were
  left. If not, they're judged as one cluster. Only these first two checks are proved never to be skipped.
- The table finds nothing in an answer's characters, and a phrase that's dropped is all marks. If
  not, the answer is refused.
- Each piece goes to the output straight after the one before it in the file, and on several cores,
  the last piece that was cut is the last one written. If not, the run panics and keeps the old file.

**Only tested:**
- That clear slips get a repair and not a review, and the other reasons. An independent model checks
  the repairs, but only for the standard table ([src/model.tests](src/model.tests)).
- That clusters are no longer than they have to be, and that a line of the table changes nothing in a
  phrase that never has its sequence, with generated tables ([src/clusters.tests](src/clusters.tests)).
- Reading the table, the sheets and the header row, where a cell's text starts and ends, which rows
  `drop` empties, and the words and line of a refusal.
- The sheet's rows, with their suggestions, counts and order. That a whole file's sheet asks about
  exactly its report's reviews, that answering all of them leaves nothing to review, and that a second
  run with the same answers changes nothing ([src/survey.tests](src/survey.tests)).
- What each save writes: that `--out` gets the repaired listings, and `--ask` gets what `--questions`
  prints. That `--ask` changes nothing else, and telling whether it's the same file as `--out`.
- That `--ask` never replaces a sheet that holds an answer, even one that's saved during the run. One
  that's saved between the last look and the moment that the new sheet takes its name is still lost.
- The report's rows and the exit code. Which names are recorded as repaired, which cells the second
  pass is given, and putting the listings that it finds into numbered groups.
- That the pieces add up to the whole: a run on several cores gives the same file, report and
  refusals as a plain run ([src/plain.tests](src/plain.tests)), wherever the pieces end. That a
  second run over a *file* makes no repairs rests on this too.
- That a link that changes during a run can't lead a save to an input.
- After a kill, a power cut or a failing disk, each output is the old file or the whole new one.
- If the listings change during a run, the file and the report are those of one version. A change is
  noticed by the file's size and time, so one that keeps both is missed.
- The built program gives the known answers for a million listings, and for a round trip of two
  million with 20,000 answers. Long tables cost it little time ([test/large.py](test/large.py)).
