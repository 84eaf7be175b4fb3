# thai-slips

Finds doubled and misordered Thai marks that look right on screen, but stop hotel names from
matching searches. It repairs the clear cases, reports the doubtful ones for review, and lists the
names that become identical.

    stet build -o tmp/thai-slips
    tmp/thai-slips sample/listings.csv --rules rules/thai.rules --out tmp/repaired.csv

That saves the repaired listings, and prints this report as CSV:

    action,line,column,reason,typed,repaired,text
    repair,3,name,lookalike,U+0E40 U+0E40,U+0E41,โรงเเรมแม่นํ้า
    repair,3,name,lookalike,U+0E19 U+0E4D U+0E49 U+0E32,U+0E19 U+0E49 U+0E33,โรงเเรมแม่นํ้า
    repair,4,name,misordered marks,U+0E17 U+0E48 U+0E35,U+0E17 U+0E35 U+0E48,ท่ีพักริมทะเล
    repair,5,name,doubled mark,U+0E1B U+0E48 U+0E48 U+0E32,U+0E1B U+0E48 U+0E32,บ้านป่่าตอง
    review,6,name,two different tone marks,U+0E1A U+0E49 U+0E48 U+0E32,,บ้่านสวน
    identical,2,name,group 1,,,โรงแรมแม่น้ำ
    identical,3,name,group 1,,,โรงแรมแม่น้ำ

The listings are CSV in UTF-8, with a header row. The column `name` is checked. `--name COLUMN`
chooses another, and `--also COLUMN` checks one more. Without `--out`, you only get the report.
The exit code is 0 if nothing needs review, 1 if something does, and 2 if the run couldn't finish.

## The table
[rules/thai.rules](rules/thai.rules) is a table for standard Thai, which you can use or adapt.
Characters are written as code points from U+0E00 to U+0E7F, and `#` starts a comment.

| Line | Meaning |
|-|-|
| `class consonant U+0E01-U+0E23 U+0E25` | A class of characters that can carry marks |
| `marks tone U+0E48-U+0E4B` | A class of marks. Declare these in the order in which they're typed, with the four tone marks in one class |
| `order tone after consonant above` | The classes that may come before this mark: what carries it, and the other marks on that |
| `lookalike U+0E40 U+0E40 -> U+0E41` | A sequence to replace. Write its marks once each and in order, and it's repaired in any order |
| `doubtful U+0E24 U+0E32` | A sequence to send for review |

Text is judged a *cluster* at a time: a character and its marks, with any lookalike around them. If
a cluster breaks the table, its repeated marks are dropped, the rest are put in order, and its
lookalikes are replaced. If the table permits the result, that's the repair. If not, the cluster is
left as it is for review. It isn't a spelling checker, so a wrong mark in a permitted place passes.

## Speed
Two million listings (1.1 GB), with three columns checked, the repaired file saved and the report
sent to a file, take 0.7 to 1.0 seconds and 34 MB of memory on four cores of a 2.1 GHz Xeon. The
disk sets that time: a bare copy and sync of the file takes 0.6 to 0.9 seconds there. Replacing an
earlier output adds about 0.3 seconds, to free it. Without `--out`, a run takes under 0.5 seconds.

    python3 bench/export.py 2000000 > tmp/export.csv
    tmp/thai-slips tmp/export.csv --rules rules/thai.rules --also address --also description \
      --out tmp/repaired.csv > tmp/report.csv

- The file is cut into pieces of whole rows, which are checked on every core
  ([src/survey.stet](src/survey.stet)). `STET_CORES` sets how many.
- [src/screen.stet](src/screen.stet) classifies 64 bytes at a time by vector lookups, and shifts the
  masks by one character to reveal forbidden neighbors. Only those clusters are judged. The cells
  are found, and the UTF-8 is checked, by vector code too.
- The repaired file goes to the disk while it's being written ([src/saving.stet](src/saving.stet)).
  Meanwhile a second pass over the listings finds the names that match a repaired one.
- Memory grows with the findings and the longest row, and not with the file. But listings that come
  through a pipe are held whole, and an `--out` that's a link is written from one core.

## What's proved, and what's tested
**Proved,** for any cluster and any table once it's read:
- A cluster with two different tone marks in one run of marks gets a review, and never a repair.
- A cluster gets no finding exactly when the table permits it.
- A repair that's reported as a doubled mark or misordered marks loses no character but repeats, and
  brings in no new one.

It's also proved that the command only writes a file through one of two saves, and only after asking
whether that file is one of its inputs. The answer to that question is only tested. One save is the
library's all-or-nothing one. The other writes to the library's hidden draft of the file, and is
proved to succeed only if that draft was committed.

**Checked on every repair,** with a proof that the check can't be skipped: the table permits the
repaired cluster, so judging it again finds nothing.

**Only tested:**
- The findings match a plain character-by-character check, both an independent model of standard
  Thai and, for generated tables, a check of every cluster with no vector code. That covers the
  screen, the cutting of text into clusters, and which repair is chosen.
- A second run over a whole file makes no repairs, and every byte outside a repair is kept.
- Reading the table and the CSV, the report, and the list of identical names.
- A run in pieces on several cores gives the same file, report and refusals as a plain run over the
  whole file ([src/plain.tests](src/plain.tests)), wherever the pieces end.
- After a kill, a power cut or a failing disk, the output is the old file or the whole new one.
- The built program gives the known answers for a million listings ([test/large.py](test/large.py)).
