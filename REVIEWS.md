# Reviews

## 2027-01-07, at 7b819cc
There are two bugs. Both need a table with more lookalikes than rules/thai.rules has. I found none
with that table, and none that loses data in `--ask`.

### Bugs
**1. Adding a lookalike spoils the repairs and suggestions of words that don't contain it.**
Add this line to rules/thai.rules, for เป้น typed in place of เป็น:

    lookalike U+0E40 U+0E1B U+0E49 U+0E19 -> U+0E40 U+0E1B U+0E47 U+0E19

Check these listings with `--ask`. In both, น has U+0E49 U+0E48 U+0E33. In the second, ม has U+0E48 twice.

    name
    แม่น้่ำ
    แม่่น้่ำ

The right answer is the one that the program gives without that line: the doubled mark on ม is
repaired, the two names form a group, and there's one question, with `1 แม่น่ำ 2 แม่น้ำ`. Neither name
has a lookalike. README.md says that a cluster is a character and its marks, with any lookalike around
them, and NOTES.md that the rest of a doubtful name is still repaired.

The program reviews ม and น as one cluster. It makes no repair, lists no group, and asks two questions.
Each offers `1 แมน้ำ 2 แม่น่ำ`, so the right spelling is missing, and the first has lost the correct tone
mark on ม. If both are answered `keep`, it exits with 0, and the saved file still has the doubled mark.

**2. A long table turns a second's work into a minute's.**
Add lookalikes to rules/thai.rules for a tone mark that's typed one key early or late. A lookalike
can't name a class, so that takes 1,232 lines:

    cp rules/thai.rules long.rules
    python3 - >> long.rules <<'END'
    for c in sorted(set(range(0xE01, 0xE2F)) - {0xE24, 0xE26}):
        for t in range(0xE48, 0xE4C):
            late = [(c, v, t, c, t, v) for v in (0xE30, 0xE32)]
            early = [(v, t, c, v, c, t) for v in range(0xE40, 0xE45)]
            for codes in late + early:
                print("lookalike U+%04X U+%04X U+%04X -> U+%04X U+%04X U+%04X" % codes)
    END

Then run the two million listings of README.md's "Speed" with that table. It should take seconds, since
the report and the sheet have just as many rows as with the standard table, which takes 1.1 seconds.
It took 62 seconds on four cores, and four minutes of processor time. The table has no stated limit.

### For the owner to decide
I saw each of these happen. All but the last are gaps that README.md or NOTES.md names.
- **Answers typed into the `--ask` file are erased by the next run,** with no warning. Giving that file
  to `--answers` too is refused, so a reviewer's work is only safe under another name.
- **A number typed on a Thai keyboard can still become the name.** The new rule only covers a phrase
  with a consonant. `ซอย ๒่` is offered `1 ๒`, and the answer `๑` saves `ซอย ๑`, which is another street.
  `Villa ่ Inn` is offered `1 drop`, and `ๅ` saves `Villa ๅ Inn`. And any one consonant passes, so `ภ`,
  the 4 key, renames `บ้่านสวน` to `ภ`.
- **`--ask f > f` loses the report** with no warning, and `--ask f >> f` also loses what f held.
- **A change that keeps the listings' size and time gives a mixed file.** I changed the first and last
  rows during a run, and put the time back. The saved file had the old first row and the new last one.
- **If `--ask` is a link, a failed save names only the link's target,** though the ticket says to name
  FILE. With `latest.csv` linked to `d/week1.csv`, the error was `d/week1.csv: it's too large`. A link
  into a missing folder is named, but as "access is denied", and after an extra line of advice.

### What I tried
- 2,000 generated files of up to 60,000 rows, with four tables, against a plain version in Python that
  cuts clusters as the program does. They had quotes, CR LF, blank lines, control characters and other
  scripts. Each went through two rounds of answers, and a second run over each saved file. The reports,
  sheets, saved files and exit codes all agreed.
- `--ask` onto each of: the listings, an answered sheet, `--out`, hard, dangling and looping links,
  pipes, devices, folders, and long or non-UTF-8 names. A write that fails midway, and a lost report.
- 300 runs that were killed, ran beside another, or had their listings replaced, cut short, extended
  or removed. Each output was always the old file or a whole new one.
- The edges of the consonant rule and of numbered answers, and the sheet and report piped back in.
- Cells of 30 MB, two million columns, four million listings in one group, and 1.5 million questions
  with all their answers. Each took under two seconds.
- Five slips in a copy of the code, which all passed `stet prove`: not checking a numbered answer,
  checking an answer against itself in place of its phrase, skipping the `--out` save, saving an
  empty sheet, and leaving out later pieces' questions. README.md's words ruled out the first three.

## 2027-01-07, a second review, at 34a93fd
I looked where the first review didn't, and found no new bug. The code hasn't changed since that
review, so its two bugs are still open.

### For the owner to decide
I saw each of these happen, with rules/thai.rules unless I say otherwise. The worst come first.
- **An export that's still being written is saved in part, with no warning.** I ran the program while
  rows were being appended. It read the file a second time, replaced a complete `--out` with 8,085 of
  the 17,000 lines, and exited with 1, as usual. README.md allows it, since that's "one version".
- **No answer can mend a mark that's cut off from its consonant.** Put a zero-width space (U+200B)
  after the first letter of `บ้านสวน` and of `ร้านสวน`. Both become one question, about `้านสวน`, whose
  `text` shows only the first name, with the space still invisible. Its one suggestion deletes the
  correct tone mark. The natural answer, `บ้านสวน`, saves `บบ้านสวน` and `รบ้านสวน`, each still with its
  U+200B, and exits with 0.
- **Sara ue typed as sara i and nikhahit gets only wrong suggestions.** `บิํงกาฬ`, for บึงกาฬ, is offered
  `1 บิงกาฬ 2 บํงกาฬ`. Adding `lookalike U+0E34 U+0E4D -> U+0E36` repairs it, but not when a tone mark
  follows: `ผิํ้งหลวง`, for ผึ้งหลวง, is then offered `1 ผิ้งหลวง 2 ผึงหลวง`. A lookalike for those three
  marks is refused in the order in which they're typed, and adding it in sorted order doesn't help.
- **A second `--name`, `--rules` or `--out` replaces the first, with no warning.** With
  `--name name --name alias`, a doubt in `name` goes unreported, and the run exits with 0.
- **A cluster takes in every sara aa after its marks, even with no lookalike there.** README.md's
  sample shows that, but its definition of a cluster doesn't. So `ป่่า้ตอง` (U+0E48 twice, and U+0E49
  after า) keeps its doubled mark, even after `keep`, and isn't grouped with `ป่า้ตอง`, while `โต๊๊ะ้`
  gets its repair. `บ้า้้น` (U+0E49 twice more after า) is offered only `1 บาน`, and not บ้าน.
- **A sheet or a table that's cut short can pass.** With only the columns `phrase` and `answer`, a last
  answer that's cut from `บ้านสวน` to `บ้าน` becomes the name. With just the table's first 27 lines,
  `โรงเเรม` passes.
- **The private-use tone marks of older Thai fonts pass,** and a table can't name them. `ป่าตอง` with
  U+F705 for its tone mark isn't reported, nor is one with U+F706 as a second tone mark.
- **Three ways get past the guard on inputs.** `>> listings.csv` adds the report to the listings.
  `cat f | thai-slips /dev/stdin --ask f` replaces f with the sheet. And if an interrupted run's
  `.saving~` file is given as the listings, with the same `--out`, even a refused run deletes it.

### What I tried
- Every string of up to three characters of the Thai block, and of up to six from twelve chosen ones:
  5.4 million names. I compared them with a Python model that joins clusters only at a real lookalike.
  The same names needed review, and the saved names differed only by the sara aa case above. The groups
  and the questions' counts fitted the saved file. Answering all 3.7 million questions with their first
  suggestion, or their last, or `keep` where there was none, left no review and nothing for a second run.
- 6,634 real Thai texts, from programs' messages and place names. None had a finding.
- 160,000 slips made in those texts' phrases. Every doubled mark, swapped pair of marks, double sara e
  for sara ae, and nikhahit and sara aa for sara am came back as the original. Every pair of different
  tone marks was left alone, with the original among its suggestions.
- 1,500 random tables, of which 1,113 were accepted and went through a round trip and a second run.
  The listings, table and sheet cut at every byte, and with 3,600 random edits. Nothing panicked.
- An input pipe, an output pipe and a stopped process that each waited 130 seconds, and 150 runs that
  were sent SIGINT, SIGTERM or SIGHUP. Each saved file was the old one or the whole new one.
- Closed, full and non-blocking standard output, a limit on file size, 1 to 256 cores, and a run under
  Valgrind, which hides AVX-512. With 16 open files or fewer allowed, the exit code can be 102, not 2.
- A million answered phrases in one cell, clusters of six million characters, 100 million blank lines,
  two million groups, and 5,000 `--answers`. Each took under two seconds.
