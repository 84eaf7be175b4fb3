# Reviews

## 2027-01-07, at 7b819cc
There are two bugs. Both need a table with more lookalikes than rules/thai.rules has. I found none
with that table, and none that loses data in `--ask`.

### Bugs
**1. Adding a lookalike spoils the repairs and suggestions of words that don't contain it.**
Add this line to rules/thai.rules, for เป้น typed in place of เป็น:

    lookalike U+0E40 U+0E1B U+0E49 U+0E19 -> U+0E40 U+0E1B U+0E47 U+0E19

Check these listings with `--ask`. In both, น has U+0E49 U+0E48 U+0E33. In the second, ม has U+0E48 twice.

    name
    แม่น้่ำ
    แม่่น้่ำ

The right answer is the one that the program gives without that line: the doubled mark on ม is
repaired, the two names form a group, and there's one question, with `1 แม่น่ำ 2 แม่น้ำ`. Neither name
has a lookalike. README.md says that a cluster is a character and its marks, with any lookalike around
them, and NOTES.md that the rest of a doubtful name is still repaired.

The program reviews ม and น as one cluster. It makes no repair, lists no group, and asks two questions.
Each offers `1 แมน้ำ 2 แม่น่ำ`, so the right spelling is missing, and the first has lost the correct tone
mark on ม. If both are answered `keep`, it exits with 0, and the saved file still has the doubled mark.

**2. A long table turns a second's work into a minute's.**
Add lookalikes to rules/thai.rules for a tone mark that's typed one key early or late. A lookalike
can't name a class, so that takes 1,232 lines:

    cp rules/thai.rules long.rules
    python3 - >> long.rules <<'END'
    for c in sorted(set(range(0xE01, 0xE2F)) - {0xE24, 0xE26}):
        for t in range(0xE48, 0xE4C):
            late = [(c, v, t, c, t, v) for v in (0xE30, 0xE32)]
            early = [(v, t, c, v, c, t) for v in range(0xE40, 0xE45)]
            for codes in late + early:
                print("lookalike U+%04X U+%04X U+%04X -> U+%04X U+%04X U+%04X" % codes)
    END

Then run the two million listings of README.md's "Speed" with that table. It should take seconds, since
the report and the sheet have just as many rows as with the standard table, which takes 1.1 seconds.
It took 62 seconds on four cores, and four minutes of processor time. The table has no stated limit.

### For the owner to decide
I saw each of these happen. All but the last are gaps that README.md or NOTES.md names.
- **Answers typed into the `--ask` file are erased by the next run,** with no warning. Giving that file
  to `--answers` too is refused, so a reviewer's work is only safe under another name.
- **A number typed on a Thai keyboard can still become the name.** The new rule only covers a phrase
  with a consonant. `ซอย ๒่` is offered `1 ๒`, and the answer `๑` saves `ซอย ๑`, which is another street.
  `Villa ่ Inn` is offered `1 drop`, and `ๅ` saves `Villa ๅ Inn`. And any one consonant passes, so `ภ`,
  the 4 key, renames `บ้่านสวน` to `ภ`.
- **`--ask f > f` loses the report** with no warning, and `--ask f >> f` also loses what f held.
- **A change that keeps the listings' size and time gives a mixed file.** I changed the first and last
  rows during a run, and put the time back. The saved file had the old first row and the new last one.
- **If `--ask` is a link, a failed save names only the link's target,** though the ticket says to name
  FILE. With `latest.csv` linked to `d/week1.csv`, the error was `d/week1.csv: it's too large`. A link
  into a missing folder is named, but as "access is denied", and after an extra line of advice.

### What I tried
- 2,000 generated files of up to 60,000 rows, with four tables, against a plain version in Python that
  cuts clusters as the program does. They had quotes, CR LF, blank lines, control characters and other
  scripts. Each went through two rounds of answers, and a second run over each saved file. The reports,
  sheets, saved files and exit codes all agreed.
- `--ask` onto each of: the listings, an answered sheet, `--out`, hard, dangling and looping links,
  pipes, devices, folders, and long or non-UTF-8 names. A write that fails midway, and a lost report.
- 300 runs that were killed, ran beside another, or had their listings replaced, cut short, extended
  or removed. Each output was always the old file or a whole new one.
- The edges of the consonant rule and of numbered answers, and the sheet and report piped back in.
- Cells of 30 MB, two million columns, four million listings in one group, and 1.5 million questions
  with all their answers. Each took under two seconds.
- Five slips in a copy of the code, which all passed `stet prove`: not checking a numbered answer,
  checking an answer against itself in place of its phrase, skipping the `--out` save, saving an
  empty sheet, and leaving out later pieces' questions. README.md's words ruled out the first three.
