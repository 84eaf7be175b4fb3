# Notes

## Open questions
- **Which columns should be repaired?** The spec speaks of listings, and of names that miss searches.
  Changing an id or a photo's address would break it, so only the name is checked unless the user
  adds other columns.
- **What is a clear case?** The spec names one doubtful case, two different tone marks. Here a slip
  is clear if dropping repeated marks, putting marks in order and replacing lookalikes gives text
  that the table permits. All else goes to review. A Thai reader should look over rules/thai.rules.
- **May a table leave marks out?** Here it's refused unless all 16 characters that sit above or below
  a consonant are marks, since one that counted as a letter could hide a second tone mark. The
  alternative is to add them silently, and send each use of them to review. Sara am may be a letter,
  as it is in Unicode, and then a tone mark after it isn't the consonant's.
- **Do names that were identical already count as becoming identical?** Here they are listed only
  if a repair joins another spelling to them.
- **May my listings be edited in place during a run, with their size and time kept?** Such a change is
  missed, and the output can then mix two versions. Watching the file's status time would catch it,
  but then a mere chmod or rename would restart the run, and after a rename that would fail.
- The spec gives no file formats and no exit codes. README.md has the ones that were chosen.

## What must always hold
1. When a consonant carries two different tone marks, I'm asked to review it, and they are left
   alone, whatever my table says.
2. Correct text is unchanged, and so is every byte of my file outside a reported repair.
3. A second run makes no repairs.
4. The findings are those of a plain character-by-character check.
5. A repair never guesses: no character is lost or invented, except as my table's lookalikes say.
6. Names are listed as identical exactly when the repairs made different spellings the same.
7. My input is never overwritten, and I never get half of a repaired file.

## Other rules that a user would notice
- A doubtful cluster is left whole, even its doubled marks. The rest of that name is still repaired.
- Lookalikes that overlap, as in three sara e, go to review, as does one whose replacement is another.
- A cluster with several slips has one row. A lookalike is named first, and then a doubled mark.
- A table is refused for one mistake, such as a character in two classes, a repeated lookalike, or an
  order that lets a mark follow its own class or a later one. Its classes are checked first.
- Listings that aren't UTF-8 or strict CSV, or have a row of the wrong length, are refused, and
  nothing is saved. Blank lines, CR LF and a byte-order mark are accepted and kept.
- Listings that change during a run are read again, so the repaired file and the report agree.
- A chosen heading has to match exactly one column. Headings are never repaired.
- A row's `line` is the line of the file where its listing starts.
- Names are compared exactly, with their spaces and case. Groups are numbered by their first lines.
- The report's `text` is the cell as typed, cut to about 30 Thai characters on each side of the
  slip. For an identical name, it's the whole repaired name.
- The report is safe to open: it starts with a byte-order mark for Excel, shows control characters
  as U+FFFD, and puts a ' before what a spreadsheet would run. The repaired file gets none of that.
- `--out` can't be an input or a pipe. It's replaced if it exists, and is saved before the
  report is printed, so it's complete even if the report is lost. A replaced file keeps its
  permissions, and a new one gets the usual ones.
- A run that's interrupted leaves a hidden `.saving~` file beside `--out`, which the next save removes.
- If the report is redirected to the same file as `--out`, the repaired listings replace it unnoticed.
- A report that can't be written makes the exit code 2. If its reader closes the pipe, as `head` does,
  the run ends quietly with 141.
