# Notes

## What must always hold
1. When a consonant carries two different tone marks, I'm asked to review it, and they are left
   alone, whatever my table says. Only a person's answer overrides that.
2. Correct text is unchanged, and so is every byte of my file outside a reported repair or decision.
3. With any table, a second run over the saved file, with the same answers, changes nothing. This
   outranks rule 11: if a second run would still find something new, the whole stretch is one cluster,
   as far as a character that's no mark and is in none of the table's sequences. An unused line can
   lengthen that.
4. The findings are those of a plain character-by-character check.
5. A repair never guesses: no character is lost or invented, except as my table's lookalikes or a
   person's answer say.
6. Names are listed as identical exactly when the repairs and answers made different spellings the same.
   So those that were identical already are listed only if another spelling joins them.
7. A save never replaces one of my inputs, which include the answer sheets, and `--ask` never replaces
   a sheet that holds an answer. Whatever goes wrong, each of `--out` and `--ask` is as it was, or is
   the whole new file. `--out` is saved first, then `--ask`, and only then is anything printed.
   So an `--ask` file that the system won't let the run read is refused, since it may hold answers. One
   that gets answers during the run is refused too, though `--out` has been saved by then.
8. An answer changes only its own phrase, exactly as the reviewer said, and is always reported. Every
   unanswered doubt stays untouched and in review.
9. Once I've answered every question, nothing is left to review.
10. The sheet that `--ask` saves asks about exactly the doubts that the same run leaves for review.
11. A `lookalike` or `doubtful` line changes nothing in the findings of a phrase that doesn't have its
    sequence, as typed or at any step of its repair. The saved phrase is such a step, and so are the
    next run's steps on it. A doubt is saved as typed, so a repair that would complete a sequence with
    it joins that doubt's review.

## Other rules that a user would notice
- A table may call sara am a letter, and then a tone mark after it isn't the consonant's.
- A doubtful cluster is left whole, even its doubled marks. The rest of that name is still repaired.
- Lookalikes that overlap, as in three sara e, go to review, as does one whose replacement is another.
- Neighbors take each step of their repair together, so a sequence doesn't join them if it needs one
  as typed and the other repaired. The steps count even for a cluster that ends up in review.
- A lookalike whose replacement starts with a mark is in one cluster with the character before it.
- A cluster with several slips has one row. A lookalike is named first, and then a doubled mark.
- A table is refused for one mistake, such as a character in two classes, a repeated lookalike, or an
  order that lets a mark follow its own class or a later one. Its classes are checked first.
- Listings that aren't UTF-8 or strict CSV, or have a row of the wrong length, are refused, and
  nothing is saved. Blank lines, CR LF and a byte-order mark are accepted and kept.
- A chosen heading has to match exactly one column. Headings are never repaired.
- A row's `line` is the line of the file where its listing starts.
- Names are compared exactly, with their spaces and case. Groups are numbered by their first lines.
- The report's `text` is the cell as typed, cut to about 30 Thai characters on each side of the
  slip. For an identical name, it's the whole repaired name.
- The report is safe to open: it starts with a byte-order mark for Excel, shows control characters
  as U+FFFD, and puts a ' before what a spreadsheet would run. The repaired file gets none of that.
- `--out` and `--ask` can't be pipes. A replaced file keeps its permissions, and a new one gets the
  usual ones. An interrupted run leaves a hidden `.saving~` file beside it, which the next save removes.
- A report that can't be written makes the exit code 2. If its reader closes the pipe, as `head` does,
  the run ends quietly with 141.
- A sheet's phrases get their clear repairs too, before they're compared or their answers checked.
- A sheet's cells aren't trimmed, and case matters, so `Keep`, `2.0` and a lone space are refused. So is
  an answer with an empty phrase, and a sheet that has `phrase`, `answer` or `suggestions` twice.
- A number chooses what follows that number in `suggestions`, up to the next number. It has to be
  there just once.
- For `drop` and for suggestions, a mark is whatever the table calls one. But the table has no say in
  what counts as an answer's consonant, and spelling out one of the suggestions doesn't excuse its lack.
- An answer's `FILE` is the sheet's name as it was given, and its `LINE` is where its row starts.
- A question's `count` includes each time that its phrase occurs in one cell.
