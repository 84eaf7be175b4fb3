# Notes

## Open questions
- **Which columns should be repaired?** The spec speaks of listings, and of names that miss searches.
  Changing an id or a photo's address would break it, so only the name is checked unless the user
  adds other columns.
- **What is a clear case?** The spec names one doubtful case, two different tone marks. Here a slip
  is clear if dropping repeated marks, putting marks in order and replacing lookalikes gives text
  that the table permits. All else goes to review. A Thai reader should look over rules/thai.rules.
- **Do names that were identical already count as becoming identical?** Here they are listed only
  if a repair joins another spelling to them.
- The spec gives no file formats and no exit codes. README.md has the ones that were chosen.

## What must always hold
1. When a consonant carries two different tone marks, I'm asked to review it, and they are left
   alone, whatever my table says.
2. Correct text is unchanged, and so is every byte of my file outside a reported repair.
3. A second run makes no repairs.
4. The findings are those of a plain character-by-character check.
5. A repair never guesses: no character is lost or invented, except as my table's lookalikes say.
6. Names are listed as identical exactly when the repairs made different spellings the same.
7. My input is never overwritten, and I never get half of a repaired file.
