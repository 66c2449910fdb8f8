# Notes

## Rules that must always hold
1. A cohort's count is what hatched or moved in, less what moved out, died, was culled or was sold
   for meat. It's never below zero, even partway through a day, and a transfer neither makes nor
   loses a bird.
2. Treated birds, and all that they've mixed with, are never shown as clear for a product before its
   withdrawal period ends, wherever they've moved. Without `--product`, a cohort is shown as clear
   only if both its meat and its eggs are.
3. A cohort is restricted only by what it was given, or what birds have brought to it, since it last
   started afresh. The restriction runs to the latest of those end dates for its product, and no
   further, and names the treatment that set that date.
4. Reordering a day's transfers, in a history that stays possible, never changes whether a cohort is
   restricted, or through what date.
5. No accepted history has two cohorts whose names differ only in case.
6. A sale is listed for recall exactly when its cohort was restricted for that product that day,
   however late or in whatever order the records came.
7. After a correction, every answer is what it would have been if the records had always been right.
8. A correction is taken whole or not at all, and only a possible history is ever saved. A refusal
   names the conflicting event, and leaves the history and its file untouched.
9. No correction puts a sale on the recall list without telling the user.
10. A `replace` never changes an event's kind, or an egg period that its file has no column for. (An
    empty `egg_days` stays empty, and so goes on following the meat period.)

## Other rules

### Names
- Ids, medicines and buyers are compared exactly, so the id `T1` isn't `t1`.
- An id or a name is read, shown and saved in one spelling: with its accents composed (NFC), and one
  plain space between its words.
- An id or a name can't be empty, or hold control, invisible, private or unassigned characters. That
  includes the joiners that some Persian and Indic words and some emoji use.
- A name has no longest length. A medicine's is copied to each cohort that it reaches, and the table
  is as wide as its longest name, so one of 100,000 letters among 10,000 cohorts takes 1 GB.
- Two cohorts' names differ only in case even if just one has a composed form, as with Greek `ΐ` or
  `ᾴ` and its capital. But `ᾴ` isn't `άι` or `ΆΙ`, with a whole iota, just as `ß` isn't `ss`.
- If an event has a second spelling and another conflict too, the refusal gives the spellings.

### Events and restrictions
- An event has at least one bird or egg, and a transfer goes to a different cohort.
- Both of a treatment's periods have to end by 9999-12-31, and a count has to fit in a signed 64-bit
  number.
- A treatment covers its whole cohort, and chicks that hatch into a restricted cohort are restricted.
- If two treatments end on the same day, a cohort names the one that reached it first since it last
  started afresh. If one transfer brings both, it names the one that the birds' last cohort did. A
  day's transfers count in the file's order here, and a treatment that only gets to a cohort against
  that order arrives after that day's others. If several transfers bring such treatments, the cohort
  names the one whose id sorts first by its bytes.

### Files
- Spaces around a cell's text are dropped. But a cell in quotes can't have any outside of them.
- Blank rows are skipped, and a row can leave off its last cells if they're empty. A value in a
  column that doesn't apply is refused, since saving would lose it.
- An `egg_days` is saved as it was given, so one that equals `withdrawal_days` still needs the
  longer header. `none` is written in lower case.

### Commands
- `show` sorts the cohorts by their names' bytes, and takes `--product` only once.
- `show` refuses an event file that's impossible at any date, even a later one than is asked about.
- If a conflict remains after a correction, `correct` names the first conflicting event of the
  corrected records. A file that can't be read, or that uses an id twice, has to be mended by hand.
- `correct` needs the event file to exist, if only as a header, and follows a symbolic link to it.
  It rewrites the file as plain CSV with LF line ends, and keeps no copy of what it replaced.
- If a correction changes the recall list, and then saving or printing fails, `correct` exits with
  2, says whether it was or may have been saved, and says to run `recall`.
