# Notes

## Open questions
None.

## Rules that must always hold
1. No cohort ever has fewer than zero birds, even partway through a day.
2. A cohort's count is what hatched or moved in, less what moved out, died, was culled or was sold
   for meat. A transfer neither makes nor loses a bird.
3. Treated birds, and all that they've mixed with, are never shown as clear for a product before its
   withdrawal period ends, wherever they've moved.
4. A restriction runs to the latest end date for its product that reached the cohort since it last
   started afresh, and no further, and names the treatment that set that date.
5. After a correction, every answer is what it would have been if the records had always been right.
6. A correction is taken whole or not at all. A refusal names the conflicting event, and leaves the
   history and its file untouched.
7. Only a possible history is ever saved.
8. Reordering a day's transfers, in a history that stays possible, never changes whether a cohort is
   restricted, or through what date.
9. No accepted history has two cohorts whose names differ only in case.
10. A sale is listed for recall exactly when its cohort was restricted for that product that day,
    however late or in whatever order the records came.
11. No correction puts a sale on the list without telling the user.
12. Without `--product`, a cohort is shown as clear only if both its meat and its eggs are.
13. A new flock in a cohort that stood empty is restricted only by what it brought, was given or has
    since mixed with.
14. Starting afresh never changes a count, or whether a history is accepted.
15. A `replace` never changes an event's kind, or an egg period that its file has no column for. (An
    empty `egg_days` stays empty, and so goes on following the meat period.)

## Other rules
- Ids, medicines and buyers are compared exactly, so the id `T1` isn't `t1`.
- Two cohorts' names differ only in case even if just one has a composed form, as with Greek `ΐ` or
  `ᾴ` and its capital. But `ᾴ` isn't `άι` or `ΆΙ`, with a whole iota, just as `ß` isn't `ss`.
- If an event has a second spelling and another conflict too, the refusal gives the spellings.
- An id or a name can't be empty, or hold control, invisible, private or unassigned characters. That
  includes the joiners that some Persian and Indic words and some emoji use.
- A name has no longest length. A medicine's is copied to each cohort that it reaches, and the table
  is as wide as its longest name, so one of 100,000 letters among 10,000 cohorts takes 1 GB.
- An id or a name is read, shown and saved in one spelling: with its accents composed (NFC), and one
  plain space between its words.
- Spaces around a cell's text are dropped. But a cell in quotes can't have any outside of them.
- An event has at least one bird or egg, and a transfer goes to a different cohort.
- Both of a treatment's periods have to end by 9999-12-31, and a count has to fit in a signed 64-bit
  number.
- An `egg_days` is saved as it was given, so one that equals `withdrawal_days` still needs the
  longer header. `none` is written in lower case.
- `--product` can only be given once.
- A cohort that birds only pass through is restricted that day, and starts afresh on the next.
- A treatment covers its whole cohort, and chicks that hatch into a restricted cohort are restricted.
- If two treatments end on the same day, a cohort names the one that reached it first since it last
  started afresh. If one transfer brings both, it names the one that the birds' last cohort did.
- For such a tie, a day's transfers count in the file's order. A treatment that only gets to a
  cohort against that order arrives after that day's others. If several transfers bring such
  treatments, the cohort names the one whose id sorts first by its bytes.
- An emptied cohort stays in the report with 0 birds. The report is sorted by the names' bytes.
- Blank rows are skipped, and a row can leave off its last cells if they're empty. A value in a
  column that doesn't apply is refused, since saving would lose it.
- `show` refuses an event file that's impossible at any date, even a later one than is asked about.
- `correct` takes any correction that ends with a possible history, whatever conflicts the file had.
  If one remains, it names the first conflicting event of the corrected records. A file that can't
  be read, or that uses an id twice, has to be mended by hand.
- `correct` needs the event file to exist, if only as a header. It rewrites the file as plain CSV
  with LF line ends, and keeps no copy of what it replaced. It follows a symbolic link, but another
  hard link to the file keeps the old events.
- If a correction changes the recall list, and then saving or printing fails, `correct` exits with
  2, says whether it was or may have been saved, and says to run `recall`.
