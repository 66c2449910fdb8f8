# Notes

## Open questions
With these two answers, a slip in the records can leave treated birds shown as clear, with no
warning.
- **Does the file's order settle which of a day's transfers came first?** Taken as yes. Say that
  treated birds go from A to B, and birds then go from B to C on the same day. If the rows are the
  other way round and B had birds of its own, C is shown as clear. A forgotten move from A to B gets
  that order from a correction's `add`. The alternative is to pass restrictions along a day's
  transfers in any order, which would also hold back birds that really left first.
- **Are names that look alike different cohorts?** Taken as yes, whether they differ in case, in
  alphabet or by a mark that's hard to see. So treated birds that are moved to `East` start a new
  cohort, and `east` stays clear. The alternative is to refuse a name that differs from another only
  in case, or to have each cohort declared before it's used.

On these, the program takes the answer that keeps treated food off the market.
- **Is the last day of a withdrawal period restricted?** Taken as yes, since records have no time of
  day. A treatment on 1 March with 7 days restricts through 8 March, and one with 0 days restricts
  on 1 March itself.
- **Does emptying a cohort lift its restriction?** Taken as no. Birds that go into it before the end
  date are restricted too, so an unrelated group needs a new name.
- **May a cohort with no birds be treated?** Taken as no, though the spec only names negative counts
  as a reason to refuse. Such a record is usually a wrong name or date, and accepting it would leave
  the birds that were really treated looking fit to sell.
- **Do meat and eggs have separate periods?** Taken as no. If a label gives two, enter the longer.
- **May a name hold an invisible character?** Taken as no, since a clear cohort could then print the
  same as a restricted one. That also refuses the joiners that some Persian and Indic words and some
  emoji use, so such a name has to be typed without them.

These don't affect a restriction.
- **May a correction mend an event file that's already impossible?** Taken as no, so it has to be
  mended by hand. The alternative is to take any correction that ends with a possible history.
- **Is there a longest name?** Taken as no. But a medicine's name is copied to each cohort that it
  reaches, and the table is as wide as its longest name, so one name of 100,000 letters among 10,000
  cohorts takes 1 GB of memory.

## Rules that must always hold
1. No cohort ever has fewer than zero birds, even partway through a day.
2. A cohort's count is what hatched or moved in, less what moved out, died or was culled. A transfer
   neither makes nor loses a bird.
3. Treated birds, and all that they've mixed with, are never shown as clear before the withdrawal
   period ends, wherever they've moved.
4. A restriction runs to the latest end date that reached the cohort and no further, and names the
   treatment that set that date.
5. After a correction, every answer is what it would have been if the records had always been right.
6. A correction is taken whole or not at all. A refusal names the conflicting event, and leaves the
   history and its file untouched.

## Other rules
- Ids and names are compared exactly, so `North` isn't `north`, and a Cyrillic `А` isn't a Latin
  `A`. They can't be empty, or hold control, invisible, private or unassigned characters.
- An id or a name is read, shown and saved in one spelling: with its accents composed (NFC), and one
  plain space between its words.
- Spaces around a cell's text are dropped. But a cell in quotes can't have any outside of them.
- An event has at least one bird, and a transfer goes to a different cohort.
- A withdrawal period has to end by 9999-12-31, and a count has to fit in a signed 64-bit number.
- A treatment covers its whole cohort, and chicks that hatch into a restricted cohort are restricted.
- If two treatments end on the same day, a cohort names the one that reached it first. If one
  transfer brings both, it names the one that the birds' last cohort did.
- An emptied cohort stays in the report with 0 birds. The report is sorted by the names' bytes.
- Blank rows are skipped, and a row can leave off its last cells if they're empty. A value in a
  column that doesn't apply is refused, since saving would lose it.
- Both commands refuse an event file that's impossible at any date, even a later one than is asked
  about.
- `correct` needs the event file to exist, if only as a header. It prints nothing when it succeeds,
  rewrites the file as plain CSV with LF line ends, and keeps no copy of what it replaced. It
  follows a symbolic link, but another hard link to the file keeps the old events.
