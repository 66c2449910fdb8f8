# Notes

## Open questions
Where the spec is silent on a restriction, the program takes the answer that keeps treated food off
the market.
- **Is the last day of a withdrawal period restricted?** Taken as yes, since records have no time of
  day. A treatment on 1 March with 7 days restricts through 8 March, and one with 0 days restricts
  on 1 March itself.
- **Does emptying a cohort lift its restriction?** Taken as no. Birds that go into it before the end
  date are restricted too, so an unrelated group needs a new name.
- **May a cohort with no birds be treated?** Taken as no, though the spec only names negative counts
  as a reason to refuse. Such a record is usually a wrong name or date, and accepting it would leave
  the birds that were really treated looking fit to sell.
- **Do meat and eggs have separate periods?** Taken as no. If a label gives two, enter the longer.

## Rules that must always hold
1. No cohort ever has fewer than zero birds, even partway through a day.
2. A cohort's count is what hatched or moved in, less what moved out, died or was culled. A transfer
   neither makes nor loses a bird.
3. Treated birds, and all that they've mixed with, are never shown as clear before the withdrawal
   period ends, wherever they've moved.
4. A restriction runs to the latest end date that reached the cohort and no further, and names the
   treatment that set that date.
5. After a correction, every answer is what it would have been if the records had always been right.
6. A correction is taken whole or not at all. A refusal names the conflicting event, and leaves the
   history and its file untouched.
