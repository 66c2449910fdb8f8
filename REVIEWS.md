# Reviews

## 2027-01-06, at e3e9087

**No bug found.**

### What was tried
- The built command against a separately written model, on 4,000 random histories and 16,000
  corrections, with many ties, emptyings and restockings, for both products. That compared counts,
  restrictions, recalls, the event that a refusal names, what `correct` prints and the saved file.
- Odd input: a byte-order mark, CR and CRLF, stray quotes, NULs, the same rows twice, `1,200` as a
  number, the years 0000 and 9999, the largest counts and periods, and names in several alphabets.
- Files: links, pipes, swapped arguments, the command's own output as input, full and closed output,
  60 corrections at once for 40 birds, kills during `correct`, and a file replaced while it ran.
- Six shapes of one to two million events, such as a hub, a ring and half a million days. No command
  took over 5 s or 1.3 GB.
- README's library example, in a new project.

### For the owner to decide
Each of these was seen, and none breaks a rule in SPEC.md, README.md or NOTES.md. In the examples,
A hatches 9 birds on 1 March, and is given treatment `t` on 2 March, for 28 days.

These can show treated birds or their eggs as clear:
1. **A misspelled destination starts a new cohort.** If A's birds join `east` but are recorded as
   going to `eats`, `east` stays clear and its eggs aren't recalled. Should `correct` say when it
   starts a new cohort?
2. **A file that's cut short can still be read.** With the last row cut from `…,28` to `…,2`, A is
   clear on 10 March, with no warning. A correction file that's cut short is taken and saved, too.
   Should a last line have to end with a line end?
3. **A `replace` with the shorter header drops an egg period.** Say that `t` has 3 days for meat and
   28 for eggs. A correction file with no egg columns that changes the 3 to 4 makes the egg period 4
   as well, and prints `no longer to recall` for the eggs of 9 March. With no such sale on record,
   there's nothing to print. Should that correction be refused?
4. **A second hard link keeps the old events** after `correct`, so `recall` on it said `no sale
   needs recalling` when one did. Should `correct` warn of such a link?

These hold back untreated birds, or get in the way:

5. **Restocking on the day of emptying keeps the old restriction.** Sell all 9 on 5 March and hatch
   5 that day, and A's eggs of 9 March are recalled. The same happens after a later restocking if
   one death was never recorded. On the day of emptying itself, A shows 0 birds and `restricted`.
   See the two open questions in NOTES.md.
6. **Birds that left before the treated ones came that day are held too.** Move all of B to C and
   then A to B, and C is restricted through 30 March.
7. **A forgotten transfer is added after that day's others.** So adding 4 birds from A to B, and
   raising that day's move out of B from 5 to 9, is refused as taking 9 from 5. README gives the way
   round, but the refusal doesn't.
8. **Mending an impossible file never prints `no longer to recall`,** even when the same correction
   removes `t`, and so takes a sale off the list that the user last saw.
9. **A Persian name with a joiner (U+200C) is refused,** though it's spelled rightly.
