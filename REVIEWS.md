# Reviews

## 2027-01-06, at e3e9087

**No bug found.**

### What was tried
- The built command against a separately written model, on 4,000 random histories and 16,000
  corrections, with many ties, emptyings and restockings, for both products. That compared counts,
  restrictions, recalls, the event that a refusal names, what `correct` prints and the saved file.
- Odd input: a byte-order mark, CR and CRLF, stray quotes, NULs, the same rows twice, `1,200` as a
  number, the years 0000 and 9999, the largest counts and periods, and names in several alphabets.
- Files: links, pipes, swapped arguments, the command's own output as input, full and closed output,
  60 corrections at once for 40 birds, kills during `correct`, and a file replaced while it ran.
- Six shapes of one to two million events, such as a hub, a ring and half a million days. No command
  took over 5 s or 1.3 GB.
- README's library example, in a new project.

### For the owner to decide
Each of these was seen, and none breaks a rule in SPEC.md, README.md or NOTES.md. In the examples,
A hatches 9 birds on 1 March, and is given treatment `t` on 2 March, for 28 days.

These can show treated birds or their eggs as clear:
1. **A misspelled destination starts a new cohort.** If A's birds join `east` but are recorded as
   going to `eats`, `east` stays clear and its eggs aren't recalled. Should `correct` say when it
   starts a new cohort?
2. **A file that's cut short can still be read.** With the last row cut from `…,28` to `…,2`, A is
   clear on 10 March, with no warning. A correction file that's cut short is taken and saved, too.
   Should a last line have to end with a line end?
3. **A `replace` with the shorter header drops an egg period.** Say that `t` has 3 days for meat and
   28 for eggs. A correction file with no egg columns that changes the 3 to 4 makes the egg period 4
   as well, and prints `no longer to recall` for the eggs of 9 March. With no such sale on record,
   there's nothing to print. Should that correction be refused?
4. **A second hard link keeps the old events** after `correct`, so `recall` on it said `no sale
   needs recalling` when one did. Should `correct` warn of such a link?

These hold back untreated birds, or get in the way:

5. **Restocking on the day of emptying keeps the old restriction.** Sell all 9 on 5 March and hatch
   5 that day, and A's eggs of 9 March are recalled. The same happens after a later restocking if
   one death was never recorded. On the day of emptying itself, A shows 0 birds and `restricted`.
   See the two open questions in NOTES.md.
6. **Birds that left before the treated ones came that day are held too.** Move all of B to C and
   then A to B, and C is restricted through 30 March.
7. **A forgotten transfer is added after that day's others.** So adding 4 birds from A to B, and
   raising that day's move out of B from 5 to 9, is refused as taking 9 from 5. README gives the way
   round, but the refusal doesn't.
8. **Mending an impossible file never prints `no longer to recall`,** even when the same correction
   removes `t`, and so takes a sale off the list that the user last saw.
9. **A Persian name with a joiner (U+200C) is refused,** though it's spelled rightly.

## 2027-01-06, at c150d19

A second review, which looked where the first didn't. **One small bug found.**

### The bug: some Greek names are accepted in two cases
Few farms will meet it, since it needs a letter of polytonic Greek.

    id,date,event,cohort,birds,to,medicine,withdrawal_days
    h1,2027-03-01,hatch,A,9
    h2,2027-03-01,hatch,Θρᾴκη,9
    t,2027-03-02,treatment,A,,,tylosin,28
    m,2027-03-05,transfer,A,4,ΘΡΆͅΚΗ

The name's third letter is U+1FB4 in `h2`. In `m` it's that letter's capital, U+0386 U+0345.

- **The right answer:** `show` for 2027-03-10 exits with 1, and names `m` and both spellings. Rule 9
  of NOTES.md forbids the pair, as names "differ only in case even if just one has a composed form".
  The same pair without the accent is refused.
- **What it did:** it exits with 0, and lists `ΘΡΆͅΚΗ` as restricted with 4 birds. `Θρᾴκη`, which
  those birds joined, has 9 and is `clear`.

The same happens with `ᾲ`, `ῂ`, `ῄ`, `ῲ` and `ῴ`. It also happens with `i` and `I` when each is
followed by a dot above (U+0307), though README's exception for the Turkish `İ` may cover that.

### What else was tried, with no bug found
- 8,635 pairs of names in two cases, with and without accents. Each pair that was accepted had a
  Greek iota subscript, or a Turkish `İ` or `ı`.
- 180,000 events whose names mix accents, Hangul, quotes, commas and odd spaces, saved by `correct`
  and read back, against Python's CSV reader and NFC.
- A treatment on every day from 1896 to 2104, with meat and eggs sold on the last restricted day and
  on the next, against Python's calendar.
- Ditto marks that quote across rows, stray commas, semicolons, UTF-16, Windows-1252, swapped or
  missing egg columns, other forms of numbers and dates, and wrong options.
- Saving with odd modes, ACLs, attributes and file names, and under limits on file size and open
  files. 75 runs were sent INT, TERM or HUP, and each left the old file or the new one.
- A million changes to one id, a name with 200,000 accents, 400,000 transfers among 900 cohorts in a
  day, 200,000 cohorts emptied at once, and a million blank rows. No command took over 6 s.
- The library from another project: undoing an emptying, copies of a history, refusals partway
  through a correction, and 5,000 corrections one at a time, which took 11 s in all.

### For the owner to decide
Each was seen, and breaks no written rule. They go on from the list above, with the same A and `t`.

10. **Rows that another program appends during `correct` can be lost.** A script opened the event
    file to append, `correct` ran, and then the script wrote `t`. Neither failed, but `t` was gone
    and A was clear. With the file opened anew for a row every millisecond, 51 of 513 rows were lost
    in 200 runs. With a row every 0.1 s on a file of 200,000, none was lost, but `correct` didn't
    finish until they stopped, 30 s later. Should README say that nothing else may write meanwhile?
11. **A `replace` with the wrong id can wipe out a treatment.** `replace,t,2027-03-03,death,A,1`
    turns `t` into a death, so A and everything downstream are clear. With no sale on the list,
    nothing is printed, and no copy is kept. Should a `replace` have to keep the kind of event?
12. **A treatment with a mistyped year is taken.** Added as 2072-03-02, `t` leaves the meat sold on
    2027-03-09 off the recall list, with no warning. Should the command warn of a future date?
13. **A row that's "commented out" still counts.** `#d,2027-03-03,death,A,4` is a death with the id
    `#d`, and leaves A with 5. Should README say that the files have no comments?
