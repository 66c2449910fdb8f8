# flock

A library and a small command that keep a dated history of poultry cohorts. For any date they give
each cohort's count, whether its meat and eggs are restricted, and which treatment is responsible.
Restrictions follow birds through transfers, and a late correction is checked against the whole
history before it's taken. They also record sales, and say which of those to recall.

## The command

Build it with `stet build`, which writes tmp/main. Then, in this folder:

    $ cp tmp/main tmp/flock; cp examples/*.csv tmp; cd tmp
    $ ./flock show farm.csv 2027-03-12
    cohort  birds  status      through     treatment
    east       50  restricted  2027-03-15  t1: tylosin given to north on 2027-03-05
    north     400  restricted  2027-03-15  t1: tylosin given to north on 2027-03-05
    range     346  restricted  2027-03-15  t1: tylosin given to north on 2027-03-05
    $ ./flock correct farm.csv never-moved.csv
    flock: correction refused: event m2 on 2027-03-09 takes 350 birds from east, which would have 300
    $ ./flock correct farm.csv moved-earlier.csv
    $ ./flock show farm.csv 2027-03-12
    cohort  birds  status      through     treatment
    east       50  clear
    north     400  restricted  2027-03-15  t1: tylosin given to north on 2027-03-05
    range     346  clear
    $ ./flock correct farm.csv sales.csv
    sale  date        cohort  product  number  buyer   through     treatment
    e1    2027-03-12  north   eggs        300  packer  2027-03-15  t1: tylosin given to north on 2027-03-05
    s1    2027-03-12  north   meat         50  plant   2027-03-15  t1: tylosin given to north on 2027-03-05
    $ ./flock correct farm.csv egg-period.csv
    no longer to recall: e1
    $ ./flock recall farm.csv
    sale  date        cohort  product  number  buyer  through     treatment
    s1    2027-03-12  north   meat         50  plant  2027-03-15  t1: tylosin given to north on 2027-03-05
    $ ./flock show farm.csv 2027-03-12 --product eggs
    cohort  birds  status  through  treatment
    east       50  clear
    north     350  clear
    range     346  clear

`show` gives the end of that day. `through` is the last restricted day, which is the treatment's
date plus its withdrawal days. `--product meat` or `--product eggs` counts that product's periods
alone. Without it, each treatment counts with the longer of its two.

`recall` lists each sale whose cohort was restricted for that product at the end of the sale's date,
by date and then by id, or prints `no sale needs recalling`. Such a sale is never a conflict.

Once `correct` has saved, it prints the rows of that list that are new or differ in any cell, and
then a line for each sale that has left it. A file that was impossible counts as having had an empty
list. **If `correct` is killed or the power fails, run `recall`,** since it may have saved without
telling you.

**Nothing else may write to the event file, or hold it open for writing, while `correct` runs.**
`correct` replaces the whole file, so rows that another program writes meanwhile, or later through
the file that it held open, can be lost with no error. A lost treatment or transfer can show treated
birds and their eggs as clear. Other software should add its rows through `correct`, whose runs take
turns.

The exit code is 1 if a history or a correction is refused, and 2 for a wrong command line or a file
that can't be read or written.

## The files

An **event file** is UTF-8 CSV with this header, and its rows can be in any order of dates. Each row
has an id of your choice, and leaves empty the columns that it doesn't use. A cohort begins with the
first hatch or transfer into it.

    id,date,event,cohort,birds,to,medicine,withdrawal_days,eggs,egg_days
    h1,2027-03-01,hatch,north,500,,,,,
    t1,2027-03-05,treatment,north,,,tylosin,10,,3
    m1,2027-03-07,transfer,north,100,east,,,,
    d1,2027-03-11,death,east,4,,,,,
    c1,2027-03-11,cull,north,2,,,,,
    e1,2027-03-12,egg_sale,east,,packer,,,80,
    s1,2027-03-16,meat_sale,north,50,plant,,,,

- A sale has its buyer in `to`, who is never a cohort, even if spelled like one. A meat sale lowers
  the count. An egg sale doesn't, and its date is the day that the eggs were laid.
- `withdrawal_days` is the period for meat, and `egg_days` for eggs. Empty means the same as meat,
  `none` never restricts eggs, and 0 restricts that day. The two restrictions travel separately, so
  they may name different treatments.
- Either kind of file can leave out the last two columns. `correct` keeps the event file's header,
  and only adds them when it saves an event that uses one.

A **correction file** has a `change` column in front. `add` puts a new event at the end, whether
it's late or not, and `replace` and `remove` find an event by its id. The changes are made in order,
and only the history that they end with has to be possible. So a correction can mend an event file
that `show` refuses for a conflict.

    change,id,date,event,cohort,birds,to,medicine,withdrawal_days
    add,d2,2027-03-08,death,north,1,,,
    replace,m1,2027-03-04,transfer,north,120,east,,
    remove,c1

**A `replace` has to keep the kind of event,** so that a wrong id can't turn a treatment into a
death. All seven kinds differ: a death isn't a cull, and a meat sale isn't an egg sale. To change
the kind, `remove` the event and `add` it, which one correction can do. **A wrong id of the same
kind isn't caught,** so one treatment can still be written over another.

**A correction file without the egg columns can't `replace` a treatment that has any `egg_days`,**
even `none` or one that equals its meat period. Use the longer header, where an empty or left-off
`egg_days` means the same as meat. The shorter file can still remove that treatment, and replace any
other event.

Like an unknown id, either of those refuses the whole correction, ahead of any conflict, and even if
the event file is impossible. Each goes by the event as the earlier changes left it. The first wrong
change is named, and if it breaks both rules, the refusal gives the kinds.

**A file that's cut short can be read as whole,** whether it's an event file or a correction file. A
last line needs no line end, so a whole file can look just the same. With its last row cut from
`…,28` to `…,2`, a file shows treated birds as clear 26 days early, with no warning. Cells or rows
that are lost from the end can go unnoticed too, and `correct` saves what it read. So make sure that
a file has been fully written or copied before you use it.

**Events on the same day** take effect in this order: hatches; treatments and egg sales; transfers;
and then deaths, culls and meat sales. So birds that move on the day of a treatment always carry it.
Within each of those groups, counts go by the file's order, so list a transfer after any that brings
the birds it needs. To add a forgotten one ahead of another, follow its `add` with a `remove` and an
`add` of the other.

**A restriction passes along a day's transfers whatever their order,** through chains and rings of
any length, since records have no time of day. Each transfer carries the latest end date that
reaches its source that day. It passes only the way that the birds go, and never to birds that left
on an earlier day. So birds that really left before the treated ones came that day are held too,
unless the newcomers go into a cohort with a new name.

**A cohort starts afresh once it has ended a day with no birds,** whether the last ones were moved,
died, were culled or were sold. From the next day its old restrictions are gone, for meat and eggs.
It's listed with 0 birds as `clear` while it stands empty, and a new flock is restricted only by
what it brings, is given or mixes with. Birds that were moved out still carry theirs.
- On the day that the last birds leave, it shows 0 birds and still has their restriction, so that
  day's sales are recalled as usual.
- A cohort that's restocked on the day that its last birds leave doesn't start afresh, in whatever
  order the rows are, since the two flocks may have met. Restocking it the next day is enough.
- While even one bird is left, the restriction stays. So record every loss, if need be by a late
  correction, which can empty a cohort or undo that.

A history is refused if a count would go below zero, if a treatment or an egg sale is for a cohort
that has no birds that day, or if two cohorts' names differ only in case, as `east` and `East` do.
That goes for any alphabet, by Unicode's simple case folding, and for emptied cohorts too. The
refusal names the first event to take effect with a second spelling. To respell a name, replace
every event that uses it in one correction.

**Any other misspelling still starts a new cohort,** with no warning. Treated birds that are moved
to `eats` leave `east` clear. The same goes for a missing accent, a Cyrillic `А` for a Latin `A`,
`ss` for `ß`, and the Turkish `İ` for `i` or `I` for `ı`.

## The library

It's in src/flock, and uses no files or clock. Add it to a project with
`stet add path/to/src/flock farm/flock`.

```stet
import time { Date }
import farm/flock { History }
import farm/flock/events { Event, Sale, Treatment }

fn main() {
  day = Date.of(2027, 3, 1) else panic("that's a date")
  eggs = Sale { cohort: "north", product: :eggs, number: 300, buyer: "packer" }
  var history = History.new([
    Event { id: "h1", date: day, action: :hatch("north", 500) },
    Event { id: "e1", date: day, action: :sale(eggs) },
  ])

  dose = Treatment { cohort: "north", medicine: "tylosin", withdrawal_days: 10, egg_days: :days(3) }
  news = history.correct([:add(Event { id: "t1", date: day, action: :treatment(dose) })])
  for recall in news.new_or_changed { Console.print("ring {recall.sale.buyer} about {recall.id}") }

  for cohort, status in history.on(day) {
    Console.print("{cohort} has {status.birds} birds")
    if status.restriction is some(held) { Console.print("no sales through {held.last_day}") }
  }

  history.correct([:remove("h1")]) catch refusal { Console.print("refused: {refusal}") }
}
```

`history.on(day, :eggs)` asks about one product, and `history.recalls()` gives the recall list.
`History.new_corrected(events, changes)` mends records that `History.new` refuses for a conflict,
and `recall_changes_since(events)`, on the mended history, says what that changed in the list.

`farm/flock/corrections` has the type `Change`, `farm/flock/refusals` has `Refusal`,
`farm/flock/recalls` has `Recall` and `RecallChanges`, and `farm/flock/event_file` reads and writes
the CSV. It reads a `replace` in a file without the egg columns as `:replace_short`, which is
refused with `:needs_egg_days` for a treatment that has any. That and `:replace` are both refused
with `:other_kind` if they'd change an event's kind.

Pass a name or an id that a person typed through `parse` in `farm/flock/names`, which gives its one
spelling or says what's wrong with it. Do that before you look a cohort up in what `on` returns,
too, since another spelling finds nothing.

Each call of `on`, `recalls` or `correct` replays the events. The command takes a few seconds and up
to 1.6 GB for two million of them in a million cohorts, or about 1 GB for a million of which half
are sales to recall.

## What's proved and what's tested

These are proved of the library's `History`, for all inputs, in the terms of src/flock/rules.stet.
What they say of restrictions holds for meat, for eggs, and for the longer of the two periods. They
go by the records, so they can't catch a move that's left out or a cohort that's misspelled.
- Events take effect in the order above, and no count is below zero after any of them.
- No two cohorts have names that differ only in case. Which letters pair up is taken on trust from
  Stet's `unicode` library, and `Straße` and `STRASSE` count as different names. That a letter with
  accents matches its capital where only one of them has a composed form, as `ᾴ` does, is only
  tested.
- A cohort's count on a date is what hatched or moved in by then, less what moved out, died, was
  culled or was sold for meat. Every cohort that has had birds is listed, and the counts add up to
  all that hatched less all that died, were culled or were sold.
- A history is accepted exactly when its ids are unique, its counts fit in 64 bits, and it has none
  of the conflicts above. So starting afresh has no part in that, or in the counts.
- A treatment restricts its cohort until its period ends, and each transfer out carries that
  restriction to the next cohort, through any chain of them. It only leaves a cohort early if that
  cohort starts afresh.
- Wherever a treated bird goes, it's never shown as clear before its period ends, in whatever order
  a day's transfers happened or are listed.
- While a cohort ends each day with at least one bird, its restriction is never lifted early.
- After a day that it ends with no birds, a cohort is listed with 0 as clear until birds next come.
  Any later restriction comes from a treatment that it was given after that day, or that a transfer
  has brought since.
- Two possible histories with the same events, in any order, restrict the same cohorts through the
  same dates.
- A restriction names a treatment that was given or brought to the cohort since it last started
  afresh, and ends when that one's period does.
- If several treatments end on that day, none of the others reached the flock before the one that's
  named. To say which came first, a day's transfers are taken in the file's order, and a treatment
  that could only have come in another order counts as arriving last that day.
- With no product, a cohort is clear exactly when both its meat and its eggs are.
- A sale is listed for recall exactly when its cohort is restricted for that product at the end of
  its date, whatever the order of the records. It's listed once, in order of date and id, with the
  end date that `on` gives, and a treatment that's chosen as above.
- A correction returns exactly the rows of the recall list that are new or differ, and the ids that
  have left it. So it tells of every sale that it puts on the list. So does `recall_changes_since`,
  which counts impossible records as having had an empty list.
- An accepted correction makes exactly its changes, and leaves the very history that the corrected
  records would have made from the start.
- A `replace` never changes an event's kind. After a correction, every event that it didn't `remove`
  is still there, as the same kind.
- A correction that's read from a file without the egg columns leaves the `egg_days` of every
  treatment that it didn't `remove` as it was. Telling which header a file has is only tested.
- A refused correction leaves the history as it was. It's only refused for an unknown or repeated
  id, for a `replace` that breaks one of those two rules, or else for a conflict, and then the first
  conflicting event is named.
- `History.new_corrected` gives the history of the corrected records, whatever conflicts they had
  before. It only refuses for such an id or `replace`, or for a conflict that's left, and then names
  the first conflict.
- Making a history, correcting it and asking about a date or the recalls never panic, unless memory
  runs out.

These are proved of the command:
- `show` changes no file, and prints the library's answer for the events that it read, and the date
  and product that it was given. The table has one row for each cohort, in order, with its count and
  its restriction, and says `clear` only if there's none.
- `recall` changes no file, and prints the library's list for the events that it read, with one row
  for each sale.
- `correct` writes only the event file, and replaces it at most once. What it saves is the events
  that it read, in their order, with exactly the correction's changes, and they make a possible
  history. So a correction that the library refuses is never saved.
- `correct` saves before it prints the sales to recall. It only succeeds if it has printed a row for
  each sale that's new to the list or differs.
- Once the command line has been parsed, that command is run, with its files and its date. The exit
  code is 0 if it succeeds, and never if it fails.

The command's proofs don't show that a file is read rightly, that the saved file reads back as the
same events, or that it gets to the disk. These are only tested:
- Reading and writing CSV, keeping the header, and which spellings make the same name.
- Parsing the command line, whether a failure exits with 1 or 2, and the table's headings and
  alignment.
- That the command takes every file and correction that the library would.
- What a refusal says beyond a conflict's event, that the first of several wrong changes is named,
  and that it's named ahead of a conflict.
- Which of two treatments that end on the same day is named, if one transfer brings both or both
  count as arriving last, and that `recall` and `show` then name the same one.
- The lines that say `no longer to recall`, and the advice to run `recall` if saving or printing
  fails.
- That following a day's transfers comes to an end, and is quick for a chain of 100,000.
- Saving: a refused correction leaves the file's bytes alone, two runs at once take turns, and a
  crash or a failing disk leaves the old file or the new one.

The library and the command are also compared with a slow model, through random corrections. That
covers every field of every status and recall, the saved file and what each command prints, and
includes files that are impossible, names in the wrong case, days of chains, rings and ties, and
cohorts that are often emptied and restocked.

The forms of names, numbers of birds or eggs and end dates are checked at run time, when an event is
made. The CSV reader reports a bad one with its line, and a caller's code that builds one panics. So
does code that gives `:replace_short` a treatment with `egg_days`.
