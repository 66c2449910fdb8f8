# flock

Flock tells a poultry farm which of its birds and eggs can't be sold yet because of medicine, and
which past sales have to be recalled. It's a library for farm software, with a small command.

A **cohort** is a group of birds that are managed together, such as those in one house. A
**withdrawal period** is the number of days after a treatment during which the birds' meat or eggs
can't be sold, and you supply it with the treatment. A cohort is **restricted** while such a period
runs, and is otherwise **clear**. When restricted birds join a cohort, the whole cohort takes on the
latest end date among them, and birds that are moved out afterward carry it along.

You keep a **history**, which is a dated list of **events**: hatches, transfers between cohorts,
deaths, culls (birds removed on purpose), treatments and sales. From those, Flock works out each
cohort's count on any date, whether it's restricted, and which treatment is responsible. You can
correct the history late, and every answer is then worked out again. A correction is refused if it
would leave a **conflict**, such as a transfer of more birds than a cohort has.

Flock only knows what's recorded, so read
[When treated birds can be shown as clear](#when-treated-birds-can-be-shown-as-clear) before you
rely on it.

## An example

In this folder, build the command, and put it beside copies of the example files.

    $ stet build
    $ cp tmp/main tmp/flock; cp examples/*.csv tmp; cd tmp

The events are in farm.csv. The cohort north is treated on 5 March, with a period of 10 days. Then
100 of its birds join east, and 350 of east's go on to range. So all three are restricted.

    $ ./flock show farm.csv 2027-03-12
    cohort  birds  status      through     treatment
    east       50  restricted  2027-03-15  t1: tylosin given to north on 2027-03-05
    north     400  restricted  2027-03-15  t1: tylosin given to north on 2027-03-05
    range     346  restricted  2027-03-15  t1: tylosin given to north on 2027-03-05

The correction in never-moved.csv removes the transfer from north to east. It's refused, because
east wouldn't have had enough birds for the next transfer.

    $ ./flock correct farm.csv never-moved.csv
    flock: correction refused: event m2 on 2027-03-09 takes 350 birds from east, which would have 300

The one in moved-earlier.csv dates that transfer 4 March, the day before the treatment. It's saved
in farm.csv, and only north is still restricted.

    $ ./flock correct farm.csv moved-earlier.csv
    $ ./flock show farm.csv 2027-03-12
    cohort  birds  status      through     treatment
    east       50  clear
    north     400  restricted  2027-03-15  t1: tylosin given to north on 2027-03-05
    range     346  clear

Next, sales.csv adds a sale of north's meat and one of its eggs. Both were made during the period,
so `correct` says to recall them.

    $ ./flock correct farm.csv sales.csv
    sale  date        cohort  product  number  buyer   through     treatment
    e1    2027-03-12  north   eggs        300  packer  2027-03-15  t1: tylosin given to north on 2027-03-05
    s1    2027-03-12  north   meat         50  plant   2027-03-15  t1: tylosin given to north on 2027-03-05

Last, egg-period.csv gives the treatment a period of just 3 days for eggs. That leaves only the meat
to recall.

    $ ./flock correct farm.csv egg-period.csv
    no longer to recall: e1
    $ ./flock recall farm.csv
    sale  date        cohort  product  number  buyer  through     treatment
    s1    2027-03-12  north   meat         50  plant  2027-03-15  t1: tylosin given to north on 2027-03-05
    $ ./flock show farm.csv 2027-03-12 --product eggs
    cohort  birds  status  through  treatment
    east       50  clear
    north     350  clear
    range     346  clear

## The commands

**`flock show EVENTS DATE`** prints each cohort as it is at the end of that day. The column
`through` has the last restricted day, which is the treatment's date plus its withdrawal days. Add
`--product meat` or `--product eggs` to count that product's periods alone. Otherwise each treatment
counts with the longer of its two.

**`flock recall EVENTS`** lists each sale whose cohort was restricted for that product at the end of
the sale's date, by date and then by id. If there's none, it prints `no sale needs recalling`. Such
a sale is never a reason to refuse the records.

**`flock correct EVENTS CORRECTION`** makes all of a correction's changes to the event file, or none
of them. Once it has saved, it prints the rows of the recall list that are new or differ in any
cell, and then a line for each sale that has left the list. A file that had a conflict counts as
having had an empty list.

The exit code is 1 if the events or a correction are refused, and 2 for a wrong command line or a
file that can't be read or written.

## The files

An **event file** is UTF-8 CSV with this header, and its rows can be in any order of dates. Each row
has an id of your choice, and leaves empty the columns that it doesn't use. A cohort begins with the
first hatch or transfer into it.

    id,date,event,cohort,birds,to,medicine,withdrawal_days,eggs,egg_days
    h1,2027-03-01,hatch,north,500,,,,,
    t1,2027-03-05,treatment,north,,,tylosin,10,,3
    m1,2027-03-07,transfer,north,100,east,,,,
    d1,2027-03-11,death,east,4,,,,,
    c1,2027-03-11,cull,north,2,,,,,
    e1,2027-03-12,egg_sale,east,,packer,,,80,
    s1,2027-03-16,meat_sale,north,50,plant,,,,

- A sale has its buyer in `to`, who is never a cohort, even if spelled like one. A meat sale lowers
  the count. An egg sale doesn't, and its date is the day that the eggs were laid.
- `withdrawal_days` is the period for meat, and `egg_days` for eggs. Empty means the same as meat,
  `none` never restricts eggs, and 0 restricts that day. The two restrictions travel separately, so
  they may name different treatments.
- Either kind of file can leave out the last two columns. `correct` keeps the event file's header,
  and only adds them when it saves an event that uses one.

A **correction file** has a `change` column in front. `add` puts a new event at the end, whether
it's late or not, and `replace` and `remove` find an event by its id. The changes are made in order,
and only the history that they end with has to be possible. So a correction can mend an event file
that `show` refuses for a conflict.

    change,id,date,event,cohort,birds,to,medicine,withdrawal_days
    add,d2,2027-03-08,death,north,1,,,
    replace,m1,2027-03-04,transfer,north,120,east,,
    remove,c1

**A `replace` has to keep the kind of event,** so that a wrong id can't turn a treatment into a
death. All seven kinds differ: a death isn't a cull, and a meat sale isn't an egg sale. To change
the kind, `remove` the event and `add` it, which one correction can do.

**A correction file without the egg columns can't `replace` a treatment that has any `egg_days`,**
even `none` or one that equals its meat period. Use the longer header, where an empty or left-off
`egg_days` means the same as meat. The shorter file can still remove that treatment, and replace any
other event.

Like an unknown id, either of those refuses the whole correction, ahead of any conflict, and even if
the event file is impossible. Each goes by the event as the earlier changes left it. The first wrong
change is named, and if it breaks both rules, the refusal gives the kinds.

## How the events are followed

**Events on the same day** take effect in this order: hatches; treatments and egg sales; transfers;
and then deaths, culls and meat sales. So birds that move on the day of a treatment always carry it.
Within each of those groups, counts go by the file's order, so list a transfer after any that brings
the birds it needs. To add a forgotten one ahead of another, follow its `add` with a `remove` and an
`add` of the other.

**A restriction passes along a day's transfers whatever their order,** through chains and rings of
any length, since records have no time of day. Each transfer carries the latest end date that
reaches its source that day. It passes only the way that the birds go, and never to birds that left
on an earlier day. So birds that really left before the treated ones came that day are held too,
unless the newcomers go into a cohort with a new name.

**A cohort starts afresh once it has ended a day with no birds,** whether the last ones were moved,
died, were culled or were sold. From the next day its old restrictions are gone, for meat and eggs.
It's listed with 0 birds as `clear` while it stands empty, and a new flock is restricted only by
what it brings, is given or mixes with. Birds that were moved out still carry theirs.
- On the day that the last birds leave, it shows 0 birds and still has their restriction, so that
  day's sales are recalled as usual.
- A cohort that's restocked on the day that its last birds leave doesn't start afresh, in whatever
  order the rows are, since the two flocks may have met. Restocking it the next day is enough.
- A cohort that birds only pass through has their restriction that day, and then starts afresh.
- While even one bird is left, the restriction stays. So record every loss, if need be by a late
  correction, which can empty a cohort or undo that.

**An event that can't have happened is a conflict,** and a history that has one is refused as
impossible. It's a conflict if a count would go below zero, if a treatment or an egg sale is for a
cohort that has no birds that day, or if two cohorts' names differ only in case, as `east` and
`East` do. That goes for any alphabet, by Unicode's simple case folding, and for emptied cohorts
too. The refusal names the first event to take effect with a second spelling. To respell a name,
replace every event that uses it in one correction.

## When treated birds can be shown as clear

Each of these can show treated birds or their eggs as clear, or keep a sale off the recall list.
Flock doesn't catch any of them.

- **A treatment or a transfer is left out,** or is recorded with too short a period.
- **A cohort's name is misspelled.** Only a difference in case is caught, and any other misspelling
  starts a new cohort. Treated birds that are moved to `eats` leave `east` clear. The same goes for
  a missing accent, a Cyrillic `А` for a Latin `A`, `ss` for `ß`, and the Turkish `İ` for `i` or `I`
  for `ı`.
- **A year is mistyped.** No date is compared with today's, so a treatment that's dated 2072 instead
  of 2027 is taken, and restricts nothing until then.
- **A row is "commented out".** An event file has no comments, and a row that starts with `#` is an
  event like any other. So `#d1,2027-03-11,death,east,4` is still a death, with the id `#d1`. If it
  takes the last birds on record, east starts afresh.
- **A `replace` has the id of another event of the same kind.** One treatment can be written over
  another that way.
- **A file is cut short,** whether it's an event file or a correction file. A last line needs no
  line end, so a whole file can look just the same. With its last row cut from `…,28` to `…,2`, a
  file shows treated birds as clear 26 days early. Cells or rows that are lost from the end can go
  unnoticed too, and `correct` saves what it read. So make sure that a file has been fully written
  or copied before you use it.
- **Another program writes to the event file, or holds it open for writing, while `correct` runs.**
  `correct` replaces the whole file, so rows that are written meanwhile, or later through the file
  that was held open, can be lost with no error. Other software should add its rows through
  `correct`, whose runs take turns.
- **The event file is read through another hard link,** which keeps the old events after `correct`.

**If `correct` is killed or the power fails, run `recall`.** It may have saved the correction
without telling you which sales that put on the list.

## The library

It's in src/flock, and uses no files or clock. Add it to a project with
`stet add path/to/src/flock farm/flock`.

```stet
import time { Date }
import farm/flock { History }
import farm/flock/events { Event, Sale, Treatment }

fn main() {
  day = Date.of(2027, 3, 1) else panic("that's a date")
  eggs = Sale { cohort: "north", product: :eggs, number: 300, buyer: "packer" }
  var history = History.new([
    Event { id: "h1", date: day, action: :hatch("north", 500) },
    Event { id: "e1", date: day, action: :sale(eggs) },
  ])

  dose = Treatment { cohort: "north", medicine: "tylosin", withdrawal_days: 10, egg_days: :days(3) }
  news = history.correct([:add(Event { id: "t1", date: day, action: :treatment(dose) })])
  for recall in news.new_or_changed { Console.print("ring {recall.sale.buyer} about {recall.id}") }

  for cohort, status in history.on(day) {
    Console.print("{cohort} has {status.birds} birds")
    if status.restriction is some(held) { Console.print("no sales through {held.last_day}") }
  }

  history.correct([:remove("h1")]) catch refusal { Console.print("refused: {refusal}") }
}
```

`history.on(day, :eggs)` asks about one product, and `history.recalls()` gives the recall list.
`History.new_corrected(events, changes)` mends records that `History.new` refuses for a conflict,
and `recall_changes_since(events)`, on the mended history, says what that changed in the list.

`farm/flock/corrections` has the type `Change`, `farm/flock/refusals` has `Refusal`,
`farm/flock/recalls` has `Recall` and `RecallChanges`, and `farm/flock/event_file` reads and writes
the CSV. It reads a `replace` in a file without the egg columns as `:replace_short`, which is
refused with `:needs_egg_days` for a treatment that has any. That and `:replace` are both refused
with `:other_kind` if they'd change an event's kind.

Pass a name or an id that a person typed through `parse` in `farm/flock/names`, which gives its one
spelling or says what's wrong with it. Do that before you look a cohort up in what `on` returns,
too, since another spelling finds nothing.

Each call of `on`, `recalls` or `correct` replays the events. The command takes a few seconds and up
to 1.6 GB for two million of them in a million cohorts, or about 1 GB for a million of which half
are sales to recall.

## What's proved

These hold for all inputs. They go by the records, so they can't catch the mistakes that are listed
above. What they say of restrictions holds for meat, for eggs, and for the longer of the two
periods. All but the last group are about the library's `History`.

**Treated birds are never shown as clear.**
- Wherever a treated bird goes, its cohort is restricted until its period ends, in whatever order a
  day's transfers happened or are listed.
- Each transfer carries its cohort's restriction to the next, through any chain of them. A
  restriction is never lifted early while its cohort ends each day with at least one bird.
- With no product, a cohort is clear exactly when both its meat and its eggs are.

**No cohort is held back without a cause.**
- A restriction names a treatment that was given or brought to the cohort since it last started
  afresh, and ends when that one's period does. A cohort that stands empty is listed with 0 birds as
  clear, from the day after it's emptied.
- If several treatments end on the same day, none reached the flock before the one that's named. For
  that, a day's transfers are taken in the file's order, and a treatment that could only have come
  in another order counts as arriving last.
- Two possible histories with the same events, in any order, restrict the same cohorts through the
  same dates.

**The counts are right, and only a possible history is accepted.**
- Every cohort that has had birds is listed. Its count is what hatched or moved in, less what moved
  out, died, was culled or was sold for meat, and no transfer makes or loses a bird.
- Events take effect in the order above. A history is accepted exactly when its ids are unique, its
  counts fit in 64 bits and it has no conflict. So no count is ever below zero, and no two cohorts'
  names differ only in case. Which letters pair up is taken on trust from Stet's `unicode` library.

**No recall is missed.**
- A sale is listed exactly when its cohort is restricted for that product at the end of its date,
  whatever the order of the records. It's listed once, in order of date and id, with the cohort's
  end date and a treatment that's chosen as above.
- A correction returns exactly the rows of the list that are new or differ, and the ids that have
  left it. So does `recall_changes_since`.

**A correction is taken whole or not at all.**
- An accepted one makes exactly its changes, and leaves the very history that the corrected records
  would have made from the start. With `new_corrected`, that holds whatever conflicts they had.
- Every event that it doesn't `remove` is still there, as the same kind. If it's read from a file
  without the egg columns, every such treatment keeps its `egg_days` too.
- A refused one leaves the history as it was. It's only refused for an unknown or repeated id, for a
  `replace` that breaks one of those two rules, or else for a conflict, and then the first
  conflicting event is named.
- Making a history, correcting it and asking about a date or the recalls never panic, unless memory
  runs out.

**The command gives the library's answers, for the events that it read.**
- `show` and `recall` change no file. They print one row for each cohort or sale, in order, and
  `show` says `clear` only if there's no restriction for the date and product that it was given.
- `correct` writes only the event file, and replaces it at most once. It saves the events in their
  order, with exactly the correction's changes, and only if they make a possible history. It saves
  before it prints, and only succeeds if it has printed each recall that's new or differs.
- Once the command line has been parsed, that command is run, with its files and its date. The exit
  code is 0 if it succeeds, and never if it fails.

## What's only tested

- **Files.** Reading and writing CSV are only tested, and so are telling which header a file has,
  keeping that header, and reading a saved file back as the same events. So is that the command
  takes every file and correction that the library would.
- **Saving.** Tests show that a refused correction leaves the file's bytes alone, that two runs at
  once take turns, and that a crash or a failing disk leaves the old file or the new one.
- **Names.** Tests show which spellings make the same name, and that a letter with accents matches
  its capital where only one of them has a composed form, as `ᾴ` does.
- **Ties.** Tests show which of two treatments that end on the same day is named, if one transfer
  brings both or both count as arriving last, and that `recall` and `show` then name the same one.
- **Refusals.** Tests cover what a refusal says beyond a conflict's event, and that the first of
  several wrong changes is named, ahead of any conflict.
- **The command line and the output.** Tests cover parsing the arguments, whether a failure exits
  with 1 or 2, the tables' headings and alignment, the lines that say `no longer to recall`, and the
  advice to run `recall` if saving or printing fails.
- **Speed.** Tests show that following a day's transfers comes to an end, and is quick for a chain
  of 100,000.

The library and the command are also compared with a slow model, through random corrections. That
covers every field of every status and recall, the saved file and what each command prints, and
includes files that are impossible, names in the wrong case, days of chains, rings and ties, and
cohorts that are often emptied and restocked.

The forms of names, numbers of birds or eggs and end dates are checked at run time, when an event is
made. The CSV reader reports a bad one with its line, and a caller's code that builds one panics. So
does code that gives `:replace_short` a treatment with `egg_days`.

## Working on Flock

Run `stet test --scripts` for the tests, and `stet prove` for the proofs. NOTES.md has the rules
that must always hold, and the smaller ones that this page leaves out.

- src/main.stet is the command. Its tests are in src/command_tests, and the scripts in test/ run it
  on large files.
- src/flock/flock.stet has `History`, and is the place to start reading the library. The slow model
  is in model.tests beside it.
- src/flock/rules.stet defines the terms of the claims, and proved.stet has the claims that span
  several calls. The lemmas that their proofs share are in src/flock/lemmas.
