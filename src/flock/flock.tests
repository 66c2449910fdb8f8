import unicode
import ./names
import ./samples { cull, death, egg_sale, hatch, march, meat_sale, transfer, treatment }

// Lists each cohort with its count, and the id of the treatment that restricts it.
fn History.summary(self, day: Int) -> Text {
  @on(march(day))
    .map((cohort, status) => "{cohort} {status.birds} {status.restriction?.event_id else "clear"}")
    .join(", ")
}

fn farm() -> History {
  History.new([
    hatch("h1", 2, "A", 100),
    hatch("h2", 2, "B", 50),
    treatment("t", 5, "A", 10),
    transfer("m1", 7, "A", "B", 20),
    transfer("m2", 9, "B", "C", 60),
    death("d", 11, "C", 55),
  ])
}

test "a history answers for any date" {
  history = farm()
  expect history.summary(1) == ""
  expect history.summary(4) == "A 100 clear, B 50 clear"
  expect history.summary(5) == "A 100 t, B 50 clear"
  expect history.summary(7) == "A 80 t, B 70 t"
  expect history.summary(15) == "A 80 t, B 10 t, C 5 t"
  expect history.summary(16) == "A 80 clear, B 10 clear, C 5 clear"
}

test "a whole day can be recorded backward" {
  history = History.new([
    cull("c", 1, "B", 1),
    transfer("m", 1, "A", "B", 4),
    treatment("t", 1, "A", 0),
    hatch("h", 1, "A", 10),
  ])

  expect history.summary(1) == "A 6 t, B 3 t"
  expect history.summary(2) == "A 6 clear, B 3 clear"
}

test "an impossible history is refused" {
  start = hatch("h", 2, "A", 1)
  early = death("d", 1, "A", 1)
  expect History.new([start, early]) fails :conflict(early, :too_few_birds("A", 0, 1))
  expect History.new([start, start]) fails :duplicate_id("h")
}

test "changes can mend records that are impossible, but not ones that use an id twice" {
  start = hatch("h", 1, "A", 10)
  slip = death("d", 2, "A", 400)
  right = death("d", 2, "A", 4)
  expect History.new_corrected([start, slip], [:replace(right)]) == History.new([start, right])
  expect History.new_corrected([start, slip], []) fails :conflict(
    slip,
    :too_few_birds("A", 10, 400),
  )
  expect History.new_corrected([start, slip, right], [:remove("d")]) fails :duplicate_id("d")
}

test "a corrected count reaches everything downstream" {
  var history = farm()
  history.correct([:replace(transfer("m1", 7, "A", "B", 30))])
  expect history.summary(15) == "A 70 t, B 20 t, C 5 t"
}

test "a corrected treatment reaches everything downstream" {
  var history = farm()
  history.correct([:replace(treatment("t", 8, "A", 10))])
  expect history.summary(15) == "A 80 t, B 10 clear, C 5 clear"

  history.correct([:add(treatment("late", 9, "B", 20))])
  expect history.summary(15) == "A 80 t, B 10 late, C 5 late"

  history.correct([:remove("t"), :remove("late")])
  expect history.summary(15) == "A 80 clear, B 10 clear, C 5 clear"
}

test "a correction that leaves a later event short is refused whole" {
  var history = farm()
  changes: List<Change> = [:remove("t"), :replace(transfer("m2", 9, "B", "C", 54))]
  expect history.correct(changes) fails :conflict(
    death("d", 11, "C", 55),
    :too_few_birds("C", 54, 55),
  )

  expect history == farm()
}

test "changes that only work together are taken together" {
  var history = farm()
  history.correct([:remove("m2"), :replace(death("d", 11, "B", 55))])
  expect history.summary(11) == "A 80 t, B 15 t"
}

test "a change has to name an event that exists, and an addition one that doesn't" {
  var history = farm()
  expect history.correct([:remove("d"), :remove("d")]) fails :unknown_id("d")
  expect history.correct([:replace(hatch("x", 1, "A", 1))]) fails :unknown_id("x")
  expect history.correct([:add(hatch("h1", 1, "A", 1))]) fails :duplicate_id("h1")
  expect history == farm()
}

const one_of_each_kind: List<(events.Kind, Event)> = [
  (:hatch, hatch("x", 3, "A", 1)),
  (:transfer, transfer("x", 3, "A", "B", 1)),
  (:death, death("x", 3, "A", 1)),
  (:cull, cull("x", 3, "A", 1)),
  (:treatment, treatment("x", 3, "A", 1)),
  (:meat_sale, meat_sale("x", 3, "A", 1)),
  (:egg_sale, egg_sale("x", 3, "A", 1)),
]

test "a replace has to keep the kind of event, but a remove and an add needn't" {
  (old_kind, was) = each(one_of_each_kind)
  (new_kind, sample) = each(one_of_each_kind)
  event = Event { ..sample, date: march(4) }
  start = hatch("h", 1, "A", 10)
  var history = History.new([start, was])
  if new_kind == old_kind {
    history.correct([:replace(event)])
  } else {
    expect history.correct([:replace(event)]) fails :other_kind("x", old_kind, new_kind)
    expect history == History.new([start, was])
    history.correct([:remove("x"), :add(event)])
  }

  expect history.events == [start, event]
}

test "a replace goes by the kind that the earlier changes left" {
  var history = farm()
  as_cull: List<Change> = [:remove("d"), :add(cull("d", 11, "C", 55))]
  as_death: Change = :replace(death("d", 11, "C", 1))
  expect history.correct(as_cull + [as_death]) fails :other_kind("d", :cull, :death)

  history.correct(as_cull + [:replace(cull("d", 11, "C", 1))])
  expect history.summary(11) == "A 80 t, B 10 t, C 59 t"
}

test "a short replacement goes by the egg period that the earlier changes left" {
  var history = farm()
  with_eggs: Change = :replace(treatment("t", 5, "A", 10, :days(20)))
  short: Change = :replace_short(treatment("t", 5, "A", 11))
  expect history.correct([with_eggs, short]) fails :needs_egg_days("t")
  expect history == farm()

  history.correct([with_eggs, :replace(treatment("t", 5, "A", 10)), short])
  expect history.summary(16) == "A 80 t, B 10 t, C 5 t"
}

test "the first wrong change is named, ahead of any conflict, and even if it's undone" {
  var history = farm()
  slip: Change = :replace(death("t", 5, "A", 1))
  later: Change = each(:remove("x"), :remove("t"), :replace(treatment("t", 5, "A", 10)))
  expect history.correct([:remove("h1"), slip, later]) fails :other_kind("t", :treatment, :death)
  expect history.correct([:remove("x"), slip]) fails :unknown_id("x")
  expect history == farm()
}

test "removing a transfer and adding it again puts it last in its day" {
  var history = farm()
  onward = transfer("m2", 9, "B", "C", 71)
  supply: Change = :add(transfer("m3", 9, "A", "B", 1))
  expect history.correct([supply, :replace(onward)]) fails :conflict(
    onward,
    :too_few_birds("B", 70, 71),
  )

  history.correct([supply, :remove("m2"), :add(onward)])
  expect history.summary(9) == "A 79 t, B 0 t, C 71 t"
}

test "a restriction reaches all of a day's transfers, whichever is listed first" {
  var history = farm()
  history.correct([:add(treatment("long", 8, "A", 20)), :add(transfer("m3", 9, "A", "B", 1))])
  expect history.summary(20) == "A 79 long, B 11 long, C 5 long"

  history.correct([:remove("m2"), :add(transfer("m2", 9, "B", "C", 60))])
  expect history.summary(20) == "A 79 long, B 11 long, C 5 long"
}

test "no history has a letter of any alphabet in two cases as two cohorts" {
  for code in 0..=0x10ffff {
    letter = Char.of(u32(code)) else continue  // The surrogates aren't characters.
    if unicode.fold_char(letter) == letter { continue }
    one = names.parse("pen {letter}")
    other = names.parse("pen {unicode.fold_char(letter)}")
    if one == other { continue }  // NFC gives the two one spelling.

    second = hatch("h2", 2, other, 1)
    expect History.new([hatch("h1", 1, one, 1), second]) fails :conflict(second, _)
  }
}

// Returns each run of accents that some composed character has.
fn accent_runs() -> Set<Text> {
  var runs = Set<Text>()
  for code in 0..=0x10ffff {
    char = Char.of(u32(code)) else continue  // The surrogates aren't characters.
    accents = unicode.nfd("{char}").char_list()[1..]
    if accents.all(is_accent) { runs.add(accents.map(accent => "{accent}").join("")) }
  }

  runs
}

fn is_accent(char: Char) -> Bool { unicode.category(char).label == "Mn" }

// NFC may compose the accents with a letter in one case, and not in the other.
test "no history has a letter in two cases as two cohorts, whatever accents it has" {
  set_time_limit(120s)
  runs = accent_runs()
  expect runs.has("\u{301}\u{345}")
  for pair in unicode.case_pairs().chunks(2) {
    [one, other] = pair.filter_map(code => Char.of(u32(code))) else panic("those are characters")
    if one > other or is_accent(one) { continue }
    for accents in runs {
      (first, second) = (names.parse("{one}{accents}"), names.parse("{other}{accents}"))
      if first == second { continue }         // NFC gives the two one spelling.
      if first.starts_with("İ") { continue }  // This is README's exception for Turkish.

      records = [hatch("h1", 1, first, 1), hatch("h2", 2, second, 1)]
      expect History.new(records) fails :conflict(_, :second_spelling(first, second))
    }
  }
}

test "any kind of event can bring a second spelling, and that's named ahead of a shortfall" {
  event = each(
    hatch("x", 3, "a", 1),
    transfer("x", 3, "a", "B", 1),
    transfer("x", 3, "B", "a", 1),
    transfer("x", 3, "A", "a", 1),
    death("x", 3, "a", 1),
    cull("x", 3, "a", 1),
    treatment("x", 3, "a", 1),
    meat_sale("x", 3, "a", 1),
    egg_sale("x", 3, "a", 1),
  )

  var history = farm()
  expect history.correct([:add(event)]) fails :conflict(event, :second_spelling("A", "a"))
  expect history == farm()
}

test "the second spelling is the later one to take effect, wherever it's recorded" {
  move = transfer("m", 1, "A", "East", 1)
  records = [move, hatch("h1", 1, "A", 1), hatch("h2", 1, "east", 1)]
  expect History.new(records) fails :conflict(move, :second_spelling("east", "East"))

  early = death("d", 1, "B", 1)
  expect History.new([early, hatch("h1", 2, "A", 1), hatch("h2", 2, "a", 1)]) fails :conflict(
    early, _,
  )
}

test "case is as Unicode's simple folding has it" {
  (one, other, is_refused) = each(
    ("οδός", "ΟΔΌΣ", true),
    ("straße", "STRAẞE", true),
    ("\u{390}", "\u{3aa}\u{301}", true),
    ("\u{1f0}", "J\u{30c}", true),
    ("\u{1fb4}", "\u{386}\u{345}", true),
    ("\u{3ac}\u{3b9}", "\u{386}\u{345}", true),
    ("\u{1fb4}", "\u{3ac}\u{3b9}", false),
    ("\u{1fb3}", "\u{3b1}\u{3b9}", false),
    ("straße", "strasse", false),
    ("ılık", "ILIK", false),
    ("İ", "i", false),
    ("İ", "i\u{307}", false),
    ("étable", "Etable", false),
    ("A", "\u{410}", false),
  )

  second = hatch("h2", 1, other, 1)
  records = [hatch("h1", 1, one, 1), second]
  if is_refused {
    expect History.new(records) fails :conflict(second, :second_spelling(one, other))
  } else {
    expect History.new(records).on(march(1)).size == 2
  }
}

test "a correction can respell every use of a name" {
  var history = farm()
  history.correct([:replace(transfer("m2", 9, "B", "c", 60)), :replace(death("d", 11, "c", 55))])
  expect history.summary(15) == "A 80 t, B 10 t, c 5 t"
}

test "ids and medicines may differ only in case, from each other or from a cohort" {
  dose = events.Treatment { cohort: "tylosin", medicine: "Tylosin", withdrawal_days: 9 }
  history = History.new([
    hatch("t", 1, "tylosin", 1),
    treatment("T", 1, "tylosin", 1),
    Event { id: "TYLOSIN", date: march(1), action: :treatment(dose) },
  ])

  expect history.summary(1) == "tylosin 1 TYLOSIN"
}

// A's 10 birds are restricted through the 22nd, and B's 10 are clear.
fn treated_house(later: [Event]) -> History {
  History.new(
    [hatch("hA", 1, "A", 10), hatch("hB", 1, "B", 10), treatment("t", 2, "A", 20)] + later
  )
}

test "an emptied cohort is restricted that day, and clear from the next" {
  history =
    treated_house([each(death("x", 5, "A", 10), cull("x", 5, "A", 10), meat_sale("x", 5, "A", 10))])
  expect history.summary(5) == "A 0 t, B 10 clear"
  expect history.summary(6) == "A 0 clear, B 10 clear"
}

test "a restriction leaves with the birds, and comes back with them" {
  history = treated_house([
    transfer("out", 5, "A", "C", 10),
    hatch("h", 6, "A", 3),
    transfer("back", 8, "C", "A", 1),
  ])

  expect history.summary(5) == "A 0 t, B 10 clear, C 10 t"
  expect history.summary(6) == "A 3 clear, B 10 clear, C 10 t"
  expect history.summary(8) == "A 4 t, B 10 clear, C 9 t"
}

test "a new flock's treatment is named, even if it ends no later than the old one" {
  days = each(1, 16)
  history = treated_house([
    cull("c", 5, "A", 10),
    transfer("m", 6, "B", "A", 4),
    treatment("new", 6, each("A", "B"), days),
  ])

  expect history.summary(6).starts_with("A 4 new, ")
  expect history.on(march(6))["A"].restriction?.last_day == march(6 + days)
}

test "birds that only pass through a cohort leave nothing behind" {
  history = treated_house([
    transfer("in", 5, "A", "crate", 4),
    transfer("out", 5, "crate", "C", 4),
    transfer("next", 6, "B", "crate", 2),
  ])

  expect history.summary(5) == "A 6 t, B 10 clear, crate 0 t, C 4 t"
  expect history.summary(6) == "A 6 t, B 8 clear, crate 2 clear, C 4 t"
}

test "a cohort that's restocked on the day that its birds leave doesn't start afresh" {
  leave = each(transfer("out", 5, "A", "B", 10), cull("out", 5, "A", 10))
  restock = each(hatch("in", 5, "A", 4), transfer("in", 5, "C", "A", 4))
  records: List<Event> = [hatch("hC", 1, "C", 4), leave, restock]
  expect treated_house(each(records, records.reversed())).summary(6).starts_with("A 4 t, ")
}

test "a correction can empty a cohort, or undo that" {
  var history = treated_house([cull("c", 5, "A", 9), hatch("h", 8, "A", 4)])
  expect history.summary(8) == "A 5 t, B 10 clear"

  history.correct([:add(death("d", 7, "A", 1))])
  expect history.summary(8) == "A 4 clear, B 10 clear"

  history.correct([:replace(death("d", 8, "A", 1))])
  expect history.summary(8) == "A 4 t, B 10 clear"
}
