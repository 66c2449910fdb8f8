// What users rely on that no one function's claims can say, because it compares several answers or
// runs from a file to a history. In order, these are about:
// - where treated birds go, and cohorts that are emptied, put in terms of birds and dates and not
//   of how a restriction is passed on;
// - answers that have to agree, whatever the records' order, and for each product and each sale;
// - slips in the records, which are a name in a second case and a missing egg column.
// The terms that they use come first, and the private steps of their proofs come last.
import time { Date }
import unicode
import ./corrections
import ./event_file
import ./events { Event, Name, Product }
import ./flock { History, Restriction, Status }
import ./lemmas/counting
import ./lemmas/routes
import ./rules {
  Route, birds_on, describes, gain, has_reached, is_justified, is_listed, is_route, lasts_through,
  treats,
}

// Where a bird ends up if it starts in `start`, and goes along with each of `rides` that leaves the
// cohort that it's in.
spec fn whereabouts(start: Name, rides: [Event]) -> Name {
  last = rides.last() else return start
  was = whereabouts(start, rides[..rides.size - 1])
  if last.action is :transfer(moved) and moved.from == was { moved.to } else { was }
}

// Whether a bird could have stayed in the cohort from one day until another. It can't have spent a
// night in one that was empty.
spec fn could_stay(events: [Event], cohort: Name, from: Int, until: Int) -> Bool {
  from <= until and every day: Int {
    if from <= day < until { birds_on(events, cohort, day) > 0 }
  }
}

// Whether a bird that was given `dose` in `treated` could have met these in this order, and lived
// until `day`. Records have no time of day, so a day's can come in any order.
spec fn could_follow(
  events: [Event],
  dose: Event,
  treated: Name,
  rides: [Event],
  day: Int,
) -> Bool {
  last = rides.last() else return could_stay(events, treated, dose.date.day_number(), day)
  events.has(last)
    and could_stay(events, whereabouts(treated, rides), last.date.day_number(), day)
    and could_follow(events, dose, treated, rides[..rides.size - 1], last.date.day_number())
}

spec fn is_restricted(statuses: Map<Name, Status>, cohort: Name) -> Bool {
  statuses.get(cohort) is some(status) and status.restriction is not none
}

spec fn last_restricted_day(statuses: Map<Name, Status>, cohort: Name) -> Int? {
  status = try statuses.get(cohort)
  held = try status.restriction
  held.last_day.day_number()
}

// Whether `event` is the treatment that `held` names, or a transfer from a flock that it had
// reached.
spec fn is_given_or_brought(
  events: [Event],
  event: Event,
  cohort: Name,
  held: Restriction,
  product: Product?,
) -> Bool {
  treats(event, cohort) and describes(held, event, product)
    or event.action is :transfer(moved)
      and moved.to == cohort
      and is_justified(events, moved.from, held, event.date.day_number(), product)
}

// Whichever way a treated bird goes, its cohort is restricted until its withdrawal period is over.
// That includes leaving on the day of the treatment, whichever was recorded first.
pub proof fn treated_bird_is_never_clear(
  history: History,
  date: Date,
  dose: Event,
  treated: Name,
  rides: [Event],
  product: Product?,
) {
  require history.events.has(dose),
    treats(dose, treated),
    lasts_through(dose, date.day_number(), product)
  require could_follow(history.events, dose, treated, rides, date.day_number())

  claim is_restricted(history.on(date, product), whereabouts(treated, rides))

  dose_follows_bird(history.events, dose, treated, rides, date.day_number())
}

// While even one bird is left, a restriction runs its course.
pub proof fn restriction_stays_while_a_bird_is_left(
  history: History,
  date: Date,
  later: Date,
  cohort: Name,
  product: Product?,
) {
  require could_stay(history.events, cohort, date.day_number(), later.day_number())

  claim if last_restricted_day(history.on(date, product), cohort) is some(day)
      and later.day_number() <= day {
    last_restricted_day(history.on(later, product), cohort) is some(other) and day <= other
  }

  stays_in_same_flock(history.events, cohort, date.day_number(), later.day_number())
  prove every dose: Event {
    if has_reached(history.events, dose, cohort, date.day_number()) {
      has_reached(history.events, dose, cohort, later.day_number())
    }
  }

  if history.on(date, product).get(cohort) is some(status) and status.restriction is some(held) {
    prove is_justified(history.events, cohort, held, later.day_number(), product)
  }
}

// Once a cohort has ended a day with no birds, it's only restricted by a later treatment of its
// own, or by one that birds have brought since, from a cohort that it had reached when they left.
pub proof fn new_flock_inherits_nothing(
  history: History,
  empty_on: Date,
  date: Date,
  cohort: Name,
  product: Product?,
) {
  require history.on(empty_on, product).get(cohort) is some(was) and was.birds == 0
  require empty_on.day_number() < date.day_number()

  claim if history.on(date, product).get(cohort) is some(status)
      and status.restriction is some(held) {
    any event in history.events {
      empty_on.day_number() < event.date.day_number() <= date.day_number()
        and is_given_or_brought(history.events, event, cohort, held, product)
    }
  }

  count_is_birds_on(history, empty_on, cohort, product)
  if history.on(date, product).get(cohort) is some(status) and status.restriction is some(held) {
    cause_is_recent(history, empty_on.day_number(), date.day_number(), cohort, held, product)
  }
}

// From the day after it's emptied until birds next come, a cohort is listed with none, as clear.
pub proof fn cohort_that_stands_empty_is_clear(
  history: History,
  empty_on: Date,
  date: Date,
  cohort: Name,
  product: Product?,
) {
  require history.on(empty_on, product).get(cohort) is some(was) and was.birds == 0
  require empty_on.day_number() < date.day_number()
  require every event in history.events {
    if empty_on.day_number() < event.date.day_number() <= date.day_number() {
      gain(event.action, cohort) <= 0
    }
  }

  claim history.on(date, product).get(cohort) is some(status)
    and status.birds == 0
    and status.restriction is none

  count_is_birds_on(history, empty_on, cohort, product)
  prove birds_on(history.events, cohort, date.day_number())
    <= birds_on(history.events, cohort, empty_on.day_number())
  prove history.on(date, product).has(cohort)
  routes.is_also_emptied(history.events, history.timeline, cohort, empty_on.day_number())
  new_flock_inherits_nothing(history, empty_on, date, cohort, product)
  prove every at in 0..history.timeline.size {
    if empty_on.day_number() < history.timeline[at].date.day_number() <= date.day_number() {
      not treats(history.timeline[at], cohort)
    }
  } by {
    counting.empty_cohort_is_not_treated(history.timeline, cohort, empty_on.day_number(), at)
  }
}

// The count that decides when a cohort is emptied is the one that's shown.
pub proof fn count_is_birds_on(history: History, date: Date, cohort: Name, product: Product?) {
  claim if history.on(date, product).get(cohort) is some(status) {
    status.birds == birds_on(history.events, cohort, date.day_number())
  }

  counting.birds_on_date(history.events, cohort, date)
}

// The order in which events were recorded, a day's transfers included, never decides whether a
// cohort is restricted, or through what date.
pub proof fn order_never_changes_a_restriction(
  a: History,
  b: History,
  date: Date,
  cohort: Name,
  product: Product?,
) {
  require is_permutation(a.events, b.events)

  claim last_restricted_day(a.on(date, product), cohort)
    == last_restricted_day(b.on(date, product), cohort)

  // Neither history restricts it for longer than the other.
  is_restricted_as_long(a, b, date, cohort, product)
  is_restricted_as_long(b, a, date, cohort, product)
}

// Whoever asks about no product, and is told that a cohort is clear, can sell its meat and its
// eggs. Nor is a cohort held back if both are clear.
pub proof fn clear_means_both_are_clear(history: History, date: Date, cohort: Name) {
  claim is_restricted(history.on(date), cohort)
    == (is_restricted(history.on(date, :meat), cohort)
      or is_restricted(history.on(date, :eggs), cohort))
}

// A sale is listed exactly when its cohort shows as restricted for that product on that date, and
// through the same day.
pub proof fn recalls_agree_with_statuses(history: History, event: Event) {
  require history.events.has(event)

  claim if event.action is :sale(sold) {
    is_listed(history.recalls(), event.id)
      == is_restricted(history.on(event.date, sold.product), sold.cohort)
  }

  claim every recall in history.recalls() {
    if recall.id == event.id {
      last_restricted_day(history.on(event.date, recall.sale.product), recall.sale.cohort)
        == recall.restriction.last_day.day_number()
    }
  }
}

// It makes no difference to the list how late a record came, or in what order.
pub proof fn order_never_changes_a_recall(a: History, b: History, event: Event) {
  require is_permutation(a.events, b.events), a.events.has(event)

  claim is_listed(a.recalls(), event.id) == is_listed(b.recalls(), event.id)

  routes.also_reaches(a.events, b.events)
}

// One group of birds can't be listed twice, restricted under one spelling and clear under another.
pub proof fn no_two_cohorts_differ_only_in_case(
  history: History,
  date: Date,
  a: Name,
  b: Name,
  product: Product?,
) {
  require history.on(date, product).has(a), history.on(date, product).has(b)

  claim if unicode.fold_simple(a) == unicode.fold_simple(b) { a == b }

  prove rules.mentions(history.timeline, a) and rules.mentions(history.timeline, b)
  prove rules.is_possible(history.timeline, history.timeline.size - 1)

  // Each name has its usual key, so two that fold alike share one.
  prove rules.folds_to(a, unicode.nfc(unicode.fold_simple(a)))
  prove rules.folds_to(b, unicode.nfc(unicode.fold_simple(b)))
}

// A correction file that says nothing of eggs leaves each treatment's `egg_days` as it was, unless
// it says to remove that treatment.
pub proof fn short_header_keeps_egg_periods(recorded: [Event], correction: Str) {
  require not event_file.has_egg_columns(correction)

  claim if event_file.read_correction(correction) returns changes
      and History.new_corrected(recorded, changes) returns history {
    rules.keeps_egg_days(recorded, changes, history.events)
  }

  if event_file.read_correction(correction) returns changes
      and History.new_corrected(recorded, changes) returns _ {
    corrections.egg_days_are_kept(recorded, changes)
  }
}

proof fn is_restricted_as_long(
  a: History,
  b: History,
  date: Date,
  cohort: Name,
  product: Product?,
) {
  require is_permutation(a.events, b.events)

  claim if last_restricted_day(a.on(date, product), cohort) is some(day) {
    last_restricted_day(b.on(date, product), cohort) is some(other) and day <= other
  }

  routes.also_reaches(a.events, b.events)
  if a.on(date, product).get(cohort) is some(status) and status.restriction is some(held) {
    prove is_justified(b.events, cohort, held, date.day_number(), product)
  }
}

proof fn cause_is_recent(
  history: History,
  empty_on: Int,
  day: Int,
  cohort: Name,
  held: Restriction,
  product: Product?,
) {
  require birds_on(history.events, cohort, empty_on) == 0, empty_on < day
  require is_justified(history.events, cohort, held, day, product)

  spec is_recent = any event in history.events {
    empty_on < event.date.day_number() <= day
      and is_given_or_brought(history.events, event, cohort, held, product)
  }

  claim is_recent

  prove every other: Int {
    rules.is_emptied(history.events, cohort, other)
      == rules.is_emptied(history.timeline, cohort, other)
  } by {
    routes.is_also_emptied(history.events, history.timeline, cohort, other)
  }

  routes.is_also_emptied(history.events, history.timeline, cohort, empty_on)
  prove every dose: Event, route: Route {
    if is_route(history.events, dose, route.transfers, cohort, day)
        and describes(held, dose, product) {
      is_recent
    }
  } by {
    spec event = route.transfers.last() else dose
    if event.date.day_number() <= empty_on and history.timeline.find(event) is some(at) {
      counting.is_emptied_since(history.timeline, cohort, at, empty_on)
    }

    prove empty_on < event.date.day_number()
  }
}

proof fn dose_follows_bird(events: [Event], dose: Event, treated: Name, rides: [Event], day: Int) {
  require events.has(dose), treats(dose, treated), could_follow(events, dose, treated, rides, day)

  claim has_reached(events, dose, whereabouts(treated, rides), day)
  decreases rides.size

  if rides.last() is some(last) {
    spec earlier = rides[..rides.size - 1]
    dose_follows_bird(events, dose, treated, earlier, last.date.day_number())
    stays_in_same_flock(events, whereabouts(treated, rides), last.date.day_number(), day)
    routes.goes_with_transfer(events, dose, last, day)
  } else {
    routes.reaches_treated_cohort(events, dose, treated, day)
  }
}

proof fn stays_in_same_flock(events: [Event], cohort: Name, from: Int, until: Int) {
  require could_stay(events, cohort, from, until)

  claim rules.is_same_flock(events, cohort, from, until)
}
