// The harm that must never happen, put in terms of birds and dates, and not of how a restriction is
// passed from one cohort to another.
import time { Date }
import unicode
import ./events { Event, Name, Product }
import ./flock { History, Status }
import ./routes
import ./rules { birds_on, has_reached, is_listed, lasts_through, treats }

// Where a bird ends up if it starts in `start`, and goes along with each of `rides` that leaves the
// cohort that it's in.
spec fn whereabouts(start: Name, rides: [Event]) -> Name {
  last = rides.last() else return start
  was = whereabouts(start, rides[..rides.size - 1])
  if last.action is :transfer(moved) and moved.from == was { moved.to } else { was }
}

// Whether a bird could have stayed in the cohort from one day until another. It can't have spent a
// night in one that was empty.
spec fn could_stay(events: [Event], cohort: Name, from: Int, until: Int) -> Bool {
  from <= until and every day: Int {
    if from <= day < until { birds_on(events, cohort, day) > 0 }
  }
}

// Whether a bird that was given `dose` in `treated` could have met these in this order, and lived
// until `day`. Records have no time of day, so a day's can come in any order.
spec fn could_follow(
  events: [Event],
  dose: Event,
  treated: Name,
  rides: [Event],
  day: Int,
) -> Bool {
  last = rides.last() else return could_stay(events, treated, dose.date.day_number(), day)
  events.has(last)
    and could_stay(events, whereabouts(treated, rides), last.date.day_number(), day)
    and could_follow(events, dose, treated, rides[..rides.size - 1], last.date.day_number())
}

spec fn is_restricted(statuses: Map<Name, Status>, cohort: Name) -> Bool {
  statuses.get(cohort) is some(status) and status.restriction is not none
}

spec fn last_restricted_day(statuses: Map<Name, Status>, cohort: Name) -> Int? {
  status = try statuses.get(cohort)
  held = try status.restriction
  held.last_day.day_number()
}

// Whichever way a treated bird goes, its cohort is restricted until its withdrawal period is over.
pub proof fn treated_bird_is_never_clear(
  history: History,
  date: Date,
  dose: Event,
  treated: Name,
  rides: [Event],
  product: Product?,
) {
  require history.events.has(dose),
    treats(dose, treated),
    lasts_through(dose, date.day_number(), product)
  require could_follow(history.events, dose, treated, rides, date.day_number())

  claim is_restricted(history.on(date, product), whereabouts(treated, rides))

  dose_follows_bird(history.events, dose, treated, rides, date.day_number())
}

// Birds of a treated flock that leave on the day of the treatment, or later, are restricted,
// whichever was recorded first.
pub proof fn birds_moved_out_are_never_clear(
  history: History,
  date: Date,
  dose: Event,
  move: Event,
  product: Product?,
) {
  require history.events.has(dose), history.events.has(move)
  require if move.action is :transfer(moved) {
    could_stay(history.events, moved.from, dose.date.day_number(), move.date.day_number())
      and could_stay(history.events, moved.to, move.date.day_number(), date.day_number())
  }

  require lasts_through(dose, date.day_number(), product)

  claim if move.action is :transfer(moved) and treats(dose, moved.from) {
    is_restricted(history.on(date, product), moved.to)
  }

  if move.action is :transfer(moved) and treats(dose, moved.from) {
    stays_in_same_flock(history.events, moved.from, dose.date.day_number(), move.date.day_number())
    stays_in_same_flock(history.events, moved.to, move.date.day_number(), date.day_number())
    routes.reaches_treated_cohort(history.events, dose, moved.from, move.date.day_number())
    routes.goes_with_transfer(history.events, dose, move, date.day_number())
  }
}

// The order in which events were recorded, a day's transfers included, never decides whether a
// cohort is restricted, or through what date.
pub proof fn order_never_changes_a_restriction(
  a: History,
  b: History,
  date: Date,
  cohort: Name,
  product: Product?,
) {
  require is_permutation(a.events, b.events)

  claim last_restricted_day(a.on(date, product), cohort)
    == last_restricted_day(b.on(date, product), cohort)

  is_restricted_as_long(a, b, date, cohort, product)
  is_restricted_as_long(b, a, date, cohort, product)
}

// Whoever asks about no product, and is told that a cohort is clear, can sell its meat and its
// eggs. Nor is a cohort held back if both are clear.
pub proof fn clear_means_both_are_clear(history: History, date: Date, cohort: Name) {
  claim is_restricted(history.on(date), cohort)
    == (is_restricted(history.on(date, :meat), cohort)
      or is_restricted(history.on(date, :eggs), cohort))
}

// A sale is listed exactly when its cohort shows as restricted for that product on that date, and
// through the same day.
pub proof fn recalls_agree_with_statuses(history: History, event: Event) {
  require history.events.has(event)

  claim if event.action is :sale(sold) {
    is_listed(history.recalls(), event.id)
      == is_restricted(history.on(event.date, sold.product), sold.cohort)
  }

  claim every recall in history.recalls() {
    if recall.id == event.id {
      last_restricted_day(history.on(event.date, recall.sale.product), recall.sale.cohort)
        == recall.restriction.last_day.day_number()
    }
  }
}

// It makes no difference to the list how late a record came, or in what order.
pub proof fn order_never_changes_a_recall(a: History, b: History, event: Event) {
  require is_permutation(a.events, b.events), a.events.has(event)

  claim is_listed(a.recalls(), event.id) == is_listed(b.recalls(), event.id)

  routes.also_reaches(a.events, b.events)
}

// One group of birds can't be listed twice, restricted under one spelling and clear under another.
pub proof fn no_two_cohorts_differ_only_in_case(
  history: History,
  date: Date,
  a: Name,
  b: Name,
  product: Product?,
) {
  require history.on(date, product).has(a), history.on(date, product).has(b)

  claim if unicode.fold_simple(a) == unicode.fold_simple(b) { a == b }

  prove rules.mentions(history.timeline, a) and rules.mentions(history.timeline, b)
  prove rules.is_possible(history.timeline, history.timeline.size - 1)
}

proof fn is_restricted_as_long(
  a: History,
  b: History,
  date: Date,
  cohort: Name,
  product: Product?,
) {
  require is_permutation(a.events, b.events)

  claim if last_restricted_day(a.on(date, product), cohort) is some(day) {
    last_restricted_day(b.on(date, product), cohort) is some(other) and day <= other
  }

  routes.also_reaches(a.events, b.events)
  if a.on(date, product).get(cohort) is some(status) and status.restriction is some(held) {
    prove rules.is_justified(b.events, cohort, held, date.day_number(), product)
  }
}

proof fn dose_follows_bird(events: [Event], dose: Event, treated: Name, rides: [Event], day: Int) {
  require events.has(dose), treats(dose, treated), could_follow(events, dose, treated, rides, day)

  claim has_reached(events, dose, whereabouts(treated, rides), day)
  decreases rides.size

  if rides.last() is some(last) {
    spec earlier = rides[..rides.size - 1]
    dose_follows_bird(events, dose, treated, earlier, last.date.day_number())
    stays_in_same_flock(events, whereabouts(treated, rides), last.date.day_number(), day)
    routes.goes_with_transfer(events, dose, last, day)
    routes.stays_with_flock(events, dose, whereabouts(treated, rides), last.date.day_number(), day)
  } else {
    stays_in_same_flock(events, treated, dose.date.day_number(), day)
    routes.reaches_treated_cohort(events, dose, treated, day)
  }
}

proof fn stays_in_same_flock(events: [Event], cohort: Name, from: Int, until: Int) {
  require could_stay(events, cohort, from, until)

  claim rules.is_same_flock(events, cohort, from, until)
}
