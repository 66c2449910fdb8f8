// The harm that must never happen, put in terms of birds and dates, and not of how a restriction is
// passed from one cohort to another.
import time { Date }
import ./events { Event, Name }
import ./flock { History, Status }
import ./rules { has_reached, lasts_through, treats, up_to }

// Where a bird ends up if it's in `start` when `timeline[from]` happens, and then goes along with
// those of its cohort's transfers that are in `rides`.
spec fn whereabouts(timeline: [Event], from: Int, start: Name, rides: [Event]) -> Name {
  last = timeline.last() else return start
  if timeline.size <= from + 1 { return start }
  was = whereabouts(timeline[..timeline.size - 1], from, start, rides)
  if last.action is :transfer(moved) and moved.from == was and rides.has(last) {
    moved.to
  } else {
    was
  }
}

spec fn is_restricted(statuses: Map<Name, Status>, cohort: Name) -> Bool {
  statuses.get(cohort) is some(status) and status.restriction is not none
}

spec fn last_restricted_day(statuses: Map<Name, Status>, cohort: Name) -> Int? {
  status = try statuses.get(cohort)
  held = try status.restriction
  held.last_day.day_number()
}

// Whichever way a treated bird goes, its cohort is restricted until its withdrawal period is over.
pub proof fn treated_bird_is_never_clear(
  history: History,
  date: Date,
  at: Int,
  treated: Name,
  rides: [Event],
) {
  spec past = up_to(history.timeline, date)

  require 0 <= at < past.size, treats(past[at], treated), lasts_through(past[at], date.day_number())

  claim is_restricted(history.on(date), whereabouts(past, at, treated, rides))

  dose_follows_bird(past, at, treated, rides)
}

// Birds that leave on the day of a treatment, or later, are restricted, whichever was recorded
// first.
pub proof fn birds_moved_out_are_never_clear(
  history: History,
  date: Date,
  dose: Event,
  move: Event,
) {
  require history.events.has(dose), history.events.has(move)
  require dose.date.day_number() <= move.date.day_number() <= date.day_number()
  require lasts_through(dose, date.day_number())

  claim if move.action is :transfer(moved) and treats(dose, moved.from) {
    is_restricted(history.on(date), moved.to)
  }

  spec past = up_to(history.timeline, date)
  prove past.has(dose) and past.has(move)
  dose_goes_with_transfer(past, dose, move)
}

// The order in which events were recorded, a day's transfers included, never decides whether a
// cohort is restricted, or through what date.
pub proof fn order_never_changes_a_restriction(a: History, b: History, date: Date, cohort: Name) {
  require is_permutation(a.events, b.events)

  claim last_restricted_day(a.on(date), cohort) == last_restricted_day(b.on(date), cohort)
}

proof fn dose_follows_bird(timeline: [Event], at: Int, treated: Name, rides: [Event]) {
  require 0 <= at < timeline.size, treats(timeline[at], treated)

  claim has_reached(timeline, timeline[at], whereabouts(timeline, at, treated, rides))

  if at < timeline.size - 1 {
    dose_follows_bird(timeline[..timeline.size - 1], at, treated, rides)
  }
}

proof fn dose_goes_with_transfer(timeline: [Event], dose: Event, move: Event) {
  require timeline.sorted(rules.comes_before), dose.date.day_number() <= move.date.day_number()

  claim if move.action is :transfer(moved) and treats(dose, moved.from) and timeline.has(dose) {
    has_reached(timeline, dose, moved.from)
      and (not timeline.has(move) or has_reached(timeline, dose, moved.to))
  }

  if timeline.size > 0 {
    dose_goes_with_transfer(timeline[..timeline.size - 1], dose, move)
  }
}
