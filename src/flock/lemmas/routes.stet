// Facts about which cohorts a treatment reaches, and when it arrives in them.
import ../events { Event, Name }
import ../rules {
  Route, birds_on, has_arrived, has_reached, is_emptied, is_route, is_same_flock, loses_birds,
  still_counts, treats,
}

pub proof fn route_reaches(events: [Event], dose: Event, route: [Event], cohort: Name, day: Int) {
  require is_route(events, dose, route, cohort, day)

  claim has_reached(events, dose, cohort, day)
}

pub proof fn reaches_treated_cohort(events: [Event], dose: Event, cohort: Name, day: Int) {
  require treats(dose, cohort), still_counts(events, dose, cohort, day)

  claim has_reached(events, dose, cohort, day)

  route_reaches(events, dose, [], cohort, day)
}

pub proof fn goes_with_transfer(events: [Event], dose: Event, move: Event, day: Int) {
  require events.has(move), move.date.day_number() <= day

  claim if move.action is :transfer(moved)
      and is_same_flock(events, moved.to, move.date.day_number(), day)
      and has_reached(events, dose, moved.from, move.date.day_number()) {
    has_reached(events, dose, moved.to, day)
  }

  if move.action is :transfer(moved)
      and is_same_flock(events, moved.to, move.date.day_number(), day) {
    prove every route: Route {
      if is_route(events, dose, route.transfers, moved.from, move.date.day_number()) {
        has_reached(events, dose, moved.to, day)
      }
    } by {
      route_reaches(events, dose, route.transfers + [move], moved.to, day)
    }
  }
}

// A dose stays in a cohort for as long as its flock does.
pub proof fn stays_with_flock(events: [Event], dose: Event, cohort: Name, day: Int, later: Int) {
  require day <= later, is_same_flock(events, cohort, day, later)

  claim if has_reached(events, dose, cohort, day) { has_reached(events, dose, cohort, later) }
}

// It's there on the morning of each later day, too.
pub proof fn is_there_next_morning(
  timeline: [Event],
  dose: Event,
  cohort: Name,
  day: Int,
  later: Int,
  size: Int,
) {
  require day < later, is_same_flock(timeline, cohort, day, later), 0 <= size <= timeline.size

  claim if has_reached(timeline, dose, cohort, day) {
    has_arrived(timeline, dose, cohort, later, size)
  }

  // It's there on the evening before, and the cohort doesn't start afresh that night.
  stays_with_flock(timeline, dose, cohort, day, later - 1)
}

// If nothing happens after `day`, what's in a cohort later was there then, and stayed the night.
pub proof fn nothing_new_arrives(events: [Event], dose: Event, cohort: Name, day: Int, later: Int) {
  require day <= later
  require every event in events { not (day < event.date.day_number() <= later) }

  claim if has_reached(events, dose, cohort, later) {
    has_reached(events, dose, cohort, day) and is_same_flock(events, cohort, day, later)
  }
}

// The order of the events has no part in what a dose reaches.
pub proof fn also_reaches(a: [Event], b: [Event]) {
  require is_permutation(a, b)

  claim every dose: Event, cohort: Name, day: Int {
    has_reached(a, dose, cohort, day) == has_reached(b, dose, cohort, day)
  }

  prove every dose: Event, cohort: Name, day: Int, route: Route {
    is_route(a, dose, route.transfers, cohort, day)
      == is_route(b, dose, route.transfers, cohort, day)
  } by {
    is_also_route(a, b, dose, route.transfers, cohort, day)
  }
}

proof fn is_also_route(
  a: [Event],
  b: [Event],
  dose: Event,
  route: [Event],
  cohort: Name,
  day: Int,
) {
  require is_permutation(a, b)

  claim is_route(a, dose, route, cohort, day) == is_route(b, dose, route, cohort, day)
  decreases route.size

  prove every other: Int { is_emptied(a, cohort, other) == is_emptied(b, cohort, other) }

  if route.last() is some(last) and last.action is :transfer(moved) {
    is_also_route(a, b, dose, route[..route.size - 1], moved.from, last.date.day_number())
  }
}

pub proof fn is_also_emptied(a: [Event], b: [Event], cohort: Name, day: Int) {
  require is_permutation(a, b)

  claim birds_on(a, cohort, day) == birds_on(b, cohort, day)
  claim is_emptied(a, cohort, day) == is_emptied(b, cohort, day)

  prove loses_birds(a, cohort, day) == loses_birds(b, cohort, day)
}

// A dose arrives partway through the day on which it reaches a cohort, if not at the end.
pub proof fn arrives_that_day(timeline: [Event], dose: Event, cohort: Name, day: Int, size: Int) {
  require 0 <= size <= timeline.size

  claim if has_arrived(timeline, dose, cohort, day, 0) {
    has_arrived(timeline, dose, cohort, day, size)
  }

  claim if has_arrived(timeline, dose, cohort, day, size) {
    has_reached(timeline, dose, cohort, day)
  }

  decreases size

  if size > 0 {
    spec last = timeline[size - 1]
    arrives_that_day(timeline, dose, cohort, day, size - 1)
    if last.date.day_number() == day {
      if treats(last, cohort) { reaches_treated_cohort(timeline, last, cohort, day) }
      if last.action is :transfer(moved) {
        arrives_that_day(timeline, dose, moved.from, day, size - 1)
        goes_with_transfer(timeline, dose, last, day)
      }
    }
  }
}

// What has arrived stays, and nothing arrives with the events of other days.
pub proof fn stays_arrived(
  timeline: [Event],
  dose: Event,
  cohort: Name,
  day: Int,
  size: Int,
  later: Int,
) {
  require 0 <= size <= later <= timeline.size

  claim if has_arrived(timeline, dose, cohort, day, size) {
    has_arrived(timeline, dose, cohort, day, later)
  }

  claim if every at in size..later { timeline[at].date.day_number() != day } {
    has_arrived(timeline, dose, cohort, day, later)
      == has_arrived(timeline, dose, cohort, day, size)
  }

  decreases later

  if size < later { stays_arrived(timeline, dose, cohort, day, size, later - 1) }
}
