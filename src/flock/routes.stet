// Facts about which cohorts a treatment reaches, and when it arrives in them.
import ./events { Event, Name }
import ./rules { Route, has_arrived, has_reached, is_route, treats }

pub proof fn route_reaches(events: [Event], dose: Event, route: [Event], cohort: Name, day: Int) {
  require is_route(events, dose, route, cohort, day)

  claim has_reached(events, dose, cohort, day)
}

pub proof fn reaches_treated_cohort(events: [Event], dose: Event, cohort: Name, day: Int) {
  require events.has(dose), treats(dose, cohort), dose.date.day_number() <= day

  claim has_reached(events, dose, cohort, day)

  route_reaches(events, dose, [], cohort, day)
}

pub proof fn goes_with_transfer(events: [Event], dose: Event, move: Event, day: Int) {
  require events.has(move), move.date.day_number() <= day

  claim if move.action is :transfer(moved)
      and has_reached(events, dose, moved.from, move.date.day_number()) {
    has_reached(events, dose, moved.to, day)
  }

  if move.action is :transfer(moved) {
    prove every route: Route {
      if is_route(events, dose, route.transfers, moved.from, move.date.day_number()) {
        has_reached(events, dose, moved.to, day)
      }
    } by {
      route_reaches(events, dose, route.transfers + [move], moved.to, day)
    }
  }
}

// What a dose has reached by `day` in `a`, it has reached by `other_day` in any events that hold
// the same ones by then.
pub proof fn also_reaches(a: [Event], day: Int, b: [Event], other_day: Int) {
  require every event in a {
    if event.date.day_number() <= day { b.has(event) and event.date.day_number() <= other_day }
  }

  claim every dose: Event, cohort: Name {
    if has_reached(a, dose, cohort, day) { has_reached(b, dose, cohort, other_day) }
  }

  prove every dose: Event, cohort: Name, route: Route {
    if is_route(a, dose, route.transfers, cohort, day) {
      is_route(b, dose, route.transfers, cohort, other_day)
    }
  } by {
    is_also_route(a, day, b, other_day, dose, route.transfers, cohort)
  }
}

proof fn is_also_route(
  a: [Event],
  day: Int,
  b: [Event],
  other_day: Int,
  dose: Event,
  route: [Event],
  cohort: Name,
) {
  require is_route(a, dose, route, cohort, day)
  require every event in a {
    if event.date.day_number() <= day { b.has(event) and event.date.day_number() <= other_day }
  }

  claim is_route(b, dose, route, cohort, other_day)
  decreases route.size

  if route.last() is some(last) and last.action is :transfer(moved) {
    spec moved_on = last.date.day_number()
    is_also_route(a, moved_on, b, moved_on, dose, route[..route.size - 1], moved.from)
  }
}

// A dose arrives partway through the day on which it reaches a cohort, if not at the end.
pub proof fn arrives_that_day(timeline: [Event], dose: Event, cohort: Name, day: Int, size: Int) {
  require 0 <= size <= timeline.size

  claim if has_reached(timeline, dose, cohort, day - 1) {
    has_arrived(timeline, dose, cohort, day, size)
  }

  claim if has_arrived(timeline, dose, cohort, day, size) {
    has_reached(timeline, dose, cohort, day)
  }

  decreases size

  if size > 0 {
    spec last = timeline[size - 1]
    arrives_that_day(timeline, dose, cohort, day, size - 1)
    if last.date.day_number() == day {
      if treats(last, cohort) { reaches_treated_cohort(timeline, last, cohort, day) }
      if last.action is :transfer(moved) {
        arrives_that_day(timeline, dose, moved.from, day, size - 1)
        goes_with_transfer(timeline, dose, last, day)
      }
    }
  }
}

// What has arrived stays, and nothing arrives with the events of other days.
pub proof fn stays_arrived(
  timeline: [Event],
  dose: Event,
  cohort: Name,
  day: Int,
  size: Int,
  later: Int,
) {
  require 0 <= size <= later <= timeline.size

  claim if has_arrived(timeline, dose, cohort, day, size) {
    has_arrived(timeline, dose, cohort, day, later)
  }

  claim if every at in size..later { timeline[at].date.day_number() != day } {
    has_arrived(timeline, dose, cohort, day, later)
      == has_arrived(timeline, dose, cohort, day, size)
  }

  decreases later

  if size < later { stays_arrived(timeline, dose, cohort, day, size, later - 1) }
}
