// The steps that follow restrictions through a day, in the terms of day_states.stet. The day
// begins, its events are applied in the file's order, its transfers carry restrictions as far as
// they go, and in the night the emptied cohorts start afresh.
import ../events { Event, Name, Product, Transfer }
import ../restrictions { Restriction }
import ../rules {
  Route, came_first, cause_has_arrived, covers, has_arrived, has_reached, is_emptied,
  is_in_date_order, is_justified, is_route, is_same_flock, lasts_through,
}
import ./day_states {
  all_came_first, all_passed_on, are_justified, are_restrictions_on, are_restrictions_so_far,
  ends_day, is_applied, is_between_days, is_morning, is_started_afresh, only_extends,
}
import ./routes

pub proof fn nothing_is_restricted_at_first(
  latest: Map<Name, Restriction>,
  timeline: [Event],
  product: Product?,
) {
  require latest.is_empty(), is_in_date_order(timeline)

  claim is_between_days(latest, timeline, 0, product)
}

pub proof fn day_begins(
  latest: Map<Name, Restriction>,
  timeline: [Event],
  day: Int,
  start: Int,
  product: Product?,
) {
  require 0 <= start <= timeline.size, ends_day(timeline, start, day - 1)
  require is_morning(latest, timeline, day, product)

  claim are_restrictions_so_far(latest, timeline, day, start, product)
  claim all_came_first(latest, timeline, day, product)

  prove every dose: Event, cohort: Name {
    has_arrived(timeline, dose, cohort, day, start) == has_arrived(timeline, dose, cohort, day, 0)
  } by {
    routes.stays_arrived(timeline, dose, cohort, day, 0, start)
  }
}

pub proof fn restrictions_keep_up(
  timeline: [Event],
  day: Int,
  at: Int,
  before: Map<Name, Restriction>,
  after: Map<Name, Restriction>,
  product: Product?,
) {
  require 0 <= at < timeline.size, timeline[at].date.day_number() == day
  require are_restrictions_so_far(before, timeline, day, at, product),
    all_came_first(before, timeline, day, product)
  require is_applied(timeline[at], before, after, product)

  claim are_restrictions_so_far(after, timeline, day, at + 1, product)
  claim all_came_first(after, timeline, day, product)

  // A dose either had arrived in the cohort already, or comes with this event.
  prove every dose: Event, cohort: Name {
    if has_arrived(timeline, dose, cohort, day, at + 1) { covers(after.get(cohort), dose, product) }
  }

  prove every cohort: Name {
    if after.get(cohort) is some(held) {
      cause_has_arrived(timeline, cohort, held, day, at + 1, product)
    }
  }

  prove every cohort: Name {
    if after.get(cohort) is some(held) { came_first(timeline, cohort, held, day, product) }
  } by {
    if after.get(cohort) is some(held) and before.get(cohort) != held {
      first_to_arrive(timeline, cohort, held, day, at, product)
    }
  }
}

pub proof fn arrivals_are_justified(
  latest: Map<Name, Restriction>,
  timeline: [Event],
  day: Int,
  size: Int,
  product: Product?,
) {
  require 0 <= size <= timeline.size, are_restrictions_so_far(latest, timeline, day, size, product)

  claim are_justified(latest, timeline, day, product)

  prove every dose: Event, cohort: Name {
    if has_arrived(timeline, dose, cohort, day, size) { has_reached(timeline, dose, cohort, day) }
  } by {
    routes.arrives_that_day(timeline, dose, cohort, day, size)
  }
}

pub proof fn carried_is_justified(
  timeline: [Event],
  day: Int,
  moved: Transfer,
  carried: Restriction,
  product: Product?,
) {
  require is_justified(timeline, moved.from, carried, day, product)
  require any move in timeline {
    move.action == :transfer(moved) and move.date.day_number() == day
  }

  claim is_justified(timeline, moved.to, carried, day, product)

  if timeline.first_where(move => move.action == :transfer(moved) and move.date.day_number() == day)
      is some(move) {
    prove every dose: Event {
      if has_reached(timeline, dose, moved.from, day) { has_reached(timeline, dose, moved.to, day) }
    } by {
      routes.goes_with_transfer(timeline, dose, move, day)
    }
  }
}

// Once no transfer of the day has a later end date left to bring, every route has been followed.
pub proof fn day_ends(
  timeline: [Event],
  day: Int,
  end: Int,
  before: Map<Name, Restriction>,
  after: Map<Name, Restriction>,
  product: Product?,
) {
  require 0 <= end <= timeline.size, ends_day(timeline, end, day)
  require are_restrictions_so_far(before, timeline, day, end, product),
    all_came_first(before, timeline, day, product)
  require only_extends(before, after), are_justified(after, timeline, day, product)
  require all_passed_on(after, timeline, day)

  claim are_restrictions_on(after, timeline, day, product)
  claim all_came_first(after, timeline, day, product)

  prove every dose: Event, cohort: Name, route: Route {
    if is_route(timeline, dose, route.transfers, cohort, day) {
      covers(after.get(cohort), dose, product)
    }
  } by {
    route_is_covered(after, timeline, day, end, dose, route.transfers, cohort, product)
  }

  prove every cohort: Name {
    if after.get(cohort) is some(held) { came_first(timeline, cohort, held, day, product) }
  } by {
    if after.get(cohort) is some(held) and before.get(cohort) != held {
      first_to_arrive(timeline, cohort, held, day, end, product)
    }
  }
}

proof fn route_is_covered(
  latest: Map<Name, Restriction>,
  timeline: [Event],
  day: Int,
  end: Int,
  dose: Event,
  route: [Event],
  cohort: Name,
  product: Product?,
) {
  require 0 <= end <= timeline.size, ends_day(timeline, end, day)
  require all_passed_on(latest, timeline, day), is_route(timeline, dose, route, cohort, day)
  require every other: Name {
    if has_arrived(timeline, dose, other, day, end) { covers(latest.get(other), dose, product) }
  }

  claim covers(latest.get(cohort), dose, product)
  decreases route.size

  if is_route(timeline, dose, route, cohort, day - 1)
      and not is_emptied(timeline, cohort, day - 1) {
    routes.arrives_that_day(timeline, dose, cohort, day, end)
  } else if route.last() is some(last) and last.action is :transfer(moved) {
    route_is_covered(latest, timeline, day, end, dose, route[..route.size - 1], moved.from, product)
  } else if timeline.find(dose) is some(at) {
    routes.stays_arrived(timeline, dose, cohort, day, at + 1, end)
  }
}

// Once the day's emptied cohorts have started afresh, nothing changes until the next event.
pub proof fn night_passes(
  before: Map<Name, Restriction>,
  after: Map<Name, Restriction>,
  timeline: [Event],
  size: Int,
  day: Int,
  product: Product?,
) {
  require is_in_date_order(timeline), 0 < size <= timeline.size, ends_day(timeline, size, day)
  require timeline[size - 1].date.day_number() == day
  require are_restrictions_on(before, timeline, day, product)
  require all_came_first(before, timeline, day, product)
  require is_started_afresh(before, after, timeline, day)

  claim is_between_days(after, timeline, size, product)

  prove every later: Int {
    if ends_day(timeline, size, later - 1) { is_morning(after, timeline, later, product) }
  } by {
    morning_comes(before, after, timeline, day, later, product)
  }
}

proof fn morning_comes(
  before: Map<Name, Restriction>,
  after: Map<Name, Restriction>,
  timeline: [Event],
  day: Int,
  later: Int,
  product: Product?,
) {
  require day < later, every event in timeline { not (day < event.date.day_number() < later) }
  require are_restrictions_on(before, timeline, day, product)
  require all_came_first(before, timeline, day, product)
  require is_started_afresh(before, after, timeline, day)

  claim is_morning(after, timeline, later, product)

  prove every cohort: Name, other: Int {
    if day < other < later { not is_emptied(timeline, cohort, other) }
  }

  prove every dose: Event, cohort: Name {
    has_arrived(timeline, dose, cohort, later, 0)
      == (has_reached(timeline, dose, cohort, day) and not is_emptied(timeline, cohort, day))
  } by {
    routes.nothing_new_arrives(timeline, dose, cohort, day, later - 1)
  }

  prove every cohort: Name {
    if after.get(cohort) is some(held) { came_first(timeline, cohort, held, later, product) }
  } by {
    if after.get(cohort) is some(held) {
      still_came_first(timeline, cohort, held, day, later, product)
    }
  }
}

proof fn still_came_first(
  timeline: [Event],
  cohort: Name,
  held: Restriction,
  day: Int,
  later: Int,
  product: Product?,
) {
  require came_first(timeline, cohort, held, day, product)
  require is_same_flock(timeline, cohort, day, later)

  claim came_first(timeline, cohort, held, later, product)
}

// A day that has no events ends as it began.
pub proof fn quiet_day_passes(
  latest: Map<Name, Restriction>,
  timeline: [Event],
  day: Int,
  product: Product?,
) {
  require is_morning(latest, timeline, day, product)
  require every event in timeline { event.date.day_number() != day }

  claim are_restrictions_on(latest, timeline, day, product)
  claim all_came_first(latest, timeline, day, product)

  prove every dose: Event, cohort: Name {
    has_arrived(timeline, dose, cohort, day, 0) == has_reached(timeline, dose, cohort, day)
  }
}

// A restriction came first if nothing that lasts as long had arrived before it. It comes with the
// next event, or at the end of the day.
proof fn first_to_arrive(
  timeline: [Event],
  cohort: Name,
  held: Restriction,
  day: Int,
  at: Int,
  product: Product?,
) {
  require 0 <= at <= timeline.size
  require at < timeline.size and cause_has_arrived(timeline, cohort, held, day, at + 1, product)
    or ends_day(timeline, at, day) and is_justified(timeline, cohort, held, day, product)
  require every dose: Event {
    not (has_arrived(timeline, dose, cohort, day, at)
      and lasts_through(dose, held.last_day.day_number(), product))
  }

  claim came_first(timeline, cohort, held, day, product)

  prove is_justified(timeline, cohort, held, day, product) by {
    if at < timeline.size {
      prove every cause: Event {
        if has_arrived(timeline, cause, cohort, day, at + 1) {
          has_reached(timeline, cause, cohort, day)
        }
      } by {
        routes.arrives_that_day(timeline, cause, cohort, day, at + 1)
      }
    }
  }

  prove every size in 0..=timeline.size, other: Int, dose: Event {
    if is_same_flock(timeline, cohort, other, day)
        and has_arrived(timeline, dose, cohort, other, size)
        and lasts_through(dose, held.last_day.day_number(), product) {
      cause_has_arrived(timeline, cohort, held, other, size, product)
    }
  } by {
    if other < day {
      routes.arrives_that_day(timeline, dose, cohort, other, size)
      routes.is_there_next_morning(timeline, dose, cohort, other, day, at)
    } else if other > day {
      prove every cause: Event {
        if has_reached(timeline, cause, cohort, day) {
          has_arrived(timeline, cause, cohort, other, size)
        }
      } by {
        routes.is_there_next_morning(timeline, cause, cohort, day, other, size)
      }
    } else if size <= at {
      routes.stays_arrived(timeline, dose, cohort, day, size, at)
    } else {
      prove every cause: Event {
        if has_arrived(timeline, cause, cohort, day, at + 1) {
          has_arrived(timeline, cause, cohort, day, size)
        }
      } by {
        routes.stays_arrived(timeline, cause, cohort, day, at + 1, size)
      }
    }
  }
}
