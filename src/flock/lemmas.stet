// Facts about timelines that the proofs of `History` rely on.
import time { Date }
import ./events { Event, Name, Product, Transfer }
import ./restrictions { Restriction }
import ./routes
import ./rules {
  Route, all_possible, birds_on, came_first, cause_has_arrived, covers, describes, farm_total, gain,
  has_arrived, has_had_birds, has_reached, head_count, is_emptied, is_justified, is_possible,
  is_route, is_same_flock, lasts_through, treats, up_to,
}

pub proof fn order_does_not_affect_counts(a: [Event], b: [Event], date: Date) {
  require is_permutation(a, b)

  claim every cohort: Name {
    head_count(up_to(a, date), cohort) == head_count(up_to(b, date), cohort)
  }

  claim every cohort: Name {
    has_had_birds(up_to(a, date), cohort) == has_had_birds(up_to(b, date), cohort)
  }

  claim farm_total(up_to(a, date)) == farm_total(up_to(b, date))

  prove is_permutation(up_to(a, date), up_to(b, date))
}

pub proof fn never_negative(timeline: [Event], size: Int) {
  require all_possible(timeline), 0 <= size <= timeline.size

  claim every cohort: Name { head_count(timeline[..size], cohort) >= 0 }
}

// This is why a restriction can't be on a cohort that the day's statuses leave out.
pub proof fn reached_cohort_has_had_birds(
  timeline: [Event],
  date: Date,
  size: Int,
  dose: Event,
  cohort: Name,
) {
  require all_possible(timeline), 0 <= size <= timeline.size
  require timeline[..size] == up_to(timeline, date)
  require has_reached(timeline, dose, cohort, date.day_number())

  claim has_had_birds(timeline[..size], cohort)

  treated_cohort_has_had_birds(timeline, date, size, cohort)
  prove every route: Route {
    if is_route(timeline, dose, route.transfers, cohort, date.day_number()) {
      has_had_birds(timeline[..size], cohort)
    }
  } by {
    prove timeline[..size].has(route.transfers.last() else dose)
  }
}

proof fn treated_cohort_has_had_birds(timeline: [Event], date: Date, size: Int, cohort: Name) {
  require all_possible(timeline),
    0 <= size <= timeline.size,
    timeline[..size] == up_to(timeline, date)

  claim if timeline[..size].any(event => treats(event, cohort)) {
    has_had_birds(timeline[..size], cohort)
  }

  if timeline[..size].find_where(event => treats(event, cohort)) is some(at) {
    prove is_possible(timeline, at)
    prove timeline[at].date.day_number() <= date.day_number()
  }
}

pub proof fn birds_on_date(events: [Event], cohort: Name, date: Date) {
  claim birds_on(events, cohort, date.day_number()) == head_count(up_to(events, date), cohort)
}

// A cohort that's treated or gets birds, and later has none, has been emptied in between.
pub proof fn is_emptied_since(timeline: [Event], cohort: Name, at: Int, day: Int) {
  require all_possible(timeline), is_in_date_order(timeline), 0 <= at < timeline.size
  require treats(timeline[at], cohort) or gain(timeline[at].action, cohort) > 0
  require timeline[at].date.day_number() <= day, birds_on(timeline, cohort, day) == 0

  spec since = timeline[at].date.day_number()

  claim any other: Int {
    since <= other <= day and is_emptied(timeline, cohort, other)
  }

  if head_count(timeline[..at], cohort) > 0 {
    last_bird_leaves(timeline, cohort, since, at, timeline.size, day)
  } else if timeline.find_where(
    event => event.date.day_number() == since and gain(event.action, cohort) > 0
  ) is some(arrival) {
    never_negative(timeline, arrival)
    last_bird_leaves(timeline, cohort, since, arrival + 1, timeline.size, day)
  }
}

// This looks back from `end` for the last event that changed the cohort's count by `day`.
proof fn last_bird_leaves(
  timeline: [Event],
  cohort: Name,
  since: Int,
  start: Int,
  end: Int,
  day: Int,
) {
  require all_possible(timeline), is_in_date_order(timeline), 0 <= start <= end <= timeline.size
  require head_count(timeline[..start], cohort) > 0, birds_on(timeline[..end], cohort, day) == 0
  require every at in 0..start { timeline[at].date.day_number() <= day }
  require every at in start..end { since <= timeline[at].date.day_number() }
  require every event in timeline[end..] {
    day < event.date.day_number() or gain(event.action, cohort) == 0
  }

  claim any other: Int {
    since <= other <= day and is_emptied(timeline, cohort, other)
  }

  decreases end

  if start == end {
    // Every event so far is dated by `day`, so that day's count is the count of them all.
    all_have_happened(timeline[..end], cohort, day)
  } else {
    spec last = timeline[end - 1]
    spec left_on = last.date.day_number()
    if day < left_on or gain(last.action, cohort) == 0 {
      last_bird_leaves(timeline, cohort, since, start, end - 1, day)
    } else {
      never_negative(timeline, end - 1)
      prove birds_on(timeline[end..], cohort, left_on) == 0
      prove is_emptied(timeline, cohort, left_on)
    }
  }
}

proof fn all_have_happened(events: [Event], cohort: Name, day: Int) {
  require every event in events { event.date.day_number() <= day }

  claim birds_on(events, cohort, day) == head_count(events, cohort)
}

// A cohort that has no birds on `day` can't be treated until some come.
pub proof fn empty_cohort_is_not_treated(timeline: [Event], cohort: Name, day: Int, at: Int) {
  require all_possible(timeline), is_in_date_order(timeline), 0 <= at < timeline.size
  require birds_on(timeline, cohort, day) == 0, day < timeline[at].date.day_number()
  require every event in timeline {
    if day < event.date.day_number() <= timeline[at].date.day_number() {
      gain(event.action, cohort) <= 0
    }
  }

  claim not treats(timeline[at], cohort)

  prove head_count(timeline[..at], cohort) <= birds_on(timeline[..at], cohort, day)
}

pub spec fn is_in_date_order(timeline: [Event]) -> Bool {
  every i in 0..timeline.size, j in 0..i {
    timeline[j].date.day_number() <= timeline[i].date.day_number()
  }
}

// Whether the first `size` events are just those that have happened by the end of `day`.
pub spec fn ends_day(timeline: [Event], size: Int, day: Int) -> Bool {
  every at in 0..timeline.size { (at < size) == (timeline[at].date.day_number() <= day) }
}

pub spec fn are_justified(
  latest: Map<Name, Restriction>,
  timeline: [Event],
  day: Int,
  product: Product?,
) -> Bool {
  every cohort: Name {
    if latest.get(cohort) is some(held) { is_justified(timeline, cohort, held, day, product) }
  }
}

pub spec fn all_came_first(
  latest: Map<Name, Restriction>,
  timeline: [Event],
  day: Int,
  product: Product?,
) -> Bool {
  every cohort: Name {
    if latest.get(cohort) is some(held) { came_first(timeline, cohort, held, day, product) }
  }
}

// Each cohort holds the latest-ending restriction that has reached its flock by the end of `day`.
pub spec fn are_restrictions_on(
  latest: Map<Name, Restriction>,
  timeline: [Event],
  day: Int,
  product: Product?,
) -> Bool {
  are_justified(latest, timeline, day, product) and every dose: Event, cohort: Name {
    if has_reached(timeline, dose, cohort, day) { covers(latest.get(cohort), dose, product) }
  }
}

// What each cohort holds as `day` begins.
pub spec fn is_morning(
  latest: Map<Name, Restriction>,
  timeline: [Event],
  day: Int,
  product: Product?,
) -> Bool {
  opaque

  are_restrictions_so_far(latest, timeline, day, 0, product)
    and all_came_first(latest, timeline, day, product)
}

// The events before `start` are whole days, and each cohort holds what those have left it with.
pub spec fn is_between_days(
  latest: Map<Name, Restriction>,
  timeline: [Event],
  start: Int,
  product: Product?,
) -> Bool {
  0 <= start <= timeline.size
    and (start == timeline.size or ends_day(timeline, start, timeline[start].date.day_number() - 1))
    and every day: Int {
      if ends_day(timeline, start, day - 1) { is_morning(latest, timeline, day, product) }
    }
}

// The cohorts that were emptied on `day` lose their restrictions, and the others keep theirs.
pub spec fn is_started_afresh(
  before: Map<Name, Restriction>,
  after: Map<Name, Restriction>,
  timeline: [Event],
  day: Int,
) -> Bool {
  every cohort: Name {
    if is_emptied(timeline, cohort, day) {
      not after.has(cohort)
    } else {
      after.get(cohort) == before.get(cohort)
    }
  }
}

// What each cohort holds partway through `day`, when the first `size` events have been applied in
// their order.
pub spec fn are_restrictions_so_far(
  latest: Map<Name, Restriction>,
  timeline: [Event],
  day: Int,
  size: Int,
  product: Product?,
) -> Bool {
  (every dose: Event, cohort: Name {
    if has_arrived(timeline, dose, cohort, day, size) { covers(latest.get(cohort), dose, product) }
  })
    and every cohort: Name {
      if latest.get(cohort) is some(held) {
        cause_has_arrived(timeline, cohort, held, day, size, product)
      }
    }
}

// A cohort only changes its restriction for one that ends later.
pub spec fn only_extends(before: Map<Name, Restriction>, after: Map<Name, Restriction>) -> Bool {
  every cohort: Name {
    if before.get(cohort) is some(was) {
      after.get(cohort) is some(held)
        and (held == was or was.last_day.day_number() < held.last_day.day_number())
    }
  }
}

// Whether the transfer's destination is restricted for at least as long as its source.
pub spec fn is_passed_on(latest: Map<Name, Restriction>, moved: Transfer) -> Bool {
  carried = latest.get(moved.from) else return true
  latest.get(moved.to) is some(held) and carried.last_day.day_number() <= held.last_day.day_number()
}

// Whether `event` brings this restriction to the cohort.
spec fn brings(
  event: Event,
  before: Map<Name, Restriction>,
  cohort: Name,
  incoming: Restriction,
  product: Product?,
) -> Bool {
  treats(event, cohort) and describes(incoming, event, product)
    or event.action is :transfer(moved)
      and moved.to == cohort
      and before.get(moved.from) == incoming
}

// A cohort only takes on what the event brings, and never ends up with less.
pub spec fn is_applied(
  event: Event,
  before: Map<Name, Restriction>,
  after: Map<Name, Restriction>,
  product: Product?,
) -> Bool {
  only_extends(before, after)
    and (every cohort: Name {
      if after.get(cohort) is some(held) {
        before.get(cohort) == held or brings(event, before, cohort, held, product)
      }
    })
    and (if event.action is :treatment(given) { covers(after.get(given.cohort), event, product) })
    and (if event.action is :transfer(moved) and before.get(moved.from) is some(carried) {
      after.get(moved.to) is some(held)
        and carried.last_day.day_number() <= held.last_day.day_number()
    })
}

pub proof fn nothing_is_restricted_at_first(
  latest: Map<Name, Restriction>,
  timeline: [Event],
  product: Product?,
) {
  require latest.is_empty(), is_in_date_order(timeline)

  claim is_between_days(latest, timeline, 0, product)
}

pub proof fn day_begins(
  latest: Map<Name, Restriction>,
  timeline: [Event],
  day: Int,
  start: Int,
  product: Product?,
) {
  require 0 <= start <= timeline.size, ends_day(timeline, start, day - 1)
  require is_morning(latest, timeline, day, product)

  claim are_restrictions_so_far(latest, timeline, day, start, product)
  claim all_came_first(latest, timeline, day, product)

  prove every dose: Event, cohort: Name {
    has_arrived(timeline, dose, cohort, day, start) == has_arrived(timeline, dose, cohort, day, 0)
  } by {
    routes.stays_arrived(timeline, dose, cohort, day, 0, start)
  }
}

pub proof fn restrictions_keep_up(
  timeline: [Event],
  day: Int,
  at: Int,
  before: Map<Name, Restriction>,
  after: Map<Name, Restriction>,
  product: Product?,
) {
  require 0 <= at < timeline.size, timeline[at].date.day_number() == day
  require are_restrictions_so_far(before, timeline, day, at, product),
    all_came_first(before, timeline, day, product)
  require is_applied(timeline[at], before, after, product)

  claim are_restrictions_so_far(after, timeline, day, at + 1, product)
  claim all_came_first(after, timeline, day, product)

  // A dose either had arrived in the cohort already, or comes with this event.
  prove every dose: Event, cohort: Name {
    if has_arrived(timeline, dose, cohort, day, at + 1) { covers(after.get(cohort), dose, product) }
  }

  prove every cohort: Name {
    if after.get(cohort) is some(held) {
      cause_has_arrived(timeline, cohort, held, day, at + 1, product)
    }
  }

  prove every cohort: Name {
    if after.get(cohort) is some(held) { came_first(timeline, cohort, held, day, product) }
  } by {
    if after.get(cohort) is some(held) and before.get(cohort) != held {
      first_to_arrive(timeline, cohort, held, day, at, product)
    }
  }
}

pub proof fn arrivals_are_justified(
  latest: Map<Name, Restriction>,
  timeline: [Event],
  day: Int,
  size: Int,
  product: Product?,
) {
  require 0 <= size <= timeline.size, are_restrictions_so_far(latest, timeline, day, size, product)

  claim are_justified(latest, timeline, day, product)

  prove every dose: Event, cohort: Name {
    if has_arrived(timeline, dose, cohort, day, size) { has_reached(timeline, dose, cohort, day) }
  } by {
    routes.arrives_that_day(timeline, dose, cohort, day, size)
  }
}

pub proof fn carried_is_justified(
  timeline: [Event],
  day: Int,
  moved: Transfer,
  carried: Restriction,
  product: Product?,
) {
  require is_justified(timeline, moved.from, carried, day, product)
  require any move in timeline {
    move.action == :transfer(moved) and move.date.day_number() == day
  }

  claim is_justified(timeline, moved.to, carried, day, product)

  if timeline.first_where(move => move.action == :transfer(moved) and move.date.day_number() == day)
      is some(move) {
    prove every dose: Event {
      if has_reached(timeline, dose, moved.from, day) { has_reached(timeline, dose, moved.to, day) }
    } by {
      routes.goes_with_transfer(timeline, dose, move, day)
    }
  }
}

// Once no transfer of the day has a later end date left to bring, every route has been followed.
pub proof fn day_ends(
  timeline: [Event],
  day: Int,
  end: Int,
  before: Map<Name, Restriction>,
  after: Map<Name, Restriction>,
  product: Product?,
) {
  require 0 <= end <= timeline.size, ends_day(timeline, end, day)
  require are_restrictions_so_far(before, timeline, day, end, product),
    all_came_first(before, timeline, day, product)
  require only_extends(before, after), are_justified(after, timeline, day, product)
  require all_passed_on(after, timeline, day)

  claim are_restrictions_on(after, timeline, day, product)
  claim all_came_first(after, timeline, day, product)

  prove every dose: Event, cohort: Name, route: Route {
    if is_route(timeline, dose, route.transfers, cohort, day) {
      covers(after.get(cohort), dose, product)
    }
  } by {
    route_is_covered(after, timeline, day, end, dose, route.transfers, cohort, product)
  }

  prove every cohort: Name {
    if after.get(cohort) is some(held) { came_first(timeline, cohort, held, day, product) }
  } by {
    if after.get(cohort) is some(held) and before.get(cohort) != held {
      first_to_arrive(timeline, cohort, held, day, end, product)
    }
  }
}

pub spec fn all_passed_on(latest: Map<Name, Restriction>, timeline: [Event], day: Int) -> Bool {
  every move in timeline {
    if move.action is :transfer(moved) and move.date.day_number() == day {
      is_passed_on(latest, moved)
    }
  }
}

proof fn route_is_covered(
  latest: Map<Name, Restriction>,
  timeline: [Event],
  day: Int,
  end: Int,
  dose: Event,
  route: [Event],
  cohort: Name,
  product: Product?,
) {
  require 0 <= end <= timeline.size, ends_day(timeline, end, day)
  require all_passed_on(latest, timeline, day), is_route(timeline, dose, route, cohort, day)
  require every other: Name {
    if has_arrived(timeline, dose, other, day, end) { covers(latest.get(other), dose, product) }
  }

  claim covers(latest.get(cohort), dose, product)
  decreases route.size

  if is_route(timeline, dose, route, cohort, day - 1)
      and not is_emptied(timeline, cohort, day - 1) {
    routes.arrives_that_day(timeline, dose, cohort, day, end)
  } else if route.last() is some(last) and last.action is :transfer(moved) {
    route_is_covered(latest, timeline, day, end, dose, route[..route.size - 1], moved.from, product)
  } else if timeline.find(dose) is some(at) {
    routes.stays_arrived(timeline, dose, cohort, day, at + 1, end)
  }
}

// Once the day's emptied cohorts have started afresh, nothing changes until the next event.
pub proof fn night_passes(
  before: Map<Name, Restriction>,
  after: Map<Name, Restriction>,
  timeline: [Event],
  size: Int,
  day: Int,
  product: Product?,
) {
  require is_in_date_order(timeline), 0 < size <= timeline.size, ends_day(timeline, size, day)
  require timeline[size - 1].date.day_number() == day
  require are_restrictions_on(before, timeline, day, product)
  require all_came_first(before, timeline, day, product)
  require is_started_afresh(before, after, timeline, day)

  claim is_between_days(after, timeline, size, product)

  prove every later: Int {
    if ends_day(timeline, size, later - 1) { is_morning(after, timeline, later, product) }
  } by {
    morning_comes(before, after, timeline, day, later, product)
  }
}

proof fn morning_comes(
  before: Map<Name, Restriction>,
  after: Map<Name, Restriction>,
  timeline: [Event],
  day: Int,
  later: Int,
  product: Product?,
) {
  require day < later, every event in timeline { not (day < event.date.day_number() < later) }
  require are_restrictions_on(before, timeline, day, product)
  require all_came_first(before, timeline, day, product)
  require is_started_afresh(before, after, timeline, day)

  claim is_morning(after, timeline, later, product)

  prove every cohort: Name, other: Int {
    if day < other < later { not is_emptied(timeline, cohort, other) }
  }

  prove every dose: Event, cohort: Name {
    has_arrived(timeline, dose, cohort, later, 0)
      == (has_reached(timeline, dose, cohort, day) and not is_emptied(timeline, cohort, day))
  } by {
    routes.nothing_new_arrives(timeline, dose, cohort, day, later - 1)
  }

  prove every cohort: Name {
    if after.get(cohort) is some(held) { came_first(timeline, cohort, held, later, product) }
  } by {
    if after.get(cohort) is some(held) {
      still_came_first(timeline, cohort, held, day, later, product)
    }
  }
}

proof fn still_came_first(
  timeline: [Event],
  cohort: Name,
  held: Restriction,
  day: Int,
  later: Int,
  product: Product?,
) {
  require came_first(timeline, cohort, held, day, product)
  require is_same_flock(timeline, cohort, day, later)

  claim came_first(timeline, cohort, held, later, product)
}

// A day that has no events ends as it began.
pub proof fn quiet_day_passes(
  latest: Map<Name, Restriction>,
  timeline: [Event],
  day: Int,
  product: Product?,
) {
  require is_morning(latest, timeline, day, product)
  require every event in timeline { event.date.day_number() != day }

  claim are_restrictions_on(latest, timeline, day, product)
  claim all_came_first(latest, timeline, day, product)

  prove every dose: Event, cohort: Name {
    has_arrived(timeline, dose, cohort, day, 0) == has_reached(timeline, dose, cohort, day)
  }
}

// A restriction came first if nothing that lasts as long had arrived before it. It comes with the
// next event, or at the end of the day.
proof fn first_to_arrive(
  timeline: [Event],
  cohort: Name,
  held: Restriction,
  day: Int,
  at: Int,
  product: Product?,
) {
  require 0 <= at <= timeline.size
  require at < timeline.size and cause_has_arrived(timeline, cohort, held, day, at + 1, product)
    or ends_day(timeline, at, day) and is_justified(timeline, cohort, held, day, product)
  require every dose: Event {
    not (has_arrived(timeline, dose, cohort, day, at)
      and lasts_through(dose, held.last_day.day_number(), product))
  }

  claim came_first(timeline, cohort, held, day, product)

  prove is_justified(timeline, cohort, held, day, product) by {
    if at < timeline.size {
      prove every cause: Event {
        if has_arrived(timeline, cause, cohort, day, at + 1) {
          has_reached(timeline, cause, cohort, day)
        }
      } by {
        routes.arrives_that_day(timeline, cause, cohort, day, at + 1)
      }
    }
  }

  prove every size in 0..=timeline.size, other: Int, dose: Event {
    if is_same_flock(timeline, cohort, other, day)
        and has_arrived(timeline, dose, cohort, other, size)
        and lasts_through(dose, held.last_day.day_number(), product) {
      cause_has_arrived(timeline, cohort, held, other, size, product)
    }
  } by {
    if other < day {
      routes.arrives_that_day(timeline, dose, cohort, other, size)
      routes.is_there_next_morning(timeline, dose, cohort, other, day, at)
    } else if other > day {
      prove every cause: Event {
        if has_reached(timeline, cause, cohort, day) {
          has_arrived(timeline, cause, cohort, other, size)
        }
      } by {
        routes.is_there_next_morning(timeline, cause, cohort, day, other, size)
      }
    } else if size <= at {
      routes.stays_arrived(timeline, dose, cohort, day, size, at)
    } else {
      prove every cause: Event {
        if has_arrived(timeline, cause, cohort, day, at + 1) {
          has_arrived(timeline, cause, cohort, day, size)
        }
      } by {
        routes.stays_arrived(timeline, cause, cohort, day, at + 1, size)
      }
    }
  }
}
