// What each cohort's restriction has to be at each point of a day, as restrictions.stet goes
// through it. day_steps.stet proves that each of these leads to the next.
import ../events { Event, Name, Product, Transfer }
import ../restrictions { Restriction }
import ../rules {
  came_first, cause_has_arrived, covers, describes, has_arrived, has_reached, is_emptied,
  is_justified, treats,
}

// Whether the first `size` events are just those that have happened by the end of `day`.
pub spec fn ends_day(timeline: [Event], size: Int, day: Int) -> Bool {
  every at in 0..timeline.size { (at < size) == (timeline[at].date.day_number() <= day) }
}

pub spec fn are_justified(
  latest: Map<Name, Restriction>,
  timeline: [Event],
  day: Int,
  product: Product?,
) -> Bool {
  every cohort: Name {
    if latest.get(cohort) is some(held) { is_justified(timeline, cohort, held, day, product) }
  }
}

pub spec fn all_came_first(
  latest: Map<Name, Restriction>,
  timeline: [Event],
  day: Int,
  product: Product?,
) -> Bool {
  every cohort: Name {
    if latest.get(cohort) is some(held) { came_first(timeline, cohort, held, day, product) }
  }
}

// Each cohort holds the latest-ending restriction that has reached its flock by the end of `day`.
pub spec fn are_restrictions_on(
  latest: Map<Name, Restriction>,
  timeline: [Event],
  day: Int,
  product: Product?,
) -> Bool {
  are_justified(latest, timeline, day, product) and every dose: Event, cohort: Name {
    if has_reached(timeline, dose, cohort, day) { covers(latest.get(cohort), dose, product) }
  }
}

// What each cohort holds as `day` begins.
pub spec fn is_morning(
  latest: Map<Name, Restriction>,
  timeline: [Event],
  day: Int,
  product: Product?,
) -> Bool {
  opaque

  are_restrictions_so_far(latest, timeline, day, 0, product)
    and all_came_first(latest, timeline, day, product)
}

// The events before `start` are whole days, and each cohort holds what those have left it with.
pub spec fn is_between_days(
  latest: Map<Name, Restriction>,
  timeline: [Event],
  start: Int,
  product: Product?,
) -> Bool {
  0 <= start <= timeline.size
    and (start == timeline.size or ends_day(timeline, start, timeline[start].date.day_number() - 1))
    and every day: Int {
      if ends_day(timeline, start, day - 1) { is_morning(latest, timeline, day, product) }
    }
}

// The cohorts that were emptied on `day` lose their restrictions, and the others keep theirs.
pub spec fn is_started_afresh(
  before: Map<Name, Restriction>,
  after: Map<Name, Restriction>,
  timeline: [Event],
  day: Int,
) -> Bool {
  every cohort: Name {
    if is_emptied(timeline, cohort, day) {
      not after.has(cohort)
    } else {
      after.get(cohort) == before.get(cohort)
    }
  }
}

// What each cohort holds partway through `day`, when the first `size` events have been applied in
// their order.
pub spec fn are_restrictions_so_far(
  latest: Map<Name, Restriction>,
  timeline: [Event],
  day: Int,
  size: Int,
  product: Product?,
) -> Bool {
  (every dose: Event, cohort: Name {
    if has_arrived(timeline, dose, cohort, day, size) { covers(latest.get(cohort), dose, product) }
  })
    and every cohort: Name {
      if latest.get(cohort) is some(held) {
        cause_has_arrived(timeline, cohort, held, day, size, product)
      }
    }
}

// A cohort only changes its restriction for one that ends later.
pub spec fn only_extends(before: Map<Name, Restriction>, after: Map<Name, Restriction>) -> Bool {
  every cohort: Name {
    if before.get(cohort) is some(was) {
      after.get(cohort) is some(held)
        and (held == was or was.last_day.day_number() < held.last_day.day_number())
    }
  }
}

// Whether the transfer's destination is restricted for at least as long as its source.
pub spec fn is_passed_on(latest: Map<Name, Restriction>, moved: Transfer) -> Bool {
  carried = latest.get(moved.from) else return true
  latest.get(moved.to) is some(held) and carried.last_day.day_number() <= held.last_day.day_number()
}

pub spec fn all_passed_on(latest: Map<Name, Restriction>, timeline: [Event], day: Int) -> Bool {
  every move in timeline {
    if move.action is :transfer(moved) and move.date.day_number() == day {
      is_passed_on(latest, moved)
    }
  }
}

// Whether `event` brings this restriction to the cohort.
spec fn brings(
  event: Event,
  before: Map<Name, Restriction>,
  cohort: Name,
  incoming: Restriction,
  product: Product?,
) -> Bool {
  treats(event, cohort) and describes(incoming, event, product)
    or event.action is :transfer(moved)
      and moved.to == cohort
      and before.get(moved.from) == incoming
}

// A cohort only takes on what the event brings, and never ends up with less.
pub spec fn is_applied(
  event: Event,
  before: Map<Name, Restriction>,
  after: Map<Name, Restriction>,
  product: Product?,
) -> Bool {
  only_extends(before, after)
    and (every cohort: Name {
      if after.get(cohort) is some(held) {
        before.get(cohort) == held or brings(event, before, cohort, held, product)
      }
    })
    and (if event.action is :treatment(given) { covers(after.get(given.cohort), event, product) })
    and (if event.action is :transfer(moved) and before.get(moved.from) is some(carried) {
      after.get(moved.to) is some(held)
        and carried.last_day.day_number() <= held.last_day.day_number()
    })
}
