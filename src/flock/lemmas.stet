// Facts about timelines that the proofs of `History` rely on.
import time { Date }
import ./events { Event, Name }
import ./restrictions { Restriction }
import ./rules {
  all_possible, came_first, covers, describes, is_justified, lasts_through, farm_total, gain,
  has_had_birds, has_reached, head_count, is_possible, treats, up_to,
}

pub proof fn order_does_not_affect_counts(a: [Event], b: [Event], date: Date) {
  require is_permutation(a, b)

  claim every cohort: Name {
    head_count(up_to(a, date), cohort) == head_count(up_to(b, date), cohort)
  }

  claim every cohort: Name {
    has_had_birds(up_to(a, date), cohort) == has_had_birds(up_to(b, date), cohort)
  }

  claim farm_total(up_to(a, date)) == farm_total(up_to(b, date))

  prove is_permutation(up_to(a, date), up_to(b, date))
}

pub proof fn never_negative(timeline: [Event], size: Int) {
  require all_possible(timeline), 0 <= size <= timeline.size

  claim every cohort: Name { head_count(timeline[..size], cohort) >= 0 }
}

// This is why a restriction can't be on a cohort that the day's statuses leave out.
pub proof fn treated_cohort_has_had_birds(timeline: [Event], date: Date, size: Int, cohort: Name) {
  require all_possible(timeline),
    0 <= size <= timeline.size,
    timeline[..size] == up_to(timeline, date)

  claim if timeline[..size].any(event => treats(event, cohort)) {
    has_had_birds(timeline[..size], cohort)
  }

  if timeline[..size].find_where(event => treats(event, cohort)) is some(at) {
    prove is_possible(timeline, at)
    prove timeline[at].date.day_number() <= date.day_number()
  }
}

// Each cohort holds the latest-ending restriction that has reached it, and in a tie, the first.
pub spec fn are_restrictions_of(latest: Map<Name, Restriction>, timeline: [Event]) -> Bool {
  (every dose: Event, cohort: Name {
    if has_reached(timeline, dose, cohort) { covers(latest.get(cohort), dose) }
  })
    and every cohort: Name {
      if latest.get(cohort) is some(held) {
        is_justified(timeline, cohort, held) and came_first(timeline, cohort, held)
      }
    }
}

// Whether `event` brings this restriction to the cohort.
spec fn brings(
  event: Event,
  before: Map<Name, Restriction>,
  cohort: Name,
  incoming: Restriction,
) -> Bool {
  treats(event, cohort) and describes(incoming, event)
    or event.action is :transfer(moved)
      and moved.to == cohort
      and before.get(moved.from) == incoming
}

pub proof fn restrictions_keep_up(
  timeline: [Event],
  at: Int,
  before: Map<Name, Restriction>,
  after: Map<Name, Restriction>,
) {
  require 0 <= at < timeline.size, are_restrictions_of(before, timeline[..at])

  // A cohort only changes its restriction for one that the event brings, and that ends later.
  require every cohort: Name {
    after.get(cohort) == before.get(cohort)
      or after.get(cohort) is some(held)
        and brings(timeline[at], before, cohort, held)
        and (if before.get(cohort) is some(was) {
          was.last_day.day_number() < held.last_day.day_number()
        })
  }

  // It never ends up with less than the event brings.
  require if timeline[at].action is :treatment(given) {
    covers(after.get(given.cohort), timeline[at])
  }

  require if timeline[at].action is :transfer(moved) and before.get(moved.from) is some(carried) {
    after.get(moved.to) is some(held)
      and carried.last_day.day_number() <= held.last_day.day_number()
  }

  claim are_restrictions_of(after, timeline[..at + 1])

  prove timeline[..at + 1][..at] == timeline[..at] and timeline[..at + 1].last() == timeline[at]

  // A dose either had reached the cohort already, or comes with this event.
  prove every dose: Event, cohort: Name {
    if has_reached(timeline[..at + 1], dose, cohort) { covers(after.get(cohort), dose) }
  } by {
    cases has_reached(timeline[..at], dose, cohort)
  }

  prove every cohort: Name {
    if after.get(cohort) is some(held) { is_justified(timeline[..at + 1], cohort, held) }
  }

  prove every cohort: Name {
    if after.get(cohort) is some(held) { came_first(timeline[..at + 1], cohort, held) }
  } by {
    if after.get(cohort) is some(held) { first_to_arrive(timeline, at, cohort, held) }
  }
}

// A restriction came first if it already had before the last event, or if nothing that lasts as
// long had reached the cohort by then.
proof fn first_to_arrive(timeline: [Event], at: Int, cohort: Name, held: Restriction) {
  require 0 <= at < timeline.size, is_justified(timeline[..at + 1], cohort, held)
  require came_first(timeline[..at], cohort, held) or every dose: Event {
    not (has_reached(timeline[..at], dose, cohort)
      and lasts_through(dose, held.last_day.day_number()))
  }

  claim came_first(timeline[..at + 1], cohort, held)

  prove every size in 0..=at, dose: Event {
    if has_reached(timeline[..size], dose, cohort) { has_reached(timeline[..at], dose, cohort) }
  } by {
    stays_reached(timeline, size, at, dose, cohort)
  }
}

proof fn stays_reached(timeline: [Event], size: Int, later: Int, dose: Event, cohort: Name) {
  require 0 <= size <= later <= timeline.size

  claim if has_reached(timeline[..size], dose, cohort) {
    has_reached(timeline[..later], dose, cohort)
  }

  if size < later { stays_reached(timeline, size, later - 1, dose, cohort) }
}
