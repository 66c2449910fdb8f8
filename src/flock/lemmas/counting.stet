// Facts about how many birds a cohort has, and when it has none.
import time { Date }
import ../events { Event, Name }
import ../rules {
  Route, all_possible, birds_on, farm_total, gain, has_had_birds, has_reached, head_count,
  is_emptied, is_in_date_order, is_possible, is_route, treats, up_to,
}

pub proof fn order_does_not_affect_counts(a: [Event], b: [Event], date: Date) {
  require is_permutation(a, b)

  claim every cohort: Name {
    head_count(up_to(a, date), cohort) == head_count(up_to(b, date), cohort)
  }

  claim every cohort: Name {
    has_had_birds(up_to(a, date), cohort) == has_had_birds(up_to(b, date), cohort)
  }

  claim farm_total(up_to(a, date)) == farm_total(up_to(b, date))

  prove is_permutation(up_to(a, date), up_to(b, date))
}

pub proof fn never_negative(timeline: [Event], size: Int) {
  require all_possible(timeline), 0 <= size <= timeline.size

  claim every cohort: Name { head_count(timeline[..size], cohort) >= 0 }
}

// This is why a restriction can't be on a cohort that the day's statuses leave out.
pub proof fn reached_cohort_has_had_birds(
  timeline: [Event],
  date: Date,
  size: Int,
  dose: Event,
  cohort: Name,
) {
  require all_possible(timeline), 0 <= size <= timeline.size
  require timeline[..size] == up_to(timeline, date)
  require has_reached(timeline, dose, cohort, date.day_number())

  claim has_had_birds(timeline[..size], cohort)

  treated_cohort_has_had_birds(timeline, date, size, cohort)
  prove every route: Route {
    if is_route(timeline, dose, route.transfers, cohort, date.day_number()) {
      has_had_birds(timeline[..size], cohort)
    }
  } by {
    prove timeline[..size].has(route.transfers.last() else dose)
  }
}

proof fn treated_cohort_has_had_birds(timeline: [Event], date: Date, size: Int, cohort: Name) {
  require all_possible(timeline),
    0 <= size <= timeline.size,
    timeline[..size] == up_to(timeline, date)

  claim if timeline[..size].any(event => treats(event, cohort)) {
    has_had_birds(timeline[..size], cohort)
  }

  if timeline[..size].find_where(event => treats(event, cohort)) is some(at) {
    prove is_possible(timeline, at)
    prove timeline[at].date.day_number() <= date.day_number()
  }
}

pub proof fn birds_on_date(events: [Event], cohort: Name, date: Date) {
  claim birds_on(events, cohort, date.day_number()) == head_count(up_to(events, date), cohort)
}

// A cohort that's treated or gets birds, and later has none, has been emptied in between.
pub proof fn is_emptied_since(timeline: [Event], cohort: Name, at: Int, day: Int) {
  require all_possible(timeline), is_in_date_order(timeline), 0 <= at < timeline.size
  require treats(timeline[at], cohort) or gain(timeline[at].action, cohort) > 0
  require timeline[at].date.day_number() <= day, birds_on(timeline, cohort, day) == 0

  spec since = timeline[at].date.day_number()

  claim any other: Int {
    since <= other <= day and is_emptied(timeline, cohort, other)
  }

  if head_count(timeline[..at], cohort) > 0 {
    last_bird_leaves(timeline, cohort, since, at, timeline.size, day)
  } else if timeline.find_where(
    event => event.date.day_number() == since and gain(event.action, cohort) > 0
  ) is some(arrival) {
    never_negative(timeline, arrival)
    last_bird_leaves(timeline, cohort, since, arrival + 1, timeline.size, day)
  }
}

// This looks back from `end` for the last event that changed the cohort's count by `day`.
proof fn last_bird_leaves(
  timeline: [Event],
  cohort: Name,
  since: Int,
  start: Int,
  end: Int,
  day: Int,
) {
  require all_possible(timeline), is_in_date_order(timeline), 0 <= start <= end <= timeline.size
  require head_count(timeline[..start], cohort) > 0, birds_on(timeline[..end], cohort, day) == 0
  require every at in 0..start { timeline[at].date.day_number() <= day }
  require every at in start..end { since <= timeline[at].date.day_number() }
  require every event in timeline[end..] {
    day < event.date.day_number() or gain(event.action, cohort) == 0
  }

  claim any other: Int {
    since <= other <= day and is_emptied(timeline, cohort, other)
  }

  decreases end

  if start == end {
    // Every event so far is dated by `day`, so that day's count is the count of them all.
    all_have_happened(timeline[..end], cohort, day)
  } else {
    spec last = timeline[end - 1]
    spec left_on = last.date.day_number()
    if day < left_on or gain(last.action, cohort) == 0 {
      last_bird_leaves(timeline, cohort, since, start, end - 1, day)
    } else {
      never_negative(timeline, end - 1)
      prove birds_on(timeline[end..], cohort, left_on) == 0
      prove is_emptied(timeline, cohort, left_on)
    }
  }
}

proof fn all_have_happened(events: [Event], cohort: Name, day: Int) {
  require every event in events { event.date.day_number() <= day }

  claim birds_on(events, cohort, day) == head_count(events, cohort)
}

// A cohort that has no birds on `day` can't be treated until some come.
pub proof fn empty_cohort_is_not_treated(timeline: [Event], cohort: Name, day: Int, at: Int) {
  require all_possible(timeline), is_in_date_order(timeline), 0 <= at < timeline.size
  require birds_on(timeline, cohort, day) == 0, day < timeline[at].date.day_number()
  require every event in timeline {
    if day < event.date.day_number() <= timeline[at].date.day_number() {
      gain(event.action, cohort) <= 0
    }
  }

  claim not treats(timeline[at], cohort)

  prove head_count(timeline[..at], cohort) <= birds_on(timeline[..at], cohort, day)
}
