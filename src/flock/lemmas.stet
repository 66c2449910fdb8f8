// Facts about timelines that the proofs of `History` rely on.
import time { Date }
import ./events { Event, Name }
import ./rules {
  all_possible, gain, has_had_birds, has_reached, head_count, is_possible, treats, up_to,
}

pub proof fn order_does_not_affect_counts(a: [Event], b: [Event], date: Date) {
  require is_permutation(a, b)

  claim every cohort: Name {
    head_count(up_to(a, date), cohort) == head_count(up_to(b, date), cohort)
  }

  claim every cohort: Name {
    has_had_birds(up_to(a, date), cohort) == has_had_birds(up_to(b, date), cohort)
  }

  prove is_permutation(up_to(a, date), up_to(b, date))
}

pub proof fn never_negative(timeline: [Event], size: Int) {
  require all_possible(timeline), 0 <= size <= timeline.size

  claim every cohort: Name { head_count(timeline[..size], cohort) >= 0 }
}

// This is why a restriction can't be on a cohort that the day's statuses leave out.
pub proof fn treated_cohort_has_had_birds(timeline: [Event], date: Date, size: Int, cohort: Name) {
  require all_possible(timeline),
    0 <= size <= timeline.size,
    timeline[..size] == up_to(timeline, date)

  claim if timeline[..size].any(event => treats(event, cohort)) {
    has_had_birds(timeline[..size], cohort)
  }

  if timeline[..size].find_where(event => treats(event, cohort)) is some(at) {
    prove is_possible(timeline, at)
    prove timeline[at].date.day_number() <= date.day_number()
  }
}
