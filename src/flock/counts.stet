// Counts each cohort's birds through a timeline.

import ./events { Action, Birds, Event, Name }
import ./refusals { Problem }
import ./rules { farm_total, gain, has_counts_in_range, has_had_birds, head_count }

// A cohort is listed from the first event that puts birds in it, even after it's been emptied.
pub type Counts = Map<Name, Int>

// The timeline has to be one that `timelines.replay` accepts, or the start of one.
pub fn counts_after(timeline: [Event]) -> Counts {
  proved require every at in 0..timeline.size { has_counts_in_range(timeline[..at + 1]) }

  claim never panics
  claim every cohort: Name { birds_in(result, cohort) == head_count(timeline, cohort) }
  claim every cohort: Name { result.has(cohort) == has_had_birds(timeline, cohort) }
  claim result.values().sum() == farm_total(timeline)

  var counts = Counts()
  for at, event in timeline {
    invariant every cohort: Name {
      birds_in(counts, cohort) == head_count(timeline[..at], cohort)
    }

    invariant every cohort: Name { birds_in(counts, cohort) >= 0 }
    invariant every cohort: Name { counts.has(cohort) == has_had_birds(timeline[..at], cohort) }
    invariant counts.values().sum() == farm_total(timeline[..at])

    prove has_counts_in_range(timeline[..at + 1])
    prove every cohort: Name {
      0 <= birds_in(counts, cohort) + gain(event.action, cohort) <= Int.max_value()
    }

    apply(edit counts, event.action) catch _ { panic("the timeline has been checked") }
  }

  counts
}

pub fn birds_in(counts: Counts, cohort: Name) -> Int { counts.get(cohort) else 0 }

// Fails if a count would go below zero, or not fit in an Int.
pub fn apply(edit counts: Counts, action: Action) fails Problem {
  proved require every cohort: Name { birds_in(counts, cohort) >= 0 }

  claim succeeds == every cohort: Name {
    0 <= birds_in(old counts, cohort) + gain(action, cohort) <= Int.max_value()
  }

  claim if succeeds {
    every cohort: Name {
      birds_in(counts, cohort) == birds_in(old counts, cohort) + gain(action, cohort)
    }
  }

  touched = action.touched()
  if touched.source is some(loss) { remove_birds(edit counts, loss.cohort, loss.birds) }
  if touched.destination is some(arrival) { add_birds(edit counts, arrival.cohort, arrival.birds) }
}

fn add_birds(edit counts: Counts, cohort: Name, birds: Birds) fails Problem {
  counts[cohort] = birds_in(counts, cohort).checked_add(birds) else fail :too_many_birds(cohort)
}

fn remove_birds(edit counts: Counts, cohort: Name, birds: Birds) fails Problem {
  present = birds_in(counts, cohort)
  if present < birds { fail :too_few_birds(cohort, present, birds) }
  counts[cohort] = present - birds
}
