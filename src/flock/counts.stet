// Counts each cohort's birds through a timeline, and finds the first event that is impossible.

import time { Date }
import ./emptyings { Emptyings }
import ./events { Action, Birds, Event, Name }
import ./refusals { Problem, Refusal }
import ./rules {
  all_possible, farm_total, gain, has_arrival, has_counts_in_range, has_had_birds, head_count,
  is_first_conflict, is_possible,
}
import ./spellings { Spellings }

// A cohort is listed from the first event that puts birds in it, even after it's been emptied.
pub type Counts = Map<Name, Int>

// Fails with the first event that conflicts with those before it. It also finds when each cohort is
// emptied, which would otherwise mean counting them all again for every answer.
pub fn check_timeline(timeline: [Event]) -> ignorable Emptyings fails Refusal {
  proved require rules.is_in_date_order(timeline)

  claim succeeds == all_possible(timeline)
  claim if succeeds { emptyings.are_emptyings_of(result, timeline) }
  claim if fails Refusal(refusal) {
    refusal is :conflict(event, _) and is_first_conflict(timeline, event)
  }

  arrivals = arrivals_in(timeline)
  var counts = Counts(), spelled = Spellings(), emptied = Emptyings()
  for at, event in timeline {
    invariant every cohort: Name {
      birds_in(counts, cohort) == head_count(timeline[..at], cohort)
    }

    invariant every cohort: Name { birds_in(counts, cohort) >= 0 }
    invariant spellings.are_spellings_of(spelled, timeline[..at])
    invariant emptyings.are_emptyings_of(emptied, timeline[..at])
    invariant every earlier in 0..at { is_possible(timeline, earlier) }

    prove every cohort: Name {
      head_count(timeline[..at + 1], cohort)
        == birds_in(counts, cohort) + gain(event.action, cohort)
    }

    // This comes first, since a misspelled cohort is often short of birds too.
    spellings.add_cohorts(edit spelled, timeline, at) catch problem {
      prove not is_possible(timeline, at)
      fail :conflict(event, problem)
    }

    check_has_birds(counts, arrivals, event) catch problem {
      prove not is_possible(timeline, at)
      fail :conflict(event, problem)
    }

    apply(edit counts, event.action) catch problem {
      // Naming the event's position keeps the proof of the first conflict quick.
      prove not has_counts_in_range(timeline[..at + 1])
      prove not is_possible(timeline, at)
      fail :conflict(event, problem)
    }

    prove has_counts_in_range(timeline[..at + 1])
    prove is_possible(timeline, at)

    spec before = emptied
    emptyings.update(edit emptied, event, counts)
    proof emptyings.keep_up(timeline, at, before, emptied, counts)
  }

  emptied
}

// The timeline has to be one that `check_timeline` accepts, or the start of one.
pub fn counts_after(timeline: [Event]) -> Counts {
  proved require every at in 0..timeline.size { has_counts_in_range(timeline[..at + 1]) }

  claim never panics
  claim every cohort: Name { birds_in(result, cohort) == head_count(timeline, cohort) }
  claim every cohort: Name { result.has(cohort) == has_had_birds(timeline, cohort) }
  claim result.values().sum() == farm_total(timeline)

  var counts = Counts()
  for at, event in timeline {
    invariant every cohort: Name {
      birds_in(counts, cohort) == head_count(timeline[..at], cohort)
    }

    invariant every cohort: Name { birds_in(counts, cohort) >= 0 }
    invariant every cohort: Name { counts.has(cohort) == has_had_birds(timeline[..at], cohort) }
    invariant counts.values().sum() == farm_total(timeline[..at])

    prove has_counts_in_range(timeline[..at + 1])
    prove every cohort: Name {
      0 <= birds_in(counts, cohort) + gain(event.action, cohort) <= Int.max_value()
    }

    apply(edit counts, event.action) catch _ { panic("the timeline has been checked") }
  }

  counts
}

// Returns each cohort that a transfer goes to, with the transfer's day number.
fn arrivals_in(timeline: [Event]) -> Set<(Name, Int)> {
  claim every cohort: Name, day: Int {
    result.has((cohort, day)) == has_arrival(timeline, cohort, day)
  }

  var arrivals = Set<(Name, Int)>()
  for event in timeline {
    if event.action is :transfer(transfer) { arrivals.add((transfer.to, event.date.day_number())) }
  }

  arrivals
}

// Treatments and egg sales run before the day's transfers, but may be for birds that those bring.
fn check_has_birds(counts: Counts, arrivals: Set<(Name, Int)>, event: Event) fails Problem {
  match event.action {
    :treatment(treatment) => if is_empty_on(event.date, counts, arrivals, treatment.cohort) {
      fail :no_birds_to_treat(treatment.cohort)
    }
    :sale(sale) => if sale.product == :eggs
        and is_empty_on(event.date, counts, arrivals, sale.cohort) {
      fail :no_birds_to_lay(sale.cohort)
    }
    :hatch(_, _) | :transfer(_) | :death(_, _) | :cull(_, _) => {}
  }
}

fn is_empty_on(date: Date, counts: Counts, arrivals: Set<(Name, Int)>, cohort: Name) -> Bool {
  birds_in(counts, cohort) == 0 and not arrivals.has((cohort, date.day_number()))
}

fn birds_in(counts: Counts, cohort: Name) -> Int { counts.get(cohort) else 0 }

fn apply(edit counts: Counts, action: Action) fails Problem {
  proved require every cohort: Name { birds_in(counts, cohort) >= 0 }

  claim succeeds == every cohort: Name {
    0 <= birds_in(old counts, cohort) + gain(action, cohort) <= Int.max_value()
  }

  claim if succeeds {
    every cohort: Name {
      birds_in(counts, cohort) == birds_in(old counts, cohort) + gain(action, cohort)
    }
  }

  touched = action.touched()
  if touched.source is some(loss) { remove_birds(edit counts, loss.cohort, loss.birds) }
  if touched.destination is some(arrival) { add_birds(edit counts, arrival.cohort, arrival.birds) }
}

fn add_birds(edit counts: Counts, cohort: Name, birds: Birds) fails Problem {
  counts[cohort] = birds_in(counts, cohort).checked_add(birds) else fail :too_many_birds(cohort)
}

fn remove_birds(edit counts: Counts, cohort: Name, birds: Birds) fails Problem {
  present = birds_in(counts, cohort)
  if present < birds { fail :too_few_birds(cohort, present, birds) }
  counts[cohort] = present - birds
}
