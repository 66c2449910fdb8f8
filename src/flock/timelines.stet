// Goes through a timeline to see whether it could have happened. counts.stet, spellings.stet and
// emptyings.stet each keep track of their own part, and this decides which conflict is named.

import time { Date }
import ./counts { Counts, birds_in }
import ./emptyings { Emptyings }
import ./events { Event, Name }
import ./refusals { Problem, Refusal }
import ./rules {
  all_possible, gain, has_arrival, has_counts_in_range, head_count, is_first_conflict, is_possible,
}
import ./spellings { Spellings }

// Fails with the first event that conflicts with those before it, and otherwise returns the days on
// which cohorts are emptied. One pass does both, since both need the counts after every event.
pub fn replay(timeline: [Event]) -> ignorable Emptyings fails Refusal {
  proved require rules.is_in_date_order(timeline)

  claim succeeds == all_possible(timeline)
  claim if succeeds { emptyings.are_emptyings_of(result, timeline) }
  claim if fails Refusal(refusal) {
    refusal is :conflict(event, _) and is_first_conflict(timeline, event)
  }

  arrivals = arrivals_in(timeline)
  var counted = Counts(), spelled = Spellings(), emptied = Emptyings()
  for at, event in timeline {
    invariant every cohort: Name {
      birds_in(counted, cohort) == head_count(timeline[..at], cohort)
    }

    invariant every cohort: Name { birds_in(counted, cohort) >= 0 }
    invariant spellings.are_spellings_of(spelled, timeline[..at])
    invariant emptyings.are_emptyings_of(emptied, timeline[..at])
    invariant every earlier in 0..at { is_possible(timeline, earlier) }

    prove every cohort: Name {
      head_count(timeline[..at + 1], cohort)
        == birds_in(counted, cohort) + gain(event.action, cohort)
    }

    // This comes first, since a misspelled cohort is often short of birds too.
    spellings.add_cohorts(edit spelled, timeline, at) catch problem {
      prove not is_possible(timeline, at)
      fail :conflict(event, problem)
    }

    check_has_birds(counted, arrivals, event) catch problem {
      prove not is_possible(timeline, at)
      fail :conflict(event, problem)
    }

    counts.apply(edit counted, event.action) catch problem {
      // Naming the event's position keeps the proof of the first conflict quick.
      prove not has_counts_in_range(timeline[..at + 1])
      prove not is_possible(timeline, at)
      fail :conflict(event, problem)
    }

    prove has_counts_in_range(timeline[..at + 1])
    prove is_possible(timeline, at)

    spec before = emptied
    emptyings.update(edit emptied, event, counted)
    proof emptyings.keep_up(timeline, at, before, emptied, counted)
  }

  emptied
}

// Returns each cohort that a transfer goes to, with the transfer's day number.
fn arrivals_in(timeline: [Event]) -> Set<(Name, Int)> {
  claim every cohort: Name, day: Int {
    result.has((cohort, day)) == has_arrival(timeline, cohort, day)
  }

  var arrivals = Set<(Name, Int)>()
  for event in timeline {
    if event.action is :transfer(transfer) { arrivals.add((transfer.to, event.date.day_number())) }
  }

  arrivals
}

// Treatments and egg sales run before the day's transfers, but may be for birds that those bring.
fn check_has_birds(counted: Counts, arrivals: Set<(Name, Int)>, event: Event) fails Problem {
  match event.action {
    :treatment(treatment) => if is_empty_on(event.date, counted, arrivals, treatment.cohort) {
      fail :no_birds_to_treat(treatment.cohort)
    }
    :sale(sale) => if sale.product == :eggs
        and is_empty_on(event.date, counted, arrivals, sale.cohort) {
      fail :no_birds_to_lay(sale.cohort)
    }
    :hatch(_, _) | :transfer(_) | :death(_, _) | :cull(_, _) => {}
  }
}

fn is_empty_on(date: Date, counted: Counts, arrivals: Set<(Name, Int)>, cohort: Name) -> Bool {
  birds_in(counted, cohort) == 0 and not arrivals.has((cohort, date.day_number()))
}
