// Keeps track of the days on which each cohort is emptied.

import ./events { Action, Event, Name }

// The cohorts that lost their last birds on a day and ended it with none, by the day's number.
pub type Emptyings = Map<Int, Set<Name>>

// Takes account of the timeline's next event. `counts` are the ones that it leaves.
pub fn update(edit emptied: Emptyings, event: Event, counts: Map<Name, Int>) {
  day = event.date.day_number()

  // A cohort that's restocked on the same day hasn't stood empty, so its flocks may have met.
  if destination(event.action) is some(cohort) and edit emptied.get(day) is some(cohorts) {
    cohorts.swap_remove(cohort)
  }

  if source(event.action) is some(cohort) and counts.get(cohort) == 0 {
    emptied.get_or_insert_by(day, () => Set()).add(cohort)
  }
}

// Returns the cohort that gains birds.
fn destination(action: Action) -> read Name? {
  match action {
    :hatch(cohort, _) => cohort
    :transfer(transfer) => transfer.to
    :death(_, _) | :cull(_, _) | :treatment(_) | :sale(_) => none
  }
}

// Returns the cohort that loses birds.
fn source(action: Action) -> read Name? {
  match action {
    :transfer(transfer) => transfer.from
    :death(cohort, _) | :cull(cohort, _) => cohort
    :sale(sale) => if sale.product == :meat { sale.cohort } else { none }
    :hatch(_, _) | :treatment(_) => none
  }
}
