// Follows withdrawal periods from the cohorts that were treated to those that their birds join.

import time { Date }
import ./events { Event, Name, Treatment }
import ./lemmas

// The birds' meat and eggs can't be sold up to and including `last_day`, because of the treatment
// that's recorded as `event_id`. That may have been given to another cohort.
pub data Restriction { last_day: Date, event_id: Name, treated_on: Date, treatment: Treatment }

// Returns the latest-ending restriction that has reached each cohort. It may have ended already.
pub fn restrictions_after(timeline: [Event]) -> Map<Name, Restriction> {
  claim lemmas.are_restrictions_of(result, timeline)

  var restrictions = Map<Name, Restriction>()
  for at, event in timeline {
    invariant lemmas.are_restrictions_of(restrictions, timeline[..at])

    spec before = restrictions
    match event.action {
      :treatment(treatment) => {
        last_day =
          event.date.plus_days(treatment.withdrawal_days) else panic("an event fits the calendar")
        started = Restriction { last_day, event_id: event.id, treated_on: event.date, treatment }
        impose(edit restrictions, treatment.cohort, started)
      }
      :transfer(transfer) => if restrictions.get(transfer.from) is some(carried) {
        impose(edit restrictions, transfer.to, carried)
      }
      :hatch(_, _) | :death(_, _) | :cull(_, _) => {}
    }

    proof lemmas.restrictions_keep_up(timeline, at, before, restrictions)
  }

  restrictions
}

pub fn Restriction.has_ended_before(self, date: Date) -> Bool {
  @last_day.day_number() < date.day_number()
}

// If two end on the same day, the cohort keeps the one that reached it first.
fn impose(edit restrictions: Map<Name, Restriction>, cohort: Name, take incoming: Restriction) {
  if restrictions.get(cohort) is some(held)
      and held.last_day.day_number() >= incoming.last_day.day_number() {
    return
  }

  restrictions[cohort] = incoming
}
