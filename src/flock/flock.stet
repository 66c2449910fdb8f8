// A dated history of poultry cohorts, which gives each one's count and restriction on any date.

pub module

import time { Date }
import ./corrections { Change }
import ./counts
import ./events { Event, Name }
import ./refusals { Refusal }
import ./restrictions

pub type Restriction = restrictions.Restriction

// A cohort at the end of a day. Its meat and eggs may be sold if there's no restriction.
pub data Status { birds: Int, restriction: Restriction? }

// No count or restriction is stored. Each answer is worked out from the events, so none can be left
// over from before a correction.
pub type History {
  pub readonly events: List<Event>,  // In the order that they were recorded.
  timeline: List<Event>,             // The same events, in the order that they take effect.
}

// The events can be in any order of dates.
pub fn History.new(take recorded: List<Event>) -> History fails Refusal {
  if repeated_id(recorded) is some(id) { fail :duplicate_id(id) }
  timeline = events.in_time_order(recorded)
  counts.check_timeline(timeline)
  History { events: recorded, timeline }
}

// Makes all of the changes or none. Only the history that they end with has to be possible. Each
// call checks the whole history, so to add many events, pass them together.
pub fn History.correct(edit self, changes: [Change]) fails Refusal {
  self = History.new(corrections.with_changes(@events, changes))
}

// Returns the status at the end of `date` of each cohort that has had birds by then.
pub fn History.on(self, date: Date) -> Map<Name, Status> {
  past = @timeline[..@timeline.partition_point(event => event.date <= date)]
  latest = restrictions.restrictions_after(past)
  var statuses = Map<Name, Status>()
  for cohort, birds in counts.counts_after(past) {
    statuses[cohort] = Status { birds, restriction: in_force(latest.get(cohort), date) }
  }

  statuses
}

fn in_force(latest: Restriction?, date: Date) -> Restriction? {
  restriction = try latest
  if restriction.has_ended_before(date) { none } else { restriction }
}

fn repeated_id(recorded: [Event]) -> Name? {
  var seen = Set<Name>()
  for event in recorded {
    if seen.has(event.id) { return event.id }
    seen.add(event.id)
  }

  none
}
