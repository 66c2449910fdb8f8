// Follows withdrawal periods from the cohorts that were treated to those that their birds join.

import time { Date }
import ./events { Event, Name, Transfer, Treatment }
import ./lemmas

// The birds' meat and eggs can't be sold up to and including `last_day`, because of the treatment
// that's recorded as `event_id`. That may have been given to another cohort.
pub data Restriction { last_day: Date, event_id: Name, treated_on: Date, treatment: Treatment }

// Returns the latest-ending restriction that has reached each cohort. It may have ended already.
pub fn restrictions_after(timeline: [Event]) -> Map<Name, Restriction> {
  claim lemmas.are_restrictions_of(result, timeline)

  var restrictions = Map<Name, Restriction>(), start = 0
  while start < timeline.size {
    end = end_of_day(timeline, start)
    for at in start..end { apply(edit restrictions, timeline[at]) }
    spread(edit restrictions, timeline[start..end])
    start = end
  }

  restrictions
}

pub fn Restriction.has_ended_before(self, date: Date) -> Bool {
  @last_day.day_number() < date.day_number()
}

fn end_of_day(timeline: [Event], start: Int) -> Int {
  day = timeline[start].date.day_number()
  var end = start + 1
  while end < timeline.size and timeline[end].date.day_number() == day { end += 1 }
  end
}

fn apply(edit restrictions: Map<Name, Restriction>, event: Event) {
  match event.action {
    :treatment(treatment) => {
      last_day =
        event.date.plus_days(treatment.withdrawal_days) else panic("an event fits the calendar")
      started = Restriction { last_day, event_id: event.id, treated_on: event.date, treatment }
      if outlasts(started, restrictions, treatment.cohort) {
        restrictions[treatment.cohort] = started
      }
    }
    :transfer(transfer) => if extension(restrictions, transfer) is some(carried) {
      restrictions[transfer.to] = carried
    }
    :hatch(_, _) | :death(_, _) | :cull(_, _) => {}
  }
}

// A day's transfers may have happened in any order. So once they've been applied in the file's,
// this passes restrictions along them until none has a later end date left to bring.
fn spread(edit restrictions: Map<Name, Restriction>, today: [Event]) {
  transfers = transfers_in(today)
  places = List.filled_by(transfers.size, at => at)
  var waiting = places.filter(at => extension(restrictions, transfers[at]) is not none)
  if waiting.is_empty() { return }

  // Each is followed as far as it goes, the latest end date first. That way no cohort changes
  // twice, which keeps a long day quick.
  waiting.sort_by(at => precedence(restrictions[transfers[at].from]))
  waiting.reverse()
  leaving = places.group_by(at => transfers[at].from[..])
  while waiting.pop() is some(at) {
    transfer = transfers[at]
    carried = extension(restrictions, transfer) else continue
    restrictions[transfer.to] = carried
    if leaving.get(transfer.to) is some(onward) { waiting.extend(onward) }
  }
}

// The file's order doesn't settle a tie between those that `spread` brings, so their ids do.
fn precedence(restriction: Restriction) -> (Int, Str) {
  (-restriction.last_day.day_number(), restriction.event_id)
}

fn transfers_in(today: [Event]) -> List<read Transfer> {
  var transfers = List<read Transfer>()
  for event in today {
    if event.action is :transfer(transfer) { transfers.push(transfer) }
  }

  transfers
}

// Returns the restriction that a transfer carries, if its destination should take that on.
fn extension(restrictions: Map<Name, Restriction>, transfer: Transfer) -> read Restriction? {
  carried = try restrictions.get(transfer.from)
  if outlasts(carried, restrictions, transfer.to) { carried } else { none }
}

// If two end on the same day, the cohort keeps the one that reached it first.
fn outlasts(incoming: Restriction, restrictions: Map<Name, Restriction>, cohort: Name) -> Bool {
  held = restrictions.get(cohort) else return true
  held.last_day.day_number() < incoming.last_day.day_number()
}
