// Follows withdrawal periods from the cohorts that were treated to those that their birds join.

import time { Date }
import ./emptyings { Emptyings }
import ./events { Event, Name, Product, Transfer, Treatment }
import ./lemmas/day_states {
  all_came_first, are_justified, are_restrictions_on, are_restrictions_so_far, ends_day, is_applied,
  is_between_days, is_morning, is_passed_on, only_extends,
}
import ./lemmas/day_steps
import ./rules

// The product that was asked about can't be sold up to and including `last_day`, because of the
// treatment that's recorded as `event_id`. That may have been given to another cohort.
pub data Restriction { last_day: Date, event_id: Name, treated_on: Date, treatment: Treatment }

// Returns the latest-ending restriction that has reached each cohort's flock by the end of `date`.
// It may have ended already. With no product, each treatment counts with the longer of its periods.
pub fn restrictions_on(
  timeline: [Event],
  emptied: Emptyings,
  date: Date,
  product: Product?,
) -> Map<Name, Restriction> {
  proved require rules.is_in_date_order(timeline), emptyings.are_emptyings_of(emptied, timeline)

  claim never panics
  claim are_restrictions_on(result, timeline, date.day_number(), product)
  claim all_came_first(result, timeline, date.day_number(), product)

  var restrictions = Map<Name, Restriction>(), start = 0

  // The invariants hold before the first day, when no treatment has reached any cohort.
  proof day_steps.nothing_is_restricted_at_first(restrictions, timeline, product)
  while start < timeline.size and timeline[start].date.day_number() <= date.day_number() {
    // Each pass begins with what the night before has left.
    invariant is_between_days(restrictions, timeline, start, product)
    invariant every at in 0..start { timeline[at].date.day_number() < date.day_number() }

    day = timeline[start].date.day_number()
    start = run_next_day(edit restrictions, timeline, start, product)
    if day == date.day_number() { return restrictions }
    start_afresh(edit restrictions, emptied, timeline, start, proof_only(product))
  }

  proof day_steps.quiet_day_passes(restrictions, timeline, date.day_number(), product)
  restrictions
}

// Applies the day whose first event is at `start`, and returns where the next one begins.
pub fn run_next_day(
  edit restrictions: Map<Name, Restriction>,
  timeline: [Event],
  start: Int,
  product: Product?,
) -> Int {
  proved require start < timeline.size, rules.is_in_date_order(timeline)
  proved require is_between_days(restrictions, timeline, start, product)
  spec day = timeline[start].date.day_number()

  claim never panics
  claim start < result <= timeline.size and ends_day(timeline, result, day)
  claim every at in start..result { timeline[at].date.day_number() == day }
  claim are_restrictions_on(restrictions, timeline, day, product)
  claim all_came_first(restrictions, timeline, day, product)

  end = end_of_day(timeline, start)
  run_day(edit restrictions, timeline, start, end, product)
  end
}

// Lifts the restrictions of the cohorts that were emptied on the day whose events stop at `end`.
// That waits until the day is over, since its sales were still of the old flock.
pub fn start_afresh(
  edit restrictions: Map<Name, Restriction>,
  emptied: Emptyings,
  timeline: [Event],
  end: Int,
  product: ProofOnly<Product?>,
) {
  proved require 0 < end <= timeline.size, rules.is_in_date_order(timeline)
  spec day = timeline[end - 1].date.day_number()

  proved require ends_day(timeline, end, day), emptyings.are_emptyings_of(emptied, timeline)
  proved require are_restrictions_on(restrictions, timeline, day, product)
  proved require all_came_first(restrictions, timeline, day, product)

  claim never panics
  claim is_between_days(restrictions, timeline, end, product)

  if emptied.get(timeline[end - 1].date.day_number()) is some(cohorts) {
    lift(edit restrictions, cohorts)
  }

  proof day_steps.night_passes(old restrictions, restrictions, timeline, end, day, product)
}

fn lift(edit restrictions: Map<Name, Restriction>, cohorts: Set<Name>) {
  claim never panics
  claim every cohort: Name {
    restrictions.get(cohort)
      == if cohorts.has(cohort) { none } else { (old restrictions).get(cohort) }
  }

  for cohort in cohorts { restrictions.swap_remove(cohort) }
}

// Says which treatment is responsible, for people.
pub fn Restriction.cause(self) -> Text {
  claim result.bytes == rules.cause_cell(self)

  "{@event_id}: {@treatment.medicine} given to {@treatment.cohort} on {@treated_on}"
}

pub fn Restriction.has_ended_before(self, date: Date) -> Bool {
  @last_day.day_number() < date.day_number()
}

fn end_of_day(timeline: [Event], start: Int) -> Int {
  proved require 0 <= start < timeline.size, rules.is_in_date_order(timeline)

  claim start < result <= timeline.size
  claim ends_day(timeline, result, timeline[start].date.day_number())

  day = timeline[start].date.day_number()
  var end = start + 1
  while end < timeline.size and timeline[end].date.day_number() == day { end += 1 }
  end
}

// Applies the events from `start` to `end`, which are those of one day.
fn run_day(
  edit restrictions: Map<Name, Restriction>,
  timeline: [Event],
  start: Int,
  end: Int,
  product: Product?,
) {
  proved require 0 <= start < end <= timeline.size
  spec day = timeline[start].date.day_number()

  proved require ends_day(timeline, start, day - 1), ends_day(timeline, end, day)
  proved require is_morning(restrictions, timeline, day, product)

  claim never panics
  claim are_restrictions_on(restrictions, timeline, day, product)
  claim all_came_first(restrictions, timeline, day, product)

  proof day_steps.day_begins(restrictions, timeline, day, start, product)
  for at in start..end {
    // So far, each cohort has just what the file's order brings it.
    invariant are_restrictions_so_far(restrictions, timeline, day, at, product)

    spec before = restrictions
    apply(edit restrictions, timeline[at], product)
    proof day_steps.restrictions_keep_up(timeline, day, at, before, restrictions, product)
  }

  spec in_order = restrictions
  proof day_steps.arrivals_are_justified(in_order, timeline, day, end, product)
  spread(
    edit restrictions,
    transfers_in(timeline[start..end]),
    proof_only(timeline),
    proof_only(day),
    proof_only(product),
  )
  proof day_steps.day_ends(timeline, day, end, in_order, restrictions, product)
}

fn apply(edit restrictions: Map<Name, Restriction>, event: Event, product: Product?) {
  claim is_applied(event, old restrictions, restrictions, product)

  match event.action {
    :treatment(treatment) => {
      days = treatment.period(product) else return
      last_day = event.date.plus_days(days) else panic("an event fits the calendar")
      started = Restriction { last_day, event_id: event.id, treated_on: event.date, treatment }
      if outlasts(started, restrictions, treatment.cohort) {
        restrictions[treatment.cohort] = started
      }
    }
    :transfer(transfer) => if extension(restrictions, transfer) is some(carried) {
      restrictions[transfer.to] = carried
    }
    :hatch(_, _) | :death(_, _) | :cull(_, _) | :sale(_) => {}
  }
}

// A day's transfers may have happened in any order. So once they've been applied in the file's,
// this passes restrictions along them until none has a later end date left to bring.
fn spread(
  edit restrictions: Map<Name, Restriction>,
  transfers: [read Transfer],
  timeline: ProofOnly<List<Event>>,
  day: ProofOnly<Int>,
  product: ProofOnly<Product?>,
) {
  proved require are_justified(restrictions, timeline, day, product)
  proved require every moved in transfers {
    any move in timeline {
      move.action == :transfer(moved) and move.date.day_number() == day
    }
  }

  claim never panics
  claim only_extends(old restrictions, restrictions)
  claim are_justified(restrictions, timeline, day, product)
  claim every moved in transfers { is_passed_on(restrictions, moved) }

  places = List.filled_by(transfers.size, at => at)
  var waiting = places.filter(at => extension(restrictions, transfers[at]) is not none)
  if waiting.is_empty() { return }

  // Each is followed as far as it goes, the latest end date first. That way no cohort changes
  // twice, which keeps a long day quick.
  waiting.sort_by(at => precedence(restrictions[transfers[at].from]))
  waiting.reverse()
  leaving = places.group_by(at => transfers[at].from[..])
  while waiting.pop() is some(at) {
    invariant only_extends(old restrictions, restrictions)
    invariant are_justified(restrictions, timeline, day, product)
    invariant every place in waiting { 0 <= place < transfers.size }
    invariant every place in 0..transfers.size {
      waiting.has(place) or is_passed_on(restrictions, transfers[place])
    }

    transfer = transfers[at]
    carried = extension(restrictions, transfer) else continue
    proof day_steps.carried_is_justified(timeline, day, transfer, carried, product)
    restrictions[transfer.to] = carried
    if leaving.get(transfer.to) is some(onward) { waiting.extend(onward) }
  }
}

// The file's order doesn't settle a tie between those that `spread` brings, so their ids do.
fn precedence(restriction: Restriction) -> (Int, Str) {
  (-restriction.last_day.day_number(), restriction.event_id)
}

fn transfers_in(today: [Event]) -> List<read Transfer> {
  claim every moved in result {
    any event in today { event.action == :transfer(moved) }
  }

  claim every event in today {
    if event.action is :transfer(moved) { result.has(moved) }
  }

  var transfers = List<read Transfer>()
  for event in today {
    if event.action is :transfer(transfer) { transfers.push(transfer) }
  }

  transfers
}

// Returns the restriction that a transfer carries, if its destination should take that on.
fn extension(restrictions: Map<Name, Restriction>, transfer: Transfer) -> read Restriction? {
  carried = try restrictions.get(transfer.from)
  if outlasts(carried, restrictions, transfer.to) { carried } else { none }
}

// If two end on the same day, the cohort keeps the one that reached it first.
fn outlasts(incoming: Restriction, restrictions: Map<Name, Restriction>, cohort: Name) -> Bool {
  held = restrictions.get(cohort) else return true
  held.last_day.day_number() < incoming.last_day.day_number()
}
