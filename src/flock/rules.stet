// What the claims mean, in the spec's terms. None of this runs, or calls the code that it judges.

pub module

import time { Date }
import unicode
import ./corrections { Change }
import ./events { Action, EggDays, Event, Name, Product }
import ./flock { Restriction }
import ./recalls { Recall, RecallChanges }

// Within a day, hatches come first, then treatments and egg sales, then transfers, then losses and
// meat sales.
pub spec fn comes_before(a: Event, b: Event) -> Bool {
  a.date.day_number() < b.date.day_number()
    or a.date.day_number() == b.date.day_number() and turn(a.action) < turn(b.action)
}

spec fn turn(action: Action) -> Int {
  match action {
    :hatch(_, _) => 1
    :treatment(_) => 2
    :transfer(_) => 3
    :death(_, _) | :cull(_, _) => 4
    :sale(sold) => if sold.product == :meat { 4 } else { 2 }
  }
}

pub spec fn is_timeline_of(timeline: [Event], recorded: [Event]) -> Bool {
  is_permutation(timeline, recorded)
    and timeline.sorted(comes_before)
    and keeps_ties(timeline, recorded, comes_before)
}

pub spec fn is_in_date_order(timeline: [Event]) -> Bool {
  every i in 0..timeline.size, j in 0..i {
    timeline[j].date.day_number() <= timeline[i].date.day_number()
  }
}

pub spec fn up_to(events: [Event], date: Date) -> [Event] {
  events.filter(event => event.date.day_number() <= date.day_number())
}

pub spec fn has_unique_ids(events: [Event]) -> Bool {
  every i in 0..events.size, j in 0..i { events[i].id != events[j].id }
}

// How many birds an action adds to a cohort, which is negative if it takes them away.
pub spec fn gain(action: Action, cohort: Name) -> Int {
  match action {
    :hatch(into, birds) => if into == cohort { birds } else { 0 }
    :transfer(moved) => if moved.to == cohort {
      moved.birds
    } else if moved.from == cohort {
      -moved.birds
    } else {
      0
    }
    :death(from, birds) | :cull(from, birds) => if from == cohort { -birds } else { 0 }
    :sale(sold) => if sold.product == :meat and sold.cohort == cohort { -sold.number } else { 0 }
    :treatment(_) => 0
  }
}

pub spec fn head_count(timeline: [Event], cohort: Name) -> Int {
  timeline.sum(event => gain(event.action, cohort))
}

// How many birds the whole farm has. Transfers play no part in it.
pub spec fn farm_total(timeline: [Event]) -> Int {
  timeline.sum(event => match event.action {
    :hatch(_, birds) => birds
    :death(_, birds) | :cull(_, birds) => -birds
    :sale(sold) => if sold.product == :meat { -sold.number } else { 0 }
    :transfer(_) | :treatment(_) => 0
  })
}

pub spec fn has_had_birds(timeline: [Event], cohort: Name) -> Bool {
  any event in timeline { gain(event.action, cohort) > 0 }
}

pub spec fn has_arrival(timeline: [Event], cohort: Name, day: Int) -> Bool {
  any event in timeline {
    event.action is :transfer(moved) and moved.to == cohort and event.date.day_number() == day
  }
}

pub spec fn has_counts_in_range(timeline: [Event]) -> Bool {
  every cohort: Name { 0 <= head_count(timeline, cohort) <= Int.max_value() }
}

pub spec fn is_about(action: Action, cohort: Name) -> Bool {
  match action {
    :hatch(named, _) | :death(named, _) | :cull(named, _) => named == cohort
    :transfer(moved) => moved.from == cohort or moved.to == cohort
    :treatment(given) => given.cohort == cohort
    :sale(sold) => sold.cohort == cohort
  }
}

pub spec fn mentions(events: [Event], cohort: Name) -> Bool {
  any event in events { is_about(event.action, cohort) }
}

// Whether `folded` is what's left of a name without its case, whether its loose iota subscripts are
// folded too or kept. Unicode's folding and composing are taken as given.
pub spec fn folds_to(cohort: Name, folded: Text) -> Bool {
  opaque

  folded == unicode.nfc(unicode.fold_simple(cohort)) or any kept: Text {
    is_folded_around_subscripts(cohort, kept) and folded == unicode.nfc(kept)
  }
}

// Whether the name has loose iota subscripts, and `text` is that name with all else folded.
internal spec fn is_folded_around_subscripts(cohort: Name, text: Text) -> Bool {
  opaque

  parts = cohort.split_text("\u{345}")
  cohort.contains("\u{345}") and text == parts.map(unicode.fold_simple).join("\u{345}")
}

pub spec fn has_one_spelling_each(events: [Event]) -> Bool {
  every a: Name, b: Name, folded: Text {
    if mentions(events, a) and mentions(events, b) and folds_to(a, folded) and folds_to(b, folded) {
      a == b
    }
  }
}

// The event at `at` leaves every count in range and brings no second spelling of a cohort. If it's
// a treatment or an egg sale, its cohort has birds that day.
pub spec fn is_possible(timeline: [Event], at: Int) -> Bool {
  0 <= at < timeline.size
    and has_counts_in_range(timeline[..at + 1])
    and has_one_spelling_each(timeline[..at + 1])
    and (if timeline[at].action is :treatment(given) { has_birds(timeline, at, given.cohort) })
    and (if timeline[at].action is :sale(sold) and sold.product == :eggs {
      has_birds(timeline, at, sold.cohort)
    })
}

// Whether the cohort has birds just before the event at `at`, or a transfer brings some that day.
spec fn has_birds(timeline: [Event], at: Int, cohort: Name) -> Bool {
  0 <= at < timeline.size
    and (head_count(timeline[..at], cohort) > 0
      or has_arrival(timeline, cohort, timeline[at].date.day_number()))
}

pub spec fn all_possible(timeline: [Event]) -> Bool {
  every at in 0..timeline.size { is_possible(timeline, at) }
}

pub spec fn is_first_conflict(timeline: [Event], event: Event) -> Bool {
  any at in 0..timeline.size {
    timeline[at] == event
      and not is_possible(timeline, at)
      and every earlier in 0..at { is_possible(timeline, earlier) }
  }
}

pub spec fn treats(event: Event, cohort: Name) -> Bool {
  event.action is :treatment(given) and given.cohort == cohort
}

// How many birds a cohort has at the end of the day with this number.
pub spec fn birds_on(events: [Event], cohort: Name, day: Int) -> Int {
  events.sum(event => if event.date.day_number() <= day { gain(event.action, cohort) } else { 0 })
}

pub spec fn loses_birds(events: [Event], cohort: Name, day: Int) -> Bool {
  any event in events {
    event.date.day_number() == day and gain(event.action, cohort) < 0
  }
}

// Whether birds leave the cohort on `day`, and it ends that day with none.
pub spec fn is_emptied(events: [Event], cohort: Name, day: Int) -> Bool {
  opaque

  loses_birds(events, cohort, day) and birds_on(events, cohort, day) == 0
}

// Whether the cohort doesn't start afresh between these two days. It does so in the night after
// it's emptied.
pub spec fn is_same_flock(events: [Event], cohort: Name, one: Int, other: Int) -> Bool {
  every day: Int {
    if one <= day < other or other <= day < one { not is_emptied(events, cohort, day) }
  }
}

// Whether `event` has happened by `day`, and the cohort hasn't started afresh since.
pub spec fn still_counts(events: [Event], event: Event, cohort: Name, day: Int) -> Bool {
  events.has(event)
    and event.date.day_number() <= day
    and is_same_flock(events, cohort, event.date.day_number(), day)
}

// Whether birds that were given `dose`, or have mixed with those, could be in the cohort on `day`,
// if they went by the transfers in `route`. Only dates count, and not the order of `events`.
pub spec fn is_route(events: [Event], dose: Event, route: [Event], cohort: Name, day: Int) -> Bool {
  last = route.last() else return treats(dose, cohort) and still_counts(events, dose, cohort, day)

  last.action is :transfer(moved)
    and moved.to == cohort
    and still_counts(events, last, cohort, day)
    and is_route(events, dose, route[..route.size - 1], moved.from, last.date.day_number())
}

pub spec data Route { transfers: List<Event> }

// Whether the flock that a cohort has on `day` was given `dose` by the end of it, or some chain of
// transfers has brought it.
pub spec fn has_reached(events: [Event], dose: Event, cohort: Name, day: Int) -> Bool {
  any route: Route { is_route(events, dose, route.transfers, cohort, day) }
}

// The order of arrival, which only settles ties. This is whether `dose` is in the cohort as `day`
// begins, or is brought by that day's events among the first `size`, taken in their order.
pub spec fn has_arrived(timeline: [Event], dose: Event, cohort: Name, day: Int, size: Int) -> Bool {
  if size <= 0 or size > timeline.size {
    return has_reached(timeline, dose, cohort, day - 1)
      and not is_emptied(timeline, cohort, day - 1)
  }

  last = timeline[size - 1]
  has_arrived(timeline, dose, cohort, day, size - 1)
    or last.date.day_number() == day and match last.action {
      :treatment(given) => last == dose and given.cohort == cohort
      :transfer(moved) =>
        moved.to == cohort and has_arrived(timeline, dose, moved.from, day, size - 1)
      :hatch(_, _) | :death(_, _) | :cull(_, _) | :sale(_) => false
    }
}

// The number of the last day on which `dose` restricts a product, or none if it never does. With no
// product, that's the later of meat's and eggs'.
pub spec fn period_end(dose: Event, product: Product?) -> Int? {
  :treatment(given) = dose.action else return none
  meat_end = dose.date.day_number() + given.withdrawal_days
  eggs_end: Int? = match given.egg_days {
    :as_meat => meat_end
    :days(days) => dose.date.day_number() + days
    :unrestricted => none
  }

  match product {
    some(:meat) => meat_end
    some(:eggs) => eggs_end
    none => if eggs_end is some(end) and end > meat_end { end } else { meat_end }
  }
}

// Whether `dose` is a treatment whose period for `product` lasts through the day with this number.
pub spec fn lasts_through(dose: Event, day: Int, product: Product?) -> Bool {
  period_end(dose, product) is some(end) and day <= end
}

// Whether a restriction gives the details of `dose`, and ends exactly when its period does.
pub spec fn describes(restriction: Restriction, dose: Event, product: Product?) -> Bool {
  dose.action is :treatment(given)
    and restriction.treatment == given
    and restriction.event_id == dose.id
    and restriction.treated_on == dose.date
    and period_end(dose, product) == restriction.last_day.day_number()
}

// Whether a treatment that has reached the cohort by `day` is the cause of `restriction`.
pub spec fn is_justified(
  events: [Event],
  cohort: Name,
  restriction: Restriction,
  day: Int,
  product: Product?,
) -> Bool {
  any dose: Event {
    has_reached(events, dose, cohort, day) and describes(restriction, dose, product)
  }
}

pub spec fn cause_has_arrived(
  timeline: [Event],
  cohort: Name,
  restriction: Restriction,
  day: Int,
  size: Int,
  product: Product?,
) -> Bool {
  any dose: Event {
    has_arrived(timeline, dose, cohort, day, size) and describes(restriction, dose, product)
  }
}

// Whether the cause of `restriction` arrived in the flock that the cohort has on `day` no later
// than any other treatment whose period lasts as long.
pub spec fn came_first(
  timeline: [Event],
  cohort: Name,
  restriction: Restriction,
  day: Int,
  product: Product?,
) -> Bool {
  opaque

  every size in 0..=timeline.size, other: Int, dose: Event {
    if is_same_flock(timeline, cohort, other, day)
        and has_arrived(timeline, dose, cohort, other, size)
        and lasts_through(dose, restriction.last_day.day_number(), product) {
      cause_has_arrived(timeline, cohort, restriction, other, size, product)
    }
  }
}

// Whether `restriction` lasts at least as long as the period of `dose`, if it has one.
pub spec fn covers(restriction: Restriction?, dose: Event, product: Product?) -> Bool {
  end = period_end(dose, product) else return true
  restriction is some(held) and end <= held.last_day.day_number()
}

// Whether `event` is a sale, and a treatment that had reached its cohort's flock by the end of its
// date still restricted that product.
pub spec fn needs_recall(events: [Event], event: Event) -> Bool {
  event.action is :sale(sold) and any dose: Event {
    has_reached(events, dose, sold.cohort, event.date.day_number())
      and lasts_through(dose, event.date.day_number(), sold.product)
  }
}

pub spec fn is_for(recall: Recall, event: Event) -> Bool {
  recall.id == event.id and recall.date == event.date and event.action == :sale(recall.sale)
}

// Whether the recall's restriction is the latest-ending one for its product that had reached the
// cohort by its date, and hadn't ended.
pub spec fn has_right_restriction(events: [Event], recall: Recall) -> Bool {
  day = recall.date.day_number()
  day <= recall.restriction.last_day.day_number()
    and is_justified(events, recall.sale.cohort, recall.restriction, day, recall.sale.product)
    and every dose: Event {
      if has_reached(events, dose, recall.sale.cohort, day) {
        covers(recall.restriction, dose, recall.sale.product)
      }
    }
}

pub spec fn names_the_first(timeline: [Event], recall: Recall) -> Bool {
  sale = recall.sale
  came_first(timeline, sale.cohort, recall.restriction, recall.date.day_number(), sale.product)
}

pub spec fn is_listed(recalls: [Recall], id: Name) -> Bool {
  any recall in recalls { recall.id == id }
}

pub spec fn cause_cell(held: Restriction) -> [u8] {
  given = held.treatment
  "{held.event_id}: {given.medicine} given to {given.cohort} on {held.treated_on}".bytes
}

// Whether two recalls agree in every cell of the list.
pub spec fn read_the_same(a: Recall, b: Recall) -> Bool {
  (a.id, a.date, a.sale, a.restriction.last_day) == (b.id, b.date, b.sale, b.restriction.last_day)
    and cause_cell(a.restriction) == cause_cell(b.restriction)
}

pub spec fn is_news(recall: Recall, before: [Recall]) -> Bool {
  every was in before { not read_the_same(was, recall) }
}

pub spec fn are_changes(changes: RecallChanges, before: [Recall], after: [Recall]) -> Bool {
  changes.new_or_changed == after.filter(recall => is_news(recall, before))
    and changes.dropped == before.filter(was => not is_listed(after, was.id)).map(was => was.id)
}

// Whether each sale that needs recalling by the new records is told of, unless it already did by
// the old ones, with the same date, cohort, product, number and buyer.
pub spec fn tells_of_each_new_recall(
  changes: RecallChanges,
  before: [Event],
  after: [Event],
) -> Bool {
  every event in after {
    if needs_recall(after, event) {
      is_listed(changes.new_or_changed, event.id)
        or before.has(event) and needs_recall(before, event)
    }
  }
}

pub spec fn has_id(events: [Event], id: Name) -> Bool {
  any event in events { event.id == id }
}

pub spec fn changed(events: [Event], change: Change) -> [Event] {
  match change {
    :add(added) => events + [added]
    :replace(replacement) => replaced(events, replacement)
    :replace_short(replacement) => replaced(events, replacement)
    :remove(id) => events.filter(event => event.id != id)
  }
}

spec fn replaced(events: [Event], replacement: Event) -> [Event] {
  events.map(event => if event.id == replacement.id { replacement } else { event })
}

pub spec fn can_change(events: [Event], change: Change) -> Bool {
  match change {
    :add(added) => not has_id(events, added.id)
    :replace(replacement) => any was in events {
      was.id == replacement.id and is_same_kind(was.action, replacement.action)
    }
    :replace_short(replacement) => any was in events {
      was.id == replacement.id
        and is_same_kind(was.action, replacement.action)
        and egg_days_of(was) is none | some(:as_meat)
    }
    :remove(id) => has_id(events, id)
  }
}

pub spec fn corrected(events: [Event], changes: [Change]) -> [Event] {
  last = changes.last() else return events
  changed(corrected(events, changes[..changes.size - 1]), last)
}

// Each change finds an event that it may change, or finds its new id free, when its turn comes.
pub spec fn changes_fit(events: [Event], changes: [Change]) -> Bool {
  every at in 0..changes.size { can_change(corrected(events, changes[..at]), changes[at]) }
}

pub spec fn is_same_kind(a: Action, b: Action) -> Bool {
  match a {
    :hatch(_, _) => b is :hatch(_, _)
    :transfer(_) => b is :transfer(_)
    :death(_, _) => b is :death(_, _)
    :cull(_, _) => b is :cull(_, _)
    :treatment(_) => b is :treatment(_)
    :sale(sold) => b is :sale(other) and other.product == sold.product
  }
}

// Whether each event is still there, as the same kind of event, unless a change says to remove it.
pub spec fn keeps_kinds(before: [Event], changes: [Change], after: [Event]) -> Bool {
  every was in before {
    changes.has(:remove(was.id)) or any event in after {
      event.id == was.id and is_same_kind(was.action, event.action)
    }
  }
}

spec fn egg_days_of(event: Event) -> EggDays? {
  if event.action is :treatment(given) { given.egg_days } else { none }
}

pub spec fn keeps_egg_days(before: [Event], changes: [Change], after: [Event]) -> Bool {
  every was in before {
    changes.has(:remove(was.id)) or any event in after {
      event.id == was.id and egg_days_of(event) == egg_days_of(was)
    }
  }
}
