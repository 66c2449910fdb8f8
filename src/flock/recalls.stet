// Finds the sales that need recalling.

pub module

import time { Date }
import ./events { Event, Name, Product, Sale }
import ./flock { Restriction }
import ./lemmas
import ./restrictions

// A sale whose cohort was restricted for that product at the end of its date.
pub data Recall { id: Name, date: Date, sale: Sale, restriction: Restriction }

pub data RecallChanges {
  new_or_changed: List<Recall>,  // In the new list's order.
  dropped: List<Name>,           // The ids that have left the list, in the old list's order.
}

// Compares two histories' lists.
pub fn changes_between(before: [Recall], after: [Recall]) -> RecallChanges {
  was_at = places_by_id(before)
  is_at = places_by_id(after)
  RecallChanges {
    new_or_changed: after.filter(
      recall => not (was_at.get(recall.id) is some(at) and is_same_row(before[at], recall))
    ),
    dropped: before.filter(recall => not is_at.has(recall.id)).map(recall => recall.id),
  }
}

fn places_by_id(recalls: [Recall]) -> Map<Name, Int> {
  claim every id: Name {
    if result.get(id) is some(at) { 0 <= at < recalls.size and recalls[at].id == id }
  }

  claim every recall in recalls { result.has(recall.id) }

  var places = Map<Name, Int>()
  for at, recall in recalls { places[recall.id] = at }
  places
}

// This isn't `==`, since a change to a treatment's period for the other product is no news.
fn is_same_row(a: Recall, b: Recall) -> Bool {
  a.id == b.id
    and a.date == b.date
    and a.sale == b.sale
    and a.restriction.last_day == b.restriction.last_day
    and a.restriction.cause() == b.restriction.cause()
}

// Returns the sales to recall by date, and then by the id's bytes.
internal fn recalls_in(timeline: [Event]) -> List<Recall> {
  proved require lemmas.is_in_date_order(timeline)

  var found = restricted_sales(timeline, :meat)
  found.append(restricted_sales(timeline, :eggs))
  found.sort_by(recall => (recall.date.day_number(), recall.id[..]))
  found
}

fn restricted_sales(timeline: [Event], product: Product) -> List<Recall> {
  proved require lemmas.is_in_date_order(timeline)

  if not timeline.any(event => event.action is :sale(sale) and sale.product == product) {
    return []
  }

  var found = List<Recall>(), latest = Map<Name, Restriction>(), start = 0
  while start < timeline.size {
    invariant lemmas.is_between_days(latest, timeline, start, product)

    // The whole day runs first, since its transfers may bring a restriction after an egg sale.
    end = restrictions.run_next_day(edit latest, timeline, start, product)
    for at in start..end {
      if recall_of(timeline[at], latest, product) is some(recall) { found.push(recall) }
    }

    start = end
  }

  found
}

fn recall_of(event: Event, latest: Map<Name, Restriction>, product: Product) -> Recall? {
  :sale(sale) = event.action else return none
  if sale.product != product { return none }
  restriction = try latest.get(sale.cohort)
  if restriction.has_ended_before(event.date) { return none }
  Recall { id: event.id, date: event.date, sale, restriction }
}
