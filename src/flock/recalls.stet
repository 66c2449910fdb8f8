// Finds the sales that need recalling.

pub module

import time { Date }
import ./emptyings { Emptyings }
import ./events { Event, Name, Product, Sale }
import ./flock { Restriction }
import ./lemmas/day_states { all_came_first, are_restrictions_on, is_between_days }
import ./lemmas/day_steps
import ./restrictions
import ./rules {
  are_changes, has_right_restriction, has_unique_ids, is_for, is_listed, names_the_first,
  needs_recall,
}

// A sale whose cohort was restricted for that product at the end of its date.
pub data Recall { id: Name, date: Date, sale: Sale, restriction: Restriction }

pub data RecallChanges {
  new_or_changed: List<Recall>,  // In the new list's order.
  dropped: List<Name>,           // The ids that have left the list, in the old list's order.
}

// Compares two histories' lists.
internal fn changes_between(before: [Recall], after: [Recall]) -> RecallChanges {
  proved require has_no_repeats(before)

  claim never panics
  claim are_changes(result, before, after)

  was_at = places_by_id(before)
  var new_or_changed = List<Recall>()
  for done, recall in after {
    invariant new_or_changed == after[..done].filter(other => rules.is_news(other, before))

    is_known = was_at.get(recall.id) is some(at) and is_same_row(before[at], recall)
    prove is_known == not rules.is_news(recall, before)
    if not is_known { new_or_changed.push(recall) }
  }

  now_at = places_by_id(after)
  dropped = before.filter(was => not now_at.has(was.id)).map(was => was.id)
  RecallChanges { new_or_changed, dropped }
}

fn places_by_id(recalls: [Recall]) -> Map<Name, Int> {
  claim every id: Name {
    if result.get(id) is some(at) { 0 <= at < recalls.size and recalls[at].id == id }
  }

  claim every recall in recalls { result.has(recall.id) }

  var places = Map<Name, Int>()
  for at, recall in recalls { places[recall.id] = at }
  places
}

// This isn't `==`, since a change to a treatment's period for the other product is no news.
fn is_same_row(a: Recall, b: Recall) -> Bool {
  claim result == rules.read_the_same(a, b)

  a.id == b.id
    and a.date == b.date
    and a.sale == b.sale
    and a.restriction.last_day == b.restriction.last_day
    and a.restriction.cause() == b.restriction.cause()
}

// Returns the sales to recall by date, and then by the id's bytes.
internal fn recalls_in(timeline: [Event], emptied: Emptyings) -> List<Recall> {
  proved require rules.is_in_date_order(timeline), emptyings.are_emptyings_of(emptied, timeline)

  claim never panics
  claim every recall in result { is_right(timeline, recall) }
  claim every event in timeline {
    if needs_recall(timeline, event) { is_listed(result, event.id) }
  }

  claim if has_unique_ids(timeline) {
    every i in 0..result.size, j in 0..i {
      (result[j].date.day_number(), result[j].id[..])
        < (result[i].date.day_number(), result[i].id[..])
    }
  }

  var found = restricted_sales(timeline, emptied, :meat)
  found.append(restricted_sales(timeline, emptied, :eggs))
  found.sort_by(recall => (recall.date.day_number(), recall.id[..]))
  found
}

fn restricted_sales(timeline: [Event], emptied: Emptyings, product: Product) -> List<Recall> {
  proved require rules.is_in_date_order(timeline), emptyings.are_emptyings_of(emptied, timeline)

  claim never panics
  claim every recall in result {
    is_right(timeline, recall) and recall.sale.product == product
  }

  claim every event in timeline {
    if sells(event, product) and needs_recall(timeline, event) { is_listed(result, event.id) }
  }

  claim if has_unique_ids(timeline) { has_no_repeats(result) }

  if not timeline.any(event => event.action is :sale(sale) and sale.product == product) {
    return []
  }

  var found = List<Recall>(), latest = Map<Name, Restriction>(), start = 0
  proof day_steps.nothing_is_restricted_at_first(latest, timeline, product)
  while start < timeline.size {
    // Each pass begins with what the night before has left.
    invariant is_between_days(latest, timeline, start, product)

    // The whole day runs first, since its transfers may bring a restriction after an egg sale.
    end = restrictions.run_next_day(edit latest, timeline, start, product)
    for at in start..end {
      invariant are_found_so_far(found, timeline, at, product)

      if recall_of(timeline[at], latest, product, proof_only(timeline)) is some(recall) {
        found.push(recall)
      }
    }

    restrictions.start_afresh(edit latest, emptied, timeline, end, proof_only(product))
    start = end
  }

  found
}

fn recall_of(
  event: Event,
  latest: Map<Name, Restriction>,
  product: Product,
  timeline: ProofOnly<List<Event>>,
) -> Recall? {
  proved require timeline.has(event)
  proved require all_came_first(latest, timeline, event.date.day_number(), product)
  proved require are_restrictions_on(latest, timeline, event.date.day_number(), product)

  claim never panics
  claim (result is not none) == (sells(event, product) and needs_recall(timeline, event))
  claim if result is some(recall) { is_for(recall, event) and is_right(timeline, recall) }

  :sale(sale) = event.action else return none
  if sale.product != product { return none }
  restriction = try latest.get(sale.cohort)
  if restriction.has_ended_before(event.date) { return none }
  Recall { id: event.id, date: event.date, sale, restriction }
}

spec fn sells(event: Event, product: Product) -> Bool {
  event.action is :sale(sale) and sale.product == product
}

// The recall is for a sale that needs one, and names the right treatment.
internal spec fn is_right(timeline: [Event], recall: Recall) -> Bool {
  opaque

  (any event in timeline { is_for(recall, event) and needs_recall(timeline, event) })
    and has_right_restriction(timeline, recall)
    and names_the_first(timeline, recall)
}

internal spec fn has_no_repeats(recalls: [Recall]) -> Bool {
  every i in 0..recalls.size, j in 0..i { recalls[i].id != recalls[j].id }
}

// These are the product's recalls among the first `size` events.
spec fn are_found_so_far(found: [Recall], timeline: [Event], size: Int, product: Product) -> Bool {
  0 <= size <= timeline.size
    and (every recall in found {
      is_right(timeline, recall) and recall.sale.product == product
    })
    and (every recall in found {
      any at in 0..size { timeline[at].id == recall.id }
    })
    and (every at in 0..size {
      if sells(timeline[at], product) and needs_recall(timeline, timeline[at]) {
        is_listed(found, timeline[at].id)
      }
    })
    and (if has_unique_ids(timeline) { has_no_repeats(found) })
}
