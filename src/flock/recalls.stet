// Finds the sales that need recalling.

pub module

import time { Date }
import ./events { Event, Name, Product, Sale }
import ./flock { Restriction }
import ./restrictions

// A sale whose cohort was restricted for that product at the end of its date.
pub data Recall { id: Name, date: Date, sale: Sale, restriction: Restriction }

// Returns them by date, and then by the id's bytes.
internal fn recalls_in(timeline: [Event]) -> List<Recall> {
  var found = restricted_sales(timeline, :meat)
  found.append(restricted_sales(timeline, :eggs))
  found.sort_by(recall => (recall.date.day_number(), recall.id[..]))
  found
}

fn restricted_sales(timeline: [Event], product: Product) -> List<Recall> {
  if not timeline.any(event => event.action is :sale(sale) and sale.product == product) {
    return []
  }

  var found = List<Recall>(), latest = Map<Name, Restriction>(), start = 0
  while start < timeline.size {
    // The whole day runs first, since its transfers may bring a restriction after an egg sale.
    end = restrictions.run_next_day(edit latest, timeline, start, product)
    for at in start..end {
      if recall_of(timeline[at], latest, product) is some(recall) { found.push(recall) }
    }

    start = end
  }

  found
}

fn recall_of(event: Event, latest: Map<Name, Restriction>, product: Product) -> Recall? {
  :sale(sale) = event.action else return none
  if sale.product != product { return none }
  restriction = try latest.get(sale.cohort)
  if restriction.has_ended_before(event.date) { return none }
  Recall { id: event.id, date: event.date, sale, restriction }
}
