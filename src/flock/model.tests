// Compares a history with a slow model that's written from the spec and shares none of its code.
// The model walks the calendar, and remembers every treatment that has reached each cohort, in the
// order that they came, until a morning on which it has no birds.
import random
import ./corrections { Change }
import ./events { EggDays, Event, Name, Product, Treatment }
import ./flock { History, Restriction, Status }
import ./recalls { Recall }
import ./samples { cull, death, egg_sale, hatch, march, meat_sale, transfer, treatment }

// There are few of each, so that events often share a cohort, a day or an end date.
const cohort_names: List<Name> = ["A", "B", "C", "D"]
const last_event_day = 6
pub const last_checked_day = 13
pub const product_choices: List<Product?> = [none, :meat, :eggs]

data Dose { id: Name, day: Int, last_day: Int, given: Treatment }
data Pen { birds: Int = 0, doses: List<Dose> = [] }
pub data Impossible { id: Text }

pub fn statuses_on(records: [Event], day: Int, product: Product?) -> Map<Name, Status>
    fails Impossible {
  var statuses = Map<Name, Status>()
  for cohort, pen in pens_on(records, day, product) {
    statuses[cohort] = Status { birds: pen.birds, restriction: restriction_on(pen, day) }
  }

  statuses
}

// Asks about each sale's product and date, one at a time.
pub fn recalls(records: [Event]) -> List<Recall> fails Impossible {
  var listed = List<Recall>()
  for day in 1..=last_event_day {
    for event in records.filter(event => event.date.day == day).sorted_by(event => event.id[..]) {
      :sale(sale) = event.action else continue
      statuses = statuses_on(records, day, sale.product)
      restriction = statuses[sale.cohort].restriction else continue
      listed.push(Recall { id: event.id, date: event.date, sale, restriction })
    }
  }

  listed
}

// Of the treatments that end last, the one that reached the cohort first is named.
fn responsible(doses: [Dose]) -> Dose? {
  doses.first_where(one => doses.all(other => other.last_day <= one.last_day))
}

fn restriction_on(pen: Pen, day: Int) -> Restriction? {
  dose = try responsible(pen.doses)
  if dose.last_day < day { return none }

  Restriction {
    last_day: march(dose.last_day),
    event_id: dose.id,
    treated_on: march(dose.day),
    treatment: dose.given,
  }
}

fn pens_on(records: [Event], last_day: Int, product: Product?) -> Map<Text, Pen> fails Impossible {
  var pens = Map<Text, Pen>()
  for day in 1..=last_day {
    run_day(edit pens, records.filter(event => event.date.day == day), product)
  }

  pens
}

fn run_day(edit pens: Map<Text, Pen>, today: [Event], product: Product?) fails Impossible {
  for _, edit pen in pens {
    if pen.birds == 0 { pen.doses.clear() }
  }

  for event in today {
    :hatch(cohort, birds) = event.action else continue
    check_spelling(pens, cohort, event.id)
    pens.get_or_insert(cohort, Pen {}).birds += birds
  }

  for event in today {
    if event.action is :sale(sale) and sale.product == :eggs {
      check_has_birds(edit pens, today, sale.cohort, event.id)
    }

    :treatment(given) = event.action else continue
    check_has_birds(edit pens, today, given.cohort, event.id)
    edit pen = pens[given.cohort]
    day = event.date.day
    longest = periods(given, product).max() else continue
    pen.doses.push(Dose { id: event.id, day, last_day: day + longest, given })
  }

  for event in today {
    :transfer(move) = event.action else continue
    take_out(edit pens, move.from, move.birds, event.id)
    check_spelling(pens, move.to, event.id)
    carried = copy pens[move.from].doses
    edit pen = pens.get_or_insert(move.to, Pen {})
    pen.birds += move.birds
    for dose in carried { pen.doses.push_unique(dose) }
  }

  pass_on_in_any_order(edit pens, today)

  for event in today {
    if event.action is :death(cohort, birds) | :cull(cohort, birds) {
      take_out(edit pens, cohort, birds, event.id)
    }

    if event.action is :sale(sale) and sale.product == :meat {
      take_out(edit pens, sale.cohort, sale.number, event.id)
    }
  }
}

fn check_has_birds(edit pens: Map<Text, Pen>, today: [Event], cohort: Str, id: Str)
    fails Impossible {
  check_spelling(pens, cohort, id)
  edit pen = pens.get_or_insert(cohort, Pen {})
  is_expecting = today.any(other => other.action is :transfer(move) and move.to == cohort)
  if pen.birds == 0 and not is_expecting { fail Impossible { id } }
}

// Returns those of a treatment's periods that count.
fn periods(given: Treatment, product: Product?) -> List<Int> {
  var counted = List<Int>()
  if product != :eggs { counted.push(given.withdrawal_days) }
  if product != :meat and given.egg_days == :as_meat { counted.push(given.withdrawal_days) }
  if product != :meat and given.egg_days is :days(days) { counted.push(days) }
  counted
}

// Each transfer brings what its source names, over and over, until nothing is new. Those treatments
// count as arriving after the day's others, in the order of their ids.
fn pass_on_in_any_order(edit pens: Map<Text, Pen>, today: [Event]) {
  on_time = Map.of_pairs(pens.map((cohort, pen) => (copy cohort, pen.doses.size)))
  var has_changed = true
  while has_changed {
    has_changed = false
    for event in today {
      :transfer(move) = event.action else continue
      dose = responsible(pens[move.from].doses) else continue
      edit doses = pens[move.to].doses
      if doses.has(dose) { continue }
      doses.push(dose)
      doses[on_time[move.to]..].sort_by(late => late.id[..])
      has_changed = true
    }
  }
}

fn take_out(edit pens: Map<Text, Pen>, cohort: Str, birds: Int, id: Str) fails Impossible {
  check_spelling(pens, cohort, id)
  edit pen = pens.get_or_insert(cohort, Pen {})
  pen.birds -= birds
  if pen.birds < 0 { fail Impossible { id } }
}

// The model's names are all ASCII.
fn check_spelling(pens: Map<Text, Pen>, cohort: Str, id: Str) fails Impossible {
  if pens.any((other, _) => other != cohort and other.equals_no_case_ascii(cohort)) {
    fail Impossible { id }
  }
}

// Returns the corrected records, or fails with the id that a refusal should name.
pub fn corrected(records: [Event], changes: [Change]) -> List<Event> fails Impossible {
  var edited = copy records
  for change in changes {
    match change {
      :add(event) => {
        if edited.any(other => other.id == event.id) { fail Impossible { id: event.id } }
        edited.push(event)
      }
      :replace(event) => put_in_place(edit edited, event)
      :replace_short(event) => {
        if gives_egg_days(edited[place_of(edited, event.id)]) { fail Impossible { id: event.id } }
        put_in_place(edit edited, event)
      }
      :remove(id) => {
        at = place_of(edited, id)
        _ = edited.remove(at)
      }
    }
  }

  _ = pens_on(edited, last_event_day, none)
  edited
}

fn put_in_place(edit records: List<Event>, event: Event) fails Impossible {
  at = place_of(records, event.id)
  if kind_of(records[at]) != kind_of(event) { fail Impossible { id: event.id } }
  records[at] = event
}

fn place_of(records: [Event], id: Str) -> Int fails Impossible {
  records.find_where(event => event.id == id) else fail Impossible { id }
}

fn kind_of(event: Event) -> Text {
  match event.action {
    :hatch(_, _) => "hatch"
    :transfer(_) => "transfer"
    :death(_, _) => "death"
    :cull(_, _) => "cull"
    :treatment(_) => "treatment"
    :sale(sale) => "sale of {sale.product.name}"
  }
}

fn gives_egg_days(event: Event) -> Bool {
  event.action is :treatment(given) and given.egg_days is :days(_) | :unrestricted
}

// Returns as much of a change as a file without the egg columns can hold.
fn shortened(change: Change) -> Change? {
  match change {
    :add(event) => :add(try without_eggs(event))
    :replace(event) => :replace_short(try without_eggs(event))
    :replace_short(_) | :remove(_) => change
  }
}

fn without_eggs(event: Event) -> Event? {
  if event.action is :sale(sale) and sale.product == :eggs { return none }
  :treatment(given) = event.action else return event
  Event { ..event, action: :treatment(Treatment { ..given, egg_days: :as_meat }) }
}

pub fn random_correction(edit rng: random.Rng, records: [Event]) -> List<Change> {
  var changes = List<Change>()
  for _ in 0..=rng.below(2) { changes.push(random_change(edit rng, records)) }
  changes
}

pub fn sometimes_shortened(edit rng: random.Rng, take changes: List<Change>) -> List<Change> {
  if rng.below(3) == 0 { changes.filter_map(shortened) } else { changes }
}

fn random_change(edit rng: random.Rng, records: [Event]) -> Change {
  event = random_event(edit rng, "e{rng.below(30)}")
  match rng.below(6) {
    0 => :remove(event.id)
    1 | 2 => :replace(random_replacement(edit rng, records, event.id))
    else => :add(event)
  }
}

// It's usually of the recorded event's kind, since few corrections would be taken otherwise.
pub fn random_replacement(edit rng: random.Rng, records: [Event], id: Name) -> Event {
  var event = random_event(edit rng, id)
  was = records.first_where(other => other.id == id) else return event
  if rng.below(5) == 0 { return event }
  while kind_of(event) != kind_of(was) { event = random_event(edit rng, id) }
  event
}

pub fn random_event(edit rng: random.Rng, id: Name) -> Event {
  day = 1 + rng.below(last_event_day)
  from = rng.below(4)
  cohort = typed_name(edit rng, from)
  to = (from + 1 + rng.below(3)) % 4
  birds = 1 + rng.below(4)
  match rng.below(10) {
    0 | 1 => hatch(id, day, cohort, 2 * birds)
    2 | 3 => treatment(id, day, cohort, rng.below(7), random_egg_days(edit rng, 7))
    4 => if rng.below(2) == 0 {
      death(id, day, cohort, birds)
    } else {
      cull(id, day, cohort, birds)
    }
    5 => meat_sale(id, day, cohort, birds, buyer: typed_name(edit rng, to))
    6 => egg_sale(id, day, cohort, birds, buyer: typed_name(edit rng, from))
    else => transfer(id, day, cohort, typed_name(edit rng, to), birds)
  }
}

fn random_egg_days(edit rng: random.Rng, limit: Int) -> EggDays {
  match rng.below(4) {
    0 => :as_meat
    1 => :unrestricted
    else => :days(rng.below(limit))
  }
}

// Now and then it's in the wrong case.
fn typed_name(edit rng: random.Rng, at: Int) -> Name {
  if rng.below(20) == 0 { cohort_names[at].lower_ascii() } else { cohort_names[at] }
}

// Returns the id that the refusal names, or none if the correction is taken.
fn refused_id(edit history: History, changes: [Change]) -> Text? {
  history.correct(changes) catch refusal {
    return match refusal {
      :conflict(event, _) => event.id
      :duplicate_id(id) | :unknown_id(id) | :other_kind(id, _, _) | :needs_egg_days(id) => id
    }
  }

  none
}

fn expect_agreement(history: History, records: [Event]) {
  expect history.recalls() == recalls(records)
  for day in 1..=last_checked_day {
    for product in product_choices {
      expect history.on(march(day), product) == statuses_on(records, day, product)
    }
  }
}

test "a history agrees with the model through a run of corrections" (seed: u64) {
  var rng = random.new(seed), history = History.new([]), records = List<Event>()
  for round in 1..=120 {
    drawn = random_correction(edit rng, records)
    changes = sometimes_shortened(edit rng, drawn)
    var expected_id: Text? = none
    records = corrected(records, changes) catch impossible {
      expected_id = impossible.id
      records
    }

    expect refused_id(edit history, changes) == expected_id
    expect history.events == records
    if round % 20 == 0 { expect_agreement(history, records) }
  }
}

// Every cohort has birds to spare, so these records are possible in any order. Most are transfers,
// which make chains and rings within a day.
fn busy_days(edit rng: random.Rng) -> List<Event> {
  cohorts = 3 + rng.below(8)
  var records = List.filled_by(cohorts, at => hatch("h{at}", 1, "c{at}", 100))
  for at in 0..rng.below(40) {
    day = 1 + rng.below(3)
    from = rng.below(cohorts)
    to = (from + 1 + rng.below(cohorts - 1)) % cohorts
    records.push(
      if rng.below(4) == 0 {
        treatment("t{at}", day, "c{from}", rng.below(4), random_egg_days(edit rng, 4))
      } else {
        transfer("m{at}", day, "c{from}", "c{to}", 1)
      }
    )
  }

  for at in 0..rng.below(10) {
    (day, cohort) = (1 + rng.below(last_event_day), rng.below(cohorts))
    records.push(meat_sale("s{at}", day, "c{cohort}", 1))
    records.push(egg_sale("e{at}", day, "c{cohort}", 1))
  }

  records
}

fn last_days_on(history: History, day: Int, product: Product?) -> Map<Name, Int?> {
  statuses = history.on(march(day), product)
  Map.of_pairs(statuses.map((cohort, status) => (cohort, status.restriction?.last_day.day)))
}

fn expect_same_end_dates(one: History, other: History) {
  expect other.recalls().map(recall => recall.id) == one.recalls().map(recall => recall.id)
  for day in 1..=last_checked_day {
    for product in product_choices {
      expect last_days_on(other, day, product) == last_days_on(one, day, product)
    }
  }
}

test "the order of the records never changes who's restricted, or through what date" (seed: u64) {
  var rng = random.new(seed)
  for _ in 0..10 {
    records = busy_days(edit rng)
    var shuffled = copy records
    rng.shuffle(edit shuffled)
    expect_same_end_dates(History.new(records), History.new(shuffled))
  }
}

test "a history agrees with the model on days of chains, rings and ties" (seed: u64) {
  var rng = random.new(seed)
  for _ in 0..10 {
    records = busy_days(edit rng)
    expect_agreement(History.new(records), records)
  }
}

// The cohorts have only a bird or two, so they're often emptied and restocked, on one day or not.
fn turnover_days(edit rng: random.Rng) -> List<Event> {
  var records = List<Event>()
  for at in 0..60 {
    (id, day, from) = ("e{at}", 1 + at * last_event_day / 60, rng.below(4))
    cohort = cohort_names[from]
    event = match rng.below(12) {
      0 => hatch(id, day, cohort, 1)
      1 | 2 => treatment(id, day, cohort, rng.below(7), random_egg_days(edit rng, 7))
      3 => losses(id, day, cohort)[rng.below(3)]
      4 => egg_sale(id, day, cohort, 1)
      else => transfer(id, day, cohort, cohort_names[(from + 1 + rng.below(3)) % 4], 1)
    }

    records = corrected(records, [:add(event)]) catch _ { continue }
  }

  records
}

fn losses(id: Name, day: Int, cohort: Name) -> List<Event> {
  [death(id, day, cohort, 1), cull(id, day, cohort, 1), meat_sale(id, day, cohort, 1)]
}

test "a history agrees with the model as cohorts are emptied and restocked" (seed: u64) {
  var rng = random.new(seed)
  for _ in 0..5 {
    records = turnover_days(edit rng)
    expect_agreement(History.new(records), records)
  }
}

test "the order of the records never decides whether a cohort starts afresh" (seed: u64) {
  var rng = random.new(seed), records = turnover_days(edit rng)
  one = History.new(records)

  // Moving one event at a time to the end finds other orders that are possible.
  for _ in 0..30 {
    event = rng.choice(one.events) else return
    records = corrected(records, [:remove(event.id), :add(event)]) catch _ { continue }
  }

  expect_same_end_dates(one, History.new(records))
}
