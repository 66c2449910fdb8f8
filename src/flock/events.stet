// The records that a history is made of, and the order in which they take effect.

pub module

import time { Date }
import ./names
import ./rules

pub type Name = names.Name
pub type Birds = Int where it >= 1
pub type Days = Int where it >= 0

pub type Product = meat | eggs

// How long a treatment restricts eggs for. Even 0 days restricts the day that it's given.
pub type EggDays = as_meat | days(Days) | unrestricted

pub data Transfer { from: Name, to: Name, birds: Birds } where from != to

pub data Treatment {
  cohort: Name,
  medicine: Name,
  withdrawal_days: Days,  // The period for meat.
  egg_days: EggDays = :as_meat,
}

// `number` counts birds or eggs. The buyer is never a cohort, even if it's spelled like one.
pub data Sale { cohort: Name, product: Product, number: Int, buyer: Name } where number >= 1

pub type Action =
  | hatch(cohort: Name, birds: Birds)
  | transfer(Transfer)
  | death(cohort: Name, birds: Birds)
  | cull(cohort: Name, birds: Birds)
  | treatment(Treatment)
  | sale(Sale)  // Eggs are dated by the day that they were laid.

// An event file spells each kind by its name here, so renaming one changes the format.
pub type Kind = hatch | transfer | death | cull | treatment | meat_sale | egg_sale

pub fn Action.kind(self) -> Kind {
  match self {
    :hatch(_, _) => :hatch
    :transfer(_) => :transfer
    :death(_, _) => :death
    :cull(_, _) => :cull
    :treatment(_) => :treatment
    :sale(sale) => if sale.product == :meat { :meat_sale } else { :egg_sale }
  }
}

// The cohorts that an action is about, by what it does to their counts.
internal data Touched {
  source: Movement? = none,       // The cohort that loses birds.
  destination: Movement? = none,  // The cohort that gains them.
  unchanged: read Name? = none,   // The cohort that's treated, or whose eggs are sold.
}

internal data Movement { cohort: read Name, birds: Birds }

internal fn Action.touched(self) -> Touched {
  claim every cohort: Name {
    (result.source?.cohort == cohort) == (rules.gain(self, cohort) < 0)
  }

  claim every cohort: Name {
    (result.destination?.cohort == cohort) == (rules.gain(self, cohort) > 0)
  }

  match self {
    :hatch(cohort, birds) => Touched { destination: Movement { cohort, birds } }
    :transfer(moved) => Touched {
      source: Movement { cohort: moved.from, birds: moved.birds },
      destination: Movement { cohort: moved.to, birds: moved.birds },
    }
    :death(cohort, birds) | :cull(cohort, birds) => Touched { source: Movement { cohort, birds } }
    :treatment(given) => Touched { unchanged: given.cohort }
    :sale(sale) => match sale.product {
      :meat => Touched { source: Movement { cohort: sale.cohort, birds: sale.number } }
      :eggs => Touched { unchanged: sale.cohort }
    }
  }
}

pub fn Action.has_egg_days(self) -> Bool {
  self is :treatment(treatment) and treatment.egg_days != :as_meat
}

// Corrections and refusals refer to an event by its id, which the caller chooses.
pub data Event { id: Name, date: Date, action: Action } where fits_calendar(date, action)

// A withdrawal period has to end on a date that exists, which is by the end of the year 9999.
pub fn fits_calendar(date: Date, action: Action) -> Bool {
  :treatment(treatment) = action else return true
  if treatment.egg_days is :days(days) and date.plus_days(days) is none { return false }
  date.plus_days(treatment.withdrawal_days) is not none
}

// Returns the withdrawal period for a product, or none if that's never restricted. With no product,
// it's the longer of the two.
pub fn Treatment.period(self, product: Product?) -> Days? {
  if product == :meat { return @withdrawal_days }
  match @egg_days {
    :as_meat => @withdrawal_days
    :days(days) => if product == :eggs { days } else { max(days, @withdrawal_days) }
    :unrestricted => if product == :eggs { none } else { @withdrawal_days }
  }
}

// Records have no time of day, so each day runs in these stages. Treatments come before transfers
// so that birds moved on the day of a treatment always carry it, and losses come last so that birds
// can die on the day that they arrive. Sales of eggs go with treatments, and of meat with losses.
fn stage(action: Action) -> u8 {
  match action {
    :hatch(_, _) => 0
    :treatment(_) => 1
    :transfer(_) => 2
    :death(_, _) | :cull(_, _) => 3
    :sale(sale) => if sale.product == :eggs { 1 } else { 3 }
  }
}

fn position(event: Event) -> Int { event.date.day_number() * 4 + stage(event.action) }

// Returns the events in the order that they take effect: by date, then by stage, and then in the
// order given.
pub fn in_time_order(events: [Event]) -> List<Event> {
  claim rules.is_timeline_of(result, events)

  var timeline = copy events
  timeline.sort_by_int(position)
  timeline
}
