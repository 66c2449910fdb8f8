// Short ways to write events in tests. A day is a day of March 2027.
import time { Date }
import ./events { Birds, Days, EggDays, Event, Name, Sale, Transfer, Treatment }

pub fn march(day: Int) -> Date { Date.of(2027, 3, day) else panic("March has no such day") }

pub fn hatch(id: Name, day: Int, cohort: Name, birds: Birds) -> Event {
  Event { id, date: march(day), action: :hatch(cohort, birds) }
}

pub fn transfer(id: Name, day: Int, from: Name, to: Name, birds: Birds) -> Event {
  Event { id, date: march(day), action: :transfer(Transfer { from, to, birds }) }
}

pub fn death(id: Name, day: Int, cohort: Name, birds: Birds) -> Event {
  Event { id, date: march(day), action: :death(cohort, birds) }
}

pub fn cull(id: Name, day: Int, cohort: Name, birds: Birds) -> Event {
  Event { id, date: march(day), action: :cull(cohort, birds) }
}

pub fn treatment(
  id: Name,
  day: Int,
  cohort: Name,
  withdrawal_days: Days,
  egg_days: EggDays = :as_meat,
) -> Event {
  action = Treatment { cohort, medicine: "tylosin", withdrawal_days, egg_days }
  Event { id, date: march(day), action: :treatment(action) }
}

pub fn meat_sale(id: Name, day: Int, cohort: Name, birds: Birds, buyer: Name = "plant") -> Event {
  Event {
    id,
    date: march(day),
    action: :sale(Sale { cohort, product: :meat, number: birds, buyer }),
  }
}

pub fn egg_sale(id: Name, day: Int, cohort: Name, eggs: Int, buyer: Name = "packer") -> Event {
  Event {
    id,
    date: march(day),
    action: :sale(Sale { cohort, product: :eggs, number: eggs, buyer }),
  }
}
