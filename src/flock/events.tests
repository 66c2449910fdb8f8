import ./samples { cull, death, egg_sale, hatch, march, meat_sale, transfer, treatment }

test "events take effect by date, then by stage, then in the order given" {
  events = [
    hatch("next day", 2, "A", 1),
    cull("cull", 1, "A", 1),
    death("death", 1, "A", 1),
    transfer("z move", 1, "A", "B", 1),
    transfer("a move", 1, "B", "C", 1),
    treatment("treatment", 1, "A", 1),
    hatch("hatch", 1, "A", 3),
  ]

  expect in_time_order(events).map(event => event.id).join(", ")
    == "hatch, treatment, z move, a move, cull, death, next day"
}

test "egg sales take effect among the treatments, and meat sales among the losses" {
  events = [
    cull("cull", 1, "A", 1),
    meat_sale("meat", 1, "A", 1),
    death("death", 1, "A", 1),
    transfer("move", 1, "A", "B", 1),
    treatment("t1", 1, "A", 1),
    egg_sale("eggs", 1, "A", 1),
    treatment("t2", 1, "A", 1),
    hatch("hatch", 1, "A", 4),
  ]

  expect in_time_order(events).map(event => event.id).join(", ")
    == "hatch, t1, eggs, t2, move, cull, meat, death"
}

test "a withdrawal period has to end within the calendar" {
  last_date = Date.of(9999, 12, 31) else panic("that's a date")
  expect fits_calendar(last_date, treatment("t", 1, "A", 0).action)
  expect not fits_calendar(last_date, treatment("t", 1, "A", 1).action)
  expect fits_calendar(last_date, treatment("t", 1, "A", 0, :days(0)).action)
  expect not fits_calendar(last_date, treatment("t", 1, "A", 0, :days(1)).action)
  expect not fits_calendar(last_date, treatment("t", 1, "A", 1, :unrestricted).action)

  endless = Treatment { cohort: "A", medicine: "tylosin", withdrawal_days: Int.max_value() }
  expect not fits_calendar(march(1), :treatment(endless))
}
