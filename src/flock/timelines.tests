import ./samples { cull, death, egg_sale, hatch, march, meat_sale, transfer, treatment }

test "a shortfall is a conflict, even if a later hatch would make it up" {
  event = each(
    death("x", 2, "A", 11),
    cull("x", 2, "A", 11),
    meat_sale("x", 2, "A", 11),
    transfer("x", 2, "A", "B", 11),
  )
  expect replay([hatch("h1", 1, "A", 10), event, hatch("h2", 3, "A", 10)]) fails Refusal.conflict(
    event,
    :too_few_birds("A", 10, 11),
  )
}

test "two transfers can't pay for each other" {
  there = transfer("there", 1, "A", "B", 5)
  expect replay([there, transfer("back", 1, "B", "A", 5)]) fails Refusal.conflict(
    there,
    :too_few_birds("A", 0, 5),
  )
}

test "a count that's too large for an Int is a conflict" {
  one_more = Event { id: "one more", date: march(2), action: :hatch("A", 1) }
  expect replay([hatch("h", 1, "A", Int.max_value()), one_more]) fails Refusal.conflict(
    one_more,
    :too_many_birds("A"),
  )
}

test "a treatment or an egg sale needs birds in its cohort at some time that day" {
  start = hatch("h", 1, "A", 10)
  (event, problem) = each(
    (treatment("t", 2, "B", 7), Problem.no_birds_to_treat("B")),
    (egg_sale("e", 2, "B", 7), Problem.no_birds_to_lay("B")),
  )

  refusal = Refusal.conflict(event, problem)

  replay([start, event, transfer("m", 2, "A", "B", 5)])
  expect replay([start, event, transfer("m", 3, "A", "B", 5)]) fails refusal
  expect replay([start, transfer("m", 1, "A", "B", 5), cull("c", 1, "B", 5), event]) fails refusal
}
