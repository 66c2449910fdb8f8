import ./samples { cull, death, egg_sale, hatch, march, meat_sale, transfer }
import ./timelines

// Lists each day of March on which a cohort is emptied, after A and B have hatched 10 birds each.
fn summary(later: [Event]) -> Text {
  emptied = timelines.replay([hatch("hA", 1, "A", 10), hatch("hB", 1, "B", 10)] + later)
  var found = List<Text>()
  for day in 1..=31 {
    cohorts = emptied.get(march(day).day_number()) else continue
    for cohort in cohorts.keys().sorted() { found.push("{cohort} {day}") }
  }

  found.join(", ")
}

test "a cohort is emptied when its last bird goes, whichever way" {
  (birds, expected) = each((9, ""), (10, "A 2"))
  last = each(
    transfer("x", 2, "A", "B", birds),
    death("x", 2, "A", birds),
    cull("x", 2, "A", birds),
    meat_sale("x", 2, "A", birds),
  )

  expect summary([last]) == expected
}

test "selling eggs empties nothing" { expect summary([egg_sale("e", 2, "A", 10)]) == "" }

test "a cohort can be emptied again, even by birds that only pass through" {
  timeline = [
    cull("c", 2, "A", 10),
    transfer("m1", 3, "B", "A", 10),
    transfer("m2", 3, "A", "C", 10),
  ]

  expect summary(timeline) == "A 2, A 3, B 3"
}

test "a cohort that's restocked on the same day isn't emptied, unless those birds go too" {
  swapped = [transfer("out", 2, "A", "C", 10), transfer("in", 2, "B", "A", 4)]
  expect summary(swapped) == ""
  expect summary(swapped.reversed()) == ""
  expect summary(swapped + [death("d", 2, "A", 4)]) == "A 2"
}
