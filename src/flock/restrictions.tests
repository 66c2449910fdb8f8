import ./samples { cull, hatch, march, transfer, treatment }
import ./timelines

const stocked: List<Name> = ["A", "B", "C", "D", "K", "L", "Z"]

// Each of the stocked cohorts begins with 5 birds.
fn restrictions_after(later: [Event], product: Product?) -> Map<Name, Restriction> {
  timeline = stocked.map(cohort => hatch("h{cohort}", 1, cohort, 5)) + later
  restrictions_on(timeline, timelines.replay(timeline), march(31), product)
}

// Lists each restricted cohort with its last day of March and its treatment's id.
fn summary(timeline: [Event], product: Product? = none) -> Text {
  restrictions_after(timeline, product)
    .map((cohort, restriction) => "{cohort} {restriction.last_day.day} {restriction.event_id}")
    .join(", ")
}

test "a restriction lasts through the last day of its period" {
  restriction = restrictions_after([treatment("t", 1, "A", 7)], none)["A"]
  expect restriction.last_day == march(8)
  expect not restriction.has_ended_before(march(8))
  expect restriction.has_ended_before(march(9))
}

test "a shorter treatment doesn't cut a longer one short" {
  expect summary([treatment("long", 1, "A", 20), treatment("short", 2, "A", 3)]) == "A 21 long"
}

test "a cohort takes the latest end date among its birds, and passes it on" {
  timeline = [
    treatment("a", 1, "A", 20),
    treatment("b", 1, "B", 5),
    treatment("d", 1, "D", 25),
    transfer("m1", 2, "A", "B", 1),
    transfer("m2", 3, "B", "C", 1),
    transfer("m3", 4, "C", "D", 1),
  ]

  expect summary(timeline) == "A 21 a, B 21 a, D 26 d, C 21 a"
}

test "a restriction doesn't reach birds that left earlier, or go back along a transfer" {
  timeline = [
    transfer("m1", 1, "A", "B", 1),
    treatment("t", 2, "A", 7),
    transfer("m2", 3, "C", "A", 1),
  ]

  expect summary(timeline) == "A 9 t"
}

test "in a tie, the restriction that came first stays responsible" {
  timeline = [treatment("a", 1, "A", 9), treatment("b", 2, "B", 8), transfer("m", 3, "A", "B", 1)]
  expect summary(timeline) == "A 10 a, B 10 b"
}

test "in a tie, the order of arrival counts, and not the treatments' dates or ids" {
  timeline = [
    treatment("b", 1, "B", 9),
    treatment("c", 2, "C", 8),
    treatment("a", 3, "A", 7),
    transfer("m1", 4, "C", "D", 1),
    transfer("m2", 4, "B", "D", 1),
    transfer("m3", 4, "A", "D", 1),
    treatment("d", 5, "D", 5),
  ]

  expect summary(timeline) == "B 10 b, C 10 c, A 10 a, D 10 c"
}

test "if tied treatments arrive together, the one that their last cohort named stays responsible" {
  timeline = [
    treatment("a", 1, "A", 9),
    treatment("b", 2, "B", 8),
    transfer("m1", 3, "A", "B", 1),
    transfer("m2", 4, "B", "C", 1),
  ]

  expect summary(timeline) == "A 10 a, B 10 b, C 10 b"
}

test "a tied treatment that comes against the file's order arrives after that day's others" {
  timeline = [
    treatment("a", 1, "A", 9),
    treatment("k", 1, "K", 9),
    treatment("z", 1, "Z", 9),
    transfer("m1", 2, "B", "C", 1),
    transfer("m2", 2, "A", "B", 1),
    transfer("m3", 2, "K", "C", 1),
    transfer("m4", 3, "Z", "B", 1),
  ]

  expect summary(timeline) == "A 10 a, K 10 k, Z 10 z, B 10 a, C 10 k"
}

test "against the file's order too, a transfer carries the tied treatment that its source names" {
  timeline = [
    treatment("a", 1, "A", 9),
    treatment("k", 1, "K", 9),
    transfer("m1", 2, "B", "C", 1),
    transfer("m2", 2, "K", "B", 1),
    transfer("m3", 2, "A", "B", 1),
  ]

  expect summary(timeline) == "A 10 a, K 10 k, B 10 k, C 10 k"
}

test "if two transfers bring tied treatments against the file's order, the first id is named" {
  (from_a, from_k) = each(("t1", "t2"), ("t2", "t1"))
  timeline = [
    treatment(from_a, 1, "A", 9),
    treatment(from_k, 1, "K", 9),
    transfer("m1", 2, "B", "C", 1),
    transfer("m2", 2, "L", "C", 1),
    transfer("m3", 2, "A", "B", 1),
    transfer("m4", 2, "K", "L", 1),
  ]

  expect restrictions_after(timeline, none)["C"].event_id == "t1"
}

test "emptying a cohort lifts its restriction, unless even one bird is left" {
  (culled, expected) = each((5, ""), (4, "A 8 t"))
  timeline = [treatment("t", 1, "A", 7), cull("c", 2, "A", culled), hatch("h2", 3, "A", 5)]
  expect summary(timeline, each(none, some(Product.meat), some(Product.eggs))) == expected
}

test "meat and egg restrictions travel separately, and may name different treatments" {
  timeline = [
    treatment("a", 1, "A", 10, :days(3)),
    treatment("b", 1, "B", 2, :days(12)),
    transfer("m", 2, "A", "B", 1),
  ]

  expect summary(timeline, :meat) == "A 11 a, B 11 a"
  expect summary(timeline, :eggs) == "A 4 a, B 13 b"
  expect summary(timeline) == "A 11 a, B 13 b"
}

test "an egg period can be the same as meat's, 0 days, or none at all" {
  timeline = [
    treatment("a", 1, "A", 5),
    treatment("b", 1, "B", 5, :days(0)),
    treatment("c", 1, "C", 5, :unrestricted),
  ]

  expect summary(timeline, :eggs) == "A 6 a, B 1 b"
  expect summary(timeline) == "A 6 a, B 6 b, C 6 c"
}

test "with no product, a tie between one's meat and another's eggs goes to the first to arrive" {
  for_meat = treatment("meat", 1, "A", 9, :days(1))
  for_eggs = treatment("eggs", 1, "A", 1, :days(9))
  expect summary([for_meat, for_eggs]) == "A 10 meat"
  expect summary([for_eggs, for_meat]) == "A 10 eggs"
}
