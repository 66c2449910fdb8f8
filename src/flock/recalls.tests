import ./corrections { Change }
import ./events { Treatment }
import ./flock { History }
import ./samples { cull, egg_sale, hatch, march, meat_sale, transfer, treatment }

// Lists each sale to recall with its last restricted day of March and its treatment's id.
fn summary(recalls: [Recall]) -> Text {
  recalls
    .map(recall => "{recall.id} {recall.restriction.last_day.day} {recall.restriction.event_id}")
    .join(", ")
}

fn farm_with(records: [Event]) -> History {
  History.new([hatch("hA", 1, "A", 100), hatch("hB", 1, "B", 100)] + records)
}

test "a sale is recalled from the day of a treatment through the last of its product's period" {
  eggs = [4, 5, 7, 8].map(day => egg_sale("e{day}", day, "A", 1))
  meat = [4, 5, 9, 10].map(day => meat_sale("s{day}", day, "A", 1))
  history = farm_with(eggs + meat + [treatment("t", 5, "A", 4, :days(2))])
  expect summary(history.recalls()) == "e5 7 t, s5 9 t, e7 7 t, s9 9 t"
}

test "an egg period of 0 days recalls that day's eggs, and none recalls no eggs" {
  history = farm_with([
    egg_sale("a", 5, "A", 1),
    egg_sale("b", 5, "B", 1),
    treatment("tA", 5, "A", 9, :days(0)),
    treatment("tB", 5, "B", 9, :unrestricted),
  ])

  expect summary(history.recalls()) == "a 5 tA"
}

test "a sale is judged at the end of its day, after transfers in any order" {
  history = farm_with([
    egg_sale("e", 5, "C", 1),
    transfer("m1", 5, "B", "C", 1),
    transfer("m2", 5, "A", "B", 1),
    treatment("t", 5, "A", 0),
  ])

  expect summary(history.recalls()) == "e 5 t"
}

test "a later treatment changes neither an earlier sale's end date nor its cause" {
  history =
    farm_with([treatment("t1", 2, "A", 5), meat_sale("s", 3, "A", 1), treatment("t2", 4, "A", 20)])

  expect summary(history.recalls()) == "s 7 t1"
}

test "a sale takes no restriction to a cohort that's spelled like its buyer" {
  history = farm_with([
    treatment("t", 2, "A", 5),
    meat_sale("s1", 3, "A", 1, buyer: "B"),
    meat_sale("s2", 4, "B", 1, buyer: "A"),
  ])

  expect summary(history.recalls()) == "s1 7 t"
}

test "the old flock's last sales are recalled, and the new flock's aren't" {
  history = farm_with([
    treatment("t", 2, "A", 20),
    egg_sale("e1", 5, "A", 1),
    meat_sale("s1", 5, "A", 100),
    transfer("m", 6, "B", "A", 50),
    egg_sale("e2", 6, "A", 1),
    meat_sale("s2", 6, "A", 50),
  ])

  expect summary(history.recalls()) == "e1 22 t, s1 22 t"
}

test "recalls are listed by date, and then by the id's bytes" {
  history = farm_with([
    treatment("t", 1, "A", 9),
    egg_sale("A", 3, "A", 1),
    egg_sale("é", 2, "A", 1),
    meat_sale("b2", 2, "A", 1),
    egg_sale("b10", 2, "A", 1),
    meat_sale("Z", 2, "A", 1),
  ])

  expect history.recalls().map(recall => recall.id).join(" ") == "Z b10 b2 é A"
}

fn selling_farm() -> History {
  farm_with([
    treatment("t", 2, "A", 9, :days(5)),
    egg_sale("e", 4, "A", 1),
    meat_sale("s", 3, "A", 1),
    meat_sale("b", 5, "B", 1),
  ])
}

test "a correction returns the rows that are new or differ, and the ids that have left" {
  other_medicine = Treatment {
    cohort: "A",
    medicine: "iodine",
    withdrawal_days: 9,
    egg_days: :days(5),
  }

  (change, rows, dropped) = each(
    (Change.add(cull("c", 3, "A", 1)), "", ""),
    (Change.add(transfer("m", 5, "A", "B", 1)), "b 11 t", ""),
    (Change.replace(treatment("t", 2, "A", 8, :days(5))), "s 10 t", ""),
    (Change.replace(treatment("t", 2, "A", 9, :days(6))), "e 8 t", ""),
    (Change.replace(treatment("t", 3, "A", 8, :days(4))), "s 11 t, e 7 t", ""),
    (
      Change.replace(Event { id: "t", date: march(2), action: :treatment(other_medicine) }),
      "s 11 t, e 7 t",
      "",
    ),
    (Change.replace(egg_sale("e", 5, "A", 1)), "e 7 t", ""),
    (Change.replace(egg_sale("e", 4, "A", 2)), "e 7 t", ""),
    (Change.replace(egg_sale("e", 4, "A", 1, buyer: "Packer")), "e 7 t", ""),
    (Change.replace(treatment("t", 2, "B", 9)), "b 11 t", "s e"),
    (Change.remove("e"), "", "e"),
  )

  var history = selling_farm()
  changes = history.correct([change])
  expect summary(changes.new_or_changed) == rows
  expect changes.dropped.join(" ") == dropped
  expect history.recall_changes_since(selling_farm().events) == changes
}

test "records that were impossible count as having had no sale to recall" {
  impossible = selling_farm().events + [cull("c", 20, "B", 500)]
  mended = History.new_corrected(impossible, [:remove("c"), :remove("e")])
  changes = mended.recall_changes_since(impossible)
  expect summary(changes.new_or_changed) == "s 11 t"
  expect changes.dropped.is_empty()
}
