import ./samples { cull, death, egg_sale, hatch, meat_sale, transfer }
import ./timelines

test "hatches, transfers and losses change the counts" {
  timeline = [
    hatch("h1", 1, "A", 100),
    hatch("h2", 2, "A", 10),
    transfer("m", 3, "A", "B", 40),
    death("d", 4, "A", 3),
    cull("c", 5, "B", 40),
  ]

  timelines.replay(timeline)
  expect counts_after(timeline) == Map.of_pairs([("A", 67), ("B", 0)])
  expect counts_after(timeline[..2]) == Map.of_pairs([("A", 110)])
}

test "a meat sale lowers the count, an egg sale doesn't, and a buyer is never a cohort" {
  timeline = [
    hatch("h1", 1, "A", 100),
    hatch("h2", 1, "B", 10),
    meat_sale("s1", 2, "A", 30, buyer: "B"),
    meat_sale("s2", 2, "A", 5, buyer: "A"),
    egg_sale("e1", 3, "A", 900, buyer: "b"),
    egg_sale("e2", 3, "A", 900, buyer: "C"),
  ]

  timelines.replay(timeline)
  expect counts_after(timeline) == Map.of_pairs([("A", 65), ("B", 10)])
}
