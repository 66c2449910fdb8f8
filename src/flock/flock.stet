// A dated history of poultry cohorts, which gives each one's count and restriction on any date.

pub module

import time { Date }
import ./corrections { Change }
import ./counts
import ./emptyings { Emptyings }
import ./events { Event, Name, Product }
import ./lemmas/counting
import ./lemmas/routes
import ./recalls { Recall, RecallChanges }
import ./refusals { Refusal }
import ./restrictions
import ./rules {
  all_possible, are_changes, tells_of_each_new_recall, came_first, corrected, covers, farm_total,
  has_had_birds, has_reached, has_unique_ids, head_count, changes_fit, is_first_conflict,
  is_justified, is_timeline_of, lasts_through, up_to, has_right_restriction, is_for, is_listed,
  needs_recall, names_the_first, keeps_kinds,
}
import ./timelines

pub type Restriction = restrictions.Restriction

// A cohort at the end of a day. What was asked about may be sold if there's no restriction.
pub data Status { birds: Int, restriction: Restriction? }

// No count or restriction is stored. Each answer is worked out from the events, so none can be left
// over from before a correction.
pub type History {
  pub readonly events: List<Event>,    // In the order that they were recorded.
  pub readonly timeline: List<Event>,  // The same events, in the order that they take effect.
  emptied: Emptyings,                  // Found anew whenever the timeline is checked.
}
  claim has_unique_ids(@events)
  claim is_timeline_of(@timeline, @events)
  claim all_possible(@timeline)
  claim emptyings.are_emptyings_of(@emptied, @timeline)

// Callers can compare histories, though one field is private.
pub History is Equal

// The events can be in any order of dates.
pub fn History.new(take recorded: List<Event>) -> History fails Refusal {
  spec ordered = events.in_time_order(old recorded)

  claim never panics
  claim succeeds == (has_unique_ids(old recorded) and all_possible(ordered))
  claim if succeeds { result.events == old recorded }
  claim if fails Refusal(refusal) and has_unique_ids(old recorded) {
    refusal is :conflict(event, _) and is_first_conflict(ordered, event)
  }

  if repeated_id(recorded) is some(id) { fail :duplicate_id(id) }
  timeline = events.in_time_order(recorded)
  emptied = timelines.replay(timeline)
  History { events: recorded, timeline, emptied }
}

// Makes a history of the recorded events as the changes leave them. The events needn't be possible
// beforehand, so this can mend records that `new` refuses, unless they use an id twice.
pub fn History.new_corrected(recorded: [Event], changes: [Change]) -> History fails Refusal {
  spec wanted = corrected(recorded, changes)
  spec all_fit = has_unique_ids(recorded) and changes_fit(recorded, changes)

  claim never panics
  claim if succeeds { all_fit and result.events == wanted }
  claim if succeeds { keeps_kinds(recorded, changes, result.events) }
  claim if succeeds { identical(result, History.new(result.events)) }

  // If the changes fit, the only reason to refuse is a conflict that's left after them.
  claim if fails Refusal(refusal) and all_fit {
    refusal is :conflict(event, _) and any timeline: [Event] {
      is_timeline_of(timeline, wanted) and is_first_conflict(timeline, event)
    }
  }

  if repeated_id(recorded) is some(id) { fail :duplicate_id(id) }
  History.new(corrections.with_changes(recorded, changes))
}

// Makes all of the changes or none, and returns what that changed among the sales to recall. Only
// the history that they end with has to be possible. Each call checks the whole history, so to add
// many events, pass them together.
pub fn History.correct(edit self, changes: [Change]) -> ignorable RecallChanges fails Refusal {
  spec wanted = corrected(old @events, changes)

  claim never panics
  claim if succeeds { @events == wanted } else { identical(self, old self) }
  claim if succeeds { changes_fit(old @events, changes) }
  claim if succeeds { keeps_kinds(old @events, changes, @events) }

  // Nothing is left over, so every answer is what it would be if the records had always been right.
  claim if succeeds { identical(self, History.new(@events)) }

  // If the changes fit, the only reason to refuse is a conflict, and the first one is named.
  claim if fails Refusal(refusal) and changes_fit(old @events, changes) {
    refusal is :conflict(event, _) and any timeline: [Event] {
      is_timeline_of(timeline, wanted) and is_first_conflict(timeline, event)
    }
  }

  // It says just what changed in the list, so no sale gets onto it untold.
  claim if succeeds { are_changes(result, (old self).recalls(), @recalls()) }
  claim if succeeds { tells_of_each_new_recall(result, old @events, @events) }

  before = replace(edit self, History.new(corrections.with_changes(@events, changes)))
  recalls.changes_between(before.recalls(), @recalls())
}

// Returns the status at the end of `date` of each cohort that has had birds by then. With no
// product, each treatment counts with the longer of its periods. A cohort that ends a day with no
// birds keeps its restriction for that day, and starts afresh on the next.
pub fn History.on(self, date: Date, product: Product? = none) -> Map<Name, Status> {
  claim never panics
  claim every cohort: Name {
    result.has(cohort) == has_had_birds(up_to(@events, date), cohort)
  }

  claim every cohort, status in result { status.birds == head_count(up_to(@events, date), cohort) }
  claim every _, status in result { status.birds >= 0 }

  // No transfer makes or loses a bird.
  claim result.values().sum(status => status.birds) == farm_total(up_to(@events, date))

  // No withdrawal period that has reached a cohort's flock is missed or cut short.
  claim every dose: Event, cohort: Name {
    if has_reached(@events, dose, cohort, date.day_number())
        and lasts_through(dose, date.day_number(), product) {
      result.get(cohort) is some(status) and covers(status.restriction, dose, product)
    }
  }

  // No cohort is held back without a cause, or after it has ended.
  claim every cohort, status in result {
    if status.restriction is some(held) {
      is_justified(@events, cohort, held, date.day_number(), product)
        and date.day_number() <= held.last_day.day_number()
    }
  }

  // Of treatments that end on the same day, none reached the flock before the one that's named.
  claim every cohort, status in result {
    if status.restriction is some(held) {
      came_first(@timeline, cohort, held, date.day_number(), product)
    }
  }

  past = @timeline_through(date)
  proof counting.order_does_not_affect_counts(@timeline, @events, date)
  proof counting.never_negative(@timeline, past.size)
  proof routes.also_reaches(@timeline, @events)

  // Only cohorts that have had birds are listed, and that leaves out none that's restricted.
  prove every dose: Event, cohort: Name {
    if has_reached(@timeline, dose, cohort, date.day_number()) { has_had_birds(past, cohort) }
  } by {
    counting.reached_cohort_has_had_birds(@timeline, date, past.size, dose, cohort)
  }

  latest = restrictions.restrictions_on(@timeline, @emptied, date, product)
  statuses(counts.counts_after(past), latest, date)
}

// Returns the sales that need recalling, by date and then by the id's bytes.
pub fn History.recalls(self) -> List<Recall> {
  claim never panics

  // A sale is listed just if a treatment restricted it, which the order of the records has no part
  // in.
  claim every event in @events { is_listed(result, event.id) == needs_recall(@events, event) }
  claim every recall in result {
    any event in @events { is_for(recall, event) }
  }

  // It has the latest end date, and of treatments that end then, none reached the flock earlier.
  claim every recall in result { has_right_restriction(@events, recall) }
  claim every recall in result { names_the_first(@timeline, recall) }

  // They're in order, and none is listed twice.
  claim recalls.has_no_repeats(result)
  claim every i in 0..result.size, j in 0..i {
    (result[j].date.day_number(), result[j].id[..])
      < (result[i].date.day_number(), result[i].id[..])
  }

  proof routes.also_reaches(@timeline, @events)
  prove has_unique_ids(@timeline)
  recalls.recalls_in(@timeline, @emptied)
}

// Returns what has changed among the sales to recall since the records were `recorded`, as after
// `new_corrected`. Records that were impossible count as having had none.
pub fn History.recall_changes_since(self, take recorded: List<Event>) -> RecallChanges {
  claim never panics
  claim if History.new(old recorded) returns was { are_changes(result, was.recalls(), @recalls()) }
  claim if History.new(old recorded) fails { are_changes(result, [], @recalls()) }
  claim tells_of_each_new_recall(result, old recorded, @events)

  recalls.changes_between(recalls_if_possible(recorded), @recalls())
}

fn recalls_if_possible(take recorded: List<Event>) -> List<Recall> {
  claim never panics
  claim if History.new(old recorded) returns was { result == was.recalls() }
  claim if History.new(old recorded) fails { result.is_empty() }
  claim recalls.has_no_repeats(result)
  claim every recall in result {
    any event in old recorded { is_for(recall, event) and needs_recall(old recorded, event) }
  }

  // Records with no sales needn't be checked.
  if not recorded.any(event => event.action is :sale(_)) { return [] }
  history = History.new(recorded) catch _ { return [] }
  history.recalls()
}

fn statuses(
  counted: counts.Counts,
  latest: Map<Name, Restriction>,
  date: Date,
) -> Map<Name, Status> {
  claim every cohort: Name { result.has(cohort) == counted.has(cohort) }
  claim every cohort, status in result {
    counted.get(cohort) == status.birds and status.restriction == in_force(latest.get(cohort), date)
  }

  claim result.values().sum(status => status.birds) == counted.values().sum()

  var by_cohort = Map<Name, Status>()
  for cohort, birds in counted {
    by_cohort[cohort] = Status { birds, restriction: in_force(latest.get(cohort), date) }
  }

  by_cohort
}

fn History.timeline_through(self, date: Date) -> [Event] {
  claim result == up_to(@timeline, date)
  claim result.size <= @timeline.size and result == @timeline[..result.size]

  @timeline[..@timeline.partition_point(event => event.date.day_number() <= date.day_number())]
}

fn in_force(latest: Restriction?, date: Date) -> Restriction? {
  restriction = try latest
  if restriction.has_ended_before(date) { none } else { restriction }
}

// Returns the first id that's used for a second time.
pub fn repeated_id(recorded: [Event]) -> Name? {
  claim (result is none) == has_unique_ids(recorded)

  var seen = Set<Name>()
  for at, event in recorded {
    invariant every id: Name {
      seen.has(id) == any i in 0..at { recorded[i].id == id }
    }

    if seen.has(event.id) { return event.id }
    seen.add(event.id)
  }

  none
}
