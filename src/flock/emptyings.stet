// Keeps track of the days on which each cohort is emptied.

import ./events { Event, Name }
import ./rules { birds_on, gain, head_count, is_emptied, loses_birds }

// The cohorts that lost their last birds on a day and ended it with none, by the day's number.
pub type Emptyings = Map<Int, Set<Name>>

pub spec fn lists(emptied: Emptyings, cohort: Name, day: Int) -> Bool {
  emptied.get(day) is some(cohorts) and cohorts.has(cohort)
}

pub spec fn are_emptyings_of(emptied: Emptyings, events: [Event]) -> Bool {
  opaque

  every cohort: Name, day: Int {
    lists(emptied, cohort, day) == is_emptied(events, cohort, day)
  }
}

// Takes account of the timeline's next event. `counts` are the ones that it leaves.
pub fn update(edit emptied: Emptyings, event: Event, counts: Map<Name, Int>) {
  claim never panics
  claim is_updated(old emptied, emptied, event, counts)

  day = event.date.day_number()
  touched = event.action.touched()

  // A cohort that's restocked on the same day hasn't stood empty, so its flocks may have met.
  if touched.destination is some(arrival) and edit emptied.get(day) is some(cohorts) {
    cohorts.swap_remove(arrival.cohort)
  }

  if touched.source is some(loss) and (counts.get(loss.cohort) else 0) == 0 {
    emptied.get_or_insert_by(day, () => Set()).add(loss.cohort)
  }
}

pub spec fn is_updated(
  before: Emptyings,
  after: Emptyings,
  event: Event,
  counts: Map<Name, Int>,
) -> Bool {
  opaque

  every cohort: Name, day: Int {
    lists(after, cohort, day)
      == if day != event.date.day_number() {
        lists(before, cohort, day)
      } else {
        gain(event.action, cohort) < 0 and (counts.get(cohort) else 0) == 0
          or gain(event.action, cohort) <= 0 and lists(before, cohort, day)
      }
  }
}

pub proof fn keep_up(
  timeline: [Event],
  at: Int,
  before: Emptyings,
  after: Emptyings,
  counts: Map<Name, Int>,
) {
  require 0 <= at < timeline.size, rules.is_in_date_order(timeline)
  require are_emptyings_of(before, timeline[..at]), is_updated(before, after, timeline[at], counts)
  require every cohort: Name { head_count(timeline[..at], cohort) >= 0 }
  require every cohort: Name { head_count(timeline[..at + 1], cohort) >= 0 }
  require every cohort: Name {
    (counts.get(cohort) else 0) == head_count(timeline[..at + 1], cohort)
  }

  claim are_emptyings_of(after, timeline[..at + 1])

  // An event can only change whether a cohort is emptied on its own day, as `update` does.
  prove every cohort: Name, day: Int {
    lists(after, cohort, day) == is_emptied(timeline[..at + 1], cohort, day)
  } by {
    // A loss that leaves no birds empties it, and an arrival undoes that.
    emptied_after_next(timeline, at, cohort, day)
  }
}

proof fn emptied_after_next(timeline: [Event], at: Int, cohort: Name, day: Int) {
  require 0 <= at < timeline.size, rules.is_in_date_order(timeline)
  require head_count(timeline[..at], cohort) >= 0, head_count(timeline[..at + 1], cohort) >= 0

  spec gained = gain(timeline[at].action, cohort)

  claim is_emptied(timeline[..at + 1], cohort, day)
    == if day != timeline[at].date.day_number() {
      is_emptied(timeline[..at], cohort, day)
    } else {
      gained < 0 and head_count(timeline[..at + 1], cohort) == 0
        or gained <= 0 and is_emptied(timeline[..at], cohort, day)
    }
}
