// The changes that a correction makes to the list of recorded events.

pub module

import ./events { Event, Name }
import ./refusals { Refusal }
import ./rules {
  can_change, changed, corrected, has_id, has_unique_ids, changes_fit, keeps_egg_days, keeps_kinds,
}

pub type Change =
  | add(Event)  // It goes after all the others.
  | replace(Event)  // It takes the place of the event with its id, which has to be of its kind.
  | replace_short(ShortEvent)  // The same, but it's refused for a treatment that has `egg_days`.
  | remove(id: Name)

// An event from a file without the egg columns, which has no way to give an egg period.
pub type ShortEvent = Event where not it.action.has_egg_days()

// The events partway through a correction. A removal leaves its slot empty, so that the others
// don't move.
type Draft { slots: List<Event?> = [], slot_of: Map<Name, Int> = Map() }
  claim every id: Name {
    if @slot_of.get(id) is some(at) {
      0 <= at < @slots.size and @slots[at] is some(event) and event.id == id
    }
  }
  claim every at in 0..@slots.size {
    if @slots[at] is some(event) { @slot_of.get(event.id) == at }
  }

// Makes the changes one after another. Whether the outcome is possible is left to the caller, since
// one change may only make sense along with a later one.
internal fn with_changes(recorded: [Event], changes: [Change]) -> List<Event> fails Refusal {
  proved require has_unique_ids(recorded)

  claim succeeds == changes_fit(recorded, changes)
  claim if succeeds { keeps_kinds(recorded, changes, result) }
  claim if succeeds {
    result == corrected(recorded, changes) and has_unique_ids(result)
  }

  var draft = Draft {}
  for at, event in recorded {
    invariant filled(draft.slots) == recorded[..at]

    draft.apply(:add(event))
  }

  for at, change in changes {
    invariant filled(draft.slots) == corrected(recorded, changes[..at])

    draft.apply(change)
  }

  proof kinds_are_kept(recorded, changes)
  draft.slots.filter_map(slot => slot)
}

fn Draft.apply(edit self, take change: Change) fails Refusal {
  claim succeeds == can_change(filled(old @slots), old change)
  claim if succeeds { filled(@slots) == changed(filled(old @slots), old change) }

  match change {
    :add(event) => {
      if @slot_of.has(event.id) { fail :duplicate_id(event.id) }
      @slot_of[event.id] = @slots.size
      @slots.push(event)
    }
    :replace(event) => @replace(event, has_egg_columns: true)
    :replace_short(event) => @replace(event, has_egg_columns: false)
    :remove(id) => {
      at = @slot_of.swap_remove(id) else fail :unknown_id(id)
      proof editing_one_slot(@slots, at, change)
      @slots[at] = none
    }
  }
}

// The checks keep a wrong id, or a missing column, from wiping out a withdrawal period.
fn Draft.replace(edit self, take event: Event, has_egg_columns: Bool) fails Refusal {
  at = @slot_of.get(event.id) else fail :unknown_id(event.id)
  was = @slots[at] else panic("an id's slot is filled")
  (recorded, wanted) = (was.action.kind(), event.action.kind())
  if recorded != wanted { fail :other_kind(event.id, recorded, wanted) }
  if was.action.has_egg_days() and not has_egg_columns { fail :needs_egg_days(event.id) }

  proof editing_one_slot(@slots, at, :replace(event))
  @slots[at] = event
}

spec fn filled(slots: [Event?]) -> [Event] {
  claim every event in result { slots.has(event) }
  claim every slot in slots {
    if slot is some(event) { result.has(event) }
  }

  slots.filter_map(slot => slot)
}

// A change by id comes to the same as a change to the only slot that has that id.
proof fn editing_one_slot(slots: [Event?], at: Int, change: Change) {
  require 0 <= at < slots.size, slots[at] is not none
  require every other in 0..slots.size { other == at or slots[other]?.id != slots[at]?.id }

  claim if change is :replace(event) and slots[at]?.id == event.id {
    filled(slots.with_item_at(at, event)) == changed(filled(slots), change)
  }

  claim if change is :remove(id) and slots[at]?.id == id {
    filled(slots.with_item_at(at, none)) == changed(filled(slots), change)
  }

  if at < slots.size - 1 { editing_one_slot(slots[..slots.size - 1], at, change) }
}

proof fn kinds_are_kept(recorded: [Event], changes: [Change]) {
  require has_unique_ids(recorded), changes_fit(recorded, changes)

  claim has_unique_ids(corrected(recorded, changes))
  claim keeps_kinds(recorded, changes, corrected(recorded, changes))

  if changes.size > 0 { kinds_are_kept(recorded, changes[..changes.size - 1]) }
}

// A file without the egg columns holds no `:replace`, only `:replace_short`.
internal proof fn egg_days_are_kept(recorded: [Event], changes: [Change]) {
  require has_unique_ids(recorded), changes_fit(recorded, changes)
  require every change in changes { change is not :replace(_) }

  claim has_unique_ids(corrected(recorded, changes))
  claim keeps_egg_days(recorded, changes, corrected(recorded, changes))

  if changes.size > 0 { egg_days_are_kept(recorded, changes[..changes.size - 1]) }
}
