// The changes that a correction makes to the list of recorded events.

pub module

import ./events { Event, Name }
import ./refusals { Refusal }

pub type Change =
  | add(Event)      // It goes after all the others.
  | replace(Event)  // It takes the place of the event that has its id.
  | remove(id: Name)

// Makes the changes one after another. Whether the outcome is possible is left to the caller, since
// one change may only make sense along with a later one.
internal fn with_changes(recorded: [Event], changes: [Change]) -> List<Event> fails Refusal {
  // A removal leaves its slot empty, so that the others don't move.
  var slots = List<Event?>(), slot_of = Map<Name, Int>()
  for event in recorded { append(edit slots, edit slot_of, event) }

  for change in changes {
    match change {
      :add(event) => append(edit slots, edit slot_of, event)
      :replace(event) => {
        slot = slot_of.get(event.id) else fail :unknown_id(event.id)
        slots[slot] = event
      }
      :remove(id) => {
        slot = slot_of.swap_remove(id) else fail :unknown_id(id)
        slots[slot] = none
      }
    }
  }

  slots.filter_map(slot => slot)
}

fn append(edit slots: List<Event?>, edit slot_of: Map<Name, Int>, take event: Event) fails Refusal {
  if slot_of.has(event.id) { fail :duplicate_id(event.id) }
  slot_of[event.id] = slots.size
  slots.push(event)
}
