// The reasons that a history or a correction can be refused for.

pub module

import ./events { Birds, Event, Kind, Name }

pub type Refusal =
  | conflict(event: Event, problem: Problem)  // The first event in time that can't have happened.
  | duplicate_id(Name)
  | unknown_id(Name)
  | other_kind(id: Name, recorded: Kind, replacement: Kind)
  | needs_egg_days(Name)  // A `replace_short` would drop this treatment's egg period.

pub type Problem =
  | too_few_birds(cohort: Name, present: Int, needed: Birds)
  | too_many_birds(cohort: Name)  // The count wouldn't fit in an Int.
  | no_birds_to_treat(cohort: Name)
  | no_birds_to_lay(cohort: Name)
  | second_spelling(first: Name, second: Name)  // Two cohorts' names differ only in case.

Refusal is Shown {
  fn text(self) -> Text {
    match self {
      :conflict(event, problem) => "event {event.id} on {event.date} {describe(problem)}"
      :duplicate_id(id) => "two events have the id {id}"
      :unknown_id(id) => "no event has the id {id}"
      :other_kind(id, recorded, replacement) =>
        "replace can't change event {id} from {recorded.name} to {replacement.name}; "
          + "if you mean that, remove it and add it"
      :needs_egg_days(id) =>
        "treatment {id} has its own egg period; to replace it, use the header with egg_days"
    }
  }
}

fn describe(problem: Problem) -> Text {
  match problem {
    :too_few_birds(cohort, present, needed) =>
      "takes {needed.with_noun("bird", "birds")} from {cohort}, which would have {present}"
    :too_many_birds(cohort) => "gives {cohort} more birds than can be counted"
    :no_birds_to_treat(cohort) => "treats {cohort}, which would have no birds that day"
    :no_birds_to_lay(cohort) => "sells eggs from {cohort}, which would have no birds that day"
    :second_spelling(first, second) => "names {second}, which differs from {first} only in case"
  }
}
