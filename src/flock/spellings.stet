// Keeps a cohort to one spelling, so that a slip of the shift key can't start a second one.

import unicode
import ./events { Action, Name }
import ./refusals { Problem }

// Each cohort's name as it was first used, by its `key`.
pub type Spellings = Map<Text, Name>

// Fails if the action spells a cohort's name in a second way, even by its own two ends.
pub fn add_cohorts(edit spellings: Spellings, action: Action) fails Problem {
  match action {
    :hatch(cohort, _) | :death(cohort, _) | :cull(cohort, _) => add(edit spellings, cohort)
    :transfer(transfer) => {
      add(edit spellings, transfer.from)
      add(edit spellings, transfer.to)
    }
    :treatment(treatment) => add(edit spellings, treatment.cohort)
  }
}

fn add(edit spellings: Spellings, cohort: Name) fails Problem {
  first = spellings.get_or_insert_by(key(cohort), () => cohort)
  if first != cohort { fail :second_spelling(first, cohort) }
}

// Accents are composed again after folding, since some letters, such as ǰ and ΐ, only have a
// composed form in lower case.
fn key(cohort: Name) -> Text { unicode.nfc(unicode.fold_simple(cohort)) }
