// Keeps a cohort to one spelling, so that a slip of the shift key can't start a second one.

import unicode
import ./events { Event, Name }
import ./refusals { Problem }
import ./rules { caseless, has_one_spelling_each, mentions }

// Each cohort's name as it was first used, by its `key`.
pub type Spellings = Map<Text, Name>

// Whether these are just the cohorts that the events mention.
pub spec fn are_spellings_of(spellings: Spellings, events: [Event]) -> Bool {
  (every cohort: Name {
    if mentions(events, cohort) { spellings.get(caseless(cohort)) == cohort }
  })
    and every folded: Text {
      if spellings.get(folded) is some(cohort) {
        mentions(events, cohort) and caseless(cohort) == folded
      }
    }
}

// Fails if the event at `at` spells a cohort's name in a second way, even by its own two ends.
pub fn add_cohorts(edit spellings: Spellings, timeline: [Event], at: Int) fails Problem {
  proved require 0 <= at < timeline.size, are_spellings_of(spellings, timeline[..at])

  claim never panics
  claim succeeds == has_one_spelling_each(timeline[..at + 1])
  claim if succeeds { are_spellings_of(spellings, timeline[..at + 1]) }

  prove every cohort: Name {
    mentions(timeline[..at + 1], cohort)
      == (mentions(timeline[..at], cohort) or rules.is_about(timeline[at].action, cohort))
  }

  match timeline[at].action {
    :hatch(cohort, _) | :death(cohort, _) | :cull(cohort, _) => add(edit spellings, cohort)
    :transfer(transfer) => {
      add(edit spellings, transfer.from)
      add(edit spellings, transfer.to)
    }
    :treatment(treatment) => add(edit spellings, treatment.cohort)
    :sale(sale) => add(edit spellings, sale.cohort)
  }
}

fn add(edit spellings: Spellings, cohort: Name) fails Problem {
  first = spellings.get_or_insert_by(key(cohort), () => cohort)
  if first != cohort { fail :second_spelling(first, cohort) }
}

// Accents are composed again after folding, since some letters, such as ǰ and ΐ, only have a
// composed form in lower case.
fn key(cohort: Name) -> Text {
  claim result == caseless(cohort)

  unicode.nfc(unicode.fold_simple(cohort))
}
