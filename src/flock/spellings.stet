// Keeps a cohort to one spelling, so that a slip of the shift key can't start a second one.

import unicode
import ./events { Event, Name }
import ./names
import ./refusals { Problem }
import ./rules { folds_to, has_one_spelling_each, mentions }

// Each cohort's name as it was first used, by each way of folding its case.
pub type Spellings = Map<Text, Name>

// Whether these are just the cohorts that the events mention.
pub spec fn are_spellings_of(spellings: Spellings, events: [Event]) -> Bool {
  (every cohort: Name, folded: Text {
    if mentions(events, cohort) and folds_to(cohort, folded) { spellings.get(folded) == cohort }
  })
    and every folded: Text {
      if spellings.get(folded) is some(cohort) {
        mentions(events, cohort) and folds_to(cohort, folded)
      }
    }
}

// Fails if the event at `at` spells a cohort's name in a second way, even by its own two ends.
pub fn add_cohorts(edit spellings: Spellings, timeline: [Event], at: Int) fails Problem {
  proved require 0 <= at < timeline.size, are_spellings_of(spellings, timeline[..at])

  claim never panics
  claim succeeds == has_one_spelling_each(timeline[..at + 1])
  claim if succeeds { are_spellings_of(spellings, timeline[..at + 1]) }

  prove every cohort: Name {
    mentions(timeline[..at + 1], cohort)
      == (mentions(timeline[..at], cohort) or rules.is_about(timeline[at].action, cohort))
  }

  match timeline[at].action {
    :hatch(cohort, _) | :death(cohort, _) | :cull(cohort, _) => add(edit spellings, cohort)
    :transfer(transfer) => {
      add(edit spellings, transfer.from)
      add(edit spellings, transfer.to)
    }
    :treatment(treatment) => add(edit spellings, treatment.cohort)
    :sale(sale) => add(edit spellings, sale.cohort)
  }
}

// `unicode.name_key` would match too much, such as ß with ss and ᾳ with αι.
fn add(edit spellings: Spellings, cohort: Name) fails Problem {
  add_folded(edit spellings, cohort, unicode.fold_simple(cohort))
  folded = names.fold_around_subscripts(cohort) else return
  add_folded(edit spellings, cohort, folded)
}

// Accents are composed again after folding, since some letters, such as ǰ and ΐ, only have a
// composed form in lower case.
fn add_folded(edit spellings: Spellings, cohort: Name, folded: Str) fails Problem {
  first = spellings.get_or_insert_by(unicode.nfc(folded), () => cohort)
  if first != cohort { fail :second_spelling(first, cohort) }
}
