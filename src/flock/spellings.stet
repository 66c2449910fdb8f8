// Keeps a cohort to one spelling, so that a slip of the shift key can't start a second one.
// `keys_of` says when two names match.

import unicode
import ./events { Event, Name }
import ./refusals { Problem }
import ./rules { folds_to, has_one_spelling_each, mentions }

// Each cohort's name as it was first used, under each of its keys.
pub type Spellings = Map<Text, Name>

type CaseKeys { usual: Text, with_subscripts: Text? }

const iota_subscript = "\u{345}"

// Two names differ only in case if they share a key. The usual key is the name after Unicode's
// simple case folding, with its accents composed again, since some letters, such as ǰ and ΐ, only
// have a composed form in lower case. (`unicode.name_key` would match too much, such as ß with ss
// and ᾳ with αι.)
//
// A name with a loose Greek iota subscript needs a second key. Folding turns a loose subscript into
// a whole iota, but leaves one that's composed with its letter. It's composed in ᾴ, and can't be in
// that letter's capital. So the capital matches άι by its usual key, and ᾴ by a key that keeps the
// subscript. One key couldn't do both, since ᾴ and άι don't match each other.
fn keys_of(cohort: Name) -> CaseKeys {
  claim every key: Text {
    folds_to(cohort, key) == (result.usual == key or result.with_subscripts == key)
  }

  usual = unicode.nfc(unicode.fold_simple(cohort))
  if not cohort.contains(iota_subscript) { return CaseKeys { usual, with_subscripts: none } }

  folded = cohort.split_text(iota_subscript).map(unicode.fold_simple).join(iota_subscript)
  prove rules.is_folded_around_subscripts(cohort, folded)
  CaseKeys { usual, with_subscripts: unicode.nfc(folded) }
}

// Whether these are just the cohorts that the events mention.
pub spec fn are_spellings_of(spellings: Spellings, events: [Event]) -> Bool {
  (every cohort: Name, folded: Text {
    if mentions(events, cohort) and folds_to(cohort, folded) { spellings.get(folded) == cohort }
  })
    and every folded: Text {
      if spellings.get(folded) is some(cohort) {
        mentions(events, cohort) and folds_to(cohort, folded)
      }
    }
}

// Fails if the event at `at` spells a cohort's name in a second way, even by its own two ends.
pub fn add_cohorts(edit spellings: Spellings, timeline: [Event], at: Int) fails Problem {
  proved require 0 <= at < timeline.size, are_spellings_of(spellings, timeline[..at])

  claim never panics
  claim succeeds == has_one_spelling_each(timeline[..at + 1])
  claim if succeeds { are_spellings_of(spellings, timeline[..at + 1]) }

  prove every cohort: Name {
    mentions(timeline[..at + 1], cohort)
      == (mentions(timeline[..at], cohort) or rules.is_about(timeline[at].action, cohort))
  }

  touched = timeline[at].action.touched()
  if touched.source is some(loss) { add(edit spellings, loss.cohort) }
  if touched.destination is some(arrival) { add(edit spellings, arrival.cohort) }
  if touched.unchanged is some(cohort) { add(edit spellings, cohort) }
}

fn add(edit spellings: Spellings, cohort: Name) fails Problem {
  keys = keys_of(cohort)
  add_under(edit spellings, keys.usual, cohort)
  if keys.with_subscripts is some(key) { add_under(edit spellings, key, cohort) }
}

fn add_under(edit spellings: Spellings, key: Text, cohort: Name) fails Problem {
  first = spellings.get_or_insert_by(key, () => cohort)
  if first != cohort { fail :second_spelling(first, cohort) }
}
