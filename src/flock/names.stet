// The names of cohorts and medicines, and the ids of events.

pub module

import unicode

// Names are compared exactly, so each has one spelling: nothing in it is invisible, its words have
// one plain space between them, and its accents are in the normal form NFC. Otherwise a cohort
// could be shown as clear beside a restricted one that prints the same. Different letters that look
// alike, such as a Latin and a Cyrillic A, still make different names. So do `A` and `a`, though
// spellings.stet keeps a history from having both as cohorts.
pub type Name = Text where is_name(it)

pub type BadName = blank | control_character | invisible(Char)

BadName is Shown {
  fn text(self) -> Text {
    match self {
      :blank => "is missing"
      :control_character => "has a control character"
      :invisible(char) => "has the invisible character U+{Int(char).hex(4).upper_ascii()}"
    }
  }
}

// Returns the name that a person typed, in its one spelling. An invisible character is refused and
// not dropped, since some of them change how their neighbors are drawn.
pub fn parse(typed: Str) -> Name fails BadName {
  if Name.of(typed) is some(name) { return name }
  if bad_character(typed) is some(bad) { fail bad }
  spelling = respelled(typed)
  if spelling.is_empty() { fail :blank }
  Name.of(spelling) else panic("respelling visible text gives a name")
}

fn is_name(text: Str) -> Bool { is_plain_latin(text) or is_well_spelled(text) }

// Most names are like this, and can be accepted without Unicode's tables.
fn is_plain_latin(text: Str) -> Bool {
  var is_in_word = false
  for char in text.chars {
    match char {
      '!'..='~' | 'À'..='ɏ' => is_in_word = true
      ' ' if is_in_word => is_in_word = false
      else => return false
    }
  }

  is_in_word
}

fn is_well_spelled(text: Str) -> Bool {
  not text.is_empty() and bad_character(text) is none and respelled(text) == text
}

fn respelled(text: Str) -> Text { unicode.nfc(unicode.words(text).join(" ")) }

fn bad_character(text: Str) -> BadName? {
  for char in text.chars {
    if char.is_unsafe_to_print() { return :control_character }
    if is_invisible(char) { return :invisible(char) }
  }

  none
}

// This includes unassigned and private characters, which are drawn as nothing or as the same box.
fn is_invisible(char: Char) -> Bool {
  is_drawn_blank(char)
    or unicode.is_default_ignorable(char)
    or not (unicode.is_printable(char) or char.is_space())
}

// Unicode counts these as ordinary symbols, letters and marks, and has no property that finds them.
table is_drawn_blank(char: Char) -> Bool {
  '\u{2800}'                 => true  // The blank Braille cell.
  '\u{fffc}'                 => true  // The placeholder for an embedded object.
  '\u{13441}' or '\u{13442}' => true  // The hieroglyphic blanks.
  '\u{16fe4}'                => true  // The Khitan filler.
  '\u{1d159}'                => true  // The null notehead.
  else                       => false
}
