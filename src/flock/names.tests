test "a name that's already in its one spelling is kept" {
  name = each("A", "a", "House 2, east", "Poulaillé", "鶏舎 1", "닭장", "मुर्गी", "דיר", "m²", "🐔")
  expect is_name(name)
  expect parse(name) == name
}

test "accents and spaces have one spelling" {
  (typed, name) = each(
    ("pre\u{301}", "pr\u{e9}"),
    ("a\u{302}\u{323}", "\u{1ead}"),
    ("a\u{323}\u{302}", "\u{1ead}"),
    ("\u{212a}", "K"),
    ("\u{1103}\u{1161}\u{11b0}", "닭"),
    (" A", "A"),
    ("A\u{a0}", "A"),
    ("House\u{a0}2", "House 2"),
    ("House\u{3000}2", "House 2"),
    ("House  2", "House 2"),
  )

  expect not is_name(typed)
  expect parse(typed) == name
}

test "an invisible character is refused, wherever it is" {
  char = each(
    '\u{ad}',
    '\u{34f}',
    '\u{200b}',
    '\u{200c}',
    '\u{200d}',
    '\u{2060}',
    '\u{2800}',
    '\u{3164}',
    '\u{e000}',
    '\u{fe0f}',
    '\u{feff}',
    '\u{fff9}',
    '\u{fffc}',
    '\u{13441}',
    '\u{13442}',
    '\u{16fe4}',
    '\u{1d159}',
    '\u{e0041}',
  )

  typed = each("{char}", "{char}AB", "A{char}B", "AB{char}")
  expect not is_name(typed)
  expect parse(typed) fails :invisible(char)
}

test "a control character is refused, even one that counts as a space" {
  typed = each("A\nB", "A\tB", "A\u{2028}B", "A\u{1b}[2J", "A\u{7f}", "A\u{202e}B")
  expect not is_name(typed)
  expect parse(typed) fails :control_character
}

test "a name can't be blank" {
  typed = each("", " ", "\u{a0}")
  expect not is_name(typed)
  expect parse(typed) fails :blank
}

// These pieces combine with each other, in the ways that give a text more than one spelling.
table Piece | spelling: Str {
  letter    | "e"
  accented  | "\u{e9}"
  acute     | "\u{301}"
  dot_below | "\u{323}"
  space     | " "
  en_quad   | "\u{2000}"
  consonant | "\u{1103}"
  vowel     | "\u{1161}"
}

test "any visible text is a name, and the same one if it's decomposed" (pieces: List<Piece>) {
  typed = "A" + pieces.map(piece => piece.spelling).join("")
  name = parse(typed)
  expect parse(name) == name
  expect parse(unicode.nfd(typed)) == name
}

test "every character is refused for what it is, or has a spelling" {
  for code in 0..=0x10ffff {
    char = Char.of(u32(code)) else continue  // The surrogates aren't characters.
    name = parse("e{char}\u{301}") catch bad {
      expect bad == :control_character or bad == :invisible(char)
      continue
    }

    expect parse(name) == name
  }
}

test "the short way for Latin names accepts nothing that the long way refuses" {
  for code in 0..0x2100 {
    char = Char.of(u32(code)) else panic("that's a character")
    names: List<Text> = ["{char}", "{char}e", "e{char}", "e {char}e", "e{char} e", "{char}{char}"]
    for text in names { expect is_name(text) == is_well_spelled(text) }
  }
}
