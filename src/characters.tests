// What's kept, and what's named as left out.
fn spelled(text: Str) -> (Text, Text) {
  spelling = spell(text)
  (Text.from_chars(spelling.chars), spelling.missing)
}

test "text is kept as typed" {
  text = each("Doors 7.30pm, £8 or €9", "Łódź", "‘a’ “b” c–d—e", "Straße ♥ █", "8\u{2126} \u{958}")
  expect spelled(text) == (text, "")
}

test "a letter and its accents become one character" {
  expect spelled("Cafe\u{301}") == ("Café", "")
  expect spelled("Vie{each("\u{302}\u{323}", "\u{323}\u{302}")}t") == ("Việt", "")
  expect spelled("e\u{ad}\u{301}") == ("é", "")
}

test "an accent that makes no character is left out, and its letter stays" {
  letter = each("q", "5", " ", "")
  expect spelled("{letter}\u{301}") == (letter, "<U+0301>")
}

test "tabs and non-breaking spaces are spaces" {
  expect spelled("a\tb\u{a0}c\u{202f}d\u{2007}e") == ("a b c d e", "")
}

test "a wide character is left out whole, and named" {
  wide = each("東", "🎸", "🇬🇧", "東\u{301}")
  expect spelled("a{wide}b") == ("ab", wide)
  expect spelled("🤷\u{200d}♀\u{fe0f}") == ("", "🤷♀")
}

test "a control character is named by its number" { expect spelled("a\x1bb") == ("ab", "<U+001B>") }

test "any character is kept in one column, or can't be seen, or is named" {
  for code in 0..=0x1ffff {
    char = Char.of(u32(code)) else continue
    (kept, missing) = spelled("{char}")
    if unicode.is_default_ignorable(char) {
      expect spelled("a{char}b") == ("ab", "")
    } else if kept.is_empty() {
      expect missing == "{char}" or missing.contains(code.hex(4).upper_ascii())

      // Nor can it be made by typing an accent after a letter that's kept.
      if unicode.nfd("{char}").char_list() is [base, _, ..] and unicode.nfc("{char}") == "{char}" {
        expect spell("{base}").chars.is_empty()
      }
    } else {
      expect missing.is_empty() and unicode.display_width(kept) == 1
      expect kept == "{char}" or (kept == " " and char.is_space())

      // It's the same if it comes as a letter and its accents.
      if unicode.nfc(kept) == kept { expect spelled(unicode.nfd(kept)) == (kept, "") }
    }
  }
}
