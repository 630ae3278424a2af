// What's kept, and what's named as left out.
fn spelled(text: Str) -> (Text, Text) {
  spelling = spell(text)
  (Text.from_chars(spelling.chars), spelling.missing)
}

test "text is kept as typed" {
  text = each("Doors 7.30pm, £8 or €9", "Łódź", "‘a’ “b” c–d—e", "Straße ♥ █", "8\u{2126} \u{958}")
  expect spelled(text) == (text, "")
}

test "a letter and its accents become one character" {
  expect spelled("Cafe\u{301}") == ("Café", "")
  expect spelled("Vie{each("\u{302}\u{323}", "\u{323}\u{302}")}t") == ("Việt", "")
  expect spelled("e\u{ad}\u{301}") == ("é", "")
}

test "an accent that makes no character is left out, and its letter stays" {
  letter = each("q", "5", " ", "")
  expect spelled("{letter}\u{301}") == (letter, "<U+0301>")
}

test "tabs and non-breaking spaces are spaces" {
  expect spelled("a\tb\u{a0}c\u{202f}d\u{2007}e") == ("a b c d e", "")
}

test "a wide character is left out whole, and named" {
  wide = each("東", "🎸", "🇬🇧", "東\u{301}")
  expect spelled("a{wide}b") == ("ab", wide)
  expect spelled("🤷\u{200d}♀\u{fe0f}") == ("", "🤷♀")
}

// Every emoji that can be a part of a joined one, which digits, skin tones and flags' letters
// can't.
fn emoji() -> List<Char> {
  ends = unicode.property_ranges("Emoji") else panic("it's a property")
  var all = List<Char>()
  for range in ends.chunks(2) {
    for code in range[0]..=range[1] { all.push(Char.of(u32(code)) else panic("it's a character")) }
  }

  all.filter(char => char is not '#'..='9' | '\u{1f3fb}'..='\u{1f3ff}' | '\u{1f1e6}'..='\u{1f1ff}')
}

test "any emoji that's joined from several is left out whole, and each part is named" {
  (before, after) = each(("", "♀"), ("♀", ""), ("❤", "♀"))
  (style, style_name) = each(("", ""), ("\u{fe0f}", ""), ("🏽", "🏽"))
  for char in emoji() {
    parts = [before, "{char}{style}", after].filter(part => not part.is_empty())
    expect spelled("a{parts.join("\u{200d}")}b") == ("ab", "{before}{char}{style_name}{after}")
  }
}

test "a joiner makes no difference to an emoji that it doesn't join to another" {
  for char in emoji() {
    expect spelled("a\u{200d}{char}\u{fe0f}\u{200d}b{char}\u{200d}") == spelled("a{char}b{char}")
  }
}

test "a joiner makes no difference to letters, even where it makes one shape of them" {
  (first, second) = each(("a", "b"), ("ل", "ا"), ("क\u{94d}", "ष"))
  expect spelled("{first}\u{200d}{second}") == spelled("{first}{second}")
  expect spelled("{first}\u{200d}{second}").0.char_count() == 2
}

test "a control character is named by its number" { expect spelled("a\x1bb") == ("ab", "<U+001B>") }

test "any character is kept in one column, or can't be seen, or is named" {
  for code in 0..=0x1ffff {
    char = Char.of(u32(code)) else continue
    (kept, missing) = spelled("{char}")
    if unicode.is_default_ignorable(char) {
      expect spelled("a{char}b") == ("ab", "")
    } else if kept.is_empty() {
      expect missing == "{char}" or missing.contains(code.hex(4).upper_ascii())

      // Nor can it be made by typing an accent after a letter that's kept.
      if unicode.nfd("{char}").char_list() is [base, _, ..] and unicode.nfc("{char}") == "{char}" {
        expect spell("{base}").chars.is_empty()
      }
    } else {
      expect missing.is_empty() and unicode.display_width(kept) == 1
      expect kept == "{char}" or (kept == " " and char.is_space())

      // It's the same if it comes as a letter and its accents.
      if unicode.nfc(kept) == kept { expect spelled(unicode.nfd(kept)) == (kept, "") }
    }
  }
}
