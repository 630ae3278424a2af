fn is_visible(text: Str) -> Bool {
  unicode.display_width(text) > 0
    and text.chars.all(
      char => unicode.is_printable(char) and not unicode.is_default_ignorable(char)
    )
}

test "any character is spelled, or can't be seen, or is named as itself or by its number" {
  for code in 0..=0x1ffff {
    char = Char.of(u32(code)) else continue
    spelling = spell("{char}")
    if unicode.is_default_ignorable(char) {
      expect spell("a{char}b") == spell("ab")
    } else if spelling.letters.is_empty() {
      expect is_visible(spelling.missing)
      expect spelling.missing == "{char}" or spelling.missing.contains(code.hex(4).upper_ascii())
    } else {
      expect spelling.missing.is_empty()
    }
  }
}
