import ./fixtures { AnyLines, spelled_lines, plain_rows }

fn rows_of(line: Str, width: Size) -> List<Text> {
  wrap([line.char_list()], width).map(row => Text.from_chars(row.chars))
}

test "spaces around a line take no room, and those between words stay" {
  expect rows_of("   ab  cd   ", 6) == ["ab  cd"]
}

test "a line breaks at spaces only, and they take no room" {
  expect rows_of("ab cd   over-18s", 11) == ["ab cd", "over-18s"]
  expect rows_of("ab{" ".repeat(30)}cd", 11) == ["ab", "cd"]
}

test "a word that's longer than a row starts a new one, and is chopped" {
  expect rows_of("a bcdefgh i", 5) == ["a", "bcdef", "gh i"]
  expect wrap(["a bcdefgh i".char_list()], 5).map(row => row.is_chopped) == [false, true, false]
  expect wrap(["a bcdef g".char_list()], 5).all(row => not row.is_chopped)
}

test "a blank line has one row" { expect rows_of(each("", " ", " ".repeat(20)), 5) == [""] }

type Width = Int where 1 <= it <= 30

test "the rows are those of a plain typesetter, and each knows its place in its line" (
  any_lines: AnyLines,
  width: Width,
) {
  lines = spelled_lines(any_lines)
  rows = wrap(lines, width)
  expect rows.map(row => Text.from_chars(row.chars)) == plain_rows(lines, width)
  expect rows.all(row => lines[row.line][row.start..row.start + row.chars.size] == row.chars)
  expect rows.any(row => row.is_chopped)
    == lines.any(line => line.split_where(char => char == ' ').any(word => word.size > width))
}
