// Lines of ordinary text above and below the names, and how they're broken into rows.

// Each character takes one column.
pub type Line = List<Char>

pub data SmallPrint { head: List<Line> = [], foot: List<Line> = [] }

pub fn is_blank(chars: [Char]) -> Bool { chars.all(char => char == ' ') }

// The part of line number `line` that begins at `start`. It's chopped if it ends inside a word.
pub data Row { line: Size, start: Size, chars: List<Char>, is_chopped: Bool }

// Breaks each line into rows. A blank line has one empty row, for the caret to stand on.
pub fn wrap(lines: [Line], width: Size) -> List<Row> {
  require width >= 1
  claim are_rows_of(result, lines, width)

  var rows = List<Row>()
  for index, line in lines { rows.append(wrap_line(line, index, width)) }

  rows
}

// **Nothing is dropped.** The rows have every character but the spaces, in order, and no others.
// None is too wide, and one is chopped just if a word is too long for any row.
pub spec fn are_rows_of(rows: [Row], lines: [Line], width: Int) -> Bool {
  rows.flat_map(row => visible(row.chars)) == lines.flat_map(line => visible(line))
    and (every row in rows { row.chars.size <= width })
    and rows.any(row => row.is_chopped) == lines.any(line => has_long_word(line, width))
}

spec fn visible(chars: [Char]) -> [Char] { chars.filter(char => char != ' ') }

spec fn has_long_word(line: [Char], width: Int) -> Bool {
  any at in 0..line.size { is_long_word_at(line, at, width) }
}

spec fn is_long_word_at(line: [Char], at: Int, width: Int) -> Bool {
  0 <= at and at + width < line.size and every i in at..at + width + 1 { line[i] != ' ' }
}

fn wrap_line(line: [Char], index: Size, width: Size) -> List<Row> {
  require width >= 1
  claim result.flat_map(row => visible(row.chars)) == visible(line)
  claim every row in result { row.chars.size <= width }
  claim result.any(row => row.is_chopped) == has_long_word(line, width)

  var rows = List<Row>(), start = skip_spaces(line, 0)
  while start < line.size or rows.is_empty() {
    invariant start <= line.size and (start == line.size or line[start] != ' ')
    invariant rows.flat_map(row => visible(row.chars)) == visible(line[..start])
    invariant rows.any(row => row.is_chopped)
      == any at in 0..start { is_long_word_at(line, at, width) }

    end = row_end(line, start, width)
    is_chopped = end < line.size and line[end] != ' '
    rows.push(Row { line: index, start, chars: line[start..end], is_chopped })
    start = skip_spaces(line, end)
  }

  rows
}

fn skip_spaces(line: [Char], from: Size) -> Size {
  require from <= line.size
  claim from <= result <= line.size and (result == line.size or line[result] != ' ')
  claim every i in from..result { line[i] == ' ' }

  var at = from
  while at < line.size and line[at] == ' ' { at += 1 }
  at
}

// A row ends after the last word that fits, or else where it's full.
fn row_end(line: [Char], start: Size, width: Size) -> Size {
  require start <= line.size and width >= 1
  claim start <= result <= min(start + width, line.size)
  claim if start < line.size and line[start] != ' ' {
    result > start
      and (result < line.size and line[result] != ' ') == is_long_word_at(line, start, width)
  }

  limit = min(start + width, line.size)
  for last in reverse start..limit {
    if line[last] != ' ' and (last + 1 == line.size or line[last + 1] == ' ') { return last + 1 }
  }

  limit
}
