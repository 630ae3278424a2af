// Lines of ordinary text above and below the names, and how they're broken into rows.

// Each character takes one column.
pub type Line = List<Char>

pub data SmallPrint { head: List<Line> = [], foot: List<Line> = [] }

pub fn is_blank(chars: [Char]) -> Bool { chars.all(char => char == ' ') }

// The part of line number `line` that begins at `start`. It's chopped if it ends inside a word.
pub data Row { line: Size, start: Size, chars: List<Char>, is_chopped: Bool }

pub fn Row.end(self) -> Size { @start + @chars.size }

// Breaks each line into rows. A blank line has one empty row, for the caret to stand on.
pub fn wrap(lines: [Line], width: Size) -> List<Row> {
  require width >= 1

  var rows = List<Row>()
  for index, line in lines { rows.append(wrap_line(line, index, width)) }
  rows
}

fn wrap_line(line: [Char], index: Size, width: Size) -> List<Row> {
  require width >= 1

  var rows = List<Row>(), start = skip_spaces(line, 0)
  while start < line.size or rows.is_empty() {
    end = row_end(line, start, width)
    is_chopped = end < line.size and line[end] != ' '
    rows.push(Row { line: index, start, chars: line[start..end], is_chopped })
    start = skip_spaces(line, end)
  }

  rows
}

fn skip_spaces(line: [Char], from: Size) -> Size {
  var at = from
  while at < line.size and line[at] == ' ' { at += 1 }
  at
}

// A row ends after the last word that fits, or else where it's full.
fn row_end(line: [Char], start: Size, width: Size) -> Size {
  limit = min(start + width, line.size)
  for last in reverse start..limit {
    if line[last] != ' ' and (last + 1 == line.size or line[last + 1] == ' ') { return last + 1 }
  }

  limit
}
