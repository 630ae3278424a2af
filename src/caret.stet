// Where the caret stands on a poster, and where it goes when it moves up or down. The poster
// doesn't have the spaces before and after a name, so these functions also take the acts as they
// were typed.
import ./bill { Act }
import ./editing { Caret }
import ./poster { Poster }
import ./small_print { Row }
import ./strip { Strip }

// The caret is one column wide, and as tall as its line's lettering.
pub data Bar { column: Int, top: Size, height: Size }

// One line of the poster. `start` is the position in the act's name of its first letter.
data NameLine { act: Size, start: Size, top: Size, strip: read Strip, is_last: Bool }

fn name_lines(poster: Poster, acts: [Act]) -> List<NameLine> {
  var lines = List<NameLine>()
  for act, block in poster.blocks {
    var start = acts[act].indent()
    for index, strip in block.paragraph.lines {
      is_last = index + 1 == block.paragraph.lines.size
      lines.push(NameLine { act, start, top: block.line_top(index), strip, is_last })
      start += strip.placed.size
    }
  }

  lines
}

fn NameLine.end(self) -> Size { @start + @strip.placed.size }

// The place between two lines of a name belongs to the lower one.
fn line_with(caret: Caret, lines: [NameLine]) -> Size {
  lines.find_where(line => line.act == caret.line and (caret.at < line.end() or line.is_last))
    else panic("the caret isn't on the poster")
}

// The column of each place on the line, from `start` on. The caret moves on over the spaces after a
// name, to show where the next word will go. Those that are sure to be past the border are left
// out.
fn NameLine.columns(self, poster: Poster, acts: [Act]) -> List<Int> {
  var strip = copy @strip
  if @is_last {
    spaces = acts[@act].name[@end()..].first_items(poster.sheet.columns)
    for space in spaces { strip.add(poster.blocks[@act].face.glyph(space)) }
  }

  places = strip.placed.size + if @is_last { 1 } else { 0 }
  List.filled_by(places, at => column_before(at, strip, poster))
}

// The column between a letter of this line and the one before it. Spaces at the end of a line may
// hang past the border, but the caret waits inside it.
fn column_before(letter: Size, strip: Strip, poster: Poster) -> Int {
  placed = strip.placed
  offset = if letter == 0 {
    -1
  } else if letter == placed.size {
    placed[letter - 1].right()
  } else {
    (placed[letter - 1].right() + placed[letter].left - 1) / 2
  }

  min(poster.line_left(strip) + offset, poster.sheet.columns - 2)
}

// Among the spaces before a name, the caret stands just before its first letter.
pub fn bar(poster: Poster, acts: [Act], caret: Caret) -> Bar {
  lines = name_lines(poster, acts)
  line = lines[line_with(caret, lines)]
  columns = line.columns(poster, acts)
  column = columns[(caret.at - line.start).clamp(0, columns.size - 1)]
  Bar { column, top: line.top, height: line.strip.rows }
}

// The nearest place on the line below for a step of 1, or above for -1, if there is such a line.
pub fn on_next_line(poster: Poster, acts: [Act], caret: Caret, step: Int) -> Caret? {
  lines = name_lines(poster, acts)
  line = try lines.get(line_with(caret, lines) + step)
  line.nearest(poster, acts, bar(poster, acts, caret).column)
}

// Where the caret comes into the names, from the head for a step of 1, or from the foot for -1.
pub fn into_names(poster: Poster, acts: [Act], column: Int, step: Int) -> Caret {
  lines = name_lines(poster, acts)
  lines[if step > 0 { 0 } else { lines.size - 1 }].nearest(poster, acts, column)
}

fn NameLine.nearest(self, poster: Poster, acts: [Act], column: Int) -> Caret {
  place = @columns(poster, acts).find_min_by(each => (each - column).abs())
    else panic("a line has no place for the caret")
  Caret { line: @act, at: @start + place }
}

// The place between two pieces of a chopped word belongs to the lower row, and the spaces at a
// break to the upper one.
pub fn row_with(caret: Caret, rows: [Row]) -> Size {
  rows.find_last_where(row => row.line == caret.line and row.start <= caret.at)
    else rows.find_where(row => row.line == caret.line)
    else panic("the caret isn't on the poster")
}

// In small print that begins at row `top`, the caret is on the character after it. It's on the
// first while it's among the spaces before a line, and moves on over those after a row, up to the
// border.
pub fn bar_in_rows(poster: Poster, rows: [Row], top: Size, caret: Caret) -> Bar {
  index = row_with(caret, rows)
  column = poster.row_left(rows[index]) + max(caret.at - rows[index].start, 0)
  Bar { column: min(column, poster.sheet.columns - 2), top: top + index, height: 1 }
}

// The place on a row of small print that's nearest to this column.
pub fn on_row(poster: Poster, row: Row, column: Int) -> Caret {
  last = if row.is_chopped { row.chars.size - 1 } else { row.chars.size }
  Caret { line: row.line, at: row.start + (column - poster.row_left(row)).clamp(0, last) }
}
