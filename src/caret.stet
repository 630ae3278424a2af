// Where the caret stands on a poster, and where it goes when it moves up or down.
import ./lineup { Caret }
import ./poster { Poster }
import ./strip { Strip }

// The caret is one column wide, and as tall as its line's lettering.
pub data Bar { column: Int, top: Size, height: Size }

// One line of the poster. `start` is the position in the act's name of its first letter.
data Line { act: Size, start: Size, top: Size, strip: read Strip, is_last: Bool }

fn lines_of(poster: Poster) -> List<Line> {
  var lines = List<Line>()
  for act, block in poster.blocks {
    var start = 0
    for index, strip in block.paragraph.lines {
      is_last = index + 1 == block.paragraph.lines.size
      lines.push(Line { act, start, top: block.line_top(index), strip, is_last })
      start += strip.placed.size
    }
  }

  lines
}

// The place between two lines of a name belongs to the lower one.
fn Line.places(self) -> Size {
  @strip.placed.size + if @is_last { 1 } else { 0 }
}

fn line_with(caret: Caret, lines: [Line]) -> Size {
  lines.find_where(line => line.act == caret.act and caret.at < line.start + line.places())
    else panic("the caret isn't on the poster")
}

// The column between a letter of this line and the one before it. Spaces at the end of a line may
// hang past the border, but the caret waits inside it.
fn column_before(letter: Size, strip: Strip, poster: Poster) -> Int {
  placed = strip.placed
  offset = if letter == 0 {
    -1
  } else if letter == placed.size {
    placed[letter - 1].right()
  } else {
    (placed[letter - 1].right() + placed[letter].left - 1) / 2
  }

  min(poster.line_left(strip) + offset, poster.sheet.columns - 2)
}

pub fn bar(poster: Poster, caret: Caret) -> Bar {
  lines = lines_of(poster)
  line = lines[line_with(caret, lines)]
  column = column_before(caret.at - line.start, line.strip, poster)
  Bar { column, top: line.top, height: line.strip.rows }
}

// The nearest place on the line below for a step of 1, or above for -1, if there is such a line.
pub fn on_next_line(poster: Poster, caret: Caret, step: Int) -> Caret? {
  lines = lines_of(poster)
  line = try lines.get(line_with(caret, lines) + step)
  column = bar(poster, caret).column
  distances =
    List.filled_by(line.places(), at => (column_before(at, line.strip, poster) - column).abs())
  nearest =
    distances.find_min_by(distance => distance) else panic("a line has no place for the caret")
  Caret { act: line.act, at: line.start + nearest }
}
