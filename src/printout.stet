// The finished poster as rows of characters. The screen and the file are both made from `cells`.
import ./poster { Misfit, Poster }

// ASCII is for a printer or a program that has no block characters.
pub type Ink = blocks | ascii

// A border that's off keeps its place, but is drawn in spaces.
pub type Border = on | off

fn Border.draw(self, piece: Char) -> Char {
  if self is :on { piece } else { ' ' }
}

const warning: List<Char> = " DOESN'T FIT".char_list()

table in_ascii(char: Char) -> Char {
  '█'                      => '#'
  '▀'                      => '"'
  '▄'                      => 'm'
  '═'                      => '='
  '║'                      => '|'
  '┊'                      => ':'
  '╔' or '╗' or '╚' or '╝' => '+'
  else                     => char
}

pub fn advice(misfit: Misfit) -> Text {
  match misfit {
    :too_wide => "a word is too wide"
    :too_tall(extra_rows) => "needs {extra_rows.with_noun("more row", "more rows")}"
  }
}

pub fn cells(poster: Poster, ink: Ink, border: Border) -> List<List<Char>> {
  // A poster that fits is exactly the size of its sheet.
  spec columns = poster.sheet.columns
  spec rows = poster.rows()
  claim result.size == rows and every row in result { row.size == columns }
  claim if poster.fits() { result.size == poster.sheet.rows }

  // **What's printed is what was laid out.** Inside the border, whether that's on or off, each
  // character shows just the small print or the strokes that the layout has there.
  claim every row in 1..rows - 1 {
    every column in 1..columns - 1 {
      result[row][column]
        == if poster.small_print_on(row) is some(print) {
          print.chars.get(column - (columns - print.chars.size) / 2) else ' '
        } else {
          mark(ink, poster.inks(column, 2 * row), poster.inks(column, 2 * row + 1))
        }
    }
  }

  // **All of the small print is printed,** in either ink. The head is just under the top border and
  // the foot just above the bottom one, and they share no row.
  claim poster.head.size + poster.foot.size <= rows - 2
  claim every i, print in poster.head { is_centered(print.chars, result[1 + i]) }
  claim every i, print in poster.foot {
    is_centered(print.chars, result[rows - 1 - poster.foot.size + i])
  }

  // **It says so.** The top row is a plain rule or a blank if the poster fits. If not it has the
  // warning, even with the border off.
  claim if poster.fits() {
    every column in 1..columns - 1 {
      result[0][column] == if border is :off { ' ' } else if ink is :blocks { '═' } else { '=' }
    }
  } else {
    has_warning(result[0])
  }

  // **No border.** When it's off, the first and last columns are blank, and so is the bottom row.
  claim if border is :off {
    (every row in result { row[0] == ' ' and row[columns - 1] == ' ' })
      and every char in result[rows - 1] { char == ' ' }
  }

  // The small print goes on last, since it's kept as typed in either ink.
  with_small_print(without_small_print(poster, ink, border), poster)
}

fn without_small_print(poster: Poster, ink: Ink, border: Border) -> List<List<Char>> {
  // Inside the border there's nothing but the strokes, so the small print's rows are blank.
  spec columns = poster.sheet.columns
  claim every y in 1..poster.rows() - 1 {
    every x in 1..columns - 1 {
      result[y][x] == mark(ink, poster.inks(x, 2 * y), poster.inks(x, 2 * y + 1))
    }
  }

  claim every y in 1..poster.rows() - 1 {
    every x in 1..columns - 1 {
      if poster.small_print_on(y) is not none { result[y][x] == ' ' }
    }
  } by {
    prove not poster.inks(x, 2 * y) and not poster.inks(x, 2 * y + 1)
  }

  claim if border is :off {
    every row in result { row[0] == ' ' and row[columns - 1] == ' ' }
  }

  in_ink(lettering_and_border(poster, border), ink)
}

fn in_ink(take grid: List<List<Char>>, ink: Ink) -> List<List<Char>> {
  match ink {
    :blocks => grid
    :ascii => grid.map(row => row.map(char => in_ascii(char)))
  }
}

// Writes each row of small print in the middle of its row of the lettering.
fn with_small_print(take lettering: List<List<Char>>, poster: Poster) -> List<List<Char>> {
  spec before = old lettering
  proved require every row in lettering { row.size == poster.sheet.columns }
  claim has_small_print(result, before, poster)
  claim every y, row in result { row[0] == before[y][0] and row.last() == before[y].last() }

  var grid = lettering
  for row in 1..grid.size - 1 {
    print = poster.small_print_on(row) else continue
    left = poster.row_left(print)
    grid[row] = grid[row][..left] + print.chars + grid[row][left + print.chars.size..]
  }

  grid
}

// **Nothing moves.** With the border off, the poster is the same size, and all that was inside the
// border is just as it was.
pub proof fn taking_the_border_off_moves_nothing(poster: Poster, ink: Ink) {
  claim if cells(poster, ink, :on) returns framed and cells(poster, ink, :off) returns bare {
    bare.size == framed.size and every y in 1..framed.size - 1 {
      bare[y].size == framed[y].size
        and every x in 1..framed[y].size - 1 { bare[y][x] == framed[y][x] }
    }
  }
}

// What a reader takes each character of the lettering to mean.
spec fn mark(ink: Ink, upper: Bool, lower: Bool) -> Char {
  (both, top, bottom) = if ink is :blocks { ('█', '▀', '▄') } else { ('#', '"', 'm') }
  if upper and lower { both } else if upper { top } else if lower { bottom } else { ' ' }
}

// Whether `grid` is `lettering` with the small print written on its inner rows.
spec fn has_small_print(grid: [List<Char>], lettering: [List<Char>], poster: Poster) -> Bool {
  grid.size == lettering.size and every y in 0..grid.size {
    if 1 <= y < grid.size - 1 and poster.small_print_on(y) is some(print) {
      is_written_on(lettering[y], print.chars, grid[y])
    } else {
      grid[y] == lettering[y]
    }
  }
}

// Whether `after` is the row `before` with these characters in its middle.
spec fn is_written_on(before: [Char], chars: [Char], after: [Char]) -> Bool {
  after.size == before.size and every x, char in before {
    after[x] == (chars.get(x - (before.size - chars.size) / 2) else char)
  }
}

// Whether the row has these characters in its middle, clear of the border at each end.
spec fn is_centered(chars: [Char], row: [Char]) -> Bool {
  left = (row.size - chars.size) / 2
  left >= 2 and every i, char in chars { row[left + i] == char }
}

spec fn has_warning(row: [Char]) -> Bool {
  any at in 0..row.size { has_warning_at(row, at) }
}

spec fn has_warning_at(row: [Char], at: Int) -> Bool {
  0 <= at <= row.size - warning.size and every i, char in warning { row[at + i] == char }
}

pub fn lines(poster: Poster, ink: Ink, border: Border) -> List<Text> {
  claim result.size == cells(poster, ink, border).size
  claim every i, row in cells(poster, ink, border) {
    utf8_chars(result[i]) == row.map(char => Int(u32(char)))
  }

  cells(poster, ink, border).map(row => Text.from_chars(row))
}

// What's saved in a file.
pub fn text(poster: Poster, ink: Ink, border: Border) -> Text {
  claim result.bytes == lines(poster, ink, border).flat_map(line => line.bytes + ['\n'])

  var whole = ""
  for line in lines(poster, ink, border) { whole.add("{line}\n") }
  whole
}

// The whole poster but its small print, in block characters.
fn lettering_and_border(poster: Poster, border: Border) -> List<List<Char>> {
  columns = poster.sheet.columns
  picture = poster.picture()
  List.filled_by(picture.rows, row => {
    if row == 0 { return top_border(poster.misfit(), columns - 2, border) }
    if row == picture.rows - 1 {
      return [border.draw('╚')] + List.filled(columns - 2, border.draw('═')) + [border.draw('╝')]
    }

    // The sides are dotted where the poster runs past the end of its sheet.
    edge = border.draw(if row < poster.sheet.rows - 1 { '║' } else { '┊' })
    List.filled_by(columns, column => if column == 0 or column == columns - 1 {
      edge
    } else {
      picture.cell(column, row)
    })
  })
}

fn top_border(misfit: Misfit?, span: Size, border: Border) -> List<Char> {
  require span > warning.size
  claim result.size == span + 2
  claim if misfit is none {
    every at in 1..span + 1 { result[at] == border.draw('═') }
  } else {
    has_warning(result)
  }

  notice = if misfit is some(reason) { warning + details(reason, span - warning.size) } else { [] }
  spare = span - notice.size
  rule = border.draw('═')
  row = [border.draw('╔')]
    + List.filled(spare / 2, rule)
    + notice
    + List.filled(spare - spare / 2, rule)
    + [border.draw('╗')]
  prove if misfit is not none { has_warning_at(row, 1 + spare / 2) }
  row
}

// What follows the warning, if there's room to say more.
fn details(misfit: Misfit, room: Size) -> List<Char> {
  full = ": {advice(misfit)} ".char_list()
  if full.size <= room { full } else { [' '] }
}
