// Pictures made of pixels. A character cell holds two pixels, one above the other, which makes a
// pixel roughly square.

// The pixels of row `y` from `left` up to, but not including, `right`.
pub data Run { y: Size, left: Size, right: Size } where left < right

pub type Bitmap { pub readonly width: Size, pub readonly rows: Size, pixels: List<List<Bool>> }
  claim @pixels.size == 2 * @rows and every row in @pixels { row.size == @width }

pub spec fn Run.covers(self, x: Int, y: Int) -> Bool { y == @y and @left <= x < @right }

pub spec fn Bitmap.is_inked(self, x: Int, y: Int) -> Bool {
  0 <= y < @pixels.size and 0 <= x < @pixels[y].size and @pixels[y][x]
}

// Whether the picture has ink at just the pixels that `inks` picks.
pub spec fn Bitmap.shows(self, inks: fn(Int, Int) -> Bool) -> Bool {
  every x: Int {
    every y: Int { @is_inked(x, y) == inks(x, y) }
  }
}

// Whether this is the `earlier` picture with those pixels added.
pub spec fn Bitmap.adds_to(self, earlier: Bitmap, inks: fn(Int, Int) -> Bool) -> Bool {
  @width == earlier.width
    and @rows == earlier.rows
    and @shows((x, y) => earlier.is_inked(x, y) or inks(x, y))
}

// A blank picture that covers this many columns and rows of text.
pub fn Bitmap.new(columns: Size, rows: Size) -> Bitmap {
  claim result.width == columns and result.rows == rows and result.shows((_, _) => false)

  Bitmap { width: columns, rows, pixels: List.filled(2 * rows, List.filled(columns, false)) }
}

pub fn Bitmap.fill(edit self, left: Int, top: Int, width: Int, height: Int) {
  claim @adds_to(old self, (x, y) => left <= x < left + width and top <= y < top + height)

  for row in top..top + height {
    spec earlier = self
    for column in left..left + width {
      invariant @adds_to(earlier, (x, y) => left <= x < column and y == row)

      @pixels[row][column] = true
    }
  }
}

pub fn Bitmap.runs(self) -> List<Run> {
  claim every run in result { run.right <= @width and run.y < 2 * @rows }
  claim @shows((x, y) => any_covers(result, x, y))

  var runs = List<Run>()
  for y, row in @pixels {
    // The rows above are done. In this one, the ink from `left` on is waiting for its run to end.
    invariant @is_traced(runs, 0, y)

    var left = 0
    for x, is_inked in row {
      invariant 0 <= left <= x and every at in left..x { row[at] }
      invariant @is_traced(runs, left, y) and (left == x or (x < row.size and row[x]))

      if not is_inked {
        left = x + 1
      } else if x + 1 == row.size or not row[x + 1] {
        runs.push(Run { y, left, right: x + 1 })
        left = x + 1
      }
    }
  }

  runs
}

pub spec fn any_covers(runs: [Run], x: Int, y: Int) -> Bool {
  any run in runs { run.covers(x, y) }
}

// Whether the runs have just the ink that comes before this pixel, in reading order.
spec fn Bitmap.is_traced(self, runs: [Run], column: Int, row: Int) -> Bool {
  every x: Int {
    every y: Int {
      any_covers(runs, x, y) == (@is_inked(x, y) and (y < row or (y == row and x < column)))
    }
  }
}

table half_blocks(upper: Bool, lower: Bool) -> Char {
  false | false => ' '
  true  | false => '▀'
  false | true  => '▄'
  true  | true  => '█'
}

// The character that shows the two pixels at this column and row of text.
pub fn Bitmap.cell(self, column: Size, row: Size) -> Char {
  half_blocks(@pixels[2 * row][column], @pixels[2 * row + 1][column])
}

// The picture as rows of text, each of its full width.
pub fn Bitmap.lines(self) -> List<Text> {
  List.filled_by(
    @rows,
    row => Text.from_chars(List.filled_by(@width, column => @cell(column, row))),
  )
}

test "two rows of pixels make one row of text" {
  var bitmap = Bitmap.new(4, 1)
  bitmap.fill(0, 0, 2, 1)
  bitmap.fill(1, 1, 2, 1)
  expect bitmap.lines() == ["▀█▄ "]
}

test "runs are the unbroken stretches of ink" {
  var bitmap = Bitmap.new(4, 1)
  bitmap.fill(0, 1, 1, 1)
  bitmap.fill(2, 1, 2, 1)
  expect bitmap.runs() == [Run { y: 1, left: 0, right: 1 }, Run { y: 1, left: 2, right: 4 }]
}
