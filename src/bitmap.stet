// Pictures made of pixels. A character cell holds two pixels, one above the other, which makes a
// pixel roughly square.

// The pixels of row `y` from `left` up to, but not including, `right`.
pub data Run { y: Size, left: Size, right: Size } where left < right

pub type Bitmap { pub readonly width: Size, pub readonly rows: Size, pixels: List<List<Bool>> }
  claim @pixels.size == 2 * @rows and every row in @pixels { row.size == @width }

// A blank picture that covers this many columns and rows of text.
pub fn Bitmap.new(columns: Size, rows: Size) -> Bitmap {
  Bitmap { width: columns, rows, pixels: List.filled(2 * rows, List.filled(columns, false)) }
}

pub fn Bitmap.fill(edit self, left: Int, top: Int, width: Int, height: Int) {
  for y in top..top + height {
    for x in left..left + width { @pixels[y][x] = true }
  }
}

pub fn Bitmap.runs(self) -> List<Run> {
  claim every run in result { run.right <= @width and run.y < 2 * @rows }

  var runs = List<Run>()
  for y, row in @pixels {
    var left = 0
    for x, is_inked in row {
      if not is_inked {
        left = x + 1
      } else if x + 1 == row.size or not row[x + 1] {
        runs.push(Run { y, left, right: x + 1 })
      }
    }
  }

  runs
}

table cell(upper: Bool, lower: Bool) -> Char {
  false | false => ' '
  true  | false => '▀'
  false | true  => '▄'
  true  | true  => '█'
}

// The picture as rows of text, each of its full width.
pub fn Bitmap.lines(self) -> List<Text> {
  List.filled_by(@rows, row => {
    var line = ""
    for x in 0..@width {
      line.push_char(cell(@pixels[2 * row][x], @pixels[2 * row + 1][x]))
    }

    line
  })
}

test "two rows of pixels make one row of text" {
  var bitmap = Bitmap.new(4, 1)
  bitmap.fill(0, 0, 2, 1)
  bitmap.fill(1, 1, 2, 1)
  expect bitmap.lines() == ["▀█▄ "]
}

test "runs are the unbroken stretches of ink" {
  var bitmap = Bitmap.new(4, 1)
  bitmap.fill(0, 1, 1, 1)
  bitmap.fill(2, 1, 2, 1)
  expect bitmap.runs() == [Run { y: 1, left: 0, right: 1 }, Run { y: 1, left: 2, right: 4 }]
}
