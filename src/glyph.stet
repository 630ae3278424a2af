// A letter as it's drawn at one size.
import ./alphabet { Letter }
import ./bitmap { Bitmap, Run }

// A glyph's box is `width` columns by `rows` rows of text.
pub type Glyph {
  pub readonly letter: Letter,
  pub readonly width: Size,
  pub readonly rows: Size,
  pub readonly runs: List<Run>,
}
  // The top row of pixels is blank, to keep the letter clear of the line above.
  where runs.all(run => run.y >= 1)
  // All of the ink is inside the box.
  claim every run in @runs { run.right <= @width and run.y < 2 * @rows }

pub fn Glyph.new(letter: Letter, picture: Bitmap) -> Glyph {
  claim result.letter == letter and result.rows == picture.rows and result.width == picture.width
  claim picture.shows((x, y) => bitmap.any_covers(result.runs, x, y))

  // allow(slow-guard): finding the runs costs far more than checking them.
  Glyph { letter, width: picture.width, rows: picture.rows, runs: picture.runs() }
}

pub fn Glyph.is_blank(self) -> Bool { @runs.is_empty() }
