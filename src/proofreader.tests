// Reads a finished poster as a person would, from its text alone. It knows the alphabet's shapes,
// and nothing of the layout.
import ./alphabet { Letter }
import ./face

// A patch of ink that touches no other. Its pixels are `(y, x)`, from its own top left corner.
pub data Blot { top: Int, left: Int, height: Int, pixels: List<(Int, Int)> }

// The blots inside the border, in reading order.
pub fn blots(poster: [Text]) -> List<Blot> {
  var inked = Set<(Int, Int)>()
  for row in 1..poster.size - 1 {
    for column, char in poster[row].char_list() {
      if char is '█' | '▀' | '#' | '"' { inked.add((2 * row, column)) }
      if char is '█' | '▄' | '#' | 'm' { inked.add((2 * row + 1, column)) }
    }
  }

  var found = List<Blot>()
  for start in inked.keys() {
    if inked.has(start) { found.push(blot_of(lift(edit inked, start))) }
  }

  found.sorted_by(blot => (blot.top, blot.left))
}

// Takes away all the ink that's joined to this pixel, at a side or a corner.
fn lift(edit inked: Set<(Int, Int)>, start: (Int, Int)) -> List<(Int, Int)> {
  var lifted: List<(Int, Int)> = [start], next = 0
  _ = inked.swap_remove(start)
  while next < lifted.size {
    (y, x) = lifted[next]
    for near_y in y - 1..=y + 1 {
      for near_x in x - 1..=x + 1 {
        if inked.swap_remove((near_y, near_x)) { lifted.push((near_y, near_x)) }
      }
    }

    next += 1
  }

  lifted
}

fn blot_of(pixels: [(Int, Int)]) -> Blot {
  (ys, xs) = (pixels.map(pixel => pixel.0).sorted(), pixels.map(pixel => pixel.1).sorted())
  (top, left) = (ys[0], xs[0])
  Blot {
    top,
    left,
    height: ys[ys.size - 1] + 1 - top,
    pixels: pixels.map(((y, x)) => (y - top, x - left)).sorted(),
  }
}

// Whether this is the whole of a capital or a digit, and no more, in one of the alphabet's faces.
pub fn Blot.is_letter(self, letter: Letter) -> Bool {
  height = face.Height.of((@height + 1) / 2) else return false
  face.faces(height).any(each => {
    pixels = each.glyph(letter).runs
      .flat_map(run => List.filled_by(run.right - run.left, i => (Int(run.y), run.left + i)))
    blot_of(pixels).pixels == @pixels
  })
}
