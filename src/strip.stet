// One line of lettering. Each new letter slides to the left until its outline is a small gap away
// from the outlines of those before it, so the arm of a T can hang over the foot of an L.
import ./alphabet { Letter }
import ./bitmap { Bitmap }
import ./glyph { Glyph }

// The pixels of paper to leave between two letters.
pub type Gap = Int where 1 <= it <= 4

pub data Placed { left: Size, glyph: Glyph }

pub fn Placed.right(self) -> Int { @left + @glyph.width }

// Whether this letter has a stroke at this pixel of its strip.
pub spec fn Placed.inks(self, x: Int, y: Int) -> Bool {
  bitmap.any_covers(@glyph.runs, x - @left, y)
}

pub type Strip {
  pub readonly rows: Size,
  pub readonly gap: Gap,
  pub readonly placed: List<Placed> = [],
  // Spaces at the end don't count toward the width.
  pub readonly width: Size = 0,
  // For each row of pixels, the first column that a new letter may ink. It remembers every letter,
  // since one that's narrow doesn't shield the one before it.
  free_from: List<Size>,
}
  // **No overwriting.** No two letters share a pixel, or even touch at a corner.
  claim every j in 0..@placed.size {
    every i in 0..j { is_clear_of(@placed[i], @placed[j]) }
  }

  // All of the ink is inside the strip.
  claim every each in @placed {
    each.glyph.rows == @rows and (each.glyph.is_blank() or each.right() <= @width)
  }

  // **Nestling.** Each letter keeps the gap, and has slid as far as the gap and its tuck allow.
  claim every j in 0..@placed.size {
    @placed[j].left >= tuck_limit(@placed, j, @gap)
      and every i in 0..j { keeps_gap(@placed[i], @placed[j], @gap) }
  }

  claim every j in 0..@placed.size {
    @placed[j].left == tuck_limit(@placed, j, @gap)
      or any i in 0..j { rests_against(@placed[i], @placed[j], @gap) }
  }

  // The strip is no wider than its letters.
  claim @width == 0 or any each in @placed { not each.glyph.is_blank() and each.right() == @width }

  claim @free_from.size == 2 * @rows
  claim every each in @placed { is_behind(each, @free_from, @gap) }
  claim every y, column in @free_from {
    column == 0 or any each in @placed { fences_at(each, y, column, @gap) }
  }

spec fn is_clear_of(earlier: Placed, later: Placed) -> Bool {
  every a in earlier.glyph.runs {
    every b in later.glyph.runs {
      if a.y - 1 <= b.y <= a.y + 1 { earlier.left + a.right < later.left + b.left }
    }
  }
}

spec fn keeps_gap(earlier: Placed, later: Placed, gap: Int) -> Bool {
  every a in earlier.glyph.runs {
    every b in later.glyph.runs {
      if a.y - gap <= b.y <= a.y + gap { earlier.left + a.right + gap <= later.left + b.left }
    }
  }
}

spec fn rests_against(earlier: Placed, later: Placed, gap: Int) -> Bool {
  any b in later.glyph.runs { fences_at(earlier, b.y, later.left + b.left, gap) }
}

spec fn tuck_limit(placed: [Placed], at: Int, gap: Int) -> Int {
  if not (1 <= at < placed.size) { return 0 }
  (previous, glyph) = (placed[at - 1], placed[at].glyph)
  end = previous.left + previous.glyph.width
  if previous.glyph.runs.size == 0 or glyph.runs.size == 0 { return end + gap }
  end - min(previous.glyph.width, glyph.width) / 2
}

spec fn is_behind(letter: Placed, free_from: [Size], gap: Int) -> Bool {
  every run in letter.glyph.runs {
    every y in 0..free_from.size {
      if run.y - gap <= y <= run.y + gap { letter.left + run.right + gap <= free_from[y] }
    }
  }
}

// Whether a stroke of this letter keeps row `y` clear up to exactly this column.
spec fn fences_at(letter: Placed, y: Int, column: Int, gap: Int) -> Bool {
  any run in letter.glyph.runs {
    run.y - gap <= y <= run.y + gap and letter.left + run.right + gap == column
  }
}

// Some of a line's letters, set on their own, take no more room than the whole line does.
pub proof fn part_is_no_wider(piece: Strip, whole: Strip, offset: Size) {
  require piece.gap == whole.gap and offset + piece.placed.size <= whole.placed.size
  require every i, each in piece.placed { each.glyph == whole.placed[offset + i].glyph }
  claim piece.width <= whole.width

  // By induction, no letter is farther right in the piece, since what stops it there is in the
  // whole line too.
  prove every i in 0..piece.placed.size {
    piece.placed[i].left <= whole.placed[offset + i].left
  } by {
    prove every k in 0..i {
      if rests_against(piece.placed[k], piece.placed[i], piece.gap) {
        piece.placed[i].left <= whole.placed[offset + i].left
      }
    } by {
      prove keeps_gap(whole.placed[offset + k], whole.placed[offset + i], whole.gap)
      prove piece.placed[k].left <= whole.placed[offset + k].left
    }
  }
}

pub fn Strip.new(rows: Size, gap: Gap) -> Strip {
  Strip { rows, gap, free_from: List.filled(2 * rows, 0) }
}

pub fn Strip.letters(self) -> List<Letter> { @placed.map(each => each.glyph.letter) }

// Outlines that have no rows in common, such as an apostrophe and a period, would slide past each
// other. So a letter tucks in by at most half of the narrower one, and never into a space.
fn Strip.deepest_tuck(self, glyph: Glyph) -> Size {
  previous = @placed.last() else return 0
  if previous.glyph.is_blank() or glyph.is_blank() { return previous.right() + @gap }
  previous.right() - min(previous.glyph.width, glyph.width) / 2
}

// The column at which this glyph would come to rest.
pub fn Strip.resting_place(self, glyph: Glyph) -> Size {
  require glyph.rows == @rows
  claim every run in glyph.runs { result + run.left >= @free_from[run.y] }
  claim result >= @deepest_tuck(glyph)
  claim result == @deepest_tuck(glyph)
    or any run in glyph.runs { result + run.left == @free_from[run.y] }

  var left = @deepest_tuck(glyph)
  for run in glyph.runs { left = max(left, @free_from[run.y] - run.left) }
  left
}

pub fn Strip.add(edit self, take glyph: Glyph) {
  require glyph.rows == @rows
  claim @rows == old @rows and @letters() == (old self).letters() + [(old glyph).letter]
  claim @gap == old @gap and @placed.size == (old @placed).size + 1
  claim (old @placed).is_prefix_of(@placed) and @placed[@placed.size - 1].glyph == old glyph

  letter = Placed { left: @resting_place(glyph), glyph }
  fence_off(edit @free_from, letter, @gap)
  if not letter.glyph.is_blank() { @width = max(@width, letter.right()) }
  @placed.push(letter)
}

// Keeps later letters `gap` pixels away from this one, above and below it as well as beside it.
fn fence_off(edit free_from: List<Size>, letter: Placed, gap: Gap) {
  claim free_from.size == (old free_from).size and is_behind(letter, free_from, gap)
  claim every y in 0..free_from.size { free_from[y] >= (old free_from)[y] }
  claim every y, column in free_from {
    column == (old free_from)[y] or fences_at(letter, y, column, gap)
  }

  for run in letter.glyph.runs {
    for y in max(run.y - gap, 0)..min(run.y + gap + 1, free_from.size) {
      free_from[y] = max(free_from[y], letter.left + run.right + gap)
    }
  }
}

pub spec fn Strip.inks(self, x: Int, y: Int) -> Bool {
  any each in @placed { each.inks(x, y) }
}

// Paints the strip with its top left corner at this column and row of text.
pub fn Strip.paint(self, edit picture: Bitmap, column: Int, row: Int) {
  claim picture.adds_to(old picture, (x, y) => @inks(x - column, y - 2 * row))

  for each in @placed {
    spec earlier = picture
    for j, run in each.glyph.runs {
      invariant picture.adds_to(earlier, (x, y) => any k in 0..j {
        each.glyph.runs[k].covers(x - column - each.left, y - 2 * row)
      })

      picture.fill(column + each.left + run.left, 2 * row + run.y, run.right - run.left, 1)
    }
  }
}
