// Lays the acts out on a sheet, each on lines of its own, in the order they were typed, with
// any small print above and below them.
part proofs/poster

import ./bill { Act, Billing }
import ./bitmap { Bitmap }
import ./face { Cut, Face, Height }
import ./paragraph { Paragraph }
import ./sizing { Heights, rows_between_acts }
import ./small_print { Row, SmallPrint }
import ./strip { Strip }

// The smallest sheet has room for any one letter, and for saying that the rest don't fit.
pub const min_columns = 16
pub const min_rows = 5

// A sheet's size includes its border.
pub data Sheet { columns: Size, rows: Size } where columns >= min_columns and rows >= min_rows

// The space for lettering. There's a blank column inside the border on each side.
fn Sheet.inner_columns(self) -> Size { @columns - 4 }

fn Sheet.inner_rows(self) -> Size { @rows - 2 }

// One act's lettering, which begins at row `top` of the sheet.
pub data Block { billing: Billing, top: Size, face: Face, paragraph: Paragraph }

pub fn Block.bottom(self) -> Size { @top + @paragraph.rows() }

pub fn Block.line_top(self, line: Size) -> Size { @top + @paragraph.line_top(line) }

// The rows that a head or a foot takes from the names, with the blank one that parts them.
fn room_for(rows: [Row]) -> Size {
  if rows.is_empty() { 0 } else { rows.size + 1 }
}

pub type Poster {
  pub readonly sheet: Sheet,
  pub readonly head: List<Row>,
  pub readonly blocks: List<Block>,
  pub readonly foot: List<Row>,
}
  // No two acts share a row, so their letters can't overwrite one another.
  claim every j in 0..@blocks.size {
    every i in 0..j {
      @blocks[i].top + @blocks[i].paragraph.rows() < @blocks[j].top
    }
  }

  // Fit or no fit, each act is below the head, and each line is between the side borders.
  claim every block in @blocks {
    block.top >= 1 + room_for(@head)
      and every line in block.paragraph.lines { line.width + 4 <= @sheet.columns }
  }

  claim every row in @head { row.chars.size + 4 <= @sheet.columns }
  claim every row in @foot { row.chars.size + 4 <= @sheet.columns }

pub fn lay_out(acts: [Act], sheet: Sheet, print: SmallPrint) -> Poster {
  // **Nothing is dropped.** Each act's lines spell its name, whether or not the names fit.
  claim result.sheet == sheet and result.blocks.size == acts.size
  claim every i in 0..acts.size { result.blocks[i].paragraph.letters() == acts[i].name }
  claim every i in 0..acts.size { result.blocks[i].billing == acts[i].billing }

  // Nor is any of the small print, whether or not it fits.
  claim small_print.are_rows_of(result.head, print.head, sheet.columns - 4)
  claim small_print.are_rows_of(result.foot, print.foot, sheet.columns - 4)

  // **One face for each act.** Every letter has that face's shape for it.
  claim every block in result.blocks {
    any face: Face { block.paragraph.is_set_in(face) }
  }

  // **No false alarm.** If the names fit in the smallest letters, broken in any way that's allowed,
  // in the rows that the small print leaves, then they fit as they're laid out.
  claim every breaks: List<List<Size>> {
    if fits_in_smallest_letters(
      acts,
      sheet,
      room_for(result.head) + room_for(result.foot),
      breaks,
    ) {
      result.names_fit()
    }
  }

  // Names that don't fit are all in the smallest letters.
  claim result.names_fit()
    or every block in result.blocks { block.paragraph.is_set_in(face.smallest) }

  // **Billing.** Equal billing means equal height, and nobody is taller than a headliner, or
  // shorter than support.
  claim every i in 0..acts.size {
    every j in 0..acts.size {
      if acts[i].billing == acts[j].billing { result.height_of(i) == result.height_of(j) }
    }
  }

  claim every i in 0..acts.size {
    every j in 0..acts.size {
      if acts[i].billing is :headliner or acts[j].billing is :support {
        result.height_of(i) >= result.height_of(j)
      }
    }
  }

  columns = sheet.inner_columns()
  (head, foot) = (small_print.wrap(print.head, columns), small_print.wrap(print.foot, columns))
  taken = room_for(head) + room_for(foot)
  rows_left = max(sheet.inner_rows() - taken, 0)
  heights = sizing.choose(acts, columns, rows_left)
  faces = choose_faces(acts, heights, columns)
  paragraphs =
    List.filled_by(acts.size, i => paragraph.wrap_evenly(acts[i].name, faces[i], columns))
  rows = paragraphs.map(each => each.rows())
  proof large_letters_leave_room(acts, heights, faces, paragraphs, rows, sheet, taken)
  proof small_letters_leave_room(acts, faces, paragraphs, rows, sheet, taken)

  tops = spread(rows, rows_left)
  blocks = List.filled_by(acts.size, i => Block {
    billing: acts[i].billing,
    top: 1 + room_for(head) + tops[i],
    face: faces[i],
    paragraph: paragraphs[i],
  })

  Poster { sheet, head, blocks, foot }
}

spec fn Poster.height_of(self, act: Int) -> Int { @blocks[act].paragraph.height }

// Every word is whole, and every line is inside the border.
pub spec fn Poster.fits(self) -> Bool {
  @names_fit()
    and (every row in @head { not row.is_chopped })
    and (every row in @foot { not row.is_chopped })
}

// The same of the names, which have to leave room for the small print.
spec fn Poster.names_fit(self) -> Bool {
  room_for(@head) + room_for(@foot) < @sheet.rows and every block in @blocks {
    not block.paragraph.is_chopped
      and block.top + block.paragraph.rows() + room_for(@foot) < @sheet.rows
      and every line in block.paragraph.lines { line.width + 4 <= @sheet.columns }
  }
}

// `breaks` says where the lines of each name end. A line takes three rows, each act is followed by
// a blank row or the bottom border, and the top border takes one more. `taken` is the small
// print's rows.
spec fn fits_in_smallest_letters(
  acts: [Act],
  sheet: Sheet,
  taken: Int,
  breaks: [List<Size>],
) -> Bool {
  breaks.size == acts.size
    and breaks.sum(ends => 3 * ends.size + 1) + 1 + taken <= sheet.rows
    and every i, act in acts {
      paragraph.can_end_at(breaks[i], act.name, face.smallest, sheet.columns - 4)
    }
}

// A face for each act, of its billing's height, that takes no more room than the narrowest would.
fn choose_faces(acts: [Act], heights: Heights, columns: Int) -> List<Face> {
  claim result.size == acts.size
  claim every i, act in acts {
    result[i].height == heights.of(act.billing)
      and (result[i].height != face.shortest or result[i] == face.smallest)
  }

  claim every i, act in acts { is_as_compact(act, result[i], columns) }

  widest = acts.map(act => widest_cut(act, heights.of(act.billing), columns))
  limits = Billing.all.map(billing => cut_limit(billing, acts, widest))
  List.filled_by(acts.size, i => {
    limit = min(Int(widest[i]), limits[Int(acts[i].billing)])
    face_up_to(limit, heights.of(acts[i].billing))
  })
}

// The widest cut in which the act needs no more lines than it does in the narrowest.
fn widest_cut(act: Act, height: Height, columns: Int) -> Cut {
  claim every each in face.faces(height) {
    if Int(each.cut) <= Int(result) { is_as_compact(act, each, columns) }
  }

  claim Int(result) >= Int(face.faces(height)[0].cut)

  faces = face.faces(height)
  var widest = faces[0].cut
  if faces.size == 1 { return widest }

  lines = sizing.condensed(act, height, columns).lines.size
  for wider in faces[1..] {
    trial = paragraph.wrap(act.name, wider, columns)
    if trial.is_wider_than(columns) or trial.lines.size > lines { break }
    widest = wider.cut
  }

  widest
}

// Wide, heavy letters would outshout taller ones that are condensed. So an act's cut is no wider
// than that of any act billed above it. This returns a position in the list of cuts.
fn cut_limit(billing: Billing, acts: [Act], widest: [Cut]) -> Int {
  var limit = Cut.all.size - 1
  for i, act in acts {
    if act.billing.rank > billing.rank { limit = min(limit, Int(widest[i])) }
  }

  limit
}

// The widest face of this height that's within the limit, or else its narrowest.
fn face_up_to(limit: Int, height: Height) -> Face {
  claim result.height == height and face.faces(height).has(result)
  claim Int(result.cut) <= limit or result == face.faces(height)[0]

  faces = face.faces(height)
  faces.last_where(each => Int(each.cut) <= limit) else faces[0]
}

// Stacks things of these heights, and returns the row at which each begins. The rows left over are
// shared among the gaps above, between and below them.
fn spread(heights: [Size], rows: Size) -> List<Size> {
  claim result.size == heights.size
  claim every j in 0..heights.size {
    every i in 0..j { result[i] + heights[i] < result[j] }
  }

  // If they fit with a row between each two, none is pushed past the end.
  claim if heights.sum() + heights.size - 1 <= rows {
    every i in 0..heights.size { result[i] + heights[i] <= rows }
  }

  gaps = heights.size + 1
  spare = max(rows - heights.sum() - (heights.size - 1) * rows_between_acts, 0)
  var tops = List<Size>(), next = 0
  for i, height in heights {
    invariant every k in 0..i { tops[k] + heights[k] < next }
    invariant next == heights[..i].sum() + i + spare * i / gaps

    top = next + spare * (i + 1) / gaps - spare * i / gaps
    tops.push(top)
    next = top + height + rows_between_acts
  }

  tops
}

// Lines are centered.
pub fn Poster.line_left(self, line: Strip) -> Int { (@sheet.columns - line.width) / 2 }

pub fn Poster.row_left(self, row: Row) -> Int { (@sheet.columns - row.chars.size) / 2 }

// When the names don't fit, the poster runs on past the end of its sheet.
pub fn Poster.rows(self) -> Size {
  bottom = if @blocks.last() is some(last) { last.bottom() } else { room_for(@head) }
  max(@sheet.rows, bottom + room_for(@foot) + 1)
}

// The head starts directly under the top border, and the foot ends directly above the bottom one.
pub const head_top = 1

pub fn Poster.foot_top(self) -> Size { @rows() - 1 - @foot.size }

// The small print that's on this row of the poster, if any is.
pub fn Poster.small_print_on(self, row: Size) -> read Row? {
  if row < @foot_top() { @head.get(row - head_top) } else { @foot.get(row - @foot_top()) }
}

pub type Misfit = too_wide | too_tall(extra_rows: Size)

pub fn Poster.misfit(self) -> Misfit? {
  // **An honest fit.** There's no misfit exactly when every word is whole and inside the border.
  claim (result is none) == @fits()

  if @blocks.any(block => block.paragraph.is_wider_than(@sheet.inner_columns())) {
    return :too_wide
  }

  if @head.any(row => row.is_chopped) or @foot.any(row => row.is_chopped) { return :too_wide }
  if @rows() > @sheet.rows { :too_tall(@rows() - @sheet.rows) } else { none }
}

// Whether one line of a block, centered on the sheet, has a stroke at this pixel.
spec fn Block.line_inks(self, line: Int, sheet: Sheet, x: Int, y: Int) -> Bool {
  strip = @paragraph.lines.get(line) else return false
  strip.inks(x - (sheet.columns - strip.width) / 2, y - 2 * (@top + line * @paragraph.pitch()))
}

spec fn Block.inks(self, sheet: Sheet, x: Int, y: Int) -> Bool {
  any line in 0..@paragraph.lines.size { @line_inks(line, sheet, x, y) }
}

// Whether any letter has a stroke at this pixel.
pub spec fn Poster.inks(self, x: Int, y: Int) -> Bool {
  any block in @blocks { block.inks(@sheet, x, y) }
}

// All of the lettering, without the border or the small print.
pub fn Poster.picture(self) -> Bitmap {
  // Each stroke is painted where the layout put it, and nothing else is.
  claim result.width == @sheet.columns and result.rows == @rows()
  claim result.shows((x, y) => @inks(x, y))

  var picture = Bitmap.new(@sheet.columns, @rows())
  for i, block in @blocks {
    invariant picture.shows((x, y) => any k in 0..i { @blocks[k].inks(@sheet, x, y) })

    spec earlier = picture
    for index, line in block.paragraph.lines {
      invariant picture.adds_to(earlier, (x, y) => any k in 0..index {
        block.line_inks(k, @sheet, x, y)
      })

      line.paint(edit picture, @line_left(line), block.line_top(index))
    }
  }

  picture
}

// One letter of one line of one act.
pub spec data LetterAt { act: Int, line: Int, letter: Int }

pub spec fn Poster.letter_inks(self, at: LetterAt, x: Int, y: Int) -> Bool {
  block = @blocks.get(at.act) else return false
  strip = block.paragraph.lines.get(at.line) else return false
  letter = strip.placed.get(at.letter) else return false
  letter.inks(
    x - (@sheet.columns - strip.width) / 2,
    y - 2 * (block.top + at.line * block.paragraph.pitch()),
  )
}

// The poster's ink is that of its letters.
pub proof fn letters_are_inked(poster: Poster, at: LetterAt, x: Int, y: Int) {
  require poster.letter_inks(at, x, y)
  claim poster.inks(x, y)
}

// **No overwriting, anywhere on the poster.** If two letters have strokes at the same pixel, or at
// pixels that touch, they are the same letter of the same line of the same act.
pub proof fn no_letters_touch(
  poster: Poster,
  first: LetterAt,
  second: LetterAt,
  x: Int,
  y: Int,
  near_x: Int,
  near_y: Int,
) {
  require x - 1 <= near_x <= x + 1 and y - 1 <= near_y <= y + 1
  require poster.letter_inks(first, x, y) and poster.letter_inks(second, near_x, near_y)
  claim first == second
}

// **Clear of the border.** Every stroke is below the top row and above the bottom one, and has a
// blank column between it and each side. That holds even if the names don't fit.
pub proof fn ink_is_inside_the_border(poster: Poster, x: Int, y: Int) {
  require poster.inks(x, y)
  claim 2 <= x < poster.sheet.columns - 2 and y >= 2
  claim if poster.rows() returns rows { y < 2 * (rows - 1) }
}

// **Clear of the small print.** No stroke is on a row of the head or the foot, or on the blank row
// that parts it from the names.
pub proof fn ink_is_clear_of_small_print(poster: Poster, x: Int, y: Int) {
  require poster.inks(x, y)
  claim poster.head.is_empty() or y >= 2 * (poster.head.size + 2)
  claim if poster.rows() returns rows {
    poster.foot.is_empty() or y < 2 * (rows - poster.foot.size - 2)
  }
}
