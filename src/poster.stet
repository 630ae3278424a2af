// Lays the acts out on a sheet, each on lines of its own, in the order they were typed.
import ./bill { Act, Billing }
import ./bitmap { Bitmap }
import ./face { Cut, Face, Height }
import ./paragraph { Paragraph }
import ./sizing { rows_between_acts }
import ./strip { Strip }

// The smallest sheet has room for any one letter, and for saying that the rest don't fit.
pub const min_columns = 16
pub const min_rows = 5

// A sheet's size includes its border.
pub data Sheet { columns: Size, rows: Size } where columns >= min_columns and rows >= min_rows

// The space for lettering. There's a blank column inside the border on each side.
fn Sheet.inner_columns(self) -> Size { @columns - 4 }

fn Sheet.inner_rows(self) -> Size { @rows - 2 }

// One act's lettering, which begins at row `top` of the sheet.
pub data Block { billing: Billing, top: Size, paragraph: Paragraph }

pub fn Block.bottom(self) -> Size { @top + @paragraph.rows() }

pub fn Block.line_top(self, line: Size) -> Size { @top + @paragraph.line_top(line) }

pub type Poster { pub readonly sheet: Sheet, pub readonly blocks: List<Block> }
  // No two acts share a row, so their letters can't overwrite one another.
  claim every j in 0..@blocks.size {
    every i in 0..j {
      @blocks[i].top + @blocks[i].paragraph.rows() < @blocks[j].top
    }
  }

  claim every block in @blocks { block.top >= 1 }

pub fn lay_out(acts: [Act], sheet: Sheet) -> Poster {
  // **Nothing is dropped.** Each act's lines spell its name, whether or not the names fit.
  claim result.sheet == sheet and result.blocks.size == acts.size
  claim every i in 0..acts.size { result.blocks[i].paragraph.letters() == acts[i].name }

  // **Billing.** Equal billing means equal height, and nobody is taller than a headliner, or
  // shorter than support.
  claim every i in 0..acts.size {
    every j in 0..acts.size {
      if acts[i].billing == acts[j].billing { result.height_of(i) == result.height_of(j) }
    }
  }

  claim every i in 0..acts.size {
    every j in 0..acts.size {
      if acts[i].billing is :headliner or acts[j].billing is :support {
        result.height_of(i) >= result.height_of(j)
      }
    }
  }

  columns = sheet.inner_columns()
  heights = sizing.choose(acts, columns, sheet.inner_rows())
  widest = acts.map(act => widest_cut(act, heights.of(act.billing), columns))
  limits = Billing.all.map(billing => cut_limit(billing, acts, widest))
  paragraphs = List.filled_by(acts.size, i => {
    limit = min(Int(widest[i]), limits[Int(acts[i].billing)])
    paragraph.wrap_evenly(acts[i].name, face_up_to(limit, heights.of(acts[i].billing)), columns)
  })

  tops = spread(paragraphs.map(each => each.rows()), sheet.inner_rows())
  blocks = List.filled_by(acts.size, i => Block {
    billing: acts[i].billing,
    top: 1 + tops[i],
    paragraph: paragraphs[i],
  })

  Poster { sheet, blocks }
}

spec fn Poster.height_of(self, act: Int) -> Int { @blocks[act].paragraph.height }

// The widest cut in which the act needs no more lines than it does in the narrowest.
fn widest_cut(act: Act, height: Height, columns: Int) -> Cut {
  faces = face.faces(height)
  var widest = faces[0].cut
  if faces.size == 1 { return widest }

  lines = sizing.condensed(act, height, columns).lines.size
  for wider in faces[1..] {
    trial = paragraph.wrap(act.name, wider, columns)
    if trial.is_wider_than(columns) or trial.lines.size > lines { break }
    widest = wider.cut
  }

  widest
}

// Wide, heavy letters would outshout taller ones that are condensed. So an act's cut is no wider
// than that of any act billed above it. This returns a position in the list of cuts.
fn cut_limit(billing: Billing, acts: [Act], widest: [Cut]) -> Int {
  var limit = Cut.all.size - 1
  for i, act in acts {
    if act.billing.rank > billing.rank { limit = min(limit, Int(widest[i])) }
  }

  limit
}

// The widest face of this height that's within the limit, or else its narrowest.
fn face_up_to(limit: Int, height: Height) -> Face {
  claim result.height == height

  faces = face.faces(height)
  faces.last_where(each => Int(each.cut) <= limit) else faces[0]
}

// Stacks things of these heights, and returns the row at which each begins. The rows left over are
// shared among the gaps above, between and below them.
fn spread(heights: [Size], rows: Size) -> List<Size> {
  claim result.size == heights.size
  claim every j in 0..heights.size {
    every i in 0..j { result[i] + heights[i] < result[j] }
  }

  gaps = heights.size + 1
  spare = max(rows - heights.sum() - (heights.size - 1) * rows_between_acts, 0)
  var tops = List<Size>(), next = 0
  for i, height in heights {
    invariant every k in 0..i { tops[k] + heights[k] < next }

    top = next + spare * (i + 1) / gaps - spare * i / gaps
    tops.push(top)
    next = top + height + rows_between_acts
  }

  tops
}

// Lines are centered.
pub fn Poster.line_left(self, line: Strip) -> Int { (@sheet.columns - line.width) / 2 }

// When the names don't fit, the poster runs on past the end of its sheet.
pub fn Poster.rows(self) -> Size {
  if @blocks.last() is some(last) { max(@sheet.rows, last.bottom() + 1) } else { @sheet.rows }
}

pub type Misfit = too_wide | too_tall(extra_rows: Size)

pub fn Poster.misfit(self) -> Misfit? {
  // **An honest fit.** There's no misfit exactly when every word is whole and inside the border.
  claim (result is none) == every block in @blocks {
    not block.paragraph.is_chopped
      and block.top + block.paragraph.rows() < @sheet.rows
      and every line in block.paragraph.lines { line.width + 4 <= @sheet.columns }
  }

  if @blocks.any(block => block.paragraph.is_wider_than(@sheet.inner_columns())) {
    return :too_wide
  }

  if @rows() > @sheet.rows { :too_tall(@rows() - @sheet.rows) } else { none }
}

// All of the lettering, without the border.
pub fn Poster.picture(self) -> Bitmap {
  var picture = Bitmap.new(@sheet.columns, @rows())
  for block in @blocks {
    for index, line in block.paragraph.lines {
      line.paint(edit picture, @line_left(line), block.line_top(index))
    }
  }

  picture
}
