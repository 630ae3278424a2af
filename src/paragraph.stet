// One name, broken into lines that fit a width.
import ./alphabet { Letter }
import ./face { Face, Height }
import ./strip { Strip }

pub type Paragraph {
  pub readonly height: Height,
  // A name with no letters still has a line, for the caret to stand on.
  pub readonly lines: List<Strip>,
  // Whether a word was too wide, and had to carry on on the next line.
  pub readonly is_chopped: Bool,
}
  claim @lines.size >= 1 and every line in @lines { line.rows == @height }

// The blank rows between two lines. Short letters make do with the half row above each of them.
fn Paragraph.leading(self) -> Size { (@height + 3) / 8 }

// The row at which a line begins, counting from the top of the paragraph.
pub fn Paragraph.line_top(self, line: Size) -> Size { line * (@height + @leading()) }

// A name on several lines has its leading below the last one too, so that the next act is always
// farther from it than its own lines are from each other.
pub fn Paragraph.rows(self) -> Size {
  if @lines.size == 1 { @height } else { @line_top(@lines.size) }
}

// Whether any word is wider than this, or was chopped because it would have been.
pub fn Paragraph.is_wider_than(self, width: Int) -> Bool {
  @is_chopped or @lines.any(line => line.width > width)
}

// Letters on different lines can't overwrite one another, since the lines share no rows.
pub proof fn lines_are_apart(paragraph: Paragraph, upper: Size, lower: Size) {
  require upper < lower < paragraph.lines.size
  claim paragraph.line_top(upper) + paragraph.height <= paragraph.line_top(lower)
  claim paragraph.line_top(lower) + paragraph.height <= paragraph.rows()
}

pub spec fn Paragraph.letters(self) -> [Letter] { letters_of(@lines) }

spec fn letters_of(lines: [Strip]) -> [Letter] {
  lines.flat_map(line => line.placed.map(each => each.glyph.letter))
}

// Breaks the name into as few lines as it can.
pub fn wrap(name: [Letter], face: Face, width: Int) -> Paragraph {
  claim result.height == face.height and result.letters() == name

  var lines = List<Strip>(), start = 0, is_chopped = false
  while start < name.size or lines.is_empty() {
    invariant letters_of(lines) == name[..start]

    end = line_end(name, start, face, width)
    lines.push(face.set(name[start..end]))
    if end < name.size and not may_break_before(name, end) { is_chopped = true }
    start = end
  }

  Paragraph { height: face.height, lines, is_chopped }
}

// Like `wrap`, but evens the lines out, so that a short word isn't left alone on the last one.
pub fn wrap_evenly(name: [Letter], face: Face, width: Int) -> Paragraph {
  claim result.height == face.height and result.letters() == name

  var best = wrap(name, face, width)
  if best.lines.size == 1 or best.is_chopped { return best }

  // This looks for the least width that needs no more lines.
  var too_narrow = 0, wide_enough = width
  while wide_enough - too_narrow > 1 {
    middle = (too_narrow + wide_enough) / 2
    trial = wrap(name, face, middle)
    if trial.is_chopped or trial.lines.size > best.lines.size {
      too_narrow = middle
    } else {
      (best, wide_enough) = (trial, middle)
    }
  }

  best
}

// Where the line that begins at `start` ends. It takes at least one letter, if there is one.
fn line_end(name: [Letter], start: Size, face: Face, width: Int) -> Size {
  require start <= name.size
  claim start <= result <= name.size

  var line = face.set([]), last_break: Size? = none
  for at in start..name.size {
    if at > start and may_break_before(name, at) { last_break = at }
    line.add(face.glyph(name[at]))
    if line.width > width and at > start { return last_break else at }
  }

  name.size
}

// A line may end after a space, or after a hyphen that has three letters on each side. So
// SLEATER-KINNEY can be broken, but not A-HA.
fn may_break_before(name: [Letter], at: Size) -> Bool {
  if name[at].is_space() { return false }
  if name[at - 1].is_space() { return true }
  name[at - 1].symbol is :hyphen
    and 4 <= at <= name.size - 3
    and not name[at - 4..at + 3].any(letter => letter.is_space())
}
