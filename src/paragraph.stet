// One name, broken into lines that fit a width.
part proofs/paragraph

import ./alphabet { Letter }
import ./face { Face, Height, part_is_no_wider }
import ./strip { Strip }

pub type Paragraph {
  pub readonly height: Height,
  // A name with no letters still has a line, for the caret to stand on.
  pub readonly lines: List<Strip>,
  // Whether a word was too wide, and had to carry on on the next line.
  pub readonly is_chopped: Bool,
}
  claim @lines.size >= 1 and every line in @lines { line.rows == @height }
  // Unless it says that it's chopped, each line begins where a new line may.
  claim @is_chopped or has_fair_breaks(letters_of(@lines), @lines)

// The blank rows between two lines. Short letters make do with the half row above each of them.
fn Paragraph.leading(self) -> Size { (@height + 3) / 8 }

// The rows from the top of one line to the top of the next.
pub fn Paragraph.pitch(self) -> Size { @height + @leading() }

// The row at which a line begins, counting from the top of the paragraph.
pub fn Paragraph.line_top(self, line: Size) -> Size { line * @pitch() }

// A name on several lines has its leading below the last one too, so that the next act is always
// farther from it than its own lines are from each other.
pub fn Paragraph.rows(self) -> Size {
  if @lines.size == 1 { @height } else { @line_top(@lines.size) }
}

// Whether any word is wider than this, or was chopped because it would have been.
pub fn Paragraph.is_wider_than(self, width: Int) -> Bool {
  @is_chopped or @lines.any(line => line.width > width)
}

pub spec fn Paragraph.letters(self) -> [Letter] { letters_of(@lines) }

// Whether each letter has this face's shape for it.
pub spec fn Paragraph.is_set_in(self, face: Face) -> Bool {
  every line in @lines {
    face.has_set(line.placed.map(each => each.glyph.letter), line)
  }
}

spec fn letters_of(lines: [Strip]) -> [Letter] {
  lines.flat_map(line => line.placed.map(each => each.glyph.letter))
}

// **No better breaks.** If any breaks keep the name within the width, these do, in no more lines.
pub spec fn Paragraph.has_best_breaks(self, name: [Letter], face: Face, width: Int) -> Bool {
  every ends: List<Size> {
    if can_end_at(ends, name, face, width) {
      not @is_wider_than(width) and @lines.size <= ends.size
    }
  }
}

// Whether the name can be set on lines that end at these places, with each line within the width.
pub spec fn can_end_at(ends: [Size], name: [Letter], face: Face, width: Int) -> Bool {
  ends.last() == name.size and every i, end in ends {
    is_a_line(name, if i == 0 { 0 } else { ends[i - 1] }, end, face, width)
  }
}

spec fn is_a_line(name: [Letter], start: Int, end: Int, face: Face, width: Int) -> Bool {
  0 <= start <= end <= name.size
    and (end == name.size or (start < end and is_a_break(name, end)))
    and any line: Strip { face.has_set(name[start..end], line) and line.width <= width }
}

spec fn has_fair_breaks(name: [Letter], lines: [Strip]) -> Bool {
  every i in 1..lines.size { is_a_break(name, letters_of(lines[..i]).size) }
}

// The places where NOTES.md lets a new line begin.
spec fn is_a_break(name: [Letter], at: Int) -> Bool {
  if not (1 <= at < name.size) or name[at].symbol is :space { return false }
  name[at - 1].symbol is :space
    or (name[at - 1].symbol is :hyphen
      and every i in at - 4..at + 3 { 0 <= i < name.size and name[i].symbol is not :space })
}

// Breaks the name into as few lines as it can.
pub fn wrap(name: [Letter], face: Face, width: Int) -> Paragraph {
  claim result.height == face.height and result.letters() == name
  claim result.is_set_in(face)
  claim every line in result.lines { line.width <= width or line.placed.size <= 1 }
  claim result.has_best_breaks(name, face, width)

  var lines = List<Strip>(), start = 0, is_chopped = false
  while start < name.size or lines.is_empty() {
    invariant letters_of(lines) == name[..start]
    invariant lines.is_empty() == (start == 0) or name.is_empty()
    invariant is_chopped or has_fair_breaks(name, lines)
    invariant is_chopped or start == 0 or start == name.size or is_a_break(name, start)
    invariant every ends: List<Size> {
      if can_end_at(ends, name, face, width) {
        not is_chopped
          and is_ahead_of(ends, lines.size, start)
          and every line in lines { line.width <= width }
      }
    }

    end = line_end(name, start, face, width)
    lines.push(face.set(name[start..end]))
    prove every ends: List<Size> {
      if can_end_at(ends, name, face, width) {
        lines[lines.size - 1].width <= width
          and is_ahead_of(ends, lines.size, end)
          and (end == name.size or is_a_break(name, end))
      }
    } by {
      stays_ahead(ends, name, face, width, lines.size - 1, start, end, lines[lines.size - 1])
    }

    if end < name.size and not may_break_before(name, end) { is_chopped = true }
    start = end
  }

  Paragraph { height: face.height, lines, is_chopped }
}

// Like `wrap`, but evens the lines out, so that a short word isn't left alone on the last one.
pub fn wrap_evenly(name: [Letter], face: Face, width: Int) -> Paragraph {
  claim result.height == face.height and result.letters() == name
  claim result.is_set_in(face)
  claim every line in result.lines { line.width <= width or line.placed.size <= 1 }
  claim result.has_best_breaks(name, face, width)

  // Evening the lines out never costs a line, or makes one too wide.
  claim result.lines.size <= wrap(name, face, width).lines.size
  claim result.is_wider_than(width) == wrap(name, face, width).is_wider_than(width)

  var best = wrap(name, face, width)
  if best.lines.size == 1 or best.is_wider_than(width) { return best }

  // This looks for the least width that needs no more lines.
  var too_narrow = 0, wide_enough = width
  while wide_enough - too_narrow > 1 {
    middle = (too_narrow + wide_enough) / 2
    trial = wrap(name, face, middle)
    if trial.is_wider_than(width) or trial.lines.size > best.lines.size {
      too_narrow = middle
    } else {
      (best, wide_enough) = (trial, middle)
    }
  }

  best
}

// Where the line that begins at `start` ends. It takes at least one letter, if there is one.
fn line_end(name: [Letter], start: Size, face: Face, width: Int) -> Size {
  require start <= name.size
  claim start <= result <= name.size and (result > start or start == name.size)

  // The line is within the width, unless it has just one letter.
  claim every line: Strip {
    if face.has_set(name[start..result], line) { line.width <= width or result <= start + 1 }
  }

  claim is_farthest(name, face, width, start, result)

  var line = face.set([]), last_break: Size? = none
  for at in start..name.size {
    invariant face.has_set(name[start..at], line) and (line.width <= width or at <= start + 1)
    invariant if last_break is some(place) { start < place < at and is_a_break(name, place) }
    invariant every stop in start + 2..at + 1 {
      every piece: Strip {
        if face.has_set(name[start..stop], piece) { piece.width <= width }
      }
    }

    invariant every place in start + 1..at {
      if is_a_break(name, place) { last_break is some(latest) and latest >= place }
    }

    if at > start and may_break_before(name, at) { last_break = at }
    line.add(face.glyph(name[at]))
    prove every from in 0..start + 1 {
      every end in at + 1..name.size + 1 {
        if is_a_line(name, from, end, face, width) { line.width <= width }
      }
    } by {
      part_is_no_wider(face, name, from, start, at + 1, end)
    }

    proof part_is_no_wider(face, name, start, start, at + 1, at + 1)
    if line.width > width and at > start { return last_break else at }
  }

  name.size
}

// A line may end after a space, or after a hyphen that has three letters on each side. So
// SLEATER-KINNEY can be broken, but not A-HA.
fn may_break_before(name: [Letter], at: Size) -> Bool {
  claim result == is_a_break(name, at)

  if name[at].is_space() { return false }
  if name[at - 1].is_space() { return true }
  name[at - 1].symbol is :hyphen
    and 4 <= at <= name.size - 3
    and not name[at - 4..at + 3].any(letter => letter.is_space())
}
