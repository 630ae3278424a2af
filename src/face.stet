// The sizes that the alphabet comes in. Each height has a few cuts, from condensed to wide, as a
// printer's wood type does.
import ./alphabet { Letter }
import ./bitmap { Bitmap }
import ./glyph { Glyph }
import ./outlines
import ./pen { Area, Pen }
import ./small_font
import ./strip { Gap, Strip }

pub const shortest = 3
pub const tallest = 24

// A height of lettering, in rows of text.
pub type Height = Int where shortest <= it <= tallest

// An ordinary letter is `reach + stem` pixels wide, and `stem` is the thickness of its uprights. A
// cut is made in the heights `from` to `to`. They're listed from the narrowest.
pub table Cut | reach: Size | stem: Size | gap: Gap | from: Height | to: Height {
  small       | 2           | 1          | 1        | 3            | 3
  wide_4      | 3           | 1          | 1        | 4            | 7
  wide_5      | 4           | 1          | 1        | 4            | 9
  wide_6      | 4           | 2          | 1        | 5            | 13
  wide_8      | 6           | 2          | 1        | 4            | 17
  wide_10     | 8           | 2          | 1        | 6            | 8
  wide_11     | 8           | 3          | 1        | 8            | 22
  wide_13     | 10          | 3          | 2        | 7            | 24
  wide_16     | 12          | 4          | 2        | 9            | 24
  wide_21     | 16          | 5          | 2        | 12           | 24
  wide_26     | 20          | 6          | 3        | 15           | 24
  wide_34     | 26          | 8          | 3        | 19           | 24
}

pub type Face { pub readonly height: Height, pub readonly cut: Cut }

pub const smallest = Face { height: shortest, cut: :small }

// The faces of this height, from the narrowest.
pub fn faces(height: Height) -> List<Face> {
  claim every face in result { face.height == height }
  claim every j in 0..result.size {
    every i in 0..j { Int(result[i].cut) < Int(result[j].cut) }
  }

  claim if height == shortest { result == [smallest] }

  Cut.all.filter(cut => cut.from <= height <= cut.to).map(cut => Face { height, cut })
}

pub fn Face.glyph(self, letter: Letter) -> Glyph {
  claim result.letter == letter
  claim if @cut is :small { result.width <= small_font.widest }

  Glyph.new(letter, if @cut is :small { small_font.draw(letter) } else { @draw(letter) })
}

// The top row of pixels is left blank, to keep the letter clear of the line above. A letter with an
// accent is squashed to make room for it, so that the two are as tall as any other letter.
fn Face.draw(self, letter: Letter) -> Bitmap {
  outline = outlines.outline(letter.symbol, @height, is_cramped: @cut.reach < 3 * @cut.stem)
  width = outline.travel(@cut.reach) + @cut.stem
  band = @height / 3
  top = 1 + if letter.accent is none { 0 } else { band + max(band / 3, 1) }
  margin = if letter.accent is not none and outline.width == 0 { @cut.stem } else { 0 }
  body = Area { left: margin, top, width, height: 2 * @height - top }

  // An E has three level strokes and two gaps, so a level stroke gets at most a fifth of the
  // height. An @ has four and three.
  shares = if letter.symbol is :at { 7 } else { 5 }
  pen = Pen { width: @cut.stem, height: min(@cut.stem, body.height / shares) }
  var bitmap = Bitmap.new(width + 2 * margin, @height)
  pen.trace(edit bitmap, outline.paths, body, corner: max((@cut.reach + 2) / 5, 1))
  if letter.accent is some(accent) {
    area = Area { left: 0, top: 1, width: bitmap.width, height: band }
    fine_pen = Pen { ..pen, height: min(pen.height, max(band / 2, 1)) }
    fine_pen.trace(edit bitmap, outlines.accent_paths(accent), area, corner: 0)
  }

  bitmap
}

// Whether the strip has just these letters, each in this face's shape for it.
pub spec fn Face.has_set(self, letters: [Letter], strip: Strip) -> Bool {
  strip.rows == @height
    and strip.gap == @cut.gap
    and strip.placed.size == letters.size
    and every i, each in strip.placed { @known_glyph(letters[i]) == each.glyph }
}

// To a proof this is none if drawing panics, so a claim can use it without assuming that it won't.
fn Face.known_glyph(self, letter: Letter) -> Glyph? { @glyph(letter) }

// Sets the letters on one line, however long that makes it.
pub fn Face.set(self, letters: [Letter]) -> Strip {
  claim result.rows == @height and result.letters() == letters
  claim @has_set(letters, result)

  var strip = Strip.new(@height, @cut.gap)
  for letter in letters { strip.add(@glyph(letter)) }
  strip
}

// Some of a line's letters take no more room than all of them do.
pub proof fn part_is_no_wider(
  face: Face,
  name: [Letter],
  from: Size,
  start: Size,
  stop: Size,
  end: Size,
) {
  require from <= start <= stop <= end <= name.size
  claim every piece: Strip {
    every whole: Strip {
      if face.has_set(name[start..stop], piece) and face.has_set(name[from..end], whole) {
        piece.width <= whole.width
      }
    }
  } by {
    if face.has_set(name[start..stop], piece) and face.has_set(name[from..end], whole) {
      strip.part_is_no_wider(piece, whole, start - from)
    }
  }
}
