import ./alphabet
import ./small_font

fn small(text: Str) -> Strip {
  var strip = Strip.new(small_font.rows, 1)
  for letter in alphabet.spell(text).letters {
    strip.add(Glyph.new(letter, small_font.draw(letter.symbol)))
  }

  strip
}

fn Strip.lines(self) -> List<Text> {
  var picture = Bitmap.new(@width, @rows)
  @paint(edit picture, 0, 0)
  picture.lines()
}

test "upright letters stand a gap apart" {
  expect small("HH").lines() == ["▄ ▄ ▄ ▄", "█▄█ █▄█", "█ █ █ █"]
}

test "a T slides over the foot of an L" {
  expect small("LT").lines() == ["▄  ▄▄▄", "█   █ ", "█▄▄ █ "]
}

test "marks with no rows in common stay in order" {
  expect small("'.'").placed.map(each => each.left) == [0, 1, 2]
}

test "nothing tucks into a space, and one at the end takes no room" {
  expect small("L T").width == 9
  expect small("L  ").width == 3
}
