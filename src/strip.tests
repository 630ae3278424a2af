import ./alphabet
import ./face
import ./fixtures { ink }

fn small(text: Str) -> Strip { face.smallest.set(alphabet.spell(text).letters) }

fn Strip.lines(self) -> List<Text> {
  var picture = Bitmap.new(@width, @rows)
  @paint(edit picture, 0, 0)
  picture.lines()
}

test "upright letters stand a gap apart" {
  expect small("HH").lines() == ["▄ ▄ ▄ ▄", "█▄█ █▄█", "█ █ █ █"]
}

test "a T slides over the foot of an L" {
  expect small("LT").lines() == ["▄  ▄▄▄", "█   █ ", "█▄▄ █ "]
}

test "marks with no rows in common stay in order" {
  expect small("'.'").placed.map(each => each.left) == [0, 1, 2]
}

test "nothing tucks into a space, and one at the end takes no room" {
  expect small("L T").width == 9
  expect small("L  ").width == 3
}

test "the slopes of A and V share columns" {
  strip = face.faces(7)[3].set(alphabet.spell("AV").letters)
  expect strip.placed[1].left < strip.placed[0].right()
}

// Ink that was painted twice, or left out, would make the whole less than its parts.
test "a painted line has all of its letters' ink" (letters: List<Letter>, height: face.Height) {
  for each in face.faces(height) {
    parts = letters.sum(letter => ink(each.set([letter]).lines()))
    expect ink(each.set(letters).lines()) == parts
  }
}
