import ./alphabet
import ./fixtures { Pieces, fewest_lines, name_of }

fn Paragraph.texts(self) -> List<Text> { @lines.map(line => alphabet.plain_text(line.letters())) }

fn wrapped(text: Str, width: Int) -> Paragraph {
  wrap(alphabet.spell(text).letters, face.smallest, width)
}

test "a line ends at the last space that fits" {
  expect wrapped("HH HH HH", 17).texts() == ["HH HH ", "HH"]
  expect wrapped("HH HH HH", 16).texts() == ["HH ", "HH ", "HH"]
  expect not wrapped("HH HH HH", 7).is_chopped
}

test "an empty name has one line" { expect wrapped("", 10).texts() == [""] }

test "a long name can be broken at its hyphen, but a short one can't" {
  expect wrapped("Sleater-Kinney", 40).texts() == ["SLEATER-", "KINNEY"]
  expect not wrapped("Sleater-Kinney", 40).is_chopped
  expect wrapped("A-ha", 10).is_chopped
}

test "a word that's too wide is chopped, and loses nothing" {
  expect wrapped("HHHHH", 8).texts() == ["HH", "HH", "H"]
  expect wrapped("HHHHH", 8).is_chopped
}

test "even lines don't leave a word stranded" {
  name = alphabet.spell("Echo and the Bunny Men").letters
  expect wrap(name, face.smallest, 70).texts() == ["ECHO AND THE BUNNY ", "MEN"]
  expect wrap_evenly(name, face.smallest, 70).texts() == ["ECHO AND THE ", "BUNNY MEN"]
}

type Word = List<Letter> where it.size <= 6
type Width = Int where 12 <= it <= 80

test "lines stay within the width, and evening them out adds none" (
  words: List<Word>,
  width: Width,
) {
  name = words.flat_map(word => word + [Letter { symbol: :space }])
  plain = wrap(name, face.smallest, width)
  even = wrap_evenly(name, face.smallest, width)
  expect (plain.lines + even.lines).all(line => line.width <= width)
  expect even.lines.size == plain.lines.size and even.is_chopped == plain.is_chopped
}

test "no other breaks need fewer lines, or avoid a chop" (
  pieces: Pieces,
  width: Width,
  height: Height,
) {
  name = name_of(pieces)
  for face in [face.smallest, face.faces(height)[0]] {
    lettering = wrap_evenly(name, face, width)
    lines: Int? = if lettering.is_wider_than(width) { none } else { lettering.lines.size }
    expect lines == fewest_lines(name, face, width)
  }
}

test "a hyphen needs three letters on each side to end a line" {
  expect wrapped("HHH-HHH", 16).texts() == ["HHH-", "HHH"] and not wrapped("HHH-HHH", 16).is_chopped
  expect wrapped(each("HH-HHH", "HHH-HH", "H HH-HHH", "HHH-HH H"), 16).is_chopped
}
