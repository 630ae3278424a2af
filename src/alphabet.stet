// The characters that a poster can show. The alphabet has only capitals.
import unicode

pub table Symbol | char: Char {
  space          | ' '
  a              | 'A'
  b              | 'B'
  c              | 'C'
  d              | 'D'
  e              | 'E'
  f              | 'F'
  g              | 'G'
  h              | 'H'
  i              | 'I'
  j              | 'J'
  k              | 'K'
  l              | 'L'
  m              | 'M'
  n              | 'N'
  o              | 'O'
  p              | 'P'
  q              | 'Q'
  r              | 'R'
  s              | 'S'
  t              | 'T'
  u              | 'U'
  v              | 'V'
  w              | 'W'
  x              | 'X'
  y              | 'Y'
  z              | 'Z'
  ae             | 'Æ'
  c_cedilla      | 'Ç'
  o_slash        | 'Ø'
  zero           | '0'
  one            | '1'
  two            | '2'
  three          | '3'
  four           | '4'
  five           | '5'
  six            | '6'
  seven          | '7'
  eight          | '8'
  nine           | '9'
  period         | '.'
  comma          | ','
  colon          | ':'
  semicolon      | ';'
  exclamation    | '!'
  question       | '?'
  apostrophe     | '\''
  quote          | '"'
  hyphen         | '-'
  underscore     | '_'
  plus           | '+'
  equals         | '='
  slash          | '/'
  open_bracket   | '('
  close_bracket  | ')'
  ampersand      | '&'
  at             | '@'
  star           | '*'
  hash           | '#'
  dollar         | '$'
  percent        | '%'
}

pub data Letter { symbol: Symbol }

pub fn Letter.is_space(self) -> Bool { @symbol is :space }

// `missing` has the characters that aren't in the alphabet, so that the typist can be told.
pub data Spelling { letters: List<Letter> = [], missing: Text = "" }

pub fn spell(text: Str) -> Spelling {
  var spelling = Spelling {}
  for char in unicode.upper(text).chars {
    if Symbol.all.first_where(each => each.char == char) is some(symbol) {
      spelling.letters.push(Letter { symbol })
    } else {
      spelling.missing.push_char(char)
    }
  }

  spelling
}

pub fn plain_text(letters: [Letter]) -> Text {
  letters.map(letter => "{letter.symbol.char}").join("")
}

expect plain_text(spell("Ac/dc & the B-52's").letters) == "AC/DC & THE B-52'S"
expect plain_text(spell("Straße").letters) == "STRASSE"
expect spell("a♥b") == Spelling { letters: spell("ab").letters, missing: "♥" }

test "every symbol can be typed" {
  symbol = each(Symbol.all)
  expect spell("{symbol.char}") == Spelling { letters: [Letter { symbol }] }
}
