// The giant letters that a name can have, and how text is spelled in them. There are only capitals.
import unicode

pub table Symbol | char: Char {
  space          | ' '
  a              | 'A'
  b              | 'B'
  c              | 'C'
  d              | 'D'
  e              | 'E'
  f              | 'F'
  g              | 'G'
  h              | 'H'
  i              | 'I'
  j              | 'J'
  k              | 'K'
  l              | 'L'
  m              | 'M'
  n              | 'N'
  o              | 'O'
  p              | 'P'
  q              | 'Q'
  r              | 'R'
  s              | 'S'
  t              | 'T'
  u              | 'U'
  v              | 'V'
  w              | 'W'
  x              | 'X'
  y              | 'Y'
  z              | 'Z'
  ae             | 'Æ'
  c_cedilla      | 'Ç'
  o_slash        | 'Ø'
  zero           | '0'
  one            | '1'
  two            | '2'
  three          | '3'
  four           | '4'
  five           | '5'
  six            | '6'
  seven          | '7'
  eight          | '8'
  nine           | '9'
  period         | '.'
  comma          | ','
  colon          | ':'
  semicolon      | ';'
  exclamation    | '!'
  question       | '?'
  apostrophe     | '\''
  quote          | '"'
  hyphen         | '-'
  underscore     | '_'
  plus           | '+'
  equals         | '='
  slash          | '/'
  open_bracket   | '('
  close_bracket  | ')'
  ampersand      | '&'
  at             | '@'
  star           | '*'
  hash           | '#'
  dollar         | '$'
  percent        | '%'
}

// `mark` is the accent's combining character in Unicode.
pub table Accent | mark: Char {
  grave          | '\u{300}'
  acute          | '\u{301}'
  circumflex     | '\u{302}'
  tilde          | '\u{303}'
  umlaut         | '\u{308}'
  ring           | '\u{30a}'
  caron          | '\u{30c}'
}

pub data Letter { symbol: Symbol, accent: Accent? = none }
  where accent is none or takes_accents(symbol)

fn takes_accents(symbol: Symbol) -> Bool { symbol.char is 'A'..='Z' }

pub fn Letter.is_space(self) -> Bool { @symbol is :space }

// `missing` has the characters that aren't in the alphabet, so that the typist can be told.
pub data Spelling { letters: List<Letter> = [], missing: Text = "" }

pub fn Spelling.is_blank(self) -> Bool { @letters.all(letter => letter.is_space()) }

// Characters that are never seen, such as a joiner or a soft hyphen, are passed over.
pub fn spell(text: Str) -> Spelling {
  var spelling = Spelling {}
  seen = Text.from_chars(text.chars.filter(char => not unicode.is_default_ignorable(char)))
  for character in unicode.graphemes(seen) {
    if capitals_for(character) is some(letters) {
      spelling.letters.extend(letters)
    } else {
      spelling.missing.add(name_of(character))
    }
  }

  spelling
}

// One character may have two capitals, as ß has SS.
fn capitals_for(character: Str) -> List<Letter>? {
  var letters = List<Letter>()
  capitals = unicode.nfc(unicode.upper(character))
  for capital in unicode.graphemes(capitals) { letters.push(try letter_for(capital)) }
  letters
}

// A character that wouldn't show on its own goes by its number.
pub fn name_of(character: Str) -> Text {
  if unicode.display_width(character) > 0
      and character.chars.all(char => unicode.is_printable(char)) {
    return character
  }

  character.chars.map(char => "<U+{Int(char).hex(4).upper_ascii()}>").join("")
}

fn letter_for(character: Str) -> Letter? {
  if character.char_list() is [char] and symbol_for(char) is some(symbol) {
    return Letter { symbol }
  }

  [base, mark] = unicode.nfd(character).char_list() else return none
  symbol = try symbol_for(base)
  accent = try Accent.all.first_where(each => each.mark == mark)
  if takes_accents(symbol) { Letter { symbol, accent } } else { none }
}

// The letter that this one and a combining mark make together, if the alphabet has it.
pub fn Letter.with_mark(self, mark: Char) -> Letter? {
  letter_for(unicode.nfc("{plain_text([self])}{mark}"))
}

fn symbol_for(char: Char) -> Symbol? {
  plain = without_typography(char)
  Symbol.all.first_where(each => each.char == plain)
}

// Names that are pasted from a web page or a message often have these.
table without_typography(char: Char) -> Char {
  '‘' or '’'       => '\''
  '“' or '”'       => '"'
  '–' or '—'       => '-'
  '\t' or '\u{a0}' => ' '
  else             => char
}

pub fn plain_text(letters: [Letter]) -> Text {
  var text = ""
  for letter in letters {
    text.push_char(letter.symbol.char)
    if letter.accent is some(accent) { text.push_char(accent.mark) }
  }

  unicode.nfc(text)
}

expect plain_text(spell("Motörhead, Sigur Ro\u{301}s, Françoiz").letters)
  == "MOTÖRHEAD, SIGUR RÓS, FRANÇOIZ"

expect plain_text(spell("Jane’s").letters) == "JANE'S"
expect plain_text(spell("‘a’\t“b”\u{a0}c–d—e").letters) == "'A' \"B\" C-D-E"
expect spell(" \u{30c}").letters.is_empty()
expect spell("ąǘ").missing == "ąǘ"
expect plain_text(spell("Ac/dc & the B-52's").letters) == "AC/DC & THE B-52'S"
expect plain_text(spell("Straße").letters) == "STRASSE"
expect spell("a♥b") == Spelling { letters: spell("ab").letters, missing: "♥" }

test "every symbol can be typed" {
  symbol = each(Symbol.all)
  expect spell("{symbol.char}") == Spelling { letters: [Letter { symbol }] }
}
