// The finished poster as rows of text. The screen shows these same rows.
import unicode
import ./poster { Misfit, Poster }

// ASCII is for a printer or a program that has no block characters.
pub type Ink = blocks | ascii

table in_ascii(char: Char) -> Char {
  '█'                      => '#'
  '▀'                      => '"'
  '▄'                      => 'm'
  '═'                      => '='
  '║'                      => '|'
  '┊'                      => ':'
  '╔' or '╗' or '╚' or '╝' => '+'
  else                     => char
}

pub fn advice(misfit: Misfit) -> Text {
  match misfit {
    :too_wide => "a word is too wide"
    :too_tall(extra_rows) => "needs {extra_rows.with_noun("more row", "more rows")}"
  }
}

pub fn lines(poster: Poster, ink: Ink = :blocks) -> List<Text> {
  rows = in_blocks(poster)
  match ink {
    :blocks => rows
    :ascii => rows.map(row => row.char_list().map(char => "{in_ascii(char)}").join(""))
  }
}

// The part of a poster that runs past the end of its sheet has a dotted border.
fn in_blocks(poster: Poster) -> List<Text> {
  span = poster.sheet.columns - 2
  lettering = poster.picture().lines()
  var rows: List<Text> = ["╔{unicode.center(notice(poster.misfit(), span), span, '═')}╗"]
  for row in 1..lettering.size - 1 {
    edge = if row < poster.sheet.rows - 1 { "║" } else { "┊" }
    rows.push("{edge}{without_ends(lettering[row])}{edge}")
  }

  rows.push("╚{"═".repeat(span)}╝")
  rows
}

// Lettering never reaches the border's columns, so each of those is a space.
fn without_ends(line: Str) -> Str {
  require line.starts_with(" ") and line.ends_with(" ")

  line[1..line.size - 1]
}

// What's written in the top border.
fn notice(misfit: Misfit?, span: Size) -> Text {
  reason = misfit else return ""
  full = " DOESN'T FIT: {advice(reason)} "
  if full.size <= span { full } else { " DOESN'T FIT " }
}
