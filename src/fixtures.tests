// Bills for the tests, both written out and generated.
import ./alphabet { Letter }
import ./bill { Act, Billing }
import ./face { Face }
import ./keyboard { enter }
import ./poster { Poster, Sheet }
import ./small_print { Line, SmallPrint }

pub fn act(name: Str, billing: Billing) -> Act {
  Act { name: alphabet.spell(name).letters, billing }
}

// A poster with no small print.
pub fn lay_out_names(acts: [Act], sheet: Sheet) -> Poster {
  poster.lay_out(acts, sheet, SmallPrint {})
}

// The example in README.md: what's typed, and what's saved.
pub const readme_names = "Lava Lamps{enter}The Kettles"

pub const readme_poster = """
  ╔══════════════════════════════════════════════════════════════════════════════╗
  ║    ▄▄       ▄▄   ▄▄  ▄▄   ▄▄       ▄▄       ▄▄   ▄▄      ▄▄ ▄▄▄▄▄   ▄▄▄▄     ║
  ║    ██      ▄██▄  ██  ██  ▄██▄      ██      ▄██▄  ██▄    ▄██ ██▀▀██ ██▀▀██    ║
  ║    ██     ▄████▄ ██  ██ ▄████▄     ██     ▄████▄ ███    ███ ██  ██ ██  ▀▀    ║
  ║    ██     ██  ██ ██  ██ ██  ██     ██     ██  ██ ████  ████ ██  ██ ██        ║
  ║    ██     ██  ██ ██  ██ ██  ██     ██     ██  ██ ████▄▄████ ██  ██ ██        ║
  ║    ██     ██  ██ ██  ██ ██  ██     ██     ██  ██ ██ ████ ██ █████▀ ▀████▄    ║
  ║    ██     ██▄▄██ ██▄▄██ ██▄▄██     ██     ██▄▄██ ██ ▀██▀ ██ ██         ██    ║
  ║    ██     ██▀▀██  ████  ██▀▀██     ██     ██▀▀██ ██  ▀▀  ██ ██         ██    ║
  ║    ██     ██  ██  ████  ██  ██     ██     ██  ██ ██      ██ ██         ██    ║
  ║    ██     ██  ██  ▀██▀  ██  ██     ██     ██  ██ ██      ██ ██     ██  ██    ║
  ║    ██████ ██  ██   ██   ██  ██     ██████ ██  ██ ██      ██ ██     ▀████▀    ║
  ║                                                                              ║
  ║  ▄▄▄▄▄▄ ▄▄  ▄▄ ▄▄▄▄▄▄     ▄▄   ▄▄ ▄▄▄▄▄▄ ▄▄▄▄▄▄ ▄▄▄▄▄▄ ▄▄     ▄▄▄▄▄▄  ▄▄▄▄   ║
  ║  ▀▀██▀▀ ██  ██ ██▀▀▀▀     ██   ██ ██▀▀▀▀ ▀▀██▀▀ ▀▀██▀▀ ██     ██▀▀▀▀ ██▀▀██  ║
  ║    ██   ██  ██ ██         ██ ▄██▀ ██       ██     ██   ██     ██     ██  ▀▀  ║
  ║    ██   ██▄▄██ ██▄▄▄      ██▄██   ██▄▄▄    ██     ██   ██     ██▄▄▄  ██▄▄▄   ║
  ║    ██   ██▀▀██ ██▀▀▀      ██▀██   ██▀▀▀    ██     ██   ██     ██▀▀▀   ▀▀▀██  ║
  ║    ██   ██  ██ ██         ██ ▀██  ██       ██     ██   ██     ██         ██  ║
  ║    ██   ██  ██ ██         ██  ▀██ ██       ██     ██   ██     ██     ██  ██  ║
  ║    ██   ██  ██ ██████     ██   ██ ██████   ██     ██   ██████ ██████ ▀████▀  ║
  ╚══════════════════════════════════════════════════════════════════════════════╝
  """

// Letters that are drawn at random are seldom spaces, so a generated name is made of words.
pub type Word = List<Letter> where it.size <= 9
pub type Words = List<Word> where it.size <= 4
pub type AnyBill = List<(Words, Billing)> where it.size <= 6

pub fn acts_of(bill: AnyBill) -> List<Act> {
  bill.map(((words, billing)) => {
    var name = words.flat_map(word => word + [Letter { symbol: :space }])
    _ = name.pop()
    Act { name, billing }
  })
}

// A name that's rich in hyphens, in runs of spaces and in letters that tuck together.
pub table Piece | spelling: Str {
  narrow        | "I"
  wide          | "W"
  tucked        | "LT"
  syllable      | "AVA"
  marks         | "'."
  hyphen        | "-"
  compound      | "HOP-HOP"
  space         | " "
}

pub type Pieces = List<Piece> where it.size <= 10

pub fn name_of(pieces: Pieces) -> List<Letter> {
  pieces.flat_map(piece => alphabet.spell(piece.spelling).letters)
}

// Tries every way of breaking the name that NOTES.md allows. This is none if each has a line that's
// too wide.
pub fn fewest_lines(name: [Letter], face: Face, width: Int) -> Int? {
  if name.is_empty() { return 1 }

  // For each place in the name, the fewest lines that end there.
  var fewest: List<Int?> = [0]
  for end in 1..=name.size {
    var counts = List<Int>()
    if end == name.size or is_between_words(name[..end], name[end..]) {
      for start, before in fewest {
        if before is some(lines) and face.set(name[start..end]).width <= width {
          counts.push(lines + 1)
        }
      }
    }

    fewest.push(counts.min())
  }

  fewest[name.size]
}

fn is_between_words(before: [Letter], after: [Letter]) -> Bool {
  (left, right) = (alphabet.plain_text(before), alphabet.plain_text(after))
  if right.starts_with(" ") { return false }
  if left.ends_with(" ") { return true }
  left.ends_with("-")
    and left.split(' ').list().last()?.char_count() is some(4..)
    and right.cut(' ').0.char_count() >= 3
}

pub type Columns = Int where poster.min_columns <= it <= 140
pub type Rows = Int where poster.min_rows <= it <= 70
pub data AnySheet { columns: Columns, rows: Rows }

pub fn AnySheet.sheet(self) -> Sheet { Sheet { columns: @columns, rows: @rows } }

// The number of pixels that are inked.
pub fn ink(lines: [Text]) -> Int {
  lines.sum(line => line.count("▀") + line.count("▄") + 2 * line.count("█"))
}

// Small print that's rich in runs of spaces, and in the characters that a poster is drawn with.
pub table Scrap | spelling: Str {
  letter        | "a"
  price         | "£8"
  compound      | "over-18s"
  drawing       | "█═║"
  word          | " Łódź "
  space         | " "
  spaces        | "   "
}

pub type Scraps = List<Scrap> where it.size <= 12
pub type AnyLines = List<Scraps> where it.size <= 3

pub fn spelled_lines(lines: AnyLines) -> List<Line> {
  lines.map(scraps => scraps.flat_map(scrap => scrap.spelling.char_list()))
}

// Sets small print a word at a time, as NOTES.md describes it.
pub fn plain_rows(lines: [Line], width: Int) -> List<Text> {
  var rows = List<Text>()
  for line in lines {
    var row = "", gap = ""
    for word in Text.from_chars(line).split(' ') {
      if not word.is_empty() {
        if not row.is_empty() and "{row}{gap}{word}".char_count() > width {
          rows.push(replace(edit row, ""))
        }

        if not row.is_empty() { row.add(gap) }
        for char in word.chars {
          if row.char_count() == width { rows.push(replace(edit row, "")) }
          row.push_char(char)
        }

        gap.clear()
      }

      gap.add(" ")
    }

    rows.push(row)
  }

  rows
}
