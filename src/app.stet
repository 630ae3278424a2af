// The state of the editor. This module knows nothing about the screen.
import ./alphabet
import ./caret
import ./lineup { Lineup }
import ./poster { Poster, Sheet, min_columns, min_rows }

const line_ends = ascii_set("\r\n")

pub data App {
  lineup: Lineup = Lineup.new(),
  // This is shown until the next key.
  message: Text = "",
}

// Takes a typed character or a paste. Each line of a paste that isn't empty is an act.
pub fn App.type_text(edit self, text: Str) {
  var missing = ""
  for index, line in text.split_in(line_ends) {
    if line.is_empty() { continue }
    if index > 0 and @lineup.caret.at > 0 { @lineup.split_act() }
    spelling = alphabet.spell(line)
    @lineup.insert(spelling.letters)
    missing.add(spelling.missing)
  }

  if not missing.is_empty() {
    @message = "Left out, since the alphabet has no such letter: {missing}"
  }
}

// `window` is the columns and rows that the screen has for the poster.
pub fn App.poster(self, window: (Int, Int)) -> Poster {
  sheet = Sheet { columns: max(window.0, min_columns), rows: max(window.1, min_rows) }
  poster.lay_out(@lineup.acts, sheet)
}

pub fn App.change_line(edit self, step: Int, window: (Int, Int)) {
  if caret.on_next_line(@poster(window), @lineup.caret, step) is some(place) {
    @lineup.go_to(place)
  }
}
