// The state of the editor. This module knows nothing about the screen.
import ./alphabet
import ./bill { Act }
import ./caret
import ./lineup { Lineup }
import ./poster { Poster, Sheet, min_columns, min_rows }

const line_ends = ascii_set("\r\n")

pub type Question = replace_file(then_quit: Bool) | save_before_quitting

// What the last save wrote, and what it was made from.
pub data Saved { acts: List<Act>, text: Text }

pub data App {
  lineup: Lineup = Lineup.new(),
  // This is shown until the next key.
  message: Text = "",
  question: Question? = none,
  saved: Saved? = none,
}

pub fn App.named_acts(self) -> List<Act> { @lineup.acts.filter(act => not act.is_blank()) }

pub fn App.mark_saved(edit self, text: Str) { @saved = Saved { acts: @named_acts(), text } }

pub fn App.has_written(self, contents: [u8]) -> Bool {
  @saved is some(saved) and saved.text.bytes == contents
}

pub fn App.has_unsaved_work(self) -> Bool {
  acts = @named_acts()
  not acts.is_empty() and not (@saved is some(saved) and saved.acts == acts)
}

// Takes a typed character or a paste. Each line of a paste that isn't empty is an act.
pub fn App.type_text(edit self, text: Str) {
  var missing = ""
  for index, line in text.split_in(line_ends) {
    if line.is_empty() { continue }
    if index > 0 and @lineup.caret.at > 0 { @lineup.split_act() }
    spelling = alphabet.spell(line)
    @lineup.insert(spelling.letters)
    missing.add(spelling.missing)
  }

  if not missing.is_empty() {
    @message = "Left out, since the alphabet has no such letter: {missing}"
  }
}

// `window` is the columns and rows that the screen has for the poster.
pub fn App.poster(self, window: (Int, Int)) -> Poster {
  sheet = Sheet { columns: max(window.0, min_columns), rows: max(window.1, min_rows) }
  poster.lay_out(@lineup.acts, sheet)
}

pub fn App.change_line(edit self, step: Int, window: (Int, Int)) {
  if caret.on_next_line(@poster(window), @lineup.caret, step) is some(place) {
    @lineup.go_to(place)
  }
}
