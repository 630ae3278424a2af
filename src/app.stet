// The state of the editor. This module knows nothing about the screen.
import ./alphabet
import ./lineup { Lineup }

pub data App {
  lineup: Lineup = Lineup.new(),
  // This is shown until the next key.
  message: Text = "",
}

// Takes a typed character or a paste. Each line of a paste that isn't empty is an act.
pub fn App.type_text(edit self, text: Str) {
  var missing = ""
  for index, line in text.split_in(line_ends) {
    if line.is_empty() { continue }
    if index > 0 and @lineup.caret.at > 0 { @lineup.split_act() }
    spelling = alphabet.spell(line)
    @lineup.insert(spelling.letters)
    missing.add(spelling.missing)
  }

  if not missing.is_empty() {
    @message = "Left out, since the alphabet has no such letter: {missing}"
  }
}

const line_ends = ascii_set("\r\n")
