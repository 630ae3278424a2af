// The state of the editor. This module knows nothing about the screen.
import ./alphabet { Letter }

pub data App { name: List<Letter> = [] }

pub fn App.type_text(edit self, text: Str) { @name.extend(alphabet.spell(text).letters) }

pub fn App.backspace(edit self) { _ = @name.pop() }
