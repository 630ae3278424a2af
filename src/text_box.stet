// A head or a foot as it's being typed, and the caret's place in it.
import ./characters
import ./editing { Caret, Command }
import ./small_print { Line, is_blank }

pub type TextBox { pub readonly lines: List<Line>, pub readonly caret: Caret }
  claim @caret.line < @lines.size and @caret.at <= @lines[@caret.line].size

pub fn TextBox.new() -> TextBox { TextBox { lines: [[]], caret: Caret { line: 0, at: 0 } } }

pub fn TextBox.current(self) -> read Line { @lines[@caret.line] }

// Whether the caret is at the start of its line, or at the end, if spaces aren't counted.
pub fn TextBox.is_at_start(self) -> Bool { is_blank(@current()[..@caret.at]) }

pub fn TextBox.is_at_end(self) -> Bool { is_blank(@current()[@caret.at..]) }

pub fn TextBox.has_text(self) -> Bool { @lines.any(line => not is_blank(line)) }

pub fn TextBox.lines_with_text(self) -> List<Line> {
  claim result == @lines.filter(line => line.any(char => char != ' '))

  @lines.filter(line => not is_blank(line))
}

pub fn TextBox.insert(edit self, chars: [Char]) {
  edit line = @lines[@caret.line]
  line = line[..@caret.at] + chars + line[@caret.at..]
  @caret.at += chars.size
}

// Puts a combining mark on the letter before the caret. Returns false if the two make no character.
pub fn TextBox.add_accent(edit self, mark: Char) -> Bool {
  if @caret.at == 0 { return false }
  edit letter = @lines[@caret.line][@caret.at - 1]
  letter = characters.with_mark(letter, mark) else return false
  true
}

pub fn TextBox.apply(edit self, command: Command) {
  editing.apply(command, edit @lines, edit @caret)
}

pub fn TextBox.go_to(edit self, caret: Caret) {
  require caret.line < @lines.size and caret.at <= @lines[caret.line].size

  @caret = caret
}

pub fn TextBox.go_to_end_of_text(edit self) { @caret = editing.end_of(@lines.size - 1, @lines) }

// A box with no text is left with one empty line.
pub fn TextBox.drop_blank_lines(edit self) {
  claim @lines_with_text() == (old self).lines_with_text()
  claim not @has_text() or @lines == @lines_with_text()

  kept = @lines_with_text()
  caret = editing.without_blanks(@caret, @lines, line => is_blank(line))
  self = TextBox.new()
  if not kept.is_empty() { @lines = kept }
  @go_to(caret)
}
