// Editing lines at a caret, which works in the same way in the names and in the small print.
//
// `Lineup` and `TextBox` each keep their own lines and caret, and pass them to this module. They
// aren't one generic type because Lineup's claims are about names and billings, which a generic
// type couldn't mention. Each also inserts characters and adds accents itself, since one holds
// giant letters and the other plain characters, and this module never looks at a character.

// The caret is before character number `at` of a line, or at its end. In the names, each act is one
// line, however many it takes on the poster.
pub data Caret { line: Size, at: Size }

// A line that can be edited, which is an act or a line of small print.
pub trait Editable {
  length(self) -> Size
  remove_at(edit self, at: Size)

  // Returns the line that's made from what's after `at`.
  split_at(edit self, at: Size) -> Self
  join_with(edit self, take next: Self)
}

List<T> is Editable {
  fn length(self) -> Size { @size }
  fn remove_at(edit self, at: Size) { _ = @remove(at) }
  fn split_at(edit self, at: Size) -> List<T> { @split_off(at) }
  fn join_with(edit self, take next: List<T>) { @append(next) }
}

// What an editing key does.
pub type Command = split | backspace | delete | left | right | home | end | move_up | move_down

pub fn apply<L: Editable>(command: Command, edit lines: List<L>, edit caret: Caret) {
  match command {
    :split => split(edit lines, edit caret)
    :backspace => if caret != (Caret { line: 0, at: 0 }) {
      caret = left_of(caret, lines)
      delete(edit lines, caret)
    }
    :delete => delete(edit lines, caret)
    :left => caret = left_of(caret, lines)
    :right => caret = right_of(caret, lines)
    :home => caret.at = 0
    :end => caret = end_of(caret.line, lines)
    :move_up => swap_with(caret.line - 1, edit lines, edit caret)
    :move_down => swap_with(caret.line + 1, edit lines, edit caret)
  }
}

fn split<L: Editable>(edit lines: List<L>, edit caret: Caret) {
  rest = lines[caret.line].split_at(caret.at)
  lines.insert(caret.line + 1, rest)
  caret = Caret { line: caret.line + 1, at: 0 }
}

// Deletes the character after the caret. At the end of a line it joins the next line on.
fn delete<L: Editable>(edit lines: List<L>, caret: Caret) {
  if caret.at < lines[caret.line].length() {
    lines[caret.line].remove_at(caret.at)
  } else if caret.line + 1 < lines.size {
    next = lines.remove(caret.line + 1)
    lines[caret.line].join_with(next)
  }
}

// Swaps the caret's line with line number `other`, if there is one. The caret goes with its line.
fn swap_with<L>(other: Int, edit lines: List<L>, edit caret: Caret) {
  if not (0 <= other < lines.size) { return }
  lines.swap(caret.line, other)
  caret.line = other
}

pub fn end_of<L: Editable>(line: Size, lines: [L]) -> Caret {
  Caret { line, at: lines[line].length() }
}

fn left_of<L: Editable>(caret: Caret, lines: [L]) -> Caret {
  if caret.at > 0 { return Caret { ..caret, at: caret.at - 1 } }
  if caret.line > 0 { end_of(caret.line - 1, lines) } else { caret }
}

fn right_of<L: Editable>(caret: Caret, lines: [L]) -> Caret {
  if caret.at < lines[caret.line].length() { return Caret { ..caret, at: caret.at + 1 } }
  if caret.line + 1 < lines.size { Caret { line: caret.line + 1, at: 0 } } else { caret }
}

// Where the caret will be once the blank lines are gone. If its own line goes, it moves to the end
// of the line above, or else to the start of the first.
pub fn without_blanks<L: Editable>(caret: Caret, lines: [L], is_blank: fn(L) -> Bool) -> Caret {
  above = lines[..caret.line].count(line => not is_blank(line))
  if not is_blank(lines[caret.line]) { return Caret { line: above, at: caret.at } }
  previous = lines[..caret.line].last_where(line => not is_blank(line))
    else return Caret { line: 0, at: 0 }
  Caret { line: above - 1, at: previous.length() }
}
