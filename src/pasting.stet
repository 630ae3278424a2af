// How a paste becomes acts or lines of small print. A typed character goes in the same way.
import unicode
import extra/tui { Event }
import ./alphabet { Letter }
import ./app { App }
import ./characters
import ./lineup { Lineup }
import ./small_print
import ./text_box { TextBox }

// What can be kept of each line, and the names of the characters that can't. All that a paste does
// is decided by `lines`, so what's left out has no say in it.
data Spelled<T> { lines: List<List<T>>, left_out: Text }

// A line break at the end of a paste pushes down any text that's after the caret. If there's none,
// it would only leave an empty act or line, so it's spare, and is kept for the next paste.
type Ending = no_break | pushes_down | spare_break

data Outcome { ending: Ending, left_out: Text }

pub fn paste(edit app: App, text: Str) {
  // A spare break goes back in front, as an empty first line. So a text comes out the same whether
  // it arrives in one paste or a line at a time.
  var lines = split_lines(text)
  if app.has_spare_break { lines.insert(0, "") }
  app.has_spare_break = add(edit app, lines) is :spare_break
}

// A spare break outlasts Tab and Shift-Tab, so that each act can be billed as it's pasted. Any
// other key forgets it.
pub fn note_key(edit app: App, event: Event) {
  if event is :key(_, _) and event is not :key(:tab, :plain | :shift) {
    app.has_spare_break = false
  }
}

// An accent goes on the letter before the caret if it can. Anything else is like a paste of one
// character, except that it never leaves a spare break.
pub fn type_char(edit app: App, char: Char) {
  if not app.add_accent(char) { _ = add(edit app, split_lines("{char}")) }
}

// Word processors end a line with more than CR and LF.
fn split_lines(text: Str) -> List<Str> {
  unicode.split_where(text, char => char is '\n'..='\r' | '\u{85}' | '\u{2028}' | '\u{2029}')
}

// Adds the lines to the part that has the caret, and tells the typist what was left out.
fn add(edit app: App, lines: [Str]) -> Ending {
  outcome = if edit app.text_box() is some(box) {
    add_to_small_print(edit box, lines)
  } else {
    add_to_names(edit app.lineup, lines)
  }

  if not outcome.left_out.is_empty() {
    app.message = :problem("Left out {outcome.left_out} (not in the alphabet)")
  }

  outcome.ending
}

fn spell_names(lines: [Str]) -> Spelled<Letter> {
  spellings = lines.map(line => alphabet.spell(line))
  Spelled {
    lines: spellings.map(each => to_keep(each.letters, each.is_blank(), lines.size)),
    left_out: spellings.map(each => each.missing[..]).join(""),
  }
}

fn spell_small_print(lines: [Str]) -> Spelled<Char> {
  spellings = lines.map(line => characters.spell(line))
  Spelled {
    lines: spellings.map(each => to_keep(each.chars, small_print.is_blank(each.chars), lines.size)),
    left_out: spellings.map(each => each.missing[..]).join(""),
  }
}

// Among several lines, one that has nothing but spaces counts as empty.
fn to_keep<T: Copy>(line: [T], is_blank: Bool, line_count: Size) -> List<T> {
  if is_blank and line_count > 1 { [] } else { line }
}

fn Spelled.ending(self, is_caret_at_end: Bool) -> Ending {
  ends_in_break = @lines is [_, .., last] and last.is_empty()
  if not ends_in_break { :no_break } else if is_caret_at_end { :spare_break } else { :pushes_down }
}

// Each line that isn't empty is an act.
fn add_to_names(edit lineup: Lineup, lines: [Str]) -> Outcome {
  // All that can be spelled goes in at the caret, in order, and every other letter stays.
  spec was = old lineup
  claim lineup.letters_up_to_caret() == was.letters_up_to_caret() + joined(spell_names(lines).lines)
  claim lineup.after_caret() == was.after_caret()

  // The other acts are left alone, and the caret's act keeps its billing.
  claim lineup.acts[..was.caret.line] == was.above() and lineup.below() == was.below()
  claim lineup.acts[was.caret.line].billing == was.billing()

  spelled = spell_names(lines)
  ending = spelled.ending(lineup.is_at_end())

  // What's after the caret is pushed down first, so that a whole name keeps its billing.
  if ending is :pushes_down {
    lineup.apply(:split)
    lineup.apply(:left)
  }

  insert_names(edit lineup, spelled.lines)
  if ending is :pushes_down { lineup.apply(:right) }
  Outcome { ending, left_out: spelled.left_out }
}

// `add_to_small_print` has the same loop. This one is apart because its invariants are about acts.
fn insert_names(edit lineup: Lineup, lines: [List<Letter>]) {
  spec was = old lineup
  claim lineup.letters_up_to_caret() == was.letters_up_to_caret() + joined(lines)
  claim lineup.after_caret() == was.after_caret() and lineup.caret.line >= was.caret.line
  claim lineup.acts[..was.caret.line] == was.above() and lineup.below() == was.below()
  claim lineup.acts[was.caret.line].billing == was.billing()

  for index, line in lines {
    invariant lineup.letters_up_to_caret() == was.letters_up_to_caret() + joined(lines[..index])
    invariant lineup.after_caret() == was.after_caret() and lineup.caret.line >= was.caret.line
    invariant lineup.acts[..was.caret.line] == was.above() and lineup.below() == was.below()
    invariant lineup.acts[was.caret.line].billing == was.billing()

    if line.is_empty() { continue }
    if index > 0 and not lineup.is_at_start() { lineup.apply(:split) }
    lineup.insert(line)
  }
}

spec fn joined(lines: [List<Letter>]) -> [Letter] { lines.flat_map(line => line) }

fn add_to_small_print(edit box: TextBox, lines: [Str]) -> Outcome {
  spelled = spell_small_print(lines)
  ending = spelled.ending(box.is_at_end())
  for index, line in spelled.lines {
    if line.is_empty() { continue }
    if index > 0 and not box.is_at_start() { box.apply(:split) }
    box.insert(line)
  }

  // There's no billing to keep, so this can come last, and never leaves an empty line above.
  if ending is :pushes_down and not box.is_at_start() { box.apply(:split) }
  Outcome { ending, left_out: spelled.left_out }
}
