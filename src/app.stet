// The state of the editor. This module knows nothing about the screen.
import unicode
import ./alphabet { Letter, Spelling }
import ./bill { Act }
import ./caret { Bar }
import ./characters
import ./editing { Caret, Command }
import ./layout_cache { LayoutCache }
import ./lineup { Lineup }
import ./poster { Poster, Sheet, head_top, lay_out, min_columns, min_rows }
import ./printout { Border, Ink }
import ./small_print { SmallPrint, is_blank }
import ./text_box { TextBox }

// The sheets to choose from, in columns and rows. The two pages suit A4 or Letter paper in 10-point
// type, and the note is for pasting into a message.
pub table Paper | size: (Int, Int)? {
  window        | none
  page          | (80, 60)
  landscape     | (110, 42)
  note          | (60, 24)
}

// The part of the poster that has the caret.
pub type Focus = names | foot | head

pub type Question = replace_file(then_quit: Bool) | save_before_quitting

// What the last save wrote, and what it was made from.
pub type Saved {
  acts: List<Act>,
  print: SmallPrint,
  paper: Paper,
  sheet: Sheet,
  ink: Ink,
  border: Border,
  pub readonly text: Text,
}
  claim @text == printout.text(lay_out(bill.trimmed(@acts), @sheet, @print), @ink, @border)

pub type Message = saved | problem(Text)

pub data App {
  lineup: Lineup = Lineup.new(),
  head: TextBox = TextBox.new(),
  foot: TextBox = TextBox.new(),
  focus: Focus = :names,
  // The columns and rows that the screen has for the poster. The view keeps this up to date.
  window: (Int, Int) = (0, 0),
  paper: Paper = :window,
  ink: Ink = :blocks,
  border: Border = :on,
  // This is shown until the next key.
  message: Message? = none,
  // Whether the last paste ended in a line break that's being kept for the next one.
  has_spare_break: Bool = false,
  question: Question? = none,
  saved: Saved? = none,
  layouts: LayoutCache = LayoutCache.new(),
}

pub fn App.named_acts(self) -> List<Act> { @lineup.acts.filter(act => not act.is_blank()) }

// The small print without its blank lines, as it's saved.
pub fn App.small_print(self) -> SmallPrint {
  SmallPrint { head: @head.lines_with_text(), foot: @foot.lines_with_text() }
}

pub fn App.is_blank(self) -> Bool {
  @named_acts().is_empty() and not @head.has_text() and not @foot.has_text()
}

// The head or the foot, if the caret is in one.
pub fn App.text_box(self) -> edit TextBox? {
  match @focus {
    :names => none
    :head => @head
    :foot => @foot
  }
}

// A head or a foot with no text only shows while the caret is in it.
pub fn App.shown_small_print(self) -> SmallPrint {
  // No text is ever hidden.
  claim result.head == @head.lines
    or (result.head.is_empty() and @head.lines_with_text().is_empty())
  claim result.foot == @foot.lines
    or (result.foot.is_empty() and @foot.lines_with_text().is_empty())

  SmallPrint {
    head: if @focus is :head or @head.has_text() { @head.lines } else { [] },
    foot: if @focus is :foot or @foot.has_text() { @foot.lines } else { [] },
  }
}

fn App.move_focus(edit self, focus: Focus) {
  if edit @text_box() is some(box) and not box.has_text() { box.drop_blank_lines() }
  @focus = focus
}

// Goes to the end of the foot, then to the end of the head, and then back to the names.
pub fn App.next_focus(edit self) {
  @move_focus(Focus.all[(Int(@focus) + 1) % Focus.all.size])
  if edit @text_box() is some(box) { box.go_to_end_of_text() }
}

// Takes the empty acts and lines off the screen, so that it shows just what a save writes.
pub fn App.drop_blanks(edit self) {
  claim @named_acts() == (old self).named_acts() and @small_print() == (old self).small_print()
  claim @lineup.acts == @lineup.acts_to_keep() and @shown_small_print() == @small_print()

  @lineup.drop_blank_acts()
  @head.drop_blank_lines()
  @foot.drop_blank_lines()
  if @text_box() is some(box) and not box.has_text() { @focus = :names }
}

// Whether this is what a save would write now.
pub spec fn App.would_save(self, text: Str) -> Bool {
  poster = lay_out(bill.trimmed(@lineup.acts_to_keep()), @sheet(), @small_print())
  text == printout.text(poster, @ink, @border)
}

pub fn App.mark_saved(edit self, text: Str) {
  proved require @would_save(text)

  @saved = Saved {
    acts: @lineup.acts_to_keep(),
    print: @small_print(),
    paper: @paper,
    sheet: @sheet(),
    ink: @ink,
    border: @border,
    text,
  }
}

pub fn App.has_written(self, contents: [u8]) -> Bool {
  @saved is some(saved) and saved.text.bytes == contents
}

// This goes by the last save, whatever has become of its file since.
pub fn App.has_unsaved_changes(self) -> Bool {
  not @is_blank()
    and not (@saved is some(saved)
      and saved.acts == @lineup.acts_to_keep()
      and saved.print == @small_print()
      and saved.paper == @paper
      and saved.sheet == @sheet()
      and saved.ink == @ink
      and saved.border == @border)
}

// Edits the part that has the caret.
pub fn App.apply(edit self, command: Command) {
  if edit @text_box() is some(box) { box.apply(command) } else { @lineup.apply(command) }
}

pub fn App.type_char(edit self, char: Char) {
  if edit @text_box() is some(box) {
    if not box.add_accent(char) { @type_small_print("{char}") }
  } else if not @lineup.add_accent(char) {
    @type_text("{char}")
  }
}

// Takes a paste, for the part that has the caret.
pub fn App.paste(edit self, pasted: Str) {
  text = if @has_spare_break { "\n{pasted}" } else { pasted }
  @has_spare_break = @leaves_spare_break(text)
  if @focus is :names { @type_text(text) } else { @type_small_print(text) }
}

// A line break at the end of a paste has nothing to do yet if there's no text after the caret.
fn App.leaves_spare_break(self, text: Str) -> Bool {
  [_, .., last] = split_lines(text) else return false
  if @text_box() is some(box) {
    box.is_at_end() and is_blank(characters.spell(last).chars)
  } else {
    @lineup.is_at_end() and alphabet.spell(last).is_blank()
  }
}

// Takes a typed character or a paste. Each line of a paste that isn't empty is an act.
pub fn App.type_text(edit self, text: Str) {
  // All that can be spelled goes in at the caret, in order, and every other letter stays.
  spec was = old @lineup
  claim @lineup.letters_up_to_caret()
    == was.letters_up_to_caret() + joined(letters_to_add(spell_lines(text)))
  claim @lineup.after_caret() == was.after_caret()

  // The other acts are left alone, and the caret's act keeps its billing.
  claim @lineup.acts[..was.caret.line] == was.above() and @lineup.below() == was.below()
  claim @lineup.acts[was.caret.line].billing == was.billing()

  // The acts are made from the letters alone, so what's left out has no say in them.
  spellings = spell_lines(text)
  lines = letters_to_add(spellings)
  @report_left_out(spellings.map(spelling => spelling.missing[..]).join(""))

  // A line break at the end parts the paste from what's after the caret. That's pushed down first,
  // so that a whole name keeps its billing.
  pushes_down = lines.size > 1 and lines[lines.size - 1].is_empty() and not @lineup.is_at_end()
  if pushes_down {
    @lineup.apply(:split)
    @lineup.apply(:left)
  }

  @type_lines(lines)
  if pushes_down { @lineup.apply(:right) }
}

// Word processors end a line with more than CR and LF.
fn split_lines(text: Str) -> List<Str> {
  unicode.split_where(text, char => char is '\n'..='\r' | '\u{85}' | '\u{2028}' | '\u{2029}')
}

fn spell_lines(text: Str) -> List<Spelling> { split_lines(text).map(line => alphabet.spell(line)) }

// Among several lines, one that has nothing but spaces to keep counts as empty.
fn letters_to_add(lines: [Spelling]) -> List<List<Letter>> {
  lines.map(line => if lines.size > 1 and line.is_blank() { [] } else { line.letters })
}

fn App.type_lines(edit self, lines: [List<Letter>]) {
  spec was = old @lineup
  claim @lineup.letters_up_to_caret() == was.letters_up_to_caret() + joined(lines)
  claim @lineup.after_caret() == was.after_caret() and @lineup.caret.line >= was.caret.line
  claim @lineup.acts[..was.caret.line] == was.above() and @lineup.below() == was.below()
  claim @lineup.acts[was.caret.line].billing == was.billing()

  for index, line in lines {
    invariant @lineup.letters_up_to_caret() == was.letters_up_to_caret() + joined(lines[..index])
    invariant @lineup.after_caret() == was.after_caret() and @lineup.caret.line >= was.caret.line
    invariant @lineup.acts[..was.caret.line] == was.above() and @lineup.below() == was.below()
    invariant @lineup.acts[was.caret.line].billing == was.billing()

    if line.is_empty() { continue }
    if index > 0 and not @lineup.is_at_start() { @lineup.apply(:split) }
    @lineup.insert(line)
  }
}

// Takes a typed character or a paste, for the head or the foot that has the caret.
pub fn App.type_small_print(edit self, text: Str) {
  edit box = @text_box() else panic("the caret is in the names")
  missing = box.type_lines(split_lines(text))
  @report_left_out(missing)
}

// Tells the typist which characters were refused, if any were.
fn App.report_left_out(edit self, missing: Str) {
  if not missing.is_empty() {
    @message = :problem("Left out {missing} (not in the alphabet)")
  }
}

spec fn joined(lines: [List<Letter>]) -> [Letter] { lines.flat_map(line => line) }

pub fn App.sheet(self) -> Sheet {
  (columns, rows) = @paper.size else @window
  Sheet { columns: max(columns, min_columns), rows: max(rows, min_rows) }
}

pub fn App.poster(edit self) -> Frozen<Poster> {
  claim result == lay_out(bill.trimmed(@lineup.acts), @sheet(), @shown_small_print())
  claim identical(self, App { ..old self, layouts: @layouts })

  @layouts.poster(@lineup.acts, @sheet(), @shown_small_print())
}

pub fn App.bar(self, poster: Poster) -> Bar {
  match @focus {
    :names => caret.bar(poster, @lineup.acts, @lineup.caret)
    :head => caret.bar_in_rows(poster, poster.head, head_top, @head.caret)
    :foot => caret.bar_in_rows(poster, poster.foot, poster.foot_top(), @foot.caret)
  }
}

// Goes down a line for a step of 1, or up for -1, through the names and any small print that shows.
pub fn App.change_line(edit self, step: Int) {
  poster = @poster()
  column = @bar(poster).column
  if @text_box() is some(box) {
    rows = if @focus is :head { poster.head } else { poster.foot }
    if rows.get(caret.row_with(box.caret, rows) + step) is some(row) {
      @go_to_small_print(@focus, caret.on_row(poster, row, column))
    } else if (@focus is :head) == (step > 0) {
      @move_focus(:names)
      @lineup.go_to(caret.into_names(poster, @lineup.acts, column, step))
    }
  } else if caret.on_next_line(poster, @lineup.acts, @lineup.caret, step) is some(place) {
    @lineup.go_to(place)
  } else if step < 0 and poster.head.last() is some(row) {
    @go_to_small_print(:head, caret.on_row(poster, row, column))
  } else if step > 0 and poster.foot.first() is some(row) {
    @go_to_small_print(:foot, caret.on_row(poster, row, column))
  }
}

fn App.go_to_small_print(edit self, focus: Focus, place: Caret) {
  @focus = focus
  if edit @text_box() is some(box) { box.go_to(place) }
}

pub fn App.next_paper(edit self) { @paper = Paper.all[(Int(@paper) + 1) % Paper.all.size] }

pub fn App.next_ink(edit self) { @ink = Ink.all[(Int(@ink) + 1) % Ink.all.size] }

pub fn App.toggle_border(edit self) {
  @border = if @border is :on { :off } else { :on }
}
