// The state of the editor. This module knows nothing about the screen.
import ./bill { Act }
import ./caret { Bar }
import ./design { Design, Paper, Saved }
import ./editing { Command }
import ./layout_cache { LayoutCache }
import ./lineup { Lineup }
import ./poster { Poster, Sheet, head_top, lay_out, min_columns, min_rows }
import ./printout { Border, Ink }
import ./small_print { SmallPrint }
import ./text_box { TextBox }

// The part of the poster that has the caret.
pub type Focus = names | foot | head

pub type Question = replace_file(then_quit: Bool) | save_before_quitting

pub type Message = saved | problem(Text)

pub data App {
  lineup: Lineup = Lineup.new(),
  head: TextBox = TextBox.new(),
  foot: TextBox = TextBox.new(),
  focus: Focus = :names,
  // The columns and rows that the screen has for the poster. The view keeps this up to date.
  window: (Int, Int) = (0, 0),
  paper: Paper = :window,
  ink: Ink = :blocks,
  border: Border = :on,
  // This is shown until the next key.
  message: Message? = none,
  // Whether the last paste left a line break for the next one. pasting.stet has its rules.
  has_spare_break: Bool = false,
  question: Question? = none,
  saved: Saved? = none,
  layouts: LayoutCache = LayoutCache.new(),
}

pub fn App.named_acts(self) -> List<Act> { @lineup.acts.filter(act => not act.is_blank()) }

// The small print without its blank lines, as it's saved.
pub fn App.small_print(self) -> SmallPrint {
  SmallPrint { head: @head.lines_with_text(), foot: @foot.lines_with_text() }
}

pub fn App.is_blank(self) -> Bool {
  @named_acts().is_empty() and not @head.has_text() and not @foot.has_text()
}

// The head or the foot, if the caret is in one.
pub fn App.text_box(self) -> edit TextBox? {
  match @focus {
    :names => none
    :head => @head
    :foot => @foot
  }
}

// A head or a foot with no text only shows while the caret is in it.
pub fn App.shown_small_print(self) -> SmallPrint {
  // No text is ever hidden.
  claim result.head == @head.lines
    or (result.head.is_empty() and @head.lines_with_text().is_empty())
  claim result.foot == @foot.lines
    or (result.foot.is_empty() and @foot.lines_with_text().is_empty())

  SmallPrint {
    head: if @focus is :head or @head.has_text() { @head.lines } else { [] },
    foot: if @focus is :foot or @foot.has_text() { @foot.lines } else { [] },
  }
}

// A head or a foot with no text is emptied when the caret leaves it.
pub fn App.move_focus(edit self, focus: Focus) {
  if edit @text_box() is some(box) and not box.has_text() { box.drop_blank_lines() }
  @focus = focus
}

// Goes to the end of the foot, then to the end of the head, and then back to the names.
pub fn App.next_focus(edit self) {
  @move_focus(Focus.all[(Int(@focus) + 1) % Focus.all.size])
  if edit @text_box() is some(box) { box.go_to_end_of_text() }
}

// Takes the empty acts and lines off the screen, so that it shows just what a save writes.
pub fn App.drop_blanks(edit self) {
  claim @named_acts() == (old self).named_acts() and @small_print() == (old self).small_print()
  claim @lineup.acts == @lineup.acts_to_keep() and @shown_small_print() == @small_print()

  @lineup.drop_blank_acts()
  @head.drop_blank_lines()
  @foot.drop_blank_lines()
  if @text_box() is some(box) and not box.has_text() { @focus = :names }
}

// What a save would make its poster from.
pub fn App.design(self) -> Design {
  Design {
    acts: @lineup.acts_to_keep(),
    print: @small_print(),
    paper: @paper,
    sheet: @sheet(),
    ink: @ink,
    border: @border,
  }
}

// Edits the part that has the caret.
pub fn App.apply(edit self, command: Command) {
  if edit @text_box() is some(box) { box.apply(command) } else { @lineup.apply(command) }
}

// Puts a combining mark on the letter before the caret, and returns whether it could.
pub fn App.add_accent(edit self, mark: Char) -> Bool {
  if edit @text_box() is some(box) { box.add_accent(mark) } else { @lineup.add_accent(mark) }
}

pub fn App.sheet(self) -> Sheet {
  (columns, rows) = @paper.size else @window
  Sheet { columns: max(columns, min_columns), rows: max(rows, min_rows) }
}

pub fn App.poster(edit self) -> Frozen<Poster> {
  claim result == lay_out(bill.trimmed(@lineup.acts), @sheet(), @shown_small_print())
  claim identical(self, App { ..old self, layouts: @layouts })

  @layouts.poster(@lineup.acts, @sheet(), @shown_small_print())
}

pub fn App.bar(self, poster: Poster) -> Bar {
  match @focus {
    :names => caret.bar(poster, @lineup.acts, @lineup.caret)
    :head => caret.bar_in_rows(poster, poster.head, head_top, @head.caret)
    :foot => caret.bar_in_rows(poster, poster.foot, poster.foot_top(), @foot.caret)
  }
}

pub fn App.next_paper(edit self) { @paper = Paper.all[(Int(@paper) + 1) % Paper.all.size] }

pub fn App.next_ink(edit self) { @ink = Ink.all[(Int(@ink) + 1) % Ink.all.size] }

pub fn App.toggle_border(edit self) {
  @border = if @border is :on { :off } else { :on }
}
