import system { FakeDisk }
import ./app { Paper }
import ./editor {
  Editor, WindowColumns, WindowRows, app_with_acts, editor_after, editor_after_saving, file_after,
  rows_after, saved_poster, screen_after, short_window,
}
import ./fixtures { act, ink, readme_names }
import ./keyboard {
  backspace, ctrl_e, ctrl_f, ctrl_n, ctrl_p, ctrl_q, ctrl_s, ctrl_t, ctrl_y, end, enter, escape,
  home, left, page_up, pasted, tab, up,
}
import ./printout { Border, Ink }
import ./saving

with Fs, Disk, FileInfo, FileControl = FakeDisk.new()

test "an empty poster has a caret as tall as the sheet allows, and asks for a name" {
  screen = screen_after("", short_window)
  expect screen.count("┃") == 10 and screen.contains("type a name")
}

test "the caret hides no ink between two letters that are tucked together" {
  expect ink([screen_after("av{left}", short_window)]) == ink([screen_after("av", short_window)])
}

test "a poster that doesn't fit says so, and scrolls to follow the caret" {
  screen = screen_after("a{enter}b{enter}c{enter}d{enter}e{enter}f", short_window)
  expect screen.contains("Doesn't fit: needs 13 more rows") and screen.count("┃") == 3
  expect screen.contains("╚") and not screen.contains("╔")
}

test "the status line says that a poster doesn't fit beside a message, and in a narrow window" {
  expect screen_after("a{enter}b{enter}c{enter}d{enter}e{enter}f♥", short_window)
    .contains("Doesn't fit")
  expect screen_after("a{enter}b{enter}c{enter}d{enter}e{enter}f", (30, 12)).contains("Doesn't fit")
}

type ScreenColumns = Int where 0 <= it <= 90
type ScreenRows = Int where 0 <= it <= 26

// The names are pasted, so that the screen isn't drawn again for every letter.
fn expect_caret_in_sight(columns: Int, rows: Int) {
  screen = screen_after("{pasted("The Wedding Present\rIvy")}{up}{end}", (columns, rows))
  if columns >= 1 and rows >= 3 { expect screen.contains("┃") }
}

test "the caret is in sight on a screen of any ordinary size" (
  columns: ScreenColumns,
  rows: ScreenRows,
) {
  expect_caret_in_sight(columns, rows)
}

test "the caret is in sight on a very large or lopsided screen" {
  expect_caret_in_sight(each(0, 1, 17, 255, 500), each(0, 1, 8, 255))
}

type ActCount = Int where 1 <= it <= 20

test "the screen has a warning just when the poster does, whatever else there is to say" (
  count: ActCount,
  paper: Paper,
  border: Border,
  columns: WindowColumns,
  rows: WindowRows,
) {
  size = (max(columns, poster.min_columns), Int(rows))
  acts = List.filled(count, act("I", :support))
  var editor = Editor.new(size, app_with_acts(acts, paper))
  editor.app.border = border
  for key in ["♥", up, ctrl_s] {
    editor.press(key)
    screen = editor.screen()
    printed = printout.text(editor.app.poster(), editor.app.ink, editor.app.border)
    expect screen.upper_ascii().contains("DOESN'T FIT") == printed.contains("DOESN'T FIT")
  }
}

test "a poster that doesn't fit is saved whole, and says so" {
  expect screen_after("{"I{enter}".repeat(9)}{ctrl_s}")
    .contains("Doesn't fit  Saved as poster.txt.")
  expect saved_poster().contains("DOESN'T FIT") and ink([saved_poster()]) == 9 * 5
}

test "a file that was changed since the last save isn't replaced without asking" {
  var app = App { window: (80, 22) }
  app.type_text("Low")
  expect saving.save(edit app, "poster.txt", may_replace: false) is :saved
  Fs.files["poster.txt"].extend("Doors at 8")
  expect saving.save(edit app, "poster.txt", may_replace: false) is :needs_permission
  expect saved_poster().ends_with("Doors at 8")
}

test "a page is saved at its own size, whatever the window's" {
  expect screen_after("Low{ctrl_p}").contains("page 80×60")
  _ = screen_after("Low{ctrl_p}{ctrl_s}", (30, 8))
  expect saved_poster().lines().size == 60
  expect saved_poster().lines().all(line => line.char_count() == 80)
}

test "the ink that's chosen is shown and saved" {
  expect screen_after("Low{ctrl_t}{ctrl_s}").contains("####") and saved_poster().is_ascii()
}

test "changing the paper, the ink or the border is unsaved work" {
  expect screen_after("Low{ctrl_s}{each(ctrl_p, ctrl_t, ctrl_e)}{ctrl_q}")
    .contains("before quitting?")
}

test "the help fits in 80 columns" { expect screen_after("").contains("Esc quit") }

test "the poster is laid out again when the window is resized" {
  var editor = editor_after("Lava{enter}Tilt")
  editor.resize((50, 16))
  expect editor.screen() == screen_after("Lava{enter}Tilt", (50, 16))
}

test "resizing the window's paper is unsaved work" {
  var editor = editor_after_saving("Low{enter}Ivy")
  editor.resize((60, 20))
  expect not editor.shows("Saved as")
  editor.press(ctrl_q)
  expect editor.shows("before quitting?") and not editor.has_quit()
  editor.press(ctrl_y)
  expect editor.has_quit()
  expect saved_poster().lines().map(line => line.char_count()) == List.filled(18, 60)
}

test "a resize isn't unsaved work once it's back at the saved size, or on another paper" {
  is_on_a_page = each(false, true)
  var editor = editor_after_saving("Low{enter}Ivy{if is_on_a_page { ctrl_p } else { "" }}")
  editor.resize((60, 20))
  if not is_on_a_page { editor.resize((80, 24)) }
  expect editor.shows("Saved as")
  editor.press(ctrl_q)
  expect editor.has_quit()
}

type Change =
  | letter
  | space
  | backspace
  | enter
  | billing
  | move
  | focus
  | paper
  | ink
  | border
  | save
  | resize(Window)

type Changes = List<Change> where it.size <= 8

// Few sizes, so that she often goes back to one. The first two are both below the smallest sheet.
table Window | size: (Int, Int) {
  tiny       | (10, 4)
  smallest   | (16, 7)
  wider      | (24, 7)
  taller     | (16, 10)
}

test "the editor only quits unasked, or says it's saved, if saving again would write the same" (
  changes: Changes,
  last: Window,
) {
  var editor = Editor.new(Window.smallest.size)
  for change in [:letter, :save] + changes + [:resize(last)] {
    match change {
      :letter => editor.press("i")
      :space => editor.press(" ")
      :backspace => editor.press(backspace)
      :enter => editor.press(enter)
      :billing => editor.press(tab)
      :move => editor.press(page_up)
      :focus => editor.press(ctrl_f)
      :paper => editor.press(ctrl_p)
      :ink => editor.press(ctrl_t)
      :border => editor.press(ctrl_e)
      :save => editor.press(ctrl_s)
      :resize(window) => editor.resize(window.size)
    }

    (columns, rows) = editor.app.window
    var quitting = Editor.new((columns, rows + 2), editor.app)
    quitting.press(ctrl_q)
    if (editor.shows("Saved as") or quitting.has_quit()) and not editor.app.is_blank() {
      expect saving.save(edit quitting.app, "again.txt", may_replace: true) is :saved
      expect Fs.files["again.txt"] == Fs.files["poster.txt"]
    }
  }
}

test "in a narrow window, asking for a name leaves the right border whole" {
  columns = each(16, 24)
  screen = screen_after("", (columns, 8))
  expect screen.lines()[..6].map(line => line.char_list()[columns - 1]) == "╗║║║║╝".char_list()
  expect screen.contains("name")
}

test "at any width, nothing but a billing's initial covers the poster's border or its letters" {
  (keys, columns) =
    (each("", " ", "I{enter}", "I{home}{enter}{up}", "I{" ".repeat(20)}"), each(16..=40))
  var editor = editor_after(keys, (columns, 12))
  screen = editor.screen().lines().map(line => line.char_list())
  for y, row in printout.cells(editor.app.poster(), editor.app.ink, editor.app.border) {
    for x, cell in row {
      expect cell == ' ' or screen[y][x] == cell or (x == 0 and screen[y][x] is 'H' | 'E' | 'S')
    }
  }
}

test "the status line says small print in place of the billings" {
  expect rows_after("Low{ctrl_f.repeat(each(1, 2))}")[22]
    == "[small print]  window 80×22  ^E border"
}

test "the help has Ctrl-F and every other key but Ctrl-E in 80 columns" {
  expect rows_after(each("", ctrl_f, readme_names, ctrl_e))[23]
    == "Enter new act Tab billing PgUp/Dn move ^F text ^P paper ^T ink ^S save Esc quit"
}

test "the answers to a question have room to stand apart" {
  expect rows_after("Low{ctrl_q}")[23] == "^Y yes  ^N no  Esc back"
}

test "an empty line keeps its row, and says small print while the caret is in it" {
  expect rows_after("{ctrl_f}a{enter}{enter}")[17..21] == ["", "a", "", "┃ small print"]
  expect rows_after("{ctrl_f}a{enter}{enter}{ctrl_f}{ctrl_f}")[18..21] == ["a", "", ""]
  expect not screen_after(ctrl_f).contains("type a name")
}

test "an empty line only says small print if that has room inside the border" {
  columns = each(16..=40)
  row = screen_after(ctrl_f, (columns, 12)).lines()[8]
  expect row.char_count() == columns and row.ends_with("║")
  expect row.contains("small print") == (columns >= 27)
}

test "the caret in small print is one row tall, and hides no character" {
  line = "a £8 █"
  back = each(1..=6)
  editor = editor_after("Low{ctrl_f}{line}{left.repeat(back)}")
  expect editor.shows(line) and not editor.shows("┃")
  expect editor.frame.runs()[20].filter(run => run.style.reverse).map(run => run.text)
    == ["{line.char_list()[6 - back]}"]
}

test "the caret moves on over the spaces after a line of small print, and waits inside the border" {
  expect rows_after("{ctrl_f}a  ")[20] == "a  ┃"
  expect screen_after("{ctrl_f}{pasted(each("a{" ".repeat(90)}", "x".repeat(76)))}").contains("┃║")
}

test "the poster scrolls to follow the caret in small print" {
  keys = "Low{enter}Ivy{enter}U2{enter}Ash{ctrl_p}{ctrl_f}Friday"
  expect screen_after(keys, (30, 8)).contains("Friday┃")
  expect screen_after("{keys}{ctrl_f}Tonight", (30, 8)).contains("Tonight┃")
}

test "with no names, one empty act stays, however many there were" {
  expect file_after("{"{enter} ".repeat(9)}{ctrl_f}Cancelled") == file_after("{ctrl_f}Cancelled")
}

test "blank small print is nothing to save" {
  expect screen_after("{ctrl_f} {enter}{ctrl_s}").contains("nothing to save")
    and Fs.files.is_empty()
}

test "changing the small print is unsaved work, with names or without" {
  start = "{each("Low", "")}{ctrl_f.repeat(each(1, 2))}Friday{enter}£8{ctrl_s}"
  expect screen_after("{start}{each("!", backspace, page_up)}{ctrl_q}").contains("before quitting?")
}

test "moving about and adding empty lines aren't unsaved work" {
  var editor = editor_after_saving("{each("Low", "")}{ctrl_f}Friday")
  editor.press("{enter}{ctrl_f}{enter}{ctrl_f}{enter}{ctrl_q}")
  expect editor.has_quit()
}

test "two presses of Ctrl-E leave no unsaved work" {
  var editor = editor_after_saving("Low{each("", ctrl_e)}")
  editor.press("{ctrl_e}{ctrl_e}{ctrl_q}")
  expect editor.has_quit()
}

test "in 80 columns the status line has a hint for Ctrl-E, on any paper" {
  keys = "{readme_names}{ctrl_p.repeat(each(0..4))}{each("", ctrl_f, ctrl_e)}"
  expect rows_after(keys)[22].ends_with("  ^E border")
}

test "the hint for Ctrl-E gives way to a message, a question or a long warning" {
  expect not screen_after("Low{each("♥", ctrl_s, ctrl_q, "{enter}I".repeat(9))}")
    .lines()[22]
    .contains("^")
}

test "in a narrow window the hint for Ctrl-E is shown whole or not at all" {
  columns = each(30..=60)
  status = screen_after("Low", (columns, 12)).lines()[10]
  expect if columns >= 53 { status.ends_with("  ^E border") } else { not status.contains("^") }
}

test "typing on through the question about replacing doesn't answer it" {
  poster = file_after("Low")
  Fs.files["poster.txt"] = copy "last week".bytes
  var editor = editor_after("Low{ctrl_s}")
  asking = editor.screen()
  expect asking.contains("Replace what's already in poster.txt?")
  editor.press("Yo La Tengo{enter}y{enter}{pasted("y")}")
  expect editor.screen() == asking
  expect saved_poster() == "last week"

  (answer, message, file) =
    each((ctrl_y, "Saved as", poster[..]), (ctrl_n, "Not saved.", "last week"))
  editor.press(answer)
  expect editor.shows(message) and saved_poster() == file
}

test "typing on after a stray Esc doesn't answer, and the answers do nothing once she goes back" {
  poster = file_after("Low")
  Fs.files.clear()
  var editor = editor_after("Low{enter}")
  before = editor.screen()
  editor.press(escape)
  asking = editor.screen()
  expect asking.contains("before quitting?")
  editor.press("Nirvana{enter}")
  expect editor.screen() == asking and not editor.has_quit()
  for key in [escape, ctrl_y, ctrl_n] {
    editor.press(key)
    expect editor.screen() == before
  }

  expect Fs.files.is_empty() and not editor.has_quit()

  answer = each(ctrl_y, ctrl_n)
  editor.press("{ctrl_q}{answer}")
  expect editor.has_quit()
  expect if answer == ctrl_y { saved_poster() == poster } else { Fs.files.is_empty() }
}

test "after she declines to replace a file that was overwritten, quitting asks about both" {
  var editor = editor_after_saving("Low")
  poster = saved_poster()
  Fs.files["poster.txt"] = copy "other".bytes
  editor.press("{ctrl_s}{ctrl_n}")
  expect editor.shows("Not saved.")
  editor.press(escape)
  expect editor.shows("before quitting?")
  editor.press(ctrl_y)
  expect editor.shows("Replace what's already in poster.txt?")
  expect saved_poster() == "other" and not editor.has_quit()
  editor.press(ctrl_y)
  expect saved_poster() == poster and editor.has_quit()
}

test "quitting asks if the file was deleted, unless it's been put back" {
  var editor = editor_after_saving("Low{ctrl_f}Friday")
  poster = saved_poster()
  Fs.files.clear()
  editor.press(escape)
  expect editor.shows("before quitting?") and Fs.files.is_empty()
  if each(true, false) {
    editor.press(ctrl_y)
  } else {
    editor.press(escape)
    Fs.files["poster.txt"] = copy poster.bytes
    editor.press(escape)
  }

  expect saved_poster() == poster and editor.has_quit()
}
