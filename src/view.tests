// The caret, the prompts, the warnings, the status line and the help. What the keys do to the
// screen is tested in screens/.
import system { FakeDisk }
import ./design { Paper }
import ./editor {
  Editor, WindowColumns, WindowRows, app_with_acts, editor_after, rows_after, screen_after,
  short_window,
}
import ./fixtures { act, ink, readme_names }
import ./keyboard { ctrl_e, ctrl_f, ctrl_p, ctrl_q, ctrl_s, end, enter, home, left, pasted, up }
import ./printout { Border, Ink }

with Fs, Disk, FileInfo, FileControl = FakeDisk.new()

type ScreenColumns = Int where 0 <= it <= 90
type ScreenRows = Int where 0 <= it <= 26

type ActCount = Int where 1 <= it <= 20

// The names are pasted, so that the screen isn't drawn again for every letter.
fn expect_caret_in_sight(columns: Int, rows: Int) {
  screen = screen_after("{pasted("The Wedding Present\rIvy")}{up}{end}", (columns, rows))
  if columns >= 1 and rows >= 3 { expect screen.contains("┃") }
}

test "an empty poster has a caret as tall as the sheet allows, and asks for a name" {
  screen = screen_after("", short_window)
  expect screen.count("┃") == 10 and screen.contains("type a name")
}

test "the caret hides no ink between two letters that are tucked together" {
  expect ink([screen_after("av{left}", short_window)]) == ink([screen_after("av", short_window)])
}

test "the caret is in sight on a screen of any ordinary size" (
  columns: ScreenColumns,
  rows: ScreenRows,
) {
  expect_caret_in_sight(columns, rows)
}

test "the caret is in sight on a very large or lopsided screen" {
  expect_caret_in_sight(each(0, 1, 17, 255, 500), each(0, 1, 8, 255))
}

test "the caret in small print is one row tall, and hides no character" {
  line = "a £8 █"
  back = each(1..=6)
  editor = editor_after("Low{ctrl_f}{line}{left.repeat(back)}")
  expect editor.shows(line) and not editor.shows("┃")
  expect editor.frame.runs()[20].filter(run => run.style.reverse).map(run => run.text)
    == ["{line.char_list()[6 - back]}"]
}

test "the caret moves on over the spaces after a line of small print, and waits inside the border" {
  expect rows_after("{ctrl_f}a  ")[20] == "a  ┃"
  expect screen_after("{ctrl_f}{pasted(each("a{" ".repeat(90)}", "x".repeat(76)))}").contains("┃║")
}

test "the poster scrolls to follow the caret in small print" {
  keys = "Low{enter}Ivy{enter}U2{enter}Ash{ctrl_p}{ctrl_f}Friday"
  expect screen_after(keys, (30, 8)).contains("Friday┃")
  expect screen_after("{keys}{ctrl_f}Tonight", (30, 8)).contains("Tonight┃")
}

test "in a narrow window, asking for a name leaves the right border whole" {
  columns = each(16, 24)
  screen = screen_after("", (columns, 8))
  expect screen.lines()[..6].map(line => line.char_list()[columns - 1]) == "╗║║║║╝".char_list()
  expect screen.contains("name")
}

test "at any width, nothing but a billing's initial covers the poster's border or its letters" {
  (keys, columns) =
    (each("", " ", "I{enter}", "I{home}{enter}{up}", "I{" ".repeat(20)}"), each(16..=40))
  var editor = editor_after(keys, (columns, 12))
  screen = editor.screen().lines().map(line => line.char_list())
  for y, row in printout.cells(editor.app.poster(), editor.app.ink, editor.app.border) {
    for x, cell in row {
      expect cell == ' ' or screen[y][x] == cell or (x == 0 and screen[y][x] is 'H' | 'E' | 'S')
    }
  }
}

test "an empty line keeps its row, and says small print while the caret is in it" {
  expect rows_after("{ctrl_f}a{enter}{enter}")[17..21] == ["", "a", "", "┃ small print"]
  expect rows_after("{ctrl_f}a{enter}{enter}{ctrl_f}{ctrl_f}")[18..21] == ["a", "", ""]
  expect not screen_after(ctrl_f).contains("type a name")
}

test "an empty line only says small print if that has room inside the border" {
  columns = each(16..=40)
  row = screen_after(ctrl_f, (columns, 12)).lines()[8]
  expect row.char_count() == columns and row.ends_with("║")
  expect row.contains("small print") == (columns >= 27)
}

test "the poster is laid out again when the window is resized" {
  var editor = editor_after("Lava{enter}Tilt")
  editor.resize((50, 16))
  expect editor.screen() == screen_after("Lava{enter}Tilt", (50, 16))
}

test "a poster that doesn't fit says so, and scrolls to follow the caret" {
  screen = screen_after("a{enter}b{enter}c{enter}d{enter}e{enter}f", short_window)
  expect screen.contains("Doesn't fit: needs 13 more rows") and screen.count("┃") == 3
  expect screen.contains("╚") and not screen.contains("╔")
}

test "the status line says that a poster doesn't fit beside a message, and in a narrow window" {
  expect screen_after("a{enter}b{enter}c{enter}d{enter}e{enter}f♥", short_window)
    .contains("Doesn't fit")
  expect screen_after("a{enter}b{enter}c{enter}d{enter}e{enter}f", (30, 12)).contains("Doesn't fit")
}

test "the screen has a warning just when the poster does, whatever else there is to say" (
  count: ActCount,
  paper: Paper,
  border: Border,
  columns: WindowColumns,
  rows: WindowRows,
) {
  size = (max(columns, poster.min_columns), Int(rows))
  acts = List.filled(count, act("I", :support))
  var editor = Editor.new(size, app_with_acts(acts, paper))
  editor.app.border = border
  for key in ["♥", up, ctrl_s] {
    editor.press(key)
    screen = editor.screen()
    printed = printout.text(editor.app.poster(), editor.app.ink, editor.app.border)
    expect screen.upper_ascii().contains("DOESN'T FIT") == printed.contains("DOESN'T FIT")
  }
}

test "the status line says small print in place of the billings" {
  expect rows_after("Low{ctrl_f.repeat(each(1, 2))}")[22]
    == "[small print]  window 80×22  ^E border"
}

test "in 80 columns the status line has a hint for Ctrl-E, on any paper" {
  keys = "{readme_names}{ctrl_p.repeat(each(0..4))}{each("", ctrl_f, ctrl_e)}"
  expect rows_after(keys)[22].ends_with("  ^E border")
}

test "the hint for Ctrl-E gives way to a message, a question or a long warning" {
  expect not screen_after("Low{each("♥", ctrl_s, ctrl_q, "{enter}I".repeat(9))}")
    .lines()[22]
    .contains("^")
}

test "in a narrow window the hint for Ctrl-E is shown whole or not at all" {
  columns = each(30..=60)
  status = screen_after("Low", (columns, 12)).lines()[10]
  expect if columns >= 53 { status.ends_with("  ^E border") } else { not status.contains("^") }
}

test "the help fits in 80 columns" { expect screen_after("").contains("Esc quit") }

test "the help has Ctrl-F and every other key but Ctrl-E in 80 columns" {
  expect rows_after(each("", ctrl_f, readme_names, ctrl_e))[23]
    == "Enter new act Tab billing PgUp/Dn move ^F text ^P paper ^T ink ^S save Esc quit"
}

test "the answers to a question have room to stand apart" {
  expect rows_after("Low{ctrl_q}")[23] == "^Y yes  ^N no  Esc back"
}
