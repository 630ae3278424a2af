// A Session runs the view with no terminal.

import system { FakeDisk }
import ./fixtures { ink }
import ./saving

with Fs, Disk, FileInfo, FileControl = FakeDisk.new()

const up = "\x1b[A"
const left = "\x1b[D"
const page_up = "\x1b[5~"

// Returns the text on the screen after these keys are typed.
fn screen_after(keys: Str, size: (Int, Int) = (80, 14)) -> Text {
  var app = App {}, session = ui.Session.new(size)
  session.send_keys(keys)
  frame =
    session.render((edit provider) => with ui.View = edit provider { show(edit app, "poster.txt") })
  frame.text()
}

test "what's typed appears in large letters" { expect screen_after("hi").contains("█████████████") }

test "Backspace takes a letter off" { expect screen_after("hix\x7f") == screen_after("hi") }

test "each line of a paste is an act" {
  expect screen_after("\x1b[200~hi\r\n\r\nho\r\n\x1b[201~") == screen_after("hi\rho")
  expect screen_after("hi\x1b[200~\nho\x1b[201~") == screen_after("hi\nho")
}

test "Tab and Shift-Tab change the billing" {
  expect screen_after("hi\rho\t") != screen_after("hi\rho")
  expect screen_after("hi\rho\t\x1b[Z") == screen_after("hi\rho")
}

test "a character that isn't in the alphabet is reported until the next key" {
  expect screen_after("h♥").contains("♥")
  expect screen_after("h♥i") == screen_after("hi")
}

test "an empty poster has a caret as tall as the sheet allows, and asks for a name" {
  expect screen_after("").count("┃") == 10 and screen_after("").contains("type a name")
}

test "the caret hides no ink between two letters that are tucked together" {
  expect ink([screen_after("av{left}")]) == ink([screen_after("av")])
}

test "Up goes to the line above, and Page Up takes the act there" {
  expect screen_after("hi\rho{up}").contains("[headliner]")
  expect screen_after("hi\rho{page_up}") == screen_after("ho\t\t\rhi\t{up}\x1b[F")
}

test "a poster that doesn't fit says so, and scrolls to follow the caret" {
  screen = screen_after("a\rb\rc\rd\re\rf")
  expect screen.contains("Doesn't fit: needs 13 more rows") and screen.count("┃") == 3
  expect screen.contains("╚") and not screen.contains("╔")
}

type ScreenColumns = Int where 0 <= it <= 90
type ScreenRows = Int where 0 <= it <= 26

// The names are pasted, so that the screen isn't drawn again for every letter.
fn expect_caret_in_sight(columns: Int, rows: Int) {
  screen = screen_after("\x1b[200~The Wedding Present\rIvy\x1b[201~{up}\x1b[F", (columns, rows))
  if columns >= 1 and rows >= 3 { expect screen.contains("┃") }
}

test "the caret is in sight on a screen of any ordinary size" (
  columns: ScreenColumns,
  rows: ScreenRows,
) {
  expect_caret_in_sight(columns, rows)
}

test "and on a very large or lopsided one" {
  expect_caret_in_sight(each(0, 1, 17, 255, 500), each(0, 1, 8, 255))
}

fn saved_poster() -> Text { Fs.files["poster.txt"].utf8_lossy() }

test "the saved poster is the one on the screen, without the caret and the billing marks" {
  screen = screen_after("Lava\rTilt\r\x13")
  shown = screen.lines()[..12].join("\n").replace("┃", " ").replace("H", "║").replace("S", "║")
  expect saved_poster() == shown + "\n"
  expect screen.contains("Saved as poster.txt.")
}

test "a poster that doesn't fit is saved whole, and says so" {
  expect screen_after("{"I\r".repeat(9)}\x13").contains("but the names don't fit")
  expect saved_poster().contains("DOESN'T FIT") and ink([saved_poster()]) == 9 * 5
}

test "a file that was changed since the last save isn't replaced without asking" {
  var app = App {}
  app.type_text("Low")
  expect saving.save(edit app, "poster.txt", (80, 22), may_replace: false) is :saved
  Fs.files["poster.txt"].extend("Doors at 8")
  expect saving.save(edit app, "poster.txt", (80, 22), may_replace: false) is :needs_permission
  expect saved_poster().ends_with("Doors at 8")
}

test "a page is saved at its own size, whatever the window's" {
  expect screen_after("Low\x10").contains("page 80×60")
  _ = screen_after("Low\x10\x13", (30, 8))
  expect saved_poster().lines().size == 60
  expect saved_poster().lines().all(line => line.char_count() == 80)
}

test "the ink that's chosen is shown and saved" {
  expect screen_after("Low\x14\x13").contains("####") and saved_poster().is_ascii()
}

test "changing the paper or the ink is unsaved work" {
  expect screen_after("Low\x13{each("\x10", "\x14")}\x11").contains("before quitting?")
}

test "the help fits in 80 columns" { expect screen_after("").contains("Esc quit") }

test "the poster is laid out again when the window is resized" {
  var app = App {}, session = ui.Session.new((80, 24))
  session.send_keys("Lava\rTilt")
  _ = session.render((edit provider) => with ui.View = edit provider {
    show(edit app, "poster.txt")
  })

  session.resize((50, 16))
  frame =
    session.render((edit provider) => with ui.View = edit provider { show(edit app, "poster.txt") })
  expect frame.text() == screen_after("Lava\rTilt", (50, 16))
}
