// Types into the built program, PROGRAM, on a terminal of its own, and checks what it draws.
//
// Whole screens are tested with a ui.Session, in src/view.tests and src/screens/.
import exec
import io
import net
import settings
import tasks
import extra/tui

// A script can't import src/keyboard.tests, so it names the few keys that it needs.
const enter = "\r"
const escape = "\x1b"
const ctrl_e = "\x05"
const ctrl_f = "\x06"
const ctrl_n = "\x0e"
const ctrl_s = "\x13"
const ctrl_y = "\x19"

fn pasted(text: Str) -> Text { "\x1b[200~{text}\x1b[201~" }

// Plays the program's output on `screen`, which is a terminal emulator, until that shows `text`.
fn wait_for(terminal: net.Conn, edit screen: tui.Pane, text: Str) {
  while not screen.frame(0).text().contains(text) {
    output = tasks.limit_waits(10s, () => terminal.next()) catch _ { none }
    _ = screen.push(output else panic("it didn't show {text}, but {screen.frame(0).text()}"))
  }
}

fn main() {
  program = settings.program("PROGRAM") else panic("PROGRAM isn't set")
  options = exec.Start {
    input: :terminal,
    output: :terminal,
    rows: 24,
    columns: 80,
    input_permit: exec.any_input(),
  }

  :started(child) = exec.start(program, options) else panic("it didn't start")
  terminal = Exec.stream(child, :input) else panic("it has no terminal")
  var screen = tui.Pane.new(80, 24, 0)
  wait_for(terminal, edit screen, "quit")
  terminal.add("h".bytes)
  wait_for(terminal, edit screen, "██████")
  terminal.add(ctrl_s.bytes)
  wait_for(terminal, edit screen, "Saved as poster.txt")
  if not io.read_text("poster.txt").contains("██████") { panic("the poster isn't in its file") }
  shown = screen.frame(0).text().replace("┃", " ").replace("H", "║")
  if not shown.starts_with(io.read_text("poster.txt")) { panic("the file isn't what's shown") }

  // A whole festival is pasted in, and all of it is saved.
  terminal.add("{pasted("\nHi Hi Hi Hi".repeat(2000))}{ctrl_s}".bytes)
  wait_for(terminal, edit screen, "Doesn't fit  Saved as poster.txt.")
  if io.read_text("poster.txt").count("█▄█ █") != 4 * 2000 { panic("some names were dropped") }

  // So is a great deal of small print, on many lines and on one long one.
  terminal.add("{ctrl_f}{pasted("{"Łódź £8\n".repeat(2000)}{"€5 ".repeat(20_000)}end")}".bytes)
  wait_for(terminal, edit screen, " end┃")
  terminal.add(ctrl_s.bytes)
  wait_for(terminal, edit screen, "Doesn't fit  Saved as poster.txt.")
  saved = io.read_text("poster.txt")
  if saved.count("Łódź £8") != 2000 or saved.count("€5") != 20_000 {
    panic("some small print was dropped")
  }

  // Taking the border off changes nothing else, and the poster still says that it doesn't fit.
  terminal.add(ctrl_e.bytes)
  wait_for(terminal, edit screen, "[small print]")
  terminal.add(ctrl_s.bytes)
  wait_for(terminal, edit screen, "Doesn't fit  Saved as poster.txt.")
  var bare = saved
  for piece in "╔═╗║┊╚╝".chars { bare = bare.replace("{piece}", " ") }
  if io.read_text("poster.txt") != bare { panic("Ctrl-E didn't take off just the border") }

  // With its file gone the poster is unsaved work, and only Ctrl-Y saves it again.
  io.remove("poster.txt")
  terminal.add(escape.bytes)
  wait_for(terminal, edit screen, "Save the poster before quitting?")
  terminal.add("Nirvana{enter}{pasted("n{ctrl_n}")}{ctrl_y}".bytes)

  // Read to the end, since it can't end while the terminal's buffer is full.
  while tasks.limit_waits(10s, () => terminal.next()) is not none {}
  if not exec.wait_for_end(child) is :exited(0) { panic("it didn't end cleanly") }
  if io.read_text("poster.txt") != bare { panic("the poster wasn't saved again") }
}
