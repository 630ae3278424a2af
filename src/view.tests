// A Session runs the view with no terminal.

// Returns the text on the screen after these keys are typed.
fn screen_after(keys: Str) -> Text {
  var app = App {}, session = ui.Session.new((80, 12))
  session.send_keys(keys)
  frame = session.render((edit provider) => with ui.View = edit provider { show(edit app) })
  frame.text()
}

test "what's typed appears in large letters" { expect screen_after("hi").contains("█████████████") }

test "Backspace takes a letter off" { expect screen_after("hix\x7f") == screen_after("hi") }

test "each line of a paste is an act" {
  expect screen_after("\x1b[200~hi\r\n\r\nho\r\n\x1b[201~") == screen_after("hi\rho")
  expect screen_after("hi\x1b[200~\nho\x1b[201~") == screen_after("hi\nho")
}

test "Tab and Shift-Tab change the billing" {
  expect screen_after("hi\rho\t") != screen_after("hi\rho")
  expect screen_after("hi\rho\t\x1b[Z") == screen_after("hi\rho")
}

test "a character that isn't in the alphabet is reported until the next key" {
  expect screen_after("h♥").contains("♥")
  expect screen_after("h♥i") == screen_after("hi")
}
