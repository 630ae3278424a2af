// A Session runs the view with no terminal.

// Returns the text on the screen after these keys are typed.
fn screen_after(keys: Str) -> Text {
  var app = App {}, session = ui.Session.new((40, 10))
  session.send_keys(keys)
  frame = session.render((edit provider) => with ui.View = edit provider { show(edit app) })
  frame.text()
}

test "what's typed appears in large letters" {
  expect screen_after("hi").contains("█████████████  ███")
}

test "Backspace takes a letter off" { expect screen_after("hix\x7f") == screen_after("hi") }
