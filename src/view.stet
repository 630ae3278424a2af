// What the screen shows, and what each key does.
import extra/term_ui as ui
import extra/tui { Frame, Style }
import ./app { App }
import ./small_font

// This runs again after every key, so the state changes only inside a handler.
pub fn show(edit app: App) {
  ui.canvas((edit frame) => draw_name(edit frame, app))
  ui.on_event(event => {
    :key(:char(char), :plain) = event else return false
    app.type_text("{char}")
    true
  })

  if ui.is_pressed(:backspace) { app.backspace() }
  if ui.is_pressed(:escape, help: "quit") { ui.quit() }
  ui.key_help()
}

fn draw_name(edit frame: Frame, app: App) {
  var left = 0
  for letter in app.name {
    bitmap = small_font.draw(letter.symbol)
    for row, line in bitmap.lines() { frame.put(left, row, line, Style {}) }
    left += bitmap.width + 1
  }
}
