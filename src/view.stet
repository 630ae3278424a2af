// What the screen shows, and what each key does.
import extra/term_ui as ui
import extra/tui { Frame, Style }
import ./app { App }
import ./bill { Act }
import ./poster { Sheet }
import ./printout

// This runs again after every key, so the state changes only inside a handler.
pub fn show(edit app: App) {
  ui.canvas((edit frame) => draw_name(edit frame, app))
  ui.on_event(event => {
    :key(:char(char), :plain) = event else return false
    app.type_text("{char}")
    true
  })

  if ui.is_pressed(:backspace) { app.backspace() }
  if ui.is_pressed(:escape, help: "quit") { ui.quit() }
  ui.key_help()
}

fn draw_name(edit frame: Frame, app: App) {
  sheet = Sheet {
    columns: max(frame.columns, poster.min_columns),
    rows: max(frame.rows, poster.min_rows),
  }

  laid_out = poster.lay_out([Act { name: app.name, billing: :headliner }], sheet)
  for row, line in printout.lines(laid_out) { frame.put(0, row, line, Style {}) }
}
