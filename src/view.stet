// What the screen shows.
import extra/term_ui as ui
import extra/tui { Frame, Style }
import ./app { App }
import ./keys
import ./poster { Sheet }
import ./printout

// This runs again after every key, so the state changes only inside a handler.
pub fn show(edit app: App) {
  ui.canvas((edit frame) => draw_poster(edit frame, app))
  ui.intercept_keys(event => keys.handle(edit app, event))
  if ui.is_pressed(:escape, help: "quit") { ui.quit() }
  if app.message.is_empty() { ui.key_help() } else { ui.label(app.message) }
}

fn draw_poster(edit frame: Frame, app: App) {
  sheet = Sheet {
    columns: max(frame.columns, poster.min_columns),
    rows: max(frame.rows, poster.min_rows),
  }

  laid_out = poster.lay_out(app.lineup.acts, sheet)
  for row, line in printout.lines(laid_out) { frame.put(0, row, line, Style {}) }
}
