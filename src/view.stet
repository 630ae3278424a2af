// What the screen shows, and what each key does.
import extra/term_ui as ui
import extra/tui { Frame, Style }
import ./app { App }
import ./bill { Act }
import ./bitmap { Bitmap }
import ./face
import ./paragraph
import ./sizing

// This runs again after every key, so the state changes only inside a handler.
pub fn show(edit app: App) {
  ui.canvas((edit frame) => draw_name(edit frame, app))
  ui.on_event(event => {
    :key(:char(char), :plain) = event else return false
    app.type_text("{char}")
    true
  })

  if ui.is_pressed(:backspace) { app.backspace() }
  if ui.is_pressed(:escape, help: "quit") { ui.quit() }
  ui.key_help()
}

fn draw_name(edit frame: Frame, app: App) {
  heights = sizing.choose([Act { name: app.name, billing: :headliner }], frame.columns, frame.rows)
  best = paragraph.wrap_evenly(app.name, face.faces(heights.of(:headliner))[0], frame.columns)
  for index, strip in best.lines {
    var picture = Bitmap.new(strip.width, strip.rows)
    strip.paint(edit picture, 0, 0)
    for row, line in picture.lines() { frame.put(0, best.line_top(index) + row, line, Style {}) }
  }
}
