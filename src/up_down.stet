// Up and Down, which go by what's on the poster, through the names and any small print that shows.
import ./app { App, Focus }
import ./caret
import ./editing { Caret }

// Goes down a line for a step of 1, or up for -1.
pub fn change_line(edit app: App, step: Int) {
  poster = app.poster()
  column = app.bar(poster).column
  if app.text_box() is some(box) {
    rows = if app.focus is :head { poster.head } else { poster.foot }
    if rows.get(caret.row_with(box.caret, rows) + step) is some(row) {
      go_to_small_print(edit app, app.focus, caret.on_row(poster, row, column))
    } else if (app.focus is :head) == (step > 0) {
      app.move_focus(:names)
      app.lineup.go_to(caret.into_names(poster, app.lineup.acts, column, step))
    }
  } else if caret.on_next_line(poster, app.lineup.acts, app.lineup.caret, step) is some(place) {
    app.lineup.go_to(place)
  } else if step < 0 and poster.head.last() is some(row) {
    go_to_small_print(edit app, :head, caret.on_row(poster, row, column))
  } else if step > 0 and poster.foot.first() is some(row) {
    go_to_small_print(edit app, :foot, caret.on_row(poster, row, column))
  }
}

fn go_to_small_print(edit app: App, focus: Focus, place: Caret) {
  app.focus = focus
  if edit app.text_box() is some(box) { box.go_to(place) }
}
