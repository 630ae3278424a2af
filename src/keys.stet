// What each key does.
import extra/tui { Event, Key }
import ./app { App }

// Returns false for an event that means nothing to the editor.
pub fn handle(edit app: App, event: Event, window: (Int, Int)) -> Bool {
  if event is :key(_, _) | :paste(_) { app.message.clear() }
  match event {
    :key(:char(char), :plain) => app.type_text("{char}")
    :paste(text) => app.type_text(text)
    :key(:enter, :plain) | :key(:char('j'), :ctrl) => app.lineup.split_act()
    :key(:backspace, _) => app.lineup.backspace()
    :key(:delete, _) => app.lineup.delete()
    :key(:left, _) => app.lineup.go_left()
    :key(:right, _) => app.lineup.go_right()
    :key(:up, _) => app.change_line(-1, window)
    :key(:down, _) => app.change_line(1, window)
    :key(:home, _) => app.lineup.go_home()
    :key(:end, _) => app.lineup.go_to_end()
    :key(:tab, :plain) => app.lineup.cycle_billing(1)
    :key(:tab, :shift) => app.lineup.cycle_billing(-1)
    :key(:page_up, _) => app.lineup.move_act(-1)
    :key(:page_down, _) => app.lineup.move_act(1)
    else => return false
  }

  true
}
