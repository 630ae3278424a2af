// Runs the whole editor for the tests, on a Session in place of a terminal. It saves to poster.txt,
// on the fake disk that each file of tests provides.
import system { FakeDisk }
import extra/term_ui as ui
import extra/tui { Frame }
import ./app { App }
import ./design { Paper }
import ./bill { Act }
import ./keyboard { ctrl_s }
import ./keys
import ./printout { Ink }
import ./view

with Fs, Disk, FileInfo, FileControl = FakeDisk.new()

// A test gets this window unless it names another.
const usual_window = (80, 24)

// Three acts are too many for this.
pub const short_window = (80, 14)

pub type WindowColumns = Int where 10 <= it <= 120
pub type WindowRows = Int where 4 <= it <= 48

// `frame` is what was last drawn.
pub data Editor { app: App, session: ui.Session, frame: Frame }

pub fn Editor.new(size: (Int, Int) = usual_window, take app: App = App {}) -> Editor {
  Editor { app, session: ui.Session.new(size), frame: Frame.new(size) }
}

pub fn Editor.draw(edit self) {
  @frame = @session.render((edit provider) => with ui.View = edit provider {
    view.show(edit @app, "poster.txt")
  })
}

pub fn Editor.press(edit self, keys: Str) {
  @session.send_keys(keys)
  @draw()
}

pub fn Editor.resize(edit self, size: (Int, Int)) {
  @session.resize(size)
  @draw()
}

pub fn Editor.screen(self) -> Text { @frame.text() }

pub fn Editor.shows(self, text: Str) -> Bool { @screen().contains(text) }

pub fn Editor.has_quit(self) -> Bool { @session.has_quit() }

// A new editor that has been given these keys.
pub fn editor_after(keys: Str, size: (Int, Int) = usual_window) -> Editor {
  var editor = Editor.new(size)
  editor.press(keys)
  editor
}

pub fn editor_after_saving(keys: Str) -> Editor {
  editor = editor_after("{keys}{ctrl_s}")
  expect editor.shows("Saved as")
  editor
}

pub fn screen_after(keys: Str, size: (Int, Int) = usual_window) -> Text {
  editor_after(keys, size).screen()
}

// The screen with its colors and styles.
pub fn styled_after(keys: Str) -> List<List<tui.Run>> { editor_after(keys).frame.runs() }

// The screen's rows, with what's inside the poster's border trimmed.
pub fn rows_after(keys: Str) -> List<Text> {
  screen_after(keys).lines().map(line => Text(line.replace("║", "").trim()))
}

pub fn saved_poster() -> Text { Fs.files["poster.txt"].utf8_lossy() }

// The file that a new editor saves on an empty disk, after these keys.
pub fn file_after(keys: Str, size: (Int, Int) = usual_window) -> Text {
  Fs.files.clear()
  _ = editor_after("{keys}{ctrl_s}", size)
  saved_poster()
}

pub fn saved_rows(keys: Str, size: (Int, Int) = usual_window) -> List<Text> {
  file_after(keys, size).lines().map(line => Text(line))
}

pub fn app_with_acts(acts: [Act], paper: Paper = :window, ink: Ink = :blocks) -> App {
  var app = App { paper, ink }
  for index, each in acts {
    if index > 0 { app.lineup.apply(:split) }
    app.lineup.insert(each.name)
    while app.lineup.current().billing != each.billing { app.lineup.cycle_billing(1) }
  }

  app
}

// Gives keys to the editor's state alone. Nothing is drawn, so that a key costs no layout unless
// it needs one.
pub fn handle_keys(edit app: App, pressed: Str) {
  app.window = (60, 22)
  var session = ui.Session.new((60, 24))
  session.send_keys(pressed)
  _ = session.render((edit provider) => with ui.View = edit provider {
    ui.intercept_keys(event => keys.handle(edit app, event, "poster.txt"))
  })
}
