// Saves the poster as plain text, and says whether there's work that isn't saved.
import io
import ./app { App }
import ./bill
import ./design { Saved }
import ./poster { lay_out }
import ./printout

type Occupied {}

pub type Outcome = saved | not_saved | needs_permission

// `may_replace` is the organizer's permission to save over something that this run didn't write.
pub fn save(edit app: App, path: Path, may_replace: Bool) -> Outcome {
  // What's written is the poster of the acts, the small print, the paper, the ink and the border
  // that the editor is left showing.
  claim every write(_, _, text, _) returned _ {
    text == printout.text(
      lay_out(bill.trimmed(app.lineup.acts), app.sheet(), app.shown_small_print()),
      app.ink,
      app.border,
    )
      and app.saved is some(saved)
      and saved.text == text
  }

  claim app.sheet() == (old app).sheet()
  claim before write(writer, target, _, is_allowed) {
    target == path and is_allowed == may_replace and writer.saved == (old app).saved
  }

  claim never uses files except [write]

  // Nothing is reported or recorded as saved unless it was written.
  claim (result is :saved) == write returned _
  claim result is :saved or app.saved == (old app).saved

  // Whatever happens, every act that has a name keeps it, and its billing and its place, and
  // so does every line of small print that has any text.
  claim app.named_acts() == (old app).named_acts() and app.small_print() == (old app).small_print()

  if app.is_blank() {
    app.message = :problem("There's nothing to save yet.")
    return :not_saved
  }

  app.drop_blanks()
  text = printout.text(app.poster(), app.ink, app.border)
  write(app, path, text, may_replace) catch e {
    match e {
      Occupied(_) => return :needs_permission
      io.Error(problem) => app.message = :problem("Not saved: {problem.unquoted()}")
    }

    return :not_saved
  }

  app.saved = Saved.new(app.design(), text)
  app.message = :saved
  :saved
}

fn write(app: App, path: Path, text: Str, may_replace: Bool) {
  claim never uses files except [io.update]
  claim io.update.calls.size <= 1 and succeeds == io.update returned _
  claim before io.update(target, _, _, _) { target == path }

  io.update(path, had => {
    // **Never replaced without asking.** Unless she has agreed, the file is only written if it's
    // missing, or holds just what this run last wrote.
    claim succeeds
      == (may_replace or had is none or (app.saved is some(saved) and had == saved.text.bytes))
    claim if succeeds { result == text.bytes }

    if had is some(contents) and not may_replace and not was_last_written(contents, app) {
      fail Occupied {}
    }

    copy text.bytes
  })
}

fn was_last_written(contents: [u8], app: App) -> Bool {
  app.saved is some(saved) and saved.text.bytes == contents
}

// Whether this is what a save would write now. It doesn't use `App.design`, so that a claim notices
// if that leaves something out.
pub spec fn would_save(app: App, text: Str) -> Bool {
  poster = lay_out(bill.trimmed(app.lineup.acts_to_keep()), app.sheet(), app.small_print())
  text == printout.text(poster, app.ink, app.border)
}

// Whether there are names or small print, and the last save wasn't of this poster. That's whatever
// has become of its file since.
pub fn has_changed_since_save(app: App) -> Bool {
  not app.is_blank() and not (app.saved is some(saved) and saved.design == app.design())
}

// Whether quitting now would lose any names or small print. Another program may have changed or
// deleted the file since the last save, so this looks at it.
pub fn file_lacks_work(app: App, path: Path) -> Bool {
  claim never uses files except [files.read]

  if app.is_blank() { return false }
  saved = app.saved else return true
  has_changed_since_save(app) or not is_in_file(saved.text, path)
}

// A file that can't be read is no safe copy, whatever the reason. Only a regular file is read,
// since a pipe or a terminal could keep the editor waiting forever.
fn is_in_file(text: Str, path: Path) -> Bool {
  (io.stat(path)?.kind == :file and io.read(path, max_bytes: text.size) == text.bytes) catch _ {
    false
  }
}
