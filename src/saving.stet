// Saves the poster as plain text.
import io
import ./app { App }
import ./printout

type Occupied {}

pub type Outcome = saved | not_saved | needs_permission

// `may_replace` is the organizer's permission to save over something that this run didn't write.
pub fn save(edit app: App, path: Path, window: (Int, Int), may_replace: Bool) -> Outcome {
  if app.named_acts().is_empty() {
    app.message = "There's nothing to save yet."
    return :not_saved
  }

  // This changes the screen too, so that it shows just what's saved.
  app.lineup.drop_blank_acts()
  poster = app.poster(window)
  text = printout.lines(poster, app.ink).join("\n") + "\n"
  io.update(path, had => {
    if had is some(contents) and not may_replace and not app.has_written(contents) {
      fail Occupied {}
    }

    copy text.bytes
  }) catch e {
    match e {
      Occupied(_) => return :needs_permission
      io.Error(problem) => app.message = "Not saved: {problem.unquoted()}"
    }

    return :not_saved
  }

  app.mark_saved(text)
  warning = if poster.misfit() is none { "" } else { ", but the names don't fit the sheet" }
  app.message = "Saved as {path.display()}{warning}."
  :saved
}
