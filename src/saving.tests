import sim
import system { FakeDisk }
import tasks
import ./fixtures { lay_out_names }
import ./pasting

with Fs, Disk, FileInfo, FileControl = FakeDisk.new()

fn app_with_name(name: Str) -> App {
  var app = App { window: (30, 8) }
  pasting.paste(edit app, name)
  app
}

fn poster_of(name: Str) -> Text {
  app = app_with_name(name)
  printout.text(lay_out_names(app.lineup.acts, app.sheet()), app.ink, app.border)
}

fn on_disk() -> Text? { Fs.files.get("poster.txt").map(bytes => bytes.utf8_lossy()) }

test "a file that this run didn't write isn't replaced, even if it's empty or is a poster" {
  other = each("", "\n", poster_of("Ivy"))
  Fs.files["poster.txt"] = copy other.bytes
  var app = app_with_name("Low")
  expect save(edit app, "poster.txt", may_replace: false) is :needs_permission
  expect on_disk() == other and has_changed_since_save(app)
}

test "permission to replace a file lasts for one save" {
  var app = app_with_name("Low")
  Fs.files["poster.txt"] = copy "last month".bytes
  expect save(edit app, "poster.txt", may_replace: true) is :saved
  Fs.files["poster.txt"] = copy "last month".bytes
  expect save(edit app, "poster.txt", may_replace: false) is :needs_permission
}

test "when three editors save to a new file at once, one does and the others ask" {
  names: List<Text> = ["Low", "Ivy", "U2"]
  outcomes = simulate(only: [], () => tasks.map(names, name => {
    var app = app_with_name(name)
    save(edit app, "poster.txt", may_replace: false)
  }))

  expect outcomes.count(outcome => outcome is :needs_permission) == 2
  expect outcomes.find(:saved) is some(winner) and on_disk() == poster_of(names[winner])
}

test "whatever fails, the file has one whole poster, and it's the new one if that's reported" {
  var app = app_with_name("Low")
  expect save(edit app, "poster.txt", may_replace: false) is :saved
  pasting.paste(edit app, "er")
  outcome = simulate(() => save(edit app, "poster.txt", may_replace: false))
  Disk.restart(Sim.below(9))
  if outcome is :saved {
    expect on_disk() == poster_of("Lower") and not has_changed_since_save(app)
  } else {
    expect on_disk() == poster_of("Low") or on_disk() == poster_of("Lower")
    expect has_changed_since_save(app)
    expect app.message is some(:problem(text)) and text.starts_with("Not saved")
  }
}
