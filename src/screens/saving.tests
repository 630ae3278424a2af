// What Ctrl-S writes, and the question that it may ask first.
import system { FakeDisk }
import ../app { App }
import ../editor { editor_after, file_after, rows_after, saved_poster, saved_rows, screen_after }
import ../fixtures { ink }
import ../keyboard { ctrl_f, ctrl_n, ctrl_p, ctrl_s, ctrl_t, ctrl_y, enter, pasted }
import ../pasting
import ../saving

with Fs, Disk, FileInfo, FileControl = FakeDisk.new()

test "a poster that doesn't fit is saved whole, and says so" {
  expect screen_after("{"I{enter}".repeat(9)}{ctrl_s}")
    .contains("Doesn't fit  Saved as poster.txt.")
  expect saved_poster().contains("DOESN'T FIT") and ink([saved_poster()]) == 9 * 5
}

test "a page is saved at its own size, whatever the window's" {
  expect screen_after("Low{ctrl_p}").contains("page 80×60")
  _ = screen_after("Low{ctrl_p}{ctrl_s}", (30, 8))
  expect saved_poster().lines().size == 60
  expect saved_poster().lines().all(line => line.char_count() == 80)
}

test "two presses of Ctrl-P give landscape, and two more the window again" {
  keys = "Low{ctrl_p}{ctrl_p}"
  expect rows_after(keys)[22].contains("landscape 110×42")
  expect saved_rows(keys).map(row => row.char_count()) == List.filled(42, 110)
  expect rows_after("{keys}{ctrl_p}{ctrl_p}")[22].contains("window 80×22")
}

test "the ink that's chosen is shown and saved" {
  expect screen_after("Low{ctrl_t}{ctrl_s}").contains("####") and saved_poster().is_ascii()
}

test "with no names, one empty act stays, however many there were" {
  expect file_after("{"{enter} ".repeat(9)}{ctrl_f}Cancelled") == file_after("{ctrl_f}Cancelled")
}

test "blank small print is nothing to save" {
  expect screen_after("{ctrl_f} {enter}{ctrl_s}").contains("nothing to save")
    and Fs.files.is_empty()
}

test "a file that was changed since the last save isn't replaced without asking" {
  var app = App { window: (80, 22) }
  pasting.paste(edit app, "Low")
  expect saving.save(edit app, "poster.txt", may_replace: false) is :saved
  Fs.files["poster.txt"].extend("Doors at 8")
  expect saving.save(edit app, "poster.txt", may_replace: false) is :needs_permission
  expect saved_poster().ends_with("Doors at 8")
}

test "typing on through the question about replacing doesn't answer it" {
  poster = file_after("Low")
  Fs.files["poster.txt"] = copy "last week".bytes
  var editor = editor_after("Low{ctrl_s}")
  asking = editor.screen()
  expect asking.contains("Replace what's already in poster.txt?")
  editor.press("Yo La Tengo{enter}y{enter}{pasted("y")}")
  expect editor.screen() == asking
  expect saved_poster() == "last week"

  (answer, message, file) =
    each((ctrl_y, "Saved as", poster[..]), (ctrl_n, "Not saved.", "last week"))
  editor.press(answer)
  expect editor.shows(message) and saved_poster() == file
}
