// Ctrl-E, which takes the border off and puts it back.
import system { FakeDisk }
import ../editor {
  editor_after_saving, file_after, saved_poster, saved_rows, screen_after, styled_after,
}
import ../fixtures { ink, readme_names, readme_poster }
import ../keyboard { ctrl_e, ctrl_f, ctrl_p, ctrl_q, ctrl_s, ctrl_t, enter, left }

with Fs, Disk, FileInfo, FileControl = FakeDisk.new()

fn readme_poster_without_border() -> Text {
  blank = " ".repeat(80)
  "{blank}\n{readme_poster.lines()[1..21].join("\n").replace("║", " ")}\n{blank}\n"
}

// Every row of an 80 by 24 screen, at its full width.
fn cells_after(keys: Str) -> List<List<Char>> {
  screen_after(keys).lines().map(line => line.pad_end(80).char_list())
}

fn has_only_letters(file: Str) -> Bool { file.chars.all(char => " █▀▄\n".chars.has(char)) }

test "Ctrl-E takes the border off the saved poster, and nothing grows into its place" {
  expect file_after("{readme_names}{ctrl_e}") == readme_poster_without_border()
}

test "Ctrl-E takes the border off in ASCII, whether it or the ink is chosen first" {
  expect file_after("{readme_names}{each("{ctrl_t}{ctrl_e}", "{ctrl_e}{ctrl_t}")}")
    == readme_poster_without_border().replace("█", "#").replace("▀", "\"").replace("▄", "m")
}

test "Ctrl-E leaves the letters, the caret and the billings' initials where they were" {
  keys = "{readme_names}{each("", left, "{ctrl_f}Friday", enter, "{enter}Ivy".repeat(9))}"
  expect cells_after("{keys}{ctrl_e}")
    == cells_after(keys)
      .map(row => row.map(char => if "╔═╗║┊╚╝".chars.has(char) { ' ' } else { char }))
}

test "a second Ctrl-E puts the border back" {
  keys = "{readme_names}{ctrl_e}{ctrl_e}"
  expect styled_after(keys) == styled_after(readme_names)
  expect file_after(keys) == "{readme_poster}\n"
}

test "Ctrl-E works from the small print, and takes off none that looks like a border" {
  rows = saved_rows("Low{ctrl_p}{ctrl_p}{ctrl_p}{ctrl_f}=== Fri | £8 ║ ═══{ctrl_e}!")
  expect rows.map(row => row.char_count()) == List.filled(24, 60)
  expect rows[22..] == ["{" ".repeat(20)}=== Fri | £8 ║ ═══!{" ".repeat(21)}", " ".repeat(60)]
}

test "the border stays off through a save and a change of paper" {
  rows = saved_rows("{ctrl_e}Low{ctrl_s}{ctrl_p}")
  expect rows.map(row => row.char_count()) == List.filled(60, 80)
  expect has_only_letters(saved_poster()) and ink(rows) > 0
}

test "the border stays off through a resize" {
  var editor = editor_after_saving("{ctrl_e}Low")
  editor.resize((60, 20))
  editor.press(ctrl_s)
  expect saved_poster().lines().size == 18 and has_only_letters(saved_poster())
}

test "Ctrl-E does nothing during a question" {
  Fs.files["poster.txt"] = copy "last month".bytes
  asking = "Low{each(ctrl_q, ctrl_s)}"
  expect styled_after("{asking}{ctrl_e}") == styled_after(asking)
}

test "with the border off, a poster that doesn't fit is saved with its notice" {
  expect saved_rows("{"I{enter}".repeat(9)}{ctrl_e}")[0].trim() == "DOESN'T FIT: needs 15 more rows"
}
