// Typing names: the keys, refused characters, accents and stray spaces.
import system { FakeDisk }
import ../alphabet
import ../design { Paper }
import ../bill { Act, Billing }
import ../editor {
  Editor, WindowColumns, WindowRows, app_with_acts, editor_after, editor_after_saving, file_after,
  rows_after, saved_poster, screen_after, short_window, styled_after,
}
import ../fixtures { Pieces, act, name_of, readme_poster }
import ../keyboard {
  backspace, ctrl_h, ctrl_n, ctrl_s, ctrl_y, enter, home, left, pasted, shift_tab, tab,
}

with Fs, Disk, FileInfo, FileControl = FakeDisk.new()

type Spaces = Int where 1 <= it <= 40
data SpacedAct { before: Spaces, name: Pieces, after: Spaces, billing: Billing }
type SpacedBill = List<SpacedAct> where 1 <= it.size <= 5

// The screen before saving, and then the file.
fn shown_and_saved(acts: [Act], paper: Paper, size: (Int, Int)) -> (Text, Text) {
  Fs.files.clear()
  var editor = Editor.new(size, app_with_acts(acts, paper))
  editor.draw()
  screen = editor.screen()
  editor.press(ctrl_s)
  (screen, saved_poster())
}

test "what's typed appears in large letters" {
  expect screen_after("hi", short_window).contains("█████████████")
}

test "Backspace takes a letter off" { expect screen_after("hix{backspace}") == screen_after("hi") }

test "Backspace takes a letter off on a terminal that sends Ctrl-H for it" {
  expect screen_after("hix{ctrl_h}") == screen_after("hi")
}

test "Tab and Shift-Tab change the billing" {
  expect screen_after("hi{enter}ho{tab}") != screen_after("hi{enter}ho")
  expect screen_after("hi{enter}ho{tab}{shift_tab}") == screen_after("hi{enter}ho")
}

test "a character that isn't in the alphabet is reported until the next key" {
  expect screen_after("h♥").contains("♥")
  expect screen_after("h♥i") == screen_after("hi")
}

test "a character that's refused is named so that she can tell what it was" {
  expect screen_after("µ").contains("µ")
  expect screen_after("\u{2009}").contains("U+2009")
  expect screen_after("♥", (30, 12)).contains("♥")
}

test "outside a question, Ctrl-Y and Ctrl-N only clear a message" {
  expect rows_after("Low♥")[22] == "Left out ♥ (not in the alphabet)"
  expect styled_after("Low♥{each(ctrl_y, ctrl_n)}") == styled_after("Low")
}

test "a message about a refused character outlasts a resize" {
  var editor = editor_after_saving("Low")
  editor.press("♥")
  editor.resize((60, 20))
  expect editor.shows("Left out ♥")
}

test "at 3 rows, an accented E, S or Z is the plain letter, and others keep their accents" {
  expect file_after("Beyoncé Šarlo Žen", (80, 7)) == file_after("Beyonce Sarlo Zen", (80, 7))
  expect file_after("Beyoncé Šarlo", (80, 7)) == file_after("Beyonce Sarlo", (80, 7))
  expect file_after("Mötley", (80, 7)) != file_after("Motley", (80, 7))
}

test "an accent that's hidden at 3 rows shows again when the letters grow" {
  var editor = editor_after("Beyoncé", (80, 7))
  editor.session.resize((80, 24))  // The next key comes before anything is drawn.
  editor.press(ctrl_s)
  enlarged = saved_poster()
  expect enlarged == file_after("Beyoncé") and enlarged != file_after("Beyonce")
}

test "an accent that's typed as its own key goes on the letter before the caret" {
  expect screen_after("Beyonce\u{301}") == screen_after("Beyoncé")
  expect file_after("Beyonce\u{301}") == file_after("Beyoncé")
  expect screen_after("Beyonce\u{301}{backspace}") == screen_after("Beyonc")
}

test "an accent that's typed as its own key is refused at the start of a name" {
  before = each("", "Low{enter}", "Low{home}", " ")
  screen = screen_after("{before}\u{301}")
  expect screen.contains("Left out <U+0301>")
  expect screen.lines()[..22] == screen_after(before).lines()[..22]
}

test "indented names make the poster in README.md" {
  indent = each("", "    ", "\t")
  expect file_after(pasted("{indent}Lava Lamps\n{indent}The Kettles")) == "{readme_poster}\n"
}

test "an indent doesn't stop a full bill from fitting" {
  indented = "Low{enter}Ivy{enter}U2{enter}Ash{enter}    Godspeed You Black"
  expect not screen_after(indented).upper_ascii().contains("DOESN'T FIT")
  expect file_after(indented)
    == file_after("Low{enter}Ivy{enter}U2{enter}Ash{enter}Godspeed You Black")
}

test "the space that's left by splitting a name takes no room until they're joined again" {
  split = "Lava Lamps{left.repeat(6)}{enter}"
  expect file_after(split) == file_after("Lava{enter}Lamps")
  expect file_after("{split}{ctrl_s}{backspace}") == file_after("Lava Lamps")
}

test "a caret in an indent stands just before the first letter" {
  expect screen_after("   Low{left.repeat(each(3..=6))}") == screen_after("Low{left.repeat(3)}")
}

test "spaces before and after the names change neither the screen nor the file" (
  bill: SpacedBill,
  paper: Paper,
  columns: WindowColumns,
  rows: WindowRows,
) {
  var bare = List<Act>(), spaced = List<Act>()
  for each in bill {
    name: Text = alphabet.plain_text(name_of(each.name)).trim()
    bare.push(act(name, each.billing))
    spaced.push(act("{" ".repeat(each.before)}{name}{" ".repeat(each.after)}", each.billing))
  }

  // An act with nothing typed in it asks for a name, so the caret is left in one that has a name.
  last = act("I", :support)
  expect shown_and_saved(spaced + [last], paper, (columns, rows))
    == shown_and_saved(bare + [last], paper, (columns, rows))
}
