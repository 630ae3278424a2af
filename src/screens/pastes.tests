// Pastes, into the names and the small print.
import system { FakeDisk }
import ../editor { editor_after, file_after, rows_after, saved_rows, screen_after, styled_after }
import ../fixtures { act, readme_names, readme_poster }
import ../keyboard {
  ctrl_e, ctrl_f, ctrl_j, ctrl_s, ctrl_y, down, end, enter, home, left, page_up, pasted, shift_tab,
  tab,
}

with Fs, Disk, FileInfo, FileControl = FakeDisk.new()

test "each line of a paste is an act" {
  expect screen_after(pasted("hi\r\n\r\nho\r\n")) == screen_after("hi{enter}ho")
  expect screen_after("hi{pasted("\nho")}") == screen_after("hi{ctrl_j}ho")
}

test "a word processor's line break in a paste starts an act" {
  expect screen_after(pasted("hi{each("\x0b", "\u{2028}")}ho")) == screen_after("hi{enter}ho")
}

test "names that are pasted above the headliner don't run into it, or take its billing" {
  expect screen_after("Low{home}{pasted("Ivy\nU2\n")}")
    == screen_after("Ivy{enter}U2{enter}Low{tab}{home}")
}

test "a paste of only empty lines just before a name pushes it down, as Enter does" {
  keys = "Muse{home}{pasted("\n\n\n")}"
  expect styled_after(keys) == styled_after("Muse{home}{enter}")
  expect editor_after(keys).app.lineup.acts == [act("", :headliner), act("Muse", :headliner)]
  expect file_after(keys) == file_after("Muse")
}

test "a pasted line break just before a line of small print changes nothing" {
  start = "{ctrl_f}Fri{home}"
  expect styled_after("{start}{pasted("\n")}") == styled_after(start)
}

test "a line separator that arrives as a key is like a pasted one, but isn't kept for later" {
  start = "{each("", ctrl_f)}Lava"
  expect rows_after("{start}{left}\u{2028}") == rows_after("{start}{left}{pasted("\n")}")
  expect rows_after("{start}\u{2028}{pasted("Ivy")}") == rows_after("{start}Ivy")
}

test "a hidden character in a paste doesn't take a letter with it" {
  expect screen_after(pasted("Lo\u{200c}w")) == screen_after("Low")
}

test "spaces on a line of their own in a paste don't cost the headliner its billing" {
  expect file_after(pasted("  \nLava\nIvy")) == file_after("Lava{enter}Ivy")
  expect file_after("Low{home}{pasted("  Ivy\n  ")}") == file_after("Ivy{enter}Low{tab}")
}

test "spaces on a line of their own in a paste don't stop a full bill from fitting" {
  screen = screen_after(pasted("  Low\n  \n  Ivy\n  U2\n  Ash\n  Lava\n  "))
  expect not screen.upper_ascii().contains("DOESN'T FIT")
}

test "a paste's last line that's all left out doesn't cost the headliner its billing" {
  last = each("\u{200b}", "東京事変")
  keys = "Muse{home}{pasted("Low\n{last}")}"
  status = rows_after(keys)[22]
  expect status.starts_with(if last == "東京事変" { "Left out 東京事変" } else { "[headliner]" })
  expect file_after(keys) == file_after("Muse{home}{pasted("Low\n")}")
  expect file_after(keys) == file_after("Low{enter}Muse{tab}")
}

test "a paste's last line that's all left out doesn't stop a full bill from fitting" {
  bill = pasted("A\nB\nC\nD\nE\n\u{200b}")
  expect rows_after(bill) == rows_after("A{enter}B{enter}C{enter}D{enter}E")
  expect not screen_after(bill).upper_ascii().contains("DOESN'T FIT")
  expect rows_after("{bill}{pasted("F")}")
    == rows_after("A{enter}B{enter}C{enter}D{enter}E{enter}F")
}

test "a paste of small print skips blank lines, joins accents and names what's left out" {
  rows = rows_after("Low{ctrl_f}{pasted("   Łódź €5 🎸\n   \nCafe\u{301}")}")
  expect rows[18..21] == ["", "Łódź €5", "Café┃"] and rows[22].starts_with("Left out 🎸")
}

test "an accent in small print does the same typed as pasted" {
  text = each("Cafe\u{301}", "Vie\u{302}\u{323}t", "q\u{301}", "\u{301}")
  expect rows_after("{ctrl_f}{text}") == rows_after("{ctrl_f}{pasted(text)}")
}

test "a joined emoji is left out of small print whole, though its parts are narrow" {
  (emoji, name) = each(
    ("\u{1f3f3}\u{fe0f}\u{200d}\u{1f308}", "🏳🌈"),
    ("\u{1f3f3}\u{fe0f}\u{200d}\u{26a7}\u{fe0f}", "🏳⚧"),
    ("\u{1f575}\u{fe0f}\u{200d}\u{2640}\u{fe0f}", "🕵♀"),
  )

  rows = rows_after("Low{ctrl_f}{pasted("Pride {emoji} night")}")
  expect rows[20] == "Pride  night┃" and rows[22].starts_with("Left out {name} ")
}

test "a lone narrow symbol stays in small print, and so do letters with a joiner between them" {
  rows = rows_after("Low{ctrl_f}{pasted("a\u{200d}b \u{2764}\u{fe0f}")}")
  expect rows[20] == "ab ❤┃" and rows[22].starts_with("[small print]")
}

test "a narrow emoji in small print loses just its skin tone, which is named" {
  rows = rows_after("Low{ctrl_f}{pasted("Up \u{261d}\u{1f3fd} here")}")
  expect rows[20] == "Up ☝ here┃" and rows[22].starts_with("Left out \u{1f3fd} ")
}

test "a paste that follows one that ended in a line break starts a new act" {
  (first, second) = (pasted("Lava Lamps\n"), pasted("The Kettles\n"))
  expect file_after("{first}{second}") == "{readme_poster}\n"
  billing = each(tab, shift_tab)
  expect file_after("{first}{billing}{second}")
    == file_after("Lava Lamps{billing}{enter}The Kettles")
}

test "in small print, a paste that follows one that ended in a line break starts a new line" {
  start = "Low{ctrl_f.repeat(each(1, 2))}"
  expect rows_after("{start}{pasted("Fri\n")}{each("", tab, shift_tab)}{pasted("8pm\n")}")
    == rows_after("{start}Fri{enter}8pm")
}

test "a paste's final line break outlasts a paste of only spaces" {
  keys = "{pasted("Lava\n")}{pasted("  ")}{pasted("Ivy")}"
  expect styled_after(keys) == styled_after("Lava{enter}Ivy")
  expect file_after(keys) == file_after("Lava{enter}Ivy")

  foot = "{ctrl_f}{pasted("Fri\n")}{pasted("  ")}{pasted("8pm")}"
  expect saved_rows(foot)[19..21].map(row => Text(row.replace("║", "").trim())) == ["Fri", "8pm"]
}

test "a paste's final line break outlasts a resize" {
  var editor = editor_after(pasted("Lava Lamps\n"), (50, 16))
  editor.resize((80, 24))
  editor.press(pasted("The Kettles\n"))
  expect editor.screen() == screen_after(readme_names)
}

test "any key but Tab or Shift-Tab forgets a paste's final line break" {
  start = each("", ctrl_f)
  keys = each(enter, end, "!", "♥", down, page_up, ctrl_e, ctrl_y, ctrl_f.repeat(3), ctrl_s)
  screen = rows_after("{start}{pasted("Lava\n")}{keys}{pasted("Ivy\n")}")
  Fs.files.clear()  // Otherwise the next editor would ask before replacing it.
  expect screen == rows_after("{start}Lava{keys}Ivy")
}

test "a paste carries on from one that didn't end in a line break" {
  start = each("", ctrl_f)
  expect rows_after("{start}{pasted("Lava ")}{pasted("Lamps")}") == rows_after("{start}Lava Lamps")
}
