// Typing, laying out and saving the head and the foot.
import system { FakeDisk }
import ../editor { file_after, rows_after, saved_rows, styled_after }
import ../fixtures { readme_poster }
import ../keyboard {
  backspace, ctrl_f, ctrl_p, ctrl_s, ctrl_t, delete, end, enter, home, left, page_down, page_up,
  pasted, tab, up,
}

with Fs, Disk, FileInfo, FileControl = FakeDisk.new()

const date = "Fri 14 May, The Old Crown"
const price = "Doors 7.30pm, £8 adv"

fn padded(before: Int, text: Str, after: Int) -> Text {
  "║{" ".repeat(before)}{text}{" ".repeat(after)}║"
}

test "Ctrl-F goes to the end of the foot, and then to the end of the head" {
  rows = rows_after("Low{ctrl_f}a{enter}b{home}{left}{ctrl_f}c{home}{ctrl_f}{ctrl_f}d{ctrl_f}e")
  expect rows[1] == "ce┃" and rows[19..21] == ["a", "bd"]
}

test "three presses of Ctrl-F come back to the same screen, caret and all" {
  names = "Lava Lamps{enter}The Kettles{left}"
  blanks = each("", " {enter}{enter}")
  expect styled_after("{names}{ctrl_f}{blanks}{ctrl_f}{blanks}{ctrl_f}") == styled_after(names)
}

test "Page Up and Page Down move a line within its head or foot" {
  start = "Low{ctrl_f.repeat(each(1, 2))}"
  expect rows_after("{start}a{enter}b{page_up.repeat(3)}{page_down.repeat(3)}")
    == rows_after("{start}a{enter}b")
  expect rows_after("{start}a{enter}b{page_up.repeat(3)}")
    == rows_after("{start}b{enter}a{left}{left}")
}

test "small print never joins a name" {
  keys = "Low{ctrl_f}Friday{home}{backspace}{left}{tab}"
  expect styled_after(keys) == styled_after("Low{ctrl_f}Friday{home}")
  expect styled_after("{keys}{up}{end}{delete}er")
    == styled_after("Lower{ctrl_f}Friday{ctrl_f}{ctrl_f}")
}

test "a foot is saved under names that are set on a shorter sheet, in either ink" {
  names = "Lava Lamps{enter}The Kettles"
  rows = saved_rows("{names}{ctrl_f}{date}{enter}{price}")
  expect rows.size == 22 and rows[..18] == saved_rows(names, (80, 21))[..18]
  expect rows[18..21] == [padded(39, "", 39), padded(26, date, 27), padded(29, price, 29)]
  expect saved_rows("{names}{ctrl_f}{date}{enter}{price}{ctrl_t}")[19..21]
    == rows[19..21].map(row => row.replace("║", "|"))
}

test "small print counts against the fit" {
  names = "Low{enter}Ivy{enter}U2{enter}Ash"
  keys = "{names}{ctrl_f}{date}{enter}{price}{ctrl_f}Night Owl presents"
  rows = saved_rows(keys)
  expect rows.size == 22 and not rows[0].contains("DOESN'T FIT")
  expect rows[1..3] == [padded(30, "Night Owl presents", 30), padded(39, "", 39)]
  expect rows[3..18] == saved_rows(names, (80, 19))[1..16]

  longer = saved_rows("{keys}{ctrl_f}{ctrl_f}{enter}Over-18s only")
  expect longer[0].contains("DOESN'T FIT: needs 1 more row ")
  expect longer.size == 23 and longer[21].contains("Over-18s only")
}

test "with no names, an empty act still takes room from the small print" {
  rows = saved_rows("{ctrl_f}{pasted("x\n".repeat(16))}")
  expect rows.size == 22 and not rows[0].contains("DOESN'T FIT")

  longer = saved_rows("{ctrl_f}{pasted("x\n".repeat(17))}")
  expect longer.size == 23 and longer[0].contains("DOESN'T FIT: needs 1 more row ")
}

test "a long line of small print breaks, and a long word is chopped" {
  note = "Low{ctrl_p}{ctrl_p}{ctrl_p}{ctrl_f}"
  (upper, lower) =
    ("Tickets £8 from the bar or £10 on the door, for over-18s", "only, and no readmission")
  expect saved_rows("{note}{upper} {lower}")[21..23] == [padded(1, upper, 1), padded(17, lower, 17)]

  rows = saved_rows("{note}{"x".repeat(60)}")
  expect rows[21..23] == [padded(1, "x".repeat(56), 1), padded(27, "xxxx", 27)]
  expect rows[0].contains("DOESN'T FIT: a word is too wide")
}

test "a head or a foot with no text isn't saved, and the caret returns to the names" {
  names = "Lava Lamps{enter}The Kettles{left}"
  keys = "{names}{ctrl_f.repeat(each(1..=3))}"
  expect file_after(keys) == "{readme_poster}\n"
  Fs.files.clear()  // Otherwise the next editor would ask before replacing it.
  expect styled_after("{keys}{ctrl_s}x") == styled_after("{names}x")
}

test "saving removes empty lines, from the screen too" {
  keys = "Low{ctrl_f}{enter}a{enter}  {enter}b{enter}"
  expect rows_after("{keys}{ctrl_s}!")[18..21] == ["", "a", "b!┃"]
  expect file_after(keys) == file_after("Low{ctrl_f}a{enter}b")
}
