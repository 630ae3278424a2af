// The file that's saved is compared with the screen, cell by cell.
import system { FakeDisk }
import ../alphabet
import ../app { App }
import ../design { Paper }
import ../bill { Act }
import ../characters
import ../editor {
  Editor, WindowColumns, WindowRows, app_with_acts, editor_after, saved_poster, screen_after,
  short_window,
}
import ../fixtures { AnyBill, AnyLines, act, acts_of, ink, spelled_lines }
import ../keyboard { ctrl_e, ctrl_f, ctrl_s, ctrl_y, enter, pasted, up }
import ../printout { Ink }
import ../saving

with Fs, Disk, FileInfo, FileControl = FakeDisk.new()

data Setup { paper: Paper, ink: Ink, size: (Int, Int) }
data AnySetup { paper: Paper, ink: Ink, columns: WindowColumns, rows: WindowRows }
type Moves = Int where 0 <= it <= 3

fn AnySetup.setup(self) -> Setup { Setup { paper: @paper, ink: @ink, size: (@columns, @rows) } }

// Whether each cell of the window has the file's character, if the file's top left corner is at
// this column and row. Only the caret may stand on a blank, and a billing's initial on the left
// border, or in its place if it's off.
fn is_view_of(window: [List<Char>], file: [List<Char>], edge: Int, top: Int) -> Bool {
  for y, row in window {
    for x, shown in row {
      saved = file.get(y - top)?.get(x - edge) else ' '
      is_side =
        saved is '║' | '┊' | '|' | ':' or (file[0][0] == ' ' and 0 < y - top < file.size - 1)
      is_initial = x == edge and is_side and shown is 'H' | 'E' | 'S'
      if not (shown == saved or is_initial or (shown == '┃' and saved == ' ')) { return false }
    }
  }

  true
}

// The places where a poster's edge may be. It's centered if it fits, and otherwise fills the
// window.
fn edges(length: Int, window: Int) -> List<Int> {
  if length <= window {
    [(window - length) / 2]
  } else {
    List.filled_by(length - window + 1, i => -i)
  }
}

fn expect_file_on_screen(screen: Str, size: (Int, Int)) {
  (columns, rows) = (size.0, size.1 - 2)
  file = saved_poster().lines().map(line => line.char_list())
  expect saved_poster().ends_with("\n") and file.all(row => row.size == file[0].size)

  lines = screen.lines()
  window = List.filled_by(rows, y => (lines.get(y) else "").pad_end(columns).char_list())
  expect edges(file.size, rows)
    .any(top => edges(file[0].size, columns).any(edge => is_view_of(window, file, edge, top)))
}

// Starts with these acts, presses these keys, and saves.
fn expect_save_to_match_screen(acts: [Act], setup: Setup, keys: Str) {
  var editor = Editor.new(setup.size, app_with_acts(acts, setup.paper, setup.ink))
  editor.press("{keys}{ctrl_s}")
  named = acts.filter(each => not alphabet.plain_text(each.name).is_blank())
  if named.is_empty() and editor.app.is_blank() {
    expect Fs.files.is_empty()
    return
  }

  var screen = editor.screen()
  if named.is_empty() {
    // The screen asks for a name while the caret is there.
    screen = screen.replace("type a name", " ".repeat(11)).replace("name", "    ")
  } else {
    expect editor.app.lineup.acts == named
  }

  expect_file_on_screen(screen, setup.size)
  expect not saving.has_changed_since_save(editor.app)
}

// The keys that go on to the next part of the small print, and put these lines in it.
fn next_small_print(lines: AnyLines) -> Text {
  "{ctrl_f}{spelled_lines(lines).map(line => pasted(Text.from_chars(line))).join(enter)}"
}

test "the saved poster is the one on the screen, without the caret and the billing marks" {
  screen = screen_after("Lava{enter}Tilt{enter}{ctrl_s}", short_window)
  shown = screen.lines()[..12].join("\n").replace("┃", " ").replace("H", "║").replace("S", "║")
  expect saved_poster() == shown + "\n"
  expect screen.contains("Saved as poster.txt.")
}

test "the saved poster is the one on the screen, on every paper and in each ink" {
  acts = [
    act("Motörhead", :headliner),
    act(" ", :equal),
    act("Sleater-Kinney", :equal),
    act(each("Ivy", "H".repeat(30)), :support),
  ]
  setup = Setup { paper: each(Paper.all), ink: each(Ink.all), size: (112, 64) }
  expect_save_to_match_screen(acts, setup, "")
  expect saved_poster().is_ascii() == (setup.ink is :ascii)
}

test "if the window is resized while she's asked about replacing, the new poster is saved" {
  Fs.files["poster.txt"] = copy "last month".bytes
  var editor = editor_after("Low{ctrl_s}")
  expect editor.shows("Replace what's already in poster.txt?")
  editor.session.resize((50, 16))  // The next key comes before anything is drawn.
  editor.press(ctrl_y)
  expect_file_on_screen(editor.screen(), (50, 16))
  expect saved_poster().lines().size == 14
}

test "every character that small print keeps has its own cell, on the screen and in the file" {
  kept = List
    .filled_by(0x20000, code => Char.of(u32(code)))
    .filter_map(code => code)
    .filter(char => characters.spell("{char}").chars == [char])
  rows = kept.chunks(120).map(row => row.map(char => ".{char}").join(""))
  size = (250, rows.size + 8)
  var editor = Editor.new(size, App { ink: :ascii })
  editor.press("{ctrl_f}{pasted(rows.join("\n"))}{ctrl_s}")
  expect_file_on_screen(editor.screen(), size)
  expect saved_poster().lines()[5..5 + rows.size].map(line => line[1..line.size - 1].trim())
    == rows.map(row => row[..])
}

test "the saved names are the ones on the screen, wherever it has scrolled to" (
  bill: AnyBill,
  chosen: AnySetup,
  moves: Moves,
) {
  acts = acts_of(bill)
  expect_save_to_match_screen(acts, chosen.setup(), up.repeat(moves))
  if acts.all(each => alphabet.plain_text(each.name).is_blank()) {
    expect Fs.files.is_empty()
  } else {
    expect saved_poster().is_ascii() == (chosen.ink is :ascii)
  }
}

test "the saved small print is the one on the screen, wherever the caret is" (
  bill: AnyBill,
  head: AnyLines,
  foot: AnyLines,
  chosen: AnySetup,
  moves: Moves,
) {
  keys = "{next_small_print(foot)}{next_small_print(head)}{ctrl_f.repeat(moves)}"
  expect_save_to_match_screen(acts_of(bill), chosen.setup(), keys)
}

test "with the border off, the saved poster is the one on the screen" (
  bill: AnyBill,
  foot: AnyLines,
  chosen: AnySetup,
  moves: Moves,
) {
  keys = "{next_small_print(foot)}{ctrl_e}{up.repeat(moves)}"
  expect_save_to_match_screen(acts_of(bill) + [act("I", :support)], chosen.setup(), keys)
  expect saved_poster().lines().all(line => line.starts_with(" ") and line.ends_with(" "))
}
