// What counts as unsaved work, and the question about it.
import system { FakeDisk }
import ../editor {
  Editor, editor_after, editor_after_saving, file_after, saved_poster, screen_after,
}
import ../fixtures { ink }
import ../keyboard {
  backspace, ctrl_e, ctrl_f, ctrl_n, ctrl_p, ctrl_q, ctrl_s, ctrl_t, ctrl_y, enter, escape, page_up,
  tab,
}
import ../saving

with Fs, Disk, FileInfo, FileControl = FakeDisk.new()

type Change =
  | letter
  | space
  | backspace
  | enter
  | billing
  | move
  | focus
  | paper
  | ink
  | border
  | save
  | resize(Window)

type Changes = List<Change> where it.size <= 8

// Few sizes, so that she often goes back to one. The first two are both below the smallest sheet.
table Window | size: (Int, Int) {
  tiny       | (10, 4)
  smallest   | (16, 7)
  wider      | (24, 7)
  taller     | (16, 10)
}

test "changing the paper, the ink or the border is unsaved work" {
  expect screen_after("Low{ctrl_s}{each(ctrl_p, ctrl_t, ctrl_e)}{ctrl_q}")
    .contains("before quitting?")
}

test "two presses of Ctrl-E leave no unsaved work" {
  var editor = editor_after_saving("Low{each("", ctrl_e)}")
  editor.press("{ctrl_e}{ctrl_e}{ctrl_q}")
  expect editor.has_quit()
}

test "resizing the window's paper is unsaved work" {
  var editor = editor_after_saving("Low{enter}Ivy")
  editor.resize((60, 20))
  expect not editor.shows("Saved as")
  editor.press(ctrl_q)
  expect editor.shows("before quitting?") and not editor.has_quit()
  editor.press(ctrl_y)
  expect editor.has_quit()
  expect saved_poster().lines().map(line => line.char_count()) == List.filled(18, 60)
}

test "a resize isn't unsaved work once it's back at the saved size, or on another paper" {
  is_on_a_page = each(false, true)
  var editor = editor_after_saving("Low{enter}Ivy{if is_on_a_page { ctrl_p } else { "" }}")
  editor.resize((60, 20))
  if not is_on_a_page { editor.resize((80, 24)) }
  expect editor.shows("Saved as")
  editor.press(ctrl_q)
  expect editor.has_quit()
}

test "changing the small print is unsaved work, with names or without" {
  start = "{each("Low", "")}{ctrl_f.repeat(each(1, 2))}Friday{enter}£8{ctrl_s}"
  expect screen_after("{start}{each("!", backspace, page_up)}{ctrl_q}").contains("before quitting?")
}

test "moving about and adding empty lines aren't unsaved work" {
  var editor = editor_after_saving("{each("Low", "")}{ctrl_f}Friday")
  editor.press("{enter}{ctrl_f}{enter}{ctrl_f}{enter}{ctrl_q}")
  expect editor.has_quit()
}

test "the editor only quits unasked, or says it's saved, if saving again would write the same" (
  changes: Changes,
  last: Window,
) {
  var editor = Editor.new(Window.smallest.size)
  for change in [:letter, :save] + changes + [:resize(last)] {
    match change {
      :letter => editor.press("i")
      :space => editor.press(" ")
      :backspace => editor.press(backspace)
      :enter => editor.press(enter)
      :billing => editor.press(tab)
      :move => editor.press(page_up)
      :focus => editor.press(ctrl_f)
      :paper => editor.press(ctrl_p)
      :ink => editor.press(ctrl_t)
      :border => editor.press(ctrl_e)
      :save => editor.press(ctrl_s)
      :resize(window) => editor.resize(window.size)
    }

    (columns, rows) = editor.app.window
    var quitting = Editor.new((columns, rows + 2), editor.app)
    quitting.press(ctrl_q)
    if (editor.shows("Saved as") or quitting.has_quit()) and not editor.app.is_blank() {
      expect saving.save(edit quitting.app, "again.txt", may_replace: true) is :saved
      expect Fs.files["again.txt"] == Fs.files["poster.txt"]
    }
  }
}

test "typing on after a stray Esc doesn't answer, and the answers do nothing once she goes back" {
  poster = file_after("Low")
  Fs.files.clear()
  var editor = editor_after("Low{enter}")
  before = editor.screen()
  editor.press(escape)
  asking = editor.screen()
  expect asking.contains("before quitting?")
  editor.press("Nirvana{enter}")
  expect editor.screen() == asking and not editor.has_quit()
  for key in [escape, ctrl_y, ctrl_n] {
    editor.press(key)
    expect editor.screen() == before
  }

  expect Fs.files.is_empty() and not editor.has_quit()

  answer = each(ctrl_y, ctrl_n)
  editor.press("{ctrl_q}{answer}")
  expect editor.has_quit()
  expect if answer == ctrl_y { saved_poster() == poster } else { Fs.files.is_empty() }
}

test "after she declines to replace a file that was overwritten, quitting asks about both" {
  var editor = editor_after_saving("Low")
  poster = saved_poster()
  Fs.files["poster.txt"] = copy "other".bytes
  editor.press("{ctrl_s}{ctrl_n}")
  expect editor.shows("Not saved.")
  editor.press(escape)
  expect editor.shows("before quitting?")
  editor.press(ctrl_y)
  expect editor.shows("Replace what's already in poster.txt?")
  expect saved_poster() == "other" and not editor.has_quit()
  editor.press(ctrl_y)
  expect saved_poster() == poster and editor.has_quit()
}

test "quitting asks if the file was deleted, unless it's been put back" {
  var editor = editor_after_saving("Low{ctrl_f}Friday")
  poster = saved_poster()
  Fs.files.clear()
  editor.press(escape)
  expect editor.shows("before quitting?") and Fs.files.is_empty()
  if each(true, false) {
    editor.press(ctrl_y)
  } else {
    editor.press(escape)
    Fs.files["poster.txt"] = copy poster.bytes
    editor.press(escape)
  }

  expect saved_poster() == poster and editor.has_quit()
}
