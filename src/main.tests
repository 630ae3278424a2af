// These tests run the real main on a fake terminal. Time is simulated, so waiting takes no time.
import file_details
import sockets { FakeSignals }
import system { FakeDisk, FakeEnv, FakeLog, FakeStdin, FakeStdout }
import tasks
import unix { FakeTerminal }
import ./keyboard { ctrl_c, ctrl_e, ctrl_f, ctrl_n, ctrl_q, ctrl_s, ctrl_y, enter, escape }

with Env = FakeEnv.new(),
  Fs, Disk, FileInfo, FileControl = FakeDisk.new(),
  Log = FakeLog.new(),
  Signals = FakeSignals.new(),
  Stdin = FakeStdin { input: [], stays_open: true },
  Stdout, Console = FakeStdout.new(),
  Terminal = FakeTerminal.new()

// Runs the program, and types each group of keys a second after the one before it.
fn run_with(groups: [Str]) -> u8 {
  // If a key were lost, the program would rightly keep running.
  run_as_written()
  for index, keys in groups { Stdin.after(1s * (index + 1), keys) }
  main()
}

fn saved(name: Str = "poster.txt") -> Text? { Fs.files.get(name).map(bytes => bytes.utf8_lossy()) }

fn is_poster(text: Text?) -> Bool {
  text is some(poster) and poster.starts_with("╔") and poster.contains("█")
}

test "Esc quits an empty poster, and the terminal is put back" {
  expect run_with([ctrl_s, escape]) == 0 and Terminal.mode is :normal
  expect Stdout.out.contains("nothing to save") and Fs.files.is_empty()
}

test "a poster is saved in the file that's named, and saved again without a question" {
  Env.arguments = ["gig.txt"]
  expect run_with(["Low", ctrl_s, "er", ctrl_s, escape]) == 0
  expect is_poster(saved("gig.txt")) and saved() is none
}

test "quitting offers to save, and Esc goes back" {
  expect run_with(["Low", escape, escape, escape, "x", ctrl_y]) == 0 and is_poster(saved())
}

test "the question waits through Ctrl-E, and the poster keeps its border" {
  expect run_with(["Low", escape, ctrl_e, ctrl_y]) == 0 and is_poster(saved())
}

test "she can quit without saving" {
  expect run_with(["Low", escape, ctrl_n]) == 0 and saved() is none
}

test "another file is kept unless she says to replace it" {
  Fs.files["poster.txt"] = copy "last month".bytes
  expect run_with(["Low", ctrl_s, each(ctrl_n, escape), escape, ctrl_y, ctrl_n, escape, ctrl_n])
    == 0
  expect saved() == "last month"
  expect run_with(["Low", escape, ctrl_y, ctrl_y]) == 0 and is_poster(saved())
}

test "a save that fails says so, and doesn't quit" {
  Fs.free_bytes = 0
  expect run_with(["Low", escape, ctrl_y, ctrl_c]) == 130
  expect Stdout.out.contains("Not saved") and saved() is none
}

test "a save to a folder that isn't there says so, and doesn't quit" {
  Env.arguments = ["nowhere/p.txt"]
  expect run_with(["Low", ctrl_q, ctrl_y, ctrl_c]) == 130
  expect Stdout.out.contains("Not saved: nowhere/p.txt: no such file or folder")
}

test "Ctrl-C isn't a success, and prints the names that weren't saved" {
  expect run_with(["Low{enter}Björk", ctrl_c]) == 130 and Stdout.out.ends_with("LOW\nBJÖRK\n")
}

test "Ctrl-C prints the names if the poster was resized after it was saved" {
  Terminal.after(2500ms, 60, 20)
  Signals.after(2500ms, :winch)
  expect run_with(["Low", ctrl_s, ctrl_c]) == 130 and Stdout.out.ends_with("LOW\n")
}

test "Ctrl-C prints the small print and the names in the poster's order" {
  expect run_with(["Low{ctrl_f}Friday{enter}{enter}£8{ctrl_f}Night Owl", ctrl_c]) == 130
  expect Stdout.out.ends_with("Night Owl\nLOW\nFriday\n£8\n")
}

test "Ctrl-C prints the text if only the small print has changed since the save" {
  expect run_with(["Low{ctrl_f}Friday", ctrl_s, "!", ctrl_c]) == 130
  expect Stdout.out.ends_with("LOW\nFriday!\n")
}

test "Ctrl-C during the question about saving prints the text, and writes no file" {
  expect run_with(["Low{ctrl_f}Friday", ctrl_q, ctrl_c]) == 130
  expect Stdout.out.contains("before quitting?") and Stdout.out.ends_with("LOW\nFriday\n")
  expect Fs.files.is_empty()
}

test "Ctrl-C during the question about replacing prints the text, and leaves the file" {
  Fs.files["poster.txt"] = copy "last week".bytes
  expect run_with(["Low{ctrl_f}Friday", ctrl_s, ctrl_c]) == 130
  expect Stdout.out.contains("Replace what's") and Stdout.out.ends_with("LOW\nFriday\n")
  expect saved() == "last week"
}

// Saves a poster, lets another program at the file, and then stops the editor by Ctrl-C or else by
// a signal.
fn stop_after_saving(is_signal: Bool, meddle: concurrent fn()) {
  if is_signal { Signals.after(3s, :term) } else { Stdin.after(3s, ctrl_c) }
  _ = tasks.all(
    () => run_with(["Low{ctrl_f}Friday", ctrl_s]),
    () => {
      _ = tasks.sleep(2500ms)
      expect is_poster(saved())
      meddle()
    },
  )
}

test "Ctrl-C or a signal prints what was saved if the file has been deleted, and writes none" {
  stop_after_saving(is_signal: each(false, true), () => Fs.files.clear())
  expect Stdout.out.ends_with("LOW\nFriday\n") and Fs.files.is_empty()
}

test "Ctrl-C or a signal prints nothing if the saved poster is still in its file" {
  stop_after_saving(is_signal: each(false, true), () => {})
  expect not Stdout.out.contains("LOW") and is_poster(saved())
}

// What may become of a saved file. Only the first two leave the poster there to be read.
type Fate =
  | untouched
  | put_back
  | deleted
  | emptied
  | cut_short
  | added_to
  | altered
  | unreadable
  | now_a_folder
  | now_a_pipe

fn befall(fate: Fate) {
  var bytes = copy Fs.files["poster.txt"]
  if fate is :put_back | :deleted | :now_a_folder | :now_a_pipe { io.remove("poster.txt") }
  match fate {
    :untouched | :deleted => {}
    :put_back => io.save("poster.txt", bytes)
    :emptied => Fs.files["poster.txt"].clear()
    :cut_short => Fs.files["poster.txt"].truncate(bytes.size - 1)
    :added_to => Fs.files["poster.txt"].push('\n')
    :altered => Fs.files["poster.txt"] = bytes.replace("Friday", "Monday")
    :unreadable => Fs.denied = ["poster.txt"]
    :now_a_folder => io.make_folders("poster.txt")
    :now_a_pipe => file_details.make_pipe("poster.txt", 0o600)
  }
}

type WayOut = escape | ctrl_q | ctrl_c | signal

test "every way out asks or prints just when the file has lost the poster, and leaves it be" {
  (fate, way) = (each(Fate.all), each(WayOut.all))
  match way {
    :escape => Stdin.after(3s, escape)
    :ctrl_q => Stdin.after(3s, ctrl_q)
    :ctrl_c => Stdin.after(3s, ctrl_c)
    :signal => Signals.after(3s, :term)
  }

  (_, changes) = tasks.all(
    () => run_with(["Low{ctrl_f}Friday", ctrl_s, "", ctrl_n]),
    () => {
      _ = tasks.sleep(2500ms)
      befall(fate)
      Fs.changes_tried
    },
  )

  warning = if way is :escape | :ctrl_q { "before quitting?" } else { "LOW\nFriday\n" }
  expect Stdout.out.contains(warning) == (fate is not :untouched | :put_back)
  expect Fs.changes_tried == changes
}

test "quitting offers to save small print that has no names" {
  expect run_with(["{ctrl_f}Cancelled", escape, ctrl_y]) == 0
  var rows = List.filled(20, "║{" ".repeat(78)}║")
  rows[19] = "║{" ".repeat(34)}Cancelled{" ".repeat(35)}║"
  expect saved() == "╔{"═".repeat(78)}╗\n{rows.join("\n")}\n╚{"═".repeat(78)}╝\n"
}

test "the terminal is put back after SIGTERM" {
  run_as_written()  // If the signal were lost, the program would rightly keep running.
  Signals.after(1s, :term)
  _ = main()
  expect Terminal.mode is :normal and Signals.exit_signal == :term
}

test "the program says so if there's no terminal" {
  Terminal.attached = false
  expect main() == 1 and Log.lines.any(line => line.contains("can't use the terminal"))
}
