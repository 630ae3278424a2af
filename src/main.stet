// gigposter [FILE]
//
// An editor for gig posters, in which band names are typed in giant letters.
import cli
import io
import screen_io { ScreenIo }
import terminal
import extra/term_ui as ui
import ./alphabet
import ./app { App }
import ./keys
import ./saving
import ./view

// Nothing but a key can save, and nothing but a save can change a file.
claim never uses files except [saving.save, saving.file_lacks_work]
claim never uses saving.save except [keys.handle]

// Makes a gig poster in giant letters, and saves it as plain text in FILE, or else in poster.txt.
data Options { file: cli.File? }

Options is cli.Cli { file as "FILE" }

// How long the program has to finish after a signal such as SIGTERM.
const time_to_stop = 5s

// Takes over the terminal, runs the view until it ends, and then puts the terminal back.
fn run_on_screen(edit app: App, path: Path) -> ui.Ending {
  (ending, received) = terminal.full_screen(time_to_stop, screen => with ScreenIo = screen.io() {
    // With the mouse left to the terminal, the poster can be selected and copied.
    ui.run(
      edit app,
      ui.Options { uses_mouse: false },
      (edit draft, edit provider) => with ui.View = edit provider { view.show(edit draft, path) },
    )
  })

  // If a signal stopped the program, it exits by that signal once main has returned.
  if received is some(signal) { Signals.exit_with_signal(signal) }
  ending
}

fn main() -> u8 {
  options = cli.read<Options>("gigposter") catch e { return cli.report(e) }
  path: Path = if options.file is some(file) { file.path() } else { "poster.txt" }
  var app = App {}
  ending = run_on_screen(edit app, path) catch e {
    return io.report(1, "gigposter: can't use the terminal: {e}")
  }

  if ending is :quit { return 0 }

  // There was no chance to ask about saving, so the text is left where it can be pasted back.
  if saving.file_lacks_work(app, path) {
    print = app.small_print()
    for line in print.head { Console.print(Text.from_chars(line)) }
    for act in app.named_acts() { Console.print(alphabet.plain_text(act.name)) }
    for line in print.foot { Console.print(Text.from_chars(line)) }
  }

  130  // as a shell reports Ctrl-C
}
