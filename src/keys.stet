// What each key does.
import io
import extra/term_ui as ui
import extra/tui { Event }
import ./app { App, Question }
import ./editing { Command }
import ./pasting
import ./saving
import ./up_down

// Returns false for an event that means nothing to the editor. The poster is saved to `path`.
pub fn handle(edit app: App, event: Event, path: Path) -> Bool {
  // Moving about, changing the paper, the ink or the border, saving and answering change no name,
  // billing or small print. An edit changes only the part that has the caret.
  spec was = old app
  spec edits = was.question is none and is_edit(event)
  claim (edits and was.focus is :names) or app.named_acts() == was.named_acts()
  claim (edits and was.focus is :head) or app.small_print().head == was.small_print().head
  claim (edits and was.focus is :foot) or app.small_print().foot == was.small_print().foot

  // Ctrl-E switches the border, except during a question, and no other key does. It leaves all the
  // rest as it was, caret and all, apart from forgetting a message and a paste's spare line break.
  spec switches = was.question is none and event is :key(:char('e'), :ctrl)
  claim (app.border != was.border) == switches
  claim if switches {
    identical(app, App { ..was, border: app.border, message: none, has_spare_break: false })
  }

  // **Typing never answers.** During a question, whatever could have edited a name or the small
  // print does nothing at all.
  claim if was.question is not none and is_edit(event) {
    identical(app, was) and saving.save never called and ui.quit never called
  }

  // Only a yes to the question about replacing the file gives permission to.
  claim before saving.save(_, target, may_replace) {
    target == path
      and if may_replace {
        (old app).question is some(:replace_file(_)) and event is :key(:char('y'), :ctrl)
      } else {
        true
      }
  }

  // **Never lost without asking.** It only quits if there are no names and no small print, or it
  // has just read the file and found what the last save wrote, which is what a save would write
  // now, or she has just saved, or has just said no to saving.
  claim before ui.quit() {
    (was.named_acts().is_empty()
        and was.small_print().head.is_empty()
        and was.small_print().foot.is_empty())
      or (was.saved is some(saved)
        and saving.would_save(was, saved.text)
        and any io.read(from, _) returned contents {
          from == path and contents == saved.text.bytes
        })
      or saving.save returned :saved
      or (was.question is some(:save_before_quitting) and event is :key(:char('n'), :ctrl))
  }

  if app.question is some(question) { return answer(edit app, question, event, path) }
  if event is :key(_, _) | :paste(_) { app.message = none }
  pasting.note_key(edit app, event)

  match event {
    :paste(text) => pasting.paste(edit app, text)
    :key(:up, _) => up_down.change_line(edit app, -1)
    :key(:down, _) => up_down.change_line(edit app, 1)
    :key(:char('f'), :ctrl) => app.next_focus()
    :key(:char('p'), :ctrl) => app.next_paper()
    :key(:char('t'), :ctrl) => app.next_ink()
    :key(:char('e'), :ctrl) => app.toggle_border()
    :key(:char('s'), :ctrl) => save(edit app, path, may_replace: false, then_quit: false)
    :key(:escape, _) | :key(:char('q'), :ctrl) => {
      if saving.file_lacks_work(app, path) {
        app.question = :save_before_quitting
      } else {
        ui.quit()
      }
    }
    :key(:char(char), :plain) => pasting.type_char(edit app, char)
    :key(:tab, _) if app.focus is not :names => {}  // Small print has no billing.
    :key(:tab, :plain) => app.lineup.cycle_billing(1)
    :key(:tab, :shift) => app.lineup.cycle_billing(-1)
    _ if command_for(event) is some(command) => app.apply(command)
    else => return false
  }

  true
}

// The keys that edit the names and the small print alike.
fn command_for(event: Event) -> Command? {
  match event {
    :key(:enter, :plain) | :key(:char('j'), :ctrl) => :split
    :key(:backspace, _) | :key(:char('h'), :ctrl) => :backspace
    :key(:delete, _) => :delete
    :key(:left, _) => :left
    :key(:right, _) => :right
    :key(:home, _) => :home
    :key(:end, _) => :end
    :key(:page_up, _) => :move_up
    :key(:page_down, _) => :move_down
    else => none
  }
}

spec fn is_edit(event: Event) -> Bool {
  event is :paste(_)
    | :key(:char(_), :plain)
    | :key(:char('h' | 'j'), :ctrl)
    | :key(:enter | :backspace | :delete | :tab | :page_up | :page_down, _)
}

// A question takes Ctrl-Y, Ctrl-N or Esc, and waits through any other key.
fn answer(edit app: App, question: Question, event: Event, path: Path) -> Bool {
  if event is not :key(:char('y' | 'n'), :ctrl) | :key(:escape, :plain) { return false }

  is_yes = event is :key(:char('y'), _)
  app.question = none
  match question {
    _ if event is :key(:escape, _) => {}
    :save_before_quitting if is_yes => save(edit app, path, may_replace: false, then_quit: true)
    :save_before_quitting => ui.quit()
    :replace_file(then_quit) if is_yes => save(edit app, path, may_replace: true, then_quit)
    :replace_file(_) => app.message = :problem("Not saved.")
  }

  true
}

fn save(edit app: App, path: Path, may_replace: Bool, then_quit: Bool) {
  claim app.named_acts() == (old app).named_acts() and app.small_print() == (old app).small_print()

  match saving.save(edit app, path, may_replace) {
    :saved => if then_quit { ui.quit() }
    :needs_permission => app.question = :replace_file(then_quit)
    :not_saved => {}
  }
}
