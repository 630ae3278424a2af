// Real key presses are compared with a plain editor, which is written from README.md and NOTES.md.
import system { FakeDisk }
import ./alphabet
import ./bill { Act, Billing }
import ./editor { handle_keys }
import ./keyboard {
  backspace, ctrl_e, ctrl_f, ctrl_h, ctrl_j, ctrl_s, ctrl_t, delete, down, end, enter, home, left,
  page_down, page_up, pasted, right, shift_tab, tab, up,
}

with Fs, Disk, FileInfo, FileControl = FakeDisk.new()

table Key      | bytes: Str {
  letter       | "a"
  other_letter | "b"
  space        | " "
  unknown      | "♥"
  paste_word   | pasted("c♥d")
  paste_lines  | pasted("e\r\n\r\nf g\nh\n")
  enter        | enter
  backspace    | backspace
  delete       | delete
  left         | left
  right        | right
  home         | home
  end          | end
  tab          | tab
  shift_tab    | shift_tab
  page_up      | page_up
  page_down    | page_down
  ink          | ctrl_t
  border       | ctrl_e
  save         | ctrl_s
}

data PlainAct { name: Text, billing: Billing }

// The caret is between `before` and `after`, in an act with this `billing`.
type Model {
  above: List<PlainAct> = [],
  before: Text = "",
  after: Text = "",
  billing: Billing = :headliner,
  below: List<PlainAct> = [],
  is_after_line_break: Bool = false,
}

fn Model.current(self) -> PlainAct { PlainAct { name: @before + @after, billing: @billing } }

fn Model.acts(self) -> List<PlainAct> { @above + [@current()] + @below }

fn Model.move_to(edit self, at: Size) {
  name = @before + @after
  @before = name[..at]
  @after = name[at..]
}

fn Model.open(edit self, act: PlainAct, at: Size) {
  @before = act.name[..at]
  @after = act.name[at..]
  @billing = act.billing
}

fn Model.enter(edit self) {
  @above.push(PlainAct { name: @before, billing: @billing })
  is_whole_name = @before.is_blank() and not @after.is_blank()
  if @billing is :headliner and not is_whole_name { @billing = :support }
  @before.clear()
}

fn Model.join(edit self, first: PlainAct, second: PlainAct) {
  @before = first.name
  @after = second.name
  @billing = if @before.is_blank() and not @after.is_blank() {
    second.billing
  } else {
    first.billing
  }
}

fn Model.drop_blank_acts(edit self) {
  if @acts().all(act => act.name.is_blank()) { return }
  @above.retain(act => not act.name.is_blank())
  @below.retain(act => not act.name.is_blank())
  if not @current().name.is_blank() { return }
  if @above.pop() is some(act) { @open(act, act.name.size) } else { @open(@below.remove(0), 0) }
}

table next_billing(billing: Billing) -> Billing {
  :headliner => :equal
  :equal     => :support
  :support   => :headliner
}

fn Model.press(edit self, key: Key) {
  // A paste that ended in a line break, with no text after the caret, parts itself from the next.
  if @is_after_line_break and key is :paste_word | :paste_lines { @enter() }
  is_after_line_break = match key {
    :paste_lines => @after.is_blank()
    :tab | :shift_tab => @is_after_line_break
    else => false
  }

  @is_after_line_break = false
  current = @current()
  match key {
    :letter => @before.add("A")
    :other_letter => @before.add("B")
    :space => @before.add(" ")
    :unknown | :ink | :border => {}
    :paste_word => @before.add("CD")
    // The paste ends in a line break, so it goes above whatever is after the caret.
    :paste_lines if not @after.is_blank() => for step in [Key.enter, :left, :paste_lines, :right] {
      @press(step)
    }
    :paste_lines => {
      @before.add("E")
      for line in ["F G", "H"] {
        @enter()
        @before.add(line)
      }
    }
    :enter => @enter()
    :backspace if not @before.is_empty() => { _ = @before.pop() }
    :backspace => if @above.pop() is some(act) { @join(act, current) }
    :delete if not @after.is_empty() => @after = @after[1..]
    :delete => if not @below.is_empty() { @join(current, @below.remove(0)) }
    :left if not @before.is_empty() => @move_to(@before.size - 1)
    :left => if @above.pop() is some(act) {
      @below.insert(0, current)
      @open(act, act.name.size)
    }
    :right if not @after.is_empty() => @move_to(@before.size + 1)
    :right => if not @below.is_empty() {
      @above.push(current)
      @open(@below.remove(0), 0)
    }
    :home => @move_to(0)
    :end => @move_to(current.name.size)
    :tab => @billing = next_billing(@billing)
    :shift_tab => @billing = next_billing(next_billing(@billing))
    :page_up => if @above.pop() is some(act) { @below.insert(0, act) }
    :page_down => if not @below.is_empty() { @above.push(@below.remove(0)) }
    :save => @drop_blank_acts()
  }

  @is_after_line_break = is_after_line_break
}

fn expect_same_as_model(keys: [Key]) {
  var app = App {}, model = Model {}
  for key in keys {
    handle_keys(edit app, key.bytes)
    model.press(key)
    acts = app.lineup.acts.map(act => PlainAct {
      name: alphabet.plain_text(act.name),
      billing: act.billing,
    })

    expect acts == model.acts()
    expect app.lineup.caret.line == model.above.size and app.lineup.caret.at == model.before.size
  }
}

test "the names, the billings and the caret agree with a plain editor's" (keys: List<Key>) {
  expect_same_as_model(keys)
}

// Random keys seldom leave the caret in an empty act that's between two others.
test "any two keys from the middle of a bill agree with a plain editor" {
  start: List<Key> = [:letter, :enter, :enter, :other_letter, :tab, :tab, :left, :left]
  expect_same_as_model(start + [each(Key.all), each(Key.all)])
}

// What the VT100, xterm, rxvt and the Linux console may send instead.
const other_encodings: List<(Key, Text)> = [
  (:enter, ctrl_j),
  (:backspace, ctrl_h),
  (:left, "\x1bOD"),
  (:right, "\x1bOC"),
  (:home, "\x1bOH"),
  (:home, "\x1b[1~"),
  (:home, "\x1b[7~"),
  (:end, "\x1bOF"),
  (:end, "\x1b[4~"),
  (:end, "\x1b[8~"),
]

test "a key does the same in a name however the terminal sends it" {
  (key, bytes) = each(other_encodings)
  var usual = App {}, other = App {}
  handle_keys(edit usual, "Lava{left.repeat(2)}{key.bytes}")
  handle_keys(edit other, "Lava{left.repeat(2)}{bytes}")
  expect other.lineup == usual.lineup
}

test "Down and Up go between acts, and change none" {
  var app = App {}
  handle_keys(edit app, "Low{enter}Ivy{up}")
  acts = copy app.lineup.acts
  expect app.lineup.caret.line == 0
  handle_keys(edit app, down)
  expect app.lineup.caret.line == 1 and app.lineup.acts == acts
}

test "no editing key crosses between the names, the foot and the head" (keys: List<Key>) {
  var app = App {}
  handle_keys(edit app, "Low{ctrl_f}Friday{ctrl_f}Tonight{ctrl_f.repeat(each(1..=3))}")
  before = copy app
  for key in keys {
    handle_keys(edit app, if key is :save { "" } else { key.bytes })
  }

  expect app.focus == before.focus
  expect app.focus is :names or app.lineup == before.lineup
  expect app.focus is :foot or app.foot == before.foot
  expect app.focus is :head or app.head == before.head
}

test "a key does the same in small print however the terminal sends it" {
  (key, bytes) = each(other_encodings)
  var usual = App {}, other = App {}
  handle_keys(edit usual, "{ctrl_f}Lava{left.repeat(2)}{key.bytes}")
  handle_keys(edit other, "{ctrl_f}Lava{left.repeat(2)}{bytes}")
  expect other.foot == usual.foot
}

test "each editing key does in small print what it does in a name" (keys: List<Key>) {
  var names = App {}, print = App {}
  handle_keys(edit print, ctrl_f)
  for key in keys.filter(key => key is not :unknown | :paste_word | :paste_lines | :save) {
    handle_keys(edit names, key.bytes)
    handle_keys(edit print, key.bytes)
    expect print.foot.lines.map(line => Text.from_chars(line).upper_ascii())
      == names.lineup.acts.map(act => alphabet.plain_text(act.name))
    expect print.foot.caret == names.lineup.caret
  }
}
