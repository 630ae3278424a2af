// Real key presses are compared with a plain editor, which is written from README.md and NOTES.md.
import system { FakeDisk }
import ./alphabet
import ./bill { Act, Billing }
import ./keyboard {
  backspace, ctrl_e, ctrl_f, ctrl_h, ctrl_j, ctrl_s, ctrl_t, delete, down, end, enter, home, left,
  page_down, page_up, pasted, right, shift_tab, tab, up,
}

with Fs, Disk, FileInfo, FileControl = FakeDisk.new()

table Key      | bytes: Str {
  letter       | "a"
  other_letter | "b"
  space        | " "
  unknown      | "♥"
  paste_word   | pasted("c♥d")
  paste_lines  | pasted("e\r\n\r\nf g\nh\n")
  enter        | enter
  backspace    | backspace
  delete       | delete
  left         | left
  right        | right
  home         | home
  end          | end
  tab          | tab
  shift_tab    | shift_tab
  page_up      | page_up
  page_down    | page_down
  ink          | ctrl_t
  border       | ctrl_e
  save         | ctrl_s
}

data PlainAct { name: Text, billing: Billing }

// The caret is between `before` and `after`, in an act with this `billing`.
type Model {
  above: List<PlainAct> = [],
  before: Text = "",
  after: Text = "",
  billing: Billing = :headliner,
  below: List<PlainAct> = [],
  is_after_line_break: Bool = false,
}

fn Model.current(self) -> PlainAct { PlainAct { name: @before + @after, billing: @billing } }

fn Model.acts(self) -> List<PlainAct> { @above + [@current()] + @below }

fn Model.move_to(edit self, at: Size) {
  name = @before + @after
  @before = name[..at]
  @after = name[at..]
}

fn Model.open(edit self, act: PlainAct, at: Size) {
  @before = act.name[..at]
  @after = act.name[at..]
  @billing = act.billing
}

fn Model.enter(edit self) {
  @above.push(PlainAct { name: @before, billing: @billing })
  is_whole_name = @before.is_blank() and not @after.is_blank()
  if @billing is :headliner and not is_whole_name { @billing = :support }
  @before.clear()
}

fn Model.join(edit self, first: PlainAct, second: PlainAct) {
  @before = first.name
  @after = second.name
  @billing = if @before.is_blank() and not @after.is_blank() {
    second.billing
  } else {
    first.billing
  }
}

fn Model.drop_blank_acts(edit self) {
  if @acts().all(act => act.name.is_blank()) { return }
  @above.retain(act => not act.name.is_blank())
  @below.retain(act => not act.name.is_blank())
  if not @current().name.is_blank() { return }
  if @above.pop() is some(act) { @open(act, act.name.size) } else { @open(@below.remove(0), 0) }
}

table next_billing(billing: Billing) -> Billing {
  :headliner => :equal
  :equal     => :support
  :support   => :headliner
}

fn Model.press(edit self, key: Key) {
  // A paste that ended in a line break, with no text after the caret, parts itself from the next.
  if @is_after_line_break and key is :paste_word | :paste_lines { @enter() }
  is_after_line_break = match key {
    :paste_lines => @after.is_blank()
    :tab | :shift_tab => @is_after_line_break
    else => false
  }

  @is_after_line_break = false
  current = @current()
  match key {
    :letter => @before.add("A")
    :other_letter => @before.add("B")
    :space => @before.add(" ")
    :unknown | :ink | :border => {}
    :paste_word => @before.add("CD")
    // The paste ends in a line break, so it goes above whatever is after the caret.
    :paste_lines if not @after.is_blank() => for step in [Key.enter, :left, :paste_lines, :right] {
      @press(step)
    }
    :paste_lines => {
      @before.add("E")
      for line in ["F G", "H"] {
        @enter()
        @before.add(line)
      }
    }
    :enter => @enter()
    :backspace if not @before.is_empty() => { _ = @before.pop() }
    :backspace => if @above.pop() is some(act) { @join(act, current) }
    :delete if not @after.is_empty() => @after = @after[1..]
    :delete => if not @below.is_empty() { @join(current, @below.remove(0)) }
    :left if not @before.is_empty() => @move_to(@before.size - 1)
    :left => if @above.pop() is some(act) {
      @below.insert(0, current)
      @open(act, act.name.size)
    }
    :right if not @after.is_empty() => @move_to(@before.size + 1)
    :right => if not @below.is_empty() {
      @above.push(current)
      @open(@below.remove(0), 0)
    }
    :home => @move_to(0)
    :end => @move_to(current.name.size)
    :tab => @billing = next_billing(@billing)
    :shift_tab => @billing = next_billing(next_billing(@billing))
    :page_up => if @above.pop() is some(act) { @below.insert(0, act) }
    :page_down => if not @below.is_empty() { @above.push(@below.remove(0)) }
    :save => @drop_blank_acts()
  }

  @is_after_line_break = is_after_line_break
}

// Nothing is drawn, so that a key costs no layout unless it needs one.
fn handle_keys(edit app: App, keys: Str) {
  app.window = (60, 22)
  var session = ui.Session.new((60, 24))
  session.send_keys(keys)
  _ = session.render((edit provider) => with ui.View = edit provider {
    ui.intercept_keys(event => handle(edit app, event, "poster.txt"))
  })
}

fn expect_same_as_model(keys: [Key]) {
  var app = App {}, model = Model {}
  for key in keys {
    handle_keys(edit app, key.bytes)
    model.press(key)
    acts = app.lineup.acts.map(act => PlainAct {
      name: alphabet.plain_text(act.name),
      billing: act.billing,
    })

    expect acts == model.acts()
    expect app.lineup.caret.line == model.above.size and app.lineup.caret.at == model.before.size
  }
}

test "the names, the billings and the caret agree with a plain editor's" (keys: List<Key>) {
  expect_same_as_model(keys)
}

// Random keys seldom leave the caret in an empty act that's between two others.
test "any two keys from the middle of a bill agree with a plain editor" {
  start: List<Key> = [:letter, :enter, :enter, :other_letter, :tab, :tab, :left, :left]
  expect_same_as_model(start + [each(Key.all), each(Key.all)])
}

// What the VT100, xterm, rxvt and the Linux console may send instead.
const other_encodings: List<(Key, Text)> = [
  (:enter, ctrl_j),
  (:backspace, ctrl_h),
  (:left, "\x1bOD"),
  (:right, "\x1bOC"),
  (:home, "\x1bOH"),
  (:home, "\x1b[1~"),
  (:home, "\x1b[7~"),
  (:end, "\x1bOF"),
  (:end, "\x1b[4~"),
  (:end, "\x1b[8~"),
]

test "a key does the same in a name however the terminal sends it" {
  (key, bytes) = each(other_encodings)
  var usual = App {}, other = App {}
  handle_keys(edit usual, "Lava{left.repeat(2)}{key.bytes}")
  handle_keys(edit other, "Lava{left.repeat(2)}{bytes}")
  expect other.lineup == usual.lineup
}

// Unicode's line breaks, and the pair that Windows uses.
const line_breaks: List<Text> = [
  "\n",
  "\r",
  "\r\n",
  "\x0b",
  "\x0c",
  "\u{85}",
  "\u{2028}",
  "\u{2029}",
]

type LineBreak = Int where 0 <= it < line_breaks.size
type LetterOrBreak = letter | line_break(LineBreak)
type Place = Int where 0 <= it <= 3

test "a paste leaves the names that it would in a plain text, one to a line" (
  pieces: List<LetterOrBreak>,
  at: Place,
  billing: Billing,
) {
  var app = App {}, whole = "", plain: Text = "LOW"[..at]
  pasting.paste(edit app, "Low")
  while app.lineup.current().billing != billing { app.lineup.cycle_billing(1) }
  for piece in pieces {
    whole.add(if piece is :line_break(kind) { line_breaks[kind] } else { "x" })
    plain.add(if piece is :letter { "X" } else { "\n" })
  }

  handle_keys(edit app, "{home}{right.repeat(at)}{pasted(whole)}")
  plain.add("LOW"[at..])
  acts = app.named_acts()
  expect acts.map(act => alphabet.plain_text(act.name)).join(" ") == plain.words().list().join(" ")

  // A name that's still whole has its billing.
  expect acts.all(act => alphabet.plain_text(act.name) != "LOW" or act.billing == billing)
}

table LineText | text: Str {
  word         | "x"
  spaced       | " y z "
  empty        | ""
  spaces       | " \t"
}

// One line of a text, and whether a paste ends with it.
data PastedLine { content: LineText, line_break: LineBreak, ends_paste: Bool }

test "a text gives the same acts or small print, whichever of its lines each paste ends with" (
  lines: List<PastedLine>,
  last: LineText,
) {
  // The caret is at the end of a line or in an empty one, and there may be another below it.
  start = "{each("", ctrl_f)}{each("", "Low", "Low {enter}Ivy{left.repeat(5)}")}"
  var parts: List<Text> = [""]
  for line in lines {
    parts[parts.size - 1].add("{line.content.text}{line_breaks[line.line_break]}")
    if line.ends_paste { parts.push("") }
  }

  parts[parts.size - 1].add(last.text)
  var at_once = App {}, in_parts = App {}
  handle_keys(edit at_once, "{start}{pasted(parts.join(""))}")
  handle_keys(edit in_parts, "{start}{parts.map(part => pasted(part)).join("")}")
  expect in_parts.lineup == at_once.lineup and in_parts.foot == at_once.foot
}

// Pastes the lines at one end of a name, with these spaces on each side of it and of every line.
fn acts_after_paste(name: Str, is_at_start: Bool, lines: [Str], spaces: Str) -> List<Act> {
  var app = App {}
  pasting.paste(edit app, "{spaces}{name}{spaces}")
  to_start = if is_at_start { name.size } else { 0 }
  whole = lines.map(line => "{spaces}{line}{spaces}").join("\n")
  handle_keys(edit app, "{left.repeat(spaces.size + to_start)}{pasted(whole)}")

  // Spaces that end up between two words are meant to stay, so they aren't compared.
  app.lineup.acts.map(act => Act { ..act, name: act.name.filter(letter => not letter.is_space()) })
}

test "stray spaces make no difference to the acts that a paste leaves, or to their billings" {
  (name, is_at_start) = each(("", true), ("Low", true), ("Low", false))
  var lines = List<Str>()
  for _ in 0..each(1..=4) { lines.push(each("", "x")) }
  expect acts_after_paste(name, is_at_start, lines, each(" ", "\t "))
    == acts_after_paste(name, is_at_start, lines, "")
}

// Characters that neither a name nor small print keeps, and what the status line calls them.
table LeftOut      | text: Str  | called: Str {
  zero_width_space | "\u{200b}" | ""
  soft_hyphen      | "\u{ad}"   | ""
  wide             | "東"       | "東"
  emoji            | "🎸"       | "🎸"
  thin_space       | "\u{2009}" | "<U+2009>"
  control          | "\x01"     | "<U+0001>"
}

type PastedChar = letter | space | line_break | left_out(LeftOut)
type Pastes = List<List<PastedChar>> where it.size <= 3

test "characters that are left out of any pastes change no act or line, and are named" (
  pastes: Pastes,
) {
  start = "{each("", ctrl_f)}{each("", "Low")}{left.repeat(each(0, 1, 3))}"
  var app = App {}, without = App {}
  handle_keys(edit app, start)
  handle_keys(edit without, start)
  for pieces in pastes {
    var whole = "", kept = "", named = ""
    for piece in pieces {
      text = match piece {
        :letter => "x"
        :space => " "
        :line_break => "\n"
        :left_out(char) => char.text
      }

      whole.add(text)
      if piece is :left_out(char) { named.add(char.called) } else { kept.add(text) }
    }

    handle_keys(edit app, pasted(whole))
    handle_keys(edit without, pasted(kept))
    expect app.lineup == without.lineup and app.foot == without.foot
    expect if named.is_empty() {
      app.message is none
    } else {
      app.message is some(:problem(text)) and text.contains(" {named} ")
    }
  }
}

fn typed_between_two_letters(keys: Str) -> App {
  var app = App {}
  handle_keys(edit app, "LW{left}{keys}")
  app
}

test "any combining mark does the same typed as pasted, or else is refused and takes no letter" {
  base = each(alphabet.Symbol.all.map(symbol => symbol.char.lower_ascii()) + ['é', 'ß'])
  alone = typed_between_two_letters("{base}")
  for code in 0x300..=0x36f {
    mark = Char.of(u32(code)) else panic("it's a character")
    typed = typed_between_two_letters("{base}{mark}")
    in_paste = typed_between_two_letters(pasted("{base}{mark}"))
    expect typed.lineup == if in_paste.message is none { in_paste.lineup } else { alone.lineup }
    expect (typed.message is none) == (in_paste.message is none)
  }
}

test "Down and Up go between acts, and change none" {
  var app = App {}
  handle_keys(edit app, "Low{enter}Ivy{up}")
  acts = copy app.lineup.acts
  expect app.lineup.caret.line == 0
  handle_keys(edit app, down)
  expect app.lineup.caret.line == 1 and app.lineup.acts == acts
}

test "no editing key crosses between the names, the foot and the head" (keys: List<Key>) {
  var app = App {}
  handle_keys(edit app, "Low{ctrl_f}Friday{ctrl_f}Tonight{ctrl_f.repeat(each(1..=3))}")
  before = copy app
  for key in keys {
    handle_keys(edit app, if key is :save { "" } else { key.bytes })
  }

  expect app.focus == before.focus
  expect app.focus is :names or app.lineup == before.lineup
  expect app.focus is :foot or app.foot == before.foot
  expect app.focus is :head or app.head == before.head
}

test "a key does the same in small print however the terminal sends it" {
  (key, bytes) = each(other_encodings)
  var usual = App {}, other = App {}
  handle_keys(edit usual, "{ctrl_f}Lava{left.repeat(2)}{key.bytes}")
  handle_keys(edit other, "{ctrl_f}Lava{left.repeat(2)}{bytes}")
  expect other.foot == usual.foot
}

test "each editing key does in small print what it does in a name" (keys: List<Key>) {
  var names = App {}, print = App {}
  handle_keys(edit print, ctrl_f)
  for key in keys.filter(key => key is not :unknown | :paste_word | :paste_lines | :save) {
    handle_keys(edit names, key.bytes)
    handle_keys(edit print, key.bytes)
    expect print.foot.lines.map(line => Text.from_chars(line).upper_ascii())
      == names.lineup.acts.map(act => alphabet.plain_text(act.name))
    expect print.foot.caret == names.lineup.caret
  }
}
