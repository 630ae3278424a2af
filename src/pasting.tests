// What pastes do to the acts and the lines. What they look like is tested in screens/pastes.tests.
import system { FakeDisk }
import ./bill { Act, Billing }
import ./editor { handle_keys }
import ./keyboard { ctrl_f, enter, home, left, pasted, right }
import ./text_box { box_showing, shown }

with Fs, Disk, FileInfo, FileControl = FakeDisk.new()

fn small_print_after(text: Str, added: Str) -> Text {
  var box = box_showing(text)
  _ = add_to_small_print(edit box, added.split('\n').list())
  shown(box)
}

test "a paste of small print carries on from before the caret, and runs into what's after it" {
  expect small_print_after("a|b", "x\ny") == "ax\ny|b"
  expect small_print_after("a|", "\nx") == "a\nx|"
  expect small_print_after("a|b", " ") == "a |b"
}

test "a line break at the end of a paste pushes down the small print after the caret" {
  expect small_print_after("|b", "x\n") == "x\n|b"
  expect small_print_after("a|", "x\n") == "ax|"
}

test "the blank lines of a paste of small print are skipped" {
  blank = each("", " \t\u{a0}", "\u{200b}", " 🎸")
  expect small_print_after("|", "{blank}\nx\n{blank}\ny\n{blank}") == "x\ny|"
  expect small_print_after("|b", "{blank}\n{blank}") == "|b"
}

// Unicode's line breaks, and the pair that Windows uses.
const line_breaks: List<Text> = [
  "\n",
  "\r",
  "\r\n",
  "\x0b",
  "\x0c",
  "\u{85}",
  "\u{2028}",
  "\u{2029}",
]

type LineBreak = Int where 0 <= it < line_breaks.size
type LetterOrBreak = letter | line_break(LineBreak)
type Place = Int where 0 <= it <= 3

test "a paste leaves the names that it would in a plain text, one to a line" (
  pieces: List<LetterOrBreak>,
  at: Place,
  billing: Billing,
) {
  var app = App {}, whole = "", plain: Text = "LOW"[..at]
  paste(edit app, "Low")
  while app.lineup.current().billing != billing { app.lineup.cycle_billing(1) }
  for piece in pieces {
    whole.add(if piece is :line_break(kind) { line_breaks[kind] } else { "x" })
    plain.add(if piece is :letter { "X" } else { "\n" })
  }

  handle_keys(edit app, "{home}{right.repeat(at)}{pasted(whole)}")
  plain.add("LOW"[at..])
  acts = app.named_acts()
  expect acts.map(act => alphabet.plain_text(act.name)).join(" ") == plain.words().list().join(" ")

  // A name that's still whole has its billing.
  expect acts.all(act => alphabet.plain_text(act.name) != "LOW" or act.billing == billing)
}

table LineText | text: Str {
  word         | "x"
  spaced       | " y z "
  empty        | ""
  spaces       | " \t"
}

// One line of a text, and whether a paste ends with it.
data PastedLine { content: LineText, line_break: LineBreak, ends_paste: Bool }

test "a text gives the same acts or small print, whichever of its lines each paste ends with" (
  lines: List<PastedLine>,
  last: LineText,
) {
  // The caret is at the end of a line or in an empty one, and there may be another below it.
  start = "{each("", ctrl_f)}{each("", "Low", "Low {enter}Ivy{left.repeat(5)}")}"
  var parts: List<Text> = [""]
  for line in lines {
    parts[parts.size - 1].add("{line.content.text}{line_breaks[line.line_break]}")
    if line.ends_paste { parts.push("") }
  }

  parts[parts.size - 1].add(last.text)
  var at_once = App {}, in_parts = App {}
  handle_keys(edit at_once, "{start}{pasted(parts.join(""))}")
  handle_keys(edit in_parts, "{start}{parts.map(part => pasted(part)).join("")}")
  expect in_parts.lineup == at_once.lineup and in_parts.foot == at_once.foot
}

// Pastes the lines at one end of a name, with these spaces on each side of it and of every line.
fn acts_after_paste(name: Str, is_at_start: Bool, lines: [Str], spaces: Str) -> List<Act> {
  var app = App {}
  paste(edit app, "{spaces}{name}{spaces}")
  to_start = if is_at_start { name.size } else { 0 }
  whole = lines.map(line => "{spaces}{line}{spaces}").join("\n")
  handle_keys(edit app, "{left.repeat(spaces.size + to_start)}{pasted(whole)}")

  // Spaces that end up between two words are meant to stay, so they aren't compared.
  app.lineup.acts.map(act => Act { ..act, name: act.name.filter(letter => not letter.is_space()) })
}

test "stray spaces make no difference to the acts that a paste leaves, or to their billings" {
  (name, is_at_start) = each(("", true), ("Low", true), ("Low", false))
  var lines = List<Str>()
  for _ in 0..each(1..=4) { lines.push(each("", "x")) }
  expect acts_after_paste(name, is_at_start, lines, each(" ", "\t "))
    == acts_after_paste(name, is_at_start, lines, "")
}

// Characters that neither a name nor small print keeps, and what the status line calls them.
table LeftOut      | text: Str  | called: Str {
  zero_width_space | "\u{200b}" | ""
  soft_hyphen      | "\u{ad}"   | ""
  wide             | "東"       | "東"
  emoji            | "🎸"       | "🎸"
  thin_space       | "\u{2009}" | "<U+2009>"
  control          | "\x01"     | "<U+0001>"
}

type PastedChar = letter | space | line_break | left_out(LeftOut)
type Pastes = List<List<PastedChar>> where it.size <= 3

test "characters that are left out of any pastes change no act or line, and are named" (
  pastes: Pastes,
) {
  start = "{each("", ctrl_f)}{each("", "Low")}{left.repeat(each(0, 1, 3))}"
  var app = App {}, without = App {}
  handle_keys(edit app, start)
  handle_keys(edit without, start)
  for pieces in pastes {
    var whole = "", kept = "", named = ""
    for piece in pieces {
      text = match piece {
        :letter => "x"
        :space => " "
        :line_break => "\n"
        :left_out(char) => char.text
      }

      whole.add(text)
      if piece is :left_out(char) { named.add(char.called) } else { kept.add(text) }
    }

    handle_keys(edit app, pasted(whole))
    handle_keys(edit without, pasted(kept))
    expect app.lineup == without.lineup and app.foot == without.foot
    expect if named.is_empty() {
      app.message is none
    } else {
      app.message is some(:problem(text)) and text.contains(" {named} ")
    }
  }
}

fn typed_between_two_letters(keys: Str) -> App {
  var app = App {}
  handle_keys(edit app, "LW{left}{keys}")
  app
}

test "any combining mark does the same typed as pasted, or else is refused and takes no letter" {
  base = each(alphabet.Symbol.all.map(symbol => symbol.char.lower_ascii()) + ['é', 'ß'])
  alone = typed_between_two_letters("{base}")
  for code in 0x300..=0x36f {
    mark = Char.of(u32(code)) else panic("it's a character")
    typed = typed_between_two_letters("{base}{mark}")
    in_paste = typed_between_two_letters(pasted("{base}{mark}"))
    expect typed.lineup == if in_paste.message is none { in_paste.lineup } else { alone.lineup }
    expect (typed.message is none) == (in_paste.message is none)
  }
}
