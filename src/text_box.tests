// The text, with | for the caret.
fn TextBox.shown(self) -> Text {
  var lines = copy @lines
  lines[@caret.line].insert(@caret.at, '|')
  lines.map(line => Text.from_chars(line)).join("\n")
}

fn box_showing(text: Str) -> TextBox {
  lines = text.split('\n').map(line => line.char_list())
  line = lines.find_where(each => each.has('|')) else panic("it has no caret")
  at = lines[line].find('|') else panic("it was just found")
  TextBox { lines: lines.map(each => each.filter(char => char != '|')), caret: Caret { line, at } }
}

fn after_paste(text: Str, pasted: Str) -> Text {
  var box = box_showing(text)
  _ = box.type_lines(pasted.split('\n').list())
  box.shown()
}

test "a paste carries on from what's before the caret, and runs into what's after it" {
  expect after_paste("a|b", "x\ny") == "ax\ny|b"
  expect after_paste("a|", "\nx") == "a\nx|"
  expect after_paste("a|b", " ") == "a |b"
}

test "a line break at the end of a paste pushes down what's after the caret" {
  expect after_paste("|b", "x\n") == "x\n|b"
  expect after_paste("a|", "x\n") == "ax|"
}

test "the blank lines of a paste are skipped" {
  blank = each("", " \t\u{a0}", "\u{200b}", " 🎸")
  expect after_paste("|", "{blank}\nx\n{blank}\ny\n{blank}") == "x\ny|"
  expect after_paste("|b", "{blank}\n{blank}") == "|b"
}

test "blank lines are dropped, and the caret stays near" {
  (before, after) =
    each(("\na\n \nb|c\n", "a\nb|c"), ("a\n |\nb", "a|\nb"), ("|\na", "|a"), (" \n |", "|"))

  var box = box_showing(before)
  box.drop_blank_lines()
  expect box.shown() == after
}

test "a line moves with the caret, and stops at the ends" {
  (command, after) = each((Command.move_up, "a|b\nc"), (Command.move_down, "c\na|b"))
  var box = box_showing("a|b\nc")
  for _ in 0..2 {
    box.apply(command)
    expect box.shown() == after
  }
}

type Step = type_a | accent | enter | backspace | delete | left | right | home | end

test "editing agrees with a plain text" (steps: List<Step>) {
  var box = box_showing("x\ny|z\n"), text = "x\nyz\n".char_list(), at = 3
  for step in steps {
    match step {
      :type_a => _ = box.type_lines(["a"])
      :accent => _ = box.add_accent('\u{300}')
      :enter => box.apply(:split)
      :backspace => box.apply(:backspace)
      :delete => box.apply(:delete)
      :left => box.apply(:left)
      :right => box.apply(:right)
      :home => box.apply(:home)
      :end => box.apply(:end)
    }

    match step {
      :type_a | :enter => {
        text.insert(at, if step is :enter { '\n' } else { 'a' })
        at += 1
      }
      :accent if text.get(at - 1) == 'a' => text[at - 1] = 'à'
      :accent => if text.get(at - 1) == 'y' { text[at - 1] = 'ỳ' }
      :backspace => if at > 0 {
        at -= 1
        text.remove(at)
      }
      :delete => if at < text.size { text.remove(at) }
      :left => at = max(at - 1, 0)
      :right => at = min(at + 1, text.size)
      :home => while at > 0 and text[at - 1] != '\n' { at -= 1 }
      :end => while at < text.size and text[at] != '\n' { at += 1 }
    }

    expect box.shown() == Text.from_chars(text[..at] + ['|'] + text[at..])
  }
}
