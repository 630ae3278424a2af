// The text, with | for the caret.
pub fn shown(box: TextBox) -> Text {
  var lines = copy box.lines
  lines[box.caret.line].insert(box.caret.at, '|')
  lines.map(line => Text.from_chars(line)).join("\n")
}

pub fn box_showing(text: Str) -> TextBox {
  lines = text.split('\n').map(line => line.char_list())
  line = lines.find_where(each => each.has('|')) else panic("it has no caret")
  at = lines[line].find('|') else panic("it was just found")
  TextBox { lines: lines.map(each => each.filter(char => char != '|')), caret: Caret { line, at } }
}

test "blank lines are dropped, and the caret stays near" {
  (before, after) =
    each(("\na\n \nb|c\n", "a\nb|c"), ("a\n |\nb", "a|\nb"), ("|\na", "|a"), (" \n |", "|"))

  var box = box_showing(before)
  box.drop_blank_lines()
  expect shown(box) == after
}

test "a line moves with the caret, and stops at the ends" {
  (command, after) = each((Command.move_up, "a|b\nc"), (Command.move_down, "c\na|b"))
  var box = box_showing("a|b\nc")
  for _ in 0..2 {
    box.apply(command)
    expect shown(box) == after
  }
}

type Step = type_a | accent | enter | backspace | delete | left | right | home | end

test "editing agrees with a plain text" (steps: List<Step>) {
  var box = box_showing("x\ny|z\n"), text = "x\nyz\n".char_list(), at = 3
  for step in steps {
    match step {
      :type_a => box.insert(['a'])
      :accent => _ = box.add_accent('\u{300}')
      :enter => box.apply(:split)
      :backspace => box.apply(:backspace)
      :delete => box.apply(:delete)
      :left => box.apply(:left)
      :right => box.apply(:right)
      :home => box.apply(:home)
      :end => box.apply(:end)
    }

    match step {
      :type_a | :enter => {
        text.insert(at, if step is :enter { '\n' } else { 'a' })
        at += 1
      }
      :accent if text.get(at - 1) == 'a' => text[at - 1] = 'à'
      :accent => if text.get(at - 1) == 'y' { text[at - 1] = 'ỳ' }
      :backspace => if at > 0 {
        at -= 1
        text.remove(at)
      }
      :delete => if at < text.size { text.remove(at) }
      :left => at = max(at - 1, 0)
      :right => at = min(at + 1, text.size)
      :home => while at > 0 and text[at - 1] != '\n' { at -= 1 }
      :end => while at < text.size and text[at] != '\n' { at += 1 }
    }

    expect shown(box) == Text.from_chars(text[..at] + ['|'] + text[at..])
  }
}
