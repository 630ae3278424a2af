import ./alphabet { plain_text, spell }

// The names on lines of their own, with | for the caret.
fn Lineup.shown(self) -> Text {
  names = List.filled_by(@acts.size, i => {
    name = @acts[i].name
    if i != @caret.line { return plain_text(name) }
    "{plain_text(name[..@caret.at])}|{plain_text(name[@caret.at..])}"
  })

  names.join("\n")
}

fn Lineup.billings(self) -> List<Billing> { @acts.map(act => act.billing) }

fn typed(names: [Str]) -> Lineup {
  var lineup = Lineup.new()
  for index, name in names {
    if index > 0 { lineup.apply(:split) }
    lineup.insert(spell(name).letters)
  }

  lineup
}

test "the first act is the headliner, and those after it are support" {
  expect typed(["a", "b", "c"]).billings() == [:headliner, :support, :support]
}

test "an equal is followed by another" {
  var lineup = typed(["a"])
  lineup.cycle_billing(1)
  lineup.apply(:split)
  expect lineup.billings() == [:equal, :equal]
}

test "billings go round in both directions" {
  var lineup = typed(["a"])
  lineup.cycle_billing(-1)
  expect lineup.billings() == [:support]
  lineup.cycle_billing(1)
  expect lineup.billings() == [:headliner]
}

test "a headliner that's pushed down is still the headliner, and so is one that's pulled back" {
  var lineup = typed(["a"])
  lineup.apply(:home)
  lineup.apply(:split)
  expect lineup.shown() == "\n|A" and lineup.current().billing is :headliner
  lineup.apply(:left)
  lineup.cycle_billing(1)
  lineup.apply(:delete)
  expect lineup.shown() == "|A" and lineup.billings() == [:headliner]
}

test "a stray space above or before the headliner doesn't take its billing" {
  var lineup = typed([" a"])
  lineup.go_to(Caret { line: 0, at: 1 })
  lineup.apply(:split)
  expect lineup.shown() == " \n|A" and lineup.current().billing is :headliner
  lineup.apply(:left)
  lineup.cycle_billing(1)
  lineup.apply(:delete)
  expect lineup.shown() == " |A" and lineup.billings() == [:headliner]
}

test "an act moves with its billing and the caret, and stops at the top" {
  var lineup = typed(["a", "b"])
  lineup.apply(:move_up)
  lineup.apply(:move_up)
  expect lineup.shown() == "B|\nA" and lineup.billings() == [:support, :headliner]
}

test "blank acts are dropped, and the caret stays near" {
  var lineup = typed(["", "a", " ", "b", ""])
  lineup.go_to(each(Caret { line: 4, at: 0 }, Caret { line: 3, at: 1 }))
  lineup.drop_blank_acts()
  expect lineup.shown() == "A\nB|"

  lineup = typed(["", "a"])
  lineup.go_to(Caret { line: 0, at: 0 })
  lineup.drop_blank_acts()
  expect lineup.shown() == "|A"
}

type Step = type_a | type_b | enter | backspace | delete | left | right | home | end

test "editing agrees with a plain text" (steps: List<Step>) {
  var lineup = Lineup.new(), before = "", after = ""
  for step in steps {
    match step {
      :type_a => {
        lineup.insert(spell("a").letters)
        before.add("A")
      }
      :type_b => {
        lineup.insert(spell("b c").letters)
        before.add("B C")
      }
      :enter => {
        lineup.apply(:split)
        before.add("\n")
      }
      :backspace => {
        lineup.apply(:backspace)
        _ = before.pop()
      }
      :delete => {
        lineup.apply(:delete)
        after = after[min(after.size, 1)..]
      }
      :left => lineup.apply(:left)
      :right => lineup.apply(:right)
      :home => lineup.apply(:home)
      :end => lineup.apply(:end)
    }

    whole = before + after
    at = match step {
      :left => max(before.size - 1, 0)
      :right => min(before.size + 1, whole.size)
      :home => (before.find_last('\n') else -1) + 1
      :end => before.size + after.find_or_end('\n')
      else => before.size
    }

    before = whole[..at]
    after = whole[at..]
    expect lineup.shown() == "{before}|{after}"
  }
}
