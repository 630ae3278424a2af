import ./text_box { box_showing, shown }

fn small_print_after(text: Str, added: Str) -> Text {
  var box = box_showing(text)
  _ = add_to_small_print(edit box, added.split('\n').list())
  shown(box)
}

test "a paste of small print carries on from before the caret, and runs into what's after it" {
  expect small_print_after("a|b", "x\ny") == "ax\ny|b"
  expect small_print_after("a|", "\nx") == "a\nx|"
  expect small_print_after("a|b", " ") == "a |b"
}

test "a line break at the end of a paste pushes down the small print after the caret" {
  expect small_print_after("|b", "x\n") == "x\n|b"
  expect small_print_after("a|", "x\n") == "ax|"
}

test "the blank lines of a paste of small print are skipped" {
  blank = each("", " \t\u{a0}", "\u{200b}", " 🎸")
  expect small_print_after("|", "{blank}\nx\n{blank}\ny\n{blank}") == "x\ny|"
  expect small_print_after("|b", "{blank}\n{blank}") == "|b"
}
