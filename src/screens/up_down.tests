// Up and Down, through the names and the small print.
import system { FakeDisk }
import ../editor { WindowColumns, app_with_acts, file_after, rows_after, screen_after }
import ../fixtures { AnyBill, AnyLines, acts_of, spelled_lines }
import ../keyboard { ctrl_f, down, end, enter, home, page_up, tab, up }
import ../pasting
import ../up_down

with Fs, Disk, FileInfo, FileControl = FakeDisk.new()

test "Up goes to the line above, and Page Up takes the act there" {
  expect screen_after("hi{enter}ho{up}").contains("[headliner]")
  expect screen_after("hi{enter}ho{page_up}") == screen_after("ho{tab}{tab}{enter}hi{tab}{up}{end}")
}

test "Up and Down don't go into small print that isn't showing" {
  expect screen_after("Low{each(up, down)}") == screen_after("Low")
  expect screen_after("Low{ctrl_f}{enter}{up}{up}{down}{end}") == screen_after("Low")
  expect screen_after("Low{ctrl_f}{ctrl_f}{down}{up}{end}") == screen_after("Low")
}

test "Up and Down keep to the nearest column in small print" {
  expect rows_after("{ctrl_f}abcdef{enter}gh{up}!")[19] == "abcd!ef"
  expect rows_after("{ctrl_f}  ab{enter}cdefgh{home}{up}!")[19] == "!ab"
  expect rows_after("{ctrl_f}ab{enter}cdefgh{up}!")[19] == "ab!┃"
}

test "Up and Down keep to the nearest column between the small print and the names" {
  start = "Low{ctrl_f}{"a".repeat(76)}{ctrl_f}bc"
  expect file_after("{start}{ctrl_f}{ctrl_f}{home}{up}S") == file_after("S{start}")
  expect rows_after("{start}{ctrl_f}{home}{up}!")[1] == "!bc"
}

test "Up and Down stop at every row of small print and every line of the names, and at the ends" (
  bill: AnyBill,
  head: AnyLines,
  foot: AnyLines,
  columns: WindowColumns,
) {
  var app = app_with_acts(acts_of(bill))
  app.window = (columns, 30)
  for lines in [foot, head] {
    app.next_focus()
    pasting.paste(
      edit app,
      (spelled_lines(lines).map(line => Text.from_chars(line)) + ["x".repeat(130)]).join("\n"),
    )
  }

  poster = app.poster()
  tops = List.filled_by(poster.head.size, i => 1 + i)
    + poster.blocks.flat_map(
      block => List.filled_by(block.paragraph.lines.size, i => Int(block.line_top(i)))
    )
    + List.filled_by(poster.foot.size, i => poster.foot_top() + i)

  var at = poster.head.size - 1
  for step in [-1, 1, -1] {
    for _ in 0..tops.size {
      up_down.change_line(edit app, step)
      at = (at + step).clamp(0, tops.size - 1)
      expect app.bar(poster).top == tops[at]
    }
  }
}
