import ./fixtures { AnyBill, AnySheet, act, acts_of, lay_out_names }
import ./poster { Sheet }

const two_acts: List<Act> = [act("Paper Lanterns", :headliner), act("Ivy", :support)]

fn poster_of(acts: [Act]) -> Poster {
  lay_out_names(bill.trimmed(acts), Sheet { columns: 60, rows: 22 })
}

test "the caret is as tall as the act that it's in" {
  poster = poster_of(two_acts)
  expect bar(poster, two_acts, Caret { line: 0, at: 0 }).height == poster.blocks[0].paragraph.height
  expect bar(poster, two_acts, Caret { line: 1, at: 3 }).height == poster.blocks[1].paragraph.height
}

test "after the space that ends a line, the caret is on the next line" {
  poster = poster_of(two_acts)
  expect bar(poster, two_acts, Caret { line: 0, at: 5 }).top == poster.blocks[0].line_top(0)
  expect bar(poster, two_acts, Caret { line: 0, at: 6 }).top == poster.blocks[0].line_top(1)
}

test "up and down go a line at a time, and stop at the ends" {
  poster = poster_of(two_acts)
  expect on_next_line(poster, two_acts, Caret { line: 1, at: 0 }, 1) is none
  expect on_next_line(poster, two_acts, Caret { line: 0, at: 6 }, -1) == Caret { line: 0, at: 0 }
  expect on_next_line(poster, two_acts, Caret { line: 0, at: 14 }, 1) == Caret { line: 1, at: 3 }
  expect on_next_line(poster, two_acts, Caret { line: 0, at: 3 }, -1) is none
}

test "Up skips an indent, and stops just before the first letter" {
  acts = [act("  Low", :equal), act("Low", :equal)]
  expect on_next_line(poster_of(acts), acts, Caret { line: 1, at: 0 }, -1)
    == Caret { line: 0, at: 2 }
}

test "the caret moves on over each space after a name" {
  acts = [act(" I  ", :equal)]
  poster = poster_of(acts)
  columns = List.filled_by(5, at => bar(poster, acts, Caret { line: 0, at }).column)
  expect columns[0] == columns[1] and columns[1] < columns[2] < columns[3] < columns[4]
}

test "the caret waits inside the border, however many spaces follow a name" {
  acts = [act("I{" ".repeat(100)}", :equal)]
  expect bar(poster_of(acts), acts, Caret { line: 0, at: each(60..=101) }).column == 58
}

test "the caret stays inside the border, and moves forward through a name" (
  names: AnyBill,
  size: AnySheet,
) {
  acts = acts_of(names)
  poster = lay_out_names(bill.trimmed(acts), size.sheet())
  var previous = (0, 0)
  for index, each in acts {
    for at in 0..=each.name.size {
      here = bar(poster, acts, Caret { line: index, at })
      expect 1 <= here.column <= size.columns - 2 and here.top + here.height < poster.rows()
      expect (Int(here.top), here.column) >= previous
      previous = (here.top, here.column)
    }
  }
}
