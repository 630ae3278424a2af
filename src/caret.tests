import ./fixtures { AnyBill, AnySheet, act, acts_of }
import ./poster { Sheet, lay_out }

fn two_acts() -> Poster {
  lay_out([act("Paper Lanterns", :headliner), act("Ivy", :support)], Sheet {
    columns: 60,
    rows: 22,
  })
}

test "the caret is as tall as the act that it's in" {
  poster = two_acts()
  expect bar(poster, Caret { act: 0, at: 0 }).height == poster.blocks[0].paragraph.height
  expect bar(poster, Caret { act: 1, at: 3 }).height == poster.blocks[1].paragraph.height
}

test "after the space that ends a line, the caret is on the next line" {
  poster = two_acts()
  expect bar(poster, Caret { act: 0, at: 5 }).top == poster.blocks[0].line_top(0)
  expect bar(poster, Caret { act: 0, at: 6 }).top == poster.blocks[0].line_top(1)
}

test "up and down go a line at a time, and stop at the ends" {
  poster = two_acts()
  expect on_next_line(poster, Caret { act: 1, at: 0 }, 1) is none
  expect on_next_line(poster, Caret { act: 0, at: 6 }, -1) == Caret { act: 0, at: 0 }
  expect on_next_line(poster, Caret { act: 0, at: 14 }, 1) == Caret { act: 1, at: 3 }
  expect on_next_line(poster, Caret { act: 0, at: 3 }, -1) is none
}

test "the caret stays inside the border, and moves forward through a name" (
  bill: AnyBill,
  size: AnySheet,
) {
  acts = acts_of(bill)
  poster = lay_out(acts, size.sheet())
  var previous = (0, 0)
  for index, each in acts {
    for at in 0..=each.name.size {
      here = bar(poster, Caret { act: index, at })
      expect 1 <= here.column <= size.columns - 2 and here.top + here.height < poster.rows()
      expect (Int(here.top), here.column) >= previous
      previous = (here.top, here.column)
    }
  }
}
