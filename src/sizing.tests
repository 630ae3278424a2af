import ./alphabet
import ./fixtures { Columns, Pieces, Rows, act, name_of }

fn heights_of(acts: [Act], columns: Int, rows: Int) -> List<Int> {
  heights = choose(acts, columns, rows)
  acts.map(each => Int(heights.of(each.billing)))
}

test "an act on its own takes all the rows, whatever its billing" {
  expect heights_of([act("U2", each(Billing.all))], 76, 20) == [20]
}

test "a long word is held back by the width" {
  expect heights_of([act("Stereophonics", :headliner)], 76, 20) == [9]
}

test "the headliner gets the most, and support isn't starved" {
  expect heights_of([act("Low", :headliner), act("Ivy", :support)], 76, 20) == [11, 8]
}

// A and T tuck together at 20 rows, so the name is narrower there than at 18 or 19.
test "a name gets the tallest height that fits, though a shorter one doesn't" {
  expect heights_of([act("Ratatat", :headliner)], 72, 22) == [22]
}

test "a short name is no taller than a long one with the same billing" {
  expect heights_of([act("Stereophonics", :equal), act("U2", :equal)], 76, 50) == [9, 9]
}

test "support stays below a headliner that can't grow, though there's room" {
  expect heights_of([act("Stereophonics", :headliner), act("U2", :support)], 76, 50) == [9, 6]
}

test "billings share a height only when nothing else fits" {
  acts = [act("A", :headliner), act("B", :equal), act("C", :support)]
  expect heights_of(acts, 76, 14) == [5, 4, 3]
  expect heights_of(acts, 76, 13) == [5, 3, 3]
  expect heights_of(acts, 76, 11) == [3, 3, 3]
}

fn fits_at(acts: [Act], heights: [Height], columns: Int, rows: Int) -> Bool {
  letterings = List.filled_by(acts.size, i => condensed(acts[i], heights[i], columns))
  not letterings.any(each => each.is_wider_than(columns))
    and letterings.sum(each => each.rows()) + acts.size - 1 <= rows
}

test "a headliner is taller than its support whenever it can be" (
  top: Pieces,
  bottom: Pieces,
  columns: Columns,
  rows: Rows,
) {
  acts = [
    Act { name: name_of(top), billing: :headliner },
    Act { name: name_of(bottom), billing: :support },
  ]
  heights = heights_of(acts, columns - 4, rows)
  for taller in shortest + 1..=tallest {
    if fits_at(acts, [taller, shortest], columns - 4, rows) { expect heights[0] > heights[1] }
  }
}

type Word = List<alphabet.Letter> where 1 <= it.size <= 8

// A space of a random size is seldom close, so this one is cut to the name.
fn expect_to_fill_its_own_space(act: Act, height: Height) {
  columns = face.faces(height)[0].set(act.name).width
  expect heights_of([act], columns, height) == [Int(height)]
}

test "a name on its own is as tall as any height that fits" (name: Word, billing: Billing) {
  for height in shortest..=tallest { expect_to_fill_its_own_space(Act { name, billing }, height) }
}

test "any pair of symbols, repeated, is set in the size above the smallest if that just fits" {
  first = each(alphabet.Symbol.all)
  for second in alphabet.Symbol.all {
    expect_to_fill_its_own_space(act("{first.char}{second.char}".repeat(3), :equal), shortest + 1)
  }
}
