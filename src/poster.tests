import ./alphabet
import ./fixtures {
  AnyBill, AnySheet, Columns, Pieces, act, acts_of, fewest_lines, ink, lay_out_names, name_of,
}

const screen = Sheet { columns: 80, rows: 22 }

fn Block.texts(self) -> List<Text> {
  @paragraph.lines.map(line => alphabet.plain_text(line.letters()))
}

test "a name is broken where that lets it be taller" {
  poster = lay_out_names([act("Paper Lanterns", :headliner)], screen)
  expect poster.blocks[0].texts() == ["PAPER ", "LANTERNS"]
  expect poster.blocks[0].paragraph.height == 9 and poster.misfit() is none
}

test "a short name is set wide, to fill its line" {
  poster = lay_out_names([act("Stereolab", :equal), act("Low", :equal)], screen)
  expect poster.blocks[1].paragraph.lines[0].width > 50
}

test "support is never set in a wider cut than its headliner" {
  poster = lay_out_names([act("Stereophonics", :headliner), act("O", :support)], screen)
  expect poster.blocks[1].paragraph.lines[0].width == 5
}

test "spare rows are shared out" {
  expect spread([3, 3], 13) == [2, 8]
  expect spread([3, 3], 9) == [0, 5]
  expect spread([3, 3], 5) == [0, 4]
}

test "too many acts run on past the sheet" {
  expect lay_out_names(List.filled(5, act("Low", :support)), screen).misfit() is none
  expect lay_out_names(List.filled(6, act("Low", :support)), screen).misfit() == :too_tall(3)
}

test "a word that's wider than the sheet doesn't fit" {
  expect lay_out_names([act("H".repeat(19), :headliner)], screen).misfit() is none
  expect lay_out_names([act("H".repeat(20), :headliner)], screen).misfit() == :too_wide
}

// The smallest 1 has a foot, so this is narrower in the next size up.
test "a word that only fits in taller letters isn't said not to" {
  expect lay_out_names([act("10.10.10", :headliner)], Sheet { columns: 30, rows: 10 }).misfit()
    is none
}

test "a letter on its own isn't made wider than the sheet" {
  sheet = Sheet { columns: 16, rows: each(14, 40) }
  expect lay_out_names([act(each("K", "W"), :equal)], sheet).misfit() is none
}

// This sets whole words in the smallest letters, and knows nothing of hyphens.
fn fits_in_smallest_letters(acts: [Act], sheet: Sheet) -> Bool {
  var rows = 1
  for each in acts {
    rows += 4
    var line = List<alphabet.Letter>()
    for index, word in each.name.split_where(letter => letter.is_space()) {
      if index > 0 { line.push(alphabet.Letter { symbol: :space }) }
      line.extend(word)
      if face.smallest.set(word).width > sheet.columns - 4 { return false }
      if face.smallest.set(line).width > sheet.columns - 4 { (rows, line) = (rows + 3, copy word) }
    }
  }

  rows <= sheet.rows
}

test "names are only said not to fit if the smallest letters don't" (
  bill: AnyBill,
  size: AnySheet,
) {
  acts = acts_of(bill)
  poster = lay_out_names(acts, size.sheet())
  if fits_in_smallest_letters(acts, size.sheet()) { expect poster.misfit() is none }
  if poster.misfit() is not none {
    expect poster.blocks.all(block => block.paragraph.height == 3)
  }
}

type LongBill = List<(Pieces, Billing)> where it.size <= 30

// A sheet of a random size is seldom close, so this one is cut to fit the names exactly.
fn expect_fit_to_the_row(acts: [Act], columns: Columns) {
  var rows = 1
  for each in acts {
    lines = fewest_lines(each.name, face.smallest, columns - 4) else {
      expect lay_out_names(acts, Sheet { columns, rows: 1000 }).misfit() == :too_wide
      return
    }

    rows += 3 * lines + 1
  }

  expect lay_out_names(acts, Sheet { columns, rows: max(rows, min_rows) }).misfit() is none
  if rows > min_rows {
    expect lay_out_names(acts, Sheet { columns, rows: rows - 1 }).misfit() == :too_tall(1)
  }
}

test "names fit a sheet that's just large enough, and not one that's a row shorter" (
  bill: LongBill,
  columns: Columns,
) {
  expect_fit_to_the_row(
    bill.map(((pieces, billing)) => Act { name: name_of(pieces), billing }),
    columns,
  )
}

test "a festival whose names have to break at their hyphens fits a sheet that's just large enough" {
  names = ["Sleater-Kinney", "Rag-and-Bone Man", "A-ha", "  Wu-Tang  Clan ", ""]
  acts = List.filled_by(100, i => act(names[i % names.size], Billing.all[i % 3]))
  expect_fit_to_the_row(acts, each(32, 33, 34, 40, 60))
}

test "the picture has all the ink of every letter" (bill: AnyBill, size: AnySheet) {
  poster = lay_out_names(acts_of(bill), size.sheet())
  placed = poster.blocks.flat_map(block => block.paragraph.lines.flat_map(line => line.placed))
  runs = placed.flat_map(each => each.glyph.runs)
  expect ink(poster.picture().lines()) == runs.sum(run => run.right - run.left)
}

test "two acts are farther apart than the lines of either" (bill: AnyBill, size: AnySheet) {
  blocks = lay_out_names(acts_of(bill), size.sheet()).blocks
  for i in 1..blocks.size {
    upper = blocks[i - 1]
    last = upper.paragraph.lines.size - 1
    if last > 0 {
      expect blocks[i].top - upper.line_top(last) > upper.line_top(1) - upper.top
    }
  }
}
