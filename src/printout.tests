import ./alphabet { Letter, Symbol }
import ./bill { Act, Billing }
import ./fixtures {
  AnyBill, AnyLines, AnySheet, act, acts_of, ink, lay_out_names, plain_rows, spelled_lines,
}
import ./poster { Sheet, lay_out }
import ./proofreader
import ./small_print { SmallPrint }

// The poster as the editor starts out printing it.
fn framed(poster: Poster) -> List<Text> { lines(poster, :blocks, :on) }

test "a small poster" {
  poster =
    lay_out_names([act("Lava", :headliner), act("Tilt", :support)], Sheet { columns: 30, rows: 11 })
  expect framed(poster).join("\n") == """
    ╔════════════════════════════╗
    ║ ▄        ▄  ▄     ▄  ▄     ║
    ║ █       ▄▀▄ ▀▄   ▄▀ ▄▀▄    ║
    ║ █      ▄▀ ▀▄ ▀▄ ▄▀ ▄▀ ▀▄   ║
    ║ █      █▄▄▄█  █ █  █▄▄▄█   ║
    ║ █▄▄▄▄ █     █  █  █     █  ║
    ║                            ║
    ║        ▄▄▄ ▄ ▄  ▄▄▄        ║
    ║         █  █ █   █         ║
    ║         █  █ █▄▄ █         ║
    ╚════════════════════════════╝
    """
}

test "a poster that doesn't fit says so, and keeps every name" {
  poster =
    lay_out_names([act("Lava", :headliner), act("Tilt", :support)], Sheet { columns: 40, rows: 6 })
  expect framed(poster).join("\n") == """
    ╔═══ DOESN'T FIT: needs 3 more rows ═══╗
    ║           ▄    ▄  ▄ ▄  ▄             ║
    ║           █   █▄█ █ █ █▄█            ║
    ║           █▄▄ █ █ ▀▄▀ █ █            ║
    ║                                      ║
    ┊             ▄▄▄ ▄ ▄  ▄▄▄             ┊
    ┊              █  █ █   █              ┊
    ┊              █  █ █▄▄ █              ┊
    ╚══════════════════════════════════════╝
    """
}

test "the smallest sheet has room to say that a poster doesn't fit" {
  poster = lay_out_names([act("Stereophonics", :headliner)], Sheet { columns: 16, rows: 5 })
  expect framed(poster)[0].contains("DOESN'T FIT")
}

test "a poster is the size of its sheet, or else says that it doesn't fit" (
  bill: AnyBill,
  size: AnySheet,
) {
  poster = lay_out_names(acts_of(bill), size.sheet())
  printed = framed(poster)
  expect printed.all(line => line.char_count() == size.columns)
  expect printed[0].contains("DOESN'T FIT") == (poster.misfit() is not none)
  expect printed.size == size.rows or printed[0].contains("DOESN'T FIT")

  // The border covers no lettering.
  expect ink(printed) == ink(poster.picture().lines())
}

test "in ASCII, the same cells are inked" (bill: AnyBill, size: AnySheet) {
  poster = lay_out_names(acts_of(bill), size.sheet())
  plain = lines(poster, :ascii, :on).join("\n")
  expect plain.is_ascii()
  expect plain.chars.map(char => char == ' ')
    == framed(poster).join("\n").chars.map(char => char == ' ')
}

test "the border is whole, and dotted past the end of the sheet" (bill: AnyBill, size: AnySheet) {
  rows = framed(lay_out_names(acts_of(bill), size.sheet())).map(line => line.char_list())
  for index, row in rows {
    ends = if index == 0 {
      "╔╗"
    } else if index == rows.size - 1 {
      "╚╝"
    } else if index < size.rows - 1 {
      "║║"
    } else {
      "┊┊"
    }

    expect "{row[0]}{row[size.columns - 1]}" == ends
  }

  expect rows[rows.size - 1].count(char => char == '═') == size.columns - 2
}

// Checks the rules of SPEC.md on the printed text. Each letter has to be in one piece, and as tall
// as its line, so these names have only capitals, digits and spaces.
fn proofread(acts: [Act], sheet: Sheet, ink: Ink) {
  blots = proofreader.blots(lines(lay_out_names(acts, sheet), ink, :on))
  var next = 0, heights = Set<(Billing, Int)>()
  for each in acts {
    for index, letter in each.name.filter(letter => not letter.is_space()) {
      blot = blots[next]
      expect blot.is_letter(letter)
      if index == 0 and next > 0 {
        expect blot.top > blots[next - 1].top + blots[next - 1].height
      }

      heights.add((each.billing, blot.height))
      next += 1
    }
  }

  expect next == blots.size
  for (billing, height) in heights {
    for (other, other_height) in heights {
      if billing == other { expect height == other_height }
      if billing is :headliner or other is :support { expect height >= other_height }
    }
  }
}

type Capital = Symbol where it.char is 'A'..='Z' | '0'..='9' | 'Æ' | 'Ø'
type PlainWord = List<Capital> where 1 <= it.size <= 7
type PlainWords = List<PlainWord> where 1 <= it.size <= 3
type PlainBill = List<(PlainWords, Billing)> where it.size <= 8

test "a printed poster reads as its names, in letters whose heights follow the billing" (
  bill: PlainBill,
  size: AnySheet,
  ink: Ink,
) {
  acts = bill.map(((words, billing)) => Act {
    name: words.flat_map(
      word => word.map(symbol => Letter { symbol }) + [Letter { symbol: :space }]
    ),
    billing,
  })

  proofread(acts, size.sheet(), ink)
}

test "letter heights follow the billing, however a long, a middling and a short name are billed" {
  acts = [
    act("The Wedding Present", each(Billing.all)),
    act("Stereolab", each(Billing.all)),
    act("U2", each(Billing.all)),
  ]

  (columns, rows) = each((80, 22), (80, 60), (110, 42), (60, 24), (24, 9))
  proofread(acts, Sheet { columns, rows }, :blocks)
}

test "support with an accent is no taller than a headliner that shares its height" {
  acts = [act("O", :headliner), act("Ö", :support)]
  blots = proofreader.blots(framed(lay_out_names(acts, Sheet { columns: 40, rows: 9 })))
  [headliner, dot, _, letter] = blots else panic("expected an O, two dots and an O")
  expect letter.top + letter.height - dot.top <= headliner.height
}

test "an accent doesn't run into the line above" {
  poster = lay_out_names([act("Motley Crüe", :headliner)], Sheet { columns: 30, rows: 8 })
  expect proofreader.blots(framed(poster)).size == "MOTLEYCRUE..".size
}

test "a row through the middle of the @ in Live@Leeds crosses four strokes" {
  poster = lay_out_names([act("Live@Leeds", :headliner)], Sheet { columns: 80, rows: 22 })
  at = proofreader.blots(framed(poster))[4]
  expect at.is_letter(Letter { symbol: :at })
  expect at.pixels.count(((y, x)) => y == at.height / 2 and not at.pixels.has((y, x - 1))) == 4
}

test "a poster that runs on past its sheet has its head, and its foot after the last name" {
  print = SmallPrint { head: ["Tonight".char_list()], foot: ["£8 █".char_list()] }
  poster = lay_out([act("Tilt", :headliner)], Sheet { columns: 40, rows: 6 }, print)
  expect lines(poster, :ascii, :on).join("\n") == """
    +=== DOESN'T FIT: needs 3 more rows ===+
    |               Tonight                |
    |                                      |
    |             mmm m m  mmm             |
    |              #  # #   #              |
    :              #  # #mm #              :
    :                                      :
    :                 £8 █                 :
    +======================================+
    """
}

fn inside_border(rows: [Text]) -> List<Text> {
  rows[1..rows.size - 1].map(row => Text.from_chars(row.char_list()[1..row.char_count() - 1]))
}

fn centered(row: Str, width: Int) -> Text {
  "{" ".repeat((width - row.char_count()) / 2)}{row}".pad_end(width)
}

// Builds the poster by hand, from plain rows of small print and a poster of the names alone.
fn expect_names_between_small_print(acts: [Act], print: SmallPrint, sheet: Sheet, ink: Ink) {
  width = sheet.columns - 4
  var head = plain_rows(print.head, width), foot = plain_rows(print.foot, width)
  if not head.is_empty() { head.push("") }
  if not foot.is_empty() { foot.insert(0, "") }
  rows_left = max(sheet.rows - head.size - foot.size, poster.min_rows)
  names = lay_out_names(acts, Sheet { columns: sheet.columns, rows: rows_left })

  whole = lay_out(acts, sheet, print)
  printed = lines(whole, ink, :on)
  expect inside_border(printed)
    == head.map(row => centered(row, width + 2))
      + inside_border(lines(names, ink, :on))
      + foot.map(row => centered(row, width + 2))

  is_too_wide = names.misfit() == :too_wide
    or (print.head + print.foot).any(
      line => line.split_where(char => char == ' ').any(word => word.size > width)
    )
  expect whole.misfit()
    == if is_too_wide {
      :too_wide
    } else if printed.size > sheet.rows {
      :too_tall(printed.size - sheet.rows)
    } else {
      none
    }

  expect printed[0].contains("DOESN'T FIT") == (whole.misfit() is not none)
}

type SomeBill = AnyBill where it.size >= 1

test "the names are set between the head and the foot as they would be on a shorter sheet" (
  bill: SomeBill,
  head: AnyLines,
  foot: AnyLines,
  size: AnySheet,
  ink: Ink,
) {
  print = SmallPrint { head: spelled_lines(head), foot: spelled_lines(foot) }
  expect_names_between_small_print(acts_of(bill), print, size.sheet(), ink)
}

test "the names are set as on a shorter sheet when the small print leaves few rows, or none" {
  line = "Doors at 8".char_list()
  print = SmallPrint { head: List.filled(each(0..3), line), foot: List.filled(each(0..3), line) }
  sheet = Sheet { columns: 16, rows: each(5..=13) }
  expect_names_between_small_print([act(each("", "U2"), :headliner)], print, sheet, :blocks)
}

// Deletes the border by hand. All that's left of it is any notice in its top row.
fn without_border(rows: [Text]) -> List<Text> {
  top = rows[0].chars.map(char => if char is '╔' | '═' | '╗' | '+' | '=' { ' ' } else { char })
  [Text.from_chars(top)] + inside_border(rows).map(row => " {row} ") + [" ".repeat(top.size)]
}

test "with the border off, its place is blank and nothing else changes" (
  bill: AnyBill,
  head: AnyLines,
  foot: AnyLines,
  size: AnySheet,
  ink: Ink,
) {
  print = SmallPrint { head: spelled_lines(head), foot: spelled_lines(foot) }
  poster = lay_out(acts_of(bill), size.sheet(), print)
  printed = lines(poster, ink, :off)
  expect printed == without_border(lines(poster, ink, :on))
  expect printed[0].is_blank() == (poster.misfit() is none)
}

test "a poster that doesn't fit still says so with its border off" {
  print = SmallPrint { foot: ["+= ║┊:| ═╝".char_list()] }
  poster = lay_out([act("Tilt", :headliner)], Sheet { columns: 40, rows: 5 }, print)
  expect lines(poster, :ascii, :off).map(line => "[{line}]").join("\n") == """
    [     DOESN'T FIT: needs 2 more rows     ]
    [              mmm m m  mmm              ]
    [               #  # #   #               ]
    [               #  # #mm #               ]
    [                                        ]
    [               += ║┊:| ═╝               ]
    [                                        ]
    """
}

test "the smallest sheet has room to say that a poster doesn't fit, with the border off" {
  poster = lay_out_names([act("Stereophonics", :headliner)], Sheet { columns: 16, rows: 5 })
  expect lines(poster, each(Ink.all), :off)[0] == "  DOESN'T FIT   "
}
