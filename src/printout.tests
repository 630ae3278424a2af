import ./fixtures { AnyBill, AnySheet, act, acts_of, ink }
import ./poster { Sheet, lay_out }

test "a small poster" {
  poster =
    lay_out([act("Lava", :headliner), act("Tilt", :support)], Sheet { columns: 30, rows: 11 })
  expect lines(poster).join("\n") == """
    ╔════════════════════════════╗
    ║ ▄        ▄  ▄     ▄  ▄     ║
    ║ █       ▄▀▄ ▀▄   ▄▀ ▄▀▄    ║
    ║ █      ▄▀ ▀▄ ▀▄ ▄▀ ▄▀ ▀▄   ║
    ║ █      █▄▄▄█  █ █  █▄▄▄█   ║
    ║ █▄▄▄▄ █     █  █  █     █  ║
    ║                            ║
    ║        ▄▄▄ ▄ ▄  ▄▄▄        ║
    ║         █  █ █   █         ║
    ║         █  █ █▄▄ █         ║
    ╚════════════════════════════╝
    """
}

test "a poster that doesn't fit says so, and keeps every name" {
  poster = lay_out([act("Lava", :headliner), act("Tilt", :support)], Sheet { columns: 40, rows: 6 })
  expect lines(poster).join("\n") == """
    ╔═══ DOESN'T FIT: needs 3 more rows ═══╗
    ║           ▄    ▄  ▄ ▄  ▄             ║
    ║           █   █▄█ █ █ █▄█            ║
    ║           █▄▄ █ █ ▀▄▀ █ █            ║
    ║                                      ║
    ┊             ▄▄▄ ▄ ▄  ▄▄▄             ┊
    ┊              █  █ █   █              ┊
    ┊              █  █ █▄▄ █              ┊
    ╚══════════════════════════════════════╝
    """
}

test "even the smallest sheet has room to say so" {
  poster = lay_out([act("Stereophonics", :headliner)], Sheet { columns: 16, rows: 5 })
  expect lines(poster)[0].contains("DOESN'T FIT")
}

test "a poster is the size of its sheet, or else says that it doesn't fit" (
  bill: AnyBill,
  size: AnySheet,
) {
  poster = lay_out(acts_of(bill), size.sheet())
  printed = lines(poster)
  expect printed.all(line => line.char_count() == size.columns)
  expect printed[0].contains("DOESN'T FIT") == (poster.misfit() is not none)
  expect printed.size == size.rows or printed[0].contains("DOESN'T FIT")

  // The border covers no lettering.
  expect ink(printed) == ink(poster.picture().lines())
}

test "in ASCII, the same cells are inked" (bill: AnyBill, size: AnySheet) {
  poster = lay_out(acts_of(bill), size.sheet())
  plain = lines(poster, :ascii).join("\n")
  expect plain.is_ascii()
  expect plain.chars.map(char => char == ' ')
    == lines(poster).join("\n").chars.map(char => char == ' ')
}
