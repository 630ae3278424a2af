import ./alphabet { Accent, Symbol }
import ./bitmap

fn all_faces() -> List<Face> {
  (List.filled_by(tallest - shortest + 1, i => faces(shortest + i))).join([])
}

test "every height has a face, and its cuts get wider" {
  widths = faces(each(shortest..=tallest)).map(face => face.set(alphabet.spell("HO").letters).width)
  expect not widths.is_empty() and widths.is_sorted()
}

test "in every face, each symbol can be drawn and looks like no other" {
  for face in all_faces() {
    var seen = Map<List<bitmap.Run>, Symbol>()
    for symbol in Symbol.all {
      glyph = face.glyph(Letter { symbol })
      expect glyph.runs.is_empty() == (symbol is :space)
      expect seen.get_or_insert(glyph.runs, symbol) == symbol
    }
  }
}

test "capitals and digits reach from the top of their line to the bottom" {
  for face in all_faces() {
    for letter in alphabet.spell("ABCDEFGHIJKLMNOPQRSTUVWXYZÆØ0123456789").letters {
      runs = face.glyph(letter).runs
      expect runs[0].y == 1 and runs[runs.size - 1].y == 2 * face.height - 1
    }
  }
}

test "an accented letter is just as tall as the others, accent and all" {
  accent = each(Accent.all)
  for face in all_faces() {
    capitals = alphabet.spell("ABCDEFGHIJKLMNOPQRSTUVWXYZ").letters
    for letter in capitals.map(each => Letter { ..each, accent }) + alphabet.spell("Ç").letters {
      runs = face.glyph(letter).runs
      expect runs[0].y == 1 and runs[runs.size - 1].y == 2 * face.height - 1
    }
  }
}

test "symmetrical letters are symmetrical" {
  for face in all_faces() {
    for letter in alphabet.spell("AHMOTUVWXY8").letters {
      glyph = face.glyph(letter)
      for run in glyph.runs {
        mirrored = bitmap.Run {
          y: run.y,
          left: glyph.width - run.right,
          right: glyph.width - run.left,
        }

        expect glyph.runs.has(mirrored)
      }
    }
  }
}

test "every accent shows above every letter, except that at 3 rows E, S and Z are plain" {
  accent = each(Accent.all)
  for face in all_faces() {
    for letter in alphabet.spell("ABCDEFGHIJKLMNOPQRSTUVWXYZ").letters {
      expect face.glyph(Letter { ..letter, accent }).runs[0].y <= 1
      is_plain = face.glyph(Letter { ..letter, accent }).runs == face.glyph(letter).runs
      expect is_plain == (face.height == 3 and letter.symbol is :e | :s | :z)
    }
  }
}

test "no two letters look alike under the same accent" {
  accent = each(Accent.all)
  for face in all_faces() {
    capitals = alphabet.spell("ABCDEFGHIJKLMNOPQRSTUVWXYZ").letters
    expect Set.of(capitals.map(each => face.glyph(Letter { ..each, accent }).runs)).size == 26
  }
}

// The glyph's runs without those of its accent, which is above a blank row.
fn body_of(glyph: Glyph) -> List<bitmap.Run> {
  top = glyph.runs.last_where(run => not glyph.runs.any(above => above.y == run.y - 1))
    else panic("it has no ink")
  glyph.runs.filter(run => run.y >= top.y)
}

fn strokes_in_column(runs: [bitmap.Run], x: Int) -> Int {
  inked = runs.filter(run => run.left <= x < run.right).map(run => Int(run.y))
  inked.count(y => not inked.has(y - 1))
}

test "under any accent, in every face, E and S keep their three bars, and Z its two and its slant" {
  letter = Letter { symbol: each(Symbol.e, :s, :z), accent: each(Accent.all) }
  for face in all_faces() {
    glyph = face.glyph(letter)
    body = body_of(glyph)
    (top, bottom) = (body[0], body[body.size - 1])
    expect bottom.y - top.y >= 4
    if letter.symbol is :z {
      expect [top, bottom].all(bar => bar.right - bar.left == glyph.width)
    } else {
      expect List.filled_by(glyph.width, x => strokes_in_column(body, x)).max() == 3
    }
  }
}

// Whether two runs touch, at a side or a corner.
fn touches(a: bitmap.Run, b: bitmap.Run) -> Bool {
  (a.y - b.y).abs() == 1 and a.left <= b.right and b.left <= a.right
}

// Whether every run can be reached from the first.
fn is_one_piece(runs: [bitmap.Run]) -> Bool {
  var reached: List<bitmap.Run> = [runs[0]], next = 0
  while next < reached.size {
    from = reached[next]
    for run in runs {
      if touches(run, from) { reached.push_unique(run) }
    }

    next += 1
  }

  reached.size == runs.size
}

test "capitals and digits have no broken strokes" {
  for face in all_faces() {
    for letter in alphabet.spell("ABCDEFGHIJKLMNOPQRSTUVWXYZÆÇØ0123456789").letters {
      expect is_one_piece(face.glyph(letter).runs)
    }
  }
}

test "a quotation mark has two strokes, even in a narrow, heavy cut" {
  quote = Face { height: 10, cut: :wide_6 }.glyph(Letter { symbol: :quote })
  expect not is_one_piece(quote.runs)
}

// Each place where two runs touch either joins two pieces or closes a loop.
fn pieces_less_loops(runs: [bitmap.Run]) -> Int {
  runs.size - runs.sum(a => runs.count(b => a.y < b.y and touches(a, b)))
}

// The smallest letters were drawn by hand. They have no room for the loop of @, so it's tested
// below.
test "no strokes run together or come apart as a symbol grows" {
  symbol = each(Symbol.all.filter(each => each is not :at))
  shape = pieces_less_loops(smallest.glyph(Letter { symbol }).runs)
  expect all_faces().filter(face => pieces_less_loops(face.glyph(Letter { symbol }).runs) != shape)
    == []
}

test "from 5 rows up, @ has one loop, with clear space between it and the ring all round" {
  expect all_faces().filter(face => {
    glyph = face.glyph(Letter { symbol: :at })
    is_clear = glyph.runs.count(run => run.y == face.height) == 4
      and strokes_in_column(glyph.runs, glyph.width / 2) == 4
      and is_one_piece(glyph.runs)
      and pieces_less_loops(glyph.runs) == 0
    face.height >= 5 and not is_clear
  }) == []
}
