// The smallest size of the alphabet. At five pixels tall, each pixel has to be placed by hand.
import ./alphabet { Accent, Letter, Symbol }
import ./bitmap { Bitmap }

pub const rows = 3

// Any one letter has to fit across the smallest sheet.
pub const widest = 5

type Width = Int where 0 <= it <= widest

// Each word is a row of pixels, from the top.
table pattern(symbol: Symbol) -> Str {
  :space         => ". . . . ."
  :a             => ".#. #.# ### #.# #.#"
  :b             => "##. #.# ##. #.# ##."
  :c             => ".## #.. #.. #.. .##"
  :d             => "##. #.# #.# #.# ##."
  :e             => "### #.. ##. #.. ###"
  :f             => "### #.. ##. #.. #.."
  :g             => ".### #... #.## #..# .###"
  :h             => "#.# #.# ### #.# #.#"
  :i             => "# # # # #"
  :j             => "..# ..# ..# #.# .#."
  :k             => "#.# #.# ##. #.# #.#"
  :l             => "#.. #.. #.. #.. ###"
  :m             => "#...# ##.## #.#.# #...# #...#"
  :n             => "#..# ##.# #.## #..# #..#"
  :o             => ".##. #..# #..# #..# .##."
  :p             => "##. #.# ##. #.. #.."
  :q             => ".##. #..# #..# #.#. .#.#"
  :r             => "##. #.# ##. #.# #.#"
  :s             => ".## #.. .#. ..# ##."
  :t             => "### .#. .#. .#. .#."
  :u             => "#.# #.# #.# #.# ###"
  :v             => "#.# #.# #.# #.# .#."
  :w             => "#...# #...# #.#.# #.#.# .#.#."
  :x             => "#.# #.# .#. #.# #.#"
  :y             => "#.# #.# .#. .#. .#."
  :z             => "### ..# .#. #.. ###"
  :ae            => ".#### #.#.. ####. #.#.. #.###"
  :c_cedilla     => ".## #.. #.. .## .#."
  :o_slash       => ".#### #..## #.#.# ##..# ####."
  :zero          => "### #.# #.# #.# ###"
  :one           => ".#. ##. .#. .#. ###"
  :two           => "##. ..# .#. #.. ###"
  :three         => "##. ..# .#. ..# ##."
  :four          => "#.# #.# ### ..# ..#"
  :five          => "### #.. ##. ..# ##."
  :six           => ".## #.. ### #.# ###"
  :seven         => "### ..# .#. .#. .#."
  :eight         => "### #.# ### #.# ###"
  :nine          => "### #.# ### ..# ##."
  :period        => ". . . . #"
  :comma         => ".. .. .. .# #."
  :colon         => ". # . # ."
  :semicolon     => ".. .# .. .# #."
  :exclamation   => "# # # . #"
  :question      => "##. ..# .#. ... .#."
  :apostrophe    => "# # . . ."
  :quote         => "#.# #.# ... ... ..."
  :hyphen        => ".. .. ## .. .."
  :underscore    => "... ... ... ... ###"
  :plus          => "... .#. ### .#. ..."
  :equals        => "... ### ... ### ..."
  :slash         => "..# ..# .#. #.. #.."
  :open_bracket  => ".# #. #. #. .#"
  :close_bracket => "#. .# .# .# #."
  :ampersand     => ".#.. #.#. .#.. #.#. .#.#"
  :at            => ".###. #...# #.### #.... .###."
  :star          => "#.# .#. #.# ... ..."
  :hash          => ".#.#. ##### .#.#. ##### .#.#."
  :dollar        => ".### #.#. .##. .#.# ###."
  :percent       => "#.# ..# .#. #.. #.#"
}

// Under an accent and the gap below it, a letter has just three rows of pixels. E, S and Z can't be
// read in so few, so they go without their accents.
table squashed(symbol: Symbol) -> Str? {
  :a   => ".#. ### #.#"
  :b   => "##. ### ###"
  :c   => ".## #.. .##"
  :d   => "##. #.# ##."
  :f   => "### ##. #.."
  :g   => "###. #..# ####"
  :h   => "#.# ### #.#"
  :i   => ".#. .#. .#."
  :j   => "..# #.# .#."
  :k   => "#.# ##. #.#"
  :l   => "#.. #.. ###"
  :m   => "##.## #.#.# #...#"
  :n   => "##.# #.## #..#"
  :o   => ".##. #..# .##."
  :p   => "### ### #.."
  :q   => "###. #.#. ####"
  :r   => "##. ##. #.#"
  :t   => "### .#. .#."
  :u   => "#.# #.# ###"
  :v   => "#.# #.# .#."
  :w   => "#...# #.#.# .#.#."
  :x   => "#.# .#. #.#"
  :y   => "#.# .#. .#."
  else => none
}

// An accent has one row of pixels. These are its left end, its middle and its right end.
table accent_pattern(accent: Accent) -> Str {
  :grave                          => "#.."
  :acute                          => "..#"
  :umlaut                         => "#.#"
  :ring                           => ".#."
  :circumflex or :tilde or :caron => "###"
}

// The top row of pixels is left blank, to keep the letter clear of the line above.
pub fn draw(letter: Letter) -> Bitmap {
  claim result.width <= widest

  pixel_rows = pattern_of(letter).words().map(row => "{row}")
  width: Width = pixel_rows[0].size
  var bitmap = Bitmap.new(width, rows)
  for y, row in pixel_rows {
    for x, pixel in row.bytes {
      if pixel == '#' { bitmap.fill(x, 1 + y, 1, 1) }
    }
  }

  bitmap
}

fn pattern_of(letter: Letter) -> Text {
  accent = letter.accent else return pattern(letter.symbol)
  body = squashed(letter.symbol) else return pattern(letter.symbol)
  width = body.find_or_end(' ')
  parts = accent_pattern(accent)
  "{parts[..1]}{parts[1..2].repeat(width - 2)}{parts[2..]} {".".repeat(width)} {body}"
}

expect draw(Letter { symbol: :u, accent: :umlaut }).lines() == ["▄ ▄", "▄ ▄", "█▄█"]
expect draw(Letter { symbol: :a }).lines() == [" ▄ ", "█▄█", "█ █"]

test "every pattern is a rectangle five pixels tall, and unlike the others" {
  symbol = each(Symbol.all)
  pixel_rows = pattern(symbol).words().list()
  expect pixel_rows.size == 5 and pixel_rows.all(row => row.size == pixel_rows[0].size)
  expect Symbol.all.count(other => pattern(other) == pattern(symbol)) == 1
}
