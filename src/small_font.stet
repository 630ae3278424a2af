// The smallest size of the alphabet. At five pixels tall, each pixel has to be placed by hand.
import ./alphabet { Accent, Letter, Symbol }
import ./bitmap { Bitmap }

pub const rows = 3

// Any one letter has to fit across the smallest sheet.
pub const widest = 5

type Width = Int where 0 <= it <= widest

// Each word is a row of pixels, from the top.
table pattern(symbol: Symbol) -> Str {
  :space         => ". . . . ."
  :a             => ".#. #.# ### #.# #.#"
  :b             => "##. #.# ##. #.# ##."
  :c             => ".## #.. #.. #.. .##"
  :d             => "##. #.# #.# #.# ##."
  :e             => "### #.. ##. #.. ###"
  :f             => "### #.. ##. #.. #.."
  :g             => ".### #... #.## #..# .###"
  :h             => "#.# #.# ### #.# #.#"
  :i             => "# # # # #"
  :j             => "..# ..# ..# #.# .#."
  :k             => "#.# #.# ##. #.# #.#"
  :l             => "#.. #.. #.. #.. ###"
  :m             => "#...# ##.## #.#.# #...# #...#"
  :n             => "#..# ##.# #.## #..# #..#"
  :o             => ".##. #..# #..# #..# .##."
  :p             => "##. #.# ##. #.. #.."
  :q             => ".##. #..# #..# #.#. .#.#"
  :r             => "##. #.# ##. #.# #.#"
  :s             => ".## #.. .#. ..# ##."
  :t             => "### .#. .#. .#. .#."
  :u             => "#.# #.# #.# #.# ###"
  :v             => "#.# #.# #.# #.# .#."
  :w             => "#...# #...# #.#.# #.#.# .#.#."
  :x             => "#.# #.# .#. #.# #.#"
  :y             => "#.# #.# .#. .#. .#."
  :z             => "### ..# .#. #.. ###"
  :ae            => ".#### #.#.. ####. #.#.. #.###"
  :c_cedilla     => ".## #.. #.. .## .#."
  :o_slash       => ".#### #..## #.#.# ##..# ####."
  :zero          => "### #.# #.# #.# ###"
  :one           => ".#. ##. .#. .#. ###"
  :two           => "##. ..# .#. #.. ###"
  :three         => "##. ..# .#. ..# ##."
  :four          => "#.# #.# ### ..# ..#"
  :five          => "### #.. ##. ..# ##."
  :six           => ".## #.. ### #.# ###"
  :seven         => "### ..# .#. .#. .#."
  :eight         => "### #.# ### #.# ###"
  :nine          => "### #.# ### ..# ##."
  :period        => ". . . . #"
  :comma         => ".. .. .. .# #."
  :colon         => ". # . # ."
  :semicolon     => ".. .# .. .# #."
  :exclamation   => "# # # . #"
  :question      => "##. ..# .#. ... .#."
  :apostrophe    => "# # . . ."
  :quote         => "#.# #.# ... ... ..."
  :hyphen        => ".. .. ## .. .."
  :underscore    => "... ... ... ... ###"
  :plus          => "... .#. ### .#. ..."
  :equals        => "... ### ... ### ..."
  :slash         => "..# ..# .#. #.. #.."
  :open_bracket  => ".# #. #. #. .#"
  :close_bracket => "#. .# .# .# #."
  :ampersand     => ".#.. #.#. .#.. #.#. .#.#"
  :at            => ".###. #...# #.### #.... .###."
  :star          => "#.# .#. #.# ... ..."
  :hash          => ".#.#. ##### .#.#. ##### .#.#."
  :dollar        => ".### #.#. .##. .#.# ###."
  :percent       => "#.# ..# .#. #.. #.#"
}

// An accent has one row of pixels. These are its left end, its middle and its right end.
table accent_pattern(accent: Accent) -> Str {
  :grave                          => "#.."
  :acute                          => "..#"
  :umlaut                         => "#.#"
  :ring                           => ".#."
  :circumflex or :tilde or :caron => "###"
}

// The top row of pixels is for an accent, and otherwise keeps the letter clear of the line above.
pub fn draw(letter: Letter) -> Bitmap {
  claim result.width <= widest

  var pixel_rows: List<Text> = pattern(letter.symbol).words().map(row => "{row}")
  if letter.accent is some(accent) { add_accent(edit pixel_rows, accent) }

  width: Width = pixel_rows[0].size
  var bitmap = Bitmap.new(width, rows)
  top = 2 * rows - pixel_rows.size
  for y, row in pixel_rows {
    for x, pixel in row.bytes {
      if pixel == '#' { bitmap.fill(x, top + y, 1, 1) }
    }
  }

  bitmap
}

fn add_accent(edit pixel_rows: List<Text>, accent: Accent) {
  if pixel_rows[0].size < 3 { pixel_rows = pixel_rows.map(row => ".{row}.") }
  middle = pixel_rows[0].size - 2

  // A letter that repeats a row gives it up, to leave a gap below the accent.
  for y in reverse 1..pixel_rows.size {
    if pixel_rows[y] == pixel_rows[y - 1] {
      pixel_rows.remove(y)
      pixel_rows.insert(0, ".".repeat(middle + 2))
      break
    }
  }

  parts = accent_pattern(accent)
  pixel_rows.insert(0, "{parts[..1]}{parts[1..2].repeat(middle)}{parts[2..]}")
}

expect draw(Letter { symbol: :u, accent: :umlaut }).lines() == ["▀ ▀", "█ █", "█▄█"]
expect draw(Letter { symbol: :a }).lines() == [" ▄ ", "█▄█", "█ █"]

test "every pattern is a rectangle five pixels tall, and unlike the others" {
  symbol = each(Symbol.all)
  pixel_rows = pattern(symbol).words().list()
  expect pixel_rows.size == 5 and pixel_rows.all(row => row.size == pixel_rows[0].size)
  expect Symbol.all.count(other => pattern(other) == pattern(symbol)) == 1
}
