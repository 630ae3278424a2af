// The smallest size of the alphabet. At five pixels tall, each pixel has to be placed by hand.
import ./alphabet { Symbol }
import ./bitmap { Bitmap }

pub const rows = 3

// Each word is a row of pixels, from the top.
table pattern(symbol: Symbol) -> Str {
  :space         => ". . . . ."
  :a             => ".#. #.# ### #.# #.#"
  :b             => "##. #.# ##. #.# ##."
  :c             => ".## #.. #.. #.. .##"
  :d             => "##. #.# #.# #.# ##."
  :e             => "### #.. ##. #.. ###"
  :f             => "### #.. ##. #.. #.."
  :g             => ".### #... #.## #..# .###"
  :h             => "#.# #.# ### #.# #.#"
  :i             => "# # # # #"
  :j             => "..# ..# ..# #.# .#."
  :k             => "#.# #.# ##. #.# #.#"
  :l             => "#.. #.. #.. #.. ###"
  :m             => "#...# ##.## #.#.# #...# #...#"
  :n             => "#..# ##.# #.## #..# #..#"
  :o             => ".##. #..# #..# #..# .##."
  :p             => "##. #.# ##. #.. #.."
  :q             => ".##. #..# #..# #.#. .#.#"
  :r             => "##. #.# ##. #.# #.#"
  :s             => ".## #.. .#. ..# ##."
  :t             => "### .#. .#. .#. .#."
  :u             => "#.# #.# #.# #.# ###"
  :v             => "#.# #.# #.# #.# .#."
  :w             => "#...# #...# #.#.# #.#.# .#.#."
  :x             => "#.# #.# .#. #.# #.#"
  :y             => "#.# #.# .#. .#. .#."
  :z             => "### ..# .#. #.. ###"
  :ae            => ".#### #.#.. ####. #.#.. #.###"
  :c_cedilla     => ".## #.. #.. .## .#."
  :o_slash       => ".#### #..## #.#.# ##..# ####."
  :zero          => "### #.# #.# #.# ###"
  :one           => ".#. ##. .#. .#. ###"
  :two           => "##. ..# .#. #.. ###"
  :three         => "##. ..# .#. ..# ##."
  :four          => "#.# #.# ### ..# ..#"
  :five          => "### #.. ##. ..# ##."
  :six           => ".## #.. ### #.# ###"
  :seven         => "### ..# .#. .#. .#."
  :eight         => "### #.# ### #.# ###"
  :nine          => "### #.# ### ..# ##."
  :period        => ". . . . #"
  :comma         => ".. .. .. .# #."
  :colon         => ". # . # ."
  :semicolon     => ".. .# .. .# #."
  :exclamation   => "# # # . #"
  :question      => "##. ..# .#. ... .#."
  :apostrophe    => "# # . . ."
  :quote         => "#.# #.# ... ... ..."
  :hyphen        => ".. .. ## .. .."
  :underscore    => "... ... ... ... ###"
  :plus          => "... .#. ### .#. ..."
  :equals        => "... ### ... ### ..."
  :slash         => "..# ..# .#. #.. #.."
  :open_bracket  => ".# #. #. #. .#"
  :close_bracket => "#. .# .# .# #."
  :ampersand     => ".#.. #.#. .#.. #.#. .#.#"
  :at            => ".###. #...# #.### #.... .###."
  :star          => "#.# .#. #.# ... ..."
  :hash          => ".#.#. ##### .#.#. ##### .#.#."
  :dollar        => ".### #.#. .##. .#.# ###."
  :percent       => "#.# ..# .#. #.. #.#"
}

// The top row of pixels is left blank, to keep the letter clear of the line above.
pub fn draw(symbol: Symbol) -> Bitmap {
  pixel_rows = pattern(symbol).words().list()
  var bitmap = Bitmap.new(pixel_rows[0].size, rows)
  for y, row in pixel_rows {
    for x, pixel in row.bytes {
      if pixel == '#' { bitmap.fill(x, y + 1, 1, 1) }
    }
  }

  bitmap
}

expect draw(:a).lines() == [" ▄ ", "█▄█", "█ █"]

test "every pattern is a rectangle five pixels tall, and unlike the others" {
  symbol = each(Symbol.all)
  pixel_rows = pattern(symbol).words().list()
  expect pixel_rows.size == 5 and pixel_rows.all(row => row.size == pixel_rows[0].size)
  expect Symbol.all.count(other => pattern(other) == pattern(symbol)) == 1
}
