// The larger sizes of the alphabet, as paths for a pen to follow.
import ./alphabet { Accent, Symbol }

// `width` is 8 for an ordinary letter. In `paths`, a point is two digits, across and then down, and
// each runs from 0 to 8 over the letter's box. A comma lifts the pen, and ~ cuts off a corner.
pub data Outline { width: Size, paths: Str }

table slanted(symbol: Symbol) -> (Size, Str) {
  :space         => (2, "")
  :a             => (9, "08 40 88, 16 76")
  :b             => (8, "04 00 80~ 84~ 04, 04 84~ 88~ 08 04")
  :c             => (8, "82 80~ 00~ 08~ 88~ 86")
  :d             => (8, "00 80~ 88~ 08 00")
  :e             => (7, "80 00 08 88, 04 64")
  :f             => (7, "80 00 08, 04 64")
  :g             => (8, "81 80~ 00~ 08~ 88~ 84 54")
  :h             => (8, "00 08, 80 88, 04 84")
  :i             => (0, "00 08")
  :j             => (7, "80 88~ 08~ 06")
  :k             => (8, "00 08, 80 24 88, 04 24")
  :l             => (7, "00 08 88")
  :m             => (12, "08 00 45 80 88")
  :n             => (9, "08 00, 01 87, 88 80")
  :o             => (8, "04 00~ 80~ 88~ 08~ 04")
  :p             => (8, "08 00 80~ 84~ 04")
  :q             => (9, "04 00~ 70~ 78~ 08~ 04, 46 88")
  :r             => (8, "08 00 80~ 84~ 04, 34 88")
  :s             => (8, "81 80~ 00~ 04~ 84~ 88~ 08~ 07")
  :t             => (8, "00 80, 40 48")
  :u             => (8, "00 08~ 88~ 80")
  :v             => (9, "00 48 80")
  :w             => (16, "00 28, 42 28, 42 68, 80 68")
  :x             => (8, "00 44 80, 08 44 88")
  :y             => (8, "00 44 80, 44 48")
  :z             => (8, "00 80 81 07 08 88")
  :ae            => (14, "08 00~ 80, 40 48 88, 04 74")
  :c_cedilla     => (8, "81 80~ 00~ 06~ 86~ 85, 46 48 28")
  :o_slash       => (10, "04 00~ 80~ 88~ 08~ 04, 80 08")
  :zero          => (6, "04 00~ 80~ 88~ 08~ 04")
  :one           => (4, "02 80 88")
  :two           => (8, "02 00~ 80~ 83 07 08 88")
  :three         => (8, "01 00~ 80~ 84~ 34, 34 84~ 88~ 08~ 07")
  :four          => (8, "00 05 85, 70 78")
  :five          => (8, "80 00 03 83~ 88~ 08~ 07")
  :six           => (8, "70 00~ 08~ 88~ 84~ 04")
  :seven         => (8, "00 80 81 28")
  :eight         => (8, "44 04~ 00~ 80~ 84~ 44, 44 04~ 08~ 88~ 84~ 44")
  :nine          => (8, "18 88~ 80~ 00~ 04~ 84")
  :period        => (0, "08")
  :comma         => (2, "86 87 08")
  :colon         => (0, "02, 07")
  :semicolon     => (2, "82, 86 87 08")
  :exclamation   => (0, "00 05, 08")
  :question      => (8, "02 00~ 80~ 84~ 44 45, 48")
  :apostrophe    => (0, "00 02")
  :quote         => (4, "00 02, 80 82")
  :hyphen        => (4, "04 84")
  :underscore    => (8, "08 88")
  :plus          => (8, "04 84, 42 46")
  :equals        => (6, "02 82, 06 86")
  :slash         => (6, "80 08")
  :open_bracket  => (3, "80 02 06 88")
  :close_bracket => (3, "00 82 86 08")
  :ampersand     => (11, "88 12 10~ 60~ 62 05 08~ 58 85")
  :at            => (18, "68 08~ 00~ 80~ 86 26~ 22~ 62 66")
  :star          => (12, "11 77, 71 17, 04 84")
  :hash          => (12, "20 28, 60 68, 02 82, 06 86")
  :dollar        => (10, "81 01~ 04~ 84~ 87~ 07, 40 48")
  :percent       => (11, "00 10 11 01 00, 80 08, 77 87 88 78 77")
}

// A thick pen in a narrow box would fill in the space between two strokes, so these symbols have a
// second form, with straighter sides or more room.
table cramped(symbol: Symbol) -> (Size, Str)? {
  :a        => (8, "08 02 40 82 88, 05 85")
  :v        => (8, "00 04 48 84 80")
  :w        => (14, "00 08 43 88 80")
  :m        => (14, "08 00 45 80 88")
  :k        => (9, "00 08, 80 81 34 87 88, 04 34")
  :question => (8, "01 00~ 80~ 84~ 44 45, 48")
  :quote    => (5, "00 02, 80 82")
  :at       => (22, "68 08~ 00~ 80~ 86 26~ 22~ 62 66")
  else      => none
}

pub fn outline(symbol: Symbol, rows: Size, is_cramped: Bool) -> Outline {
  // A short @ has no room above and below its loop, which sits at the bottom of the ring instead.
  if symbol is :at and rows < 5 {
    return Outline { width: 16, paths: "68 08~ 00~ 80~ 86 36~ 33~ 63 66" }
  }

  (width, paths) = if is_cramped and cramped(symbol) is some(form) { form } else { slanted(symbol) }
  Outline { width, paths }
}

// An accent's box is a shallow band across the top of its letter.
pub table accent_paths(accent: Accent) -> Str {
  :grave      => "20 48"
  :acute      => "60 48"
  :circumflex => "18 40 78"
  :tilde      => "08 20 68 80"
  :umlaut     => "10 15, 70 75"
  :ring       => "30 50 58 38 30"
  :caron      => "10 48 70"
}

// How far the pen travels across this outline, if it travels `reach` across an ordinary letter. One
// with a point in its middle, such as T, needs an even distance to be symmetrical.
pub fn Outline.travel(self, reach: Size) -> Size {
  distance = (@width * reach + 4) / 8
  has_middle = @paths.words().any(word => word[0] == '4')
  if has_middle { distance.round_up(2) } else { distance }
}
