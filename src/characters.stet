// The characters that small print can show, which are the visible ones that are one column wide.
import unicode
import ./alphabet

const joiner: Char = '\u{200d}'

// The first and last code of each range of the characters that a joiner can make one emoji of.
const pictograph_ranges: List<Int> =
  unicode.property_ranges("Extended_Pictographic") else panic("Unicode has this property")

// `missing` names the characters that were left out, so that the typist can be told.
pub data Spelling { chars: List<Char> = [], missing: Text = "" }

// Characters that are never seen are passed over. The text isn't normalized as a whole, since that
// would change characters such as the ohm sign.
pub fn spell(text: Str) -> Spelling {
  var spelling = Spelling {}
  joined = text.chars.filter(char => char == joiner or not unicode.is_default_ignorable(char))
  for character in unicode.graphemes(Text.from_chars(joined)) {
    seen = composed(character.chars.filter(char => char != joiner))

    if is_joined_emoji(character) or (seen.first() is some(first) and is_wide(first)) {
      spelling.missing.add(alphabet.name_of(Text.from_chars(seen)))
    } else {
      for char in seen { spelling.add(char) }
    }
  }

  spelling
}

fn composed(chars: [Char]) -> List<Char> {
  var whole = List<Char>()
  for char in chars {
    if whole.last() is some(last) and with_mark(last, char) is some(marked) {
      whole[whole.size - 1] = marked
    } else {
      whole.push(char)
    }
  }

  whole
}

fn Spelling.add(edit self, char: Char) {
  if char is '\t' | '\u{a0}' | '\u{2007}' | '\u{202f}' {
    @chars.push(' ')
  } else if unicode.is_printable(char) and unicode.char_width(char) == 1 {
    @chars.push(char)
  } else {
    @missing.add(alphabet.name_of("{char}"))
  }
}

// A terminal draws this as one wide picture, though each of its parts may be narrow.
fn is_joined_emoji(character: Str) -> Bool {
  character.chars.has(joiner) and character.char_list().count(char => is_pictograph(char)) > 1
}

fn is_pictograph(char: Char) -> Bool {
  pictograph_ranges.chunks(2).any(range => range[0] <= Int(char) <= range[1])
}

// Each of a flag's two letters is narrow, but a terminal joins them.
fn is_wide(char: Char) -> Bool {
  unicode.char_width(char) == 2 or char is '\u{1f1e6}'..='\u{1f1ff}'
}

// The one character that a letter and a combining mark make together, if Unicode has it.
pub fn with_mark(letter: Char, mark: Char) -> Char? {
  if unicode.nfc("{letter}{mark}").char_list() is [marked] { marked } else { none }
}
