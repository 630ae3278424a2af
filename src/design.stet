// What a poster is made from, and the record of the last one that was saved.
import ./bill { Act }
import ./poster { Sheet, lay_out }
import ./printout { Border, Ink }
import ./small_print { SmallPrint }

// The sheets to choose from, in columns and rows. The two pages suit A4 or Letter paper in 10-point
// type, and the note is for pasting into a message.
pub table Paper | size: (Int, Int)? {
  window        | none
  page          | (80, 60)
  landscape     | (110, 42)
  note          | (60, 24)
}

// A change to any of these is unsaved work.
pub data Design {
  acts: List<Act>,
  print: SmallPrint,
  paper: Paper,
  sheet: Sheet,
  ink: Ink,
  border: Border,
}

spec fn Design.is_printed_as(self, text: Str) -> Bool {
  text == printout.text(lay_out(bill.trimmed(@acts), @sheet, @print), @ink, @border)
}

// What a save wrote, and what it was made from.
pub type Saved { pub readonly design: Design, pub readonly text: Text }
  claim @design.is_printed_as(@text)

pub fn Saved.new(take design: Design, take text: Text) -> Saved {
  proved require design.is_printed_as(text)

  Saved { design, text }
}
