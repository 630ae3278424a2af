// Why the lettering that `lay_out` chooses fits its sheet, if any does.
part of poster

// Whether paragraphs of these heights fit inside the border, with a row between each two, when
// the small print has `taken` some rows.
spec fn leave_room(paragraphs: [Paragraph], rows: [Size], sheet: Sheet, taken: Int) -> Bool {
  rows.sum() + rows.size + 1 + taken <= sheet.rows
    and every each in paragraphs { not each.is_wider_than(sheet.columns - 4) }
}

// Whether an act fits in this face wherever it does in the narrowest one of that height.
spec fn is_as_compact(act: Act, face: Face, columns: Int) -> Bool {
  most = sizing.rows_for(act, face.height, columns) else return true
  rows_in(act, face, columns) is some(rows) and rows <= most
}

fn rows_in(act: Act, face: Face, columns: Int) -> Size? {
  lettering = paragraph.wrap(act.name, face, columns)
  if lettering.is_wider_than(columns) { none } else { lettering.rows() }
}

// Sizing measured the narrowest cuts with uneven lines, and what's really set takes no more room.
proof fn large_letters_leave_room(
  acts: [Act],
  heights: Heights,
  faces: [Face],
  paragraphs: [Paragraph],
  rows: [Size],
  sheet: Sheet,
  taken: Size,
) {
  require faces.size == acts.size and paragraphs.size == acts.size and rows.size == acts.size
  require every i, act in acts {
    faces[i].height == heights.of(act.billing)
      and is_as_compact(act, faces[i], sheet.columns - 4)
      and if rows_in(act, faces[i], sheet.columns - 4) is some(most) {
        rows[i] <= most and not paragraphs[i].is_wider_than(sheet.columns - 4)
      } else {
        true
      }
  }

  claim if heights.fit(acts, sheet.columns - 4, max(sheet.rows - 2 - taken, 0))
      and not acts.is_empty() {
    leave_room(paragraphs, rows, sheet, taken)
  }
}

proof fn small_letters_leave_room(
  acts: [Act],
  faces: [Face],
  paragraphs: [Paragraph],
  rows: [Size],
  sheet: Sheet,
  taken: Size,
) {
  require faces.size == acts.size and paragraphs.size == acts.size and rows.size == acts.size
  require every i, each in paragraphs {
    each.height == faces[i].height
      and rows[i] == each.rows()
      and each.has_best_breaks(acts[i].name, faces[i], sheet.columns - 4)
  }

  claim every breaks: List<List<Size>> {
    if fits_in_smallest_letters(acts, sheet, taken, breaks)
        and every each in faces { each == face.smallest } {
      leave_room(paragraphs, rows, sheet, taken)
    }
  } by {
    prove every i in 0..acts.size {
      faces[i] == face.smallest
        and paragraph.can_end_at(breaks[i], acts[i].name, faces[i], sheet.columns - 4)
    }
  }
}
