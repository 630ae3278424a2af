// The view runs several times for each key, and many keys change no letters. So the last poster is
// kept for as long as its acts, its small print and its sheet are the same.
import ./bill { Act }
import ./poster { Poster, Sheet, lay_out }
import ./small_print { SmallPrint }

// The editor's state is copied for each event, which freezing makes cheap.
pub type LayoutCache { last: Frozen<Entry>? = none }

type Entry { acts: List<Act>, sheet: Sheet, print: SmallPrint, poster: Frozen<Poster> }
  claim @poster == lay_out(bill.trimmed(@acts), @sheet, @print)

pub fn LayoutCache.new() -> LayoutCache { LayoutCache {} }

pub fn LayoutCache.poster(
  edit self,
  acts: [Act],
  sheet: Sheet,
  print: SmallPrint,
) -> Frozen<Poster> {
  // The poster is never out of date.
  claim result == lay_out(bill.trimmed(acts), sheet, print)

  if @last is some(entry) and entry.sheet == sheet and entry.acts == acts and entry.print == print {
    return entry.poster
  }

  poster = Frozen.of(lay_out(bill.trimmed(acts), sheet, print))
  @last = Frozen.of(Entry { acts, sheet, print, poster })
  poster
}
