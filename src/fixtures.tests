// Bills for the tests, both written out and generated.
import ./alphabet { Letter }
import ./bill { Act, Billing }
import ./poster { Sheet }

pub fn act(name: Str, billing: Billing) -> Act {
  Act { name: alphabet.spell(name).letters, billing }
}

// Letters that are drawn at random are seldom spaces, so a generated name is made of words.
pub type Word = List<Letter> where it.size <= 9
pub type Words = List<Word> where it.size <= 4
pub type AnyBill = List<(Words, Billing)> where it.size <= 6

pub fn acts_of(bill: AnyBill) -> List<Act> {
  bill.map(((words, billing)) => {
    var name = words.flat_map(word => word + [Letter { symbol: :space }])
    _ = name.pop()
    Act { name, billing }
  })
}

pub type Columns = Int where poster.min_columns <= it <= 140
pub type Rows = Int where poster.min_rows <= it <= 70
pub data AnySheet { columns: Columns, rows: Rows }

pub fn AnySheet.sheet(self) -> Sheet { Sheet { columns: @columns, rows: @rows } }

// The number of pixels that are inked.
pub fn ink(lines: [Text]) -> Int {
  lines.sum(line => line.count("▀") + line.count("▄") + 2 * line.count("█"))
}
