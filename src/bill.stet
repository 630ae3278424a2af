// Who is playing, and how each act is billed.
import ./alphabet { Letter }

// These are in order from the top of the bill.
pub table Billing | rank: Int {
  headliner       | 3
  equal           | 2
  support         | 1
}

pub data Act { name: List<Letter> = [], billing: Billing }

pub fn Act.is_blank(self) -> Bool { @name.all(letter => letter.is_space()) }
