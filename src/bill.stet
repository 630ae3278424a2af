// Who is playing, and how each act is billed.
import ./alphabet { Letter }

// These are in order from the top of the bill.
pub table Billing | rank: Int {
  headliner       | 3
  equal           | 2
  support         | 1
}

pub data Act { name: List<Letter> = [], billing: Billing }

pub fn Act.is_blank(self) -> Bool { @name.all(letter => letter.is_space()) }

// The number of spaces before the name's first letter.
pub fn Act.indent(self) -> Size {
  @name.find_where(letter => not letter.is_space()) else @name.size
}

// The act as it goes on the poster, without the spaces before and after its name.
pub fn Act.trimmed(self) -> Act {
  // Nothing else is taken out, so the spaces between words stay as they were typed.
  spec end = @indent() + result.name.size
  claim result.billing == @billing and end <= @name.size and result.name == @name[@indent()..end]
  claim are_spaces(@name[..@indent()]) and are_spaces(@name[end..])

  last = @name.find_last_where(letter => not letter.is_space())
    else return Act { billing: @billing }
  Act { name: @name[@indent()..last + 1], billing: @billing }
}

pub fn trimmed(acts: [Act]) -> List<Act> {
  claim result.size == acts.size and every i, act in acts { result[i] == act.trimmed() }

  acts.map(act => act.trimmed())
}

spec fn are_spaces(letters: [Letter]) -> Bool {
  every letter in letters { letter.symbol is :space }
}

// **Stray spaces take no room.** Any spaces may go before and after a name, and the act that goes
// on the poster is the same.
pub proof fn stray_spaces_are_ignored(bare: Act, spaced: Act, before: [Letter], after: [Letter]) {
  require spaced.billing == bare.billing and spaced.name == before + bare.name + after
  require are_spaces(before) and are_spaces(after)
  claim spaced.trimmed() == bare.trimmed()
}
