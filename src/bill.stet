// Who is playing, and how each act is billed.
import ./alphabet { Letter }
import ./editing { Editable }

// These are in order from the top of the bill.
pub table Billing | rank: Int {
  headliner       | 3
  equal           | 2
  support         | 1
}

pub data Act { name: List<Letter> = [], billing: Billing }

pub fn Act.is_blank(self) -> Bool { @name.all(letter => letter.is_space()) }

// An act is edited as its name, and these are the rules for what becomes of its billing.
pub Act is Editable {
  fn length(self) -> Size { @name.size }
  fn remove_at(edit self, at: Size) { _ = @name.remove(at) }

  // The new act is billed like this one, except that support follows a headliner. A name that only
  // moves down to make room keeps its billing.
  fn split_at(edit self, at: Size) -> Act {
    var next = Act { name: @name.split_off(at), billing: @billing }
    is_moving_down = @is_blank() and not next.is_blank()
    if @billing is :headliner and not is_moving_down { next.billing = :support }
    next
  }

  // The two have the first one's billing, unless only the second has any letters.
  fn join_with(edit self, take next: Act) {
    if @is_blank() and not next.is_blank() { @billing = next.billing }
    @name.extend(next.name)
  }
}

// The number of spaces before the name's first letter.
pub fn Act.indent(self) -> Size {
  @name.find_where(letter => not letter.is_space()) else @name.size
}

// The act as it goes on the poster, without the spaces before and after its name.
pub fn Act.trimmed(self) -> Act {
  // Nothing else is taken out, so the spaces between words stay as they were typed.
  spec end = @indent() + result.name.size
  claim result.billing == @billing and end <= @name.size and result.name == @name[@indent()..end]
  claim are_spaces(@name[..@indent()]) and are_spaces(@name[end..])

  last = @name.find_last_where(letter => not letter.is_space())
    else return Act { billing: @billing }
  Act { name: @name[@indent()..last + 1], billing: @billing }
}

pub fn trimmed(acts: [Act]) -> List<Act> {
  claim result.size == acts.size and every i, act in acts { result[i] == act.trimmed() }

  acts.map(act => act.trimmed())
}

spec fn are_spaces(letters: [Letter]) -> Bool {
  every letter in letters { letter.symbol is :space }
}

// **Stray spaces take no room.** Any spaces may go before and after a name, and the act that goes
// on the poster is the same.
pub proof fn stray_spaces_are_ignored(bare: Act, spaced: Act, before: [Letter], after: [Letter]) {
  require spaced.billing == bare.billing and spaced.name == before + bare.name + after
  require are_spaces(before) and are_spaces(after)
  claim spaced.trimmed() == bare.trimmed()
}
