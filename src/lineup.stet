// The acts as they're being typed, and the caret's place among them.
import ./alphabet { Letter }
import ./bill { Act, Billing }

// The caret is before letter number `at` of an act's name, or at its end.
pub data Caret { act: Size, at: Size }

pub type Lineup { pub readonly acts: List<Act>, pub readonly caret: Caret }
  claim @caret.act < @acts.size and @caret.at <= @acts[@caret.act].name.size

pub fn Lineup.new() -> Lineup {
  Lineup { acts: [Act { billing: :headliner }], caret: Caret { act: 0, at: 0 } }
}

pub fn Lineup.current(self) -> read Act { @acts[@caret.act] }

pub fn Lineup.insert(edit self, letters: [Letter]) {
  edit name = @acts[@caret.act].name
  name = name[..@caret.at] + letters + name[@caret.at..]
  @caret.at += letters.size
}

// Starts a new act with whatever is after the caret. It's billed like this one, except that support
// follows a headliner. A name that only moves down to make room keeps its billing.
pub fn Lineup.split_act(edit self) {
  billing = @current().billing
  name = @acts[@caret.act].name.split_off(@caret.at)
  is_moving_down = @caret.at == 0 and not name.is_empty()
  is_opener = billing is :headliner and not is_moving_down
  @acts.insert(@caret.act + 1, Act { name, billing: if is_opener { :support } else { billing } })
  @caret = Caret { act: @caret.act + 1, at: 0 }
}

// Deletes the letter after the caret. At the end of a name it joins the next name on, and the two
// have the first one's billing, unless that one was empty.
pub fn Lineup.delete(edit self) {
  if @caret.at < @current().name.size {
    @acts[@caret.act].name.remove(@caret.at)
  } else if @caret.act + 1 < @acts.size {
    next = @acts.remove(@caret.act + 1)
    edit act = @acts[@caret.act]
    if act.name.is_empty() and not next.name.is_empty() { act.billing = next.billing }
    act.name.extend(next.name)
  }
}

pub fn Lineup.backspace(edit self) {
  if @caret == (Caret { act: 0, at: 0 }) { return }
  @go_left()
  @delete()
}

pub fn Lineup.go_to(edit self, caret: Caret) {
  require caret.act < @acts.size and caret.at <= @acts[caret.act].name.size

  @caret = caret
}

pub fn Lineup.go_left(edit self) {
  if @caret.at > 0 {
    @caret.at -= 1
  } else if @caret.act > 0 {
    @caret = Caret { act: @caret.act - 1, at: @acts[@caret.act - 1].name.size }
  }
}

pub fn Lineup.go_right(edit self) {
  if @caret.at < @current().name.size {
    @caret.at += 1
  } else if @caret.act + 1 < @acts.size {
    @caret = Caret { act: @caret.act + 1, at: 0 }
  }
}

pub fn Lineup.go_home(edit self) { @caret.at = 0 }

pub fn Lineup.go_to_end(edit self) { @caret.at = @current().name.size }

// Goes through the billings, and round again. A step of 1 is down the bill, and -1 is up it.
pub fn Lineup.cycle_billing(edit self, step: Int) {
  edit act = @acts[@caret.act]
  act.billing = Billing.all[(Int(act.billing) + step).floor_mod(Billing.all.size)]
}

// Swaps the caret's act with the one below it for a step of 1, or above it for -1, if there is one.
pub fn Lineup.move_act(edit self, step: Int) {
  claim is_permutation(@acts, old @acts) and @current() == (old self).current()

  to = @caret.act + step
  if not (0 <= to < @acts.size) { return }
  @acts.swap(@caret.act, to)
  @caret.act = to
}

// Removes the acts that have no name, unless that's all of them. If the caret's act goes, the caret
// moves to the end of the name above, or else to the start of the first.
pub fn Lineup.drop_blank_acts(edit self) {
  named = @acts.filter(act => not act.is_blank())
  if named.is_empty() { return }

  above = @acts[..@caret.act].count(act => not act.is_blank())
  caret = if not @current().is_blank() {
    Caret { act: above, at: @caret.at }
  } else if above > 0 {
    Caret { act: above - 1, at: named[above - 1].name.size }
  } else {
    Caret { act: 0, at: 0 }
  }

  self = Lineup { acts: named, caret: Caret { act: 0, at: 0 } }
  @go_to(caret)
}
