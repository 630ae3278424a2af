// The acts as they're being typed, and the caret's place among them.
import ./alphabet { Letter }
import ./bill { Act, Billing }
import ./editing { Caret, Command }

pub type Lineup { pub readonly acts: List<Act>, pub readonly caret: Caret }
  claim @caret.line < @acts.size and @caret.at <= @acts[@caret.line].name.size

pub fn Lineup.new() -> Lineup {
  Lineup { acts: [Act { billing: :headliner }], caret: Caret { line: 0, at: 0 } }
}

pub fn Lineup.current(self) -> read Act { @acts[@caret.line] }

// Whether the caret is at the start of its name, or at the end, if spaces aren't counted.
pub fn Lineup.is_at_start(self) -> Bool { @caret.at <= @current().indent() }

pub fn Lineup.is_at_end(self) -> Bool {
  @current().name[@caret.at..].all(letter => letter.is_space())
}

// The parts of the current name on each side of the caret.
pub spec fn Lineup.before_caret(self) -> [Letter] { @acts[@caret.line].name[..@caret.at] }

pub spec fn Lineup.after_caret(self) -> [Letter] { @acts[@caret.line].name[@caret.at..] }

// The acts on each side of the current one.
pub spec fn Lineup.above(self) -> [Act] { @acts[..@caret.line] }

pub spec fn Lineup.below(self) -> [Act] { @acts[@caret.line + 1..] }

pub spec fn Lineup.billing(self) -> Billing { @acts[@caret.line].billing }

// The letters of every name, as far as the caret.
pub spec fn Lineup.letters_up_to_caret(self) -> [Letter] {
  @above().flat_map(act => act.name) + @before_caret()
}

pub fn Lineup.insert(edit self, letters: [Letter]) {
  // The letters go in at the caret, and nothing else changes.
  claim @before_caret() == (old self).before_caret() + letters
    and @after_caret() == (old self).after_caret()
  claim @billing() == (old self).billing()
  claim @above() == (old self).above() and @below() == (old self).below()

  edit name = @acts[@caret.line].name
  name = name[..@caret.at] + letters + name[@caret.at..]
  @caret.at += letters.size
}

// Puts a combining mark on the letter before the caret. Returns false if this is any other
// character, or there's no letter there that can take it.
pub fn Lineup.add_accent(edit self, mark: Char) -> Bool {
  // That letter changes if it can, and nothing else does.
  spec was = old self
  claim if was.before_caret().last() is some(last) and last.with_mark(mark) is some(marked) {
    result and @before_caret() == was.before_caret()[..was.caret.at - 1] + [marked]
  } else {
    not result and self == was
  }

  claim @after_caret() == was.after_caret() and @billing() == was.billing()
  claim @above() == was.above() and @below() == was.below()

  if @caret.at == 0 { return false }
  edit letter = @acts[@caret.line].name[@caret.at - 1]
  letter = letter.with_mark(mark) else return false
  true
}

pub fn Lineup.apply(edit self, command: Command) {
  spec was = old self
  claim if command is :split { @is_split_of(was) }
  claim if command is :delete { @is_after_delete(was) }
  claim if command is :backspace { @is_after_backspace(was) }
  claim if command is :left | :right | :home | :end { @acts == was.acts }
  claim if command is :move_up | :move_down {
    is_permutation(@acts, was.acts) and @current() == was.current()
  }

  editing.apply(command, edit @acts, edit @caret)
}

// The two halves have all of the name, and the first has its billing. No other act changes. The
// second half has the billing too, unless it follows a headliner. A whole name always has.
spec fn Lineup.is_split_of(self, was: Lineup) -> Bool {
  is_whole_name = has_letters(was.after_caret()) and not has_letters(was.before_caret())
  @caret.line == was.caret.line + 1
    and @before_caret().is_empty()
    and @after_caret() == was.after_caret()
    and @acts[was.caret.line].name == was.before_caret()
    and @acts[was.caret.line].billing == was.billing()
    and @acts[..was.caret.line] == was.above()
    and @below() == was.below()
    and (@billing() == was.billing()
      or (not is_whole_name and was.billing() is :headliner and @billing() is :support))
}

// The letter after the caret has gone, or else the break between two names, and nothing else has.
spec fn Lineup.is_after_delete(self, was: Lineup) -> Bool {
  if @before_caret() != was.before_caret() or @above() != was.above() { return false }
  if not was.after_caret().is_empty() {
    @after_caret() == was.after_caret()[1..]
      and @billing() == was.billing()
      and @below() == was.below()
  } else if was.below() is [next, ..] {
    @after_caret() == next.name
      and @billing() == joined_billing(was.acts[was.caret.line], next)
      and @below() == was.below()[1..]
  } else {
    self == was
  }
}

// The letter before the caret has gone, or else the break between two names, and nothing else has.
spec fn Lineup.is_after_backspace(self, was: Lineup) -> Bool {
  if @after_caret() != was.after_caret() or @below() != was.below() { return false }
  if not was.before_caret().is_empty() {
    @before_caret() == was.before_caret()[..was.caret.at - 1]
      and @billing() == was.billing()
      and @above() == was.above()
  } else if was.above().last() is some(previous) {
    @before_caret() == previous.name
      and @billing() == joined_billing(previous, was.acts[was.caret.line])
      and @above() == was.acts[..was.caret.line - 1]
  } else {
    self == was
  }
}

spec fn joined_billing(first: Act, second: Act) -> Billing {
  if has_letters(second.name) and not has_letters(first.name) {
    second.billing
  } else {
    first.billing
  }
}

spec fn has_letters(name: [Letter]) -> Bool { name.any(letter => letter.symbol != :space) }

pub fn Lineup.go_to(edit self, caret: Caret) {
  require caret.line < @acts.size and caret.at <= @acts[caret.line].name.size

  @caret = caret
}

// Goes through the billings, and round again. A step of 1 is down the bill, and -1 is up it.
pub fn Lineup.cycle_billing(edit self, step: Int) {
  claim @before_caret() == (old self).before_caret() and @after_caret() == (old self).after_caret()
  claim @above() == (old self).above() and @below() == (old self).below()

  edit act = @acts[@caret.line]
  act.billing = Billing.all[(Int(act.billing) + step).floor_mod(Billing.all.size)]
}

// The acts that have a name. If none has, one empty act is kept in their place.
pub fn Lineup.acts_to_keep(self) -> List<Act> {
  // Every act that has a letter stays, in order, with its name and its billing.
  spec with_letters = @acts.filter(act => has_letters(act.name))
  claim if with_letters.is_empty() {
    result is [only] and only.name.is_empty()
  } else {
    result == with_letters
  }

  named = @acts.filter(act => not act.is_blank())
  if named.is_empty() { [Act { billing: @acts[0].billing }] } else { named }
}

pub fn Lineup.drop_blank_acts(edit self) {
  claim @acts == (old self).acts_to_keep() and @acts_to_keep() == @acts

  caret = editing.without_blanks(@caret, @acts, act => act.is_blank())
  self = Lineup { acts: @acts_to_keep(), caret: Caret { line: 0, at: 0 } }
  @go_to(caret)
}
