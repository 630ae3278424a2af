// Chooses one letter height for each billing, by trying every combination that keeps them in order.
import ./bill { Act, Billing }
import ./face { Height, shortest, tallest }
import ./paragraph { Paragraph }

// The least blank space between two acts.
pub const rows_between_acts = 1

pub type Heights { headliner: Height, equal: Height, support: Height }
  claim @headliner >= @equal >= @support

pub fn Heights.of(self, billing: Billing) -> Height {
  match billing {
    :headliner => @headliner
    :equal => @equal
    :support => @support
  }
}

// An act in the narrowest cut of a height, which is what decides whether that height is possible.
pub fn condensed(act: Act, height: Height, columns: Int) -> Paragraph {
  paragraph.wrap(act.name, face.faces(height)[0], columns)
}

// The best heights that fit in this space, or the shortest if none do.
pub fn choose(acts: [Act], columns: Int, rows: Int) -> Heights {
  var best = Heights { headliner: shortest, equal: shortest, support: shortest }

  // Each act is counted with the gap below it, and the last one needs none.
  budget = rows + rows_between_acts
  if rows_needed(acts, shortest, columns, budget) is none { return best }

  present = Billing.all.filter(billing => acts.any(act => act.billing == billing))
  headliners = options(acts, :headliner, columns, budget)
  equals = options(acts, :equal, columns, budget)
  supports = options(acts, :support, columns, budget)
  for top in headliners {
    for middle in equals {
      for bottom in supports {
        if not (top.height >= middle.height >= bottom.height) { continue }
        if top.rows + middle.rows + bottom.rows > budget { continue }
        heights = Heights { headliner: top.height, equal: middle.height, support: bottom.height }
        if heights.merit(present) > best.merit(present) { best = heights }
      }
    }
  }

  best
}

data Option { height: Height, rows: Int }

// The heights that a billing could have if it had the space to itself.
fn options(acts: [Act], billing: Billing, columns: Int, budget: Int) -> List<Option> {
  billed = acts.filter(act => act.billing == billing)
  var found = List<Option>()
  for height in shortest..=tallest {
    rows = rows_needed(billed, height, columns, budget) else break
    found.push(Option { height, rows })
  }

  found
}

// This is none if the acts need more rows than the budget, or one of their words is too wide.
fn rows_needed(acts: [Act], height: Height, columns: Int, budget: Int) -> Int? {
  var rows = 0
  for act in acts {
    lettering = condensed(act, height, columns)
    rows += lettering.rows() + rows_between_acts
    if lettering.is_wider_than(columns) or rows > budget { return none }
  }

  rows
}

// What matters most is that each billing is taller than the next, and then that it's taller by
// enough to see. After that, bigger is better. A product shares the rows out, where a sum would
// give them all to one billing, and the top billing counts an extra time.
fn Heights.merit(self, present: [Billing]) -> (Int, Int, Int) {
  var steps = 0, clear_steps = 0, size = 1
  for index, billing in present {
    height = Int(@of(billing))
    size *= height.pow(if index == 0 { 3 } else { 2 })
    if index == 0 { continue }
    above = @of(present[index - 1])
    if above > height { steps += 1 }
    if 3 * above >= 4 * height { clear_steps += 1 }
  }

  (steps, clear_steps, size)
}
