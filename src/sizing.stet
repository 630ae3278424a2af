// Chooses one letter height for each billing, by trying every combination that keeps them in order.
part proofs/sizing

import ./bill { Act, Billing }
import ./face { Height, shortest, tallest }
import ./paragraph { Paragraph }

// The least blank space between two acts.
pub const rows_between_acts = 1

pub type Heights { pub readonly headliner: Height, equal: Height, support: Height }
  claim @headliner >= @equal >= @support

pub fn Heights.of(self, billing: Billing) -> Height {
  match billing {
    :headliner => @headliner
    :equal => @equal
    :support => @support
  }
}

// An act in the narrowest cut of a height, which is what decides whether that height is possible.
pub fn condensed(act: Act, height: Height, columns: Int) -> Paragraph {
  paragraph.wrap(act.name, face.faces(height)[0], columns)
}

// The rows that an act needs at this height, or none if one of its words is too wide.
pub fn rows_for(act: Act, height: Height, columns: Int) -> Size? {
  lettering = condensed(act, height, columns)
  if lettering.is_wider_than(columns) { none } else { lettering.rows() }
}

// Whether the acts fit in this space at these heights, with a blank row between each two.
pub spec fn Heights.fit(self, acts: [Act], columns: Int, rows: Int) -> Bool {
  acts.sum(act => (rows_for(act, @of(act.billing), columns) else 0) + 1) <= rows + 1
    and every act in acts { rows_for(act, @of(act.billing), columns) is not none }
}

// The best heights that fit in this space, or the shortest if none do.
pub fn choose(acts: [Act], columns: Int, rows: Int) -> Heights {
  claim result.headliner == shortest or result.fit(acts, columns, rows)

  // **Nothing better fits.** If the shortest letters fit, no heights that fit are passed over.
  claim every other: Heights {
    if fits_at_shortest(acts, columns, rows) and other.fit(acts, columns, rows) {
      other.merit(billings_in(acts)) <= result.merit(billings_in(acts))
    }
  }

  var best = Heights { headliner: shortest, equal: shortest, support: shortest }

  // Each act is counted with the gap below it, and the last one needs none.
  budget = rows + rows_between_acts
  if is_hopeless(acts, columns, budget) { return best }

  present = billings_in(acts)
  headliners = options(acts, :headliner, columns, budget)
  equals = options(acts, :equal, columns, budget)
  supports = options(acts, :support, columns, budget)
  for i, top in headliners {
    // The best so far is as good as every combination that's been tried.
    invariant best.is_best_of(headliners[..i], equals, supports, present, budget)

    for j, middle in equals {
      invariant best.is_best_of([top], equals[..j], supports, present, budget)

      for k, bottom in supports {
        // It's still the best of the earlier equals under this headliner.
        invariant best.is_best_of([top], equals[..j], supports, present, budget)

        // It's also the best of the supports that have been tried under this equal.
        invariant best.is_best_of([top], [middle], supports[..k], present, budget)

        // Only heights that fit ever replace the shortest.
        invariant best.headliner == shortest or best.fit(acts, columns, rows)

        if not (top.height >= middle.height >= bottom.height) { continue }
        if top.rows + middle.rows + bottom.rows > budget { continue }
        heights = Heights { headliner: top.height, equal: middle.height, support: bottom.height }
        proof billings_add_up(acts, heights, columns)
        if heights.merit(present) > best.merit(present) { best = heights }
      }
    }
  }

  prove every other: Heights {
    if other.fit(acts, columns, rows) { other.merit(present) <= best.merit(present) }
  } by {
    billings_add_up(acts, other, columns)
    is_an_option(headliners, acts, :headliner, other, columns, rows)
    is_an_option(equals, acts, :equal, other, columns, rows)
    is_an_option(supports, acts, :support, other, columns, rows)
  }

  best
}

// Taller letters are sometimes a little narrower, but not by enough to halve the rows. Giving up
// here saves setting a huge paste in every size.
fn is_hopeless(acts: [Act], columns: Int, budget: Int) -> Bool {
  claim if result {
    every rows in 0..budget + 1 { not needs(acts, shortest, columns, rows) }
  }

  var rows = 0
  for i, act in acts {
    invariant rows == total_rows(acts[..i], shortest, columns)
      or any k in 0..i { rows_for(acts[k], shortest, columns) is none }

    rows += condensed(act, shortest, columns).rows() + rows_between_acts
    if rows > 2 * budget { return true }
  }

  false
}

fn billings_in(acts: [Act]) -> List<Billing> {
  Billing.all.filter(billing => acts.any(act => act.billing == billing))
}

data Option { height: Height, rows: Int }

// The heights that a billing could have if it had the space to itself.
fn options(acts: [Act], billing: Billing, columns: Int, budget: Int) -> List<Option> {
  claim every option in result {
    needs(with_billing(acts, billing), option.height, columns, option.rows)
  }

  claim has_every_option(result, with_billing(acts, billing), columns, budget)

  billed = acts.filter(act => act.billing == billing)
  var found = List<Option>()
  for height in shortest..=tallest {
    // A taller height may still fit, since some letters nestle closer in it.
    rows = rows_needed(billed, height, columns, budget) else continue
    found.push(Option { height, rows })
  }

  found
}

// This is none if the acts need more rows than the budget, or one of their words is too wide.
fn rows_needed(acts: [Act], height: Height, columns: Int, budget: Int) -> Int? {
  claim if result is some(rows) { needs(acts, height, columns, rows) }
  claim if result is none {
    every rows in 0..budget + 1 { not needs(acts, height, columns, rows) }
  }

  // If even one line is too tall, there's no need to set the names.
  if not acts.is_empty() and height + rows_between_acts > budget { return none }

  var rows = 0
  for act in acts {
    rows += (try rows_for(act, height, columns)) + rows_between_acts
    if rows > budget { return none }
  }

  rows
}

// What matters most is that each billing is taller than the next, and then that it's taller by
// enough to see. After that, bigger is better. A product shares the rows out, where a sum would
// give them all to one billing, and the top billing counts an extra time.
fn Heights.merit(self, present: [Billing]) -> (Int, Int, Int) {
  var steps = 0, clear_steps = 0, size = 1
  for index, billing in present {
    height = Int(@of(billing))
    size *= height.pow(if index == 0 { 3 } else { 2 })
    if index == 0 { continue }
    above = @of(present[index - 1])
    if above > height { steps += 1 }
    if 3 * above >= 4 * height { clear_steps += 1 }
  }

  (steps, clear_steps, size)
}
