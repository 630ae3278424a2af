// Why heights that were measured for one billing at a time fit the whole bill.
part of sizing

spec fn with_billing(acts: [Act], billing: Billing) -> [Act] {
  acts.filter(act => act.billing == billing)
}

spec fn total_rows(acts: [Act], height: Height, columns: Int) -> Int {
  acts.sum(act => (rows_for(act, height, columns) else 0) + 1)
}

spec fn needs(acts: [Act], height: Height, columns: Int, rows: Int) -> Bool {
  rows == total_rows(acts, height, columns)
    and every act in acts { rows_for(act, height, columns) is not none }
}

spec fn fits_at_shortest(acts: [Act], columns: Int, rows: Int) -> Bool {
  any total in 0..rows + 2 { needs(acts, shortest, columns, total) }
}

spec fn has_every_option(found: [Option], acts: [Act], columns: Int, budget: Int) -> Bool {
  every height in shortest..tallest + 1 {
    every rows in 0..budget + 1 {
      if needs(acts, height, columns, rows) {
        any option in found { option.height == height and option.rows == rows }
      }
    }
  }
}

// Whether these heights are as good as any that are made from these options and are within budget.
spec fn Heights.is_best_of(
  self,
  tops: [Option],
  middles: [Option],
  bottoms: [Option],
  present: [Billing],
  budget: Int,
) -> Bool {
  every top in tops {
    every middle in middles {
      every bottom in bottoms {
        if top.height >= middle.height >= bottom.height
            and top.rows + middle.rows + bottom.rows <= budget {
          Heights { headliner: top.height, equal: middle.height, support: bottom.height }.merit(
            present
          ) <= @merit(present)
        }
      }
    }
  }
}

proof fn billings_add_up(acts: [Act], heights: Heights, columns: Int) {
  claim acts.sum(act => (rows_for(act, heights.of(act.billing), columns) else 0) + 1)
    == total_rows(with_billing(acts, :headliner), heights.headliner, columns)
      + total_rows(with_billing(acts, :equal), heights.equal, columns)
      + total_rows(with_billing(acts, :support), heights.support, columns)
}

// If some heights fit the whole bill, each billing's height is among its options.
proof fn is_an_option(
  found: [Option],
  acts: [Act],
  billing: Billing,
  heights: Heights,
  columns: Int,
  rows: Int,
) {
  spec billed = with_billing(acts, billing)
  spec height = heights.of(billing)

  require heights.fit(acts, columns, rows) and has_every_option(found, billed, columns, rows + 1)

  claim any option in found {
    option.height == height and option.rows == total_rows(billed, height, columns)
  }

  prove 0 <= total_rows(billed, height, columns) <= rows + 1
}
