// Why heights that were measured for one billing at a time fit the whole bill.
part of sizing

spec fn with_billing(acts: [Act], billing: Billing) -> [Act] {
  acts.filter(act => act.billing == billing)
}

spec fn total_rows(acts: [Act], height: Height, columns: Int) -> Int {
  acts.sum(act => (rows_for(act, height, columns) else 0) + 1)
}

spec fn needs(acts: [Act], height: Height, columns: Int, rows: Int) -> Bool {
  rows == total_rows(acts, height, columns)
    and every act in acts { rows_for(act, height, columns) is not none }
}

spec fn fits_at_shortest(acts: [Act], columns: Int, rows: Int) -> Bool {
  any total in 0..rows + 2 { needs(acts, shortest, columns, total) }
}

proof fn billings_add_up(acts: [Act], heights: Heights, columns: Int) {
  claim acts.sum(act => (rows_for(act, heights.of(act.billing), columns) else 0) + 1)
    == total_rows(with_billing(acts, :headliner), heights.headliner, columns)
      + total_rows(with_billing(acts, :equal), heights.equal, columns)
      + total_rows(with_billing(acts, :support), heights.support, columns)
}
