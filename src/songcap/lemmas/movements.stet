// Why a timeline still balances after one more quarter.
part of movements

proof fn one_more_quarter(
  rows: [Movement],
  tables: [RateTable],
  quarter: Quarter,
  own: [Movement],
) {
  require own == rows.filter(row => row.quarter() == quarter)
  claim net_before(rows, quarter.index + 1)
    == net_before(rows, quarter.index)
      + own.sum(row => max(row.copies, 0))
      - own.sum(row => max(-row.copies, 0))
  claim every rates: RateTable {
    shipped_under(rows, tables, rates, quarter.index + 1)
      == shipped_under(rows, tables, rates, quarter.index)
        + own.sum(row => shipped_by(row, tables, rates))
  }
}

proof fn listing_keeps_history(closings: [Closing], rows: [Movement], next: Closing) {
  require is_history_before(closings, rows, next.quarter.index)
  require balances(next, rows, paid_in(closings) + next.counts.payable)
  require net_before(rows, next.quarter.index + 1) >= 0
  claim is_history_before(closings + [next], rows, next.quarter.index + 1)
}

proof fn skipping_keeps_history(closings: [Closing], rows: [Movement], quarter: Quarter) {
  require is_history_before(closings, rows, quarter.index)
  require rows.filter(row => row.quarter() == quarter).is_empty()
  require net_before(rows, quarter.index + 1) >= 0
  claim is_history_before(closings, rows, quarter.index + 1)
}

proof fn nothing_before_the_first_row(rows: [Movement], tables: [RateTable], first: Quarter) {
  require every row in rows { row.quarter() >= first }
  claim is_history_before([], rows, first.index) and net_before(rows, first.index) == 0
  claim every rates: RateTable { shipped_under(rows, tables, rates, first.index) == 0 }
}
