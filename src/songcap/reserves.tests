import ./samples { small_album }

// Closes a quarter in which these copies were shipped under the old table and under the new one.
// Returns its seven counts, and the year of each table with its payable copies.
fn Reserve.step(
  edit self,
  index: Int,
  shipped: (Count, Count),
  returned: Count,
) -> ([Int; 7], List<(Int, Int)>) {
  tables = small_album().rate_tables
  lots = [Lot { rates: tables[1], copies: shipped.1 }, Lot { rates: tables[0], copies: shipped.0 }]
  closing = @close(Quarter { index }, lots, returned)
  c = closing.counts
  (
    [c.shipped, c.returned, c.held, c.released, c.payable, c.in_reserve, c.returns_carried],
    closing.payable.map(lot => (Int(lot.rates.from.year), Int(lot.copies))),
  )
}

test "returns cancel the oldest table's copies, and each table's reserve is rounded down" {
  var reserve = Reserve.new(ReserveTerms { percent: 25, quarters: 1 })
  expect reserve.step(0, (1003, 1003), 100)
    == ([2006, 100, 475, 0, 1431, 475, 0], [(2020, 678), (2025, 753)])
  expect reserve.step(1, (0, 400), 200)
    == ([400, 200, 100, 275, 575, 100, 0], [(2020, 25), (2025, 550)])
}

test "returns cancel the oldest quarter's reserve, even as it falls due" {
  var reserve = Reserve.new(ReserveTerms { percent: 100, quarters: 2 })
  expect reserve.step(0, (10, 0), 0) == ([10, 0, 10, 0, 0, 10, 0], [])
  expect reserve.step(1, (20, 0), 0) == ([20, 0, 20, 0, 0, 30, 0], [])
  expect reserve.step(2, (0, 5), 12) == ([5, 12, 5, 0, 0, 23, 0], [])
  expect reserve.step(3, (0, 0), 0) == ([0, 0, 0, 18, 18, 5, 0], [(2020, 18)])
}

test "returns that are left over are carried, with or without a reserve" {
  var reserve = Reserve.new(each(none, ReserveTerms { percent: 25, quarters: 2 }))
  _ = reserve.step(0, (3, 0), 0)
  expect reserve.step(1, (1, 0), 4) == ([1, 4, 0, 0, 0, 0, 3], [])
  expect reserve.step(2, (0, 0), 0) == ([0, 0, 0, 0, 0, 0, 3], [])
  expect reserve.step(3, (2, 4), 0) == ([6, 0, 0, 0, 3, 0, 0], [(2025, 3)])
}

test "the largest count is held exactly, and a larger reserve is refused" {
  most = Int.max_value()
  var reserve = Reserve.new(ReserveTerms { percent: 100, quarters: 2 })
  expect reserve.step(0, (most, 1), 0) fails TooLarge {}
  expect reserve.step(0, (most, 0), 0) == ([most, 0, most, 0, 0, most, 0], [])
  expect reserve.step(1, (0, 1), 0) fails TooLarge {}
}
