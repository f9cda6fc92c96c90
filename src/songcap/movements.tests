import ./samples { date, small_album }

// Follows the small album's CD, of which half is held for three quarters.
fn followed(rows: Str, last: Str) -> Timeline {
  var entry = small_album()
  entry.contract.reserve_percent = 50
  entry.contract.reserve_quarters = 3
  follow(Album.new(entry), from_csv("edition,date,copies\n{rows}"), samples.quarter(last))[0]
}

fn active_quarters(rows: Str) -> List<Text> {
  followed(rows, "9999-Q4").active.map(closing => "{closing.quarter}")
}

test "a quarter is active if it has a row, even of no copies, or released copies" {
  expect active_quarters("") == []
  expect active_quarters("CD,9999-12-31,0\nCD,2021-01-01,2") == ["2021-Q1", "2021-Q4", "9999-Q4"]
  expect active_quarters("CD,2021-01-01,2\nCD,2021-04-01,-1") == ["2021-Q1", "2021-Q2"]
}

test "a quiet quarter still has its reserve, or its returns carried" {
  expect followed("CD,2021-01-01,10", "2021-Q3").last.counts.in_reserve == 5
  expect followed("CD,2021-01-01,10\nCD,2021-04-01,-8", "2030-Q1").last.counts.returns_carried == 3
}

test "returns may only outrun shipments inside a quarter, or after the one that's asked for" {
  expect followed("CD,2021-01-01,-5\nCD,2021-03-31,5", "2021-Q1").last.counts.payable == 0

  rows = "CD,2021-01-01,5\nCD,2021-04-01,-6\nCD,2021-07-01,100\nDeluxe,2021-01-01,100"
  expect followed(rows, "2021-Q1").last.counts.payable == 3
  expect followed(rows, each("2021-Q2", "2021-Q3")) fails SaleProblem.too_many_returns(
    "CD",
    samples.quarter("2021-Q2"),
  )
}

test "even a return or a later row needs a known edition and a rate table" {
  expect followed("LP,2030-01-01,-1", "2021-Q1") fails SaleProblem.unknown_edition("LP")
  expect followed(
    "CD,2019-12-31,{each(-1, 0, 1)}",
    each("2019-Q1", "2021-Q1"),
  ) fails SaleProblem.no_rates(date("2019-12-31"))
}

test "counts that are too large are refused, but not for an earlier quarter" {
  most = Int.max_value()
  rows = "CD,2021-01-01,1\n" + each(
    "CD,2021-04-01,{most}\nCD,2021-04-01,1",
    "CD,2021-04-01,{most}",
    "CD,2021-04-01,{Int.min_value()}",
    "CD,2021-04-01,-{most}\nCD,2021-04-01,-1",
  )
  expect followed(rows, "2021-Q2") fails TooLarge {}
  expect followed(rows, "2021-Q1").last.counts.payable == 1
}
