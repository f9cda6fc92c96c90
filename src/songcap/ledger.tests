import csv
import ./rates { Percentage }
import ./sales { SaleProblem }
import ./samples { date, small_album }

fn settled(rows: Str) -> Ledger {
  Ledger.settle(Album.new(small_album()), sales_from_csv("edition,date,copies\n{rows}"))
}

test "sales are gathered by edition and rate table, oldest first" {
  ledger = settled("CD,2025-01-01,7\nCD, 2024-12-31, 20\nDeluxe,2021-06-01,3\nCD,2020-01-01,100\n")
  expect ledger.accounts.map(account => account.edition) == ["CD", "Deluxe"]
  expect ledger.accounts[0].batches.map(batch => (batch.rates.per_song, batch.copies))
    == [(0.10, 120), (0.20, 7)]
  expect ledger.accounts[1].batches.map(batch => batch.copies) == [3]
}

test "batches are oldest first, even if the rate tables were entered newest first" {
  var entry = small_album()
  entry.rate_tables.reverse()
  sales = sales_from_csv("edition,date,copies\nCD,9999-12-31,7\nCD,2024-12-31,20\n")
  batches = Ledger.settle(Album.new(entry), sales).accounts[0].batches
  expect batches.map(batch => (batch.rates.per_song, batch.copies)) == [(0.10, 20), (0.20, 7)]
}

test "an edition with no sales has no batches" {
  expect settled("").accounts.map(account => account.batches.size) == [0, 0]
}

test "splitting a sale into rows changes no payment" {
  expect settled("CD,2021-01-01,1\n".repeat(7)) == settled("CD,2021-01-01,7\n")
}

test "a sale that can't be priced is refused" {
  expect settled("LP,2021-01-01,1") fails SaleProblem.unknown_edition("LP")
  expect settled("CD,2019-12-31,1") fails SaleProblem.no_rates(date("2019-12-31"))
  expect settled("CD,2021-01-01,-1") fails csv.RecordError { column: "copies", line: 2, .. }
  expect settled("CD,2021-02-30,1") fails csv.RecordError { column: "date", line: 2, .. }
  expect settled("CD,2021-01-01,1,000") fails csv.ParseError { line: 2, .. }
  expect settled("CD,2021-01-01,{Int.max_value()}\n".repeat(2)) fails TooLarge {}
}

test "a count that's too large is refused at its row, before any later row's fault" {
  too_many = "CD,2021-01-01,{Int.max_value()}\n".repeat(2)
  expect settled(too_many + "LP,2021-01-01,1\n") fails TooLarge {}
  expect settled("LP,2021-01-01,1\n" + too_many) fails SaleProblem.unknown_edition("LP")
}

test "a cap that's entered as a huge number, to mean no cap, can be settled" {
  var entry = small_album()
  entry.contract.cap_songs = 999_999_999
  sales = sales_from_csv("edition,date,copies\nCD,2021-01-01,100000\n")
  batch = Ledger.settle(Album.new(entry), sales).accounts[0].batches[0]
  expect batch.cap == 7_499_999_992_500 and batch.label_cost == 26_250 and batch.artist_loss() == 0
}

test "an album with any reserve can't be settled without a quarter" {
  (in_contract, on_each_edition) = each((25, 25), (25, 0), (0, 25))
  var entry = small_album()
  entry.contract.reserve_quarters = 2
  entry.contract.reserve_percent = Percentage(in_contract)
  for edit edition in entry.editions { edition.reserve_percent = Percentage(on_each_edition) }
  expect Ledger.settle(Album.new(entry), []) fails NeedsQuarter {}
}
