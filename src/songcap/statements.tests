import ./album { Album }
import ./ledger { Ledger }
import ./money { TooLarge }
import ./samples { small_album, two_huge_periods }

fn statements_of_cd(rows: Str) -> List<Statement> {
  sales = ledger.sales_from_csv("edition,date,copies\n{rows}")
  for_edition(Ledger.settle(Album.new(small_album()), sales).accounts[0])
}

test "a publisher's statement gathers all of its writers, under every rate table" {
  [own, outside] = statements_of_cd("CD,2021-01-01,1000\nCD,2025-01-01,100\nDeluxe,2021-01-01,9")
    else panic("there are two publishers")

  expect own.publisher == "Ann Songs" and own.total() == 90
  expect outside.publisher == "Big Music" and outside.total() == 180
  expect outside.lines.map(line => "{line.payment.credit.writer} {line.copies} {line.payment.paid}")
    == ["Bo 1000 50.00", "Cy 1000 100.00", "Bo 100 10.00", "Cy 100 20.00"]
}

test "an edition with no sales has no statements" {
  expect statements_of_cd("Deluxe,2021-01-01,9").is_empty()
}

fn total_of_huge_periods(count: Size) -> Amount {
  for_edition(Account { edition: "CD", batches: copy two_huge_periods()[..count] })[0].total()
}

test "a total that's too large is refused" {
  expect total_of_huge_periods(1) == 40_000_000_000_000_000
  expect total_of_huge_periods(2) fails TooLarge {}
}

test "a publisher's total over all editions is refused if it's too large" {
  all = two_huge_periods()
    .flat_map(batch => for_edition(Account { edition: "CD", batches: [batch] }))
  expect totals(all[..1])
    == [PublisherTotal { publisher: "Big Music", amount: 40_000_000_000_000_000 }]
  expect totals(all) fails TooLarge {}
}
