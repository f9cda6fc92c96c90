// Settles an album's sales, edition by edition.
import csv
import time
import ./album { Album, Edition }
import ./batch { Batch }
import ./entries { Name }
import ./money { Amount, TooLarge }
import ./rates { Count, RateTable }

// Net copies of an edition. The date chooses the rate table.
pub data Sale { edition: Name, date: time.Date, copies: Count }
pub Sale is csv.Csv

pub type Ledger {
  pub readonly title: Name,
  pub readonly artist: Name,
  // One for each of the album's editions, in their order.
  pub readonly accounts: List<Account>,
}

// An edition's batches, oldest first. There's one for each rate table under which it has a sale.
pub data Account { edition: Name, batches: List<Batch> }

pub type SaleProblem = unknown_edition(Text) | no_rates(time.Date)

pub SaleProblem is Shown {
  fn text(self) -> Text {
    match self {
      :unknown_edition(name) => "the album has no edition \"{name}\""
      :no_rates(date) => "no rate table is in force on {date}"
    }
  }
}

// Reads a CSV with the columns edition, date and copies.
pub fn sales_from_csv(text: Str) -> List<Sale> {
  csv.decode<Sale>(text, ',', csv.RecordOptions { trim_cells: true })
}

// The copies sold, by edition and by the first day of their rate table.
type Tally = Map<(Text, time.Date), Count>

pub fn Ledger.settle(album: Album, sales: [Sale]) -> Ledger {
  copies = tally(album, sales)
  tables = album.rate_tables.sorted_by(each => each.from)
  accounts = album.editions.map(edition => account_of(album, edition, tables, copies))

  // Any total in a report is at most one of these, so the reports can add without checking.
  batches = accounts.flat_map(account => account.batches)
  _ = money.total(batches.map(batch => batch.cap))
  _ = money.total(batches.flat_map(batch => batch.payments.map(payment => payment.due)))

  Ledger { title: album.title, artist: album.artist, accounts }
}

// Copies are added up before they're priced, so how the sales are split into rows changes nothing.
fn tally(album: Album, sales: [Sale]) -> Tally {
  claim if succeeds { result.values().sum() == sales.sum(sale => sale.copies) }

  editions = Set.of(album.editions.map(edition => edition.name))
  var copies = Tally()
  for sale in sales {
    if not editions.has(sale.edition) { fail SaleProblem.unknown_edition(sale.edition) }
    in_force =
      rates.table_on(album.rate_tables, sale.date) else fail SaleProblem.no_rates(sale.date)
    edit count = copies.get_or_insert((sale.edition, in_force.from), 0)
    count = count.checked_add(sale.copies) else fail TooLarge {}
  }

  copies
}

fn account_of(album: Album, edition: Edition, tables: [RateTable], copies: Tally) -> Account {
  var batches = List<Batch>()
  for each in tables {
    count = copies.get((edition.name, each.from)) else continue
    batches.push(Batch.settle(album, edition, each, count))
  }

  Account { edition: edition.name, batches }
}
