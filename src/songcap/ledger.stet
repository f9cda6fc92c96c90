// Settles an album's sales, edition by edition: either all at once, or one quarter of them.
part lemmas/ledger

import time
import ./album { Album, Edition }
import ./batch { Batch }
import ./entries { Name }
import ./money { TooLarge }
import ./movements { Timeline }
import ./quarters { Quarter }
import ./rates { Count, RateTable }
import ./reserves { Closing, Counts }
import ./sales { Catalog, Movement }

pub type Ledger {
  pub readonly title: Name,
  pub readonly artist: Name,
  // The quarter that's paid, or none if the sales are paid all at once.
  pub readonly quarter: Quarter?,
  // One for each of the album's editions, in their order.
  pub readonly accounts: List<Account>,
}

// An edition's batches, oldest first. There's one for each rate table under which it has a sale, or
// in a quarter, payable copies. Only a quarter has `counts`.
pub data Account { edition: Name, batches: List<Batch>, counts: Counts? = none }

// Without a quarter, copies that the contract holds in reserve would be paid for at once.
pub data NeedsQuarter {}

pub NeedsQuarter is Shown {
  fn text(self) -> LogLine { "a reserve_percent above 0 needs a quarter" }
}

// The library's callers know the rows that `Ledger.settle` takes, and their reader, by these names.
pub type Sale = sales.Sale
pub fn sales_from_csv(text: Str) -> List<Sale> { sales.from_csv<Sale>(text) }

// The copies sold, by edition and by the first day of their rate table.
type Tally = Map<(Text, time.Date), Count>

// Settles a period's sales all at once.
pub fn Ledger.settle(album: Album, sales: [Sale]) -> Ledger {
  claim if succeeds { result.accounts.size == album.editions.size }
  claim if succeeds {
    every i, account in result.accounts { account.settles(album, album.editions[i], sales) }
  }

  // No copy goes unpaid, or is paid for twice.
  claim if succeeds {
    every sale in sales {
      any account in result.accounts { account.edition == sale.edition }
    }
  }

  claim if succeeds {
    every account in result.accounts {
      account.batches.sum(batch => batch.copies) == copies_of(sales, account.edition)
    }
  }

  claim if album.has_reserves() { fails NeedsQuarter }

  // Otherwise, sales that can be priced are only refused for their size.
  claim if not album.has_reserves() and (every sale in sales { can_be_priced(sale, album) }) {
    succeeds or fails TooLarge
  }

  refuse_reserves(album)
  copies = tally(album, sales)
  tables = album.rate_tables.sorted_by(each => each.from)
  accounts = album.editions.map(edition => account_of(album, edition, tables, copies))
  prove every i, account in accounts { account.settles(album, album.editions[i], sales) }
  prove every i, account in accounts {
    account.batches.sum(batch => batch.copies) == copies_of(sales, account.edition)
  } by {
    counts_each_copy_once(account, album, album.editions[i], sales)
  }

  Ledger { title: album.title, artist: album.artist, quarter: none, accounts }
}

pub fn refuse_reserves(album: Album) {
  if album.has_reserves() { fail NeedsQuarter {} }
}

// Whether this has a batch for each rate table under which the edition was sold, oldest first, with
// just those sales' copies, and priced as the album says.
spec fn Account.settles(self, album: Album, edition: Edition, sales: [Sale]) -> Bool {
  @edition == edition.name
    and is_oldest_first(@batches)
    and (every batch in @batches {
      batch.is_priced_for(album, edition)
        and batch.copies == copies_under(sales, album, @edition, batch.rates)
        and any sale in sales { falls_under(sale, album, @edition, batch.rates) }
    })
    and every sale in sales {
      if sale.edition == @edition {
        any batch in @batches { falls_under(sale, album, @edition, batch.rates) }
      }
    }
}

spec fn is_oldest_first(batches: [Batch]) -> Bool {
  every j in 0..batches.size {
    every i in 0..j { batches[i].rates.from < batches[j].rates.from }
  }
}

spec fn falls_under(sale: Sale, album: Album, edition: Text, in_force: RateTable) -> Bool {
  sale.edition == edition and in_force.is_in_force(album.rate_tables, sale.date)
}

spec fn copies_under(sales: [Sale], album: Album, edition: Text, in_force: RateTable) -> Int {
  sales.sum(sale => if falls_under(sale, album, edition, in_force) { sale.copies } else { 0 })
}

spec fn copies_of(sales: [Sale], edition: Text) -> Int {
  sales.sum(sale => if sale.edition == edition { sale.copies } else { 0 })
}

spec fn can_be_priced(sale: Sale, album: Album) -> Bool {
  album.editions.any(edition => edition.name == sale.edition)
    and album.rate_tables.any(each => each.from <= sale.date)
}

// Whether `copies` has the right count for each edition and rate table that has a sale.
spec fn is_tally_of(copies: Tally, album: Album, sales: [Sale]) -> Bool {
  (every edition: Text {
    every each in album.rate_tables {
      (copies.get((edition, each.from)) else 0) == copies_under(sales, album, edition, each)
        and copies.has((edition, each.from))
          == any sale in sales { falls_under(sale, album, edition, each) }
    }
  })
    and every sale in sales {
      can_be_priced(sale, album)
        and any each in album.rate_tables { each.is_in_force(album.rate_tables, sale.date) }
    }
}

// Copies are added up before they're priced, so how the sales are split into rows changes nothing.
fn tally(album: Album, sales: [Sale]) -> Tally {
  claim if succeeds { result.values().sum() == sales.sum(sale => sale.copies) }
  claim if succeeds { is_tally_of(result, album, sales) }
  claim if every sale in sales { can_be_priced(sale, album) } { succeeds or fails TooLarge }

  catalog = Catalog.of(album)
  var copies = Tally()
  for at, sale in sales {
    invariant is_tally_of(copies, album, sales[..at])

    catalog.refuse_unpriced(sale.edition, sale.date)
    in_force = rates.table_on(album.rate_tables, sale.date) else never
    edit count = copies.get_or_insert((sale.edition, in_force.from), 0)
    count = count.checked_add(sale.copies) else fail TooLarge {}
  }

  copies
}

fn account_of(album: Album, edition: Edition, tables: [RateTable], copies: Tally) -> Account {
  proved require every j in 0..tables.size {
    every i in 0..j { tables[i].from < tables[j].from }
  }

  claim if succeeds {
    result.edition == edition.name and is_oldest_first(result.batches)
  }

  claim if succeeds {
    every batch in result.batches {
      tables.has(batch.rates)
        and copies.get((edition.name, batch.rates.from)) == batch.copies
        and batch.is_priced_for(album, edition)
    }
  }

  claim if succeeds {
    every each in tables {
      if copies.has((edition.name, each.from)) {
        any batch in result.batches { batch.rates == each }
      }
    }
  }

  var batches = List<Batch>()
  for each in tables {
    count = copies.get((edition.name, each.from)) else continue
    batches.push(Batch.settle(album, edition, each, count))
  }

  Account { edition: edition.name, batches }
}

// Settles the copies that are payable in one quarter. `rows` are the album's whole history.
pub fn Ledger.settle_quarter(album: Album, rows: [Movement], quarter: Quarter) -> Ledger {
  claim if succeeds {
    result.quarter == quarter and result.accounts.size == album.editions.size
  }

  claim if succeeds {
    timelines = movements.follow(album, rows, quarter)
    every i, account in result.accounts {
      account.pays(album, album.editions[i], timelines[i].last)
    }
  }

  ledger_of(album, movements.follow(album, rows, quarter), quarter)
}

fn ledger_of(album: Album, timelines: [Timeline], quarter: Quarter) -> Ledger {
  proved require timelines.size == album.editions.size

  var accounts = List<Account>()
  for i, edition in album.editions {
    accounts.push(Account.settle(album, edition, timelines[i].last))
  }

  Ledger { title: album.title, artist: album.artist, quarter, accounts }
}

// Settles an edition's payable copies in one quarter.
internal fn Account.settle(album: Album, edition: Edition, closing: Closing) -> Account {
  claim if succeeds { result.pays(album, edition, closing) }

  batches = closing.payable.map(lot => Batch.settle(album, edition, lot.rates, lot.copies))
  Account { edition: edition.name, batches, counts: closing.counts }
}

// Whether this has a batch for each of the quarter's payable lots, priced as the album says.
pub spec fn Account.pays(self, album: Album, edition: Edition, closing: Closing) -> Bool {
  @edition == edition.name
    and @counts == closing.counts
    and @batches.size == closing.payable.size
    and every i, batch in @batches {
      batch.rates == closing.payable[i].rates
        and batch.copies == closing.payable[i].copies
        and batch.is_priced_for(album, edition)
    }
}
