// Each edition's copies and money, quarter by quarter.
import ./album { Album, Edition }
import ./batch { Batch }
import ./entries { Name }
import ./ledger { Account, Ledger }
import ./money { Amount }
import ./movements { Timeline }
import ./quarters { Quarter }
import ./reserves { Closing, Counts }
import ./sales { Movement }

pub type History {
  pub readonly title: Name,
  pub readonly artist: Name,
  // The last quarter that's covered.
  pub readonly quarter: Quarter,
  // One for each of the album's editions, in their order.
  pub readonly editions: List<EditionHistory>,
  pub readonly total: Outlay,
}

// There's a row for each quarter with a row of sales or released copies, in order.
pub data EditionHistory { edition: Name, rows: List<Row>, total: Outlay }

// A row doesn't keep its payments, which could run to millions. `Ledger.settle_quarter` has them.
pub data Row { quarter: Quarter, counts: Counts, outlay: Outlay }

// What writers were paid, and who bore it.
pub type Outlay {
  pub readonly paid: Amount,
  pub readonly label_cost: Amount,
  pub readonly artist_charge: Amount,
}
  claim @paid.units == @label_cost.units + @artist_charge.units

pub fn History.up_to(album: Album, rows: [Movement], quarter: Quarter) -> History {
  claim if succeeds {
    result.quarter == quarter and result.editions.size == album.editions.size
  }

  claim if succeeds {
    timelines = movements.follow(album, rows, quarter)
    every i, each in result.editions { each.lists(album.editions[i], timelines[i].active) }
  }

  claim if succeeds {
    result.total.is_sum_of(result.editions.map(each => each.total))
  }

  album_history(album, movements.follow(album, rows, quarter), quarter)
}

fn album_history(album: Album, timelines: [Timeline], quarter: Quarter) -> History {
  proved require timelines.size == album.editions.size

  var editions = List<EditionHistory>()
  for i, edition in album.editions {
    editions.push(edition_history(album, edition, timelines[i].active))
  }

  total = sum_of(editions.map(each => each.total))
  History { title: album.title, artist: album.artist, quarter, editions, total }
}

// Rows that are dated after a quarter never change its settlement, or the history up to it.
pub proof fn later_rows_change_no_figure(
  album: Album,
  a: [Movement],
  b: [Movement],
  last: Quarter,
) {
  require a.filter(row => row.quarter() <= last) == b.filter(row => row.quarter() <= last)
  require every row in b { movements.can_be_priced(row, album) }
  claim if Ledger.settle_quarter(album, a, last) succeeds {
    Ledger.settle_quarter(album, b, last) == Ledger.settle_quarter(album, a, last)
  }

  claim if History.up_to(album, a, last) succeeds {
    History.up_to(album, b, last) == History.up_to(album, a, last)
  }

  movements.later_rows_change_nothing(album, a, b, last)
}

// Whether this has a row with the counts of each of these quarters, and the total of its rows.
spec fn EditionHistory.lists(self, edition: Edition, closings: [Closing]) -> Bool {
  @edition == edition.name
    and @total.is_sum_of(@rows.map(row => row.outlay))
    and @rows.size == closings.size
    and every i, row in @rows {
      row.quarter == closings[i].quarter and row.counts == closings[i].counts
    }
}

spec fn Outlay.is_sum_of(self, parts: [Outlay]) -> Bool {
  @paid.units == parts.sum(part => part.paid.units)
    and @label_cost.units == parts.sum(part => part.label_cost.units)
    and @artist_charge.units == parts.sum(part => part.artist_charge.units)
}

fn edition_history(album: Album, edition: Edition, closings: [Closing]) -> EditionHistory {
  claim if succeeds { result.lists(edition, closings) }

  rows = closings.map(closing => Row {
    quarter: closing.quarter,
    counts: closing.counts,
    outlay: sum_of(Account.settle(album, edition, closing).batches.map(outlay_of)),
  })

  total = sum_of(rows.map(row => row.outlay))
  EditionHistory { edition: edition.name, rows, total }
}

fn outlay_of(batch: Batch) -> Outlay {
  Outlay {
    paid: batch.payments.sum(payment => payment.paid),
    label_cost: batch.label_cost,
    artist_charge: batch.artist_charge,
  }
}

fn sum_of(parts: [Outlay]) -> Outlay {
  claim if succeeds { result.is_sum_of(parts) }

  label_cost = money.total(parts.map(part => part.label_cost))
  artist_charge = money.total(parts.map(part => part.artist_charge))
  Outlay { paid: money.total([label_cost, artist_charge]), label_cost, artist_charge }
}
