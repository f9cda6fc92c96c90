// Each edition's copies and money, quarter by quarter.
import ./album { Album, Edition }
import ./entries { Name }
import ./ledger { Account, Ledger }
import ./movements { Timeline }
import ./outlay { Outlay }
import ./quarters { Quarter }
import ./reserves { Closing, Counts }
import ./sales { Movement }

pub type History {
  pub readonly title: Name,
  pub readonly artist: Name,
  // The last quarter that's covered.
  pub readonly quarter: Quarter,
  // One for each of the album's editions, in their order.
  pub readonly editions: List<EditionHistory>,
  pub readonly total: Outlay,
}

// There's a row for each quarter with a row of sales or released copies, in order.
pub data EditionHistory { edition: Name, rows: List<Row>, total: Outlay }

// A row doesn't keep its payments, which could run to millions. `Ledger.settle_quarter` has them.
pub data Row { quarter: Quarter, counts: Counts, outlay: Outlay }

pub fn History.up_to(album: Album, rows: [Movement], quarter: Quarter) -> History {
  claim if succeeds {
    result.quarter == quarter and result.editions.size == album.editions.size
  }

  claim if succeeds {
    timelines = movements.follow(album, rows, quarter)
    every i, each in result.editions { each.lists(album.editions[i], timelines[i].active) }
  }

  claim if succeeds {
    result.total.is_sum_of(result.editions.map(each => each.total))
  }

  album_history(album, movements.follow(album, rows, quarter), quarter)
}

fn album_history(album: Album, timelines: [Timeline], quarter: Quarter) -> History {
  proved require timelines.size == album.editions.size

  var editions = List<EditionHistory>()
  for i, edition in album.editions {
    editions.push(edition_history(album, edition, timelines[i].active))
  }

  total = Outlay.sum_of(editions.map(each => each.total))
  History { title: album.title, artist: album.artist, quarter, editions, total }
}

// Rows that are dated after a quarter never change its settlement, or the history up to it.
pub proof fn later_rows_change_no_figure(
  album: Album,
  a: [Movement],
  b: [Movement],
  last: Quarter,
) {
  require a.filter(row => row.quarter() <= last) == b.filter(row => row.quarter() <= last)
  require every row in b { movements.can_be_priced(row, album) }
  claim if Ledger.settle_quarter(album, a, last) succeeds {
    Ledger.settle_quarter(album, b, last) == Ledger.settle_quarter(album, a, last)
  }

  claim if History.up_to(album, a, last) succeeds {
    History.up_to(album, b, last) == History.up_to(album, a, last)
  }

  movements.later_rows_change_nothing(album, a, b, last)
}

// Whether this has a row with the counts of each of these quarters, and the total of its rows.
spec fn EditionHistory.lists(self, edition: Edition, closings: [Closing]) -> Bool {
  @edition == edition.name
    and @total.is_sum_of(@rows.map(row => row.outlay))
    and @rows.size == closings.size
    and every i, row in @rows {
      row.quarter == closings[i].quarter and row.counts == closings[i].counts
    }
}

fn edition_history(album: Album, edition: Edition, closings: [Closing]) -> EditionHistory {
  claim if succeeds { result.lists(edition, closings) }

  rows = closings.map(closing => Row {
    quarter: closing.quarter,
    counts: closing.counts,
    outlay: Outlay.of_batches(Account.settle(album, edition, closing).batches),
  })

  total = Outlay.sum_of(rows.map(row => row.outlay))
  EditionHistory { edition: edition.name, rows, total }
}
