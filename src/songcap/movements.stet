// Takes each edition through the quarters of an album's whole sales history.
part lemmas/movements

import ./album { Album, Edition }
import ./money { TooLarge }
import ./quarters { Quarter }
import ./rates { Count, RateTable }
import ./reserves { Closing, Lot, Reserve }
import ./sales { Catalog, SaleProblem }

// An edition's quarters, up to the one that was asked for.
pub data Timeline {
  // Those with a row of sales or released copies, in order. Nothing is payable in any other.
  active: List<Closing>,
  // The one that was asked for, whether it's active or not.
  last: Closing,
}

// The library's callers know a history's rows, and their reader, by these names.
pub type Movement = sales.Movement
pub fn from_csv(text: Str) -> List<Movement> { sales.from_csv<Movement>(text) }

// Returns a timeline for each of the album's editions. The rows may be in any order.
pub fn follow(album: Album, rows: [Movement], last: Quarter) -> List<Timeline> {
  claim if succeeds { result.size == album.editions.size }
  claim if succeeds {
    every i, timeline in result {
      timeline.follows(rows_of(rows, album.editions[i].name, last), album.rate_tables, last)
    }
  }

  claim if succeeds {
    every row in rows { can_be_priced(row, album) }
  }

  // Rows that can be priced, and never return too many, are only refused for their size.
  claim if (every row in rows { can_be_priced(row, album) })
      and (every edition in album.editions {
        is_never_short(rows_of(rows, edition.name, last), last.index + 1)
      }) {
    succeeds or fails TooLarge
  }

  refuse_unpriced(album, rows)
  follow_editions(album, rows.filter(row => row.quarter() <= last), last)
}

// Rows that are dated after a quarter never change its copies, or those of any before it.
pub proof fn later_rows_change_nothing(album: Album, a: [Movement], b: [Movement], last: Quarter) {
  require a.filter(row => row.quarter() <= last) == b.filter(row => row.quarter() <= last)
  require every row in b { can_be_priced(row, album) }
  claim if follow(album, a, last) succeeds { follow(album, b, last) == follow(album, a, last) }
}

// An edition's rows, up to the end of a quarter.
pub spec fn rows_of(rows: [Movement], edition: Text, last: Quarter) -> [Movement] {
  rows.filter(row => row.quarter() <= last).filter(row => row.edition == edition)
}

// Whether this accounts for every copy in an edition's rows.
pub spec fn Timeline.follows(self, rows: [Movement], tables: [RateTable], last: Quarter) -> Bool {
  @last.quarter == last
    and balances(@last, rows, paid_in(@active))
    and is_history_before(@active, rows, last.index + 1)
    and (@active.last() == @last or @last.counts.payable == 0)
    // No more are paid for under a table than were shipped while it was in force.
    and every rates: RateTable {
      paid_under(@active, rates) <= shipped_under(rows, tables, rates, last.index + 1)
    }
}

// Whether these are in order, balance, and include each quarter before `end` that has a row.
spec fn is_history_before(closings: [Closing], rows: [Movement], end: Int) -> Bool {
  (every j, closing in closings {
    closing.quarter.index < end and every i in 0..j { closings[i].quarter < closing.quarter }
  })
    and (every j, closing in closings { balances(closing, rows, paid_in(closings[..j + 1])) })
    and (every row in rows {
      if row.quarter().index < end {
        any closing in closings { closing.quarter == row.quarter() }
      }
    })
    and is_never_short(rows, end)
}

// Whether no quarter before `end` ends with more returned than shipped to date.
spec fn is_never_short(rows: [Movement], end: Int) -> Bool {
  every index in 0..end { net_before(rows, index + 1) >= 0 }
}

// Whether a quarter has its rows' counts, and copies shipped less copies returned to date equal the
// `paid` to date, plus those in reserve, less returns carried.
spec fn balances(closing: Closing, rows: [Movement], paid: Int) -> Bool {
  counts = closing.counts
  own = rows.filter(row => row.quarter() == closing.quarter)
  closing.is_consistent()
    and counts.shipped == own.sum(row => max(row.copies, 0))
    and counts.returned == own.sum(row => max(-row.copies, 0))
    and net_before(rows, closing.quarter.index + 1)
      == paid + counts.in_reserve - counts.returns_carried
}

spec fn paid_in(closings: [Closing]) -> Int { closings.sum(closing => closing.counts.payable) }

spec fn paid_under(closings: [Closing], rates: RateTable) -> Int {
  closings.sum(closing => reserves.copies_under(closing.payable, rates))
}

spec fn net_before(rows: [Movement], end: Int) -> Int {
  rows.sum(row => if row.quarter().index < end { row.copies } else { 0 })
}

spec fn shipped_under(rows: [Movement], tables: [RateTable], rates: RateTable, end: Int) -> Int {
  rows.sum(row => if row.quarter().index < end { shipped_by(row, tables, rates) } else { 0 })
}

spec fn shipped_by(row: Movement, tables: [RateTable], rates: RateTable) -> Int {
  if rates.is_in_force(tables, row.date) { max(row.copies, 0) } else { 0 }
}

pub spec fn can_be_priced(row: Movement, album: Album) -> Bool {
  album.editions.any(edition => edition.name == row.edition)
    and album.rate_tables.any(each => each.from <= row.date)
}

fn refuse_unpriced(album: Album, rows: [Movement]) {
  claim succeeds == every row in rows { can_be_priced(row, album) }

  catalog = Catalog.of(album)
  for row in rows { catalog.refuse_unpriced(row.edition, row.date) }
}

fn follow_editions(album: Album, rows: [Movement], last: Quarter) -> List<Timeline> {
  proved require every row in rows { can_be_priced(row, album) }
  claim if succeeds { result.size == album.editions.size }
  claim if succeeds {
    every i, timeline in result {
      timeline.follows(
        rows.filter(row => row.edition == album.editions[i].name),
        album.rate_tables,
        last,
      )
    }
  }

  claim if every edition in album.editions {
    is_never_short(rows.filter(row => row.edition == edition.name), last.index + 1)
  } {
    succeeds or fails TooLarge
  }

  by_edition = rows.group_by(row => row.edition)

  // The proof is much quicker with this step.
  prove every edition in album.editions {
    (by_edition.get(edition.name) else []) == rows.filter(row => row.edition == edition.name)
  }

  album.editions.map(
    edition => timeline_of(album, edition, by_edition.get(edition.name) else [], last)
  )
}

fn timeline_of(album: Album, edition: Edition, rows: [Movement], last: Quarter) -> Timeline {
  proved require every row in rows { can_be_priced(row, album) }
  claim if succeeds { result.follows(rows, album.rate_tables, last) }
  claim if is_never_short(rows, last.index + 1) { succeeds or fails TooLarge }

  by_quarter = rows.group_by(row => row.quarter())
  var reserve = Reserve.new(edition.reserve), active = List<Closing>(), net = 0
  var quarter = min(rows.map(row => row.quarter()).min() else last, last)
  proof nothing_before_the_first_row(rows, album.rate_tables, quarter)
  loop {
    invariant quarter <= last and is_history_before(active, rows, quarter.index)
    invariant net == net_before(rows, quarter.index) == paid_in(active) + reserve.balance()
    invariant every each: RateTable {
      paid_under(active, each) + reserve.held_under(each)
        <= shipped_under(rows, album.rate_tables, each, quarter.index)
    }

    own = by_quarter.get(quarter) else []
    proof one_more_quarter(rows, album.rate_tables, quarter, own)
    closing = reserve.close(quarter, shipped_in(own, album), returned_in(own))

    net = net.checked_add(closing.counts.shipped - closing.counts.returned) else fail TooLarge {}
    if net < 0 { fail SaleProblem.too_many_returns(edition.name, quarter) }

    // With no rows, the payable copies are just the released ones.
    if own.size > 0 or closing.counts.payable > 0 {
      proof listing_keeps_history(active, rows, closing)
      active.push(closing)
    } else {
      proof skipping_keeps_history(active, rows, quarter)
    }

    if quarter == last { return Timeline { active, last: closing } }
    quarter.index += 1
  }
}

fn shipped_in(rows: [Movement], album: Album) -> List<Lot> {
  proved require every row in rows { can_be_priced(row, album) }
  claim result.sum(lot => lot.copies) == rows.sum(row => max(row.copies, 0))
  claim every each: RateTable {
    reserves.copies_under(result, each) == rows.sum(row => shipped_by(row, album.rate_tables, each))
  }

  rows.map(row => Lot {
    rates: rates.table_on(album.rate_tables, row.date) else never,
    copies: max(row.copies, 0),
  })
}

fn returned_in(rows: [Movement]) -> Count {
  claim fails == (rows.sum(row => max(-row.copies, 0)) > Int.max_value())
  claim if succeeds { result == rows.sum(row => max(-row.copies, 0)) }

  var returned: Count = 0
  for row in rows {
    if row.copies < 0 {
      returned = returned.checked_sub(row.copies) else fail TooLarge {}
    }
  }

  returned
}
