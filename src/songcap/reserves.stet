// Works out which of an edition's copies are payable in a quarter, after returns and the reserve.
// It knows nothing of money.
import ./album { ReserveTerms }
import ./money { TooLarge }
import ./quarters { Quarter }
import ./rates { Count, RateTable }

// Copies, with the rate table that was in force when they shipped.
pub data Lot { rates: RateTable, copies: Count }

// What's still unpaid and uncancelled of a lot that was shipped in this quarter.
data Shipment { quarter: Quarter, rates: RateTable, copies: Count }

// An edition's copies in one quarter. The last two are at its end.
pub data Counts {
  shipped: Count,
  returned: Count,
  held: Count,
  released: Count,
  payable: Count,
  in_reserve: Count,
  returns_carried: Count,
}

// `payable` has a lot for each rate table with payable copies, oldest first.
pub data Closing { quarter: Quarter, counts: Counts, payable: List<Lot> }

// What an edition carries from one quarter to the next.
pub type Reserve {
  terms: ReserveTerms?,
  // Oldest quarter first, and then oldest table, which is the order in which returns cancel them.
  held: List<Shipment>,
  returns_carried: Count,
}

pub fn Reserve.new(terms: ReserveTerms?) -> Reserve {
  Reserve { terms, held: [], returns_carried: 0 }
}

// Each quarter has to be closed in turn, even one with no rows. `shipped` may be in any order.
internal fn Reserve.close(edit self, quarter: Quarter, shipped: [Lot], returned: Count) -> Closing {
  claim if succeeds {
    result.quarter == quarter
      and result.counts.shipped == shipped.sum(lot => lot.copies)
      and result.counts.returned == returned
      and result.counts.in_reserve - result.counts.returns_carried == @balance()
      and result.is_consistent()
  }

  // No copy is lost or paid for twice, or moved to another rate table.
  claim if succeeds {
    (old self).balance() + result.counts.shipped - returned == result.counts.payable + @balance()
  }

  claim if succeeds {
    every rates: RateTable {
      copies_under(result.payable, rates) + @held_under(rates)
        <= (old self).held_under(rates) + copies_under(shipped, rates)
    }
  }

  // No copy is held for longer than the contract allows.
  claim if succeeds {
    every each in @held {
      @terms is some(terms) and quarter.index < each.quarter.index + terms.quarters
    }
  }

  var unpaid =
    @held + by_table(shipped).map(lot => Shipment { quarter, rates: lot.rates, copies: lot.copies })
  returns_carried = cancel(edit unpaid, total([@returns_carried, returned]))

  (held, due) = split(unpaid, quarter, @terms)
  payable = by_table(due.map(each => Lot { rates: each.rates, copies: each.copies }))
  counts = Counts {
    shipped: total(shipped.map(lot => lot.copies)),
    returned,
    held: total(held.filter(each => each.quarter == quarter).map(each => each.copies)),
    released: total(due.filter(each => each.quarter != quarter).map(each => each.copies)),
    payable: total(payable.map(lot => lot.copies)),
    in_reserve: total(held.map(each => each.copies)),
    returns_carried,
  }

  @held = held
  @returns_carried = returns_carried
  Closing { quarter, counts, payable }
}

// The copies in reserve, less the returns carried.
pub spec fn Reserve.balance(self) -> Int { @held.sum(each => each.copies) - @returns_carried }

pub spec fn Reserve.held_under(self, rates: RateTable) -> Int { unpaid_under(@held, rates) }

// Whether the lots make up the payable copies, and returns are only carried once there's nothing
// left for them to cancel.
pub spec fn Closing.is_consistent(self) -> Bool {
  is_by_table(@payable)
    and @payable.sum(lot => lot.copies) == @counts.payable
    and (@counts.returns_carried == 0 or @counts.payable + @counts.in_reserve == 0)
}

pub spec fn copies_under(lots: [Lot], rates: RateTable) -> Int {
  lots.sum(lot => if lot.rates == rates { lot.copies } else { 0 })
}

spec fn unpaid_under(shipments: [Shipment], rates: RateTable) -> Int {
  shipments.sum(each => if each.rates == rates { each.copies } else { 0 })
}

spec fn is_by_table(lots: [Lot]) -> Bool {
  lots.all_distinct(lot => lot.rates) and every j, lot in lots {
    lot.copies > 0 and every i in 0..j { lots[i].rates.from <= lot.rates.from }
  }
}

// Cancels copies from the first shipment on, and returns how many returns are left over.
fn cancel(edit shipments: List<Shipment>, returned: Count) -> Count {
  spec before = old shipments
  claim result == max(returned - before.sum(each => each.copies), 0)
  claim shipments.size == before.size
  claim shipments.sum(each => each.copies) == max(before.sum(each => each.copies) - returned, 0)
  claim every rates: RateTable {
    unpaid_under(shipments, rates) <= unpaid_under(before, rates)
  }

  // A shipment only loses what those before it couldn't take.
  claim every i, each in shipments {
    each.quarter == before[i].quarter
      and each.rates == before[i].rates
      and each.copies
        == max(before[i].copies - max(returned - before[..i].sum(other => other.copies), 0), 0)
  }

  var left = returned
  for edit each in shipments {
    cancelled = min(each.copies, left)
    each.copies -= cancelled
    left -= cancelled
  }

  left
}

// Returns the copies that are in reserve at the end of this quarter, and those that are due in it.
fn split(
  unpaid: [Shipment],
  quarter: Quarter,
  reserve: ReserveTerms?,
) -> (List<Shipment>, List<Shipment>) {
  claim result.0.sum(each => each.copies) + result.1.sum(each => each.copies)
    == unpaid.sum(each => each.copies)
  claim every rates: RateTable {
    unpaid_under(result.0, rates) + unpaid_under(result.1, rates) == unpaid_under(unpaid, rates)
  }

  claim every each in result.0 {
    reserve is some(terms) and quarter.index < each.quarter.index + terms.quarters
  }

  var held = List<Shipment>(), due = List<Shipment>()
  for each in unpaid {
    kept = copies_to_hold(each, quarter, reserve)
    if kept > 0 { held.push(Shipment { ..each, copies: kept }) }
    due.push(Shipment { ..each, copies: each.copies - kept })
  }

  (held, due)
}

// Returns how many of a shipment's copies are in reserve at the end of this quarter.
fn copies_to_hold(shipment: Shipment, quarter: Quarter, reserve: ReserveTerms?) -> Count {
  claim result <= shipment.copies
  claim if reserve is some(terms) and shipment.quarter == quarter {
    result == shipment.copies * terms.percent.units / 1_000_000
  }

  terms = reserve else return 0
  if shipment.quarter == quarter {
    return shipment.copies.mul_div(terms.percent.units, 1_000_000, :floor) else never
  }

  if quarter.index - shipment.quarter.index < terms.quarters { shipment.copies } else { 0 }
}

// Adds up the copies under each table that has any, oldest first.
fn by_table(lots: [Lot]) -> List<Lot> {
  claim if succeeds { is_by_table(result) }
  claim if succeeds { result.sum(lot => lot.copies) == lots.sum(lot => lot.copies) }
  claim if succeeds {
    every rates: RateTable { copies_under(result, rates) == copies_under(lots, rates) }
  }

  var sums = List<Lot>()
  for lot in lots {
    invariant sums.all_distinct(sum => sum.rates)

    if sums.find_where(sum => sum.rates == lot.rates) is some(at) {
      sums[at].copies = sums[at].copies.checked_add(lot.copies) else fail TooLarge {}
    } else if lot.copies > 0 {
      sums.push(lot)
    }
  }

  sums.sorted_by(sum => sum.rates.from)
}

fn total(counts: [Count]) -> Count {
  claim fails == (counts.sum() > Int.max_value())
  claim if succeeds { result == counts.sum() }

  var sum: Count = 0
  for count in counts { sum = sum.checked_add(count) else fail TooLarge {} }
  sum
}
