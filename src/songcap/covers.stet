// What each cover song cost the artist. A cover is a track in which the artist controls no share.
part lemmas/covers

import ./batch { Batch, Payment }
import ./entries { Name }
import ./money { Amount }

pub data CoverCost {
  track: Name,
  // What the cover's writers were paid.
  paid: Amount,
  // Its part of what the artist would have kept with no covers at all. These parts add up.
  cost: Amount,
  // What the artist would have kept without this cover alone. These can overlap, so they don't.
  saved_if_dropped: Amount,
}

// Returns each cover's figures over these batches, in the order that the covers first appear.
pub fn costs(batches: [Batch]) -> List<CoverCost> {
  // Every cover is listed once, and no other track is.
  claim if succeeds { result.all_distinct(cover => cover.track) }
  claim if succeeds { lists_covers(result, batches) }

  // The figures are what leaving covers off would save, and none is blamed for more than that.
  claim if succeeds {
    every cover in result {
      cover.paid.units == total_paid(batches, cover.track)
        and cover.saved_if_dropped.units == total_saved(batches, cover.track)
        and cover.cost <= cover.saved_if_dropped
    }
  }

  claim if succeeds {
    result.sum(cover => cover.cost.units) == batches.sum(batch => saved_without_covers(batch))
  }

  // It only fails if a figure is too large.
  claim if every track: Text {
    max(total_paid(batches, track), total_saved(batches, track)) <= Int.max_value()
  } {
    succeeds
  }

  all = costs_in_each(batches)
  by_track = all.group_by(cover => cover.track)
  proof sum_by_groups(all, cover => cover.track, by_track, cover => cover.cost.units)
  prove every track, parts in by_track {
    parts.sum(part => part.paid.units) == listed_paid(all, track)
      and parts.sum(part => part.saved_if_dropped.units) == listed_saved(all, track)
  } by {
    parts_add_up(all, track, parts)
  }

  found = by_track.map((track, parts) => combined(track, parts))
  prove found.size == by_track.size
  prove every i, entry in by_track.entry_list() {
    found[i].track == entry.key and found[i].cost.units == entry.value.sum(part => part.cost.units)
  }

  found
}

fn combined(track: Name, parts: [CoverCost]) -> CoverCost {
  proved require every part in parts { part.cost <= part.saved_if_dropped }

  spec paid = parts.sum(part => part.paid.units)
  spec saved = parts.sum(part => part.saved_if_dropped.units)
  claim fails == (max(paid, saved) > Int.max_value())
  claim if succeeds { result.track == track and result.paid.units == paid }
  claim if succeeds { result.cost.units == parts.sum(part => part.cost.units) }
  claim if succeeds { result.cost.units <= result.saved_if_dropped.units == saved }

  CoverCost {
    track,
    paid: money.total(parts.map(part => part.paid)),
    cost: money.total(parts.map(part => part.cost)),
    saved_if_dropped: money.total(parts.map(part => part.saved_if_dropped)),
  }
}

// A cover appears once for each batch that has it.
fn costs_in_each(batches: [Batch]) -> List<CoverCost> {
  claim lists_covers(result, batches) and adds_up(result, batches)
  claim every cover in result { cover.cost <= cover.saved_if_dropped }
  claim result.sum(cover => cover.cost.units) == batches.sum(batch => saved_without_covers(batch))

  var all = List<CoverCost>()
  for at, batch in batches {
    invariant lists_covers(all, batches[..at])

    found = costs_in(batch)
    prove every track: Text {
      listed_paid(found, track) == (if is_cover(batch, track) { paid_for(batch, track) } else { 0 })
        and listed_saved(found, track)
          == (if is_cover(batch, track) { saved_without(batch, track) } else { 0 })
    } by {
      listed_once(found, track)
    }

    all.append(found)
  }

  all
}

// Each cent that a cover takes of the cap is a cent that the artist loses, until the album fits.
fn costs_in(batch: Batch) -> List<CoverCost> {
  claim result.all_distinct(cover => cover.track)
  claim every cover in result { is_cover(batch, cover.track) }
  claim every payment in batch.payments {
    if is_cover(batch, payment.credit.track) {
      any cover in result { cover.track == payment.credit.track }
    }
  }

  claim every cover in result { cover.paid.units == paid_for(batch, cover.track) }
  claim every cover in result {
    cover.saved_if_dropped.units == saved_without(batch, cover.track)
  }

  claim every cover in result { cover.cost <= cover.saved_if_dropped }
  claim result.sum(cover => cover.cost.units) == saved_without_covers(batch)

  by_track = batch.payments.group_by(payment => payment.credit.track)
  covers = by_track.values()
    .filter(payments => payments.all(payment => payment.credit.standing == :outside))

  // Each group is one whole track, so its sums fit, and `taken` is the room that leaving it off
  // would free.
  prove every track, payments in by_track {
    payments[0].credit.track == track and is_one_track(batch, payments)
  }

  prove every payments in covers { is_one_track(batch, payments) }
  prove covers.all_distinct(payments => payments[0].credit.track)
  prove every payments in covers {
    payments.sum(payment => payment.paid.units) <= Int.max_value()
      and payments.sum(payment => payment.due.units - payment.due_above_cap().units)
        <= Int.max_value()
  } by {
    track_fits(batch, payments)
  }

  paid: List<Amount> = covers.map(payments => payments.sum(payment => payment.paid))
  taken: List<Amount> =
    covers.map(payments => payments.sum(payment => payment.due - payment.due_above_cap()))
  prove every i, payments in covers {
    paid[i].units == paid_for(batch, payments[0].credit.track)
      and taken[i].units == taken_by(batch, payments[0].credit.track)
  } by {
    track_adds_up(batch, payments)
  }

  prove every i, payments in covers {
    taken[i].units == payments.sum(payment => room_taken(payment))
  }

  prove taken.sum(each => each.units)
    == covers.sum(payments => payments.sum(payment => room_taken(payment)))
  prove taken.sum(each => each.units) == taken_by_covers(batch) by {
    covers_add_up(batch, by_track)
  }

  proof covers_save(batch)
  prove every payments in covers {
    saved_without(batch, payments[0].credit.track)
      == min(loss_of(batch), taken_by(batch, payments[0].credit.track))
  } by {
    track_saves(batch, payments[0].credit.track)
  }

  loss = batch.artist_loss()
  parts = money.ration(loss, taken) catch _ { panic("a batch's outside payments fit in an Amount") }
  List.filled_by(covers.size, i => CoverCost {
    track: covers[i][0].credit.track,
    paid: paid[i],
    cost: parts[i],
    saved_if_dropped: min(loss, taken[i]),
  })
}

spec fn is_cover(batch: Batch, track: Text) -> Bool {
  (any payment in batch.payments { payment.credit.track == track })
    and every payment in batch.payments {
      if payment.credit.track == track { payment.credit.standing == :outside }
    }
}

spec fn lists_covers(listed: [CoverCost], batches: [Batch]) -> Bool {
  every track: Text {
    (any cover in listed { cover.track == track })
      == any batch in batches { is_cover(batch, track) }
  }
}

spec fn total_paid(batches: [Batch], track: Text) -> Int {
  batches.sum(batch => if is_cover(batch, track) { paid_for(batch, track) } else { 0 })
}

spec fn total_saved(batches: [Batch], track: Text) -> Int {
  batches.sum(batch => if is_cover(batch, track) { saved_without(batch, track) } else { 0 })
}

spec fn paid_for(batch: Batch, track: Text) -> Int {
  batch.payments.sum(payment => if payment.credit.track == track { payment.paid.units } else { 0 })
}

// The cents that a payment counts against the contract's cap.
spec fn room_taken(payment: Payment) -> Int {
  if payment.credit.above_cap { 0 } else { payment.due.units }
}

spec fn loss_of(batch: Batch) -> Int {
  max(batch.payments.sum(payment => room_taken(payment)) - batch.contract_cap.units, 0)
}

// How much less would go over the cap if this track were left off.
spec fn saved_without(batch: Batch, track: Text) -> Int {
  rest = batch.payments.sum(payment => if payment.credit.track == track {
    0
  } else {
    room_taken(payment)
  })

  loss_of(batch) - max(rest - batch.contract_cap.units, 0)
}

// How much less would go over the cap if every cover were left off.
spec fn saved_without_covers(batch: Batch) -> Int {
  rest = batch.payments.sum(payment => if is_cover(batch, payment.credit.track) {
    0
  } else {
    room_taken(payment)
  })

  loss_of(batch) - max(rest - batch.contract_cap.units, 0)
}
