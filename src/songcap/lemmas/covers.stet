// Why the figures that come from grouping payments by track are what leaving tracks off would save.
part of covers

// Whether these are all the payments for one of the batch's tracks.
spec fn is_one_track(batch: Batch, payments: [Payment]) -> Bool {
  payments.size > 0
    and identical(
      payments,
      batch.payments.filter(each => each.credit.track == payments[0].credit.track),
    )
}

spec fn taken_by(batch: Batch, track: Text) -> Int {
  batch.payments.sum(payment => if payment.credit.track == track { room_taken(payment) } else { 0 })
}

spec fn taken_if_cover(batch: Batch, payment: Payment) -> Int {
  if is_cover(batch, payment.credit.track) { room_taken(payment) } else { 0 }
}

spec fn taken_by_covers(batch: Batch) -> Int {
  batch.payments.sum(payment => taken_if_cover(batch, payment))
}

proof fn track_adds_up(batch: Batch, payments: [Payment]) {
  require is_one_track(batch, payments)

  spec track = payments[0].credit.track
  claim payments.sum(payment => payment.paid.units) == paid_for(batch, track)
  claim payments.sum(payment => room_taken(payment)) == taken_by(batch, track)
  claim payments.all(payment => payment.credit.standing == :outside) == is_cover(batch, track)
  claim payments.sum(payment => taken_if_cover(batch, payment))
    == if is_cover(batch, track) { payments.sum(payment => room_taken(payment)) } else { 0 }
}

proof fn track_fits(batch: Batch, payments: [Payment]) {
  require is_one_track(batch, payments)
  claim payments.sum(payment => payment.paid.units) <= Int.max_value()
  claim payments.sum(payment => payment.due.units - payment.due_above_cap().units)
    <= Int.max_value()
}

proof fn covers_add_up(batch: Batch, by_track: Map<Name, List<Payment>>) {
  require every payment in batch.payments { by_track.has(payment.credit.track) }
  require every track, payments in by_track {
    payments.size > 0
      and identical(payments, batch.payments.filter(each => each.credit.track == track))
  }

  claim by_track.values()
      .filter(payments => payments.all(payment => payment.credit.standing == :outside))
      .sum(payments => payments.sum(payment => room_taken(payment)))
    == taken_by_covers(batch)

  sum_by_groups(
    batch.payments,
    each => each.credit.track,
    by_track,
    each => taken_if_cover(batch, each),
  )
  prove every payments in by_track.values() {
    payments.sum(payment => taken_if_cover(batch, payment))
      == if payments.all(payment => payment.credit.standing == :outside) {
        payments.sum(payment => room_taken(payment))
      } else {
        0
      }
  } by {
    track_adds_up(batch, payments)
  }
}

proof fn track_saves(batch: Batch, track: Text) {
  claim saved_without(batch, track) == min(loss_of(batch), taken_by(batch, track))
}

proof fn covers_save(batch: Batch) {
  claim saved_without_covers(batch) == min(loss_of(batch), taken_by_covers(batch))
  claim loss_of(batch) == max(batch.payments.sum(payment => payment.due.units) - batch.cap.units, 0)
}

spec fn listed_paid(listed: [CoverCost], track: Text) -> Int {
  listed.sum(cover => if cover.track == track { cover.paid.units } else { 0 })
}

spec fn listed_saved(listed: [CoverCost], track: Text) -> Int {
  listed.sum(cover => if cover.track == track { cover.saved_if_dropped.units } else { 0 })
}

spec fn adds_up(listed: [CoverCost], batches: [Batch]) -> Bool {
  every track: Text {
    listed_paid(listed, track) == total_paid(batches, track)
      and listed_saved(listed, track) == total_saved(batches, track)
  }
}

proof fn listed_once(listed: [CoverCost], track: Text) {
  require listed.all_distinct(cover => cover.track)
  claim every cover in listed {
    if cover.track == track {
      listed_paid(listed, track) == cover.paid.units
        and listed_saved(listed, track) == cover.saved_if_dropped.units
    }
  }

  claim if every cover in listed { cover.track != track } {
    listed_paid(listed, track) == 0 and listed_saved(listed, track) == 0
  }

  if listed.size > 0 { listed_once(listed[..listed.size - 1], track) }
}

proof fn parts_add_up(listed: [CoverCost], track: Text, parts: [CoverCost]) {
  require identical(parts, listed.filter(cover => cover.track == track))
  claim parts.sum(part => part.paid.units) == listed_paid(listed, track)
  claim parts.sum(part => part.saved_if_dropped.units) == listed_saved(listed, track)
}
