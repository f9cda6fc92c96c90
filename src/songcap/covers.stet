// What each cover song cost the artist. A cover is a track in which the artist controls no share.
import ./batch { Batch }
import ./entries { Name }
import ./money { Amount }

pub data CoverCost {
  track: Name,
  // What the cover's writers were paid.
  paid: Amount,
  // Its part of what the artist would have kept with no covers at all. These parts add up.
  cost: Amount,
  // What the artist would have kept without this cover alone. These can overlap, so they don't.
  saved_if_dropped: Amount,
}

// Returns each cover's figures over these batches, in the order that the covers first appear.
pub fn costs(batches: [Batch]) -> List<CoverCost> {
  all = batches.flat_map(batch => costs_in(batch))
  all.group_by(cover => cover.track).map((track, parts) => CoverCost {
    track,
    paid: parts.sum(part => part.paid),
    cost: parts.sum(part => part.cost),
    saved_if_dropped: parts.sum(part => part.saved_if_dropped),
  })
}

// Each cent that a cover takes of the cap is a cent that the artist loses, until the album fits.
fn costs_in(batch: Batch) -> List<CoverCost> {
  covers = batch.payments
    .group_by(payment => payment.credit.track)
    .values()
    .filter(payments => payments.all(payment => payment.credit.standing == :outside))
  paid: List<Amount> = covers.map(payments => payments.sum(payment => payment.paid))
  taken: List<Amount> =
    covers.map(payments => payments.sum(payment => payment.paid - payment.due_above_cap()))

  loss = batch.artist_loss()
  parts = money.ration(loss, taken) catch _ { panic("a batch's outside payments fit in an Amount") }
  List.filled_by(covers.size, i => CoverCost {
    track: covers[i][0].credit.track,
    paid: paid[i],
    cost: parts[i],
    saved_if_dropped: min(loss, taken[i]),
  })
}
