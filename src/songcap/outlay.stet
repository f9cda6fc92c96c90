// Adds up the money in a report's totals.
import ./batch { Batch }
import ./money { Amount }

// What writers were paid, and who bore it.
pub type Outlay {
  pub readonly paid: Amount,
  pub readonly label_cost: Amount,
  pub readonly artist_charge: Amount,
}
  claim @paid.units == @label_cost.units + @artist_charge.units

pub fn Outlay.of_batches(batches: [Batch]) -> Outlay {
  claim if succeeds {
    result.paid.units == batches.sum(batch => batch.payments.sum(payment => payment.paid.units))
      and result.label_cost.units == batches.sum(batch => batch.label_cost.units)
      and result.artist_charge.units == batches.sum(batch => batch.artist_charge.units)
  }

  Outlay.sum_of(batches.map(batch => Outlay {
    paid: batch.payments.sum(payment => payment.paid),
    label_cost: batch.label_cost,
    artist_charge: batch.artist_charge,
  }))
}

pub fn Outlay.sum_of(parts: [Outlay]) -> Outlay {
  claim if succeeds { result.is_sum_of(parts) }

  label_cost = money.total(parts.map(part => part.label_cost))
  artist_charge = money.total(parts.map(part => part.artist_charge))
  Outlay { paid: money.total([label_cost, artist_charge]), label_cost, artist_charge }
}

pub spec fn Outlay.is_sum_of(self, parts: [Outlay]) -> Bool {
  @paid.units == parts.sum(part => part.paid.units)
    and @label_cost.units == parts.sum(part => part.label_cost.units)
    and @artist_charge.units == parts.sum(part => part.artist_charge.units)
}
