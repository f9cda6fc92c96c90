// Settles the copies of one edition that were sold under one rate table. The cap is for each copy,
// so room that's left in one batch never makes up for another's excess.
import ./album { Album, Credit, Edition }
import ./cap { Demand }
import ./exceptions
import ./money { Amount, TooLarge }
import ./rates { Count, Millionths, Percent, Price, Rate, RateTable }

// `due` is what the share would be paid if there were no cap.
pub type Payment {
  pub readonly credit: Credit,
  pub readonly price: Price,
  pub readonly due: Amount,
  pub readonly paid: Amount,
}
  claim @paid <= @due

// Only this module can make or change a Batch, so these rules hold for every one that's reported.
pub type Batch {
  pub readonly rates: RateTable,
  pub readonly copies: Count,
  pub readonly cap_price: Price,
  // What `cap_price` comes to for these copies.
  pub readonly contract_cap: Amount,
  // The contract's cap, raised by the shares that the label agreed to pay above it.
  pub readonly cap: Amount,
  pub readonly payments: List<Payment>,
  pub readonly label_cost: Amount,
  pub readonly artist_charge: Amount,
}
  claim every payment in @payments { 0 <= payment.paid <= payment.due }
  claim every payment in @payments {
    payment.credit.standing == :controlled or payment.paid == payment.due
  }
  claim every payment in @payments {
    if payment.credit.above_cap { payment.paid == payment.due }
  }
  claim @cap.units == @contract_cap.units + @payments.sum(payment => payment.due_above_cap().units)
  claim @payments.sum(payment => payment.paid.units) == @label_cost.units + @artist_charge.units
  claim @label_cost.units == min(@cap.units, @payments.sum(payment => payment.due.units))
  // The artist is only charged once their own shares have nothing left to give.
  claim every payment in @payments {
    if @artist_charge > 0
        and payment.credit.standing == :controlled
        and not payment.credit.above_cap {
      payment.paid == 0
    }
  }
  // Each squeezed share is less than a cent from its exact proportion of the room.
  claim is_in_proportion(@payments, @cap)
  // So a batch's own figures can be added without checking. A sum over batches needs `money.total`.
  claim @payments.sum(payment => payment.due.units) <= Int.max_value()

pub fn Batch.settle(album: Album, edition: Edition, rates: RateTable, copies: Count) -> Batch {
  claim if succeeds {
    result.rates == rates and result.copies == copies and result.is_priced_for(album, edition)
  }

  // Nothing in the artist's contract has a say in what an outside writer is paid.
  claim if succeeds {
    every payment in result.payments {
      if payment.credit.standing == :outside {
        is_full_price(payment.price, payment.credit, rates)
          and payment.price.paid_on == 100
          and payment.price.comes_to(payment.paid, copies, payment.credit.share)
      }
    }
  }

  // Only a lower negotiated rate pays them less than the statutory one. `Album.new` says who can
  // have such a rate.
  claim if succeeds {
    every payment in result.payments {
      if payment.credit.standing == :outside and exceptions.keeps_full_rate(payment.credit.deal) {
        payment.paid.units >= statutory_cents(payment.credit, rates, copies)
      }
    }
  }

  cap_price = cap_price_of(album, edition, rates)
  contract_cap = cap_price.amount(copies, 100)

  var payments = List<Payment>()
  for credit in edition.credits {
    price = price_of(album, edition, credit, rates)
    payments.push(Payment { credit, price, due: price.amount(copies, credit.share), paid: 0 })
  }

  // This refuses a batch whose dues are too large together.
  _ = money.total(payments.map(payment => payment.due))

  limit = money.total([contract_cap, money.total(payments.map(payment => payment.due_above_cap()))])
  demands = payments.map(payment => payment.demand())
  fit = cap.fit(limit, demands)
  for i in 0..payments.size { payments[i].paid = fit.paid[i] }

  // This step isn't needed, but the proof that the books balance is much quicker with it.
  prove payments.map(payment => payment.paid) == fit.paid

  // These carry the fit's proportions over to the payments. Without them, that proof is at its
  // limit.
  prove payments.sum(payment => if can_be_cut(payment.credit) { payment.due.units } else { 0 })
      == cap.cents_due(demands, :controlled)
    and payments.sum(payment => if can_be_cut(payment.credit) { 0 } else { payment.due.units })
      == cap.cents_due(demands, :outside)
  prove is_in_proportion(payments, limit)

  Batch {
    rates,
    copies,
    cap_price,
    contract_cap,
    cap: limit,
    payments,
    label_cost: fit.label_cost,
    artist_charge: fit.artist_charge,
  }
}

// Whether the batch has the contract's cap for this edition, and a payment for each of its credits
// that's due at the right price.
pub spec fn Batch.is_priced_for(self, album: Album, edition: Edition) -> Bool {
  is_cap_price(@cap_price, album, edition, @rates)
    and @cap_price.comes_to(@contract_cap, @copies, 100)
    and @payments.size == edition.credits.size
    and every i, payment in @payments {
      payment.credit == edition.credits[i]
        and is_right_price(payment.price, album, payment.credit, @rates)
        and payment.price.paid_on
          == (if payment.credit.standing == :controlled { edition.paid_on } else { 100 })
        and payment.price.comes_to(payment.due, @copies, payment.credit.share)
    }
}

spec fn is_cap_price(price: Price, album: Album, edition: Edition, rates: RateTable) -> Bool {
  price.rate.units == (album.frozen_rates else rates).per_song.units * edition.cap_songs
    and price.percent == (album.contract.cap_percent else album.contract.controlled_percent)
    and price.paid_on == edition.paid_on
}

// The contract only sets the rate of an artist's share that has no negotiated rate.
spec fn is_right_price(price: Price, album: Album, credit: Credit, rates: RateTable) -> Bool {
  if credit.standing == :outside or credit.deal is not none {
    return is_full_price(price, credit, rates)
  }

  agreed = album.frozen_rates else rates
  minutes = if album.contract.pays_long_songs { (credit.length.seconds + 59) / 60 } else { 0 }
  price.percent == album.contract.controlled_percent
    and price.rate.units == max(agreed.per_song.units, agreed.per_minute.units * minutes)
}

spec fn is_full_price(price: Price, credit: Credit, rates: RateTable) -> Bool {
  by_length = rates.per_minute.units * ((credit.length.seconds + 59) / 60)
  statutory = max(rates.per_song.units, by_length)
  match credit.deal {
    none => price.percent == 100 and price.rate.units == statutory
    some(:percent_of_statutory(agreed)) => price.percent == agreed and price.rate.units == statutory
    some(:fixed(agreed)) => price.percent == 100 and price.rate == agreed
  }
}

// What a share of these copies earns at the full statutory rate, to the nearest cent.
spec fn statutory_cents(credit: Credit, rates: RateTable, copies: Int) -> Int {
  by_length = rates.per_minute.units * ((credit.length.seconds + 59) / 60)
  exact = (max(rates.per_song.units, by_length) * copies) * credit.share.units
  (exact + 5_000_000_000) / 10_000_000_000
}

spec fn is_in_proportion(payments: [Payment], limit: Amount) -> Bool {
  own = payments.sum(payment => if can_be_cut(payment.credit) { payment.due.units } else { 0 })
  room = limit.units
    - payments.sum(payment => if can_be_cut(payment.credit) { 0 } else { payment.due.units })
  every payment in payments {
    if can_be_cut(payment.credit) and 0 <= room < own {
      -own < payment.paid.units * own - room * payment.due.units < own
    }
  }
}

spec fn can_be_cut(credit: Credit) -> Bool {
  credit.standing == :controlled and not credit.above_cap
}

// What the cap took from the artist's own shares.
pub fn Batch.cut(self) -> Amount { @payments.sum(payment => payment.cut()) }

// All that the cap cost the artist, as a writer and as a performer.
pub fn Batch.artist_loss(self) -> Amount {
  // The artist loses just what goes over the cap.
  claim result.units == max(@payments.sum(payment => payment.due.units) - @cap.units, 0)

  @cut() + @artist_charge
}

pub fn Payment.due_above_cap(self) -> Amount {
  // Batch's claim about its cap calls this, so a slip here would otherwise change that too.
  claim result.units == if @credit.above_cap { @due.units } else { 0 }

  if @credit.above_cap { @due } else { 0 }
}

// A share above the cap is paid first, as an outside one is, from the room that was added for it.
fn Payment.demand(self) -> Demand {
  Demand { standing: if @credit.above_cap { :outside } else { @credit.standing }, due: @due }
}

pub fn Payment.cut(self) -> Amount { @due - @paid }

fn price_of(album: Album, edition: Edition, credit: Credit, rates: RateTable) -> Price {
  claim if succeeds { is_right_price(result, album, credit, rates) }
  claim if succeeds {
    result.paid_on == (if credit.standing == :controlled { edition.paid_on } else { 100 })
  }

  (rate, percent): (Rate, Percent) = match credit.deal {
    some(:percent_of_statutory(agreed)) => (rates.full_rate(credit.length), agreed)
    some(:fixed(agreed)) => (agreed, 100)
    none if credit.standing == :outside => (rates.full_rate(credit.length), 100)
    none => (artists_rate(album, credit, rates), album.contract.controlled_percent)
  }

  // Free goods are a term of the artist's contract, so an outside writer is paid on every copy.
  match credit.standing {
    :outside => Price { rate, percent, paid_on: 100 }
    :controlled => Price { rate, percent, paid_on: edition.paid_on }
  }
}

// The rate of which the contract pays the artist a percent.
fn artists_rate(album: Album, credit: Credit, rates: RateTable) -> Rate {
  agreed = album.frozen_rates else rates
  if album.contract.pays_long_songs { agreed.full_rate(credit.length) } else { agreed.per_song }
}

fn cap_price_of(album: Album, edition: Edition, rates: RateTable) -> Price {
  claim fails
    == ((album.frozen_rates else rates).per_song.units * edition.cap_songs > Int.max_value())
  claim if succeeds { is_cap_price(result, album, edition, rates) }

  per_song = (album.frozen_rates else rates).per_song
  Price {
    rate: Millionths.units(per_song.units.checked_mul(edition.cap_songs) else fail TooLarge {}),
    percent: album.contract.cap_percent else album.contract.controlled_percent,
    paid_on: edition.paid_on,
  }
}
