// Amounts of money, in dollars and cents.

pub type Usd = Decimal(2)
pub type Amount = Usd where it >= 0

// The entries lead to a number that doesn't fit in 64 bits.
pub data TooLarge {}

pub TooLarge is Shown {
  fn text(self) -> LogLine { "the amounts are too large to work out" }
}

// Adds up amounts that come from the clerk's entries, and so may be of any size.
pub fn total(amounts: [Amount]) -> Amount {
  claim fails == (amounts.sum(amount => amount.units) > Int.max_value())
  claim if succeeds { result.units == amounts.sum(amount => amount.units) }

  var sum: Amount = 0
  for amount in amounts {
    sum = Usd.units(sum.units.checked_add(amount.units) else fail TooLarge {})
  }

  sum
}

// Shares `pot` in proportion to `weights`. Odd cents go to the shares that rounding cost the most,
// and then to the earliest. If the pot is enough for all, each share is its whole weight.
pub fn ration(pot: Amount, weights: [Amount]) -> List<Amount> {
  spec whole = weights.sum(weight => weight.units)
  claim fails == (whole > Int.max_value())
  claim if succeeds { result.size == weights.size }
  claim if succeeds { result.sum(share => share.units) == min(pot.units, whole) }
  claim if succeeds {
    every i in 0..weights.size { result[i] <= weights[i] }
  }

  claim if succeeds and pot.units >= whole { result == weights }
  claim if succeeds and pot.units < whole {
    every i in 0..weights.size {
      -whole < result[i].units * whole - pot.units * weights[i].units < whole
    }
  }

  if pot >= total(weights) { return copy weights }
  shares = pot.split_by_weights(weights.map(weight => weight.units))
    else panic("the weights add up to more than the pot, so one is positive")
  shares.map(share => Amount(share))
}
