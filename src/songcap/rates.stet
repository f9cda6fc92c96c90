// What a song earns for each copy, and what that comes to for a share of many copies.
import json { Json }
import time
import ./money { Amount, TooLarge, Usd }

pub type Millionths = Decimal(6)
pub type Percentage = Decimal(4)

// Dollars for each copy, as in 0.0239.
pub type Rate = Millionths where it >= 0, "can't be negative"
pub type Percent = Percentage where it >= 0, "can't be negative"
pub type Count = Int where it >= 0, "can't be negative"
pub type SharePercent = Percentage where 0 < it <= 100, "must be above 0 and at most 100"

// The percent of the copies that earn. The rest are written off as free goods.
pub type PaidOnPercent = Percentage where 1 < it <= 100

// A track's playing time, which is written as minutes and seconds, as in 4:05.
pub data Length { seconds: Int } where seconds > 0

pub Length is Shown {
  fn text(self) -> Text { "{@seconds / 60}:{(@seconds % 60).zero_pad(2)}" }
}

pub Length is FromText {
  misfit = "must be minutes and seconds, as in 4:05"

  fn read(text: Str) -> Length? {
    (minute_digits, some(second_digits)) = text.cut(':') else return none
    minutes = try minute_digits.parse_digits(10)
    seconds = try second_digits.parse_digits(10)
    if second_digits.size != 2 or seconds >= 60 { return none }

    total = try (try minutes.checked_mul(60)).checked_add(seconds)
    if total > 0 { Length { seconds: total } } else { none }
  }
}

// The statutory rates, from one date until the next table's.
pub data RateTable { from: time.Date, per_song: Rate, per_minute: Rate }
pub RateTable is Json

// Returns the table in force on a date, or none if they all start later. They may be in any order.
pub fn table_on(tables: [RateTable], date: time.Date) -> RateTable? {
  claim (result is none) == tables.all(each => each.from > date)
  claim if result is some(found) { tables.has(found) and found.from <= date }
  claim if result is some(found) {
    every other in tables { other.from <= found.from or other.from > date }
  }

  tables.filter(each => each.from <= date).max_by(each => each.from)
}

// Whether this is the latest of the tables to start on or before the date.
pub spec fn RateTable.is_in_force(self, tables: [RateTable], date: time.Date) -> Bool {
  tables.has(self)
    and @from <= date
    and every other in tables { other.from <= @from or other.from > date }
}

// A song earns the rate per song, or the rate for each minute that it starts if that's more.
pub fn RateTable.full_rate(self, length: Length) -> Rate {
  spec exact = max(@per_song.units, @per_minute.units * ((length.seconds + 59) / 60))
  claim fails == (exact > Int.max_value())
  claim if succeeds { result.units == exact }

  by_length = @per_minute.units.checked_mul(length.seconds.ceil_div(60)) else fail TooLarge {}
  max(@per_song, Millionths.units(by_length))
}

// A price for each copy of a whole song, such as 75% of $0.091, paid on 85% of the copies. It's
// kept in parts so that nothing is rounded until it has been multiplied by the copies.
pub data Price { rate: Rate, percent: Percent, paid_on: PaidOnPercent = 100 }

// How many units of a rate times three percentages make a cent.
const units_per_cent = i128(10_000) * 1_000_000 * 1_000_000 * 1_000_000

// Returns what `share` percent of the song earns on these copies, to the nearest cent. Half a cent
// is rounded up.
pub fn Price.amount(self, copies: Count, share: SharePercent) -> Amount {
  claim fails == (@cents_for(copies, share) > Int.max_value())
  claim if succeeds { @comes_to(result, copies, share) }

  gross = i128(@rate.units) * copies
  part = i128(@percent.units) * share.units * @paid_on.units
  cents = gross.mul_div(part, units_per_cent, :half_up) else fail TooLarge {}
  Usd.units(Int.of(cents) else fail TooLarge {})
}

pub spec fn Price.comes_to(self, amount: Amount, copies: Int, share: Percent) -> Bool {
  amount.units == @cents_for(copies, share)
}

// The nearest cent to copies × rate × percent × share × the percent that's paid on. The exact
// product has 24 decimal places of a dollar.
spec fn Price.cents_for(self, copies: Int, share: Percent) -> Int {
  exact = (@rate.units * copies) * (@percent.units * share.units * @paid_on.units)
  (exact + 5_000_000_000_000_000_000_000) / 10_000_000_000_000_000_000_000
}
