// The calendar quarters by which royalties are paid.
import time

// Counts the quarters from 0000-Q1 to 9999-Q4, which have all the dates that there are.
pub type QuarterIndex = Int where 0 <= it < 40_000

// It's written as in 2026-Q2.
pub data Quarter { index: QuarterIndex }
Quarter is Ordered

pub fn Quarter.containing(date: time.Date) -> Quarter {
  claim result.index / 4 == date.year
  claim 3 * (result.index % 4) < date.month <= 3 * (result.index % 4) + 3

  Quarter { index: date.year * 4 + (date.month - 1) / 3 }
}

pub Quarter is Shown {
  fn text(self) -> Text { "{(@index / 4).zero_pad(4)}-Q{@index % 4 + 1}" }
}

pub Quarter is FromText {
  misfit = "must be a calendar quarter, as in 2026-Q2"

  fn read(text: Str) -> Quarter? {
    (year_digits, some(digit)) = text.cut_text("-Q") else return none
    if year_digits.size != 4 or digit.size != 1 { return none }

    year = try time.Year.of(try year_digits.parse_digits(10))
    number = try digit.parse_digits(10)
    if 1 <= number <= 4 { Quarter { index: year * 4 + number - 1 } } else { none }
  }
}
