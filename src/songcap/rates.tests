import ./samples { date }

fn length(text: Str) -> Length { Length.read(text) else panic("that's a length") }

fn table_from(day: Str) -> RateTable {
  RateTable { from: date(day), per_song: 0.091, per_minute: 0.0175 }
}

test "a length is minutes and two digits of seconds" {
  expect length("4:05").seconds == 245
  expect length("74:00").seconds == 4440
  expect Length.read(each("", "4", "4:5", "4:60", "0:00", "-1:30", "1:+3", "1:02:03", ":30"))
    is none
  expect Length.read("999999999999999999:00") is none
}

test "a length reads back" (any_length: Length) { expect Length.read("{any_length}") == any_length }

test "a song over five minutes earns by each minute that it starts" {
  rates = table_from("2006-01-01")
  expect rates.full_rate(length("0:01")) == 0.091
  expect rates.full_rate(length("5:00")) == 0.091
  expect rates.full_rate(length("5:01")) == 0.105
  expect rates.full_rate(length("6:00")) == 0.105
  expect rates.full_rate(length("6:01")) == 0.1225
}

test "a table is in force from its first day until the next one's, in any order" {
  tables = [table_from("2024-01-01"), table_from("2006-01-01"), table_from("2023-01-01")]
  expect table_on(tables, date("2005-12-31")) is none
  expect table_on(tables, date("2022-12-31")) == tables[1]
  expect table_on(tables, date("2023-01-01")) == tables[2]
  expect table_on(tables, date("9999-12-31")) == tables[0]
}

test "an amount is rounded once, after it's multiplied by the copies" {
  three_quarters = Price { rate: 0.091, percent: 75 }
  expect three_quarters.amount(100_000, 100) == 6825
  expect three_quarters.amount(100_000, 33.3333) == 2275
  expect three_quarters.amount(20, 100) == 1.37  // exactly 1.365
  expect three_quarters.amount(1, 5) == 0
}

test "the copies that are paid on aren't rounded, and nor is the amount before them" {
  price = Price { rate: 0.127, percent: 75, paid_on: 85 }
  expect price.amount(1003, 100) == 81.21     // on 852.55 copies
  expect price.amount(1, 100) == 0.08         // 85% of a rounded 0.10 would be 0.09
  expect price.amount(10_000, 100) == 809.63  // exactly 809.625
}

test "an amount is only too large if it still is after free goods" {
  most = Int.max_value()
  expect Price { rate: 0.02, percent: 100, paid_on: 50 }.amount(most, 100).units == most
  expect Price { rate: 0.02, percent: 100, paid_on: 50.0001 }.amount(most, 100) fails TooLarge {}
}

test "an amount that can be held is worked out, however large its factors are" {
  expect Price { rate: 0.091, percent: 1_000_000_000 }.amount(1, 100) == 910_000
  expect Price { rate: 0.01, percent: 100 }.amount(Int.max_value(), 100).units == Int.max_value()
}

test "an amount that can't be held is refused" {
  expect Price { rate: 0.010001, percent: 100 }.amount(Int.max_value(), 100) fails TooLarge {}
  expect Price { rate: 0.091, percent: 100 }.amount(Int.max_value(), 100) fails TooLarge {}
  expect Price { rate: 1, percent: 100_000_000 }.amount(1_000_000_000_000, 100) fails TooLarge {}
  expect table_from("2006-01-01").full_rate(Length { seconds: Int.max_value() }) fails TooLarge {}
}
