expect total([]) == 0
expect total([0.10, 0.25]) == 0.35
expect total([Usd.units(Int.max_value()), 0.01]) fails TooLarge {}

test "a pot that's enough pays every weight, and no more" {
  expect ration(5, [1, 0, 2]) == [1, 0, 2]
  expect ration(0, [0, 0]) == [0, 0]
}

test "a short pot is shared in proportion, with a tie's odd cent to the earliest" {
  expect ration(3, [2, 0, 4]) == [1, 0, 2]
  expect ration(1, [5, 5, 5]) == [0.34, 0.33, 0.33]
}
