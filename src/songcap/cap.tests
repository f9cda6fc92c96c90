fn outside(due: Amount) -> Demand { Demand { standing: :outside, due } }
fn controlled(due: Amount) -> Demand { Demand { standing: :controlled, due } }

test "under the cap, everyone is paid and the label keeps the rest" {
  expect fit(100, [outside(40), controlled(50)])
    == Fit { paid: [40, 50], label_cost: 90, artist_charge: 0 }
  expect fit(100, []) == Fit { paid: [], label_cost: 0, artist_charge: 0 }
}

test "over the cap, the artist's shares divide what the outside writers leave" {
  expect fit(100, [controlled(60), outside(40), controlled(30)])
    == Fit { paid: [40, 40, 20], label_cost: 100, artist_charge: 0 }
}

test "outside writers who fill the cap exactly leave nothing, and cause no charge" {
  expect fit(100, [outside(100), controlled(30)])
    == Fit { paid: [100, 0], label_cost: 100, artist_charge: 0 }
}

test "what outside writers take beyond the cap is charged to the artist" {
  expect fit(100, [outside(70), controlled(30), outside(30.01)])
    == Fit { paid: [70, 0, 30.01], label_cost: 100, artist_charge: 0.01 }
  expect fit(0, [outside(5)]) == Fit { paid: [5], label_cost: 0, artist_charge: 5 }
}

test "an odd cent never goes to an outside writer" {
  expect fit(1.01, [outside(1), controlled(1), controlled(1)]).paid == [1, 0.01, 0]
}
