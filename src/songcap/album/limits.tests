type Field = controlled_percent | cap_percent | percent | rate | per_song | per_minute

// A rate table or an exception gets the figure at place `at`, of two.
fn Field.set(self, edit entry: AlbumEntry, at: Size, figure: Str) {
  percent = Percentage.read(figure) else panic("that's a percent")
  rate = rates.Millionths.read(figure) else panic("that's a rate")
  entry.exceptions = List.filled(2, Exception { writer: "Cy", above_cap: true })
  match self {
    :controlled_percent => entry.contract.controlled_percent = percent
    :cap_percent => entry.contract.cap_percent = percent
    :percent => entry.exceptions[at] = Exception { writer: "Cy", percent }
    :rate => entry.exceptions[at] = Exception { writer: "Cy", rate }
    :per_song => entry.rate_tables[at].per_song = rate
    :per_minute => entry.rate_tables[at].per_minute = rate
  }
}

test "each figure in the records has just its own limits, and is refused by its field's name" {
  field = each(Field.all)
  at = each(0, 1)
  figure = each("0", "0.0001", "0.9999", "1", "1.0001", "100", "100.0001", "1000000")
  answer = refusal(entry => field.set(edit entry, at, figure))

  is_accepted = match field {
    :controlled_percent => figure is "0" | "1.0001" | "100"
    :cap_percent | :percent => figure is "0" | "1.0001" | "100" | "100.0001" | "1000000"
    :per_song | :per_minute => figure is "0" | "0.0001" | "0.9999"
    :rate => true
  }

  expect if is_accepted { answer == "accepted" } else { answer.contains(" {field.name} must be ") }
}

test "a writer's share may be tiny" {
  answer = refusal(entry => {
    entry.tracks[1].shares[0].percent = 99.9999
    entry.tracks[1].shares[1].percent = 0.0001
  })

  expect answer == "accepted"
}

test "a reserve_percent is 0, or above 1 and at most 100, and then needs reserve_quarters" {
  figure = each("-25", "0", "0.25", "1", "1.0001", "100", "100.0001")
  (is_on_edition, has_quarters) = (each(false, true), each(false, true))
  percent = Percentage.read(figure) else panic("that's a percent")
  answer = refusal(entry => {
    if has_quarters { entry.contract.reserve_quarters = 2 }
    if is_on_edition {
      entry.editions[1].reserve_percent = percent
    } else {
      entry.contract.reserve_percent = percent
    }
  })

  place = if is_on_edition { `on the edition "Deluxe",` } else { "the contract's" }
  expect answer == match figure {
    "0" => "accepted"
    "1.0001" | "100" if has_quarters => "accepted"
    "1.0001" | "100" => "the contract needs reserve_quarters, since a reserve_percent is above 0"
    else => "{place} reserve_percent must be 0, or above 1 and at most 100: write 75 for 75%"
  }
}

test "reserve_quarters is from 1 to 12, even if nothing is held" {
  expect refusal(entry => entry.contract.reserve_quarters = 1) == "accepted"
  expect refusal(entry => entry.contract.reserve_quarters = 12) == "accepted"
  quarters = each(-1, 0, 13)
  expect refusal(entry => entry.contract.reserve_quarters = quarters)
    == "the contract's reserve_quarters must be a whole number from 1 to 12"
}

test "the contract's paid_on_percent is checked even if every edition replaces it" {
  answer = refusal(entry => {
    entry.contract.paid_on_percent = 0.85
    for edit edition in entry.editions { edition.paid_on_percent = 85 }
  })

  expect answer
    == "the contract's paid_on_percent must be above 1 and at most 100: write 75 for 75%"
}
