// Which of an album's figures are refused: those outside their limits, and nulls.
import server/scenarios
import ../main {
  amounts_paid, changed, expect_album_refused, reserves_json, summary_of, with_sample,
  with_singles_term, with_term, with_third_exception,
}

with scenarios

fn with_controlled_percent(figure: Str) -> Text {
  changed(`"controlled_percent": 75`, `"controlled_percent": ` + figure)
}

test "a percent in the wrong unit is refused" {
  with_sample(() => {
    for figure in ["0.75", "1", "100.0001", "750"] {
      expect_album_refused(
        with_controlled_percent(figure),
        "the contract's controlled_percent must be 0, or above 1 and at most 100: write 75 for 75%",
      )
    }

    expect_album_refused(
      with_term("cap_percent", "0.75"),
      "the contract's cap_percent must be 0 or above 1: write 75 for 75%",
    )
    expect_album_refused(
      changed(`"percent": 75`, `"percent": 0.75`),
      "exception 1's percent must be 0 or above 1: write 75 for 75%",
    )
  })
}

test "a statutory rate in cents is refused" {
  with_sample(() => {
    advice = "must be below 1, in dollars: write 0.131 for 13.1 cents"
    for figure in ["1", "13.1"] {
      expect_album_refused(
        changed("0.131", figure),
        "in the rate table from 2026-01-01, per_song {advice}",
      )
    }

    expect_album_refused(
      changed("0.0252", "2.52"),
      "in the rate table from 2026-01-01, per_minute {advice}",
    )
  })
}

test "a reserve that's outside its limits is refused by its field's name" {
  with_sample(() => {
    limits = "reserve_percent must be 0, or above 1 and at most 100: write 75 for 75%"
    for figure in ["0.25", "1", "100.0001"] {
      expect_album_refused(
        changed(`"reserve_percent": 25`, `"reserve_percent": ` + figure, reserves_json),
        "the contract's {limits}",
      )
    }

    for figure in ["0.25", "1", "100.0001"] {
      expect_album_refused(
        changed(`"reserve_percent": 0`, `"reserve_percent": ` + figure, reserves_json),
        "on the edition \"Single\", {limits}",
      )
    }

    for figure in ["0", "13"] {
      expect_album_refused(
        changed(`"reserve_quarters": 2`, `"reserve_quarters": ` + figure, reserves_json),
        "the contract's reserve_quarters must be a whole number from 1 to 12",
      )
    }

    expect_album_refused(
      changed(`, "reserve_quarters": 2`, "", reserves_json),
      "the contract needs reserve_quarters, since a reserve_percent is above 0",
    )
    expect_album_refused(
      with_term("reserve_quarters", "2.5"),
      `"contract.reserve_quarters": must be a whole number`,
    )
  })
}

test "a paid_on_percent that's outside its limits is refused by its field's name" {
  with_sample(() => {
    limits = "paid_on_percent must be above 1 and at most 100: write 75 for 75%"
    for figure in ["0", "0.85", "1", "100.0001", "-85"] {
      expect_album_refused(with_term("paid_on_percent", figure), "the contract's {limits}")
      expect_album_refused(
        with_singles_term("paid_on_percent", figure),
        "on the edition \"Single\", {limits}",
      )
    }

    places = "must have at most 4 digits after the point"
    expect_album_refused(
      with_term("paid_on_percent", "85.00001"),
      "\"contract.paid_on_percent\": {places}",
    )
    expect_album_refused(
      with_singles_term("paid_on_percent", "85.00001"),
      "\"editions[2].paid_on_percent\": {places}",
    )

    for figure in ["1.0001", "100"] {
      _ = summary_of(with_term("paid_on_percent", figure))
      _ = summary_of(with_singles_term("paid_on_percent", figure))
    }
  })
}

test "other unlikely figures are used as written" {
  with_sample(() => {
    _ = summary_of(with_controlled_percent("1.0001"))
    _ = summary_of(with_controlled_percent("100"))
    _ = summary_of(with_term("cap_percent", "105"))
    _ = summary_of(changed("0.131", "0.999999"))

    long_track = summary_of(with_third_exception(`{"track": "Winter Waltz", "rate": 1.1}`))
    expect amounts_paid(long_track, "Winter Waltz") == ["5,500.00", "5,500.00"]
    expect summary_of(with_controlled_percent("0")).last()
      == "Total 21,348.30 317.50 21,030.80 0.00"
  })
}

test "a null rate_date, cap_percent or cap_songs isn't taken as left out" {
  with_sample(() => {
    expect_album_refused(changed(`"2025-03-14"`, "null"), `"contract.rate_date": is null`)
    expect_album_refused(with_term("cap_percent", "null"), `"contract.cap_percent": is null`)
    expect_album_refused(
      changed(`"cap_songs": 2`, `"cap_songs": null`),
      `"editions[2].cap_songs": is null`,
    )
  })
}

test "a null reserve_percent or paid_on_percent in the contract is refused as a null" {
  field = each("reserve_percent", "paid_on_percent")
  with_sample(() => {
    expect_album_refused(with_term(field, "null"), "\"contract.{field}\": is null")
  })
}

test "a null reserve_quarters, or percent on an edition, is refused with that field's limits" {
  with_sample(() => {
    expect_album_refused(
      changed(`"reserve_quarters": 2`, `"reserve_quarters": null`, reserves_json),
      "the contract's reserve_quarters must be a whole number from 1 to 12",
    )
    expect_album_refused(
      changed(`"reserve_percent": 0`, `"reserve_percent": null`, reserves_json),
      `on the edition "Single", reserve_percent must be 0, or above 1 and at most 100: `
        + "write 75 for 75%",
    )
    expect_album_refused(
      with_singles_term("paid_on_percent", "null"),
      `on the edition "Single", paid_on_percent must be above 1 and at most 100: write 75 for 75%`,
    )
  })
}
