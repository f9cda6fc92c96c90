// Whose pay a negotiated exception may change, and when it's refused.
import server/scenarios { run_command, write_file }
import ../main {
  album_json, amounts_paid, expect_album_refused, lines_of, refused, sample_totals, summary_of,
  with_sample, with_third_exception,
}

with scenarios

test "an exception with an empty list of editions doesn't lower a writer's rate on all of them" {
  with_sample(() => {
    write_file("bad.json", album_json.replace(`"editions": ["CD"]`, `"editions": []`))
    expect run_command("statements bad.json sales.csv") == refused(
      `bad.json: "exceptions[0].editions": can't be empty: leave it out to mean every edition`
    )
  })
}

test "an outside co-writer isn't cut by an exception that only names the track" {
  with_sample(() => {
    for terms in [`"percent": 87.5`, `"rate": 0.2`, `"percent": 99.9999, "above_cap": true`] {
      expect_album_refused(
        with_third_exception(`{"track": "Exact Fare", ` + terms + `}`),
        `exception 3 needs a "writer": it could cut the pay of "Teo Marsh" on "Exact Fare"`,
      )
    }
  })
}

test "a cover's writer isn't cut by an exception that only names an edition" {
  with_sample(() => {
    expect_album_refused(
      with_third_exception(`{"editions": ["Single"], "percent": 50}`),
      `exception 3 needs a "writer": it could cut the pay of "Ida Sorrel" on "Paper Moonlight"`,
    )
  })
}

test "an exception that names a writer changes only that writer's rate" {
  with_sample(() => {
    for_mara = summary_of(
      with_third_exception(`{"track": "Exact Fare", "writer": "Mara Quill", "percent": 87.5}`)
    )

    // 2,975.20 in all
    expect amounts_paid(for_mara, "Teo Marsh") == ["2,032.00", "419.20", "524.00"]
    expect for_mara.last() == "Total 28,777.63 28,178.13 599.50 7,762.75"

    for_teo = summary_of(with_third_exception(`{"writer": "Teo Marsh", "percent": 87.5}`))

    // 2,603.30 in all
    expect amounts_paid(for_teo, "Teo Marsh") == ["1,778.00", "366.80", "458.50"]
  })
}

test "an exception needs no writer if it names a cover, or can't lower an outside share" {
  with_sample(() => {
    halved = summary_of(with_third_exception(`{"track": "Winter Waltz", "percent": 50}`))
    expect amounts_paid(halved, "Winter Waltz") == ["378.00", "378.00"]

    freed = with_third_exception(`{"editions": ["Single"], "percent": 100, "above_cap": true}`)
    expect summary_of(freed).has("Single 635.00 635.00 0.00 0.00")

    _ = summary_of(with_third_exception(`{"track": "Last Stop", "percent": 50}`))
    _ = summary_of(with_third_exception(`{"track": "Exact Fare", "percent": 100}`))
    _ = summary_of(with_third_exception(`{"track": "Exact Fare", "above_cap": true}`))
  })
}

test "a song in the public domain costs nothing, and is still listed as a cover" {
  with_sample(() => {
    write_file("album.json", with_third_exception(`{"track": "Winter Waltz", "rate": 0}`))
    expect lines_of("summary album.json sales.csv").last()
      == "Total 28,178.13 28,178.13 0.00 6,260.00"

    covers = lines_of("covers album.json sales.csv")
    all_editions = covers.find_where(line => line.starts_with("All editions"))
      else panic("the report has that section")
    expect covers[all_editions..].has("Winter Waltz 0.00 0.00 0.00")
  })
}

const ida_above = `{"writer": "Ida Sorrel", "above_cap": true}`

const idas_waltz_under =
  `{"track": "Winter Waltz", "writer": "Ida Sorrel", "percent": 100, "above_cap": false}`

const moonlight_under = `{"track": "Paper Moonlight", "percent": 100, "above_cap": false}`

test "an above_cap of false isn't overruled by another exception's true" {
  with_sample(() => {
    problem = `contradicts an earlier one's above_cap for "Ida Sorrel" on`
    for both in ["{ida_above}, {idas_waltz_under}", "{idas_waltz_under}, {ida_above}"] {
      expect_album_refused(with_third_exception(both), "exception 4 {problem} \"Winter Waltz\"")
    }

    expect_album_refused(
      with_third_exception(moonlight_under),
      "exception 3 {problem} \"Paper Moonlight\"",
    )
  })
}

test "an above_cap that's false on another edition, or left out, contradicts nothing" {
  with_sample(() => {
    on_cd = moonlight_under.replace(`"percent"`, `"editions": ["CD"], "percent"`)
    expect summary_of(with_third_exception(on_cd)).last() == sample_totals
    expect summary_of(with_third_exception(idas_waltz_under)).last() == sample_totals

    left_out = idas_waltz_under.replace(`, "above_cap": false`, "")
    expect summary_of(with_third_exception("{ida_above}, {left_out}")).last()
      == "Total 34,940.13 34,940.13 0.00 1,010.00"

    expect_album_refused(
      with_third_exception(`{"track": "Last Stop", "above_cap": false}`),
      `"exceptions[2]": needs a percent, a rate or above_cap`,
    )
  })
}
