// These tests run the real main on a simulated machine that has the files in sample/.
import server/scenarios { CommandResult, run_command, write_file }

const album_json: Str = embed "../sample/album.json"
const sales_csv: Str = embed "../sample/sales.csv"
const expected_summary: Str = embed "../test/expected/summary.txt"
const expected_statements: Str = embed "../test/expected/statements.txt"
const expected_covers: Str = embed "../test/expected/covers.txt"

with scenarios

fn with_sample(scene: fn()) {
  files = [("album.json", album_json), ("sales.csv", sales_csv)]
  scenarios.run(main, autostart: false, files: files.map(x => (x.0, x.1.bytes)), scene)
}

fn refused(message: Str) -> CommandResult {
  CommandResult { exit_code: 1, stderr: "songcap: {message}\n" }
}

// Returns the sample's album with one piece of its text replaced.
fn changed(before: Str, after: Str) -> Text {
  expect album_json.count(before) == 1
  album_json.replace(before, after)
}

fn with_third_exception(exception: Str) -> Text {
  changed(`"above_cap": true}`, `"above_cap": true}, ` + exception)
}

fn expect_every_command_refuses(album_text: Str, message: Str) {
  write_file("bad.json", album_text)
  for command in ["summary", "statements", "covers"] {
    expect run_command("{command} bad.json sales.csv") == refused("bad.json: {message}")
  }
}

// Expects an album to be accepted, and returns its summary's lines without their padding.
fn summary_of(album_text: Str) -> List<Text> {
  write_file("changed.json", album_text)
  printed = run_command("summary changed.json sales.csv")
  expect printed.stderr == "" and printed.exit_code == 0
  printed.stdout.lines().map(line => line.words().list().join(" "))
}

// Returns the last cell, which is what's paid, of each line that has this text.
fn paid_on(lines: [Text], text: Str) -> List<Text> {
  lines.filter(line => line.contains(text)).map(line => "{line.cut_last(' ').1 else line}")
}

test "the sample's summary" {
  with_sample(() => {
    expect run_command("summary album.json sales.csv") == CommandResult { stdout: expected_summary }
  })
}

test "the summary names an edition that has no sales" {
  with_sample(() => {
    write_file("sales.csv", "edition,date,copies\nCD,2025-06-01,1\n")
    printed = run_command("summary album.json sales.csv").stdout
    expect printed.contains("\nCD: 1 copy under") and printed.contains("\nSingle: no sales\n")
  })
}

test "the sample's statements" {
  with_sample(() => {
    expect run_command("statements album.json sales.csv")
      == CommandResult { stdout: expected_statements }
  })
}

test "one publisher's statements have nobody else's" {
  with_sample(() => {
    harbor =
      expected_statements.split_text("\n\n").filter(each => each.contains("for Harbor Music"))
    expect harbor.size == 3
    expect run_command("statements album.json sales.csv --publisher 'Harbor Music'")
      == CommandResult { stdout: harbor.join("\n\n") }
    expect run_command("statements album.json sales.csv --publisher Harbor")
      == refused(`these sales have no statement for "Harbor"`)
  })
}

test "with no sales, it says that there are no statements" {
  with_sample(() => {
    write_file("sales.csv", "edition,date,copies\n")
    expect run_command("statements album.json sales.csv")
      == CommandResult { stdout: "There are no sales, so there are no statements.\n" }
  })
}

test "the sample's covers" {
  with_sample(() => {
    expect run_command("covers album.json sales.csv") == CommandResult { stdout: expected_covers }
  })
}

test "an edition with no covers, or no sales, says so" {
  with_sample(() => {
    write_file("album.json", album_json.replace(`"controlled": false`, `"controlled": true`))
    write_file("sales.csv", "edition,date,copies\nSingle,2025-06-01,100\n")
    printed = run_command("covers album.json sales.csv").stdout
    expect printed.contains("\nSingle: the cap cost the artist 0.00, and there are no covers\n")
    expect printed.contains("\nCD: no sales\n")
  })
}

test "a mistake is reported with its file, and no report is printed" {
  with_sample(() => {
    write_file("bad.json", album_json.replace(`"percent": 40`, `"percent": 41`))
    expect run_command("summary bad.json sales.csv")
      == refused(`bad.json: the shares of "Exact Fare" add up to 101%, not 100%`)

    write_file("bad.csv", sales_csv.replace("8000", "-8000"))
    expect run_command("summary album.json bad.csv")
      == refused("bad.csv: copies: can't be negative, on line 4")

    write_file("tape.csv", sales_csv.replace("Single", "Tape"))
    expect run_command("summary album.json tape.csv")
      == refused(`tape.csv: the album has no edition "Tape"`)

    write_file("early.csv", sales_csv.replace("2025-11-30", "2024-12-31"))
    expect run_command("summary album.json early.csv")
      == refused("early.csv: no rate table is in force on 2024-12-31")

    write_file("huge.csv", sales_csv.replace("8000", "9000000000000000000"))
    expect run_command("summary album.json huge.csv")
      == refused("the amounts are too large to work out")

    expect run_command("summary lost.json sales.csv")
      == refused("lost.json: no such file or folder")
    expect run_command("summary album.json lost.csv") == refused("lost.csv: no such file or folder")
    expect run_command("summary album.json").exit_code == 2
  })
}

test "an exception with an empty list of editions doesn't lower a writer's rate on all of them" {
  with_sample(() => {
    write_file("bad.json", album_json.replace(`"editions": ["CD"]`, `"editions": []`))
    expect run_command("statements bad.json sales.csv") == refused(
      `bad.json: "exceptions[0].editions": can't be empty: leave it out to mean every edition`
    )
  })
}

test "a publisher's payments aren't split between two spellings that print the same" {
  with_sample(() => {
    pasted =
      album_json.replace(`Sorrel", "publisher": "Harbor `, `Sorrel", "publisher": "Harbor\u00a0`)
    write_file("bad.json", pasted)
    expect run_command("statements bad.json sales.csv --publisher 'Harbor Music'")
      == refused(`bad.json: the publisher "Harbor Music" is spelled in two ways that look the same`)
  })
}

test "editions that each fit are only refused by a report whose total doesn't" {
  with_sample(() => {
    cd = "edition,date,copies\nCD,2026-01-31,100000000000000000\n"
    deluxe = "edition,date,copies\nDeluxe LP,2026-01-31,100000000000000000\n"
    for sales in [cd, deluxe] {
      write_file("one.csv", sales)
      expect run_command("summary album.json one.csv").exit_code == 0
    }

    write_file("both.csv", cd + deluxe.lines()[1])
    expect run_command("summary album.json both.csv")
      == refused("the amounts are too large to work out")
    expect run_command("statements album.json both.csv").exit_code == 0
  })
}

test "an outside co-writer isn't cut by an exception that only names the track" {
  with_sample(() => {
    for terms in [`"percent": 87.5`, `"rate": 0.2`, `"percent": 99.9999, "above_cap": true`] {
      expect_every_command_refuses(
        with_third_exception(`{"track": "Exact Fare", ` + terms + `}`),
        `exception 3 needs a "writer": it could cut the pay of "Teo Marsh" on "Exact Fare"`,
      )
    }
  })
}

test "a cover's writer isn't cut by an exception that only names an edition" {
  with_sample(() => {
    expect_every_command_refuses(
      with_third_exception(`{"editions": ["Single"], "percent": 50}`),
      `exception 3 needs a "writer": it could cut the pay of "Ida Sorrel" on "Paper Moonlight"`,
    )
  })
}

test "an exception that names a writer changes only that writer's rate" {
  with_sample(() => {
    for_mara = summary_of(
      with_third_exception(`{"track": "Exact Fare", "writer": "Mara Quill", "percent": 87.5}`)
    )
    expect paid_on(for_mara, "Teo Marsh") == ["2,032.00", "419.20", "524.00"]  // 2,975.20 in all
    expect for_mara.last() == "Total 28,777.63 28,178.13 599.50 7,762.75"

    for_teo = summary_of(with_third_exception(`{"writer": "Teo Marsh", "percent": 87.5}`))
    expect paid_on(for_teo, "Teo Marsh") == ["1,778.00", "366.80", "458.50"]  // 2,603.30 in all
  })
}

test "an exception needs no writer if it names a cover, or can't lower an outside share" {
  with_sample(() => {
    halved = summary_of(with_third_exception(`{"track": "Winter Waltz", "percent": 50}`))
    expect paid_on(halved, "Winter Waltz") == ["378.00", "378.00"]

    freed = with_third_exception(`{"editions": ["Single"], "percent": 100, "above_cap": true}`)
    expect summary_of(freed).has("Single 635.00 635.00 0.00 0.00")

    _ = summary_of(with_third_exception(`{"track": "Last Stop", "percent": 50}`))
    _ = summary_of(with_third_exception(`{"track": "Exact Fare", "percent": 100}`))
    _ = summary_of(with_third_exception(`{"track": "Exact Fare", "above_cap": true}`))
  })
}

fn with_controlled_percent(figure: Str) -> Text {
  changed(`"controlled_percent": 75`, `"controlled_percent": ` + figure)
}

fn with_cap_percent(figure: Str) -> Text {
  changed(`"cap_songs": 5`, `"cap_songs": 5, "cap_percent": ` + figure)
}

test "a percent in the wrong unit is refused" {
  with_sample(() => {
    for figure in ["0.75", "1", "100.0001", "750"] {
      expect_every_command_refuses(
        with_controlled_percent(figure),
        "the contract's controlled_percent must be 0, or above 1 and at most 100: write 75 for 75%",
      )
    }

    expect_every_command_refuses(
      with_cap_percent("0.75"),
      "the contract's cap_percent must be 0 or above 1: write 75 for 75%",
    )
    expect_every_command_refuses(
      changed(`"percent": 75`, `"percent": 0.75`),
      "exception 1's percent must be 0 or above 1: write 75 for 75%",
    )
  })
}

test "a statutory rate in cents is refused" {
  with_sample(() => {
    advice = "must be below 1, in dollars: write 0.131 for 13.1 cents"
    for figure in ["1", "13.1"] {
      expect_every_command_refuses(
        changed("0.131", figure),
        "in the rate table from 2026-01-01, per_song {advice}",
      )
    }

    expect_every_command_refuses(
      changed("0.0252", "2.52"),
      "in the rate table from 2026-01-01, per_minute {advice}",
    )
  })
}

test "other unlikely figures are used as written" {
  with_sample(() => {
    _ = summary_of(with_controlled_percent("1.0001"))
    _ = summary_of(with_controlled_percent("100"))
    _ = summary_of(with_cap_percent("105"))
    _ = summary_of(changed("0.131", "0.999999"))

    long_track = summary_of(with_third_exception(`{"track": "Winter Waltz", "rate": 1.1}`))
    expect paid_on(long_track, "Winter Waltz") == ["5,500.00", "5,500.00"]
    expect summary_of(with_controlled_percent("0")).last()
      == "Total 21,348.30 317.50 21,030.80 0.00"
  })
}

test "a track that's on no edition is refused, but an edition with no sales counts" {
  with_sample(() => {
    left_off = changed(`, "Winter Waltz"`, "")
    expect_every_command_refuses(left_off, `the track "Winter Waltz" isn't on any edition`)

    single = `["Last Stop", "Paper Moonlight"]}`
    unsold = left_off.replace(single, single + `, {"name": "Tape", "tracks": ["Winter Waltz"]}`)
    expect summary_of(unsold).last() == "Total 28,178.13 28,178.13 0.00 6,260.00"
  })
}

fn with_idas_publisher(name: Str) -> Text {
  changed(`Sorrel", "publisher": "Harbor Music`, `Sorrel", "publisher": "` + name)
}

test "a capital letter doesn't split a publisher in two" {
  with_sample(() => {
    for name in ["Harbor music", "HARBOR  MUSIC"] {
      expect_every_command_refuses(
        with_idas_publisher(name),
        "the publisher \"Harbor Music\" is also spelled \"{name}\", with other capitals",
      )
    }

    expect_every_command_refuses(
      with_idas_publisher("Éditions Oak").replace("Old Oak Publishing", "éditions Oak"),
      `the publisher "Éditions Oak" is also spelled "éditions Oak", with other capitals`,
    )
  })
}

test "any other spelling is another publisher, and --publisher matches exactly" {
  with_sample(() => {
    write_file("two.json", with_idas_publisher("Harbour Music"))
    printed = run_command("statements two.json sales.csv --publisher 'Harbour Music'").stdout
    expect printed.contains("Ida Sorrel") and not printed.contains("Teo Marsh")

    expect run_command("statements album.json sales.csv --publisher 'Harbor music'")
      == refused(`these sales have no statement for "Harbor music"`)
  })
}

test "--publisher given twice is a wrong command line" {
  second = each(" 'Quill Songs'", " 'Harbor Music'", "='Quill Songs'")
  with_sample(() => {
    printed =
      run_command("statements album.json sales.csv --publisher 'Harbor Music' --publisher{second}")
    expect printed.exit_code == 2 and printed.stdout == ""
    expect printed.stderr.contains("--publisher was given twice")
  })
}

// Returns the sample's album with these fields added to the contract, and this reserve_percent on
// the Single.
fn with_reserves(
  terms: Str = `"reserve_percent": 25, "reserve_quarters": 2`,
  single: Str = "0",
) -> Text {
  changed(`"cap_songs": 5`, `"cap_songs": 5, ` + terms)
    .replace(`"cap_songs": 2`, `"cap_songs": 2, "reserve_percent": ` + single)
}

test "a reserve that's outside its limits is refused by its field's name" {
  with_sample(() => {
    limits = "reserve_percent must be 0, or above 1 and at most 100: write 75 for 75%"
    for figure in ["0.25", "1", "100.0001"] {
      expect_every_command_refuses(
        with_reserves(`"reserve_quarters": 2, "reserve_percent": ` + figure),
        "the contract's {limits}",
      )
    }

    for figure in ["0.25", "1", "100.0001", "null"] {
      expect_every_command_refuses(
        with_reserves(single: figure),
        "on the edition \"Single\", {limits}",
      )
    }

    for figure in ["0", "13", "null"] {
      expect_every_command_refuses(
        with_reserves(`"reserve_percent": 25, "reserve_quarters": ` + figure),
        "the contract's reserve_quarters must be a whole number from 1 to 12",
      )
    }

    expect_every_command_refuses(
      with_reserves(`"reserve_percent": 25`),
      "the contract needs reserve_quarters, since a reserve_percent is above 0",
    )
    expect_every_command_refuses(
      with_reserves(`"reserve_quarters": 2.5`),
      `"contract.reserve_quarters": must be a whole number`,
    )
    expect_every_command_refuses(
      with_reserves(`"reserve_percent": null`),
      `"contract.reserve_percent": is null`,
    )
  })
}

test "without a quarter, a reserve is refused, and one of 0 changes nothing" {
  with_sample(() => {
    write_file("zero.json", with_reserves(`"reserve_percent": 0, "reserve_quarters": 2`))
    expect run_command("summary zero.json sales.csv") == CommandResult { stdout: expected_summary }

    message = "a reserve_percent above 0 needs a quarter: give one with --quarter"
    expect_every_command_refuses(with_reserves(), message)
    write_file("sales.csv", sales_csv + "CD,2026-06-30,-4000\n")
    expect_every_command_refuses(with_reserves(), message)
  })
}
