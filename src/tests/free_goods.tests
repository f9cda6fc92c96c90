// What a paid_on_percent below 100 does to the figures and the reports.
import server/scenarios { run_command, write_file }
import ../main {
  amounts_paid, every_command, lines_of, summary_of, with_sample, with_singles_term, with_term,
}

with scenarios

const home_demos = """
  \{"title": "Home Demos", "artist": "Mara Quill",
   "contract":
     \{"controlled_percent": 75, "cap_songs": 2, "rate_date": "2025-03-14", "paid_on_percent": 85},
   "rate_tables": [
     \{"from": "2025-01-01", "per_song": 0.127, "per_minute": 0.0245},
     \{"from": "2026-01-01", "per_song": 0.131, "per_minute": 0.0252}],
   "writers": [\{"name": "Mara Quill", "publisher": "Quill Songs", "controlled": true}],
   "tracks": [
     \{"title": "Dawn", "length": "3:00", "shares": [\{"writer": "Mara Quill", "percent": 100}]},
     \{"title": "Noon", "length": "3:00", "shares": [\{"writer": "Mara Quill", "percent": 100}]},
     \{"title": "Dusk", "length": "3:00", "shares": [\{"writer": "Mara Quill", "percent": 100}]}],
   "editions": [
     \{"name": "CD", "tracks": ["Dawn", "Noon", "Dusk"]},
     \{"name": "Single", "tracks": ["Dawn"]}]}
  """

const demo_sales = "CD,2025-11-01,10000\nSingle,2025-11-01,10000"

// Runs a report on this album and these rows of sales, and returns its lines.
fn demo(report: Str, album_text: Str = home_demos, rows: Str = demo_sales) -> List<Text> {
  write_file("demos.json", album_text)
  write_file("demos.csv", "edition,date,copies\n{rows}\n")
  lines_of("{report} demos.json demos.csv")
}

fn demos_with_exceptions() -> Text {
  exceptions = `{"track": "Dusk", "rate": 0.10, "above_cap": true}, `
    + `{"editions": ["Single"], "percent": 100}`
  home_demos.replace(`"editions"`, `"exceptions": [` + exceptions + `], "editions"`)
}

// Returns what's due, cut and paid on each of Mara Quill's shares.
fn maras_money(lines: [Text]) -> List<Text> {
  lines
    .filter(line => line.contains(" Mara Quill "))
    .map(line => line.words().list().last_items(3).join(" "))
}

test "royalties and the cap are figured on the percent that's paid on, with or without a quarter" {
  period = each("", " --quarter 2025-Q4")
  with_sample(() => {
    lines = demo("summary{period}")
    on_cd = "809.63 269.88 539.75"
    expect maras_money(lines) == [on_cd, on_cd, on_cd, "809.63 0.00 809.63"]
    expect lines[3].starts_with("The cap is 1,619.25,")
    expect lines.last() == "Total 2,428.88 2,428.88 0.00 809.64"
    expect maras_money(demo("statements{period}")) == maras_money(lines)
    expect demo("covers{period}")
      .has("All editions: the cap cost the artist 809.64, and there are no covers")
  })
}

test "free goods aren't rounded to whole copies" {
  with_sample(() => {
    expect maras_money(demo("summary", rows: "Single,2025-11-01,1000\nSingle,2025-11-30,3"))
      == ["81.21 0.00 81.21"]
    expect maras_money(demo("summary", rows: "Single,2025-11-01,1")) == ["0.08 0.00 0.08"]
  })
}

test "an edition is paid on its own percent of the copies" {
  with_sample(() => {
    whole_single =
      demo("summary", home_demos.replace(`"Single",`, `"Single", "paid_on_percent": 100,`))
    expect maras_money(whole_single).last() == "952.50 0.00 952.50"
    expect whole_single[..9] == demo("summary")[..9]  // the CD

    only_cd = demo(
      "summary",
      home_demos
        .replace(`, "paid_on_percent": 85`, "")
        .replace(`"CD",`, `"CD", "paid_on_percent": 87.5,`),
    )
    expect only_cd[3].starts_with("The cap is 1,666.88,")
    expect maras_money(only_cd) == [
      "833.44 277.81 555.63",
      "833.44 277.81 555.63",
      "833.44 277.82 555.62",
      "952.50 0.00 952.50",
    ]
  })
}

test "free goods apply to the artist's negotiated rates and shares above the cap" {
  with_sample(() => {
    lines = demo("summary", demos_with_exceptions(), demo_sales.replace("2025-11", "2026-02"))
    expect amounts_paid(lines, " Mara Quill ") == ["809.63", "809.62", "850.00", "1,113.50"]
    expect lines.has("The label bears 2,469.25, and the artist is charged 0.00.")
  })
}

test "free goods change a history's money, but not its counts" {
  with_sample(() => {
    held = home_demos.replace(
      `"cap_songs": 2`,
      `"cap_songs": 2, "reserve_percent": 25, "reserve_quarters": 1`,
    )
    rows = "CD,2025-11-01,4000\nCD,2026-02-01,-400"
    expect demo("history --quarter 2026-Q1", held, rows).filter(line => line.starts_with("CD 20"))
      == [
        "CD 2025-Q4 4,000 0 1,000 0 3,000 1,000 0 485.78 485.78 0.00",
        "CD 2026-Q1 0 400 0 600 600 0 0 97.16 97.16 0.00",
      ]

    statement = demo("statements --quarter 2026-Q1", held, rows)
    expect statement.has("0 400 0 600 600 0 0")
    expect amounts_paid(statement, " Mara Quill ") == ["32.39", "32.39", "32.38"]
  })
}

test "free goods leave outside publishers' statements as they were" {
  publisher = each("Harbor Music", "Old Oak Publishing")
  with_sample(() => {
    write_file("free.json", with_term("paid_on_percent", "85"))
    expect lines_of("statements free.json sales.csv --publisher '{publisher}'")
      == lines_of("statements album.json sales.csv --publisher '{publisher}'")
  })
}

test "a paid_on_percent of 100 changes no byte of any report" {
  with_sample(() => {
    write_file("whole.json", with_term("paid_on_percent", "100"))
    for report in every_command("2026-Q1") {
      printed = run_command("{report} whole.json sales.csv")
      expect printed.exit_code == 0 and printed == run_command("{report} album.json sales.csv")
    }
  })
}

test "the summary and the statements show the whole copies, and the percent that's paid on" {
  with_sample(() => {
    expect demo("summary")[2..6] == [
      "CD: 10,000 copies under the rate table from 2025-01-01",
      "The cap is 1,619.25, at 75% of 0.254 a copy, on 85% of copies.",
      "Track Writer Terms Share Rate Due Cut Paid",
      "Dawn Mara Quill controlled, on 85% of copies 100% 75% of 0.127 809.63 269.88 539.75",
    ]
    expect demo("statements").filter(line => line.starts_with("Dawn")) == [
      "Dawn Mara Quill 2025-01-01 3:00 100% 85% of 10,000 75% of 0.127 809.63 269.88 539.75",
      "Dawn Mara Quill 2025-01-01 3:00 100% 85% of 10,000 75% of 0.127 809.63 0.00 809.63",
    ]
  })
}

test "only what's figured on fewer than all the copies shows a percent of them" {
  with_sample(() => {
    lines = summary_of(with_singles_term("paid_on_percent", "87.5"))
    expect lines.filter(line => line.contains("of copies")) == [
      "The cap is 416.72, at 75% of 0.254 a copy, on 87.5% of copies, raised to 734.22 for the shares above it.",
      "Last Stop Mara Quill controlled, on 87.5% of copies 100% 75% of 0.127 208.36 0.00 208.36",
    ]
  })
}
