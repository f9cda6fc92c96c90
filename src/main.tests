// These tests run the real main on a simulated machine that has the files in sample/.
import server/scenarios { CommandResult, run_command, write_file }

pub const album_json: Str = embed "../sample/album.json"
pub const sales_csv: Str = embed "../sample/sales.csv"
pub const reserves_json: Str = embed "../sample/album_with_reserves.json"
pub const returns_csv: Str = embed "../sample/sales_with_returns.csv"
pub const expected_summary: Str = embed "../test/expected/summary.txt"
const expected_statements: Str = embed "../test/expected/statements.txt"
const expected_covers: Str = embed "../test/expected/covers.txt"

with scenarios

pub fn with_sample(scene: fn()) {
  files = [
    ("album.json", album_json),
    ("sales.csv", sales_csv),
    ("reserves.json", reserves_json),
    ("returns.csv", returns_csv),
  ]
  scenarios.run(main, autostart: false, files: files.map(x => (x.0, x.1.bytes)), scene)
}

pub fn refused(message: Str) -> CommandResult {
  CommandResult { exit_code: 1, stderr: "songcap: {message}\n" }
}

// Returns an album, which is the sample's by default, with one piece of its text replaced.
pub fn changed(before: Str, after: Str, album: Str = album_json) -> Text {
  expect album.count(before) == 1
  album.replace(before, after)
}

// Returns an album, which is the sample's by default, with a further field in its contract.
pub fn with_term(field: Str, value: Str, album: Str = album_json) -> Text {
  with_field_after(`"cap_songs": 5`, field, value, album)
}

// The same, with the field on the Single.
pub fn with_singles_term(field: Str, value: Str, album: Str = album_json) -> Text {
  with_field_after(`"cap_songs": 2`, field, value, album)
}

fn with_field_after(last: Str, field: Str, value: Str, album: Str) -> Text {
  changed(last, "{last}, \"{field}\": {value}", album)
}

pub fn with_third_exception(exception: Str) -> Text {
  changed(`"above_cap": true}`, `"above_cap": true}, ` + exception)
}

// The reports that run without --quarter, and those that run with it.
pub const plain_reports: List<Text> = ["summary", "statements", "covers"]

pub const quarterly_reports: List<Text> = ["summary", "statements", "covers", "history"]

// Returns every way to ask for a report, with this quarter and without one.
pub fn every_command(quarter: Str = "2025-Q4") -> List<Text> {
  plain_reports + quarterly_reports.map(name => "{name} --quarter {quarter}")
}

pub fn expect_refused(commands: [Text], files: Str, message: Str) {
  for command in commands { expect run_command("{command} {files}") == refused(message) }
}

// Expects every command to refuse this album, beside the sample's sales.
pub fn expect_album_refused(album_text: Str, message: Str) {
  write_file("bad.json", album_text)
  expect_refused(every_command(), "bad.json sales.csv", "bad.json: {message}")
}

// Expects every command to refuse these sales, beside the sample's album.
fn expect_sales_refused(sales: Str, message: Str) {
  write_file("bad.csv", sales)
  expect_refused(every_command(), "album.json bad.csv", "bad.csv: {message}")
}

// Expects an album to be accepted, and returns its summary's lines without their padding.
pub fn summary_of(album_text: Str) -> List<Text> {
  write_file("changed.json", album_text)
  lines_of("summary changed.json sales.csv")
}

// Expects a command to succeed, and returns its lines without their padding.
pub fn lines_of(command: Str) -> List<Text> {
  printed = run_command(command)
  expect printed.stderr == "" and printed.exit_code == 0
  printed.stdout.lines().map(line => line.words().list().join(" "))
}

// Returns the last cell, which is what's paid, of each line that has this text.
pub fn amounts_paid(lines: [Text], text: Str) -> List<Text> {
  lines.filter(line => line.contains(text)).map(line => "{line.cut_last(' ').1 else line}")
}

test "the sample's summary" {
  with_sample(() => {
    expect run_command("summary album.json sales.csv") == CommandResult { stdout: expected_summary }
  })
}

test "the summary names an edition that has no sales" {
  with_sample(() => {
    write_file("sales.csv", "edition,date,copies\nCD,2025-06-01,1\n")
    printed = run_command("summary album.json sales.csv").stdout
    expect printed.contains("\nCD: 1 copy under") and printed.contains("\nSingle: no sales\n")
  })
}

test "the sample's statements" {
  with_sample(() => {
    expect run_command("statements album.json sales.csv")
      == CommandResult { stdout: expected_statements }
  })
}

test "one publisher's statements have nobody else's" {
  with_sample(() => {
    harbor =
      expected_statements.split_text("\n\n").filter(each => each.contains("for Harbor Music"))
    expect harbor.size == 3
    expect run_command("statements album.json sales.csv --publisher 'Harbor Music'")
      == CommandResult { stdout: harbor.join("\n\n") }
    expect run_command("statements album.json sales.csv --publisher Harbor")
      == refused(`these sales have no statement for "Harbor"`)
  })
}

test "with no sales, it says that there are no statements" {
  with_sample(() => {
    write_file("sales.csv", "edition,date,copies\n")
    expect run_command("statements album.json sales.csv")
      == CommandResult { stdout: "There are no sales, so there are no statements.\n" }
  })
}

test "the sample's covers" {
  with_sample(() => {
    expect run_command("covers album.json sales.csv") == CommandResult { stdout: expected_covers }
  })
}

test "an edition with no covers, or no sales, says so" {
  with_sample(() => {
    write_file("album.json", album_json.replace(`"controlled": false`, `"controlled": true`))
    write_file("sales.csv", "edition,date,copies\nSingle,2025-06-01,100\n")
    printed = run_command("covers album.json sales.csv").stdout
    expect printed.contains("\nSingle: the cap cost the artist 0.00, and there are no covers\n")
    expect printed.contains("\nCD: no sales\n")
  })
}

test "a mistake is reported with its file, and no report is printed" {
  with_sample(() => {
    write_file("bad.json", album_json.replace(`"percent": 40`, `"percent": 41`))
    expect run_command("summary bad.json sales.csv")
      == refused(`bad.json: the shares of "Exact Fare" add up to 101%, not 100%`)

    write_file("bad.csv", sales_csv.replace("8000", "-8000"))
    expect run_command("summary album.json bad.csv")
      == refused("bad.csv: copies: can't be negative, on line 4")

    write_file("tape.csv", sales_csv.replace("Single", "Tape"))
    expect run_command("summary album.json tape.csv")
      == refused(`tape.csv: the album has no edition "Tape"`)

    write_file("early.csv", sales_csv.replace("2025-11-30", "2024-12-31"))
    expect run_command("summary album.json early.csv")
      == refused("early.csv: no rate table is in force on 2024-12-31")

    write_file("huge.csv", sales_csv.replace("8000", "9000000000000000000"))
    expect run_command("summary album.json huge.csv")
      == refused("the amounts are too large to work out")

    expect run_command("summary lost.json sales.csv")
      == refused("lost.json: no such file or folder")
    expect run_command("summary album.json lost.csv") == refused("lost.csv: no such file or folder")
    expect run_command("summary album.json").exit_code == 2
  })
}

test "editions that each fit are only refused by a report whose total doesn't" {
  with_sample(() => {
    cd = "edition,date,copies\nCD,2026-01-31,100000000000000000\n"
    deluxe = "edition,date,copies\nDeluxe LP,2026-01-31,100000000000000000\n"
    for sales in [cd, deluxe] {
      write_file("one.csv", sales)
      expect run_command("summary album.json one.csv").exit_code == 0
    }

    write_file("both.csv", cd + deluxe.lines()[1])
    expect run_command("summary album.json both.csv")
      == refused("the amounts are too large to work out")
    expect run_command("statements album.json both.csv").exit_code == 0
  })
}

test "a track that's on no edition is refused, but an edition with no sales counts" {
  with_sample(() => {
    left_off = changed(`, "Winter Waltz"`, "")
    expect_album_refused(left_off, `the track "Winter Waltz" isn't on any edition`)

    single = `["Last Stop", "Paper Moonlight"]}`
    unsold = left_off.replace(single, single + `, {"name": "Tape", "tracks": ["Winter Waltz"]}`)
    expect summary_of(unsold).last() == "Total 28,178.13 28,178.13 0.00 6,260.00"
  })
}

test "--publisher given twice is a wrong command line" {
  second = each(" 'Quill Songs'", " 'Harbor Music'", "='Quill Songs'")
  with_sample(() => {
    printed =
      run_command("statements album.json sales.csv --publisher 'Harbor Music' --publisher{second}")
    expect printed.exit_code == 2 and printed.stdout == ""
    expect printed.stderr.contains("--publisher was given twice")
  })
}

pub fn quarterly(report: Str, quarter: Str) -> Text {
  "{report} reserves.json returns.csv --quarter {quarter}"
}

test "--quarter in any other form, or given twice, is a wrong command line" {
  given = each("2026-Q5", "2026-q2", "2026-04-01", "''", "", "2026-Q2 --quarter 2026-Q2")
  with_sample(() => {
    for name in quarterly_reports {
      printed = run_command(quarterly(name, given))
      expect printed.exit_code == 2 and printed.stdout == ""
      expect printed.stderr.contains("--quarter")
    }
  })
}

test "the history needs a quarter" {
  with_sample(() => {
    printed = run_command("history album.json sales.csv")
    expect printed.exit_code == 2 and printed.stdout == "" and printed.stderr.contains("--quarter")
  })
}

test "an extra column in the sales is refused, since it could hide copies" {
  noted = "edition,date,copies,note\n"
  (sales, column) = each(
    (noted + "CD,2025-11-30,25,000\n", `"note"`),
    (
      noted + "CD,2025-11-30,25000,first\nCD,2025-12-31,15000,\"\nCD,2026-01-31,8000,\"\n",
      `"note"`,
    ),
    (noted, `"note"`),
    ("edition,date,copies,returns\nCD,2025-11-30,25000,4000\n", `"returns"`),
    ("album,edition,date,copies\nNight Bus,CD,2025-11-30,25000\n", `"album"`),
    ("edition,date,copies,\nCD,2025-11-30,25,000\n", "with no name"),
  )
  with_sample(() => {
    expect_sales_refused(
      sales,
      "there's an extra column {column}: the sales have just edition, date and copies",
    )
  })
}

test "the sales' three columns may be in any order, quoted or spaced, and have no rows" {
  sold = "Total 11,906.25 11,906.25 0.00 2,405.00"
  (sales, totals) = each(
    ("copies,edition,date\n25000,\"CD\",2025-11-30\n", sold),
    ("\u{feff}copies,edition,date\r\n25000,\"CD\",2025-11-30\r\n", sold),
    ("edition, date, copies\nCD,2025-11-30,25000\n", sold),
    ("\nedition,date,copies\n\n,,\nCD,2025-11-30,25000\n", sold),
    ("edition,date,copies\n", "Total 0.00 0.00 0.00 0.00"),
  )
  period = each("", " --quarter 2025-Q4")
  with_sample(() => {
    write_file("sales.csv", sales)
    expect lines_of("summary album.json sales.csv{period}").last() == totals
  })
}

pub const sample_totals = "Total 28,777.63 28,178.13 599.50 7,172.50"

test "with rate_date left out, the rates aren't frozen" {
  with_sample(() => {
    expect summary_of(changed(`, "rate_date": "2025-03-14"`, "")).last()
      == "Total 28,897.63 28,448.13 449.50 7,192.90"
  })
}
