// Helpers for the command's tests, which are in tests/, by subject. They run the real main on a
// simulated machine that has the files in sample/.
import server/scenarios { CommandResult, run_command, write_file }

pub const album_json: Str = embed "../sample/album.json"
pub const sales_csv: Str = embed "../sample/sales.csv"
pub const reserves_json: Str = embed "../sample/album_with_reserves.json"
pub const returns_csv: Str = embed "../sample/sales_with_returns.csv"
pub const expected_summary: Str = embed "../test/expected/summary.txt"

// The last row of the sample's summary.
pub const sample_totals = "Total 28,777.63 28,178.13 599.50 7,172.50"

with scenarios

pub fn with_sample(scene: fn()) {
  files = [
    ("album.json", album_json),
    ("sales.csv", sales_csv),
    ("reserves.json", reserves_json),
    ("returns.csv", returns_csv),
  ]
  scenarios.run(main, autostart: false, files: files.map(x => (x.0, x.1.bytes)), scene)
}

pub fn refused(message: Str) -> CommandResult {
  CommandResult { exit_code: 1, stderr: "songcap: {message}\n" }
}

// Returns an album, which is the sample's by default, with one piece of its text replaced.
pub fn changed(before: Str, after: Str, album: Str = album_json) -> Text {
  expect album.count(before) == 1
  album.replace(before, after)
}

// Returns an album, which is the sample's by default, with a further field in its contract.
pub fn with_term(field: Str, value: Str, album: Str = album_json) -> Text {
  with_field_after(`"cap_songs": 5`, field, value, album)
}

// The same, with the field on the Single.
pub fn with_singles_term(field: Str, value: Str, album: Str = album_json) -> Text {
  with_field_after(`"cap_songs": 2`, field, value, album)
}

fn with_field_after(last: Str, field: Str, value: Str, album: Str) -> Text {
  changed(last, "{last}, \"{field}\": {value}", album)
}

pub fn with_third_exception(exception: Str) -> Text {
  changed(`"above_cap": true}`, `"above_cap": true}, ` + exception)
}

// The reports that run without --quarter, and those that run with it.
pub const plain_reports: List<Text> = ["summary", "statements", "covers"]

pub const quarterly_reports: List<Text> = ["summary", "statements", "covers", "history"]

// Returns every way to ask for a report, with this quarter and without one.
pub fn every_command(quarter: Str = "2025-Q4") -> List<Text> {
  plain_reports + quarterly_reports.map(name => "{name} --quarter {quarter}")
}

// Returns the command for one of a quarter's reports on the sample with reserves and returns.
pub fn quarterly(report: Str, quarter: Str) -> Text {
  "{report} reserves.json returns.csv --quarter {quarter}"
}

pub fn expect_refused(commands: [Text], files: Str, message: Str) {
  for command in commands { expect run_command("{command} {files}") == refused(message) }
}

// Expects every command to refuse this album, beside the sample's sales.
pub fn expect_album_refused(album_text: Str, message: Str) {
  write_file("bad.json", album_text)
  expect_refused(every_command(), "bad.json sales.csv", "bad.json: {message}")
}

// Expects every command to refuse these sales, beside the sample's album.
pub fn expect_sales_refused(sales: Str, message: Str) {
  write_file("bad.csv", sales)
  expect_refused(every_command(), "album.json bad.csv", "bad.csv: {message}")
}

// Expects an album to be accepted, and returns its summary's lines without their padding.
pub fn summary_of(album_text: Str) -> List<Text> {
  write_file("changed.json", album_text)
  lines_of("summary changed.json sales.csv")
}

// Expects a command to succeed, and returns its lines without their padding.
pub fn lines_of(command: Str) -> List<Text> {
  printed = run_command(command)
  expect printed.stderr == "" and printed.exit_code == 0
  printed.stdout.lines().map(line => line.words().list().join(" "))
}

// Returns the last cell, which is what's paid, of each line that has this text.
pub fn amounts_paid(lines: [Text], text: Str) -> List<Text> {
  lines.filter(line => line.contains(text)).map(line => "{line.cut_last(' ').1 else line}")
}
