// What the three reports print when the sales are paid all at once.
import server/scenarios { CommandResult, run_command, write_file }
import ../main { album_json, changed, expected_summary, refused, summary_of, with_sample }

const expected_statements: Str = embed "../../test/expected/statements.txt"
const expected_covers: Str = embed "../../test/expected/covers.txt"

with scenarios

test "the sample's summary" {
  with_sample(() => {
    expect run_command("summary album.json sales.csv") == CommandResult { stdout: expected_summary }
  })
}

test "the summary names an edition that has no sales" {
  with_sample(() => {
    write_file("sales.csv", "edition,date,copies\nCD,2025-06-01,1\n")
    printed = run_command("summary album.json sales.csv").stdout
    expect printed.contains("\nCD: 1 copy under") and printed.contains("\nSingle: no sales\n")
  })
}

test "with rate_date left out, the rates aren't frozen" {
  with_sample(() => {
    expect summary_of(changed(`, "rate_date": "2025-03-14"`, "")).last()
      == "Total 28,897.63 28,448.13 449.50 7,192.90"
  })
}

test "a rate_date that's later than every sale still sets the cap and the artist's rate" {
  with_sample(() => {
    expect summary_of(changed("2025-03-14", "2026-06-01")).last()
      == "Total 29,505.13 29,055.63 449.50 6,904.90"
  })
}

test "on an edition that sits exactly at its cap, rounding costs the later song a cent" {
  with_sample(() => {
    tape = `{"name": "Tape", "cap_songs": 2, "tracks": ["Last Stop", "Sodium Light"]}, `
    write_file("sales.csv", "edition,date,copies\nTape,2025-12-31,2500\n")
    lines = summary_of(changed(`{"name": "Single"`, tape + `{"name": "Single"`))
    expect lines.has("The cap is 476.25, at 75% of 0.254 a copy.")
    expect lines.filter(line => line.contains(" controlled ")) == [
      "Last Stop Mara Quill controlled 100% 75% of 0.127 238.13 0.00 238.13",
      "Sodium Light Mara Quill controlled 100% 75% of 0.127 238.13 0.01 238.12",
    ]
    expect lines.last() == "Total 476.25 476.25 0.00 0.01"
  })
}

test "the sample's statements" {
  with_sample(() => {
    expect run_command("statements album.json sales.csv")
      == CommandResult { stdout: expected_statements }
  })
}

test "one publisher's statements have nobody else's" {
  with_sample(() => {
    harbor =
      expected_statements.split_text("\n\n").filter(each => each.contains("for Harbor Music"))
    expect harbor.size == 3
    expect run_command("statements album.json sales.csv --publisher 'Harbor Music'")
      == CommandResult { stdout: harbor.join("\n\n") }
    expect run_command("statements album.json sales.csv --publisher Harbor")
      == refused(`these sales have no statement for "Harbor"`)
  })
}

test "with no sales, it says that there are no statements" {
  with_sample(() => {
    write_file("sales.csv", "edition,date,copies\n")
    expect run_command("statements album.json sales.csv")
      == CommandResult { stdout: "There are no sales, so there are no statements.\n" }
  })
}

test "the sample's covers" {
  with_sample(() => {
    expect run_command("covers album.json sales.csv") == CommandResult { stdout: expected_covers }
  })
}

test "an edition with no covers, or no sales, says so" {
  with_sample(() => {
    write_file("album.json", album_json.replace(`"controlled": false`, `"controlled": true`))
    write_file("sales.csv", "edition,date,copies\nSingle,2025-06-01,100\n")
    printed = run_command("covers album.json sales.csv").stdout
    expect printed.contains("\nSingle: the cap cost the artist 0.00, and there are no covers\n")
    expect printed.contains("\nCD: no sales\n")
  })
}

test "editions that each fit are only refused by a report whose total doesn't" {
  with_sample(() => {
    cd = "edition,date,copies\nCD,2026-01-31,100000000000000000\n"
    deluxe = "edition,date,copies\nDeluxe LP,2026-01-31,100000000000000000\n"
    for sales in [cd, deluxe] {
      write_file("one.csv", sales)
      expect run_command("summary album.json one.csv").exit_code == 0
    }

    write_file("both.csv", cd + deluxe.lines()[1])
    expect run_command("summary album.json both.csv")
      == refused("the amounts are too large to work out")
    expect run_command("statements album.json both.csv").exit_code == 0
  })
}
