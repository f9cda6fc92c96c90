// Paying by quarter, with reserves and returns, and the history.
import server/scenarios { CommandResult, run_command, write_file }
import ../main {
  amounts_paid, changed, expect_refused, expected_summary, lines_of, plain_reports, quarterly,
  quarterly_reports, refused, reserves_json, returns_csv, sales_csv, with_sample, with_singles_term,
  with_term,
}

const expected_quarter: Str = embed "../../test/expected/statements_2026-Q2.txt"
const expected_history: Str = embed "../../test/expected/history_2027-Q2.txt"

with scenarios

fn every_report_for(quarter: Str) -> List<List<Text>> {
  quarterly_reports.map(name => lines_of(quarterly(name, quarter)))
}

test "without a quarter, a reserve is refused, and one of 0 changes nothing" {
  with_sample(() => {
    write_file("zero.json", changed(`"reserve_percent": 25`, `"reserve_percent": 0`, reserves_json))
    expect run_command("summary zero.json sales.csv") == CommandResult { stdout: expected_summary }

    message = "reserves.json: a reserve_percent above 0 needs a quarter: give one with --quarter"
    expect_refused(plain_reports, "reserves.json sales.csv", message)
    write_file("sales.csv", sales_csv + "CD,2026-06-30,-4000\n")
    expect_refused(plain_reports, "reserves.json sales.csv", message)
  })
}

test "a quarter's reports are the same without the later rows" {
  with_sample(() => {
    reports = every_report_for("2025-Q4")
    expect reports[0].last() == "Total 14,843.13 14,843.13 0.00 2,886.00"

    write_file(
      "returns.csv",
      returns_csv.lines().filter(row => not row.contains("2026")).join("\n"),
    )
    expect every_report_for("2025-Q4") == reports
  })
}

test "released copies are paid under the table that they shipped under" {
  with_sample(() => {
    lines = lines_of(quarterly("summary", "2026-Q2"))
    expect lines.filter(line => line.contains(":")) == [
      "CD: 6,000 copies under the rate table from 2025-01-01",
      "CD: 2,250 copies under the rate table from 2026-01-01",
      "Deluxe LP: no payable copies",
      "Single: no payable copies",
    ]
    expect amounts_paid(lines, "Ida Sorrel") == ["762.00", "294.75"]
    expect lines.last() == "Total 3,929.06 3,929.06 0.00 815.70"
  })
}

test "an edition is paid for its released copies in a quarter in which it has no rows" {
  with_sample(() => {
    expect lines_of(quarterly("covers", "2026-Q3")).first_items(11) == [
      "What the covers on Night Bus cost Mara Quill in 2026-Q3",
      "",
      "CD: no payable copies",
      "",
      "Deluxe LP: the cap cost the artist 769.01, of which covers caused 769.01",
      "Cover Paid to writers Cost to artist Saved if dropped",
      "Paper Moonlight 327.50 208.23 327.50",
      "The Long River 504.00 320.45 504.00",
      "Winter Waltz 378.00 240.33 378.00",
      "",
      "Single: no payable copies",
    ]
  })
}

test "a quarter with nothing payable has no statements, and totals of nothing" {
  (quarter, paid_so_far) = each(
    ("0000-Q1", "0.00 0.00 0.00"),
    ("2025-Q3", "0.00 0.00 0.00"),
    ("2027-Q1", "27,260.30 26,660.81 599.49"),
  )
  with_sample(() => {
    reports = every_report_for(quarter)
    expect reports.all(lines => lines[0].contains(quarter))
    expect reports[0].last() == "Total 0.00 0.00 0.00 0.00"
    expect reports[1] == ["There are no payable copies in {quarter}, so there are no statements."]
    expect reports[2].has("All editions: no payable copies")
    expect reports[3].last() == "All editions Total {paid_so_far}"
    expect run_command(quarterly("statements", quarter) + " --publisher 'Harbor Music'")
      == refused("these sales have no statement for \"Harbor Music\" in {quarter}")
  })
}

test "a rate table may start in the middle of a quarter" {
  with_sample(() => {
    one_quarter = changed(`"reserve_quarters": 2`, `"reserve_quarters": 1`, reserves_json)
    write_file("reserves.json", one_quarter.replace("2026-01-01", "2026-02-01"))
    write_file(
      "returns.csv",
      """
        edition,date,copies
        CD,2026-01-31,1003
        CD,2026-02-01,1003
        CD,2026-03-31,-100
        CD,2026-04-01,400
        CD,2026-05-01,-200
        """,
    )
    for (quarter, first, second, paid) in [
      ("2026-Q1", 678, 753, "681.52"),
      ("2026-Q2", 25, 550, "273.85"),
    ] {
      lines = lines_of(quarterly("summary", quarter))
      expect lines.filter(line => line.starts_with("CD:")) == [
        "CD: {first} copies under the rate table from 2025-01-01",
        "CD: {second} copies under the rate table from 2026-02-01",
      ]
      expect lines.any(line => line.starts_with("Total {paid} "))
    }
  })
}

test "every copy may be held for twelve quarters" {
  with_sample(() => {
    all_held = with_singles_term("reserve_percent", "100", with_term("reserve_percent", "100"))
    write_file("reserves.json", with_term("reserve_quarters", "12", all_held))
    expect lines_of(quarterly("summary", "2025-Q4")).last() == "Total 0.00 0.00 0.00 0.00"
    expect lines_of(quarterly("summary", "2028-Q4"))
      .has("CD: 24,000 copies under the rate table from 2025-01-01")
  })
}

test "returns are taken with no reserve too, but only with a quarter" {
  with_sample(() => {
    expect lines_of("summary album.json returns.csv --quarter 2026-Q1").last()
      == "Total 9,172.00 8,572.50 599.50 3,324.50"
    for quarter in ["2026-Q2", "2026-Q3", "2026-Q4"] {
      expect lines_of("summary album.json returns.csv --quarter {quarter}")
        .has("CD: no payable copies")
    }

    expect run_command("summary album.json returns.csv")
      == refused("returns.csv: copies: can't be negative, on line 8")
  })
}

test "with no reserve, returns are carried against later shipments" {
  with_sample(() => {
    lines = lines_of("history album.json returns.csv --quarter 2026-Q4")
    expect lines.filter(line => line.starts_with("CD 2026")) == [
      "CD 2026-Q1 8,000 0 0 0 8,000 0 0 3,810.00 3,810.00 0.00",
      "CD 2026-Q2 3,000 4,000 0 0 0 0 1,000 0.00 0.00 0.00",
      "CD 2026-Q3 3,000 12,000 0 0 0 0 10,000 0.00 0.00 0.00",
      "CD 2026-Q4 7,001 0 0 0 0 0 2,999 0.00 0.00 0.00",
    ]
  })
}

test "returning all of an edition takes back no pay, and changes no other edition" {
  with_sample(() => {
    before = lines_of(quarterly("history", "2027-Q2"))
    write_file("returns.csv", returns_csv + "Single,2026-03-31,-2500\n")
    after = lines_of(quarterly("history", "2027-Q2"))

    added = "Single 2026-Q1 0 2,500 0 0 0 0 2,500 0.00 0.00 0.00"
    expect after.has(added) and after.filter(line => line != added) == before
  })
}

test "a late return restates the quarter that it's dated in, and no earlier one" {
  (day, totals) = each(
    ("2025-12-31", "Total 13,414.38 13,414.38 0.00 2,597.40"),
    ("2026-01-01", "Total 14,843.13 14,843.13 0.00 2,886.00"),
  )
  with_sample(() => {
    write_file("returns.csv", returns_csv + "CD,{day},-4000\n")
    expect lines_of(quarterly("summary", "2025-Q4")).last() == totals
    expect lines_of(quarterly("summary", "2026-Q1")).last()
      == "Total 6,879.00 6,429.38 449.62 2,493.39"
  })
}

test "more returned than shipped is refused from that quarter on, and an unknown edition in any" {
  with_sample(() => {
    before = every_report_for("2025-Q4")
    write_file("returns.csv", returns_csv + "Single,2026-03-31,-2501\n")
    expect every_report_for("2025-Q4") == before
    for name in quarterly_reports {
      for quarter in ["2026-Q1", "2026-Q2"] {
        expect run_command(quarterly(name, quarter)) == refused(
          `returns.csv: more copies of "Single" were returned than shipped by the end of 2026-Q1`
        )
      }
    }

    write_file("returns.csv", returns_csv + "Tape,2027-01-01,5\n")
    for name in quarterly_reports {
      expect run_command(quarterly(name, "2025-Q4"))
        == refused(`returns.csv: the album has no edition "Tape"`)
    }
  })
}

test "of two editions with too many returns so far, the first in the album is named" {
  (asked, edition, short) =
    each(("2026-Q2", "Single", "2026-Q1"), ("2026-Q4", "Deluxe LP", "2026-Q3"))
  with_sample(() => {
    write_file(
      "returns.csv",
      returns_csv + "Single,2026-03-31,-2501\nDeluxe LP,2026-09-30,-10001\n",
    )
    message = "more copies of \"{edition}\" were returned than shipped by the end of {short}"
    for name in quarterly_reports {
      expect run_command(quarterly(name, asked)) == refused("returns.csv: {message}")
    }
  })
}

test "each of a quarter's statements names it, and shows its edition's counts" {
  with_sample(() => {
    command = quarterly("statements", "2026-Q2")
    expect run_command(command) == CommandResult { stdout: expected_quarter }

    lines = lines_of(command)
    expect lines.count(line => line.starts_with("Statement") and line.ends_with("2026-Q2")) == 3
    expect lines.count(line => line == "3,000 4,000 750 6,000 8,250 2,750 0") == 3
  })
}

test "a quarter's statements end with each publisher's total, or just the chosen one's" {
  with_sample(() => {
    expect lines_of(quarterly("statements", "2025-Q4")).last_items(3)
      == ["Quill Songs 4,781.63", "Harbor Music 5,651.50", "Old Oak Publishing 4,410.00"]
    expect lines_of(quarterly("statements", "2026-Q3")).has("Quill Songs 0.00")

    harbor = lines_of(quarterly("statements", "2025-Q4") + " --publisher 'Harbor Music'")
    expect harbor.count(line => line.starts_with("Statement for")) == 2
    expect harbor.last() == "Harbor Music 5,651.50"
    expect not harbor.any(line => line.contains("Quill Songs") or line.contains("Old Oak"))
  })
}

test "the sample's history, whatever the order of the sales" {
  with_sample(() => {
    expect run_command(quarterly("history", "2027-Q2"))
      == CommandResult { stdout: expected_history }

    var rows = returns_csv.lines()
    rows[1..].reverse()
    write_file("returns.csv", rows.join("\n"))
    expect run_command(quarterly("history", "2027-Q2"))
      == CommandResult { stdout: expected_history }
  })
}

test "quarters that each fit are only refused by the history, whose total doesn't" {
  with_sample(() => {
    copies = 100_000_000_000_000_000
    write_file("huge.csv", "edition,date,copies\nCD,2026-01-31,{copies}\nCD,2026-04-30,{copies}\n")
    _ = lines_of("history album.json huge.csv --quarter 2026-Q1")
    _ = lines_of("summary album.json huge.csv --quarter 2026-Q2")
    expect run_command("history album.json huge.csv --quarter 2026-Q2")
      == refused("the amounts are too large to work out")
  })
}
