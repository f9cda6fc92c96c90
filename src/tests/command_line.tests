// Wrong command lines, which exit with 2.
import server/scenarios { run_command }
import ../main { quarterly, quarterly_reports, with_sample }

with scenarios

test "--publisher given twice is a wrong command line" {
  second = each(" 'Quill Songs'", " 'Harbor Music'", "='Quill Songs'")
  with_sample(() => {
    printed =
      run_command("statements album.json sales.csv --publisher 'Harbor Music' --publisher{second}")
    expect printed.exit_code == 2 and printed.stdout == ""
    expect printed.stderr.contains("--publisher was given twice")
  })
}

test "--quarter in any other form, or given twice, is a wrong command line" {
  given = each("2026-Q5", "2026-q2", "2026-04-01", "''", "", "2026-Q2 --quarter 2026-Q2")
  with_sample(() => {
    for name in quarterly_reports {
      printed = run_command(quarterly(name, given))
      expect printed.exit_code == 2 and printed.stdout == ""
      expect printed.stderr.contains("--quarter")
    }
  })
}

test "the history needs a quarter" {
  with_sample(() => {
    printed = run_command("history album.json sales.csv")
    expect printed.exit_code == 2 and printed.stdout == "" and printed.stderr.contains("--quarter")
  })
}
