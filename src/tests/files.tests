// How the clerk's two files are read, and how a mistake in one is reported.
import server/scenarios { run_command, write_file }
import ../main {
  album_json, changed, expect_album_refused, expect_sales_refused, lines_of, refused, sales_csv,
  summary_of, with_sample, with_singles_term, with_term,
}

with scenarios

test "a mistake is reported with its file, and no report is printed" {
  with_sample(() => {
    write_file("bad.json", album_json.replace(`"percent": 40`, `"percent": 41`))
    expect run_command("summary bad.json sales.csv")
      == refused(`bad.json: the shares of "Exact Fare" add up to 101%, not 100%`)

    write_file("bad.csv", sales_csv.replace("8000", "-8000"))
    expect run_command("summary album.json bad.csv")
      == refused("bad.csv: copies: can't be negative, on line 4")

    write_file("tape.csv", sales_csv.replace("Single", "Tape"))
    expect run_command("summary album.json tape.csv")
      == refused(`tape.csv: the album has no edition "Tape"`)

    write_file("early.csv", sales_csv.replace("2025-11-30", "2024-12-31"))
    expect run_command("summary album.json early.csv")
      == refused("early.csv: no rate table is in force on 2024-12-31")

    write_file("huge.csv", sales_csv.replace("8000", "9000000000000000000"))
    expect run_command("summary album.json huge.csv")
      == refused("the amounts are too large to work out")

    expect run_command("summary lost.json sales.csv")
      == refused("lost.json: no such file or folder")
    expect run_command("summary album.json lost.csv") == refused("lost.csv: no such file or folder")
    expect run_command("summary album.json").exit_code == 2
  })
}

test "a track that's on no edition is refused, but an edition with no sales counts" {
  with_sample(() => {
    left_off = changed(`, "Winter Waltz"`, "")
    expect_album_refused(left_off, `the track "Winter Waltz" isn't on any edition`)

    single = `["Last Stop", "Paper Moonlight"]}`
    unsold = left_off.replace(single, single + `, {"name": "Tape", "tracks": ["Winter Waltz"]}`)
    expect summary_of(unsold).last() == "Total 28,178.13 28,178.13 0.00 6,260.00"
  })
}

test "of several slips in an album, each is reported once those before it are mended" {
  with_sample(() => {
    var album = changed(`Sorrel", "publisher": "Harbor Music`, `Sorrel", "publisher": "HarborMusic`)
    expect_album_refused(
      album,
      `the publisher "Harbor Music" is spelled in two ways that look the same`,
    )

    // Each further slip hides those above it.
    advice = "write 75 for 75%"
    album = with_term("paid_on_percent", "0.85", album)
    expect_album_refused(
      album,
      "the contract's paid_on_percent must be above 1 and at most 100: {advice}",
    )

    album = with_singles_term("reserve_percent", "null", album)
    expect_album_refused(
      album,
      "on the edition \"Single\", reserve_percent must be 0, or above 1 and at most 100: {advice}",
    )

    album = with_term("cap_percent", "0.75", album)
    expect_album_refused(album, "the contract's cap_percent must be 0 or above 1: {advice}")
  })
}

test "the sales' three columns may be in any order, quoted or spaced, and have no rows" {
  sold = "Total 11,906.25 11,906.25 0.00 2,405.00"
  (sales, totals) = each(
    ("copies,edition,date\n25000,\"CD\",2025-11-30\n", sold),
    ("\u{feff}copies,edition,date\r\n25000,\"CD\",2025-11-30\r\n", sold),
    ("edition, date, copies\nCD,2025-11-30,25000\n", sold),
    ("\nedition,date,copies\n\n,,\nCD,2025-11-30,25000\n", sold),
    ("edition,date,copies\n", "Total 0.00 0.00 0.00 0.00"),
  )
  period = each("", " --quarter 2025-Q4")
  with_sample(() => {
    write_file("sales.csv", sales)
    expect lines_of("summary album.json sales.csv{period}").last() == totals
  })
}

test "an extra column in the sales is refused, since it could hide copies" {
  noted = "edition,date,copies,note\n"
  (sales, column) = each(
    (noted + "CD,2025-11-30,25,000\n", `"note"`),
    (
      noted + "CD,2025-11-30,25000,first\nCD,2025-12-31,15000,\"\nCD,2026-01-31,8000,\"\n",
      `"note"`,
    ),
    (noted, `"note"`),
    ("edition,date,copies,returns\nCD,2025-11-30,25000,4000\n", `"returns"`),
    ("album,edition,date,copies\nNight Bus,CD,2025-11-30,25000\n", `"album"`),
    ("edition,date,copies,\nCD,2025-11-30,25,000\n", "with no name"),
  )
  with_sample(() => {
    expect_sales_refused(
      sales,
      "there's an extra column {column}: the sales have just edition, date and copies",
    )
  })
}

test "of two bad rows the first is reported, and a row's edition comes before its date" {
  (rows, message) = each(
    ("CD,2024-12-31,5\nTape,2025-11-30,5\n", "no rate table is in force on 2024-12-31"),
    ("Tape,2025-11-30,5\nCD,2024-12-31,5\n", `the album has no edition "Tape"`),
    ("Tape,2024-12-31,5\n", `the album has no edition "Tape"`),
  )
  with_sample(() => expect_sales_refused(sales_csv + rows, message))
}
