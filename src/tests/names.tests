// Which spellings of a publisher, a writer, a track or an edition are refused as one name.
import server/scenarios { run_command, write_file }
import ../main {
  album_json, changed, expect_album_refused, lines_of, refused, sample_totals, summary_of,
  with_sample,
}

with scenarios

fn with_idas_publisher(name: Str) -> Text {
  changed(`Sorrel", "publisher": "Harbor Music`, `Sorrel", "publisher": "` + name)
}

fn with_teos_and_idas_publishers(teos: Str, idas: Str) -> Text {
  with_idas_publisher(idas)
    .replace(`Marsh", "publisher": "Harbor Music`, `Marsh", "publisher": "` + teos)
}

// Returns the sample's album with a further edition, which has only Last Stop.
fn with_edition(name: Str) -> Text {
  changed(
    `{"name": "Single"`,
    `{"name": "` + name + `", "tracks": ["Last Stop"]}, {"name": "Single"`,
  )
}

test "a publisher's payments aren't split between two spellings that print the same" {
  with_sample(() => {
    pasted =
      album_json.replace(`Sorrel", "publisher": "Harbor `, `Sorrel", "publisher": "Harbor\u00a0`)
    write_file("bad.json", pasted)
    expect run_command("statements bad.json sales.csv --publisher 'Harbor Music'")
      == refused(`bad.json: the publisher "Harbor Music" is spelled in two ways that look the same`)
  })
}

test "a missing or an extra space doesn't split a publisher in two" {
  with_sample(() => {
    for (teos, idas) in [
      ("Harbor Music", "HarborMusic"),
      ("Harbor Music", "Har bor Music"),
      ("J. R. Music", "J.R. Music"),
    ] {
      expect_album_refused(
        with_teos_and_idas_publishers(teos, idas),
        "the publisher \"{teos}\" is spelled in two ways that look the same",
      )
    }

    expect_album_refused(
      with_idas_publisher("harbormusic"),
      `the publisher "Harbor Music" is also spelled "harbormusic", with other capitals`,
    )
  })
}

test "a capital letter doesn't split a publisher in two" {
  with_sample(() => {
    for name in ["Harbor music", "HARBOR  MUSIC"] {
      expect_album_refused(
        with_idas_publisher(name),
        "the publisher \"Harbor Music\" is also spelled \"{name}\", with other capitals",
      )
    }

    expect_album_refused(
      with_idas_publisher("Éditions Oak").replace("Old Oak Publishing", "éditions Oak"),
      `the publisher "Éditions Oak" is also spelled "éditions Oak", with other capitals`,
    )
  })
}

test "a dotted or a dotless i doesn't split a publisher in two" {
  (teos, idas) = each(
    ("Yıldız Music", "YILDIZ MUSIC"),
    ("Yıldız Music", "YILDIZ MUSİC"),
    ("Yıldız Music", "Yildiz Music"),
    ("İzmir Music", "izmir MUSIC"),
  )
  with_sample(() => {
    expect_album_refused(
      with_teos_and_idas_publishers(teos, idas),
      "the publisher \"{teos}\" is also spelled \"{idas}\", with other capitals",
    )
  })
}

test "any other spelling is another publisher, and --publisher matches exactly" {
  with_sample(() => {
    write_file("two.json", with_idas_publisher("Harbour Music"))
    printed = run_command("statements two.json sales.csv --publisher 'Harbour Music'").stdout
    expect printed.contains("Ida Sorrel") and not printed.contains("Teo Marsh")

    expect run_command("statements album.json sales.csv --publisher 'Harbor music'")
      == refused(`these sales have no statement for "Harbor music"`)
  })
}

test "another letter, accent, hyphen or apostrophe still makes a second publisher" {
  (teos, idas) = each(
    ("Yıldız Music", "Yaldız Music"),
    ("Éditions Rive", "EDITIONS RIVE"),
    ("Hi-Fi Music", "Hi\u{2011}Fi Music"),
    ("O'Neil", "O’Neil"),
  )
  with_sample(() => {
    write_file("two.json", with_teos_and_idas_publishers(teos, idas))
    expect lines_of("statements two.json sales.csv --quarter 2025-Q4").has("{teos} 2,032.00")
  })
}

test "a missing space doesn't make another writer, track or edition, but other capitals do" {
  with_sample(() => {
    problem = "is spelled in two ways that look the same"
    writer = `{"name": "IdaSorrel", "publisher": "Harbor Music", "controlled": false}, `
    expect_album_refused(
      changed(`{"name": "Léon`, writer + `{"name": "Léon`),
      "the writer \"Ida Sorrel\" {problem}",
    )

    track = `{"title": "LastStop", "length": "3:41", `
      + `"shares": [{"writer": "Mara Quill", "percent": 100}]}, `
    expect_album_refused(
      changed(`{"title": "Sodium`, track + `{"title": "Sodium`)
        .replace(`"CD", "tracks": [`, `"CD", "tracks": ["LastStop", `),
      "the track \"Last Stop\" {problem}",
    )

    expect_album_refused(with_edition("DeluxeLP"), "the edition \"Deluxe LP\" {problem}")
    expect summary_of(with_edition("cd")).last() == sample_totals
  })
}
