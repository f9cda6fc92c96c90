import ./samples { date, small_album }

// Returns the message with which the sample is refused after a change.
fn refusal(change: fn(edit AlbumEntry)) -> Text {
  var entry = small_album()
  change(edit entry)
  _ = Album.new(entry) catch AlbumProblem(problem) { return problem.text() }
  "accepted"
}

const one_track = """
  \{"title": "T", "artist": "Ann", "contract": \{"controlled_percent": 75, "cap_songs": 10},
   "rate_tables": [\{"from": "2006-01-01", "per_song": 0.091, "per_minute": 0.0175}],
   "writers": [\{"name": "Ann", "publisher": "P", "controlled": true}],
   "tracks": [\{"title": "A", "length": "3:00", "shares": [\{"writer": "Ann", "percent": 100}]}],
   "editions": [\{"name": "CD", "tracks": ["A"]}]}
  """

// Returns the path of the value for which `one_track` is refused after a change.
fn bad_path(before: Str, after: Str) -> Text {
  _ = Album.from_json(one_track.replace(before, after)) catch json.Error(e) { return e.path }
  "accepted"
}

test "an edition has its tracks' shares in order, and its own cap or the contract's" {
  album = Album.new(small_album())
  expect album.editions.map(edition => edition.cap_songs) == [3, 4]
  expect album.editions[0].credits.map(c => "{c.track} {c.publisher} {c.standing.name}") == [
    "Own Ann Songs controlled",
    "Duet Ann Songs controlled",
    "Duet Big Music outside",
    "Cover Big Music outside",
  ]
}

test "shares have to add up to the whole song" {
  expect refusal(entry => entry.tracks[1].shares[0].percent = 49.9999)
    == `the shares of "Duet" add up to 99.9999%, not 100%`
  expect refusal(entry => entry.tracks[1].shares[0].percent = 60)
    == `the shares of "Duet" add up to 110%, not 100%`
  expect refusal(entry => entry.tracks[0].shares = [])
    == `the shares of "Own" add up to 0%, not 100%`
}

test "nothing may be listed twice" {
  expect refusal(entry => entry.writers[2].name = "Bo") == `the writer "Bo" is listed twice`
  expect refusal(entry => entry.tracks[1].title = "Own") == `the track "Own" is listed twice`
  expect refusal(entry => entry.editions[1].name = "CD") == `the edition "CD" is listed twice`
  expect refusal(entry => entry.rate_tables[1].from = date("2020-01-01"))
    == `the rate table from "2020-01-01" is listed twice`
  expect refusal(entry => entry.tracks[1].shares[1].writer = "Ann")
    == `on "Duet", the writer "Ann" is listed twice`
  expect refusal(entry => entry.editions[0].tracks.push("Own"))
    == `on the edition "CD", the track "Own" is listed twice`
}

test "nothing may be missing" {
  expect refusal(entry => entry.tracks[0].shares[0].writer = "Di")
    == `on "Own", the writer "Di" isn't among the album's entries`
  expect refusal(entry => entry.editions[0].tracks.push("own"))
    == `on the edition "CD", the track "own" isn't among the album's entries`
  expect refusal(entry => entry.editions[0].tracks = []) == `the edition "CD" has no tracks`
  expect refusal(entry => entry.editions[1].tracks = ["Own"])
    == `the track "Epic" isn't on any edition`
  expect refusal(entry => entry.editions = []) == `the track "Own" isn't on any edition`
  expect refusal(entry => entry.contract.rate_date = date("2019-12-31"))
    == "no rate table is in force on the contract's rate_date, 2019-12-31"
}

test "an album file's bad values are refused by their path" {
  expect Album.from_json(one_track).rate_tables[0].per_minute == 0.0175
  expect bad_path("0.091", each("-0.091", "0.0910001")) == "rate_tables[0].per_song"
  expect bad_path("3:00", "180") == "tracks[0].length"
  expect bad_path("100", each("0", "101")) == "tracks[0].shares[0].percent"
  expect bad_path(`"P"`, each(`""`, `"P "`, `"P\nQ"`)) == "writers[0].publisher"
  expect bad_path(`, "controlled": true`, "") == "writers[0].controlled"
  expect bad_path(`"cap_songs": 10`, `"cap_songs": 10, "rate_day": 1`) == "contract.rate_day"
  expect bad_path(`"cap_songs": 10`, `"cap_songs": 10, "cap_songs": 9`) == "contract.cap_songs"
}

// Returns a copy of `tree` for each value in it, with that one null, and the name of its field.
fn with_each_null(tree: json.Tree, field: Str) -> List<(json.Tree, Text)> {
  var copies: List<(json.Tree, Text)> = [(:null, field)]
  if tree is :object(fields) {
    for at, name in fields.names {
      for (value, nulled) in with_each_null(fields.values[at], name) {
        var changed = tree
        _ = changed.put(name, value)
        copies.push((changed, nulled))
      }
    }
  }

  if tree is :list(items) {
    for at, item in items {
      for (value, nulled) in with_each_null(item, field) {
        copies.push((:list(items[..at] + [value] + items[at + 1..]), nulled))
      }
    }
  }

  copies
}

test "a null anywhere in an album that has every field is refused by its field's name" {
  var entry = small_album()
  entry.contract = Contract {
    ..entry.contract,
    cap_percent: 80,
    rate_date: date("2020-01-01"),
    reserve_quarters: 2,
  }

  entry.editions[1] = EditionEntry { ..entry.editions[1], reserve_percent: 25, paid_on_percent: 85 }
  entry.exceptions = [
    Exception { track: "Duet", writer: "Bo", editions: ["CD"], percent: 75, above_cap: false },
    Exception { writer: "Cy", rate: 0.05, above_cap: true },
  ]

  file = json.encode(entry)
  expect Album.from_json(file) == Album.new(entry)

  var passed_over = List<Text>()
  for (tree, field) in with_each_null(json.parse(file).root().tree(), "") {
    message: Text? = {
      _ = Album.from_json(tree.json())
      none
    } catch e {
      "{e}"
    }

    if not (message is some(text) and text.contains(field)) { passed_over.push(field) }
  }

  expect passed_over == []
}

test "an exception has to say whom it's for, and give one rate" {
  exception =
    each(`{"percent": 75}`, `{"track": "A"}`, `{"track": "A", "percent": 75, "rate": 0.1}`)
  expect bad_path(`"editions"`, `"exceptions": [` + exception + `], "editions"`) == "exceptions[0]"
}

test "a name that prints as nothing is refused" {
  expect bad_path(`"P"`, each(`"\u200b"`, `"\ufeff \u00ad"`)) == "writers[0].publisher"
}

test "an edition's reserve_percent replaces the contract's" {
  var entry = small_album()
  entry.contract.reserve_quarters = 2
  entry.editions[1].reserve_percent = 50
  expect Album.new(entry).editions.map(edition => edition.reserve)
    == [none, ReserveTerms { percent: 50, quarters: 2 }]

  entry.contract.reserve_percent = 25
  entry.editions[1].reserve_percent = 0
  expect Album.new(entry).editions.map(edition => edition.reserve)
    == [ReserveTerms { percent: 25, quarters: 2 }, none]
}

test "an edition's paid_on_percent replaces the contract's, which is 100 by default" {
  var entry = small_album()
  entry.editions[1].paid_on_percent = 87.5
  expect Album.new(entry).editions.map(edition => edition.paid_on) == [100, 87.5]

  entry.contract.paid_on_percent = 85
  entry.editions[1].paid_on_percent = 100
  expect Album.new(entry).editions.map(edition => edition.paid_on) == [85, 100]
}
