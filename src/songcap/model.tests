// Compares whole settlements of generated albums with a plain model in whole numbers. The model is
// written from SPEC.md and README.md, and calls none of the library's arithmetic.
import ./album { Album }
import ./batch { Batch }
import ./covers
import ./entries { AlbumEntry, Contract, EditionEntry, Exception, Share, Track }
import ./ledger { Ledger, Sale }
import ./rates { Length, Percentage }
import ./samples { date, small_album }
import ./statements

type WholePercent = Int where 0 <= it <= 100
type Seconds = Int where 1 <= it <= 900
type CapSongs = Int where 0 <= it <= 12
type Copies = Int where 0 <= it <= 5_000_000

// Ann, the artist, has `artist_percent` of the song, and Bo has the rest.
data Song { seconds: Seconds, artist_percent: WholePercent, deal: Deal, above_cap: Bool }
type Deal = usual | half_statutory | four_cents

data Terms {
  percent: WholePercent,
  cap_percent: WholePercent?,
  cap_songs: CapSongs,
  is_frozen: Bool,
  pays_long_songs: Bool,
}

// The last day of the sample's first rate table, and the first day of its second.
table Day | text: Str    | song_cents: Int | minute_cents: Int {
  early   | "2024-12-31" | 10              | 2
  late    | "2025-01-01" | 20              | 4
}

data Owed { cents: Int, is_artists: Bool, above_cap: Bool }

fn statutory_cents(song: Song, day: Day) -> Int {
  var minutes = 0
  while minutes * 60 < song.seconds { minutes += 1 }
  max(day.song_cents, day.minute_cents * minutes)
}

// What the whole song earns a copy, in hundredths of a cent.
fn song_rate(song: Song, is_artists: Bool, terms: Terms, day: Day) -> Int {
  if song.deal == :four_cents { return 400 }
  if song.deal == :half_statutory { return 50 * statutory_cents(song, day) }
  if not is_artists { return 100 * statutory_cents(song, day) }

  agreed: Day = if terms.is_frozen { :early } else { day }
  terms.percent
    * if terms.pays_long_songs { statutory_cents(song, agreed) } else { agreed.song_cents }
}

fn owed_on(songs: [Song], terms: Terms, day: Day, copies: Int) -> List<Owed> {
  var owed = List<Owed>()
  for song in songs {
    for (is_artists, share) in [(true, song.artist_percent), (false, 100 - song.artist_percent)] {
      if share == 0 { continue }
      cents = (song_rate(song, is_artists, terms, day) * share * copies + 5000) / 10_000
      owed.push(Owed { cents, is_artists, above_cap: song.above_cap })
    }
  }

  owed
}

fn cap_cents(terms: Terms, day: Day, copies: Int) -> Int {
  song_cents = if terms.is_frozen { Day.early.song_cents } else { day.song_cents }
  (terms.cap_songs * song_cents * (terms.cap_percent else terms.percent) * copies + 50) / 100
}

fn loss_cents(songs: [Song], terms: Terms, day: Day, copies: Int) -> Int {
  capped = owed_on(songs, terms, day, copies).filter(each => not each.above_cap)
  max(capped.sum(each => each.cents) - cap_cents(terms, day, copies), 0)
}

// Each track is titled by its position.
fn entry_of(songs: [Song], terms: Terms) -> AlbumEntry {
  var entry = AlbumEntry { ..small_album(), tracks: [] }
  entry.contract = Contract {
    controlled_percent: Percentage(terms.percent),
    cap_percent: terms.cap_percent.map(percent => Percentage(percent)),
    cap_songs: terms.cap_songs,
    rate_date: if terms.is_frozen { date(Day.early.text) } else { none },
    pays_long_songs: terms.pays_long_songs,
  }

  for at, song in songs {
    title = "{at}"
    shares = [("Ann", song.artist_percent), ("Bo", 100 - song.artist_percent)]
      .filter(((_, percent)) => percent > 0)
      .map(((writer, percent)) => Share { writer, percent: Percentage(percent) })
    entry.tracks.push(Track { title, length: Length { seconds: song.seconds }, shares })

    if song.above_cap {
      entry.exceptions.push(Exception { track: title, above_cap: true })
    }

    match song.deal {
      :usual => {}
      :half_statutory => entry.exceptions.push(Exception { track: title, percent: 50 })
      :four_cents => entry.exceptions.push(Exception { track: title, rate: 0.04 })
    }
  }

  entry.editions = [EditionEntry { name: "CD", tracks: entry.tracks.map(track => track.title) }]
  entry
}

fn check_payments(batch: Batch, owed: [Owed], cap: Int) {
  outside = owed.filter(each => not each.above_cap and not each.is_artists).sum(each => each.cents)
  own = owed.filter(each => not each.above_cap and each.is_artists).sum(each => each.cents)
  above = owed.filter(each => each.above_cap).sum(each => each.cents)
  room = max(cap - outside, 0)

  expect batch.payments.map(payment => payment.due.units) == owed.map(each => each.cents)
  expect batch.artist_charge.units == max(outside - cap, 0)
  expect batch.label_cost.units == min(outside + own, cap) + above
  for at, each in owed {
    paid = batch.payments[at].paid.units
    if each.is_artists and not each.above_cap and own > room {
      expect -own < i128(paid) * own - i128(each.cents) * room < own
    } else {
      expect paid == each.cents
    }
  }
}

fn check_covers(batch: Batch, songs: [Song], terms: Terms, day: Day) {
  loss = loss_cents(songs, terms, day, batch.copies)
  found = covers.costs([batch])
  expect found.size == songs.count(song => song.artist_percent == 0)

  originals = songs.filter(song => song.artist_percent > 0)
  expect found.sum(cover => cover.cost.units)
    == loss - loss_cents(originals, terms, day, batch.copies)
  for cover in found {
    var others = copy songs
    _ = others.remove(cover.track.to_int() else panic("a title is a position"))
    expect cover.saved_if_dropped.units == loss - loss_cents(others, terms, day, batch.copies)
    expect cover.cost <= cover.saved_if_dropped
  }
}

test "an album is settled as the model says" (
  first: Song,
  rest: List<Song>,
  terms: Terms,
  sold: List<(Day, Copies)>,
) {
  songs = [first] + rest
  sales = sold.map(((day, copies)) => Sale { edition: "CD", date: date(day.text), copies })
  account = Ledger.settle(Album.new(entry_of(songs, terms)), sales).accounts[0]

  days = Day.all.filter(day => sold.any(sale => sale.0 == day))
  expect account.batches.size == days.size
  var owed_to_bo = 0
  for at, day in days {
    copies = sold.filter(sale => sale.0 == day).sum(sale => sale.1)
    owed = owed_on(songs, terms, day, copies)
    check_payments(account.batches[at], owed, cap_cents(terms, day, copies))
    check_covers(account.batches[at], songs, terms, day)
    owed_to_bo += owed.filter(each => not each.is_artists).sum(each => each.cents)
  }

  to_bo = statements.for_edition(account).filter(statement => statement.publisher == "Big Music")
  expect to_bo.size <= 1 and to_bo.sum(statement => statement.total().units) == owed_to_bo
}
