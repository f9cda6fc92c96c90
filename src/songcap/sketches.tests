// Turns generated values into an album's entries. Names come from small sets, so that writers,
// editions, exceptions and sales often overlap.
import time
import ./entries {
  AlbumEntry, Contract, EditionEntry, EditionNames, Exception, Share, Track, Writer,
}
import ./quarters { Quarter }
import ./rates { Length, Millionths, Percentage, Rate, RateTable }
import ./sales { Movement, Sale }
import ./samples { date }

type Person = ann | bo | cy | di
type Publisher = harbor | oak | quill
type Format = cd | lp | tape

type Seconds = Int where 1 <= it <= 900
type Weight = Int where 1 <= it <= 100
type CapSongs = Int where 0 <= it <= 12
type Copies = Int where 0 <= it <= 5_000_000
type WholePercent = Int where 0 <= it <= 125
type Cents = Int where 0 <= it <= 20
type TenThousandths = Int where 0 <= it <= 9999

// Tables may start on any of these, so sales fall on a table's first day and on the day before.
table Day | text: Str {
  first   | "2020-01-01"
  eve     | "2024-12-31"
  new     | "2025-01-01"
  summer  | "2025-07-01"
  far     | "9999-12-31"
}

// An album is refused for a percent that's above 0 and at most 1, as album.tests checks.
data Fraction { percent: WholePercent, rest: TenThousandths }
  where (percent, rest) == (0, 0) or (percent, rest) > (1, 0)

type UpToAll = Fraction where (it.percent, it.rest) <= (100, 0)
type PaidOn = UpToAll where it.percent > 0

data Dollars { cents: Cents, rest: TenThousandths }
type Prices = realistic | made_up(per_song: Dollars, per_minute: Dollars)

data Role { publisher: Publisher, controlled: Bool }

// The song is shared by weight, so three equal weights make thirds.
data Song { seconds: Seconds, writer: (Person, Weight), others: [(Person, Weight)?; 3] }

// An edition has the first song, and each other whose place in `omits` is false. That wraps around.
data Pressing { cap_songs: CapSongs?, paid_on: PaidOn?, omits: [Bool; 3], is_reversed: Bool }

data Terms {
  percent: UpToAll,
  cap_percent: Fraction?,
  cap_songs: CapSongs,
  frozen_on: Day?,
  pays_long_songs: Bool,
  paid_on: PaidOn?,
}

pub data AlbumSketch {
  terms: Terms,
  first_prices: Prices,
  later_prices: [(Day, Prices)?; 3],
  roles: [Role; 4],
  first_song: Song,
  other_songs: List<Song>,
  pressings: [Pressing; 3],
}

type Grant = above_cap | percent(Fraction, above_cap: Bool?) | rate(Dollars, above_cap: Bool?)

pub data ExceptionSketch { song: Size?, writer: Person?, editions: [Format; 2]?, grant: Grant }
pub data SaleSketch { edition: Format, day: Day, copies: Copies }

// Returns entries that are always valid, with no exceptions. Each track is titled by its position.
pub fn AlbumSketch.entry(self) -> AlbumEntry {
  songs = [@first_song] + @other_songs
  AlbumEntry {
    title: "Generated",
    artist: "Anyone",
    contract: @terms.contract(),
    rate_tables: @rate_tables(),
    writers: Person.all.map(person => Writer {
      name: person.name,
      publisher: @roles[Int(person)].publisher.name,
      controlled: @roles[Int(person)].controlled,
    }),
    tracks: List.filled_by(songs.size, at => songs[at].track("{at}")),
    editions: @editions(songs.size),
  }
}

// Songs that every pressing omits go on a fourth edition, which is never sold.
fn AlbumSketch.editions(self, song_count: Size) -> List<EditionEntry> {
  var editions = Format.all.map(format => @pressings[Int(format)].edition(format.name, song_count))
  var unsold = EditionEntry { name: "unsold", tracks: [] }
  for at in 0..song_count {
    if not editions.any(edition => edition.tracks.has("{at}")) { unsold.tracks.push("{at}") }
  }

  if not unsold.tracks.is_empty() { editions.push(unsold) }
  editions
}

// The oldest table is entered last, after the others in any order.
fn AlbumSketch.rate_tables(self) -> List<RateTable> {
  by_day = Map.of_pairs(@later_prices.filter_map(each => each) + [(Day.first, @first_prices)])
  by_day.map((day, prices) => match prices {
    :realistic => RateTable { from: date(day.text), per_song: 0.127, per_minute: 0.0245 }
    :made_up(song, minute) => RateTable {
      from: date(day.text),
      per_song: song.rate(),
      per_minute: minute.rate(),
    }
  })
}

fn Terms.contract(self) -> Contract {
  Contract {
    controlled_percent: @percent.percentage(),
    cap_percent: @cap_percent.map(percent => percent.percentage()),
    cap_songs: @cap_songs,
    rate_date: @frozen_on.map(day => date(day.text)),
    pays_long_songs: @pays_long_songs,
    paid_on_percent: @paid_on.map(percent => percent.percentage()) else 100,
  }
}

fn Song.track(self, title: Str) -> Track {
  weights = Map.of_pairs([@writer] + @others.filter_map(each => each))
  percents = Percentage(100).split_by_weights(weights.values()) else panic("weights are positive")
  people = weights.keys()
  Track {
    title,
    length: Length { seconds: @seconds },
    shares: List.filled_by(people.size, at => Share {
      writer: people[at].name,
      percent: percents[at],
    }),
  }
}

fn Pressing.edition(self, name: Str, song_count: Size) -> EditionEntry {
  var entry = EditionEntry { name, tracks: [], cap_songs: @cap_songs }
  if @paid_on is some(percent) { entry.paid_on_percent = percent.percentage() }
  for at in 0..song_count {
    if at == 0 or not @omits[at % 3] { entry.tracks.push("{at}") }
  }

  if @is_reversed { entry.tracks.reverse() }
  entry
}

// The exception may match nothing, or clash with another. One that would name nothing is the CD's.
pub fn ExceptionSketch.exception(self, tracks: [Track]) -> Exception {
  var formats = List<Format>()
  if @editions is some(named) { formats.extend(named) }
  if @song is none and @writer is none and formats.is_empty() { formats.push(:cd) }

  above_cap = Exception {
    track: @song.map(at => tracks[at % tracks.size].title),
    writer: if @writer is some(person) { person.name } else { none },
    editions: EditionNames.of(formats.map(format => format.name)),
    above_cap: true,
  }

  match @grant {
    :above_cap => above_cap
    :percent(part, above) => Exception { ..above_cap, percent: part.percentage(), above_cap: above }
    :rate(dollars, above) => Exception { ..above_cap, rate: dollars.rate(), above_cap: above }
  }
}

pub fn SaleSketch.sale(self) -> Sale {
  Sale { edition: @edition.name, date: date(@day.text), copies: @copies }
}

// Counts the months from October 2024.
type Month = Int where 0 <= it < 18
type QuartersHeld = Int where 1 <= it <= 12

// These are few, so that a model can follow each copy.
type FewCopies = Int where 0 <= it <= 60

// A shipment, and the copies that came back some months later. Those may be more than it had.
data Consignment {
  edition: Format,
  month: Month,
  is_month_end: Bool,
  copies: FewCopies,
  returned: (Month, WholePercent)?,
}

pub data HistorySketch {
  percent: UpToAll,
  own_percents: [UpToAll?; 3],
  quarters_held: QuartersHeld,
  // Each starts in the middle of its month, and so of a quarter.
  new_tables: [Month; 3],
  consignments: List<Consignment>,
}

fn day_in(month: Int, day: Int) -> time.Date {
  date("2024-10-01").with_day(day).plus_months(month) else panic("that's long before 9999")
}

pub fn HistorySketch.add_terms(self, edit entry: AlbumEntry) {
  entry.contract.reserve_percent = @percent.percentage()
  entry.contract.reserve_quarters = @quarters_held
  for at, own in @own_percents {
    if own is some(percent) { entry.editions[at].reserve_percent = percent.percentage() }
  }

  for month in Set.of(@new_tables) {
    per_song = Millionths.units(130_000 + month * 1000)
    entry.rate_tables.push(RateTable { from: day_in(month, 15), per_song, per_minute: 0.03 })
  }
}

pub fn HistorySketch.rows(self) -> List<Movement> {
  var rows = List<Movement>()
  for each in @consignments {
    edition = each.edition.name
    day = if each.is_month_end { 31 } else { 1 }
    rows.push(Movement { edition, date: day_in(each.month, day), copies: each.copies })
    if each.returned is some((later, percent)) {
      copies = -(each.copies * percent / 100)
      rows.push(Movement { edition, date: day_in(each.month + later, day), copies })
    }
  }

  rows
}

// From the quarter before a sketch's first row, to the one after its last release.
pub fn history_quarters() -> List<Quarter> {
  first = samples.quarter("2024-Q3")
  List.filled_by(20, at => Quarter { index: first.index + at })
}

fn Fraction.percentage(self) -> Percentage { Percentage.units(@percent * 10_000 + @rest) }
fn Dollars.rate(self) -> Rate { Millionths.units(@cents * 10_000 + @rest) }
