// An album whose entries have been checked against each other.
import json
import time
import ./cap { Standing }
import ./entries { AlbumEntry, Contract, EditionEntry, Name, SharePercent, Track, Writer }
import ./exceptions { Deal }
import ./rates { Count, Length, Percentage, RateTable }

pub type Album {
  pub readonly title: Name,
  pub readonly artist: Name,
  pub readonly contract: Contract,
  pub readonly rate_tables: List<RateTable>,
  // The table of the contract's `rate_date`, if it has one.
  pub readonly frozen_rates: RateTable?,
  pub readonly editions: List<Edition>,
}

// `credits` has every share of every track, in the edition's order.
pub data Edition { name: Name, cap_songs: Count, credits: List<Credit> }

// One writer's share of one track.
pub data Credit {
  track: Name,
  length: Length,
  writer: Name,
  publisher: Name,
  share: SharePercent,
  standing: Standing,
  deal: Deal? = none,
  above_cap: Bool = false,
}

pub type AlbumProblem =
  | repeated(what: Text, name: Text)
  | unknown(what: Text, name: Text)
  | shares_not_whole(track: Text, total: Percentage)
  | no_tracks(edition: Text)
  | no_frozen_rates(time.Date)

pub AlbumProblem is Shown {
  fn text(self) -> Text {
    match self {
      :repeated(what, name) => "{what} \"{name}\" is listed twice"
      :unknown(what, name) => "{what} \"{name}\" isn't among the album's entries"
      :shares_not_whole(track, total) =>
        "the shares of \"{track}\" add up to {total.text().without_trailing_zeros()}%, not 100%"
      :no_tracks(edition) => "the edition \"{edition}\" has no tracks"
      :no_frozen_rates(date) => "no rate table is in force on the contract's rate_date, {date}"
    }
  }
}

// Reads an album file. A misspelled field is refused, or a term of the contract could go unnoticed.
pub fn Album.from_json(text: [u8]) -> Album { Album.new(json.decode_strict<AlbumEntry>(text)) }

pub fn Album.new(entry: AlbumEntry) -> Album {
  refuse_repeats("the rate table from", entry.rate_tables.map(each => "{each.from}"))
  refuse_repeats("the writer", entry.writers.map(writer => writer.name))
  refuse_repeats("the track", entry.tracks.map(track => track.title))
  refuse_repeats("the edition", entry.editions.map(edition => edition.name))

  var writers = Map<Text, Writer>(), credits_by_track = Map<Text, List<Credit>>()
  for writer in entry.writers { writers[writer.name] = writer }
  for track in entry.tracks { credits_by_track[track.title] = credits_of(track, writers) }
  editions = entry.editions.map(edition => edition_of(edition, entry.contract, credits_by_track))

  Album {
    title: entry.title,
    artist: entry.artist,
    contract: entry.contract,
    rate_tables: entry.rate_tables,
    frozen_rates: frozen_rates_of(entry),
    editions: exceptions.apply(entry.exceptions, editions),
  }
}

fn frozen_rates_of(entry: AlbumEntry) -> RateTable? {
  date = try entry.contract.rate_date
  found = rates.table_on(entry.rate_tables, date) else fail AlbumProblem.no_frozen_rates(date)
  found
}

fn credits_of(track: Track, writers: Map<Text, Writer>) -> List<Credit> {
  // The whole song is paid for, and only a controlled writer's share can be reduced.
  claim if succeeds { result.sum(credit => credit.share.units) == 1_000_000 }
  claim if succeeds {
    every credit in result {
      writers.get(credit.writer) is some(writer)
        and (credit.standing == :controlled) == writer.controlled
    }
  }

  refuse_repeats("on \"{track.title}\", the writer", track.shares.map(share => share.writer))
  total: Percentage = track.shares.sum(share => share.percent)
  if total != 100 { fail AlbumProblem.shares_not_whole(track.title, total) }

  var credits = List<Credit>()
  for share in track.shares {
    writer = writers.get(share.writer)
      else fail AlbumProblem.unknown("on \"{track.title}\", the writer", share.writer)
    credits.push(Credit {
      track: track.title,
      length: track.length,
      writer: share.writer,
      publisher: writer.publisher,
      share: share.percent,
      standing: if writer.controlled { :controlled } else { :outside },
    })
  }

  credits
}

fn edition_of(
  entry: EditionEntry,
  contract: Contract,
  credits_by_track: Map<Text, List<Credit>>,
) -> Edition {
  if entry.tracks.is_empty() { fail AlbumProblem.no_tracks(entry.name) }
  what = "on the edition \"{entry.name}\", the track"
  refuse_repeats(what, entry.tracks)

  var credits = List<Credit>()
  for title in entry.tracks {
    credits.extend(credits_by_track.get(title) else fail AlbumProblem.unknown(what, title))
  }

  Edition { name: entry.name, cap_songs: entry.cap_songs else contract.cap_songs, credits }
}

fn refuse_repeats(what: Str, names: [Text]) {
  var seen = Set<Text>()
  for name in names {
    if not seen.add(name) { fail AlbumProblem.repeated(what, name) }
  }
}
