// Builds an album from entries that have been checked against each other.
part album/limits, album/names

import json
import time
import ./cap { Standing }
import ./entries {
  AlbumEntry, Contract, EditionEntry, Exception, Name, Share, Track, Writer, figure_in, written_in,
}
import ./exceptions { Deal }
import ./rates { Count, Length, PaidOnPercent, Percent, Percentage, RateTable, SharePercent }

pub type Album {
  pub readonly title: Name,
  pub readonly artist: Name,
  pub readonly contract: Contract,
  pub readonly rate_tables: List<RateTable>,
  // The table of the contract's `rate_date`, if it has one.
  pub readonly frozen_rates: RateTable?,
  pub readonly editions: List<Edition>,
}
  // So a sale belongs to just one edition and one rate table.
  claim @editions.all_distinct(edition => edition.name)
  claim @rate_tables.all_distinct(each => each.from)

// `credits` has every share of every track, in the edition's order. `reserve` is none if no copies
// are held.
pub data Edition {
  name: Name,
  cap_songs: Count,
  reserve: ReserveTerms?,
  paid_on: PaidOnPercent,
  credits: List<Credit>,
}

// What percent of a quarter's shipped copies is held, and for how many quarters.
pub data ReserveTerms { percent: Percentage, quarters: Int }
  where 1 < percent <= 100, 1 <= quarters <= 12

// One writer's share of one track.
pub data Credit {
  track: Name,
  length: Length,
  writer: Name,
  publisher: Name,
  share: SharePercent,
  standing: Standing,
  deal: Deal? = none,
  // Each is true if an exception for this share says so, by an `above_cap` of true or of false.
  above_cap: Bool = false,
  kept_under_cap: Bool = false,
} where not (above_cap and kept_under_cap)

pub type AlbumProblem =
  | repeated(what: Text, name: Text)
  | lookalike(what: Text, name: Text)
  | other_capitals(publisher: Text, other: Text)
  | unknown(what: Text, name: Text)
  | shares_not_whole(track: Text, total: Percentage)
  | no_tracks(edition: Text)
  | on_no_edition(track: Text)
  | no_frozen_rates(time.Date)
  | not_a_percent(field: Text, limits: Text)
  | not_dollars(field: Text, from: time.Date)
  | bad_reserve_quarters
  | no_reserve_quarters

pub AlbumProblem is Shown {
  fn text(self) -> Text {
    match self {
      :repeated(what, name) => "{what} \"{name}\" is listed twice"
      :lookalike(what, name) => "{what} \"{name}\" is spelled in two ways that look the same"
      :other_capitals(publisher, other) =>
        "the publisher \"{publisher}\" is also spelled \"{other}\", with other capitals"
      :unknown(what, name) => "{what} \"{name}\" isn't among the album's entries"
      :shares_not_whole(track, total) =>
        "the shares of \"{track}\" add up to {total.text().without_trailing_zeros()}%, not 100%"
      :no_tracks(edition) => "the edition \"{edition}\" has no tracks"
      :on_no_edition(track) => "the track \"{track}\" isn't on any edition"
      :no_frozen_rates(date) => "no rate table is in force on the contract's rate_date, {date}"
      :not_a_percent(field, limits) => "{field} must be {limits}: write 75 for 75%"
      :not_dollars(field, from) =>
        "in the rate table from {from}, {field} must be below 1, in dollars: "
          + "write 0.131 for 13.1 cents"
      :bad_reserve_quarters => "the contract's reserve_quarters must be a whole number from 1 to 12"
      :no_reserve_quarters =>
        "the contract needs reserve_quarters, since a reserve_percent is above 0"
    }
  }
}

// Reads an album file. A misspelled field is refused, or a term of the contract could go unnoticed.
pub fn Album.from_json(text: [u8]) -> Album { Album.new(json.decode_strict<AlbumEntry>(text)) }

pub fn Album.new(entry: AlbumEntry) -> Album {
  claim if succeeds {
    result.contract == entry.contract and result.rate_tables == entry.rate_tables
  }

  claim if succeeds {
    match entry.contract.rate_date {
      none => result.frozen_rates is none
      some(date) =>
        result.frozen_rates is some(frozen) and frozen.is_in_force(entry.rate_tables, date)
    }
  }

  // A name in the entries means just one writer or track.
  claim if succeeds { entry.writers.all_distinct(writer => writer.name) }
  claim if succeeds { entry.tracks.all_distinct(track => track.title) }

  // Each edition has the shares that the clerk entered, and they make up the whole of each track.
  claim if succeeds { result.editions.size == entry.editions.size }
  claim if succeeds {
    every i, listed in entry.editions {
      result.editions[i].name == listed.name
        and result.editions[i].cap_songs == (listed.cap_songs else entry.contract.cap_songs)
        and exceptions.has_credits(
          result.editions[i],
          entered_on(entry, listed.tracks),
          entry.exceptions,
        )
    }
  }

  claim if succeeds {
    every listed in entry.editions { lists_whole_tracks(entry, listed) }
  }

  // No track is left out of the album, where its writers would go unpaid.
  claim if succeeds {
    every track in entry.tracks {
      any listed in entry.editions { listed.tracks.has(track.title) }
    }
  }

  // No outside writer's rate is lowered by an exception that could be meant for someone else.
  claim if succeeds {
    every edition in result.editions {
      every credit in edition.credits {
        if credit.standing == :outside and not exceptions.keeps_full_rate(credit.deal) {
          any each in entry.exceptions {
            exceptions.gives_rate(each, edition.name, credit) and singles_out(each, credit, entry)
          }
        }
      }
    }
  }

  claim if succeeds { has_right_units(entry) }

  claim if succeeds { has_valid_reserves(entry) }
  claim if succeeds {
    every i, listed in entry.editions {
      is_reserve_of(result.editions[i].reserve, listed, entry.contract)
    }
  }

  claim if succeeds { has_valid_paid_on(entry) }
  claim if succeeds {
    every i, listed in entry.editions {
      is_paid_on_of(result.editions[i].paid_on, listed, entry.contract)
    }
  }

  refuse_wrong_units(entry)
  refuse_bad_reserves(entry)
  refuse_bad_paid_on(entry)

  refuse_repeats("the rate table from", entry.rate_tables.map(each => "{each.from}"))
  refuse_clashing_names(entry)

  var writers = Map<Text, Writer>(), credits_by_track = Map<Text, List<Credit>>()
  for writer in entry.writers {
    invariant every name, found in writers { writer_named(entry, name) == found }

    writers[writer.name] = writer
  }

  for track in entry.tracks {
    invariant is_as_entered(credits_by_track, entry)

    credits_by_track[track.title] = credits_of(track, writers)
  }

  editions = entry.editions.map(edition => edition_of(edition, entry, credits_by_track))
  refuse_unlisted(entry.tracks, entry.editions)

  covers = covers_among(credits_by_track)
  prove every title in covers { is_cover(entry, title) }

  Album {
    title: entry.title,
    artist: entry.artist,
    contract: entry.contract,
    rate_tables: entry.rate_tables,
    frozen_rates: frozen_rates_of(entry),
    editions: exceptions.apply(entry.exceptions, covers, editions),
  }
}

// Whether any `reserve_percent` is above 0, even one that every edition replaces.
pub fn Album.has_reserves(self) -> Bool {
  @contract.reserve_percent > 0 or @editions.any(edition => edition.reserve is not none)
}

// The shares of these tracks as the clerk entered them, before any exception.
spec fn entered_on(entry: AlbumEntry, titles: [Name]) -> [Credit] {
  titles.flat_map(title => entered_for(entry, title))
}

spec fn entered_for(entry: AlbumEntry, title: Text) -> [Credit] {
  track = entry.tracks.first_where(each => each.title == title) else return []
  track.shares.filter_map(share => entered_credit(track, share, writer_named(entry, share.writer)))
}

spec fn writer_named(entry: AlbumEntry, name: Text) -> Writer? {
  entry.writers.first_where(writer => writer.name == name)
}

spec fn entered_credit(track: Track, share: Share, found: Writer?) -> Credit? {
  writer = found else return none
  Credit {
    track: track.title,
    length: track.length,
    writer: share.writer,
    publisher: writer.publisher,
    share: share.percent,
    standing: if writer.controlled { :controlled } else { :outside },
    deal: none,
    above_cap: false,
    kept_under_cap: false,
  }
}

spec fn is_whole(credits: [Credit]) -> Bool {
  credits.sum(credit => credit.share.units) == 1_000_000
}

spec fn lists_whole_tracks(entry: AlbumEntry, listed: EditionEntry) -> Bool {
  listed.tracks.all_distinct(title => title)
    and every title in listed.tracks { is_whole(entered_for(entry, title)) }
}

// Whether the exception names this share's writer, or names its track and that's a cover.
spec fn singles_out(exception: Exception, credit: Credit, entry: AlbumEntry) -> Bool {
  exception.writer == credit.writer
    or (exception.track == credit.track and is_cover(entry, credit.track))
}

spec fn is_cover(entry: AlbumEntry, title: Text) -> Bool {
  every credit in entered_for(entry, title) { credit.standing == :outside }
}

// An edition holds its own percent, or else the contract's, for the contract's number of quarters.
spec fn is_reserve_of(reserve: ReserveTerms?, listed: EditionEntry, contract: Contract) -> Bool {
  percent = written_in(listed.reserve_percent) else contract.reserve_percent
  terms = reserve else return percent == 0
  terms.percent == percent and written_in(contract.reserve_quarters) == terms.quarters
}

// An edition is paid on its own percent, or else on the contract's.
spec fn is_paid_on_of(percent: Percentage, listed: EditionEntry, contract: Contract) -> Bool {
  written_in(listed.paid_on_percent) == percent
    or (listed.paid_on_percent is none and percent == contract.paid_on_percent)
}

spec fn is_as_entered(credits_by_track: Map<Text, List<Credit>>, entry: AlbumEntry) -> Bool {
  every title, credits in credits_by_track {
    credits == entered_for(entry, title) and is_whole(credits)
  }
}

fn frozen_rates_of(entry: AlbumEntry) -> RateTable? {
  date = try entry.contract.rate_date
  found = rates.table_on(entry.rate_tables, date) else fail AlbumProblem.no_frozen_rates(date)
  found
}

fn credits_of(track: Track, writers: Map<Text, Writer>) -> List<Credit> {
  // The whole song is paid for.
  claim if succeeds { result.sum(credit => credit.share.units) == 1_000_000 }

  // Each share is as it was entered, so only a controlled writer's can be reduced.
  claim if succeeds {
    result.size == track.shares.size and every i, share in track.shares {
      entered_credit(track, share, writers.get(share.writer)) == result[i]
    }
  }

  refuse_repeats("on \"{track.title}\", the writer", track.shares.map(share => share.writer))
  units = Int.of(track.shares.sum(share => i128(share.percent.units)))
    else panic("no track has trillions of shares")
  total = Percentage.units(units)
  if total != 100 { fail AlbumProblem.shares_not_whole(track.title, total) }

  var credits = List<Credit>()
  for share in track.shares {
    writer = writers.get(share.writer)
      else fail AlbumProblem.unknown("on \"{track.title}\", the writer", share.writer)
    credits.push(Credit {
      track: track.title,
      length: track.length,
      writer: share.writer,
      publisher: writer.publisher,
      share: share.percent,
      standing: if writer.controlled { :controlled } else { :outside },
    })
  }

  credits
}

fn edition_of(
  listed: EditionEntry,
  entry: AlbumEntry,
  credits_by_track: Map<Text, List<Credit>>,
) -> Edition {
  proved require is_as_entered(credits_by_track, entry)
  proved require has_valid_reserves(entry) and has_valid_paid_on(entry)
  proved require entry.editions.has(listed)
  claim if succeeds { result.name == listed.name }
  claim if succeeds { is_reserve_of(result.reserve, listed, entry.contract) }
  claim if succeeds { is_paid_on_of(result.paid_on, listed, entry.contract) }
  claim if succeeds {
    result.cap_songs == (listed.cap_songs else entry.contract.cap_songs)
  }

  claim if succeeds { result.credits == entered_on(entry, listed.tracks) }
  claim if succeeds { lists_whole_tracks(entry, listed) }
  claim if succeeds {
    every credit in result.credits { credit.deal is none }
  }

  if listed.tracks.is_empty() { fail AlbumProblem.no_tracks(listed.name) }
  what = "on the edition \"{listed.name}\", the track"
  refuse_repeats(what, listed.tracks)

  var credits = List<Credit>()
  for title in listed.tracks {
    credits.extend(credits_by_track.get(title) else fail AlbumProblem.unknown(what, title))
  }

  Edition {
    name: listed.name,
    cap_songs: listed.cap_songs else entry.contract.cap_songs,
    reserve: reserve_of(listed, entry),
    paid_on: paid_on_of(listed, entry),
    credits,
  }
}

fn reserve_of(listed: EditionEntry, entry: AlbumEntry) -> ReserveTerms? {
  proved require has_valid_reserves(entry) and entry.editions.has(listed)

  contract = entry.contract
  quarters = try figure_in(contract.reserve_quarters)
  percent = figure_in(listed.reserve_percent) else contract.reserve_percent
  if percent > 0 { ReserveTerms { percent, quarters } } else { none }
}

fn paid_on_of(listed: EditionEntry, entry: AlbumEntry) -> PaidOnPercent {
  proved require has_valid_paid_on(entry) and entry.editions.has(listed)

  figure_in(listed.paid_on_percent) else entry.contract.paid_on_percent
}

fn refuse_unlisted(tracks: [Track], editions: [EditionEntry]) {
  claim succeeds == every track in tracks {
    any listed in editions { listed.tracks.has(track.title) }
  }

  var titles = Set<Name>()
  for listed in editions { titles.extend(listed.tracks) }
  for track in tracks {
    if not titles.has(track.title) { fail AlbumProblem.on_no_edition(track.title) }
  }
}

// Returns the titles of the tracks that have no controlled share.
fn covers_among(credits_by_track: Map<Text, List<Credit>>) -> Set<Text> {
  claim every title in result {
    credits_by_track.get(title) is some(credits)
      and every credit in credits { credit.standing == :outside }
  }

  var covers = Set<Text>()
  for title, credits in credits_by_track {
    if credits.all(credit => credit.standing == :outside) { _ = covers.add(title) }
  }

  covers
}
