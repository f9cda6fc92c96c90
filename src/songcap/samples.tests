// A small album for tests, with round numbers. Ann is the artist, and Bo and Cy are outside
// writers. In 2020 the statutory rate is $0.10, her rate is $0.075, and the cap is $0.225 a copy.
import time
import ./album { Album }
import ./batch { Batch }
import ./entries { AlbumEntry, Contract, EditionEntry, Share, Track, Writer }
import ./quarters { Quarter }
import ./rates { Count, Length, RateTable }

pub fn date(text: Str) -> time.Date { time.Date.read(text) else panic("that's a date") }
pub fn quarter(text: Str) -> Quarter { Quarter.read(text) else panic("that's a quarter") }

pub fn small_album() -> AlbumEntry {
  AlbumEntry {
    title: "Small",
    artist: "Ann",
    contract: Contract { controlled_percent: 75, cap_songs: 3 },
    rate_tables: [
      RateTable { from: date("2020-01-01"), per_song: 0.10, per_minute: 0.02 },
      RateTable { from: date("2025-01-01"), per_song: 0.20, per_minute: 0.04 },
    ],
    writers: [
      Writer { name: "Ann", publisher: "Ann Songs", controlled: true },
      Writer { name: "Bo", publisher: "Big Music", controlled: false },
      Writer { name: "Cy", publisher: "Big Music", controlled: false },
    ],
    tracks: [
      track("Own", 400, [Share { writer: "Ann", percent: 100 }]),
      track("Duet", 200, [
        Share { writer: "Ann", percent: 50 },
        Share { writer: "Bo", percent: 50 },
      ]),
      track("Cover", 200, [Share { writer: "Cy", percent: 100 }]),
      track("Epic", 421, [Share { writer: "Bo", percent: 100 }]),
    ],
    editions: [
      EditionEntry { name: "CD", tracks: ["Own", "Duet", "Cover"] },
      EditionEntry { name: "Deluxe", tracks: ["Own", "Duet", "Cover", "Epic"], cap_songs: 4 },
    ],
  }
}

fn track(title: Str, seconds: Int, shares: [Share]) -> Track {
  Track { title, length: Length { seconds }, shares: copy shares }
}

// Settles copies of one edition under one rate table, which are each given by their position.
pub fn batch_of(entry: AlbumEntry, edition: Size, rate_table: Size, copies: Count = 1000) -> Batch {
  album = Album.new(entry)
  Batch.settle(album, album.editions[edition], album.rate_tables[rate_table], copies)
}

// Returns the batches of two periods. Each one's amounts fit in 64 bits, but what "Cover" earns in
// both together doesn't.
pub fn two_huge_periods() -> List<Batch> {
  var entry = small_album()
  entry.editions[0].tracks = ["Cover"]
  entry.contract.cap_songs = 0
  copies = 400_000_000_000_000_000
  [0, 1].map(period => batch_of(entry, edition: 0, rate_table: period, copies: copies))
}
