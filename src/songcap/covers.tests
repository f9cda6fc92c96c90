import ./entries { AlbumEntry, Exception }
import ./money { TooLarge }
import ./samples { batch_of, small_album, two_huge_periods }

// Settles 1,000 copies of the sample's Deluxe under its first table. Ann is due 112.50 and Bo 50
// for their duet, "Cover" takes 100 and "Epic" 160, and each song of the cap is worth 75.
fn deluxe(take entry: AlbumEntry, cap_songs: Int) -> Batch {
  entry.editions[0].tracks.push("Epic")  // So any track can be left off the Deluxe.
  entry.editions[1].cap_songs = cap_songs
  batch_of(entry, edition: 1, rate_table: 0)
}

fn figures(cap_songs: Int) -> List<Text> {
  costs([deluxe(small_album(), cap_songs)])
    .map(cover => "{cover.track} {cover.paid} {cover.cost} {cover.saved_if_dropped}")
}

test "covers that fit under the cap cost nothing" {
  expect figures(6) == ["Cover 100.00 0.00 0.00", "Epic 160.00 0.00 0.00"]
}

test "covers share the artist's loss by what they were paid" {
  expect figures(4) == ["Cover 100.00 47.12 100.00", "Epic 160.00 75.38 122.50"]
}

test "covers aren't blamed for what the artist would have lost without them" {
  expect figures(1) == ["Cover 100.00 100.00 100.00", "Epic 160.00 160.00 160.00"]
}

test "a cover that the label pays above the cap costs the artist nothing" {
  var entry = small_album()
  entry.exceptions = [Exception { track: "Epic", above_cap: true }]
  expect costs([deluxe(entry, 3)]) == [
    CoverCost { track: "Cover", paid: 100, cost: 37.50, saved_if_dropped: 37.50 },
    CoverCost { track: "Epic", paid: 160, cost: 0, saved_if_dropped: 0 },
  ]
}

test "a co-written song isn't a cover, whichever writer is listed first" {
  var entry = small_album()
  entry.tracks[1].shares.reverse()
  expect costs([deluxe(entry, 4)]).map(cover => cover.track) == ["Cover", "Epic"]
}

test "a cover's figures add up over batches" {
  expect costs([deluxe(small_album(), 4), deluxe(small_album(), 1)])[1]
    == CoverCost { track: "Epic", paid: 320, cost: 235.38, saved_if_dropped: 282.50 }
}

test "the figures are what settling again without the covers saves" {
  cap_songs = each(0..=6)
  with_covers = deluxe(small_album(), cap_songs)
  found = costs([with_covers])

  for cover in found {
    var without = small_album()
    without.editions[1].tracks.retain(title => title != cover.track)
    expect cover.saved_if_dropped
      == with_covers.artist_loss() - deluxe(without, cap_songs).artist_loss()
  }

  var originals = small_album()
  originals.editions[1].tracks = ["Own", "Duet"]
  expect found.sum(cover => cover.cost)
    == with_covers.artist_loss() - deluxe(originals, cap_songs).artist_loss()
}

fn paid_in_huge_periods(count: Size) -> Amount { costs(two_huge_periods()[..count])[0].paid }

test "periods whose figures are too large together are refused" {
  expect paid_in_huge_periods(1) == 40_000_000_000_000_000
  expect paid_in_huge_periods(2) fails TooLarge {}
}
