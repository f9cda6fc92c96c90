import ./entries { AlbumEntry, Exception }
import ./samples { batch_of, date, small_album }

// Settles 1,000 copies of the sample's CD under its second table, after a change to its entries.
// The statutory rate is then $0.20 a song, or $0.04 a minute.
fn settled(change: fn(edit AlbumEntry)) -> Batch {
  var entry = small_album()
  change(edit entry)
  batch_of(entry, edition: 0, rate_table: 1)
}

// These are Ann's on "Own", Ann's and Bo's on "Duet", and Cy's on "Cover".
fn Batch.paid(self) -> List<Amount> { @payments.map(payment => payment.paid) }

test "a co-written song is reduced only in the artist's share" {
  batch = settled(_ => {})
  expect batch.payments.map(payment => payment.due) == [150, 75, 100, 200]
  expect batch.paid() == [100, 50, 100, 200]
  expect batch.cap == 450 and batch.label_cost == 450
  expect batch.cut() == 75 and batch.artist_charge == 0
}

test "a frozen rate holds back the cap and the artist, but not outside writers" {
  batch = settled(entry => entry.contract.rate_date = date("2024-12-31"))
  expect batch.payments.map(payment => payment.due) == [75, 37.50, 100, 200]
  expect batch.paid() == [0, 0, 100, 200]
  expect batch.label_cost == 225 and batch.artist_charge == 75
}

test "a cap may be at a higher percent than the artist's rate" {
  batch = settled(entry => entry.contract.cap_percent = 100)
  expect batch.paid() == [150, 75, 100, 200]
  expect batch.cap == 600 and batch.label_cost == 525
}

test "an outside writer's long song earns by the minute" {
  expect settled(entry => entry.editions[0].tracks = ["Epic"]).paid() == [320]
}

test "the artist's long song earns by the minute only if the contract says so" {
  expect settled(entry => entry.contract.pays_long_songs = true).payments[0].due == 210
}

test "free goods lower the cap and the artist's dues, but not an outside writer's" {
  batch = settled(entry => entry.contract.paid_on_percent = 80)
  expect batch.payments.map(payment => payment.due) == [120, 60, 100, 200]
  expect batch.paid() == [40, 20, 100, 200]
  expect batch.copies == 1000 and batch.cap == 360 and batch.label_cost == 360
}

test "the artist is charged for what outside writers take beyond a cap that free goods lowered" {
  batch = settled(entry => entry.contract.paid_on_percent = 50)
  expect batch.paid() == [0, 0, 100, 200]
  expect batch.label_cost == 225 and batch.artist_charge == 75
}

test "at a negotiated rate or above the cap, free goods still reduce only the artist's shares" {
  batch = settled(entry => {
    entry.contract.paid_on_percent = 80
    entry.exceptions = [
      Exception { track: "Duet", percent: 100, above_cap: true },
      Exception { writer: "Cy", rate: 0.15 },
    ]
  })

  expect batch.paid() == [120, 80, 100, 150]
  expect batch.contract_cap == 360 and batch.cap == 540
}

test "a cap that can't be held is refused" {
  expect settled(entry => entry.contract.cap_songs = Int.max_value()) fails TooLarge {}
}

fn huge_loss(exceptions: [Exception]) -> Amount {
  var entry = small_album()
  entry.contract.cap_songs = 0
  entry.exceptions = copy exceptions
  batch_of(entry, edition: 0, rate_table: 0, copies: 500_000_000_000).artist_loss()
}

test "a batch is refused if the artist's loss can't be held" {
  // The artist's dues fit in 64 bits, and so do the outside writers', but not both together.
  own = Exception { writer: "Ann", rate: 100_000 }
  outside = Exception { track: "Cover", percent: 100_000_000 }
  expect huge_loss([own]) == 75_000_075_000_000_000
  expect huge_loss([outside]) == 50_000_081_250_000_000
  expect huge_loss([own, outside]) fails TooLarge {}
}
