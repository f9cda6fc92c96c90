import json
import ./album { Album }
import ./batch { Batch }
import ./money { Amount }
import ./samples { batch_of, date, small_album }

// Settles 1,000 copies of an edition of the sample, with its contract frozen at the first table,
// where the statutory rate is $0.10, and its sales under the second, where that's $0.20.
fn negotiated(exceptions: [Exception], edition: Size = 0) -> Batch {
  var entry = small_album()
  entry.contract.rate_date = date("2020-01-01")
  entry.exceptions = copy exceptions
  batch_of(entry, edition, rate_table: 1)
}

// These are Ann's on "Own", Ann's and Bo's on "Duet", Cy's on "Cover" and, on the Deluxe, Bo's on
// "Epic".
fn Batch.dues(self) -> List<Amount> { @payments.map(payment => payment.due) }

fn refusal(exceptions: [Exception]) -> Text {
  _ = negotiated(exceptions) catch ExceptionProblem(problem) { return problem.text() }
  "accepted"
}

test "an outside writer's agreed rate is paid in full, and leaves the artist more room" {
  expect negotiated([]).dues() == [75, 37.50, 100, 200]
  batch = negotiated([Exception { track: "Cover", percent: 40 }])
  expect batch.payments.map(payment => payment.paid) == [30, 15, 100, 80]
}

test "a percent is of the sale's full statutory rate, and the cap still applies to the artist" {
  batch = negotiated([Exception { track: "Own", percent: 100 }])
  expect batch.payments[0].due == 280 and batch.payments[0].paid == 0
}

test "a fixed rate is for the whole song, and may be for one writer on one edition" {
  exceptions = [Exception { writer: "Bo", editions: ["Deluxe"], rate: 0.05 }]
  expect negotiated(exceptions, edition: 0).dues() == [75, 37.50, 100, 200]
  expect negotiated(exceptions, edition: 1).dues() == [75, 37.50, 25, 200, 50]
}

test "an exception that names no editions applies on all of them" {
  exceptions = [Exception { track: "Cover", percent: 40 }]
  expect negotiated(exceptions, edition: 0).dues() == [75, 37.50, 100, 80]
  expect negotiated(exceptions, edition: 1).dues() == [75, 37.50, 100, 80, 320]
}

test "an exception for a track, a writer and an edition leaves every other share alone" {
  for_ann = [Exception { track: "Duet", writer: "Ann", editions: ["Deluxe"], rate: 0.05 }]
  expect negotiated(for_ann, edition: 0).dues() == [75, 37.50, 100, 200]
  expect negotiated(for_ann, edition: 1).dues() == [75, 25, 100, 200, 320]
}

test "a share can have a rate from one exception and be above the cap by another" {
  rate = Exception { writer: "Cy", rate: 0.05 }
  above = Exception { track: "Cover", above_cap: true }
  batch = negotiated([rate, above])
  expect batch.dues() == [75, 37.50, 100, 50] and batch.cap == 275
  expect negotiated([above, rate]) == batch
}

test "a cover above the cap is paid by the label, and takes none of the artist's room" {
  batch = negotiated([Exception { track: "Cover", above_cap: true }])
  expect batch.payments.map(payment => payment.paid) == [75, 37.50, 100, 200]
  expect batch.contract_cap == 225 and batch.cap == 425 and batch.label_cost == 412.50
}

test "the artist's share above the cap is paid in full, even while they're charged" {
  batch = negotiated([Exception { track: "Own", above_cap: true }])
  expect batch.payments.map(payment => payment.paid) == [75, 0, 100, 200]
  expect batch.label_cost == 300 and batch.artist_charge == 75
}

test "a whole edition can be freed from the contract's rate and cap" {
  batch = negotiated([Exception { editions: ["CD"], percent: 100, above_cap: true }])
  expect batch.payments.map(payment => payment.paid) == [280, 100, 100, 200]
  expect batch.label_cost == 680 and batch.artist_loss() == 0
}

test "an exception that matches nothing is refused" {
  expect refusal([Exception { track: "Cover", writer: "Bo", percent: 75 }])
    == "exception 1 matches no writer's share on any edition"
  expect refusal([Exception { track: "Epic", editions: ["Deluxe", "CD"], percent: 75 }])
    == `exception 1 matches no writer's share on an edition named "CD"`
  expect refusal([Exception { editions: ["CD", "LP"], percent: 100 }])
    == `exception 1 matches no writer's share on an edition named "LP"`
}

test "a share can't have two rates" {
  second = each(
    Exception { track: "Duet", writer: "Bo", rate: 0.05 },
    Exception { track: "Duet", percent: 100 },
  )
  expect refusal([Exception { writer: "Bo", percent: 75 }, second])
    == `exception 2 gives "Bo" a second rate on "Duet"`
}

test "a true and a false above_cap are refused just if they meet, whatever comes between them" {
  (above, meets) = each(
    (Exception { writer: "Bo", above_cap: true }, true),
    (Exception { track: "Duet", above_cap: true }, true),
    (Exception { editions: ["CD"], above_cap: true }, true),
    (Exception { writer: "Ann", above_cap: true }, false),
    (Exception { track: "Epic", above_cap: true }, false),
    (Exception { editions: ["Deluxe"], above_cap: true }, false),
  )
  under = Exception { writer: "Bo", editions: ["CD"], percent: 100, above_cap: false }
  between = Exception { writer: "Cy", percent: 100 }
  (first, last) = each((above, under), (under, above))

  expect refusal([first, between, last])
    == if meets {
      `exception 3 contradicts an earlier one's above_cap for "Bo" on "Duet"`
    } else {
      "accepted"
    }
}

test "of an exception's faults, the one on the earliest share is reported, and there its rate first" {
  earlier = [
    Exception { track: "Own", above_cap: true },
    Exception { track: "Duet", writer: "Ann", percent: 80, above_cap: true },
  ]
  under = Exception { writer: "Ann", percent: 90, above_cap: false }
  expect refusal(earlier + [under])
    == `exception 3 contradicts an earlier one's above_cap for "Ann" on "Own"`
  expect refusal(earlier + [Exception { ..under, track: "Duet" }])
    == `exception 3 gives "Ann" a second rate on "Duet"`
}

test "an exception needs its own writer, whatever the others name" {
  other = each(
    Exception { writer: "Bo", above_cap: true },
    Exception { writer: "Bo", percent: 75 },
    Exception { writer: "Ann", above_cap: true },
  )
  expect refusal([other, Exception { track: "Duet", rate: 0 }])
    == `exception 2 needs a "writer": it could cut the pay of "Bo" on "Duet"`
}

// How a field that picks shares may be written in the album's file.
type Written = left_out | named | blank(Blank)

table Blank  | text: Str {
  null       | "null"
  empty_text | `""`
  empty_list | "[]"
}

fn Written.field(self, name: Str, value: Str) -> Text {
  match self {
    :left_out => ""
    :named => "\"{name}\": {value}, "
    :blank(blank) => "\"{name}\": {blank.text}, "
  }
}

test "an exception only reaches every track, writer or edition if that field is left out" (
  track: Written,
  writer: Written,
  editions: Written,
) {
  fields = track.field("track", `"Duet"`)
    + writer.field("writer", `"Bo"`)
    + editions.field("editions", `["CD"]`)
  file = json.encode(small_album())
    .replace(`"exceptions":[]`, `"exceptions":[{` + fields + `"percent": 125}]`)

  all = [track, writer, editions]
  if all.any(field => field is :blank(_)) or all.all(field => field is :left_out) {
    expect Album.from_json(file) fails json.Error { .. }
    return
  }

  for edition in Album.from_json(file).editions {
    for credit in edition.credits {
      is_named = (track is :left_out or credit.track == "Duet")
        and (writer is :left_out or credit.writer == "Bo")
        and (editions is :left_out or edition.name == "CD")
      expect (credit.deal is not none) == is_named
    }
  }
}
