// Reads the reports on generated albums back, and compares their rows with the library's figures.
// Those are checked by ../model.tests, and the layout by the samples in test/expected/.
import ../album { Album }
import ../batch { Batch, Payment }
import ../covers
import ../exceptions { ExceptionProblem }
import ../ledger { Ledger }
import ../money { Usd }
import ../rates { Millionths, Percentage }
import ../sketches { AlbumSketch, ExceptionSketch, SaleSketch }
import ../statements
import ./cover_costs
import ./publishers
import ./summary

// Leaves out the exceptions that are refused. ../model.tests checks which those are.
fn settled(sketch: AlbumSketch, proposals: [ExceptionSketch], sold: [SaleSketch]) -> Ledger {
  var entry = sketch.entry()
  for proposal in proposals {
    entry.exceptions.push(proposal.exception(entry.tracks))
    _ = Album.new(entry) catch ExceptionProblem(_) { _ = entry.exceptions.pop() }
  }

  Ledger.settle(Album.new(entry), sold.map(each => each.sale()))
}

// Returns a report's lines, without commas or padding.
fn plain_lines(report: Str) -> List<Text> {
  report.replace(",", "").lines().map(line => line.words().list().join(" "))
}

// Returns the words of each row that's about a track. A generated title is a number.
fn track_cells(lines: [Text]) -> List<List<Text>> {
  lines
    .map(line => line.words().map(word => "{word}"))
    .filter(cells => cells.size > 0 and cells[0].to_int() is not none)
}

// Returns the first `labels` cells and the last three of each such row.
fn track_rows(lines: [Text], labels: Size) -> List<Text> {
  track_cells(lines)
    .map(cells => cells.first_items(labels).join(" ") + " " + cells.last_items(3).join(" "))
}

fn payment_row(payment: Payment) -> Text {
  "{payment.credit.track} {payment.credit.writer} "
    + "{payment.due} {payment.due - payment.paid} {payment.paid}"
}

fn totals_row(name: Str, batches: [Batch]) -> Text {
  label = batches.sum(batch => batch.label_cost)
  charge = batches.sum(batch => batch.artist_charge)
  due = batches.sum(batch => batch.payments.sum(payment => payment.due))
  "{name} {label + charge} {label} {charge} {due - label - charge}"
}

test "the summary prints each payment, and totals that balance" (
  sketch: AlbumSketch,
  proposals: List<ExceptionSketch>,
  sold: List<SaleSketch>,
) {
  ledger = settled(sketch, proposals, sold)
  batches = ledger.accounts.flat_map(account => account.batches)
  lines = plain_lines(summary.text(ledger))

  expect track_rows(lines, 2) == batches.flat_map(batch => batch.payments.map(payment_row))
  expect lines.filter(line => line.starts_with("The label")) == batches.map(
    batch => "The label bears {batch.label_cost} and the artist is charged {batch.artist_charge}."
  )

  var totals = ledger.accounts.map(account => totals_row(account.edition, account.batches))
  totals.push(totals_row("Total", batches))
  expect lines.last_items(totals.size) == totals
}

test "the statements print each payment under its publisher, and its total" (
  sketch: AlbumSketch,
  proposals: List<ExceptionSketch>,
  first: SaleSketch,
  others: List<SaleSketch>,
) {
  ledger = settled(sketch, proposals, [first] + others)
  all = ledger.accounts.flat_map(account => statements.for_edition(account))
  pages = publishers.text(ledger, all).split_text("\n\n").map(page => plain_lines(page))

  expect pages.size == all.size
  for at, statement in all {
    expect pages[at][0] == "Statement for {statement.publisher}"
    expect pages[at][1] == "Generated ({statement.edition}) by Anyone"
    expect track_rows(pages[at], 2) == statement.lines.map(line => payment_row(line.payment))
    expect pages[at].last() == "Total payable: ${statement.total()}"
  }
}

fn percent_units(cell: Str) -> Int {
  (Percentage.read(cell.trim_suffix("%")) else panic("that's a percent")).units
}

// Works out a statement row's due from its share, copies and rate, as a publisher would.
fn due_by_hand(cells: [Text]) -> Usd {
  // The copies and the rate are each one word, or three as in "85% of 1003" and "75% of 0.127".
  (paid_on, copies_at) = if cells[6] == "of" {
    (percent_units(cells[5]), 7)
  } else {
    (percent_units("100%"), 5)
  }

  percent = percent_units(if cells[copies_at + 2] == "of" { cells[copies_at + 1] } else { "100%" })
  rate = Millionths.read(cells[cells.size - 4]) else panic("that's a rate")
  copies = cells[copies_at].to_int() else panic("that's a count")
  exact = i128(rate.units) * percent * percent_units(cells[4]) * copies * paid_on
  cent: i128 = 10_000_000_000_000_000_000_000
  Usd.units(Int((exact + cent / 2) / cent))
}

test "a publisher can work out each row's due from what the row prints" (
  sketch: AlbumSketch,
  proposals: List<ExceptionSketch>,
  first: SaleSketch,
  others: List<SaleSketch>,
) {
  ledger = settled(sketch, proposals, [first] + others)
  all = ledger.accounts.flat_map(account => statements.for_edition(account))
  rows = track_cells(plain_lines(publishers.text(ledger, all)))

  expect rows.size == all.sum(statement => statement.lines.size)
  for cells in rows { expect cells[cells.size - 3] == "{due_by_hand(cells)}" }
}

test "the covers' report prints each edition's covers, and then the album's" (
  sketch: AlbumSketch,
  proposals: List<ExceptionSketch>,
  sold: List<SaleSketch>,
) {
  ledger = settled(sketch, proposals, sold)
  expected = ledger.accounts.flat_map(account => covers.costs(account.batches))
    + covers.costs(ledger.accounts.flat_map(account => account.batches))

  expect track_rows(plain_lines(cover_costs.text(ledger)), 1)
    == expected.map(cover => "{cover.track} {cover.paid} {cover.cost} {cover.saved_if_dropped}")
}
