// Reads the rows of the clerk's sales, and refuses those that can't be priced.
//
// There are two kinds of row, since negative copies mean nothing unless the sales are paid by
// quarter. A `Sale` can't hold them, so the reader refuses one by its line, and `Ledger.settle`
// never meets one.
import csv
import time
import ./album { Album }
import ./entries { Name }
import ./quarters { Quarter }
import ./rates { Count }

// A row of a period that's paid all at once: net copies of an edition. The date chooses the rate
// table.
pub data Sale { edition: Name, date: time.Date, copies: Count }
pub Sale is csv.Csv

// A row of an album's whole history: copies that were shipped, or returned if they're negative.
pub data Movement { edition: Name, date: time.Date, copies: Int }
pub Movement is csv.Csv

pub fn Movement.quarter(self) -> Quarter { Quarter.containing(@date) }

pub type SaleProblem =
  | extra_column(Text)
  | unknown_edition(Text)
  | no_rates(time.Date)
  | too_many_returns(edition: Text, quarter: Quarter)

pub SaleProblem is Shown {
  fn text(self) -> Text {
    match self {
      :extra_column(name) => {
        which = if name.is_empty() { "with no name" } else { "\"{name}\"" }
        "there's an extra column {which}: the sales have just edition, date and copies"
      }
      :unknown_edition(name) => "the album has no edition \"{name}\""
      :no_rates(date) => "no rate table is in force on {date}"
      :too_many_returns(edition, quarter) =>
        "more copies of \"{edition}\" were returned than shipped by the end of {quarter}"
    }
  }
}

// Reads a CSV with just the columns edition, date and copies.
//
// `csv.decode` passes over a column that has no field. Any such column could hide copies: it may
// hold the 000 of 25,000, or a ditto mark that opens a quote and swallows the next row.
internal fn from_csv<Row: csv.Csv + Owned>(text: Str) -> List<Row> {
  var header = csv.reader(text, ','), unseen = Set.of(csv.column_names<Row>())
  if header.next() {
    for cell in header.row {
      name = cell.trim_chars(ascii_set(" \t"))  // As `trim_cells` does.
      if not unseen.swap_remove(name) { fail SaleProblem.extra_column(name) }
    }
  }

  csv.decode<Row>(text, ',', csv.RecordOptions { trim_cells: true })
}

// What an album has prices for: its editions, from the day that its first rate table starts.
internal type Catalog { editions: Set<Name>, first_day: time.Date? }

internal fn Catalog.of(album: Album) -> Catalog {
  Catalog {
    editions: Set.of(album.editions.map(edition => edition.name)),
    first_day: album.rate_tables.map(each => each.from).min(),
  }
}

// This runs for every row, so it's inline.
internal inline fn Catalog.refuse_unpriced(self, edition: Name, date: time.Date) {
  if not @editions.has(edition) { fail SaleProblem.unknown_edition(edition) }
  if not (@first_day is some(first) and first <= date) { fail SaleProblem.no_rates(date) }
}
