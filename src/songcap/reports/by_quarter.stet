// The history: what became of each edition's copies, and what they cost, quarter by quarter.
import ../history { History }
import ../outlay { Outlay }
import ./layout

pub fn text(history: History) -> Text {
  var headings: List<Text> = ["Edition", "Quarter"]
  headings.extend(layout.count_headings)
  headings.extend(layout.outlay_headings)

  no_counts = List<Text>.filled(layout.count_headings.size, "")
  var rows: List<List<Text>> = [headings]
  for each in history.editions {
    for row in each.rows {
      rows.push(cells(each.edition, "{row.quarter}", layout.count_cells(row.counts), row.outlay))
    }

    rows.push(cells(each.edition, "Total", no_counts, each.total))
  }

  rows.push(cells("All editions", "Total", no_counts, history.total))
  "Songwriting royalties up to {history.quarter} on {history.title}, by {history.artist}\n\n"
    + layout.columns(rows, 2)
}

fn cells(edition: Str, quarter: Str, counts: [Text], outlay: Outlay) -> List<Text> {
  var row: List<Text> = [edition, quarter]
  row.extend(counts)
  row.extend(layout.outlay_cells(outlay))
  row
}
