// How the reports write numbers, headings and tables.
import unicode { Align }
import ../batch { Batch }
import ../ledger { Ledger }
import ../money { Usd }
import ../outlay { Outlay }
import ../rates { Count, Percent, Price }
import ../reserves { Counts }

pub fn dollars(amount: Usd) -> Text { amount.text().with_commas() }

pub fn percent(value: Percent) -> Text { "{value.text().without_trailing_zeros()}%" }

// Writes a price so that a reader can check an amount from it, as in "75% of 0.091".
pub fn price(value: Price) -> Text {
  var rate = value.rate.text()

  // Of its six places, the cents always stay, so that ten cents reads as 0.10.
  for _ in 0..4 {
    if rate.ends_with("0") { _ = rate.pop() }
  }

  if value.percent == 100 { rate } else { "{percent(value.percent)} of {rate}" }
}

// Writes the copies that a price is paid on, as in "85% of 1,003", or "1,003" if that's all of
// them.
pub fn copies_paid_on(value: Price, copies: Count) -> Text {
  all = copies.with_commas()
  if value.paid_on == 100 { all } else { "{percent(value.paid_on)} of {all}" }
}

pub fn copies_sold(batch: Batch) -> Text {
  noun = if batch.copies == 1 { "copy" } else { "copies" }
  "{batch.copies.with_commas()} {noun} under the rate table from {batch.rates.from}"
}

// Returns the end of a sentence, as in " in 2026-Q2", or nothing if there's no quarter.
pub fn in_quarter(ledger: Ledger) -> Text {
  if ledger.quarter is some(quarter) { " in {quarter}" } else { "" }
}

// What an edition with no batches is said to have.
pub fn nothing_to_pay(ledger: Ledger) -> Text {
  if ledger.quarter is none { "no sales" } else { "no payable copies" }
}

pub const count_headings: List<Text> = [
  "Shipped", "Returned", "Held", "Released", "Payable", "In reserve", "Returns carried",
]

pub fn count_cells(counts: Counts) -> List<Text> {
  [
    counts.shipped,
    counts.returned,
    counts.held,
    counts.released,
    counts.payable,
    counts.in_reserve,
    counts.returns_carried,
  ].map(count => count.with_commas())
}

pub const outlay_headings: List<Text> = ["Paid to writers", "Label's cost", "Charged to artist"]

pub fn outlay_cells(outlay: Outlay) -> List<Text> {
  [dollars(outlay.paid), dollars(outlay.label_cost), dollars(outlay.artist_charge)]
}

// Lines up the rows. The first `word_columns` are aligned left, and the numbers after them right.
pub fn columns(rows: [List<Text>], word_columns: Size) -> Text {
  width = rows.map(row => row.size).max() else 0
  alignments = List.filled_by(width, at => if at < word_columns { Align.left } else { Align.right })
  unicode.format_table(rows, alignments)
}

// Joins blocks of whole lines, with a blank line between each and the next.
pub fn paragraphs(blocks: [Text]) -> Text { blocks.join("\n") }
