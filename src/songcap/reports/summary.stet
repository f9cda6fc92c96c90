// The clerk's view: how each batch was fitted under its cap, and who bears the cost.
import ../album { Credit }
import ../batch { Batch }
import ../ledger { Ledger }
import ../money
import ../outlay { Outlay }
import ../rates { Price }
import ./layout { dollars }

pub fn text(ledger: Ledger) -> Text {
  when = layout.in_quarter(ledger)
  var blocks: List<Text> = ["Songwriting royalties{when} on {ledger.title}, by {ledger.artist}\n"]
  for account in ledger.accounts {
    if account.batches.is_empty() {
      blocks.push("{account.edition}: {layout.nothing_to_pay(ledger)}\n")
    }

    for batch in account.batches { blocks.push(batch_text(account.edition, batch)) }
  }

  blocks.push(totals_text(ledger))
  layout.paragraphs(blocks)
}

fn batch_text(edition: Str, batch: Batch) -> Text {
  var rows: List<List<Text>> = [["Track", "Writer", "Terms", "Share", "Rate", "Due", "Cut", "Paid"]]
  for payment in batch.payments {
    credit = payment.credit
    rows.push([
      credit.track,
      credit.writer,
      terms(credit) + free_goods(payment.price),
      layout.percent(credit.share),
      layout.price(payment.price),
      dollars(payment.due),
      dollars(payment.cut()),
      dollars(payment.paid),
    ])
  }

  "{edition}: {layout.copies_sold(batch)}\n"
    + cap_text(batch)
    + layout.columns(rows, 3)
    + "The label bears {dollars(batch.label_cost)}, "
    + "and the artist is charged {dollars(batch.artist_charge)}.\n"
}

fn cap_text(batch: Batch) -> Text {
  basis = "The cap is {dollars(batch.contract_cap)}, at {layout.price(batch.cap_price)} a copy"
    + free_goods(batch.cap_price)
  if batch.cap == batch.contract_cap { return "{basis}.\n" }
  "{basis}, raised to {dollars(batch.cap)} for the shares above it.\n"
}

fn terms(credit: Credit) -> Text {
  var words: Text = credit.standing.name
  if credit.deal is not none { words.add(", agreed rate") }
  if credit.above_cap { words.add(", above cap") }
  words
}

// Returns a clause such as ", on 85% of copies", or nothing if the price is paid on every copy.
fn free_goods(price: Price) -> Text {
  if price.paid_on == 100 { "" } else { ", on {layout.percent(price.paid_on)} of copies" }
}

fn totals_text(ledger: Ledger) -> Text {
  var headings: List<Text> = ["Edition"]
  headings.extend(layout.outlay_headings)
  headings.push("Cut from artist's songs")

  var rows: List<List<Text>> = [headings]
  for account in ledger.accounts { rows.push(totals_row(account.edition, account.batches)) }
  rows.push(totals_row("Total", ledger.accounts.flat_map(account => account.batches)))
  layout.columns(rows, 1)
}

fn totals_row(name: Str, batches: [Batch]) -> List<Text> {
  var row: List<Text> = [name]
  row.extend(layout.outlay_cells(Outlay.of_batches(batches)))
  row.push(dollars(money.total(batches.map(batch => batch.cut()))))
  row
}
