// The statements as they're sent to publishers.
import ../ledger { Ledger }
import ../statements { Statement }
import ./layout { dollars }

pub fn text(ledger: Ledger, chosen: [Statement]) -> Text {
  if chosen.is_empty() {
    return "There are {layout.nothing_to_pay(ledger)}{layout.in_quarter(ledger)}, "
      + "so there are no statements.\n"
  }

  var blocks = chosen.map(statement => statement_text(ledger, statement))
  if ledger.quarter is not none { blocks.push(totals_text(ledger, chosen)) }
  layout.paragraphs(blocks)
}

fn statement_text(ledger: Ledger, statement: Statement) -> Text {
  var rows: List<List<Text>> = [
    ["Track", "Writer", "Table from", "Length", "Share", "Copies", "Rate", "Due", "Cut", "Paid"],
  ]
  for line in statement.lines {
    payment = line.payment
    rows.push([
      payment.credit.track,
      payment.credit.writer,
      "{line.rates.from}",
      "{payment.credit.length}",
      layout.percent(payment.credit.share),
      layout.copies_paid_on(payment.price, line.copies),
      layout.price(payment.price),
      dollars(payment.due),
      dollars(payment.cut()),
      dollars(payment.paid),
    ])
  }

  "Statement for {statement.publisher}{layout.in_quarter(ledger)}\n"
    + "{ledger.title} ({statement.edition}), by {ledger.artist}\n"
    + counts_text(statement)
    + layout.columns(rows, 3)
    + "Total payable: ${dollars(statement.total())}\n"
}

fn counts_text(statement: Statement) -> Text {
  counts = statement.counts else return ""
  layout.columns([layout.count_headings, layout.count_cells(counts)], 0)
}

fn totals_text(ledger: Ledger, chosen: [Statement]) -> Text {
  var rows: List<List<Text>> = [["Publisher", "Total"]]
  for total in statements.totals(chosen) { rows.push([total.publisher, dollars(total.amount)]) }
  "Payable over all editions{layout.in_quarter(ledger)}\n" + layout.columns(rows, 1)
}
