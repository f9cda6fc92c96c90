// Sorts an edition's payments by the publisher that receives them.
import ./batch { Payment }
import ./entries { Name }
import ./ledger { Account }
import ./money { Amount }
import ./rates { Count, RateTable }
import ./reserves { Counts }

// A payment, with the sales that it's for.
pub data Line { rates: RateTable, copies: Count, payment: Payment }

// What one publisher is owed for one edition. A quarter's statement has the edition's `counts`.
pub data Statement { publisher: Name, edition: Name, counts: Counts?, lines: List<Line> }

// What one publisher is paid over all editions.
pub data PublisherTotal { publisher: Name, amount: Amount }

pub fn Statement.total(self) -> Amount {
  spec cents = @lines.sum(line => line.payment.paid.units)
  claim fails == (cents > Int.max_value())
  claim if succeeds { result.units == cents }

  money.total(@lines.map(line => line.payment.paid))
}

// Returns a statement for each publisher with a share in an edition that has sales, in the order
// that they first appear on it. A publisher whose shares were cut to nothing still gets one.
pub fn for_edition(account: Account) -> List<Statement> {
  // Each line goes to its own publisher, and no cent is lost or stated twice.
  claim every statement in result {
    every line in statement.lines { line.payment.credit.publisher == statement.publisher }
  }

  claim result.sum(statement => statement.lines.sum(line => line.payment.paid.units))
    == account.batches.sum(batch => batch.label_cost.units + batch.artist_charge.units)

  // A publisher with a payment has just one statement, which has all of its payments, in order.
  claim result.all_distinct(statement => statement.publisher)
  claim every batch in account.batches {
    every payment in batch.payments {
      any statement in result { statement.publisher == payment.credit.publisher }
    }
  }

  claim every statement in result {
    statement.edition == account.edition
      and statement.counts == account.counts
      and statement.lines.size > 0
      and statement.lines
        == every_line(account).filter(line => line.payment.credit.publisher == statement.publisher)
  }

  all_lines = lines_of(account)
  by_publisher = all_lines.group_by(line => line.payment.credit.publisher)
  proof sum_by_groups(
    all_lines,
    line => line.payment.credit.publisher,
    by_publisher,
    line => line.payment.paid.units,
  )
  by_publisher.map((publisher, lines) => Statement {
    publisher,
    edition: account.edition,
    counts: account.counts,
    lines,
  })
}

// Returns each publisher's total over these statements, in the order of their first ones.
pub fn totals(all: [Statement]) -> List<PublisherTotal> {
  // Each publisher with a statement is listed once, and no other is.
  claim if succeeds { result.all_distinct(total => total.publisher) }
  claim if succeeds {
    every statement in all {
      any total in result { total.publisher == statement.publisher }
    }
  }

  claim if succeeds {
    every total in result {
      own = all.filter(statement => statement.publisher == total.publisher)
      own.size > 0 and total.amount.units == cents_on(own)
    }
  }

  all
    .group_by(statement => statement.publisher)
    .map((publisher, own) => PublisherTotal { publisher, amount: total_of(own) })
}

fn total_of(statements: [Statement]) -> Amount {
  claim if succeeds { result.units == cents_on(statements) }

  money.total(statements.map(statement => statement.total()))
}

spec fn cents_on(statements: [Statement]) -> Int {
  statements.sum(statement => statement.lines.sum(line => line.payment.paid.units))
}

spec fn every_line(account: Account) -> [Line] {
  account.batches.flat_map(batch => batch.payments.map(payment => Line {
    rates: batch.rates,
    copies: batch.copies,
    payment,
  }))
}

fn lines_of(account: Account) -> List<Line> {
  claim result == every_line(account)
  claim every batch in account.batches {
    every payment in batch.payments {
      any line in result { line.payment == payment }
    }
  }

  claim result.sum(line => line.payment.paid.units)
    == account.batches.sum(batch => batch.label_cost.units + batch.artist_charge.units)

  var lines = List<Line>()
  for batch in account.batches {
    lines.append(batch.payments.map(payment => Line {
      rates: batch.rates,
      copies: batch.copies,
      payment,
    }))
  }

  lines
}
