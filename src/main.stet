// The command. It reads the clerk's two files, has the library in songcap/ settle them, and prints
// a report.

// This covers the library too, so no caller of it can make a sum overflow.
must only panic explicitly

import cli
import csv
import io
import system
import ./songcap/album { Album }
import ./songcap/history { History }
import ./songcap/ledger { Ledger, NeedsQuarter }
import ./songcap/money { TooLarge }
import ./songcap/movements
import ./songcap/quarters { Quarter }
import ./songcap/reports/by_quarter
import ./songcap/reports/cover_costs
import ./songcap/reports/layout
import ./songcap/reports/publishers
import ./songcap/reports/summary
import ./songcap/sales { SaleProblem }
import ./songcap/statements

// Fits an album's songwriting royalties under the cap in the artist's contract. ALBUM is a JSON
// file, and SALES is a CSV with the columns edition, date and copies.
type Command =
  // show how each edition fits under its cap
  | summary(album: cli.File, sales: cli.File, Period)
  // print each edition's publisher statements
  | statements(album: cli.File, sales: cli.File, Period, Recipient)
  // show what each cover song cost the artist
  | covers(album: cli.File, sales: cli.File, Period)
  // show each edition's copies and money, quarter by quarter
  | history(album: cli.File, sales: cli.File, Cutoff)

data Period {
  quarter: Quarter?,  // pay only this quarter, such as 2026-Q2, from the whole history in SALES
}

data Cutoff {
  quarter: Quarter,  // the last quarter to show, such as 2026-Q2
}

data Recipient {
  publisher: Text?,  // print only this publisher's
}

Command is cli.Cli
Period is cli.Cli { quarter as "--quarter QUARTER" }
Cutoff is cli.Cli { quarter as "--quarter QUARTER" }
Recipient is cli.Cli { publisher as "--publisher NAME" }

// Why there's no report, in words for the clerk.
data Refused { message: Text }

Refused is Shown {
  fn text(self) -> Text { @message }
}

// Gives `work` the album and the text of the sales, and names the file at fault in any refusal.
fn with_entries<T: Owned>(
  album_file: cli.File,
  sales_file: cli.File,
  work: fn(
    Album,
    Str,
  ) -> T fails csv.ParseError | csv.RecordError | SaleProblem | NeedsQuarter | TooLarge,
) -> T {
  album_json = io.read(album_file.path()) catch e { fail Refused { message: e.unquoted() } }
  sales_csv = io.read_text(sales_file.path()) catch e { fail Refused { message: e.unquoted() } }

  album = Album.from_json(album_json) catch e {
    fail Refused { message: "{album_file.text()}: {e}" }
  }

  work(album, sales_csv) catch e {
    match e {
      NeedsQuarter(why) => fail Refused {
        message: "{album_file.text()}: {why}: give one with --quarter",
      }
      TooLarge(too_large) => fail too_large  // Either file may be the cause.
      else => fail Refused { message: "{sales_file.text()}: {e}" }
    }
  }
}

fn settle(album_file: cli.File, sales_file: cli.File, period: Period) -> Ledger {
  with_entries(album_file, sales_file, (album, sales_csv) => {
    if period.quarter is some(quarter) {
      return Ledger.settle_quarter(album, movements.from_csv(sales_csv), quarter)
    }

    // This comes before the sales are read, or a return among them would get the blame.
    ledger.refuse_reserves(album)
    Ledger.settle(album, ledger.sales_from_csv(sales_csv))
  })
}

fn history_of(album_file: cli.File, sales_file: cli.File, cutoff: Cutoff) -> History {
  with_entries(album_file, sales_file, (album, sales_csv) => {
    History.up_to(album, movements.from_csv(sales_csv), cutoff.quarter)
  })
}

fn statements_text(settled: Ledger, recipient: Recipient) -> Text {
  var chosen = settled.accounts.flat_map(account => statements.for_edition(account))
  if recipient.publisher is some(name) {
    chosen.retain(statement => statement.publisher == name)
    if chosen.is_empty() {
      fail Refused {
        message: "these sales have no statement for \"{name}\"{layout.in_quarter(settled)}",
      }
    }
  }

  publishers.text(settled, chosen)
}

fn report(command: Command) -> Text {
  match command {
    :summary(album, sales, period) => summary.text(settle(album, sales, period))
    :statements(album, sales, period, recipient) =>
      statements_text(settle(album, sales, period), recipient)
    :covers(album, sales, period) => cover_costs.text(settle(album, sales, period))
    :history(album, sales, cutoff) => by_quarter.text(history_of(album, sales, cutoff))
  }
}

fn main() -> u8 {
  command = cli.read<Command>("songcap", reject_repeats: true) catch e { return cli.report(e) }
  text = report(command) catch e {
    return io.report(1, "songcap: {system.unquoted_line("{e}")}")
  }

  io.with_stdout(add => add(text)) catch e { return io.report(3, "songcap: output was lost: {e}") }
  0
}
