// The command. It reads the clerk's two files, has the library in songcap/ settle them, and prints
// a report.

// This covers the library too, so no caller of it can make a sum overflow.
must only panic explicitly

import cli
import io
import system
import ./songcap/album { Album }
import ./songcap/ledger { Ledger }
import ./songcap/money { TooLarge }
import ./songcap/reports/cover_costs
import ./songcap/reports/publishers
import ./songcap/reports/summary
import ./songcap/statements

// Fits an album's songwriting royalties under the cap in the artist's contract. ALBUM is a JSON
// file, and SALES is a CSV with the columns edition, date and copies.
type Command =
  // show how each edition fits under its cap
  | summary(album: cli.File, sales: cli.File)
  // print each edition's publisher statements
  | statements(album: cli.File, sales: cli.File, Recipient)
  // show what each cover song cost the artist
  | covers(album: cli.File, sales: cli.File)

data Recipient {
  publisher: Text?,  // print only this publisher's
}

Command is cli.Cli
Recipient is cli.Cli { publisher as "--publisher NAME" }

// Why there's no report, in words for the clerk.
data Refused { message: Text }

Refused is Shown {
  fn text(self) -> Text { @message }
}

fn settle(album_file: cli.File, sales_file: cli.File) -> Ledger {
  album_json = io.read(album_file.path()) catch e { fail Refused { message: e.unquoted() } }
  sales_csv = io.read_text(sales_file.path()) catch e { fail Refused { message: e.unquoted() } }

  album = Album.from_json(album_json) catch e {
    fail Refused { message: "{album_file.text()}: {e}" }
  }

  // This comes before the sales are read, or a return among them would get the blame.
  ledger.refuse_reserves(album) catch e {
    fail Refused { message: "{album_file.text()}: {e}: give one with --quarter" }
  }

  Ledger.settle(album, ledger.sales_from_csv(sales_csv)) catch e {
    match e {
      TooLarge(too_large) => fail too_large  // Either file may be the cause.
      else => fail Refused { message: "{sales_file.text()}: {e}" }
    }
  }
}

fn statements_text(settled: Ledger, recipient: Recipient) -> Text {
  var chosen = settled.accounts.flat_map(account => statements.for_edition(account))
  if recipient.publisher is some(name) {
    chosen.retain(statement => statement.publisher == name)
    if chosen.is_empty() {
      fail Refused { message: "these sales have no statement for \"{name}\"" }
    }
  }

  publishers.text(settled, chosen)
}

fn report(command: Command) -> Text {
  match command {
    :summary(album, sales) => summary.text(settle(album, sales))
    :statements(album, sales, recipient) => statements_text(settle(album, sales), recipient)
    :covers(album, sales) => cover_costs.text(settle(album, sales))
  }
}

fn main() -> u8 {
  command = cli.read<Command>("songcap", reject_repeats: true) catch e { return cli.report(e) }
  text = report(command) catch e {
    return io.report(1, "songcap: {system.unquoted_line("{e}")}")
  }

  io.with_stdout(add => add(text)) catch e { return io.report(3, "songcap: output was lost: {e}") }
  0
}
