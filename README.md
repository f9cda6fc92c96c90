# songcap

Fits an album's songwriting royalties under the cap in the artist's contract. Outside writers are
paid their full rates first, the artist's own shares divide what's left of the cap, and any excess is
charged to the artist's recording royalties. It's a library, in src/songcap/, with a small command.

    stet build
    tmp/main summary sample/album.json sample/sales.csv      # how each edition fits under its cap
    tmp/main statements sample/album.json sample/sales.csv   # each edition's publisher statements
    tmp/main statements sample/album.json sample/sales.csv --publisher "Harbor Music"
    tmp/main covers sample/album.json sample/sales.csv       # what each cover cost the artist

test/expected/ has what the three reports print. The command exits with 1 if it refuses the entries,
with 2 for a wrong command line, and with 3 if output was lost. If its reader stops early, as
`| head` does, it ends quietly by SIGPIPE (141 in a shell). It changes no file.

## What the clerk enters
**The album** is a JSON file like [sample/album.json](sample/album.json). Money is in dollars. Rates
have up to six decimal places, and percents up to four.

| Field | What it holds |
|-|-|
| `title`, `artist` | For the reports' headings. |
| `rate_tables` | The statutory rates `per_song` and `per_minute`, `from` a date until the next table's. A song's full rate is the greater of the two, counting each minute that it starts. |
| `writers` | Each one's `name` and `publisher`, and whether the artist's contract covers them (`controlled`). |
| `tracks` | A `title`, a `length` such as `"4:05"`, and the writers' `shares`, which add up to 100 percent. |
| `editions` | A `name`, the titles of its `tracks`, and its own `cap_songs` if that isn't the contract's. |
| `contract.controlled_percent` | The percent of the rate per song that the artist's shares are due. |
| `contract.cap_songs` | The cap for each copy is this many songs, at `cap_percent` of the rate per song. |
| `contract.cap_percent` | Optional. It's otherwise the same as `controlled_percent`. |
| `contract.rate_date` | Optional. Freezes the cap and the artist's rate at that day's table. |
| `contract.pays_long_songs` | Optional. If it's true, the artist's long songs also earn by the minute. |
| `exceptions` | Optional. The negotiated terms, below. |

**An exception** picks shares by one or more of `track`, `writer` and `editions`. It can give them a
`percent` of the full statutory rate at the time of sale, or a fixed `rate` for the whole song. With
`above_cap`, the label pays them in full, and the cap is raised by that much.

    {"track": "Winter Waltz", "writer": "Ida Sorrel", "rate": 0.10}
    {"track": "Paper Moonlight", "editions": ["CD"], "above_cap": true}
    {"editions": ["Single"], "percent": 100, "above_cap": true}

The last one frees an edition from the contract's rate and cap altogether.

**The sales** of the period being paid are a CSV like [sample/sales.csv](sample/sales.csv), with the
columns `edition`, `date` and `copies`. The date chooses the rate table.

## Using the library
It reads no files itself. In a module in src/:

    import ./songcap/album { Album }
    import ./songcap/ledger { Ledger }
    import ./songcap/statements

    pub fn print_totals(album_json: Str, sales_csv: Str) {
      settled = Ledger.settle(Album.from_json(album_json), ledger.sales_from_csv(sales_csv))
      for account in settled.accounts {
        for statement in statements.for_edition(account) {
          Console.print("{statement.edition}, {statement.publisher}: {statement.total()}")
        }
      }
    }

`Album.new` takes the records in entries.stet in place of JSON. `covers.costs(account.batches)` gives
the covers' figures, and reports/ turns results into text. `cap.fit` is the cap's rule by itself.

## What's proved
A *batch* is an edition's copies under one rate table. For every batch that's settled:
- An outside writer is paid copies × share × their statutory or negotiated rate, to the nearest cent,
  whatever the contract says. So a co-written song is reduced only in its artist-controlled share.
- No payment is negative, or more than the share is due.
- Writer payments equal the label's cost plus the charge to the artist, to the cent.
- The label's cost is the cap or all that's due, whichever is less. The artist loses exactly what goes
  over the cap, and isn't charged while a share of theirs under the cap is still paid.
- `cap.fit` keeps each squeezed share within a cent of its exact proportion.

The payments on an edition's statements add up to the label's cost plus the charge, and each
statement has only its own publisher's.

## What's only tested
Reading and refusing the entries, gathering an edition's shares and matching exceptions to them,
putting each sale in the right batch, the size of the cap and of the artist's own rate, the covers'
figures, and the printed text. The arithmetic is compared with a plain model on generated albums. A
script runs each command on 50 editions of 2,000 tracks, with 500,000 rows of sales, which takes
under a second each. Amounts too large for 64 bits are refused at run time.
