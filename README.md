# songcap

Fits an album's songwriting royalties under the cap in the artist's contract. Outside writers are
paid their full rates first, the artist's own shares divide what's left of the cap, and any excess is
charged to the artist's recording royalties. It's a library, in src/songcap/, with a small command.

    stet build
    tmp/main summary sample/album.json sample/sales.csv      # how each edition fits under its cap
    tmp/main statements sample/album.json sample/sales.csv   # each edition's publisher statements
    tmp/main statements sample/album.json sample/sales.csv --publisher "Harbor Music"
    tmp/main covers sample/album.json sample/sales.csv       # what each cover cost the artist

test/expected/ has what the reports print. The command exits with 1 if it refuses the entries,
with 2 for a wrong command line, such as `--publisher` given twice, and with 3 if output was lost. If
its reader stops early, as `| head` does, it ends quietly by SIGPIPE (141 in a shell). It changes no
file.

## Paying a quarter
With `--quarter`, the sales are the album's whole history, returns and all, and each of those reports
covers just that quarter's payable copies.

    tmp/main statements sample/album_with_reserves.json sample/sales_with_returns.csv \
      --quarter 2026-Q2 --publisher "Harbor Music"

    Statement for Harbor Music in 2026-Q2
    Night Bus (CD), by Mara Quill
    Shipped  Returned  Held  Released  Payable  In reserve  Returns carried
      3,000     4,000   750     6,000    8,250       2,750                0
    Track            Writer      Table from  Length  Share  Copies   Rate     Due   Cut    Paid
    Exact Fare       Teo Marsh   2025-01-01    4:02    40%   6,000  0.127  304.80  0.00  304.80
    Paper Moonlight  Ida Sorrel  2025-01-01    2:58   100%   6,000  0.127  762.00  0.00  762.00
    Exact Fare       Teo Marsh   2026-01-01    4:02    40%   2,250  0.131  117.90  0.00  117.90
    Paper Moonlight  Ida Sorrel  2026-01-01    2:58   100%   2,250  0.131  294.75  0.00  294.75
    Total payable: $1,479.45

    Payable over all editions in 2026-Q2
    Publisher        Total
    Harbor Music  1,479.45

This contract holds 25% for two quarters. Of the 10,000 CDs held in 2025-Q4, returns cancel 4,000 and
the other 6,000 are released. Of the 3,000 shipped in 2026-Q2, 750 are held and 2,250 are payable.

`history` needs `--quarter`. It [shows](test/expected/history_2027-Q2.txt) each edition's counts and
money in every quarter up to that one that has a sales row or released copies, and totals the money.

    tmp/main history sample/album_with_reserves.json sample/sales_with_returns.csv --quarter 2027-Q2

Each edition goes through the quarters in order, by itself:
1. The quarter's returns, with any carried in, cancel copies in reserve and then this quarter's
   shipped copies: oldest quarter first, then oldest rate table. Returns left over are carried
   forward. Nothing paid is ever taken back.
2. Of each table's remaining shipped copies, `reserve_percent` is held, rounded down to whole copies.
   The rest are payable.
3. What's left of the copies held `reserve_quarters` quarters ago is released, and is payable under
   the table in force when it shipped.
4. Each table's payable copies are added up, and settled under the cap.

The sales are refused if more of an edition have been returned than shipped to date, at the end of any
quarter up to the one asked for. Every row, even a return or a later one, needs a known edition and a
rate table.

## What the clerk enters
**The album** is a JSON file like [sample/album.json](sample/album.json). Money is in dollars. Rates
have up to six decimal places, and percents up to four. A null is refused anywhere in it, so leave out
an optional field that doesn't apply.

| Field | What it holds |
|-|-|
| `title`, `artist` | For the reports' headings. |
| `rate_tables` | The statutory rates `per_song` and `per_minute`, `from` a date until the next table's. A song's full rate is the greater of the two, counting each minute that it starts. |
| `writers` | Each one's `name` and `publisher`, and whether the artist's contract covers them (`controlled`). |
| `tracks` | A `title`, a `length` such as `"4:05"`, and the writers' `shares`, which add up to 100 percent. |
| `editions` | A `name`, the titles of its `tracks`, and its own `cap_songs`, `reserve_percent` or `paid_on_percent` if that isn't the contract's. Every track must be on an edition, even if that has no sales. |
| `contract.controlled_percent` | The percent of the rate per song that the artist's shares are due. |
| `contract.cap_songs` | The cap for each copy is this many songs, at `cap_percent` of the rate per song. |
| `contract.cap_percent` | Optional. It's otherwise the same as `controlled_percent`. |
| `contract.rate_date` | Optional. Freezes the cap and the artist's rate at that day's table. |
| `contract.pays_long_songs` | Optional. If it's true, the artist's long songs also earn by the minute. |
| `contract.reserve_percent` | Optional, and 0 by default. The percent of shipped copies that's held against returns. If it or any edition's is above 0, every report needs `--quarter`. |
| `contract.reserve_quarters` | How many quarters they're held for, from 1 to 12. It's needed if any `reserve_percent` is above 0. |
| `contract.paid_on_percent` | Optional, and 100 by default. The percent of the copies on which the cap and the artist's shares are figured. The rest are free goods, below. |
| `exceptions` | Optional. The negotiated terms, below. |

**A publisher** is known only by its name. Two whose names differ only in upper or lower case,
spacing, invisible characters or how an accent is encoded are refused. That includes a missing
space, as in "HarborMusic", and i, ı, I and İ count as one letter. Any other misspelling, such as
"Harbour Music" beside "Harbor Music", makes a second publisher, with its own statements. So does a
dropped accent, as in "EDITIONS" beside "Éditions", or another kind of hyphen or apostrophe.

**A figure in the wrong unit** is refused. Write 75 for 75%, and 0.131 for 13.1 cents.
- `controlled_percent`, `cap_percent`, `reserve_percent` and an exception's `percent` must be 0, or
  above 1.
- `controlled_percent` and `reserve_percent` must be at most 100.
- `paid_on_percent` must be above 1 and at most 100.
- A rate table's `per_song` and `per_minute` must be below 1.

Other unlikely figures are used as written, such as a `cap_percent` of 750, a writer's share of 0.5
or a fixed `rate` of 13.1.

**An exception** picks shares by one or more of `track`, `writer` and `editions`. It can give them a
`percent` of the full statutory rate at the time of sale, or a fixed `rate` for the whole song. With
`above_cap`, the label pays them in full, and the cap is raised by that much.

    {"track": "Winter Waltz", "writer": "Ida Sorrel", "rate": 0.10}
    {"track": "Paper Moonlight", "editions": ["CD"], "above_cap": true}
    {"editions": ["Single"], "percent": 100, "above_cap": true}

The last one frees an edition from the contract's rate and cap altogether. It gives every share there
a rate, so no other exception may give them one.

`"above_cap": false`, beside a `percent` or a `rate`, keeps the shares under the cap. The album is
refused if another exception says true for the same share on the same edition. One that leaves
`above_cap` out says neither.

An exception may give an outside writer's share a fixed `rate`, or a `percent` below 100, only if it
names that `writer`, or names a `track` that's a cover, which is one with no controlled share. Any
other that would is refused. So to change only the artist's rate on a co-written song, name the
artist too.

**Free goods** are the copies that `paid_on_percent` writes off. The cap and the artist's shares, even
those with a negotiated rate or above the cap, are figured on the rest. Those aren't rounded, so 85%
of 1,003 is 852.55, and every count of copies is still whole, and before free goods. The summary says
"on 85% of copies" beside each such due and cap, and a statement's row gives its copies as "85% of
1,003".

Outside writers are still paid on every copy, so don't take free goods off the sales as well. Their
pay then takes more of the smaller cap, and the artist bears the difference.

**The sales** are a CSV like [sample/sales.csv](sample/sales.csv), with just the columns `edition`,
`date` and `copies`, in any order. Any other column is refused, even one that's empty or has no name,
since it could hide copies. So delete other columns first.

The rows may be in any order, and the date chooses the rate table. With `--quarter`, they're the whole
history, and negative copies were returned. Without it, they're just the period being paid, and
negative copies are refused.

## Using the library
It reads no files itself. In a module in src/:

    import ./songcap/album { Album }
    import ./songcap/ledger { Ledger }
    import ./songcap/statements

    pub fn print_totals(album_json: Str, sales_csv: Str) {
      settled = Ledger.settle(Album.from_json(album_json), ledger.sales_from_csv(sales_csv))
      for account in settled.accounts {
        for statement in statements.for_edition(account) {
          Console.print("{statement.edition}, {statement.publisher}: {statement.total()}")
        }
      }
    }

`Album.new` takes the records in entries.stet in place of JSON. `covers.costs(account.batches)` gives
the covers' figures, and reports/ turns results into text. `cap.fit` is the cap's rule by itself.

`Ledger.settle_quarter(album, rows, quarter)` pays one quarter, and each of its accounts and statements
has its edition's seven `counts`. The rows are `Movement` records, which `movements.from_csv` reads,
and a quarter comes from `Quarter.read("2026-Q2")` or `Quarter.containing(date)`. `statements.totals`
gives each publisher's total, and `History.up_to(album, rows, quarter)` the history's figures.

## What's proved
The proofs start at the records that `Album.new`, `Ledger.settle`, `Ledger.settle_quarter` and
`History.up_to` are given, and stop at the figures that the reports are given. They cover all entries
that are accepted. The totals that `summary` and `covers` add up for themselves are only tested.

**The entries**
- Each edition has just its tracks' shares, in order, with the lengths, writers, publishers and
  percents that the clerk entered. A share is controlled only if its writer is, and each track's
  shares add up to 100.
- Every track is on at least one edition.
- The percents, `reserve_quarters` and the statutory rates are within the limits above.
- Each edition is given its own `reserve_percent` and `paid_on_percent`, or else the contract's.
- An exception gives its terms to every share that it names, and to no other. It changes nothing
  but their rate and whether they're above the cap. A share is above the cap just if an exception for
  it says true, and never if one says false.

**The sales, without a quarter.** A *batch* is an edition's copies under one rate table.
- Every copy sold is in just one batch: its edition's, under the table in force on its date.
- An edition's batches are oldest first, and each has at least one row of sales.

**The sales, by quarter.** These rules account for every copy, but don't say when it's paid for. That
the right percent is held in reserve, and released in the right quarter, is only tested.
- For each edition, copies shipped less copies returned to date equal its payable copies to date, plus
  those in reserve, less returns carried. That holds at the end of the quarter asked for, and of each
  one in the history.
- Each quarter so far with a sales row is in the history once, in order, with just its rows' copies
  shipped and returned.
- No more copies are paid for under a rate table than were shipped while it was in force.
- Returns are only carried when nothing is payable or in reserve.
- A quarter's batches add up to its payable copies. Each has its own table, oldest first, and none is
  empty.
- Rows dated after a quarter change nothing in its settlement or in the history up to it, so long as
  they have a known edition and a rate table.
- The sales are refused if a row has an unknown edition or no rate table, or if any quarter so far ends
  with more of an edition returned than shipped to date. Otherwise, counting the copies only fails if
  a count is too large.
- In each of the history's rows and totals, writer payments equal the label's cost plus the charge
  to the artist, and none is negative. The totals are the sums of the rows. That a row's money is what
  that quarter's statements pay is only tested.

**Each batch,** with or without a quarter
- An outside writer is paid copies × share × their statutory or negotiated rate, to the nearest cent,
  whatever the contract says. So the contract reduces a co-written song only in its artist-controlled
  share.
- An outside writer is paid at least the full statutory rate, to the nearest cent, unless their rate
  is from an exception that names them, or names the track and that's a cover.
- The artist's shares are due the contract's rate or their negotiated one, and the cap for each copy is
  `cap_songs` songs at `cap_percent` of the rate per song. Both are figured on the edition's
  `paid_on_percent` of the copies, and rounded once.
- Shares that are `above_cap` are paid all that they're due, and the cap is raised by just that much.
- No payment is negative, or more than the share is due.
- Writer payments equal the label's cost plus the charge to the artist, to the cent.
- The label's cost is the cap or all that's due, whichever is less. The artist loses exactly what goes
  over the cap, and isn't charged while a share of theirs under the cap is still paid.
- Each squeezed share is within a cent of its exact proportion of the room that's left.

**The statements**
- A publisher with a payment on an edition has just one statement for it, which has all of that
  publisher's payments and nobody else's.
- An edition's statements add up to the label's cost plus the charge. In a quarter, each has the
  edition's counts.
- Each publisher with a statement has one total, which is the sum of their statements.

**The covers**
- Every track that was sold with no controlled share is listed once, with what its writers were paid,
  and no other track is.
- "Saved if dropped" is how much less would have gone over the cap without that cover.
- The covers' costs add up to how much less would have gone over it with no covers at all, and none
  is more than its own "saved if dropped".

**Very large amounts**
- No sum or index in this project's code can crash it, however large the entries are.
- A song's rate, a share's due, a statement's total or a cover's figure is refused as too large only if it
  really doesn't fit in 64 bits.

## What's only tested
- Reading the JSON and the CSV, choosing statements by `--publisher`, the printed text and the exit
  codes.
- That every row of an accepted sales file is counted, and that no cell in it is ignored.
- That a valid album is accepted, and that a whole settlement is only refused as too large when it
  really is. (It's proved that, with no quarter and no reserve, "too large" is the only refusal for
  sales that have a known edition and a rate table.)
- That returns cancel the oldest copies, and that a quarter with no row and no release is left out of
  the history.
- That a row of the history has the same counts as that quarter has when it's paid by itself.
- That a `paid_on_percent` of 100 prints the same reports as leaving it out.
- That any `reserve_percent` above 0 is refused without a quarter.
- Refusing an exception that matches nothing or repeats a share's rate, an edition with no tracks,
  a writer who's listed twice on a track, names that differ only in spacing or look the same, and
  publishers that differ only in spacing and capitals.
- Which squeezed shares get the odd cents, how the covers' cost is divided among them, and the order
  of the statements, the publishers' totals and the covers.

Whole settlements are compared, to the cent, with a plain model on generated albums. Those have
several editions, writers, publishers and rate tables, fractional shares and rates, free goods, and
every kind of exception. The reports on such albums are read back and compared with their figures, and
each due on a statement is worked out again from its printed share, copies and rate. Generated
histories are paid in each of 20 quarters, and compared with a model that follows every single copy.

A script runs each command on 50 editions of 2,000 tracks, with 500,000 rows of sales, which
takes under a second each. Another runs all four reports on 500,000 rows over 40 quarters of an
ordinary album, which is as quick.

## What's checked at run time
Each entered value is checked as it's read, such as that a rate or a count isn't negative. In the JSON
or the CSV, a bad one is refused. But code that builds a record from one, such as a `Share` of 0 percent
or a `Sale` of -400 copies, panics, so check your own values first.

Settling, `Statement.total`, `covers.costs` and the reports fail with `TooLarge` if an amount doesn't
fit in 64 bits. Three calls of `panic` remain, each with the assumption that it checks. They, and the
libraries that read JSON and CSV, aren't proved never to panic.
