# songcap

A record label pays songwriters for every copy of an album that it sells, but its contract with the
artist caps the total. songcap works out, for the label's royalty clerk, what each writer is paid
under that cap, and prints a statement for each writer's publisher. It's a library with a small
command.

## A first run
The command reads two files: the album, with its contract and writers, and the sales. From the top of
this project, build it and print one publisher's statements for the sample album:

    stet build
    tmp/main statements sample/album.json sample/sales.csv --publisher "Old Oak Publishing"

The second command prints a statement for each *edition*, or version of the album, that has sales and
one of that publisher's songs:

    Statement for Old Oak Publishing
    Night Bus (CD), by Mara Quill
    Track           Writer      Table from  Length  Share  Copies           Rate       Due   Cut      Paid
    The Long River  Léon Abara  2025-01-01    7:25   100%  40,000   75% of 0.196  5,880.00  0.00  5,880.00
    The Long River  Léon Abara  2026-01-01    7:25   100%   8,000  75% of 0.2016  1,209.60  0.00  1,209.60
    Total payable: $7,089.60

    Statement for Old Oak Publishing
    Night Bus (Deluxe LP), by Mara Quill
    Track           Writer      Table from  Length  Share  Copies    Rate       Due   Cut      Paid
    The Long River  Léon Abara  2026-01-01    7:25   100%  10,000  0.2016  2,016.00  0.00  2,016.00
    Winter Waltz    Léon Abara  2026-01-01    5:20    50%  10,000  0.1512    756.00  0.00    756.00
    Total payable: $2,772.00

Leave out `--publisher` to print every publisher's statements. The summary shows who bears the cost,
and ends with these totals:

    tmp/main summary sample/album.json sample/sales.csv | tail -n 5

    Edition    Paid to writers  Label's cost  Charged to artist  Cut from artist's songs
    CD               22,860.00     22,860.00               0.00                 4,696.00
    Deluxe LP         5,362.00      4,762.50             599.50                 2,476.50
    Single              555.63        555.63               0.00                     0.00
    Total            28,777.63     28,178.13             599.50                 7,172.50

## How the money is shared
Each writer has a *share* of a song. The shares that fall under the artist's contract are *controlled*,
and are called the artist's shares here. Everyone else is an *outside writer*, and a *cover* is a song
with no controlled share.

Outside writers are paid first, at the *statutory rate* that the law sets, unless an *exception* records
that another rate was negotiated. The artist's shares then divide what's left of the cap, so they may
be *cut*. If the outside writers alone go over the cap, the excess is charged to the artist's recording
royalties, as 599.50 is on the Deluxe LP above.

A contract may have two more terms. A *reserve* is a part of the shipped copies that isn't paid for
until some quarters later, in case shops return them. *Free goods* are a part of the copies that the
contract writes off, so that the artist's shares and the cap are figured on the rest.

## The main guarantees
These are proved for all entries that are accepted:
- The cap never reduces an outside writer's pay, even on a song that they wrote with the artist.
- No payment is negative, or more than its share is due.
- What writers are paid equals the label's cost plus the charge to the artist, to the cent.
- The label never bears more than the cap, unless an exception raises it, and the artist loses only
  what goes over it.
- Every copy is counted once, and each payment is on just one publisher's statement.

Reading the files and printing the reports are only tested, and so are how many copies are held in
reserve and when they're released. [What's proved](#whats-proved) and
[What's only tested](#whats-only-tested) have the details.

## What it can't catch
- The program keeps no record of what was paid. A back-dated row or an edited term silently restates
  quarters that were already paid. So date a late return in the open quarter, which is the first that
  you haven't paid yet, and compare `history` with what was paid.
- `--quarter` releases no earlier reserve unless the earlier rows are in the sales file, so always give
  it the album's whole history. A row that's pasted twice is paid twice.
- A writer's `controlled` flag is taken as entered, and a wrong one moves money. The latest rate table
  has no end, so sales are priced by it until you enter the next one.

## The reports
Each is run as `tmp/main REPORT ALBUM SALES`, and [test/expected/](test/expected) has a sample of each.

| Report | What it shows |
|-|-|
| `statements` | It prints each edition's publisher statements, or with `--publisher NAME`, just that publisher's. |
| `summary` | It shows how each edition fits under its cap, share by share. |
| `covers` | It shows what each cover cost the artist. Two covers can be to blame for the same dollar, so each has two figures: its part of what all the covers cost, and what dropping it alone would have saved. |
| `history` | It shows each edition's copies and money, quarter by quarter. It needs `--quarter`. |

The command changes no file. It exits with 1 if it refuses the entries, with 2 for a wrong command
line, such as `--publisher` given twice, and with 3 if output was lost. If its reader stops early, as
`| head` does, it ends quietly by SIGPIPE (141 in a shell).

## Paying a quarter
With `--quarter`, the sales are the album's whole history, returns and all, and `statements`, `summary`
and `covers` are for just the copies that are payable in that quarter.

    tmp/main statements sample/album_with_reserves.json sample/sales_with_returns.csv \
      --quarter 2026-Q2 --publisher "Harbor Music"

That prints:

    Statement for Harbor Music in 2026-Q2
    Night Bus (CD), by Mara Quill
    Shipped  Returned  Held  Released  Payable  In reserve  Returns carried
      3,000     4,000   750     6,000    8,250       2,750                0
    Track            Writer      Table from  Length  Share  Copies   Rate     Due   Cut    Paid
    Exact Fare       Teo Marsh   2025-01-01    4:02    40%   6,000  0.127  304.80  0.00  304.80
    Paper Moonlight  Ida Sorrel  2025-01-01    2:58   100%   6,000  0.127  762.00  0.00  762.00
    Exact Fare       Teo Marsh   2026-01-01    4:02    40%   2,250  0.131  117.90  0.00  117.90
    Paper Moonlight  Ida Sorrel  2026-01-01    2:58   100%   2,250  0.131  294.75  0.00  294.75
    Total payable: $1,479.45

    Payable over all editions in 2026-Q2
    Publisher        Total
    Harbor Music  1,479.45

This contract holds 25% for two quarters. Of the 10,000 CDs held in 2025-Q4, returns cancel 4,000 and
the other 6,000 are released. Of the 3,000 shipped in 2026-Q2, 750 are held and 2,250 are payable.

`history` [shows](test/expected/history_2027-Q2.txt) each edition's counts and money in every quarter
that has a sales row or released copies, up to the one given, and totals the money.

    tmp/main history sample/album_with_reserves.json sample/sales_with_returns.csv --quarter 2027-Q2

Each edition goes through the quarters in order, by itself:
1. The quarter's returns, with any carried in, cancel copies in reserve and then this quarter's
   shipped copies: oldest quarter first, then oldest rate table. Returns left over are carried
   forward. Nothing paid is ever taken back.
2. Of each table's remaining shipped copies, `reserve_percent` is held, rounded down to whole copies.
   The rest are payable.
3. What's left of the copies held `reserve_quarters` quarters ago is released, and is payable under
   the table in force when it shipped.
4. Each table's payable copies are added up, and settled under the cap.

The sales are refused if more of an edition have been returned than shipped to date, at the end of any
quarter up to the one asked for. Every row, even a return or a later one, needs a known edition and a
rate table.

## What the clerk enters
**The album** is a JSON file like [sample/album.json](sample/album.json). Money is in dollars. Rates
have up to six decimal places, and percents up to four. A null is refused anywhere in it, so leave out
an optional field that doesn't apply.

| Field | What it holds |
|-|-|
| `title`, `artist` | For the reports' headings. |
| `rate_tables` | The statutory rates `per_song` and `per_minute`, `from` a date until the next table's. A song's full rate is the greater of the two, counting each minute that it starts. |
| `writers` | Each one's `name` and `publisher`, and whether they fall under the artist's contract (`controlled`). |
| `tracks` | A `title`, a `length` such as `"4:05"`, and the writers' `shares`, which add up to 100 percent. |
| `editions` | A `name`, the titles of its `tracks`, and its own `cap_songs`, `reserve_percent` or `paid_on_percent` if that isn't the contract's. Every track must be on an edition, even if that has no sales. |
| `contract.controlled_percent` | The percent of the rate per song that the artist's shares are due. |
| `contract.cap_songs` | The cap for each copy is this many songs, at `cap_percent` of the rate per song. |
| `contract.cap_percent` | Optional. It's otherwise the same as `controlled_percent`. |
| `contract.rate_date` | Optional. Freezes the cap and the artist's rate at that day's table. |
| `contract.pays_long_songs` | Optional. If it's true, the artist's long songs also earn by the minute. |
| `contract.reserve_percent` | Optional, and 0 by default. The percent of shipped copies that's held against returns. If it or any edition's is above 0, every report needs `--quarter`. |
| `contract.reserve_quarters` | How many quarters they're held for, from 1 to 12. It's needed if any `reserve_percent` is above 0. |
| `contract.paid_on_percent` | Optional, and 100 by default. The percent of the copies on which the cap and the artist's shares are figured. The rest are free goods, below. |
| `exceptions` | Optional. The negotiated terms, below. |

**A publisher** is known only by its name. Two whose names differ only in upper or lower case,
spacing, invisible characters or how an accent is encoded are refused. That includes a missing
space, as in "HarborMusic", and i, ı, I and İ count as one letter. Any other misspelling, such as
"Harbour Music" beside "Harbor Music", makes a second publisher, with its own statements. So does a
dropped accent, as in "EDITIONS" beside "Éditions", or another kind of hyphen or apostrophe.

**A figure in the wrong unit** is refused. Write 75 for 75%, and 0.131 for 13.1 cents.
- `controlled_percent`, `cap_percent`, `reserve_percent` and an exception's `percent` must be 0, or
  above 1.
- `controlled_percent` and `reserve_percent` must be at most 100.
- `paid_on_percent` must be above 1 and at most 100.
- A rate table's `per_song` and `per_minute` must be below 1.

Other unlikely figures are used as written, such as a `cap_percent` of 750, a writer's share of 0.5
or a fixed `rate` of 13.1.

**An exception** picks shares by one or more of `track`, `writer` and `editions`. It can give them a
`percent` of the full statutory rate at the time of sale, or a fixed `rate` for the whole song. With
`above_cap`, the label pays them in full, and the cap is raised by that much.

    {"track": "Winter Waltz", "writer": "Ida Sorrel", "rate": 0.10}
    {"track": "Paper Moonlight", "editions": ["CD"], "above_cap": true}
    {"editions": ["Single"], "percent": 100, "above_cap": true}

The last one frees an edition from the contract's rate and cap altogether. It gives every share there
a rate, so no other exception may give them one.

`"above_cap": false`, beside a `percent` or a `rate`, keeps the shares under the cap. The album is
refused if another exception says true for the same share on the same edition. One that leaves
`above_cap` out says neither.

An exception may give an outside writer's share a fixed `rate`, or a `percent` below 100, only if it
names that `writer`, or names a `track` that's a cover, which is one with no controlled share. Any
other that would is refused. So to change only the artist's rate on a co-written song, name the
artist too.

**Free goods** are the copies that `paid_on_percent` writes off. The cap and the artist's shares, even
those with a negotiated rate or above the cap, are figured on the rest. Those aren't rounded, so 85%
of 1,003 is 852.55, and every count of copies is still whole, and before free goods. The summary says
"on 85% of copies" beside each such due and cap, and a statement's row gives its copies as "85% of
1,003".

Outside writers are still paid on every copy, so don't take free goods off the sales as well. Their
pay then takes more of the smaller cap, and the artist bears the difference.

**The sales** are a CSV like [sample/sales.csv](sample/sales.csv), with just the columns `edition`,
`date` and `copies`, in any order. Any other column is refused, even one that's empty or has no name,
since it could hide copies. So delete other columns first.

The rows may be in any order, and the date chooses the rate table. With `--quarter`, they're the whole
history, and negative copies were returned. Without it, they're just the period being paid, and
negative copies are refused.

## Using the library
The library is in src/songcap/, and reads no files itself. A module in src/ can call it like this:

    import ./songcap/album { Album }
    import ./songcap/ledger { Ledger }
    import ./songcap/statements

    pub fn print_totals(album_json: Str, sales_csv: Str) {
      settled = Ledger.settle(Album.from_json(album_json), ledger.sales_from_csv(sales_csv))
      for account in settled.accounts {
        for statement in statements.for_edition(account) {
          Console.print("{statement.edition}, {statement.publisher}: {statement.total()}")
        }
      }
    }

`Album.new` takes the records in entries.stet in place of JSON. An account has a *batch* for an
edition's copies under each rate table. `covers.costs(account.batches)` gives the covers' figures, and
reports/ turns results into text. `cap.fit` is the cap's rule by itself.

`Ledger.settle_quarter(album, rows, quarter)` pays one quarter, and each of its accounts and statements
has its edition's seven `counts`. The rows are `Movement` records, which `movements.from_csv` reads,
and a quarter comes from `Quarter.read("2026-Q2")` or `Quarter.containing(date)`. `statements.totals`
gives each publisher's total, and `History.up_to(album, rows, quarter)` the history's figures.

## What's proved
The proofs start at the records that `Album.new`, `Ledger.settle`, `Ledger.settle_quarter` and
`History.up_to` are given, and stop at the figures that the reports are given. The exact statements are
the claims in the source, which `stet prove --list-claims` lists.

- **The album** has just the shares and terms that the clerk entered, within the limits above. Each
  track's shares add up to 100, and every track is on an edition. An exception changes the terms of
  every share that it names, and of no other.
- **Without a quarter,** every copy sold is paid for once, under the rate table in force on its date.
- **By quarter,** an edition's copies shipped less those returned equal, at each quarter's end, those
  paid for, plus those in reserve, less returns carried. No more are paid for under a rate table than
  were shipped under it. Later rows never change a quarter's figures, and the sales are refused if a
  quarter so far ends with more returned than shipped.
- **An outside writer** is paid copies × share × rate, to the nearest cent. That rate is at least the
  statutory one, unless it comes from an exception that names them or names the cover.
- **The artist's shares and the cap** are figured at the agreed rates, after free goods, and rounded
  once. A share that's `above_cap` is paid in full, and raises the cap by just that much.
- **The label's cost** is the cap or all that's due, whichever is less. The artist's shares under the
  cap are cut in proportion, each to within a cent, and the artist is only charged once those get
  nothing.
- **A publisher's statement** for an edition has all of its payments and nobody else's. An edition's
  statements add up to the label's cost plus the charge, and a publisher's total is the sum of theirs.
- **Each cover** that was sold is listed once, with what its writers were paid and what dropping it
  would have saved. The covers' costs add up to what dropping them all would have saved.
- **The history** lists each quarter with a sales row once, in order, with those rows' copies. Its
  totals are the sums of its rows, and in each, writer payments equal the label's cost plus the
  charge.
- **No sum or index** in this project's code can crash it, however large the entries are.

## What's only tested
- Reading the JSON and the CSV is only tested, including that no row or cell of the sales is ignored.
  So are `--publisher`, the printed text and the exit codes.
- It's only tested that the right percent is held in reserve and released in the right quarter, that
  returns cancel the oldest copies, and that a reserve is refused without a quarter.
- It's only tested that a row of the history matches that quarter when it's paid by itself, and that a
  quarter with no row and no release is left out.
- It's only tested that a valid album is accepted, and that a whole settlement is only refused as too
  large when it really is.
- These refusals are only tested: an exception that matches nothing or repeats a share's rate, an
  edition with no tracks, a writer who's listed twice on a track, and a name that's spelled in two ways.
- The summary adds up payments, the label's cost and the charge with the same proved code as the
  history. That it adds up the right ones is only tested, and so are its total of the cuts and the
  totals in the headings of `covers`.
- Tests alone check which shares get the odd cents, how the covers' cost is divided among them, the
  order of the statements, totals and covers, and that a `paid_on_percent` of 100 changes nothing.

The tests compare whole settlements of generated albums, to the cent, with a plain model that follows
every single copy through 20 quarters. They also read the reports back, and work out each due on a
statement again from what it prints. Two scripts run the built command on 500,000 rows of sales: one
on 50 editions of 2,000 tracks, and one over 40 quarters. Each report takes under a second.

To check all of this, run `stet prove --thorough` and then `stet test --thorough --scripts`.

## What's checked at run time
Each entered value is checked as it's read, such as that a rate or a count isn't negative. In the JSON
or the CSV, a bad one is refused. But code that builds a record from one, such as a `Share` of 0 percent
or a `Sale` of -400 copies, panics, so check your own values first.

Settling, `Statement.total`, `covers.costs` and the reports fail with `TooLarge` if an amount doesn't
fit in 64 bits. Three calls of `panic` remain, each with the assumption that it checks. They, and the
libraries that read JSON and CSV, aren't proved never to panic.
