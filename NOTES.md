# Notes

## Rules that must always hold
They hold whether the sales are paid at once or by quarter.

1. The cap and free goods reduce only the artist's controlled shares, even on a co-written song. An
   outside writer, who didn't sign the contract, is paid their full rate on every copy. That's never
   below the statutory rate, unless an exception names that writer or names the cover.
2. No payment is negative, and nobody is paid more than their rate. Returns never take back pay.
3. Writer payments equal the label's capped cost plus the charge to the artist, to the cent. The label
   never bears more than the cap, and the artist loses only what goes over it: first from their own
   shares, in proportion, and only then from their recording royalties.
4. Every copy in an accepted sales file is counted once, and no cell is ignored. For each edition at
   every quarter's end, copies shipped less copies returned to date equal copies paid for to date,
   plus those in reserve, less returns carried. Free goods change none of those counts.
5. Rows dated after a quarter never change its figures.
6. Each payment is on just one publisher's statement, and the publisher can work out its due again
   from what the statement prints.
7. Entries that are incomplete or ambiguous are refused, and never guessed at. So no accepted album
   has a track that's on no edition, or two publishers that differ only in spacing and capitals.

## Other rules that a user would notice
These are the ones that neither SPEC.md nor README.md gives.

### The album
- Names match exactly, including case. Two writers, tracks or editions are refused if their names
  differ only in spacing, as "Last Stop" and "LastStop" do, in invisible characters or in how an
  accent is encoded.
- Two publishers are refused if they only differ as "Straße" and "Strasse" do, since both are
  "STRASSE" in capitals. A dot above an i never counts as an accent, since that's how İ is encoded.
- An unknown field is refused.
- A writer has one publisher on an album, and a track appears at most once on an edition.
- Shares have no allowance for rounding, so thirds are 33.3333, 33.3333 and 33.3334.
- The contract's `reserve_percent` and `paid_on_percent` are checked even if every edition replaces
  them.
- A `rate_date` may be later than a sale, and still sets that sale's cap and the artist's rate.
- An exception is refused if it matches no share, or none on an edition that it names, or if it gives
  a share a second rate. So is one with `"editions": []`, or whose only term is a false `above_cap`.
- A song in the public domain is entered with a stand-in writer and an exception with a `rate` of 0.

### The sales
- An empty line, or a spreadsheet's blank row (`,,`), holds nothing and isn't a row. Spaces and tabs
  around a cell or a column's name don't count.
- A return's date only chooses its quarter, so it may be dated before the copies that were shipped in
  that quarter.
- A row with an unknown edition, or that's dated before every rate table, is refused. Of several such
  rows the first is reported, and by its edition if it has both faults.
- If several editions have more returned than shipped, the refusal names the first in the album, and
  its earliest such quarter.

### The money
- Each edition has its own cap, and so do its sales under each rate table. Room left in one never
  makes up for another's excess.
- An edition's rows under one rate table are added up before they're priced. Half a cent is rounded
  up.
- Each share and the cap are rounded to the cent before they're compared. So on an edition that sits
  exactly at its cap, the artist can lose a few cents to rounding.
- When the artist's shares are squeezed, odd cents go to those that rounding cost most, and then to
  the earliest on the edition.
- A negotiated rate for the artist's share can still be squeezed, unless it's also `above_cap`.
- Each quarter is capped and rounded by itself, so the quarters can add up to a few cents more or
  less than the same copies paid at once.

### The reports
- The whole charge to the artist is reported, even if it's more than their recording royalties.
  Carrying it forward is left to the artist's account.
- The artist's loss is measured from their contract rate, and not from the statutory rate. What free
  goods take off their shares isn't part of it, and isn't shown as a cut.
- A row of 0 copies is a sales row, so its quarter is in the history. A quarter whose only event is
  that a wholly cancelled reserve falls due isn't.
- A publisher whose shares were cut to nothing still gets a statement. An edition with no sales, or
  with nothing payable in the quarter, has none. `--publisher` with a name that has no statement is
  refused, even in a quarter in which nobody has one.
