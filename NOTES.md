# Notes

## Rules that must always hold
1. An outside writer is paid their full rate, whatever the cap is. Free goods never reduce their pay,
   since they're a term of a contract that the outside writer didn't sign.
2. No payment is negative, and nobody is paid more than their rate.
3. Writer payments equal the label's capped cost plus the charge to the artist, to the cent.
4. A co-written song is reduced only in its artist-controlled share.
5. The label never bears more than the cap, and the artist loses only what goes over it: first from
   their own shares, in proportion, and only then from their recording royalties.
6. Every copy sold is paid for once, unless it's still in reserve or a return cancelled it, and each
   payment is on just one publisher's statement. Free goods lower what the artist's shares earn on
   those copies, and change no count of copies.
7. Entries that are incomplete or ambiguous are refused, and never guessed at.
8. An outside writer is never paid below the full statutory rate, unless an exception names that
   writer or names the cover.
9. Every track of an accepted album is on at least one edition.
10. For each edition at every quarter's end, copies shipped less copies returned to date equal copies
    paid for to date, plus those in reserve, less returns carried.
11. Rows dated after a quarter never change its figures.
12. Every rule about the cap and the writers' pay holds in each quarter. Nothing paid is ever taken
    back, so returns never make a payment negative.
13. A publisher can work out each due again from what their statement prints.
14. A `paid_on_percent` of 100 gives the same reports as leaving it out.
15. Every row of an accepted sales file is counted, and no cell in it is ignored.
16. No accepted album has two publishers whose names differ only in spacing and capitals.

## Other rules that a user would notice
- Each edition has its own cap, and so do its sales under each rate table. Room left in one never
  makes up for another's excess.
- An edition's rows, or a quarter's payable copies, under one rate table are added up before they're
  priced. Two equal rows are two sales. Half a cent is rounded up.
- Each quarter is capped and rounded by itself, so the quarters can add up to a few cents more or
  less than the same copies paid at once.
- A return's date only chooses its quarter. It cancels the oldest copies, whatever their rate table,
  and may be dated before the copies that were shipped in that quarter.
- If several editions have more returned than shipped, the refusal names the first in the album, and
  its earliest such quarter.
- A contract's `reserve_percent` above 0 needs `reserve_quarters` and `--quarter`, even if every
  edition replaces it with 0.
- A row of 0 copies is a sales row, so its quarter is in the history. A quarter whose only event is
  that a wholly cancelled reserve falls due isn't.
- Each share and the cap are rounded to the cent before they're compared. So on an album that sits
  exactly at its cap, the artist can lose a few cents to rounding.
- The whole charge to the artist is reported, even if it's more than their recording royalties.
  Carrying it forward is left to the artist's account.
- When the artist's shares are squeezed, odd cents go to those that rounding cost most, and then to
  the earliest on the edition.
- A cover is a track with no controlled share. A co-writer's share takes room too, but isn't a cover.
- Two covers can each be to blame for the same dollar, so a cover has two figures: its part of what
  all the covers cost together, and what the artist would have kept had it alone been left off.
- The artist's loss is measured from their contract rate, and not from the statutory rate. What free
  goods take off their shares isn't part of it, and isn't shown as a cut.
- A contract's `paid_on_percent` is checked even if every edition replaces it.
- A negotiated rate for the artist's share can still be squeezed, unless it's also `above_cap`.
- An exception is refused if it matches no share, or none on an edition that it names, or if it gives
  a share a second rate. So is one with `"editions": []`, or whose only term is a false `above_cap`.
- Names match exactly, including case. Two publishers, writers, tracks or editions are refused if
  their names differ only in spacing, in invisible characters or in how an accent is encoded. Spacing
  includes a space that one has and the other lacks, as in "Last Stop" and "LastStop".
- Two publishers are also refused if they only differ as "Straße" and "Strasse" do, since both are
  "STRASSE" in capitals. A dot above an i never counts as an accent, since that's how İ is encoded.
- A writer has one publisher on an album, and a track appears at most once on an edition.
- Shares add up to exactly 100, so thirds are 33.3333, 33.3333 and 33.3334.
- A song in the public domain is entered with a stand-in writer and an exception with a `rate` of 0.
- A sale that's dated before every rate table is refused, and so is an unknown field in the album.
- An empty line in the sales, or a spreadsheet's blank row (`,,`), holds nothing and isn't a row.
  Spaces and tabs around a cell or a column's name don't count.
- The latest rate table has no end, so a sale far in the future is priced by it.
- A `rate_date` may be later than a sale, and still sets that sale's cap and the artist's rate.
- A publisher whose shares were cut to nothing still gets a statement. An edition with no sales, or
  with nothing payable in the quarter, has none. `--publisher` with a name that has no statement is
  refused, even in a quarter in which nobody has one.
