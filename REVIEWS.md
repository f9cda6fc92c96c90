# Reviews

## 2027-01-08, at 4ad7117 (after free goods)
I found two small bugs, both in refusing a publisher that's spelled in two ways. I found no mistake
in the arithmetic, and the command never panicked.

### What I tried
- 2,500 random albums against my own model in exact fractions, with free goods, every kind of
  exception, rate tables that start inside a quarter, reserves and returns. It agreed on which 760 to
  refuse. On the other 1,740, the statements, the history, and the summary's and covers' totals agreed
  to the cent, and each due could be worked out again from its printed row.
- The edges of `paid_on_percent`, lengths and quarters; nulls and repeated keys; odd CSV (byte-order
  mark, CR LF, quotes, repeated columns, UTF-16); and about 35 pairs of odd names.
- Files cut short, joined to themselves, swapped, linked and piped; a full disk and a closed output;
  and the library from records.
- 500,000 rows on 50 editions of 2,000 tracks with 2,000 exceptions, and on 200 editions up to
  9999-Q4. Every report took under 2 seconds.

### Bugs
Both start from sample/album.json and sample/sales.csv, and run `statements` with
`--quarter 2025-Q4 --publisher` and Teo Marsh's publisher. Teo Marsh and Ida Sorrel share a publisher,
which is owed 7,429.50.

**1. Two publishers that differ only in a space are accepted.**
- Input: Ida Sorrel's publisher is "HarborMusic", and Teo Marsh's is still "Harbor Music".
- Right answer: a refusal, with exit code 1. README.md and NOTES.md both say that names which differ
  only in spacing are refused, and two spaces in place of one are.
- What it did: it exited with 0 and showed Harbor Music 2,032.00. The other 5,397.50 went to a second
  publisher. "J.R. Music" beside "J. R. Music" does the same. NOTES.md has this rule for writers,
  tracks and editions too, but "IdaSorrel", "LastStop" and "DeluxeLP" are each accepted beside the
  sample's own.

**2. Two publishers that differ only in case are accepted, if the name has both ı and i.**
- Input: Teo Marsh's publisher is "Yıldız Music", and Ida Sorrel's is "YILDIZ MUSIC", which is the
  same name in ordinary capitals.
- Right answer: a refusal, with exit code 1. README.md says that publishers which differ only in upper
  or lower case are refused, and NOTES.md counts names that are the same in capitals.
- What it did: it exited with 0 and showed Yıldız Music 2,032.00. The other 5,397.50 went to a second
  publisher. "YILDIZ MUSİC" is refused, as it should be.

### For the owner to decide
These aren't counted as bugs, and most are documented. Each exits with 0 and gives no warning. The
figures are from the samples.

1. **Should free goods reduce outside writers' pay?** This is the open question in NOTES.md. The ticket
   figures "royalties" on the percent, but the program pays outside writers on every copy, as SPEC.md's
   "full rates" suggests. At 85% the cap shrinks and their pay doesn't, so the charge to the artist
   rises from 599.50 to 1,313.87. The way round that NOTES.md offers, an exception with the writer's
   name and a `percent` of 85, works for Teo Marsh. For Léon Abara it's refused, as a second rate on
   The Long River, so the clerk would have to work out 85% of his 75% by hand.
2. **Should it notice that a paid quarter has changed?** It keeps no record of what was paid, so an
   edited term or a backdated row restates the past, and no later quarter makes up the difference. Pay
   2026-Q1, change `reserve_quarters` from 2 to 1, and pay 2026-Q2. The CD then has 750 payable copies
   in place of 8,250, since the history puts its release in 2026-Q1, and shows 7,620.00 paid there
   where 2,857.50 was. Adding `paid_on_percent` to an album restates its history too.
3. **Should more unlikely figures be refused?** The artist's charge, which is 599.50, becomes:
   - 65,343.50 with a fixed `rate` of 13.1 for Ida Sorrel on Winter Waltz;
   - 58,590.05 with the first table's `per_song` and `per_minute` swapped;
   - 16,887.42 with a `paid_on_percent` of 15, which is the free goods and not what's paid on;
   - 0.00 with a `cap_percent` of 750, and the label bears 7,772.00 more.

   A share of 0.5 beside one of 99.5 is also used as written.
4. **Should it guard against slips in the sales?**
   - The same rows pasted twice are paid twice: 57,555.25 in place of 28,777.63.
   - A year typed as 2052 for 2025 drops 25,000 CDs from `--quarter 2025-Q4`.
   - With only the quarter's own rows, `--quarter` releases none of the earlier reserve.
   - A `returns` column is ignored, like any other, so those copies are paid for.
   - A file that's cut off inside its last number pays on 25 Singles in place of 2,500.
5. **Should a near miss in a publisher's name get a warning?** "Harbour Music" splits the money just as
   in bug 1, which you've accepted. "O'Neil" beside "O’Neil", or a Cyrillic "а" in "Harbor", also
   makes a second publisher, and there the clerk can hardly see why.
6. **Should these nulls be refused?** A null `rate_date`, `cap_percent` or edition's `cap_songs` is
   taken as left out, though a null is refused in the contract's other terms. A null `rate_date`
   unfreezes the rates, and the label bears 270.00 more.

## 2027-01-08, at 827b2c3 (a second look)
I found no new bug, and the command never panicked. The code hasn't changed since the review above,
so its two bugs are still open.

### What I tried
- 600 random albums, half of them paid by quarter with reserves, changing one thing at a time. All
  1,564 "Saved if dropped" figures matched settling again without that cover, and the covers' costs
  matched dropping them all. Shuffling the rows, tables, writers, tracks and exceptions changed no
  statement. A higher cap never lowered a publisher's pay, and `--publisher` gave the full run's totals.
- About 80 ways to write a count, date, rate, length or flag, such as 25.000, (400), 2.5E+04, a time
  zone, 7:25:00 and 1e-999999999. Each was read rightly or refused. So were a totals row, CR line
  endings, Latin-1, and empty or misplaced options.
- Editions named "Total" and "All editions", and names with quotes, commas, wide characters and emoji.
- Other large shapes: 460 rate tables, 20,000 editions, 50,000 tied tracks, 2,000 exceptions that each
  list 50 editions, and 5,000,000 rows. Every report took under 5 seconds.
- The library: README.md's example, albums and sales written out from records and read back, and
  `cap.fit` on a million ties and on the largest amounts.

### For the owner to decide
These aren't counted as bugs. Each exits with 0 and gives no warning. The figures are from
sample/album.json, and from sample/sales.csv unless other sales are given.

1. **Should it check who's `controlled`?** One wrong flag moves money, and nothing compares it with
   the `artist` or with the publisher's other writers.
   - With Mara Quill not controlled, her own songs are listed as covers, and her charge is 15,344.30 in
     place of 599.50.
   - With Teo Marsh controlled, Harbor Music gets 3,320.98 for 2026-Q1 in place of 4,057.20.
2. **Should an ignored column be able to hide sales?** Each of these files is valid CSV.
   - With a `note` column, a ditto mark (`"`) typed as the note on two rows in a row makes the second
     row part of the first one's note. On the sample's three CD rows, with dittos on the last two,
     8,000 copies vanish, and writers get 19,050.00 in place of 22,860.00.
   - With that column, `CD,2025-11-30,25,000` is 25 copies and a note of "000". It pays 11.91 in place
     of 11,906.25. Without the column, it's refused.
   - With an `album` column, another album's "CD" rows are paid as this one's.
3. **Should `"above_cap": false` count, or be refused?** It's taken as left out, so another exception's
   `true` wins, though two rates for one share are refused. Add `{"writer": "Ida Sorrel", "above_cap":
   true}` and `{"track": "Winter Waltz", "writer": "Ida Sorrel", "percent": 100, "above_cap": false}`.
   Her Winter Waltz is still paid above the cap, and the label bears its 756.00.
4. **Should unlikely dates and lengths be refused?**
   - With the second rate table from 2062 in place of 2026, or left out, outside writers get the old
     rates, and all writers get 154.00 less. NOTES.md says that the latest table has no end.
   - A `rate_date` of 9999-12-31 is accepted, and the label bears 877.50 more.
   - With The Long River at "725:00" in place of "7:25", the artist is charged 809,497.70.
5. **Should the cure for the two bugs above cover these too?** Each pair also makes two publishers, with
   2,032.00 of the 7,429.50 going to the first. They could be called misspellings, which you've accepted.
   - "Μουσική Αθήνα" and "ΜΟΥΣΙΚΗ ΑΘΗΝΑ", since Greek drops its accents in capitals, and "Éditions
     Rive" and "EDITIONS RIVE".
   - "Hi-Fi Music" with a plain hyphen and with a non-breaking one.
   - "Harbor Music" with and without a U+FFFC or U+2800 at its end, which can print as nothing.
