# Notes

## Open questions for the owner
SPEC.md leaves these open. Each has the answer that the program gives today.

1. **What did a cover "cost the artist"?** Two covers can each be to blame for the same dollar, so
   there are two figures: the cover's part of what all the covers cost together, and what the artist
   would have kept had that cover alone been left off.
2. **What about returns?** They could make a payment negative, so a negative count of copies is
   refused. The clerk enters net sales. No reserves are held.
3. **What if the charge is more than the artist's recording royalties?** Those aren't entered, so the
   whole charge is reported, and carrying it forward is left to the artist's account.
4. **Who bears rounding?** Each share and the cap are rounded to the cent before they're compared. So
   on an album that sits exactly at its cap, the artist can lose a few cents, and never the others.

## Rules that must always hold
1. An outside writer is paid their full rate, whatever the cap is.
2. No payment is negative, and nobody is paid more than their rate.
3. Writer payments equal the label's capped cost plus the charge to the artist, to the cent.
4. A co-written song is reduced only in its artist-controlled share.
5. The label never bears more than the cap, and the artist loses only what goes over it: first from
   their own shares, in proportion, and only then from their recording royalties.
6. Every copy sold is paid for once, and each payment is on just one publisher's statement.
7. Entries that are incomplete or ambiguous are refused, and never guessed at.
