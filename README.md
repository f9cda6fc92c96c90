# songcap

Fits an album's songwriting royalties under the cap in the artist's contract. See SPEC.md.
