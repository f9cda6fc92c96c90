// An album as the clerk enters it. These types check each value by itself, and `Album.new` checks
// that they fit together.
import json { Json }
import time
import unicode
import ./rates { Count, Length, Percent, Percentage, Rate, RateTable, SharePercent }

// Names are printed on statements, and matched exactly.
pub type Name = Text
  where is_name(it), "can't be empty, begin or end with a space, or have control characters"

// An optional field whose null gets past the JSON reader, as `some(none)`. That isn't needed to
// refuse a null, since `null_is_none = false` does so with "is null". It only lets
// album/limits.stet refuse it instead, with the message that gives the field's limits. Other code
// reads one by `figure_in`.
pub type Nullable<T> = T??

// Returns the field's figure, or none if it's left out or null.
internal fn figure_in<T: Plain>(field: Nullable<T>) -> T? { field else none }

// The same for claims, which don't share the code's.
internal spec fn written_in<T: Exact>(field: Nullable<T>) -> T? {
  if field is some(some(figure)) { figure } else { none }
}

pub data AlbumEntry {
  title: Name,
  artist: Name,
  contract: Contract,
  rate_tables: List<RateTable>,
  writers: List<Writer>,
  tracks: List<Track>,
  editions: List<EditionEntry>,
  exceptions: List<Exception> = [],
}

pub AlbumEntry is Json

// The contract's clause on the songs that the artist controls.
pub data Contract {
  // The percent of the statutory rate that the artist's shares are paid, before any squeeze.
  controlled_percent: Percent,
  // The cap for each copy is this many times `cap_percent` of the statutory rate per song.
  cap_songs: Count,
  // If it's none, it's the same as `controlled_percent`.
  cap_percent: Percent? = none,
  // Freezes the cap and the artist's rate at this day's table. If it's none, they follow the
  // sale's.
  rate_date: time.Date? = none,
  // Whether the artist's long songs earn by the minute, as outside writers' do.
  pays_long_songs: Bool = false,
  // The percent of each quarter's shipped copies that's held in reserve against returns.
  reserve_percent: Percentage = 0,
  // How many quarters they're held for.
  reserve_quarters: Nullable<Int> = none,
  // The percent of the copies on which the cap and the artist's shares are figured. The rest are
  // free goods.
  paid_on_percent: Percentage = 100,
}

// A null may be a term that's still to be filled in, so it isn't taken as left out.
pub Contract is Json { null_is_none = false }

// `controlled` has no default, since a wrong guess would cut an outside writer's pay.
pub data Writer { name: Name, publisher: Name, controlled: Bool }

pub data Track { title: Name, length: Length, shares: List<Share> }
pub data Share { writer: Name, percent: SharePercent }

// `tracks` are titles. Each optional field replaces the contract's, as for a single or a download.
pub data EditionEntry {
  name: Name,
  tracks: List<Name>,
  cap_songs: Count? = none,
  reserve_percent: Nullable<Percentage> = none,
  paid_on_percent: Nullable<Percentage> = none,
}

// A null could mean either none at all or the contract's.
pub EditionEntry is Json { null_is_none = false }

pub type EditionNames = List<Name>
  where it.size > 0, "can't be empty: leave it out to mean every edition"

// Negotiated terms for every share that matches all of `track`, `writer` and `editions` that are
// given.
pub data Exception {
  track: Name? = none,
  writer: Name? = none,
  editions: EditionNames? = none,
  // A percent of the full statutory rate on the day of the sale.
  percent: Percent? = none,
  // A fixed rate for each copy.
  rate: Rate? = none,
  // If it's true, the label pays these shares in full, by raising the cap by what they're due. If
  // it's false they stay under the cap, and if it's none that's left to the other exceptions.
  above_cap: Bool? = none,
}
  where track is not none or writer is not none or editions is not none,
    "needs a track, a writer or editions",
    percent is none or rate is none, "can't have both a percent and a rate",
    percent is not none or rate is not none or above_cap == true,
    "needs a percent, a rate or above_cap"

// A null may be a name that's still to be filled in, and reading it as "all" would change other
// writers' pay.
pub Exception is Json { null_is_none = false }

fn is_name(text: Str) -> Bool {
  chars = text.char_list()
  chars.any(is_visible)
    and unicode.trim(text) == text
    and not chars.any(char => char.is_unsafe_to_print())
}

internal fn is_visible(char: Char) -> Bool {
  not char.is_space() and not unicode.is_default_ignorable(char)
}
