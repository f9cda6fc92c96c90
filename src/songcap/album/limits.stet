// Refuses a figure that's outside its limits. These aren't in the fields' types, where a caller who
// builds the records from such a figure would get a panic in place of a refusal.
part of album

// No percent may be above 0 and at most 1, since that's likely to be a fraction, as 0.75 is.
table PercentLimits | allows_zero: Bool | allows_over_100: Bool | words: Str {
  any_size          | true              | true                  | "0 or above 1"
  none_to_all       | true              | false                 | "0, or above 1 and at most 100"
  some_to_all       | false             | false                 | "above 1 and at most 100"
}

fn PercentLimits.allow(self, percent: Percentage) -> Bool {
  if percent == 0 { @allows_zero } else { percent > 1 and (percent <= 100 or @allows_over_100) }
}

// `given` is none if a `Nullable` field is null, which is outside any limits.
fn refuse_outside(limits: PercentLimits, field: Str, given: Percentage?) {
  if not (given is some(percent) and limits.allow(percent)) {
    fail AlbumProblem.not_a_percent(field, limits.words)
  }
}

fn refuse_wrong_units(entry: AlbumEntry) {
  claim succeeds == has_right_units(entry)

  contract = entry.contract
  refuse_outside(:none_to_all, "the contract's controlled_percent", contract.controlled_percent)
  if contract.cap_percent is some(percent) {
    refuse_outside(:any_size, "the contract's cap_percent", percent)
  }

  for index, exception in entry.exceptions {
    if exception.percent is some(percent) {
      refuse_outside(:any_size, "exception {index + 1}'s percent", percent)
    }
  }

  for each in entry.rate_tables {
    if each.per_song >= 1 { fail AlbumProblem.not_dollars("per_song", each.from) }
    if each.per_minute >= 1 { fail AlbumProblem.not_dollars("per_minute", each.from) }
  }
}

fn refuse_bad_reserves(entry: AlbumEntry) {
  claim succeeds == has_valid_reserves(entry)

  contract = entry.contract
  if contract.reserve_quarters is some(given) and given is not some(1..=12) {
    fail AlbumProblem.bad_reserve_quarters
  }

  refuse_outside(:none_to_all, "the contract's reserve_percent", contract.reserve_percent)
  refuse_endless_hold(contract, contract.reserve_percent)
  for listed in entry.editions {
    if listed.reserve_percent is some(given) {
      refuse_outside(:none_to_all, "on the edition \"{listed.name}\", reserve_percent", given)
      refuse_endless_hold(contract, given)
    }
  }
}

fn refuse_endless_hold(contract: Contract, reserve_percent: Percentage?) {
  if reserve_percent != 0 and contract.reserve_quarters is none {
    fail AlbumProblem.no_reserve_quarters
  }
}

fn refuse_bad_paid_on(entry: AlbumEntry) {
  claim succeeds == has_valid_paid_on(entry)

  refuse_outside(:some_to_all, "the contract's paid_on_percent", entry.contract.paid_on_percent)
  for listed in entry.editions {
    if listed.paid_on_percent is some(given) {
      refuse_outside(:some_to_all, "on the edition \"{listed.name}\", paid_on_percent", given)
    }
  }
}

// No percent could be a fraction of 1, no statutory rate could be in cents, and the contract's rate
// for the artist is at most 100%.
spec fn has_right_units(entry: AlbumEntry) -> Bool {
  contract = entry.contract
  (contract.controlled_percent == 0 or 1 < contract.controlled_percent <= 100)
    and (if contract.cap_percent is some(percent) { percent == 0 or percent > 1 } else { true })
    and (every each in entry.rate_tables { each.per_song < 1 and each.per_minute < 1 })
    and every each in entry.exceptions {
      if each.percent is some(percent) { percent == 0 or percent > 1 }
    }
}

spec fn has_valid_reserves(entry: AlbumEntry) -> Bool {
  contract = entry.contract
  (contract.reserve_quarters is none
      or (written_in(contract.reserve_quarters) is some(quarters) and 1 <= quarters <= 12))
    and can_hold(contract, contract.reserve_percent)
    and every listed in entry.editions {
      listed.reserve_percent is none
        or (written_in(listed.reserve_percent) is some(percent) and can_hold(contract, percent))
    }
}

spec fn can_hold(contract: Contract, percent: Percentage) -> Bool {
  percent == 0 or (1 < percent <= 100 and contract.reserve_quarters is not none)
}

spec fn has_valid_paid_on(entry: AlbumEntry) -> Bool {
  1 < entry.contract.paid_on_percent <= 100 and every listed in entry.editions {
    listed.paid_on_percent is none
      or (written_in(listed.paid_on_percent) is some(percent) and 1 < percent <= 100)
  }
}
