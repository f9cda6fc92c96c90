// Applies the negotiated exceptions to the shares that they name.
import ./album { Credit, Edition }
import ./entries { Exception, Name }
import ./rates { Percent, Rate }

// A rate that replaces a share's usual one. It's for the whole song, before the writer's share.
pub type Deal = percent_of_statutory(Percent) | fixed(Rate)

// `number` counts the exceptions from 1.
pub data ExceptionProblem { number: Int, reason: Reason }

pub type Reason =
  | matches_nothing
  | not_on(edition: Text)
  | second_rate(track: Text, writer: Text)
  | contradiction(track: Text, writer: Text)
  | needs_writer(track: Text, writer: Text)

pub ExceptionProblem is Shown {
  fn text(self) -> Text {
    "exception {@number} " + match @reason {
      :matches_nothing => "matches no writer's share on any edition"
      :not_on(edition) => "matches no writer's share on an edition named \"{edition}\""
      :second_rate(track, writer) => "gives \"{writer}\" a second rate on \"{track}\""
      :contradiction(track, writer) =>
        "contradicts an earlier one's above_cap for \"{writer}\" on \"{track}\""
      :needs_writer(track, writer) =>
        "needs a \"writer\": it could cut the pay of \"{writer}\" on \"{track}\""
    }
  }
}

// An exception that matches nothing is refused, since it's probably a misspelling that would leave
// someone at the wrong rate. So are two rates for one share, or both a true and a false
// `above_cap`, so that the order never matters, and a lower rate for an outside writer who wasn't
// singled out. `covers` has the covers' titles.
pub fn apply(
  exceptions: [Exception],
  covers: Set<Text>,
  take editions: List<Edition>,
) -> List<Edition> {
  spec entered = old editions
  claim if succeeds { result.size == entered.size }
  claim if succeeds {
    every i, edition in result { is_negotiated(edition, entered[i], exceptions) }
  }

  claim if succeeds {
    every each in exceptions { only_cuts_by_name(each, entered, covers) }
  }

  for index, exception in exceptions {
    invariant every i, each in editions { is_negotiated(each, entered[i], exceptions[..index]) }
    invariant every each in exceptions[..index] { only_cuts_by_name(each, entered, covers) }

    apply_to_album(exception, covers, edit editions) catch reason {
      fail ExceptionProblem { number: index + 1, reason }
    }
  }

  editions
}

fn apply_to_album(exception: Exception, covers: Set<Text>, edit editions: List<Edition>) {
  spec before = old editions
  claim editions.size == before.size
  claim if succeeds {
    every i, edition in editions { is_negotiated(edition, before[i], [exception]) }
  }

  claim if succeeds { only_cuts_by_name(exception, before, covers) }

  var matched = Set<Text>()
  for edit edition in editions {
    places = shares_for(exception, edition)
    grant_each(exception, covers, places, edit edition)
    if not places.is_empty() { _ = matched.add(edition.name) }
  }

  if exception.editions is some(listed)
      and listed.first_where(name => not matched.has(name)) is some(name) {
    fail Reason.not_on(name)
  }

  if matched.is_empty() { fail Reason.matches_nothing }
}

// Returns the places of the edition's credits that the exception is for, in order.
fn shares_for(exception: Exception, edition: Edition) -> List<Size> {
  claim every place in result { place < edition.credits.size }
  claim result.all_distinct(place => place)
  claim every j, credit in edition.credits {
    result.has(j) == is_for(exception, edition.name, credit)
  }

  var places = List<Size>()
  if exception.editions is some(listed) and not listed.has(edition.name) { return places }
  for place, credit in edition.credits {
    if (exception.track is none or exception.track == credit.track)
        and (exception.writer is none or exception.writer == credit.writer) {
      places.push(place)
    }
  }

  places
}

// Grants the exception to the shares at these places, and leaves the others alone.
fn grant_each(exception: Exception, covers: Set<Text>, places: [Size], edit edition: Edition) {
  proved require places == shares_for(exception, edition)
  spec before = old edition
  claim if succeeds { is_negotiated(edition, before, [exception]) }
  claim if succeeds { only_cuts_by_name(exception, [before], covers) }

  for done, place in places {
    invariant every j, was in before.credits {
      if places[..done].has(j) {
        has_terms(edition.credits[j], was, before.name, [exception])
          and not needs_writer(exception, was, covers)
      } else {
        edition.credits[j] == was
      }
    }

    grant(exception, covers, edit edition.credits[place])
  }
}

// Gives a share the terms of an exception that's for it, unless they clash with an earlier one's.
fn grant(exception: Exception, covers: Set<Text>, edit credit: Credit) {
  if needs_writer(exception, credit, covers) {
    fail Reason.needs_writer(credit.track, credit.writer)
  }

  if deal_of(exception) is some(deal) {
    if credit.deal is not none { fail Reason.second_rate(credit.track, credit.writer) }
    credit.deal = deal
  }

  match exception.above_cap {
    none => {}
    some(true) if not credit.kept_under_cap => credit.above_cap = true
    some(false) if not credit.above_cap => credit.kept_under_cap = true
    else => fail Reason.contradiction(credit.track, credit.writer)
  }
}

// Whether an exception that matches this share could cut an outside writer whom it wasn't meant
// for. Any fixed rate counts, since the statutory rate may rise above it.
fn needs_writer(exception: Exception, credit: Credit, covers: Set<Text>) -> Bool {
  can_cut = exception.rate is not none or (exception.percent is some(percent) and percent < 100)
  can_cut
    and credit.standing == :outside
    and exception.writer is none
    and not (exception.track is some(title) and covers.has(title))
}

fn deal_of(exception: Exception) -> Deal? {
  if exception.rate is some(rate) { return :fixed(rate) }
  :percent_of_statutory(try exception.percent)
}

spec fn is_negotiated(edition: Edition, entered: Edition, exceptions: [Exception]) -> Bool {
  edition.name == entered.name
    and edition.cap_songs == entered.cap_songs
    and edition.reserve == entered.reserve
    and edition.paid_on == entered.paid_on
    and has_credits(edition, entered.credits, exceptions)
}

// Whether the edition has just these credits, in this order, with the exceptions applied to them.
pub spec fn has_credits(edition: Edition, entered: [Credit], exceptions: [Exception]) -> Bool {
  edition.credits.size == entered.size and every i, credit in edition.credits {
    has_terms(credit, entered[i], edition.name, exceptions)
  }
}

// Only a credit's terms change. It gets those of each exception that's for it, and no others.
spec fn has_terms(credit: Credit, was: Credit, edition: Name, exceptions: [Exception]) -> Bool {
  credit == Credit {
    ..was,
    deal: credit.deal,
    above_cap: credit.above_cap,
    kept_under_cap: credit.kept_under_cap,
  }
    and credit.above_cap
      == (was.above_cap
        or any each in exceptions { is_for(each, edition, was) and each.above_cap == true })
    and credit.kept_under_cap
      == (was.kept_under_cap or any each in exceptions { keeps_under(each, edition, was) })
    and not (credit.above_cap and any each in exceptions { keeps_under(each, edition, was) })
    and (credit.deal == was.deal
      or (was.deal is none
        and any each in exceptions { is_for(each, edition, was) and sets_rate(each) }))
    and every each in exceptions {
      if is_for(each, edition, was) and sets_rate(each) { is_agreed(credit.deal, each) }
    }
}

spec fn is_for(exception: Exception, edition: Name, credit: Credit) -> Bool {
  (if exception.editions is some(listed) { listed.has(edition) } else { true })
    and (exception.track else credit.track) == credit.track
    and (exception.writer else credit.writer) == credit.writer
}

spec fn keeps_under(exception: Exception, edition: Name, credit: Credit) -> Bool {
  is_for(exception, edition, credit) and exception.above_cap == false
}

spec fn sets_rate(exception: Exception) -> Bool {
  exception.rate is not none or exception.percent is not none
}

spec fn is_agreed(deal: Deal?, exception: Exception) -> Bool {
  match deal {
    none => false
    some(:percent_of_statutory(percent)) => exception.percent == percent
    some(:fixed(rate)) => exception.rate == rate
  }
}

// Whether this is the exception that a share on an edition has its negotiated rate from.
pub spec fn gives_rate(exception: Exception, edition: Name, credit: Credit) -> Bool {
  is_for(exception, edition, credit) and is_agreed(credit.deal, exception)
}

// Whether an outside share with this deal earns at least the statutory rate, whatever that is.
pub spec fn keeps_full_rate(deal: Deal?) -> Bool {
  deal is none or (deal is some(:percent_of_statutory(percent)) and percent >= 100)
}

// Whether the exception names the writer, or the cover, of each outside share that it could cut.
spec fn only_cuts_by_name(exception: Exception, editions: [Edition], covers: Set<Text>) -> Bool {
  every edition in editions {
    every credit in edition.credits {
      if is_for(exception, edition.name, credit) { not needs_writer(exception, credit, covers) }
    }
  }
}
