// Applies the negotiated exceptions to the shares that they name.
import ./album { Credit, Edition }
import ./entries { Exception }
import ./rates { Percent, Rate }

// A rate that replaces a share's usual one. It's for the whole song, before the writer's share.
pub type Deal = percent_of_statutory(Percent) | fixed(Rate)

// `number` counts the exceptions from 1.
pub data ExceptionProblem { number: Int, reason: Reason }
pub type Reason = matches_nothing | not_on(edition: Text) | second_rate(track: Text, writer: Text)

pub ExceptionProblem is Shown {
  fn text(self) -> Text {
    "exception {@number} " + match @reason {
      :matches_nothing => "matches no writer's share on any edition"
      :not_on(edition) => "matches no writer's share on an edition named \"{edition}\""
      :second_rate(track, writer) => "gives \"{writer}\" a second rate on \"{track}\""
    }
  }
}

// An exception that matches nothing is refused, since it's probably a misspelling that would leave
// someone at the wrong rate. So are two rates for one share, so that the order never matters.
pub fn apply(exceptions: [Exception], take editions: List<Edition>) -> List<Edition> {
  for index, exception in exceptions {
    number = index + 1
    var matched = Set<Text>()
    for edit edition in editions {
      if not exception.editions.is_empty() and not exception.editions.has(edition.name) { continue }
      for edit credit in edition.credits {
        if not names(exception, credit) { continue }
        grant(exception, number, edit credit)
        _ = matched.add(edition.name)
      }
    }

    if exception.editions.first_where(name => not matched.has(name)) is some(name) {
      fail ExceptionProblem { number, reason: :not_on(name) }
    }

    if matched.is_empty() { fail ExceptionProblem { number, reason: :matches_nothing } }
  }

  editions
}

fn names(exception: Exception, credit: Credit) -> Bool {
  (exception.track is none or exception.track == credit.track)
    and (exception.writer is none or exception.writer == credit.writer)
}

fn grant(exception: Exception, number: Int, edit credit: Credit) {
  if exception.above_cap { credit.above_cap = true }
  if deal_of(exception) is some(deal) {
    if credit.deal is not none {
      fail ExceptionProblem { number, reason: :second_rate(credit.track, credit.writer) }
    }

    credit.deal = deal
  }
}

fn deal_of(exception: Exception) -> Deal? {
  if exception.rate is some(rate) { return :fixed(rate) }
  :percent_of_statutory(try exception.percent)
}
