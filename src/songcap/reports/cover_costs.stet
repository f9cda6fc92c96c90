// The artist's view: what the cap took from them, and how much of that was down to each cover.
import ../batch { Batch }
import ../covers
import ../ledger { Ledger }
import ../money
import ./layout { dollars }

const legend = """
  "Cost to artist" is the cover's part of what the artist would have kept with no covers at all.
  "Saved if dropped" is what they would have kept without that cover alone, so it doesn't add up.

  """

pub fn text(ledger: Ledger) -> Text {
  when = layout.in_quarter(ledger)
  var blocks: List<Text> = ["What the covers on {ledger.title} cost {ledger.artist}{when}\n"]
  for account in ledger.accounts {
    blocks.push(section(ledger, account.edition, account.batches))
  }

  blocks.push(section(ledger, "All editions", ledger.accounts.flat_map(account => account.batches)))
  blocks.push(legend)
  layout.paragraphs(blocks)
}

fn section(ledger: Ledger, name: Str, batches: [Batch]) -> Text {
  if batches.is_empty() { return "{name}: {layout.nothing_to_pay(ledger)}\n" }

  loss = money.total(batches.map(batch => batch.artist_loss()))
  heading = "{name}: the cap cost the artist {dollars(loss)}"
  costs = covers.costs(batches)
  if costs.is_empty() { return "{heading}, and there are no covers\n" }

  var rows: List<List<Text>> = [["Cover", "Paid to writers", "Cost to artist", "Saved if dropped"]]
  for cover in costs {
    rows.push([
      cover.track,
      dollars(cover.paid),
      dollars(cover.cost),
      dollars(cover.saved_if_dropped),
    ])
  }

  caused = money.total(costs.map(cover => cover.cost))
  "{heading}, of which covers caused {dollars(caused)}\n" + layout.columns(rows, 1)
}
