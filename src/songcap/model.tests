// Compares whole settlements of generated albums with a plain model in whole numbers. The model is
// written from SPEC.md, README.md and NOTES.md. It starts from the clerk's entries, and calls none
// of the library's matching or arithmetic.
import time
import ./album { Album }
import ./batch { Batch }
import ./covers
import ./entries { AlbumEntry, EditionEntry, Exception, Nullable, Share, Track, Writer }
import ./exceptions { ExceptionProblem }
import ./history { History }
import ./ledger { Account, Ledger }
import ./outlay { Outlay }
import ./quarters { Quarter }
import ./rates { RateTable }
import ./reserves { Counts }
import ./sales { Movement, Sale, SaleProblem }
import ./sketches { AlbumSketch, ExceptionSketch, HistorySketch, SaleSketch }
import ./statements

// 100 percent, in a percentage's units.
const whole = 1_000_000

// The model's own reading of these fields. No generated album has a null.
fn filled_in<T: Plain>(field: Nullable<T>) -> T? { try field }

// One writer's share on one edition, with the exceptions that name it.
data Stake { track: Track, share: Share, writer: Writer, exceptions: List<Exception> }

// The model's payment and batch. Their amounts are cents.
data Owed { stake: Stake, due: Int, paid: Int }
data Lot { rates: RateTable, copies: Int, cap: Int, owed: List<Owed> }

fn stakes_on(entry: AlbumEntry, edition: EditionEntry) -> List<Stake> {
  var stakes = List<Stake>()
  for title in edition.tracks {
    track = entry.tracks.first_where(each => each.title == title) else panic("it's entered")
    for share in track.shares {
      writer =
        entry.writers.first_where(each => each.name == share.writer) else panic("it's entered")
      var named = List<Exception>()
      for exception in entry.exceptions {
        if exception.track is some(only) and only != title { continue }
        if exception.writer is some(only) and only != writer.name { continue }
        if exception.editions is some(only) and not only.has(edition.name) { continue }
        named.push(exception)
      }

      stakes.push(Stake { track, share, writer, exceptions: named })
    }
  }

  stakes
}

fn Owed.is_capped(self) -> Bool { not @stake.exceptions.any(each => each.above_cap == true) }
fn Owed.can_be_cut(self) -> Bool { @is_capped() and @stake.writer.controlled }

// Whether an exception that matches this stake would have to name its writer, and doesn't.
fn needs_writer(entry: AlbumEntry, stake: Stake, exception: Exception) -> Bool {
  if stake.writer.controlled or exception.writer is not none { return false }
  if exception.rate is none and (exception.percent else 100) >= 100 { return false }

  artists = entry.writers.filter(each => each.controlled).map(each => each.name)
  exception.track is none or stake.track.shares.any(share => artists.has(share.writer))
}

// Whether an exception, which is the entry's last, is to be accepted after those before it.
fn is_allowed(entry: AlbumEntry, exception: Exception) -> Bool {
  var matched = List<Text>()
  for edition in entry.editions {
    for stake in stakes_on(entry, edition) {
      rates = stake.exceptions.count(each => each.percent is not none or each.rate is not none)
      if rates > 1 or stake.exceptions.any(each => needs_writer(entry, stake, each)) {
        return false
      }

      said = stake.exceptions.filter_map(each => each.above_cap)
      if said.has(true) and said.has(false) { return false }

      if stake.exceptions.has(exception) { matched.push(edition.name) }
    }
  }

  if exception.editions is some(listed) { return listed.all(name => matched.has(name)) }
  matched.size > 0
}

fn rates_on(entry: AlbumEntry, day: time.Date) -> RateTable {
  entry.rate_tables.sorted_by(each => each.from).last_where(each => each.from <= day)
    else panic("no day is before the first table")
}

fn statutory(track: Track, rates: RateTable) -> Int {
  var minutes = 0
  while minutes * 60 < track.length.seconds { minutes += 1 }
  max(rates.per_song.units, rates.per_minute.units * minutes)
}

// What the whole song earns a copy, as a rate's units times a percentage's.
fn song_rate(entry: AlbumEntry, stake: Stake, rates: RateTable, agreed: RateTable) -> Int {
  for exception in stake.exceptions {
    if exception.rate is some(rate) { return rate.units * whole }
    if exception.percent is some(percent) { return statutory(stake.track, rates) * percent.units }
  }

  if not stake.writer.controlled { return statutory(stake.track, rates) * whole }
  entry.contract.controlled_percent.units
    * if entry.contract.pays_long_songs {
      statutory(stake.track, agreed)
    } else {
      agreed.per_song.units
    }
}

// The copies are in millionths, since free goods may leave part of one.
fn nearest_cent(rate: Int, share: Int, copy_millionths: Int) -> Int {
  cent = i128(10_000) * whole * whole * whole
  Int((i128(rate) * share * copy_millionths + cent / 2) / cent)
}

// Rounds each part down, and then gives a cent at a time to the first that's owed the most.
fn shared_out(pot: Int, weights: [Int]) -> List<Int> {
  total = weights.sum()
  if pot >= total { return copy weights }

  var parts = weights.map(weight => Int(i128(pot) * weight / total))
  while parts.sum() < pot {
    short = List.filled_by(parts.size, at => i128(pot) * weights[at] - i128(parts[at]) * total)
    var neediest = 0
    for at in 0..parts.size {
      if short[at] > short[neediest] { neediest = at }
    }

    parts[neediest] += 1
  }

  parts
}

fn lot_of(entry: AlbumEntry, edition: EditionEntry, rates: RateTable, copies: Int) -> Lot {
  contract = entry.contract
  agreed = if contract.rate_date is some(day) { rates_on(entry, day) } else { rates }
  cap_rate = agreed.per_song.units * (contract.cap_percent else contract.controlled_percent).units

  paid_on = filled_in(edition.paid_on_percent) else contract.paid_on_percent
  after_free_goods = copies * paid_on.units
  cap = nearest_cent(
    cap_rate * (edition.cap_songs else contract.cap_songs),
    whole,
    after_free_goods,
  )

  var owed = stakes_on(entry, edition).map(stake => {
    earning = if stake.writer.controlled { after_free_goods } else { copies * whole }
    due = nearest_cent(song_rate(entry, stake, rates, agreed), stake.share.percent.units, earning)
    Owed { stake, due, paid: due }
  })

  outside = owed.filter(each => each.is_capped() and not each.can_be_cut()).sum(each => each.due)
  own = owed.map(each => if each.can_be_cut() { each.due } else { 0 })
  for at, part in shared_out(max(cap - outside, 0), own) {
    if owed[at].can_be_cut() { owed[at].paid = part }
  }

  Lot { rates, copies, cap, owed }
}

fn lots_of(entry: AlbumEntry, edition: EditionEntry, sales: [Sale]) -> List<Lot> {
  sales
    .filter(sale => sale.edition == edition.name)
    .sorted_by(sale => sale.date)
    .group_by(sale => rates_on(entry, sale.date).from)
    .map((from, rows) => lot_of(entry, edition, rates_on(entry, from), rows.sum(row => row.copies)))
}

// What the artist would lose if these tracks were left off.
fn Lot.loss_without(self, titles: [Text]) -> Int {
  kept = @owed.filter(each => each.is_capped() and not titles.has(each.stake.track.title))
  max(kept.sum(each => each.due) - @cap, 0)
}

fn Lot.on_track(self, title: Str) -> List<Owed> {
  @owed.filter(each => each.stake.track.title == title)
}

fn check_batch(batch: Batch, lot: Lot) {
  expect batch.rates == lot.rates and batch.copies == lot.copies
  expect batch.contract_cap.units == lot.cap
  expect batch.payments.size == lot.owed.size
  for at, owed in lot.owed {
    payment = batch.payments[at]
    credit = payment.credit
    expect credit.track == owed.stake.track.title and credit.length == owed.stake.track.length
    expect credit.writer == owed.stake.writer.name and credit.share == owed.stake.share.percent
    expect payment.due.units == owed.due and payment.paid.units == owed.paid
  }

  under = lot.owed.filter(each => each.is_capped()).sum(each => each.paid)
  above = lot.owed.filter(each => not each.is_capped()).sum(each => each.paid)
  expect batch.artist_charge.units == max(under - lot.cap, 0)
  expect batch.label_cost.units == min(under, lot.cap) + above
}

fn check_statements(account: Account, lots: [Lot]) {
  var expected = Map<Text, List<(Text, Int)>>()
  for lot in lots {
    for owed in lot.owed {
      what = "{owed.stake.track.title} {owed.stake.writer.name} {lot.rates.from} {lot.copies}"
      expected.get_or_insert(owed.stake.writer.publisher, []).push((what, owed.paid))
    }
  }

  found = statements.for_edition(account)
  expect found.map(statement => "{statement.publisher}") == expected.keys()
  for statement in found {
    lines = statement.lines.map(line => {
      credit = line.payment.credit
      ("{credit.track} {credit.writer} {line.rates.from} {line.copies}", line.payment.paid.units)
    })

    expect statement.edition == account.edition and lines == expected[statement.publisher]
    expect statement.total().units == lines.sum(line => line.1)
  }
}

fn check_covers(batches: [Batch], lots: [Lot], edition: EditionEntry) {
  titles: List<Text> = edition.tracks
    .filter(
      title => lots.any(lot => not lot.on_track(title).any(each => each.stake.writer.controlled))
    )
    .map(title => "{title}")
  parts = lots.map(
    lot => shared_out(
      lot.loss_without([]) - lot.loss_without(titles),
      titles.map(
        title => lot.on_track(title).filter(each => each.is_capped()).sum(each => each.paid)
      ),
    )
  )

  found = covers.costs(batches)
  expect found.map(cover => "{cover.track}") == titles
  for at, cover in found {
    expect cover.paid.units == lots.sum(lot => lot.on_track(cover.track).sum(each => each.paid))
    expect cover.cost.units == parts.sum(part => part[at])
    expect cover.saved_if_dropped.units
      == lots.sum(lot => lot.loss_without([]) - lot.loss_without([cover.track]))
    expect cover.cost <= cover.saved_if_dropped
  }
}

// Adds each exception that the model allows, and expects the library to refuse the others.
fn negotiate(edit entry: AlbumEntry, proposals: [ExceptionSketch]) {
  for proposal in proposals {
    exception = proposal.exception(entry.tracks)
    entry.exceptions.push(exception)
    if is_allowed(entry, exception) { continue }

    expect Album.new(entry) fails ExceptionProblem { .. }
    _ = entry.exceptions.pop()
  }
}

test "an album is settled as the model says" (
  sketch: AlbumSketch,
  proposals: List<ExceptionSketch>,
  sold: List<SaleSketch>,
) {
  var entry = sketch.entry()
  negotiate(edit entry, proposals)
  sales = sold.map(each => each.sale())
  accounts = Ledger.settle(Album.new(entry), sales).accounts

  expect accounts.map(account => account.edition) == entry.editions.map(edition => edition.name)
  for at, edition in entry.editions {
    batches = accounts[at].batches
    lots = lots_of(entry, edition, sales)
    expect batches.size == lots.size
    for i, lot in lots {
      check_batch(batches[i], lot)
      check_covers([batches[i]], [lot], edition)
    }

    check_statements(accounts[at], lots)
    check_covers(batches, lots, edition)
  }
}

// One unpaid copy. `age` is how many quarters ago it shipped.
data Disc { shipped_on: time.Date, age: Int }

data Period { quarter: Quarter, has_rows: Bool, counts: Counts, lots: List<Lot> }

// Follows each copy of an edition. It stops short of a quarter that ends with more returned than
// shipped.
fn periods_of(entry: AlbumEntry, edition: EditionEntry, rows: [Movement]) -> List<Period> {
  percent = filled_in(edition.reserve_percent) else entry.contract.reserve_percent
  quarters_held = filled_in(entry.contract.reserve_quarters)

  var periods = List<Period>(), unpaid = List<Disc>(), carried = 0, net = 0
  for quarter in sketches.history_quarters() {
    own = rows.filter(
      row => row.edition == edition.name
        and "{row.date.year}-Q{(row.date.month + 2) / 3}" == "{quarter}"
    )
    net += own.sum(row => row.copies)
    if net < 0 { break }

    for row in own.sorted_by(row => row.date) {
      for _ in 0..row.copies { unpaid.push(Disc { shipped_on: row.date, age: 0 }) }
      for _ in row.copies..0 { carried += 1 }
    }

    while carried > 0 and unpaid.size > 0 {
      _ = unpaid.remove(0)
      carried -= 1
    }

    released = unpaid.filter(disc => disc.age == quarters_held)
    fresh = unpaid.filter(disc => disc.age == 0)
    unpaid.retain(disc => not released.has(disc) and not fresh.has(disc))

    var payable = copy released
    for _, discs in fresh.group_by(disc => rates_on(entry, disc.shipped_on).from) {
      held = discs.size * percent.units / whole
      unpaid.extend(discs[..held])
      payable.extend(discs[held..])
    }

    counts = Counts {
      shipped: own.sum(row => max(row.copies, 0)),
      returned: own.sum(row => max(-row.copies, 0)),
      held: unpaid.count(disc => disc.age == 0),
      released: released.size,
      payable: payable.size,
      in_reserve: unpaid.size,
      returns_carried: carried,
    }

    sales = payable.map(disc => Sale { edition: edition.name, date: disc.shipped_on, copies: 1 })
    lots = lots_of(entry, edition, sales)
    periods.push(Period { quarter, has_rows: own.size > 0, counts, lots })
    for edit disc in unpaid { disc.age += 1 }
  }

  periods
}

fn check_quarter(account: Account, period: Period, edition: EditionEntry) {
  expect account.edition == edition.name and account.counts == period.counts
  expect account.batches.size == period.lots.size
  for i, lot in period.lots { check_batch(account.batches[i], lot) }
  check_statements(account, period.lots)
  check_covers(account.batches, period.lots, edition)
}

fn check_publisher_totals(settled: Ledger, lots: [Lot]) {
  var expected = Map<Text, Int>()
  for lot in lots {
    for owed in lot.owed {
      expected.get_or_insert(owed.stake.writer.publisher, 0) += owed.paid
    }
  }

  found = statements.totals(settled.accounts.flat_map(account => statements.for_edition(account)))
  expect found.map(total => "{total.publisher} {total.amount.units}")
    == expected.map((publisher, cents) => "{publisher} {cents}")
}

fn check_outlay(outlay: Outlay, periods: [Period]) {
  lots = periods.flat_map(period => period.lots)
  paid = lots.sum(lot => lot.owed.sum(each => each.paid))
  charge = lots.sum(
    lot => max(lot.owed.filter(each => each.is_capped()).sum(each => each.paid) - lot.cap, 0)
  )
  expect outlay.paid.units == paid and outlay.artist_charge.units == charge
  expect outlay.label_cost.units == paid - charge
}

// `periods` has each edition's quarters so far.
fn check_history(found: History, periods: [List<Period>]) {
  expect found.editions.size == periods.size
  for at, each in found.editions {
    listed = periods[at].filter(period => period.has_rows or period.counts.released > 0)
    expect each.rows.map(row => (row.quarter, row.counts))
      == listed.map(period => (period.quarter, period.counts))
    for i, row in each.rows { check_outlay(row.outlay, listed[i..i + 1]) }
    check_outlay(each.total, periods[at])
  }

  check_outlay(found.total, periods.flat_map(each => each))
}

test "each quarter is paid as the model says" (
  sketch: AlbumSketch,
  proposals: List<ExceptionSketch>,
  past: HistorySketch,
) {
  var entry = sketch.entry()
  negotiate(edit entry, proposals)
  past.add_terms(edit entry)
  album = Album.new(entry)
  rows = past.rows()
  periods = entry.editions.map(edition => periods_of(entry, edition, rows))

  for step, quarter in sketches.history_quarters() {
    if periods.find_where(each => each.size <= step) is some(at) {
      (name, first_bad) = (entry.editions[at].name, sketches.history_quarters()[periods[at].size])
      expect Ledger.settle_quarter(album, rows, quarter) fails SaleProblem.too_many_returns(
        name, first_bad,
      )
      continue
    }

    settled = Ledger.settle_quarter(album, rows, quarter)
    expect settled.quarter == quarter and settled.accounts.size == entry.editions.size
    for at, edition in entry.editions {
      check_quarter(settled.accounts[at], periods[at][step], edition)
    }

    check_publisher_totals(settled, periods.flat_map(each => each[step].lots))
    check_history(History.up_to(album, rows, quarter), periods.map(each => copy each[..step + 1]))
  }
}
