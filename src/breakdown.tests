import ./testing/model { Draws, Requests }

fn every_row(accounts: Ledger, place: Place, wait: Wait = waiting.off) -> List<Row> {
  rows_in(accounts, place, wait).flat_map(row => [row] + every_row(accounts, row.place, wait))
}

test "each row saves what a second run without it would" (draws: [Draws; 3], requests: Requests) {
  accounts = Ledger.new(model.trace_of(draws, requests))
  for row in every_row(accounts, :watch) {
    group = model.positions(accounts.trace, requests, row.place)
    rest = model.watch_energy(draws, requests, at => not group.has(at))
    expect row.figures.saving == accounts.total - rest
    expect 0 <= row.figures.saving <= row.figures.share
    expect figures_of(accounts, row.place, waiting.off) == row.figures
  }
}

test "each row gains what a second run with it alone moved would" (
  draws: [Draws; 3],
  requests: Requests,
  wait: model.Start,
) {
  accounts = Ledger.new(model.trace_of(draws, requests))
  for row in every_row(accounts, :watch, wait) {
    group = model.positions(accounts.trace, requests, row.place)
    expect row.figures.gain == model.gain(draws, requests, group, wait)
    expect figures_of(accounts, row.place, wait) == row.figures
  }
}

test "the rows inside a row add up to it" (draws: [Draws; 3], requests: Requests) {
  accounts = Ledger.new(model.trace_of(draws, requests))
  expect rows_in(accounts, :watch, waiting.off).sum(row => row.figures.share) + accounts.idle
    == accounts.total
  for row in every_row(accounts, :watch) {
    if row.place is :wakeup(_, _) { continue }
    inner = rows_in(accounts, row.place, waiting.off)
    expect inner.sum(each => each.figures.share) == row.figures.share
    expect inner.sum(each => each.figures.wakeups) == row.figures.wakeups
    expect inner.all(each => each.place.parent(accounts.trace) == row.place)
  }
}

test "every request has a row of its own" (draws: [Draws; 3], requests: Requests) {
  accounts = Ledger.new(model.trace_of(draws, requests))
  rows = every_row(accounts, :watch).filter(row => row.place is :wakeup(_, _))
  groups = rows.map(row => model.positions(accounts.trace, requests, row.place))
  for position in 0..requests.size { expect groups.count(group => group.has(position)) == 1 }
}
