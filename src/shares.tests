import ./power { Power }
import ./savings
import ./testing/examples
import ./testing/model

fn shares_of(power: Power, spans: [(Int, Int)]) -> List<Int> {
  wakeups = spans.map(((start, end)) => Wakeup { start, end, task: 0, line: 0 })
  by_wakeup(Component { name: "radio", power, wakeups }, 100)
}

test "a wakeup by itself pays for its run and its lingering, above idle" {
  expect shares_of(examples.radio, [(0, 10), (50, 51)]) == [1050, 150]
}

test "twins pay half each" {
  expect shares_of(examples.radio, [(0, 10), (0, 10)]) == [525, 525]
}

test "a covered wakeup still pays its part" {
  // They split the upper layer from 10 to 20, and the lower one from 10 to 25.
  covered = 90 * 10 / 2 + 10 * 15 / 2
  expect shares_of(examples.radio, [(0, 40), (10, 20)]) == [4050 - covered, covered]
}

test "the odd nanojoule goes to the wakeup that stays longest" {
  screen = Power { idle: 0, lingering: 0, active: 7, linger_ms: 0 }
  expect shares_of(screen, [(0, 1), (0, 1), (0, 2)]) == [2, 2, 3 + 7]
}

// This is the example in NOTES.md. An exact split would charge it 126,320.5 nJ.
test "a long request collects the odd nanojoules of all the short ones that it outlasts" {
  sensor = Power { idle: 20, lingering: 20, active: 4500, linger_ms: 0 }
  long = Wakeup { start: 0, end: 2100, task: 0, line: 0 }
  short = List.filled_by(2000, start => Wakeup { start, end: start + 100, task: 1, line: 0 })
  component = Component { name: "heart sensor", power: sensor, wakeups: [long] + short }
  expect by_wakeup(component, 2100)[0] == 198_866
}

// The Shapley value by its definition: what a wakeup adds to those before it, averaged over every
// order in which they could have been added.
fn fair_share(component: Component, at: Size) -> Int {
  count = component.wakeups.size
  var sum = 0
  for subset in 0..1 << count {
    if ((subset >> at) & 1) == 1 { continue }
    var before = List<Wakeup>()
    for other, wakeup in component.wakeups {
      if ((subset >> other) & 1) == 1 { before.push(wakeup) }
    }

    added = model.energy(component.power, before + [component.wakeups[at]], model.long_enough)
      - model.energy(component.power, before, model.long_enough)
    sum += added * factorial(before.size) * factorial(count - before.size - 1)
  }

  sum / factorial(count)
}

fn factorial(n: Int) -> Int {
  if n <= 1 { 1 } else { n * factorial(n - 1) }
}

test "shares are the Shapley values" (draws: model.Draws, requests: model.Requests) {
  // Up to five holders divide a multiple of 60 with nothing left over.
  small = draws.power()
  power = Power {
    ..small,
    idle: small.idle * 60,
    lingering: small.lingering * 60,
    active: small.active * 60,
  }

  component = model.component_of(power, requests.first_items(5))
  for at, share in by_wakeup(component, model.long_enough) {
    expect share == fair_share(component, at)
  }
}

test "shares and idle drain add up to the total" (draws: model.Draws, requests: model.Requests) {
  component = model.component_of(draws.power(), requests)
  expect by_wakeup(component, model.long_enough).sum() + component.power.idle * model.long_enough
    == model.energy(component.power, component.wakeups, model.long_enough)
}

test "no group saves more than its share" (draws: model.Draws, requests: model.Requests) {
  component = model.component_of(draws.power(), requests)
  groups = component.wakeups.map(wakeup => wakeup.task)
  var group_shares = [0; 3]
  for at, share in by_wakeup(component, model.long_enough) {
    expect share >= 0
    group_shares[groups[at]] += share
  }

  for group, saved in savings.by_group(component, model.long_enough, groups, 3) {
    expect saved <= group_shares[group]
  }
}
