import ./testing/examples
import ./testing/model

// Each span is a start, an end and one of three groups.
fn savings_of(spans: [(Int, Int, Size)]) -> List<Int> {
  wakeups = spans.map(((start, end, task)) => Wakeup { start, end, task, line: 0 })
  by_group(
    Component { name: "radio", power: examples.radio, wakeups },
    100,
    spans.map(span => span.2),
    3,
  )
}

test "a wakeup by itself saves its run and its lingering, but not the idle draw" {
  expect savings_of([(0, 10, 0)]) == [10 * 100 + 5 * 10, 0, 0]
}

test "a wakeup that others cover between them saves nothing" {
  expect savings_of([(0, 10, 0), (5, 15, 1), (10, 15, 2)])[1] == 0
}

test "twins save nothing apart, and everything together" {
  expect savings_of([(0, 10, 0), (0, 10, 1)]) == [0, 0, 0]
  expect savings_of([(0, 10, 0), (0, 10, 0)]) == [1050, 0, 0]
}

test "a wakeup during another's lingering saves only what it adds" {
  // Without the second, the radio would linger from 10 to 15. With it, it's awake until 18.
  expect savings_of([(0, 10, 0), (12, 13, 1)])[1] == 1 * 90 + 3 * 10
}

test "savings match a second run without the group" (draws: model.Draws, requests: model.Requests) {
  component = model.component_of(draws.power(), requests)
  groups = component.wakeups.map(wakeup => wakeup.task)
  total = model.energy(component.power, component.wakeups, model.long_enough)
  for group, saved in by_group(component, model.long_enough, groups, 3) {
    rest = component.wakeups.filter(wakeup => wakeup.task != group)
    expect saved == total - model.energy(component.power, rest, model.long_enough)
  }
}
