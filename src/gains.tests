import ./power { Power }
import ./savings
import ./testing/examples
import ./testing/model { Draws, Request, Requests }

// Each span is a start, an end and one of three groups.
fn gains_of(spans: [(Int, Int, Size)], wait: Wait, power: Power = examples.radio) -> List<Int> {
  wakeups = spans.map(((start, end, task)) => Wakeup { start, end, task, line: 0 })
  gains_on(Component { name: "radio", power, wakeups }, wait)
}

// A wakeup's task is its group.
fn gains_on(component: Component, wait: Wait) -> List<Int> {
  length = component.wakeups.map(wakeup => wakeup.end + component.power.linger_ms).max() else 0
  groups = component.wakeups.map(wakeup => wakeup.task)
  by_group(component, length, groups, savings.by_group(component, length, groups, 3), wait)
}

test "a wakeup that joins a longer one gains all of its saving" {
  expect gains_of([(0, 2, 0), (20, 30, 1)], 20) == [2 * 100 + 5 * 10, 0, 0]
}

test "nothing is gained if nothing moves" {
  expect gains_of([(0, 2, 0), (20, 30, 1)], each(0, 19)) == [0, 0, 0]
}

test "what's drawn past the trace's end counts" {
  expect gains_of([(0, 10, 0), (20, 22, 1)], 20)[0] == 2 * 100 + 5 * 10
}

test "waiting can cost energy" {
  // The second leaves the first to linger for 5 ms by itself, and shares just 1 ms with the third.
  expect gains_of([(0, 1, 0), (1, 7, 1), (7, 8, 2)], 6, Power {
    ..examples.radio,
    lingering: 51,
  })[1] == 100 - 5 * 50
}

test "a wakeup may move past the last time that an Int can hold" {
  end = Int.max_value() - 5
  power = Power { idle: 0, lingering: 1, active: 1, linger_ms: 5 }
  expect gains_of([(0, end, 0), (1000, 1001, 1)], 1000, power)[0] == 0
  expect gains_of([(0, 1, 1), (1, end, 0), (1000, 1001, 1)], 1000, power)[0] == -5
}

test "gains match a second run with the group moved" (
  draws: Draws,
  requests: Requests,
  wait: model.Start,
) {
  // In the second trace, most wakeups are batched.
  is_sparse = each(false, true)
  made = requests.map(request => {
    task = if is_sparse { request.task / 2 } else { request.task }
    Request { ..request, component: 0, task, length: if is_sparse { 2 } else { request.length } }
  })

  for group, gain in gains_on(model.component_of(draws.power(), made), wait) {
    members = model.in_time_order(made).filter(at => made[at].task == group)
    expect gain == model.gain([draws; 3], made, members, wait)
  }
}
