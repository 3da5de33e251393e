import ./testing/model { Request, Requests }
import ./power { Power }

// Each span is a start, an end and a group.
fn starts_of(spans: [(Int, Int, Size)], wait: Wait) -> List<Int> {
  wakeups = spans.map(((start, end, task)) => Wakeup { start, end, task, line: 0 })
  starts(wakeups, model.long_enough, spans.map(span => span.2), 3, wait)
}

test "a wakeup stays while another group's request is running, but not once that has ended" {
  expect starts_of([(0, 10, 0), (9, 11, 1), (15, 16, 2)], 9)[1] == 9
  expect starts_of([(0, 10, 0), (10, 11, 1), (15, 16, 2)], 9)[1] == 15
}

test "wakeups of different groups that start together stay, whichever comes first" {
  expect starts_of([(0, 1, 0), (0, 2, 1), (5, 6, 2)], 9) == [0, 0, 5]
}

test "a request of its own group doesn't make it stay" {
  expect starts_of([(0, 10, 0), (3, 4, 0), (5, 6, 1)], 9) == [5, 5, 5]
}

test "it joins the first request that's no more than the wait away" {
  spans: List<(Int, Int, Size)> = [(0, 1, 0), (5, 6, 1), (7, 8, 2)]
  expect starts_of(spans, 4)[0] == 0 and starts_of(spans, each(5, 7))[0] == 5
}

test "the rest start with the last of their batch, which is measured from its earliest" {
  expect starts_of([(0, 1, 0), (3, 4, 0), (5, 6, 0), (6, 7, 0), (9, 10, 0)], 5) == [5, 5, 5, 9, 9]
}

test "a wakeup that joins another group's request isn't part of a batch" {
  expect starts_of([(0, 1, 0), (2, 3, 0), (4, 5, 0), (9, 10, 1)], 5) == [2, 2, 9, 9]
}

test "each group moves as the model's does, and no wakeup is early or too late" (
  requests: Requests,
  wait: model.Start,
) {
  // The second trace is a sparse one, in which most wakeups are batched.
  is_sparse = each(false, true)
  in_order = requests.sorted_by(request => request.start).map(request => {
    Request { ..request, component: 0, length: if is_sparse { 1 } else { request.length } }
  })

  wakeups =
    model.component_of(Power { idle: 0, lingering: 0, active: 1, linger_ms: 0 }, in_order).wakeups
  groups: List<Size> = wakeups.map(wakeup => if is_sparse { wakeup.task / 2 } else { wakeup.task })
  for at, start in starts(wakeups, model.long_enough, groups, 3, wait) {
    members = model.in_time_order(in_order).filter(other => groups[other] == groups[at])
    expect start == model.starts_after_waiting(in_order, members, wait)[at]
    expect wakeups[at].start <= start <= wakeups[at].start + wait
  }
}
