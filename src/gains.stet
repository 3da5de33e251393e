// What it would gain if a group of wakeups waited. That's the group's saving, less what it would
// cost to make its requests again at their new times.
import ./drain
import ./sweep { Sweep }
import ./trace { Component, Wakeup }
import ./waiting { Wait }

// `groups` puts each of the component's wakeups in one of `count` groups, and `saved` has each
// group's saving. Returns, for each group, the nanojoules that would be gained if it alone waited.
pub fn by_group(
  component: Component,
  length: Int,
  groups: [Size],
  saved: [Int],
  wait: Wait,
) -> List<Int> {
  count = saved.size
  if wait == waiting.off { return List.filled(count, 0) }

  starts = waiting.starts(component.wakeups, groups, wait)
  lower = drain.lower_layer(component.power)
  upper = drain.upper_layer(component.power)
  lower_ms = time_added(component.wakeups, starts, lower.extra_ms, length, groups, count)
  upper_ms = time_added(component.wakeups, starts, upper.extra_ms, length, groups, count)
  List.filled_by(count, group => {
    Int(saved[group] - lower.microwatts * lower_ms[group] - upper.microwatts * upper_ms[group])
  })
}

// Where a group's moved wakeups begin or stop holding a layer.
data Edge { ms: Int, group: Size, is_end: Bool }

// Returns the milliseconds for which each group, once it has moved, is the only one that holds a
// layer. It may do so past the trace's end, and so past the last time that an Int can hold.
fn time_added(
  wakeups: [Wakeup],
  starts: [Int],
  extra_ms: Int,
  length: Int,
  groups: [Size],
  count: Size,
) -> List<i128> {
  var added = List.filled(count, i128(0)), counted_until = List.filled(count, i128(0))
  var edges = List<Edge>()
  for at, wakeup in wakeups {
    group = groups[at]
    from = max(i128(starts[at]), counted_until[group])
    to = i128(starts[at]) + (wakeup.end - wakeup.start) + extra_ms
    if from < to {
      added[group] += to - from
      counted_until[group] = to

      // Nobody else holds it past the trace's end.
      edges.push(Edge { ms: Int(min(from, length)), group, is_end: false })
      edges.push(Edge { ms: Int(min(to, length)), group, is_end: true })
    }
  }

  // Take off the time for which others hold it anyway.
  edges.sort_by_int(edge => edge.ms)
  var holders = Sweep.new(wakeups, extra_ms, length, groups, count)
  for edge in edges {
    held = holders.held_by_others(edge.group, edge.ms)
    added[edge.group] += if edge.is_end { -held } else { held }
  }

  added
}
