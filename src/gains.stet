// What it would gain if a group of wakeups waited. That's the group's saving, less what it would
// cost to make its requests again at their new times.
part proofs/gains

import ./drain { held_ms, without }
import ./power { Power }
import ./savings
import ./sweep { Sweep }
import ./trace { Component, Wakeup }
import ./waiting { Group, Wait }

// How much less is drawn once a group has moved. Nothing moves by more than the wait, so all is
// over by that long after the trace's `length`. The idle draw is the same either way.
pub spec fn gain(power: Power, length: Int, group: Group) -> Int {
  drain.energy(power, group.wakeups, length + group.wait)
    - drain.energy_from(power, group.wakeups, group.starts(), length + group.wait)
}

// `groups` has the group of each of the component's wakeups, and `saved` has each group's saving.
// Returns, for each group, the nanojoules that would be gained if it alone waited.
pub fn by_group(
  component: Component,
  length: Int,
  groups: [Size],
  saved: [Int],
  wait: Wait,
) -> List<Int> {
  require groups.size == component.wakeups.size
  proved require drain.is_in_order(component.wakeups, component.power.linger_ms, length)
  proved require every group, saving in saved {
    saving == drain.saving(component, length, groups, group)
  }

  claim result.size == saved.size
  claim every group, gained in result {
    gained
      == gain(component.power, length, waiting.group_of(component.wakeups, groups, group, wait))
  }

  count = saved.size
  if wait == waiting.off {
    prove every group in 0..count {
      gain(component.power, length, waiting.group_of(component.wakeups, groups, group, wait)) == 0
    } by {
      nothing_moves(
        component.power,
        length,
        waiting.group_of(component.wakeups, groups, group, wait),
      )
    }

    return List.filled(count, 0)
  }

  starts = waiting.starts(component.wakeups, length, groups, count, wait)
  lower = drain.lower_layer(component.power)
  upper = drain.upper_layer(component.power)
  lower_ms = time_added(component.wakeups, starts, lower.extra_ms, length, groups, count)
  upper_ms = time_added(component.wakeups, starts, upper.extra_ms, length, groups, count)
  prove every group in 0..count {
    gain(component.power, length, waiting.group_of(component.wakeups, groups, group, wait))
      == saved[group] - lower.microwatts * lower_ms[group] - upper.microwatts * upper_ms[group]
  } by {
    saving_less_cost(component, length, groups, group, wait, starts)
  }

  List.filled_by(count, group => {
    Int(saved[group] - lower.microwatts * lower_ms[group] - upper.microwatts * upper_ms[group])
  })
}

// Where a group's moved wakeups begin or stop holding a layer.
data Edge { ms: Int, group: Size, is_end: Bool }

// Returns the milliseconds for which each group, once it has moved, is the only one that holds a
// layer. It may do so past the trace's end, and so past the last time that an Int can hold.
fn time_added(
  wakeups: [Wakeup],
  starts: [Int],
  extra_ms: Int,
  length: Int,
  groups: [Size],
  count: Size,
) -> List<i128> {
  require extra_ms >= 0, groups.size == wakeups.size, starts.size == wakeups.size
  proved require drain.is_in_order(wakeups, extra_ms, length)
  claim result.size == count
  claim every group, ms in result {
    ms == added_ms(Moved { wakeups, starts, groups, group, extra_ms }, wakeups.size)
  }

  var added = List.filled(count, i128(0)), counted_until = List.filled(count, i128(0))
  var edges = List<Edge>()
  for at, wakeup in wakeups {
    invariant every edge in edges { 0 <= edge.ms <= length }
    invariant every each in 0..count {
      counted_until[each]
        == last_release(Moved { wakeups, starts, groups, group: each, extra_ms }, at)
    }

    invariant every each in 0..count {
      added[each] + edges.sum(edge => edge.amount(wakeups, groups, extra_ms, each))
        == added_ms(Moved { wakeups, starts, groups, group: each, extra_ms }, at)
    }

    group = groups[at]
    from = max(i128(starts[at]), counted_until[group])
    to = i128(starts[at]) + (wakeup.end - wakeup.start) + extra_ms
    if from < to {
      added[group] += to - from
      counted_until[group] = to

      // Nobody else holds it past the trace's end.
      proof idle_after_end(wakeups, groups, group, extra_ms, length, from)
      proof idle_after_end(wakeups, groups, group, extra_ms, length, to)
      edges.push(Edge { ms: Int(min(from, length)), group, is_end: false })
      edges.push(Edge { ms: Int(min(to, length)), group, is_end: true })
    }
  }

  // Take off the time for which others hold it anyway.
  edges.sort_by_int(edge => edge.ms)
  var holders = Sweep.new(wakeups, extra_ms, length, groups, count)
  for done, edge in edges {
    invariant added.size == count and (done == edges.size or holders.has_not_passed(edges[done].ms))
    invariant every each in 0..count {
      added[each] + edges[done..].sum(rest => rest.amount(wakeups, groups, extra_ms, each))
        == added_ms(Moved { wakeups, starts, groups, group: each, extra_ms }, wakeups.size)
    }

    held = holders.held_by_others(edge.group, edge.ms)
    added[edge.group] += if edge.is_end { -held } else { held }
  }

  added
}
