// What it would save if a group of wakeups vanished.
part proofs/savings

import ./drain { held_ms, is_held, without }
import ./sweep { Sweep }
import ./trace { Component, Wakeup }

// `groups` puts each of the component's wakeups in one of `count` groups. Returns, for each group,
// the nanojoules that would be saved if it alone vanished.
pub fn by_group(component: Component, length: Int, groups: [Size], count: Size) -> List<Int> {
  proved require drain.is_in_order(component.wakeups, component.power.linger_ms, length)
  claim result.size == count
  claim every group in 0..count {
    result[group] == drain.saving(component, length, groups, group)
  }

  lower = drain.lower_layer(component.power)
  upper = drain.upper_layer(component.power)
  lower_ms = time_alone(component.wakeups, lower.extra_ms, length, groups, count)
  upper_ms = time_alone(component.wakeups, upper.extra_ms, length, groups, count)
  prove every group in 0..count {
    drain.saving(component, length, groups, group)
      == lower.microwatts * lower_ms[group] + upper.microwatts * upper_ms[group]
  } by {
    drain.layers_add_up(component.power, component.wakeups, length)

    // The idle draw is the same without the group, so it cancels out.
    drain.layers_add_up(component.power, without(component.wakeups, groups, group), length)
  }

  List.filled_by(
    count,
    group => lower.microwatts * lower_ms[group] + upper.microwatts * upper_ms[group],
  )
}

// Returns the milliseconds for which each group is the only one that holds a layer.
fn time_alone(
  wakeups: [Wakeup],
  extra_ms: Int,
  length: Int,
  groups: [Size],
  count: Size,
) -> List<Int> {
  require extra_ms >= 0, groups.size == wakeups.size
  proved require drain.is_in_order(wakeups, extra_ms, length)
  claim result.size == count
  claim every group in 0..count {
    result[group]
      == held_ms(wakeups, extra_ms, length)
        - held_ms(without(wakeups, groups, group), extra_ms, length)
  }

  var holders = Sweep.new(wakeups, extra_ms, length, groups, count)
  while holders.done < wakeups.size { holders.take_next() }
  holders.alone
}
