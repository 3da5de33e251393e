part of savings

pub proof fn held_without(wakeups: [Wakeup], groups: [Size], group: Int, extra_ms: Int, ms: Int) {
  claim is_held(without(wakeups, groups, group), extra_ms, ms) == any at, wakeup in wakeups {
    groups.get(at) != group and wakeup.start <= ms < wakeup.end + extra_ms
  }

  if wakeups.size > 0 {
    held_without(wakeups[..wakeups.size - 1], groups, group, extra_ms, ms)
  }
}

// Whether a wakeup from outside the group is running at this moment.
pub spec fn is_run_by_another(wakeups: [Wakeup], groups: [Size], group: Int, ms: Int) -> Bool {
  any at, other in wakeups { groups.get(at) != group and other.start <= ms < other.end }
}

// Whoever covers a wakeup's last millisecond also lingers for at least as long as it would.
proof fn covered_layer(wakeups: [Wakeup], groups: [Size], group: Int, extra_ms: Int, ms: Int) {
  require extra_ms >= 0
  require every at, wakeup in wakeups {
    if groups.get(at) == group {
      every run in wakeup.start..wakeup.end { is_run_by_another(wakeups, groups, group, run) }
    }
  }

  claim is_held(without(wakeups, groups, group), extra_ms, ms) == is_held(wakeups, extra_ms, ms)

  held_without(wakeups, groups, group, extra_ms, ms)
}

// A request, or a group of them, that's entirely covered by other requests shows no saving.
pub proof fn covered_saves_nothing(component: Component, length: Int, groups: [Size], group: Int) {
  require every at, wakeup in component.wakeups {
    if groups.get(at) == group {
      every ms in wakeup.start..wakeup.end {
        is_run_by_another(component.wakeups, groups, group, ms)
      }
    }
  }

  claim drain.saving(component, length, groups, group) == 0

  if length > 0 {
    covered_saves_nothing(component, length - 1, groups, group)
    covered_layer(component.wakeups, groups, group, 0, length - 1)
    covered_layer(component.wakeups, groups, group, component.power.linger_ms, length - 1)
  }
}

// Removing requests never costs energy.
pub proof fn never_negative(component: Component, length: Int, groups: [Size], group: Int) {
  claim drain.saving(component, length, groups, group) >= 0

  if length > 0 {
    never_negative(component, length - 1, groups, group)
    held_without(component.wakeups, groups, group, 0, length - 1)
    held_without(component.wakeups, groups, group, component.power.linger_ms, length - 1)
  }
}
