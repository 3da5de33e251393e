part of savings

pub proof fn held_without(wakeups: [Wakeup], groups: [Size], group: Int, extra_ms: Int, ms: Int) {
  claim is_held(without(wakeups, groups, group), extra_ms, ms) == any at, wakeup in wakeups {
    groups.get(at) != group and wakeup.start <= ms < wakeup.end + extra_ms
  }

  if wakeups.size > 0 {
    held_without(wakeups[..wakeups.size - 1], groups, group, extra_ms, ms)
  }
}

// Whoever covers a wakeup's last millisecond also lingers for at least as long as it would.
proof fn covered_layer(wakeups: [Wakeup], groups: [Size], group: Int, extra_ms: Int, ms: Int) {
  require extra_ms >= 0
  require every at, wakeup in wakeups {
    if groups.get(at) == group {
      every run in wakeup.start..wakeup.end { is_run_by_another(wakeups, groups, group, run) }
    }
  }

  claim is_held(without(wakeups, groups, group), extra_ms, ms) == is_held(wakeups, extra_ms, ms)

  held_without(wakeups, groups, group, extra_ms, ms)
}
