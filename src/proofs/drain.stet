part of drain

pub spec fn is_held(wakeups: [Wakeup], extra_ms: Int, ms: Int) -> Bool {
  any wakeup in wakeups { wakeup.start <= ms < wakeup.end + extra_ms }
}

pub spec fn held_ms(wakeups: [Wakeup], extra_ms: Int, length: Int) -> Int {
  if length <= 0 { return 0 }
  held_ms(wakeups, extra_ms, length - 1)
    + if is_held(wakeups, extra_ms, length - 1) { 1 } else { 0 }
}

// When the last of the wakeups lets go.
pub spec fn last_release(wakeups: [Wakeup], extra_ms: Int) -> Int {
  last = wakeups.last() else return 0
  max(last_release(wakeups[..wakeups.size - 1], extra_ms), last.end + extra_ms)
}

pub proof fn energy_is_bounded(power: Power, wakeups: [Wakeup], length: Int) {
  require length >= 0
  claim power.idle * length <= energy(power, wakeups, length) <= power.active * length
}

pub proof fn layers_add_up(power: Power, wakeups: [Wakeup], length: Int) {
  require length >= 0
  claim energy(power, wakeups, length)
    == power.idle * length
      + (power.lingering - power.idle) * held_ms(wakeups, power.linger_ms, length)
      + (power.active - power.lingering) * held_ms(wakeups, 0, length)

  if length > 0 { layers_add_up(power, wakeups, length - 1) }
}

// Once all the wakeups have started, a layer is held without a break until the last one lets go.
proof fn held_until_last_release(wakeups: [Wakeup], extra_ms: Int, ms: Int) {
  require ms >= 0, every wakeup in wakeups { wakeup.start <= ms }
  claim is_held(wakeups, extra_ms, ms) == (ms < last_release(wakeups, extra_ms))

  if wakeups.size > 0 {
    held_until_last_release(wakeups[..wakeups.size - 1], extra_ms, ms)
  }
}

// So a wakeup that starts last adds only the time by which it outlasts the others.
pub proof fn one_more_wakeup(wakeups: [Wakeup], next: Wakeup, extra_ms: Int, length: Int) {
  require extra_ms >= 0, every wakeup in wakeups { wakeup.start <= next.start }
  claim held_ms(wakeups + [next], extra_ms, length)
    == held_ms(wakeups, extra_ms, length)
      + max(min(next.end + extra_ms, length) - max(next.start, last_release(wakeups, extra_ms)), 0)

  if length > 0 {
    one_more_wakeup(wakeups, next, extra_ms, length - 1)
    if length > next.start { held_until_last_release(wakeups, extra_ms, length - 1) }
  }
}
