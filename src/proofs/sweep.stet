part of sweep

// `after` is `before` with one more wakeup, which starts last.
spec fn is_extended(
  before: [Wakeup],
  after: [Wakeup],
  next: Wakeup,
  extra_ms: Int,
  length: Int,
) -> Bool {
  last_release(after, extra_ms) == max(last_release(before, extra_ms), next.end + extra_ms)
    and held_ms(after, extra_ms, length)
      == held_ms(before, extra_ms, length)
        + max(next.end + extra_ms - max(next.start, last_release(before, extra_ms)), 0)
}

proof fn next_in_order(wakeups: [Wakeup], at: Int, extra_ms: Int, length: Int) {
  require 0 <= at < wakeups.size, extra_ms >= 0, wakeups[at].end + extra_ms <= length
  require every earlier in 0..at { wakeups[earlier].start <= wakeups[at].start }
  claim is_extended(wakeups[..at], wakeups[..at + 1], wakeups[at], extra_ms, length)

  drain.one_more_wakeup(wakeups[..at], wakeups[at], extra_ms, length)
}

spec fn is_next_without(
  wakeups: [Wakeup],
  at: Int,
  extra_ms: Int,
  length: Int,
  groups: [Size],
  group: Int,
) -> Bool {
  require 0 <= at < wakeups.size

  before = without(wakeups[..at], groups, group)
  after = without(wakeups[..at + 1], groups, group)
  if groups.get(at) == group {
    after == before
  } else {
    is_extended(before, after, wakeups[at], extra_ms, length)
  }
}

proof fn next_without(
  wakeups: [Wakeup],
  at: Int,
  extra_ms: Int,
  length: Int,
  groups: [Size],
  group: Int,
) {
  require 0 <= at < wakeups.size, extra_ms >= 0, wakeups[at].end + extra_ms <= length
  require every earlier in 0..at { wakeups[earlier].start <= wakeups[at].start }
  claim is_next_without(wakeups, at, extra_ms, length, groups, group)

  drain.one_more_wakeup(without(wakeups[..at], groups, group), wakeups[at], extra_ms, length)
}

// Once all the wakeups have started, all that's left is the time until the last one lets go.
proof fn held_after(wakeups: [Wakeup], extra_ms: Int, ms: Int, later: Int) {
  require 0 <= ms <= later, every wakeup in wakeups { wakeup.start <= ms }
  claim held_ms(wakeups, extra_ms, later)
    == held_ms(wakeups, extra_ms, ms) + max(min(last_release(wakeups, extra_ms), later) - ms, 0)
  decreases later

  if later > ms { held_after(wakeups, extra_ms, ms, later - 1) }
}

proof fn bounds_without(
  wakeups: [Wakeup],
  groups: [Size],
  group: Int,
  extra_ms: Int,
  ms: Int,
  length: Int,
) {
  require length >= 0,
    every wakeup in wakeups { wakeup.start <= ms and wakeup.end + extra_ms <= length }
  claim every wakeup in without(wakeups, groups, group) { wakeup.start <= ms }
  claim last_release(without(wakeups, groups, group), extra_ms) <= length

  if wakeups.size > 0 {
    bounds_without(wakeups[..wakeups.size - 1], groups, group, extra_ms, ms, length)
  }
}

// The first `done` wakeups are those that have started by `ms`.
proof fn held_so_far(
  wakeups: [Wakeup],
  done: Int,
  extra_ms: Int,
  length: Int,
  groups: [Size],
  group: Int,
  ms: Int,
) {
  require drain.is_in_order(wakeups, extra_ms, length), 0 <= done <= wakeups.size, 0 <= ms <= length
  require done == 0 or wakeups[done - 1].start <= ms
  require done == wakeups.size or wakeups[done].start > ms

  spec started = without(wakeups[..done], groups, group)
  claim held_ms(without(wakeups, groups, group), extra_ms, ms)
    == held_ms(started, extra_ms, length) - max(last_release(started, extra_ms) - ms, 0)

  bounds_without(wakeups[..done], groups, group, extra_ms, ms, length)
  held_after(started, extra_ms, ms, length)
}
