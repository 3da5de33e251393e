part of sweep

// `after` is `before` with one more wakeup, which starts last.
spec fn is_extended(
  before: [Wakeup],
  after: [Wakeup],
  next: Wakeup,
  extra_ms: Int,
  length: Int,
) -> Bool {
  last_release(after, extra_ms) == max(last_release(before, extra_ms), next.end + extra_ms)
    and held_ms(after, extra_ms, length)
      == held_ms(before, extra_ms, length)
        + max(next.end + extra_ms - max(next.start, last_release(before, extra_ms)), 0)
}

proof fn next_in_order(wakeups: [Wakeup], at: Int, extra_ms: Int, length: Int) {
  require 0 <= at < wakeups.size, extra_ms >= 0, wakeups[at].end + extra_ms <= length
  require every earlier in 0..at { wakeups[earlier].start <= wakeups[at].start }
  claim is_extended(wakeups[..at], wakeups[..at + 1], wakeups[at], extra_ms, length)

  drain.one_more_wakeup(wakeups[..at], wakeups[at], extra_ms, length)
}

spec fn is_next_without(
  wakeups: [Wakeup],
  at: Int,
  extra_ms: Int,
  length: Int,
  groups: [Size],
  group: Int,
) -> Bool {
  require 0 <= at < wakeups.size

  before = without(wakeups[..at], groups, group)
  after = without(wakeups[..at + 1], groups, group)
  if groups.get(at) == group {
    after == before
  } else {
    is_extended(before, after, wakeups[at], extra_ms, length)
  }
}

proof fn next_without(
  wakeups: [Wakeup],
  at: Int,
  extra_ms: Int,
  length: Int,
  groups: [Size],
  group: Int,
) {
  require 0 <= at < wakeups.size, extra_ms >= 0, wakeups[at].end + extra_ms <= length
  require every earlier in 0..at { wakeups[earlier].start <= wakeups[at].start }
  claim is_next_without(wakeups, at, extra_ms, length, groups, group)

  drain.one_more_wakeup(without(wakeups[..at], groups, group), wakeups[at], extra_ms, length)
}
