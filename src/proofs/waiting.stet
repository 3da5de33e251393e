part of waiting

spec fn are_in_order(wakeups: [Wakeup]) -> Bool {
  every at in 1..wakeups.size { wakeups[at - 1].start <= wakeups[at].start }
}

// Whether a run begins at `from`, and the earlier requests outside its group end by `busy_until`.
spec fn is_start_of_run(wakeups: [Wakeup], groups: [Size], from: Int, busy_until: Int) -> Bool {
  0 <= from < wakeups.size == groups.size
    and are_in_order(wakeups)
    and (from == 0 or groups[from - 1] != groups[from])
    and (every at in 0..from { groups[at] == groups[from] or wakeups[at].end <= busy_until })
    and (busy_until == 0
      or any at in 0..from { groups[at] != groups[from] and wakeups[at].end == busy_until })
}

proof fn busy_before_run(wakeups: [Wakeup], groups: [Size], from: Int) {
  require 0 <= from < wakeups.size == groups.size, are_in_order(wakeups)
  require from == 0 or groups[from - 1] != groups[from]
  claim is_start_of_run(
    wakeups,
    groups,
    from,
    drain.last_release(drain.without(wakeups[..from], groups, groups[from]), 0),
  )

  last_end(wakeups, groups, groups[from], from)
}

proof fn last_end(wakeups: [Wakeup], groups: [Size], group: Int, done: Int) {
  require 0 <= done <= wakeups.size == groups.size

  spec last = drain.last_release(drain.without(wakeups[..done], groups, group), 0)
  claim every at in 0..done { groups[at] == group or wakeups[at].end <= last }
  claim last == 0 or any at in 0..done { groups[at] != group and wakeups[at].end == last }

  if done > 0 { last_end(wakeups, groups, group, done - 1) }
}

// The same, in terms of the group, for a run that goes up to `to`.
spec fn is_run(group: Group, from: Int, to: Int, busy_until: Int) -> Bool {
  Group { wakeups, is_member, .. } = group
  0 <= from < to <= wakeups.size == is_member.size
    and are_in_order(wakeups)
    and (every at in from..to { is_member[at] })
    and (from == 0 or not is_member[from - 1])
    and (to == wakeups.size or not is_member[to])
    and (every at in 0..from { is_member[at] or wakeups[at].end <= busy_until })
    and (busy_until == 0
      or any at in 0..from { not is_member[at] and wakeups[at].end == busy_until })
}

spec fn can_join(group: Group, at: Int, to: Int) -> Bool {
  group.wakeups.get(at) is some(wakeup)
    and group.wakeups.get(to) is some(next)
    and next.start - wakeup.start <= group.wait
}

// Within a run, only `busy_until` and the request after the run decide which rule applies.
proof fn in_run(group: Group, from: Int, to: Int, busy_until: Int, at: Int) {
  require is_run(group, from, to, busy_until), from <= at < to

  spec start = group.wakeups[at].start
  claim if start < busy_until { group.moved(start) == start }
  claim if start >= busy_until and can_join(group, at, to) {
    group.moved(start) == group.wakeups[to].start
  }

  claim group.is_batched(start) == (start >= busy_until and not can_join(group, at, to))
}

// Whether the batches of the run's wakeups before `at` have all closed by its start.
spec fn are_closed(group: Group, from: Int, at: Int) -> Bool {
  0 <= from <= at < group.wakeups.size and every earlier in from..at {
    start = group.wakeups[earlier].start
    not group.is_batched(start) or group.batch_closes(start) < group.wakeups[at].start
  }
}

// A batch closes at the same time, whichever of its moments is asked.
proof fn batch_stays_open(group: Group, earliest: Int, ms: Int) {
  require 0 <= earliest <= ms <= earliest + group.wait,
    group.batch_closes(earliest) == earliest + group.wait
  claim group.batch_closes(ms) == earliest + group.wait
  decreases ms

  if ms > earliest { batch_stays_open(group, earliest, ms - 1) }
}

proof fn closes_as_at_earliest(group: Group, ms: Int) {
  spec closes = group.batch_closes(ms)
  claim closes == -1 or group.batch_closes(closes - group.wait) == closes

  if ms >= 0 { closes_as_at_earliest(group, ms - 1) }
}

// No batch from before the run is still open, since its earliest would have joined the request
// before the run.
proof fn opens_batch(group: Group, from: Int, to: Int, busy_until: Int, at: Int) {
  require is_run(group, from, to, busy_until), from <= at < to, are_closed(group, from, at)

  spec start = group.wakeups[at].start

  require group.is_batched(start)

  claim group.batch_closes(start) == start + group.wait

  closes_as_at_earliest(group, start - 1)
  closes = group.batch_closes(start - 1)
  prove every earlier, wakeup in group.wakeups {
    if wakeup.start == closes - group.wait and closes >= start { false }
  } by {
    prove earlier < at
    prove if earlier < from { wakeup.start <= group.wakeups[from - 1].start <= start }
  }
}

// The wakeups from `at` up to `end` make one batch.
proof fn one_batch(group: Group, from: Int, to: Int, busy_until: Int, at: Int, end: Int) {
  require is_run(group, from, to, busy_until), from <= at < end <= to, are_closed(group, from, at)

  spec wakeups = group.wakeups
  spec closes = wakeups[at].start + group.wait

  require busy_until <= wakeups[at].start
  require wakeups[end - 1].start <= closes and not can_join(group, end - 1, to)
  require end == to or wakeups[end].start > closes or can_join(group, end, to)

  claim every each in at..end { group.moved(wakeups[each].start) == wakeups[end - 1].start }
  claim if end < to and not can_join(group, end, to) { are_closed(group, from, end) }

  prove every each in from..to {
    group.is_batched(wakeups[each].start)
      == (wakeups[each].start >= busy_until and not can_join(group, each, to))
  } by {
    in_run(group, from, to, busy_until, each)
  }

  opens_batch(group, from, to, busy_until, at)
  prove every each in at..end { group.batch_closes(wakeups[each].start) == closes } by {
    batch_stays_open(group, wakeups[at].start, wakeups[each].start)
  }

  prove group.is_batched(wakeups[end - 1].start)
  prove every later in end..wakeups.size {
    wakeups[later].start > closes or not group.is_batched(wakeups[later].start)
  }

  prove group.last_batched(closes) == wakeups[end - 1].start
}
