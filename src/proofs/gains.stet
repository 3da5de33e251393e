part of gains

// One layer of a component, where one group's wakeups have moved to their times in `starts`.
spec data Moved { wakeups: [Wakeup], starts: [Int], groups: [Size], group: Int, extra_ms: Int }

spec fn Moved.is_member(self, at: Int) -> Bool {
  0 <= at < min(@wakeups.size, min(@starts.size, @groups.size)) and @groups[at] == @group
}

spec fn Moved.release(self, at: Int) -> Int {
  require @is_member(at)

  @starts[at] + (@wakeups[at].end - @wakeups[at].start) + @extra_ms
}

spec fn Moved.held_by_others(self, length: Int) -> Int {
  held_ms(without(@wakeups, @groups, @group), @extra_ms, length)
}

// When the last of the members among the first `done` wakeups lets go.
spec fn last_release(moved: Moved, done: Int) -> Int {
  claim result >= 0

  if done <= 0 { return 0 }
  earlier = last_release(moved, done - 1)
  if moved.is_member(done - 1) { max(earlier, moved.release(done - 1)) } else { earlier }
}

// The time that those members add, each counted from when the earlier ones have let go.
spec fn added_ms(moved: Moved, done: Int) -> Int {
  if done <= 0 { return 0 }
  added_ms(moved, done - 1) + added_by(moved, done - 1, last_release(moved, done))
}

// What one of them adds in the first `length` milliseconds.
spec fn added_by(moved: Moved, at: Int, length: Int) -> Int {
  if not moved.is_member(at) { return 0 }
  from = max(moved.starts[at], last_release(moved, at))
  to = min(moved.release(at), length)
  if from >= to { return 0 }
  to - from - (moved.held_by_others(to) - moved.held_by_others(from))
}

spec fn Edge.amount(self, wakeups: [Wakeup], groups: [Size], extra_ms: Int, group: Int) -> Int {
  held = held_ms(without(wakeups, groups, group), extra_ms, @ms)
  if @group != group { 0 } else if @is_end { -held } else { held }
}

proof fn idle_after_end(
  wakeups: [Wakeup],
  groups: [Size],
  group: Int,
  extra_ms: Int,
  length: Int,
  ms: Int,
) {
  require drain.is_in_order(wakeups, extra_ms, length)
  claim held_ms(without(wakeups, groups, group), extra_ms, ms)
    == held_ms(without(wakeups, groups, group), extra_ms, min(ms, length))

  if ms > length {
    idle_after_end(wakeups, groups, group, extra_ms, length, ms - 1)
  }
}

spec fn is_held_by_members(moved: Moved, done: Int, ms: Int) -> Bool {
  any at in 0..done {
    moved.is_member(at) and moved.starts[at] <= ms < moved.release(at)
  }
}

// The milliseconds that are held by the members among the first `done` wakeups, and by no others.
spec fn alone_ms(moved: Moved, done: Int, length: Int) -> Int {
  claim result >= 0

  if length <= 0 { return 0 }
  others = without(moved.wakeups, moved.groups, moved.group)
  is_alone = is_held_by_members(moved, done, length - 1)
    and not drain.is_held(others, moved.extra_ms, length - 1)
  alone_ms(moved, done, length - 1) + if is_alone { 1 } else { 0 }
}

proof fn held_until_release(moved: Moved, done: Int, ms: Int) {
  require ms >= 0, every at in 0..done { not moved.is_member(at) or moved.starts[at] <= ms }
  claim is_held_by_members(moved, done, ms) == (ms < last_release(moved, done))

  if done > 0 { held_until_release(moved, done - 1, ms) }
}

spec fn Moved.is_in_order(self) -> Bool {
  every at in 1..@starts.size { @starts[at - 1] <= @starts[at] }
}

proof fn one_more(moved: Moved, at: Int, length: Int) {
  require moved.is_in_order(), at >= 0
  claim alone_ms(moved, at + 1, length) == alone_ms(moved, at, length) + added_by(moved, at, length)

  if length > 0 {
    one_more(moved, at, length - 1)
    if moved.is_member(at) and moved.starts[at] < length {
      held_until_release(moved, at, length - 1)
    }
  }
}

proof fn added_is_alone(moved: Moved, done: Int, length: Int) {
  require moved.is_in_order(), done >= 0
  require every at in 0..done { not moved.is_member(at) or moved.release(at) <= length }
  claim added_ms(moved, done) == alone_ms(moved, done, length)

  if done > 0 {
    added_is_alone(moved, done - 1, length)
    one_more(moved, done - 1, length)
  }
}

// What's drawn after the moves is what the others draw, and the layers that only members hold.
proof fn others_and_members(
  power: Power,
  wakeups: [Wakeup],
  groups: [Size],
  group: Int,
  starts: [Int],
  all_starts: [Int],
  length: Int,
) {
  require wakeups.size == groups.size == starts.size == all_starts.size
  require every at, wakeup in wakeups {
    all_starts[at] == if groups[at] == group { starts[at] } else { wakeup.start }
  }

  spec lower = Moved { wakeups, starts, groups, group, extra_ms: power.linger_ms }
  spec upper = Moved { wakeups, starts, groups, group, extra_ms: 0 }
  claim drain.energy_from(power, wakeups, all_starts, length)
    == drain.energy(power, without(wakeups, groups, group), length)
      + (power.lingering - power.idle) * alone_ms(lower, wakeups.size, length)
      + (power.active - power.lingering) * alone_ms(upper, wakeups.size, length)

  if length > 0 {
    others_and_members(power, wakeups, groups, group, starts, all_starts, length - 1)
    held_by_either(lower, all_starts, length - 1)
    held_by_either(upper, all_starts, length - 1)
  }
}

proof fn held_by_either(moved: Moved, all_starts: [Int], ms: Int) {
  spec wakeups = moved.wakeups

  require wakeups.size == moved.groups.size == moved.starts.size == all_starts.size
  require every at, wakeup in wakeups {
    all_starts[at] == if moved.groups[at] == moved.group { moved.starts[at] } else { wakeup.start }
  }

  claim drain.is_held_from(wakeups, all_starts, moved.extra_ms, ms)
    == (is_held_by_members(moved, wakeups.size, ms)
      or drain.is_held(without(wakeups, moved.groups, moved.group), moved.extra_ms, ms))
}

proof fn no_saving_after_end(
  component: Component,
  length: Int,
  groups: [Size],
  group: Int,
  later: Int,
) {
  require drain.is_in_order(component.wakeups, component.power.linger_ms, length), later >= length
  claim drain.saving(component, later, groups, group)
    == drain.saving(component, length, groups, group)
  decreases later

  if later > length {
    no_saving_after_end(component, length, groups, group, later - 1)
    savings.held_without(component.wakeups, groups, group, component.power.linger_ms, later - 1)
  }
}

proof fn saving_less_cost(
  component: Component,
  length: Int,
  groups: [Size],
  group: Int,
  wait: Wait,
  starts: [Int],
) {
  spec power = component.power
  spec wakeups = component.wakeups

  require drain.is_in_order(wakeups, power.linger_ms, length),
    wakeups.size == groups.size == starts.size
  require waiting.are_starts(starts, wakeups, groups, wait)

  spec lower = Moved { wakeups, starts, groups, group, extra_ms: power.linger_ms }
  spec upper = Moved { wakeups, starts, groups, group, extra_ms: 0 }
  spec members = waiting.group_of(wakeups, groups, group, wait)
  claim gain(power, length, members)
    == drain.saving(component, length, groups, group)
      - (power.lingering - power.idle) * added_ms(lower, wakeups.size)
      - (power.active - power.lingering) * added_ms(upper, wakeups.size)

  no_saving_after_end(component, length, groups, group, length + wait)
  others_and_members(power, wakeups, groups, group, starts, members.starts(), length + wait)
  added_is_alone(lower, wakeups.size, length + wait)
  added_is_alone(upper, wakeups.size, length + wait)
}

// Waiting never gains more than vanishing would.
pub proof fn is_within_saving(
  component: Component,
  length: Int,
  groups: [Size],
  group: Int,
  wait: Wait,
) {
  require drain.is_in_order(component.wakeups, component.power.linger_ms, length),
    groups.size == component.wakeups.size

  spec members = waiting.group_of(component.wakeups, groups, group, wait)
  claim gain(component.power, length, members) <= drain.saving(component, length, groups, group)

  no_saving_after_end(component, length, groups, group, length + wait)
  others_and_members(
    component.power,
    component.wakeups,
    groups,
    group,
    members.starts(),
    members.starts(),
    length + wait,
  )
}

pub proof fn nothing_moves(power: Power, length: Int, group: Group) {
  require group.wait == 0 or not group.is_member.has(true)
  claim gain(power, length, group) == 0
}
