// Follows who holds one layer of a component, taking its wakeups in order of their starts.
part proofs/sweep

import ./drain { held_ms, last_release, without }
import ./trace { Wakeup }

// It has taken the first `done` wakeups. `alone` has the milliseconds for which each group is the
// only one of those that holds the layer, and `held` has those for which any does.
//
// Of the wakeups so far, only two can matter to the next: the one that lets go last, whose group is
// the `leader`, and the last from any other group.
pub type Sweep {
  pub readonly wakeups: [Wakeup],
  pub readonly groups: [Size],
  pub readonly extra_ms: Int,
  pub readonly length: Int,
  pub readonly done: Size = 0,
  pub readonly alone: List<Int>,
  held: Int = 0,
  leader: Size = 0,
  leader_release: Int = 0,
  others_release: Int = 0,
}
  claim @extra_ms >= 0 and @done <= @wakeups.size == @groups.size
  claim drain.is_in_order(@wakeups, @extra_ms, @length)
  claim 0 <= @others_release <= @leader_release
  claim @leader_release == last_release(@wakeups[..@done], @extra_ms)
  claim @held == held_ms(@wakeups[..@done], @extra_ms, @length)
  claim every group in 0..@alone.size {
    last_release(without(@wakeups[..@done], @groups, group), @extra_ms)
      == if group == @leader { @others_release } else { @leader_release }
  }
  claim every group in 0..@alone.size {
    @alone[group]
      == held_ms(@wakeups[..@done], @extra_ms, @length)
        - held_ms(without(@wakeups[..@done], @groups, group), @extra_ms, @length)
  }
  claim every method {
    @wakeups == old @wakeups
      and @groups == old @groups
      and @extra_ms == old @extra_ms
      and @length == old @length
      and @alone.size == old @alone.size
  }

// `groups` puts each wakeup in one of `count` groups.
pub fn Sweep.new(
  wakeups: [Wakeup],
  extra_ms: Int,
  length: Int,
  groups: [Size],
  count: Size,
) -> Sweep {
  require extra_ms >= 0, groups.size == wakeups.size
  proved require drain.is_in_order(wakeups, extra_ms, length)

  Sweep { wakeups, groups, extra_ms, length, alone: List.filled(count, 0) }
}

pub fn Sweep.take_next(edit self) {
  require @done < @wakeups.size
  claim @done == old @done + 1

  proof next_in_order(@wakeups, @done, @extra_ms, @length)
  prove every group in 0..@alone.size {
    is_next_without(@wakeups, @done, @extra_ms, @length, @groups, group)
  } by {
    next_without(@wakeups, @done, @extra_ms, @length, @groups, group)
  }

  wakeup = @wakeups[@done]
  own = @groups[@done]
  release = wakeup.end + @extra_ms
  added = max(release - max(wakeup.start, @leader_release), 0)
  @held += added
  @alone[own] += added
  if own != @leader {
    // The leader isn't alone after all, for as long as this wakeup overlaps it.
    @alone[@leader] -= max(min(release, @leader_release) - max(wakeup.start, @others_release), 0)
    @others_release = max(@others_release, min(release, @leader_release))
    if release > @leader_release { @leader = own }
  }

  @leader_release = max(@leader_release, release)
  @done += 1
}

// When the last of the wakeups so far from outside the group lets go.
pub fn Sweep.release_by_others(self, group: Size) -> Int {
  require group < @alone.size
  claim result == last_release(without(@wakeups[..@done], @groups, group), @extra_ms)

  if group == @leader { @others_release } else { @leader_release }
}

pub spec fn Sweep.has_not_passed(self, ms: Int) -> Bool {
  0 <= ms <= @length and (@done == 0 or @wakeups[@done - 1].start <= ms)
}

// Moves on to `ms`, and returns for how long before then wakeups outside the group hold the layer.
pub fn Sweep.held_by_others(edit self, group: Size, ms: Int) -> Int {
  proved require @has_not_passed(ms)
  claim result == held_ms(without(@wakeups, @groups, group), @extra_ms, ms) and @has_not_passed(ms)

  while @done < @wakeups.size and @wakeups[@done].start <= ms { @take_next() }

  proof held_so_far(@wakeups, @done, @extra_ms, @length, @groups, group, ms)
  @held - @alone[group] - max(@release_by_others(group) - ms, 0)
}
