// Where wakeups move to if they may wait, so as to share their component with others.
part proofs/waiting

import ./drain
import ./sweep { Sweep }
import ./trace { Wakeup }

// The longest that a wakeup may wait, in milliseconds. Nothing moves if it's 0.
pub type Wait = Int where 0 <= it <= 86_400_000

pub const off: Wait = 0

// A group of one component's wakeups, and how long they may wait. `is_member` has a flag for each
// wakeup. Its spec functions are the rules, and don't run.
pub spec data Group { wakeups: [Wakeup], is_member: [Bool], wait: Wait }

pub spec fn group_of(wakeups: [Wakeup], groups: [Size], group: Int, wait: Wait) -> Group {
  Group { wakeups, is_member: groups.map(own => own == group), wait }
}

// When each of the component's wakeups starts, once the group has moved.
pub spec fn Group.starts(self) -> [Int] {
  claim result.size == @wakeups.size

  // No wakeup starts earlier, or more than the wait later, and only the group's move.
  claim every at, wakeup in @wakeups {
    wakeup.start <= result[at] <= wakeup.start + if @is_member.get(at) == true { @wait } else { 0 }
  }

  range_list(0, @wakeups.size).map(at => {
    if @is_member.get(at) == true { @moved(@wakeups[at].start) } else { @wakeups[at].start }
  })
}

// Where a member that was recorded at `ms` starts.
pub spec fn Group.moved(self, ms: Int) -> Int {
  claim if @has_start(ms) { ms <= result <= ms + @wait }

  if @is_running_outside(ms) { return ms }
  @first_outside(ms, @wait) else @last_batched(@batch_closes(ms))
}

pub spec fn Group.has_start(self, ms: Int) -> Bool {
  any wakeup in @wakeups { wakeup.start == ms }
}

pub spec fn Group.is_running_outside(self, ms: Int) -> Bool {
  any at, other in @wakeups { @is_member.get(at) != true and other.start <= ms < other.end }
}

// The first start outside the group that's after `ms`, by no more than `within`.
pub spec fn Group.first_outside(self, ms: Int, within: Int) -> Int? {
  claim if result is some(first) {
    ms < first <= ms + within
      and any at, other in @wakeups { @is_member.get(at) != true and other.start == first }
  }

  claim every at, other in @wakeups {
    if @is_member.get(at) != true and ms < other.start <= ms + within {
      result is some(first) and first <= other.start
    }
  }

  if within <= 0 { return none }
  if @first_outside(ms, within - 1) is some(first) { return first }
  is_start = any at, other in @wakeups { @is_member.get(at) != true and other.start == ms + within }
  if is_start { ms + within } else { none }
}

// Whether a member starts at `ms` that neither stays nor joins a request outside the group.
pub spec fn Group.is_batched(self, ms: Int) -> Bool {
  @has_start(ms) and not @is_running_outside(ms) and @first_outside(ms, @wait) is none
}

// The last start that the latest batch by `ms` can take in, which is the wait after its earliest.
pub spec fn Group.batch_closes(self, ms: Int) -> Int {
  claim result == -1 or (result - @wait <= ms and @is_batched(result - @wait))
  claim if @is_batched(ms) { result >= ms }

  if ms < 0 { return -1 }
  earlier = @batch_closes(ms - 1)
  if @is_batched(ms) and ms > earlier { ms + @wait } else { earlier }
}

// The last batched start by `ms`.
pub spec fn Group.last_batched(self, ms: Int) -> Int {
  claim result <= ms and (result <= 0 or @is_batched(result))
  claim every wakeup in @wakeups {
    if wakeup.start <= ms and @is_batched(wakeup.start) { wakeup.start <= result }
  }

  if ms <= 0 or @is_batched(ms) { ms } else { @last_batched(ms - 1) }
}

// Whether `moved` has the new starts of the first wakeups, each as if its own group alone waited.
pub spec fn are_starts(moved: [Int], wakeups: [Wakeup], groups: [Size], wait: Wait) -> Bool {
  moved.size <= wakeups.size
    and moved.size <= groups.size
    and (every at, start in moved {
      start == group_of(wakeups, groups, groups[at], wait).moved(wakeups[at].start)
    })
    and every at in 1..moved.size { moved[at - 1] <= moved[at] }
}

// `groups` puts each of a component's wakeups in one of `count` groups. Returns when each wakeup
// would start if its group alone waited.
//
// No wakeup moves past the start of one from another group. So it takes them a run at a time, where
// a run is as many as come in a row from one group.
pub fn starts(
  wakeups: [Wakeup],
  length: Int,
  groups: [Size],
  count: Size,
  wait: Wait,
) -> List<Int> {
  require groups.size == wakeups.size
  proved require drain.is_in_order(wakeups, 0, length)
  claim result.size == wakeups.size and are_starts(result, wakeups, groups, wait)

  var moved = List<Int>(), running = Sweep.new(wakeups, 0, length, groups, count)
  while moved.size < wakeups.size {
    invariant are_starts(moved, wakeups, groups, wait) and running.done <= moved.size

    while running.done < moved.size { running.take_next() }
    busy_until = running.release_by_others(groups[moved.size])
    proof busy_before_run(wakeups, groups, moved.size)
    add_run(edit moved, wakeups, groups, busy_until, wait)
  }

  moved
}

// Adds the starts of the next run. Earlier requests from outside its group end by `busy_until`.
fn add_run(edit moved: List<Int>, wakeups: [Wakeup], groups: [Size], busy_until: Int, wait: Wait) {
  proved require is_start_of_run(wakeups, groups, moved.size, busy_until)
  proved require are_starts(moved, wakeups, groups, wait)
  proved require moved.size == 0 or moved[moved.size - 1] <= wakeups[moved.size].start
  claim are_starts(moved, wakeups, groups, wait) and moved.size > old moved.size
  claim if moved.size < wakeups.size {
    groups[moved.size - 1] != groups[moved.size]
      and moved[moved.size - 1] <= wakeups[moved.size].start
  }

  from = moved.size
  to = from + (groups[from..].find_where(own => own != groups[from]) else groups.size - from)
  next = wakeups.get(to)?.start
  spec group = group_of(wakeups, groups, groups[from], wait)
  while moved.size < to {
    // The starts so far are right, and none is later than the next will be.
    invariant from <= moved.size <= to and are_starts(moved, wakeups, groups, wait)
    invariant if moved.size > 0 and moved.size < wakeups.size {
      moved[moved.size - 1]
        <= if moved.size < to
            and wakeups[moved.size].start >= busy_until
            and is_within_wait(wakeups[moved.size].start, next, wait) {
              wakeups[to].start
            } else {
              wakeups[moved.size].start
            }
    }

    // No batch is left open for the next to join.
    invariant if moved.size < to and not is_within_wait(wakeups[moved.size].start, next, wait) {
      are_closed(group, from, moved.size)
    }

    at = moved.size
    start = wakeups[at].start
    proof in_run(group, from, to, busy_until, at)
    if start < busy_until {
      moved.push(start)
    } else if is_within_wait(start, next, wait) {
      moved.push(wakeups[to].start)
    } else {
      // Those that can join the next request do that, and aren't part of the batch.
      size = wakeups[at..to].find_where(later => {
        later.start - start > wait or is_within_wait(later.start, next, wait)
      }) else to - at

      proof one_batch(group, from, to, busy_until, at, at + size)
      moved.grow_by(size, wakeups[at + size - 1].start)
    }
  }
}

fn is_within_wait(start: Int, next: Int?, wait: Wait) -> Bool {
  next is some(joined) and i128(joined) - start <= wait
}
