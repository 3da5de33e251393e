// Where wakeups move to if they may wait, so as to share their component with others.
import ./trace { Wakeup }

// The longest that a wakeup may wait, in milliseconds. Nothing moves if it's 0.
pub type Wait = Int where 0 <= it <= 86_400_000

pub const off: Wait = 0

// `groups` has the group of each of a component's wakeups. Returns when each wakeup would start if
// its group alone waited.
//
// No wakeup moves past the start of one from another group. So it takes them a run at a time, where
// a run is as many as come in a row from one group.
pub fn starts(wakeups: [Wakeup], groups: [Size], wait: Wait) -> List<Int> {
  require groups.size == wakeups.size

  var moved = List<Int>()
  var leader: Size = 0, leader_end = 0, others_end = 0
  while moved.size < wakeups.size {
    from = moved.size
    own = groups[from]
    to = from + (groups[from..].find_where(group => group != own) else groups.size - from)
    run = wakeups[from..to]
    busy_until = if own == leader { others_end } else { leader_end }
    add_run(edit moved, run, busy_until, wakeups.get(to)?.start, wait)

    // The leader is the group that runs latest so far, and `others_end` is the latest of the rest.
    for wakeup in run {
      if own != leader { others_end = max(others_end, min(wakeup.end, leader_end)) }
      if wakeup.end > leader_end { (leader, leader_end) = (own, wakeup.end) }
    }
  }

  moved
}

// Requests from outside the run's group are running until `busy_until`, and the next one starts at
// `next`.
fn add_run(edit moved: List<Int>, run: [Wakeup], busy_until: Int, next: Int?, wait: Wait) {
  var last_of_batch = 0
  for at, wakeup in run {
    if wakeup.start < busy_until {
      moved.push(wakeup.start)
    } else if next is some(joined) and joined - wakeup.start <= wait {
      moved.push(joined)
    } else {
      if at == 0 or at > last_of_batch {
        last_of_batch = at + batch_size(run[at..], next, wait) - 1
      }

      moved.push(run[last_of_batch].start)
    }
  }
}

// How many go in the first wakeup's batch. Those that can join the next request do that instead.
fn batch_size(run: [Wakeup], next: Int?, wait: Wait) -> Size {
  run.find_where(wakeup => {
    wakeup.start - run[0].start > wait or (next is some(joined) and joined - wakeup.start <= wait)
  }) else run.size
}
