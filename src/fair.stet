// What each wakeup should be charged. As in drain.stet, none of this runs.
//
// Time is cut into stretches wherever a wakeup takes hold of a layer or lets it go. The cost of a
// stretch is split evenly among its holders, and the odd nanojoules go to the one that stays
// longest.
part proofs/fair

import ./drain { Layer, held_ms, is_held, without }
import ./savings
import ./trace { Component, Wakeup }

pub spec fn holds(wakeup: Wakeup, layer: Layer, ms: Int) -> Bool {
  wakeup.start <= ms < wakeup.end + layer.extra_ms
}

pub spec fn holder_count(wakeups: [Wakeup], layer: Layer, ms: Int) -> Int {
  wakeups.count(wakeup => holds(wakeup, layer, ms))
}

pub spec fn is_change(wakeups: [Wakeup], layer: Layer, ms: Int) -> Bool {
  any wakeup in wakeups { wakeup.start == ms or wakeup.end + layer.extra_ms == ms }
}

// Whether the holders stay the same from `from` up to `to`.
pub spec fn is_steady(wakeups: [Wakeup], layer: Layer, from: Int, to: Int) -> Bool {
  every wakeup in wakeups {
    not from < wakeup.start < to and not from < wakeup.end + layer.extra_ms < to
  }
}

// When the stretch that ends at `to` began.
pub spec fn stretch_start(wakeups: [Wakeup], layer: Layer, to: Int) -> Int {
  claim 0 <= result <= max(to - 1, 0) and is_steady(wakeups, layer, result, to)
  claim result == 0 or is_change(wakeups, layer, result)

  if to <= 1 { return 0 }
  if is_change(wakeups, layer, to - 1) { to - 1 } else { stretch_start(wakeups, layer, to - 1) }
}

// Whether no holder ends later than the wakeup at `at`, and no earlier one ties with it.
pub spec fn stays_longest(wakeups: [Wakeup], layer: Layer, at: Int, ms: Int) -> Bool {
  own = wakeups.get(at) else return false
  holds(own, layer, ms) and every other_at, other in wakeups {
    if holds(other, layer, ms) {
      other.end < own.end or (other.end == own.end and at <= other_at)
    }
  }
}

// What the wakeup at `at` pays of a cost that's split among the holders at `ms`.
pub spec fn part_of(cost: Int, wakeups: [Wakeup], layer: Layer, at: Int, ms: Int) -> Int {
  own = wakeups.get(at) else return 0
  count = holder_count(wakeups, layer, ms)
  if count == 0 or not holds(own, layer, ms) { return 0 }
  cost / count + if stays_longest(wakeups, layer, at, ms) { cost % count } else { 0 }
}

// What it pays for one layer, in all the stretches before `to`.
pub spec fn charge(wakeups: [Wakeup], layer: Layer, at: Int, to: Int) -> Int {
  decreases to

  if to <= 0 { return 0 }
  from = stretch_start(wakeups, layer, to)
  charge(wakeups, layer, at, from)
    + part_of(layer.microwatts * (to - from), wakeups, layer, at, from)
}

// Its share, in nanojoules.
pub spec fn share(component: Component, length: Int, at: Int) -> Int {
  charge(component.wakeups, drain.lower_layer(component.power), at, length)
    + charge(component.wakeups, drain.upper_layer(component.power), at, length)
}

// `groups` has the group of each wakeup.
pub spec fn group_share(component: Component, length: Int, groups: [Size], group: Int) -> Int {
  range_list(0, component.wakeups.size)
    .sum(at => if groups.get(at) == group { share(component, length, at) } else { 0 })
}
