// What a component draws, defined a millisecond at a time. None of the spec functions here run.
// They're what the claims of the fast code are measured against.
part proofs/drain

import ./power { Power }
import ./trace { Component, Wakeup }

// The microwatts that are drawn during one millisecond.
pub spec fn draw(power: Power, wakeups: [Wakeup], ms: Int) -> Int {
  if any wakeup in wakeups { wakeup.start <= ms < wakeup.end } {
    power.active
  } else if any wakeup in wakeups { wakeup.end <= ms < wakeup.end + power.linger_ms } {
    power.lingering
  } else {
    power.idle
  }
}

// The nanojoules that are drawn in the first `length` milliseconds.
pub spec fn energy(power: Power, wakeups: [Wakeup], length: Int) -> Int {
  if length <= 0 {
    0
  } else {
    energy(power, wakeups, length - 1) + draw(power, wakeups, length - 1)
  }
}

// The wakeups that are left when those of one group vanish. `groups` has the group of each wakeup.
pub spec fn without(wakeups: [Wakeup], groups: [Size], group: Int) -> [Wakeup] {
  if wakeups.size == 0 { return [] }
  last = wakeups.size - 1
  earlier = without(wakeups[..last], groups, group)
  if groups.get(last) == group { earlier } else { earlier + [wakeups[last]] }
}

// How much less is drawn when a group vanishes.
pub spec fn saving(component: Component, length: Int, groups: [Size], group: Int) -> Int {
  energy(component.power, component.wakeups, length)
    - energy(component.power, without(component.wakeups, groups, group), length)
}

// Whether a wakeup would hold its component at `ms`, or would have within the `extra_ms` before, if
// it were made at `start`.
pub spec fn holds_from(wakeup: Wakeup, start: Int, extra_ms: Int, ms: Int) -> Bool {
  start <= ms < start + (wakeup.end - wakeup.start) + extra_ms
}

// Like `energy`, with each wakeup moved to its time in `starts`. They aren't made into new wakeups,
// since one may then end too late for an Int.
pub spec fn energy_from(power: Power, wakeups: [Wakeup], starts: [Int], length: Int) -> Int {
  if length <= 0 { return 0 }
  energy_from(power, wakeups, starts, length - 1)
    + if is_held_from(wakeups, starts, 0, length - 1) {
      power.active
    } else if is_held_from(wakeups, starts, power.linger_ms, length - 1) {
      power.lingering
    } else {
      power.idle
    }
}

pub spec fn is_held_from(wakeups: [Wakeup], starts: [Int], extra_ms: Int, ms: Int) -> Bool {
  any at, wakeup in wakeups {
    starts.get(at) is some(start) and holds_from(wakeup, start, extra_ms, ms)
  }
}

// fair.stet and the fast code treat the draw above idle as two layers. A wakeup holds the lower one
// until it has finished lingering, and the upper one only while it runs. Each is simply on or off,
// so its energy is its draw times the milliseconds for which anyone holds it.
pub data Layer { microwatts: Int, extra_ms: Int } where microwatts >= 0 and extra_ms >= 0

pub fn lower_layer(power: Power) -> Layer {
  Layer { microwatts: power.lingering - power.idle, extra_ms: power.linger_ms }
}

pub fn upper_layer(power: Power) -> Layer {
  Layer { microwatts: power.active - power.lingering, extra_ms: 0 }
}

// Whether the wakeups are in order of their starts, and all let go within `length` milliseconds.
pub spec fn is_in_order(wakeups: [Wakeup], extra_ms: Int, length: Int) -> Bool {
  length >= 0
    and (every wakeup in wakeups { wakeup.end + extra_ms <= length })
    and every at in 1..wakeups.size { wakeups[at - 1].start <= wakeups[at].start }
}
