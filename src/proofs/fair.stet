part of fair

// The position of the holder that stays longest, or -1 if nobody holds the layer.
spec fn longest_holder(wakeups: [Wakeup], layer: Layer, ms: Int) -> Int {
  claim -1 <= result < wakeups.size
  claim if result < 0 {
    every wakeup in wakeups { not holds(wakeup, layer, ms) }
  } else {
    stays_longest(wakeups, layer, result, ms)
  }

  last = wakeups.last() else return -1
  earlier = longest_holder(wakeups[..wakeups.size - 1], layer, ms)
  if holds(last, layer, ms) and (earlier < 0 or wakeups[earlier].end < last.end) {
    wakeups.size - 1
  } else {
    earlier
  }
}

proof fn first_parts(cost: Int, wakeups: [Wakeup], layer: Layer, ms: Int, count: Int) {
  require 0 <= count <= wakeups.size, holder_count(wakeups, layer, ms) > 0
  claim range_list(0, count).sum(at => part_of(cost, wakeups, layer, at, ms))
    == holder_count(wakeups[..count], layer, ms) * (cost / holder_count(wakeups, layer, ms))
      + if longest_holder(wakeups, layer, ms) < count {
        cost % holder_count(wakeups, layer, ms)
      } else {
        0
      }

  if count > 0 { first_parts(cost, wakeups, layer, ms, count - 1) }
}

proof fn parts_add_up(cost: Int, wakeups: [Wakeup], layer: Layer, ms: Int) {
  claim range_list(0, wakeups.size).sum(at => part_of(cost, wakeups, layer, at, ms))
    == if is_held(wakeups, layer.extra_ms, ms) { cost } else { 0 }

  if is_held(wakeups, layer.extra_ms, ms) { first_parts(cost, wakeups, layer, ms, wakeups.size) }
}

proof fn held_throughout(wakeups: [Wakeup], layer: Layer, from: Int, to: Int) {
  require 0 <= from <= to, is_steady(wakeups, layer, from, to)
  claim held_ms(wakeups, layer.extra_ms, to)
    == held_ms(wakeups, layer.extra_ms, from)
      + if is_held(wakeups, layer.extra_ms, from) { to - from } else { 0 }

  if from < to { held_throughout(wakeups, layer, from, to - 1) }
}

proof fn charges_add_up(wakeups: [Wakeup], layer: Layer, to: Int) {
  decreases to
  claim range_list(0, wakeups.size).sum(at => charge(wakeups, layer, at, to))
    == layer.microwatts * held_ms(wakeups, layer.extra_ms, to)

  if to > 0 {
    from = stretch_start(wakeups, layer, to)
    charges_add_up(wakeups, layer, from)
    parts_add_up(layer.microwatts * (to - from), wakeups, layer, from)
    held_throughout(wakeups, layer, from, to)
  }
}

pub proof fn pays_at_most_its_own_time(wakeups: [Wakeup], layer: Layer, at: Int, to: Int) {
  require 0 <= at < wakeups.size
  decreases to
  claim 0 <= charge(wakeups, layer, at, to)
  claim charge(wakeups, layer, at, to)
    <= layer.microwatts * max(min(to, wakeups[at].end + layer.extra_ms) - wakeups[at].start, 0)

  if to > 0 {
    from = stretch_start(wakeups, layer, to)
    pays_at_most_its_own_time(wakeups, layer, at, from)
  }
}

// Whether the layer is held, and only by members of the group.
spec fn is_alone(wakeups: [Wakeup], layer: Layer, groups: [Size], group: Int, ms: Int) -> Bool {
  is_held(wakeups, layer.extra_ms, ms)
    and every at, wakeup in wakeups { groups.get(at) == group or not holds(wakeup, layer, ms) }
}

spec fn time_alone(wakeups: [Wakeup], layer: Layer, groups: [Size], group: Int, to: Int) -> Int {
  held_ms(wakeups, layer.extra_ms, to)
    - held_ms(without(wakeups, groups, group), layer.extra_ms, to)
}

proof fn alone_throughout(
  wakeups: [Wakeup],
  layer: Layer,
  groups: [Size],
  group: Int,
  from: Int,
  to: Int,
) {
  require 0 <= from <= to, is_steady(wakeups, layer, from, to)
  claim time_alone(wakeups, layer, groups, group, to)
    == time_alone(wakeups, layer, groups, group, from)
      + if is_alone(wakeups, layer, groups, group, from) { to - from } else { 0 }

  if from < to {
    alone_throughout(wakeups, layer, groups, group, from, to - 1)
    savings.held_without(wakeups, groups, group, layer.extra_ms, to - 1)
  }
}

// A group pays the whole cost of a stretch in which it's alone, and at least 0 for any other.
proof fn pays_if_alone(
  cost: Int,
  wakeups: [Wakeup],
  layer: Layer,
  groups: [Size],
  group: Int,
  ms: Int,
) {
  require cost >= 0
  claim range_list(0, wakeups.size)
      .sum(at => if groups.get(at) == group { part_of(cost, wakeups, layer, at, ms) } else { 0 })
    >= if is_alone(wakeups, layer, groups, group, ms) { cost } else { 0 }

  if is_alone(wakeups, layer, groups, group, ms) { parts_add_up(cost, wakeups, layer, ms) }
}

proof fn pays_for_time_alone(wakeups: [Wakeup], layer: Layer, groups: [Size], group: Int, to: Int) {
  decreases to
  claim range_list(0, wakeups.size)
      .sum(at => if groups.get(at) == group { charge(wakeups, layer, at, to) } else { 0 })
    >= layer.microwatts * time_alone(wakeups, layer, groups, group, to)

  if to > 0 {
    from = stretch_start(wakeups, layer, to)
    pays_for_time_alone(wakeups, layer, groups, group, from)
    alone_throughout(wakeups, layer, groups, group, from, to)
    pays_if_alone(layer.microwatts * (to - from), wakeups, layer, groups, group, from)
  }
}

// No group saves more than it's charged.
pub proof fn saving_is_within_share(component: Component, length: Int, groups: [Size], group: Int) {
  require length >= 0
  claim drain.saving(component, length, groups, group)
    <= group_share(component, length, groups, group)

  pays_for_time_alone(component.wakeups, drain.lower_layer(component.power), groups, group, length)
  pays_for_time_alone(component.wakeups, drain.upper_layer(component.power), groups, group, length)
  drain.layers_add_up(component.power, component.wakeups, length)
  drain.layers_add_up(component.power, without(component.wakeups, groups, group), length)
}

// The shares and the idle drain add up to exactly what the component draws.
pub proof fn shares_add_up(component: Component, length: Int) {
  require length >= 0
  claim range_list(0, component.wakeups.size).sum(at => share(component, length, at))
      + component.power.idle * length
    == drain.energy(component.power, component.wakeups, length)

  charges_add_up(component.wakeups, drain.lower_layer(component.power), length)
  charges_add_up(component.wakeups, drain.upper_layer(component.power), length)
  drain.layers_add_up(component.power, component.wakeups, length)
}

// A wakeup pays nothing once it has let go.
pub proof fn stops_paying(wakeups: [Wakeup], layer: Layer, at: Int, to: Int) {
  require 0 <= at < wakeups.size, wakeups[at].end + layer.extra_ms <= to
  decreases to
  claim charge(wakeups, layer, at, to)
    == charge(wakeups, layer, at, wakeups[at].end + layer.extra_ms)

  if wakeups[at].end + layer.extra_ms < to {
    stops_paying(wakeups, layer, at, stretch_start(wakeups, layer, to))
  }
}

pub proof fn charges_are_bounded(wakeups: [Wakeup], layer: Layer, to: Int) {
  require to >= 0
  claim every at in 0..wakeups.size { 0 <= charge(wakeups, layer, at, to) <= layer.microwatts * to }
}
