// Splits what a component draws above idle among its wakeups.
part proofs/shares

import ./drain { Layer }
import ./fair
import ./trace { Component, Wakeup }

// Returns each wakeup's share, in nanojoules.
pub fn by_wakeup(component: Component, length: Int) -> List<Int> {
  proved require drain.is_in_order(component.wakeups, component.power.linger_ms, length)
  proved require component.power.active * length <= Int.max_value()
  claim never panics
  claim result.size == component.wakeups.size
  claim every at, share in result { share == fair.share(component, length, at) }
  claim result.sum() + component.power.idle * length
    == drain.energy(component.power, component.wakeups, length)

  lower = share_out(component.wakeups, drain.lower_layer(component.power), length)
  upper = share_out(component.wakeups, drain.upper_layer(component.power), length)
  proof fair.shares_add_up(component, length)
  List.filled_by(lower.size, at => lower[at] + upper[at])
}

// Returns what each wakeup pays for one layer.
fn share_out(wakeups: [Wakeup], layer: Layer, length: Int) -> List<Int> {
  proved require drain.is_in_order(wakeups, layer.extra_ms, length)
  proved require layer.microwatts * length <= Int.max_value()
  claim never panics
  claim result.size == wakeups.size
  claim every paid in result { 0 <= paid <= layer.microwatts * length }
  claim every at, paid in result { paid == fair.charge(wakeups, layer, at, length) }

  var meter = Meter { wakeups, layer, paid: List.filled(wakeups.size, 0) }
  while meter.arrived < wakeups.size { meter.admit_next() }

  meter.settle_until(length)
  prove every at in 0..wakeups.size {
    meter.paid[at] == fair.charge(wakeups, layer, at, length)
  } by {
    fair.stops_paying(wakeups, layer, at, meter.now)
  }

  proof fair.charges_are_bounded(wakeups, layer, length)
  meter.paid
}

// `at` is a wakeup's position.
type Holder { at: Size, release: Int }

fn lets_go_first(a: Holder, b: Holder) -> Bool { (a.release, a.at) < (b.release, b.at) }

// Charges a layer's holders as time passes. `reading` is what someone would have paid who had held
// the layer all along. A holder pays the difference between the readings when it comes and when it
// goes, so the work doesn't grow with the number that overlap.
type Meter {
  wakeups: [Wakeup],
  layer: Layer,
  paid: List<Int>,
  arrived: Size = 0,
  now: Int = 0,
  reading: Int = 0,
  holders: Heap<Holder> = Heap(),
  last_to_go: Holder = Holder { at: 0, release: 0 },
}
  claim @paid.size == @wakeups.size and @arrived <= @wakeups.size
  claim every later, wakeup in @wakeups {
    every at in 0..later { @wakeups[at].start <= wakeup.start }
  }
  // It stops only between stretches.
  claim @now == 0 or fair.is_change(@wakeups, @layer, @now)
  claim every at, wakeup in @wakeups {
    if at < @arrived { wakeup.start <= @now } else { @now <= wakeup.start }
  }
  // The holders are those that have arrived, and haven't been settled with.
  claim is_heap(@holders.items(), lets_go_first)
  claim every holder in @holders.items() {
    holder.at < @arrived
      and @now <= holder.release
      and holder.release == @wakeups[holder.at].end + @layer.extra_ms
  }
  claim every at in 0..@arrived {
    @wakeups[at].end + @layer.extra_ms <= @now or entries(@holders.items(), at) == 1
  }
  claim every at in 0..@wakeups.size { entries(@holders.items(), at) <= 1 }
  claim is_last_to_go(@last_to_go, @wakeups, @layer, @arrived)
  // With the reading that a holder still owes, everyone has paid the fair charge so far.
  claim every at in 0..@wakeups.size {
    @paid[at] + (if entries(@holders.items(), at) > 0 { @reading } else { 0 })
      == fair.charge(@wakeups, @layer, at, @now)
  }
  // Nothing overflows.
  claim every wakeup in @wakeups {
    max(@layer.microwatts, 1) * (wakeup.end + @layer.extra_ms) <= Int.max_value()
  }
  claim 0 <= @reading <= @layer.microwatts * @now <= Int.max_value()

spec fn entries(holders: [Holder], at: Int) -> Int { holders.count(holder => holder.at == at) }

// Whether it's the first of those that end last, among the wakeups that have arrived.
spec fn is_last_to_go(holder: Holder, wakeups: [Wakeup], layer: Layer, arrived: Int) -> Bool {
  if arrived == 0 { return holder.release == 0 }
  own = wakeups.get(holder.at) else return false
  holder.at < arrived
    and holder.release == own.end + layer.extra_ms
    and every at, other in wakeups {
      at >= arrived or other.end < own.end or (other.end == own.end and holder.at <= at)
    }
}

// Moves on to the start of the next wakeup, and makes it a holder.
fn Meter.admit_next(edit self) {
  require @arrived < @wakeups.size
  claim never panics
  claim @wakeups == old @wakeups and @layer == old @layer

  wakeup = @wakeups[@arrived]
  @settle_until(wakeup.start)
  @charge_until(wakeup.start)

  holder = Holder { at: @arrived, release: wakeup.end + @layer.extra_ms }
  spec before = @holders.items()
  proof fair.charges_are_bounded(@wakeups, @layer, @now)
  @paid[holder.at] -= @reading
  @holders.push(holder, lets_go_first)
  prove every at in 0..@wakeups.size {
    entries(@holders.items(), at) == entries(before, at) + if at == holder.at { 1 } else { 0 }
  }

  if holder.release > @last_to_go.release { @last_to_go = holder }
  @arrived += 1
}

// Settles with each holder that has let go by `time`.
fn Meter.settle_until(edit self, time: Int) {
  proved require every at in @arrived..@wakeups.size { time <= @wakeups[at].start }
  claim never panics
  claim @wakeups == old @wakeups and @layer == old @layer and @arrived == old @arrived
  claim every holder in @holders.items() { holder.release > time }

  while @holders.peek() is some(first) and first.release <= time {
    @charge_until(first.release)
    @settle_with_first()
  }
}

fn Meter.settle_with_first(edit self) {
  proved require @holders.size > 0 and @holders.items()[0].release == @now
  claim never panics
  claim @wakeups == old @wakeups and @layer == old @layer and @arrived == old @arrived

  spec before = @holders.items()
  first = @holders.pop(lets_go_first) else panic("there's a holder")
  prove every at in 0..@wakeups.size {
    entries(before, at) == entries(@holders.items(), at) + if at == first.at { 1 } else { 0 }
  }

  proof fair.charges_are_bounded(@wakeups, @layer, @now)
  @paid[first.at] += @reading
}

// Splits a stretch of time evenly. The odd nanojoules go to the holder that stays longest.
fn Meter.charge_until(edit self, time: Int) {
  proved require @now <= time and fair.is_change(@wakeups, @layer, time)
  proved require every at in @arrived..@wakeups.size { time <= @wakeups[at].start }
  proved require every holder in @holders.items() { time <= holder.release }
  claim never panics
  claim @wakeups == old @wakeups and @layer == old @layer and @arrived == old @arrived
  claim @now == time and identical(@holders, old @holders)

  proof if @now < time { next_stretch(self, time) }
  proof fair.charges_are_bounded(@wakeups, @layer, time)
  prove @layer.microwatts * time <= Int.max_value()
  held = min(time, @last_to_go.release) - @now
  if held > 0 {
    cost = @layer.microwatts * held
    @reading += cost / @holders.size
    @paid[@last_to_go.at] += cost % @holders.size
  }

  @now = time
}
