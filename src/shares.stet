// Splits what a component draws above idle among its wakeups.
import ./drain { Layer, held_ms, last_release }
import ./trace { Component, Wakeup }

// Returns each wakeup's share, in nanojoules.
pub fn by_wakeup(component: Component, length: Int) -> List<Int> {
  proved require drain.is_in_order(component.wakeups, component.power.linger_ms, length)
  claim result.size == component.wakeups.size
  claim result.sum() + component.power.idle * length
    == drain.energy(component.power, component.wakeups, length)

  var shares = List.filled(component.wakeups.size, 0)
  share_out(edit shares, component.wakeups, drain.lower_layer(component.power), length)
  share_out(edit shares, component.wakeups, drain.upper_layer(component.power), length)
  proof drain.layers_add_up(component.power, component.wakeups, length)
  shares
}

// `at` is a wakeup's position.
type Holder { at: Size, release: Int }

fn lets_go_first(a: Holder, b: Holder) -> Bool { (a.release, a.at) < (b.release, b.at) }

// Charges a layer's holders as time passes. `reading` is what someone would have paid who had held
// the layer all along. A holder pays the difference between the readings when it comes and when it
// goes, so the work doesn't grow with the number that overlap.
type Meter {
  microwatts: Int,
  now: Int = 0,
  reading: Int = 0,
  holders: Heap<Holder> = Heap(),
  last_to_go: Holder = Holder { at: 0, release: 0 },
}

// What's in `shares`, with what the holders still have to pay and what they're yet to draw.
spec fn Meter.committed(self, shares: [Int]) -> Int {
  shares.sum() + @holders.size * @reading + @microwatts * max(@last_to_go.release - @now, 0)
}

// Adds the energy of one layer to the shares.
fn share_out(edit shares: List<Int>, wakeups: [Wakeup], layer: Layer, length: Int) {
  proved require drain.is_in_order(wakeups, layer.extra_ms, length)
  claim shares.size == old shares.size
  claim shares.sum()
    == old shares.sum() + layer.microwatts * held_ms(wakeups, layer.extra_ms, length)

  var meter = Meter { microwatts: layer.microwatts }
  for at, wakeup in wakeups {
    invariant shares.size == old shares.size and meter.microwatts == layer.microwatts
    invariant meter.now == if at == 0 { 0 } else { wakeups[at - 1].start }
    invariant meter.last_to_go.release == last_release(wakeups[..at], layer.extra_ms)
    invariant meter.last_to_go.release <= length
    invariant every holder in meter.holders.items() { holder.release <= length }
    invariant meter.committed(shares)
      == old shares.sum() + layer.microwatts * held_ms(wakeups[..at], layer.extra_ms, length)

    proof drain.one_more_wakeup(wakeups[..at], wakeup, layer.extra_ms, length)
    prove wakeups[..at + 1] == wakeups[..at] + [wakeup]
    spec added_ms =
      max(wakeup.end + layer.extra_ms - max(wakeup.start, meter.last_to_go.release), 0)
    prove held_ms(wakeups[..at + 1], layer.extra_ms, length)
      == held_ms(wakeups[..at], layer.extra_ms, length) + added_ms
    meter.run_until(edit shares, wakeup.start)
    spec before = meter.committed(shares)
    meter.add_holder(edit shares, Holder { at, release: wakeup.end + layer.extra_ms })
    prove meter.committed(shares) == before + layer.microwatts * added_ms
  }

  meter.run_until(edit shares, length)
}

fn Meter.add_holder(edit self, edit shares: List<Int>, holder: Holder) {
  require holder.release >= @now
  claim @committed(shares)
    == old @committed(shares)
      + @microwatts * max(holder.release - max(@now, old @last_to_go.release), 0)

  shares[holder.at] -= @reading
  @holders.push(holder, lets_go_first)
  if holder.release > @last_to_go.release { @last_to_go = holder }
}

// Moves on to `time`, and settles with each holder that lets go on the way.
fn Meter.run_until(edit self, edit shares: List<Int>, time: Int) {
  require @now <= time
  claim @now == time and @last_to_go == old @last_to_go and @microwatts == old @microwatts
  claim shares.size == old shares.size and @committed(shares) == old @committed(shares)
  claim every holder in @holders.items() { (old @holders).items().has(holder) }
  claim if @holders.size > 0 {
    any holder in @holders.items() { holder.release > time }
  }

  while @holders.peek() is some(first) and first.release <= time {
    invariant @now <= time and @last_to_go == old @last_to_go and @microwatts == old @microwatts

    @charge_until(edit shares, first.release)
    shares[first.at] += @reading
    @holders.pop(lets_go_first)
  }

  @charge_until(edit shares, time)
}

// Splits a stretch of time evenly. The odd nanojoules go to the holder that stays longest.
fn Meter.charge_until(edit self, edit shares: List<Int>, time: Int) {
  claim @committed(shares) == old @committed(shares)

  held = min(time, @last_to_go.release) - @now
  if held > 0 {
    cost = @microwatts * held
    @reading += cost / @holders.size
    shares[@last_to_go.at] += cost % @holders.size
  }

  @now = max(@now, time)
}
