part of shares

proof fn count_holders(holders: [Holder], wakeups: [Wakeup], layer: Layer, ms: Int) {
  require every at, wakeup in wakeups {
    entries(holders, at) == if fair.holds(wakeup, layer, ms) { 1 } else { 0 }
  }

  claim holders.count(holder => holder.at < wakeups.size) == fair.holder_count(wakeups, layer, ms)

  if wakeups.size > 0 {
    last = wakeups.size - 1
    count_holders(holders, wakeups[..last], layer, ms)
    prove holders.count(holder => holder.at < wakeups.size)
      == holders.count(holder => holder.at < last) + entries(holders, last)
  }
}

// The meter's holders are those of the stretch that ends at `time`.
proof fn next_stretch(meter: Meter, time: Int) {
  require meter.now < time
  require every at in meter.arrived..meter.wakeups.size { time <= meter.wakeups[at].start }
  require every holder in meter.holders.items() { time <= holder.release }

  spec cost = meter.layer.microwatts * (time - meter.now)
  claim if meter.holders.size > 0 {
    time <= meter.last_to_go.release and entries(meter.holders.items(), meter.last_to_go.at) > 0
  } else {
    meter.last_to_go.release <= meter.now
  }

  claim every at in 0..meter.wakeups.size {
    fair.charge(meter.wakeups, meter.layer, at, time)
      == fair.charge(meter.wakeups, meter.layer, at, meter.now)
        + if meter.holders.size > 0 and entries(meter.holders.items(), at) > 0 {
          cost / meter.holders.size
            + if at == meter.last_to_go.at { cost % meter.holders.size } else { 0 }
        } else {
          0
        }
  }

  (wakeups, layer, holders) = (meter.wakeups, meter.layer, meter.holders.items())

  prove fair.stretch_start(wakeups, layer, time) == meter.now
  count_holders(holders, wakeups, layer, meter.now)

  // So the meter divides by the same number as the definition does.
  prove meter.holders.size == fair.holder_count(wakeups, layer, meter.now)
}
