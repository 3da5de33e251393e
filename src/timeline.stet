// When a row's energy is drawn, and when removing it would save any.
import ./breakdown { Place }
import ./drain
import ./trace { Component, Trace }

// A period of the trace, cut into columns of `step` milliseconds. The last may be shorter.
pub data Period { from: Int, to: Int, step: Int } where 0 <= from <= to and step >= 1

// Each list has a column's nanojoules above idle. `everyone` is what the row's component draws,
// `alone` is what it would draw with only the row's wakeups, and `saved` is what removing them
// saves.
pub data Timeline { period: Period, everyone: List<Int>, alone: List<Int>, saved: List<Int> }

// It has at most `columns` columns, or one if that's 0.
pub fn of_place(loaded: Trace, place: Place, columns: Size) -> Timeline {
  position = place.component_position() else panic("the watch is never a row")
  component = loaded.components[position]
  period = period_of(loaded, place, max(columns, 1))
  everyone = by_column(component, period, _ => true)
  alone = by_column(component, period, at => place.contains(loaded, position, at))
  rest = by_column(component, period, at => not place.contains(loaded, position, at))
  Timeline {
    period,
    saved: List.filled_by(rest.size, at => everyone[at] - rest[at]),
    everyone,
    alone,
  }
}

// A wakeup is shown close up, with as much time on each side as it keeps its component awake.
fn period_of(loaded: Trace, place: Place, columns: Int) -> Period {
  var from = 0, to = loaded.length
  if place is :wakeup(position, at) {
    component = loaded.components[position]
    wakeup = component.wakeups[at]
    asleep = wakeup.end + component.power.linger_ms
    margin = asleep - wakeup.start
    from = max(wakeup.start - margin, 0)
    to = asleep + min(margin, loaded.length - asleep)
  }

  Period { from, to, step: max((to - from).ceil_div(columns), 1) }
}

// `is_kept` is given each wakeup's position.
fn by_column(component: Component, period: Period, is_kept: fn(Size) -> Bool) -> List<Int> {
  var energy = List.filled((period.to - period.from).ceil_div(period.step), 0)
  for layer in [drain.lower_layer(component.power), drain.upper_layer(component.power)] {
    var counted_until = period.from
    for at, wakeup in component.wakeups {
      if not is_kept(at) { continue }
      release = min(wakeup.end + layer.extra_ms, period.to)
      counted_until = max(counted_until, wakeup.start)
      while counted_until < release {
        offset = counted_until - period.from
        held = min(release - counted_until, period.step - offset % period.step)
        energy[offset / period.step] += layer.microwatts * held
        counted_until += held
      }
    }
  }

  energy
}

// Draws one of the lists as a line of blocks, on the scale of the highest column of `everyone`.
// Only a column with no energy at all is blank.
pub fn Timeline.blocks(self, energy: [Int]) -> Text {
  highest = @period.levels(@everyone).max() else 0
  @period.levels(energy)
    .map(amount => {
      if amount == 0 { return " " }
      eighths = amount.mul_div(8, highest, :up) else panic("no list is above everyone's")
      ["▁", "▂", "▃", "▄", "▅", "▆", "▇", "█"][eighths - 1]
    })
    .join("")
}

// What each column would hold if it lasted a whole step, so that a short one doesn't look like a
// dip.
fn Period.levels(self, energy: [Int]) -> List<Int> {
  List.filled_by(energy.size, at => {
    ms = min(@to - @from - at * @step, @step)
    energy[at].mul_div(@step, ms, :up) else panic("a step is no longer than the trace")
  })
}
