// Promises that README.md and NOTES.md make about the definitions themselves. Each is proved for
// its own sake, so keep it even if nothing calls it. The other promises are claims, on the
// functions and types that keep them. The lemmas in proofs/ are only steps toward both kinds.
import ./drain { energy, energy_from }
import ./fair { share }
import ./ledger { Choice, as_groups, fits, of_choice, of_chosen }
import ./power { Power }
import ./savings
import ./trace { Component, Trace, Wakeup }
import ./waiting { Wait }

// Nobody is paid for a request, or charged more than it would draw above idle by itself.
pub proof fn nobody_is_overcharged(component: Component, length: Int, at: Int) {
  require 0 <= at < component.wakeups.size

  spec power = component.power
  spec wakeup = component.wakeups[at]
  claim 0 <= share(component, length, at)
  claim share(component, length, at)
    <= (power.active - power.idle) * (wakeup.end - wakeup.start)
      + (power.lingering - power.idle) * power.linger_ms

  fair.pays_at_most_its_own_time(component.wakeups, drain.lower_layer(power), at, length)
  fair.pays_at_most_its_own_time(component.wakeups, drain.upper_layer(power), at, length)
}

// A row or a set of marks shows no saving if other requests entirely cover each of its own.
pub proof fn covered_choice_saves_nothing(loaded: Trace, choice: Choice, wait: Wait) {
  require fits(choice, loaded)
  require every position, part in loaded.components { are_covered(part.wakeups, choice[position]) }
  claim of_choice(loaded, choice, wait).saving == 0

  prove every position, part in loaded.components {
    of_chosen(loaded, choice, position, wait).saving == 0
  } by {
    savings.covered_saves_nothing(part, loaded.length, as_groups(choice[position]), 1)
  }
}

spec fn are_covered(wakeups: [Wakeup], is_chosen: [Bool]) -> Bool {
  every at, wakeup in wakeups {
    is_chosen.get(at) == false or every ms in wakeup.start..wakeup.end {
      any other_at, other in wakeups {
        is_chosen.get(other_at) == false and other.start <= ms < other.end
      }
    }
  }
}

// A gain is what she'd really get. It's measured by `energy_from`, which is just what would be
// drawn if the trace had been recorded with those starts.
pub proof fn as_if_recorded(
  power: Power,
  wakeups: [Wakeup],
  starts: [Int],
  again: [Wakeup],
  length: Int,
) {
  require again.size == wakeups.size == starts.size
  require every at, wakeup in wakeups {
    again[at].start == starts[at] and again[at].end - again[at].start == wakeup.end - wakeup.start
  }

  claim energy_from(power, wakeups, starts, length) == energy(power, again, length)

  if length > 0 { as_if_recorded(power, wakeups, starts, again, length - 1) }
}
