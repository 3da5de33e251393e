// The accounts of a whole trace. All energy is in nanojoules.
part proofs/ledger

import ./drain
import ./fair
import ./gains
import ./promises
import ./savings
import ./shares
import ./trace { Component, Trace }
import ./waiting { Wait }

// `shares` has a list for each component, with the share of each of its wakeups.
pub type Ledger {
  pub readonly trace: Trace,
  pub readonly shares: List<List<Int>>,
  pub readonly idle: Int,
  pub readonly total: Int,
}
  // The total is what the watch drew, and the shares and the idle drain add up to it exactly.
  claim @total
    == @trace.components.sum(part => drain.energy(part.power, part.wakeups, @trace.length))
  claim @idle == @trace.components.sum(part => part.power.idle * @trace.length)
  claim @shares.sum(part => part.sum()) + @idle == @total
  // Each wakeup has its own fair share.
  claim @shares.size == @trace.components.size
  claim every position, part in @trace.components {
    are_fair(@shares[position], part, @trace.length)
  }

pub spec fn are_fair(charged: [Int], component: Component, length: Int) -> Bool {
  charged.size == component.wakeups.size
    and every at, share in charged { share == fair.share(component, length, at) }
}

// What a group of wakeups is charged, what it would save if all of it vanished, and what it would
// gain if all of it waited.
pub type Figures {
  pub readonly wakeups: Int,
  pub readonly share: Int,
  pub readonly saving: Int,
  pub readonly gain: Int,
}
  // No saving is negative, or larger than the share beside it.
  claim 0 <= @saving <= @share
  // A gain may be negative, but it's never more than the saving beside it.
  claim @gain <= @saving

pub fn Figures.zero() -> Figures { Figures { wakeups: 0, share: 0, saving: 0, gain: 0 } }

// Figures as a proof has them, with no limit on their size.
pub spec data Amounts { wakeups: Int, share: Int, saving: Int, gain: Int }

pub spec fn Figures.amounts(self) -> Amounts {
  Amounts { wakeups: @wakeups, share: @share, saving: @saving, gain: @gain }
}

pub spec fn Amounts.without_gain(self) -> Amounts { Amounts { ..self, gain: 0 } }

// What the figures of one of a component's groups should be.
pub spec fn of_group(
  component: Component,
  length: Int,
  groups: [Size],
  group: Int,
  wait: Wait,
) -> Amounts {
  Amounts {
    wakeups: groups.count(own => own == group),
    share: fair.group_share(component, length, groups, group),
    saving: drain.saving(component, length, groups, group),
    gain: gains.gain(
      component.power,
      length,
      waiting.group_of(component.wakeups, groups, group, wait),
    ),
  }
}

// The same, for the chosen wakeups of the component at this position.
pub spec fn of_chosen(loaded: Trace, choice: [List<Bool>], position: Int, wait: Wait) -> Amounts {
  if loaded.components.get(position) is some(component) and choice.get(position) is some(flags) {
    of_group(component, loaded.length, as_groups(flags), 1, wait)
  } else {
    Amounts { wakeups: 0, share: 0, saving: 0, gain: 0 }
  }
}

// The chosen wakeups are group 1, and the rest are group 0.
pub spec fn as_groups(is_chosen: [Bool]) -> [Size] {
  is_chosen.map(flag => if flag { Size(1) } else { Size(0) })
}

// The same, for those of every component.
pub spec fn of_choice(loaded: Trace, choice: [List<Bool>], wait: Wait) -> Amounts {
  positions = range_list(0, choice.size)
  Amounts {
    wakeups: positions.sum(at => of_chosen(loaded, choice, at, wait).wakeups),
    share: positions.sum(at => of_chosen(loaded, choice, at, wait).share),
    saving: positions.sum(at => of_chosen(loaded, choice, at, wait).saving),
    gain: positions.sum(at => of_chosen(loaded, choice, at, wait).gain),
  }
}

// Which wakeups are chosen. It has a list for each component, with a flag for each of its wakeups.
pub type Choice = List<List<Bool>>

pub spec fn fits(choice: Choice, loaded: Trace) -> Bool {
  choice.size == loaded.components.size
    and every at, part in loaded.components { choice[at].size == part.wakeups.size }
}

pub fn Ledger.new(take loaded: Trace) -> Ledger {
  claim identical(result.trace, loaded)
  claim never panics

  var all_shares = List<List<Int>>(), idle = 0, total = 0
  for done, component in loaded.components {
    invariant 0
      <= idle
      <= total
      <= loaded.components[..done].sum(part => part.power.active) * loaded.length

    spec draw_so_far =
      loaded.components[..done].sum(part => part.power.active) + component.power.active
    prove draw_so_far <= loaded.components.sum(part => part.power.active)
    prove draw_so_far * loaded.length <= Int.max_value()
    proof drain.energy_is_bounded(component.power, component.wakeups, loaded.length)
    own_shares = shares.by_wakeup(component, loaded.length)
    prove every at, share in own_shares { share >= 0 } by {
      promises.nobody_is_overcharged(component, loaded.length, at)
    }

    own_idle = component.power.idle * loaded.length
    idle += own_idle
    total += own_idle + own_shares.sum()
    all_shares.push(own_shares)
  }

  Ledger { trace: loaded, shares: all_shares, idle, total }
}

// `groups` puts each of one component's wakeups in one of `count` groups.
pub fn Ledger.by_group(
  self,
  component: Size,
  groups: [Size],
  count: Size,
  wait: Wait,
) -> List<Figures> {
  require component < @trace.components.size, groups.size == @shares[component].size
  claim result.size == count
  claim every group in 0..count {
    result[group].amounts()
      == of_group(@trace.components[component], @trace.length, groups, group, wait)
  }

  claim result.sum(figures => figures.share) == @shares[component].sum()

  part = @trace.components[component]
  saved = savings.by_group(part, @trace.length, groups, count)
  gained = gains.by_group(part, @trace.length, groups, saved, wait)
  var by_group = List.filled(count, Figures.zero())
  for at, share in @shares[component] {
    invariant by_group.sum(figures => figures.share) == @shares[component][..at].sum()
    invariant every group, figures in by_group {
      figures.wakeups == groups[..at].count(own => own == group)
        and figures.share == fair.group_share(part, @trace.length, groups[..at], group)
    }

    proof promises.nobody_is_overcharged(part, @trace.length, at)
    by_group[groups[at]].add(Figures { wakeups: 1, share, saving: 0, gain: 0 })
  }

  for group, edit figures in by_group {
    proof savings.never_negative(part, @trace.length, groups, group)
    proof fair.saving_is_within_share(part, @trace.length, groups, group)
    proof gains.is_within_saving(part, @trace.length, groups, group, wait)
    figures.saving = saved[group]
    figures.gain = gained[group]
  }

  by_group
}

// A choice makes two groups of a component's wakeups: those that are chosen, and the rest.
const other_group = 0
pub const chosen_group = 1
pub const groups_in_choice = 2

pub fn group_for(is_chosen: Bool) -> Size {
  if is_chosen { chosen_group } else { other_group }
}

fn groups_of(is_chosen: [Bool]) -> List<Size> {
  claim result == as_groups(is_chosen)

  is_chosen.map(group_for)
}

// The figures for the chosen wakeups, with all of them gone at once, or all waiting as one group.
pub fn Ledger.together(self, choice: Choice, wait: Wait) -> Figures {
  require choice.size == @trace.components.size
  claim result.amounts() == of_choice(@trace, choice, wait)

  var sum = Figures.zero()
  for component, is_chosen in choice {
    invariant sum.wakeups
      == range_list(0, component).sum(at => of_chosen(@trace, choice, at, wait).wakeups)
    invariant sum.share
      == range_list(0, component).sum(at => of_chosen(@trace, choice, at, wait).share)
    invariant sum.saving
      == range_list(0, component).sum(at => of_chosen(@trace, choice, at, wait).saving)
    invariant sum.gain
      == range_list(0, component).sum(at => of_chosen(@trace, choice, at, wait).gain)

    sum.add(@by_group(component, groups_of(is_chosen), groups_in_choice, wait)[chosen_group])
  }

  sum
}

// Adds up the shares of the wakeups that aren't chosen. It doesn't subtract from the total, so that
// the sums on the screen are a real check.
pub fn Ledger.share_of_others(self, choice: Choice) -> Int {
  proved require fits(choice, @trace)
  claim result >= 0
  claim of_choice(@trace, choice, waiting.off).share + result + @idle == @total

  var others = 0
  for component, is_chosen in choice {
    invariant range_list(0, component).sum(at => of_chosen(@trace, choice, at, waiting.off).share)
        + others
      == @shares[..component].sum(part => part.sum())

    others += @share_of_others_on(component, is_chosen)
  }

  others
}

fn Ledger.share_of_others_on(self, component: Size, is_chosen: [Bool]) -> Int {
  require component < @trace.components.size, is_chosen.size == @shares[component].size
  spec part = @trace.components[component]
  claim result >= 0
  claim fair.group_share(part, @trace.length, as_groups(is_chosen), 1) + result
    == @shares[component].sum()

  var others = 0
  for at, share in @shares[component] {
    invariant fair.group_share(part, @trace.length, as_groups(is_chosen)[..at], 1) + others
      == @shares[component][..at].sum()

    proof promises.nobody_is_overcharged(part, @trace.length, at)
    if not is_chosen[at] { others += share }
  }

  others
}

// Components don't affect each other, so figures from different ones can be added up. Savings and
// gains on the same component can't.
pub fn Figures.add(edit self, other: Figures) {
  @wakeups += other.wakeups
  @share += other.share
  @saving += other.saving
  @gain += other.gain
}
