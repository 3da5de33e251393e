// The accounts of a whole trace. All energy is in nanojoules.
import ./drain
import ./savings
import ./shares
import ./trace { Trace }

// `shares` has a list for each component, with the share of each of its wakeups.
pub type Ledger {
  pub readonly trace: Trace,
  pub readonly shares: List<List<Int>>,
  pub readonly idle: Int,
  pub readonly total: Int,
}
  // The total is what the watch drew, and the shares and the idle drain add up to it exactly.
  claim @total
    == @trace.components.sum(part => drain.energy(part.power, part.wakeups, @trace.length))
  claim @idle == @trace.components.sum(part => part.power.idle * @trace.length)
  claim @shares.sum(part => part.sum()) + @idle == @total

// What a group of wakeups is charged, and what it would save if all of it vanished.
pub data Figures { wakeups: Int = 0, share: Int = 0, saving: Int = 0 }

// Which wakeups are chosen. It has a list for each component, with a flag for each of its wakeups.
pub type Choice = List<List<Bool>>

pub fn Ledger.new(take loaded: Trace) -> Ledger {
  claim identical(result.trace, loaded)

  var all_shares = List<List<Int>>(), idle = 0, total = 0
  for component in loaded.components {
    own_shares = shares.by_wakeup(component, loaded.length)
    own_idle = component.power.idle * loaded.length
    idle += own_idle
    total += own_idle + own_shares.sum()
    all_shares.push(own_shares)
  }

  Ledger { trace: loaded, shares: all_shares, idle, total }
}

// `groups` puts each of one component's wakeups in one of `count` groups.
pub fn Ledger.by_group(self, component: Size, groups: [Size], count: Size) -> List<Figures> {
  claim result.size == count
  claim every group in 0..count {
    result[group].saving == drain.saving(@trace.components[component], @trace.length, groups, group)
  }

  claim result.sum(figures => figures.share) == @shares[component].sum()

  saved = savings.by_group(@trace.components[component], @trace.length, groups, count)
  var by_group = saved.map(saving => Figures { saving })
  for at, share in @shares[component] {
    edit figures = by_group[groups[at]]
    figures.wakeups += 1
    figures.share += share
  }

  by_group
}

// The chosen wakeups are group 1, and the rest are group 0.
fn groups_of(is_chosen: [Bool]) -> List<Size> {
  claim result.size == is_chosen.size
  claim every at, group in result {
    group == if is_chosen[at] { 1 } else { 0 }
  }

  is_chosen.map(flag => if flag { 1 } else { 0 })
}

spec fn saving_of_chosen(loaded: Trace, choice: Choice, at: Int) -> Int {
  component = loaded.components.get(at) else return 0
  is_chosen = choice.get(at) else return 0
  drain.saving(component, loaded.length, groups_of(is_chosen), 1)
}

// The figures for the chosen wakeups, with all of them gone at once.
pub fn Ledger.together(self, choice: Choice) -> Figures {
  require choice.size == @trace.components.size
  claim result.saving == range_list(0, choice.size).sum(at => saving_of_chosen(@trace, choice, at))

  var sum = Figures {}
  for component, is_chosen in choice { sum.add(@by_group(component, groups_of(is_chosen), 2)[1]) }

  sum
}

// Components don't affect each other, so figures from different ones can be added up. Savings on
// the same component can't.
pub fn Figures.add(edit self, other: Figures) {
  @wakeups += other.wakeups
  @share += other.share
  @saving += other.saving
}
