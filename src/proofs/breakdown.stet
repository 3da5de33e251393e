part of breakdown

// A group's figures depend only on who is in it, and not on how the others are grouped.
proof fn same_members(wakeups: [Wakeup], groups: [Size], group: Int, others: [Size], other: Int) {
  require every at in 0..wakeups.size { (groups.get(at) == group) == (others.get(at) == other) }
  claim drain.without(wakeups, groups, group) == drain.without(wakeups, others, other)

  if wakeups.size > 0 {
    same_members(wakeups[..wakeups.size - 1], groups, group, others, other)
  }
}

proof fn same_amounts(
  part: Component,
  length: Int,
  groups: [Size],
  group: Int,
  others: [Size],
  other: Int,
  wait: Wait,
) {
  require groups.size == part.wakeups.size, others.size == part.wakeups.size
  require every at in 0..groups.size { (groups[at] == group) == (others[at] == other) }
  claim ledger.of_group(part, length, groups, group, wait)
    == ledger.of_group(part, length, others, other, wait)

  same_members(part.wakeups, groups, group, others, other)
}

proof fn nobody_vanishes(wakeups: [Wakeup], groups: [Size], group: Int) {
  require every own in groups { own != group }
  claim drain.without(wakeups, groups, group) == wakeups
}

proof fn empty_group(part: Component, length: Int, groups: [Size], group: Int, wait: Wait) {
  require every own in groups { own != group }
  claim ledger.of_group(part, length, groups, group, wait)
    == Amounts { wakeups: 0, share: 0, saving: 0, gain: 0 }

  nobody_vanishes(part.wakeups, groups, group)
  gains.nothing_moves(part.power, length, waiting.group_of(part.wakeups, groups, group, wait))
}

proof fn nothing_elsewhere(loaded: Trace, place: Place, component: Size, other: Int, wait: Wait) {
  require place.component_position() == component,
    0 <= other < loaded.components.size,
    other != component
  claim ledger.of_chosen(loaded, members(loaded, place), other, wait)
    == Amounts { wakeups: 0, share: 0, saving: 0, gain: 0 }

  empty_group(
    loaded.components[other],
    loaded.length,
    ledger.as_groups(members_on(loaded, place, other)),
    1,
    wait,
  )
}

// A place on one component has the figures of any group there that has just its wakeups.
proof fn place_is_group(
  loaded: Trace,
  place: Place,
  component: Size,
  groups: [Size],
  group: Int,
  wait: Wait,
) {
  require place.component_position() == component, component < loaded.components.size
  require groups.size == loaded.components[component].wakeups.size
  require every at, own in groups { (own == group) == is_in(loaded, place, component, at) }
  claim of_place(loaded, place, wait)
    == ledger.of_group(loaded.components[component], loaded.length, groups, group, wait)

  chosen = members(loaded, place)
  own = ledger.of_chosen(loaded, chosen, component, wait)
  same_amounts(
    loaded.components[component],
    loaded.length,
    groups,
    group,
    ledger.as_groups(chosen[component]),
    1,
    wait,
  )
  prove every other in 0..chosen.size {
    if other != component {
      ledger.of_chosen(loaded, chosen, other, wait)
        == Amounts { wakeups: 0, share: 0, saving: 0, gain: 0 }
    }
  } by {
    nothing_elsewhere(loaded, place, component, other, wait)
  }

  prove ledger.of_choice(loaded, chosen, wait).wakeups == own.wakeups
  prove ledger.of_choice(loaded, chosen, wait).share == own.share
  prove ledger.of_choice(loaded, chosen, wait).saving == own.saving
  prove ledger.of_choice(loaded, chosen, wait).gain == own.gain
}

spec fn can_split(loaded: Trace, place: Place, component: Size) -> Bool {
  place.component_position() == component
    and component < loaded.components.size
    and place is not :wakeup(_, _)
}

spec fn are_keys(keys: [Size], loaded: Trace, place: Place, component: Size) -> Bool {
  part = loaded.components.get(component) else return false
  outside = place.key_count(loaded, component)
  keys.size == part.wakeups.size and every at, key in keys {
    if is_in(loaded, place, component, at) {
      key < outside and is_in(loaded, place.row_at(component, key), component, at)
    } else {
      key == outside
    }
  }
}

proof fn key_is_row(
  keys: [Size],
  loaded: Trace,
  place: Place,
  component: Size,
  key: Size,
  wait: Wait,
) {
  require can_split(loaded, place, component), are_keys(keys, loaded, place, component)
  require keys.has(key), key < place.key_count(loaded, component)

  spec row = place.row_at(component, key)
  claim is_below(loaded, row, place)
  claim every at, own in keys { (own == key) == is_in(loaded, row, component, at) }
  claim of_place(loaded, row, wait)
    == ledger.of_group(loaded.components[component], loaded.length, keys, key, wait)

  place_is_group(loaded, row, component, keys, key, wait)
}

// A place's share is its component's, less that of the wakeups outside it.
proof fn inside_and_outside(
  accounts: Ledger,
  keys: [Size],
  place: Place,
  component: Size,
  wait: Wait,
) {
  require can_split(accounts.trace, place, component),
    are_keys(keys, accounts.trace, place, component)

  spec loaded = accounts.trace
  claim of_place(loaded, place, wait).share + fair.group_share(
    loaded.components[component],
    loaded.length,
    keys,
    place.key_count(loaded, component),
  ) == accounts.shares[component].sum()

  place_is_group(
    loaded,
    place,
    component,
    ledger.as_groups(members_on(loaded, place, component)),
    1,
    wait,
  )
}

proof fn components_make_the_watch(rows: [Row], loaded: Trace, wait: Wait) {
  require rows.size == loaded.components.size
  require every at, row in rows {
    row.place is :component(own) and own == at and row.is_right(loaded, :watch, wait)
  }

  claim are_rows_of(rows, loaded, :watch, wait)

  prove every at, row in rows {
    row.figures.share == ledger.of_chosen(loaded, members(loaded, :watch), at, wait).share
  } by {
    place_is_group(
      loaded,
      row.place,
      Size(at),
      ledger.as_groups(members_on(loaded, :watch, at)),
      1,
      wait,
    )
  }
}

pub proof fn nothing_chosen(loaded: Trace, choice: Choice, wait: Wait) {
  require ledger.fits(choice, loaded), every flags in choice { not flags.has(true) }
  claim ledger.of_choice(loaded, choice, wait)
    == Amounts { wakeups: 0, share: 0, saving: 0, gain: 0 }

  prove every at in 0..choice.size {
    ledger.of_chosen(loaded, choice, at, wait)
      == Amounts { wakeups: 0, share: 0, saving: 0, gain: 0 }
  } by {
    empty_group(loaded.components[at], loaded.length, ledger.as_groups(choice[at]), 1, wait)
  }
}

pub proof fn only_gain_depends_on_wait(loaded: Trace, place: Place, wait: Wait) {
  claim of_place(loaded, place, wait).without_gain()
    == of_place(loaded, place, waiting.off).without_gain()

  ledger.only_gain_depends_on_wait(loaded, members(loaded, place), wait)
}
