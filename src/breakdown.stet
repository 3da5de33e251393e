// The tree that the user descends: the watch, its components, their apps, tasks and wakeups.
part proofs/breakdown

import ./drain
import ./fair
import ./gains
import ./ledger { Amounts, Choice, Figures, Ledger }
import ./trace { Component, Trace, Wakeup }
import ./waiting { Wait }

// Each number is a position in one of the trace's lists. An app or a task stands for its wakeups on
// that one component.
pub type Place =
  | watch
  | component(Size)
  | app(component: Size, app: Size)
  | task(component: Size, task: Size)
  | wakeup(component: Size, wakeup: Size)

pub data Row { place: Place, figures: Figures }

// Whether the trace has a wakeup at this position on this component, and it's part of the place.
pub spec fn is_in(loaded: Trace, place: Place, component: Int, at: Int) -> Bool {
  part = loaded.components.get(component) else return false
  wakeup = part.wakeups.get(at) else return false
  match place {
    :watch => true
    :component(own) => own == component
    :app(own, app) => own == component and loaded.tasks.get(wakeup.task)?.app == app
    :task(own, task) => own == component and wakeup.task == task
    :wakeup(own, position) => own == component and position == at
  }
}

pub spec fn is_in_any(loaded: Trace, places: [Place], component: Int, at: Int) -> Bool {
  any place in places { is_in(loaded, place, component, at) }
}

// Like `is_in`, but an app or a task takes in its wakeups on every component.
pub spec fn is_in_anywhere(loaded: Trace, place: Place, component: Int, at: Int) -> Bool {
  part = loaded.components.get(component) else return false
  wakeup = part.wakeups.get(at) else return false
  match place {
    :app(_, app) => loaded.tasks.get(wakeup.task)?.app == app
    :task(_, task) => wakeup.task == task
    :watch | :component(_) | :wakeup(_, _) => is_in(loaded, place, component, at)
  }
}

pub spec fn members_on(loaded: Trace, place: Place, component: Int) -> List<Bool> {
  part = loaded.components.get(component) else return []
  range_list(0, part.wakeups.size).map(at => is_in(loaded, place, component, at))
}

pub spec fn members(loaded: Trace, place: Place) -> Choice {
  range_list(0, loaded.components.size).map(component => members_on(loaded, place, component))
}

// What a place's figures should be: those of all its wakeups, taken together.
pub spec fn of_place(loaded: Trace, place: Place, wait: Wait) -> Amounts {
  opaque
  ledger.of_choice(loaded, members(loaded, place), wait)
}

// Whether `row` is one level below `place`.
pub spec fn is_below(loaded: Trace, row: Place, place: Place) -> Bool {
  match (place, row) {
    (:watch, :component(own)) => own < loaded.components.size
    (:component(component), :app(own, app)) => own == component and app < loaded.apps.size
    (:app(component, app), :task(own, task)) =>
      own == component and loaded.tasks.get(task)?.app == app
    (:task(_, _), :wakeup(own, at)) => is_in(loaded, place, own, at)
    else => false
  }
}

pub spec fn Row.is_right(self, loaded: Trace, parent: Place, wait: Wait) -> Bool {
  is_below(loaded, @place, parent) and @figures.amounts() == of_place(loaded, @place, wait)
}

// Whether `rows`, in any order, are what she should see when she opens the place.
pub spec fn are_rows_of(rows: [Row], loaded: Trace, place: Place, wait: Wait) -> Bool {
  (every row in rows { row.is_right(loaded, place, wait) })
    and has_each_wakeup_once(rows, loaded, place)
    and rows.sum(row => row.figures.share) == of_place(loaded, place, wait).share
}

pub spec fn has_each_wakeup_once(rows: [Row], loaded: Trace, place: Place) -> Bool {
  every component, part in loaded.components {
    every at in 0..part.wakeups.size {
      rows.count(row => is_in(loaded, row.place, component, at))
        == if is_in(loaded, place, component, at) { 1 } else { 0 }
    }
  }
}

pub fn Place.component_position(self) -> Size? {
  match self {
    :watch => none
    :component(at) | :app(at, _) | :task(at, _) | :wakeup(at, _) => at
  }
}

pub fn Place.parent(self, loaded: Trace) -> Place? {
  match self {
    :watch => none
    :component(_) => :watch
    :app(component, _) => :component(component)
    :task(component, task) => :app(component, loaded.tasks[task].app)
    :wakeup(component, at) => :task(component, loaded.components[component].wakeups[at].task)
  }
}

pub fn Place.contains(self, loaded: Trace, component: Size, at: Size) -> Bool {
  claim result == is_in(loaded, self, component, at)

  task = loaded.components[component].wakeups[at].task
  match self {
    :watch => true
    :component(own) => own == component
    :app(own, app) => own == component and app == loaded.tasks[task].app
    :task(own, own_task) => own == component and own_task == task
    :wakeup(own, own_at) => own == component and own_at == at
  }
}

// The same app or task on every component. For any other place, it's that place.
pub fn Place.on_every_component(self, loaded: Trace) -> List<Place> {
  claim every position, part in loaded.components {
    every at in 0..part.wakeups.size {
      is_in_any(loaded, result, position, at) == is_in_anywhere(loaded, self, position, at)
    }
  }

  count = loaded.components.size
  match self {
    :app(_, app) => List.filled_by(count, component => :app(component, app))
    :task(_, task) => List.filled_by(count, component => :task(component, task))
    :watch | :component(_) | :wakeup(_, _) => [self]
  }
}

// Returns the row of this place that has the wakeup, if any does.
pub fn Place.row_with(self, loaded: Trace, component: Size, at: Size) -> Place? {
  claim every row: Place {
    if is_below(loaded, row, self) { (result == row) == is_in(loaded, row, component, at) }
  }

  if self is :wakeup(_, _) or not @contains(loaded, component, at) { return none }
  if self is :watch {
    :component(component)
  } else {
    @row_at(component, @key_of(loaded, component, at))
  }
}

// Chooses the wakeups that are in any of the places.
pub fn wakeups_of(loaded: Trace, places: [Place]) -> Choice {
  claim ledger.fits(result, loaded)
  claim every component, flags in result {
    every at, is_chosen in flags { is_chosen == is_in_any(loaded, places, component, at) }
  }

  List.filled_by(loaded.components.size, component => wakeups_on(loaded, places, component))
}

fn wakeups_on(loaded: Trace, places: [Place], component: Size) -> List<Bool> {
  claim result.size == loaded.components[component].wakeups.size
  claim every at, is_chosen in result { is_chosen == is_in_any(loaded, places, component, at) }

  here = places.filter(place => (place.component_position() else component) == component)
  List.filled_by(loaded.components[component].wakeups.size, at => {
    here.any(place => place.contains(loaded, component, at))
  })
}

pub fn figures_of(accounts: Ledger, place: Place, wait: Wait) -> Figures {
  claim result.amounts() == of_place(accounts.trace, place, wait)

  accounts.together(place.wakeups(accounts.trace), wait)
}

pub fn share_outside(accounts: Ledger, place: Place) -> Int {
  claim result >= 0
  claim of_place(accounts.trace, place, waiting.off).share + result + accounts.idle
    == accounts.total

  accounts.share_of_others(place.wakeups(accounts.trace))
}

fn Place.wakeups(self, loaded: Trace) -> Choice {
  claim result == members(loaded, self) and ledger.fits(result, loaded)

  wakeups_of(loaded, [self])
}

// Returns the places one level down. The watch has every component, even one that was never woken.
pub fn rows_in(accounts: Ledger, place: Place, wait: Wait) -> List<Row> {
  claim if place is :wakeup(_, _) {
    result.is_empty()
  } else {
    are_rows_of(result, accounts.trace, place, wait)
  }

  match place {
    :watch => component_rows(accounts, wait)
    :component(component) | :app(component, _) | :task(component, _) =>
      split(accounts, place, component, wait)
    :wakeup(_, _) => []
  }
}

fn component_rows(accounts: Ledger, wait: Wait) -> List<Row> {
  claim are_rows_of(result, accounts.trace, :watch, wait)

  rows = List.filled_by(accounts.trace.components.size, at => component_row(accounts, at, wait))
  proof components_make_the_watch(rows, accounts.trace, wait)
  rows
}

fn component_row(accounts: Ledger, component: Size, wait: Wait) -> Row {
  claim result.place == :component(component) and result.is_right(accounts.trace, :watch, wait)

  one_group: List<Size> = List.filled(accounts.trace.components[component].wakeups.size, 0)
  proof place_is_group(accounts.trace, :component(component), component, one_group, 0, wait)
  Row { place: :component(component), figures: accounts.by_group(component, one_group, 1, wait)[0] }
}

// The rows of a component, an app or a task are told apart by a key: the position of an app, a task
// or a wakeup. This is how many keys there can be.
fn Place.key_count(self, loaded: Trace, component: Size) -> Size {
  match self {
    :component(_) => loaded.apps.size
    :app(_, _) => loaded.tasks.size
    else => loaded.components[component].wakeups.size
  }
}

fn Place.key_of(self, loaded: Trace, component: Size, at: Size) -> Size {
  task = loaded.components[component].wakeups[at].task
  match self {
    :component(_) => loaded.tasks[task].app
    :app(_, _) => task
    else => at
  }
}

fn Place.row_at(self, component: Size, key: Size) -> Place {
  match self {
    :component(_) => :app(component, key)
    :app(_, _) => :task(component, key)
    else => :wakeup(component, key)
  }
}

// Returns the key of each of the component's wakeups, or the count of keys if it's outside the
// place.
fn Place.keys(self, loaded: Trace, component: Size) -> List<Size> {
  proved require can_split(loaded, self, component)
  claim are_keys(result, loaded, self, component)

  outside = @key_count(loaded, component)
  List.filled_by(loaded.components[component].wakeups.size, at => {
    if @contains(loaded, component, at) { @key_of(loaded, component, at) } else { outside }
  })
}

// Makes a row for each key that a wakeup of the place has.
fn split(accounts: Ledger, place: Place, component: Size, wait: Wait) -> List<Row> {
  require component < accounts.trace.components.size
  proved require place.component_position() == component and place is not :wakeup(_, _)
  claim are_rows_of(result, accounts.trace, place, wait)

  // The wakeups outside the place get no row, but they still cover those inside it.
  outside = place.key_count(accounts.trace, component)
  keys = place.keys(accounts.trace, component)
  by_key = accounts.by_group(component, keys, outside + 1, wait)
  var rows = List<Row>()
  for key, figures in by_key[..outside] {
    invariant every row in rows { row.is_right(accounts.trace, place, wait) }
    invariant rows.sum(row => row.figures.share) == by_key[..key].sum(each => each.share)
    invariant every at, own in keys {
      rows.count(row => is_in(accounts.trace, row.place, component, at))
        == if own < key { 1 } else { 0 }
    }

    prove if figures.wakeups <= 0 { not keys.has(key) and figures.share == 0 }
    if figures.wakeups > 0 {
      proof key_is_row(keys, accounts.trace, place, component, key, wait)
      rows.push(Row { place: place.row_at(component, key), figures })
    }
  }

  proof inside_and_outside(accounts, keys, place, component, wait)
  prove every row in rows { row.place.component_position() == component }
  rows
}
