// The tree that the user descends: the watch, its components, their apps, tasks and wakeups.
import ./ledger { Choice, Figures, Ledger }
import ./trace { Trace, Wakeup }

// Each number is a position in one of the trace's lists. An app or a task stands for its wakeups on
// that one component.
pub type Place =
  | watch
  | component(Size)
  | app(component: Size, app: Size)
  | task(component: Size, task: Size)
  | wakeup(component: Size, wakeup: Size)

pub data Row { place: Place, figures: Figures }

pub fn Place.component_position(self) -> Size? {
  match self {
    :watch => none
    :component(at) | :app(at, _) | :task(at, _) | :wakeup(at, _) => at
  }
}

pub fn Place.parent(self, loaded: Trace) -> Place? {
  match self {
    :watch => none
    :component(_) => :watch
    :app(component, _) => :component(component)
    :task(component, task) => :app(component, loaded.tasks[task].app)
    :wakeup(component, at) => :task(component, loaded.components[component].wakeups[at].task)
  }
}

// Whether the wakeup at this position on this component is part of the place.
pub fn Place.contains(self, loaded: Trace, component: Size, at: Size) -> Bool {
  task = loaded.components[component].wakeups[at].task
  match self {
    :watch => true
    :component(own) => own == component
    :app(own, app) => own == component and app == loaded.tasks[task].app
    :task(own, own_task) => own == component and own_task == task
    :wakeup(own, own_at) => own == component and own_at == at
  }
}

// The same app or task on every component. For any other place, it's that place.
pub fn Place.on_every_component(self, loaded: Trace) -> List<Place> {
  count = loaded.components.size
  match self {
    :app(_, app) => List.filled_by(count, component => :app(component, app))
    :task(_, task) => List.filled_by(count, component => :task(component, task))
    :watch | :component(_) | :wakeup(_, _) => [self]
  }
}

// Returns the row of this place that has the wakeup, if any does.
pub fn Place.row_with(self, loaded: Trace, component: Size, at: Size) -> Place? {
  var row = Place.wakeup(component, at)
  loop {
    parent = try row.parent(loaded)
    if parent == self { return row }
    row = parent
  }
}

// Chooses the wakeups that are in any of the places.
pub fn wakeups_of(loaded: Trace, places: [Place]) -> Choice {
  List.filled_by(loaded.components.size, component => {
    here = places.filter(place => (place.component_position() else component) == component)
    List.filled_by(loaded.components[component].wakeups.size, at => {
      here.any(place => place.contains(loaded, component, at))
    })
  })
}

pub fn figures_of(accounts: Ledger, place: Place) -> Figures {
  accounts.together(wakeups_of(accounts.trace, [place]))
}

// Returns the places one level down. The watch has every component, even one that was never woken.
pub fn rows_in(accounts: Ledger, place: Place) -> List<Row> {
  loaded = accounts.trace
  match place {
    :watch => List.filled_by(loaded.components.size, component => {
      one_group: List<Size> = List.filled(loaded.components[component].wakeups.size, 0)
      Row { place: :component(component), figures: accounts.by_group(component, one_group, 1)[0] }
    })
    :component(component) => split(
      accounts,
      place,
      component,
      loaded.apps.size,
      (_, wakeup) => loaded.tasks[wakeup.task].app,
      app => :app(component, app),
    )
    :app(component, _) => split(
      accounts,
      place,
      component,
      loaded.tasks.size,
      (_, wakeup) => wakeup.task,
      task => :task(component, task),
    )
    :task(component, _) => split(
      accounts,
      place,
      component,
      loaded.components[component].wakeups.size,
      (at, _) => at,
      at => :wakeup(component, at),
    )
    :wakeup(_, _) => []
  }
}

// Makes a row for each key, below `key_count`, that a wakeup of the place has.
fn split(
  accounts: Ledger,
  place: Place,
  component: Size,
  key_count: Size,
  key_of: fn(Size, Wakeup) -> Size,
  place_of: fn(Size) -> Place,
) -> List<Row> {
  // The wakeups outside the place get no row, but they still cover those inside it.
  outside = key_count
  wakeups = accounts.trace.components[component].wakeups
  groups: List<Size> = List.filled_by(wakeups.size, at => {
    if place.contains(accounts.trace, component, at) { key_of(at, wakeups[at]) } else { outside }
  })

  var rows = List<Row>()
  for key, figures in accounts.by_group(component, groups, key_count + 1) {
    if key != outside and figures.wakeups > 0 { rows.push(Row { place: place_of(key), figures }) }
  }

  rows
}
