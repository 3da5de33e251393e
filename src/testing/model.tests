// A slow and plain account of a watch's drain, for other tests to compare with. It steps through
// every millisecond, and uses none of the program's code to work out an answer.
import ../breakdown { Place }
import ../power { Power }
import ../trace { Component, Trace, Wakeup }
import ./files { trace_header }

// These are small, so that generated requests often overlap, touch and tie.
pub type Start = Int where 0 <= it <= 40
pub type Length = Int where 1 <= it <= 12
pub type OneOfThree = Int where 0 <= it <= 2

pub data Request {
  start: Start,
  length: Length,
  component: OneOfThree,
  app: OneOfThree,
  task: OneOfThree,
}

pub type Requests = List<Request> where it.size <= 14
pub data Draws { idle: u8, lingering_extra: u8, active_extra: u8, linger_ms: Start }

// Every generated request has finished lingering by this time.
pub const long_enough = 100

pub fn Draws.power(self) -> Power {
  lingering = Int(@idle) + @lingering_extra
  Power { idle: @idle, lingering, active: lingering + @active_extra, linger_ms: @linger_ms }
}

// Puts all of the requests on one component. A wakeup's task is its request's.
pub fn component_of(power: Power, requests: [Request]) -> Component {
  wakeups = requests.sorted_by(request => request.start).map(request => {
    Wakeup {
      start: request.start,
      end: request.start + request.length,
      task: request.task,
      line: 0,
    }
  })

  Component { name: "radio", power, wakeups }
}

pub const component_names = ["radio", "screen", "cpu"]

// Writes the requests as a trace file, and reads that as the program would.
pub fn trace_of(draws: [Draws; 3], requests: [Request]) -> Trace {
  powers = Map.of_pairs(List.filled_by(3, at => (Text(component_names[at]), draws[at].power())))
  var text = "{trace_header}\n"
  for request in requests {
    text.add("{request.start},{request.start + request.length},")
    text.add("{component_names[request.component]},app {request.app},task {request.task}\n")
  }

  trace.read_trace(text, powers)
}

// The positions in `requests` of those that a row stands for. It goes by the requests as they were
// generated and the names that the row shows, and not by `Place.contains`. With `is_everywhere`, an
// app or a task takes in its requests on every component.
pub fn positions(
  loaded: Trace,
  requests: [Request],
  place: Place,
  is_everywhere: Bool = false,
) -> List<Size> {
  all: List<Size> = List.filled_by(requests.size, at => at)
  all.filter(at => {
    request = requests[at]
    match place {
      :watch => true
      :component(component) => request.component == component
      :app(component, app) => (is_everywhere or request.component == component)
        and loaded.apps[app] == "app {request.app}"
      :task(component, task) => (is_everywhere or request.component == component)
        and loaded.apps[loaded.tasks[task].app] == "app {request.app}"
        and loaded.tasks[task].name == "task {request.task}"
      :wakeup(component, wakeup) => loaded.components[component].wakeups[wakeup].line == at + 2
    }
  })
}

// What the whole watch draws during the period of `requests`, if only those at the positions that
// pass `is_kept` are made.
pub fn watch_energy(draws: [Draws; 3], requests: [Request], is_kept: fn(Size) -> Bool) -> Int {
  began = requests.map(request => request.start).min() else return 0
  var ended = 0, kept: [List<Request>; 3] = [[], [], []]
  for at, request in requests {
    ended = max(ended, request.start + request.length + draws[request.component].linger_ms)
    if is_kept(at) {
      kept[request.component].push(Request { ..request, start: request.start - began })
    }
  }

  var total = 0
  for at, own in kept {
    power = draws[at].power()
    total += energy(power, component_of(power, own).wakeups, ended - began)
  }

  total
}

// Runs the component as a state machine, with a countdown for its lingering.
pub fn energy(power: Power, wakeups: [Wakeup], length: Int) -> Int {
  var total = 0, countdown = 0
  for ms in 0..length {
    if wakeups.any(wakeup => wakeup.start <= ms < wakeup.end) {
      total += power.active
      countdown = power.linger_ms
    } else if countdown > 0 {
      total += power.lingering
      countdown -= 1
    } else {
      total += power.idle
    }
  }

  total
}

// Returns each request's share, by the rule in NOTES.md.
pub fn shares(draws: [Draws; 3], requests: [Request]) -> List<Int> {
  var paid = List.filled(requests.size, 0)
  for component, own in draws {
    here = in_time_order(requests).filter(at => requests[at].component == component)
    charge(edit paid, requests, here, own.lingering_extra, own.linger_ms)
    charge(edit paid, requests, here, own.active_extra, 0)
  }

  paid
}

// Returns the requests' positions.
pub fn in_time_order(requests: [Request]) -> List<Size> {
  all: List<Size> = List.filled_by(requests.size, at => at)
  all.sorted_by(
    at => (requests[at].start, requests[at].length, requests[at].app, requests[at].task)
  )
}

// Runs up a bill, and splits it whenever those who keep the draw on change.
fn charge(edit paid: List<Int>, requests: [Request], here: [Size], microwatts: Int, extra_ms: Int) {
  var payers = List<Size>(), bill = 0
  for ms in 0..long_enough {
    holders = here.filter(at => 0 <= ms - requests[at].start < requests[at].length + extra_ms)
    if holders != payers {
      for rank, at in payers.sorted_by(payer => -(requests[payer].start + requests[payer].length)) {
        paid[at] += bill / payers.size + if rank == 0 { bill % payers.size } else { 0 }
      }

      (payers, bill) = (holders, 0)
    }

    bill += microwatts
  }
}

// Returns when each request would start if those at the positions in `group` waited, by the three
// rules in README.md.
pub fn starts_after_waiting(requests: [Request], group: [Size], wait: Int) -> List<Int> {
  var starts: List<Int> = requests.map(request => request.start)
  for component in 0..3 {
    here = in_time_order(requests).filter(at => requests[at].component == component)
    outside = here.filter(at => not group.has(at)).map(at => requests[at])
    var rest = List<Size>()
    for at in here.filter(each => group.has(each)) {
      start = requests[at].start
      if outside.any(other => 0 <= start - other.start < other.length) { continue }
      if outside.first_where(other => 0 <= other.start - start <= wait) is some(joined) {
        starts[at] = joined.start
      } else {
        rest.push(at)
      }
    }

    while rest.first() is some(earliest) {
      batch = rest.filter(at => requests[at].start - requests[earliest].start <= wait)
      for at in batch { starts[at] = requests[batch[batch.size - 1]].start }
      rest.retain(at => not batch.has(at))
    }
  }

  starts
}

// Records the trace again with those moves, and compares what's drawn over the same long period.
pub fn gain(draws: [Draws; 3], requests: [Request], group: [Size], wait: Int) -> Int {
  starts = starts_after_waiting(requests, group, wait)
  var gained = 0
  for component, own in draws {
    var before = List<Request>(), after = List<Request>()
    for at, request in requests {
      if request.component == component {
        before.push(request)
        after.push(Request { ..request, start: starts[at] })
      }
    }

    power = own.power()
    gained += energy(power, component_of(power, before).wakeups, long_enough)
    gained -= energy(power, component_of(power, after).wakeups, long_enough)
  }

  gained
}
