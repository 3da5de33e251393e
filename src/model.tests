// A slow and plain account of a watch's drain, for other tests to compare with. It steps through
// every millisecond, and shares no code with the program.
import ./power { Power }
import ./trace { Component, Wakeup }

// These are small, so that generated requests often overlap, touch and tie.
pub type Start = Int where 0 <= it <= 40
pub type Length = Int where 1 <= it <= 12
pub type Choice = Int where 0 <= it <= 2
pub data Request { start: Start, length: Length, component: Choice, app: Choice, task: Choice }
pub type Requests = List<Request> where it.size <= 14
pub data Draws { idle: u8, lingering_extra: u8, active_extra: u8, linger_ms: Start }

// Every generated request has finished lingering by this time.
pub const long_enough = 100

pub fn Draws.power(self) -> Power {
  lingering = Int(@idle) + @lingering_extra
  Power { idle: @idle, lingering, active: lingering + @active_extra, linger_ms: @linger_ms }
}

// Puts all of the requests on one component. A wakeup's task is its request's.
pub fn component_of(power: Power, requests: [Request]) -> Component {
  wakeups = requests.sorted_by(request => request.start).map(request => {
    Wakeup {
      start: request.start,
      end: request.start + request.length,
      task: request.task,
      line: 0,
    }
  })

  Component { name: "radio", power, wakeups }
}

// Runs the component as a state machine, with a countdown for its lingering.
pub fn energy(power: Power, wakeups: [Wakeup], length: Int) -> Int {
  var total = 0, countdown = 0
  for ms in 0..length {
    if wakeups.any(wakeup => wakeup.start <= ms < wakeup.end) {
      total += power.active
      countdown = power.linger_ms
    } else if countdown > 0 {
      total += power.lingering
      countdown -= 1
    } else {
      total += power.idle
    }
  }

  total
}
