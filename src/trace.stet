// The trace: which task held which component, and when.
import ./drain
import ./power { Power, PowerTable }
import ./sheet { Sheet }

// One request. It holds its component from `start` up to but not including `end`, in milliseconds
// since the trace began. `task` is a position in the trace's tasks, and `line` is in its file.
pub data Wakeup { start: Int, end: Int, task: Size, line: Size } where 0 <= start < end

// `app` is a position in the trace's apps. Two apps may each have a task with the same name.
pub data Task { app: Size, name: Text }

pub data Component { name: Text, power: Power, wakeups: List<Wakeup> }

// It runs for `length` milliseconds, from the first request until the last lingering is over.
pub type Trace {
  pub readonly components: List<Component>,
  pub readonly apps: List<Text>,
  pub readonly tasks: List<Task>,
  pub readonly length: Int,
}
  // This is all that the shares and the savings need of a trace.
  claim every part in @components {
    drain.is_in_order(part.wakeups, part.power.linger_ms, @length)
  }
  // It's no longer than it has to be, so no idle drain is made up.
  claim @length == 0 or spans(@components, 0, @length)
  // Its energy fits in an Int, even if every component is active throughout.
  claim @components.sum(part => part.power.active) * @length <= Int.max_value()
  // Every wakeup has a task, and every task has an app.
  claim every part in @components {
    every wakeup in part.wakeups { wakeup.task < @tasks.size }
  }
  claim every task in @tasks { task.app < @apps.size }

const columns = ["start_ms", "end_ms", "component", "app", "task"]

// The result has every component of `powers`, each with its wakeups in order of their starts.
pub fn read_trace(file: [u8], powers: PowerTable) -> Trace {
  // No request is dropped or repeated: each row of the file becomes exactly one wakeup.
  claim if succeeds {
    every line: Size {
      wakeups_from(result.components, line)
        == if sheet.is_row(sheet.lines_of(file), line) { 1 } else { 0 }
    }
  }

  // So does any line below the header that would be a good row, whatever it begins with.
  claim if succeeds {
    every line: Size {
      if sheet.is_below_header(sheet.lines_of(file), line)
          and Sheet.open(file, columns)
            .would_be_row(line, row => is_request(row, powers, longest_trace(powers))) {
        wakeups_from(result.components, line) == 1
      }
    }
  }

  var components = powers.map((name, draws) => Component { name, power: draws, wakeups: [] })
  var apps = Map<Text, Size>(), tasks = Map<Task, Size>(), span: Span? = none
  longest = longest_trace(powers)

  var rows = Sheet.open(file, columns)
  spec opened = rows
  while rows.read_next_row(row => is_request(row, powers, longest)) {
    invariant rows.lines == opened.lines and rows.names == opened.names
    invariant every line: Size {
      if line <= rows.line
          and sheet.is_below_header(rows.lines, line)
          and opened.would_be_row(line, row => is_request(row, powers, longest)) {
        sheet.is_row(rows.lines, line)
      }
    }

    invariant every number: Size {
      wakeups_from(components, number)
        == if number <= rows.line and sheet.is_row(rows.lines, number) { 1 } else { 0 }
    }

    invariant if span is some(known) {
      0 < known.ended - known.began <= longest
        and spans(components, known.began, known.ended)
        and every part in components { part.is_within(known.began, known.ended, tasks.size) }
    } else {
      every part in components { part.wakeups.is_empty() }
    }

    invariant every _, app in apps { app < apps.size }
    invariant every task, position in tasks { task.app < apps.size and position < tasks.size }

    Request { start, end, component, app, task, awake } =
      read_request(rows.row(), powers, longest, above: span)
    span = awake.joined(span)
    app_at = apps.get_or_insert(app, apps.size)
    task_at = tasks.get_or_insert(Task { app: app_at, name: task }, tasks.size)
    components[component].wakeups.push(Wakeup { start, end, task: task_at, line: rows.line })
  }

  // A trace with no requests has no length.
  Trace.new(components, apps.keys(), tasks.keys(), span?.began else 0, span?.ended else 0)
}

// A row of the file, by the file's clock. `component` is a position in the power table, and `awake`
// is the span of this request alone.
data Request { start: Int, end: Int, component: Size, app: Text, task: Text, awake: Span }

// When some requests began and stopped lingering, and the first lines that did so.
data Span { began: Int, ended: Int, began_on: Size, ended_on: Size }

// The span of these requests together with any above them.
fn Span.joined(self, above: Span?) -> Span {
  var both = above else return self
  if @began < both.began { (both.began, both.began_on) = (@began, @began_on) }
  if @ended > both.ended { (both.ended, both.ended_on) = (@ended, @ended_on) }
  both
}

// Every check of a row is made here. With the rows above it, whose span is `above`, it mustn't make
// the trace more than `longest` milliseconds.
fn read_request(row: sheet.Row, powers: PowerTable, longest: Int, above: Span?) -> Request {
  start = row.milliseconds("start_ms")
  end = row.milliseconds("end_ms")
  if end <= start { fail row.mistake("end_ms has to be after start_ms") }

  name = row.name("component")
  component = powers.position(name) else fail row.mistake("{name} isn't in the power table")
  asleep = end.checked_add(powers.value_at(component).linger_ms) else fail row.mistake(too_long)
  awake = Span { began: start, ended: asleep, began_on: row.line, ended_on: row.line }
  whole = awake.joined(above)
  if whole.ended - whole.began > longest {
    fail too_long_between(row, whole.began_on, whole.ended_on)
  }

  Request { start, end, component, app: row.name("app"), task: row.name("task"), awake }
}

// Whether the row would be accepted if it were the only one.
fn is_request(row: sheet.Row, powers: PowerTable, longest: Int) -> Bool {
  _ = read_request(row, powers, longest, above: none) catch _ { return false }
  true
}

// Counts the times from `began`, and sorts the wakeups.
fn Trace.new(
  take components: List<Component>,
  take apps: List<Text>,
  take tasks: List<Task>,
  began: Int,
  ended: Int,
) -> Trace {
  proved require 0 <= began <= ended and (began == ended or spans(components, began, ended))
  proved require every part in components { part.is_within(began, ended, tasks.size) }
  proved require every task in tasks { task.app < apps.size }
  proved require components.sum(part => part.power.active) * (ended - began) <= Int.max_value()
  claim every line: Size {
    wakeups_from(result.components, line) == wakeups_from(old components, line)
  }

  length = ended - began
  spec unsorted = components
  for at, edit component in components {
    invariant every done, part in components[..at] {
      part.power == unsorted[done].power
        and part.is_within(0, length, tasks.size)
        and drain.is_in_order(part.wakeups, part.power.linger_ms, length)
        and (part.starts_at(0) or not unsorted[done].starts_at(began))
        and (part.sleeps_at(length) or not unsorted[done].sleeps_at(ended))
    }

    component.count_from(began)
    component.put_in_order(apps, tasks)
  }

  Trace { components, apps, tasks, length }
}

spec fn wakeups_from(components: [Component], line: Int) -> Int {
  components.sum(part => part.wakeups.count(wakeup => wakeup.line == line))
}

spec fn spans(components: [Component], from: Int, to: Int) -> Bool {
  (any part in components { part.starts_at(from) })
    and any part in components { part.sleeps_at(to) }
}

spec fn Component.starts_at(self, ms: Int) -> Bool {
  any wakeup in @wakeups { wakeup.start == ms }
}

spec fn Component.sleeps_at(self, ms: Int) -> Bool {
  any wakeup in @wakeups { wakeup.end + @power.linger_ms == ms }
}

// Whether each wakeup runs and lingers within the period, and has one of the first `task_count`
// tasks.
spec fn Component.is_within(self, from: Int, to: Int, task_count: Int) -> Bool {
  every wakeup in @wakeups {
    from <= wakeup.start and wakeup.end + @power.linger_ms <= to and wakeup.task < task_count
  }
}

// Returns the most milliseconds whose energy is sure to fit in an Int. At one watt, it's 292 years.
fn longest_trace(powers: PowerTable) -> Int {
  claim result >= 0 and powers.values().sum(draws => draws.active) * result <= Int.max_value()

  most_draw = powers.values().sum(draws => i128(draws.active))
  Int(i128(Int.max_value()) / max(most_draw, 1))
}

const too_long = "this makes the trace too long for its energy to be counted in 64 bits"

// The mistake may be at either end, so it names both.
fn too_long_between(row: sheet.Row, began_on: Int, ended_on: Int) -> sheet.Mistake {
  if began_on == ended_on { return row.mistake(too_long) }
  row.mistake("{too_long}. It would run from line {began_on} to line {ended_on}")
}

fn Component.count_from(edit self, began: Int) {
  claim @power == old @power and @wakeups.size == old @wakeups.size
  claim every at, was in old @wakeups {
    @wakeups[at].start == was.start - began
      and @wakeups[at].end == was.end - began
      and @wakeups[at].task == was.task
      and @wakeups[at].line == was.line
  }

  for edit wakeup in @wakeups {
    wakeup = Wakeup { ..wakeup, start: wakeup.start - began, end: wakeup.end - began }
  }
}

// Names settle a tie, so that no result depends on the order of the file's lines.
fn Component.put_in_order(edit self, apps: [Text], tasks: [Task]) {
  claim @power == old @power and is_permutation(@wakeups, old @wakeups)
  claim every at in 1..@wakeups.size { @wakeups[at - 1].start <= @wakeups[at].start }

  @wakeups.sort_by(wakeup => {
    task = tasks[wakeup.task]
    (wakeup.start, wakeup.end, apps[task.app][..], task.name[..])
  })
}
