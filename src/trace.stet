// The trace: which task held which component, and when.
import ./power { Power, PowerTable }
import ./sheet { Sheet }

// One request. It holds its component from `start` up to but not including `end`, in milliseconds
// since the trace began. `task` is a position in the trace's tasks, and `line` is in its file.
pub data Wakeup { start: Int, end: Int, task: Size, line: Size } where 0 <= start < end

// `app` is a position in the trace's apps. Two apps may each have a task with the same name.
pub data Task { app: Size, name: Text }

pub data Component { name: Text, power: Power, wakeups: List<Wakeup> }

// It runs for `length` milliseconds, from the first request until the last lingering is over.
pub data Trace { components: List<Component>, apps: List<Text>, tasks: List<Task>, length: Int }

const columns = ["start_ms", "end_ms", "component", "app", "task"]

// The result has every component of `powers`, each with its wakeups in order of their starts.
pub fn read_trace(file: [u8], powers: PowerTable) -> Trace {
  var components = powers.map((name, draws) => Component { name, power: draws, wakeups: [] })
  positions = Map.of_pairs(List.filled_by(components.size, at => (components[at].name, at)))
  var apps = Map<Text, Size>(), tasks = Map<Task, Size>()
  var began = Int.max_value(), ended = 0
  longest = longest_trace(powers)

  var rows = Sheet.open(file, columns)
  for line in rows.row_lines() {
    rows.go_to(line)
    row = rows.row()
    start = row.milliseconds("start_ms")
    end = row.milliseconds("end_ms")
    if end <= start { fail row.mistake("end_ms has to be after start_ms") }

    name = row.name("component")
    at = positions.get(name) else fail row.mistake("{name} isn't in the power table")
    asleep = end.checked_add(components[at].power.linger_ms) else fail too_long(row)
    (began, ended) = (min(began, start), max(ended, asleep))
    if ended - began > longest { fail too_long(row) }

    app = apps.get_or_insert(row.name("app"), apps.size)
    task = tasks.get_or_insert(Task { app, name: row.name("task") }, tasks.size)
    components[at].wakeups.push(Wakeup { start, end, task, line: row.line })
  }

  length = if tasks.is_empty() { 0 } else { ended - began }
  var loaded = Trace { components, apps: apps.keys(), tasks: tasks.keys(), length }
  loaded.put_in_order(began)
  loaded
}

// Returns the most milliseconds whose energy is sure to fit in an Int. At one watt, it's 292 years.
fn longest_trace(powers: PowerTable) -> Int {
  most_draw = powers.values().sum(draws => i128(draws.active))
  Int(i128(Int.max_value()) / max(most_draw, 1))
}

fn too_long(row: sheet.Row) -> sheet.Mistake {
  row.mistake("this makes the trace too long for its energy to be counted in 64 bits")
}

// Counts the times from `began`, and sorts by them. Names settle a tie, so that no result depends
// on the order of the file's lines.
fn Trace.put_in_order(edit self, began: Int) {
  for edit component in @components {
    for edit wakeup in component.wakeups {
      wakeup = Wakeup { ..wakeup, start: wakeup.start - began, end: wakeup.end - began }
    }

    component.wakeups.sort_by(wakeup => {
      task = @tasks[wakeup.task]
      (wakeup.start, wakeup.end, @apps[task.app][..], task.name[..])
    })
  }
}
