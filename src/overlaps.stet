// Who else kept a component awake during a wakeup, for the details and the box of names.
import extra/tui
import ./trace { Trace }

// `line` is the wakeup's line in its file. `tasks` has each task once, in order of time.
pub data Overlaps { line: Size, tasks: List<Size> }

// Finds the tasks that keep the component awake at the same time as this wakeup, if only by
// lingering.
pub fn of_wakeup(loaded: Trace, position: Size, at: Size) -> Overlaps {
  component = loaded.components[position]
  own = component.wakeups[at]
  linger_ms = component.power.linger_ms
  var tasks = Set<Size>()
  for other_at, other in component.wakeups {
    if other_at != at and other.start < own.end + linger_ms and own.start < other.end + linger_ms {
      tasks.add(other.task)
    }
  }

  Overlaps { line: own.line, tasks: tasks.keys() }
}

pub fn task_name(loaded: Trace, task: Size) -> Text {
  "{loaded.apps[loaded.tasks[task].app]} › {loaded.tasks[task].name}"
}

// Introduces a list of the tasks, or says that there are none.
pub fn Overlaps.heading(self) -> Text {
  count = if @tasks.is_empty() { "nothing." } else { "{@tasks.size.with_noun("task")}:" }
  "Line {@line}. Overlaps {count}"
}

// Names the tasks if they all fit in `columns`, and otherwise counts them.
pub fn Overlaps.on_one_line(self, loaded: Trace, columns: Size) -> Text {
  if @tasks.is_empty() { return @heading() }

  // There may be a million, so they aren't written out unless they could fit.
  if @tasks.size < columns {
    named = "Line {@line}. Overlaps {@tasks.map(task => task_name(loaded, task)).join(", ")}."
    if tui.display_width(named) <= columns { return named }
  }

  "{@heading()} press i."
}
