// Runs the built program, PROGRAM, on a terminal of its own, with trace.csv and power.csv.
import exec
import net
import settings
import tasks
import extra/term_ui as ui
import extra/tui

// The program's output is played on `screen`, which is a terminal emulator.
pub type Player { pub readonly child: exec.Child, terminal: net.ConnId, screen: tui.Pane }

// This is only to end a script that would otherwise hang.
pub const patience = 60s

// With `input_is_trace`, the trace's path is given as /dev/stdin.
pub fn Player.start(
  columns: tui.Dimension,
  take input: exec.Stdio = :terminal,
  input_is_trace: Bool = false,
) -> Player {
  program = settings.program("PROGRAM") else panic("PROGRAM isn't set")
  stream: exec.Stream = if input is :terminal { :input } else { :output }
  options = exec.Start {
    input,
    output: :terminal,
    error: :terminal,
    rows: 24,
    columns,
    input_permit: exec.any_input(),
  }

  command: exec.Command = if input_is_trace {
    "{program} /dev/stdin power.csv"
  } else {
    "{program} trace.csv power.csv"
  }

  :started(child) = exec.start(command, options) else panic("it didn't start")
  terminal = Exec.stream(child, stream) else panic("it has no terminal")
  Player { child, terminal, screen: tui.Pane.new(columns, 24, 0) }
}

pub fn Player.press(self, keys: Str) { @terminal.add(keys.bytes) }

pub fn Player.text(self) -> Text { @screen.frame(0).text() }

// The cursor's row, with one space between words.
pub fn Player.cursor(self) -> Text {
  ui.highlighted_text(@screen.frame(0)).words().list().join(" ")
}

// Plays the next output to the end of a frame, or returns false if that's not there by the
// deadline.
pub fn Player.watch(edit self, deadline: MonotonicTime) -> Bool {
  loop {
    output = tasks.limit_waits(deadline - Clock.monotonic(), () => @terminal.next()) catch _ {
      none
    }

    _ = @screen.push(output else return false)
    if not @screen.is_updating() { return true }
  }
}

pub fn Player.wait_until(edit self, limit: Duration, what: Str, is_shown: fn(Player) -> Bool) {
  deadline = Clock.monotonic() + limit
  while not is_shown(self) {
    if not @watch(deadline) { panic("it didn't show {what} within {limit}, but {@text()}") }
  }
}

pub fn Player.wait_for(edit self, text: Str) {
  @wait_until(patience, text, seen => seen.text().contains(text))
}

pub fn Player.wait_for_exit(edit self, exit_code: Int, limit: Duration = patience) {
  deadline = Clock.monotonic() + limit

  // Read to the end, since it can't end while the terminal's buffer is full.
  while @watch(deadline) {}
  if Clock.monotonic() >= deadline { panic("it didn't end within {limit}") }
  if not (exec.wait_for_end(@child) is :exited(code) and code == exit_code) {
    panic("it didn't end with {exit_code}")
  }
}
