// Types into the built program, PROGRAM, on a terminal of its own, and checks what it draws.
//
// It gets a million requests, half of which overlap at once, then a million that each have a task
// of their own, and then a million among comments.
import io
import ./player { Player }
import ./keys { backspace, end, enter, home, space }

const half = 500_000

const power_table = "component,idle_mw,active_mw,linger_mw,linger_ms\nradio,1,100,40,5000\n"

// Nest's requests lie one inside another, in 100,000 tasks. Pulse's come later, far apart.
fn nested_trace() -> Text {
  var rows = "start_ms,end_ms,component,app,task\n"
  for n in reverse 0..half {
    rows.add("{n},{2_000_000 - n},radio,Nest,task {n % 100_000}\n")
    rows.add("{3_000_000 + 10_000 * n},{3_001_000 + 10_000 * n},radio,Pulse,beat\n")
  }

  rows
}

// These are in nanojoules, and follow from that trace and the power table.
const nest_energy = 99_000 * 2_000_000 + 39_000 * 5000
const pulse_energy = half * (99_000 * 1000 + 39_000 * 5000)
const idle_energy = 1000 * (3_006_000 + 10_000 * (half - 1))

fn nested_steps() -> List<(Text, Text)> {
  [
    ("", (nest_energy + pulse_energy + idle_energy).with_commas()),
    (enter, nest_energy.with_commas()),
    ("{space}{enter}{enter}", "Watch › radio › Pulse › beat"),
    ("ss{end}", "Line 3. Overlaps nothing."),
    ("{backspace}{backspace}{home}{enter}", "Watch › radio › Nest"),
    // Only the outermost request reaches the first and last milliseconds.
    ("ss{home}", "saving {(2 * 99_000).with_commas()} nJ"),
    ("a{enter}", "Overlaps 100,000 tasks: press i."),
    ("i", "• Nest › task 1 "),
    (end, "• Nest › task 99999 "),
    ("i", "Overlaps 100,000 tasks: press i."),
    ("c", "Nothing is marked"),
  ]
}

// The requests are 10 s apart, and last for 1 s.
fn own_tasks_trace() -> Text {
  var rows = "start_ms,end_ms,component,app,task\n"
  for n in 0..2 * half {
    rows.add("{10_000 * n},{10_000 * n + 1000},radio,Pulse,beat {n}\n")
  }

  rows
}

// These set a wait. As one group they pair up. By itself, each but the last joins the next.
fn own_tasks_steps() -> List<(Text, Text)> {
  beat_energy = pulse_energy / half
  [
    ("", "Nothing is marked"),
    ("w10{enter}", "Waiting moves 500,000 of 1,000,000, by 10 s at most."),
    (space, "{(2 * pulse_energy).with_commas()}  {pulse_energy.with_commas().pad_start(19)}"),
    ("i{end}", "Line 1000000 moves from 2777:46:20.000 to 2777:46:30.000."),
    ("i{enter}{enter}", "{beat_energy.with_commas()}  {beat_energy.with_commas().pad_start(19)}"),
    ("ss{end}", "Waiting moves nothing."),
    ("i", "Task: beat 999999 "),
    ("iw86400{enter}", "wait 86400 s"),
    (home, "Waiting moves 1 of 1, by 10 s at most."),
    ("w{enter}", "▾ Saving"),
  ]
}

// Half a million comments come above the header, and one below each request.
fn commented_trace() -> Text {
  var rows = "# recorder 4.2\n".repeat(half) + "start_ms,end_ms,component,app,task\n"
  for n in 0..2 * half {
    rows.add("{10_000 * n},{10_000 * n + 1000},radio,Pulse,beat\n# beat {n}, on a 1.4\" watch\n")
  }

  rows
}

fn commented_steps() -> List<(Text, Text)> {
  [
    ("", (2 * pulse_energy).with_commas()),
    ("{enter}{enter}{enter}", "Line 500002. Overlaps nothing."),
    (end, "Line 2500000. Overlaps nothing."),
  ]
}

// Each step is some keys, and what the screen has to show after them.
fn play(requests: Str, steps: [(Text, Text)]) {
  io.save("trace.csv", requests)
  var program = Player.start(100)
  for (keys, text) in steps {
    program.press(keys)
    program.wait_for(text)
  }

  program.press("q")
  program.wait_for_exit(0)
}

fn main() {
  io.save("power.csv", power_table)
  play(nested_trace(), nested_steps())
  play(own_tasks_trace(), own_tasks_steps())
  play(commented_trace(), commented_steps())
}
