// Checks that the built program keeps up with the keys, on a million requests from 1,000 apps.
import io
import ./player { Player }
import ./keys { ctrl_c, down, end, enter, home, page_down, page_up, up, wheel_down, wheel_up }
import ./sample { sample_powers }

// These limits come from the requirements.
const longest_still = 500ms
const time_to_stop = 1s

fn write_files() {
  io.save("power.csv", sample_powers)
  var rows = "start_ms,end_ms,component,app,task\n"
  for n in 0..1_000_000 {
    rows.add("{600 * n},{600 * n + 900},radio,app{n % 1000},sync\n")
  }

  io.save("trace.csv", rows)
}

// `wait` is in seconds.
fn started(wait: Int) -> Player {
  var program = Player.start(80)
  program.wait_for("It draws")
  if wait > 0 {
    program.press("w{wait}{enter}")
    program.wait_for("Waiting moves")
  }

  program
}

// Sends ↓ 30 times a second, and checks that the cursor is seen to move meanwhile.
fn hold_down(edit program: Player, presses: Int) {
  began = Clock.monotonic()
  var cursor = program.cursor(), moved = began
  for sent in 0..presses {
    while program.watch(began + 1s * sent / 30) {
      if program.cursor() != cursor { (cursor, moved) = (program.cursor(), Clock.monotonic()) }
    }

    if Clock.monotonic() - moved > longest_still { panic("the cursor stuck on {cursor}") }
    program.press(down)
  }
}

fn check_held_key(wait: Int) {
  var program = started(wait)
  program.press(enter)
  program.wait_for("On all components")

  hold_down(edit program, 300)
  last = if wait > 0 {
    "app356 107,760,000,000 36,000,000,000 0"
  } else {
    "app356 107,760,000,000 0.1% 36,000,000,000"
  }

  program.wait_until(time_to_stop, last, seen => seen.cursor().starts_with(last))
  program.wait_for("On all components: share 107,760,000,000 nJ, saving 36,000,000,000 nJ.")

  hold_down(edit program, 60)
  program.press(ctrl_c)
  program.wait_for_exit(130, time_to_stop)
}

table Moving | forth: Str    | back: Str {
  arrows     | down          | up
  pages      | page_down     | page_up
  ends       | end           | home
  wheel      | wheel_down(3) | wheel_up(3)
}

// Sends 600 keys at once, which lead back to the top row. The help opens once they're all handled.
fn check_burst(edit program: Player, keys: Moving) {
  before = program.text()
  top = program.cursor()
  program.press(keys.forth)
  program.wait_until(time_to_stop, "another row", seen => seen.cursor() != top)

  program.press(keys.back + (keys.forth.repeat(3) + keys.back.repeat(3)).repeat(100) + "?")
  program.wait_until(time_to_stop, "the help", seen => seen.text().contains("(Esc closes this)"))
  program.press("?")
  program.wait_until(player.patience, before, seen => seen.text() == before)
}

// The levels are the components, the apps and the wakeups. An app has only one task.
fn check_every_way_to_move(wait: Int) {
  var program = started(wait)
  for (opening, details) in [
    ("", "It draws"),
    (enter, "On all components"),
    ("{enter}{enter}", "Overlaps"),
  ] {
    program.press(opening)
    program.wait_for(details)
    for keys in Moving.all { check_burst(edit program, keys) }
  }

  program.press("q")
  program.wait_for_exit(0)
}

fn main() {
  write_files()
  for wait in [0, 30] {
    check_every_way_to_move(wait)
    check_held_key(wait)
  }
}
