// awake TRACE POWER
//
// Shows who kept a smartwatch awake, and what it would save to remove them.
import cli
import io
import screen_io { ScreenIo }
import system
import terminal
import extra/term_ui as ui
import ./ledger { Ledger }
import ./power
import ./sheet { Mistake }
import ./trace
import ./view

// Shows each task's share of a watch's battery drain, and what removing it would really save.
data Options {
  trace: cli.File,  // a CSV file with start_ms, end_ms, component, app and task
  power: cli.File,  // a CSV file with component, idle_mw, active_mw, linger_mw and linger_ms
}

Options is cli.Cli { trace as "TRACE", power as "POWER" }

// How long the program has to finish after a signal such as SIGTERM.
const time_to_stop = 5s

type Failure { message: LogLine }

fn read_file<T: Owned>(file: cli.File, parse: fn([u8]) -> T fails Mistake) -> T {
  bytes = io.read(file.path()) catch e { fail Failure { message: "{e}" } }
  parse(bytes) catch e {
    fail Failure { message: "{file}, line {e.line}: {system.unquoted_line(e.message)}" }
  }
}

fn load(options: Options) -> Ledger {
  powers = read_file(options.power, power.read_table)
  Ledger.new(read_file(options.trace, bytes => trace.read_trace(bytes, powers)))
}

// Takes over the terminal, runs the view until it ends, and then puts the terminal back.
fn explore(take accounts: Ledger) -> ui.Ending {
  if not Terminal.is_terminal(:input) {
    fail Failure {
      message: "can't use the terminal: keys are read from standard input, so it can't be a pipe or a file",
    }
  }

  var app = view.App.new(accounts)

  // Keys that are typed while it's busy arrive together, and Esc before one would be read as Alt.
  options = ui.Options { uses_alt: false }
  (ending, received) = terminal.full_screen(time_to_stop, screen => with ScreenIo = screen.io() {
    ui.run_without_undo(options, view: (edit provider) => with ui.View = edit provider {
      view.show(edit app)
    })
  }) catch e {
    fail Failure { message: "can't use the terminal: {e}" }
  }

  // If a signal stopped the program, it exits by that signal once main has returned.
  if received is some(signal) { Signals.exit_with_signal(signal) }
  ending
}

fn main() -> u8 {
  options = cli.read<Options>("awake") catch e { return cli.report(e) }
  ending = explore(load(options)) catch failure { return io.report(1, "awake: {failure.message}") }

  match ending {
    :quit => 0
    :interrupted => 130  // as a shell reports Ctrl-C
  }
}
