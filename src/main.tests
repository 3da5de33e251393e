// These tests run the real main on a fake terminal. Time is simulated, so waiting takes no time.
import sockets { FakeSignals }
import system { FakeDisk, FakeEnv, FakeLog, FakeStdin, FakeStdout }
import unix { FakeTerminal }
import extra/tui
import /test/keys {
  backspace, ctrl_c, ctrl_h, down, end, enter, escape, home, left, page_down, page_up, right, space,
  up,
}
import /test/sample { sample_powers, sample_trace }
import ./testing/examples
import ./testing/files { power_file, power_header, trace_file, trace_header }
import ./testing/screens { plain, screen_after }

fn disk_with_files() -> FakeDisk {
  var disk = FakeDisk.new()
  disk.files["power.csv"] = power_file("radio,1,100,40,5000\n").into_bytes()
  disk.files["trace.csv"] = trace_file("0,1000,radio,Mail,sync\n").into_bytes()
  disk
}

with Env = FakeEnv { vars: Map(), arguments: ["trace.csv", "power.csv"] },
  Fs, Disk = disk_with_files(),
  Log = FakeLog.new(),
  Signals = FakeSignals.new(),
  Stdin = FakeStdin { input: [], stays_open: true },
  Stdout, Console = FakeStdout.new(),
  Terminal = FakeTerminal.new()

test "q quits, and the terminal is put back" {
  run_as_written()  // If the q were lost, the program would rightly keep running.
  Stdin.after(1s, "q")
  expect main() == 0 and Terminal.mode is :normal
  expect Stdout.out.contains("radio")
}

test "q quits from the help" {
  run_as_written()
  use_sample()
  Stdin.after(1s, "?")
  Stdin.after(2s, "q")
  expect main() == 0 and Stdout.out.contains("(Esc closes this)")
}

const leave_full_screen = "\x1b[?1049l"

// Runs the program while the keys arrive all at once, as they do if she types while it's busy.
// Returns the last screen that it drew. q doesn't quit from the prompt, so there it takes Ctrl-C.
fn shown_by_program(keys: Str, ends_in_prompt: Bool = false) -> Text {
  run_as_written()  // If a key were lost on its way, the screen would rightly differ.
  Stdin.after(1s, keys)
  Stdin.after(2s, if ends_in_prompt { ctrl_c } else { "q" })
  expect main() == if ends_in_prompt { 130 } else { 0 }

  var screen = tui.Pane.new(80, 24, 0)
  _ = screen.push(Stdout.out.cut_bytes(leave_full_screen).0)
  screen.frame(0).text()
}

test "a key that comes right after Esc isn't lost, and nor is the Esc" {
  screen = shown_by_program("{enter}{enter}{escape}{space}")
  expect screen.starts_with("Watch › radio  ") and screen.contains("● Mail")
}

test "Backspace goes back up on a terminal that sends it as Ctrl-H" {
  expect shown_by_program("{enter}{enter}{ctrl_h}").starts_with("Watch › radio  ")
}

// What terminals send for each key that the help lists, apart from q. They differ on some.
table Press       | code: Str | key: tui.Key {
  up              | up        | :up
  down            | down      | :down
  right           | right     | :right
  left            | left      | :left
  page_up         | page_up   | :page_up
  page_down       | page_down | :page_down
  home            | home      | :home
  end             | end       | :end
  enter           | enter     | :enter
  backspace       | backspace | :backspace
  escape          | escape    | :escape
  mark            | space     | :char(' ')
  mark_everywhere | "a"       | :char('a')
  clear           | "c"       | :char('c')
  sort            | "s"       | :char('s')
  units           | "u"       | :char('u')
  names           | "i"       | :char('i')
  wait            | "w"       | :char('w')
  help            | "?"       | :char('?')
  vt_up           | "\x1bOA"  | :up
  vt_down         | "\x1bOB"  | :down
  vt_right        | "\x1bOC"  | :right
  vt_left         | "\x1bOD"  | :left
  vt_backspace    | ctrl_h    | :backspace
  xterm_home      | "\x1bOH"  | :home
  xterm_end       | "\x1bOF"  | :end
  linux_home      | "\x1b[1~" | :home
  linux_end       | "\x1b[4~" | :end
  rxvt_home       | "\x1b[7~" | :home
  rxvt_end        | "\x1b[8~" | :end
}

type Presses = List<Press> where it.size <= 12

fn use_sample() {
  Fs.files["trace.csv"] = copy sample_trace.bytes
  Fs.files["power.csv"] = copy sample_powers.bytes
}

// The screen once the view has been handed each key by itself, with no terminal between.
fn shown_by_view(presses: [Press]) -> Text {
  var screen = screen_after("", examples.sample())
  for press in presses { screen.send_event(:key(press.key, :plain)) }
  screen.text()
}

// It starts among the radio's apps, with one marked, where every key has something to do.
fn check_keys(later: [Press]) {
  use_sample()
  presses = [Press.enter, :down, :mark] + later
  expected = shown_by_view(presses)
  keys = presses.map(press => press.code).join("")
  expect shown_by_program(keys, ends_in_prompt: expected.contains("(Esc cancels)")) == expected
}

test "each key works, however the terminal sends it" { check_keys([each(Press.all)]) }

test "keys that arrive together do what they'd do one at a time" (presses: Presses) {
  check_keys(presses)
}

test "the sample shows what the README says it does" {
  use_sample()
  screen = plain(shown_by_program("{enter}{space}{down}{down}{down}{space}{home}"))
  expect screen.contains("● Analytics 7 2,360,261,066 5.6% 0 ")
  expect screen.contains("Removing this row saves 15.7% of the total")
  expect screen.contains("Marked: saves 24.4%")
}

test "the sample's gains are those in the README" {
  expect screen_after("{enter}w30{enter}ss", examples.sample()).gains() == [
    "Chat 1,904,844,000",
    "Mail 1,755,149,200",
    "Workout 314,523,200",
    "Music 124,444,800",
    "Analytics 0",
    "Watch 0",
    "Weather -2,384,000",
  ]

  expect screen_after("{enter}w30{enter}ss{home}", examples.sample())
    .has_line("Waiting moves 7 of 8, by 27.798 s at most.")

  marking = "{enter}w30{enter}ss{home}{space}{down}{space}"
  var screen = screen_after(marking, examples.sample())
  expect screen.line_with("● Marked").ends_with(" 6,525,762,000 4,215,033,600")

  screen.press(left)
  expect screen.line_with("These rows together").ends_with(" 6,300,106,200")
  expect screen.has_line("= Total 41,785,404,600 100.0%")
}

test "Ctrl-C isn't a success" {
  run_as_written()
  Stdin.after(1s, ctrl_c)
  expect main() == 130
}

test "the terminal is put back after SIGTERM" {
  run_as_written()  // If the signal were lost, the program would rightly keep running.
  Signals.after(1s, :term)
  _ = main()
  expect Terminal.mode is :normal and Signals.exit_signal == :term
}

test "it says so if there's no terminal" {
  Terminal.attached = false
  expect main() == 1 and Log.lines.any(line => line.contains("can't use the terminal"))
}

test "it says why if standard input is a pipe or a file" {
  Terminal.has_piped_input = true
  Stdin.stays_open = false
  expect main() == 1
  expect Log.lines == ["awake: can't use the terminal: {keys_are_read}"]
}

const keys_are_read = "keys are read from standard input, so it can't be a pipe or a file"

test "a mistake in a file comes before any trouble with the terminal" {
  Terminal.has_piped_input = true
  Fs.files["trace.csv"] = trace_file("0,1,gps,Maps,fix\n").into_bytes()
  expect main() == 1
  expect Log.lines == ["awake: trace.csv, line 2: gps isn't in the power table"]
}

test "standard input isn't blamed if only the output is redirected" {
  Terminal.has_piped_output = true
  expect main() == 1
  expect Log.lines == ["awake: can't use the terminal: {terminal.NoTerminal {}}"]
}

test "a mistake is reported with its file and line" {
  Fs.files["power.csv"] = power_file("radio,9,1,,\n").into_bytes()
  expect main() == 1
  expect Log.lines == ["awake: power.csv, line 2: active_mw is below idle_mw"]
}

test "a mistake in the trace names that file" {
  Fs.files["trace.csv"] = trace_file("0,1,gps,Maps,fix\n").into_bytes()
  expect main() == 1
  expect Log.lines == ["awake: trace.csv, line 2: gps isn't in the power table"]
}

const latin_1_name: [u8] = ['C', 'a', 'f', 0xe9]

test "a name in the trace that isn't UTF-8 is reported with its line" {
  Fs.files["trace.csv"] =
    concat([trace_header, "\n0,1,radio,Café,a\n\n0,1,radio,", latin_1_name, ",a\n0,1,radio,b,b\n"])
  expect main() == 1
  expect Log.lines == ["awake: trace.csv, line 4: the data isn't valid UTF-8"]
}

test "a name in the power table that isn't UTF-8 is reported with its line" {
  Fs.files["power.csv"] = concat([power_header, "\n", latin_1_name, ",1,2,,"])
  expect main() == 1
  expect Log.lines == ["awake: power.csv, line 2: the data isn't valid UTF-8"]
}

test "a missing file is reported" {
  _ = Fs.files.swap_remove("power.csv")
  expect main() == 1 and Log.lines.any(line => line.contains("no such file"))
}

test "it says what's missing if it's given no power table" {
  use_sample()
  Env.arguments = ["trace.csv"]
  expect main() == 2 and Stdout.out.is_empty()
  expect Log.lines == ["awake: too few arguments for TRACE POWER: expected 2 (see --help)"]
}
