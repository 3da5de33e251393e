import /test/keys {
  down, end, enter, escape, home, left, page_down, page_up, space, up, wheel_down, wheel_up,
}
import ./testing/examples
import ./testing/files { power_file, power_header, read_files, trace_file, trace_header }
import ./testing/model
import ./testing/screens { Screen, plain, screen_after }

test "the top line gives the wait, in seconds, until she changes it" {
  expect screen_after("{enter}w20{enter}", examples.pings()).lines()[0]
    == "Watch › radio wait 20 s trace of 0:01:31.000"
  expect screen_after("{enter}w20{enter}{space}c{left}", examples.pings()).lines()[0]
    == "Watch wait 20 s trace of 0:01:31.000"
  expect screen_after("{enter}w20{enter}w0.25{enter}", examples.pings())
    .lines()[0]
    .contains(" wait 0.25 s ")
}

test "a name can't send codes to the terminal" {
  loaded = examples.with_small_powers("0,1,gps,\"a\x1b[2J\x0b\u{85}b\",c")
  text = screen_after("{enter}{enter}", loaded).text()
  expect not text.contains("\x1b") and text.lines()[1].contains("Task")
}

test "? opens the help, which takes the keys until it's closed" {
  expect screen_after("?").text().contains("Mark this app or task on all components")
  expect screen_after("?{space}s?").lines() == screen_after("").lines()
  expect screen_after("{enter}?{each(escape, enter)}").lines() == screen_after(enter).lines()
}

test "the longest traces can be explored to the bottom" {
  (active_mw, total) = each(("0", "0 0%"), ("0.001", "9,223,372,036,854,775,807"))
  last_ms = Int.max_value() - 5
  loaded = read_files(
    trace_file("0,{last_ms},radio,a,a\n1,2,radio,a,a\n{last_ms - 1},{last_ms},radio,a,a"),
    power_file("radio,0,{active_mw},{active_mw},5"),
  )

  lines = screen_after("{enter}{enter}a{enter}u{down}{down}u", loaded).lines()
  expect lines.has("= Total {total}")
}

test "files with no rows are shown as nothing drawn" {
  empty = read_files(trace_header, each(examples.small_powers, power_header))
  expect screen_after("{enter}{left}", empty).has_line("= Total 0 0%")
}

test "no keys break the screen, at any size" (
  draws: [model.Draws; 3],
  made: model.Requests,
  choices: List<u8>,
  columns: u8,
  rows: u8,
) {
  var screen = Screen.new(model.trace_of(draws, made), (columns, rows % 50))
  screen.draw()
  for choice in choices.first_items(30) {
    events = screen.session.active_events()
    screen.send_event(events[choice % events.size])
    state = screen.app.explorer
    expect state.current() is not none
    expect state.rows.sum(row => row.figures.share) == state.subtotal.share
  }
}

test "the help and the bottom line give the keys i and w, and the line fits in 80 columns" {
  expect screen_after("?").lines().any(line => line.contains("i Show the row's whole names"))
  expect screen_after("?").lines().any(line => line.contains("w Set the longest wait"))
  expect screen_after("").lines()[23]
    == "? help q quit → in ← out Space mark a all i names s sort u units w wait"
}

// The details behave as they do with a million requests. This is for pace.tests, which can't reach
// inside an App.
pub fn as_if_large(take screen: Screen) -> Screen {
  screen.app.details = details.Pane.new(1_000_000)
  screen
}

fn short_screen(keys: Str) -> Screen { screen_after(keys, examples.sample(), (80, 12)) }

fn help_after(keys: Str) -> List<Text> { short_screen("?{keys}").box() }

test "the arrows scroll the help by a line, and End and Home to its ends" {
  lines = help_text.lines().map(plain)
  expect help_after("") == lines[..10] and help_after(down) == lines[1..11]
  expect help_after(end).last() == "q Quit"
  expect help_after(each("{down}{up}", "{end}{home}")) == lines[..10]
}

test "scrolling the help leaves the table and its cursor as they were" {
  expect short_screen("{down}?{down}{end}{escape}").runs() == short_screen(down).runs()
  expect short_screen("?{end}?{down}").runs() == short_screen(down).runs()
  expect help_after("{end}??") == help_after("")
}

// The keys that move, and the wheel.
const scrolling_keys = [up, down, page_up, page_down, home, end, wheel_up(2), wheel_down(2)]

test "any keys scroll the help just as they scroll a box of names with as many lines" (
  choices: List<u8>,
  rows: u8,
) {
  lines = help_text.lines().map(plain)
  others = List.filled_by(lines.size - 4, at => "\n{at + 1},{at + 2},radio,Short,t{at}").join("")
  loaded = examples.with_small_powers("0,1000,radio,Long,hold{others}")
  whole_box = screen_after("{enter}{enter}{enter}i", loaded, (80, 40)).box()

  height = 1 + rows % lines.size
  keys =
    choices.first_items(12).map(choice => scrolling_keys[choice % scrolling_keys.size]).join("")
  box = screen_after("{enter}{enter}{enter}i{keys}", loaded, (80, height + 2)).box()
  top = whole_box.find(box[0]) else panic("it's a line of the box")
  expect screen_after("?{keys}", loaded, (80, height + 2)).box() == lines[top..top + height]
}
