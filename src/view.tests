import /test/keys { down, enter, left, space }
import ./testing/examples
import ./testing/files { power_file, power_header, read_files, trace_file, trace_header }
import ./testing/model
import ./testing/screens { Screen, screen_after }

test "the top line gives the wait, in seconds, until she changes it" {
  expect screen_after("{enter}w20{enter}", examples.pings()).lines()[0]
    == "Watch › radio wait 20 s trace of 0:01:31.000"
  expect screen_after("{enter}w20{enter}{space}c{left}", examples.pings()).lines()[0]
    == "Watch wait 20 s trace of 0:01:31.000"
  expect screen_after("{enter}w20{enter}w0.25{enter}", examples.pings())
    .lines()[0]
    .contains(" wait 0.25 s ")
}

test "a name can't send codes to the terminal" {
  loaded = examples.with_small_powers("0,1,gps,\"a\x1b[2J\x0b\u{85}b\",c")
  text = screen_after("{enter}{enter}", loaded).text()
  expect not text.contains("\x1b") and text.lines()[1].contains("Task")
}

test "the longest traces can be explored to the bottom" {
  (active_mw, total) = each(("0", "0 0%"), ("0.001", "9,223,372,036,854,775,807"))
  last_ms = Int.max_value() - 5
  loaded = read_files(
    trace_file("0,{last_ms},radio,a,a\n1,2,radio,a,a\n{last_ms - 1},{last_ms},radio,a,a"),
    power_file("radio,0,{active_mw},{active_mw},5"),
  )

  lines = screen_after("{enter}{enter}a{enter}u{down}{down}u", loaded).lines()
  expect lines.has("= Total {total}")
}

test "files with no rows are shown as nothing drawn" {
  empty = read_files(trace_header, each(examples.small_powers, power_header))
  expect screen_after("{enter}{left}", empty).has_line("= Total 0 0%")
}

test "no keys break the screen, at any size" (
  draws: [model.Draws; 3],
  made: model.Requests,
  choices: List<u8>,
  columns: u8,
  rows: u8,
) {
  var screen = Screen.new(model.trace_of(draws, made), (columns, rows % 50))
  screen.draw()
  for choice in choices.first_items(30) {
    events = screen.session.active_events()
    screen.send_event(events[choice % events.size])
    state = screen.app.explorer
    expect state.current() is not none
    expect state.listing.rows.sum(row => row.figures.share) == state.listing.subtotal.share
  }
}

// The details behave as they do with a million requests. This is for pace.tests, which can't reach
// inside an App.
pub fn as_if_large(take screen: Screen) -> Screen {
  screen.app.details = details.Pane.new(1_000_000)
  screen
}
