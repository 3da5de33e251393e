// What she sees when keys come quickly on a large trace. test/held_keys.stet times the built
// program.
import /test/keys { down, enter, keys_in_box, up }
import ./testing/examples
import ./testing/model
import ./testing/screens { Screen, screen_after }
import ./trace { Trace }
import ./view { as_if_large }

test "on a large trace, the details are blank until the cursor rests, and never another row's" {
  var screen = as_if_large(Screen.new(examples.small()))
  screen.press(enter)
  expect screen.text() == screen_after(enter).text()

  screen.press(down)
  moving = screen.lines()
  expect moving[..18] == screen_after("{enter}{down}").lines()[..18]
  expect moving[18..23] == ["", "Everyone", "It alone", "Saved", ""]

  screen.pass_time(100ms)
  screen.draw()
  expect screen.text() == screen_after("{enter}{down}").text()
}

// The requests take turns on the radio and the gps.
fn taking_turns(count: Size) -> Trace {
  rows = List.filled_by(count, at => {
    "{10_000 * at},{10_000 * at + 1000},{["radio", "gps"][at % 2]},Mail,poll"
  })

  examples.with_sample_powers(rows.join("\n"))
}

test "a trace is large from 20,000 requests, and the cursor has to rest for a tenth of a second" {
  expect screen_after(down, taking_turns(19_999)).lines()[18].contains("32 mW active")

  var screen = screen_after(down, taking_turns(20_000))
  expect screen.lines()[18] == ""

  screen.pass_time(99ms)
  screen.draw()
  expect screen.lines()[18] == ""

  screen.pass_time(1ms)
  screen.draw()
  expect screen.lines()[18].contains("32 mW active")
}

test "the details still come if she goes back to a row just as they were due" {
  var screen = as_if_large(Screen.new(examples.small()))
  screen.press("{enter}{down}")
  screen.pass_time(100ms)
  screen.press("{down}u{up}")
  screen.pass_time(100ms)
  screen.draw()
  expect screen.text() == screen_after("{enter}{down}u").text()
}

// How long she waits after a key. Keys with no pause between them are handled before one frame.
type Pause = Int where 0 <= it <= 3

const keys_at_any_pace: List<Text> = keys_in_box + [down, down, up, enter, enter, "i", "w5{enter}"]

test "however fast she presses keys on a large trace, she ends on the same screen" (
  draws: [model.Draws; 3],
  made: model.Requests,
  presses: List<(u8, Pause)>,
  rows: u8,
) {
  size = (80, 18 + rows % 7)
  var unhurried = Screen.new(model.trace_of(draws, made), size)
  var screen = as_if_large(Screen.new(model.trace_of(draws, made), size))
  for (choice, pause) in presses.first_items(30) {
    keys = keys_at_any_pace[choice % keys_at_any_pace.size]
    unhurried.press(keys)

    screen.queue(keys)
    if pause > 0 {
      screen.draw()
      screen.pass_time(50ms * (pause - 1))
    }
  }

  screen.draw()
  screen.pass_time(100ms)
  screen.draw()
  unhurried.draw()
  expect screen.runs() == unhurried.runs()
}
