import /test/keys {
  backspace, ctrl_h, down, end, enter, escape, left, page_down, right, space, tab, up,
}
import /test/sample { sample_powers }
import ./testing/examples
import ./testing/files { read_files, trace_header }
import ./testing/screens { Screen, screen_after }

test "a wait is read in seconds, and nothing or zero turns it off" {
  expect ["", "0", "0.000"].map(read_wait) == [waiting.off; 3]
  expect ["30", "030", "30.", ".5", "0.001", "86400.000"].map(read_wait)
    == [30_000, 30_000, 30_000, 500, 1, 86_400_000]
}

test "anything else is refused" {
  expect read_wait(each("1.2345", "1.2340", "86400.001", "9".repeat(40))) is none
  expect read_wait(each("-1", "-0", "+1", "1e3", "q", ".", "1.2.3", "1,5", " ", " 1", "1 s", "３"))
    is none
}

test "every wait can be typed" (wait: Wait) {
  expect read_wait("{wait / 1000}.{(wait % 1000).zero_pad(3)}") == wait
}

test "Backspace edits the prompt, which always opens empty" {
  mended = "w219{each(backspace, ctrl_h).repeat(2)}0{enter}"
  reopened = "w1{each(enter, escape, "x{enter}{escape}")}w20{enter}"
  expected = screen_after("{enter}w20{enter}", examples.pings()).lines()
  expect screen_after("{enter}{mended}", examples.pings()).lines() == expected
  expect screen_after("{enter}{reopened}", examples.pings()).lines() == expected
}

test "nothing, or zero, turns waiting off" {
  expect screen_after("{enter}w20{enter}w{each("", "0", "0.000")}{enter}", examples.pings()).lines()
    == screen_after(enter, examples.pings()).lines()
}

test "anything else leaves the prompt open, saying what's allowed" {
  refused = "{enter}w25{enter}w{each("1.2345", "86400.001", "-1", "q")}{enter}"
  expect screen_after(refused, examples.pings())
    .lines()
    .join(" ")
    .contains("seconds from 0 to 86400, with up to three decimals")
  expect screen_after("{refused}{escape}", examples.pings()).lines()
    == screen_after("{enter}w25{enter}", examples.pings()).lines()
}

test "what was refused can be mended" {
  expect screen_after("{enter}w1.2345{enter}{backspace}{enter}", examples.pings()).lines()
    == screen_after("{enter}w1.234{enter}", examples.pings()).lines()
}

test "the table's keys don't act in the prompt" {
  key = each(
    "q",
    space,
    "a",
    "c",
    "s",
    "u",
    "i",
    "?",
    "w",
    backspace,
    tab,
    up,
    down,
    left,
    right,
    end,
    page_down,
  )
  before = "{enter}w25{enter}{space}{down}"
  expect screen_after("{before}w{key}{escape}", examples.pings()).runs()
    == screen_after(before, examples.pings()).runs()
}

test "? and i are typed into the prompt, and open nothing" {
  var screen = screen_after(enter, examples.sample())
  before = screen.runs()
  screen.press("w?i")
  expect screen.lines().any(line => line.contains("│ ?i │"))
  expect not screen.text().contains("(Esc closes this)")

  screen.press(escape)
  expect screen.runs() == before
}

test "w does nothing in the help" {
  expect screen_after("{enter}?w?", examples.pings()).lines()
    == screen_after(enter, examples.pings()).lines()
}

test "a wait can be set where there are no rows" {
  expect screen_after("{enter}w5{enter}", read_files(trace_header, sample_powers)).lines()[0]
    == "Watch wait 5 s trace of 0:00:00.000"
}

test "the prompt works on a screen of any size" (columns: u8, rows: u8) {
  var screen = Screen.new(examples.pings(), (columns, rows % 30))
  for keys in [enter, "w", "25q{enter}", "{backspace}{enter}", "i", "{end}i"] { screen.press(keys) }

  screen.resize((80, 24))
  expect screen.text() == screen_after("{enter}w25{enter}", examples.pings()).text()
}
