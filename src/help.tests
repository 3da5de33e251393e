import /test/keys {
  down, end, enter, escape, home, page_down, page_up, space, up, wheel_down, wheel_up,
}
import ./testing/examples
import ./testing/screens { Screen, plain, screen_after }

test "? opens the help, which takes the keys until it's closed" {
  expect screen_after("?").text().contains("Mark this app or task on all components")
  expect screen_after("?{space}s?").lines() == screen_after("").lines()
  expect screen_after("{enter}?{each(escape, enter)}").lines() == screen_after(enter).lines()
}

test "the help and the bottom line give the keys i and w, and the line fits in 80 columns" {
  expect screen_after("?").lines().any(line => line.contains("i Show the row's whole names"))
  expect screen_after("?").lines().any(line => line.contains("w Set the longest wait"))
  expect screen_after("").lines()[23]
    == "? help q quit → in ← out Space mark a all i names s sort u units w wait"
}

fn short_screen(keys: Str) -> Screen { screen_after(keys, examples.sample(), (80, 12)) }

fn help_after(keys: Str) -> List<Text> { short_screen("?{keys}").box() }

test "the arrows scroll the help by a line, and End and Home to its ends" {
  lines = help_text.lines().map(plain)
  expect help_after("") == lines[..10] and help_after(down) == lines[1..11]
  expect help_after(end).last() == "q Quit"
  expect help_after(each("{down}{up}", "{end}{home}")) == lines[..10]
}

test "scrolling the help leaves the table and its cursor as they were" {
  expect short_screen("{down}?{down}{end}{escape}").runs() == short_screen(down).runs()
  expect short_screen("?{end}?{down}").runs() == short_screen(down).runs()
  expect help_after("{end}??") == help_after("")
}

// The keys that move, and the wheel.
const scrolling_keys = [up, down, page_up, page_down, home, end, wheel_up(2), wheel_down(2)]

test "any keys scroll the help just as they scroll a box of names with as many lines" (
  choices: List<u8>,
  rows: u8,
) {
  lines = help_text.lines().map(plain)
  others = List.filled_by(lines.size - 4, at => "\n{at + 1},{at + 2},radio,Short,t{at}").join("")
  loaded = examples.with_small_powers("0,1000,radio,Long,hold{others}")
  whole_box = screen_after("{enter}{enter}{enter}i", loaded, (80, 40)).box()

  height = 1 + rows % lines.size
  keys =
    choices.first_items(12).map(choice => scrolling_keys[choice % scrolling_keys.size]).join("")
  box = screen_after("{enter}{enter}{enter}i{keys}", loaded, (80, height + 2)).box()
  top = whole_box.find(box[0]) else panic("it's a line of the box")
  expect screen_after("?{keys}", loaded, (80, height + 2)).box() == lines[top..top + height]
}
