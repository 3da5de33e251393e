import random
import /test/keys {
  backspace, ctrl_h, down, end, enter, escape, home, keys_in_box, left, page_down, page_up, right,
  space, tab, up,
}
import ./testing/examples
import ./testing/files { power_header, read_files, trace_header }
import ./testing/glyphs {
  FewOthers, Glyph, Names, any_name, at_overlapped_wakeup, drawn, trace_named, written,
}
import ./testing/model
import ./testing/screens { Screen, screen_after }

test "i shows a row's whole names, even where there's no room for the details" {
  expect screen_after("{enter}{enter}i", examples.android(), (60, 12)).box().join("")
    == "Component: radioApp: com.google.android.apps.fitnessTask: {examples.sync_steps}"
}

test "a wakeup's box has its line, and each task that overlaps it" {
  expect screen_after("{examples.to_maps_wakeup}i", examples.android()).box()[3..].join("")
    == "Line 3. Overlaps 2 tasks:• com.google.android.apps.fitness › {examples.sync_steps}• com.google.android.apps.messaging › poll"
  expect screen_after("{enter}{enter}{down}{enter}i", examples.android()).box().last()
    == "Line 5. Overlaps nothing."
}

test "the box ends with each of the row's wakeups that moves" {
  expect screen_after("{enter}w25{enter}i", examples.pings()).box() == [
    "Component: radio",
    "App: Chat",
    "Line 4 moves from 0:01:00.000 to 0:01:25.000.",
    "Line 5 moves from 0:01:10.000 to 0:01:25.000.",
  ]

  expect screen_after("{enter}w25{enter}{down}i", examples.pings()).box()
    == ["Component: radio", "App: Music"]
  expect screen_after("{enter}w10{enter}{down}i", examples.three_in_a_row()).box().last()
    == "Line 2 moves from 0:00:00.000 to 0:00:01.000."
  expect screen_after("{enter}w10{enter}i", examples.three_in_a_row()).box().last()
    == "Line 3 moves from 0:00:01.000 to 0:00:05.000."
}

test "a wakeup's box has its own move, after its overlaps" {
  by_time = "w25{enter}{enter}{enter}sss{home}"
  expect screen_after("{enter}{by_time}i", examples.pings()).box()[3..]
    == ["Line 4. Overlaps nothing.", "Line 4 moves from 0:01:00.000 to 0:01:10.000."]
  expect screen_after("{enter}{by_time}{down}i", examples.pings()).box().last()
    == "Line 5 moves from 0:01:10.000 to 0:01:25.000."
  expect screen_after("{enter}{by_time}{down}{down}i", examples.pings()).box().last()
    == "Line 6. Overlaps nothing."
}

test "i does nothing where there's no row, or in the help" {
  empty = read_files(trace_header, power_header)
  expect screen_after("iu", empty).text() == screen_after("u", empty).text()
  expect screen_after("?i?").lines() == screen_after("").lines()
}

test "Esc, Enter or i closes the box and does nothing else, and the table's keys do nothing in it" {
  ignored = each("", "{space}s", "a", "c", "u", "?", tab, backspace, ctrl_h, left, right, down, end)
  before = "{enter}{enter}{each("", space)}"
  expect screen_after("{before}i{ignored}", examples.android()).lines()
    == screen_after("{before}i", examples.android()).lines()
  expect screen_after("{before}i{ignored}{each(escape, enter, "i")}", examples.android(), (60, 12))
      .lines()
    == screen_after(before, examples.android(), (60, 12)).lines()
}

test "q quits from the box" {
  var screen = Screen.new(examples.small())
  screen.queue("iq")
  screen.draw()
  expect screen.session.has_quit()
}

test "whatever she presses in the box, the screen is as it was once it's closed" (
  draws: [model.Draws; 3],
  made: model.Requests,
  before: List<u8>,
  inside: List<u8>,
  rows: u8,
) {
  var screen = Screen.new(model.trace_of(draws, made), (80, 3 + rows % 24))
  for choice in before.first_items(12) {
    screen.queue([enter, enter, down, space, "s"][choice % 5])
  }

  screen.draw()
  was = screen.runs()
  screen.queue("i")
  for choice in inside.first_items(12) {
    screen.press(keys_in_box[choice % keys_in_box.size])
    expect screen.text().contains("Names (")
  }

  screen.press(escape)
  expect screen.runs() == was
}

test "the box opens at its top, however it was left" {
  expect screen_after("{enter}{enter}i{end}", examples.android(), (30, 5)).lines()
    != screen_after("{enter}{enter}i", examples.android(), (30, 5)).lines()
  expect screen_after("{enter}{enter}i{end}{each("i", enter)}i", examples.android(), (30, 5))
      .lines()
    == screen_after("{enter}{enter}i", examples.android(), (30, 5)).lines()
}

fn beside_a_hundred(keys: Str) -> Screen {
  shorts = List.filled_by(100, at => "\n{at + 1},{at + 2},radio,Short,t{at + 1}").join("")
  loaded = examples.with_sample_powers("0,1000,radio,Long,hold{shorts}")
  screen_after("{enter}ss{home}{enter}{enter}{keys}", loaded)
}

test "a hundred overlaps are counted, and the box scrolls through them" {
  expect beside_a_hundred("").has_line("Line 2. Overlaps 100 tasks: press i.")
  top = beside_a_hundred("i").box()
  expect top.has("• Short › t1") and not top.has("• Short › t100")
  expect beside_a_hundred("i{end}").box().has("• Short › t100")
  expect beside_a_hundred("i{end}ii").box() == top

  expect beside_a_hundred("i{page_down}").box().has("• Short › t30")
  expect beside_a_hundred("i{each("{page_down}{page_up}", "{down}{up}", "{end}{home}")}").box()
    == top
}

// Rows may be broken anywhere, and a line separator in a name starts a new one.
fn without_spaces(text: Str) -> Text { text.words().list().join("") }

fn drawn_in_box(name: [Glyph]) -> Text { drawn(name.filter(glyph => glyph is not :separator)) }

// Opens the box, and reads it to its end a row at a time, as she would. It has to have a scrollbar
// just if there's more than she can see at first. Its last row mustn't look like an earlier one.
fn scroll_through_box(edit screen: Screen) -> Text {
  screen.press("i")
  (first, has_scrollbar) = (screen.box(), screen.text().contains("┃"))
  screen.press(end)
  last = screen.box()
  expect has_scrollbar == (last != first)

  screen.press(home)
  var rows = screen.box()
  while screen.box() != last {
    screen.press(down)
    rows.push(screen.box().last() else panic("the box has closed"))
  }

  without_spaces(rows.join(""))
}

// The box's border and scrollbar take 5 columns and 2 rows.
type BoxColumns = Int where 7 <= it <= 100
type BoxRows = Int where 3 <= it <= 26

test "any row's names can be read whole, on a screen of any size" (
  seed: u32,
  columns: BoxColumns,
  rows: BoxRows,
) {
  set_time_limit(120s)
  var rng = random.new(seed)
  names = List.filled_by(3, _ => any_name(edit rng, 120))
  cells = List.filled_by(3, level => "{written(names[level])}{level}")
  loaded = trace_named([Names { component: cells[0], app: cells[1], task: cells[2] }])
  var screen = Screen.new(loaded, (columns, rows))

  var expected = ""
  for level, title in ["Component", "App", "Task"] {
    expected.add(without_spaces("{title}: {drawn_in_box(names[level])}{level}"))
    expect scroll_through_box(edit screen) == expected
    screen.press("i{enter}")
  }
}

test "every task that overlaps a wakeup can be read whole, on a screen of any size" (
  seed: u32,
  count: FewOthers,
  columns: BoxColumns,
  rows: BoxRows,
) {
  set_time_limit(120s)
  var rng = random.new(seed)
  others = List.filled_by(count, _ => any_name(edit rng, 120))
  var screen = at_overlapped_wakeup(others, (columns, rows))

  listed = List.filled_by(count, at => "• b › {drawn_in_box(others[at])}{at}").join("")
  expect scroll_through_box(edit screen).ends_with(without_spaces(":{listed}"))
}
