// Draws generated names on screens of generated sizes. What's expected comes from the widths in the
// table below, and never from the program's own way of measuring.
import random
import /test/keys { down, end, enter, home }
import ./testing/files { power_file, read_files, trace_header }
import ./testing/screens { Screen, screen_after }
import ./trace { Trace }

// One character as she sees it. A tab is drawn as spaces, up to the next multiple of 8 columns.
table Glyph | written: Str | drawn: Str | width: Size {
  capital   | "W"          | "W"        | 1
  a         | "a"          | "a"        | 1
  t         | "t"          | "t"        | 1
  c         | "c"          | "c"        | 1
  h         | "h"          | "h"        | 1
  digit     | "7"          | "7"        | 1
  slash     | "/"          | "/"        | 1
  space     | " "          | " "        | 1
  arrow     | "›"          | "›"        | 1
  wide      | "漢"         | "漢"       | 2
  accented  | "q\u{301}"   | "q\u{301}" | 1
  composing | "e\u{301}"   | "\u{e9}"   | 1
  flag      | "🇩🇪"         | "🇩🇪"       | 2
  thumb     | "👍🏽"         | "👍🏽"       | 2
  escape    | "\x1b"       | "?"        | 1
  separator | "\u{2028}"   | "?"        | 1
  tab       | "\t"         | " "        | 1
}

// Spaces around a cell are dropped, so a name begins and ends with something else. A generated list
// would seldom be long enough.
fn any_name(edit rng: random.Rng, longest: Size) -> List<Glyph> {
  middle = List.filled_by(rng.below(longest), _ => Glyph.all[rng.below(Glyph.all.size)])
  [Glyph.c] + middle + [Glyph.digit]
}

fn written(name: [Glyph]) -> Text { name.map(glyph => glyph.written).join("") }

fn drawn(name: [Glyph]) -> Text { name.map(glyph => glyph.drawn).join("") }

fn width(name: [Glyph]) -> Int { name.sum(glyph => glyph.width) }

fn without_tabs(name: [Glyph]) -> List<Glyph> {
  var glyphs = List<Glyph>()
  for glyph in name {
    glyphs += if glyph is :tab { List.filled(8 - width(glyphs) % 8, Glyph.space) } else { [glyph] }
  }

  glyphs
}

// What a column this wide should hold, with spaces to fill it.
fn in_column(name: [Glyph], columns: Int) -> Text {
  whole = without_tabs(name)
  if width(whole) <= columns { return drawn(whole) + " ".repeat(columns - width(whole)) }

  room = columns - 1
  var head = copy whole, tail = copy whole
  while width(head) > room / 3 { head.remove(head.size - 1) }
  while width(tail) > room - room / 3 { tail.remove(0) }
  "{drawn(head)}…{drawn(tail)}{" ".repeat(room - width(head) - width(tail))}"
}

data Names { component: Text = "c", app: Text = "a", task: Text = "t" }

// Each request is on the first one's component, and overlaps all the others.
fn trace_named(requests: [Names]) -> Trace {
  powers = power_file("{requests[0].component},1,900,,")
  var text = "{trace_header}\n"
  for at, names in requests {
    text.add("{at},{9000 - at},{requests[0].component},{names.app},{names.task}\n")
  }

  read_files(text, powers)
}

fn line_after(keys: Str, names: Names, columns: Int, line: Size) -> Text {
  screen_after(keys, trace_named([names]), (columns, 12)).text().lines()[line]
}

// Opening this many rows shows the row of the component, the app or the task that has the name.
fn row_named(name: Str, depth: Size, columns: Int) -> Text {
  names = [Names { component: name }, Names { app: name }, Names { task: name }][depth]
  line_after(enter.repeat(depth), names, columns, 2)
}

// Beside these figures, a narrower screen has no column for names.
type Columns = Int where 34 <= it <= 130

test "a row's name is whole or loses its middle, and the figures stay as they are" (
  seed: u32,
  columns: Columns,
) {
  depth = each(0..3)

  // A name that's far too long shows how wide the column is, and what follows it.
  filled = row_named("x".repeat(500), depth, columns)
  room = filled.count("x") + filled.count("…")
  figures = filled.replace("x", "").replace("…", "")[2..]
  expect figures.count("8,091,000,000") == 2

  var rng = random.new(seed)
  for _ in 0..6 {
    name = any_name(edit rng, 40)
    expect row_named(written(name), depth, columns) == "  {in_column(name, room)}{figures}"
  }
}

test "and so does the path, as one text" (seed: u32, columns: Columns) {
  var rng = random.new(seed)
  (app, task) = (any_name(edit rng, 30), any_name(edit rng, 30))
  step = [Glyph.space, :arrow, :space]
  path = [Glyph.capital, :a, :t, :c, :h][..] + step + [Glyph.c] + step + app + step + task
  length = "  trace of 0:00:09.000"
  expect line_after(
    "{enter}{enter}{enter}",
    Names { app: written(app), task: written(task) },
    columns,
    0,
  ) == in_column(path, columns - length.size) + length
}

// Rows may be broken anywhere, and a line separator in a name starts a new one.
fn without_spaces(text: Str) -> Text { text.words().list().join("") }

fn in_box(name: [Glyph]) -> Text { drawn(name.filter(glyph => glyph is not :separator)) }

// Opens the box, and reads it to its end a row at a time, as she would. It has to have a scrollbar
// just if there's more than she can see at first. Its last row mustn't look like an earlier one.
fn scroll_through_box(edit screen: Screen) -> Text {
  screen.press("i")
  (first, has_scrollbar) = (screen.box(), screen.text().contains("┃"))
  screen.press(end)
  last = screen.box()
  expect has_scrollbar == (last != first)

  screen.press(home)
  var rows = screen.box()
  while screen.box() != last {
    screen.press(down)
    rows.push(screen.box().last() else panic("the box has closed"))
  }

  without_spaces(rows.join(""))
}

// The box's border and scrollbar take 5 columns and 2 rows.
type BoxColumns = Int where 7 <= it <= 100
type BoxRows = Int where 3 <= it <= 26

test "any row's names can be read whole, on a screen of any size" (
  seed: u32,
  columns: BoxColumns,
  rows: BoxRows,
) {
  set_time_limit(120s)
  var rng = random.new(seed)
  names = List.filled_by(3, _ => any_name(edit rng, 120))
  cells = List.filled_by(3, level => "{written(names[level])}{level}")
  loaded = trace_named([Names { component: cells[0], app: cells[1], task: cells[2] }])
  var screen = Screen.new(loaded, (columns, rows))

  var expected = ""
  for level, title in ["Component", "App", "Task"] {
    expected.add(without_spaces("{title}: {in_box(names[level])}{level}"))
    expect scroll_through_box(edit screen) == expected
    screen.press("i{enter}")
  }
}

type FewOthers = Int where 1 <= it <= 4

// The first request is the longest, so its app, its task and its wakeup are each the top row. Each
// of the other tasks overlaps it twice.
fn at_overlapped_wakeup(others: [List<Glyph>], size: (Int, Int)) -> Screen {
  once = List.filled_by(others.size, at => Names { app: "b", task: "{written(others[at])}{at}" })
  screen_after("{enter}ss{home}{enter}{enter}", trace_named([Names {}] + once + once), size)
}

test "the details name every overlap if they all fit, and otherwise count them" (
  seed: u32,
  count: FewOthers,
) {
  var rng = random.new(seed)
  others = List.filled_by(count, _ => any_name(edit rng, 40).filter(glyph => glyph is not :tab))
  var screen = at_overlapped_wakeup(others, (80, 24))

  listed = List.filled_by(count, at => "b › {drawn(others[at])}{at}").join(", ")
  needed = "Line 2. Overlaps .".size + others.sum(name => 5 + width(name)) + 2 * (count - 1)
  counted = "Line 2. Overlaps {count} task{if count == 1 { "" } else { "s" }}: press i."
  for columns in [needed + 1, needed, needed - 1].filter(each => each >= counted.size) {
    screen.resize((columns, 24))
    expect screen.text().lines()[18]
      == if columns >= needed { "Line 2. Overlaps {listed}." } else { counted }
  }
}

test "every task that overlaps a wakeup can be read whole, on a screen of any size" (
  seed: u32,
  count: FewOthers,
  columns: BoxColumns,
  rows: BoxRows,
) {
  set_time_limit(120s)
  var rng = random.new(seed)
  others = List.filled_by(count, _ => any_name(edit rng, 120))
  var screen = at_overlapped_wakeup(others, (columns, rows))

  listed = List.filled_by(count, at => "• b › {in_box(others[at])}{at}").join("")
  expect scroll_through_box(edit screen).ends_with(without_spaces(":{listed}"))
}
