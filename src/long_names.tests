// How a name that's too wide for the table or the path loses its middle.
import random
import extra/tui
import /test/keys { enter }
import ./testing/examples
import ./testing/glyphs { Glyph, Names, any_name, drawn, trace_named, width, written }
import ./testing/screens { screen_after }

test "long names that begin alike are told apart by their ends" {
  expect screen_after(enter, examples.android()).names()
    == ["com.goo…d.apps.fitness", "com.goo…roid.apps.maps", "com.goo…apps.messaging"]
  expect screen_after("{enter}{enter}", examples.android()).names()
    == ["*job*/c…ound.SyncSteps", "*job*/c…ound.SyncSleep"]
}

test "a long path loses its middle too" {
  expect screen_after("{enter}{enter}{enter}", examples.android()).lines()[0]
    == "Watch › radio › com…ndroidx.work.impl.background.SyncSteps trace of 0:00:27.000"
}

test "a name's room is counted in columns, and its figures stay in line" {
  apps = ["abcdefghijklmnopqrstuv", "abcdefghijklmnopqrstuvw", "一二三四五六七八九十甲乙丙丁戊"]
  added = apps.map(app => "\n0,10,radio,{app},t").join("")
  loaded = examples.with_sample_powers(examples.android_rows + added)
  rows = screen_after(enter, loaded).text().lines()[2..8]
  expect rows[3..].map(line => line.trim().cut(' ').0)
    == ["abcdefghijklmnopqrstuv", "abcdefg…jklmnopqrstuvw", "一二三…九十甲乙丙丁戊"]
  expect rows.map(line => tui.display_width(line.cut('%').0)) == List.filled(6, 53)
}

test "a wakeup's row keeps the whole of its start, though its length doesn't fit" {
  loaded = examples.with_small_powers("0,1234567,gps,a,a")
  expect screen_after("{enter}{enter}{enter}", loaded, (50, 12))
    .text()
    .lines()[2]
    .starts_with("  0:00:00.000 1")
}

fn without_tabs(name: [Glyph]) -> List<Glyph> {
  var glyphs = List<Glyph>()
  for glyph in name {
    glyphs += if glyph is :tab { List.filled(8 - width(glyphs) % 8, Glyph.space) } else { [glyph] }
  }

  glyphs
}

// What a column this wide should hold, with spaces to fill it.
fn in_column(name: [Glyph], columns: Int) -> Text {
  whole = without_tabs(name)
  if width(whole) <= columns { return drawn(whole) + " ".repeat(columns - width(whole)) }

  room = columns - 1
  var head = copy whole, tail = copy whole
  while width(head) > room / 3 { head.remove(head.size - 1) }
  while width(tail) > room - room / 3 { tail.remove(0) }
  "{drawn(head)}…{drawn(tail)}{" ".repeat(room - width(head) - width(tail))}"
}

fn line_after(keys: Str, names: Names, columns: Int, line: Size) -> Text {
  screen_after(keys, trace_named([names]), (columns, 12)).text().lines()[line]
}

// Opening this many rows shows the row of the component, the app or the task that has the name.
fn row_named(name: Str, depth: Size, columns: Int) -> Text {
  names = [Names { component: name }, Names { app: name }, Names { task: name }][depth]
  line_after(enter.repeat(depth), names, columns, 2)
}

// Beside these figures, a narrower screen has no column for names.
type NameColumns = Int where 34 <= it <= 130

test "a row's name is whole or loses its middle, and the figures stay as they are" (
  seed: u32,
  columns: NameColumns,
) {
  depth = each(0..3)

  // A name that's far too long shows how wide the column is, and what follows it.
  filled = row_named("x".repeat(500), depth, columns)
  room = filled.count("x") + filled.count("…")
  figures = filled.replace("x", "").replace("…", "")[2..]
  expect figures.count("8,091,000,000") == 2

  var rng = random.new(seed)
  for _ in 0..6 {
    name = any_name(edit rng, 40)
    expect row_named(written(name), depth, columns) == "  {in_column(name, room)}{figures}"
  }
}

test "the path is whole or loses its middle, as one text" (seed: u32, columns: NameColumns) {
  var rng = random.new(seed)
  (app, task) = (any_name(edit rng, 30), any_name(edit rng, 30))
  step = [Glyph.space, :arrow, :space]
  path = [Glyph.capital, :a, :t, :c, :h][..] + step + [Glyph.c] + step + app + step + task
  length = "  trace of 0:00:09.000"
  expect line_after(
    "{enter}{enter}{enter}",
    Names { app: written(app), task: written(task) },
    columns,
    0,
  ) == in_column(path, columns - length.size) + length
}
