import random
import /test/keys { down, enter, left, space }
import ./testing/examples
import ./testing/files { power_file, read_files, trace_file }
import ./testing/glyphs { FewOthers, any_name, at_overlapped_wakeup, drawn, width }
import ./testing/screens { screen_after }

test "the details follow the cursor" {
  expect screen_after("")
    .has_line("It draws 0.001 mW idle and 0.101 mW active, then 0.011 mW for 500 ms.")
  expect screen_after("{down}{down}").has_line("Nothing woke it.")
  expect screen_after(enter)
    .has_line("Removing this row saves 49.8% of the total, which is 74.2% of its share.")
  expect screen_after("{enter}{down}")
    .has_line("Removing this row saves nothing: others would draw the same power anyway.")
  expect screen_after("{enter}{down}")
    .has_line("On all components: share 154,500 nJ, saving 50,000 nJ.")
  expect screen_after("{enter}{down}u")
    .has_line("On all components: share 154.50 µJ, saving 50.00 µJ.")
}

test "below 20 rows, the table gets the details' room" {
  var screen = screen_after("{enter}{down}{space}", examples.sample(), (80, 20))
  before = screen.runs()
  expect screen.cursor().starts_with("● Mail ")
  expect screen.has_line("On all components: share 5,797,465,366 nJ, saving 4,862,069,600 nJ.")

  screen.resize((80, 19))
  expect screen.rows().size == 7 and not screen.text().contains("On all components")

  screen.resize((80, 20))
  expect screen.runs() == before
}

test "a component that draws no more when it's active has nothing to save or to show" {
  loaded = read_files(trace_file("0,1000,screen,Face,draw"), power_file("screen,5,5,999,0"))
  screen = screen_after("", loaded)
  expect screen.rows() == ["screen 1 0 0% 0"]
  expect screen.has_line("+ Idle drain 5,000,000 100.0%")
  expect screen.has_line("= Total 5,000,000 100.0%")
  expect screen.lines()[17..22] == [
    "Removing this row saves nothing.",
    "It draws 5 mW idle and 5 mW active.",
    "Everyone",
    "It alone",
    "Saved",
  ]
}

test "each lane of the timeline is beside its own title, above the times at its ends" {
  // Chat's ping runs while Music and Mail are lingering, and lingers for 300 ms after them.
  lines = screen_after("{enter}{down}{down}{enter}{enter}", size: (28, 24)).text().lines()
  expect lines[19..22].map(line => line.trim_end())
    == ["Everyone  ████▁▁█▁▁▁▁▁", "It alone        █▁▁▁▁▁", "Saved           █  ▁▁▁"]
  expect screen_after("{enter}{down}{down}{enter}{enter}").has_line("0:00:03.600 0:00:05.400")
}

test "a wakeup's details say who else kept the component awake" {
  expect screen_after("{enter}{down}{down}{enter}{enter}")
    .has_line("Line 5. Overlaps Music › stream, Mail › send.")
  expect screen_after("{enter}{enter}{enter}{down}").has_line("Line 6. Overlaps nothing.")
}

test "a wakeup that starts just as another's lingering ends doesn't overlap it" {
  (start, overlaps) = each((509, "a › a."), (510, "nothing."))
  loaded = examples.with_small_powers("0,10,radio,a,a\n{start},520,radio,a,a")
  expect screen_after("{enter}{enter}{enter}{each("", down)}", loaded)
    .text()
    .contains("Overlaps {overlaps}")
}

test "overlaps that don't fit in the details are counted" {
  expect screen_after(examples.to_maps_wakeup, examples.android())
    .has_line("Line 3. Overlaps 2 tasks: press i.")
  expect screen_after(examples.to_maps_wakeup, examples.android(), (200, 24)).has_line(
    "Line 3. Overlaps com.google.android.apps.fitness › {examples.sync_steps}, com.google.android.apps.messaging › poll."
  )
  expect screen_after("{enter}{enter}{down}{enter}", examples.android())
    .has_line("Line 5. Overlaps nothing.")
}

test "the details name every overlap if they all fit, and otherwise count them" (
  seed: u32,
  count: FewOthers,
) {
  var rng = random.new(seed)
  others = List.filled_by(count, _ => any_name(edit rng, 40).filter(glyph => glyph is not :tab))
  var screen = at_overlapped_wakeup(others, (80, 24))

  listed = List.filled_by(count, at => "b › {drawn(others[at])}{at}").join(", ")
  needed = "Line 2. Overlaps .".size + others.sum(name => 5 + width(name)) + 2 * (count - 1)
  counted = "Line 2. Overlaps {count} task{if count == 1 { "" } else { "s" }}: press i."
  for columns in [needed + 1, needed, needed - 1].filter(each => each >= counted.size) {
    screen.resize((columns, 24))
    expect screen.text().lines()[18]
      == if columns >= needed { "Line 2. Overlaps {listed}." } else { counted }
  }
}

test "the details say what waiting moves, and follow the wait" {
  expect screen_after("{enter}w20{enter}{down}", examples.pings())
    .has_line("Waiting moves nothing.")
  expect screen_after("{enter}w20{enter}", examples.pings())
    .has_line("Waiting moves 1 of 3, by 10 s at most.")
  expect screen_after("{enter}w20{enter}w25{enter}", examples.pings())
    .has_line("Waiting moves 2 of 3, by 25 s at most.")
  expect screen_after("{enter}w25{enter}{left}{down}", examples.pings())
    .has_line("Waiting moves nothing.")
}
