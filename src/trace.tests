import ./testing/files { mistake_in, one_poll, power_file, read_files, trace_file }

const two_powers = power_file("radio,0,0.9,0.4,50\nscreen,0,0.1,,")

fn read_rows(rows: Str) -> Trace { read_files(trace_file(rows), two_powers) }

test "wakeups are sorted, and timed from the first request" {
  found =
    read_rows("1030,1040,radio,Mail,sync\n1000,1060,screen,Face,draw\n1010,1020,radio,Mail,send")
  expect found.components[0].wakeups == [
    Wakeup { start: 10, end: 20, task: 2, line: 4 },
    Wakeup { start: 30, end: 40, task: 0, line: 2 },
  ]
  expect found.components[1].wakeups == [Wakeup { start: 0, end: 60, task: 1, line: 3 }]
  expect found.apps == ["Mail", "Face"]
}

test "a trace lasts until the last lingering is over" {
  expect read_rows("100,110,radio,a,a\n100,130,screen,a,a").length == 60
  expect read_rows("100,110,radio,a,a\n100,170,screen,a,a").length == 70
  expect read_rows("").length == 0
}

test "two apps' tasks are apart, even with one name" {
  expect read_rows("0,1,radio,Mail,sync\n0,1,radio,Maps,sync\n0,1,screen,Mail,sync").tasks
    == [Task { app: 0, name: "sync" }, Task { app: 1, name: "sync" }]
}

test "a mistake is refused with its line" {
  expect mistake_in(trace_file("0,1,radio,a,a\n5,{each(4, 5)},radio,a,a"), two_powers)
    == "3: end_ms has to be after start_ms"
  expect mistake_in(trace_file("0,1,gps,a,a"), two_powers) == "2: gps isn't in the power table"
  expect mistake_in(trace_file("0,1,radio,,a"), two_powers) == "2: app is blank"
  expect mistake_in(trace_file("0,1,radio,a,"), two_powers) == "2: task is blank"
  expect mistake_in(trace_file("-1,1,radio,a,a"), two_powers)
    .starts_with("2: start_ms has to be a whole number")
}

test "a trace is refused only when its energy could overflow" {
  longest = Int.max_value() / 1000
  expect read_rows("0,{longest},screen,a,a").length == longest
  expect mistake_in(trace_file("0,{longest + 1},screen,a,a"), two_powers)
    .starts_with("2: this makes the trace too long")
  expect mistake_in(trace_file("{Int.max_value() - 1},{Int.max_value()},radio,a,a"), two_powers)
    .starts_with("2: this makes")
}

test "a first line that's timed in the wrong unit is named, and not just the good line below it" {
  rows = "17000000000000000,17000000000005000,radio,a,a\n1700000000000,1700000000005,radio,a,a"
  expect mistake_in(trace_file(rows), two_powers).ends_with("from line 3 to line 2")
}

test "a row that makes the trace too long is refused for that, before its blank app" {
  expect mistake_in(one_poll + "100000000000000,100000000000001,radio,,poll")
    == "3: {too_long}. It would run from line 2 to line 3"
  expect mistake_in(one_poll + "2000,3000,radio,,poll") == "3: app is blank"
}

const good_clock: Int = 100_000_000_000_000_000

test "a wrong line is named, wherever it is among good ones" (
  first: u8,
  others: List<u8>,
  position: u8,
) {
  var rows = ([first] + others).map(ms => "{good_clock + ms},{good_clock + ms + 1},radio,a,a")
  at = position % (rows.size + 1)
  wrong = each(
    "0,1,radio,a,a",
    "{2 * good_clock},{2 * good_clock + 1},screen,a,a",
    "0,{good_clock},radio,a,a",
    "{good_clock},{Int.max_value()},radio,a,a",
    "{good_clock},{good_clock},radio,a,a",
    "{good_clock},{good_clock + 1},gps,a,a",
    "{good_clock},{good_clock + 1},radio,a",
    "{good_clock},{good_clock + 1},radio,a,\"a",
  )

  rows.insert(at, wrong)
  message = "line {mistake_in(trace_file(rows.join("\n")), two_powers)} "
  expect message.starts_with("line {at + 2}:") or message.contains("line {at + 2} ")
}

test "no request is dropped" (requests: List<(u8, u8, Bool)>) {
  rows = requests.map(((start, extra, is_radio)) => {
    "{start},{Int(start) + extra + 1},{if is_radio { "radio" } else { "screen" }},a,a\n"
  })

  lines =
    read_rows(rows.join("")).components.flat_map(part => part.wakeups.map(one => Int(one.line)))
  expect lines.sorted() == List.filled_by(requests.size, at => at + 2)
}
