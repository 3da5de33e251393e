import random
import ./power
import ./testing/examples
import ./testing/files {
  mistake_in, one_poll, power_header, radio_powers, read_files, trace_file, trace_header,
}
import ./testing/model { Draws, Requests }
import ./trace

test "a spreadsheet's export is read, whatever the order of its columns" {
  text =
    "\u{feff}Linger_ms, note ,linger_mw,active_mw,idle_mw,Component\r\n\r\n7,x,2, 3 ,1, gps\r\n"
  expect power.read_table(text).get("gps")
    == power.Power { idle: 1000, lingering: 2000, active: 3000, linger_ms: 7 }
}

test "the header's names lose the same spaces as other cells" {
  expect read_files("{trace_header}\u{a0}\n0,1,radio,a\u{a0},t", radio_powers).apps == ["a"]
}

test "columns that are ignored may have the same name" {
  expect read_files("note,{trace_header},Note\nx,0,1,radio,a,t,y", radio_powers).apps == ["a"]
}

test "a column that's needed can't be there twice" {
  expect read_files("{trace_header}, App", radio_powers) fails sheet.Mistake {
    line: 1,
    message: "two columns have the same name",
  }
}

test "a line that has only commas or spaces is refused" {
  expect mistake_in(one_poll + ",,,,").starts_with("3: start_ms has to be a whole number")
  expect mistake_in(one_poll + "   ") == "3: a row has a different number of cells than the header"
}

test "a quoted name may have commas and quotes" {
  expect examples.with_small_powers(`0,1,radio,"Maps, Inc.","a 2"" tile"`).tasks
    == [trace.Task { app: 0, name: `a 2" tile` }]
}

test "spaces around a quoted cell are dropped too" {
  expect examples.with_small_powers(`0, 1, radio, "Maps, Inc." , tile`).apps == ["Maps, Inc."]
}

test "a stray quote is refused on its own line, and swallows no request" {
  last = each("v\"", "\"v\"", "v")
  ending = each("\n", "\r\n")
  expect mistake_in(
    trace_file("0,10,radio,A,\"t{ending}20,30,radio,B,u{ending}40,50,radio,C,{last}")
  ) == "2: a quote isn't closed on this line"
}

test "a stray quote after a space is refused on its own line too" {
  expect mistake_in(trace_file("0,10,radio,A, \"t\n20,30,radio,B,u\""))
    == "2: a quote isn't closed on this line"
  expect mistake_in(trace_file("0,10,radio,A,{each(`a "b"`, `"a" b`, `"a" "b"`, `2" tile`)}"))
    .starts_with("2: ")
}

test "a quote in the header or in an ignored column swallows no request" {
  expect read_files(
    "{trace_header},note\n0,1,radio,a,a,\"x\n2,3,radio,b,b,y\"",
    radio_powers,
  ) fails sheet.Mistake { line: 2, .. }
  expect read_files("{trace_header},\"note\n0,1,radio,a,a,x\"", radio_powers) fails sheet.Mistake {
    line: 1,
    ..,
  }
}

test "lines that end in a lone CR swallow no request" {
  quote = each("\"", "")
  expect mistake_in(trace_file("0,10,radio,A,{quote}t\r20,30,radio,B,u{quote}")).starts_with("2: ")
}

// The tests below write files in all the ways that NOTES.md allows, and check what's read.
const names = ["radio", "Maps, Inc.", `a 2" tile`, "Café ⌚", `"x"`, "Radio"]
const spaces = ["", "", " ", "\t ", "\u{a0}"]
const ignored_names = ["note", "Note", "", "pid"]

fn pick(edit rng: random.Rng, choices: [Str]) -> Text { choices[rng.below(choices.size)] }

fn written_cell(edit rng: random.Rng, value: Str) -> Text {
  padded = "{pick(edit rng, spaces)}{value}{pick(edit rng, spaces)}"
  if not value.has(',') and not value.has('"') and rng.below(2) == 0 { return padded }
  blanks = ["", " ", "\t"]
  "{pick(edit rng, blanks)}\"{padded.replace(`"`, `""`)}\"{pick(edit rng, blanks)}"
}

const comment_parts = ["#", " ", ",", `"`, "Café ⌚", "\u{feff}", "0,1,radio,a,a", "component"]

// Adds any number of empty lines and comments. One with as many cells as a row could be a good row,
// so it gets another.
fn add_skipped(edit rng: random.Rng, edit lines: List<Text>, cells: Size) {
  while rng.below(2) == 0 {
    var comment = "#"
    for _ in 0..rng.below(5) { comment.add(pick(edit rng, comment_parts)) }
    if comment.count(",") + 1 == cells { comment.insert(0, "#,") }
    lines.push(pick(edit rng, ["", comment]))
  }
}

// `lines` has the number of each row's line.
data File { text: Text, lines: List<Size> }

fn written_file(edit rng: random.Rng, header: Str, rows: [List<Text>]) -> File {
  columns = header.split(',').list()
  var order: List<Size> = List.filled_by(columns.size + rng.below(4), at => at)
  rng.shuffle(edit order)
  titles: List<Text> =
    columns.map(title => if rng.below(2) == 0 { Text(title) } else { title.upper_ascii() })

  var lines = List<Text>(), numbers = List<Size>()
  for row in [titles] + rows {
    add_skipped(edit rng, edit lines, order.size)
    cells = order.map(at => {
      value = if at < row.size { row[at] } else { pick(edit rng, ignored_names) }
      written_cell(edit rng, value)
    })

    lines.push(cells.join(","))
    numbers.push(lines.size)
  }

  add_skipped(edit rng, edit lines, order.size)
  ending = pick(edit rng, ["\n", "\r\n"])
  File {
    text: "{pick(edit rng, ["", "\u{feff}"])}{lines.join(ending)}{pick(edit rng, ["", ending])}",
    lines: numbers[1..],
  }
}

fn milliwatts(microwatts: Int) -> Text { "{microwatts / 1000}.{(microwatts % 1000).zero_pad(3)}" }

test "a power table is read rightly, however it's written" (draws: [Draws; 6], seed: Int) {
  var rng = random.new(seed), rows = List<List<Text>>(), expected = power.PowerTable()
  for at, name in names {
    small = draws[at].power()
    (idle, lingering, active) = (small.idle * 37, small.lingering * 37, small.active * 37)
    linger_ms = small.linger_ms + 1
    expected[name] = power.Power { idle, lingering, active, linger_ms }
    rows.push([name, milliwatts(idle), milliwatts(active), milliwatts(lingering), "{linger_ms}"])
  }

  expect power.read_table(written_file(edit rng, power_header, rows).text) == expected
}

test "a trace is read rightly, however it's written" (requests: Requests, clock: u32, seed: Int) {
  var rng = random.new(seed)
  rows: List<List<Text>> = requests.map(request => {
    start = Int(clock) * 1000 + request.start
    [
      "{start}",
      "{start + request.length}",
      names[request.component],
      names[request.app + 1],
      names[request.task + 3],
    ]
  })

  file = written_file(edit rng, trace_header, rows)
  draws = power.Power { idle: 1, lingering: 2, active: 3, linger_ms: 4 }
  loaded = trace.read_trace(file.text, Map.of(names, name => (Text(name), draws)))

  began = Int(clock) * 1000 + (requests.map(request => request.start).min() else 0)
  var found = Map<Size, List<Text>>()
  for component in loaded.components {
    for wakeup in component.wakeups {
      task = loaded.tasks[wakeup.task]
      found[wakeup.line] = [
        "{began + wakeup.start}",
        "{began + wakeup.end}",
        component.name,
        loaded.apps[task.app],
        task.name,
      ]
    }
  }

  expect found == Map.of_pairs(List.filled_by(rows.size, at => (file.lines[at], rows[at])))
}
