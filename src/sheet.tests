// Writes files in all the ways that NOTES.md allows, and checks what's read from them.
import random
import ./power
import ./testing/files { power_header, read_files, trace_header }
import ./testing/model { Draws, Requests }
import ./trace

const names = ["radio", "Maps, Inc.", `a 2" tile`, "Café ⌚", `"x"`, "Radio"]
const spaces = ["", "", " ", "\t ", "\u{a0}"]
const ignored_names = ["note", "Note", "", "pid"]

fn pick(edit rng: random.Rng, choices: [Str]) -> Text { choices[rng.below(choices.size)] }

fn written_cell(edit rng: random.Rng, value: Str) -> Text {
  padded = "{pick(edit rng, spaces)}{value}{pick(edit rng, spaces)}"
  if not value.has(',') and not value.has('"') and rng.below(2) == 0 { return padded }
  blanks = ["", " ", "\t"]
  "{pick(edit rng, blanks)}\"{padded.replace(`"`, `""`)}\"{pick(edit rng, blanks)}"
}

const comment_parts = ["#", " ", ",", `"`, "Café ⌚", "\u{feff}", "0,1,radio,a,a", "component"]

// Adds any number of empty lines and comments. One with as many cells as a row could be a good row,
// so it gets another.
fn add_skipped(edit rng: random.Rng, edit lines: List<Text>, cells: Size) {
  while rng.below(2) == 0 {
    var comment = "#"
    for _ in 0..rng.below(5) { comment.add(pick(edit rng, comment_parts)) }
    if comment.count(",") + 1 == cells { comment.insert(0, "#,") }
    lines.push(pick(edit rng, ["", comment]))
  }
}

// `lines` has the number of each row's line.
data File { text: Text, lines: List<Size> }

fn written_file(edit rng: random.Rng, header: Str, rows: [List<Text>]) -> File {
  columns = header.split(',').list()
  var order: List<Size> = List.filled_by(columns.size + rng.below(4), at => at)
  rng.shuffle(edit order)
  titles: List<Text> =
    columns.map(title => if rng.below(2) == 0 { Text(title) } else { title.upper_ascii() })

  var lines = List<Text>(), numbers = List<Size>()
  for row in [titles] + rows {
    add_skipped(edit rng, edit lines, order.size)
    cells = order.map(at => {
      value = if at < row.size { row[at] } else { pick(edit rng, ignored_names) }
      written_cell(edit rng, value)
    })

    lines.push(cells.join(","))
    numbers.push(lines.size)
  }

  add_skipped(edit rng, edit lines, order.size)
  ending = pick(edit rng, ["\n", "\r\n"])
  File {
    text: "{pick(edit rng, ["", "\u{feff}"])}{lines.join(ending)}{pick(edit rng, ["", ending])}",
    lines: numbers[1..],
  }
}

fn milliwatts(microwatts: Int) -> Text { "{microwatts / 1000}.{(microwatts % 1000).zero_pad(3)}" }

test "a power table is read rightly, however it's written" (draws: [Draws; 6], seed: Int) {
  var rng = random.new(seed), rows = List<List<Text>>(), expected = power.PowerTable()
  for at, name in names {
    small = draws[at].power()
    (idle, lingering, active) = (small.idle * 37, small.lingering * 37, small.active * 37)
    linger_ms = small.linger_ms + 1
    expected[name] = power.Power { idle, lingering, active, linger_ms }
    rows.push([name, milliwatts(idle), milliwatts(active), milliwatts(lingering), "{linger_ms}"])
  }

  expect power.read_table(written_file(edit rng, power_header, rows).text) == expected
}

test "and so is a trace" (requests: Requests, clock: u32, seed: Int) {
  var rng = random.new(seed)
  rows: List<List<Text>> = requests.map(request => {
    start = Int(clock) * 1000 + request.start
    [
      "{start}",
      "{start + request.length}",
      names[request.component],
      names[request.app + 1],
      names[request.task + 3],
    ]
  })

  file = written_file(edit rng, trace_header, rows)
  draws = power.Power { idle: 1, lingering: 2, active: 3, linger_ms: 4 }
  loaded = trace.read_trace(file.text, Map.of(names, name => (Text(name), draws)))

  began = Int(clock) * 1000 + (requests.map(request => request.start).min() else 0)
  var found = Map<Size, List<Text>>()
  for component in loaded.components {
    for wakeup in component.wakeups {
      task = loaded.tasks[wakeup.task]
      found[wakeup.line] = [
        "{began + wakeup.start}",
        "{began + wakeup.end}",
        component.name,
        loaded.apps[task.app],
        task.name,
      ]
    }
  }

  expect found == Map.of_pairs(List.filled_by(rows.size, at => (file.lines[at], rows[at])))
}

// Each list has canonically equivalent spellings from the Unicode standard, with the composed
// first.
const spellings: List<List<Text>> = [
  ["\u{e9}", "e\u{301}", "e\u{341}"],
  ["\u{c5}", "A\u{30a}", "\u{212b}"],
  ["\u{1ead}", "a\u{323}\u{302}", "a\u{302}\u{323}", "\u{e2}\u{323}", "\u{1ea1}\u{302}"],
  ["\u{d55c}", "\u{1112}\u{1161}\u{11ab}", "\u{d558}\u{11ab}"],
  ["\u{915}\u{93c}", "\u{958}"],
  ["K", "\u{212a}"],
  ["f"],
]

// Writes both files, asking `spell` for each name by its position in `spellings`, and reads them.
fn read_spelled(requests: Requests, spell: fn(Size) -> Text) -> trace.Trace {
  var powers = Text(power_header), rows = Text(trace_header)
  for component in 0..3 { powers.add("\n{spell(component)},1,3,2,4") }
  for request in requests {
    rows.add("\n{request.start},{request.start + request.length},{spell(request.component)},")
    rows.add("{spell(request.app)}{spell(request.app + 3)},{spell(request.task + 4)}")
  }

  read_files(rows, powers)
}

test "how a name is encoded never changes what's read" (requests: Requests, seed: Int) {
  var rng = random.new(seed)
  composed = read_spelled(requests, at => spellings[at][0])
  expect read_spelled(requests, at => spellings[at][rng.below(spellings[at].size)]) == composed
  expect composed.components.map(part => part.name) == spellings[..3].map(ways => ways[0])
}
