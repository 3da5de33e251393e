// Files with comments in them, from their bytes to the screen.
import csv
import random
import /test/keys { down, enter }
import ./ledger { Ledger }
import ./testing/files { mistake_in, one_poll, radio_powers, read_files, trace_header }
import ./testing/screens { screen_after }
import ./trace { Trace }

const requests = """
  # recorder 4.2, 1.4" watch
  #
  start_ms,end_ms,component,app,task
  0,1000,radio,Mail,poll
  # Pressed play here
  20000,24000,radio,Music,fetch
  21000,22000,radio,Mail,poll
  # end of recording

  """

const powers = """
  # Measured on the bench, at 3.85 V
  component,idle_mw,active_mw,linger_mw,linger_ms
  # the modem's "tail" is 5 s
  radio,0.4,180,60,5000

  """

fn commented() -> Trace { read_files(requests, powers) }

test "files with comments load, and give the figures of their rows" {
  watch = screen_after("", commented()).lines()
  expect watch[0] == "Watch trace of 0:00:29.000" and watch[2].starts_with("radio 3 ")
  expect watch.has("+ Idle drain 11,600,000 0.8%") and watch.has("= Total 1,505,600,000 100.0%")
  expect screen_after(enter, commented()).lines()[2..4]
    == ["Music 1 777,600,000 51.6% 538,800,000", "Mail 2 716,400,000 47.6% 477,600,000"]
}

const open_poll = "{enter}{down}{enter}{enter}"

test "the details count comments as lines" {
  expect screen_after(open_poll, commented()).has_line("Line 4. Overlaps nothing.")
  expect screen_after("{open_poll}{down}", commented()).has_line("Line 7. Overlaps Music › fetch.")
}

test "the box counts comments as lines" {
  expect screen_after("{open_poll}{down}i", commented())
    .lines()
    .join(" ")
    .contains("Line 7. Overlaps 1 task:")
  expect screen_after("{open_poll}w20{enter}i", commented())
    .lines()
    .any(line => line.contains("Line 4 moves from 0:00:00.000 to 0:00:20.000."))
}

fn from_windows(file: Str) -> Text { "\u{feff}{file.lines().join("\r\n")}" }

test "a byte order mark may come before a comment, and the last needs no line break" {
  expect read_files(from_windows(requests), from_windows(powers)) == commented()
}

test "a refusal counts comments as lines" {
  expect mistake_in(requests.replace("24000", "2400"), powers)
    == "6: end_ms has to be after start_ms"
  expect mistake_in(requests.replace("end_ms", "stop_ms"), powers)
    == "3: the header has no column called end_ms"
  expect mistake_in(requests, powers.replace("180", "high")).starts_with("4: active_mw has to be")
  expect mistake_in(requests, powers.replace("linger_mw", "idle_mw"))
    == "2: two columns have the same name"
}

test "the refusal of a trace that's too long counts comments as lines, at both ends" {
  expect mistake_in(requests.replace("24000", "{Int.max_value() / 2}"), powers)
    .ends_with("It would run from line 4 to line 6")
}

test "a # later in a line is ordinary text" {
  numbered = requests.replace("fetch", "fetch #2")
  expect read_files(numbered, powers).tasks.map(task => task.name) == ["poll", "fetch #2"]
  keys = each("", enter)
  expect screen_after(keys, read_files(numbered, powers)).lines()
    == screen_after(keys, commented()).lines()
}

test "a # is ordinary text even if only spaces come before it" {
  expect mistake_in(requests.replace("# Pressed", "{each(" ", "\t", "\u{feff}")}# Pressed"), powers)
    == "5: a row has a different number of cells than the header"
}

test "a first cell that begins with # needs quotes or a space" {
  rows = [
    "task,app,component,start_ms,end_ms",
    "#,#1,a,radio,0,1",
    each(` #2`, `"#2"`) + ",a,radio,0,1",
  ]
  expect read_files(rows.join("\n"), powers).tasks.map(task => task.name) == ["#2"]
}

test "a comment doesn't close a row's stray quote" {
  expect mistake_in(requests.replace("Mail,poll\n# Pressed", "Mail,\"poll\n# Pressed\""), powers)
    == "4: a quote isn't closed on this line"
}

test "a trace may have only comments and a header" {
  lines = screen_after("", read_files(requests.lines()[..3].join("\n"), powers)).lines()
  expect lines[2] == "radio 0 0 0% 0" and lines.any(line => line.starts_with("= Total 0 "))
}

test "a file that has only comments is refused as an empty one is" {
  comments = requests.lines()[..2].join("\n") + each("", "\n", "\n\n#\n")
  expect mistake_in(comments, powers) == "1: the header has no column called start_ms"
  expect mistake_in(requests, comments) == "1: the header has no column called component"
}

// Returns the file with one more line, whose number is `line`.
fn with_line(file: Str, line: Int, added: [u8]) -> List<u8> {
  lines = file.lines()
  concat([
    lines[..line - 1].map(above => "{above}\n").join(""),
    added,
    "\n",
    lines[line - 1..].join("\n"),
  ])
}

const latin_1_comment: [u8] = ['#', 'C', 'a', 'f', 0xe9]
const not_utf8 = "the data isn't valid UTF-8"

test "a comment that isn't UTF-8 is refused at its line, wherever it is in the trace" {
  line = each(1..10)
  expect mistake_in(with_line(requests, line, latin_1_comment), powers) == "{line}: {not_utf8}"
}

test "a comment that isn't UTF-8 is refused at its line, wherever it is in the power table" {
  line = each(1..6)
  expect mistake_in(requests, with_line(powers, line, latin_1_comment)) == "{line}: {not_utf8}"
}

test "of a mistake in a comment and one in a row, the first is reported" {
  wrong = requests.replace("24000", "2400")
  expect mistake_in(with_line(wrong, 6, latin_1_comment), powers) == "6: {not_utf8}"
  expect mistake_in(with_line(wrong, 7, latin_1_comment), powers)
    == "6: end_ms has to be after start_ms"
}

const lone_cr = "{csv.ErrorKind.bare_cr.message()}"

test "a comment that ends in a lone CR can't swallow the request below it" {
  line = each(1..10)
  expect mistake_in(with_line(requests, line, "# paused\r5,6,radio,Chat,ping"), powers)
    == "{line}: {lone_cr}"
}

test "a comment can't swallow a whole file whose lines end in lone CRs" {
  expect mistake_in(requests.replace("\n", "\r"), powers) == "1: {lone_cr}"
}

test "a CR with nothing after it hides nothing" {
  expect read_files("{requests}# the end{each("\r", "\r\r\n")}", powers) == commented()
}

table Line      | text: Str {
  header        | trace_header
  poll          | "0,1000,radio,Mail,poll"
  fetch         | "500,4000,radio,#Music,fetch #2"
  backwards     | "9,1,radio,Mail,poll"
  stray_quote   | `0,1,radio,Mail,"poll`
  indented_hash | " # note"
  empty         | ""
}

type Entry = line(Line) | comment(Text)

// The trace that's read, or else its mistake.
fn outcome(file: Str) -> (Trace?, Text) {
  (read_files(file, powers) catch _ { none }, mistake_in(file, powers))
}

test "a file is read or refused just as if its comments were empty lines" (
  above: List<Text>,
  below: List<Entry>,
) {
  entries = above.map(note => Entry.comment(note)) + [Entry.line(:header)] + below
  var with_comments = "", emptied = ""
  for entry in entries {
    match entry {
      :line(line) => {
        with_comments.add("{line.text}\n")
        emptied.add("{line.text}\n")
      }
      :comment(note) => {
        with_comments.add("#{note.replace("\r", "").replace("\n", "")}\n")
        emptied.add("\n")
      }
    }
  }

  expect outcome(with_comments) == outcome(emptied)
}

const row_or_comment = `this could be a row or a comment: quote its first cell to keep it, or put "#," before it to skip it`

fn total_of(trace_text: Str, power_text: Str = radio_powers) -> Int {
  Ledger.new(read_files(trace_text, power_text)).total
}

fn above_poll(line: Str) -> Text {
  "task,app,component,start_ms,end_ms\n{line}\npoll,Mail,radio,1000,2000\n"
}

test "a request whose first cell begins with # is refused, and doesn't vanish" {
  expect mistake_in(above_poll("#general,Chat,radio,0,4000"), powers) == "2: {row_or_comment}"
}

test "quoting a first cell that begins with # keeps the request" {
  quoted = above_poll(`"#general",Chat,radio,0,4000`)
  expect total_of(quoted) == 1_020_000_000
  expect screen_after(enter, read_files(quoted, powers)).lines()[2..4]
    == ["Chat 1 777,600,000 76.2% 538,800,000", "Mail 1 238,800,000 23.4% 0"]
}

test "#, before a line skips it, and a comment may have as many commas as a row" {
  file = above_poll(
    each("#,#general,Chat,radio,0,4000", "# Opened Mail, Chat, Music, Maps, and Weather")
  )

  expect read_files(file, powers).components[0].wakeups.size == 1 and total_of(file) == 480_000_000
}

test "a row is refused if its # is in an ignored column too, but a mistake above it comes first" {
  file = "id,start_ms,end_ms,component,app,task\n1,0,1000,radio,Mail,poll\n#2,20000,21000,radio,Mail,poll"
  expect mistake_in(file, powers) == "3: {row_or_comment}"
  expect mistake_in(file.replace("0,1000", "1000,0"), powers)
    == "2: end_ms has to be after start_ms"
}

test "a request that's commented out is skipped if the # spoils its first cell" {
  file = "start_ms,end_ms,component,app,task\n#0,1000,radio,Mail,poll\n20000,21000,radio,Mail,poll"
  expect read_files(file, powers).components[0].wakeups.size == 1 and total_of(file) == 480_000_000
}

test "a row of the power table doesn't vanish either" {
  expect mistake_in(one_poll, radio_powers + each("#1,2,5,,", "# gps,0.01,32,8,2000"))
    == "3: {row_or_comment}"
}

test "a row of the power table is kept by quotes, or skipped by #, before it" {
  kept = Ledger.new(read_files(one_poll, radio_powers + `"#1",2,5,,`))
  expect kept.total == 492_000_000 and kept.idle == 14_400_000
  expect total_of(one_poll, radio_powers + "#,gps,0.01,32,8,2000") == 480_000_000
}

test "a row of the power table that begins with # and has a mistake is skipped" {
  expect total_of(one_poll, radio_powers + "#gps,high,180,60,5000") == 480_000_000
}

test "a line is judged as if it were the only row, so the rows around it can't excuse it" {
  expect mistake_in(one_poll, radio_powers + "\"#1\",2,5,,\n#1,2,5,,") == "4: {row_or_comment}"
  far = Int.max_value() / 2
  expect mistake_in(above_poll("a,b,radio,0,1") + "#a,b,radio,{far},{far + 1}", powers)
    == "4: {row_or_comment}"
}

// Each has a cell for every column, of which the last is ignored.
const trace_cells = [
  ("start_ms", "0"),
  ("end_ms", "9"),
  ("component", "radio"),
  ("app", "Chat"),
  ("task", "ping"),
  ("id", "7"),
]

const power_cells = [
  ("component", "gps"),
  ("idle_mw", "1"),
  ("active_mw", "3"),
  ("linger_mw", "2"),
  ("linger_ms", "9"),
  ("id", "7"),
]

const odd_cells = ["", " ", "0", "x", "a,b", `"a,b"`, `"`, `a"b`, "gps", "9223372036854775807"]

// Puts the columns in any order, and tries a line that begins with #, with a few odd cells, between
// two rows. With a space before it, the # is ordinary text, which shows whether it's a good row.
fn check_hash_line(seed: Int, good: [(Str, Str)], mistake: fn(Str) -> Text) {
  var rng = random.new(seed), columns = copy good
  rng.shuffle(edit columns)
  header = columns.map(column => column.0).join(",")
  row = columns.map(column => column.1).join(",")
  line = "#"
    + columns
      .map(column => if rng.below(6) == 0 {
        odd_cells[rng.below(odd_cells.size)]
      } else {
        column.1
      })
      .join(",")

  is_good_row = mistake("{header}\n {line}") == "no mistake"
  around = "{line}\n{header}\n{row}\n\n"
  below = each("", row.replace("gps", "cpu"), "wrong")
  expect mistake("{around}{line}\n{below}")
    == if is_good_row { "5: {row_or_comment}" } else { mistake("{around}\n{below}") }
  expect mistake("{around}#,{line}\n{below}") == mistake("{around}\n{below}")
}

test "a line that begins with # is refused if it would be a good request, or else skipped" (
  seed: Int,
) {
  check_hash_line(seed, trace_cells, file => mistake_in(file, radio_powers + `"#gps",1,2,,`))
}

test "a line that begins with # is refused if it would be a good component, or else skipped" (
  seed: Int,
) {
  check_hash_line(seed, power_cells, file => mistake_in(powers: file))
}
