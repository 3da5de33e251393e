// A Session runs the view with no terminal.
import extra/tui { Frame }
import /test/keys {
  backspace, click, ctrl_h, down, end, enter, escape, home, left, page_down, page_up, right, space,
  tab, up, wheel_down, wheel_up,
}
import ./power
import ./testing/model
import ./trace

const powers = """
  component,idle_mw,active_mw,linger_mw,linger_ms
  radio,0.001,0.101,0.011,500
  screen,0.002,0.052,,
  gps,0,9,,
  """

// Mail's poll is covered by Music, and Chat's ping comes while the radio is lingering.
const requests = """
  start_ms,end_ms,component,app,task
  0,4000,radio,Music,stream
  1000,2000,radio,Mail,poll
  3000,4000,radio,Mail,send
  4200,4300,radio,Chat,ping
  8000,9000,radio,Music,stream
  9000,10000,screen,Mail,send
  """

fn example(trace_text: Str = requests, power_text: Str = powers) -> App {
  App.new(Ledger.new(trace.read_trace(trace_text, power.read_table(power_text))))
}

fn render(edit session: ui.Session, edit state: App) -> Frame {
  session.render((edit provider) => with ui.View = edit provider { show(edit state) })
}

fn frame_after(keys: Str, size: (Int, Int) = (80, 24), take state: App = example()) -> Frame {
  var session = ui.Session.new(size)
  session.send_keys(keys)
  render(edit session, edit state)
}

// Puts one space between words, and leaves out the bars.
fn plain(text: Str) -> Text {
  text.replace("■", "").replace("□", "").words().list().join(" ")
}

fn lines_after(keys: Str) -> List<Text> { frame_after(keys).text().lines().map(plain) }

fn cursor_after(keys: Str) -> Text { plain(ui.highlighted_text(frame_after(keys))) }

test "the first screen has each component, and sums that make the total" {
  lines = lines_after("")
  expect lines[..5] == [
    "Watch trace of 0:00:10.000",
    "Component Count ▾ Share nJ % Saving nJ",
    "radio 5 522,000 86.7% 522,000",
    "screen 1 50,000 8.3% 50,000",
    "gps 0 0 0% 0",
  ]
  expect lines.has("These rows together 6 572,000 95.0% 572,000")
  expect lines.has("+ Idle drain 30,000 5.0%") and lines.has("= Total 602,000 100.0%")
}

test "an app that's covered has a share but no saving" {
  lines = lines_after(enter)
  expect lines[2..5]
    == ["Music 2 404,500 67.2% 300,000", "Mail 2 104,500 17.4% 0", "Chat 1 13,000 2.2% 12,000"]
  expect lines.has("+ Other wakeups 50,000 8.3%")
}

test "a bar is solid only as far as its share would be saved" {
  bars = frame_after(enter).text().lines()[2..5].map(line => line.words().last() else "")
  expect bars == ["■■■■■■■□□□", "□□□", "■"]
}

test "she descends to the wakeups, and no further" {
  lines = lines_after(each("{enter}{enter}{enter}", "{enter}{enter}{enter}{enter}"))
  expect lines[0].starts_with("Watch › radio › Music › stream ")
  expect lines[2..4]
    == ["0:00:00.000 4 s 1 299,500 49.8% 195,000", "0:00:08.000 1 s 1 105,000 17.4% 105,000"]
}

test "going back puts the cursor on the row that was open" {
  expect cursor_after("{enter}{down}{enter}{left}").starts_with("Mail ")
  expect cursor_after("{down}{left}").starts_with("screen ")
}

test "→ opens a row as Enter does, and Backspace and Esc go back as ← does" {
  expect lines_after(right) == lines_after(enter)
  expect lines_after("{enter}{enter}{each(backspace, escape)}")
    == lines_after("{enter}{enter}{left}")
}

test "a component that was never woken doesn't open" {
  expect cursor_after("{down}{down}{enter}").starts_with("gps ")
}

fn marked_after(keys: Str) -> Text {
  lines_after(keys).first_where(line => line.starts_with("● Marked")) else "nothing"
}

test "marked apps save more together than their rows add up to" {
  // Music alone saves 300,000 and Mail nothing. Together they leave just Chat's 15,000.
  expect marked_after("{enter}{space}{down}{space}")
    == "● Marked: saves 84.2% 4 509,000 84.6% 507,000"
}

test "marks are kept while she moves, and show on the rows above" {
  expect cursor_after("{enter}{down}{enter}{space}").starts_with("● poll ")
  expect cursor_after("{enter}{down}{enter}{space}{left}").starts_with("◐ Mail ")
  expect cursor_after("{enter}{down}{enter}{space}{down}{space}{left}").starts_with("● Mail ")
  expect cursor_after("{space}{enter}{enter}{enter}").starts_with("● 0:00:00.000 ")
}

test "Space finishes marking a row, and then unmarks it" {
  expect cursor_after("{enter}{space}{left}{space}").starts_with("● radio ")
  expect marked_after("{enter}{space}{left}{space}{space}") == "nothing"
}

test "an app or a task can be marked on every component" {
  expect marked_after("{enter}{down}a") == "● Marked: saves 8.3% 3 154,500 25.7% 50,000"
  expect marked_after("{down}{enter}{enter}a") == "● Marked: saves 8.3% 2 102,000 16.9% 50,000"
  expect marked_after("{enter}{down}{space}aa") == "nothing"
}

test "c clears the marks" {
  expect lines_after("{space}{down}{space}c") == lines_after(down)
}

fn names_after(keys: Str) -> List<Text> { lines_after(keys)[2..5].map(line => line.cut(' ').0) }

test "s sorts by saving, then by name, then by share again" {
  expect names_after("{enter}s") == ["Music", "Chat", "Mail"]
  expect names_after("{enter}ss") == ["Chat", "Mail", "Music"]
  expect names_after("{enter}sss") == ["Music", "Mail", "Chat"]
  expect lines_after("{enter}s")[1] == "App Count Share nJ % ▾ Saving nJ"
  expect cursor_after("{enter}{down}s").starts_with("Mail ")
}

test "names are sorted whatever their case" {
  state = example("{requests.lines()[0]}\n0,1,gps,Zoo,a\n0,1,gps,mail,a\n0,1,gps,Chat,a")
  lines = frame_after("{enter}ss", state: state).text().lines()
  expect lines[2..5].map(line => line.trim().cut(' ').0) == ["Chat", "mail", "Zoo"]
}

test "wakeups are sorted by time in place of name" {
  state = example(
    "{requests.lines()[0]}\n0,1,gps,a,a\n7200000,7200002,gps,a,a\n36000000,36000003,gps,a,a"
  )
  lines = frame_after("{enter}{enter}{enter}ss", state: state).text().lines()
  expect lines[2..5].map(line => line.trim().cut(':').0) == ["0", "2", "10"]
}

test "u rounds the amounts" {
  expect cursor_after("{enter}u") == "Music 2 404.50 µJ 67.2% 300.00 µJ"
  expect lines_after("uu") == lines_after("")
}

test "the details follow the cursor" {
  expect lines_after("")
    .has("It draws 0.001 mW idle and 0.101 mW active, then 0.011 mW for 500 ms.")
  expect lines_after("{down}{down}").has("Nothing woke it.")
  expect lines_after(enter)
    .has("Removing this row saves 49.8% of the total, which is 74.2% of its share.")
  expect lines_after("{enter}{down}")
    .has("Removing this row saves nothing: others would draw the same power anyway.")
  expect lines_after("{enter}{down}").has("On all components: share 154,500 nJ, saving 50,000 nJ.")
  expect lines_after("{enter}{down}u").has("On all components: share 154.50 µJ, saving 50.00 µJ.")
}

test "a wakeup's details say who else kept the component awake" {
  expect lines_after("{enter}{down}{down}{enter}{enter}")
    .has("Line 5. Overlaps Music › stream, Mail › send.")
  expect lines_after("{enter}{enter}{enter}{down}").has("Line 6. Overlaps nothing.")
}

test "a wakeup that starts just as another's lingering ends doesn't overlap it" {
  (start, overlaps) = each((509, "a › a."), (510, "nothing."))
  state = example("{requests.lines()[0]}\n0,10,radio,a,a\n{start},520,radio,a,a")
  expect frame_after("{enter}{enter}{enter}{each("", down)}", state: state)
    .text()
    .contains("Overlaps {overlaps}")
}

test "each lane of the timeline is beside its own title, above the times at its ends" {
  // Chat's ping runs while Music and Mail are lingering, and lingers for 300 ms after them.
  lines = frame_after("{enter}{down}{down}{enter}{enter}", (28, 24)).text().lines()
  expect lines[19..22].map(line => line.trim_end())
    == ["Everyone  ████▁▁█▁▁▁▁▁", "It alone        █▁▁▁▁▁", "Saved           █  ▁▁▁"]
  expect lines_after("{enter}{down}{down}{enter}{enter}").has("0:00:03.600 0:00:05.400")
}

test "a name can't send codes to the terminal" {
  state = example("{requests.lines()[0]}\n0,1,gps,\"a\x1b[2J\x0b\u{85}b\",c")
  text = frame_after("{enter}{enter}", state: state).text()
  expect not text.contains("\x1b") and text.lines()[1].contains("Task")
}

test "? opens the help, which takes the keys until it's closed" {
  expect frame_after("?").text().contains("Mark this app or task on all components")
  expect lines_after("?{space}s?") == lines_after("")
  expect lines_after("{enter}?{each(escape, enter)}") == lines_after(enter)
}

test "a narrow screen keeps every digit" {
  expect plain(ui.highlighted_text(frame_after(enter, (40, 12)))) == "Music 404,500 300,000"
}

test "the marks' count keeps every digit, even inside a small row" {
  many = "0,1,radio,a,a\n".repeat(10_000)
  state = example("{requests.lines()[0]}\n{many}0,1,screen,b,b")
  lines = frame_after("{space}{down}{enter}", state: state).text().lines().map(plain)
  expect lines.first_where(line => line.starts_with("● Marked"))
    == "● Marked: saves 76.7% 10,000 5,100 76.7% 5,100"
}

test "the longest traces can be explored to the bottom" {
  (active_mw, total) = each(("0", "0 0%"), ("0.001", "9,223,372,036,854,775,807"))
  last_ms = Int.max_value() - 5
  state = example(
    "{requests.lines()[0]}\n0,{last_ms},radio,a,a\n1,2,radio,a,a\n{last_ms - 1},{last_ms},radio,a,a",
    "{powers.lines()[0]}\nradio,0,{active_mw},{active_mw},5",
  )

  lines =
    frame_after("{enter}{enter}a{enter}u{down}{down}u", state: state).text().lines().map(plain)
  expect lines.has("= Total {total}")
}

test "files with no rows are shown as nothing drawn" {
  empty = example(requests.lines()[0], each(powers, powers.lines()[0]))
  expect frame_after("{enter}{left}", state: empty).text().lines().map(plain).has("= Total 0 0%")
}

test "no keys break the screen, at any size" (
  draws: [model.Draws; 3],
  made: model.Requests,
  choices: List<u8>,
  columns: u8,
  rows: u8,
) {
  var state = App.new(Ledger.new(model.trace_of(draws, made)))
  var session = ui.Session.new((columns, rows % 50))
  _ = render(edit session, edit state)
  for choice in choices.first_items(30) {
    events = session.active_events()
    session.send_event(events[choice % events.size])
    _ = render(edit session, edit state)
    expect state.explorer.current() is not none
    expect state.explorer.rows.sum(row => row.figures.share) == state.explorer.subtotal.share
  }
}

const sample_powers: Str = embed "../sample/power.csv"

const sync_steps = "*job*/com.google.android.apps.fitness/androidx.work.impl.background.SyncSteps"

const android_requests = """
  start_ms,end_ms,component,app,task
  0,4000,radio,com.google.android.apps.fitness,{sync_steps}
  1000,2000,radio,com.google.android.apps.maps,tiles
  1500,2500,radio,com.google.android.apps.messaging,poll
  20000,22000,radio,com.google.android.apps.fitness,*job*/com.google.android.apps.fitness/androidx.work.impl.background.SyncSleep
  """

fn android_lines(keys: Str, size: (Int, Int) = (80, 24)) -> List<Text> {
  frame_after(keys, size, example(android_requests, sample_powers)).text().lines().map(plain)
}

test "long names that begin alike are told apart by their ends" {
  expect android_lines(enter)[2..5].map(line => line.cut(' ').0)
    == ["com.goo…d.apps.fitness", "com.goo…roid.apps.maps", "com.goo…apps.messaging"]
  expect android_lines("{enter}{enter}")[2..4].map(line => line.cut(' ').0)
    == ["*job*/c…ound.SyncSteps", "*job*/c…ound.SyncSleep"]
}

test "a long path loses its middle too" {
  expect android_lines("{enter}{enter}{enter}")[0]
    == "Watch › radio › com…ndroidx.work.impl.background.SyncSteps trace of 0:00:27.000"
}

test "a name's room is counted in columns, and its figures stay in line" {
  apps = ["abcdefghijklmnopqrstuv", "abcdefghijklmnopqrstuvw", "一二三四五六七八九十甲乙丙丁戊"]
  added = apps.map(app => "\n0,10,radio,{app},t").join("")
  state = example(android_requests + added, sample_powers)
  rows = frame_after(enter, state: state).text().lines()[2..8]
  expect rows[3..].map(line => line.trim().cut(' ').0)
    == ["abcdefghijklmnopqrstuv", "abcdefg…jklmnopqrstuvw", "一二三…九十甲乙丙丁戊"]
  expect rows.map(line => tui.display_width(line.cut('%').0)) == List.filled(6, 53)
}

test "a wakeup's row keeps the whole of its start, though its length doesn't fit" {
  state = example("{requests.lines()[0]}\n0,1234567,gps,a,a")
  expect frame_after("{enter}{enter}{enter}", (50, 12), state)
    .text()
    .lines()[2]
    .starts_with("  0:00:00.000 1")
}

// The lines inside the box that i opens, without its scrollbar.
fn box_in(lines: [Text]) -> List<Text> {
  lines
    .filter(line => line.starts_with("│"))
    .map(line => { Text(line.replace("│", "").replace("┃", "").trim()) })
}

test "i shows a row's whole names, even where there's no room for the details" {
  expect box_in(android_lines("{enter}{enter}i", (60, 12))).join("")
    == "Component: radioApp: com.google.android.apps.fitnessTask: {sync_steps}"
}

test "Esc, Enter or i closes the box and does nothing else, and the table's keys do nothing in it" {
  ignored = each("", "{space}s", "a", "c", "u", "?", tab, backspace, ctrl_h, left, right, down, end)
  before = "{enter}{enter}{each("", space)}"
  expect android_lines("{before}i{ignored}") == android_lines("{before}i")
  expect android_lines("{before}i{ignored}{each(escape, enter, "i")}", (60, 12))
    == android_lines(before, (60, 12))
}

test "q quits from the box" {
  var session = ui.Session.new((80, 24)), state = example()
  session.send_keys("iq")
  _ = render(edit session, edit state)
  expect session.has_quit()
}

test "i does nothing where there's no row, or in the help" {
  empty = example(requests.lines()[0], powers.lines()[0])
  expect frame_after("iu", state: empty).text() == frame_after("u", state: empty).text()
  expect lines_after("?i?") == lines_after("")
}

test "the box opens at its top, however it was left" {
  expect android_lines("{enter}{enter}i{end}", (30, 5)) != android_lines("{enter}{enter}i", (30, 5))
  expect android_lines("{enter}{enter}i{end}{each("i", enter)}i", (30, 5))
    == android_lines("{enter}{enter}i", (30, 5))
}

test "the help and the bottom line give the keys i and w, and the line fits in 80 columns" {
  expect lines_after("?").any(line => line.contains("i Show the row's whole names"))
  expect lines_after("?").any(line => line.contains("w Set the longest wait"))
  expect lines_after("")[23]
    == "? help q quit → in ← out Space mark a all i names s sort u units w wait"
}

// Every key but those that close the box or quit, and then the wheel and a click on the table.
const keys_in_box: List<Text> = [
  up,
  down,
  right,
  left,
  page_up,
  page_down,
  home,
  end,
  backspace,
  tab,
  space,
  "a",
  "c",
  "s",
  "u",
  "w",
  "?",
  wheel_up(3),
  wheel_down(3),
  click(3),
]

test "whatever she presses in the box, the screen is as it was once it's closed" (
  draws: [model.Draws; 3],
  made: model.Requests,
  before: List<u8>,
  inside: List<u8>,
  rows: u8,
) {
  var state = App.new(Ledger.new(model.trace_of(draws, made)))
  var session = ui.Session.new((80, 3 + rows % 24))
  for choice in before.first_items(12) {
    session.send_keys([enter, enter, down, space, "s"][choice % 5])
  }

  was = render(edit session, edit state).runs()
  session.send_keys("i")
  for choice in inside.first_items(12) {
    session.send_keys(keys_in_box[choice % keys_in_box.size])
    expect render(edit session, edit state).text().contains("Names (")
  }

  session.send_keys(escape)
  expect render(edit session, edit state).runs() == was
}

const to_maps_wakeup = "{enter}{down}{enter}{enter}"

test "overlaps that don't fit in the details are counted" {
  expect android_lines(to_maps_wakeup).has("Line 3. Overlaps 2 tasks: press i.")
  expect android_lines(to_maps_wakeup, (200, 24)).has(
    "Line 3. Overlaps com.google.android.apps.fitness › {sync_steps}, com.google.android.apps.messaging › poll."
  )
  expect android_lines("{enter}{enter}{down}{enter}").has("Line 5. Overlaps nothing.")
}

test "a wakeup's box has its line, and each task that overlaps it" {
  expect box_in(android_lines("{to_maps_wakeup}i"))[3..].join("")
    == "Line 3. Overlaps 2 tasks:• com.google.android.apps.fitness › {sync_steps}• com.google.android.apps.messaging › poll"
  expect box_in(android_lines("{enter}{enter}{down}{enter}i")).last() == "Line 5. Overlaps nothing."
}

fn beside_a_hundred(keys: Str) -> List<Text> {
  shorts = List.filled_by(100, at => "\n{at + 1},{at + 2},radio,Short,t{at + 1}").join("")
  state = example("{requests.lines()[0]}\n0,1000,radio,Long,hold{shorts}", sample_powers)
  frame_after("{enter}ss{home}{enter}{enter}{keys}", state: state).text().lines().map(plain)
}

test "a hundred overlaps are counted, and the box scrolls through them" {
  expect beside_a_hundred("").has("Line 2. Overlaps 100 tasks: press i.")
  top = box_in(beside_a_hundred("i"))
  expect top.has("• Short › t1") and not top.has("• Short › t100")
  expect box_in(beside_a_hundred("i{end}")).has("• Short › t100")
  expect box_in(beside_a_hundred("i{end}ii")) == top

  expect box_in(beside_a_hundred("i{page_down}")).has("• Short › t30")
  expect box_in(beside_a_hundred("i{each("{page_down}{page_up}", "{down}{up}", "{end}{home}")}"))
    == top
}

// The details behave as they do with a million requests.
fn as_if_large(take state: App) -> App {
  state.details = details.Pane.new(1_000_000)
  state
}

test "on a large trace, the details are blank until the cursor rests, and never another row's" {
  var session = ui.Session.new((80, 24)), state = as_if_large(example())
  session.send_keys(enter)
  expect render(edit session, edit state).text() == frame_after(enter).text()

  session.send_keys(down)
  moving = render(edit session, edit state).text().lines().map(plain)
  expect moving[..18] == lines_after("{enter}{down}")[..18]
  expect moving[18..23] == ["", "Everyone", "It alone", "Saved", ""]

  session.advance(100ms)
  expect render(edit session, edit state).text() == frame_after("{enter}{down}").text()
}

test "they still come if she goes back to a row just as its details were due" {
  var session = ui.Session.new((80, 24)), state = as_if_large(example())
  session.send_keys("{enter}{down}")
  _ = render(edit session, edit state)
  session.advance(100ms)
  session.send_keys("{down}u{up}")
  _ = render(edit session, edit state)
  session.advance(100ms)
  expect render(edit session, edit state).text() == frame_after("{enter}{down}u").text()
}

// How long she waits after a key. Keys with no pause between them are handled before one frame.
type Pause = Int where 0 <= it <= 3

const keys_at_any_pace: List<Text> = keys_in_box + [down, down, up, enter, enter, "i", "w5{enter}"]

test "however fast she presses keys on a large trace, she ends on the same screen" (
  draws: [model.Draws; 3],
  made: model.Requests,
  presses: List<(u8, Pause)>,
  rows: u8,
) {
  var plain_state = App.new(Ledger.new(model.trace_of(draws, made)))
  var state = as_if_large(App.new(Ledger.new(model.trace_of(draws, made))))
  size = (80, 18 + rows % 7)
  var plain_session = ui.Session.new(size), session = ui.Session.new(size)
  for (choice, pause) in presses.first_items(30) {
    keys = keys_at_any_pace[choice % keys_at_any_pace.size]
    plain_session.send_keys(keys)
    _ = render(edit plain_session, edit plain_state)

    session.send_keys(keys)
    if pause > 0 {
      _ = render(edit session, edit state)
      session.advance(50ms * (pause - 1))
    }
  }

  _ = render(edit session, edit state)
  session.advance(100ms)
  expect render(edit session, edit state).runs()
    == render(edit plain_session, edit plain_state).runs()
}

fn apps_at_once(first: Str, second: Str) -> List<Text> {
  state =
    example("{requests.lines()[0]}\n0,1000,radio,{first},a\n0,1000,radio,{second},a", sample_powers)

  frame_after(enter, state: state).text().lines()[2..4].map(plain)
}

test "an app doesn't hide its own saving by writing its accent two ways" {
  expect apps_at_once("Caf\u{e9}", "Cafe\u{301}")
    == ["Caf\u{e9} 2 477,600,000 97.6% 477,600,000", ""]
}

test "but a zero-width space still makes another app" {
  expect apps_at_once("Mail", "Mail\u{200b}").all(line => line.ends_with(" 1 238,800,000 48.8% 0"))
}

test "a request finds its component, however each file writes the accent" {
  state = example(
    "{requests.lines()[0]}\n0,1000,cam\u{e9}ra,Mail,a",
    "{powers.lines()[0]}\ncame\u{301}ra,0.4,180,60,5000",
  )

  lines = frame_after("", state: state).text().lines().map(plain)
  expect lines[2].starts_with("cam\u{e9}ra 1 ") and lines.has("= Total 480,000,000 100.0%")
}

const sample_requests: Str = embed "../sample/trace.csv"

fn short_screen(keys: Str) -> Frame {
  frame_after(keys, (80, 12), example(sample_requests, sample_powers))
}

fn help_after(keys: Str) -> List<Text> { box_in(short_screen("?{keys}").text().lines().map(plain)) }

test "the arrows scroll the help by a line, and End and Home to its ends" {
  lines = help_text.lines().map(plain)
  expect help_after("") == lines[..10] and help_after(down) == lines[1..11]
  expect help_after(end).last() == "q Quit"
  expect help_after(each("{down}{up}", "{end}{home}")) == lines[..10]
}

test "scrolling the help leaves the table and its cursor as they were" {
  expect short_screen("{down}?{down}{end}{escape}").runs() == short_screen(down).runs()
  expect short_screen("?{end}?{down}").runs() == short_screen(down).runs()
  expect help_after("{end}??") == help_after("")
}

// The keys that move, and the wheel.
const scrolling_keys = [up, down, page_up, page_down, home, end, wheel_up(2), wheel_down(2)]

test "any keys scroll the help just as they scroll a box of names with as many lines" (
  choices: List<u8>,
  rows: u8,
) {
  lines = help_text.lines().map(plain)
  others = List.filled_by(lines.size - 4, at => "\n{at + 1},{at + 2},radio,Short,t{at}").join("")
  state = example("{requests.lines()[0]}\n0,1000,radio,Long,hold{others}")
  whole_box =
    box_in(frame_after("{enter}{enter}{enter}i", (80, 40), state).text().lines().map(plain))

  height = 1 + rows % lines.size
  keys =
    choices.first_items(12).map(choice => scrolling_keys[choice % scrolling_keys.size]).join("")
  box = box_in(
    frame_after("{enter}{enter}{enter}i{keys}", (80, height + 2), state).text().lines().map(plain)
  )
  top = whole_box.find(box[0]) else panic("it's a line of the box")
  expect box_in(frame_after("?{keys}", (80, height + 2), state).text().lines().map(plain))
    == lines[top..top + height]
}
