import extra/tui
import /test/keys {
  backspace, down, end, enter, escape, home, left, page_down, page_up, right, space, up, wheel_down,
  wheel_up,
}
import ./testing/examples
import ./testing/files { power_file, power_header, read_files, trace_file, trace_header }
import ./testing/model
import ./testing/screens { Screen, plain, screen_after }

test "the first screen has each component, and sums that make the total" {
  lines = screen_after("").lines()
  expect lines[..5] == [
    "Watch trace of 0:00:10.000",
    "Component Count ▾ Share nJ % Saving nJ",
    "radio 5 522,000 86.7% 522,000",
    "screen 1 50,000 8.3% 50,000",
    "gps 0 0 0% 0",
  ]
  expect lines.has("These rows together 6 572,000 95.0% 572,000")
  expect lines.has("+ Idle drain 30,000 5.0%") and lines.has("= Total 602,000 100.0%")
}

test "an app that's covered has a share but no saving" {
  lines = screen_after(enter).lines()
  expect lines[2..5]
    == ["Music 2 404,500 67.2% 300,000", "Mail 2 104,500 17.4% 0", "Chat 1 13,000 2.2% 12,000"]
  expect lines.has("+ Other wakeups 50,000 8.3%")
}

test "a bar is solid only as far as its share would be saved" {
  bars = screen_after(enter).text().lines()[2..5].map(line => line.words().last() else "")
  expect bars == ["■■■■■■■□□□", "□□□", "■"]
}

test "she descends to the wakeups, and no further" {
  lines = screen_after(each("{enter}{enter}{enter}", "{enter}{enter}{enter}{enter}")).lines()
  expect lines[0].starts_with("Watch › radio › Music › stream ")
  expect lines[2..4]
    == ["0:00:00.000 4 s 1 299,500 49.8% 195,000", "0:00:08.000 1 s 1 105,000 17.4% 105,000"]
}

test "going back puts the cursor on the row that was open" {
  expect screen_after("{enter}{down}{enter}{left}").cursor().starts_with("Mail ")
  expect screen_after("{down}{left}").cursor().starts_with("screen ")
}

test "→ opens a row as Enter does, and Backspace and Esc go back as ← does" {
  expect screen_after(right).lines() == screen_after(enter).lines()
  expect screen_after("{enter}{enter}{each(backspace, escape)}").lines()
    == screen_after("{enter}{enter}{left}").lines()
}

test "a component that was never woken doesn't open" {
  expect screen_after("{down}{down}{enter}").cursor().starts_with("gps ")
}

fn marked_after(keys: Str) -> Text { screen_after(keys).line_with("● Marked") }

test "marked apps save more together than their rows add up to" {
  // Music alone saves 300,000 and Mail nothing. Together they leave just Chat's 15,000.
  expect marked_after("{enter}{space}{down}{space}")
    == "● Marked: saves 84.2% 4 509,000 84.6% 507,000"
}

test "marks are kept while she moves, and show on the rows above" {
  expect screen_after("{enter}{down}{enter}{space}").cursor().starts_with("● poll ")
  expect screen_after("{enter}{down}{enter}{space}{left}").cursor().starts_with("◐ Mail ")
  expect screen_after("{enter}{down}{enter}{space}{down}{space}{left}")
    .cursor()
    .starts_with("● Mail ")
  expect screen_after("{space}{enter}{enter}{enter}").cursor().starts_with("● 0:00:00.000 ")
}

test "Space finishes marking a row, and then unmarks it" {
  expect screen_after("{enter}{space}{left}{space}").cursor().starts_with("● radio ")
  expect marked_after("{enter}{space}{left}{space}{space}") == "nothing"
}

test "an app or a task can be marked on every component" {
  expect marked_after("{enter}{down}a") == "● Marked: saves 8.3% 3 154,500 25.7% 50,000"
  expect marked_after("{down}{enter}{enter}a") == "● Marked: saves 8.3% 2 102,000 16.9% 50,000"
  expect marked_after("{enter}{down}{space}aa") == "nothing"
}

test "c clears the marks" {
  expect screen_after("{space}{down}{space}c").lines() == screen_after(down).lines()
}

test "s sorts by saving, then by name, then by share again" {
  expect screen_after("{enter}s").names() == ["Music", "Chat", "Mail"]
  expect screen_after("{enter}ss").names() == ["Chat", "Mail", "Music"]
  expect screen_after("{enter}sss").names() == ["Music", "Mail", "Chat"]
  expect screen_after("{enter}s").lines()[1] == "App Count Share nJ % ▾ Saving nJ"
  expect screen_after("{enter}{down}s").cursor().starts_with("Mail ")
}

test "names are sorted whatever their case" {
  loaded = examples.with_small_powers("0,1,gps,Zoo,a\n0,1,gps,mail,a\n0,1,gps,Chat,a")
  lines = screen_after("{enter}ss", loaded).text().lines()
  expect lines[2..5].map(line => line.trim().cut(' ').0) == ["Chat", "mail", "Zoo"]
}

test "wakeups are sorted by time in place of name" {
  loaded =
    examples.with_small_powers("0,1,gps,a,a\n7200000,7200002,gps,a,a\n36000000,36000003,gps,a,a")
  lines = screen_after("{enter}{enter}{enter}ss", loaded).text().lines()
  expect lines[2..5].map(line => line.trim().cut(':').0) == ["0", "2", "10"]
}

test "u rounds the amounts" {
  expect screen_after("{enter}u").cursor() == "Music 2 404.50 µJ 67.2% 300.00 µJ"
  expect screen_after("uu").lines() == screen_after("").lines()
}

test "a name can't send codes to the terminal" {
  loaded = examples.with_small_powers("0,1,gps,\"a\x1b[2J\x0b\u{85}b\",c")
  text = screen_after("{enter}{enter}", loaded).text()
  expect not text.contains("\x1b") and text.lines()[1].contains("Task")
}

test "? opens the help, which takes the keys until it's closed" {
  expect screen_after("?").text().contains("Mark this app or task on all components")
  expect screen_after("?{space}s?").lines() == screen_after("").lines()
  expect screen_after("{enter}?{each(escape, enter)}").lines() == screen_after(enter).lines()
}

test "a narrow screen keeps every digit" {
  expect screen_after(enter, size: (40, 12)).cursor() == "Music 404,500 300,000"
}

test "the marks' count keeps every digit, even inside a small row" {
  many = "0,1,radio,a,a\n".repeat(10_000)
  loaded = examples.with_small_powers("{many}0,1,screen,b,b")
  lines = screen_after("{space}{down}{enter}", loaded).lines()
  expect lines.first_where(line => line.starts_with("● Marked"))
    == "● Marked: saves 76.7% 10,000 5,100 76.7% 5,100"
}

test "the longest traces can be explored to the bottom" {
  (active_mw, total) = each(("0", "0 0%"), ("0.001", "9,223,372,036,854,775,807"))
  last_ms = Int.max_value() - 5
  loaded = read_files(
    trace_file("0,{last_ms},radio,a,a\n1,2,radio,a,a\n{last_ms - 1},{last_ms},radio,a,a"),
    power_file("radio,0,{active_mw},{active_mw},5"),
  )

  lines = screen_after("{enter}{enter}a{enter}u{down}{down}u", loaded).lines()
  expect lines.has("= Total {total}")
}

test "files with no rows are shown as nothing drawn" {
  empty = read_files(trace_header, each(examples.small_powers, power_header))
  expect screen_after("{enter}{left}", empty).lines().has("= Total 0 0%")
}

test "no keys break the screen, at any size" (
  draws: [model.Draws; 3],
  made: model.Requests,
  choices: List<u8>,
  columns: u8,
  rows: u8,
) {
  var screen = Screen.new(model.trace_of(draws, made), (columns, rows % 50))
  screen.draw()
  for choice in choices.first_items(30) {
    events = screen.session.active_events()
    screen.send_event(events[choice % events.size])
    state = screen.app.explorer
    expect state.current() is not none
    expect state.rows.sum(row => row.figures.share) == state.subtotal.share
  }
}

test "long names that begin alike are told apart by their ends" {
  expect screen_after(enter, examples.android()).lines()[2..5].map(line => line.cut(' ').0)
    == ["com.goo…d.apps.fitness", "com.goo…roid.apps.maps", "com.goo…apps.messaging"]
  expect screen_after("{enter}{enter}", examples.android())
      .lines()[2..4]
      .map(line => line.cut(' ').0)
    == ["*job*/c…ound.SyncSteps", "*job*/c…ound.SyncSleep"]
}

test "a long path loses its middle too" {
  expect screen_after("{enter}{enter}{enter}", examples.android()).lines()[0]
    == "Watch › radio › com…ndroidx.work.impl.background.SyncSteps trace of 0:00:27.000"
}

test "a name's room is counted in columns, and its figures stay in line" {
  apps = ["abcdefghijklmnopqrstuv", "abcdefghijklmnopqrstuvw", "一二三四五六七八九十甲乙丙丁戊"]
  added = apps.map(app => "\n0,10,radio,{app},t").join("")
  loaded = examples.with_sample_powers(examples.android_rows + added)
  rows = screen_after(enter, loaded).text().lines()[2..8]
  expect rows[3..].map(line => line.trim().cut(' ').0)
    == ["abcdefghijklmnopqrstuv", "abcdefg…jklmnopqrstuvw", "一二三…九十甲乙丙丁戊"]
  expect rows.map(line => tui.display_width(line.cut('%').0)) == List.filled(6, 53)
}

test "a wakeup's row keeps the whole of its start, though its length doesn't fit" {
  loaded = examples.with_small_powers("0,1234567,gps,a,a")
  expect screen_after("{enter}{enter}{enter}", loaded, (50, 12))
    .text()
    .lines()[2]
    .starts_with("  0:00:00.000 1")
}

test "the help and the bottom line give the keys i and w, and the line fits in 80 columns" {
  expect screen_after("?").lines().any(line => line.contains("i Show the row's whole names"))
  expect screen_after("?").lines().any(line => line.contains("w Set the longest wait"))
  expect screen_after("").lines()[23]
    == "? help q quit → in ← out Space mark a all i names s sort u units w wait"
}

// The details behave as they do with a million requests. This is for pace.tests, which can't reach
// inside an App.
pub fn as_if_large(take screen: Screen) -> Screen {
  screen.app.details = details.Pane.new(1_000_000)
  screen
}

fn apps_at_once(first: Str, second: Str) -> List<Text> {
  loaded = examples.with_sample_powers("0,1000,radio,{first},a\n0,1000,radio,{second},a")

  screen_after(enter, loaded).lines()[2..4]
}

test "an app doesn't hide its own saving by writing its accent two ways" {
  expect apps_at_once("Caf\u{e9}", "Cafe\u{301}")
    == ["Caf\u{e9} 2 477,600,000 97.6% 477,600,000", ""]
}

test "but a zero-width space still makes another app" {
  expect apps_at_once("Mail", "Mail\u{200b}").all(line => line.ends_with(" 1 238,800,000 48.8% 0"))
}

test "a request finds its component, however each file writes the accent" {
  loaded =
    read_files(trace_file("0,1000,cam\u{e9}ra,Mail,a"), power_file("came\u{301}ra,0.4,180,60,5000"))

  lines = screen_after("", loaded).lines()
  expect lines[2].starts_with("cam\u{e9}ra 1 ") and lines.has("= Total 480,000,000 100.0%")
}

fn short_screen(keys: Str) -> Screen { screen_after(keys, examples.sample(), (80, 12)) }

fn help_after(keys: Str) -> List<Text> { short_screen("?{keys}").box() }

test "the arrows scroll the help by a line, and End and Home to its ends" {
  lines = help_text.lines().map(plain)
  expect help_after("") == lines[..10] and help_after(down) == lines[1..11]
  expect help_after(end).last() == "q Quit"
  expect help_after(each("{down}{up}", "{end}{home}")) == lines[..10]
}

test "scrolling the help leaves the table and its cursor as they were" {
  expect short_screen("{down}?{down}{end}{escape}").runs() == short_screen(down).runs()
  expect short_screen("?{end}?{down}").runs() == short_screen(down).runs()
  expect help_after("{end}??") == help_after("")
}

// The keys that move, and the wheel.
const scrolling_keys = [up, down, page_up, page_down, home, end, wheel_up(2), wheel_down(2)]

test "any keys scroll the help just as they scroll a box of names with as many lines" (
  choices: List<u8>,
  rows: u8,
) {
  lines = help_text.lines().map(plain)
  others = List.filled_by(lines.size - 4, at => "\n{at + 1},{at + 2},radio,Short,t{at}").join("")
  loaded = examples.with_small_powers("0,1000,radio,Long,hold{others}")
  whole_box = screen_after("{enter}{enter}{enter}i", loaded, (80, 40)).box()

  height = 1 + rows % lines.size
  keys =
    choices.first_items(12).map(choice => scrolling_keys[choice % scrolling_keys.size]).join("")
  box = screen_after("{enter}{enter}{enter}i{keys}", loaded, (80, height + 2)).box()
  top = whole_box.find(box[0]) else panic("it's a line of the box")
  expect screen_after("?{keys}", loaded, (80, height + 2)).box() == lines[top..top + height]
}
