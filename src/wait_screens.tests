// What she sees as she sets a wait.
import extra/term_ui as ui
import extra/tui { Frame }
import /test/keys {
  backspace, ctrl_h, down, end, enter, escape, home, left, page_down, right, space, tab, up,
}
import ./ledger { Ledger }
import ./power
import ./trace
import ./view { App }

const powers: Str = embed "../sample/power.csv"

const pings = """
  start_ms,end_ms,component,app,task
  0,1000,radio,Mail,poll
  20000,24000,radio,Music,fetch
  60000,61000,radio,Chat,ping
  70000,72000,radio,Chat,ping
  85000,86000,radio,Chat,ping
  """

fn app_with(requests: Str, power_text: Str = powers) -> App {
  App.new(Ledger.new(trace.read_trace(requests, power.read_table(power_text))))
}

fn render(edit session: ui.Session, edit app: App) -> Frame {
  session.render((edit provider) => with ui.View = edit provider { view.show(edit app) })
}

// It opens the radio first. None of these keys may quit.
fn frame_after(keys: Str, requests: Str = pings, size: (Int, Int) = (80, 24)) -> Frame {
  var app = app_with(requests)
  var session = ui.Session.new(size)
  session.send_keys("{enter}{keys}", uses_alt: false)
  frame = render(edit session, edit app)
  expect not session.has_quit()
  frame
}

// Puts one space between words, and leaves out the bars and the sides of a box.
fn plain(text: Str) -> Text {
  text.replace("■", "").replace("□", "").replace("│", "").words().list().join(" ")
}

fn lines_after(keys: Str, requests: Str = pings, size: (Int, Int) = (80, 24)) -> List<Text> {
  frame_after(keys, requests, size).text().lines().map(plain)
}

test "the top line gives the wait, in seconds, until she changes it" {
  expect lines_after("w20{enter}")[0] == "Watch › radio wait 20 s trace of 0:01:31.000"
  expect lines_after("w20{enter}{space}c{left}")[0] == "Watch wait 20 s trace of 0:01:31.000"
  expect lines_after("w20{enter}w0.25{enter}")[0].contains(" wait 0.25 s ")
}

test "Backspace edits the prompt, which always opens empty" {
  expect lines_after("w219{each("{backspace}{backspace}", "{ctrl_h}{ctrl_h}")}0{enter}")
    == lines_after("w20{enter}")
  expect lines_after("w1{each(enter, escape, "x{enter}{escape}")}w20{enter}")
    == lines_after("w20{enter}")
}

test "nothing, or zero, turns waiting off" {
  expect lines_after("w20{enter}w{each("", "0", "0.000")}{enter}") == lines_after("")
}

test "anything else leaves the prompt open, saying what's allowed" {
  refused = "w25{enter}w{each("1.2345", "86400.001", "-1", "q")}{enter}"
  expect lines_after(refused)
    .join(" ")
    .contains("seconds from 0 to 86400, with up to three decimals")
  expect lines_after("{refused}{escape}") == lines_after("w25{enter}")
}

test "what was refused can be mended" {
  expect lines_after("w1.2345{enter}{backspace}{enter}") == lines_after("w1.234{enter}")
}

test "the table's keys don't act in the prompt" {
  key = each(
    "q",
    space,
    "a",
    "c",
    "s",
    "u",
    "i",
    "?",
    "w",
    backspace,
    tab,
    up,
    down,
    left,
    right,
    end,
    page_down,
  )
  before = "w25{enter}{space}{down}"
  expect frame_after("{before}w{key}{escape}").runs() == frame_after(before).runs()
}

test "w does nothing in the help" { expect lines_after("?w?") == lines_after("") }

test "a wait can be set where there are no rows" {
  expect lines_after("w5{enter}", pings.lines()[0])[0] == "Watch wait 5 s trace of 0:00:00.000"
}

// The name and the last figure of each row of the table, from the top.
fn gains_after(keys: Str, requests: Str = pings) -> List<Text> {
  lines_after(keys, requests)[2..]
    .split_where(line => line.is_empty() or line.starts_with("─"))
    .list()[0]
    .map(line => "{line.cut(' ').0} {line.cut_last(' ').1 else ""}")
}

fn line_with(start: Str, keys: Str, requests: Str = pings) -> Text {
  lines_after(keys, requests).first_where(line => line.starts_with(start)) else "nothing"
}

const together = "These rows together"
const total = "= Total 3,282,030,000 100.0%"

test "a wakeup joins a request that's just the wait away, or others of its own row" {
  expect lines_after("w20{enter}")[1] == "App ▾ Share nJ % Saving nJ Gain nJ"
  expect gains_after("w20{enter}") == ["Chat 477,600,000", "Music 0", "Mail 477,600,000"]
  expect line_with("Mail", "w20{enter}").ends_with(" 477,600,000 477,600,000")
  expect line_with(together, "w20{enter}").ends_with(" 955,200,000")
  expect gains_after("w19.999{enter}") == ["Chat 477,600,000", "Music 0", "Mail 0"]
  expect lines_after("w20{enter}").has(total)
}

test "a gain counts lingering past the trace's end, and the marks wait as one group" {
  expect line_with("Chat", "w25{enter}").ends_with(" 1,612,400,000 955,200,000")
  expect lines_after("w25{enter}")[0].ends_with("trace of 0:01:31.000")
  marking = "{space}{down}{down}{space}"
  expect line_with("● Marked", each("w25{enter}{marking}", "{marking}w25{enter}"))
    .ends_with(" 1,432,800,000")
  expect lines_after("w25{enter}{marking}").has(total)
  expect lines_after("w25{enter}{marking}c")[0].contains(" wait 25 s ")
}

test "each wakeup waits alone in its own row" {
  expect gains_after("w25{enter}{enter}{enter}sss")
    == ["0:01:00.000 477,600,000", "0:01:10.000 477,600,000", "0:01:25.000 0"]
  expect line_with(together, "w25{enter}{enter}{enter}").ends_with(" 955,200,000")
}

fn names_after(keys: Str, requests: Str = pings) -> List<Text> {
  gains_after(keys, requests).map(row => row.cut(' ').0)
}

test "s sorts by gain after saving, and turning the wait off goes back to saving" {
  expect names_after("w25{enter}") == ["Chat", "Music", "Mail"]
  expect names_after("w25{enter}ss") == ["Chat", "Mail", "Music"]
  expect lines_after("w25{enter}ss")[1].ends_with("▾ Gain nJ")
  expect lines_after("w25{enter}sss")[1].starts_with("App ▴")

  turned_off = "w25{enter}ss{down}w{enter}"
  expect lines_after(turned_off)[1] == "App Count Share nJ % ▾ Saving nJ"
  expect names_after(turned_off) == ["Chat", "Music", "Mail"]
  expect plain(ui.highlighted_text(frame_after(turned_off))).starts_with("Mail ")
}

fn three_in_a_row(mail_starts: Int = 1000) -> Text {
  mail = "{mail_starts},{mail_starts + 3000},radio,Mail,a"
  "{pings.lines()[0]}\n0,1000,radio,Music,a\n{mail}\n5000,5100,radio,Chat,a"
}

test "a gain may be negative" {
  expect gains_after("w10{enter}ss", three_in_a_row())
    == ["Music 179,600,000", "Chat 0", "Mail -160,840,000"]
  expect line_with("Mail", "w10{enter}", three_in_a_row()).ends_with(" 360,000,000 -160,840,000")
  expect line_with("Mail", "w10{enter}u", three_in_a_row()).ends_with(" -160.84 mJ")
  expect gains_after("w10{enter}", three_in_a_row(999)).has("Mail 0")
}

// The figures below take 40 columns with their gaps, and the marks and the scrollbar take 3.
type Columns = Int where 43 <= it <= 130

test "a narrow screen keeps a gain's sign and every digit" (columns: Columns) {
  // The total has 11 characters, so the negative gain is the widest figure.
  requests = "{pings.lines()[0]}\n0,1,radio,Music,a\n1,2400,radio,Mail,a\n4000,4001,radio,Chat,a"
  lines = lines_after("w10{enter}", requests, (columns, 12))
  expect lines[2].ends_with(" 287,880,000 -142,800,800")
}

test "rounded gains are kept on a narrower screen still" {
  size = (each(37..60), 12)
  lines = lines_after("w10{enter}uss", three_in_a_row(), size)
  expect lines[2].ends_with(" 179.60 mJ") and lines[4].ends_with(" 360.00 mJ -160.84 mJ")
}

const sample: Str = embed "../sample/trace.csv"

test "the sample's gains are those in the README" {
  expect gains_after("w30{enter}ss", sample) == [
    "Chat 1,904,844,000",
    "Mail 1,755,149,200",
    "Workout 314,523,200",
    "Music 124,444,800",
    "Analytics 0",
    "Watch 0",
    "Weather -2,384,000",
  ]

  expect lines_after("w30{enter}ss{home}", sample).has("Waiting moves 7 of 8, by 27.798 s at most.")

  marking = "w30{enter}ss{home}{space}{down}{space}"
  expect line_with("● Marked", marking, sample).ends_with(" 6,525,762,000 4,215,033,600")
  expect line_with(together, "{marking}{left}", sample).ends_with(" 6,300,106,200")
  expect lines_after("{marking}{left}", sample).has("= Total 41,785,404,600 100.0%")
}

test "the details say what waiting moves, and follow the wait" {
  expect lines_after("w20{enter}{down}").has("Waiting moves nothing.")
  expect lines_after("w20{enter}").has("Waiting moves 1 of 3, by 10 s at most.")
  expect lines_after("w20{enter}w25{enter}").has("Waiting moves 2 of 3, by 25 s at most.")
  expect lines_after("w25{enter}{left}{down}").has("Waiting moves nothing.")
}

fn box_after(keys: Str, requests: Str = pings) -> List<Text> {
  inside = frame_after(keys, requests).text().lines().filter(line => line.starts_with("│"))
  inside.map(line => plain(line.replace("┃", ""))).filter(line => not line.is_empty())
}

test "the box ends with each of the row's wakeups that moves" {
  expect box_after("w25{enter}i") == [
    "Component: radio",
    "App: Chat",
    "Line 4 moves from 0:01:00.000 to 0:01:25.000.",
    "Line 5 moves from 0:01:10.000 to 0:01:25.000.",
  ]

  expect box_after("w25{enter}{down}i") == ["Component: radio", "App: Music"]
  expect box_after("w10{enter}{down}i", three_in_a_row()).last()
    == "Line 2 moves from 0:00:00.000 to 0:00:01.000."
  expect box_after("w10{enter}i", three_in_a_row()).last()
    == "Line 3 moves from 0:00:01.000 to 0:00:05.000."
}

test "a wakeup's box has its own move, after its overlaps" {
  by_time = "w25{enter}{enter}{enter}sss{home}"
  expect box_after("{by_time}i")[3..]
    == ["Line 4. Overlaps nothing.", "Line 4 moves from 0:01:00.000 to 0:01:10.000."]
  expect box_after("{by_time}{down}i").last() == "Line 5 moves from 0:01:10.000 to 0:01:25.000."
  expect box_after("{by_time}{down}{down}i").last() == "Line 6. Overlaps nothing."
}

test "a gain keeps every digit on the longest trace, though a wakeup then ends too late for an Int" {
  last_ms = Int.max_value() - 5
  requests = "{pings.lines()[0]}\n0,1,radio,a,a\n1,{last_ms},radio,b,b\n1000,1001,radio,a,a"
  var app = app_with(requests, "{powers.lines()[0]}\nradio,0,0.001,0.001,5")
  var session = ui.Session.new((100, 24))
  session.send_keys("{enter}w1{enter}")
  frame = render(edit session, edit app)
  lines = frame.text().lines().map(plain)
  expect lines[2].starts_with("b ") and lines[2].ends_with(" 9,223,372,036,854,775,795 -5")
  expect lines.has("Waiting moves 1 of 1, by 0.999 s at most.")
}

test "the prompt works on a screen of any size" (columns: u8, rows: u8) {
  var app = app_with(pings)
  var session = ui.Session.new((columns, rows % 30))
  for keys in [enter, "w", "25q{enter}", "{backspace}{enter}", "i", "{end}i"] {
    session.send_keys(keys)
    _ = render(edit session, edit app)
  }

  session.resize((80, 24))
  frame = render(edit session, edit app)
  expect frame.text() == frame_after("w25{enter}").text()
}
