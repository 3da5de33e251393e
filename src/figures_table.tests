import /test/keys { down, enter, left, space }
import ./testing/examples
import ./testing/files { power_file, read_files, trace_file }
import ./testing/screens { screen_after }
import ./trace { Trace }

test "the first screen has each component, and sums that make the total" {
  lines = screen_after("").lines()
  expect lines[..5] == [
    "Watch trace of 0:00:10.000",
    "Component Count ▾ Share nJ % Saving nJ",
    "radio 5 522,000 86.7% 522,000",
    "screen 1 50,000 8.3% 50,000",
    "gps 0 0 0% 0",
  ]
  expect lines.has("These rows together 6 572,000 95.0% 572,000")
  expect lines.has("+ Idle drain 30,000 5.0%") and lines.has("= Total 602,000 100.0%")
}

test "an app that's covered has a share but no saving" {
  lines = screen_after(enter).lines()
  expect lines[2..5]
    == ["Music 2 404,500 67.2% 300,000", "Mail 2 104,500 17.4% 0", "Chat 1 13,000 2.2% 12,000"]
  expect lines.has("+ Other wakeups 50,000 8.3%")
}

test "a bar is solid only as far as its share would be saved" {
  bars = screen_after(enter).text().lines()[2..5].map(line => line.words().last() else "")
  expect bars == ["■■■■■■■□□□", "□□□", "■"]
}

test "u rounds the amounts" {
  expect screen_after("{enter}u").cursor() == "Music 2 404.50 µJ 67.2% 300.00 µJ"
  expect screen_after("uu").lines() == screen_after("").lines()
}

test "a narrow screen keeps every digit" {
  expect screen_after(enter, size: (40, 12)).cursor() == "Music 404,500 300,000"
}

test "the marks' count keeps every digit, even inside a small row" {
  many = "0,1,radio,a,a\n".repeat(10_000)
  loaded = examples.with_small_powers("{many}0,1,screen,b,b")
  expect screen_after("{space}{down}{enter}", loaded).line_with("● Marked")
    == "● Marked: saves 76.7% 10,000 5,100 76.7% 5,100"
}

const together = "These rows together"
const total = "= Total 3,282,030,000 100.0%"

test "a wakeup joins a request that's just the wait away, or others of its own row" {
  screen = screen_after("{enter}w20{enter}", examples.pings())
  expect screen.lines()[1] == "App ▾ Share nJ % Saving nJ Gain nJ"
  expect screen.gains() == ["Chat 477,600,000", "Music 0", "Mail 477,600,000"]
  expect screen.line_with("Mail").ends_with(" 477,600,000 477,600,000")
  expect screen.line_with(together).ends_with(" 955,200,000")
  expect screen_after("{enter}w19.999{enter}", examples.pings()).gains()
    == ["Chat 477,600,000", "Music 0", "Mail 0"]
  expect screen.has_line(total)
}

test "a gain counts lingering past the trace's end, and the marks wait as one group" {
  screen = screen_after("{enter}w25{enter}", examples.pings())
  expect screen.line_with("Chat").ends_with(" 1,612,400,000 955,200,000")
  expect screen.lines()[0].ends_with("trace of 0:01:31.000")
  marking = "{space}{down}{down}{space}"
  keys = each("{enter}w25{enter}{marking}", "{enter}{marking}w25{enter}")
  expect screen_after(keys, examples.pings()).line_with("● Marked").ends_with(" 1,432,800,000")
  expect screen_after("{enter}w25{enter}{marking}", examples.pings()).has_line(total)
  expect screen_after("{enter}w25{enter}{marking}c", examples.pings())
    .lines()[0]
    .contains(" wait 25 s ")
}

test "each wakeup waits alone in its own row" {
  expect screen_after("{enter}w25{enter}{enter}{enter}sss", examples.pings()).gains()
    == ["0:01:00.000 477,600,000", "0:01:10.000 477,600,000", "0:01:25.000 0"]
  expect screen_after("{enter}w25{enter}{enter}{enter}", examples.pings())
    .line_with(together)
    .ends_with(" 955,200,000")
}

test "a gain may be negative" {
  expect screen_after("{enter}w10{enter}ss", examples.three_in_a_row()).gains()
    == ["Music 179,600,000", "Chat 0", "Mail -160,840,000"]
  expect screen_after("{enter}w10{enter}", examples.three_in_a_row())
    .line_with("Mail")
    .ends_with(" 360,000,000 -160,840,000")
  expect screen_after("{enter}w10{enter}u", examples.three_in_a_row())
    .line_with("Mail")
    .ends_with(" -160.84 mJ")
  expect screen_after("{enter}w10{enter}", examples.three_in_a_row(999)).gains().has("Mail 0")
}

// The figures below take 40 columns with their gaps, and the marks and the scrollbar take 3.
type GainColumns = Int where 43 <= it <= 130

// The total has 11 characters, so Mail's negative gain is the widest figure.
fn with_wide_gain() -> Trace {
  examples.with_sample_powers("0,1,radio,Music,a\n1,2400,radio,Mail,a\n4000,4001,radio,Chat,a")
}

test "a narrow screen keeps a gain's sign and every digit" (columns: GainColumns) {
  lines = screen_after("{enter}w10{enter}", with_wide_gain(), (columns, 12)).lines()
  expect lines[2].ends_with(" 287,880,000 -142,800,800")
}

test "a gain gets its room, whether the wait is set before or after its row is opened" {
  screen = screen_after("w10{enter}{enter}", with_wide_gain(), (43, 12))
  expect screen.lines()[2].ends_with(" 287,880,000 -142,800,800")

  keys = each("w10{enter}{enter}", "{enter}w10{enter}") + each("", "{left}{enter}")
  expect screen_after(keys, with_wide_gain(), (43, 12)).runs() == screen.runs()
}

test "rounded gains are kept on a narrower screen still" {
  size = (each(37..60), 12)
  lines = screen_after("{enter}w10{enter}uss", examples.three_in_a_row(), size).lines()
  expect lines[2].ends_with(" 179.60 mJ") and lines[4].ends_with(" 360.00 mJ -160.84 mJ")
}

test "a gain keeps every digit on the longest trace, though a wakeup then ends too late for an Int" {
  last_ms = Int.max_value() - 5
  rows = "0,1,radio,a,a\n1,{last_ms},radio,b,b\n1000,1001,radio,a,a"
  loaded = read_files(trace_file(rows), power_file("radio,0,0.001,0.001,5"))
  lines = screen_after("{enter}w1{enter}", loaded, (100, 24)).lines()
  expect lines[2].starts_with("b ") and lines[2].ends_with(" 9,223,372,036,854,775,795 -5")
  expect lines.has("Waiting moves 1 of 1, by 0.999 s at most.")
}
