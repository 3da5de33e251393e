import /test/keys { backspace, down, enter, escape, left, right, space }
import ./testing/examples
import ./testing/model { Draws, Requests }
import ./testing/screens { screen_after }

test "she descends to the wakeups, and no further" {
  lines = screen_after(each("{enter}{enter}{enter}", "{enter}{enter}{enter}{enter}")).lines()
  expect lines[0].starts_with("Watch › radio › Music › stream ")
  expect lines[2..4]
    == ["0:00:00.000 4 s 1 299,500 49.8% 195,000", "0:00:08.000 1 s 1 105,000 17.4% 105,000"]
}

test "going back puts the cursor on the row that was open" {
  expect screen_after("{enter}{down}{enter}{left}").cursor().starts_with("Mail ")
  expect screen_after("{down}{left}").cursor().starts_with("screen ")
}

test "→ opens a row as Enter does, and Backspace and Esc go back as ← does" {
  expect screen_after(right).lines() == screen_after(enter).lines()
  expect screen_after("{enter}{enter}{each(backspace, escape)}").lines()
    == screen_after("{enter}{enter}{left}").lines()
}

test "a component that was never woken doesn't open" {
  expect screen_after("{down}{down}{enter}").cursor().starts_with("gps ")
}

fn marked_after(keys: Str) -> Text { screen_after(keys).line_with("● Marked") }

test "marked apps save more together than their rows add up to" {
  // Music alone saves 300,000 and Mail nothing. Together they leave just Chat's 15,000.
  expect marked_after("{enter}{space}{down}{space}")
    == "● Marked: saves 84.2% 4 509,000 84.6% 507,000"
}

test "marks are kept while she moves, and show on the rows above" {
  expect screen_after("{enter}{down}{enter}{space}").cursor().starts_with("● poll ")
  expect screen_after("{enter}{down}{enter}{space}{left}").cursor().starts_with("◐ Mail ")
  expect screen_after("{enter}{down}{enter}{space}{down}{space}{left}")
    .cursor()
    .starts_with("● Mail ")
  expect screen_after("{space}{enter}{enter}{enter}").cursor().starts_with("● 0:00:00.000 ")
}

test "Space finishes marking a row, and then unmarks it" {
  expect screen_after("{enter}{space}{left}{space}").cursor().starts_with("● radio ")
  expect marked_after("{enter}{space}{left}{space}{space}") == "nothing"
}

test "an app or a task can be marked on every component" {
  expect marked_after("{enter}{down}a") == "● Marked: saves 8.3% 3 154,500 25.7% 50,000"
  expect marked_after("{down}{enter}{enter}a") == "● Marked: saves 8.3% 2 102,000 16.9% 50,000"
  expect marked_after("{enter}{down}{space}aa") == "nothing"
}

test "c clears the marks" {
  expect screen_after("{space}{down}{space}c").lines() == screen_after(down).lines()
}

type Step = move(u8) | descend | ascend | mark | mark_everywhere | clear | sort | wait(model.Start)

test "whatever she marks, its saving and gain are those of a second run" (
  draws: [Draws; 3],
  requests: Requests,
  steps: List<Step>,
) {
  loaded = model.trace_of(draws, requests)
  var state = Explorer.new(Ledger.new(loaded)), marked = Set<Size>(), wait = 0
  for step in steps.first_items(25) {
    if step is :mark | :mark_everywhere {
      own = model.positions(
        loaded,
        requests,
        state.listing.rows[state.cursor].place,
        step is :mark_everywhere,
      )
      if own.all(at => marked.has(at)) {
        marked.retain(at => not own.has(at))
      } else {
        marked.extend(own)
      }
    }

    match step {
      :move(to) => state.move_cursor(to % state.listing.rows.size)
      :descend => state.descend()
      :ascend => state.ascend()
      :mark => state.toggle_mark()
      :mark_everywhere => state.toggle_mark_everywhere()
      :sort => state.next_order()
      :wait(ms) => {
        state.set_wait(ms)
        wait = ms
      }
      :clear => {
        state.clear_marks()
        marked.clear()
      }
    }

    rest = model.watch_energy(draws, requests, at => not marked.has(at))
    expect state.marked.saving == state.accounts.total - rest
      and state.marked.wakeups == marked.size
    expect state.marked.gain == model.gain(draws, requests, marked.keys(), wait)
    for row in state.listing.rows {
      own = model.positions(loaded, requests, row.place)
      count = own.count(at => marked.has(at))
      expect state.marking(row)
        == if count == 0 { :unmarked } else if count < own.size { :partly } else { :wholly }
    }
  }
}

test "s sorts by saving, then by name, then by share again" {
  expect screen_after("{enter}s").names() == ["Music", "Chat", "Mail"]
  expect screen_after("{enter}ss").names() == ["Chat", "Mail", "Music"]
  expect screen_after("{enter}sss").names() == ["Music", "Mail", "Chat"]
  expect screen_after("{enter}s").lines()[1] == "App Count Share nJ % ▾ Saving nJ"
  expect screen_after("{enter}{down}s").cursor().starts_with("Mail ")
}

test "s sorts by gain after saving, and turning the wait off goes back to saving" {
  expect screen_after("{enter}w25{enter}", examples.pings()).names() == ["Chat", "Music", "Mail"]
  by_gain = screen_after("{enter}w25{enter}ss", examples.pings())
  expect by_gain.names() == ["Chat", "Mail", "Music"]
  expect by_gain.lines()[1].ends_with("▾ Gain nJ")
  expect screen_after("{enter}w25{enter}sss", examples.pings()).lines()[1].starts_with("App ▴")

  turned_off = screen_after("{enter}w25{enter}ss{down}w{enter}", examples.pings())
  expect turned_off.lines()[1] == "App Count Share nJ % ▾ Saving nJ"
  expect turned_off.names() == ["Chat", "Music", "Mail"]
  expect turned_off.cursor().starts_with("Mail ")
}

test "names are sorted whatever their case" {
  loaded = examples.with_small_powers("0,1,gps,Zoo,a\n0,1,gps,mail,a\n0,1,gps,Chat,a")
  expect screen_after("{enter}ss", loaded).names() == ["Chat", "mail", "Zoo"]
}

test "wakeups are sorted by time in place of name" {
  loaded =
    examples.with_small_powers("0,1,gps,a,a\n7200000,7200002,gps,a,a\n36000000,36000003,gps,a,a")
  lines = screen_after("{enter}{enter}{enter}ss", loaded).text().lines()
  expect lines[2..5].map(line => line.trim().cut(':').0) == ["0", "2", "10"]
}
