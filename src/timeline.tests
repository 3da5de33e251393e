import ./ledger { Ledger }
import ./model { Draws, Requests }
import ./power

test "a close-up shows the wakeup, its lingering and what others cover" {
  powers = power.read_table("component,idle_mw,active_mw,linger_mw,linger_ms\nradio,0,8,2,2")
  rows = "0,1,radio,a,a\n18,21,radio,a,a\n20,22,radio,b,b\n50,51,radio,a,a"
  line = of_place(
    trace.read_trace("start_ms,end_ms,component,app,task\n{rows}", powers),
    :wakeup(0, 2),
    12,
  )
  expect line.period == Period { from: 16, to: 28, step: 1 }
  expect line.blocks(line.everyone) == "  ████▂▂    "
  expect line.blocks(line.alone) == "    ██▂▂    "
  expect line.blocks(line.saved) == "     ▆ ▂    "
}

test "a steady draw is level to the end, though the last column is shorter" {
  powers = power.read_table("component,idle_mw,active_mw,linger_mw,linger_ms\nscreen,1,55,,")
  loaded = trace.read_trace("start_ms,end_ms,component,app,task\n0,13,screen,a,a", powers)
  line = of_place(loaded, :component(0), 4)
  expect line.blocks(line.everyone) == "████"
}

fn check_rows_in(accounts: Ledger, place: Place, columns: Size) {
  for row in breakdown.rows_in(accounts, place) {
    line = of_place(accounts.trace, row.place, columns)
    expect line.saved.sum() == row.figures.saving and line.alone.sum() >= row.figures.share
    expect line.blocks(line.saved).char_count() <= max(columns, 1)
    check_rows_in(accounts, row.place, columns)
  }
}

test "a row's timeline adds up to its saving" (draws: [Draws; 3], requests: Requests, columns: u8) {
  check_rows_in(Ledger.new(model.trace_of(draws, requests)), :watch, columns)
}
