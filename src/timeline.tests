import ./ledger { Ledger }
import ./testing/files { power_file, read_files, trace_file }
import ./testing/model { Draws, Requests }
import ./waiting

test "a close-up shows the wakeup, its lingering and what others cover" {
  powers = power_file("radio,0,8,2,2")
  rows = "0,1,radio,a,a\n18,21,radio,a,a\n20,22,radio,b,b\n50,51,radio,a,a"
  line = of_place(read_files(trace_file(rows), powers), :wakeup(0, 2), 12)
  expect line.period == Period { from: 16, to: 28, step: 1 }
  expect line.blocks(line.everyone) == "  ████▂▂    "
  expect line.blocks(line.alone) == "    ██▂▂    "
  expect line.blocks(line.saved) == "     ▆ ▂    "
}

test "a steady draw is level to the end, though the last column is shorter" {
  powers = power_file("screen,1,55,,")
  loaded = read_files(trace_file("0,13,screen,a,a"), powers)
  line = of_place(loaded, :component(0), 4)
  expect line.blocks(line.everyone) == "████"
}

fn check_rows_in(accounts: Ledger, place: Place, columns: Size) {
  for row in breakdown.rows_in(accounts, place, waiting.off) {
    line = of_place(accounts.trace, row.place, columns)
    expect line.saved.sum() == row.figures.saving and line.alone.sum() >= row.figures.share
    expect line.blocks(line.saved).char_count() <= max(columns, 1)
    check_rows_in(accounts, row.place, columns)
  }
}

test "a row's timeline adds up to its saving" (draws: [Draws; 3], requests: Requests, columns: u8) {
  check_rows_in(Ledger.new(model.trace_of(draws, requests)), :watch, columns)
}

// One block of a lane, and the nanojoules above idle that the model finds in its milliseconds.
data Block { height: Size, energy: Int, ms: Int }

const heights = " ▁▂▃▄▅▆▇█"

fn blocks_of(line: Timeline, lane: [Int], drawn_by: fn(Int) -> Int) -> List<Block> {
  period = line.period
  drawn = line.blocks(lane).char_list()
  expect drawn.size == (period.to - period.from).ceil_div(period.step)
  List.filled_by(drawn.size, at => {
    from = period.from + at * period.step
    to = min(from + period.step, period.to)
    energy = drawn_by(to) - drawn_by(from)
    expect lane[at] == energy
    height = heights.char_list().find(drawn[at]) else panic("it isn't a block")
    Block { height, energy, ms: to - from }
  })
}

type LaneColumns = Size where 1 <= it <= 12

test "the more is drawn, the higher the block, in any lane and column" (
  draws: model.Draws,
  requests: Requests,
  is_close_up: Bool,
  columns: LaneColumns,
) {
  first = model.Request { start: 20, length: 3, component: 0, app: 0, task: 0 }
  all = [first] + requests.map(request => model.Request { ..request, component: 0 })
  loaded = model.trace_of([draws; 3], all)
  radio = loaded.components[0]
  at = radio.wakeups.find_where(wakeup => wakeup.line == 2) else panic("it was loaded")
  line = of_place(loaded, if is_close_up { :wakeup(0, at) } else { :task(0, 0) }, columns)

  own = radio.wakeups.filter(one => if is_close_up { one.line == 2 } else { one.task == 0 })
  rest = radio.wakeups.filter(one => not own.has(one))
  everyone = blocks_of(line, line.everyone, ms => above_idle(radio, radio.wakeups, ms))
  alone = blocks_of(line, line.alone, ms => above_idle(radio, own, ms))
  saved = blocks_of(line, line.saved, ms => {
    above_idle(radio, radio.wakeups, ms) - above_idle(radio, rest, ms)
  })

  blocks = everyone + alone + saved
  for block in blocks {
    expect (block.height == 0) == (block.energy == 0)
    no_higher = blocks.filter(other => other.energy * block.ms <= block.energy * other.ms)
    expect no_higher.all(other => other.height <= block.height)
    if block.energy > 0 and no_higher.size == blocks.size { expect block.height == 8 }
  }
}

fn above_idle(component: Component, wakeups: [trace.Wakeup], length: Int) -> Int {
  model.energy(component.power, wakeups, length) - component.power.idle * length
}
