import ./testing/files { power_file, read_files, trace_file }
import ./testing/model { Draws, Requests }

test "the total is what the watch draws" (draws: [Draws; 3], requests: Requests) {
  accounts = Ledger.new(model.trace_of(draws, requests))
  expect accounts.total == model.watch_energy(draws, requests, _ => true)
  expect accounts.idle == model.watch_energy(draws, requests, _ => false)
  expect accounts.shares.sum(part => part.sum()) + accounts.idle == accounts.total
}

test "any choice saves what a second run would" (
  draws: [Draws; 3],
  requests: Requests,
  flags: [Bool; 14],
) {
  accounts = Ledger.new(model.trace_of(draws, requests))
  choice = accounts.trace.components.map(part => part.wakeups.map(one => flags[one.line - 2]))
  figures = accounts.together(choice, waiting.off)
  expect figures.saving == accounts.total - model.watch_energy(draws, requests, at => not flags[at])
  expect figures.saving <= figures.share
  expect figures.wakeups == flags[..requests.size].count(flag => flag)
}

test "any choice gains what a second run would, and keeps its share and saving" (
  draws: [Draws; 3],
  requests: Requests,
  flags: [Bool; 14],
  wait: model.Start,
) {
  accounts = Ledger.new(model.trace_of(draws, requests))
  choice = accounts.trace.components.map(part => part.wakeups.map(one => flags[one.line - 2]))
  figures = accounts.together(choice, wait)
  group = model.in_time_order(requests).filter(at => flags[at])
  expect figures.gain == model.gain(draws, requests, group, wait) and figures.gain <= figures.saving
  expect Figures { ..figures, gain: 0 } == accounts.together(choice, waiting.off)
}

fn named_shares(take loaded: Trace) -> List<Text> {
  accounts = Ledger.new(loaded)
  var lines = List<Text>()
  for component, part in accounts.trace.components {
    for at, wakeup in part.wakeups {
      task = accounts.trace.tasks[wakeup.task]
      lines.push("{accounts.trace.apps[task.app]} {task.name} {accounts.shares[component][at]}")
    }
  }

  lines
}

test "the order of the file's lines changes no share" (draws: [Draws; 3], requests: Requests) {
  expect named_shares(model.trace_of(draws, requests))
    == named_shares(model.trace_of(draws, requests.reversed()))
}

test "the largest energy that a trace may have is counted exactly" {
  powers = power_file("radio,0.001,1000,500,9")
  end = Int.max_value() / 1_000_000 - 9
  rows = "0,{end},radio,a,a\n1,{end - 1},radio,b,b\n{end - 1},{end},radio,c,c"
  accounts = Ledger.new(read_files(trace_file(rows), powers))
  expect accounts.total == end * 1_000_000 + 9 * 500_000
  expect accounts.together([[true, true, true]], waiting.off).saving
    == accounts.total - accounts.idle
}
