import ./testing/model { Draws, Requests }

type Step = move(u8) | descend | ascend | mark | mark_everywhere | clear | sort | wait(model.Start)

test "whatever she marks, its saving and gain are those of a second run" (
  draws: [Draws; 3],
  requests: Requests,
  steps: List<Step>,
) {
  loaded = model.trace_of(draws, requests)
  var state = Explorer.new(Ledger.new(loaded)), marked = Set<Size>(), wait = 0
  for step in steps.first_items(25) {
    if step is :mark | :mark_everywhere {
      own = model.positions(
        loaded,
        requests,
        state.rows[state.cursor].place,
        step is :mark_everywhere,
      )
      if own.all(at => marked.has(at)) {
        marked.retain(at => not own.has(at))
      } else {
        marked.extend(own)
      }
    }

    match step {
      :move(to) => state.move_cursor(to % state.rows.size)
      :descend => state.descend()
      :ascend => state.ascend()
      :mark => state.toggle_mark()
      :mark_everywhere => state.toggle_mark_everywhere()
      :sort => state.next_order()
      :wait(ms) => {
        state.set_wait(ms)
        wait = ms
      }
      :clear => {
        state.clear_marks()
        marked.clear()
      }
    }

    rest = model.watch_energy(draws, requests, at => not marked.has(at))
    expect state.marked.saving == state.accounts.total - rest
      and state.marked.wakeups == marked.size
    expect state.marked.gain == model.gain(draws, requests, marked.keys(), wait)
    for row in state.rows {
      own = model.positions(loaded, requests, row.place)
      count = own.count(at => marked.has(at))
      expect state.marking(row)
        == if count == 0 { :unmarked } else if count < own.size { :partly } else { :wholly }
    }
  }
}
