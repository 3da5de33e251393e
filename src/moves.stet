// Which of a row's wakeups move if it alone waits, for the details and the box of names.
import ./breakdown { Place }
import ./ledger
import ./trace { Trace }
import ./waiting { Wait }
import ./wording

// `line` is the wakeup's line in its file. The times are its starts.
pub data Move { line: Size, from: Int, to: Int }

// They're in order of their recorded times.
pub fn of_place(loaded: Trace, place: Place, wait: Wait) -> List<Move> {
  if wait == waiting.off { return [] }

  position = place.component_position() else panic("the watch is never a row")
  wakeups = loaded.components[position].wakeups
  groups =
    List.filled_by(wakeups.size, at => ledger.group_for(place.contains(loaded, position, at)))
  var found = List<Move>()
  for at, to in waiting.starts(wakeups, loaded.length, groups, ledger.groups_in_choice, wait) {
    wakeup = wakeups[at]
    if groups[at] == ledger.chosen_group and to != wakeup.start {
      found.push(Move { line: wakeup.line, from: wakeup.start, to })
    }
  }

  found
}

pub fn Move.sentence(self) -> Text {
  "Line {@line} moves from {wording.clock(@from)} to {wording.clock(@to)}."
}

// `wakeups` is how many the row has.
pub fn summary(moved: [Move], wakeups: Int) -> Text {
  longest = moved.map(each => each.to - each.from).max() else return "Waiting moves nothing."
  count = "{moved.size.with_commas()} of {wakeups.with_commas()}"
  "Waiting moves {count}, by {wording.in_seconds(longest)} at most."
}
