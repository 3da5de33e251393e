// What's in the help.
import extra/term_ui as ui

const help_text = """
  Share is a row's part of the energy. Wakeups that overlap split it evenly.
  Saving is how much less the watch would draw if that row alone vanished.
  Gain is how much less it would draw if that row's wakeups only waited, to
  share their component. It's shown while a wait is set, and may be negative.
  A bar is as long as the share, and its solid part is the saving.

  The timeline shows the component's draw above idle with everyone's
  wakeups, then with just this row's, and then what removing the row saves.

  ↑ ↓ PgUp PgDn Home End  Move
  → or Enter              Open the row
  ←, Backspace or Esc     Go back up
  i                       Show the row's whole names, overlaps and moves
  Space                   Mark the row, to see what marked rows save together
  a                       Mark this app or task on all components
  c                       Clear the marks
  s                       Sort by share, saving, gain, or name or time
  u                       Switch between exact nanojoules and rounded amounts
  w                       Set the longest wait in seconds, or 0 for none
  q                       Quit
  """

pub fn show() {
  ui.scroll("lines", height: :fit, children: () => ui.text(help_text))
}
