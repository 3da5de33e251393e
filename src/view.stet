// What the screen shows, and what each key does.
import extra/term_ui as ui
import ./details
import ./explorer { Explorer }
import ./figures_table
import ./help
import ./ledger { Ledger }
import ./names_box { NamesBox }
import ./styles { muted, strong }
import ./wait_prompt { WaitPrompt }
import ./waiting
import ./wording

pub type App { explorer: Explorer, details: details.Pane, dialog: Dialog? = none }

type Dialog = help | names(NamesBox) | prompt(WaitPrompt)

// On a shorter screen, the table gets the details' room.
const least_rows_for_details = 20

const key_summary =
  "? help  q quit  → in  ← out  Space mark  a all  i names  s sort  u units  w wait"

pub fn App.new(take accounts: Ledger) -> App {
  requests = accounts.trace.components.sum(part => part.wakeups.size)
  App { explorer: Explorer.new(accounts), details: details.Pane.new(requests) }
}

// This runs again after every key, so it acts only inside a handler.
pub fn show(edit app: App) {
  ui.with_size((columns, rows) => {
    title(app.explorer, columns)
    figures_table.show(edit app.explorer, columns)
    if rows >= least_rows_for_details { app.details.show(app.explorer, columns) }
    ui.label(key_summary, style: muted)
  })

  handle_table_keys(edit app)
  show_dialog(edit app)
}

fn title(state: Explorer, columns: Size) {
  gap = 2
  wait = if state.wait == waiting.off { "" } else { "wait {wording.in_seconds(state.wait)}  " }
  times = "{wait}trace of {wording.clock(state.accounts.trace.length)}"
  path = wording.path(state.accounts.trace, state.place)
  ui.row(gap: gap, () => {
    ui.label(
      wording.shortened(path, max(columns - gap - times.size, 0)),
      style: strong,
      width: :fill,
    )
    ui.label(times, style: muted)
  })
}

// The table's list handles the keys that move. While a dialog is open, none of these is pressed.
fn handle_table_keys(edit app: App) {
  edit state = app.explorer
  if ui.is_pressed(:right) or ui.is_pressed(:enter) { state.descend() }
  if ui.is_pressed(:left) or is_backspace_pressed() or ui.is_pressed(:escape) { state.ascend() }

  if ui.is_pressed(:char(' ')) { state.toggle_mark() }
  if ui.is_pressed(:char('a')) { state.toggle_mark_everywhere() }
  if ui.is_pressed(:char('c')) { state.clear_marks() }
  if ui.is_pressed(:char('s')) { state.next_order() }
  if ui.is_pressed(:char('u')) { state.units = state.units.other }
  if ui.is_pressed(:char('q')) { ui.quit() }

  if ui.is_pressed(:char('?')) { app.dialog = :help }
  if ui.is_pressed(:char('w')) { app.dialog = :prompt(WaitPrompt.new()) }
  if ui.is_pressed(:char('i')) and state.current() is some(row) {
    app.dialog = :names(NamesBox.new(state.accounts.trace, row.place, state.wait))
  }
}

// Some terminals send Backspace as Ctrl-H.
fn is_backspace_pressed() -> Bool {
  ui.is_pressed(:backspace) or ui.is_pressed(:char('h'), mods: :ctrl)
}

fn show_dialog(edit app: App) {
  edit open = app.dialog else return
  is_closed = match edit open {
    :help =>
      reading_dialog("Who kept the watch awake", :fixed(80), opened_by: '?', () => help.show())
    :names(box) =>
      reading_dialog("Names", :fill, opened_by: 'i', () => box.show(app.explorer.accounts.trace))
    :prompt(prompt) => wait_dialog(edit prompt, edit app.explorer)
  }

  if is_closed { app.dialog = none }
}

// A dialog that she only reads. Returns true when she closes it.
fn reading_dialog(name: Str, width: ui.Length, opened_by: Char, content: fn()) -> Bool {
  var is_closed = false
  ui.dialog(name, "{name} (Esc closes this)", width: width, () => {
    content()
    is_closed = ui.is_pressed(:escape) or ui.is_pressed(:enter) or ui.is_pressed(:char(opened_by))
    if ui.is_pressed(:char('q')) { ui.quit() }
  })

  is_closed
}

// Returns true when she sets a wait or cancels.
fn wait_dialog(edit prompt: WaitPrompt, edit state: Explorer) -> Bool {
  var is_closed = false
  ui.dialog("wait", "Longest wait in seconds (Esc cancels)", width: :fixed(60), () => {
    entered = prompt.show()
    if entered is some(wait) { state.set_wait(wait) }
    is_closed = ui.is_pressed(:escape) or entered is not none
  })

  is_closed
}
