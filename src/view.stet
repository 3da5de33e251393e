// What the screen shows, and what each key does.
import extra/term_ui as ui
import ./details
import ./explorer { Explorer }
import ./figures_table { muted, strong }
import ./ledger { Ledger }
import ./wording

pub type App { explorer: Explorer, details: details.Pane }

// On a shorter screen, the table gets the details' room.
const least_rows_for_details = 20

pub fn App.new(take accounts: Ledger) -> App {
  App { explorer: Explorer.new(accounts), details: details.Pane.new() }
}

// This runs again after every key, so it acts only inside a handler.
pub fn show(edit app: App) {
  ui.with_size((columns, rows) => {
    title(app.explorer)
    figures_table.show(edit app.explorer, columns)
    if rows >= least_rows_for_details { app.details.show(app.explorer, columns) }
    ui.key_help()
  })

  handle_keys(edit app.explorer)
}

fn title(state: Explorer) {
  ui.row(gap: 2, () => {
    ui.label(wording.path(state.accounts.trace, state.place), style: strong, width: :fill)
    ui.label("trace of {wording.clock(state.accounts.trace.length)}", style: muted)
  })
}

fn handle_keys(edit state: Explorer) {
  if ui.is_pressed(:right, help: "open") or ui.is_pressed(:enter) { state.descend() }
  if ui.is_pressed(:left, help: "back") or ui.is_pressed(:backspace) or ui.is_pressed(:escape) {
    state.ascend()
  }

  if ui.is_pressed(:char(' '), help: "mark") { state.toggle_mark() }
  if ui.is_pressed(:char('a'), help: "mark on all") { state.toggle_mark_everywhere() }
  if ui.is_pressed(:char('c'), help: "clear") { state.clear_marks() }
  if ui.is_pressed(:char('s'), help: "sort") { state.next_order() }
  if ui.is_pressed(:char('u'), help: "units") { state.units = state.units.other }
  if ui.is_pressed(:char('q'), help: "quit") { ui.quit() }
}
