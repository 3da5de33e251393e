// What the screen shows, and what each key does.
import extra/term_ui as ui
import ./details
import ./explorer { Explorer }
import ./figures_table
import ./help
import ./ledger { Ledger }
import ./names_box { NamesBox }
import ./styles { muted, strong }
import ./wait_prompt { WaitPrompt }
import ./waiting
import ./wording

pub type App {
  explorer: Explorer,
  details: details.Pane,
  shows_help: Bool = false,
  names: NamesBox? = none,
  prompt: WaitPrompt? = none,
}

// On a shorter screen, the table gets the details' room.
const least_rows_for_details = 20

const key_summary =
  "? help  q quit  → in  ← out  Space mark  a all  i names  s sort  u units  w wait"

pub fn App.new(take accounts: Ledger) -> App {
  requests = accounts.trace.components.sum(part => part.wakeups.size)
  App { explorer: Explorer.new(accounts), details: details.Pane.new(requests) }
}

// This runs again after every key, so it acts only inside a handler.
pub fn show(edit app: App) {
  ui.with_size((columns, rows) => {
    title(app.explorer, columns)
    figures_table.show(edit app.explorer, columns)
    if rows >= least_rows_for_details { app.details.show(app.explorer, columns) }
    ui.label(key_summary, style: muted)
  })

  handle_keys(edit app.explorer)
  if ui.is_pressed(:char('?')) { app.shows_help = true }
  if app.shows_help { help_dialog(edit app) }

  if ui.is_pressed(:char('i')) and app.explorer.current() is some(row) {
    app.names = NamesBox.new(app.explorer.accounts.trace, row.place, app.explorer.wait)
  }

  if app.names is not none { names(edit app) }

  if ui.is_pressed(:char('w')) { app.prompt = WaitPrompt.new() }
  if app.prompt is not none { prompt(edit app) }
}

fn title(state: Explorer, columns: Size) {
  gap = 2
  wait = if state.wait == waiting.off { "" } else { "wait {wording.in_seconds(state.wait)}  " }
  times = "{wait}trace of {wording.clock(state.accounts.trace.length)}"
  path = wording.path(state.accounts.trace, state.place)
  ui.row(gap: gap, () => {
    ui.label(
      wording.shortened(path, max(columns - gap - times.size, 0)),
      style: strong,
      width: :fill,
    )
    ui.label(times, style: muted)
  })
}

fn handle_keys(edit state: Explorer) {
  if ui.is_pressed(:right) or ui.is_pressed(:enter) { state.descend() }
  if ui.is_pressed(:left) or is_backspace_pressed() or ui.is_pressed(:escape) { state.ascend() }

  if ui.is_pressed(:char(' ')) { state.toggle_mark() }
  if ui.is_pressed(:char('a')) { state.toggle_mark_everywhere() }
  if ui.is_pressed(:char('c')) { state.clear_marks() }
  if ui.is_pressed(:char('s')) { state.next_order() }
  if ui.is_pressed(:char('u')) { state.units = state.units.other }
  if ui.is_pressed(:char('q')) { ui.quit() }
}

// Some terminals send Backspace as Ctrl-H.
fn is_backspace_pressed() -> Bool {
  ui.is_pressed(:backspace) or ui.is_pressed(:char('h'), mods: :ctrl)
}

fn help_dialog(edit app: App) {
  ui.dialog("help", "Who kept the watch awake (Esc closes this)", width: :fixed(80), () => {
    help.show()
    if ui.is_pressed(:escape) or ui.is_pressed(:enter) or ui.is_pressed(:char('?')) {
      app.shows_help = false
    }

    if ui.is_pressed(:char('q')) { ui.quit() }
  })
}

// While a dialog is open, the keys outside it do nothing.
fn names(edit app: App) {
  ui.dialog("names", "Names (Esc closes this)", width: :fill, () => {
    if app.names is some(box) { box.show(app.explorer.accounts.trace) }
    if ui.is_pressed(:escape) or ui.is_pressed(:enter) or ui.is_pressed(:char('i')) {
      app.names = none
    }

    if ui.is_pressed(:char('q')) { ui.quit() }
  })
}

fn prompt(edit app: App) {
  ui.dialog("wait", "Longest wait in seconds (Esc cancels)", width: :fixed(60), () => {
    if edit app.prompt is some(open) and open.show() is some(wait) {
      app.explorer.set_wait(wait)
      app.prompt = none
    }

    if ui.is_pressed(:escape) { app.prompt = none }
  })
}
