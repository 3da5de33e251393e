// What the screen shows, and what each key does.
import extra/term_ui as ui
import ./ledger { Ledger }

pub fn show(accounts: Ledger) {
  ui.panel("Components", height: :fill, () => {
    for at, component in accounts.trace.components {
      ui.label("{component.name}: {accounts.shares[at].sum().with_commas()} nJ")
    }

    ui.label("Idle drain: {accounts.idle.with_commas()} nJ")
    ui.label("Total: {accounts.total.with_commas()} nJ")
  })

  if ui.is_pressed(:char('q'), help: "quit") { ui.quit() }
  ui.key_help()
}
