// What the screen shows, and what each key does.
import extra/term_ui as ui
import ./power { PowerTable }

pub fn show(powers: PowerTable) {
  ui.panel("Components", height: :fill, () => {
    for name, draws in powers { ui.label("{name} draws {draws.active.with_commas()} µW") }
  })

  if ui.is_pressed(:char('q'), help: "quit") { ui.quit() }
  ui.key_help()
}
