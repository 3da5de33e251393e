// What the screen shows, and what each key does.
import extra/term_ui as ui
import ./trace { Trace }

pub fn show(loaded: Trace) {
  ui.panel("Components", height: :fill, () => {
    for component in loaded.components {
      ui.label("{component.name}: {component.wakeups.size.with_noun("wakeup", "wakeups")}")
    }
  })

  if ui.is_pressed(:char('q'), help: "quit") { ui.quit() }
  ui.key_help()
}
