// What's in the box that gives a row's names whole, and the tasks that overlap a wakeup.
import extra/term_ui as ui
import ./breakdown { Place }
import ./overlaps
import ./trace { Trace }
import ./wording

// The overlapping tasks come after the paragraphs. Only those in view are written out.
pub type NamesBox { paragraphs: List<Text> = [], overlapping: List<Size> = [] }

// It starts from the parent's box, so the names run from the component down.
pub fn NamesBox.new(loaded: Trace, place: Place) -> NamesBox {
  var box = NamesBox.new(loaded, place.parent(loaded) else return NamesBox {})
  name = wording.name(loaded, place)
  match place {
    :watch => panic("the watch has no parent")
    :component(_) => box.paragraphs.push("Component: {name}")
    :app(_, _) => box.paragraphs.push("App: {name}")
    :task(_, _) => box.paragraphs.push("Task: {name}")
    :wakeup(component, at) => {
      others = overlaps.of_wakeup(loaded, component, at)
      box.paragraphs.push(others.heading())
      box.overlapping = others.tasks
    }
  }

  box
}

pub fn NamesBox.show(self, loaded: Trace) {
  ui.scroll_list("paragraphs", @paragraphs.size + @overlapping.size, at => {
    if at < @paragraphs.size {
      ui.text(@paragraphs[at])
    } else {
      ui.text("• {overlaps.task_name(loaded, @overlapping[at - @paragraphs.size])}")
    }
  })
}
