// What's in the box that gives a row's names whole.
import extra/term_ui as ui
import ./breakdown { Place }
import ./trace { Trace }
import ./wording

// Each paragraph wraps, however long it is.
pub type NamesBox { paragraphs: List<Text> }

pub fn NamesBox.new(loaded: Trace, place: Place) -> NamesBox {
  NamesBox { paragraphs: describe(loaded, place) }
}

pub fn NamesBox.show(self) {
  ui.scroll_list("paragraphs", @paragraphs.size, at => ui.text(@paragraphs[at]))
}

// Returns a paragraph for each level, from the component down to the place.
fn describe(loaded: Trace, place: Place) -> List<Text> {
  parent = place.parent(loaded) else return []
  name = wording.name(loaded, place)
  own = match place {
    :watch => panic("the watch has no parent")
    :component(_) => "Component: {name}"
    :app(_, _) => "App: {name}"
    :task(_, _) => "Task: {name}"
    :wakeup(component, at) => "Line {loaded.components[component].wakeups[at].line}."
  }

  describe(loaded, parent) + [own]
}
