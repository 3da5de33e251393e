// What's in the box that gives a row's names whole, the tasks that overlap a wakeup, and what
// waiting moves.
import extra/term_ui as ui
import ./breakdown { Place }
import ./moves { Move }
import ./overlaps
import ./trace { Trace }
import ./waiting { Wait }
import ./wording

// The overlapping tasks come after the paragraphs, and then the moves. Only those in view are
// written out.
pub type NamesBox {
  paragraphs: List<Text> = [],
  overlapping: List<Size> = [],
  moved: List<Move> = [],
}

pub fn NamesBox.new(loaded: Trace, place: Place, wait: Wait) -> NamesBox {
  var box = names_of(loaded, place)
  box.moved = moves.of_place(loaded, place, wait)
  box
}

// It starts from the parent's box, so the names run from the component down.
fn names_of(loaded: Trace, place: Place) -> NamesBox {
  var box = names_of(loaded, place.parent(loaded) else return NamesBox {})
  name = wording.name(loaded, place)
  match place {
    :watch => panic("the watch has no parent")
    :component(_) => box.paragraphs.push("Component: {name}")
    :app(_, _) => box.paragraphs.push("App: {name}")
    :task(_, _) => box.paragraphs.push("Task: {name}")
    :wakeup(component, at) => {
      others = overlaps.of_wakeup(loaded, component, at)
      box.paragraphs.push(others.heading())
      box.overlapping = others.tasks
    }
  }

  box
}

pub fn NamesBox.show(self, loaded: Trace) {
  first_move = @paragraphs.size + @overlapping.size
  ui.scroll_list("paragraphs", first_move + @moved.size, at => {
    if at < @paragraphs.size {
      ui.text(@paragraphs[at])
    } else if at < first_move {
      ui.text("• {overlaps.task_name(loaded, @overlapping[at - @paragraphs.size])}")
    } else {
      ui.text(@moved[at - first_move].sentence())
    }
  })
}
