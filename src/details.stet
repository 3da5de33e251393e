// The pane that explains the row at the cursor.
import extra/term_ui as ui
import extra/tui { Style }
import ./breakdown { Place, Row }
import ./explorer { Explorer }
import ./ledger { Ledger }
import ./moves
import ./overlaps
import ./power { Power }
import ./styles { muted, saved }
import ./timeline
import ./waiting { Wait }
import ./wording { Units }

// Working out the details takes a pass over the trace, and the view runs several times for each
// key. So they're kept until their subject changes. On a large trace, keys can come faster than
// that pass, so there the details are blank while the cursor is moving.
pub type Pane { is_large: Bool, subject: Subject? = none, details: Details = Details {} }

// `row` is one of the rows inside `opened`.
data Subject { opened: Place, row: Place, units: Units, wait: Wait, columns: Size }

// Blank details have the same lines, so that a page of the table is as long either way.
data Details {
  facts: Text = "",
  moves: Text = "",
  everyone: Text = "",
  alone: Text = "",
  saved: Text = "",
  times: Text = "",
}

const label_width = 10

// With this many requests, a pass takes a few milliseconds.
const large_trace = 20_000

// How long the cursor has to stay on a row. A key that's held repeats sooner.
const rest = 100ms

pub fn Pane.new(requests: Int) -> Pane { Pane { is_large: requests >= large_trace } }

pub fn Pane.show(edit self, state: Explorer, columns: Size) {
  row = state.current() else return
  subject = Subject {
    opened: state.place,
    row: row.place,
    units: state.units,
    wait: state.wait,
    columns,
  }

  if @subject != subject and (not @waits_for_rest(subject) or ui.after("{row.place}", rest)) {
    @subject = subject
    @details = details_of(state, row, columns)
  }

  details = if @subject == subject { @details } else { Details {} }
  ui.separator()
  ui.label(verdict(state.accounts, row))
  ui.label(details.facts, style: muted)
  if state.wait != waiting.off { ui.label(details.moves) }
  lane("Everyone", details.everyone, Style {})
  lane("It alone", details.alone, Style { color: :cyan })
  lane("Saved", details.saved, saved)
  lane("", details.times, muted)
}

// Whether the trace is large, and all that has changed is which row the cursor is on.
fn Pane.waits_for_rest(self, next: Subject) -> Bool {
  @is_large and @subject is some(last) and Subject { ..last, row: next.row } == next
}

fn details_of(state: Explorer, row: Row, columns: Size) -> Details {
  loaded = state.accounts.trace
  line = timeline.of_place(loaded, row.place, max(columns - label_width, 0))
  from = wording.clock(line.period.from)
  to = wording.clock(line.period.to)
  Details {
    facts: facts(state.accounts, row.place, state.units, columns),
    moves: moves.summary(moves.of_place(loaded, row.place, state.wait), row.figures.wakeups),
    everyone: line.blocks(line.everyone),
    alone: line.blocks(line.alone),
    saved: line.blocks(line.saved),
    times: "{from} {to.pad_start(max(line.everyone.size - from.size - 1, 0))}",
  }
}

fn verdict(accounts: Ledger, row: Row) -> Text {
  figures = row.figures
  if figures.wakeups == 0 { return "Nothing woke it." }
  if figures.share == 0 { return "Removing this row saves nothing." }
  if figures.saving == 0 {
    return "Removing this row saves nothing: others would draw the same power anyway."
  }

  of_share = if figures.saving == figures.share {
    "all"
  } else {
    wording.percent(figures.saving, figures.share)
  }

  "Removing this row saves {wording.percent(figures.saving, accounts.total)} of the total, which is {of_share} of its share."
}

fn facts(accounts: Ledger, place: Place, units: Units, columns: Size) -> Text {
  loaded = accounts.trace
  match place {
    :watch => panic("the watch is never a row")
    :component(at) => draws(loaded.components[at].power)
    :app(_, _) | :task(_, _) => {
      everywhere = breakdown.wakeups_of(loaded, place.on_every_component(loaded))
      figures = accounts.together(everywhere, waiting.off)
      share = wording.energy_with_unit(figures.share, units)
      "On all components: share {share}, saving {wording.energy_with_unit(figures.saving, units)}."
    }
    :wakeup(component, at) => overlaps.of_wakeup(loaded, component, at).on_one_line(loaded, columns)
  }
}

fn draws(power: Power) -> Text {
  text = "It draws {wording.draw(power.idle)} idle and {wording.draw(power.active)} active"
  if power.linger_ms == 0 { return "{text}." }
  "{text}, then {wording.draw(power.lingering)} for {wording.duration(power.linger_ms)}."
}

fn lane(title: Str, content: Str, style: Style) {
  ui.row(() => {
    ui.label(title, style: style, width: :fixed(label_width))
    ui.label(content, style: style, width: :fill)
  })
}
