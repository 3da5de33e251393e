// The pane that explains the row at the cursor.
import extra/term_ui as ui
import extra/tui { Style }
import ./breakdown { Place, Row }
import ./explorer { Explorer }
import ./figures_table { muted, saved }
import ./ledger { Ledger }
import ./moves
import ./overlaps
import ./power { Power }
import ./timeline { Timeline }
import ./waiting { Wait }
import ./wording { Units }

// Working out the details takes a pass over the trace, and the view runs several times for each
// key. So they're kept until their subject changes.
pub type Pane { shown: Details? = none }

data Subject { place: Place, units: Units, wait: Wait, columns: Size }
data Details { subject: Subject, facts: Text, moves: Text, timeline: Timeline }

const label_width = 10

pub fn Pane.new() -> Pane { Pane {} }

pub fn Pane.show(edit self, state: Explorer, columns: Size) {
  row = state.current() else return
  subject = Subject { place: row.place, units: state.units, wait: state.wait, columns }
  if @shown?.subject != subject {
    @shown = Details {
      subject,
      facts: facts(state.accounts, row.place, state.units, columns),
      moves: moves.summary(
        moves.of_place(state.accounts.trace, row.place, state.wait),
        row.figures.wakeups,
      ),
      timeline: timeline.of_place(state.accounts.trace, row.place, max(columns - label_width, 0)),
    }
  }

  details = @shown else panic("they were just worked out")
  ui.separator()
  ui.label(verdict(state.accounts, row))
  ui.label(details.facts, style: muted)
  if state.wait != waiting.off { ui.label(details.moves) }
  show_timeline(details.timeline)
}

fn verdict(accounts: Ledger, row: Row) -> Text {
  figures = row.figures
  if figures.wakeups == 0 { return "Nothing woke it." }
  if figures.share == 0 { return "Removing this row saves nothing." }
  if figures.saving == 0 {
    return "Removing this row saves nothing: others would draw the same power anyway."
  }

  of_share = if figures.saving == figures.share {
    "all"
  } else {
    wording.percent(figures.saving, figures.share)
  }

  "Removing this row saves {wording.percent(figures.saving, accounts.total)} of the total, which is {of_share} of its share."
}

fn facts(accounts: Ledger, place: Place, units: Units, columns: Size) -> Text {
  loaded = accounts.trace
  match place {
    :watch => panic("the watch is never a row")
    :component(at) => draws(loaded.components[at].power)
    :app(_, _) | :task(_, _) => {
      everywhere = breakdown.wakeups_of(loaded, place.on_every_component(loaded))
      figures = accounts.together(everywhere, waiting.off)
      share = wording.energy_with_unit(figures.share, units)
      "On all components: share {share}, saving {wording.energy_with_unit(figures.saving, units)}."
    }
    :wakeup(component, at) => overlaps.of_wakeup(loaded, component, at).on_one_line(loaded, columns)
  }
}

fn draws(power: Power) -> Text {
  text = "It draws {wording.draw(power.idle)} idle and {wording.draw(power.active)} active"
  if power.linger_ms == 0 { return "{text}." }
  "{text}, then {wording.draw(power.lingering)} for {wording.duration(power.linger_ms)}."
}

fn show_timeline(line: Timeline) {
  lane("Everyone", line.blocks(line.everyone), Style {})
  lane("It alone", line.blocks(line.alone), Style { color: :cyan })
  lane("Saved", line.blocks(line.saved), saved)

  from = wording.clock(line.period.from)
  to = wording.clock(line.period.to)
  lane("", "{from} {to.pad_start(max(line.everyone.size - from.size - 1, 0))}", muted)
}

fn lane(title: Str, content: Str, style: Style) {
  ui.row(() => {
    ui.label(title, style: style, width: :fixed(label_width))
    ui.label(content, style: style, width: :fill)
  })
}
