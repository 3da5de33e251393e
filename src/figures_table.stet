// The table of shares, savings and gains, with the sums below it.
import extra/term_ui as ui
import extra/tui { Run, Style }
import ./breakdown { Place }
import ./explorer { Explorer, Marking }
import ./ledger { Figures }
import ./styles { muted, saved, strong }
import ./waiting
import ./wording

// The columns' widths. One that's 0 is left out.
data Layout { name: Size, wakeups: Size, energy: Size, percent: Size, gain: Size, bar: Size }

// The text of one line.
data Cells {
  marking: Marking = :unmarked,
  name: Text,
  wakeups: Text = "",
  share: Text,
  percent: Text,
  saving: Text = "",
  gain: Text = "",
  bar: List<Run> = [],
}

const mark_style = Style { color: :yellow, bold: true }

const mark_width = 2
const gap = 2
const least_name_width = 20
const scrollbar = 1
const heading_width = 11
const rounded_width = 9  // as in 999.99 mJ
const least_bar_width = 6
const widest_bar = 40

pub fn show(edit state: Explorer, columns: Size) {
  layout = layout_for(state, columns)
  line(layout, heading(state), muted)
  state.move_cursor(ui.list("rows", state.listing.rows.size, state.cursor, at => {
    row = state.listing.rows[at]
    cells = cells_for(state, row_name(state, row.place, layout.name), row.figures)
    line(layout, Cells {
      ..cells,
      marking: state.marking(row),
      bar: bar(row.figures, state.listing.largest_share, layout.bar),
    })
  }))

  ui.separator()
  sums(state, layout)
}

// On a narrow screen the lesser columns go first, so that shares, savings and gains keep every
// digit.
fn layout_for(state: Explorer, columns: Size) -> Layout {
  claim result.bar <= widest_bar

  energy = energy_width(state, columns)
  var spare = columns - mark_width - scrollbar - least_name_width - 2 * (energy + gap)
  gain = gain_width(state, energy)
  if gain > 0 { spare -= gain + gap }
  percent = reserve(edit spare, "100.0%".size)
  largest_count = max(state.listing.subtotal.wakeups, state.marked.wakeups)
  wakeups = reserve(edit spare, max(largest_count.with_commas().size, "Count".size))
  bar = reserve(edit spare, (spare * 2 / 3).clamp(least_bar_width, widest_bar))
  Layout { name: max(least_name_width + spare, 0), wakeups, energy, percent, gain, bar }
}

// The headings are cut off if that's what it takes to keep the gains.
fn energy_width(state: Explorer, columns: Size) -> Size {
  is_cramped =
    state.wait != waiting.off and columns < mark_width + scrollbar + 3 * (heading_width + gap)
  least = if is_cramped { rounded_width } else { heading_width }
  max(wording.energy(state.accounts.total, state.units).size, least)
}

// No gain is above the total, so only a negative one can need more room than the other amounts.
fn gain_width(state: Explorer, energy: Size) -> Size {
  if state.wait == waiting.off { return 0 }
  if state.units is :rounded { return max("-".size + rounded_width, energy) }
  lowest = min(state.listing.lowest_gain, min(state.listing.subtotal.gain, state.marked.gain))
  max(wording.energy(lowest, state.units).size, energy)
}

// Returns `width` if there's room for one more column that wide, and otherwise 0.
fn reserve(edit spare: Int, width: Size) -> Size {
  if spare < width + gap { return 0 }
  spare -= width + gap
  width
}

table rows_title(place: Place) -> Str {
  :watch                       => "Component"
  :component(_)                => "App"
  :app(_, _)                   => "Task"
  :task(_, _) or :wakeup(_, _) => "Wakeup"
}

fn heading(state: Explorer) -> Cells {
  unit = if state.units is :exact { " nJ" } else { "" }
  Cells {
    name: rows_title(state.place) + if state.order is :name { " ▴" } else { "" },
    wakeups: "Count",
    share: "{if state.order is :share { "▾ " } else { "" }}Share{unit}",
    percent: "%",
    saving: "{if state.order is :saving { "▾ " } else { "" }}Saving{unit}",
    gain: "{if state.order is :gain { "▾ " } else { "" }}Gain{unit}",
  }
}

// A wakeup's row has its time in place of a name. That's left to be cut at its end, since its start
// is what tells it from the others.
fn row_name(state: Explorer, place: Place, width: Size) -> Text {
  name = wording.name(state.accounts.trace, place)
  if place is :wakeup(_, _) { name } else { wording.shortened(name, width) }
}

fn share_cells(state: Explorer, name: Str, share: Int) -> Cells {
  Cells {
    name,
    share: wording.energy(share, state.units),
    percent: wording.percent(share, state.accounts.total),
  }
}

fn cells_for(state: Explorer, name: Str, figures: Figures) -> Cells {
  Cells {
    ..share_cells(state, name, figures.share),
    wakeups: figures.wakeups.with_commas(),
    saving: wording.energy(figures.saving, state.units),
    gain: wording.energy(figures.gain, state.units),
  }
}

fn sums(state: Explorer, layout: Layout) {
  accounts = state.accounts
  line(layout, cells_for(state, "These rows together", state.listing.subtotal))
  line(layout, share_cells(state, "+ Other wakeups", state.elsewhere))
  line(layout, share_cells(state, "+ Idle drain", accounts.idle))
  line(layout, share_cells(state, "= Total", accounts.total), strong)
  if state.marked.wakeups > 0 {
    name = "Marked: saves {wording.percent(state.marked.saving, accounts.total)}"
    line(layout, Cells { ..cells_for(state, name, state.marked), marking: :wholly }, mark_style)
  } else {
    line(layout, Cells { name: "Nothing is marked", share: "", percent: "" }, muted)
  }
}

table mark(marking: Marking) -> Str {
  :unmarked => ""
  :partly   => "◐"
  :wholly   => "●"
}

// The whole bar is the share, and its solid part is the saving. Blocks that fill their cells
// would swap meanings on the cursor's row, which is in reverse video.
fn bar(figures: Figures, largest_share: Int, width: Size) -> List<Run> {
  proved require figures.share <= largest_share and width <= widest_bar
  claim never panics

  if figures.share == 0 { return [] }
  whole =
    figures.share.mul_div(width, largest_share, :up) else panic("no share is above the largest")
  solid = figures.saving.mul_div(whole, figures.share, :half_even)
    else panic("a saving is within its share")
  [Run { text: "■".repeat(solid), style: saved }, Run { text: "□".repeat(whole - solid) }]
}

fn line(layout: Layout, cells: Cells, style: Style = Style {}) {
  ui.row(gap: gap, () => {
    ui.row(width: :fixed(mark_width + layout.name), () => {
      ui.label(mark(cells.marking), style: mark_style, width: :fixed(mark_width))
      ui.label(cells.name, style: style, width: :fill)
    })

    number(cells.wakeups, layout.wakeups, style)
    number(cells.share, layout.energy, style)
    number(cells.percent, layout.percent, style)
    number(cells.saving, layout.energy, style)
    number(cells.gain, layout.gain, style)
    if layout.bar > 0 {
      ui.styled_text(cells.bar, wraps: false, width: :fixed(layout.bar))
    }
  })
}

fn number(text: Str, width: Size, style: Style) {
  if width > 0 {
    ui.label(text, style: style, align: :right, width: :fixed(width))
  }
}
