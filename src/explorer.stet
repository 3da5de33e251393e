// Where the user is in the breakdown, and what she has marked. It knows nothing about the screen.
import unicode
import ./breakdown { Place, Row, is_in }
import ./ledger { Choice, Figures, Ledger }
import ./trace { Trace }
import ./wording { Units }

// `rows` are the places inside `place`, and `subtotal` has their figures when taken together.
pub type Explorer {
  pub readonly accounts: Ledger,
  pub readonly place: Place = :watch,
  pub readonly rows: List<Row>,
  pub readonly subtotal: Figures,
  pub readonly largest_share: Int,
  pub readonly cursor: Size = 0,
  pub readonly order: Order = :share,
  pub units: Units = :exact,
  marks: Choice,
  pub readonly marked: Figures = Figures.zero(),
  marked_by_row: Map<Place, Int> = Map(),
}
  // Whatever she has pressed, the rows and their subtotal are those of the place that's open.
  claim @place is not :wakeup(_, _) and breakdown.are_rows_of(@rows, @accounts.trace, @place)
  claim @subtotal.amounts() == breakdown.of_place(@accounts.trace, @place)
  claim every row in @rows { row.figures.share <= @largest_share }
  // The marks' count, share and saving are those of the marked wakeups, all taken together.
  claim ledger.fits(@marks, @accounts.trace)
  claim @marked.amounts() == ledger.of_choice(@accounts.trace, @marks)

// Shares and savings go from the largest down. A wakeup's name is its time.
pub table Order | next: Order {
  share         | :saving
  saving        | :name
  name          | :share
}

// How many of a row's wakeups are marked.
pub type Marking = unmarked | partly | wholly

pub fn Explorer.new(take accounts: Ledger) -> Explorer {
  claim identical(result.accounts, accounts) and result.place == :watch

  rows = breakdown.rows_in(accounts, :watch)
  marks = breakdown.wakeups_of(accounts.trace, [])
  proof breakdown.nothing_chosen(accounts.trace, marks)
  var explorer = Explorer {
    subtotal: breakdown.figures_of(accounts, :watch),
    largest_share: largest_share_of(rows),
    rows,
    marks,
    accounts,
  }

  explorer.sort_rows()
  explorer
}

// This is none only if the power table has no components.
pub fn Explorer.current(self) -> Row? { @rows.get(@cursor) }

pub fn Explorer.move_cursor(edit self, to: Size) {
  require to < @rows.size or to == 0

  @cursor = to
}

// Opens the row at the cursor, if there's anything inside it.
pub fn Explorer.descend(edit self) {
  // The shares inside a row add up to the share that it showed.
  claim if (old self).current() is some(opened)
      and opened.figures.wakeups > 0
      and opened.place is not :wakeup(_, _) {
    @place == opened.place
      and @subtotal == opened.figures
      and @rows.sum(inner => inner.figures.share) == opened.figures.share
  }

  row = @current() else return
  if row.figures.wakeups > 0 and row.place is not :wakeup(_, _) { @go_to(row.place) }
}

// Goes back up, with the cursor on the row that was open.
pub fn Explorer.ascend(edit self) {
  left = @place
  @go_to(left.parent(@accounts.trace) else return)
  @put_cursor_on(left)
}

// The cursor stays on its row.
pub fn Explorer.next_order(edit self) {
  row = @current()
  @order = @order.next
  @sort_rows()
  if row is some(kept) { @put_cursor_on(kept.place) }
}

pub fn Explorer.marking(self, row: Row) -> Marking {
  count = @marked_by_row.get(row.place) else return :unmarked
  if count == row.figures.wakeups { :wholly } else { :partly }
}

pub fn Explorer.toggle_mark(edit self) {
  if @current() is some(row) { @toggle([row.place]) }
}

// Removing an app or a task would free every component that it uses.
pub fn Explorer.toggle_mark_everywhere(edit self) {
  if @current() is some(row) { @toggle(row.place.on_every_component(@accounts.trace)) }
}

pub fn Explorer.clear_marks(edit self) { @set_marks(breakdown.wakeups_of(@accounts.trace, [])) }

// Marks the places' wakeups, or unmarks them if they're all marked already.
fn Explorer.toggle(edit self, places: [Place]) {
  chosen = breakdown.wakeups_of(@accounts.trace, places)
  is_marking = any component, flags in chosen {
    any at, is_chosen in flags { is_chosen and not @marks[component][at] }
  }

  var marks = copy @marks
  for component, flags in chosen {
    for at, is_chosen in flags {
      if is_chosen { marks[component][at] = is_marking }
    }
  }

  @set_marks(marks)
}

fn Explorer.set_marks(edit self, take marks: Choice) {
  proved require ledger.fits(marks, @accounts.trace)

  @marked = @accounts.together(marks)
  @marks = marks
  @count_marks()
}

fn Explorer.count_marks(edit self) {
  @marked_by_row.clear()
  for component, flags in @marks {
    for at, is_marked in flags {
      if is_marked and @place.row_with(@accounts.trace, component, at) is some(row) {
        @marked_by_row.increment(row)
      }
    }
  }
}

fn Explorer.go_to(edit self, place: Place) {
  proved require place is not :wakeup(_, _)
  claim @place == place and identical(@accounts, old @accounts)

  @place = place
  @rows = breakdown.rows_in(@accounts, place)
  @subtotal = breakdown.figures_of(@accounts, place)
  @largest_share = largest_share_of(@rows)
  @sort_rows()
  @cursor = 0
  @count_marks()
}

fn largest_share_of(rows: [Row]) -> Int {
  claim every row in rows { row.figures.share <= result }

  rows.map(row => row.figures.share).max() else 0
}

fn Explorer.sort_rows(edit self) {
  spec unsorted = @rows
  sort(edit @rows, @accounts.trace, @place, @order)
  proof breakdown.in_any_order(@rows, unsorted, @accounts.trace, @place)
}

// The sorts are stable, so names settle a tie.
fn sort(edit rows: List<Row>, loaded: Trace, place: Place, order: Order) {
  claim is_permutation(rows, old rows)

  if place is :task(_, _) {
    rows.sort_by_int(row => if row.place is :wakeup(_, at) {
      at
    } else {
      panic("a task has only wakeups")
    })
  } else {
    rows.sort_by(row => {
      name = wording.name(loaded, row.place)
      (unicode.lower(name), name)
    })
  }

  match order {
    :share => rows.sort_by_int(row => -row.figures.share)
    :saving => rows.sort_by_int(row => -row.figures.saving)
    :name => {}
  }
}

fn Explorer.put_cursor_on(edit self, place: Place) {
  @cursor = @rows.find_where(row => row.place == place) else panic("a place is a row of its parent")
}
