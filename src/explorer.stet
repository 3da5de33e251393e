// Where the user is in the breakdown, and how she moves. It knows nothing about the screen.
import ./breakdown { Place, Row }
import ./ledger { Figures, Ledger }

// `rows` are the places inside `place`, and `subtotal` has their figures when taken together.
pub type Explorer {
  pub readonly accounts: Ledger,
  pub readonly place: Place = :watch,
  pub readonly rows: List<Row> = [],
  pub readonly subtotal: Figures = Figures {},
  pub readonly largest_share: Int = 0,
  pub readonly cursor: Size = 0,
}

pub fn Explorer.new(take accounts: Ledger) -> Explorer {
  var explorer = Explorer { accounts }
  explorer.go_to(:watch)
  explorer
}

// This is none only if the power table has no components.
pub fn Explorer.current(self) -> Row? { @rows.get(@cursor) }

pub fn Explorer.move_cursor(edit self, to: Size) {
  require to < @rows.size or to == 0

  @cursor = to
}

// Opens the row at the cursor, if there's anything inside it.
pub fn Explorer.descend(edit self) {
  row = @current() else return
  if row.figures.wakeups > 0 and row.place is not :wakeup(_, _) { @go_to(row.place) }
}

// Goes back up, with the cursor on the row that was open.
pub fn Explorer.ascend(edit self) {
  left = @place
  @go_to(left.parent(@accounts.trace) else return)
  @put_cursor_on(left)
}

fn Explorer.go_to(edit self, place: Place) {
  @place = place
  @rows = breakdown.rows_in(@accounts, place)
  @subtotal = breakdown.figures_of(@accounts, place)
  @largest_share = @rows.map(row => row.figures.share).max() else 0
  @rows.sort_by_int(row => -row.figures.share)
  @cursor = 0
}

fn Explorer.put_cursor_on(edit self, place: Place) {
  @cursor = @rows.find_where(row => row.place == place) else panic("a place is a row of its parent")
}
