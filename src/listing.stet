// The rows inside one place, in order, with all that's worked out from them.
import unicode
import ./breakdown { Place, Row }
import ./ledger { Figures, Ledger }
import ./trace { Trace }
import ./waiting { Wait }
import ./wording

// `subtotal` has the rows' figures when they're taken together.
pub type Listing {
  pub readonly rows: List<Row>,
  pub readonly subtotal: Figures,
  pub readonly largest_share: Int,
  pub readonly lowest_gain: Int,
}
  claim every row in @rows { row.figures.share <= @largest_share }

// Shares, savings and gains go from the largest down. A wakeup's name is its time.
pub table Order | next: Order {
  share         | :saving
  saving        | :gain
  gain          | :name
  name          | :share
}

pub fn Listing.empty() -> Listing {
  Listing { rows: [], subtotal: Figures.zero(), largest_share: 0, lowest_gain: 0 }
}

pub fn Listing.new(accounts: Ledger, place: Place, wait: Wait, order: Order) -> Listing {
  proved require place is not :wakeup(_, _)
  claim breakdown.are_rows_of(result.rows, accounts.trace, place, wait)
  claim result.subtotal.amounts() == breakdown.of_place(accounts.trace, place, wait)

  rows = breakdown.rows_in(accounts, place, wait)
  var listing = Listing {
    subtotal: breakdown.figures_of(accounts, place, wait),
    largest_share: largest_share_of(rows),
    lowest_gain: lowest_gain_of(rows),
    rows,
  }

  listing.sort(accounts.trace, place, order)
  listing
}

fn largest_share_of(rows: [Row]) -> Int {
  claim every row in rows { row.figures.share <= result }

  rows.map(row => row.figures.share).max() else 0
}

fn lowest_gain_of(rows: [Row]) -> Int { rows.min_by(row => row.figures.gain)?.figures.gain else 0 }

// The sorts are stable, so names settle a tie.
pub fn Listing.sort(edit self, loaded: Trace, place: Place, order: Order) {
  claim is_permutation(@rows, old @rows)

  if place is :task(_, _) {
    @rows.sort_by_int(row => if row.place is :wakeup(_, at) {
      at
    } else {
      panic("a task has only wakeups")
    })
  } else {
    @rows.sort_by(row => {
      name = wording.name(loaded, row.place)
      (unicode.lower(name), name)
    })
  }

  match order {
    :share => @rows.sort_by_int(row => -row.figures.share)
    :saving => @rows.sort_by_int(row => -row.figures.saving)
    :gain => @rows.sort_by_int(row => -row.figures.gain)
    :name => {}
  }
}
