// Where the user is in the breakdown, and what she has marked. It knows nothing about the screen.
import ./breakdown { Place, Row, is_in }
import ./ledger { Choice, Figures, Ledger }
import ./listing { Listing, Order }
import ./trace { Trace }
import ./waiting { Wait }
import ./wording { Units }

// `listing` has the rows inside `place`, and `elsewhere` is the share of all the other wakeups.
pub type Explorer {
  pub readonly accounts: Ledger,
  pub readonly place: Place,
  pub readonly listing: Listing,
  pub readonly elsewhere: Int,
  pub readonly cursor: Size = 0,
  pub readonly order: Order,
  pub readonly wait: Wait,
  pub units: Units = :exact,
  marks: Choice,
  pub readonly marked: Figures = Figures.zero(),
  marked_by_row: Map<Place, Int> = Map(),
}
  // Whatever she has pressed, the rows and their subtotal are those of the place that's open.
  claim @place is not :wakeup(_, _)
    and breakdown.are_rows_of(@listing.rows, @accounts.trace, @place, @wait)
  claim @listing.subtotal.amounts() == breakdown.of_place(@accounts.trace, @place, @wait)
  // The sums below the table add up.
  claim @elsewhere >= 0 and @listing.subtotal.share + @elsewhere + @accounts.idle == @accounts.total
  // The marks' count, share, saving and gain are those of the marked wakeups, all taken together.
  claim ledger.fits(@marks, @accounts.trace)
  claim @marked.amounts() == ledger.of_choice(@accounts.trace, @marks, @wait)
  claim are_counted(@marked_by_row, @accounts.trace, @marks, @place)
  // Moving, sorting and setting a wait leave the marks alone.
  claim every method except [toggle_mark, toggle_mark_everywhere, clear_marks, toggle, set_marks] {
    @marks == old @marks
  }

spec fn marked_in(loaded: Trace, marks: [List<Bool>], row: Place) -> Int {
  range_list(0, marks.size).sum(component => marked_on(loaded, marks[component], row, component))
}

spec fn marked_on(loaded: Trace, flags: [Bool], row: Place, component: Int) -> Int {
  range_list(0, flags.size).count(at => flags[at] and is_in(loaded, row, component, at))
}

spec fn are_counted(counts: Map<Place, Int>, loaded: Trace, marks: Choice, place: Place) -> Bool {
  every row: Place {
    if breakdown.is_below(loaded, row, place) {
      (counts.get(row) else 0) == marked_in(loaded, marks, row)
    }
  }
}

// Whether the wakeups that pass `is_chosen` are now all marked, or all unmarked if they were all
// marked before, while the rest are as they were.
spec fn is_toggled(before: Choice, after: Choice, is_chosen: fn(Int, Int) -> Bool) -> Bool {
  were_all_marked = every component, flags in before {
    every at, was_marked in flags { was_marked or not is_chosen(component, at) }
  }

  every component, flags in before {
    every at, was_marked in flags {
      after.get(component)?.get(at)
        == if is_chosen(component, at) { not were_all_marked } else { was_marked }
    }
  }
}

// How many of a row's wakeups are marked.
pub type Marking = unmarked | partly | wholly

pub fn Explorer.new(take accounts: Ledger) -> Explorer {
  claim identical(result.accounts, accounts) and result.place == :watch
  claim every flags in result.marks { not flags.has(true) }

  (place, wait, order) = (Place.watch, waiting.off, Order.share)
  marks = breakdown.wakeups_of(accounts.trace, [])
  proof breakdown.nothing_chosen(accounts.trace, marks, wait)
  Explorer {
    listing: Listing.new(accounts, place, wait, order),
    elsewhere: breakdown.share_outside(accounts, place),
    place,
    wait,
    order,
    marks,
    accounts,
  }
}

// This is none only if the power table has no components.
pub fn Explorer.current(self) -> Row? { @listing.rows.get(@cursor) }

pub fn Explorer.move_cursor(edit self, to: Size) {
  require to < @listing.rows.size or to == 0

  @cursor = to
}

// Opens the row at the cursor, if there's anything inside it.
pub fn Explorer.descend(edit self) {
  // The shares inside a row add up to the share that it showed.
  claim if (old self).current() is some(opened)
      and opened.figures.wakeups > 0
      and opened.place is not :wakeup(_, _) {
    @place == opened.place
      and @listing.subtotal == opened.figures
      and @listing.rows.sum(inner => inner.figures.share) == opened.figures.share
  }

  row = @current() else return
  if row.figures.wakeups > 0 and row.place is not :wakeup(_, _) { @go_to(row.place) }
}

// Goes back up, with the cursor on the row that was open.
pub fn Explorer.ascend(edit self) {
  left = @place
  @go_to(left.parent(@accounts.trace) else return)
  @put_cursor_on(left)
}

pub fn Explorer.next_order(edit self) {
  next = @order.next
  @rearrange(@wait, if next is :gain and @wait == waiting.off { next.next } else { next })
}

pub fn Explorer.set_wait(edit self, wait: Wait) {
  claim @wait == wait and @place == old @place

  // Setting a wait never changes a count, a share, a saving or the total.
  claim identical(@accounts, old @accounts)
  claim @listing.subtotal.amounts().without_gain()
    == (old @listing.subtotal).amounts().without_gain()
  claim @marked.amounts().without_gain() == (old @marked).amounts().without_gain()
  claim every row in @listing.rows {
    every was in old @listing.rows {
      row.place != was.place
        or row.figures.amounts().without_gain() == was.figures.amounts().without_gain()
    }
  }

  proof ledger.only_gain_depends_on_wait(@accounts.trace, @marks, wait)
  prove every place: Place {
    breakdown.of_place(@accounts.trace, place, wait).without_gain()
      == breakdown.of_place(@accounts.trace, place, @wait).without_gain()
  }

  @rearrange(wait, if @order is :gain and wait == waiting.off { :saving } else { @order })
}

// Shows the same place with this wait and in this order. The cursor stays on its row.
fn Explorer.rearrange(edit self, wait: Wait, order: Order) {
  claim @wait == wait and @place == old @place and identical(@accounts, old @accounts)

  row = @current()
  if wait == @wait {
    @listing.sort(@accounts.trace, @place, order)
  } else {
    proof breakdown.only_gain_depends_on_wait(@accounts.trace, @place, @wait)
    proof breakdown.only_gain_depends_on_wait(@accounts.trace, @place, wait)
    @marked = @accounts.together(@marks, wait)

    // There may be a million rows, so the old ones are freed first.
    @listing = Listing.empty()
    @listing = Listing.new(@accounts, @place, wait, order)
  }

  (@wait, @order) = (wait, order)
  if row is some(kept) { @put_cursor_on(kept.place) }
}

pub fn Explorer.marking(self, row: Row) -> Marking {
  spec marked = marked_in(@accounts.trace, @marks, row.place)
  claim if @listing.rows.has(row) {
    result
      == if marked == 0 {
        :unmarked
      } else if marked == row.figures.wakeups {
        :wholly
      } else {
        :partly
      }
  }

  count = @marked_by_row.get(row.place) else 0
  if count == 0 { :unmarked } else if count == row.figures.wakeups { :wholly } else { :partly }
}

pub fn Explorer.toggle_mark(edit self) {
  claim if (old self).current() is some(chosen) {
    is_toggled(
      old @marks,
      @marks,
      (component, at) => is_in(old @accounts.trace, chosen.place, component, at),
    )
  }

  if @current() is some(row) { @toggle([row.place]) }
}

// Removing an app or a task would free every component that it uses.
pub fn Explorer.toggle_mark_everywhere(edit self) {
  claim if (old self).current() is some(chosen) {
    is_toggled(
      old @marks,
      @marks,
      (component, at) => breakdown.is_in_anywhere(old @accounts.trace, chosen.place, component, at),
    )
  }

  if @current() is some(row) { @toggle(row.place.on_every_component(@accounts.trace)) }
}

pub fn Explorer.clear_marks(edit self) {
  claim every flags in @marks { not flags.has(true) }

  @set_marks(breakdown.wakeups_of(@accounts.trace, []))
}

// Marks the places' wakeups, or unmarks them if they're all marked already.
fn Explorer.toggle(edit self, places: [Place]) {
  claim is_toggled(
    old @marks,
    @marks,
    (component, at) => breakdown.is_in_any(old @accounts.trace, places, component, at),
  )

  @set_marks(toggled(@marks, breakdown.wakeups_of(@accounts.trace, places)))
}

fn toggled(marks: Choice, chosen: Choice) -> Choice {
  proved require chosen.size == marks.size
    and every component, flags in marks { chosen[component].size == flags.size }
  claim result.size == marks.size
    and every component, flags in marks { result[component].size == flags.size }
  claim is_toggled(marks, result, (component, at) => chosen.get(component)?.get(at) == true)

  is_marking = any component, flags in chosen {
    any at, is_chosen in flags { is_chosen and not marks[component][at] }
  }

  List.filled_by(marks.size, component => {
    List.filled_by(marks[component].size, at => if chosen[component][at] {
      is_marking
    } else {
      marks[component][at]
    })
  })
}

fn Explorer.set_marks(edit self, take marks: Choice) {
  proved require ledger.fits(marks, @accounts.trace)
  claim @marks == marks

  @marked = @accounts.together(marks, @wait)
  @marked_by_row = count_marks(@accounts.trace, marks, @place)
  @marks = marks
}

fn count_marks(loaded: Trace, marks: Choice, place: Place) -> Map<Place, Int> {
  claim are_counted(result, loaded, marks, place)

  var counts = Map<Place, Int>()
  for component, flags in marks {
    invariant every row: Place {
      if breakdown.is_below(loaded, row, place) {
        (counts.get(row) else 0) == marked_in(loaded, marks[..component], row)
      }
    }

    for at, is_marked in flags {
      invariant every row: Place {
        if breakdown.is_below(loaded, row, place) {
          (counts.get(row) else 0)
            == marked_in(loaded, marks[..component], row)
              + marked_on(loaded, flags[..at], row, component)
        }
      }

      if is_marked and place.row_with(loaded, component, at) is some(row) { counts.increment(row) }
    }
  }

  counts
}

fn Explorer.go_to(edit self, place: Place) {
  proved require place is not :wakeup(_, _)
  claim @place == place and identical(@accounts, old @accounts)

  @place = place
  @listing = Listing.new(@accounts, place, @wait, @order)
  @elsewhere = breakdown.share_outside(@accounts, place)
  proof breakdown.only_gain_depends_on_wait(@accounts.trace, place, @wait)
  @marked_by_row = count_marks(@accounts.trace, @marks, place)
  @cursor = 0
}

fn Explorer.put_cursor_on(edit self, place: Place) {
  @cursor =
    @listing.rows.find_where(row => row.place == place) else panic("a place is a row of its parent")
}
