// A long answer that a client fetches a few rows at a time. All of its rows come from the database
// as it was when the cursor was opened.
import ./corridor { Corridor, Scan }
import ./grid { Cell }
import ./review/change { Change }
import ./review/listing { Listing }
import ./rows
import ./state { State }
import ./supersession { Finding }
import ./survey { Name, Reading }

pub type Cursor { snapshot: Frozen<State>, source: Source }
  // A client may keep it for ever, so its snapshot mustn't keep a survey that can be discarded.
  claim every name: Name { @snapshot.pending.row(name) is none }

type Source = route(Route) | review(Review)

// With `needs`, the cells that are deep enough get no row.
data Route { scan: Scan, needs: Reading? }

data Review { listing: Listing, fetched: Size = 0 }

// What became of one cell, if there was any left.
pub type Step = row(Text) | left_out | end

// Whether a ship that needs this depth, if one is given, can be sure of it all over the cell.
spec fn is_clear(state: State, cell: Cell, needs: Reading?) -> Bool {
  needs is some(depth) and state.is_surveyed(cell) and every finding: Finding {
    if state.counts(finding, cell) { finding.sounding.depth.units >= depth.units }
  }
}

// Whether it's a route's cursor, and still has to give a row for this cell.
spec fn Cursor.owes(self, cell: Cell) -> Bool {
  @source is :route(route)
    and route.scan.owes(cell)
    and not is_clear(@snapshot.value, cell, route.needs)
}

// Whether it's a review's cursor of this change, and still has to give a row for this cell.
spec fn Cursor.owes_review(self, change: Change, cell: Cell) -> Bool {
  @source is :review(list)
    and list.listing.is_of(change)
    and any at in list.fetched..list.listing.cells.size { list.listing.cells[at] == cell }
}

pub fn Cursor.along(state: State, take corridor: Corridor, needs: Reading?) -> Cursor {
  claim identical(result.snapshot.ever_committed, state.ever_committed)
  claim identical(result.snapshot.withdrawals, state.withdrawals)
  claim every cell: Cell {
    if (old corridor).touches(cell) and not is_clear(state, cell, needs) { result.owes(cell) }
  }

  claim result.source is :route(opened) and opened.needs == needs

  // A ship is never sent over unknown water, or over a sounding that it would touch, unwarned.
  claim every cell: Cell, finding: Finding {
    is_shoal =
      state.counts(finding, cell) and needs is some(depth) and finding.sounding.depth < depth
    if (old corridor).touches(cell) and (is_shoal or not state.is_surveyed(cell)) {
      result.owes(cell)
    }
  }

  route = Route { scan: Scan(corridor), needs }
  Cursor { snapshot: Frozen.of(state.without_pending()), source: :route(route) }
}

pub fn Cursor.of_review(state: State, take listing: Listing) -> Cursor {
  claim identical(result.snapshot.ever_committed, state.ever_committed)
  claim identical(result.snapshot.withdrawals, state.withdrawals)
  claim every change: Change, cell: Cell {
    result.owes_review(change, cell)
      == ((old listing).is_of(change) and (old listing).cells.has(cell))
  }

  Cursor { snapshot: Frozen.of(state.without_pending()), source: :review(Review { listing }) }
}

// Goes on by just one cell, so that other clients can be served during a long stretch of deep
// water.
pub fn Cursor.advance(edit self) -> Step {
  // A route's row gives the truth about the cell that it names.
  claim before rows.passing_row(passing, verdict) {
    (old @snapshot).agrees_with(verdict, passing.cell)
  }

  // A route's row is for the scan's next cell, whatever depth is needed, and that cell isn't clear.
  claim Scan.next.calls.size <= 1
  claim before rows.passing_row(passing, _) {
    Scan.next returned some(passing)
      and old @source is :route(route)
      and not is_clear((old @snapshot).value, passing.cell, route.needs)
  }

  claim if old @source is :route(_) and result is :row(row) {
    any rows.passing_row(_, _) returned written { written == row }
  }

  claim if old @source is :route(was) { @source is :route(now) and now.needs == was.needs }

  // A route's cursor doesn't end until it has given a row for each cell that the corridor touches,
  // apart from those that are clear.
  claim every cell: Cell {
    if (old self).owes(cell) {
      result is not :end
        and (@owes(cell) or any rows.passing_row(passing, _) returned written {
          passing.cell == cell and result == :row(written)
        })
    }
  }

  claim identical(@snapshot, old @snapshot)

  // A review's row gives what it found of the cell that it names, which is the next on its list.
  claim before rows.review_row(cell, deepening) {
    old @source is :review(list)
      and list.listing.cells.get(list.fetched) == cell
      and list.listing.recompute((old @snapshot).value, list.fetched) == deepening
  }

  // **Reviews.** A review's cursor doesn't end until it has given a row for each of its cells.
  claim every change: Change, cell: Cell {
    if (old self).owes_review(change, cell) {
      result is :row(row)
        and (@owes_review(change, cell)
          or any rows.review_row(shown, _) returned written { shown == cell and written == row })
    }
  }

  match edit @source {
    :route(route) => {
      passing = route.scan.next() else return :end
      verdict = @snapshot.verdict(passing.cell)
      if route.needs is some(depth) and verdict.is_deep_enough(depth) { return :left_out }
      :row(rows.passing_row(passing, verdict))
    }
    :review(list) => {
      cell = list.listing.cells.get(list.fetched) else return :end
      deepening = list.listing.recompute(@snapshot.value, list.fetched)
        else panic("the snapshot hasn't changed")
      list.fetched += 1
      :row(rows.review_row(cell, deepening))
    }
  }
}
