// A long answer that a client fetches a few rows at a time. All of its rows come from the database
// as it was when the cursor was opened.
import ./corridor { Corridor, Scan }
import ./grid { Cell }
import ./review { Change }
import ./rows
import ./state { State }
import ./survey { Name }

pub type Cursor { snapshot: Frozen<State>, source: Source }
  // A client may keep it for ever, so its snapshot mustn't keep a survey that can be discarded.
  claim every name: Name { @snapshot.pending.row(name) is none }

type Source = route(Scan) | review(Review)

data Review { change: Change, cells: List<Cell>, fetched: Size = 0 }

// Whether it's a route's cursor, and still has to give a row for this cell.
spec fn Cursor.owes(self, cell: Cell) -> Bool { @source is :route(scan) and scan.owes(cell) }

// Whether it's a review's cursor of this change, and still has to give a row for this cell.
spec fn Cursor.owes_review(self, change: Change, cell: Cell) -> Bool {
  @source is :review(list)
    and identical(list.change, change)
    and any at in list.fetched..list.cells.size { list.cells[at] == cell }
}

pub fn Cursor.along(state: State, take corridor: Corridor) -> Cursor {
  claim identical(result.snapshot.ever_committed, state.ever_committed)
  claim identical(result.snapshot.withdrawals, state.withdrawals)
  claim every cell: Cell {
    if (old corridor).touches(cell) { result.owes(cell) }
  }

  Cursor { snapshot: Frozen.of(state.without_pending()), source: :route(Scan(corridor)) }
}

pub fn Cursor.of_review(state: State, take change: Change, take cells: List<Cell>) -> Cursor {
  // `cells` are those that the change deepens in this state.
  proved require cells == review.deepened_cells(state, change)

  claim identical(result.snapshot.ever_committed, state.ever_committed)
  claim identical(result.snapshot.withdrawals, state.withdrawals)
  claim every cell: Cell {
    result.owes_review(old change, cell) == (old cells).has(cell)
  }

  Cursor { snapshot: Frozen.of(state.without_pending()), source: :review(Review { change, cells }) }
}

pub fn Cursor.next_row(edit self) -> Text? {
  // A route's row gives the truth about the cell that it names.
  claim before rows.passing_row(passing, verdict) {
    (old @snapshot).agrees_with(verdict, passing.cell)
  }

  // A route's cursor doesn't end until it has given a row for each cell that the corridor touches.
  claim every cell: Cell {
    if (old self).owes(cell) {
      result is some(row)
        and (@owes(cell) or any rows.passing_row(passing, _) returned written {
          passing.cell == cell and written == row
        })
    }
  }

  claim identical(@snapshot, old @snapshot)

  // A review's row gives what it found of the cell that it names, which is the next on its list.
  claim before rows.review_row(cell, deepening) {
    old @source is :review(list)
      and list.cells.get(list.fetched) == cell
      and review.deepening_at((old @snapshot).value, list.change, cell) == deepening
  }

  // **Reviews.** A review's cursor doesn't end until it has given a row for each of its cells.
  claim every change: Change, cell: Cell {
    if (old self).owes_review(change, cell) {
      result is some(row)
        and (@owes_review(change, cell)
          or any rows.review_row(shown, _) returned written { shown == cell and written == row })
    }
  }

  match edit @source {
    :route(scan) => {
      passing = try scan.next()
      rows.passing_row(passing, @snapshot.verdict(passing.cell))
    }
    :review(list) => {
      cell = try list.cells.get(list.fetched)
      list.fetched += 1
      deepening = review.deepening_at(@snapshot.value, list.change, cell)
        else panic("the snapshot hasn't changed")
      rows.review_row(cell, deepening)
    }
  }
}
