// A long answer that a client fetches a few rows at a time. All of its rows come from the database
// as it was when the cursor was opened.
import ./corridor { Corridor, Scan }
import ./rows
import ./state { State }

pub type Cursor { snapshot: Frozen<State>, scan: Scan }

pub fn Cursor.along(take snapshot: Frozen<State>, take corridor: Corridor) -> Cursor {
  Cursor { snapshot, scan: Scan(corridor) }
}

pub fn Cursor.next_row(edit self) -> Text? {
  passing = try @scan.next()
  rows.passing_row(passing, @snapshot.verdict(passing.cell))
}
