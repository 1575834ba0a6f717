// Finds the shallowest known point in a whole corridor.
import ./corridor { Corridor, Passing, Scan }
import ./grid { Cell }
import ./rejection { Rejection }
import ./state { State }
import ./supersession { Finding, Verdict }

// This is 2,000 square km, and takes some seconds. A cursor has no such limit.
const max_cells = 20_000_000

pub data Shallowest { passing: Passing, finding: Finding }

pub data Summary { shallowest: Shallowest? = none, surveyed: Size = 0, unknown: Size = 0 }

pub fn summarize(state: State, corridor: Corridor) -> Summary {
  claim fails == (corridor.most_cells() > max_cells)

  // **Corridors.** It allows for every cell that the corridor touches.
  claim if succeeds {
    every cell: Cell {
      if corridor.touches(cell) { result.allows_for(state, cell) }
    }
  }

  // The shallowest point is a sounding that counts, in the cell that's given with it.
  claim if succeeds and result.shallowest is some(it) { state.counts(it.finding, it.passing.cell) }

  if corridor.most_cells() > max_cells { fail Rejection.too_large }
  var summary = Summary {}
  for passing in Scan(corridor) {
    invariant every cell: Cell {
      if corridor.touches(cell) { _rest.owes(cell) or summary.allows_for(state, cell) }
    }

    summary.add(passing, state.verdict(passing.cell))
  }

  summary
}

// Nothing that counts in the cell is shallower than the summary says, and unless the cell has been
// surveyed, the summary says that there's unknown water.
spec fn Summary.allows_for(self, state: State, cell: Cell) -> Bool {
  (state.is_surveyed(cell) or @unknown > 0) and every finding: Finding {
    if state.counts(finding, cell) { @is_as_shallow_as(finding) }
  }
}

fn Summary.add(edit self, passing: Passing, verdict: Verdict) {
  // Each cell is counted as what it is.
  claim @unknown == old @unknown + if verdict is :unknown(_) { 1 } else { 0 }
  claim @surveyed == old @surveyed + if verdict is :surveyed(_) { 1 } else { 0 }

  // The summary never gets deeper, and is never deeper than a sounding in this cell.
  claim if old @shallowest is some(before) { @is_as_shallow_as(before.finding) }
  claim if verdict.least() is some(least) { @is_as_shallow_as(least) }

  claim @shallowest == old @shallowest
    or (@shallowest is some(it) and it.passing == passing and verdict.least() == it.finding)

  match verdict {
    :surveyed(_) => @surveyed += 1
    :unknown(_) => @unknown += 1
  }

  finding = verdict.least() else return
  if @shallowest is some(found) and found.finding.sounding.depth <= finding.sounding.depth {
    return
  }

  @shallowest = Shallowest { passing, finding }
}

spec fn Summary.is_as_shallow_as(self, other: Finding) -> Bool {
  @shallowest is some(found) and found.finding.sounding.depth <= other.sounding.depth
}
