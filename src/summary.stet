// Finds the shallowest known point in a whole corridor.
import ./corridor { Corridor, Passing, Scan }
import ./rejection { Rejection }
import ./state { State }
import ./supersession { Finding, Verdict }

// This is 2,000 square km, and takes some seconds. A cursor has no such limit.
const max_cells = 20_000_000

pub data Shallowest { passing: Passing, finding: Finding }

pub data Summary { shallowest: Shallowest? = none, surveyed: Size = 0, unknown: Size = 0 }

pub fn summarize(state: State, corridor: Corridor) -> Summary {
  if corridor.most_cells() > max_cells { fail Rejection.too_large }
  var summary = Summary {}
  for passing in Scan(corridor) { summary.add(passing, state.verdict(passing.cell)) }

  summary
}

fn Summary.add(edit self, passing: Passing, verdict: Verdict) {
  // Each cell is counted as what it is.
  claim @unknown == old @unknown + if verdict is :unknown(_) { 1 } else { 0 }
  claim @surveyed == old @surveyed + if verdict is :surveyed(_) { 1 } else { 0 }

  // The summary never gets deeper, and is never deeper than a sounding in this cell.
  claim if old @shallowest is some(before) { @is_as_shallow_as(before.finding) }
  claim if verdict.least() is some(least) { @is_as_shallow_as(least) }

  match verdict {
    :surveyed(_) => @surveyed += 1
    :unknown(_) => @unknown += 1
  }

  finding = verdict.least() else return
  if @shallowest is some(found) and found.finding.sounding.depth <= finding.sounding.depth {
    return
  }

  @shallowest = Shallowest { passing, finding }
}

spec fn Summary.is_as_shallow_as(self, other: Finding) -> Bool {
  @shallowest is some(found) and found.finding.sounding.depth <= other.sounding.depth
}
