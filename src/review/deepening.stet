// Finds where a change would make the water deeper, or leave it with no sounding.
import ../grid { Cell }
import ../state { State }
import ../supersession { Finding, judge }
import ./change { Change, Effect }

// A cell's least depth without the change, and with it. `after` is none if no sounding is left.
pub data Deepening { before: Finding, after: Finding? }

// Returns none unless the effect makes a cell with these findings deeper, or leaves it with no
// sounding. A cell that had no sounding at all doesn't get deeper, since no depth was known.
pub fn compare_depths(findings: [Finding], effect: Effect) -> Deepening? {
  spec least_after = judge(effect.applied_to(findings)).least()

  // **Review.** It's listed exactly when the change makes the least depth greater, or leaves none.
  claim (result is not none)
    == (judge(findings).least() is some(was)
      and if least_after is some(now) { now.sounding.depth > was.sounding.depth })

  claim if result is some(listed) {
    judge(findings).least() == listed.before and least_after == listed.after
  }

  // So if it isn't listed, no shallow point that counted has been lost.
  claim if result is none {
    every finding in findings {
      if supersession.counts(finding, findings) {
        least_after is some(now) and now.sounding.depth <= finding.sounding.depth
      }
    }
  }

  before = try judge(findings).least()
  after = judge(effect.applied_to(findings)).least()
  if after is some(now) and now.sounding.depth <= before.sounding.depth { return none }
  Deepening { before, after }
}

// What a review says of one cell.
pub fn deepening_at(state: State, change: Change, cell: Cell) -> Deepening? {
  claim result is none or change.sounds(cell)

  compare_depths(state.findings(cell), change.effect_on(cell))
}

// Returns them from west to east, and then from south to north.
pub fn deepened_cells(state: State, change: Change) -> List<Cell> {
  claim every cell: Cell {
    result.has(cell) == (deepening_at(state, change, cell) is not none)
  }

  change.sounded_cells().filter(cell => deepening_at(state, change, cell) is not none).sorted()
}

// Counts those of the cells that would be left with no sounding.
pub fn count_lost(state: State, change: Change, cells: [Cell]) -> Int {
  cells.count(cell => deepening_at(state, change, cell) is some(it) and it.after is none)
}
