// What a review's cursor keeps, so that it can give its rows whatever happens to the survey.
import ../grid { Cell }
import ../state { State }
import ../supersession { Finding, Mark, mark_in }
import ../survey { Header, Survey }
import ./change { Change, Effect }
import ./deepening { Deepening, compare_depths, deepened_cells, deepening_at }

// The cells that a review lists, and what it takes to work out their rows. It may be kept for ever,
// so it has only an excerpt of the new survey, which can be discarded. The removed one is never
// erased.
pub type Listing { pub readonly cells: List<Cell>, added: Excerpt?, removed: Frozen<Survey>? }

// What a survey found in each of a listing's cells. A list of Findings would repeat the header, and
// could take more memory than the survey.
data Excerpt { header: Header, marks: List<Mark?> }

fn excerpt_of(survey: Survey, cells: [Cell]) -> Excerpt {
  marks = cells.map(cell => mark_in(survey, cell))
  Excerpt { header: survey.header, marks }
}

fn Excerpt.finding(self, at: Int) -> Finding? { Finding(@header, try @marks[at]) }

// Whether it has all that the change does to its cells.
pub spec fn Listing.is_of(self, change: Change) -> Bool {
  identical(@removed, change.removed) and match (@added, change.added) {
    (some(excerpt), some(survey)) => excerpt.header == survey.header
      and excerpt.marks.size == @cells.size
      and every at, cell in @cells { excerpt.marks[at] == mark_in(survey.value, cell) }
    (none, none) => true
    else => false
  }
}

pub fn Listing.new(state: State, change: Change) -> Listing {
  claim result.is_of(change)
  claim every cell: Cell {
    result.cells.has(cell) == (deepening_at(state, change, cell) is not none)
  }

  cells = deepened_cells(state, change)
  added = change.added.map(survey => excerpt_of(survey.value, cells))
  Listing { cells, added, removed: change.removed }
}

// Works out again what the review found of the cell at that position. `state` has to have the
// commits and withdrawals that were reviewed.
pub fn Listing.recompute(self, state: State, at: Int) -> Deepening? {
  claim every change: Change {
    if @is_of(change) { result == deepening_at(state, change, @cells[at]) }
  }

  cell = @cells[at]
  compare_depths(state.findings(cell), Effect(@added?.finding(at), @removed, cell))
}
