// Finds where a commit or a withdrawal would make the water deeper, or leave it with no sounding,
// and where a new survey's own soundings would be hidden.
part proofs/review

import ./grid { Cell }
import ./state { State, findings_tell_all }
import ./supersession { Finding, Mark, Verdict, finding_in, is_from, judge, mark_in }
import ./survey { Header, Name, Sounding, Survey }

// What a reviewer is thinking of doing.
pub type Proposal = commit(Name) | withdraw(Name)

// The survey that would begin to count, and the one that would stop. A replacement has both.
pub data Change { added: Frozen<Survey>? = none, removed: Frozen<Survey>? = none }

spec fn Change.sounds(self, cell: Cell) -> Bool {
  (@added is some(survey) and survey.soundings.has(cell))
    or (@removed is some(other) and other.soundings.has(cell))
}

spec fn proposed_change(state: State, proposal: Proposal) -> Change? {
  match proposal {
    :commit(name) => {
      added = (try state.pending.row(name)).survey
      replaced = added.replaces else return Change { added }
      Change { added, removed: (try state.ever_committed.row(replaced)).survey }
    }
    :withdraw(name) => Change { removed: (try state.ever_committed.row(name)).survey }
  }
}

pub fn change_for(state: State, proposal: Proposal) -> Change {
  claim if succeeds { identical(proposed_change(state, proposal), some(result)) }

  match proposal {
    :commit(name) => {
      added = state.pending_entry(name).survey
      Change { added, removed: state.replaced_entry(added.header, added.replaces)?.survey }
    }
    :withdraw(name) => Change { removed: state.committed_entry(name).survey }
  }
}

// What a change does to one cell: the finding that it adds, and the survey whose finding it
// removes.
data Effect { added: Finding?, removed: Name? }

// `withdrawn` is the survey that would stop counting, which may have no sounding in this cell.
fn Effect.new(added: Finding?, withdrawn: Frozen<Survey>?, cell: Cell) -> Effect {
  if withdrawn is some(survey) and survey.soundings.has(cell) {
    Effect { added, removed: survey.header.name }
  } else {
    Effect { added, removed: none }
  }
}

fn Change.effect_on(self, cell: Cell) -> Effect {
  added = if @added is some(survey) { finding_in(survey.value, cell) } else { none }
  Effect(added, @removed, cell)
}

// Returns the findings that the cell would have, if it has these now.
fn Effect.applied_to(self, findings: [Finding]) -> List<Finding> {
  claim every finding: Finding {
    result.has(finding)
      == ((findings.has(finding) and finding.survey.name != @removed) or finding == @added)
  }

  var kept = findings.filter(finding => finding.survey.name != @removed)
  if @added is some(finding) { kept.push(finding) }
  kept
}

// A cell's least depth without the change, and with it. `after` is none if no sounding is left.
pub data Deepening { before: Finding, after: Finding? }

// Returns none unless the effect makes a cell with these findings deeper, or leaves it with no
// sounding. A cell that had no sounding at all doesn't get deeper, since no depth was known.
fn compare_depths(findings: [Finding], effect: Effect) -> Deepening? {
  spec least_after = judge(effect.applied_to(findings)).least()

  // **Review.** It's listed exactly when the change makes the least depth greater, or leaves none.
  claim (result is not none)
    == (judge(findings).least() is some(was)
      and if least_after is some(now) { now.sounding.depth > was.sounding.depth })

  claim if result is some(listed) {
    judge(findings).least() == listed.before and least_after == listed.after
  }

  // So if it isn't listed, no shallow point that counted has been lost.
  claim if result is none {
    every finding in findings {
      if supersession.counts(finding, findings) {
        least_after is some(now) and now.sounding.depth <= finding.sounding.depth
      }
    }
  }

  before = try judge(findings).least()
  after = judge(effect.applied_to(findings)).least()
  if after is some(now) and now.sounding.depth <= before.sounding.depth { return none }
  Deepening { before, after }
}

// What a review says of one cell.
pub fn deepening_at(state: State, change: Change, cell: Cell) -> Deepening? {
  claim result is none or change.sounds(cell)

  compare_depths(state.findings(cell), change.effect_on(cell))
}

// Returns them from west to east, and then from south to north.
fn deepened_cells(state: State, change: Change) -> List<Cell> {
  claim every cell: Cell {
    result.has(cell) == (deepening_at(state, change, cell) is not none)
  }

  change.sounded_cells().filter(cell => deepening_at(state, change, cell) is not none).sorted()
}

// Returns each cell in which either survey has a sounding, once.
fn Change.sounded_cells(self) -> List<Cell> {
  claim every cell: Cell {
    if @sounds(cell) { result.has(cell) }
  }

  match (@added, @removed) {
    (some(added), some(removed)) => added.soundings.keys()
      + removed.soundings.keys().filter(cell => not added.soundings.has(cell))
    (some(only), none) | (none, some(only)) => only.soundings.keys()
    (none, none) => []
  }
}

// The cells that a review lists, and what it takes to work out their rows. It may be kept for ever,
// so it has only an excerpt of the new survey, which can be discarded. The removed one is never
// erased.
pub type Listing { pub readonly cells: List<Cell>, added: Excerpt?, removed: Frozen<Survey>? }

// What a survey found in each of a listing's cells. A list of Findings would repeat the header, and
// could take more memory than the survey.
data Excerpt { header: Header, marks: List<Mark?> }

fn excerpt_of(survey: Survey, cells: [Cell]) -> Excerpt {
  marks = cells.map(cell => mark_in(survey, cell))
  Excerpt { header: survey.header, marks }
}

fn Excerpt.finding(self, at: Int) -> Finding? { Finding(@header, try @marks[at]) }

// Whether it has all that the change does to its cells.
pub spec fn Listing.is_of(self, change: Change) -> Bool {
  identical(@removed, change.removed) and match (@added, change.added) {
    (some(excerpt), some(survey)) => excerpt.header == survey.header
      and excerpt.marks.size == @cells.size
      and every at, cell in @cells { excerpt.marks[at] == mark_in(survey.value, cell) }
    (none, none) => true
    else => false
  }
}

pub fn Listing.new(state: State, change: Change) -> Listing {
  claim result.is_of(change)
  claim every cell: Cell {
    result.cells.has(cell) == (deepening_at(state, change, cell) is not none)
  }

  cells = deepened_cells(state, change)
  added = change.added.map(survey => excerpt_of(survey.value, cells))
  Listing { cells, added, removed: change.removed }
}

// Works out again what the review found of the cell at that position. `state` has to have the
// commits and withdrawals that were reviewed.
pub fn Listing.recompute(self, state: State, at: Int) -> Deepening? {
  claim every change: Change {
    if @is_of(change) { result == deepening_at(state, change, @cells[at]) }
  }

  cell = @cells[at]
  compare_depths(state.findings(cell), Effect(@added?.finding(at), @removed, cell))
}

// Counts those of the cells that would be left with no sounding.
pub fn count_lost(state: State, change: Change, cells: [Cell]) -> Int {
  cells.count(cell => deepening_at(state, change, cell) is some(it) and it.after is none)
}

// Counts the cells where the new survey's sounding is shallower than the least depth that they
// would have, as when a mistyped year has it superseded as it arrives.
pub fn count_hidden(state: State, change: Change) -> Int {
  claim if change.added is some(survey) {
    result == survey.soundings.count((cell, sounding) => change.would_hide(state, cell, sounding))
  } else {
    result == 0
  }

  added = change.added else return 0
  added.soundings.count((cell, _) => is_hidden_at(state, change, cell))
}

// Whether the cell would have this finding after the change.
spec fn Change.leaves(self, state: State, finding: Finding, cell: Cell) -> Bool {
  is_removed = @removed is some(other)
    and other.soundings.has(cell)
    and finding.survey.name == other.header.name
  (state.has_found(finding, cell) and not is_removed)
    or (@added is some(survey) and is_from(finding, survey.value, cell))
}

spec fn Change.would_count(self, state: State, finding: Finding, cell: Cell) -> Bool {
  @leaves(state, finding, cell) and every other: Finding {
    if @leaves(state, other, cell) {
      not other.is_covered
        or other.survey.date <= finding.survey.date
        or other.survey.quality.rank < finding.survey.quality.rank
    }
  }
}

spec fn Change.would_hide(self, state: State, cell: Cell, sounding: Sounding) -> Bool {
  every finding: Finding {
    if @would_count(state, finding, cell) { sounding.depth < finding.sounding.depth }
  }
}

fn is_hidden_at(state: State, change: Change, cell: Cell) -> Bool {
  claim if change.added?.soundings.get(cell) is some(own) {
    result == change.would_hide(state, cell, own)
  }

  effect = change.effect_on(cell)
  added = effect.added else return false
  findings = effect.applied_to(state.findings(cell))
  prove every finding: Finding { findings.has(finding) == change.leaves(state, finding, cell) }
  prove every finding in findings {
    supersession.counts(finding, findings) == change.would_count(state, finding, cell)
  }

  judge(findings).least() is some(least) and added.sounding.depth < least.sounding.depth
}
