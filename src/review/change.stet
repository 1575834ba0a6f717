// A commit or a withdrawal that hasn't been made yet, and what it would do to each cell.
import ../grid { Cell }
import ../state { State }
import ../supersession { Finding, finding_in }
import ../survey { Name, Survey }

// What a reviewer is thinking of doing.
pub type Proposal = commit(Name) | withdraw(Name)

// The survey that would begin to count, and the one that would stop. A replacement has both.
pub data Change { added: Frozen<Survey>? = none, removed: Frozen<Survey>? = none }

pub spec fn Change.sounds(self, cell: Cell) -> Bool {
  (@added is some(survey) and survey.soundings.has(cell))
    or (@removed is some(other) and other.soundings.has(cell))
}

pub spec fn proposed_change(state: State, proposal: Proposal) -> Change? {
  match proposal {
    :commit(name) => {
      added = (try state.pending.row(name)).survey
      replaced = added.replaces else return Change { added }
      Change { added, removed: (try state.ever_committed.row(replaced)).survey }
    }
    :withdraw(name) => Change { removed: (try state.ever_committed.row(name)).survey }
  }
}

pub fn change_for(state: State, proposal: Proposal) -> Change {
  claim if succeeds { identical(proposed_change(state, proposal), some(result)) }

  match proposal {
    :commit(name) => {
      added = state.pending_entry(name).survey
      Change { added, removed: state.replaced_entry(added.header, added.replaces)?.survey }
    }
    :withdraw(name) => Change { removed: state.committed_entry(name).survey }
  }
}

// Returns each cell in which either survey has a sounding, once.
pub fn Change.sounded_cells(self) -> List<Cell> {
  claim every cell: Cell {
    if @sounds(cell) { result.has(cell) }
  }

  match (@added, @removed) {
    (some(added), some(removed)) => added.soundings.keys()
      + removed.soundings.keys().filter(cell => not added.soundings.has(cell))
    (some(only), none) | (none, some(only)) => only.soundings.keys()
    (none, none) => []
  }
}

// What a change does to one cell: the finding that it adds, and the survey whose finding it
// removes.
pub data Effect { added: Finding?, removed: Name? }

// `withdrawn` is the survey that would stop counting, which may have no sounding in this cell.
pub fn Effect.new(added: Finding?, withdrawn: Frozen<Survey>?, cell: Cell) -> Effect {
  if withdrawn is some(survey) and survey.soundings.has(cell) {
    Effect { added, removed: survey.header.name }
  } else {
    Effect { added, removed: none }
  }
}

pub fn Change.effect_on(self, cell: Cell) -> Effect {
  added = if @added is some(survey) { finding_in(survey.value, cell) } else { none }
  Effect(added, @removed, cell)
}

// Returns the findings that the cell would have, if it has these now.
pub fn Effect.applied_to(self, findings: [Finding]) -> List<Finding> {
  claim every finding: Finding {
    result.has(finding)
      == ((findings.has(finding) and finding.survey.name != @removed) or finding == @added)
  }

  var kept = findings.filter(finding => finding.survey.name != @removed)
  if @added is some(finding) { kept.push(finding) }
  kept
}
