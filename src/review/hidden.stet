// Warns of a new survey's shallow soundings that pilots would never be given.
import ../grid { Cell }
import ../state { State }
import ../supersession { Finding, is_from, judge }
import ../survey { Sounding }
import ./change { Change }

// Counts the cells where the new survey's sounding is shallower than the least depth that they
// would have, as when a mistyped year has it superseded as it arrives.
pub fn count_hidden(state: State, change: Change) -> Int {
  claim if change.added is some(survey) {
    result == survey.soundings.count((cell, sounding) => would_hide(state, change, cell, sounding))
  } else {
    result == 0
  }

  added = change.added else return 0

  // The two counts agree cell by cell. Without this step, the search for a proof is long.
  prove every cell, sounding in added.soundings {
    if is_hidden_at(state, change, cell) returns is_hidden {
      is_hidden == would_hide(state, change, cell, sounding)
    }
  }

  added.soundings.count((cell, _) => is_hidden_at(state, change, cell))
}

// Whether the cell would have this finding after the change.
spec fn would_have(state: State, change: Change, finding: Finding, cell: Cell) -> Bool {
  is_removed = change.removed is some(other)
    and other.soundings.has(cell)
    and finding.survey.name == other.header.name
  (state.has_found(finding, cell) and not is_removed)
    or (change.added is some(survey) and is_from(finding, survey.value, cell))
}

pub spec fn would_count(state: State, change: Change, finding: Finding, cell: Cell) -> Bool {
  would_have(state, change, finding, cell) and every other: Finding {
    if would_have(state, change, other, cell) {
      not other.is_covered
        or other.survey.date <= finding.survey.date
        or other.survey.quality.rank < finding.survey.quality.rank
    }
  }
}

pub spec fn would_hide(state: State, change: Change, cell: Cell, sounding: Sounding) -> Bool {
  every finding: Finding {
    if would_count(state, change, finding, cell) { sounding.depth < finding.sounding.depth }
  }
}

fn is_hidden_at(state: State, change: Change, cell: Cell) -> Bool {
  claim if change.added?.soundings.get(cell) is some(own) {
    result == would_hide(state, change, cell, own)
  }

  effect = change.effect_on(cell)
  added = effect.added else return false
  findings = effect.applied_to(state.findings(cell))
  prove every finding: Finding {
    findings.has(finding) == would_have(state, change, finding, cell)
  }

  prove every finding in findings {
    supersession.counts(finding, findings) == would_count(state, change, finding, cell)
  }

  judge(findings).least() is some(least) and added.sounding.depth < least.sounding.depth
}
