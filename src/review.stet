// Finds where a commit or a withdrawal would make the water deeper, or leave it with no sounding.
import ./grid { Cell }
import ./state { State }
import ./supersession { Finding, Verdict, judge }
import ./survey { Name, Survey }

// What a reviewer is thinking of doing.
pub type Proposal = commit(Name) | withdraw(Name)

// The survey that would begin to count, and the one that would stop. A replacement has both.
pub data Change { added: Frozen<Survey>? = none, removed: Frozen<Survey>? = none }

pub fn change_for(state: State, proposal: Proposal) -> Change {
  match proposal {
    :commit(name) => {
      added = state.pending_entry(name).survey
      Change { added, removed: state.replaced_entry(added.header, added.replaces)?.survey }
    }
    :withdraw(name) => Change { removed: state.committed_entry(name).survey }
  }
}

// A cell's least depth without the change, and with it. `after` is none if no sounding is left.
pub data Deepening { before: Finding, after: Finding? }

fn findings_after(added: Finding?, removed: Name?, findings: [Finding]) -> List<Finding> {
  var kept = findings.filter(finding => finding.survey.name != removed)
  if added is some(finding) { kept.push(finding) }
  kept
}

// A cell that had no sounding at all doesn't get deeper, since no depth was known.
fn deepening_by(added: Finding?, removed: Name?, findings: [Finding]) -> Deepening? {
  spec least_after = judge(findings_after(added, removed, findings)).least()

  // **Review.** It's listed exactly when the change makes the least depth greater, or leaves none.
  claim (result is not none)
    == (judge(findings).least() is some(was)
      and if least_after is some(now) { now.sounding.depth > was.sounding.depth })

  claim if result is some(listed) {
    judge(findings).least() == listed.before and least_after == listed.after
  }

  // So if it isn't listed, no shallow point that counted has been lost.
  claim if result is none {
    every finding in findings {
      if supersession.counts(finding, findings) {
        least_after is some(now) and now.sounding.depth <= finding.sounding.depth
      }
    }
  }

  before = try judge(findings).least()
  after = judge(findings_after(added, removed, findings)).least()
  if after is some(now) and now.sounding.depth <= before.sounding.depth { return none }
  Deepening { before, after }
}

pub fn deepening_at(state: State, change: Change, cell: Cell) -> Deepening? {
  added = finding_in(change.added, cell)
  removed = finding_in(change.removed, cell)?.survey.name
  if added is none and removed is none { return none }
  deepening_by(added, removed, state.findings(cell))
}

fn finding_in(survey: Frozen<Survey>?, cell: Cell) -> Finding? {
  supersession.finding_in((try survey).value, cell)
}

// Returns them from west to east, and then from south to north.
pub fn deepened_cells(state: State, change: Change) -> List<Cell> {
  claim every cell: Cell {
    result.has(cell) == (deepening_at(state, change, cell) is not none)
  }

  change.sounded_cells().filter(cell => deepening_at(state, change, cell) is not none).sorted()
}

// Returns each cell in which either survey has a sounding, once.
fn Change.sounded_cells(self) -> List<Cell> {
  match (@added, @removed) {
    (some(added), some(removed)) => added.soundings.keys()
      + removed.soundings.keys().filter(cell => not added.soundings.has(cell))
    (some(only), none) | (none, some(only)) => only.soundings.keys()
    (none, none) => []
  }
}

// Counts those of the cells that would be left with no sounding.
pub fn count_lost(state: State, change: Change, cells: [Cell]) -> Int {
  cells.count(cell => deepening_at(state, change, cell) is some(it) and it.after is none)
}

// Whether a review says the right thing of a cell that has these verdicts before and after a
// commit.
spec fn is_foretold(listed: Deepening?, was: Verdict, now: Verdict) -> Bool {
  if listed is some(deepening) {
    was.least()?.sounding.depth == deepening.before.sounding.depth
      and now.least()?.sounding.depth == deepening.after?.sounding.depth
      and if deepening.after is some(after) {
        after.sounding.depth > deepening.before.sounding.depth
      }
  } else {
    if was.least() is some(before) {
      now.least() is some(after) and after.sounding.depth <= before.sounding.depth
    }
  }
}

// **Reviews.** Whatever happens between a review and a commit that's accepted with its revision,
// the commit deepens just the cells that the review listed, from and to the depths that it gave.
pub proof fn review_foretells_commit(
  reviewed: State,
  before: State,
  after: State,
  name: Name,
  cell: Cell,
  was: Verdict,
  now: Verdict,
) {
  require before.follows(reviewed)
  require before.may_commit(name, reviewed.revision), after.is_commit_of(before, name)
  require before.agrees_with(was, cell), after.agrees_with(now, cell)

  claim reviewed.pending.row(name) is some(entry)
    and is_foretold(deepening_at(reviewed, Change { added: entry.survey }, cell), was, now)

  entry = reviewed.pending.row(name) else return
  survey = entry.survey.value
  prove every finding: Finding {
    after.has_found(finding, cell)
      == (before.has_found(finding, cell) or supersession.is_from(finding, survey, cell))
  }

  added = supersession.finding_in(survey, cell) else {
    prove every finding: Finding { after.counts(finding, cell) == before.counts(finding, cell) }
    return
  }

  // The survey has a sounding here, so nothing else that has one was committed in between.
  prove every finding: Finding {
    before.has_found(finding, cell) == reviewed.has_found(finding, cell)
  }

  findings = reviewed.findings(cell)
  has_least_of(before, cell, was, findings)
  has_least_of(after, cell, now, findings + [added])
}

// A cell's least depth is that of its findings, in whatever order they're listed.
proof fn has_least_of(state: State, cell: Cell, verdict: Verdict, findings: [Finding]) {
  require state.agrees_with(verdict, cell)
  require every finding: Finding { findings.has(finding) == state.has_found(finding, cell) }

  claim judge(findings).least()?.sounding.depth == verdict.least()?.sounding.depth

  prove every name: Name {
    if state.committed(name) is some(entry) and entry.survey.surveys(cell) {
      supersession.finding_in(entry.survey.value, cell) is some(finding)
        and state.has_found(finding, cell)
        and findings.has(finding)
    }
  }

  prove every finding in findings {
    supersession.counts(finding, findings) == state.counts(finding, cell)
  }
}
