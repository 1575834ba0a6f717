// Finds where committing a survey would make the water deeper.
import ./grid { Cell }
import ./state { State }
import ./supersession { Finding, Verdict, judge }
import ./survey { Name, Survey }

// A cell's least depth without the survey, and with it.
pub data Deepening { before: Finding, after: Finding }

// A cell that had no sounding at all doesn't get deeper, since no depth was known.
fn deepening_by(added: Finding, findings: [Finding]) -> Deepening? {
  // **Review.** It's listed exactly when adding the finding makes the least depth greater.
  claim (result is not none)
    == (judge(findings).least() is some(was)
      and judge(findings + [added]).least() is some(now)
      and now.sounding.depth > was.sounding.depth)

  claim if result is some(listed) {
    judge(findings).least() == listed.before and judge(findings + [added]).least() == listed.after
  }

  // So if it isn't listed, no shallow point that counted has been lost.
  claim if result is none {
    every finding in findings {
      if supersession.counts(finding, findings) {
        judge(findings + [added]).least() is some(now)
          and now.sounding.depth <= finding.sounding.depth
      }
    }
  }

  before = try judge(findings).least()
  after = judge(findings + [added]).least() else panic("a cell with a finding has a least depth")
  if after.sounding.depth > before.sounding.depth { Deepening { before, after } } else { none }
}

pub fn deepening_at(state: State, survey: Survey, cell: Cell) -> Deepening? {
  deepening_by(try supersession.finding_in(survey, cell), state.findings(cell))
}

// Returns them from west to east, and then from south to north.
pub fn deepened_cells(state: State, survey: Survey) -> List<Cell> {
  claim every cell: Cell {
    result.has(cell) == (deepening_at(state, survey, cell) is not none)
  }

  survey.soundings.keys().filter(cell => deepening_at(state, survey, cell) is not none).sorted()
}

// Whether a review says the right thing of a cell that has these verdicts before and after a
// commit.
spec fn is_foretold(listed: Deepening?, was: Verdict, now: Verdict) -> Bool {
  if listed is some(deepening) {
    was.least()?.sounding.depth == deepening.before.sounding.depth
      and now.least()?.sounding.depth == deepening.after.sounding.depth
      and deepening.after.sounding.depth > deepening.before.sounding.depth
  } else {
    if was.least() is some(before) {
      now.least() is some(after) and after.sounding.depth <= before.sounding.depth
    }
  }
}

// **Reviews.** Whatever happens between a review and a commit that's accepted with its revision,
// the commit deepens just the cells that the review listed, from and to the depths that it gave.
pub proof fn review_foretells_commit(
  reviewed: State,
  before: State,
  after: State,
  name: Name,
  cell: Cell,
  was: Verdict,
  now: Verdict,
) {
  require before.follows(reviewed)
  require before.may_commit(name, reviewed.revision), after.is_commit_of(before, name)
  require before.agrees_with(was, cell), after.agrees_with(now, cell)

  claim reviewed.pending.row(name) is some(entry)
    and is_foretold(deepening_at(reviewed, entry.survey.value, cell), was, now)

  entry = reviewed.pending.row(name) else return
  survey = entry.survey.value
  prove every finding: Finding {
    after.has_found(finding, cell)
      == (before.has_found(finding, cell) or supersession.is_from(finding, survey, cell))
  }

  added = supersession.finding_in(survey, cell) else {
    prove every finding: Finding { after.counts(finding, cell) == before.counts(finding, cell) }
    return
  }

  // The survey has a sounding here, so nothing else that has one was committed in between.
  prove every finding: Finding {
    before.has_found(finding, cell) == reviewed.has_found(finding, cell)
  }

  findings = reviewed.findings(cell)
  has_least_of(before, cell, was, findings)
  has_least_of(after, cell, now, findings + [added])
}

// A cell's least depth is that of its findings, in whatever order they're listed.
proof fn has_least_of(state: State, cell: Cell, verdict: Verdict, findings: [Finding]) {
  require state.agrees_with(verdict, cell)
  require every finding: Finding { findings.has(finding) == state.has_found(finding, cell) }

  claim judge(findings).least()?.sounding.depth == verdict.least()?.sounding.depth

  prove every name: Name {
    if state.committed(name) is some(entry) and entry.survey.surveys(cell) {
      supersession.finding_in(entry.survey.value, cell) is some(finding)
        and state.has_found(finding, cell)
        and findings.has(finding)
    }
  }

  prove every finding in findings {
    supersession.counts(finding, findings) == state.counts(finding, cell)
  }
}
