// Finds where committing a survey would make the water deeper.
import ./grid { Cell }
import ./state { State }
import ./supersession { Finding, judge }
import ./survey { Survey }

// A cell's least depth without the survey, and with it.
pub data Deepening { before: Finding, after: Finding }

// A cell that had no sounding at all doesn't get deeper, since no depth was known.
fn deepening_by(added: Finding, findings: [Finding]) -> Deepening? {
  // **Review.** It's listed exactly when adding the finding makes the least depth greater.
  claim (result is not none)
    == (judge(findings).least() is some(was)
      and judge(findings + [added]).least() is some(now)
      and now.sounding.depth > was.sounding.depth)

  // So if it isn't listed, no shallow point that counted has been lost.
  claim if result is none {
    every finding in findings {
      if supersession.counts(finding, findings) {
        judge(findings + [added]).least() is some(now)
          and now.sounding.depth <= finding.sounding.depth
      }
    }
  }

  before = try judge(findings).least()
  after = judge(findings + [added]).least() else panic("a cell with a finding has a least depth")
  if after.sounding.depth > before.sounding.depth { Deepening { before, after } } else { none }
}

pub fn deepening_at(state: State, survey: Survey, cell: Cell) -> Deepening? {
  deepening_by(try supersession.finding_in(survey, cell), state.findings(cell))
}

// Returns them from west to east, and then from south to north.
pub fn deepened_cells(state: State, survey: Survey) -> List<Cell> {
  claim every cell: Cell {
    result.has(cell) == (deepening_at(state, survey, cell) is not none)
  }

  survey.soundings.keys().filter(cell => deepening_at(state, survey, cell) is not none).sorted()
}
