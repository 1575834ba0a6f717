// What follows from the state's rules, for any surveys and any number of changes.
part of state

// The rules prove `follows` of each change, and so it holds after none or many.
pub proof fn follows_through(first: State, second: State, third: State) {
  claim first.follows(first)
  claim if second.follows(first) and third.follows(second) { third.follows(first) }
}

pub proof fn new_state_is_valid() { claim State {}.is_valid() }

// What counts in a cell, and whether it's surveyed, follow from its findings, in any order.
pub proof fn findings_tell_all(state: State, cell: Cell, findings: [Finding]) {
  require every finding: Finding { findings.has(finding) == state.has_found(finding, cell) }

  claim state.is_surveyed(cell) == any finding in findings { finding.is_covered }
  claim every finding in findings {
    supersession.counts(finding, findings) == state.counts(finding, cell)
  }

  prove every finding in findings {
    any name: Name {
      state.ever_committed.row(name) is some(entry)
        and state.stands(entry)
        and entry.survey.header == finding.survey
        and entry.survey.surveys(cell) == finding.is_covered
    }
  }

  prove every name: Name {
    if state.ever_committed.row(name) is some(entry)
        and state.stands(entry)
        and entry.survey.surveys(cell) {
      supersession.finding_in(entry.survey.value, cell) is some(finding)
        and state.has_found(finding, cell)
        and findings.has(finding)
    }
  }
}

// **Poorer surveys.** After a commit, even of a replacement, a shallow point that a better survey
// found still counts, and so its cell is no deeper than that.
pub proof fn poorer_commit_removes_nothing(
  before: State,
  after: State,
  name: Name,
  reviewed: Int,
  point: Finding,
  cell: Cell,
  now: Verdict,
) {
  require before.is_valid(), before.may_commit(name, reviewed)
  require after.is_commit_of(before, name), after.agrees_with(now, cell)
  require before.counts(point, cell)
  require before.pending.row(name) is some(entry)
    and entry.survey.header.quality.rank < point.survey.quality.rank

  claim after.counts(point, cell)
  claim now.least() is some(least) and least.sounding.depth <= point.sounding.depth
}

// **Withdrawals.** A cell has the depth, and is as well known, as in a database in which nothing
// was ever withdrawn, and only the other surveys were committed.
pub proof fn withdrawn_surveys_leave_no_trace(state: State, clean: State, cell: Cell) {
  require state.is_valid()
  require every name: Name {
    clean.withdrawals.row(name) is none
      and if state.withdrawals.row(name) is none {
        identical(clean.ever_committed.row(name)?.survey, state.ever_committed.row(name)?.survey)
      } else {
        clean.ever_committed.row(name) is none
      }
  }

  claim state.verdict(cell).least()?.sounding.depth == clean.verdict(cell).least()?.sounding.depth
  claim (state.verdict(cell) is :surveyed(_)) == (clean.verdict(cell) is :surveyed(_))

  findings = state.findings(cell)
  findings_tell_all(state, cell, findings)
  findings_tell_all(clean, cell, findings)
}
