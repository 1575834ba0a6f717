// Why a review is still true when its change is accepted. If another survey in one of its cells had
// been committed or withdrawn in between, the change would have been refused as stale.
part of review

// Whether a review says the right thing of a cell that has these verdicts before and after a
// change.
spec fn is_foretold(listed: Deepening?, was: Verdict, now: Verdict) -> Bool {
  if listed is some(deepening) {
    was.least()?.sounding.depth == deepening.before.sounding.depth
      and now.least()?.sounding.depth == deepening.after?.sounding.depth
      and if deepening.after is some(after) {
        after.sounding.depth > deepening.before.sounding.depth
      }
  } else {
    if was.least() is some(before) {
      now.least() is some(after) and after.sounding.depth <= before.sounding.depth
    }
  }
}

// Whether the proposal was accepted with that revision, and took one state to the other.
spec fn was_accepted(proposal: Proposal, revision: Int, before: State, after: State) -> Bool {
  match proposal {
    :commit(name) => before.may_commit(name, revision) and after.is_commit_of(before, name)
    :withdraw(name) => before.may_withdraw(name, revision) and after.is_withdrawal_of(before, name)
  }
}

// **Reviews.** Whatever happens between a review and a commit or a withdrawal that's accepted with
// its revision, that deepens or empties just the cells that the review listed, from and to the
// depths that it gave.
pub proof fn review_foretells_change(
  reviewed: State,
  before: State,
  after: State,
  proposal: Proposal,
  cell: Cell,
  was: Verdict,
  now: Verdict,
) {
  require before.is_valid(), before.follows(reviewed)
  require was_accepted(proposal, reviewed.revision, before, after)
  require before.agrees_with(was, cell), after.agrees_with(now, cell)

  claim proposed_change(reviewed, proposal) is some(change)
    and is_foretold(deepening_at(reviewed, change, cell), was, now)

  prove identical(proposed_change(reviewed, proposal), proposed_change(before, proposal))

  change = proposed_change(reviewed, proposal) else return
  changes_only_its_findings(before, after, proposal, reviewed.revision, change, cell)

  if not change.sounds(cell) {
    has_least_of(before, cell, was, before.findings(cell))
    has_least_of(after, cell, now, before.findings(cell))
    return
  }

  // One of its surveys has a sounding here, so no other that has one was committed or withdrawn in
  // between.
  prove every finding: Finding {
    before.has_found(finding, cell) == reviewed.has_found(finding, cell)
  }

  findings = reviewed.findings(cell)
  has_least_of(before, cell, was, findings)
  has_least_of(after, cell, now, change.effect_on(cell).applied_to(findings))
}

// Whether everything that counts in the cell, and so the depth that's given, is deeper than this.
spec fn hides(state: State, cell: Cell, sounding: Sounding) -> Bool {
  every finding: Finding {
    if state.counts(finding, cell) { sounding.depth < finding.sounding.depth }
  }
}

// **Hidden soundings.** Whatever happens between a review and a commit that's accepted with its
// revision, the review counted just the cells that are then deeper than the survey's own sounding.
pub proof fn review_counts_hidden_soundings(
  reviewed: State,
  before: State,
  after: State,
  name: Name,
  change: Change,
) {
  require before.is_valid(), before.follows(reviewed)
  require was_accepted(:commit(name), reviewed.revision, before, after)
  require identical(proposed_change(reviewed, :commit(name)), some(change))

  claim after.ever_committed.row(name) is some(entry)
    and count_hidden(reviewed, change)
      == entry.survey.soundings.count((cell, sounding) => hides(after, cell, sounding))

  survey = change.added else return
  prove every cell, sounding in survey.soundings {
    would_hide(reviewed, change, cell, sounding) == hides(after, cell, sounding)
  } by {
    foretells_hiding(reviewed, before, after, name, change, cell, sounding)
  }
}

proof fn foretells_hiding(
  reviewed: State,
  before: State,
  after: State,
  name: Name,
  change: Change,
  cell: Cell,
  sounding: Sounding,
) {
  require before.is_valid(), before.follows(reviewed)
  require was_accepted(:commit(name), reviewed.revision, before, after)
  require identical(proposed_change(before, :commit(name)), some(change)), change.sounds(cell)

  claim would_hide(reviewed, change, cell, sounding) == hides(after, cell, sounding)

  changes_only_its_findings(before, after, :commit(name), reviewed.revision, change, cell)

  // The commit wasn't stale, so the cell's findings are still those that were reviewed.
  prove every finding: Finding {
    before.has_found(finding, cell) == reviewed.has_found(finding, cell)
  }

  // Each survey that could supersede a finding has one of its own.
  prove every other: Name {
    if after.ever_committed.row(other) is some(entry) and entry.survey.surveys(cell) {
      supersession.finding_in(entry.survey.value, cell) is some(finding)
        and (after.has_found(finding, cell) or after.withdrawals.has(entry.survey.header.name))
    }
  }

  prove every finding: Finding {
    would_count(reviewed, change, finding, cell) == after.counts(finding, cell)
  }
}

proof fn changes_only_its_findings(
  before: State,
  after: State,
  proposal: Proposal,
  revision: Int,
  change: Change,
  cell: Cell,
) {
  require before.is_valid(), was_accepted(proposal, revision, before, after)
  require identical(proposed_change(before, proposal), some(change))

  spec effect = change.effect_on(cell)
  claim every finding: Finding {
    after.has_found(finding, cell)
      == ((before.has_found(finding, cell) and finding.survey.name != effect.removed)
        or finding == effect.added)
  }
}

// A cell's least depth is that of its findings, in whatever order they're listed.
proof fn has_least_of(state: State, cell: Cell, verdict: Verdict, findings: [Finding]) {
  require state.agrees_with(verdict, cell)
  require every finding: Finding { findings.has(finding) == state.has_found(finding, cell) }

  claim judge(findings).least()?.sounding.depth == verdict.least()?.sounding.depth

  findings_tell_all(state, cell, findings)
}
