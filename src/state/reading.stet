// What the saved surveys say of a cell, and where each survey stands.
part of state

// Whether a survey that was committed hasn't been withdrawn. "Committed" below means that too.
spec fn State.stands(self, entry: Entry) -> Bool {
  @withdrawals.row(entry.survey.header.name) is none
}

// Whether this is what a committed survey found in the cell.
pub spec fn State.has_found(self, finding: Finding, cell: Cell) -> Bool {
  any name: Name {
    @ever_committed.row(name) is some(entry)
      and @stands(entry)
      and is_from(finding, entry.survey.value, cell)
  }
}

// Whether a committed survey both covers the cell and has a sounding in it.
pub spec fn State.is_surveyed(self, cell: Cell) -> Bool {
  any name: Name {
    @ever_committed.row(name) is some(entry) and @stands(entry) and entry.survey.surveys(cell)
  }
}

// A finding counts unless a later committed survey, which is at least as good, surveys its cell.
pub spec fn State.counts(self, finding: Finding, cell: Cell) -> Bool {
  @has_found(finding, cell) and every name: Name {
    if @ever_committed.row(name) is some(entry) and @stands(entry) and entry.survey.surveys(cell) {
      entry.survey.header.date <= finding.survey.date
        or entry.survey.header.quality.rank < finding.survey.quality.rank
    }
  }
}

// Whether this is the truth about the cell, going by all of the committed surveys.
pub spec fn State.agrees_with(self, verdict: Verdict, cell: Cell) -> Bool {
  // **Unknown water.** It's unknown unless it has been surveyed.
  (verdict is :surveyed(_)) == @is_surveyed(cell) and match verdict.least() {
    // **Thinning.** Its least depth is a sounding that counts, and none that counts is shallower.
    some(least) => @counts(least, cell) and every other: Finding {
      if @counts(other, cell) { least.sounding.depth <= other.sounding.depth }
    }
    none => every other: Finding { not @has_found(other, cell) }
  }
}

// Returns what each committed survey found in the cell, in the order of their names.
pub fn State.findings(self, cell: Cell) -> List<Finding> {
  // The index hides no committed survey, and nothing else is found.
  claim every name: Name {
    if @ever_committed.row(name) is some(entry)
        and @stands(entry)
        and entry.survey.soundings.has(cell) {
      any finding in result { is_from(finding, entry.survey.value, cell) }
    }
  }

  claim every finding: Finding { result.has(finding) == @has_found(finding, cell) }

  @findings_where(cell, is_withdrawn: false)
}

// Returns what each withdrawn survey found in the cell, in the order of their names.
pub fn State.withdrawn_findings(self, cell: Cell) -> List<Finding> {
  @findings_where(cell, is_withdrawn: true)
}

inline fn State.findings_where(self, cell: Cell, is_withdrawn: Bool) -> List<Finding> {
  @entries_near(cell).filter_map(entry => {
    finding = try supersession.finding_in(entry.survey.value, cell)
    if @withdrawals.has(entry.survey.header.name) == is_withdrawn { finding } else { none }
  })
}

pub fn State.verdict(self, cell: Cell) -> Verdict {
  claim @agrees_with(result, cell)

  findings = @findings(cell)
  proof findings_tell_all(self, cell, findings)
  supersession.judge(findings)
}

pub table Status | label: Str {
  committed      | "COMMITTED"
  pending        | "PENDING"
  withdrawn      | "WITHDRAWN"
}

// `since` is the revision that gave the survey its status.
pub data Standing { survey: Frozen<Survey>, status: Status, since: Int }

// Visits the committed surveys, then the pending ones and then the withdrawn ones, each in the
// order of their names. It makes no list of them, since it has to work when memory is tight.
pub fn State.visit_surveys<E>(self, visit: fn(Standing) fails E) fails E {
  for row in @ever_committed.all() {
    entry = row.value()
    if @withdrawals.has(entry.survey.header.name) { continue }
    visit(Standing { survey: entry.survey, status: :committed, since: entry.revision })
  }

  for row in @pending.all() {
    entry = row.value()
    visit(Standing { survey: entry.survey, status: :pending, since: entry.revision })
  }

  for row in @withdrawals.all() {
    entry = @ever_committed.get(row.key()) else panic("only a committed survey is withdrawn")
    visit(Standing { survey: entry.survey, status: :withdrawn, since: row.value() })
  }
}

// The result shares its committed surveys with this state, so it takes hardly any memory.
pub fn State.without_pending(self) -> State { State { ..copy self, pending: store.Table() } }

pub fn State.pending_entry(self, name: Name) -> Entry {
  @pending.get(name) else fail Rejection.not_pending
}

pub fn State.committed_entry(self, name: Name) -> Entry {
  if @withdrawals.has(name) { fail Rejection.not_committed }
  @ever_committed.get(name) else fail Rejection.not_committed
}

// Returns the entry that a survey with this header would replace, if it names one.
pub fn State.replaced_entry(self, header: Header, replaces: Name?) -> Entry? {
  entry = @committed_entry(try replaces)
  if header.quality.rank < entry.survey.header.quality.rank { fail Rejection.poorer }
  entry
}

pub fn State.check_name_is_free(self, name: Name) {
  if @pending.has(name) or @ever_committed.has(name) { fail Rejection.exists }
}
