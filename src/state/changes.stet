// The changes that a client can make, which each return the new revision.
part of state

pub fn State.submit(edit self, survey: Frozen<Survey>) -> Int {
  spec name = survey.header.name

  // Only a name that's taken is refused.
  claim fails
    == ((old @pending).row(name) is not none or (old @ever_committed).row(name) is not none)

  // The whole survey is pending, under the new revision, and nothing else changes.
  claim if succeeds {
    result == @revision == old @revision + 1
      and identical(@pending.row(name), some(Entry { survey, revision: result }))
      and @pending.differs_only_at(old @pending, name)
  }

  claim identical(@ever_committed, old @ever_committed)
  claim identical(@withdrawals, old @withdrawals)

  @check_name_is_free(survey.header.name)
  @revision += 1
  @pending.insert(survey.header.name, Entry { survey, revision: @revision })
  @revision
}

// `reviewed` is the revision at which the caller reviewed or submitted the survey.
pub fn State.commit(edit self, name: Name, reviewed: Int) -> Int {
  claim succeeds == (old self).may_commit(name, reviewed)
  claim if succeeds { @is_commit_of(old self, name) and result == @revision }

  entry = @pending_entry(name)
  replaced = @replaced_entry(entry.survey.header, entry.survey.replaces)
  if not @is_review_current(entry, reviewed) { fail Rejection.stale }
  if replaced is some(other) and not @is_review_current(other, reviewed) { fail Rejection.stale }

  @revision += 1
  @pending.remove(name)
  @ever_committed.insert(name, Entry { survey: entry.survey, revision: @revision })
  if entry.survey.replaces is some(withdrawn) { @withdrawals.insert(withdrawn, @revision) }
  @revision
}

// The whole survey has gone from pending to committed, and any that it replaces has been withdrawn,
// under the new revision. Nothing else has changed.
pub spec fn State.is_commit_of(self, before: State, name: Name) -> Bool {
  @revision == before.revision + 1
    and before.pending.row(name) is some(waiting)
    and before.ever_committed.row(name) is none
    and @pending.row(name) is none
    and @ever_committed.row(name) is some(saved)
    and identical(saved.survey, waiting.survey)
    and saved.revision == @revision
    and @pending.differs_only_at(before.pending, name)
    and @ever_committed.differs_only_at(before.ever_committed, name)
    and match waiting.survey.replaces {
      some(replaced) => @has_just_withdrawn(before, replaced)
      none => identical(@withdrawals, before.withdrawals)
    }
}

// `reviewed` is the revision at which the caller reviewed the withdrawal.
pub fn State.withdraw(edit self, name: Name, reviewed: Int) -> Int {
  claim succeeds == (old self).may_withdraw(name, reviewed)
  claim if succeeds { @is_withdrawal_of(old self, name) and result == @revision }

  if not @is_review_current(@committed_entry(name), reviewed) { fail Rejection.stale }
  @revision += 1
  @withdrawals.insert(name, @revision)
  @revision
}

// The survey has been withdrawn, under the new revision, and nothing else has changed.
pub spec fn State.is_withdrawal_of(self, before: State, name: Name) -> Bool {
  @revision == before.revision + 1
    and @has_just_withdrawn(before, name)
    and identical(@ever_committed, before.ever_committed)
    and identical(@pending, before.pending)
}

spec fn State.has_just_withdrawn(self, before: State, name: Name) -> Bool {
  @withdrawals.row(name) == @revision and @withdrawals.differs_only_at(before.withdrawals, name)
}

pub fn State.discard(edit self, name: Name) -> Int {
  claim fails == ((old @pending).row(name) is none)
  claim if succeeds {
    result == @revision == old @revision + 1
      and @pending.row(name) is none
      and @pending.differs_only_at(old @pending, name)
  }

  claim identical(@ever_committed, old @ever_committed)
  claim identical(@withdrawals, old @withdrawals)

  if not @pending.has(name) { fail Rejection.not_pending }
  @revision += 1
  @pending.remove(name)
  @revision
}

// ## When a commit or a withdrawal is allowed

// Whether a review at that revision was of this very entry, and nothing that its survey overlaps
// has been committed or withdrawn since.
pub spec fn State.is_unchanged_since(self, entry: Entry, reviewed: Int) -> Bool {
  entry.revision <= reviewed <= @revision and every name: Name {
    if @ever_committed.row(name) is some(other)
        and (other.revision > reviewed
          or (@withdrawals.row(other.survey.header.name) is some(at) and at > reviewed)) {
      every cell, _ in other.survey.soundings { not entry.survey.soundings.has(cell) }
    }
  }
}

// A replacement also has to be allowed to withdraw its survey, and be no poorer than that.
pub spec fn State.may_commit(self, name: Name, reviewed: Int) -> Bool {
  @pending.row(name) is some(waiting)
    and @is_unchanged_since(waiting, reviewed)
    and if waiting.survey.replaces is some(replaced) {
      @may_withdraw(replaced, reviewed)
        and @ever_committed.row(replaced) is some(entry)
        and waiting.survey.header.quality.rank >= entry.survey.header.quality.rank
    }
}

pub spec fn State.may_withdraw(self, name: Name, reviewed: Int) -> Bool {
  @ever_committed.row(name) is some(entry)
    and @withdrawals.row(name) is none
    and @is_unchanged_since(entry, reviewed)
}

// Whether a review at that revision was of this very survey, and would list the same cells now.
fn State.is_review_current(self, entry: Entry, reviewed: Int) -> Bool {
  entry.revision <= reviewed <= @revision and not @ever_committed.all().values().any(other => {
    @has_changed_since(other, reviewed) and other.survey.overlaps(entry.survey.value)
  })
}

// Whether it was committed or withdrawn after that revision.
fn State.has_changed_since(self, entry: Entry, revision: Int) -> Bool {
  entry.revision > revision
    or (@withdrawals.get(entry.survey.header.name) is some(at) and at > revision)
}
