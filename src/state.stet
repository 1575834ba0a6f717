// The saved surveys, and the rules that every change to them has to follow.
import server/saved_state
import server/store
import ./grid { Cell }
import ./rejection { Rejection }
import ./supersession { Finding, Verdict, is_from }
import ./survey { Header, Name, Survey }

// `revision` is the database's revision just after the survey was submitted, or else committed.
pub data Entry { survey: Frozen<Survey>, revision: Int }

// A survey is indexed by the tiles that it has soundings in, which are this many cells wide.
const tile_size = 32

pub type Tile = (Int, Int)

fn tile_of(cell: Cell) -> Tile {
  (cell.column.floor_div(tile_size), cell.row.floor_div(tile_size))
}

fn tiles_of(survey: Survey) -> List<Tile> {
  claim every cell, _ in survey.soundings { result.has(tile_of(cell)) }
  claim result.size <= survey.soundings.size
  claim never panics
  claim terminates

  var tiles = Set<Tile>()
  for done, cell in survey.soundings.keys() {
    invariant tiles.size <= done

    tiles.add(tile_of(cell))
  }

  tiles.keys()
}

pub data EntryIndexes { tile: store.Index<Tile> }

pub EntryIndexes is store.Indexes<Name, Entry> {
  fn add_keys(edit self, _name: Name, entry: Entry) {
    claim every key: Tile {
      @tile.has(key) == ((old @tile).has(key) or tiles_of(entry.survey.value).has(key))
    }

    tiles = tiles_of(entry.survey.value)
    for done, tile in tiles {
      invariant every key: Tile {
        @tile.has(key) == ((old @tile).has(key) or tiles[..done].has(key))
      }

      @tile.add(tile)
    }
  }
}

// A survey is one row, so it's saved whole or not at all. A superseded sounding stays in its
// survey, and each query works out what counts.
pub type State {
  // This goes up by one with each change.
  pub readonly revision: Int = 0,
  // Surveys that have been submitted, and don't count yet.
  pub readonly pending: store.Table<Name, Entry> = store.Table(),
  // A survey stays here when it's withdrawn. Moving it would mean writing all of it again, and one
  // change can't write two of the largest.
  pub readonly ever_committed: store.Table<Name, Entry, store.InMemory, EntryIndexes> =
    store.Table(),
  // Those that no longer count, each with the revision that withdrew it.
  pub readonly withdrawals: store.Table<Name, Int> = store.Table(),
}

pub State is store.Tables { ever_committed as "committed" }

pub const database = saved_state.Database<State>.new()

pub fn State.new() -> State { State {} }

pub State is saved_state.Stored {
  fn rules(before: State, after: State, edit tx: saved_state.Tx) {
    are_fixed = after.ever_committed.all_old_rows(before.ever_committed, _ => false)
    kept_are_fixed = tx.keeps_rule("a committed survey is never altered or erased", are_fixed)
    proved require kept_are_fixed

    are_final = after.withdrawals.all_old_rows(before.withdrawals, _ => false)
    kept_are_final = tx.keeps_rule("a withdrawal is never undone", are_final)
    proved require kept_are_final

    if not tx.skips_proof {
      proved require after.follows(before)
      proved require if before.is_valid() { after.is_valid() }
    }
  }
}

// What any number of changes leave true. It's what lets a revision stand for all that a reviewer
// saw: no commit or withdrawal has been undone, and whatever has been saved since has a later
// revision.
pub spec fn State.follows(self, earlier: State) -> Bool {
  earlier.revision <= @revision and every name: Name {
    (identical(@ever_committed.row(name), earlier.ever_committed.row(name))
        or (earlier.ever_committed.row(name) is none
          and @ever_committed.row(name) is some(added)
          and added.revision > earlier.revision))
      and (@withdrawals.row(name) == earlier.withdrawals.row(name)
        or (earlier.withdrawals.row(name) is none
          and @withdrawals.row(name) is some(at)
          and at > earlier.revision))
      and if @pending.row(name) is some(waiting) and waiting.revision <= earlier.revision {
        identical(@pending.row(name), earlier.pending.row(name))
      }
  }
}

// The rules prove it of each change, and so it holds after none or many.
pub proof fn follows_through(first: State, second: State, third: State) {
  claim first.follows(first)
  claim if second.follows(first) and third.follows(second) { third.follows(first) }
}

// Each survey is saved under its own name, and only one that was committed has been withdrawn.
pub spec fn State.is_valid(self) -> Bool {
  every name: Name {
    (if @pending.row(name) is some(waiting) { waiting.survey.header.name == name })
      and if @ever_committed.row(name) is some(entry) {
        entry.survey.header.name == name
      } else {
        @withdrawals.row(name) is none
      }
  }
}

pub proof fn new_state_is_valid() { claim State {}.is_valid() }

// ## Reading

// Whether a survey that was committed hasn't been withdrawn. "Committed" below means that too.
spec fn State.stands(self, entry: Entry) -> Bool {
  @withdrawals.row(entry.survey.header.name) is none
}

// Whether this is what a committed survey found in the cell.
pub spec fn State.has_found(self, finding: Finding, cell: Cell) -> Bool {
  any name: Name {
    @ever_committed.row(name) is some(entry)
      and @stands(entry)
      and is_from(finding, entry.survey.value, cell)
  }
}

// Whether a committed survey both covers the cell and has a sounding in it.
pub spec fn State.is_surveyed(self, cell: Cell) -> Bool {
  any name: Name {
    @ever_committed.row(name) is some(entry) and @stands(entry) and entry.survey.surveys(cell)
  }
}

// A finding counts unless a later committed survey, which is at least as good, surveys its cell.
pub spec fn State.counts(self, finding: Finding, cell: Cell) -> Bool {
  @has_found(finding, cell) and every name: Name {
    if @ever_committed.row(name) is some(entry) and @stands(entry) and entry.survey.surveys(cell) {
      entry.survey.header.date <= finding.survey.date
        or entry.survey.header.quality.rank < finding.survey.quality.rank
    }
  }
}

// Whether this is the truth about the cell, going by all of the committed surveys.
pub spec fn State.agrees_with(self, verdict: Verdict, cell: Cell) -> Bool {
  // **Unknown water.** It's unknown unless it has been surveyed.
  (verdict is :surveyed(_)) == @is_surveyed(cell) and match verdict.least() {
    // **Thinning.** Its least depth is a sounding that counts, and none that counts is shallower.
    some(least) => @counts(least, cell) and every other: Finding {
      if @counts(other, cell) { least.sounding.depth <= other.sounding.depth }
    }
    none => every other: Finding { not @has_found(other, cell) }
  }
}

// Returns what each committed survey found in the cell, in the order of their names.
pub fn State.findings(self, cell: Cell) -> List<Finding> {
  // The index hides no committed survey, and nothing else is found.
  claim every name: Name {
    if @ever_committed.row(name) is some(entry)
        and @stands(entry)
        and entry.survey.soundings.has(cell) {
      any finding in result { is_from(finding, entry.survey.value, cell) }
    }
  }

  claim every finding: Finding { result.has(finding) == @has_found(finding, cell) }

  @entries_near(cell).filter_map(entry => {
    finding = try supersession.finding_in(entry.survey.value, cell)
    if @withdrawals.has(entry.survey.header.name) { none } else { finding }
  })
}

// Returns what each withdrawn survey found in the cell, in the order of their names.
pub fn State.withdrawn_findings(self, cell: Cell) -> List<Finding> {
  @entries_near(cell).filter_map(entry => {
    finding = try supersession.finding_in(entry.survey.value, cell)
    if @withdrawals.has(entry.survey.header.name) { finding } else { none }
  })
}

fn State.entries_near(self, cell: Cell) -> List<Entry> {
  @ever_committed.all_with_key(it => it.tile, tile_of(cell)).values()
}

pub fn State.verdict(self, cell: Cell) -> Verdict {
  claim @agrees_with(result, cell)

  findings = @findings(cell)
  proof findings_tell_all(self, cell, findings)
  supersession.judge(findings)
}

// What counts in a cell, and whether it's surveyed, follow from its findings, in any order.
pub proof fn findings_tell_all(state: State, cell: Cell, findings: [Finding]) {
  require every finding: Finding { findings.has(finding) == state.has_found(finding, cell) }

  claim state.is_surveyed(cell) == any finding in findings { finding.is_covered }
  claim every finding in findings {
    supersession.counts(finding, findings) == state.counts(finding, cell)
  }

  prove every finding in findings {
    any name: Name {
      state.ever_committed.row(name) is some(entry)
        and state.stands(entry)
        and entry.survey.header == finding.survey
        and entry.survey.surveys(cell) == finding.is_covered
    }
  }

  prove every name: Name {
    if state.ever_committed.row(name) is some(entry)
        and state.stands(entry)
        and entry.survey.surveys(cell) {
      supersession.finding_in(entry.survey.value, cell) is some(finding)
        and state.has_found(finding, cell)
        and findings.has(finding)
    }
  }
}

pub table Status | label: Str {
  committed      | "COMMITTED"
  pending        | "PENDING"
  withdrawn      | "WITHDRAWN"
}

// `since` is the revision that gave the survey its status.
pub data Standing { survey: Frozen<Survey>, status: Status, since: Int }

// Visits the committed surveys, then the pending ones and then the withdrawn ones, each in the
// order of their names. It makes no list of them, since it has to work when memory is tight.
pub fn State.visit_surveys<E>(self, visit: fn(Standing) fails E) fails E {
  for row in @ever_committed.all() {
    entry = row.value()
    if @withdrawals.has(entry.survey.header.name) { continue }
    visit(Standing { survey: entry.survey, status: :committed, since: entry.revision })
  }

  for row in @pending.all() {
    entry = row.value()
    visit(Standing { survey: entry.survey, status: :pending, since: entry.revision })
  }

  for row in @withdrawals.all() {
    entry = @ever_committed.get(row.key()) else panic("only a committed survey is withdrawn")
    visit(Standing { survey: entry.survey, status: :withdrawn, since: row.value() })
  }
}

// The result shares its committed surveys with this state, so it takes hardly any memory.
pub fn State.without_pending(self) -> State { State { ..copy self, pending: store.Table() } }

pub fn State.pending_entry(self, name: Name) -> Entry {
  @pending.get(name) else fail Rejection.not_pending
}

pub fn State.committed_entry(self, name: Name) -> Entry {
  if @withdrawals.has(name) { fail Rejection.not_committed }
  @ever_committed.get(name) else fail Rejection.not_committed
}

// Returns the entry that a survey with this header would replace, if it names one.
pub fn State.replaced_entry(self, header: Header, replaces: Name?) -> Entry? {
  entry = @committed_entry(try replaces)
  if header.quality.rank < entry.survey.header.quality.rank { fail Rejection.poorer }
  entry
}

pub fn State.check_name_is_free(self, name: Name) {
  if @pending.has(name) or @ever_committed.has(name) { fail Rejection.exists }
}

// Whether a review at that revision was of this very entry, and nothing that its survey overlaps
// has been committed or withdrawn since.
pub spec fn State.is_unchanged_since(self, entry: Entry, reviewed: Int) -> Bool {
  entry.revision <= reviewed <= @revision and every name: Name {
    if @ever_committed.row(name) is some(other)
        and (other.revision > reviewed
          or (@withdrawals.row(other.survey.header.name) is some(at) and at > reviewed)) {
      every cell, _ in other.survey.soundings { not entry.survey.soundings.has(cell) }
    }
  }
}

// A replacement also has to be allowed to withdraw its survey, and be no poorer than that.
pub spec fn State.may_commit(self, name: Name, reviewed: Int) -> Bool {
  @pending.row(name) is some(waiting)
    and @is_unchanged_since(waiting, reviewed)
    and if waiting.survey.replaces is some(replaced) {
      @may_withdraw(replaced, reviewed)
        and @ever_committed.row(replaced) is some(entry)
        and waiting.survey.header.quality.rank >= entry.survey.header.quality.rank
    }
}

pub spec fn State.may_withdraw(self, name: Name, reviewed: Int) -> Bool {
  @ever_committed.row(name) is some(entry)
    and @withdrawals.row(name) is none
    and @is_unchanged_since(entry, reviewed)
}

// Whether a review at that revision was of this very survey, and would list the same cells now.
fn State.is_review_current(self, entry: Entry, reviewed: Int) -> Bool {
  entry.revision <= reviewed <= @revision and not @ever_committed.all().values().any(other => {
    @has_changed_since(other, reviewed) and other.survey.overlaps(entry.survey.value)
  })
}

// Whether it was committed or withdrawn after that revision.
fn State.has_changed_since(self, entry: Entry, revision: Int) -> Bool {
  entry.revision > revision
    or (@withdrawals.get(entry.survey.header.name) is some(at) and at > revision)
}

// ## Changes, which each return the new revision

pub fn State.submit(edit self, survey: Frozen<Survey>) -> Int {
  spec name = survey.header.name

  // Only a name that's taken is refused.
  claim fails
    == ((old @pending).row(name) is not none or (old @ever_committed).row(name) is not none)

  // The whole survey is pending, under the new revision, and nothing else changes.
  claim if succeeds {
    result == @revision == old @revision + 1
      and identical(@pending.row(name), some(Entry { survey, revision: result }))
      and @pending.differs_only_at(old @pending, name)
  }

  claim identical(@ever_committed, old @ever_committed)
  claim identical(@withdrawals, old @withdrawals)

  @check_name_is_free(survey.header.name)
  @revision += 1
  @pending.insert(survey.header.name, Entry { survey, revision: @revision })
  @revision
}

// `reviewed` is the revision at which the caller reviewed or submitted the survey.
pub fn State.commit(edit self, name: Name, reviewed: Int) -> Int {
  claim succeeds == (old self).may_commit(name, reviewed)
  claim if succeeds { @is_commit_of(old self, name) and result == @revision }

  entry = @pending_entry(name)
  replaced = @replaced_entry(entry.survey.header, entry.survey.replaces)
  if not @is_review_current(entry, reviewed) { fail Rejection.stale }
  if replaced is some(other) and not @is_review_current(other, reviewed) { fail Rejection.stale }

  @revision += 1
  @pending.remove(name)
  @ever_committed.insert(name, Entry { survey: entry.survey, revision: @revision })
  if entry.survey.replaces is some(withdrawn) { @withdrawals.insert(withdrawn, @revision) }
  @revision
}

// The whole survey has gone from pending to committed, and any that it replaces has been withdrawn,
// under the new revision. Nothing else has changed.
pub spec fn State.is_commit_of(self, before: State, name: Name) -> Bool {
  @revision == before.revision + 1
    and before.pending.row(name) is some(waiting)
    and before.ever_committed.row(name) is none
    and @pending.row(name) is none
    and @ever_committed.row(name) is some(saved)
    and identical(saved.survey, waiting.survey)
    and saved.revision == @revision
    and @pending.differs_only_at(before.pending, name)
    and @ever_committed.differs_only_at(before.ever_committed, name)
    and match waiting.survey.replaces {
      some(replaced) => @has_just_withdrawn(before, replaced)
      none => identical(@withdrawals, before.withdrawals)
    }
}

// `reviewed` is the revision at which the caller reviewed the withdrawal.
pub fn State.withdraw(edit self, name: Name, reviewed: Int) -> Int {
  claim succeeds == (old self).may_withdraw(name, reviewed)
  claim if succeeds { @is_withdrawal_of(old self, name) and result == @revision }

  if not @is_review_current(@committed_entry(name), reviewed) { fail Rejection.stale }
  @revision += 1
  @withdrawals.insert(name, @revision)
  @revision
}

// The survey has been withdrawn, under the new revision, and nothing else has changed.
pub spec fn State.is_withdrawal_of(self, before: State, name: Name) -> Bool {
  @revision == before.revision + 1
    and @has_just_withdrawn(before, name)
    and identical(@ever_committed, before.ever_committed)
    and identical(@pending, before.pending)
}

spec fn State.has_just_withdrawn(self, before: State, name: Name) -> Bool {
  @withdrawals.row(name) == @revision and @withdrawals.differs_only_at(before.withdrawals, name)
}

pub fn State.discard(edit self, name: Name) -> Int {
  claim fails == ((old @pending).row(name) is none)
  claim if succeeds {
    result == @revision == old @revision + 1
      and @pending.row(name) is none
      and @pending.differs_only_at(old @pending, name)
  }

  claim identical(@ever_committed, old @ever_committed)
  claim identical(@withdrawals, old @withdrawals)

  if not @pending.has(name) { fail Rejection.not_pending }
  @revision += 1
  @pending.remove(name)
  @revision
}

// **Poorer surveys.** After a commit, even of a replacement, a shallow point that a better survey
// found still counts, and so its cell is no deeper than that.
pub proof fn poorer_commit_removes_nothing(
  before: State,
  after: State,
  name: Name,
  reviewed: Int,
  point: Finding,
  cell: Cell,
  now: Verdict,
) {
  require before.is_valid(), before.may_commit(name, reviewed)
  require after.is_commit_of(before, name), after.agrees_with(now, cell)
  require before.counts(point, cell)
  require before.pending.row(name) is some(entry)
    and entry.survey.header.quality.rank < point.survey.quality.rank

  claim after.counts(point, cell)
  claim now.least() is some(least) and least.sounding.depth <= point.sounding.depth
}

// **Withdrawals.** A cell has the depth, and is as well known, as in a database in which nothing
// was ever withdrawn, and only the other surveys were committed.
pub proof fn withdrawn_surveys_leave_no_trace(state: State, clean: State, cell: Cell) {
  require state.is_valid()
  require every name: Name {
    clean.withdrawals.row(name) is none
      and if state.withdrawals.row(name) is none {
        identical(clean.ever_committed.row(name)?.survey, state.ever_committed.row(name)?.survey)
      } else {
        clean.ever_committed.row(name) is none
      }
  }

  claim state.verdict(cell).least()?.sounding.depth == clean.verdict(cell).least()?.sounding.depth
  claim (state.verdict(cell) is :surveyed(_)) == (clean.verdict(cell) is :surveyed(_))

  findings = state.findings(cell)
  findings_tell_all(state, cell, findings)
  findings_tell_all(clean, cell, findings)
}
