// The saved surveys, and the rules that every change to them has to follow.
part state/changes, state/reading, state/tiles, proofs/state

import server/saved_state
import server/store
import ./grid { Cell }
import ./rejection { Rejection }
import ./supersession { Finding, Verdict, is_from }
import ./survey { Header, Name, Survey }

// `revision` is the database's revision just after the survey was submitted, or else committed.
pub data Entry { survey: Frozen<Survey>, revision: Int }

// A survey is one row, so it's saved whole or not at all. A superseded sounding stays in its
// survey, and each query works out what counts.
pub type State {
  // This goes up by one with each change.
  pub readonly revision: Int = 0,
  // Surveys that have been submitted, and don't count yet.
  pub readonly pending: store.Table<Name, Entry> = store.Table(),
  // A survey stays here when it's withdrawn. Moving it would mean writing all of it again, and one
  // change can't write two of the largest.
  pub readonly ever_committed: store.Table<Name, Entry, store.InMemory, EntryIndexes> =
    store.Table(),
  // Those that no longer count, each with the revision that withdrew it.
  pub readonly withdrawals: store.Table<Name, Int> = store.Table(),
}

pub State is store.Tables { ever_committed as "committed" }

pub const database = saved_state.Database<State>.new()

pub fn State.new() -> State { State {} }

pub State is saved_state.Stored {
  fn rules(before: State, after: State, edit tx: saved_state.Tx) {
    are_fixed = after.ever_committed.all_old_rows(before.ever_committed, _ => false)
    kept_are_fixed = tx.keeps_rule("a committed survey is never altered or erased", are_fixed)
    proved require kept_are_fixed

    are_final = after.withdrawals.all_old_rows(before.withdrawals, _ => false)
    kept_are_final = tx.keeps_rule("a withdrawal is never undone", are_final)
    proved require kept_are_final

    if not tx.skips_proof {
      proved require after.follows(before)
      proved require if before.is_valid() { after.is_valid() }
    }
  }
}

// What any number of changes leave true. It's what lets a revision stand for all that a reviewer
// saw: no commit or withdrawal has been undone, and whatever has been saved since has a later
// revision.
pub spec fn State.follows(self, earlier: State) -> Bool {
  earlier.revision <= @revision and every name: Name {
    (identical(@ever_committed.row(name), earlier.ever_committed.row(name))
        or (earlier.ever_committed.row(name) is none
          and @ever_committed.row(name) is some(added)
          and added.revision > earlier.revision))
      and (@withdrawals.row(name) == earlier.withdrawals.row(name)
        or (earlier.withdrawals.row(name) is none
          and @withdrawals.row(name) is some(at)
          and at > earlier.revision))
      and if @pending.row(name) is some(waiting) and waiting.revision <= earlier.revision {
        identical(@pending.row(name), earlier.pending.row(name))
      }
  }
}

// Each survey is saved under its own name, and only one that was committed has been withdrawn.
pub spec fn State.is_valid(self) -> Bool {
  every name: Name {
    (if @pending.row(name) is some(waiting) { waiting.survey.header.name == name })
      and if @ever_committed.row(name) is some(entry) {
        entry.survey.header.name == name
      } else {
        @withdrawals.row(name) is none
      }
  }
}
