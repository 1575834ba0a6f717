// The saved surveys, and the rules that every change to them has to follow.
import server/saved_state
import server/store
import ./rejection { Rejection }
import ./survey { Name, Survey }

// `revision` is the database's revision just after the survey was submitted.
pub data Submission { survey: Frozen<Survey>, revision: Int }

pub type State {
  // This goes up by one with each change.
  pub readonly revision: Int = 0,
  // Surveys that have been submitted, and don't count yet.
  pub readonly pending: store.Table<Name, Submission> = store.Table(),
}

pub State is store.Tables

pub const database = saved_state.Database<State>.new()

pub State is saved_state.Stored {
  fn rules(_before: State, _after: State, edit _tx: saved_state.Tx) {}
}

pub fn State.check_name_is_free(self, name: Name) {
  if @pending.has(name) { fail Rejection.exists }
}

// Returns the new revision.
pub fn State.submit(edit self, survey: Frozen<Survey>) -> Int {
  @check_name_is_free(survey.header.name)
  @revision += 1
  @pending.insert(survey.header.name, Submission { survey, revision: @revision })
  @revision
}
