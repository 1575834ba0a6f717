// The transaction in which one connection loads a survey. Nothing is saved until it's submitted.
import time
import ./rejection { Rejection }
import ./survey { Header, Name, Survey }

// How far the first time zone to begin a day is ahead of UTC.
const earliest_time_zone = 14h

pub type Load = closed | open(Survey) | spoiled

pub fn Load.begin(edit self, header: Header, replaces: Name?, now: Moment) {
  // The survey has the date, quality and offset that were given, and nothing from an earlier load.
  claim if succeeds { self is :open(survey) and survey.is_blank(header, replaces) }

  if self is not :closed { fail Rejection.loading }

  // A survey with a mistyped year would supersede every true one until then.
  if header.date > time.date(now + earliest_time_zone) { fail Rejection.future }
  self = :open(Survey(header, replaces))
}

pub fn Load.survey(edit self) -> edit Survey fails Rejection {
  match edit self {
    :closed => fail Rejection.no_load
    :spoiled => fail Rejection.spoiled
    :open(survey) => survey
  }
}

// Call this whenever a request is refused. A client that sends ahead of its replies could otherwise
// submit a survey that's missing its shallowest sounding.
pub fn Load.spoil(edit self) {
  claim self is not :open(_)

  if self is :open(_) { self = :spoiled }
}

// Ends the load, even if it was spoiled, and returns its survey.
pub fn Load.finish(edit self) -> Survey {
  claim succeeds == (old self is :open(survey) and not survey.soundings.is_empty())
  claim if succeeds { old self is :open(survey) and identical(result, survey) }
  claim self is :closed

  match replace(edit self, :closed) {
    :closed => fail Rejection.no_load
    :spoiled => fail Rejection.spoiled
    :open(survey) => if survey.soundings.is_empty() { fail Rejection.no_soundings } else { survey }
  }
}

pub fn Load.roll_back(edit self) {
  if self is :closed { fail Rejection.no_load }
  self = :closed
}
