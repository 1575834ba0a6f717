// Why a request was refused. The client gets "ERR", the case's name and its explanation.
pub table Rejection | explanation: Str {
  command           | "there's no such command"
  arguments         | "the command has the wrong number of arguments"
  denied            | "the token isn't accepted"
  sign_in           | "this command needs AUTH first"
  bad_name          | "a name is 1 to 64 lower-case letters, digits, dots, hyphens and underscores"
  bad_date          | "a date is written YYYY-MM-DD"
  bad_quality       | "a quality is A1, A2, B, C or D"
  bad_position      | "a coordinate is in meters, to the centimeter, and within 10000000 of 0"
  bad_depth         | "a depth or an offset is in meters, to the centimeter, and within 12000 of 0"
  bad_block         | "coverage is WEST SOUTH EAST NORTH, in multiples of 10 meters, and can't be empty"
  bad_width         | "a half width is in meters, to the centimeter, from 0 to 10000"
  bad_count         | "a fetch is for 1 to 10000 rows"
  bad_revision      | "a revision is the number that SUBMIT or REVIEW gave"
  too_many_cells    | "a survey may cover 1000000 cells, and have soundings in as many"
  too_large         | "the corridor may have over 20000000 cells, so split it or use ROUTE"
  no_soundings      | "the survey has no soundings"
  future            | "the survey's date hasn't come yet"
  exists            | "a survey already has that name"
  not_pending       | "no survey of that name is waiting to be committed"
  not_committed     | "no survey of that name is committed, or it has been withdrawn"
  poorer            | "a replacement's quality can't be poorer than that of the survey it replaces"
  stale             | "that revision is out of date for this survey, so REVIEW it"
  loading           | "a load is open, so SUBMIT or ROLLBACK first"
  no_load           | "no load is open, so BEGIN first"
  spoiled           | "a request was refused during this load, so it can't be submitted"
  no_cursor         | "no cursor is open"
  not_saved         | "the change couldn't be saved, and nothing was done"
  unsure            | "the change may or may not have been saved, so check SURVEYS"
}

// The client may be speaking another protocol or guessing tokens, so its later lines mustn't run.
pub fn Rejection.ends_connection(self) -> Bool { self is :command | :denied }
