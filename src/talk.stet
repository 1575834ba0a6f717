// Handles one connection. Each request gets any number of rows, and then one line that begins with
// OK or ERR. A write gets its OK only once it's safely on disk.
import backoff { Backoff }
import cores
import error
import net
import tasks
import server/auth_throttle
import server/config
import server/listener { Connection }
import server/rules
import server/saved_state
import ./corridor { Corridor }
import ./cursor { Cursor }
import ./grid { Cell }
import ./load { Load }
import ./protocol { Request, RowCount }
import ./rejection { Rejection }
import ./review { Report }
import ./review/change { Proposal, change_for }
import ./rows
import ./state { database, State }
import ./summary
import ./survey { Name }

const max_line_size = 64 << 10

// A long reply is sent in pieces of about this size, so that it fits in a connection's memory.
const piece_size = 16 << 10

// A client that has left can look like one that's waiting, so a fetch answers once it has left out
// this many cells.
const max_left_out = 1_000_000

pub const options: listener.Options = listener.Options {
  idle_timeout: 10m,
  request_read_timeout: 1m,
  shutdown_timeout: 10s,
  queues_new_callers: false,  // Or a newcomer waits 5 s behind a FETCH that passes deep water.
  files_per_connection: 0,
  memory_per_connection: 1 << 20,  // The widest corridor's cursor takes about this much.
}

type Session { user: Text? = none, load: Load = :closed, cursor: Cursor? = none }

pub fn handle_connection(edit connection: Connection, tokens: config.Tokens) {
  // A connection isn't signed in until one of its tokens has been accepted.
  claim before Session.respond(session, _, _, _) {
    session.user is none or auth_throttle.verify_token_text returned :valid(_)
  }

  var session = Session {}
  loop {
    connection.mark_idle()
    line = connection.read_line(max_line_size)
    session.respond(edit connection, protocol.parse(line), tokens) catch Rejection(reason) {
      session.load.spoil()
      session.cursor = none  // Its rows could be taken for the answer to the refused request.
      connection.send("ERR {reason.name} {reason.explanation}\n")
      if reason.ends_connection() { return }
    }
  }
}

pub fn send_goodbye(socket: net.Conn, reason: listener.EndReason) {
  match reason {
    :full => _ = Net.write(socket, "ERR busy the server has no room for this connection\n")
    :too_long => _ = Net.write(socket, "ERR too_long a line may have {max_line_size} bytes\n")
    :draining | :idle | :stopped(_) | :closed | :aborted => {}
  }
}

fn Session.respond(
  edit self,
  edit connection: Connection,
  request: Request,
  tokens: config.Tokens,
) {
  // Nothing is saved or reviewed for a client that hasn't signed in.
  claim before save(_) { old @user is not none }
  claim before Session.open_review(_, _, _) { old @user is not none }
  claim never uses saved_state.Database.change except [save]

  if @user is none and not request.is_public() { fail Rejection.sign_in }
  match request {
    :auth(token) => {
      :valid(user) =
        auth_throttle.verify_token_text(connection.socket, token, tokens) else fail Rejection.denied
      @user = user
      connection.send("OK\n")
    }
    :begin(header, replaces) => {
      snapshot = database.state()
      snapshot.check_name_is_free(header.name)
      _ = snapshot.replaced_entry(header, replaces)
      @load.begin(header, replaces, Clock.now())
      connection.send("OK\n")
    }
    :cover(block) => {
      @load.survey().add_coverage(block)
      connection.send("OK\n")
    }
    :sound(readings) => {
      edit survey = @load.survey()
      for (position, reading) in readings { survey.add_sounding(position, reading) }

      connection.send("OK\n")
    }
    :submit => {
      survey = Frozen.of(@load.finish())
      revision = save(state => state.submit(survey))
      @log("submitted", survey.header.name, revision)
      connection.send(rows.submit_ok(revision, survey.value))
    }
    :rollback => {
      @load.roll_back()
      connection.send("OK\n")
    }
    :review(proposal) => @open_review(edit connection, proposal)
    :commit(name, reviewed) => {
      (replaced, revision) =
        save(state => (state.pending_entry(name).survey.replaces, state.commit(name, reviewed)))
      @log("committed", name, revision)
      if replaced is some(withdrawn) { @log("withdrew", withdrawn, revision) }
      connection.send(rows.ok(revision))
    }
    :discard(name) => {
      revision = save(state => state.discard(name))
      @log("discarded", name, revision)
      connection.send(rows.ok(revision))
    }
    :withdraw(name, reviewed) => {
      revision = save(state => state.withdraw(name, reviewed))
      @log("withdrew", name, revision)
      connection.send(rows.ok(revision))
    }
    :surveys => {
      wait_for_earlier_changes()
      list_surveys(edit connection, database.state())
    }
    :cell(point) => explain_cell(edit connection, public_state(), point.cell())
    :least(corridor) => find_least(edit connection, public_state(), corridor)
    :route(corridor, needs) => {
      snapshot = database.state()
      @cursor = Cursor.along(snapshot, corridor, needs)
      connection.send(rows.ok(snapshot.revision))
    }
    :fetch(count) => @fetch(edit connection, count)
  }
}

// A query may wait a long time for its turn or its client, and mustn't keep a discarded survey.
fn public_state() -> State { database.state().without_pending() }

fn Session.log(self, action: Literal, name: Name, revision: Int) {
  user = @user else panic("a change needs a sign-in")
  Log.line("revision {revision}: {user} {action} {name}")
}

fn Session.open_review(edit self, edit connection: Connection, proposal: Proposal) {
  // The revision that's sent has to be the one that was reviewed, though others may commit
  // meanwhile.
  claim saved_state.Database.state.calls.size <= 1

  // The cursor's cells are those that the change deepens in the state that it's given.
  claim before Cursor.of_review(state, listing) {
    any Report.new(reviewed, _) returned made {
      identical(reviewed, state) and identical(made.listing, listing)
    }
  }

  snapshot = database.state()
  change = change_for(snapshot.value, proposal)
  connection.flush()
  report = cores.compute(() => Report(snapshot.value, change)) else fail listener.EndReason.aborted
  connection.send(rows.review_ok(snapshot.revision, report))
  @cursor = Cursor.of_review(snapshot, report.listing)
}

fn Session.fetch(edit self, edit connection: Connection, count: RowCount) {
  // However long its route is, a fetch soon gives its connection back.
  claim Cursor.advance.calls.size <= count + max_left_out

  edit cursor = @cursor else fail Rejection.no_cursor
  var piece = "", given = 0, left_out = 0
  while given < count and left_out < max_left_out {
    invariant Cursor.advance.calls.size == given + left_out

    match cursor.advance() {
      :row(row) => {
        piece.add(row)
        given += 1
      }
      :left_out => {
        left_out += 1
        connection.flush()  // The next row may be far off, and earlier replies mustn't wait for it.
      }
      :end => {
        @cursor = none
        return connection.send("{piece}OK end\n")
      }
    }

    if piece.size >= piece_size { connection.send(replace(edit piece, "")) }
    if not tasks.yield_now() { fail listener.EndReason.aborted }
  }

  connection.send("{piece}OK more\n")
}

fn list_surveys(edit connection: Connection, state: State) {
  state.visit_surveys(standing => connection.send(rows.survey_row(standing)))
  connection.send(rows.ok(state.revision))
}

fn explain_cell(edit connection: Connection, state: State, cell: Cell) {
  claim before rows.cell_row(shown, verdict) { shown == cell and state.agrees_with(verdict, cell) }

  connection.send(rows.cell_row(cell, state.verdict(cell)))
  for row in rows.finding_rows(state.findings(cell)) { connection.send(row) }

  for finding in state.withdrawn_findings(cell) { connection.send(rows.withdrawn_row(finding)) }

  connection.send(rows.ok(state.revision))
}

fn find_least(edit connection: Connection, state: State, corridor: Corridor) {
  connection.flush()
  found =
    cores.compute(() => summary.summarize(state, corridor)) else fail listener.EndReason.aborted
  if found.shallowest is some(shallowest) { connection.send(rows.shallowest_row(shallowest)) }
  connection.send(rows.least_ok(state.revision, found))
}

// A client whose write got no reply has to be shown how it ended. An empty change waits its turn,
// and writes nothing. A full disk refuses even that, but the surveys can still be listed then.
//
// The store may give any change some of its log to rewrite, which can run out of memory. That has
// to stop just the attempt, and not the connection. The store puts the rewrite off after two stops.
fn wait_for_earlier_changes() {
  var retries = Backoff(max_attempts: 10, first_delay: 10ms)
  loop {
    tasks.isolated(() => {
      _ = save(state => state.revision) catch :not_saved {}
    }) catch tasks.StopReport(stop) {
      if stop.reason is :memory and retries.wait() { continue }
      fail listener.EndReason.stopped(stop.reason)
    }

    return
  }
}

// Runs `apply` as one change, and returns its result once that's on disk.
fn save<T: Copy + Owned>(apply: pure fn(edit State) -> T fails Rejection uses nothing) -> T {
  database.change(rules.no_caller(), (state, _) => apply(edit state)) catch error.Error(failure) {
    Log.line("can't save a change: {failure}")
    fail if failure.had_no_effect() { Rejection.not_saved } else { Rejection.unsure }
  }
}
