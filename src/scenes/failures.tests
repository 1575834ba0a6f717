// Changes that meet a bad disk, a crash or a client that leaves.
import server/scenarios { checkpoint, close, power_loss, set_disk_fault, start, wait, write_bytes }
import ./helpers { commit, load, send, send_all, submit, with_server }

with scenarios

test "a survey that can't be saved isn't listed" {
  with_server(() => {
    set_disk_fault(:full)
    load("ann", "bar 2020-05-01 B 0", ["SOUND 1 1 5"])
    expect send("ann", "SUBMIT") == "ERR not_saved"
    expect send("bo", "SURVEYS") == "OK revision=0"
  })
}

test "a survey whose sync fails isn't confirmed, and isn't said to be unsaved" {
  with_server(() => {
    load("ann", "bar 2020-05-01 B 0", ["SOUND 1 1 5"])
    set_disk_fault(:error)
    expect send("ann", "SUBMIT") == "ERR unsure"
  })
}

// ## A fault at each step
// Each of these runs many times, with a crash, a power loss, a full disk or a failed sync at each
// step of one change. The survey has two cells, which are far apart.

const bar_header = "bar 2020-05-01 B 0"
const bar_lines: [Str] = ["COVER 0 0 10 10", "SOUND 1 1 5 9001 1 6"]

// What the server says of the survey and its cells.
fn bar_status(connection: Str) -> List<Text> {
  send_all(connection, ["SURVEYS", "CELL 1 1", "CELL 9001 1"])
}

fn bar_absent(revision: Int) -> List<Text> {
  ok = "OK revision={revision}"
  [ok, "UNKNOWN 0 0", ok, "UNKNOWN 9000 0", ok]
}

fn bar_pending() -> List<Text> {
  [Text("PENDING bar 2020-05-01 B offset=0.00 revision=1")] + bar_absent(1)
}

fn bar_committed() -> List<Text> {
  [
    "COMMITTED bar 2020-05-01 B offset=0.00 revision=2",
    "OK revision=2",
    "DEPTH 0 0 5.00 1.00 1.00 bar 2020-05-01 B",
    "COUNTS 5.00 1.00 1.00 bar 2020-05-01 B covered",
    "OK revision=2",
    "UNKNOWN 9000 0 6.00 9001.00 1.00 bar 2020-05-01 B",
    "COUNTS 6.00 9001.00 1.00 bar 2020-05-01 B spot",
    "OK revision=2",
  ]
}

// Sends the request while things fail, and returns whether it took effect. The reply mustn't say
// otherwise, and nor must the server after another power failure.
fn send_with_faults(request: Str, before: List<Text>, after: List<Text>) -> Bool {
  reply = simulate(() => send("ann", request))

  seen = bar_status("bo")
  if reply.starts_with("OK") {
    expect seen == after
  } else if reply == "ERR not_saved" {
    expect seen == before
  } else {
    expect reply is "" | "ERR unsure"
    expect seen == before or seen == after
  }

  power_loss()
  start([])
  expect bar_status("cy") == seen
  seen == after
}

test "whatever fails, a survey is submitted whole or not at all, and a confirmed one is kept" {
  with_server(() => {
    load("ann", bar_header, bar_lines)
    if not send_with_faults("SUBMIT", before: bar_absent(0), after: bar_pending()) {
      expect submit("cy", bar_header, bar_lines) == 1
    }

    expect send("cy", "COMMIT bar 1") == "OK revision=2"
    expect bar_status("cy") == bar_committed()
  })
}

test "whatever fails, a survey counts whole or not at all, and a confirmed one is kept" {
  with_server(() => {
    _ = submit("ann", bar_header, bar_lines)
    was_saved = send_with_faults("COMMIT bar 1", before: bar_pending(), after: bar_committed())
    expect send("cy", "COMMIT bar 1") == if was_saved { "ERR not_pending" } else { "OK revision=2" }
    expect bar_status("cy") == bar_committed()
  })
}

test "whatever fails, a survey is discarded or kept whole, and a confirmed discard stays" {
  with_server(() => {
    _ = submit("ann", bar_header, bar_lines)
    if send_with_faults("DISCARD bar", before: bar_pending(), after: bar_absent(2)) {
      expect send("cy", "COMMIT bar 1") == "ERR not_pending"
    } else {
      expect send("cy", "COMMIT bar 1") == "OK revision=2"
      expect bar_status("cy") == bar_committed()
    }
  })
}

test "whatever fails, a survey is withdrawn whole or not at all, and a confirmed withdrawal stays" {
  with_server(() => {
    commit(bar_header, bar_lines)
    withdrawn: List<Text> = [
      "WITHDRAWN bar 2020-05-01 B offset=0.00 revision=3",
      "OK revision=3",
      "UNKNOWN 0 0",
      "WITHDRAWN 5.00 1.00 1.00 bar 2020-05-01 B covered",
      "OK revision=3",
      "UNKNOWN 9000 0",
      "WITHDRAWN 6.00 9001.00 1.00 bar 2020-05-01 B spot",
      "OK revision=3",
    ]

    was_saved = send_with_faults("WITHDRAW bar 2", before: bar_committed(), after: withdrawn)
    expect send("cy", "WITHDRAW bar 2")
      == if was_saved { "ERR not_committed" } else { "OK revision=3" }
    expect bar_status("cy") == withdrawn
  })
}

test "whatever fails, a replacement does both or neither, and a confirmed one stays" {
  with_server(() => {
    commit(bar_header, bar_lines)
    _ = submit("ann", "fix 2020-05-01 B 0 REPLACES bar", ["SOUND 2 2 7"])
    waiting: List<Text> = [
      "COMMITTED bar 2020-05-01 B offset=0.00 revision=2",
      "PENDING fix 2020-05-01 B offset=0.00 revision=3 replaces=bar",
      "OK revision=3",
      "DEPTH 0 0 5.00 1.00 1.00 bar 2020-05-01 B",
      "COUNTS 5.00 1.00 1.00 bar 2020-05-01 B covered",
      "OK revision=3",
      "UNKNOWN 9000 0 6.00 9001.00 1.00 bar 2020-05-01 B",
      "COUNTS 6.00 9001.00 1.00 bar 2020-05-01 B spot",
      "OK revision=3",
    ]

    replaced: List<Text> = [
      "COMMITTED fix 2020-05-01 B offset=0.00 revision=4 replaces=bar",
      "WITHDRAWN bar 2020-05-01 B offset=0.00 revision=4",
      "OK revision=4",
      "UNKNOWN 0 0 7.00 2.00 2.00 fix 2020-05-01 B",
      "COUNTS 7.00 2.00 2.00 fix 2020-05-01 B spot",
      "WITHDRAWN 5.00 1.00 1.00 bar 2020-05-01 B covered",
      "OK revision=4",
      "UNKNOWN 9000 0",
      "WITHDRAWN 6.00 9001.00 1.00 bar 2020-05-01 B spot",
      "OK revision=4",
    ]

    was_saved = send_with_faults("COMMIT fix 3", before: waiting, after: replaced)
    expect send("cy", "COMMIT fix 3") == if was_saved { "ERR not_pending" } else { "OK revision=4" }
    expect bar_status("cy") == replaced
  })
}

// ## A client that gives up waiting

// Sends the request to a slow disk, and leaves before the reply.
fn give_up_on(request: Str) {
  set_disk_fault(:slow(1s))
  expect write_bytes("ann", "{request}\n", 200ms).bytes().is_empty()
  close("ann")
}

test "SURVEYS shows a commit whose client gave up waiting for it" {
  with_server(() => {
    _ = submit("ann", bar_header, bar_lines)
    give_up_on("COMMIT bar 1")
    expect bar_status("bo") == bar_committed()
  })
}

test "after any write that got no reply, what SURVEYS says is final" {
  with_server(() => {
    commit("chart 2020-05-01 B 0", ["SOUND 1 1 5"])
    _ = submit("ann", "waiting 2020-05-01 B 0", ["SOUND 1 1 5"])
    load("ann", bar_header, bar_lines)
    give_up_on(each("SUBMIT", "COMMIT waiting 3", "DISCARD waiting", "WITHDRAW chart 3"))
    wait(each(0s, 300ms, 2s))
    listed = send("bo", "SURVEYS")

    if each(false, true) {
      power_loss()
      set_disk_fault(:ok)
      start([])
    } else {
      wait(1m)
    }

    expect send("cy", "SURVEYS") == listed
    expect listed.ends_with("OK revision=4")
  })
}

test "the log has a withdrawal whose client gave up waiting for it" {
  with_server(() => {
    commit(bar_header, bar_lines)
    expect send("ann", "CELL 55 5") == "UNKNOWN 50 0\nOK revision=2"  // This signs her in.
    since = checkpoint()
    give_up_on("WITHDRAW bar 2")
    wait(1m)
    expect since.log_lines().has("revision 3: staff withdrew bar")
  })
}
