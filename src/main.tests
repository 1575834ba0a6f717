// These tests run the real main on a simulated network, disk and clock, which starts on 2027-03-01.
import tasks
import server/scenarios { checkpoint, close, power_loss, set_disk_fault, start, wait, write_bytes }
import ./rejection { Rejection }
import ./scenes/helpers {
  commit, expect_dialogue, load, revision_in, send, send_all, send_anonymously, submit, token,
  with_server,
}

with scenarios

// ## Loading

test "a submitted survey survives a power failure" {
  with_server(() => {
    requests = [
      "BEGIN bar 2020-05-01 B -1.25",
      "COVER 0 0 30 10",
      "SOUND 1 1 5 2 2 4 45 5 6",
      "SUBMIT",
    ]
    expect send_all("ann", requests)
      == ["OK", "OK", "OK", "OK revision=1 covered=3 sounded=2 surveyed=1"]
    power_loss()
    start([])
    expect send("bo", "SURVEYS")
      == "PENDING bar 2020-05-01 B offset=-1.25 revision=1\nOK revision=1"
  })
}

test "a load that's rolled back or cut off leaves nothing" {
  with_server(() => {
    expect send_all("ann", ["BEGIN bar 2020-05-01 B 0", "ROLLBACK", "SUBMIT", "ROLLBACK"])
      == ["OK", "OK", "ERR no_load", "ERR no_load"]
    load("ann", "bar 2020-05-01 B 0", ["SOUND 1 1 5"])
    _ = write_bytes("ann", "SUBMIT", 1s)
    close("ann")
    expect send("bo", "SURVEYS") == "OK revision=0"
  })
}

// A request that's refused for this reason during a load, when "chart" is a committed survey and
// "waiting" is a pending one. Every reason has to be listed, so that a new one is tried too.
table refused_in_load(reason: Rejection) -> Str? {
  :command              => "SUOND 2 2 4"
  :arguments            => "SOUND 2 2 4 3 3"
  :denied               => "AUTH guess"
  :bad_name             => "REVIEW Waiting"
  :bad_date             => "BEGIN bay 2020-13-01 B 0"
  :bad_quality          => "BEGIN bay 2020-05-01 E 0"
  :bad_position         => "SOUND 2 2 4 3.001 3 4"
  :bad_depth            => "SOUND 2 2 4,5"
  :bad_block            => "COVER 0 0 15 10"
  :bad_width            => "LEAST wide 5 5"
  :bad_count            => "FETCH all"
  :bad_revision         => "COMMIT waiting latest"
  :too_many_cells       => "COVER 0 0 10010 10000"
  :too_large            => "LEAST 200 0 5 9000000 5"
  :exists               => "BEGIN waiting 2020-05-01 B 0"
  :not_pending          => "DISCARD bay"
  :not_committed        => "WITHDRAW waiting 1"
  :poorer               => "BEGIN bay 2020-05-01 C 0 REPLACES chart"
  :stale                => "COMMIT waiting 0"
  :loading              => "BEGIN bay 2020-05-01 B 0"
  :no_cursor            => "FETCH 1"

  // These need a bad disk.
  :not_saved or :unsure => none

  // These are never given to a load that's open and stays so.
  :sign_in or :future or :no_load or :no_soundings or :spoiled => none
}

test "a refused request spoils the load, whatever the reason" {
  with_server(() => {
    commit("chart 2020-05-01 B 0", ["SOUND 1 1 5"])
    _ = submit("bo", "waiting 2020-05-01 B 0", ["SOUND 1 1 5"])
    for reason in Rejection.all {
      request = refused_in_load(reason) else continue
      load(reason.name, "bar 2020-05-01 B 0", ["SOUND 1 1 5"])
      replies = send_all(reason.name, [request, "SOUND 3 3 6", "COVER 0 0 10 10", "SUBMIT"])
      later = if reason is :command | :denied { 0 } else { 3 }
      expect replies == ["ERR {reason.name}"] + List.filled(later, Text("ERR spoiled"))
      expect send_all("bo", ["SURVEYS"]) == [
        "COMMITTED chart 2020-05-01 B offset=0.00 revision=2",
        "PENDING waiting 2020-05-01 B offset=0.00 revision=3",
        "OK revision=3",
      ]
    }
  })
}

test "a change that can't be saved spoils the load too" {
  with_server(() => {
    _ = submit("bo", "waiting 2020-05-01 B 0", ["SOUND 1 1 5"])
    load("ann", "bar 2020-05-01 B 0", ["SOUND 1 1 5"])
    set_disk_fault(:full)
    expect send_all("ann", ["DISCARD waiting", "SUBMIT"]) == ["ERR not_saved", "ERR spoiled"]
  })
}

test "a line that isn't text, or is too long, ends the load with its connection" {
  with_server(() => {
    lines = [concat(["SOUND 2 2 4", [u8(0xff)]]), concat(["SOUND", " 2 2 4".repeat(11_000)])]
    for index, line in lines {
      load("ann-{index}", "bar 2020-05-01 B 0", ["SOUND 1 1 5"])
      expect write_bytes("ann-{index}", concat([line, "\nSUBMIT\n"]), 1s).is_closed()
      expect send("bo", "SURVEYS") == "OK revision=0"
    }
  })
}

test "a spoiled load stays spoiled until it ends, and leaves nothing in the next" {
  with_server(() => {
    load("ann", "bar 2020-05-01 B 0", ["COVER 0 0 20 10", "SOUND 11 1 5"])
    expect send_all("ann", ["SOUND", "BEGIN bar 2020-05-01 B 0", "SOUND 1 1 5", "ROLLBACK"])
      == ["ERR arguments", "ERR loading", "ERR spoiled", "OK"]
    load("ann", "bar 2020-05-01 B 0", ["SOUND 1 1 5"])
    expect send("ann", "SUBMIT") == "OK revision=1 covered=0 sounded=1 surveyed=0"
  })
}

test "a survey needs a sounding" {
  with_server(() => {
    load("ann", "bar 2020-05-01 B 0", ["COVER 0 0 10 10"])
    expect send_all("ann", ["SUBMIT", "SOUND 1 1 5"]) == ["ERR no_soundings", "ERR no_load"]
  })
}

test "a survey can't be dated after today, wherever it was made" {
  with_server(() => {
    expect send("ann", "BEGIN bar 2027-03-02 B 0") == "ERR future"
    wait(1h)  // It's now March 2 in Kiribati.
    expect send("bo", "BEGIN bar 2027-03-02 B 0") == "OK"
  })
}

test "when two clients submit the same name at once, only one succeeds" {
  with_server(() => {
    clients = ["ann", "bo"]
    for client in clients { load(client, "bar 2020-05-01 B 0", ["SOUND 1 1 5"]) }

    replies = simulate(only: [], () => tasks.map(clients, client => send(client, "SUBMIT")))
    expect replies.sorted() == ["ERR exists", "OK revision=1 covered=0 sounded=1 surveyed=0"]
    expect send("ann", "BEGIN bar 2021-05-01 B 0") == "ERR exists"
  })
}

test "a survey that can't be saved isn't listed" {
  with_server(() => {
    set_disk_fault(:full)
    load("ann", "bar 2020-05-01 B 0", ["SOUND 1 1 5"])
    expect send("ann", "SUBMIT") == "ERR not_saved"
    expect send("bo", "SURVEYS") == "OK revision=0"
  })
}

test "a survey whose sync fails isn't confirmed, and isn't said to be unsaved" {
  with_server(() => {
    load("ann", "bar 2020-05-01 B 0", ["SOUND 1 1 5"])
    set_disk_fault(:error)
    expect send("ann", "SUBMIT") == "ERR unsure"
  })
}

// ## Committing

test "a survey counts only once it's committed" {
  with_server(() => {
    _ = submit("ann", "bar 2020-05-01 B -1.25", ["COVER 0 0 10 10", "SOUND 1 2 5"])
    expect send("bo", "CELL 5 5") == "UNKNOWN 0 0\nOK revision=1"
    expect send_all("ann", [
      "COMMIT bar 1",
      "COMMIT bar 1",
      "DISCARD bar",
      "BEGIN bar 2021-01-01 B 0",
    ]) == ["OK revision=2", "ERR not_pending", "ERR not_pending", "ERR exists"]

    power_loss()
    start([])
    expect send_all("cy", ["CELL 5 5", "SURVEYS"]) == [
      "DEPTH 0 0 3.75 1.00 2.00 bar 2020-05-01 B",
      "COUNTS 3.75 1.00 2.00 bar 2020-05-01 B covered",
      "OK revision=2",
      "COMMITTED bar 2020-05-01 B offset=-1.25 revision=2",
      "OK revision=2",
    ]
  })
}

test "a discarded survey's name can be used again" {
  with_server(() => {
    _ = submit("ann", "bar 2020-05-01 B 0", ["SOUND 1 2 5"])
    expect send_all("bo", ["DISCARD bar", "COMMIT bar 1"]) == ["OK revision=2", "ERR not_pending"]
    expect submit("ann", "bar 2020-05-01 B 0", ["SOUND 1 2 6"]) == 3
  })
}

test "a cell shows which surveys count, and what superseded the others" {
  with_server(() => {
    commit("multibeam 2010-01-01 A1 0", ["COVER -10 -10 0 0", "SOUND -1 -1 6"])
    commit("lead-line 1931-01-01 C 0", ["COVER -10 -10 0 0", "SOUND -2 -2 3"])
    commit("yacht 2025-01-01 D 0", ["SOUND -3 -3 9"])
    expect send_all("bo", ["CELL -5 -5"]) == [
      "DEPTH -10 -10 6.00 -1.00 -1.00 multibeam 2010-01-01 A1",
      "SUPERSEDED 3.00 -2.00 -2.00 lead-line 1931-01-01 C covered by=multibeam",
      "COUNTS 6.00 -1.00 -1.00 multibeam 2010-01-01 A1 covered",
      "COUNTS 9.00 -3.00 -3.00 yacht 2025-01-01 D spot",
      "OK revision=6",
    ]
  })
}

test "coverage with no sounding neither removes a shallow point nor makes water known" {
  with_server(() => {
    commit("report 1931-01-01 D 0", ["SOUND 5 5 2"])
    commit("multibeam 2010-01-01 A1 0", ["COVER 0 0 30 10", "SOUND 25 5 9"])
    expect send_all("bo", ["CELL 5 5"])[0] == "UNKNOWN 0 0 2.00 5.00 5.00 report 1931-01-01 D"
    expect send_all("bo", ["CELL 15 5"])[0] == "UNKNOWN 10 0"
  })
}

// ## Failures
// Each of these runs many times, with a crash, a power loss, a full disk or a failed sync at each
// step of one change. The survey has two cells, which are far apart.

const bar_header = "bar 2020-05-01 B 0"
const bar_lines: [Str] = ["COVER 0 0 10 10", "SOUND 1 1 5 9001 1 6"]

// What the server says of the survey and its cells.
fn bar_status(connection: Str) -> List<Text> {
  send_all(connection, ["SURVEYS", "CELL 1 1", "CELL 9001 1"])
}

fn bar_absent(revision: Int) -> List<Text> {
  ok = "OK revision={revision}"
  [ok, "UNKNOWN 0 0", ok, "UNKNOWN 9000 0", ok]
}

fn bar_pending() -> List<Text> {
  [Text("PENDING bar 2020-05-01 B offset=0.00 revision=1")] + bar_absent(1)
}

fn bar_committed() -> List<Text> {
  [
    "COMMITTED bar 2020-05-01 B offset=0.00 revision=2",
    "OK revision=2",
    "DEPTH 0 0 5.00 1.00 1.00 bar 2020-05-01 B",
    "COUNTS 5.00 1.00 1.00 bar 2020-05-01 B covered",
    "OK revision=2",
    "UNKNOWN 9000 0 6.00 9001.00 1.00 bar 2020-05-01 B",
    "COUNTS 6.00 9001.00 1.00 bar 2020-05-01 B spot",
    "OK revision=2",
  ]
}

// Sends the request while things fail, and returns whether it took effect. The reply mustn't say
// otherwise, and nor must the server after another power failure.
fn send_with_faults(request: Str, before: List<Text>, after: List<Text>) -> Bool {
  reply = simulate(() => send("ann", request))

  seen = bar_status("bo")
  if reply.starts_with("OK") {
    expect seen == after
  } else if reply == "ERR not_saved" {
    expect seen == before
  } else {
    expect reply is "" | "ERR unsure"
    expect seen == before or seen == after
  }

  power_loss()
  start([])
  expect bar_status("cy") == seen
  seen == after
}

test "whatever fails, a survey is submitted whole or not at all, and a confirmed one is kept" {
  with_server(() => {
    load("ann", bar_header, bar_lines)
    if not send_with_faults("SUBMIT", before: bar_absent(0), after: bar_pending()) {
      expect submit("cy", bar_header, bar_lines) == 1
    }

    expect send("cy", "COMMIT bar 1") == "OK revision=2"
    expect bar_status("cy") == bar_committed()
  })
}

test "whatever fails, a survey counts whole or not at all, and a confirmed one is kept" {
  with_server(() => {
    _ = submit("ann", bar_header, bar_lines)
    was_saved = send_with_faults("COMMIT bar 1", before: bar_pending(), after: bar_committed())
    expect send("cy", "COMMIT bar 1") == if was_saved { "ERR not_pending" } else { "OK revision=2" }
    expect bar_status("cy") == bar_committed()
  })
}

test "whatever fails, a survey is discarded or kept whole, and a confirmed discard stays" {
  with_server(() => {
    _ = submit("ann", bar_header, bar_lines)
    if send_with_faults("DISCARD bar", before: bar_pending(), after: bar_absent(2)) {
      expect send("cy", "COMMIT bar 1") == "ERR not_pending"
    } else {
      expect send("cy", "COMMIT bar 1") == "OK revision=2"
      expect bar_status("cy") == bar_committed()
    }
  })
}

test "whatever fails, a survey is withdrawn whole or not at all, and a confirmed withdrawal stays" {
  with_server(() => {
    commit(bar_header, bar_lines)
    withdrawn: List<Text> = [
      "WITHDRAWN bar 2020-05-01 B offset=0.00 revision=3",
      "OK revision=3",
      "UNKNOWN 0 0",
      "WITHDRAWN 5.00 1.00 1.00 bar 2020-05-01 B covered",
      "OK revision=3",
      "UNKNOWN 9000 0",
      "WITHDRAWN 6.00 9001.00 1.00 bar 2020-05-01 B spot",
      "OK revision=3",
    ]

    was_saved = send_with_faults("WITHDRAW bar 2", before: bar_committed(), after: withdrawn)
    expect send("cy", "WITHDRAW bar 2")
      == if was_saved { "ERR not_committed" } else { "OK revision=3" }
    expect bar_status("cy") == withdrawn
  })
}

test "whatever fails, a replacement does both or neither, and a confirmed one stays" {
  with_server(() => {
    commit(bar_header, bar_lines)
    _ = submit("ann", "fix 2020-05-01 B 0 REPLACES bar", ["SOUND 2 2 7"])
    waiting: List<Text> = [
      "COMMITTED bar 2020-05-01 B offset=0.00 revision=2",
      "PENDING fix 2020-05-01 B offset=0.00 revision=3 replaces=bar",
      "OK revision=3",
      "DEPTH 0 0 5.00 1.00 1.00 bar 2020-05-01 B",
      "COUNTS 5.00 1.00 1.00 bar 2020-05-01 B covered",
      "OK revision=3",
      "UNKNOWN 9000 0 6.00 9001.00 1.00 bar 2020-05-01 B",
      "COUNTS 6.00 9001.00 1.00 bar 2020-05-01 B spot",
      "OK revision=3",
    ]

    replaced: List<Text> = [
      "COMMITTED fix 2020-05-01 B offset=0.00 revision=4 replaces=bar",
      "WITHDRAWN bar 2020-05-01 B offset=0.00 revision=4",
      "OK revision=4",
      "UNKNOWN 0 0 7.00 2.00 2.00 fix 2020-05-01 B",
      "COUNTS 7.00 2.00 2.00 fix 2020-05-01 B spot",
      "WITHDRAWN 5.00 1.00 1.00 bar 2020-05-01 B covered",
      "OK revision=4",
      "UNKNOWN 9000 0",
      "WITHDRAWN 6.00 9001.00 1.00 bar 2020-05-01 B spot",
      "OK revision=4",
    ]

    was_saved = send_with_faults("COMMIT fix 3", before: waiting, after: replaced)
    expect send("cy", "COMMIT fix 3") == if was_saved { "ERR not_pending" } else { "OK revision=4" }
    expect bar_status("cy") == replaced
  })
}

// Sends the request to a slow disk, and leaves before the reply.
fn give_up_on(request: Str) {
  set_disk_fault(:slow(1s))
  expect write_bytes("ann", "{request}\n", 200ms).bytes().is_empty()
  close("ann")
}

test "SURVEYS shows a commit whose client gave up waiting for it" {
  with_server(() => {
    _ = submit("ann", bar_header, bar_lines)
    give_up_on("COMMIT bar 1")
    expect bar_status("bo") == bar_committed()
  })
}

test "after any write that got no reply, what SURVEYS says is final" {
  with_server(() => {
    commit("chart 2020-05-01 B 0", ["SOUND 1 1 5"])
    _ = submit("ann", "waiting 2020-05-01 B 0", ["SOUND 1 1 5"])
    load("ann", bar_header, bar_lines)
    give_up_on(each("SUBMIT", "COMMIT waiting 3", "DISCARD waiting", "WITHDRAW chart 3"))
    wait(each(0s, 300ms, 2s))
    listed = send("bo", "SURVEYS")

    if each(false, true) {
      power_loss()
      set_disk_fault(:ok)
      start([])
    } else {
      wait(1m)
    }

    expect send("cy", "SURVEYS") == listed
    expect listed.ends_with("OK revision=4")
  })
}

// ## Reviewing

test "a review lists the cells that get deeper, and no others" {
  with_server(() => {
    commit("old 1990-05-01 C 0", [
      "COVER 0 0 70 10",
      "SOUND 1 1 5 11 1 5 21 1 5 31 1 2 41 1 5 51 1 5",
    ])
    commit("best 2000-05-01 A1 0", ["SOUND 32 2 4 52 2 5"])
    soundings = "SOUND 33 3 9 3 3 5.01 13 3 5 23 3 4.99 43 3 9 53 3 9 63 3 9"
    _ = submit("ann", "new 2020-05-01 B 0", ["COVER 0 0 40 10", "COVER 50 0 70 10", soundings])
    expect send_all("bo", ["REVIEW new", "FETCH 1", "FETCH 9", "REVIEW old"]) == [
      "OK revision=5 deeper=2",
      "DEEPER 0 0 5.00 1.00 1.00 old 1990-05-01 C 5.01 3.00 3.00 new 2020-05-01 B",
      "OK more",
      "DEEPER 30 0 2.00 31.00 1.00 old 1990-05-01 C 4.00 32.00 2.00 best 2000-05-01 A1",
      "OK end",
      "ERR not_pending",
    ]
  })
}

test "on a tie, a review shows the sounding that the cell has after the commit" {
  with_server(() => {
    commit("wreck 1990-05-01 C 0", ["SOUND 1 1 2"])
    commit("middle 2000-05-01 A1 0", ["SOUND 2 2 7"])
    (name, after) = each(
      ("first", "7.00 3.00 3.00 first 2020-05-01 B"),
      ("third", "7.00 2.00 2.00 middle 2000-05-01 A1"),
    )

    _ = submit("ann", "{name} 2020-05-01 B 0", ["COVER 0 0 10 10", "SOUND 3 3 7"])
    expect send_all("bo", ["REVIEW {name}", "FETCH 9", "COMMIT {name} 5", "CELL 5 5"])[1..5] == [
      "DEEPER 0 0 2.00 1.00 1.00 wreck 1990-05-01 C {after}",
      "OK end",
      "OK revision=6",
      "DEPTH 0 0 {after}",
    ]
  })
}

test "a review's cursor keeps its rows, whatever happens to the survey meanwhile" {
  with_server(() => {
    commit("old 1990-05-01 C 0", ["SOUND 1 -9 5 1 11 6"])
    coverage = "COVER 0 -10 10 20"
    _ = submit("ann", "new 2020-05-01 B 0", [coverage, "SOUND 2 -8 7 2 12 8"])
    expect send_all("bo", ["REVIEW new", "FETCH 1"]) == [
      "OK revision=3 deeper=2",
      "DEEPER 0 -10 5.00 1.00 -9.00 old 1990-05-01 C 7.00 2.00 -8.00 new 2020-05-01 B",
      "OK more",
    ]

    match each(Meanwhile.all) {
      :committed => expect send("ann", "COMMIT new 3") == "OK revision=4"
      :committed_by_reviewer => expect send("bo", "COMMIT new 3") == "OK revision=4"
      :discarded => expect send("ann", "DISCARD new") == "OK revision=4"
      :replaced => {
        expect send("ann", "DISCARD new") == "OK revision=4"
        expect submit("ann", "new 2021-05-01 A1 0", [coverage, "SOUND 3 13 1"]) == 5
      }
      :outdone => commit("newer 2021-05-01 A1 0", [coverage, "SOUND 3 13 9"])
    }

    expect send_all("bo", ["FETCH 9"])
      == ["DEEPER 0 10 6.00 1.00 11.00 old 1990-05-01 C 8.00 2.00 12.00 new 2020-05-01 B", "OK end"]
  })
}

type Meanwhile = committed | committed_by_reviewer | discarded | replaced | outdone

test "a review and a route replace each other's cursor, and only on their own connection" {
  with_server(() => {
    commit("old 1990-05-01 C 0", ["SOUND 1 1 5"])
    _ = submit("ann", "new 2020-05-01 B 0", ["COVER 0 0 10 10", "SOUND 2 2 7"])
    expect send_all("bo", ["ROUTE 0 55 5", "REVIEW new"])
      == ["OK revision=3", "OK revision=3 deeper=1"]
    expect send_anonymously("pilot", ["FETCH 9"]) == ["ERR no_cursor"]
    expect send_all("cy", ["REVIEW new", "ROUTE 0 55 5", "FETCH 9"])
      == ["OK revision=3 deeper=1", "OK revision=3", "UNKNOWN 0 50 0", "OK end"]
    expect send_all("bo", ["FETCH 9"])
      == ["DEEPER 0 0 5.00 1.00 1.00 old 1990-05-01 C 7.00 2.00 2.00 new 2020-05-01 B", "OK end"]
  })
}

test "a commit can't remove a shallow point that was committed after its review" {
  with_server(() => {
    _ = submit("ann", "new 2020-05-01 A1 0", ["COVER 0 0 10 10", "SOUND 1 1 9"])
    expect send("bo", "REVIEW new") == "OK revision=1 deeper=0"
    commit("wreck 2019-05-01 D 0", ["SOUND 2 2 3"])
    expect send_all("bo", [
      "COMMIT new 1", "COMMIT new 2", "COMMIT new 4", "REVIEW new", "COMMIT new 3",
    ]) == ["ERR stale", "ERR stale", "ERR stale", "OK revision=3 deeper=1", "OK revision=4"]
  })
}

test "a review stays good when a survey of other cells is committed" {
  with_server(() => {
    _ = submit("ann", "new 2020-05-01 A1 0", ["COVER 0 0 10 10", "SOUND 1 1 9"])
    commit("next-door 2019-05-01 D 0", ["SOUND 12 2 3"])
    expect send("bo", "COMMIT new 1") == "OK revision=4"
  })
}

test "a review isn't good for another survey of the same name" {
  with_server(() => {
    _ = submit("ann", "new 2020-05-01 A1 0", ["SOUND 1 1 9"])
    expect send("ann", "DISCARD new") == "OK revision=2"
    _ = submit("ann", "new 2020-05-01 A1 0", ["SOUND 1 1 90"])
    expect send("bo", "COMMIT new 1") == "ERR stale"
  })
}

test "when overlapping surveys are committed at once, the second needs another review" {
  with_server(() => {
    names = ["one", "two"]
    for name in names { _ = submit(name, "{name} 2020-05-01 B 0", ["SOUND 1 1 5"]) }

    replies = simulate(only: [], () => tasks.map(names, name => send(name, "COMMIT {name} 2")))
    expect replies.sorted() == ["ERR stale", "OK revision=3"]
  })
}

test "a review that races with a commit either lists its shallow point, or is out of date" {
  with_server(() => {
    _ = submit("ann", "wreck 2019-05-01 D 0", ["SOUND 2 2 3"])
    _ = submit("bo", "new 2020-05-01 A1 0", ["COVER 0 0 10 10", "SOUND 1 1 9"])
    requests = [("ann", "COMMIT wreck 1"), ("bo", "REVIEW new")]
    replies = simulate(only: [], () => tasks.map(requests, ((client, line)) => send(client, line)))
    expect replies[0] == "OK revision=3"
    expect (replies[1][..], send("bo", "COMMIT new {revision_in(replies[1])}")[..]) is (
      "OK revision=2 deeper=0",
      "ERR stale",
    ) | ("OK revision=3 deeper=1", "OK revision=4")
  })
}

test "when a survey is committed and discarded at once, only one happens" {
  with_server(() => {
    _ = submit("ann", "bar 2020-05-01 B 0", ["COVER 0 0 10 10", "SOUND 1 1 5"])
    requests = [("ann", "COMMIT bar 1"), ("bo", "DISCARD bar")]
    replies = simulate(only: [], () => tasks.map(requests, ((client, line)) => send(client, line)))
    expect replies.sorted() == ["ERR not_pending", "OK revision=2"]
    expect send("cy", "CELL 1 1").starts_with("DEPTH") == (replies[0] == "OK revision=2")
  })
}

// ## Withdrawing

test "a withdrawn survey supersedes nothing and surveys nothing" {
  with_server(() => {
    commit("shoal 1990-05-01 C 0", ["SOUND 1 1 3 11 1 3"])
    commit("bad 2020-05-01 B 0", ["COVER 0 0 30 10", "SOUND 2 2 9 12 2 9 22 2 9"])
    commit("good 2010-05-01 B 0", ["COVER 10 0 20 10", "SOUND 13 3 7"])
    expect send("ann", "WITHDRAW bad 6") == "OK revision=7"
    expect send_anonymously("pilot", ["CELL 5 5", "CELL 15 5", "CELL 25 5", "LEAST 0 5 5 25 5"])
      == [
        "UNKNOWN 0 0 3.00 1.00 1.00 shoal 1990-05-01 C",
        "COUNTS 3.00 1.00 1.00 shoal 1990-05-01 C spot",
        "WITHDRAWN 9.00 2.00 2.00 bad 2020-05-01 B covered",
        "OK revision=7",
        "DEPTH 10 0 7.00 13.00 3.00 good 2010-05-01 B",
        "COUNTS 7.00 13.00 3.00 good 2010-05-01 B covered",
        "SUPERSEDED 3.00 11.00 1.00 shoal 1990-05-01 C spot by=good",
        "WITHDRAWN 9.00 12.00 2.00 bad 2020-05-01 B covered",
        "OK revision=7",
        "UNKNOWN 20 0",
        "WITHDRAWN 9.00 22.00 2.00 bad 2020-05-01 B covered",
        "OK revision=7",
        "SHALLOWEST 0 0 0 3.00 1.00 1.00 shoal 1990-05-01 C",
        "OK revision=7 surveyed=1 unknown=2",
      ]
  })
}

test "only a committed survey can be withdrawn, whatever the revision, and its name stays taken" {
  with_server(() => {
    commit("gone 2020-05-01 B 0", ["SOUND 1 1 5"])
    expect send("ann", "WITHDRAW gone 2") == "OK revision=3"
    _ = submit("ann", "waiting 2020-05-01 B 0", ["SOUND 1 1 5"])
    for name in ["gone", "waiting", "unheard-of"] {
      expect send("ann", "REVIEW WITHOUT {name}") == "ERR not_committed"
      for revision in [0, 4, 5] {
        expect send("ann", "WITHDRAW {name} {revision}") == "ERR not_committed"
      }
    }

    expect send_all("ann", [
      "BEGIN gone 2020-05-01 B 0",
      "COMMIT gone 4",
      "DISCARD gone",
      "SURVEYS",
    ])
      == [
        "ERR exists",
        "ERR not_pending",
        "ERR not_pending",
        "PENDING waiting 2020-05-01 B offset=0.00 revision=4",
        "WITHDRAWN gone 2020-05-01 B offset=0.00 revision=3",
        "OK revision=4",
      ]
  })
}

test "a withdrawal is stale after a commit or a withdrawal in one of its cells, and no other" {
  with_server(() => {
    commit("bar 2020-05-01 B 0", ["COVER 0 0 20 10", "SOUND 1 1 5"])
    expect send_all("ann", ["WITHDRAW bar 1", "WITHDRAW bar 3"]) == ["ERR stale", "ERR stale"]
    commit("same-cell 2020-05-01 B 0", ["SOUND 2 2 5"])
    expect send_all("ann", ["WITHDRAW bar 3", "WITHDRAW same-cell 4", "WITHDRAW bar 4"])
      == ["ERR stale", "OK revision=5", "ERR stale"]
    commit("next-door 2020-05-01 B 0", ["COVER 0 0 20 10", "SOUND 12 2 5"])
    expect send_all("ann", ["WITHDRAW next-door 7", "WITHDRAW bar 5"])
      == ["OK revision=8", "OK revision=9"]
  })
}

test "a commit can't remove a shallow point that a withdrawal brought back after its review" {
  with_server(() => {
    commit("wreck 1990-05-01 D 0", ["SOUND 1 1 3"])
    commit("bad 2020-05-01 A1 0", ["COVER 0 0 10 10", "SOUND 2 2 9"])
    _ = submit("ann", "new 2021-05-01 B 0", ["COVER 0 0 10 10", "SOUND 3 3 9"])
    expect send_all("bo", ["REVIEW new", "WITHDRAW bad 5", "COMMIT new 5", "REVIEW new"])
      == ["OK revision=5 deeper=0", "OK revision=6", "ERR stale", "OK revision=6 deeper=1"]
  })
}

test "a cursor sees the withdrawals from before it was opened, and no later one" {
  with_server(() => {
    commit("bar 2020-05-01 B 0", ["COVER 0 0 10 10", "SOUND 1 1 7"])
    commit("bay 2020-05-01 B 0", ["COVER 10 0 20 10", "SOUND 12 2 5"])
    expect send("ann", "WITHDRAW bar 4") == "OK revision=5"
    expect send("bo", "ROUTE 0 5 5 15 5") == "OK revision=5"
    expect send("ann", "WITHDRAW bay 4") == "OK revision=6"
    expect send_all("bo", ["FETCH 9"])
      == ["UNKNOWN 0 0 0", "DEPTH 10 10 0 5.00 12.00 2.00 bay 2020-05-01 B", "OK end"]
  })
}

test "a withdrawal's review lists the cells that get deeper or lose their sounding, in one order" {
  with_server(() => {
    commit("old 1990-05-01 C 0", ["SOUND 1 11 6 11 1 7 21 1 5 31 1 2"])
    soundings = "SOUND 32 2 5 22 2 5 12 12 5 12 2 5 2 12 5 2 2 5"
    commit("bad 2020-05-01 B 0", ["COVER 0 0 40 20", soundings])
    expect send_all("bo", ["REVIEW WITHOUT bad", "FETCH 1"])
      == ["OK revision=4 deeper=2 lost=2", "LOST 0 0 5.00 2.00 2.00 bad 2020-05-01 B", "OK more"]

    // The cursor keeps its rows, whatever is withdrawn meanwhile.
    expect send_all("ann", ["WITHDRAW bad 4", "WITHDRAW old 5"])
      == ["OK revision=5", "OK revision=6"]
    expect send_all("bo", ["FETCH 9"]) == [
      "DEEPER 0 10 5.00 2.00 12.00 bad 2020-05-01 B 6.00 1.00 11.00 old 1990-05-01 C",
      "DEEPER 10 0 5.00 12.00 2.00 bad 2020-05-01 B 7.00 11.00 1.00 old 1990-05-01 C",
      "LOST 10 10 5.00 12.00 12.00 bad 2020-05-01 B",
      "OK end",
    ]
  })
}

test "a cell that becomes unknown but keeps as shallow a sounding isn't listed" {
  with_server(() => {
    commit("report 2021-05-01 D 0", ["SOUND 1 1 2"])
    commit("bad 2020-05-01 B 0", ["COVER 0 0 10 10", "SOUND 2 2 9"])
    expect send_all("bo", ["REVIEW WITHOUT bad", "FETCH 9", "WITHDRAW bad 4", "CELL 5 5"])[..4] == [
      "OK revision=4 deeper=0 lost=0",
      "OK end",
      "OK revision=5",
      "UNKNOWN 0 0 2.00 1.00 1.00 report 2021-05-01 D",
    ]
  })
}

// ## Replacing

test "a replacement may be of any date, but no poorer, and only of a committed survey" {
  with_server(() => {
    commit("bad 2020-05-01 B 0", ["SOUND 1 1 5"])
    _ = submit("ann", "waiting 2020-05-01 B 0", ["SOUND 1 1 5"])
    for (header, replies) in [
      ("fix 1990-05-01 B 0 REPLACES bad", ["OK", "OK"]),
      ("fix 2021-05-01 A2 0 REPLACES bad", ["OK", "OK"]),
      ("fix 2021-05-01 C 0 REPLACES bad", ["ERR poorer", "ERR no_load"]),
      ("fix 2021-05-01 C 0 REPLACES waiting", ["ERR not_committed", "ERR no_load"]),
      ("fix 2021-05-01 B 0 REPLACES fix", ["ERR not_committed", "ERR no_load"]),
      ("bad 2021-05-01 C 0 REPLACES bad", ["ERR exists", "ERR no_load"]),
      ("fix 2031-05-01 B 0 REPLACES bad", ["ERR future", "ERR no_load"]),
    ] {
      expect send_all("ann", ["BEGIN {header}", "ROLLBACK"]).join(",") == replies.join(",")
    }
  })
}

test "a survey counts until its replacement is committed, and never comes back" {
  with_server(() => {
    commit("bad 2020-05-01 B 0", ["SOUND 1 1 2"])
    _ = submit("ann", "fix 1990-05-01 B 0 REPLACES bad", ["SOUND 2 2 6"])
    expect send("ann", "DISCARD fix") == "OK revision=4"
    _ = submit("ann", "fix 1990-05-01 B 0 REPLACES bad", ["SOUND 2 2 7"])
    expect send_all("bo", ["LEAST 0 5 5", "COMMIT fix 5", "LEAST 0 5 5", "WITHDRAW fix 6"]) == [
      "SHALLOWEST 0 0 0 2.00 1.00 1.00 bad 2020-05-01 B",
      "OK revision=5 surveyed=0 unknown=1",
      "OK revision=6",
      "SHALLOWEST 0 0 0 7.00 2.00 2.00 fix 1990-05-01 B",
      "OK revision=6 surveyed=0 unknown=1",
      "OK revision=7",
    ]

    expect send_all("bo", ["CELL 5 5", "SURVEYS"]) == [
      "UNKNOWN 0 0",
      "WITHDRAWN 2.00 1.00 1.00 bad 2020-05-01 B spot",
      "WITHDRAWN 7.00 2.00 2.00 fix 1990-05-01 B spot",
      "OK revision=7",
      "WITHDRAWN bad 2020-05-01 B offset=0.00 revision=6",
      "WITHDRAWN fix 1990-05-01 B offset=0.00 revision=7 replaces=bad",
      "OK revision=7",
    ]
  })
}

test "a replacement stays pending if its survey is withdrawn, during its load or after" {
  with_server(() => {
    commit("bad 2020-05-01 B 0", ["SOUND 1 1 2"])
    _ = submit("ann", "early 2020-05-01 B 0 REPLACES bad", ["SOUND 2 2 6"])
    load("ann", "late 2020-05-01 B 0 REPLACES bad", ["SOUND 2 2 6"])
    expect send("bo", "WITHDRAW bad 3") == "OK revision=4"
    expect send("ann", "SUBMIT") == "OK revision=5 covered=0 sounded=1 surveyed=0"
    for name in ["early", "late"] {
      expect send_all("bo", ["REVIEW {name}", "COMMIT {name} 3", "COMMIT {name} 5"])
        == List.filled(3, Text("ERR not_committed"))
    }

    expect send_all("bo", ["SURVEYS", "DISCARD late"]) == [
      "PENDING early 2020-05-01 B offset=0.00 revision=3 replaces=bad",
      "PENDING late 2020-05-01 B offset=0.00 revision=5 replaces=bad",
      "WITHDRAWN bad 2020-05-01 B offset=0.00 revision=4",
      "OK revision=5",
      "OK revision=6",
    ]
  })
}

test "a replacement is stale after a commit or a withdrawal in a cell of either survey" {
  with_server(() => {
    commit("bad 2020-05-01 B 0", ["SOUND 1 1 2"])
    _ = submit("ann", "fix 2020-05-01 B 0 REPLACES bad", ["SOUND 11 1 6"])
    (east, reply) = each((5, "ERR stale"), (15, "ERR stale"), (25, "OK revision="))
    commit("other 2020-05-01 B 0", ["SOUND {east} 5 9"])
    if each(false, true) {
      expect send("ann", "WITHDRAW other 5") == "OK revision=6"
      expect send("bo", "COMMIT fix 5").starts_with(reply)
    } else {
      expect send("bo", "COMMIT fix 3").starts_with(reply)
    }
  })
}

test "a replacement's review gives the net effect, in the cells of both surveys" {
  with_server(() => {
    commit("old 1990-05-01 C 0", ["SOUND 1 1 3 21 1 3"])
    commit("bad 2020-05-01 B 0", ["COVER 10 0 50 10", "SOUND 12 2 5 22 2 9 32 2 5 42 2 5"])
    soundings = "SOUND 3 3 8 23 3 9 33 3 5 43 3 6 53 3 9"
    _ = submit("ann", "fix 2020-05-01 B 0 REPLACES bad", ["COVER 0 0 60 10", soundings])
    expect send_all("bo", ["REVIEW fix", "COMMIT fix 5", "FETCH 9"]) == [
      "OK revision=5 deeper=2 lost=1",
      "OK revision=6",
      "DEEPER 0 0 3.00 1.00 1.00 old 1990-05-01 C 8.00 3.00 3.00 fix 2020-05-01 B",
      "LOST 10 0 5.00 12.00 2.00 bad 2020-05-01 B",
      "DEEPER 40 0 5.00 42.00 2.00 bad 2020-05-01 B 6.00 43.00 3.00 fix 2020-05-01 B",
      "OK end",
    ]
  })
}

test "when a survey is withdrawn and replaced twice at once, only one of them happens" {
  with_server(() => {
    commit("bad 2020-05-01 B 0", ["SOUND 1 1 2"])
    _ = submit("ann", "one 2020-05-01 B 0 REPLACES bad", ["SOUND 11 1 6"])
    _ = submit("bo", "two 2020-05-01 B 0 REPLACES bad", ["SOUND 21 1 6"])
    requests = [("ann", "COMMIT one 4"), ("bo", "COMMIT two 4"), ("cy", "WITHDRAW bad 4")]
    replies = simulate(only: [], () => tasks.map(requests, ((client, line)) => send(client, line)))
    expect replies.sorted() == ["ERR not_committed", "ERR not_committed", "OK revision=5"]
    expect send("cy", "CELL 11 1").contains("COUNTS") == (replies[0] == "OK revision=5")
    expect send("cy", "CELL 21 1").contains("COUNTS") == (replies[1] == "OK revision=5")
  })
}

test "when surveys that share a cell are withdrawn at once, the second needs another review" {
  with_server(() => {
    names = ["one", "two"]
    for name in names { commit("{name} 2020-05-01 B 0", ["SOUND 1 1 5"]) }

    replies = simulate(only: [], () => tasks.map(names, name => send(name, "WITHDRAW {name} 4")))
    expect replies.sorted() == ["ERR stale", "OK revision=5"]
  })
}

test "a query that races with a replacement sees both of its halves, or neither" {
  with_server(() => {
    commit("bad 2020-05-01 B 0", ["COVER 0 0 10 10", "SOUND 1 1 2"])
    _ = submit("ann", "fix 2020-05-01 B 0 REPLACES bad", ["COVER 10 0 20 10", "SOUND 11 1 6"])
    requests = [("ann", "COMMIT fix 3"), ("bo", "LEAST 0 5 5 15 5")]
    replies = simulate(only: [], () => tasks.map(requests, ((client, line)) => send(client, line)))
    expect replies[0] == "OK revision=4"
    expect replies[1]
      == if revision_in(replies[1]) == 3 {
        "SHALLOWEST 0 0 0 2.00 1.00 1.00 bad 2020-05-01 B\nOK revision=3 surveyed=1 unknown=1"
      } else {
        "SHALLOWEST 10 10 0 6.00 11.00 1.00 fix 2020-05-01 B\nOK revision=4 surveyed=1 unknown=1"
      }
  })
}

// ## A whole correction

test "a spike is corrected, and a withdrawal brings a shoal back" {
  with_server(() => {
    commit("lead-line 1931-06-02 C 0", ["COVER 0 0 30 10", "SOUND 5 5 8.2  15 5 3.1  25 5 7.4"])
    commit("multibeam 2026-09-14 A1 -1.2", ["COVER 0 0 20 10", "SOUND 4 4 9.1 12 6 9.05 17 3 8.85"])

    // Without the multibeam survey, cell 10 0 gets shallower, so it isn't listed.
    expect_dialogue(
      "ann",
      """
        > REVIEW WITHOUT multibeam
        OK revision=4 deeper=1 lost=0
        > FETCH 100
        DEEPER 0 0 7.90 4.00 4.00 multibeam 2026-09-14 A1 8.20 5.00 5.00 lead-line 1931-06-02 C
        OK end
        > REVIEW WITHOUT lead-line
        OK revision=4 deeper=0 lost=1
        > FETCH 100
        LOST 20 0 7.40 25.00 5.00 lead-line 1931-06-02 C
        OK end
        """,
    )

    // A survey with a false spike is committed, and then its correction, which covers less.
    expect_dialogue(
      "ann",
      """
        > BEGIN spike 2026-12-20 A2 0
        OK
        > COVER 20 0 40 10
        OK
        > SOUND 25 5 1.5  26 6 7.6  35 5 9
        OK
        > SUBMIT
        OK revision=5 covered=2 sounded=2 surveyed=2
        > COMMIT spike 5
        OK revision=6
        > BEGIN cleaned 2026-12-20 B 0 REPLACES spike
        ERR poorer
        > BEGIN cleaned 2026-12-20 A2 0 REPLACES spike
        OK
        > COVER 20 0 30 10
        OK
        > SOUND 26 6 7.6
        OK
        > SUBMIT
        OK revision=7 covered=1 sounded=1 surveyed=1
        > REVIEW cleaned
        OK revision=7 deeper=1 lost=1
        > FETCH 100
        DEEPER 20 0 1.50 25.00 5.00 spike 2026-12-20 A2 7.60 26.00 6.00 cleaned 2026-12-20 A2
        LOST 30 0 9.00 35.00 5.00 spike 2026-12-20 A2
        OK end
        > COMMIT cleaned 7
        OK revision=8
        > LEAST 4 5 5 35 5
        SHALLOWEST 20 20 0 7.60 26.00 6.00 cleaned 2026-12-20 A2
        OK revision=8 surveyed=3 unknown=1
        > CELL 25 5
        DEPTH 20 0 7.60 26.00 6.00 cleaned 2026-12-20 A2
        COUNTS 7.60 26.00 6.00 cleaned 2026-12-20 A2 covered
        SUPERSEDED 7.40 25.00 5.00 lead-line 1931-06-02 C covered by=cleaned
        WITHDRAWN 1.50 25.00 5.00 spike 2026-12-20 A2 covered
        OK revision=8
        > CELL 35 5
        UNKNOWN 30 0
        WITHDRAWN 9.00 35.00 5.00 spike 2026-12-20 A2 covered
        OK revision=8
        """,
    )

    // Refusals change nothing.
    expect_dialogue(
      "ann",
      """
        > WITHDRAW lead-line 4
        ERR stale
        > WITHDRAW multibeam 3
        ERR stale
        > WITHDRAW multibeam 9
        ERR stale
        > WITHDRAW spike 8
        ERR not_committed
        > REVIEW WITHOUT spike
        ERR not_committed
        > BEGIN again 2026-12-20 A1 0 REPLACES spike
        ERR not_committed
        > BEGIN spike 2026-12-20 A2 0
        ERR exists
        """,
    )
    expect send_anonymously("pilot", ["WITHDRAW multibeam 8", "REVIEW WITHOUT multibeam"])
      == ["ERR sign_in", "ERR sign_in"]

    // A withdrawal brings a shoal back, though not for a cursor that's already open.
    expect_dialogue(
      "ann",
      """
        > BEGIN check 2026-12-28 B 0
        OK
        > COVER 10 0 20 10
        OK
        > SOUND 15 5 7.7
        OK
        > SUBMIT
        OK revision=9 covered=1 sounded=1 surveyed=1
        > REVIEW check
        OK revision=9 deeper=0
        """,
    )
    expect send_anonymously("pilot", ["ROUTE 4 5 5 35 5"]) == ["OK revision=9"]
    expect_dialogue(
      "ann",
      """
        > WITHDRAW multibeam 4
        OK revision=10
        > LEAST 4 5 5 35 5
        SHALLOWEST 10 10 0 3.10 15.00 5.00 lead-line 1931-06-02 C
        OK revision=10 surveyed=3 unknown=1
        """,
    )
    expect send_anonymously("pilot", ["FETCH 100"])[1]
      == "DEPTH 10 10 0 7.65 17.00 3.00 multibeam 2026-09-14 A1"

    // That has made the earlier review stale, since `check` would now remove the shoal.
    expect_dialogue(
      "ann",
      """
        > COMMIT check 9
        ERR stale
        > REVIEW check
        OK revision=10 deeper=1
        > FETCH 100
        DEEPER 10 0 3.10 15.00 5.00 lead-line 1931-06-02 C 7.70 15.00 5.00 check 2026-12-28 B
        OK end
        """,
    )

    scenarios.kill()
    start([])
    expect_dialogue(
      "bo",
      """
        > COMMIT check 9
        ERR stale
        > SURVEYS
        COMMITTED cleaned 2026-12-20 A2 offset=0.00 revision=8 replaces=spike
        COMMITTED lead-line 1931-06-02 C offset=0.00 revision=2
        PENDING check 2026-12-28 B offset=0.00 revision=9
        WITHDRAWN multibeam 2026-09-14 A1 offset=-1.20 revision=10
        WITHDRAWN spike 2026-12-20 A2 offset=0.00 revision=8
        OK revision=10
        """,
    )
  })
}

// ## Corridors

test "a route lists each cell's least depth, or that it's unknown" {
  with_server(() => {
    commit("bar 2020-05-01 B 0", ["COVER 0 0 20 10", "SOUND 1 1 7 12 2 5 13 3 6 33 3 4 5 15 1"])
    expect send_all("bo", ["ROUTE 2 5 5 35 5", "FETCH 3", "FETCH 3", "FETCH 3"]) == [
      "OK revision=2",
      "DEPTH 0 0 0 7.00 1.00 1.00 bar 2020-05-01 B",
      "DEPTH 10 10 0 5.00 12.00 2.00 bar 2020-05-01 B",
      "UNKNOWN 20 20 0",
      "OK more",
      "UNKNOWN 30 30 0 4.00 33.00 3.00 bar 2020-05-01 B",
      "OK end",
      "ERR no_cursor",
    ]
  })
}

test "the shallowest point is the first of the least that count, even in an unknown cell" {
  with_server(() => {
    expect send("bo", "LEAST 2 5 5 45 5") == "OK revision=0 surveyed=0 unknown=5"
    commit("old 1990-05-01 B 0", ["SOUND 1 1 2"])
    commit("bar 2020-05-01 B 0", ["COVER 0 0 30 10", "SOUND 1 1 7 12 2 5 23 3 5 43 3 4 5 15 1"])
    expect send_all("bo", ["LEAST 2 5 5 35 5", "LEAST 2 5 5 45 5"]) == [
      "SHALLOWEST 10 10 0 5.00 12.00 2.00 bar 2020-05-01 B",
      "OK revision=4 surveyed=3 unknown=1",
      "SHALLOWEST 40 40 0 4.00 43.00 3.00 bar 2020-05-01 B",
      "OK revision=4 surveyed=3 unknown=2",
    ]
  })
}

test "a corridor that's too large to summarize can still be fetched" {
  with_server(() => {
    expect send_all("bo", ["LEAST 200 0 5 9000000 5", "ROUTE 200 0 5 9000000 5", "FETCH 1"])
      == ["ERR too_large", "OK revision=0", "UNKNOWN 0 -210 0", "OK more"]

    // This is just over the limit. test/largest.py has one that's just under it.
    expect send("bo", "LEAST 10000 0 5 80000 5") == "ERR too_large"
  })
}

test "a cursor doesn't see a survey that's committed while it's open" {
  with_server(() => {
    expect send_all("bo", ["ROUTE 0 5 5 15 5", "FETCH 1"])
      == ["OK revision=0", "UNKNOWN 0 0 0", "OK more"]
    commit("bar 2020-05-01 B 0", ["COVER 0 0 20 10", "SOUND 1 1 7 12 2 5"])
    expect send_all("bo", ["FETCH 9"]) == ["UNKNOWN 10 10 0", "OK end"]
  })
}

test "a refused request closes the cursor, whatever the reason" {
  with_server(() => {
    commit("chart 2020-05-01 B 0", ["SOUND 1 1 5"])
    _ = submit("ann", "waiting 2020-05-01 B 0", ["SOUND 1 1 5"])
    for reason in Rejection.all {
      request = refused_in_load(reason) else continue
      if reason is :command | :denied | :no_cursor { continue }
      load(reason.name, "bar 2020-05-01 B 0", ["SOUND 1 1 5"])
      expect send_all(reason.name, ["ROUTE 0 5 5", request, "FETCH 9"])
        == ["OK revision=3", "ERR {reason.name}", "ERR no_cursor"]
    }
  })
}

test "every sounding of a long line is kept, and every leg and row of a long route is given" {
  with_server(() => {
    soundings = List.filled_by(300, i => "{10 * i + 5} 5 {400 - i}").join(" ")
    commit("bar 2020-05-01 B 0", ["COVER 0 0 3000 10", "SOUND {soundings}"])

    // Each leg has two cells.
    waypoints = List.filled_by(300, i => "{10 * i + 5} 5").join(" ")
    expected = List.filled_by(598, row => {
      i = (row + 1) / 2
      "DEPTH {10 * i} {10 * i} 0 {400 - i}.00 {10 * i + 5}.00 5.00 bar 2020-05-01 B"
    })

    expect send_all("bo", ["ROUTE 0 {waypoints}", "FETCH 10000"])
      == [Text("OK revision=2")] + expected + [Text("OK end")]
    expect send_all("bo", ["LEAST 0 {waypoints}"]) == [
      "SHALLOWEST 2990 2990 0 101.00 2995.00 5.00 bar 2020-05-01 B",
      "OK revision=2 surveyed=598 unknown=0",
    ]
  })
}

test "a straight line is as long with 3,001 waypoints as with two" {
  with_server(() => {
    many = List.filled_by(3001, i => "{5 + 2 * i} {5 + 2 * i}").join(" ")
    for waypoints in ["5 5 6005 6005", many[..]] {
      expect send_all("bo", ["ROUTE 0 {waypoints}", "FETCH 10000"]).last_items(2)
        == ["UNKNOWN 8485 6000 6000", "OK end"]
    }
  })
}

test "a refused route isn't answered with the rows of the one before" {
  with_server(() => {
    expect send_all("bo", ["ROUTE 0 5 5 15 5", "ROUTE 0 5 5 15", "FETCH 9"])
      == ["OK revision=0", "ERR arguments", "ERR no_cursor"]
  })
}

// ## The depth that a ship needs

test "a route leaves out the water that's deep enough, and a fetch counts only the rest" {
  with_server(() => {
    commit("bar 2020-05-01 B 0", ["COVER 0 0 50 10", "SOUND 1 1 9 11 1 4.99 21 1 5 31 1 2 41 1 9"])
    expect_dialogue(
      "bo",
      """
        > ROUTE 2 5 5 45 5 NEEDS 5
        OK revision=2
        > FETCH 2
        DEPTH 10 10 0 4.99 11.00 1.00 bar 2020-05-01 B
        DEPTH 30 30 0 2.00 31.00 1.00 bar 2020-05-01 B
        OK more
        > FETCH 2
        OK end
        > FETCH 2
        ERR no_cursor
        > ROUTE 2 5 5
        OK revision=2
        > FETCH 2
        DEPTH 0 0 0 9.00 1.00 1.00 bar 2020-05-01 B
        OK end
        """,
    )
  })
}

test "unknown water is never deep enough, even if it has a deep sounding" {
  with_server(() => {
    commit("bar 2020-05-01 B 0", ["COVER 0 0 20 10", "SOUND 1 1 50 21 1 50"])
    commit("bad 2020-05-01 B 0", ["COVER 30 0 40 10", "SOUND 31 1 50"])
    expect send("bo", "WITHDRAW bad 4") == "OK revision=5"
    for depth in ["50", "0", "-12000"] {
      expect send_anonymously("pilot", ["ROUTE 2 5 5 45 5 NEEDS {depth}", "FETCH 9"]) == [
        "OK revision=5",
        "UNKNOWN 10 10 0",
        "UNKNOWN 20 20 0 50.00 21.00 1.00 bar 2020-05-01 B",
        "UNKNOWN 30 30 0",
        "UNKNOWN 40 40 0",
        "OK end",
      ]
    }
  })
}

test "an offset can take a depth beyond any that a ship may need" {
  with_server(() => {
    commit("deep 2020-05-01 B 12000", ["COVER 0 0 10 10", "SOUND 1 1 12000"])
    commit("high 2020-05-01 B -12000", ["COVER 10 0 20 10", "SOUND 11 1 -12000"])
    for depth in ["12000", "-12000"] {
      expect send_all("bo", ["ROUTE 2 5 5 15 5 NEEDS {depth}", "FETCH 9"])
        == ["OK revision=4", "DEPTH 10 10 0 -24000.00 11.00 1.00 high 2020-05-01 B", "OK end"]
    }
  })
}

// Makes the same ten changes as the whole correction above.
fn reach_revision_10() {
  commit("lead-line 1931-06-02 C 0", ["COVER 0 0 30 10", "SOUND 5 5 8.2  15 5 3.1  25 5 7.4"])
  commit("multibeam 2026-09-14 A1 -1.2", ["COVER 0 0 20 10", "SOUND 4 4 9.1 12 6 9.05 17 3 8.85"])
  commit("spike 2026-12-20 A2 0", ["COVER 20 0 40 10", "SOUND 25 5 1.5  26 6 7.6  35 5 9"])
  commit("cleaned 2026-12-20 A2 0 REPLACES spike", ["COVER 20 0 30 10", "SOUND 26 6 7.6"])
  _ = submit("ann", "check 2026-12-28 B 0", ["COVER 10 0 20 10", "SOUND 15 5 7.7"])
  expect send("ann", "WITHDRAW multibeam 4") == "OK revision=10"
}

test "a pilot finds the shallow parts of a passage, as its surveys change" {
  with_server(() => {
    reach_revision_10()

    // A ship needs 8 m, and its pilot doesn't have to sign in.
    requests = ["ROUTE 4 5 5 25 5 NEEDS 8", "FETCH 100"]
    shallows: List<Text> = [
      "OK revision=10",
      "DEPTH 10 10 0 3.10 15.00 5.00 lead-line 1931-06-02 C",
      "DEPTH 20 20 0 7.60 26.00 6.00 cleaned 2026-12-20 A2",
      "OK end",
    ]
    expect send_all("ann", requests) == shallows
    expect send_anonymously("pilot", requests) == shallows

    // It goes to the centimeter, and neither a superseded nor a withdrawn sounding matters.
    expect_dialogue(
      "ann",
      """
        > ROUTE 4 25 5 NEEDS 7.6
        OK revision=10
        > FETCH 100
        OK end
        > ROUTE 4 25 5 NEEDS 7.61
        OK revision=10
        > FETCH 100
        DEPTH 0 20 0 7.60 26.00 6.00 cleaned 2026-12-20 A2
        OK end
        """,
    )

    // Out and back passes the shoal twice.
    expect_dialogue(
      "ann",
      """
        > ROUTE 4 5 5 25 5 5 5 NEEDS 5
        OK revision=10
        > FETCH 1
        DEPTH 10 10 0 3.10 15.00 5.00 lead-line 1931-06-02 C
        OK more
        > FETCH 100
        DEPTH 30 10 0 3.10 15.00 5.00 lead-line 1931-06-02 C
        OK end
        """,
    )

    // An open cursor doesn't see a later commit, and a new one does.
    expect_dialogue(
      "ann",
      """
        > ROUTE 4 5 5 25 5 NEEDS 5
        OK revision=10
        > COMMIT check 10
        OK revision=11
        > FETCH 100
        DEPTH 10 10 0 3.10 15.00 5.00 lead-line 1931-06-02 C
        OK end
        > ROUTE 4 5 5 25 5 NEEDS 5
        OK revision=11
        > FETCH 100
        OK end
        """,
    )

    // A bank dries.
    expect_dialogue(
      "ann",
      """
        > BEGIN bank 2026-12-30 A1 -2
        OK
        > COVER 0 0 10 10
        OK
        > SOUND 5 5 1.6
        OK
        > SUBMIT
        OK revision=12 covered=1 sounded=1 surveyed=1
        > COMMIT bank 12
        OK revision=13
        > ROUTE 4 5 5 25 5 NEEDS 0
        OK revision=13
        > FETCH 100
        DEPTH 0 0 0 -0.40 5.00 5.00 bank 2026-12-30 A1
        OK end
        > ROUTE 4 5 5 25 5 NEEDS -0.4
        OK revision=13
        > FETCH 100
        OK end
        """,
    )

    // These are refused.
    expect_dialogue(
      "ann",
      """
        > ROUTE 4 5 5 25 5 NEEDS 7.605
        ERR bad_depth
        > ROUTE 4 5 5 25 5 NEEDS 12000.01
        ERR bad_depth
        > ROUTE 4 5 5 25 5 NEEDS
        ERR arguments
        > ROUTE 4 NEEDS 8
        ERR arguments
        > ROUTE 4 5 5 NEEDS 8 25 5
        ERR arguments
        """,
    )
  })
}

test "a fetch that has left out a million cells answers, and the next goes on from there" {
  set_time_limit(120s)
  with_server(() => {
    soundings = List.filled_by(1000, i => "{20_005 + 10 * i} 5 30").join(" ")
    commit("channel 2020-01-01 A1 0", ["COVER 20000 0 30000 10", "SOUND {soundings}"])
    route = "ROUTE 0 20005 5{" 29995 5 20005 5".repeat(750)} 19995 5 NEEDS 5"
    expect send_anonymously("pilot", [route, "FETCH 100", "FETCH 100"])
      == ["OK revision=2", "OK more", "UNKNOWN 14985010 19990 0", "OK end"]
  })
}

// ## Hidden soundings

// Makes the same three changes as the pilot's passage above. Cells 0 0, 10 0 and 20 0 then have
// least depths of -0.40, 7.70 and 7.60.
fn reach_revision_13() {
  reach_revision_10()
  expect send("ann", "COMMIT check 10") == "OK revision=11"
  commit("bank 2026-12-30 A1 -2", ["COVER 0 0 10 10", "SOUND 5 5 1.6"])
}

test "a review warns of a shoal that would be superseded as it arrives" {
  with_server(() => {
    reach_revision_13()

    // The year is mistyped. The soundings of 2 m and 7.6 m would be superseded like the wreck, but
    // are no shallower than their cells, and the 4 m would count.
    expect_dialogue(
      "ann",
      """
        > BEGIN wreck 0226-12-31 B 0
        OK
        > COVER 0 0 40 10
        OK
        > SOUND 5 5 2  15 5 3  25 5 7.6  35 5 4
        OK
        > SUBMIT
        OK revision=14 covered=4 sounded=4 surveyed=4
        > REVIEW wreck
        OK revision=14 deeper=0 hidden=1
        > FETCH 100
        OK end
        > DISCARD wreck
        OK revision=15
        > BEGIN wreck 2026-12-31 B 0
        OK
        > COVER 0 0 40 10
        OK
        > SOUND 5 5 2  15 5 3  25 5 7.6  35 5 4
        OK
        > SUBMIT
        OK revision=16 covered=4 sounded=4 surveyed=4
        > REVIEW wreck
        OK revision=16 deeper=0
        > COMMIT wreck 16
        OK revision=17
        """,
    )

    // A replacement is judged with its old survey withdrawn, and a spot sounding can be hidden too.
    expect_dialogue(
      "ann",
      """
        > BEGIN wreck-2 2016-12-31 B 0 REPLACES wreck
        OK
        > COVER 10 0 20 10
        OK
        > SOUND 15 5 3.2  25 5 7.59
        OK
        > SUBMIT
        OK revision=18 covered=1 sounded=2 surveyed=1
        > REVIEW wreck-2
        OK revision=18 deeper=1 lost=1 hidden=2
        > FETCH 100
        DEEPER 10 0 3.00 15.00 5.00 wreck 2026-12-31 B 7.70 15.00 5.00 check 2026-12-28 B
        LOST 30 0 4.00 35.00 5.00 wreck 2026-12-31 B
        OK end
        """,
    )

    // A review still gives its rows after its survey is discarded.
    expect_dialogue(
      "ann",
      """
        > BEGIN dredged 2027-01-05 B 0
        OK
        > COVER 10 0 20 10
        OK
        > SOUND 15 5 9
        OK
        > SUBMIT
        OK revision=19 covered=1 sounded=1 surveyed=1
        > REVIEW dredged
        OK revision=19 deeper=1
        > DISCARD dredged
        OK revision=20
        > FETCH 100
        DEEPER 10 0 3.00 15.00 5.00 wreck 2026-12-31 B 9.00 15.00 5.00 dredged 2027-01-05 B
        OK end
        """,
    )
  })
}

// ## Connections

test "anyone may ask about depths, and everything else needs a sign-in" {
  with_server(() => {
    _ = submit("ann", "bar 2020-05-01 B 0", ["SOUND 1 1 5"])
    for request in [
      "BEGIN bay 2020-05-01 B 0",
      "BEGIN bay 2020-05-01 B 0 REPLACES bar",
      "COVER 0 0 10 10",
      "SOUND 1 1 5",
      "SUBMIT",
      "ROLLBACK",
      "REVIEW bar",
      "REVIEW WITHOUT bar",
      "COMMIT bar 1",
      "DISCARD bar",
      "WITHDRAW bar 1",
      "SURVEYS",
    ] {
      expect send_anonymously("pilot", [request]) == ["ERR sign_in"]
    }

    expect send_anonymously("pilot", ["CELL 5 5", "LEAST 0 5 5", "ROUTE 0 5 5", "FETCH 9"]) == [
      "UNKNOWN 0 0",
      "OK revision=1",
      "OK revision=1 surveyed=0 unknown=1",
      "OK revision=1",
      "UNKNOWN 0 0 0",
      "OK end",
    ]
  })
}

test "the log says who changed what" {
  with_server(() => {
    since = checkpoint()
    commit("bar 2020-05-01 B 0", ["SOUND 1 1 5"])
    _ = submit("ann", "bay 2020-05-01 B 0", ["SOUND 1 1 5"])
    expect send("ann", "DISCARD bay") == "OK revision=4"
    commit("fix 2020-05-01 B 0 REPLACES bar", ["SOUND 1 1 6"])
    expect send("ann", "WITHDRAW fix 6") == "OK revision=7"
    expect since.log_lines().filter(line => line.starts_with("revision")) == [
      "revision 1: staff submitted bar",
      "revision 2: staff committed bar",
      "revision 3: staff submitted bay",
      "revision 4: staff discarded bay",
      "revision 5: staff submitted fix",
      "revision 6: staff committed fix",
      "revision 6: staff withdrew bar",
      "revision 7: staff withdrew fix",
    ]
  })
}

test "the log has a withdrawal whose client gave up waiting for it" {
  with_server(() => {
    commit(bar_header, bar_lines)
    expect send("ann", "CELL 55 5") == "UNKNOWN 50 0\nOK revision=2"  // This signs her in.
    since = checkpoint()
    give_up_on("WITHDRAW bar 2")
    wait(1m)
    expect since.log_lines().has("revision 3: staff withdrew bar")
  })
}

test "ten silent minutes close the connection, and end its load" {
  with_server(() => {
    load("ann", "bar 2020-05-01 B 0", ["SOUND 1 1 5"])
    wait(590s)
    expect send("ann", "SOUND 2 2 4") == "OK"
    wait(610s)
    expect write_bytes("ann", "SUBMIT\n", 1s).is_closed()
    expect send("bo", "SURVEYS") == "OK revision=0"
  })
}

test "a minute's pause in the middle of a line closes the connection" {
  with_server(() => {
    load("ann", "bar 2020-05-01 B 0", ["SOUND 1 1 5"])
    expect not write_bytes("ann", "SOUND 2 2", 55s).is_closed()
    reply = write_bytes("ann", "", 10s)
    expect reply.is_closed() and reply.bytes().is_empty()
  })
}

test "a wrong token closes the connection" {
  with_server(() => {
    reply = write_bytes("stranger", "AUTH guess\nAUTH {token}\n", 1s)
    expect reply.bytes() == "ERR denied the token isn't accepted\n"
    expect reply.is_closed()
  })
}

test "a line that isn't a command closes the connection, and the lines after it aren't run" {
  with_server(() => {
    reply = write_bytes("stranger", "HELLO\nSURVEYS\n", 1s)
    expect reply.bytes() == "ERR command there's no such command\n"
    expect reply.is_closed()
  })
}

test "a line that's too long closes the connection" {
  with_server(() => {
    reply = write_bytes("stranger", "SURVEYS{" ".repeat(64 << 10)}\n", 1s)
    expect reply.bytes() == "ERR too_long a line may have 65536 bytes\n"
    expect reply.is_closed()
  })
}
