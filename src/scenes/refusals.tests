// What a refused request does to its connection's load and cursor.
import server/scenarios { set_disk_fault, write_bytes }
import ../rejection { Rejection }
import ./helpers { commit, expect_dialogue, load, send, send_all, submit, with_server }

with scenarios

// A request that's refused for this reason during a load, when "chart" is a committed survey and
// "waiting" is a pending one. Every reason has to be listed, so that a new one is tried too.
table refused_in_load(reason: Rejection) -> Str? {
  :command              => "SUOND 2 2 4"
  :arguments            => "SOUND 2 2 4 3 3"
  :denied               => "AUTH guess"
  :bad_name             => "REVIEW Waiting"
  :bad_date             => "BEGIN bay 2020-13-01 B 0"
  :bad_quality          => "BEGIN bay 2020-05-01 E 0"
  :bad_position         => "SOUND 2 2 4 3.001 3 4"
  :bad_depth            => "SOUND 2 2 4,5"
  :bad_block            => "COVER 0 0 15 10"
  :bad_width            => "LEAST wide 5 5"
  :bad_count            => "FETCH all"
  :bad_revision         => "COMMIT waiting latest"
  :too_many_cells       => "COVER 0 0 10010 10000"
  :too_large            => "LEAST 200 0 5 9000000 5"
  :exists               => "BEGIN waiting 2020-05-01 B 0"
  :not_pending          => "DISCARD bay"
  :not_committed        => "WITHDRAW waiting 1"
  :poorer               => "BEGIN bay 2020-05-01 C 0 REPLACES chart"
  :stale                => "COMMIT waiting 0"
  :loading              => "BEGIN bay 2020-05-01 B 0"
  :no_cursor            => "FETCH 1"

  // These need a bad disk.
  :not_saved or :unsure => none

  // These are never given to a load that's open and stays so.
  :sign_in or :future or :no_load or :no_soundings or :spoiled => none
}

test "a refused request spoils the load, whatever the reason" {
  with_server(() => {
    commit("chart 2020-05-01 B 0", ["SOUND 1 1 5"])
    _ = submit("bo", "waiting 2020-05-01 B 0", ["SOUND 1 1 5"])
    for reason in Rejection.all {
      request = refused_in_load(reason) else continue
      load(reason.name, "bar 2020-05-01 B 0", ["SOUND 1 1 5"])
      replies = send_all(reason.name, [request, "SOUND 3 3 6", "COVER 0 0 10 10", "SUBMIT"])
      later = if reason is :command | :denied { 0 } else { 3 }
      expect replies == ["ERR {reason.name}"] + List.filled(later, Text("ERR spoiled"))
      expect send_all("bo", ["SURVEYS"]) == [
        "COMMITTED chart 2020-05-01 B offset=0.00 revision=2",
        "PENDING waiting 2020-05-01 B offset=0.00 revision=3",
        "OK revision=3",
      ]
    }
  })
}

test "a change that can't be saved spoils the load too" {
  with_server(() => {
    _ = submit("bo", "waiting 2020-05-01 B 0", ["SOUND 1 1 5"])
    load("ann", "bar 2020-05-01 B 0", ["SOUND 1 1 5"])
    set_disk_fault(:full)
    expect send_all("ann", ["DISCARD waiting", "SUBMIT"]) == ["ERR not_saved", "ERR spoiled"]
  })
}

test "a line that isn't text, or is too long, ends the load with its connection" {
  with_server(() => {
    lines = [concat(["SOUND 2 2 4", [u8(0xff)]]), concat(["SOUND", " 2 2 4".repeat(11_000)])]
    for index, line in lines {
      load("ann-{index}", "bar 2020-05-01 B 0", ["SOUND 1 1 5"])
      expect write_bytes("ann-{index}", concat([line, "\nSUBMIT\n"]), 1s).is_closed()
      expect send("bo", "SURVEYS") == "OK revision=0"
    }
  })
}

test "a spoiled load stays spoiled until it ends, and leaves nothing in the next" {
  with_server(() => {
    load("ann", "bar 2020-05-01 B 0", ["COVER 0 0 20 10", "SOUND 11 1 5"])
    expect send_all("ann", ["SOUND", "BEGIN bar 2020-05-01 B 0", "SOUND 1 1 5", "ROLLBACK"])
      == ["ERR arguments", "ERR loading", "ERR spoiled", "OK"]
    load("ann", "bar 2020-05-01 B 0", ["SOUND 1 1 5"])
    expect send("ann", "SUBMIT") == "OK revision=1 covered=0 sounded=1 surveyed=0"
  })
}

test "SUBMIT ends a spoiled load, and saves nothing" {
  with_server(() => {
    expect_dialogue(
      "ann",
      """
        > BEGIN reef 2026-11-01 A2 0.25
        OK
        > SOUND 105 5 4.005
        ERR bad_depth
        > SOUND 105 5 4
        ERR spoiled
        > SUBMIT
        ERR spoiled
        > ROLLBACK
        ERR no_load
        > CELL 105 5
        UNKNOWN 100 0
        OK revision=0
        """,
    )
  })
}

test "a refused request closes the cursor, whatever the reason" {
  with_server(() => {
    commit("chart 2020-05-01 B 0", ["SOUND 1 1 5"])
    _ = submit("ann", "waiting 2020-05-01 B 0", ["SOUND 1 1 5"])
    for reason in Rejection.all {
      request = refused_in_load(reason) else continue
      if reason is :command | :denied | :no_cursor { continue }
      load(reason.name, "bar 2020-05-01 B 0", ["SOUND 1 1 5"])
      expect send_all(reason.name, ["ROUTE 0 5 5", request, "FETCH 9"])
        == ["OK revision=3", "ERR {reason.name}", "ERR no_cursor"]
    }
  })
}

test "a refused route isn't answered with the rows of the one before" {
  with_server(() => {
    expect send_all("bo", ["ROUTE 0 5 5 15 5", "ROUTE 0 5 5 15", "FETCH 9"])
      == ["OK revision=0", "ERR arguments", "ERR no_cursor"]
  })
}
