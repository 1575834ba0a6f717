// Correcting a committed survey with one that REPLACES it.
import tasks
import server/scenarios
import ./helpers { commit, expect_dialogue, load, revision_in, send, send_all, submit, with_server }
import ./passage { go_on_to, with_passage }

with scenarios

test "a replacement may be of any date, but no poorer, and only of a committed survey" {
  with_server(() => {
    commit("bad 2020-05-01 B 0", ["SOUND 1 1 5"])
    _ = submit("ann", "waiting 2020-05-01 B 0", ["SOUND 1 1 5"])
    for (header, replies) in [
      ("fix 1990-05-01 B 0 REPLACES bad", ["OK", "OK"]),
      ("fix 2021-05-01 A2 0 REPLACES bad", ["OK", "OK"]),
      ("fix 2021-05-01 C 0 REPLACES bad", ["ERR poorer", "ERR no_load"]),
      ("fix 2021-05-01 C 0 REPLACES waiting", ["ERR not_committed", "ERR no_load"]),
      ("fix 2021-05-01 B 0 REPLACES fix", ["ERR not_committed", "ERR no_load"]),
      ("bad 2021-05-01 C 0 REPLACES bad", ["ERR exists", "ERR no_load"]),
      ("fix 2031-05-01 B 0 REPLACES bad", ["ERR future", "ERR no_load"]),
    ] {
      expect send_all("ann", ["BEGIN {header}", "ROLLBACK"]).join(",") == replies.join(",")
    }
  })
}

test "a replacement that's refused as poorer can be begun again with its survey's quality" {
  with_passage(:spike_committed, () => {
    expect send("ann", "BEGIN cleaned 2026-12-20 B 0 REPLACES spike") == "ERR poorer"
    go_on_to(:cleaned_submitted)
  })
}

test "a survey counts until its replacement is committed, and never comes back" {
  with_server(() => {
    commit("bad 2020-05-01 B 0", ["SOUND 1 1 2"])
    _ = submit("ann", "fix 1990-05-01 B 0 REPLACES bad", ["SOUND 2 2 6"])
    expect send("ann", "DISCARD fix") == "OK revision=4"
    _ = submit("ann", "fix 1990-05-01 B 0 REPLACES bad", ["SOUND 2 2 7"])
    expect send_all("bo", ["LEAST 0 5 5", "COMMIT fix 5", "LEAST 0 5 5", "WITHDRAW fix 6"]) == [
      "SHALLOWEST 0 0 0 2.00 1.00 1.00 bad 2020-05-01 B",
      "OK revision=5 surveyed=0 unknown=1",
      "OK revision=6",
      "SHALLOWEST 0 0 0 7.00 2.00 2.00 fix 1990-05-01 B",
      "OK revision=6 surveyed=0 unknown=1",
      "OK revision=7",
    ]

    expect send_all("bo", ["CELL 5 5", "SURVEYS"]) == [
      "UNKNOWN 0 0",
      "WITHDRAWN 2.00 1.00 1.00 bad 2020-05-01 B spot",
      "WITHDRAWN 7.00 2.00 2.00 fix 1990-05-01 B spot",
      "OK revision=7",
      "WITHDRAWN bad 2020-05-01 B offset=0.00 revision=6",
      "WITHDRAWN fix 1990-05-01 B offset=0.00 revision=7 replaces=bad",
      "OK revision=7",
    ]
  })
}

test "a replacement removes a false spike, and water that it doesn't cover becomes unknown" {
  with_passage(:cleaned_submitted, () => {
    expect_dialogue(
      "ann",
      """
        > REVIEW cleaned
        OK revision=7 deeper=1 lost=1
        > FETCH 100
        DEEPER 20 0 1.50 25.00 5.00 spike 2026-12-20 A2 7.60 26.00 6.00 cleaned 2026-12-20 A2
        LOST 30 0 9.00 35.00 5.00 spike 2026-12-20 A2
        OK end
        """,
    )
    go_on_to(:cleaned_committed)
    expect_dialogue(
      "ann",
      """
        > LEAST 4 5 5 35 5
        SHALLOWEST 20 20 0 7.60 26.00 6.00 cleaned 2026-12-20 A2
        OK revision=8 surveyed=3 unknown=1
        > CELL 25 5
        DEPTH 20 0 7.60 26.00 6.00 cleaned 2026-12-20 A2
        COUNTS 7.60 26.00 6.00 cleaned 2026-12-20 A2 covered
        SUPERSEDED 7.40 25.00 5.00 lead-line 1931-06-02 C covered by=cleaned
        WITHDRAWN 1.50 25.00 5.00 spike 2026-12-20 A2 covered
        OK revision=8
        > CELL 35 5
        UNKNOWN 30 0
        WITHDRAWN 9.00 35.00 5.00 spike 2026-12-20 A2 covered
        OK revision=8
        """,
    )
  })
}

test "a replaced survey can't be reviewed or replaced again, and its name stays taken" {
  with_passage(:cleaned_committed, () => {
    listed = send("ann", "SURVEYS")
    expect_dialogue(
      "ann",
      """
        > REVIEW WITHOUT spike
        ERR not_committed
        > BEGIN again 2026-12-20 A1 0 REPLACES spike
        ERR not_committed
        > BEGIN spike 2026-12-20 A2 0
        ERR exists
        """,
    )
    expect send("ann", "SURVEYS") == listed
  })
}

test "a replacement stays pending if its survey is withdrawn, during its load or after" {
  with_server(() => {
    commit("bad 2020-05-01 B 0", ["SOUND 1 1 2"])
    _ = submit("ann", "early 2020-05-01 B 0 REPLACES bad", ["SOUND 2 2 6"])
    load("ann", "late 2020-05-01 B 0 REPLACES bad", ["SOUND 2 2 6"])
    expect send("bo", "WITHDRAW bad 3") == "OK revision=4"
    expect send("ann", "SUBMIT") == "OK revision=5 covered=0 sounded=1 surveyed=0"
    for name in ["early", "late"] {
      expect send_all("bo", ["REVIEW {name}", "COMMIT {name} 3", "COMMIT {name} 5"])
        == List.filled(3, Text("ERR not_committed"))
    }

    expect send_all("bo", ["SURVEYS", "DISCARD late"]) == [
      "PENDING early 2020-05-01 B offset=0.00 revision=3 replaces=bad",
      "PENDING late 2020-05-01 B offset=0.00 revision=5 replaces=bad",
      "WITHDRAWN bad 2020-05-01 B offset=0.00 revision=4",
      "OK revision=5",
      "OK revision=6",
    ]
  })
}

test "a replacement is stale after a commit or a withdrawal in a cell of either survey" {
  with_server(() => {
    commit("bad 2020-05-01 B 0", ["SOUND 1 1 2"])
    _ = submit("ann", "fix 2020-05-01 B 0 REPLACES bad", ["SOUND 11 1 6"])
    (east, reply) = each((5, "ERR stale"), (15, "ERR stale"), (25, "OK revision="))
    commit("other 2020-05-01 B 0", ["SOUND {east} 5 9"])
    if each(false, true) {
      expect send("ann", "WITHDRAW other 5") == "OK revision=6"
      expect send("bo", "COMMIT fix 5").starts_with(reply)
    } else {
      expect send("bo", "COMMIT fix 3").starts_with(reply)
    }
  })
}

test "a replacement's review gives the net effect, in the cells of both surveys" {
  with_server(() => {
    commit("old 1990-05-01 C 0", ["SOUND 1 1 3 21 1 3"])
    commit("bad 2020-05-01 B 0", ["COVER 10 0 50 10", "SOUND 12 2 5 22 2 9 32 2 5 42 2 5"])
    soundings = "SOUND 3 3 8 23 3 9 33 3 5 43 3 6 53 3 9"
    _ = submit("ann", "fix 2020-05-01 B 0 REPLACES bad", ["COVER 0 0 60 10", soundings])
    expect send_all("bo", ["REVIEW fix", "COMMIT fix 5", "FETCH 9"]) == [
      "OK revision=5 deeper=2 lost=1",
      "OK revision=6",
      "DEEPER 0 0 3.00 1.00 1.00 old 1990-05-01 C 8.00 3.00 3.00 fix 2020-05-01 B",
      "LOST 10 0 5.00 12.00 2.00 bad 2020-05-01 B",
      "DEEPER 40 0 5.00 42.00 2.00 bad 2020-05-01 B 6.00 43.00 3.00 fix 2020-05-01 B",
      "OK end",
    ]
  })
}

test "a replacement's hidden soundings are judged without its old survey, spots included" {
  with_passage(:wreck_replacement_submitted, () => {
    expect_dialogue(
      "ann",
      """
        > REVIEW wreck-2
        OK revision=18 deeper=1 lost=1 hidden=2
        > FETCH 100
        DEEPER 10 0 3.00 15.00 5.00 wreck 2026-12-31 B 7.70 15.00 5.00 check 2026-12-28 B
        LOST 30 0 4.00 35.00 5.00 wreck 2026-12-31 B
        OK end
        """,
    )
  })
}

test "when a survey is withdrawn and replaced twice at once, only one of them happens" {
  with_server(() => {
    commit("bad 2020-05-01 B 0", ["SOUND 1 1 2"])
    _ = submit("ann", "one 2020-05-01 B 0 REPLACES bad", ["SOUND 11 1 6"])
    _ = submit("bo", "two 2020-05-01 B 0 REPLACES bad", ["SOUND 21 1 6"])
    requests = [("ann", "COMMIT one 4"), ("bo", "COMMIT two 4"), ("cy", "WITHDRAW bad 4")]
    replies = simulate(only: [], () => tasks.map(requests, ((client, line)) => send(client, line)))
    expect replies.sorted() == ["ERR not_committed", "ERR not_committed", "OK revision=5"]
    expect send("cy", "CELL 11 1").contains("COUNTS") == (replies[0] == "OK revision=5")
    expect send("cy", "CELL 21 1").contains("COUNTS") == (replies[1] == "OK revision=5")
  })
}

test "when surveys that share a cell are withdrawn at once, the second needs another review" {
  with_server(() => {
    names = ["one", "two"]
    for name in names { commit("{name} 2020-05-01 B 0", ["SOUND 1 1 5"]) }

    replies = simulate(only: [], () => tasks.map(names, name => send(name, "WITHDRAW {name} 4")))
    expect replies.sorted() == ["ERR stale", "OK revision=5"]
  })
}

test "a query that races with a replacement sees both of its halves, or neither" {
  with_server(() => {
    commit("bad 2020-05-01 B 0", ["COVER 0 0 10 10", "SOUND 1 1 2"])
    _ = submit("ann", "fix 2020-05-01 B 0 REPLACES bad", ["COVER 10 0 20 10", "SOUND 11 1 6"])
    requests = [("ann", "COMMIT fix 3"), ("bo", "LEAST 0 5 5 15 5")]
    replies = simulate(only: [], () => tasks.map(requests, ((client, line)) => send(client, line)))
    expect replies[0] == "OK revision=4"
    expect replies[1]
      == if revision_in(replies[1]) == 3 {
        "SHALLOWEST 0 0 0 2.00 1.00 1.00 bad 2020-05-01 B\nOK revision=3 surveyed=1 unknown=1"
      } else {
        "SHALLOWEST 10 10 0 6.00 11.00 1.00 fix 2020-05-01 B\nOK revision=4 surveyed=1 unknown=1"
      }
  })
}
