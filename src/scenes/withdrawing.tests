// Withdrawing a committed survey, and reviewing that first.
import server/scenarios { kill, start }
import ./helpers { commit, expect_dialogue, send, send_all, send_anonymously, submit, with_server }
import ./passage { go_on_to, with_passage }

with scenarios

test "a withdrawn survey supersedes nothing and surveys nothing" {
  with_server(() => {
    commit("shoal 1990-05-01 C 0", ["SOUND 1 1 3 11 1 3"])
    commit("bad 2020-05-01 B 0", ["COVER 0 0 30 10", "SOUND 2 2 9 12 2 9 22 2 9"])
    commit("good 2010-05-01 B 0", ["COVER 10 0 20 10", "SOUND 13 3 7"])
    expect send("ann", "WITHDRAW bad 6") == "OK revision=7"
    expect send_anonymously("pilot", ["CELL 5 5", "CELL 15 5", "CELL 25 5", "LEAST 0 5 5 25 5"])
      == [
        "UNKNOWN 0 0 3.00 1.00 1.00 shoal 1990-05-01 C",
        "COUNTS 3.00 1.00 1.00 shoal 1990-05-01 C spot",
        "WITHDRAWN 9.00 2.00 2.00 bad 2020-05-01 B covered",
        "OK revision=7",
        "DEPTH 10 0 7.00 13.00 3.00 good 2010-05-01 B",
        "COUNTS 7.00 13.00 3.00 good 2010-05-01 B covered",
        "SUPERSEDED 3.00 11.00 1.00 shoal 1990-05-01 C spot by=good",
        "WITHDRAWN 9.00 12.00 2.00 bad 2020-05-01 B covered",
        "OK revision=7",
        "UNKNOWN 20 0",
        "WITHDRAWN 9.00 22.00 2.00 bad 2020-05-01 B covered",
        "OK revision=7",
        "SHALLOWEST 0 0 0 3.00 1.00 1.00 shoal 1990-05-01 C",
        "OK revision=7 surveyed=1 unknown=2",
      ]
  })
}

test "only a committed survey can be withdrawn, whatever the revision, and its name stays taken" {
  with_server(() => {
    commit("gone 2020-05-01 B 0", ["SOUND 1 1 5"])
    expect send("ann", "WITHDRAW gone 2") == "OK revision=3"
    _ = submit("ann", "waiting 2020-05-01 B 0", ["SOUND 1 1 5"])
    for name in ["gone", "waiting", "unheard-of"] {
      expect send("ann", "REVIEW WITHOUT {name}") == "ERR not_committed"
      for revision in [0, 4, 5] {
        expect send("ann", "WITHDRAW {name} {revision}") == "ERR not_committed"
      }
    }

    expect send_all("ann", [
      "BEGIN gone 2020-05-01 B 0",
      "COMMIT gone 4",
      "DISCARD gone",
      "SURVEYS",
    ])
      == [
        "ERR exists",
        "ERR not_pending",
        "ERR not_pending",
        "PENDING waiting 2020-05-01 B offset=0.00 revision=4",
        "WITHDRAWN gone 2020-05-01 B offset=0.00 revision=3",
        "OK revision=4",
      ]
  })
}

test "a withdrawal is stale after a commit or a withdrawal in one of its cells, and no other" {
  with_server(() => {
    commit("bar 2020-05-01 B 0", ["COVER 0 0 20 10", "SOUND 1 1 5"])
    expect send_all("ann", ["WITHDRAW bar 1", "WITHDRAW bar 3"]) == ["ERR stale", "ERR stale"]
    commit("same-cell 2020-05-01 B 0", ["SOUND 2 2 5"])
    expect send_all("ann", ["WITHDRAW bar 3", "WITHDRAW same-cell 4", "WITHDRAW bar 4"])
      == ["ERR stale", "OK revision=5", "ERR stale"]
    commit("next-door 2020-05-01 B 0", ["COVER 0 0 20 10", "SOUND 12 2 5"])
    expect send_all("ann", ["WITHDRAW next-door 7", "WITHDRAW bar 5"])
      == ["OK revision=8", "OK revision=9"]
  })
}

test "a refused withdrawal changes nothing" {
  with_passage(:cleaned_committed, () => {
    listed = send("ann", "SURVEYS")
    expect_dialogue(
      "ann",
      """
        > WITHDRAW lead-line 4
        ERR stale
        > WITHDRAW multibeam 3
        ERR stale
        > WITHDRAW multibeam 9
        ERR stale
        > WITHDRAW spike 8
        ERR not_committed
        """,
    )
    expect send_anonymously("pilot", ["WITHDRAW multibeam 8", "REVIEW WITHOUT multibeam"])
      == ["ERR sign_in", "ERR sign_in"]
    expect send("ann", "SURVEYS") == listed
  })
}

test "a commit can't remove a shallow point that a withdrawal brought back after its review" {
  with_server(() => {
    commit("wreck 1990-05-01 D 0", ["SOUND 1 1 3"])
    commit("bad 2020-05-01 A1 0", ["COVER 0 0 10 10", "SOUND 2 2 9"])
    _ = submit("ann", "new 2021-05-01 B 0", ["COVER 0 0 10 10", "SOUND 3 3 9"])
    expect send_all("bo", ["REVIEW new", "WITHDRAW bad 5", "COMMIT new 5", "REVIEW new"])
      == ["OK revision=5 deeper=0", "OK revision=6", "ERR stale", "OK revision=6 deeper=1"]
  })
}

test "a review that a withdrawal has made stale is still stale after a restart" {
  with_passage(:check_submitted, () => {
    expect send("ann", "REVIEW check") == "OK revision=9 deeper=0"
    go_on_to(:multibeam_withdrawn)

    // The shoal is back, and `check` would now remove it.
    expect_dialogue(
      "ann",
      """
        > COMMIT check 9
        ERR stale
        > REVIEW check
        OK revision=10 deeper=1
        > FETCH 100
        DEEPER 10 0 3.10 15.00 5.00 lead-line 1931-06-02 C 7.70 15.00 5.00 check 2026-12-28 B
        OK end
        """,
    )

    kill()
    start([])
    expect send("bo", "COMMIT check 9") == "ERR stale"
  })
}

test "SURVEYS lists the committed, pending and withdrawn surveys in turn, after a restart" {
  with_passage(:multibeam_withdrawn, () => {
    kill()
    start([])
    expect_dialogue(
      "bo",
      """
        > SURVEYS
        COMMITTED cleaned 2026-12-20 A2 offset=0.00 revision=8 replaces=spike
        COMMITTED lead-line 1931-06-02 C offset=0.00 revision=2
        PENDING check 2026-12-28 B offset=0.00 revision=9
        WITHDRAWN multibeam 2026-09-14 A1 offset=-1.20 revision=10
        WITHDRAWN spike 2026-12-20 A2 offset=0.00 revision=8
        OK revision=10
        """,
    )
  })
}

test "a withdrawal brings a shoal back, though not for a cursor that's already open" {
  with_passage(:check_submitted, () => {
    expect send_anonymously("pilot", ["ROUTE 4 5 5 35 5"]) == ["OK revision=9"]
    go_on_to(:multibeam_withdrawn)
    expect_dialogue(
      "ann",
      """
        > LEAST 4 5 5 35 5
        SHALLOWEST 10 10 0 3.10 15.00 5.00 lead-line 1931-06-02 C
        OK revision=10 surveyed=3 unknown=1
        """,
    )
    expect send_anonymously("pilot", ["FETCH 100"])[1]
      == "DEPTH 10 10 0 7.65 17.00 3.00 multibeam 2026-09-14 A1"
  })
}

test "a cursor sees the withdrawals from before it was opened, and no later one" {
  with_server(() => {
    commit("bar 2020-05-01 B 0", ["COVER 0 0 10 10", "SOUND 1 1 7"])
    commit("bay 2020-05-01 B 0", ["COVER 10 0 20 10", "SOUND 12 2 5"])
    expect send("ann", "WITHDRAW bar 4") == "OK revision=5"
    expect send("bo", "ROUTE 0 5 5 15 5") == "OK revision=5"
    expect send("ann", "WITHDRAW bay 4") == "OK revision=6"
    expect send_all("bo", ["FETCH 9"])
      == ["UNKNOWN 0 0 0", "DEPTH 10 10 0 5.00 12.00 2.00 bay 2020-05-01 B", "OK end"]
  })
}

test "a withdrawal's review lists the cells that get deeper or lose their sounding, in one order" {
  with_server(() => {
    commit("old 1990-05-01 C 0", ["SOUND 1 11 6 11 1 7 21 1 5 31 1 2"])
    soundings = "SOUND 32 2 5 22 2 5 12 12 5 12 2 5 2 12 5 2 2 5"
    commit("bad 2020-05-01 B 0", ["COVER 0 0 40 20", soundings])
    expect send_all("bo", ["REVIEW WITHOUT bad", "FETCH 1"])
      == ["OK revision=4 deeper=2 lost=2", "LOST 0 0 5.00 2.00 2.00 bad 2020-05-01 B", "OK more"]

    // The cursor keeps its rows, whatever is withdrawn meanwhile.
    expect send_all("ann", ["WITHDRAW bad 4", "WITHDRAW old 5"])
      == ["OK revision=5", "OK revision=6"]
    expect send_all("bo", ["FETCH 9"]) == [
      "DEEPER 0 10 5.00 2.00 12.00 bad 2020-05-01 B 6.00 1.00 11.00 old 1990-05-01 C",
      "DEEPER 10 0 5.00 12.00 2.00 bad 2020-05-01 B 7.00 11.00 1.00 old 1990-05-01 C",
      "LOST 10 10 5.00 12.00 12.00 bad 2020-05-01 B",
      "OK end",
    ]
  })
}

test "a withdrawal's review doesn't list a cell that would get shallower" {
  with_passage(:multibeam_committed, () => {
    // That's cell 10 0, without the multibeam survey.
    expect_dialogue(
      "ann",
      """
        > REVIEW WITHOUT multibeam
        OK revision=4 deeper=1 lost=0
        > FETCH 100
        DEEPER 0 0 7.90 4.00 4.00 multibeam 2026-09-14 A1 8.20 5.00 5.00 lead-line 1931-06-02 C
        OK end
        """,
    )
  })
}

test "a withdrawal's review doesn't list a cell where the survey is already superseded" {
  with_passage(:multibeam_committed, () => {
    expect_dialogue(
      "ann",
      """
        > REVIEW WITHOUT lead-line
        OK revision=4 deeper=0 lost=1
        > FETCH 100
        LOST 20 0 7.40 25.00 5.00 lead-line 1931-06-02 C
        OK end
        """,
    )
  })
}

test "a cell that becomes unknown but keeps as shallow a sounding isn't listed" {
  with_server(() => {
    commit("report 2021-05-01 D 0", ["SOUND 1 1 2"])
    commit("bad 2020-05-01 B 0", ["COVER 0 0 10 10", "SOUND 2 2 9"])
    expect send_all("bo", ["REVIEW WITHOUT bad", "FETCH 9", "WITHDRAW bad 4", "CELL 5 5"])[..4] == [
      "OK revision=4 deeper=0 lost=0",
      "OK end",
      "OK revision=5",
      "UNKNOWN 0 0 2.00 1.00 1.00 report 2021-05-01 D",
    ]
  })
}
