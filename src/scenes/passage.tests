// Long dialogues about one passage, whose surveys keep changing.
import server/scenarios { start }
import ./helpers { commit, expect_dialogue, send, send_all, send_anonymously, submit, with_server }

with scenarios

test "a spike is corrected, and a withdrawal brings a shoal back" {
  with_server(() => {
    commit("lead-line 1931-06-02 C 0", ["COVER 0 0 30 10", "SOUND 5 5 8.2  15 5 3.1  25 5 7.4"])
    commit("multibeam 2026-09-14 A1 -1.2", ["COVER 0 0 20 10", "SOUND 4 4 9.1 12 6 9.05 17 3 8.85"])

    // Without the multibeam survey, cell 10 0 gets shallower, so it isn't listed.
    expect_dialogue(
      "ann",
      """
        > REVIEW WITHOUT multibeam
        OK revision=4 deeper=1 lost=0
        > FETCH 100
        DEEPER 0 0 7.90 4.00 4.00 multibeam 2026-09-14 A1 8.20 5.00 5.00 lead-line 1931-06-02 C
        OK end
        > REVIEW WITHOUT lead-line
        OK revision=4 deeper=0 lost=1
        > FETCH 100
        LOST 20 0 7.40 25.00 5.00 lead-line 1931-06-02 C
        OK end
        """,
    )

    // A survey with a false spike is committed, and then its correction, which covers less.
    expect_dialogue(
      "ann",
      """
        > BEGIN spike 2026-12-20 A2 0
        OK
        > COVER 20 0 40 10
        OK
        > SOUND 25 5 1.5  26 6 7.6  35 5 9
        OK
        > SUBMIT
        OK revision=5 covered=2 sounded=2 surveyed=2
        > COMMIT spike 5
        OK revision=6
        > BEGIN cleaned 2026-12-20 B 0 REPLACES spike
        ERR poorer
        > BEGIN cleaned 2026-12-20 A2 0 REPLACES spike
        OK
        > COVER 20 0 30 10
        OK
        > SOUND 26 6 7.6
        OK
        > SUBMIT
        OK revision=7 covered=1 sounded=1 surveyed=1
        > REVIEW cleaned
        OK revision=7 deeper=1 lost=1
        > FETCH 100
        DEEPER 20 0 1.50 25.00 5.00 spike 2026-12-20 A2 7.60 26.00 6.00 cleaned 2026-12-20 A2
        LOST 30 0 9.00 35.00 5.00 spike 2026-12-20 A2
        OK end
        > COMMIT cleaned 7
        OK revision=8
        > LEAST 4 5 5 35 5
        SHALLOWEST 20 20 0 7.60 26.00 6.00 cleaned 2026-12-20 A2
        OK revision=8 surveyed=3 unknown=1
        > CELL 25 5
        DEPTH 20 0 7.60 26.00 6.00 cleaned 2026-12-20 A2
        COUNTS 7.60 26.00 6.00 cleaned 2026-12-20 A2 covered
        SUPERSEDED 7.40 25.00 5.00 lead-line 1931-06-02 C covered by=cleaned
        WITHDRAWN 1.50 25.00 5.00 spike 2026-12-20 A2 covered
        OK revision=8
        > CELL 35 5
        UNKNOWN 30 0
        WITHDRAWN 9.00 35.00 5.00 spike 2026-12-20 A2 covered
        OK revision=8
        """,
    )

    // Refusals change nothing.
    expect_dialogue(
      "ann",
      """
        > WITHDRAW lead-line 4
        ERR stale
        > WITHDRAW multibeam 3
        ERR stale
        > WITHDRAW multibeam 9
        ERR stale
        > WITHDRAW spike 8
        ERR not_committed
        > REVIEW WITHOUT spike
        ERR not_committed
        > BEGIN again 2026-12-20 A1 0 REPLACES spike
        ERR not_committed
        > BEGIN spike 2026-12-20 A2 0
        ERR exists
        """,
    )
    expect send_anonymously("pilot", ["WITHDRAW multibeam 8", "REVIEW WITHOUT multibeam"])
      == ["ERR sign_in", "ERR sign_in"]

    // A withdrawal brings a shoal back, though not for a cursor that's already open.
    expect_dialogue(
      "ann",
      """
        > BEGIN check 2026-12-28 B 0
        OK
        > COVER 10 0 20 10
        OK
        > SOUND 15 5 7.7
        OK
        > SUBMIT
        OK revision=9 covered=1 sounded=1 surveyed=1
        > REVIEW check
        OK revision=9 deeper=0
        """,
    )
    expect send_anonymously("pilot", ["ROUTE 4 5 5 35 5"]) == ["OK revision=9"]
    expect_dialogue(
      "ann",
      """
        > WITHDRAW multibeam 4
        OK revision=10
        > LEAST 4 5 5 35 5
        SHALLOWEST 10 10 0 3.10 15.00 5.00 lead-line 1931-06-02 C
        OK revision=10 surveyed=3 unknown=1
        """,
    )
    expect send_anonymously("pilot", ["FETCH 100"])[1]
      == "DEPTH 10 10 0 7.65 17.00 3.00 multibeam 2026-09-14 A1"

    // That has made the earlier review stale, since `check` would now remove the shoal.
    expect_dialogue(
      "ann",
      """
        > COMMIT check 9
        ERR stale
        > REVIEW check
        OK revision=10 deeper=1
        > FETCH 100
        DEEPER 10 0 3.10 15.00 5.00 lead-line 1931-06-02 C 7.70 15.00 5.00 check 2026-12-28 B
        OK end
        """,
    )

    scenarios.kill()
    start([])
    expect_dialogue(
      "bo",
      """
        > COMMIT check 9
        ERR stale
        > SURVEYS
        COMMITTED cleaned 2026-12-20 A2 offset=0.00 revision=8 replaces=spike
        COMMITTED lead-line 1931-06-02 C offset=0.00 revision=2
        PENDING check 2026-12-28 B offset=0.00 revision=9
        WITHDRAWN multibeam 2026-09-14 A1 offset=-1.20 revision=10
        WITHDRAWN spike 2026-12-20 A2 offset=0.00 revision=8
        OK revision=10
        """,
    )
  })
}

// Makes the same ten changes as the whole correction above.
fn reach_revision_10() {
  commit("lead-line 1931-06-02 C 0", ["COVER 0 0 30 10", "SOUND 5 5 8.2  15 5 3.1  25 5 7.4"])
  commit("multibeam 2026-09-14 A1 -1.2", ["COVER 0 0 20 10", "SOUND 4 4 9.1 12 6 9.05 17 3 8.85"])
  commit("spike 2026-12-20 A2 0", ["COVER 20 0 40 10", "SOUND 25 5 1.5  26 6 7.6  35 5 9"])
  commit("cleaned 2026-12-20 A2 0 REPLACES spike", ["COVER 20 0 30 10", "SOUND 26 6 7.6"])
  _ = submit("ann", "check 2026-12-28 B 0", ["COVER 10 0 20 10", "SOUND 15 5 7.7"])
  expect send("ann", "WITHDRAW multibeam 4") == "OK revision=10"
}

test "a pilot finds the shallow parts of a passage, as its surveys change" {
  with_server(() => {
    reach_revision_10()

    // A ship needs 8 m, and its pilot doesn't have to sign in.
    requests = ["ROUTE 4 5 5 25 5 NEEDS 8", "FETCH 100"]
    shallows: List<Text> = [
      "OK revision=10",
      "DEPTH 10 10 0 3.10 15.00 5.00 lead-line 1931-06-02 C",
      "DEPTH 20 20 0 7.60 26.00 6.00 cleaned 2026-12-20 A2",
      "OK end",
    ]
    expect send_all("ann", requests) == shallows
    expect send_anonymously("pilot", requests) == shallows

    // It goes to the centimeter, and neither a superseded nor a withdrawn sounding matters.
    expect_dialogue(
      "ann",
      """
        > ROUTE 4 25 5 NEEDS 7.6
        OK revision=10
        > FETCH 100
        OK end
        > ROUTE 4 25 5 NEEDS 7.61
        OK revision=10
        > FETCH 100
        DEPTH 0 20 0 7.60 26.00 6.00 cleaned 2026-12-20 A2
        OK end
        """,
    )

    // Out and back passes the shoal twice.
    expect_dialogue(
      "ann",
      """
        > ROUTE 4 5 5 25 5 5 5 NEEDS 5
        OK revision=10
        > FETCH 1
        DEPTH 10 10 0 3.10 15.00 5.00 lead-line 1931-06-02 C
        OK more
        > FETCH 100
        DEPTH 30 10 0 3.10 15.00 5.00 lead-line 1931-06-02 C
        OK end
        """,
    )

    // An open cursor doesn't see a later commit, and a new one does.
    expect_dialogue(
      "ann",
      """
        > ROUTE 4 5 5 25 5 NEEDS 5
        OK revision=10
        > COMMIT check 10
        OK revision=11
        > FETCH 100
        DEPTH 10 10 0 3.10 15.00 5.00 lead-line 1931-06-02 C
        OK end
        > ROUTE 4 5 5 25 5 NEEDS 5
        OK revision=11
        > FETCH 100
        OK end
        """,
    )

    // A bank dries.
    expect_dialogue(
      "ann",
      """
        > BEGIN bank 2026-12-30 A1 -2
        OK
        > COVER 0 0 10 10
        OK
        > SOUND 5 5 1.6
        OK
        > SUBMIT
        OK revision=12 covered=1 sounded=1 surveyed=1
        > COMMIT bank 12
        OK revision=13
        > ROUTE 4 5 5 25 5 NEEDS 0
        OK revision=13
        > FETCH 100
        DEPTH 0 0 0 -0.40 5.00 5.00 bank 2026-12-30 A1
        OK end
        > ROUTE 4 5 5 25 5 NEEDS -0.4
        OK revision=13
        > FETCH 100
        OK end
        """,
    )

    // These are refused.
    expect_dialogue(
      "ann",
      """
        > ROUTE 4 5 5 25 5 NEEDS 7.605
        ERR bad_depth
        > ROUTE 4 5 5 25 5 NEEDS 12000.01
        ERR bad_depth
        > ROUTE 4 5 5 25 5 NEEDS
        ERR arguments
        > ROUTE 4 NEEDS 8
        ERR arguments
        > ROUTE 4 5 5 NEEDS 8 25 5
        ERR arguments
        """,
    )
  })
}

// Makes the same three changes as the pilot's passage above. Cells 0 0, 10 0 and 20 0 then have
// least depths of -0.40, 7.70 and 7.60.
fn reach_revision_13() {
  reach_revision_10()
  expect send("ann", "COMMIT check 10") == "OK revision=11"
  commit("bank 2026-12-30 A1 -2", ["COVER 0 0 10 10", "SOUND 5 5 1.6"])
}

test "a review warns of a shoal that would be superseded as it arrives" {
  with_server(() => {
    reach_revision_13()

    // The year is mistyped. The soundings of 2 m and 7.6 m would be superseded like the wreck, but
    // are no shallower than their cells, and the 4 m would count.
    expect_dialogue(
      "ann",
      """
        > BEGIN wreck 0226-12-31 B 0
        OK
        > COVER 0 0 40 10
        OK
        > SOUND 5 5 2  15 5 3  25 5 7.6  35 5 4
        OK
        > SUBMIT
        OK revision=14 covered=4 sounded=4 surveyed=4
        > REVIEW wreck
        OK revision=14 deeper=0 hidden=1
        > FETCH 100
        OK end
        > DISCARD wreck
        OK revision=15
        > BEGIN wreck 2026-12-31 B 0
        OK
        > COVER 0 0 40 10
        OK
        > SOUND 5 5 2  15 5 3  25 5 7.6  35 5 4
        OK
        > SUBMIT
        OK revision=16 covered=4 sounded=4 surveyed=4
        > REVIEW wreck
        OK revision=16 deeper=0
        > COMMIT wreck 16
        OK revision=17
        """,
    )

    // A replacement is judged with its old survey withdrawn, and a spot sounding can be hidden too.
    expect_dialogue(
      "ann",
      """
        > BEGIN wreck-2 2016-12-31 B 0 REPLACES wreck
        OK
        > COVER 10 0 20 10
        OK
        > SOUND 15 5 3.2  25 5 7.59
        OK
        > SUBMIT
        OK revision=18 covered=1 sounded=2 surveyed=1
        > REVIEW wreck-2
        OK revision=18 deeper=1 lost=1 hidden=2
        > FETCH 100
        DEEPER 10 0 3.00 15.00 5.00 wreck 2026-12-31 B 7.70 15.00 5.00 check 2026-12-28 B
        LOST 30 0 4.00 35.00 5.00 wreck 2026-12-31 B
        OK end
        """,
    )

    // A review still gives its rows after its survey is discarded.
    expect_dialogue(
      "ann",
      """
        > BEGIN dredged 2027-01-05 B 0
        OK
        > COVER 10 0 20 10
        OK
        > SOUND 15 5 9
        OK
        > SUBMIT
        OK revision=19 covered=1 sounded=1 surveyed=1
        > REVIEW dredged
        OK revision=19 deeper=1
        > DISCARD dredged
        OK revision=20
        > FETCH 100
        DEEPER 10 0 3.00 15.00 5.00 wreck 2026-12-31 B 9.00 15.00 5.00 dredged 2027-01-05 B
        OK end
        """,
    )
  })
}
