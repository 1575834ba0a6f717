// Routes for a ship that NEEDS some depth.
import server/scenarios
import ./helpers { commit, expect_dialogue, send, send_all, send_anonymously, with_server }
import ./passage { go_on_to, with_passage }

with scenarios

test "a route leaves out the water that's deep enough, and a fetch counts only the rest" {
  with_server(() => {
    commit("bar 2020-05-01 B 0", ["COVER 0 0 50 10", "SOUND 1 1 9 11 1 4.99 21 1 5 31 1 2 41 1 9"])
    expect_dialogue(
      "bo",
      """
        > ROUTE 2 5 5 45 5 NEEDS 5
        OK revision=2
        > FETCH 2
        DEPTH 10 10 0 4.99 11.00 1.00 bar 2020-05-01 B
        DEPTH 30 30 0 2.00 31.00 1.00 bar 2020-05-01 B
        OK more
        > FETCH 2
        OK end
        > FETCH 2
        ERR no_cursor
        > ROUTE 2 5 5
        OK revision=2
        > FETCH 2
        DEPTH 0 0 0 9.00 1.00 1.00 bar 2020-05-01 B
        OK end
        """,
    )
  })
}

test "unknown water is never deep enough, even if it has a deep sounding" {
  with_server(() => {
    commit("bar 2020-05-01 B 0", ["COVER 0 0 20 10", "SOUND 1 1 50 21 1 50"])
    commit("bad 2020-05-01 B 0", ["COVER 30 0 40 10", "SOUND 31 1 50"])
    expect send("bo", "WITHDRAW bad 4") == "OK revision=5"
    for depth in ["50", "0", "-12000"] {
      expect send_anonymously("pilot", ["ROUTE 2 5 5 45 5 NEEDS {depth}", "FETCH 9"]) == [
        "OK revision=5",
        "UNKNOWN 10 10 0",
        "UNKNOWN 20 20 0 50.00 21.00 1.00 bar 2020-05-01 B",
        "UNKNOWN 30 30 0",
        "UNKNOWN 40 40 0",
        "OK end",
      ]
    }
  })
}

test "an offset can take a depth beyond any that a ship may need" {
  with_server(() => {
    commit("deep 2020-05-01 B 12000", ["COVER 0 0 10 10", "SOUND 1 1 12000"])
    commit("high 2020-05-01 B -12000", ["COVER 10 0 20 10", "SOUND 11 1 -12000"])
    for depth in ["12000", "-12000"] {
      expect send_all("bo", ["ROUTE 2 5 5 15 5 NEEDS {depth}", "FETCH 9"])
        == ["OK revision=4", "DEPTH 10 10 0 -24000.00 11.00 1.00 high 2020-05-01 B", "OK end"]
    }
  })
}

test "a pilot finds the shallow parts of a passage, signed in or not" {
  with_passage(:multibeam_withdrawn, () => {
    requests = ["ROUTE 4 5 5 25 5 NEEDS 8", "FETCH 100"]
    shallows: List<Text> = [
      "OK revision=10",
      "DEPTH 10 10 0 3.10 15.00 5.00 lead-line 1931-06-02 C",
      "DEPTH 20 20 0 7.60 26.00 6.00 cleaned 2026-12-20 A2",
      "OK end",
    ]
    expect send_all("ann", requests) == shallows
    expect send_anonymously("pilot", requests) == shallows
  })
}

test "a depth is needed to the centimeter, and no superseded or withdrawn sounding matters" {
  with_passage(:multibeam_withdrawn, () => {
    expect_dialogue(
      "ann",
      """
        > ROUTE 4 25 5 NEEDS 7.6
        OK revision=10
        > FETCH 100
        OK end
        > ROUTE 4 25 5 NEEDS 7.61
        OK revision=10
        > FETCH 100
        DEPTH 0 20 0 7.60 26.00 6.00 cleaned 2026-12-20 A2
        OK end
        """,
    )
  })
}

test "a route that goes out and back passes a shoal twice" {
  with_passage(:multibeam_withdrawn, () => {
    expect_dialogue(
      "ann",
      """
        > ROUTE 4 5 5 25 5 5 5 NEEDS 5
        OK revision=10
        > FETCH 1
        DEPTH 10 10 0 3.10 15.00 5.00 lead-line 1931-06-02 C
        OK more
        > FETCH 100
        DEPTH 30 10 0 3.10 15.00 5.00 lead-line 1931-06-02 C
        OK end
        """,
    )
  })
}

test "an open cursor still gives a shoal that a later commit removes, and a new one doesn't" {
  with_passage(:multibeam_withdrawn, () => {
    expect send("ann", "ROUTE 4 5 5 25 5 NEEDS 5") == "OK revision=10"
    go_on_to(:check_committed)
    expect_dialogue(
      "ann",
      """
        > FETCH 100
        DEPTH 10 10 0 3.10 15.00 5.00 lead-line 1931-06-02 C
        OK end
        > ROUTE 4 5 5 25 5 NEEDS 5
        OK revision=11
        > FETCH 100
        OK end
        """,
    )
  })
}

test "the depth needed may be zero or negative, as over a bank that dries" {
  with_passage(:bank_committed, () => {
    expect_dialogue(
      "ann",
      """
        > ROUTE 4 5 5 25 5 NEEDS 0
        OK revision=13
        > FETCH 100
        DEPTH 0 0 0 -0.40 5.00 5.00 bank 2026-12-30 A1
        OK end
        > ROUTE 4 5 5 25 5 NEEDS -0.4
        OK revision=13
        > FETCH 100
        OK end
        """,
    )
  })
}

test "a route is refused if its NEEDS is misplaced, or has no proper depth" {
  with_passage(:bank_committed, () => {
    expect_dialogue(
      "ann",
      """
        > ROUTE 4 5 5 25 5 NEEDS 7.605
        ERR bad_depth
        > ROUTE 4 5 5 25 5 NEEDS 12000.01
        ERR bad_depth
        > ROUTE 4 5 5 25 5 NEEDS
        ERR arguments
        > ROUTE 4 NEEDS 8
        ERR arguments
        > ROUTE 4 5 5 NEEDS 8 25 5
        ERR arguments
        """,
    )
  })
}

test "a fetch that has left out a million cells answers, and the next goes on from there" {
  set_time_limit(120s)
  with_server(() => {
    soundings = List.filled_by(1000, i => "{20_005 + 10 * i} 5 30").join(" ")
    commit("channel 2020-01-01 A1 0", ["COVER 20000 0 30000 10", "SOUND {soundings}"])
    route = "ROUTE 0 20005 5{" 29995 5 20005 5".repeat(750)} 19995 5 NEEDS 5"
    expect send_anonymously("pilot", [route, "FETCH 100", "FETCH 100"])
      == ["OK revision=2", "OK more", "UNKNOWN 14985010 19990 0", "OK end"]
  })
}
