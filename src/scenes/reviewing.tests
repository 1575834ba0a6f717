// Reviewing a pending survey, and how long a review stays good.
import tasks
import server/scenarios
import ./helpers {
  commit, expect_dialogue, revision_in, send, send_all, send_anonymously, submit, with_server,
}
import ./passage { go_on_to, with_passage }

with scenarios

test "a review lists the cells that get deeper, and no others" {
  with_server(() => {
    commit("old 1990-05-01 C 0", [
      "COVER 0 0 70 10",
      "SOUND 1 1 5 11 1 5 21 1 5 31 1 2 41 1 5 51 1 5",
    ])
    commit("best 2000-05-01 A1 0", ["SOUND 32 2 4 52 2 5"])
    soundings = "SOUND 33 3 9 3 3 5.01 13 3 5 23 3 4.99 43 3 9 53 3 9 63 3 9"
    _ = submit("ann", "new 2020-05-01 B 0", ["COVER 0 0 40 10", "COVER 50 0 70 10", soundings])
    expect send_all("bo", ["REVIEW new", "FETCH 1", "FETCH 9", "REVIEW old"]) == [
      "OK revision=5 deeper=2",
      "DEEPER 0 0 5.00 1.00 1.00 old 1990-05-01 C 5.01 3.00 3.00 new 2020-05-01 B",
      "OK more",
      "DEEPER 30 0 2.00 31.00 1.00 old 1990-05-01 C 4.00 32.00 2.00 best 2000-05-01 A1",
      "OK end",
      "ERR not_pending",
    ]
  })
}

test "on a tie, a review shows the sounding that the cell has after the commit" {
  with_server(() => {
    commit("wreck 1990-05-01 C 0", ["SOUND 1 1 2"])
    commit("middle 2000-05-01 A1 0", ["SOUND 2 2 7"])
    (name, after) = each(
      ("first", "7.00 3.00 3.00 first 2020-05-01 B"),
      ("third", "7.00 2.00 2.00 middle 2000-05-01 A1"),
    )

    _ = submit("ann", "{name} 2020-05-01 B 0", ["COVER 0 0 10 10", "SOUND 3 3 7"])
    expect send_all("bo", ["REVIEW {name}", "FETCH 9", "COMMIT {name} 5", "CELL 5 5"])[1..5] == [
      "DEEPER 0 0 2.00 1.00 1.00 wreck 1990-05-01 C {after}",
      "OK end",
      "OK revision=6",
      "DEPTH 0 0 {after}",
    ]
  })
}

test "a review warns of a shoal that would be superseded as it arrives" {
  with_passage(:mistyped_wreck_submitted, () => {
    // The soundings of 2 m and 7.6 m would be superseded like the wreck, but are no shallower than
    // their cells, and the 4 m would count.
    expect send_all("ann", ["REVIEW wreck", "FETCH 100"])
      == ["OK revision=14 deeper=0 hidden=1", "OK end"]
    go_on_to(:wreck_resubmitted)
    expect send("ann", "REVIEW wreck") == "OK revision=16 deeper=0"
  })
}

type Meanwhile = committed | committed_by_reviewer | discarded | resubmitted | outdone

test "a review's cursor keeps its rows, whatever happens to the survey meanwhile" {
  with_server(() => {
    commit("old 1990-05-01 C 0", ["SOUND 1 -9 5 1 11 6"])
    coverage = "COVER 0 -10 10 20"
    _ = submit("ann", "new 2020-05-01 B 0", [coverage, "SOUND 2 -8 7 2 12 8"])
    expect send_all("bo", ["REVIEW new", "FETCH 1"]) == [
      "OK revision=3 deeper=2",
      "DEEPER 0 -10 5.00 1.00 -9.00 old 1990-05-01 C 7.00 2.00 -8.00 new 2020-05-01 B",
      "OK more",
    ]

    match each(Meanwhile.all) {
      :committed => expect send("ann", "COMMIT new 3") == "OK revision=4"
      :committed_by_reviewer => expect send("bo", "COMMIT new 3") == "OK revision=4"
      :discarded => expect send("ann", "DISCARD new") == "OK revision=4"
      :resubmitted => {
        expect send("ann", "DISCARD new") == "OK revision=4"
        expect submit("ann", "new 2021-05-01 A1 0", [coverage, "SOUND 3 13 1"]) == 5
      }
      :outdone => commit("newer 2021-05-01 A1 0", [coverage, "SOUND 3 13 9"])
    }

    expect send_all("bo", ["FETCH 9"])
      == ["DEEPER 0 10 6.00 1.00 11.00 old 1990-05-01 C 8.00 2.00 12.00 new 2020-05-01 B", "OK end"]
  })
}

test "a review still gives its rows after the reviewer discards its survey" {
  with_passage(:dredged_submitted, () => {
    expect send("ann", "REVIEW dredged") == "OK revision=19 deeper=1"
    go_on_to(:dredged_discarded)
    expect_dialogue(
      "ann",
      """
        > FETCH 100
        DEEPER 10 0 3.00 15.00 5.00 wreck 2026-12-31 B 9.00 15.00 5.00 dredged 2027-01-05 B
        OK end
        """,
    )
  })
}

test "a review and a route replace each other's cursor, and only on their own connection" {
  with_server(() => {
    commit("old 1990-05-01 C 0", ["SOUND 1 1 5"])
    _ = submit("ann", "new 2020-05-01 B 0", ["COVER 0 0 10 10", "SOUND 2 2 7"])
    expect send_all("bo", ["ROUTE 0 55 5", "REVIEW new"])
      == ["OK revision=3", "OK revision=3 deeper=1"]
    expect send_anonymously("pilot", ["FETCH 9"]) == ["ERR no_cursor"]
    expect send_all("cy", ["REVIEW new", "ROUTE 0 55 5", "FETCH 9"])
      == ["OK revision=3 deeper=1", "OK revision=3", "UNKNOWN 0 50 0", "OK end"]
    expect send_all("bo", ["FETCH 9"])
      == ["DEEPER 0 0 5.00 1.00 1.00 old 1990-05-01 C 7.00 2.00 2.00 new 2020-05-01 B", "OK end"]
  })
}

test "a commit can't remove a shallow point that was committed after its review" {
  with_server(() => {
    _ = submit("ann", "new 2020-05-01 A1 0", ["COVER 0 0 10 10", "SOUND 1 1 9"])
    expect send("bo", "REVIEW new") == "OK revision=1 deeper=0"
    commit("wreck 2019-05-01 D 0", ["SOUND 2 2 3"])
    expect send_all("bo", [
      "COMMIT new 1", "COMMIT new 2", "COMMIT new 4", "REVIEW new", "COMMIT new 3",
    ]) == ["ERR stale", "ERR stale", "ERR stale", "OK revision=3 deeper=1", "OK revision=4"]
  })
}

test "a review stays good when a survey of other cells is committed" {
  with_server(() => {
    _ = submit("ann", "new 2020-05-01 A1 0", ["COVER 0 0 10 10", "SOUND 1 1 9"])
    commit("next-door 2019-05-01 D 0", ["SOUND 12 2 3"])
    expect send("bo", "COMMIT new 1") == "OK revision=4"
  })
}

test "a review isn't good for another survey of the same name" {
  with_server(() => {
    _ = submit("ann", "new 2020-05-01 A1 0", ["SOUND 1 1 9"])
    expect send("ann", "DISCARD new") == "OK revision=2"
    _ = submit("ann", "new 2020-05-01 A1 0", ["SOUND 1 1 90"])
    expect send("bo", "COMMIT new 1") == "ERR stale"
  })
}

test "when overlapping surveys are committed at once, the second needs another review" {
  with_server(() => {
    names = ["one", "two"]
    for name in names { _ = submit(name, "{name} 2020-05-01 B 0", ["SOUND 1 1 5"]) }

    replies = simulate(only: [], () => tasks.map(names, name => send(name, "COMMIT {name} 2")))
    expect replies.sorted() == ["ERR stale", "OK revision=3"]
  })
}

test "a review that races with a commit either lists its shallow point, or is out of date" {
  with_server(() => {
    _ = submit("ann", "wreck 2019-05-01 D 0", ["SOUND 2 2 3"])
    _ = submit("bo", "new 2020-05-01 A1 0", ["COVER 0 0 10 10", "SOUND 1 1 9"])
    requests = [("ann", "COMMIT wreck 1"), ("bo", "REVIEW new")]
    replies = simulate(only: [], () => tasks.map(requests, ((client, line)) => send(client, line)))
    expect replies[0] == "OK revision=3"
    expect (replies[1][..], send("bo", "COMMIT new {revision_in(replies[1])}")[..]) is (
      "OK revision=2 deeper=0",
      "ERR stale",
    ) | ("OK revision=3 deeper=1", "OK revision=4")
  })
}

test "when a survey is committed and discarded at once, only one happens" {
  with_server(() => {
    _ = submit("ann", "bar 2020-05-01 B 0", ["COVER 0 0 10 10", "SOUND 1 1 5"])
    requests = [("ann", "COMMIT bar 1"), ("bo", "DISCARD bar")]
    replies = simulate(only: [], () => tasks.map(requests, ((client, line)) => send(client, line)))
    expect replies.sorted() == ["ERR not_pending", "OK revision=2"]
    expect send("cy", "CELL 1 1").starts_with("DEPTH") == (replies[0] == "OK revision=2")
  })
}
