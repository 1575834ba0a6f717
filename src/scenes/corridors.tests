// ROUTE and LEAST.
import server/scenarios
import ./helpers { commit, send, send_all, with_server }

with scenarios

test "a route lists each cell's least depth, or that it's unknown" {
  with_server(() => {
    commit("bar 2020-05-01 B 0", ["COVER 0 0 20 10", "SOUND 1 1 7 12 2 5 13 3 6 33 3 4 5 15 1"])
    expect send_all("bo", ["ROUTE 2 5 5 35 5", "FETCH 3", "FETCH 3", "FETCH 3"]) == [
      "OK revision=2",
      "DEPTH 0 0 0 7.00 1.00 1.00 bar 2020-05-01 B",
      "DEPTH 10 10 0 5.00 12.00 2.00 bar 2020-05-01 B",
      "UNKNOWN 20 20 0",
      "OK more",
      "UNKNOWN 30 30 0 4.00 33.00 3.00 bar 2020-05-01 B",
      "OK end",
      "ERR no_cursor",
    ]
  })
}

test "the shallowest point is the first of the least that count, even in an unknown cell" {
  with_server(() => {
    expect send("bo", "LEAST 2 5 5 45 5") == "OK revision=0 surveyed=0 unknown=5"
    commit("old 1990-05-01 B 0", ["SOUND 1 1 2"])
    commit("bar 2020-05-01 B 0", ["COVER 0 0 30 10", "SOUND 1 1 7 12 2 5 23 3 5 43 3 4 5 15 1"])
    expect send_all("bo", ["LEAST 2 5 5 35 5", "LEAST 2 5 5 45 5"]) == [
      "SHALLOWEST 10 10 0 5.00 12.00 2.00 bar 2020-05-01 B",
      "OK revision=4 surveyed=3 unknown=1",
      "SHALLOWEST 40 40 0 4.00 43.00 3.00 bar 2020-05-01 B",
      "OK revision=4 surveyed=3 unknown=2",
    ]
  })
}

test "a corridor that's too large to summarize can still be fetched" {
  with_server(() => {
    expect send_all("bo", ["LEAST 200 0 5 9000000 5", "ROUTE 200 0 5 9000000 5", "FETCH 1"])
      == ["ERR too_large", "OK revision=0", "UNKNOWN 0 -210 0", "OK more"]

    // This is just over the limit. test/largest.py has one that's just under it.
    expect send("bo", "LEAST 10000 0 5 80000 5") == "ERR too_large"
  })
}

test "a cursor doesn't see a survey that's committed while it's open" {
  with_server(() => {
    expect send_all("bo", ["ROUTE 0 5 5 15 5", "FETCH 1"])
      == ["OK revision=0", "UNKNOWN 0 0 0", "OK more"]
    commit("bar 2020-05-01 B 0", ["COVER 0 0 20 10", "SOUND 1 1 7 12 2 5"])
    expect send_all("bo", ["FETCH 9"]) == ["UNKNOWN 10 10 0", "OK end"]
  })
}

test "every sounding of a long line is kept, and every leg and row of a long route is given" {
  with_server(() => {
    soundings = List.filled_by(300, i => "{10 * i + 5} 5 {400 - i}").join(" ")
    commit("bar 2020-05-01 B 0", ["COVER 0 0 3000 10", "SOUND {soundings}"])

    // Each leg has two cells.
    waypoints = List.filled_by(300, i => "{10 * i + 5} 5").join(" ")
    expected = List.filled_by(598, row => {
      i = (row + 1) / 2
      "DEPTH {10 * i} {10 * i} 0 {400 - i}.00 {10 * i + 5}.00 5.00 bar 2020-05-01 B"
    })

    expect send_all("bo", ["ROUTE 0 {waypoints}", "FETCH 10000"])
      == [Text("OK revision=2")] + expected + [Text("OK end")]
    expect send_all("bo", ["LEAST 0 {waypoints}"]) == [
      "SHALLOWEST 2990 2990 0 101.00 2995.00 5.00 bar 2020-05-01 B",
      "OK revision=2 surveyed=598 unknown=0",
    ]
  })
}

test "a straight line is as long with 3,001 waypoints as with two" {
  with_server(() => {
    many = List.filled_by(3001, i => "{5 + 2 * i} {5 + 2 * i}").join(" ")
    for waypoints in ["5 5 6005 6005", many[..]] {
      expect send_all("bo", ["ROUTE 0 {waypoints}", "FETCH 10000"]).last_items(2)
        == ["UNKNOWN 8485 6000 6000", "OK end"]
    }
  })
}
