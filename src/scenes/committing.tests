// Committing or discarding a pending survey, and what then counts in a cell.
import server/scenarios { power_loss, start }
import ./helpers { commit, send, send_all, submit, with_server }

with scenarios

test "a survey counts only once it's committed" {
  with_server(() => {
    _ = submit("ann", "bar 2020-05-01 B -1.25", ["COVER 0 0 10 10", "SOUND 1 2 5"])
    expect send("bo", "CELL 5 5") == "UNKNOWN 0 0\nOK revision=1"
    expect send_all("ann", [
      "COMMIT bar 1",
      "COMMIT bar 1",
      "DISCARD bar",
      "BEGIN bar 2021-01-01 B 0",
    ]) == ["OK revision=2", "ERR not_pending", "ERR not_pending", "ERR exists"]

    power_loss()
    start([])
    expect send_all("cy", ["CELL 5 5", "SURVEYS"]) == [
      "DEPTH 0 0 3.75 1.00 2.00 bar 2020-05-01 B",
      "COUNTS 3.75 1.00 2.00 bar 2020-05-01 B covered",
      "OK revision=2",
      "COMMITTED bar 2020-05-01 B offset=-1.25 revision=2",
      "OK revision=2",
    ]
  })
}

test "a discarded survey's name can be used again" {
  with_server(() => {
    _ = submit("ann", "bar 2020-05-01 B 0", ["SOUND 1 2 5"])
    expect send_all("bo", ["DISCARD bar", "COMMIT bar 1"]) == ["OK revision=2", "ERR not_pending"]
    expect submit("ann", "bar 2020-05-01 B 0", ["SOUND 1 2 6"]) == 3
  })
}

test "a cell shows which surveys count, and what superseded the others" {
  with_server(() => {
    commit("multibeam 2010-01-01 A1 0", ["COVER -10 -10 0 0", "SOUND -1 -1 6"])
    commit("lead-line 1931-01-01 C 0", ["COVER -10 -10 0 0", "SOUND -2 -2 3"])
    commit("yacht 2025-01-01 D 0", ["SOUND -3 -3 9"])
    expect send_all("bo", ["CELL -5 -5"]) == [
      "DEPTH -10 -10 6.00 -1.00 -1.00 multibeam 2010-01-01 A1",
      "SUPERSEDED 3.00 -2.00 -2.00 lead-line 1931-01-01 C covered by=multibeam",
      "COUNTS 6.00 -1.00 -1.00 multibeam 2010-01-01 A1 covered",
      "COUNTS 9.00 -3.00 -3.00 yacht 2025-01-01 D spot",
      "OK revision=6",
    ]
  })
}

test "coverage with no sounding neither removes a shallow point nor makes water known" {
  with_server(() => {
    commit("report 1931-01-01 D 0", ["SOUND 5 5 2"])
    commit("multibeam 2010-01-01 A1 0", ["COVER 0 0 30 10", "SOUND 25 5 9"])
    expect send_all("bo", ["CELL 5 5"])[0] == "UNKNOWN 0 0 2.00 5.00 5.00 report 1931-01-01 D"
    expect send_all("bo", ["CELL 15 5"])[0] == "UNKNOWN 10 0"
  })
}
