// Loading a survey, up to its SUBMIT.
import tasks
import server/scenarios { close, power_loss, start, wait, write_bytes }
import ./helpers { load, send, send_all, with_server }

with scenarios

test "a submitted survey survives a power failure" {
  with_server(() => {
    requests = [
      "BEGIN bar 2020-05-01 B -1.25",
      "COVER 0 0 30 10",
      "SOUND 1 1 5 2 2 4 45 5 6",
      "SUBMIT",
    ]
    expect send_all("ann", requests)
      == ["OK", "OK", "OK", "OK revision=1 covered=3 sounded=2 surveyed=1"]
    power_loss()
    start([])
    expect send("bo", "SURVEYS")
      == "PENDING bar 2020-05-01 B offset=-1.25 revision=1\nOK revision=1"
  })
}

test "a load that's rolled back or cut off leaves nothing" {
  with_server(() => {
    expect send_all("ann", ["BEGIN bar 2020-05-01 B 0", "ROLLBACK", "SUBMIT", "ROLLBACK"])
      == ["OK", "OK", "ERR no_load", "ERR no_load"]
    load("ann", "bar 2020-05-01 B 0", ["SOUND 1 1 5"])
    _ = write_bytes("ann", "SUBMIT", 1s)
    close("ann")
    expect send("bo", "SURVEYS") == "OK revision=0"
  })
}

test "a survey needs a sounding" {
  with_server(() => {
    load("ann", "bar 2020-05-01 B 0", ["COVER 0 0 10 10"])
    expect send_all("ann", ["SUBMIT", "SOUND 1 1 5"]) == ["ERR no_soundings", "ERR no_load"]
  })
}

test "a survey can't be dated after today, wherever it was made" {
  with_server(() => {
    expect send("ann", "BEGIN bar 2027-03-02 B 0") == "ERR future"
    wait(1h)  // It's now March 2 in Kiribati.
    expect send("bo", "BEGIN bar 2027-03-02 B 0") == "OK"
  })
}

test "when two clients submit the same name at once, only one succeeds" {
  with_server(() => {
    clients = ["ann", "bo"]
    for client in clients { load(client, "bar 2020-05-01 B 0", ["SOUND 1 1 5"]) }

    replies = simulate(only: [], () => tasks.map(clients, client => send(client, "SUBMIT")))
    expect replies.sorted() == ["ERR exists", "OK revision=1 covered=0 sounded=1 surveyed=0"]
    expect send("ann", "BEGIN bar 2021-05-01 B 0") == "ERR exists"
  })
}
