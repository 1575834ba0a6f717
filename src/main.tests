// These tests run the real main on a simulated network, disk and clock, which starts on 2027-03-01.
import tasks
import server/scenarios { close, power_loss, set_disk_fault, start, wait, write_bytes }

with scenarios

fn with_server(scenario: fn()) {
  scenarios.run(main, settings: ["--listen", "127.0.0.1:8090"], scenario)
}

// Sends requests on the named connection, which stays open, and returns the lines of their replies.
// An error's explanation is left out.
fn send_all(connection: Str, requests: [Str]) -> List<Text> {
  reply = write_bytes(connection, "{requests.join("\n")}\n", 10s).bytes().utf8_lossy()
  reply.lines().map(line => match line.words().list()[..] {
    ["ERR", reason, ..] => "ERR {reason}"
    else => "{line}"
  })
}

fn send(connection: Str, request: Str) -> Text { send_all(connection, [request]).join("\n") }

// Begins a load with these arguments, and sends its coverage and soundings.
fn load(connection: Str, header: Str, lines: [Str]) {
  expect send(connection, "BEGIN {header}") == "OK"
  expect send_all(connection, lines) == List.filled(lines.size, Text("OK"))
}

// ## Loading

test "a submitted survey survives a power failure" {
  with_server(() => {
    requests = [
      "BEGIN bar 2020-05-01 B -1.25",
      "COVER 0 0 30 10",
      "SOUND 1 1 5 2 2 4 45 5 6",
      "SUBMIT",
    ]
    expect send_all("ann", requests)
      == ["OK", "OK", "OK", "OK revision=1 covered=3 sounded=2 surveyed=1"]
    power_loss()
    start([])
    expect send("bo", "SURVEYS")
      == "PENDING bar 2020-05-01 B offset=-1.25 revision=1\nOK revision=1"
  })
}

test "a load that's rolled back or cut off leaves nothing" {
  with_server(() => {
    expect send_all("ann", ["BEGIN bar 2020-05-01 B 0", "ROLLBACK", "SUBMIT", "ROLLBACK"])
      == ["OK", "OK", "ERR no_load", "ERR no_load"]
    load("ann", "bar 2020-05-01 B 0", ["SOUND 1 1 5"])
    _ = write_bytes("ann", "SUBMIT", 1s)
    close("ann")
    expect send("bo", "SURVEYS") == "OK revision=0"
  })
}

test "a refused request spoils the load" {
  with_server(() => {
    for (request, reason) in [
      ("SOUND 2 2 4,5", "bad_depth"),
      ("BEGIN bay 2020-05-01 B 0", "loading"),
      ("COVER 0 0 10010 10000", "too_many_cells"),
    ] {
      load("ann", "bar 2020-05-01 B 0", ["SOUND 1 1 5"])
      expect send_all("ann", [request, "SOUND 3 3 6", "SUBMIT", "SURVEYS"])
        == ["ERR {reason}", "ERR spoiled", "ERR spoiled", "OK revision=0"]
    }
  })
}

test "a survey needs a sounding" {
  with_server(() => {
    load("ann", "bar 2020-05-01 B 0", ["COVER 0 0 10 10"])
    expect send_all("ann", ["SUBMIT", "SOUND 1 1 5"]) == ["ERR no_soundings", "ERR no_load"]
  })
}

test "a survey can't be dated after today, wherever it was made" {
  with_server(() => {
    expect send("ann", "BEGIN bar 2027-03-02 B 0") == "ERR future"
    wait(1h)  // It's now March 2 in Kiribati.
    expect send("bo", "BEGIN bar 2027-03-02 B 0") == "OK"
  })
}

test "when two clients submit the same name at once, only one succeeds" {
  with_server(() => {
    clients = ["ann", "bo"]
    for client in clients { load(client, "bar 2020-05-01 B 0", ["SOUND 1 1 5"]) }

    replies = simulate(only: [], () => tasks.map(clients, client => send(client, "SUBMIT")))
    expect replies.sorted() == ["ERR exists", "OK revision=1 covered=0 sounded=1 surveyed=0"]
    expect send("ann", "BEGIN bar 2021-05-01 B 0") == "ERR exists"
  })
}

test "a survey that can't be saved isn't listed" {
  with_server(() => {
    set_disk_fault(:full)
    load("ann", "bar 2020-05-01 B 0", ["SOUND 1 1 5"])
    expect send("ann", "SUBMIT") == "ERR not_saved"
    expect send("bo", "SURVEYS") == "OK revision=0"
  })
}

// ## Connections

test "a line that isn't a command closes the connection, and the lines after it aren't run" {
  with_server(() => {
    reply = write_bytes("stranger", "HELLO\nSURVEYS\n", 1s)
    expect reply.bytes() == "ERR command there's no such command\n"
    expect reply.is_closed()
  })
}

test "a line that's too long closes the connection" {
  with_server(() => {
    reply = write_bytes("stranger", "SURVEYS{" ".repeat(64 << 10)}\n", 1s)
    expect reply.bytes() == "ERR too_long a line may have 65536 bytes\n"
    expect reply.is_closed()
  })
}
