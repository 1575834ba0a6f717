// These tests run the real main on a simulated network, disk and clock, which starts on 2027-03-01.
import tasks
import server/scenarios { close, power_loss, set_disk_fault, start, wait, write_bytes }

with scenarios

fn with_server(scenario: fn()) {
  scenarios.run(main, settings: ["--listen", "127.0.0.1:8090"], scenario)
}

// Sends requests on the named connection, which stays open, and returns the lines of their replies.
// An error's explanation is left out.
fn send_all(connection: Str, requests: [Str]) -> List<Text> {
  reply = write_bytes(connection, "{requests.join("\n")}\n", 10s).bytes().utf8_lossy()
  reply.lines().map(line => match line.words().list()[..] {
    ["ERR", reason, ..] => "ERR {reason}"
    else => "{line}"
  })
}

fn send(connection: Str, request: Str) -> Text { send_all(connection, [request]).join("\n") }

// ## Loading

test "a submitted survey survives a power failure" {
  with_server(() => {
    expect send_all("ann", ["BEGIN bar 2020-05-01 B", "SUBMIT"]) == ["OK", "OK revision=1"]
    power_loss()
    start([])
    expect send("bo", "SURVEYS") == "PENDING bar 2020-05-01 B revision=1\nOK revision=1"
  })
}

test "a load that's rolled back or cut off leaves nothing" {
  with_server(() => {
    expect send_all("ann", ["BEGIN bar 2020-05-01 B", "ROLLBACK", "SUBMIT", "ROLLBACK"])
      == ["OK", "OK", "ERR no_load", "ERR no_load"]
    expect send("ann", "BEGIN bar 2020-05-01 B") == "OK"
    _ = write_bytes("ann", "SUBMIT", 1s)
    close("ann")
    expect send("bo", "SURVEYS") == "OK revision=0"
  })
}

test "a refused request spoils the load" {
  with_server(() => {
    expect send_all("ann", [
      "BEGIN bar 2020-05-01 B",
      "BEGIN bay 2020-05-01 B",
      "SUBMIT",
      "SURVEYS",
    ]) == ["OK", "ERR loading", "ERR spoiled", "OK revision=0"]
    expect send_all("ann", ["BEGIN bar 2020-05-01 B", "SUBMIT"]) == ["OK", "OK revision=1"]
  })
}

test "a survey can't be dated after today, wherever it was made" {
  with_server(() => {
    expect send("ann", "BEGIN bar 2027-03-02 B") == "ERR future"
    wait(1h)  // It's now March 2 in Kiribati.
    expect send("bo", "BEGIN bar 2027-03-02 B") == "OK"
  })
}

test "when two clients submit the same name at once, only one succeeds" {
  with_server(() => {
    clients = ["ann", "bo"]
    for client in clients { expect send(client, "BEGIN bar 2020-05-01 B") == "OK" }

    replies = simulate(only: [], () => tasks.map(clients, client => send(client, "SUBMIT")))
    expect replies.sorted() == ["ERR exists", "OK revision=1"]
    expect send("ann", "BEGIN bar 2021-05-01 B") == "ERR exists"
  })
}

test "a survey that can't be saved isn't listed" {
  with_server(() => {
    set_disk_fault(:full)
    expect send_all("ann", ["BEGIN bar 2020-05-01 B", "SUBMIT"]) == ["OK", "ERR not_saved"]
    expect send("bo", "SURVEYS") == "OK revision=0"
  })
}

// ## Connections

test "a line that isn't a command closes the connection, and the lines after it aren't run" {
  with_server(() => {
    reply = write_bytes("stranger", "HELLO\nSURVEYS\n", 1s)
    expect reply.bytes() == "ERR command there's no such command\n"
    expect reply.is_closed()
  })
}

test "a line that's too long closes the connection" {
  with_server(() => {
    reply = write_bytes("stranger", "SURVEYS{" ".repeat(64 << 10)}\n", 1s)
    expect reply.bytes() == "ERR too_long a line may have 65536 bytes\n"
    expect reply.is_closed()
  })
}
