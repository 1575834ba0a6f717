// Signing in, the log, and what closes a connection.
import server/scenarios { checkpoint, wait, write_bytes }
import ./helpers { commit, load, send, send_anonymously, submit, token, with_server }

with scenarios

test "anyone may ask about depths, and everything else needs a sign-in" {
  with_server(() => {
    _ = submit("ann", "bar 2020-05-01 B 0", ["SOUND 1 1 5"])
    for request in [
      "BEGIN bay 2020-05-01 B 0",
      "BEGIN bay 2020-05-01 B 0 REPLACES bar",
      "COVER 0 0 10 10",
      "SOUND 1 1 5",
      "SUBMIT",
      "ROLLBACK",
      "REVIEW bar",
      "REVIEW WITHOUT bar",
      "COMMIT bar 1",
      "DISCARD bar",
      "WITHDRAW bar 1",
      "SURVEYS",
    ] {
      expect send_anonymously("pilot", [request]) == ["ERR sign_in"]
    }

    expect send_anonymously("pilot", ["CELL 5 5", "LEAST 0 5 5", "ROUTE 0 5 5", "FETCH 9"]) == [
      "UNKNOWN 0 0",
      "OK revision=1",
      "OK revision=1 surveyed=0 unknown=1",
      "OK revision=1",
      "UNKNOWN 0 0 0",
      "OK end",
    ]
  })
}

test "the log says who changed what" {
  with_server(() => {
    since = checkpoint()
    commit("bar 2020-05-01 B 0", ["SOUND 1 1 5"])
    _ = submit("ann", "bay 2020-05-01 B 0", ["SOUND 1 1 5"])
    expect send("ann", "DISCARD bay") == "OK revision=4"
    commit("fix 2020-05-01 B 0 REPLACES bar", ["SOUND 1 1 6"])
    expect send("ann", "WITHDRAW fix 6") == "OK revision=7"
    expect since.log_lines().filter(line => line.starts_with("revision")) == [
      "revision 1: staff submitted bar",
      "revision 2: staff committed bar",
      "revision 3: staff submitted bay",
      "revision 4: staff discarded bay",
      "revision 5: staff submitted fix",
      "revision 6: staff committed fix",
      "revision 6: staff withdrew bar",
      "revision 7: staff withdrew fix",
    ]
  })
}

test "ten silent minutes close the connection, and end its load" {
  with_server(() => {
    load("ann", "bar 2020-05-01 B 0", ["SOUND 1 1 5"])
    wait(590s)
    expect send("ann", "SOUND 2 2 4") == "OK"
    wait(610s)
    expect write_bytes("ann", "SUBMIT\n", 1s).is_closed()
    expect send("bo", "SURVEYS") == "OK revision=0"
  })
}

test "a minute's pause in the middle of a line closes the connection" {
  with_server(() => {
    load("ann", "bar 2020-05-01 B 0", ["SOUND 1 1 5"])
    expect not write_bytes("ann", "SOUND 2 2", 55s).is_closed()
    reply = write_bytes("ann", "", 10s)
    expect reply.is_closed() and reply.bytes().is_empty()
  })
}

test "a wrong token closes the connection" {
  with_server(() => {
    reply = write_bytes("stranger", "AUTH guess\nAUTH {token}\n", 1s)
    expect reply.bytes() == "ERR denied the token isn't accepted\n"
    expect reply.is_closed()
  })
}

test "a line that isn't a command closes the connection, and the lines after it aren't run" {
  with_server(() => {
    reply = write_bytes("stranger", "HELLO\nSURVEYS\n", 1s)
    expect reply.bytes() == "ERR command there's no such command\n"
    expect reply.is_closed()
  })
}

test "a line that's too long closes the connection" {
  with_server(() => {
    reply = write_bytes("stranger", "SURVEYS{" ".repeat(64 << 10)}\n", 1s)
    expect reply.bytes() == "ERR too_long a line may have 65536 bytes\n"
    expect reply.is_closed()
  })
}
