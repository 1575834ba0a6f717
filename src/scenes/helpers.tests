// What the scenes in this folder share. A scene runs the real main on a simulated network, disk and
// clock, which starts on 2027-03-01.
import server/scenarios
import ../main

pub const token = "0123456789abcdef0123456789abcdef"

pub fn with_server(scenario: fn()) {
  scenarios.run(
    main.main,
    settings: ["--listen", "127.0.0.1:8090", "TOKENS=staff:{token}"],
    scenario,
  )
}

// Sends requests on the named connection, which stays open, and returns the lines of their replies.
// An error's explanation is left out.
pub fn send_anonymously(connection: Str, requests: [Str]) -> List<Text> {
  reply = scenarios.write_bytes_until(connection, "{requests.join("\n")}\n", 10s, so_far => {
    so_far.is_closed() or has_replies(so_far.bytes().utf8_lossy(), requests.size)
  })

  reply.bytes().utf8_lossy().lines().map(line => match line.words().list()[..] {
    ["ERR", reason, ..] => "ERR {reason}"
    else => "{line}"
  })
}

fn has_replies(text: Str, count: Int) -> Bool {
  text.ends_with("\n")
    and text.lines().count(line => line.starts_with("OK") or line.starts_with("ERR")) == count
}

// The same, after signing in.
pub fn send_all(connection: Str, requests: [Str]) -> List<Text> {
  auth = "AUTH {token}"
  lines = send_anonymously(connection, [auth[..]] + requests)
  if lines.first() == "OK" { copy lines[1..] } else { lines }
}

pub fn send(connection: Str, request: Str) -> Text { send_all(connection, [request]).join("\n") }

// Begins a load with these arguments, and sends its coverage and soundings.
pub fn load(connection: Str, header: Str, lines: [Str]) {
  expect send(connection, "BEGIN {header}") == "OK"
  expect send_all(connection, lines) == List.filled(lines.size, Text("OK"))
}

// Loads and submits a survey, and returns the revision that made.
pub fn submit(connection: Str, header: Str, lines: [Str]) -> Int {
  load(connection, header, lines)
  revision_in(send(connection, "SUBMIT"))
}

pub fn revision_in(reply: Str) -> Int {
  word = reply.words().first_where(word => word.starts_with("revision="))
  word?.trim_prefix("revision=").to_int() else panic("no revision in {reply}")
}

pub fn commit(header: Str, lines: [Str]) {
  revision = submit("loader", header, lines)
  expect send("loader", "COMMIT {header.cut(' ').0} {revision}") == "OK revision={revision + 1}"
}

// Sends the lines that begin with "> ", and expects the others in reply.
pub fn expect_dialogue(connection: Str, dialogue: Str) {
  lines = dialogue.lines()
  expect send_all(connection, lines.filter_map(line => line.strip_prefix("> "))).join("\n")
    == lines.filter(line => not line.starts_with("> ")).join("\n")
}
