test "a malformed request is told what's wrong with it" {
  for (line, expected) in [
    ("", Rejection.command),
    ("begin bar 2020-05-01 B", :command),
    ("BEGIN bar", :arguments),
    ("SUBMIT now", :arguments),
    ("BEGIN Bar 2020-05-01 B", :bad_name),
    ("BEGIN bar 2021-02-29 B", :bad_date),
    ("BEGIN bar 2020-05-01 E", :bad_quality),
  ] {
    expect rejection_of(line) == expected
  }
}

fn rejection_of(line: Str) -> Rejection? {
  _ = parse(line) catch reason { return reason }
  none
}
