test "a malformed request is told what's wrong with it" {
  for (line, expected) in [
    ("", Rejection.command),
    ("begin bar 2020-05-01 B 0", :command),
    ("BEGIN bar", :arguments),
    ("SUBMIT now", :arguments),
    ("BEGIN Bar 2020-05-01 B 0", :bad_name),
    ("BEGIN bar 2021-02-29 B 0", :bad_date),
    ("BEGIN bar 2020-05-01 E 0", :bad_quality),
    ("BEGIN bar 2020-05-01 B 0.005", :bad_depth),
    ("BEGIN bar 2020-05-01 B 0 REPLACES", :arguments),
    ("BEGIN bar 2020-05-01 B 0 replaces bay", :arguments),
    ("BEGIN bar 2020-05-01 B 0 REPLACES Bay", :bad_name),
    ("COVER 0 0 15 10", :bad_block),
    ("COVER 0 0 0 10", :bad_block),
    ("COVER 0 10 10 0", :bad_block),
    ("SOUND", :arguments),
    ("SOUND 1 1 5 2 2", :arguments),
    ("SOUND 1 1 5.001", :bad_depth),
    ("SOUND 1 1 12000.01", :bad_depth),
    ("SOUND 1 1 NaN", :bad_depth),
    ("SOUND 1.001 1 5", :bad_position),
    ("SOUND 1 -10000000.01 5", :bad_position),
    ("ROUTE 10", :arguments),
    ("ROUTE 10 1 1 2", :arguments),
    ("ROUTE -1 1 1", :bad_width),
    ("ROUTE 10000.01 1 1", :bad_width),
    ("ROUTE 4 5 5 NEEDS 7.605", :bad_depth),
    ("ROUTE 4 5 5 NEEDS 12000.01", :bad_depth),
    ("ROUTE 4 5 5 NEEDS -12000.01", :bad_depth),
    ("ROUTE 4 5 5 NEEDS deep", :bad_depth),
    ("ROUTE 4 5 5 NEEDS", :arguments),
    ("ROUTE 4 5 5 NEEDS 8 9", :arguments),
    ("ROUTE 4 5 5 NEEDS 8 25 5", :arguments),
    ("ROUTE 4 5 5 NEEDS 8 NEEDS 9", :arguments),
    ("ROUTE 4 5 5 NEEDS NEEDS", :arguments),
    ("ROUTE 4 5 5 25 NEEDS 8", :arguments),
    ("ROUTE 4 NEEDS 8", :arguments),
    ("ROUTE 4 NEEDS deep", :arguments),
    ("ROUTE NEEDS 8", :arguments),
    ("ROUTE NEEDS 5 5", :arguments),
    ("ROUTE wide 5 5 NEEDS", :arguments),
    ("ROUTE wide 5 5 NEEDS deep", :bad_width),
    ("ROUTE 4 5 5 needs 8", :bad_position),
    ("LEAST 4 5 5 NEEDS 8", :bad_position),
    ("FETCH 0", :bad_count),
    ("FETCH 10001", :bad_count),
    ("COMMIT bar", :arguments),
    ("COMMIT bar -1", :bad_revision),
    ("REVIEW WITHOUT", :bad_name),
    ("REVIEW without bar", :arguments),
    ("REVIEW WITHOUT Bar", :bad_name),
    ("WITHDRAW bar", :arguments),
    ("WITHDRAW Bar 1", :bad_name),
    ("WITHDRAW bar -1", :bad_revision),
  ] {
    expect rejection_of(line) == expected
  }
}

fn rejection_of(line: Str) -> Rejection? {
  _ = parse(line) catch reason { return reason }
  none
}

type Centimeters = Int where -1_200_000 <= it <= 1_200_000

test "a depth is read and written to the exact centimeter" (cm: Centimeters) {
  sign = if cm < 0 { "-" } else { "" }
  text = "{sign}{cm.abs() / 100}.{(cm.abs() % 100).zero_pad(2)}"
  expect parse_reading(text).units == cm
  expect "{parse_reading(text)}" == text
}

test "a depth may have fewer places, or more if they're zeros" {
  expect ["7", "7.1", "-0.07", "4.350"].map(text => parse_reading(text).units)
    == [700, 710, -7, 435]
}
