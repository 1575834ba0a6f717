// Parses a line into a request. README.md lists the commands.
import time
import ./corridor { Corridor, HalfWidth }
import ./grid { Block, Coordinate, Meters, Point }
import ./rejection { Rejection }
import ./review/change { Proposal }
import ./survey { Header, Name, Quality, Reading }

pub type RowCount = Int where 1 <= it <= 10_000

pub type Request =
  | auth(token: Text)
  | begin(header: Header, replaces: Name?)
  | cover(Block)
  | sound(List<(Point, Reading)>)
  | submit
  | rollback
  | review(Proposal)
  | commit(name: Name, reviewed: Int)
  | discard(Name)
  | withdraw(name: Name, reviewed: Int)
  | surveys
  | cell(Point)
  | least(Corridor)
  | route(corridor: Corridor, needs: Reading?)
  | fetch(RowCount)

// Anyone may ask about committed surveys. The rest is for those who have signed in.
pub fn Request.is_public(self) -> Bool {
  self is :auth(_) | :cell(_) | :least(_) | :route(_, _) | :fetch(_)
}

pub fn parse(line: [u8]) -> Request {
  text = line.utf8() else fail Rejection.command
  words = text.words().list()
  match words[..] {
    ["AUTH", token] => :auth(token)
    ["BEGIN", name, date, quality, offset] =>
      :begin(parse_header(name, date, quality, offset), none)
    ["BEGIN", name, date, quality, offset, "REPLACES", replaced] =>
      :begin(parse_header(name, date, quality, offset), parse_name(replaced))
    ["COVER", west, south, east, north] => :cover(
      Block.between(parse_point(west, south), parse_point(east, north))
        else fail Rejection.bad_block
    )
    ["SOUND", _, ..] => :sound(parse_soundings(words[1..]))
    ["SUBMIT"] => :submit
    ["ROLLBACK"] => :rollback
    ["REVIEW", name] => :review(:commit(parse_name(name)))
    ["REVIEW", "WITHOUT", name] => :review(:withdraw(parse_name(name)))
    ["COMMIT", name, revision] => :commit(parse_name(name), parse_revision(revision))
    ["DISCARD", name] => :discard(parse_name(name))
    ["WITHDRAW", name, revision] => :withdraw(parse_name(name), parse_revision(revision))
    ["SURVEYS"] => :surveys
    ["CELL", east, north] => :cell(parse_point(east, north))
    ["LEAST", half_width, ..] => :least(parse_corridor(half_width, words[2..]))
    ["ROUTE", _, ..] => parse_route(words[1..])
    ["FETCH", count] => :fetch(parse_row_count(count))
    [word, ..] if is_command(word) => fail Rejection.arguments
    else => fail Rejection.command
  }
}

fn is_command(word: Str) -> Bool {
  word is "AUTH" | "BEGIN" | "COVER" | "SOUND" | "SUBMIT" | "ROLLBACK" | "REVIEW" | "COMMIT"
    | "DISCARD" | "WITHDRAW" | "SURVEYS" | "CELL" | "LEAST" | "ROUTE" | "FETCH"
}

fn parse_header(name: Str, date: Str, quality: Str, offset: Str) -> Header {
  Header {
    name: parse_name(name),
    date: parse_date(date),
    quality: parse_quality(quality),
    offset: parse_reading(offset),
  }
}

fn parse_name(word: Str) -> Name { Name.of(word) else fail Rejection.bad_name }

fn parse_date(word: Str) -> time.Date { time.Date.read(word) else fail Rejection.bad_date }

fn parse_revision(word: Str) -> Int { word.parse_digits(10) else fail Rejection.bad_revision }

fn parse_quality(word: Str) -> Quality {
  Quality.all.first_where(quality => quality.label == word) else fail Rejection.bad_quality
}

fn parse_soundings(words: [Str]) -> List<(Point, Reading)> {
  words.chunks(3).map(chunk => {
    [east, north, reading] = chunk else fail Rejection.arguments
    (parse_point(east, north), parse_reading(reading))
  })
}

fn parse_route(words: [Str]) -> Request {
  at = words.find("NEEDS") else return :route(parse_corridor(words[0], words[1..]), none)
  [half_width, ..] = words[..at] else fail Rejection.arguments
  [depth] = words[at + 1..] else fail Rejection.arguments
  if depth == "NEEDS" { fail Rejection.arguments }
  :route(parse_corridor(half_width, words[1..at]), parse_reading(depth))
}

fn parse_corridor(half_width: Str, coordinates: [Str]) -> Corridor {
  waypoints = coordinates.chunks(2).map(chunk => {
    [east, north] = chunk else fail Rejection.arguments
    parse_point(east, north)
  })

  if waypoints.is_empty() { fail Rejection.arguments }
  Corridor(waypoints, parse_half_width(half_width))
}

fn parse_half_width(word: Str) -> HalfWidth {
  HalfWidth.of(Meters.read(word) else fail Rejection.bad_width) else fail Rejection.bad_width
}

fn parse_row_count(word: Str) -> RowCount {
  RowCount.of(word.parse_digits(10) else fail Rejection.bad_count) else fail Rejection.bad_count
}

fn parse_point(east: Str, north: Str) -> Point {
  Point { east: parse_coordinate(east), north: parse_coordinate(north) }
}

fn parse_coordinate(word: Str) -> Coordinate {
  Coordinate.of(Meters.read(word) else fail Rejection.bad_position) else fail Rejection.bad_position
}

// A fraction of a centimeter is refused, and never rounded.
fn parse_reading(word: Str) -> Reading {
  Reading.of(Meters.read(word) else fail Rejection.bad_depth) else fail Rejection.bad_depth
}
