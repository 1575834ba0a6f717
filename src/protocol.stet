// Parses a line into a request. README.md lists the commands.
import time
import ./rejection { Rejection }
import ./survey { Header, Name, Quality }

pub type Request = begin(Header) | submit | rollback | surveys

pub fn parse(line: [u8]) -> Request {
  text = line.utf8() else fail Rejection.command
  match text.words().list()[..] {
    ["BEGIN", name, date, quality] => :begin(Header {
      name: parse_name(name),
      date: parse_date(date),
      quality: parse_quality(quality),
    })
    ["SUBMIT"] => :submit
    ["ROLLBACK"] => :rollback
    ["SURVEYS"] => :surveys
    [word, ..] if is_command(word) => fail Rejection.arguments
    else => fail Rejection.command
  }
}

fn is_command(word: Str) -> Bool { word is "BEGIN" | "SUBMIT" | "ROLLBACK" | "SURVEYS" }

fn parse_name(word: Str) -> Name { Name.of(word) else fail Rejection.bad_name }

fn parse_date(word: Str) -> time.Date { time.Date.read(word) else fail Rejection.bad_date }

fn parse_quality(word: Str) -> Quality {
  Quality.all.first_where(quality => quality.label == word) else fail Rejection.bad_quality
}
