import random
import time
import ./grid { Point }
import ./survey { Depth, Quality }

fn spot(year: time.Year, quality: Quality, depth: Depth) -> Finding {
  Finding {
    survey: Header { name: "s", date: time.Date { year, month: 1, day: 1 }, quality, offset: 0 },
    sounding: Sounding { position: Point { east: 0, north: 0 }, depth },
    is_covered: false,
  }
}

fn covered(year: time.Year, quality: Quality, depth: Depth) -> Finding {
  Finding { ..spot(year, quality, depth), is_covered: true }
}

// Returns the least depth, which has to be the same in the opposite order.
fn depth_of(findings: [Finding]) -> Depth? {
  depth = judge(findings).least()?.sounding.depth
  expect judge(findings.reversed()).least()?.sounding.depth == depth
  depth
}

test "a later survey supersedes one that's no better, and no other" {
  best_first = [Quality.a1, :a2, :b, :c, :d]
  earlier = each(0..5)
  later = each(0..5)
  findings = [covered(1990, best_first[earlier], 3), covered(2020, best_first[later], 9)]
  expect depth_of(findings) == if later <= earlier { 9 } else { 3 }
}

test "a poorer survey's shallow point counts, if it's the later one" {
  expect depth_of([covered(1990, :a1, 9), covered(2020, :d, 3)]) == 3
}

test "surveys of the same day both count" {
  expect depth_of([covered(2020, :d, 3), covered(2020, :a1, 9)]) == 3
}

test "a sounding outside its survey's coverage counts, but supersedes nothing" {
  expect depth_of([covered(1990, :d, 3), spot(2020, :a1, 9)]) == 3
  expect depth_of([covered(1990, :a1, 9), spot(2020, :d, 3)]) == 3
  expect depth_of([spot(1990, :b, 3), covered(2020, :b, 9)]) == 9
}

test "superseding one shallow point uncovers the next" {
  expect depth_of([covered(1950, :c, 2), covered(1990, :a1, 5), covered(2020, :b, 9)]) == 5
}

test "a cell is unknown unless a survey covers it" {
  expect judge([]) == :unknown(none)
  expect judge([spot(2020, :a1, 9)]) == :unknown(spot(2020, :a1, 9))
  expect judge([spot(2020, :a1, 3), covered(1900, :d, 9)]) == :surveyed(spot(2020, :a1, 3))
}

// A test's time is limited, and comparing every pair of these would take far longer.
test "a cell that has been surveyed again every day is judged quickly" {
  first = time.Date { year: 1500, month: 1, day: 1 }
  findings = List.filled_by(150_000, day => {
    var finding = covered(1500, :a1, Depth.units(day))
    finding.survey.date = first.plus_days(day) else panic("that is before the year 2000")
    finding
  })

  expect depth_of(findings) == 1499.99
}

test "a superseded finding names the first survey to supersede it" (seed: u64) {
  var rng = random.new(seed)
  findings = List.filled_by(rng.below(40), index => {
    var finding = spot(2000 + rng.below(12), Quality.all[rng.below(5)], 5)
    finding.survey.name = "s{index}"
    finding.is_covered = rng.below(4) > 0
    finding
  })

  expect superseded_by(findings)
    == findings.map(it => findings.first_where(other => other.supersedes(it))?.survey.name)
}
