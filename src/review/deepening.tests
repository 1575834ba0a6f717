import time
import ../grid { Point }
import ../rows
import ../survey { Depth, Header, Name, Quality, Sounding }

const history_size = 100_000

// How something goes from one survey to the next, in the order of their names.
type Trend = rising | falling | scattered

fn Trend.at(self, index: Int) -> Int {
  match self {
    :rising => index
    :falling => history_size - index
    :scattered => index * 7919 % history_size
  }
}

fn finding(name: Name, day: Int, quality: Quality, depth_cm: Int, is_covered: Bool) -> Finding {
  date = time.Date { year: 1700, month: 1, day: 1 }.plus_days(day) else panic("it's before 2000")
  Finding {
    survey: Header { name, date, quality, offset: 0 },
    sounding: Sounding { position: Point { east: 0, north: 0 }, depth: Depth.units(depth_cm) },
    is_covered,
  }
}

// A test's steps are limited, and comparing every pair of these findings would take too many.
test "whatever a cell's history, its work grows no faster than its number of surveys" {
  dates = each(Trend.all)
  depths = each(Trend.rising, :falling)
  is_mixed = each(false, true)
  findings = List.filled_by(history_size, index => {
    quality = if is_mixed { Quality.all[index % 5] } else { :b }
    is_covered = not is_mixed or index % 3 == 0
    finding("s{index.zero_pad(6)}", dates.at(index), quality, depths.at(index), is_covered)
  })

  // These are what ROUTE and LEAST, REVIEW, and CELL do with a cell's findings.
  least = judge(findings).least() else panic("the cell has soundings")
  latest = finding("new", history_size + 1, :a1, history_size + 1, true)
  deepening = compare_depths(findings, Effect { added: latest, removed: none })
  listed = rows.finding_rows(findings)

  expect deepening == Deepening { before: least, after: latest }
  counted = List.filled_by(history_size, index => {
    if listed[index].starts_with("COUNTS") { findings[index].sounding.depth } else { 24_000 }
  })

  expect counted.min() == least.sounding.depth
}
