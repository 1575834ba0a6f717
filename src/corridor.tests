import random

fn point_cm(x: Int, y: Int) -> Point { Point { east: Meters.units(x), north: Meters.units(y) } }

// Each cell of a corridor as (meters along, column, row).
fn scan(half_width: HalfWidth, waypoints: [(Int, Int)]) -> List<(Int, Int, Int)> {
  points = waypoints.map(((x, y)) => point_cm(100 * x, 100 * y))
  Scan(Corridor(points, half_width)).map(it => (it.along_m, it.cell.column, it.cell.row))
}

test "cells come in the order that they're passed, and a turn's cell once for each leg" {
  expect scan(0, [(25, 5), (5, 5), (5, -15)])
    == [(0, 2, 0), (10, 1, 0), (20, 0, 0), (20, 0, 0), (30, 0, -1), (40, 0, -2)]
}

test "the distance along the route includes every earlier leg" {
  expect scan(0, [(5, 5), (35, 5), (35, 15), (15, 15), (15, 25)]).map(((along, _, _)) => along)
    == [0, 10, 20, 30, 30, 40, 40, 50, 60, 60, 70]
}

test "a route that doubles back has its cells again" {
  expect scan(0, [(5, 5), (15, 5), (5, 5), (15, 5)])
    == [(0, 0, 0), (10, 1, 0), (10, 1, 0), (20, 0, 0), (20, 0, 0), (30, 1, 0)]
}

test "a cell counts if the corridor only touches its edge or its corner" {
  expect scan(4.99, [(5, 5)]) == [(0, 0, 0)]
  expect scan(5, [(5, 5)]) == [(0, -1, 0), (0, 0, -1), (0, 0, 0), (0, 0, 1), (0, 1, 0)]
  expect scan(0, [(5, 5), (15, 15)]) == [(0, 0, 0), (7, 0, 1), (7, 1, 0), (14, 1, 1)]

  // The corner at (0, 10) is exactly 5 m from this leg.
  expect scan(5, [(-37, -24), (43, 36)]).any(((_, column, row)) => column == -1 and row == 1)
  expect not scan(4.99, [(-37, -24), (43, 36)]).any(((_, column, row)) => column == -1 and row == 1)
}

test "a repeated waypoint changes nothing" {
  expect scan(7, [(5, 5), (5, 5), (45, 25), (45, 25)]) == scan(7, [(5, 5), (45, 25)])
}

test "the longest and widest corridor can be scanned" {
  far = 1_000_000_000
  east = each(-far, far)
  north = each(-far, far)
  var cells = Scan(Corridor([point_cm(east, north), point_cm(-east, -north)], 10_000))
  for _ in 0..1000 { expect cells.next()?.along_m == 0 }
}

// The distance from a leg to a cell, found another way: it's convex along the leg, so a ternary
// search finds the least.
fn distance_cm(start: (Int, Int), end: (Int, Int), cell: Cell) -> F64 {
  var low = 0.0, high = 1.0
  for _ in 0..90 {
    third = (high - low) / 3.0
    if distance_at(low + third, start, end, cell) < distance_at(high - third, start, end, cell) {
      high -= third
    } else {
      low += third
    }
  }

  distance_at(low, start, end, cell)
}

fn distance_at(fraction: F64, start: (Int, Int), end: (Int, Int), cell: Cell) -> F64 {
  x = F64(start.0 - 1000 * cell.column - 500) + fraction * F64(end.0 - start.0)
  y = F64(start.1 - 1000 * cell.row - 500) + fraction * F64(end.1 - start.1)
  (max(x.abs() - 500.0, 0.0).powi(2) + max(y.abs() - 500.0, 0.0).powi(2)).sqrt()
}

fn is_inside(start: (Int, Int), end: (Int, Int), half_width: Int, cell: Cell) -> Bool {
  distance_cm(start, end, cell) <= F64(half_width) + 0.000001
}

fn length_cm(start: (Int, Int), end: (Int, Int)) -> F64 {
  (F64(end.0 - start.0).powi(2) + F64(end.1 - start.1).powi(2)).sqrt()
}

// How far along the leg the cell's center is abeam, even if that's beyond one of its ends.
fn abeam_cm(start: (Int, Int), end: (Int, Int), cell: Cell) -> F64 {
  if start == end { return 0.0 }
  heading = F64(end.1 - start.1).atan2(F64(end.0 - start.0))
  F64(1000 * cell.column + 500 - start.0) * heading.cos()
    + F64(1000 * cell.row + 500 - start.1) * heading.sin()
}

// Expects a scan of the route to give each leg's cells once, in the order that they're passed and
// at the right distances, and no others. `cells_of` gives those that are inside a leg's corridor.
fn expect_route(
  route: [(Int, Int)],
  half_width: Int,
  cells_of: fn((Int, Int), (Int, Int)) -> List<Cell>,
) {
  corridor = Corridor(route.map(((x, y)) => point_cm(x, y)), Meters.units(half_width))
  passings = Scan(corridor).list()
  expect passings.size <= corridor.most_cells()
  expect passings.map(passing => passing.along_m).is_sorted()

  var legs = List.filled_by(route.size - 1, index => (route[index], route[index + 1]))
  legs.retain(((start, end)) => start != end)
  if legs.is_empty() { legs.push((route[0], route[0])) }

  var done = 0, earlier_cm = 0.0
  for index, (start, end) in legs {
    cells = cells_of(start, end)
    found = passings[done..].first_items(cells.size)
    expect found.map(passing => passing.cell).sorted() == cells.sorted()

    var latest_cm = -F64.infinity()
    for passing in found {
      abeam = abeam_cm(start, end, passing.cell)
      expect abeam >= latest_cm - 0.000001
      latest_cm = abeam

      // This leg is measured in centimeters, earlier ones in micrometers, and the total in meters.
      along_cm = earlier_cm + abeam.clamp(0.0, length_cm(start, end))
      expect -1.0 < along_cm - F64(100 * passing.along_m) < 101.0 + 0.0001 * F64(index)
    }

    done += found.size
    earlier_cm += length_cm(start, end)
  }

  expect passings.size == done
}

test "a route has each cell within its half width, once for each leg and in order" (seed: u64) {
  var rng = random.new(seed)

  // A coarse step puts many waypoints and edges exactly on the cells' edges, and on each other.
  step = [1, 500, 4000][rng.below(3)]
  origin = [0, 999_990_000, -999_990_000][rng.below(3)]
  route = List.filled_by(1 + rng.below(6), _ => {
    numbers = List.filled_by(2, _ => origin - 4000 + rng.below(8000 / step + 1) * step)
    (numbers[0], numbers[1])
  })

  half_width = rng.below(2500 / step + 1) * step
  nearby = List.filled_by(16 * 16, index => {
    Cell { column: origin / 1000 - 8 + index / 16, row: origin / 1000 - 8 + index % 16 }
  })

  expect_route(route, half_width, (start, end) => {
    nearby.filter(cell => is_inside(start, end, half_width, cell))
  })
}

// A leg's cells all join up, so spreading out from its first one finds them all.
fn spread(start: (Int, Int), end: (Int, Int), half_width: Int) -> List<Cell> {
  var waiting: List<Cell> = [point_cm(start.0, start.1).cell()]
  var seen = Set.of(waiting), inside = List<Cell>()
  while waiting.pop() is some(cell) {
    if not is_inside(start, end, half_width, cell) { continue }
    inside.push(cell)
    for (east, north) in [(1, 0), (-1, 0), (0, 1), (0, -1)] {
      neighbor = Cell { column: cell.column + east, row: cell.row + north }
      if seen.add(neighbor) { waiting.push(neighbor) }
    }
  }

  inside
}

test "so does a long route, and a wide one" {
  (half_width, route) = each(
    (0, [(-1_000_003, 77), (2_000_001, 1_700_009), (1_999_000, -900_000), (-5, -899_999)]),
    (
      1234,
      [
        (999_999_999, -999_999_999),
        (999_000_001, -999_600_000),
        (999_900_000, -999_000_007),
        (999_800_000, -999_900_001),
      ],
    ),
    (30_001, [(0, 0), (-70_001, 20_003), (-70_000, 20_004), (9, -50_000)]),
  )

  expect_route(route, half_width, (start, end) => spread(start, end, half_width))
}

// A line of 64 KiB has room for no more waypoints than this.
const most_waypoints = 16 << 10

test "a distance along is within 10 cm of the true one, however many legs come before" (seed: u64) {
  var rng = random.new(seed)
  reach_cm = [1, 3, 300][rng.below(3)]
  var route: List<(Int, Int)> = [(500, 500)]
  while route.size < most_waypoints {
    (x, y) = route[route.size - 1]
    route.push((x + rng.below(2 * reach_cm + 1) - reach_cm, y + 1 + rng.below(reach_cm)))
  }

  // A scan of each leg by itself says which of the route's cells are that leg's.
  var whole = Scan(Corridor(route.map(((x, y)) => point_cm(x, y)), 0)), earlier_cm = 0.0
  for index in 1..route.size {
    (start, end) = (route[index - 1], route[index])
    for own in Scan(Corridor([point_cm(start.0, start.1), point_cm(end.0, end.1)], 0)) {
      passing = whole.next() else panic("the route has this leg's cells")
      expect passing.cell == own.cell
      along_cm = earlier_cm + abeam_cm(start, end, own.cell).clamp(0.0, length_cm(start, end))
      expect -10.0 < along_cm - F64(100 * passing.along_m) < 110.0
    }

    earlier_cm += length_cm(start, end)
  }
}
