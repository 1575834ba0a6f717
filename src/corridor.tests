import random

fn point_cm(x: Int, y: Int) -> Point { Point { east: Meters.units(x), north: Meters.units(y) } }

// Each cell of a corridor as (meters along, column, row).
fn scan(half_width: HalfWidth, waypoints: [(Int, Int)]) -> List<(Int, Int, Int)> {
  points = waypoints.map(((x, y)) => point_cm(100 * x, 100 * y))
  Scan(Corridor(points, half_width)).map(it => (it.along_m, it.cell.column, it.cell.row))
}

test "cells come in the order that they're passed, and a turn's cell once for each leg" {
  expect scan(0, [(25, 5), (5, 5), (5, -15)])
    == [(0, 2, 0), (10, 1, 0), (20, 0, 0), (20, 0, 0), (30, 0, -1), (40, 0, -2)]
}

test "a cell counts if the corridor only touches its edge or its corner" {
  expect scan(4.99, [(5, 5)]) == [(0, 0, 0)]
  expect scan(5, [(5, 5)]) == [(0, -1, 0), (0, 0, -1), (0, 0, 0), (0, 0, 1), (0, 1, 0)]
  expect scan(0, [(5, 5), (15, 15)]) == [(0, 0, 0), (7, 0, 1), (7, 1, 0), (14, 1, 1)]

  // The corner at (0, 10) is exactly 5 m from this leg.
  expect scan(5, [(-37, -24), (43, 36)]).any(((_, column, row)) => column == -1 and row == 1)
  expect not scan(4.99, [(-37, -24), (43, 36)]).any(((_, column, row)) => column == -1 and row == 1)
}

test "a repeated waypoint changes nothing" {
  expect scan(7, [(5, 5), (5, 5), (45, 25), (45, 25)]) == scan(7, [(5, 5), (45, 25)])
}

test "the longest and widest corridor can be scanned" {
  far = 1_000_000_000
  east = each(-far, far)
  north = each(-far, far)
  var cells = Scan(Corridor([point_cm(east, north), point_cm(-east, -north)], 10_000))
  for _ in 0..1000 { expect cells.next()?.along_m == 0 }
}

// The distance from a leg to a cell, found another way: it's convex along the leg, so a ternary
// search finds the least.
fn distance_cm(start: (Int, Int), end: (Int, Int), cell: Cell) -> F64 {
  var low = 0.0, high = 1.0
  for _ in 0..60 {
    third = (high - low) / 3.0
    if distance_at(low + third, start, end, cell) < distance_at(high - third, start, end, cell) {
      high -= third
    } else {
      low += third
    }
  }

  distance_at(low, start, end, cell)
}

fn distance_at(fraction: F64, start: (Int, Int), end: (Int, Int), cell: Cell) -> F64 {
  x = F64(start.0 - 1000 * cell.column - 500) + fraction * F64(end.0 - start.0)
  y = F64(start.1 - 1000 * cell.row - 500) + fraction * F64(end.1 - start.1)
  (max(x.abs() - 500.0, 0.0).powi(2) + max(y.abs() - 500.0, 0.0).powi(2)).sqrt()
}

test "a leg has each cell within its half width once, in order, and no others" (seed: u64) {
  var rng = random.new(seed)

  // A coarse step puts many waypoints and edges exactly on the cells' edges.
  step = [1, 500][rng.below(2)]
  origin = [0, 999_990_000, -999_990_000][rng.below(3)]
  numbers = List.filled_by(4, _ => origin - 4000 + rng.below(8000 / step + 1) * step)
  start = (numbers[0], numbers[1])
  end = (numbers[2], numbers[3])
  half_width = rng.below(2500 / step + 1) * step

  waypoints: List<Point> = [point_cm(start.0, start.1), point_cm(end.0, end.1)]
  corridor = Corridor(waypoints, Meters.units(half_width))
  passings = Scan(corridor).list()
  expect passings.size <= corridor.most_cells()
  expect passings.map(passing => passing.along_m).is_sorted()

  var found = 0
  for column in origin / 1000 - 8..origin / 1000 + 8 {
    for row in origin / 1000 - 8..origin / 1000 + 8 {
      cell = Cell { column, row }
      is_inside = distance_cm(start, end, cell) <= F64(half_width) + 0.000001
      expect passings.count(passing => passing.cell == cell) == if is_inside { 1 } else { 0 }
      if is_inside { found += 1 }
    }
  }

  expect passings.size == found
}
