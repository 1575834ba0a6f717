// Finds the cells that a corridor touches, in order along its route. Which cells those are, and
// their order, are worked out exactly, on whole centimeters, so no cell is missed by rounding. Only
// the distance along that labels each one is approximate.
part proofs/corridor

import ./grid { Block, Cell, Meters, Point, cell_size_cm }

pub type HalfWidth = Meters where 0 <= it <= 10_000

// All the water within `half_width` of the route, including its edge.
pub type Corridor { waypoints: List<Point>, half_width: HalfWidth } where waypoints.size >= 2

// A route with only one waypoint gives a circle.
pub fn Corridor.new(take waypoints: List<Point>, half_width: HalfWidth) -> Corridor {
  require not waypoints.is_empty()

  // The claims on a scan are about its corridor, so that has to be all of the one that was asked
  // for.
  spec route = (old waypoints).deduped()
  claim result.half_width == half_width
  claim result.waypoints == if route.size == 1 { route + route } else { route }

  waypoints.dedup()
  if waypoints.size == 1 { waypoints.push(waypoints[0]) }
  Corridor { waypoints, half_width }
}

// A scan gives no more cells than this, since each lies within one and a half cells of its leg's
// corridor.
pub fn Corridor.most_cells(self) -> Int {
  width = 2 * @half_width.units + 3 * cell_size_cm
  var cells = 0
  for index in 0..@leg_count() {
    cells += ((@leg(index).length_cm + width) * width).ceil_div(cell_size_cm * cell_size_cm)
  }

  cells
}

fn Corridor.leg_count(self) -> Int { @waypoints.size - 1 }

fn Corridor.leg(self, index: Int) -> Leg {
  start = vector_of(@waypoints[index])
  end = vector_of(@waypoints[index + 1])
  run = end.minus(start)
  Leg { start, end, run, length_cm: Int(run.dot(run)).isqrt(), half_width: @half_width.units }
}

// ## What it means to touch, in centimeters

// A point of a leg, by how much of the way along it is. It needn't lie on a whole centimeter.
spec data Fraction { part: Int, whole: Int }

spec fn Fraction.is_on_leg(self) -> Bool { 0 <= @part <= @whole and @whole > 0 }

// A leg's ends and a rectangle's edges, measured either to the east or to the north.
spec data Axis { start: Int, end: Int, low: Int, high: Int }

spec fn Axis.run(self) -> Int { @end - @start }

// Where that point is, times `at.whole`.
spec fn Axis.position(self, at: Fraction) -> Int { at.whole * @start + at.part * @run() }

// How far that point is outside the edges, times `at.whole`.
spec fn Axis.gap(self, at: Fraction) -> Int {
  max(0, max(at.whole * @low - @position(at), @position(at) - at.whole * @high))
}

spec fn square(n: Int) -> Int { n * n }

// Whether that point is within `distance` of the rectangle.
spec fn is_near(x: Axis, y: Axis, distance: Int, at: Fraction) -> Bool {
  at.is_on_leg() and square(x.gap(at)) + square(y.gap(at)) <= square(at.whole * distance)
}

spec fn axis_of(start: Int, end: Int, cell_index: Int) -> Axis {
  Axis { start, end, low: cell_index * cell_size_cm, high: (cell_index + 1) * cell_size_cm }
}

// Whether any point of a line is within `distance` of the cell, including its edges.
spec fn reaches(start: Vector, end: Vector, distance: Int, cell: Cell) -> Bool {
  any at: Fraction {
    is_near(axis_of(start.x, end.x, cell.column), axis_of(start.y, end.y, cell.row), distance, at)
  }
}

// Whether the leg with that index, or a later one, reaches the cell.
spec fn Corridor.touches_from(self, first: Int, cell: Cell) -> Bool {
  any index in max(first, 0)..@waypoints.size - 1 {
    start = @waypoints[index]
    end = @waypoints[index + 1]
    reaches(
      Vector { x: start.east.units, y: start.north.units },
      Vector { x: end.east.units, y: end.north.units },
      @half_width.units,
      cell,
    )
  }
}

pub spec fn Corridor.touches(self, cell: Cell) -> Bool { @touches_from(0, cell) }

// ## Geometry, in centimeters

data Vector { x: Int, y: Int }

fn vector_of(point: Point) -> Vector { Vector { x: point.east.units, y: point.north.units } }

fn Vector.minus(self, other: Vector) -> Vector { Vector { x: @x - other.x, y: @y - other.y } }

fn Vector.dot(self, other: Vector) -> i128 { i128(@x) * other.x + i128(@y) * other.y }

fn Vector.cross(self, other: Vector) -> i128 { i128(@x) * other.y - i128(@y) * other.x }

// This includes all four of its edges.
data Rectangle { west: Int, south: Int, east: Int, north: Int }

fn rectangle_of(block: Block) -> Rectangle {
  Rectangle {
    west: block.first.column * cell_size_cm,
    south: block.first.row * cell_size_cm,
    east: (block.last.column + 1) * cell_size_cm,
    north: (block.last.row + 1) * cell_size_cm,
  }
}

fn Rectangle.corners(self) -> [Vector; 4] {
  [
    Vector { x: @west, y: @south },
    Vector { x: @east, y: @south },
    Vector { x: @west, y: @north },
    Vector { x: @east, y: @north },
  ]
}

fn Rectangle.is_within(self, distance: Int, point: Vector) -> Bool {
  spec gap_x = max(0, max(@west - point.x, point.x - @east))
  spec gap_y = max(0, max(@south - point.y, point.y - @north))
  claim result == (square(gap_x) + square(gap_y) <= square(distance))

  nearest = Vector { x: point.x.clamp(@west, @east), y: point.y.clamp(@south, @north) }
  gap = point.minus(nearest)
  gap.dot(gap) <= distance * distance
}

// `length_cm` is rounded down. That will do for a bound on the leg's cells, and for a distance
// along this one leg. Deciding on a cell takes the square of the length, which is exact.
type Leg { start: Vector, end: Vector, run: Vector, length_cm: Int, half_width: Int }
  claim @run.x == @end.x - @start.x and @run.y == @end.y - @start.y
  claim (@length_cm > 0) == (@start != @end) and @half_width >= 0

spec fn Leg.reaches(self, cell: Cell) -> Bool { reaches(@start, @end, @half_width, cell) }

spec fn Leg.x_axis(self, area: Rectangle) -> Axis {
  Axis { start: @start.x, end: @end.x, low: area.west, high: area.east }
}

spec fn Leg.y_axis(self, area: Rectangle) -> Axis {
  Axis { start: @start.y, end: @end.y, low: area.south, high: area.north }
}

// A line and a rectangle either cross, or are nearest at an end of one or a corner of the other.
fn Leg.touches(self, area: Rectangle) -> Bool {
  spec x = @x_axis(area)
  spec y = @y_axis(area)
  proved require area.west <= area.east and area.south <= area.north

  // It's true if any point of the leg at all is within the half width.
  claim every at: Fraction {
    if is_near(x, y, @half_width, at) { result }
  }

  prove every at: Fraction {
    if is_near(x, y, @half_width, at) { passes_a_test(x, y, @half_width) }
  } by {
    near_point_passes(x, y, @half_width, at)
  }

  if area.is_within(@half_width, @start) or area.is_within(@half_width, @end) { return true }
  @start != @end and (@passes_near_corner(area) or @crosses(area))
}

fn Leg.passes_near_corner(self, area: Rectangle) -> Bool {
  claim result == has_corner_abeam(@x_axis(area), @y_axis(area), @half_width)

  area.corners().any(corner => @passes_near(corner))
}

// Whether the point is abeam of the leg, and inside the corridor.
fn Leg.passes_near(self, point: Vector) -> Bool {
  offset = point.minus(@start)
  length_squared = @run.dot(@run)
  across = @run.cross(offset)
  0 <= @run.dot(offset) <= length_squared
    and across * across <= length_squared * @half_width * @half_width
}

fn Leg.crosses(self, area: Rectangle) -> Bool {
  claim result == crosses(@x_axis(area), @y_axis(area))

  corners = area.corners()
  min(@start.x, @end.x) <= area.east
    and max(@start.x, @end.x) >= area.west
    and min(@start.y, @end.y) <= area.north
    and max(@start.y, @end.y) >= area.south
    and corners.any(corner => @run.cross(corner.minus(@start)) <= 0)
    and corners.any(corner => @run.cross(corner.minus(@start)) >= 0)
}

fn Leg.touches_block(self, block: Block) -> Bool {
  claim every cell: Cell {
    if block.has(cell) and @reaches(cell) { result }
  }

  area = rectangle_of(block)
  proof block_is_as_near_as_its_cells(self, block, area)
  @touches(area)
}

fn Leg.bounds(self) -> Block {
  // It has every cell that the leg touches.
  claim every cell: Cell {
    if @reaches(cell) { result.has(cell) }
  }

  proof reached_cells_overlap(self)
  margin = @half_width + 1  // A cell also counts if only its east or north edge is touched.
  Block {
    first: Cell {
      column: (min(@start.x, @end.x) - margin).floor_div(cell_size_cm),
      row: (min(@start.y, @end.y) - margin).floor_div(cell_size_cm),
    },
    last: Cell {
      column: (max(@start.x, @end.x) + margin).floor_div(cell_size_cm),
      row: (max(@start.y, @end.y) + margin).floor_div(cell_size_cm),
    },
  }
}

// How far along the leg the center of the block's earliest cell lies, times the leg's length.
fn Leg.progress_to(self, block: Block) -> i128 {
  column = if @run.x >= 0 { block.first.column } else { block.last.column }
  row = if @run.y >= 0 { block.first.row } else { block.last.row }
  center = Vector {
    x: column * cell_size_cm + cell_size_cm / 2,
    y: row * cell_size_cm + cell_size_cm / 2,
  }

  @run.dot(center.minus(@start))
}

// ## Distances along
// A leg's true length is seldom a whole number of anything. Rounding it down to centimeters is
// close enough for the leg that a cell is on. But a request can hold some 16,000 legs, whose sum
// could then be 160 m short. So the earlier legs are added up in micrometers, which leaves their
// sum less than 2 cm short.

const micrometers_per_cm = 10_000

// The legs of a route that have been passed.
type Odometer { passed_um: Int = 0 }

// This is the file's only floating point. It affects no cell and no depth.
fn Odometer.pass(edit self, leg: Leg) {
  length_um = F64(Int(leg.run.dot(leg.run))).sqrt() * F64(micrometers_per_cm)
  @passed_um += (length_um.to_int() else panic("it's on the grid"))
}

// The whole meters along the route, at that progress on the leg after those that have been passed.
// A cell that lies beyond an end of its leg is passed at that end.
fn Odometer.along_m(self, leg: Leg, progress: i128) -> Int {
  passed_cm = @passed_um / micrometers_per_cm
  on_leg_cm = if leg.length_cm == 0 {
    0
  } else {
    Int(progress / leg.length_cm).clamp(0, leg.length_cm)
  }

  (passed_cm + on_leg_cm) / 100
}

// ## Scanning

// `along_m` is the distance along the route at which the cell's center is abeam, in whole meters.
pub data Passing { cell: Cell, along_m: Int }

data Candidate { progress: i128, block: Block }

fn comes_first(a: Candidate, b: Candidate) -> Bool {
  if a.progress != b.progress { a.progress < b.progress } else { a.block.first < b.block.first }
}

// Gives each leg's cells in turn, so a cell that two legs touch comes twice. It keeps halving the
// earliest block that the leg touches until that's one cell. So its memory depends on the
// corridor's width, and hardly on its length.
pub type Scan {
  corridor: Corridor,
  leg_index: Int = 0,
  leg: Leg,
  odometer: Odometer = Odometer {},
  candidates: Heap<Candidate> = Heap(),
}

// Whether the scan still has to give this cell.
pub spec fn Scan.owes(self, cell: Cell) -> Bool {
  (@leg.reaches(cell) and @has_candidate(cell)) or @corridor.touches_from(@leg_index + 1, cell)
}

spec fn Scan.has_candidate(self, cell: Cell) -> Bool {
  any candidate in @candidates.items() { candidate.block.has(cell) }
}

pub fn Scan.new(take corridor: Corridor) -> Scan {
  claim every cell: Cell {
    if (old corridor).touches(cell) { result.owes(cell) }
  }

  leg = corridor.leg(0)
  var scan = Scan { corridor, leg }
  scan.consider(leg.bounds())
  scan
}

fn Scan.consider(edit self, block: Block) {
  claim every cell: Cell {
    if (old self).has_candidate(cell) or (block.has(cell) and @leg.reaches(cell)) {
      @has_candidate(cell)
    }
  }

  if @leg.touches_block(block) {
    @candidates.push(Candidate { progress: @leg.progress_to(block), block }, comes_first)
  }
}

// Returns false if there are no more legs.
fn Scan.begin_next_leg(edit self) -> Bool {
  claim every cell: Cell {
    if (old @corridor).touches_from(old @leg_index + 1, cell) { result and @owes(cell) }
  }

  if @leg_index + 1 == @corridor.leg_count() { return false }
  @odometer.pass(@leg)
  @leg_index += 1
  @leg = @corridor.leg(@leg_index)
  @consider(@leg.bounds())
  true
}

pub Scan is Iterator {
  fn next(edit self) -> Passing? {
    // **Corridors.** A cell is owed until it has been given, and the scan doesn't end before that.
    claim every cell: Cell {
      if (old self).owes(cell) {
        result is some(passing) and (passing.cell == cell or @owes(cell))
      }
    }

    loop {
      invariant every cell: Cell {
        if (old self).owes(cell) { @owes(cell) }
      }

      earliest = @candidates.pop(comes_first) else {
        if @begin_next_leg() { continue }
        return none
      }

      (one, other) = earliest.block.halves() else {
        along_m = @odometer.along_m(@leg, earliest.progress)
        return Passing { cell: earliest.block.first, along_m }
      }

      @consider(one)
      @consider(other)
    }
  }
}
