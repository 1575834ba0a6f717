// Why `Leg.touches` misses nothing. Take any point of the leg that's near enough to the rectangle.
// If it's off a side, slide it along the leg, in the direction that takes it no farther away, until
// it's at an end of the leg, off a corner or inside. `Leg.touches` has a test for each of those.
part of corridor

// The tests of `Leg.touches`, in a form that treats both axes alike.
spec fn passes_a_test(x: Axis, y: Axis, distance: Int) -> Bool {
  is_near(x, y, distance, Fraction { part: 0, whole: 1 })
    or is_near(x, y, distance, Fraction { part: 1, whole: 1 })
    or ((x.run() != 0 or y.run() != 0) and (has_corner_abeam(x, y, distance) or crosses(x, y)))
}

spec fn has_corner_abeam(x: Axis, y: Axis, distance: Int) -> Bool {
  is_abeam(x, y, distance, x.low, y.low)
    or is_abeam(x, y, distance, x.high, y.low)
    or is_abeam(x, y, distance, x.low, y.high)
    or is_abeam(x, y, distance, x.high, y.high)
}

spec fn is_abeam(x: Axis, y: Axis, distance: Int, east: Int, north: Int) -> Bool {
  length_squared = square(x.run()) + square(y.run())
  0 <= x.run() * (east - x.start) + y.run() * (north - y.start) <= length_squared
    and square(side(x, y, east, north)) <= length_squared * distance * distance
}

// This is positive on the leg's left, and negative on its right.
spec fn side(x: Axis, y: Axis, east: Int, north: Int) -> Int {
  x.run() * (north - y.start) - y.run() * (east - x.start)
}

spec fn crosses(x: Axis, y: Axis) -> Bool {
  x.overlaps()
    and y.overlaps()
    and (side(x, y, x.low, y.low) <= 0
      or side(x, y, x.high, y.low) <= 0
      or side(x, y, x.low, y.high) <= 0
      or side(x, y, x.high, y.high) <= 0)
    and (side(x, y, x.low, y.low) >= 0
      or side(x, y, x.high, y.low) >= 0
      or side(x, y, x.low, y.high) >= 0
      or side(x, y, x.high, y.high) >= 0)
}

spec fn Axis.overlaps(self) -> Bool { min(@start, @end) <= @high and max(@start, @end) >= @low }

spec fn Axis.is_between_edges(self, at: Fraction) -> Bool {
  at.whole * @low < @position(at) < at.whole * @high
}

// Whether steps of one part land exactly on each edge that they pass.
spec fn Axis.suits(self, whole: Int) -> Bool { @run() == 0 or whole % @run() == 0 }

proof fn near_point_passes(x: Axis, y: Axis, distance: Int, at: Fraction) {
  require x.low <= x.high, y.low <= y.high, is_near(x, y, distance, at)

  claim passes_a_test(x, y, distance)

  // Cut the leg into parts so fine that it meets each edge at a whole number of them.
  x_size = max(x.run().abs(), 1)
  y_size = max(y.run().abs(), 1)
  factor = x_size * y_size
  fine = Fraction { part: at.part * factor, whole: at.whole * factor }
  stays_near_in_finer_parts(x, y, distance, at, factor)
  if x.is_between_edges(fine) {
    slide(x, y, distance, fine, y.step_toward_edge(fine))
  } else if y.is_between_edges(fine) {
    slide(y, x, distance, fine, x.step_toward_edge(fine))
  } else {
    point_off_corner_passes(x, y, distance, fine)
  }
}

proof fn stays_near_in_finer_parts(x: Axis, y: Axis, distance: Int, at: Fraction, factor: Int) {
  require factor > 0, is_near(x, y, distance, at)

  claim is_near(x, y, distance, Fraction { part: at.part * factor, whole: at.whole * factor })

  gap_scales(x, at, factor)

  // The other gap grows by the same factor.
  gap_scales(y, at, factor)
  mul_monotonic(square(x.gap(at)) + square(y.gap(at)), square(at.whole * distance), square(factor))
}

proof fn gap_scales(axis: Axis, at: Fraction, factor: Int) {
  require factor > 0

  claim axis.gap(Fraction { part: at.part * factor, whole: at.whole * factor })
    == axis.gap(at) * factor
}

// ## Blocks of cells

spec fn Leg.column_axis(self, cell: Cell) -> Axis { axis_of(@start.x, @end.x, cell.column) }

spec fn Leg.row_axis(self, cell: Cell) -> Axis { axis_of(@start.y, @end.y, cell.row) }

proof fn block_is_as_near_as_its_cells(leg: Leg, block: Block, area: Rectangle) {
  require area.west == block.first.column * cell_size_cm
  require area.south == block.first.row * cell_size_cm
  require area.east == (block.last.column + 1) * cell_size_cm
  require area.north == (block.last.row + 1) * cell_size_cm

  claim every cell: Cell, at: Fraction {
    if block.has(cell) and is_near(leg.column_axis(cell), leg.row_axis(cell), leg.half_width, at) {
      is_near(leg.x_axis(area), leg.y_axis(area), leg.half_width, at)
    }
  } by {
    wider_is_nearer(leg.column_axis(cell), leg.x_axis(area), at)
    wider_is_nearer(leg.row_axis(cell), leg.y_axis(area), at)
  }
}

proof fn wider_is_nearer(narrow: Axis, wide: Axis, at: Fraction) {
  require at.whole > 0, wide.start == narrow.start, wide.end == narrow.end
  require wide.low <= narrow.low, wide.high >= narrow.high

  claim square(wide.gap(at)) <= square(narrow.gap(at))
}

spec fn Axis.overlaps_within(self, distance: Int) -> Bool {
  min(@start, @end) <= @high + distance and max(@start, @end) >= @low - distance
}

proof fn reached_cells_overlap(leg: Leg) {
  claim every cell: Cell {
    if leg.reaches(cell) {
      leg.column_axis(cell).overlaps_within(leg.half_width)
        and leg.row_axis(cell).overlaps_within(leg.half_width)
    }
  } by {
    near_overlaps(leg.column_axis(cell), leg.row_axis(cell), leg.half_width)
  }
}

proof fn near_overlaps(x: Axis, y: Axis, distance: Int) {
  require distance >= 0

  claim every at: Fraction {
    if is_near(x, y, distance, at) { x.overlaps_within(distance) and y.overlaps_within(distance) }
  } by {
    small_gap_overlaps(x, distance, at)
    small_gap_overlaps(y, distance, at)
  }
}

proof fn small_gap_overlaps(axis: Axis, distance: Int, at: Fraction) {
  require at.is_on_leg(), distance >= 0, square(axis.gap(at)) <= square(at.whole * distance)

  claim axis.overlaps_within(distance)

  product_grows(at.whole * distance + 1, at.whole * distance + 1, axis.gap(at), axis.gap(at))
}

// ## Sliding

spec fn Axis.step_toward_edge(self, at: Fraction) -> Int {
  if (@position(at) < at.whole * @low) == (@run() >= 0) { 1 } else { -1 }
}

proof fn slide(x: Axis, y: Axis, distance: Int, at: Fraction, step: Int) {
  require x.low <= x.high, y.low <= y.high, x.suits(at.whole), y.suits(at.whole)
  require is_near(x, y, distance, at), x.gap(at) == 0
  require step == 1 or step == -1, y.gap(at) == 0 or step == y.step_toward_edge(at)
  decreases if step == 1 { at.whole - at.part } else { at.part }

  claim passes_a_test(x, y, distance)

  next = Fraction { part: at.part + step, whole: at.whole }
  if y.gap(at) == 0 {
    point_inside_passes(x, y, distance, at)
  } else if not x.is_between_edges(at) {
    point_off_corner_passes(x, y, distance, at)
  } else if at.part == 0 and step == -1 {
    // It has reached the leg's start.
    point_at_end_passes(x, y, distance, at, 0)
  } else if at.part == at.whole and step == 1 {
    // It has reached the leg's end.
    point_at_end_passes(x, y, distance, at, 1)
  } else {
    step_jumps_no_edge(x, at, step, x.low)
    step_jumps_no_edge(x, at, step, x.high)
    step_jumps_no_edge(y, at, step, y.low)
    step_jumps_no_edge(y, at, step, y.high)
    mul_monotonic(y.low, y.high, at.whole)
    prove x.gap(next) == 0, y.gap(next) <= y.gap(at)
    slide(x, y, distance, next, step)
  }
}

proof fn step_jumps_no_edge(axis: Axis, at: Fraction, step: Int, edge: Int) {
  require axis.suits(at.whole), step == 1 or step == -1

  spec here = axis.position(at) - at.whole * edge
  spec there = axis.position(Fraction { part: at.part + step, whole: at.whole }) - at.whole * edge
  claim there == here + if step == 1 { axis.run() } else { -axis.run() }
  claim not (here < 0 < there or there < 0 < here)

  if axis.run() != 0 {
    steps = at.whole / axis.run() * (axis.start - edge) + at.part
    prove here == steps * axis.run(), there == (steps + step) * axis.run()
  }
}

// ## Where the slide stops

proof fn point_at_end_passes(x: Axis, y: Axis, distance: Int, at: Fraction, end: Int) {
  require is_near(x, y, distance, at), end == 0 or end == 1, at.part == end * at.whole

  claim is_near(x, y, distance, Fraction { part: end, whole: 1 })

  whole_leg = Fraction { part: end, whole: 1 }
  gap_scales(x, whole_leg, at.whole)
  gap_scales(y, whole_leg, at.whole)
  cancel_square(square(x.gap(whole_leg)) + square(y.gap(whole_leg)), square(distance), at.whole)
}

proof fn point_inside_passes(x: Axis, y: Axis, distance: Int, at: Fraction) {
  require is_near(x, y, distance, at), x.gap(at) == 0, y.gap(at) == 0

  claim passes_a_test(x, y, distance)

  point_inside_overlaps(x, at)
  point_inside_overlaps(y, at)
  corner_is_on_side(x, y, at, 1)
  corner_is_on_side(x, y, at, -1)
}

proof fn point_inside_overlaps(axis: Axis, at: Fraction) {
  require at.is_on_leg(), axis.gap(at) == 0

  claim axis.overlaps()
}

// The edge that's farthest in the direction of `sign`.
spec fn Axis.edge(self, sign: Int) -> Int {
  if sign >= 0 { @high } else { @low }
}

proof fn corner_is_on_side(x: Axis, y: Axis, at: Fraction, sign: Int) {
  require at.is_on_leg(), x.gap(at) == 0, y.gap(at) == 0, sign == 1 or sign == -1

  spec east = x.edge(-sign * y.run())
  spec north = y.edge(sign * x.run())
  claim sign * side(x, y, east, north) >= 0

  to_east = at.whole * east - x.position(at)
  to_north = at.whole * north - y.position(at)
  prove sign * x.run() * to_north >= 0, -sign * y.run() * to_east >= 0
  prove at.whole * side(x, y, east, north) == x.run() * to_north - y.run() * to_east
}

proof fn point_off_corner_passes(x: Axis, y: Axis, distance: Int, at: Fraction) {
  require x.low <= x.high, y.low <= y.high, is_near(x, y, distance, at)
  require not x.is_between_edges(at), not y.is_between_edges(at)

  claim passes_a_test(x, y, distance)

  east = x.nearest_edge(at)
  north = y.nearest_edge(at)
  gap_is_to_nearest_edge(x, at)
  gap_is_to_nearest_edge(y, at)
  corner_near_point(x, y, distance, at, east, north)
  gaps_at_ends_are_least(x, east)
  gaps_at_ends_are_least(y, north)
}

spec fn Axis.nearest_edge(self, at: Fraction) -> Int {
  if @position(at) <= at.whole * @low { @low } else { @high }
}

proof fn gap_is_to_nearest_edge(axis: Axis, at: Fraction) {
  require axis.low <= axis.high, at.whole > 0, not axis.is_between_edges(at)

  claim square(axis.gap(at)) == square(at.whole * axis.nearest_edge(at) - axis.position(at))
}

proof fn gaps_at_ends_are_least(axis: Axis, place: Int) {
  require axis.low <= place <= axis.high

  claim square(axis.gap(Fraction { part: 0, whole: 1 })) <= square(place - axis.start)
  claim square(axis.gap(Fraction { part: 1, whole: 1 })) <= square(place - axis.end)
}

// A corner that's near some point of the leg is as near to one of its ends, or else is abeam.
proof fn corner_near_point(x: Axis, y: Axis, distance: Int, at: Fraction, east: Int, north: Int) {
  require at.is_on_leg()
  require square(at.whole * east - x.position(at)) + square(at.whole * north - y.position(at))
    <= square(at.whole * distance)

  claim square(east - x.start) + square(north - y.start) <= square(distance)
    or square(east - x.end) + square(north - y.end) <= square(distance)
    or ((x.run() != 0 or y.run() != 0) and is_abeam(x, y, distance, east, north))

  rest = Fraction { part: at.whole - at.part, whole: at.whole }
  if x.run() * (east - x.start) + y.run() * (north - y.start) <= 0 {
    start_is_nearest(x.run(), y.run(), east - x.start, north - y.start, distance, at)
  } else if x.run() * (east - x.end) + y.run() * (north - y.end) >= 0 {
    start_is_nearest(-x.run(), -y.run(), east - x.end, north - y.end, distance, rest)
  } else {
    abeam_is_nearest(x.run(), y.run(), east - x.start, north - y.start, distance, at)
  }
}

// ## Algebra, for a point (x, y) and a leg from the origin to (a, b)

spec fn is_point_near(a: Int, b: Int, x: Int, y: Int, distance: Int, at: Fraction) -> Bool {
  square(at.whole * x - at.part * a) + square(at.whole * y - at.part * b)
    <= square(at.whole * distance)
}

proof fn start_is_nearest(a: Int, b: Int, x: Int, y: Int, distance: Int, at: Fraction) {
  require at.is_on_leg(), is_point_near(a, b, x, y, distance, at), a * x + b * y <= 0

  claim square(x) + square(y) <= square(distance)

  mul_monotonic(a * x + b * y, 0, at.part * at.whole)
  cancel_square(square(x) + square(y), square(distance), at.whole)
}

proof fn abeam_is_nearest(a: Int, b: Int, x: Int, y: Int, distance: Int, at: Fraction) {
  require at.is_on_leg(), is_point_near(a, b, x, y, distance, at)

  claim square(a * y - b * x) <= (square(a) + square(b)) * distance * distance

  gap_x = at.whole * x - at.part * a
  gap_y = at.whole * y - at.part * b
  mul_monotonic(square(gap_x) + square(gap_y), square(at.whole * distance), square(a) + square(b))
  prove square(at.whole * (a * y - b * x)) + square(a * gap_x + b * gap_y)
    == (square(gap_x) + square(gap_y)) * (square(a) + square(b))
  prove square(a * gap_x + b * gap_y) >= 0
  cancel_square(square(a * y - b * x), (square(a) + square(b)) * distance * distance, at.whole)
}

proof fn cancel_square(a: Int, b: Int, factor: Int) {
  require factor > 0, square(factor) * a <= square(factor) * b

  claim a <= b
}
