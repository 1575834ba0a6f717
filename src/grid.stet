// Lengths, and the flat grid of square cells that all surveys share.

// Every length is a whole number of centimeters, which `units` counts.
pub type Meters = Decimal(2)

// This is enough for any UTM zone.
pub type Coordinate = Meters where -10_000_000 <= it <= 10_000_000

pub data Point { east: Coordinate, north: Coordinate }

pub const cell_size_m = 10
pub const cell_size_cm = 100 * cell_size_m

// A cell holds its west and south edges, and not the other two.
pub data Cell { column: Int, row: Int }
pub Cell is Ordered

pub fn Point.cell(self) -> Cell {
  claim result.column * cell_size_cm <= @east.units < (result.column + 1) * cell_size_cm
  claim result.row * cell_size_cm <= @north.units < (result.row + 1) * cell_size_cm

  Cell { column: @east.units.floor_div(cell_size_cm), row: @north.units.floor_div(cell_size_cm) }
}

fn Point.is_cell_corner(self) -> Bool {
  @east.units % cell_size_cm == 0 and @north.units % cell_size_cm == 0
}

// A rectangle of cells, which includes both its southwest and its northeast one.
pub data Block { first: Cell, last: Cell }
  where first.column <= last.column and first.row <= last.row

// Returns none unless these are the southwest and northeast corners of one or more whole cells.
pub fn Block.between(southwest: Point, northeast: Point) -> Block? {
  // **Unknown water.** It has the water between those corners, and no other.
  claim if result is some(block) {
    every point: Point {
      block.has(point.cell())
        == (southwest.east <= point.east < northeast.east
          and southwest.north <= point.north < northeast.north)
    }
  }

  if not southwest.is_cell_corner() or not northeast.is_cell_corner() { return none }
  first = southwest.cell()
  beyond = northeast.cell()
  if first.column >= beyond.column or first.row >= beyond.row { return none }
  Block { first, last: Cell { column: beyond.column - 1, row: beyond.row - 1 } }
}

pub fn Block.cell_count(self) -> Int {
  (@last.column - @first.column + 1) * (@last.row - @first.row + 1)
}

pub spec fn Block.has(self, cell: Cell) -> Bool {
  @first.column <= cell.column <= @last.column and @first.row <= cell.row <= @last.row
}

// Cuts the block across its longer side, or returns none if it's a single cell.
pub fn Block.halves(self) -> (Block, Block)? {
  claim (result is none) == (@first == @last)
  claim if result is some((one, other)) {
    every cell: Cell {
      @has(cell) == (one.has(cell) or other.has(cell)) and not (one.has(cell) and other.has(cell))
    }
  }

  if @first == @last { return none }
  if @last.column - @first.column >= @last.row - @first.row {
    column = (@first.column + @last.column).floor_div(2)
    (
      Block { first: @first, last: Cell { ..@last, column } },
      Block { first: Cell { ..@first, column: column + 1 }, last: @last },
    )
  } else {
    row = (@first.row + @last.row).floor_div(2)
    (
      Block { first: @first, last: Cell { ..@last, row } },
      Block { first: Cell { ..@first, row: row + 1 }, last: @last },
    )
  }
}
