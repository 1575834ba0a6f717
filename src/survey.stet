// One survey, and how it's built up as it is loaded.
import time
import server/store
import ./grid { Block, Cell, Meters, Point }
import ./rejection { Rejection }

// A survey may cover this many cells, and have soundings in this many. That's 100 square km, which
// is saved as one change.
const max_cells = 1_000_000

pub type Name = Text where is_name(it)

fn is_name(text: Str) -> Bool {
  1 <= text.size <= 64 and text.bytes.all(c => c is 'a'..='z' | '0'..='9' | '.' | '-' | '_')
}

// The IHO's zones of confidence. A better survey has a higher rank.
pub table Quality | label: Str | rank: Int {
  a1              | "A1"       | 4
  a2              | "A2"       | 3
  b               | "B"        | 2
  c               | "C"        | 1
  d               | "D"        | 0
}

// A depth or an offset, as a client gives it. The deepest sea is about 11,000 m.
pub type Reading = Meters where -12_000 <= it <= 12_000

// A depth below the common water level. It's negative where the seabed dries.
pub type Depth = Meters where -24_000 <= it <= 24_000

// Adding `offset` to one of the survey's readings gives its depth below the common water level.
pub data Header { name: Name, date: time.Date, quality: Quality, offset: Reading }

pub data Sounding { position: Point, depth: Depth }

// A survey is thinned as it's loaded. It's superseded a whole cell at a time, so no answer could
// depend on any sounding but its shallowest in each cell.
pub type Survey {
  pub readonly header: Header,
  pub readonly soundings: Map<Cell, Sounding> = Map(),
  pub readonly coverage: Set<Cell> = Set(),
  // The survey that's withdrawn when this one is committed.
  pub readonly replaces: Name? = none,
}
  claim every cell, sounding in @soundings { sounding.position.cell() == cell }

pub Survey is store.Row

pub fn Survey.new(header: Header, replaces: Name? = none) -> Survey {
  claim result.is_blank(header, replaces)

  Survey { header, replaces }
}

// Whether it has just what BEGIN gave, with no soundings and no coverage.
pub spec fn Survey.is_blank(self, header: Header, replaces: Name?) -> Bool {
  @header == header and @replaces == replaces and @soundings.is_empty() and @coverage.is_empty()
}

pub fn Survey.add_sounding(edit self, position: Point, reading: Reading) {
  spec home = position.cell()
  spec earlier = (old @soundings).get(home)
  spec depth_cm = reading.units + (old @header).offset.units

  // **Thinning.** The cell keeps the shallower of its sounding and the new one.
  // **Exact depths.** The new one's depth is its reading plus the offset, to the centimeter.
  claim if succeeds {
    @soundings.get(home) is some(kept)
      and if earlier is some(before) and before.depth.units <= depth_cm {
        kept == before
      } else {
        kept.position == position and kept.depth.units == depth_cm
      }
  }

  claim every other: Cell {
    other == home or @soundings.get(other) == (old @soundings).get(other)
  }

  claim @header == old @header
    and @replaces == old @replaces
    and identical(@coverage, old @coverage)
  claim fails == (earlier is none and (old @soundings).size >= max_cells)

  cell = position.cell()
  depth: Depth = reading + @header.offset
  match @soundings.get(cell) {
    some(kept) => if kept.depth <= depth { return }
    none => if @soundings.size >= max_cells { fail Rejection.too_many_cells }
  }

  @soundings[cell] = Sounding { position, depth }
}

// If this fails, discard the survey, since part of the block may have been added.
pub fn Survey.add_coverage(edit self, block: Block) {
  claim if succeeds {
    every cell: Cell {
      @coverage.has(cell) == ((old @coverage).has(cell) or block.has(cell))
    }
  }

  claim @header == old @header
    and @replaces == old @replaces
    and identical(@soundings, old @soundings)

  if block.cell_count() > max_cells { fail Rejection.too_many_cells }
  for column in block.first.column..block.last.column + 1 {
    for row in block.first.row..block.last.row + 1 { @coverage.add(Cell { column, row }) }

    if @coverage.size > max_cells { fail Rejection.too_many_cells }
  }
}

pub spec fn Survey.surveys(self, cell: Cell) -> Bool {
  @coverage.has(cell) and @soundings.has(cell)
}

// The number of cells that it both covers and has a sounding in.
pub fn Survey.surveyed_count(self) -> Int { @soundings.count((cell, _) => @coverage.has(cell)) }

// Whether there's a cell in which both have a sounding.
pub fn Survey.overlaps(self, other: Survey) -> Bool {
  claim result == any cell, _ in @soundings { other.soundings.has(cell) }

  if @soundings.size <= other.soundings.size {
    @soundings.any((cell, _) => other.soundings.has(cell))
  } else {
    other.soundings.any((cell, _) => @soundings.has(cell))
  }
}
