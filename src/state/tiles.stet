// The index that finds the surveys near a cell.
part of state

// A survey is indexed by the tiles that it has soundings in, which are this many cells wide.
const tile_size = 32

pub type Tile = (Int, Int)

fn tile_of(cell: Cell) -> Tile {
  (cell.column.floor_div(tile_size), cell.row.floor_div(tile_size))
}

fn tiles_of(survey: Survey) -> List<Tile> {
  claim every cell, _ in survey.soundings { result.has(tile_of(cell)) }
  claim result.size <= survey.soundings.size
  claim never panics
  claim terminates

  var tiles = Set<Tile>()
  for done, cell in survey.soundings.keys() {
    invariant tiles.size <= done

    tiles.add(tile_of(cell))
  }

  tiles.keys()
}

pub data EntryIndexes { tile: store.Index<Tile> }

pub EntryIndexes is store.Indexes<Name, Entry> {
  fn add_keys(edit self, _name: Name, entry: Entry) {
    claim every key: Tile {
      @tile.has(key) == ((old @tile).has(key) or tiles_of(entry.survey.value).has(key))
    }

    tiles = tiles_of(entry.survey.value)
    for done, tile in tiles {
      invariant every key: Tile {
        @tile.has(key) == ((old @tile).has(key) or tiles[..done].has(key))
      }

      @tile.add(tile)
    }
  }
}

// Returns each survey that was ever committed with a sounding in the cell's tile, by name.
fn State.entries_near(self, cell: Cell) -> List<Entry> {
  @ever_committed.all_with_key(it => it.tile, tile_of(cell)).values()
}
