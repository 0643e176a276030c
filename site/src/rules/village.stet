// The map that the player builds.
import ./grid { Cell, cell_count }
import ./source { Source }
import ./tile { Tile }

pub type Village { tiles: List<Tile>, pub readonly kennel: Cell }
  claim @tiles.size == cell_count
  claim @tiles[@kennel] == :kennel
  // No building stands in two places, so each scent has just one source.
  claim every a in 0..cell_count {
    every b in 0..cell_count {
      a == b or not @tiles[a].is_building() or @tiles[a] != @tiles[b]
    }
  }

// A field with nothing in it but the kennel.
pub fn Village.new(kennel: Cell) -> Village {
  var tiles = List.filled(cell_count, Tile.lawn)
  tiles[kennel] = :kennel
  Village { tiles, kennel }
}

pub fn Village.at(self, cell: Cell) -> Tile { @tiles[cell] }

pub fn Village.site_of(self, building: Tile) -> Cell? { Cell.of(try @tiles.find(building)) }

pub fn Village.door_of(self, source: Source) -> Cell? {
  claim if result is some(cell) { @at(cell) == :door(source) }

  @site_of(:door(source))
}

pub fn Village.sources(self) -> List<Source> {
  Source.all.filter(source => @door_of(source) is not none)
}

// Puts a tile on a cell, unless a building stands there. A building that's already in the village
// moves, and leaves a lawn behind.
pub fn Village.put(edit self, cell: Cell, tile: Tile) {
  claim if (old self).at(cell).is_building() { self == old self } else { @at(cell) == tile }

  // Nothing else that the player built is harmed.
  claim every other: Cell {
    other == cell
      or @at(other) == (old self).at(other)
      or (tile.is_building() and (old self).at(other) == tile and @at(other) == :lawn)
  }

  if @tiles[cell].is_building() { return }
  if tile.is_building() and @tiles.find(tile) is some(site) { @tiles[site] = :lawn }
  @tiles[cell] = tile
  if tile == :kennel { @kennel = cell }
}

// Turns a cell back into lawn. The kennel can be moved, but not cleared away.
pub fn Village.clear(edit self, cell: Cell) {
  claim every other: Cell {
    @at(other) == (if other == cell and cell != old @kennel { :lawn } else { (old self).at(other) })
  }

  if cell != @kennel { @tiles[cell] = :lawn }
}

pub fn Village.differences(self, other: Village) -> List<Cell> {
  var cells = List<Cell>()
  for cell in 0..cell_count {
    if @at(cell) != other.at(cell) { cells.push(cell) }
  }

  cells
}
