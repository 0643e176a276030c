// The player's tools, and what a stroke of each does to a village.
import ./grid { Cell }
import ./source
import ./tile { Tile }
import ./village { Village }

// A shop's hint is finished by `words.hint`, which names its customers.
pub table Tool | title: Str   | hint: Str {
  move         | "Move"       | "Drag a building, or pick it and then its new spot."
  clear        | "Clear"      | "Turns anything but the kennel back into lawn."
  lawn         | "Lawn"       | "Grass holds a trail all night, but soon wipes shoes clean."
  cobbles      | "Cobbles"    | "People prefer them, but trails fade fast. Over a stream, they make a bridge."
  stream       | "Stream"     | "Water breaks a trail. People wade if they must, but Biscuit won’t."
  tree         | "Tree"       | "Everyone has to go round a tree."
  home         | "Home"       | "Each of the six neighbors has a scent, and errands to run."
  kennel       | "Kennel"     | "Biscuit starts here, and can find a trail up to three paces off."
  bakery       | "Bakery"     | "Warm bread"
  fish_stall   | "Fish stall" | "Herring"
  butcher      | "Butcher"    | "Sausages"
  dairy        | "Dairy"      | "Ripe cheese"
}

// What the tool puts down. It's none for a home once everyone has moved in.
pub fn Tool.tile(self, village: Village) -> Tile? {
  match self {
    :move | :clear => none
    :lawn => Tile.lawn
    :cobbles => Tile.cobbles
    :stream => Tile.stream
    :tree => Tile.tree
    :kennel => Tile.kennel
    :home => Tile.door(try source.homes.first_where(home => village.door_of(home) is none))
    :bakery => Tile.door(:bakery)
    :fish_stall => Tile.door(:fish_stall)
    :butcher => Tile.door(:butcher)
    :dairy => Tile.door(:dairy)
  }
}

pub type Work = paint(Tile) | carry(Tile) | clear

// What a press on this cell would start. A tool for buildings picks up any building that it's on.
pub fn Tool.work_at(self, village: Village, cell: Cell) -> Work? {
  if self == :clear { return :clear }
  if @tile(village) is some(tile) and not tile.is_building() { return :paint(tile) }
  :carry(if village.at(cell).is_building() { village.at(cell) } else { try @tile(village) })
}

// One press and drag. `after` is the village as it would be if the stroke ended now, and
// `puzzle_start` is what the puzzle began with, if one is open.
pub type Stroke {
  pub readonly work: Work,
  puzzle_start: Village?,
  before: Village,
  pub readonly after: Village,
  pub readonly cell: Cell,
  pub readonly has_moved: Bool = false,
}

// It has changed nothing yet. Each of its cells, from this first one on, is reached or skipped.
pub fn Stroke.new(
  village: Village,
  work: Work,
  cell: Cell,
  puzzle_start: Village? = none,
) -> Stroke {
  Stroke { work, puzzle_start, before: village, after: village, cell }
}

fn Stroke.move_to(edit self, cell: Cell) {
  if cell != @cell { @has_moved = true }
  @cell = cell
}

// Moves on to a cell, and does no work there.
pub fn Stroke.skip(edit self, cell: Cell) {
  claim @cell == cell and @after == old @after

  @move_to(cell)
}

// What a building that's moved off this cell leaves behind. A puzzle's own buildings leave a lawn,
// and the puzzle then refuses the move.
fn Stroke.ground_under(self, site: Cell) -> Tile {
  claim if @puzzle_start is none { result == :lawn }

  if @puzzle_start is some(start) and not start.at(site).is_building() { return start.at(site) }
  :lawn
}

// Moves on to a cell, and does its work there.
pub fn Stroke.reach(edit self, cell: Cell) {
  claim @work == old @work and @before == old @before and @puzzle_start == old @puzzle_start

  // Moving a home keeps its errands, and so does all other building.
  claim if @work is :carry(_) { @after.plans == @before.plans }
  claim if @work is :paint(_) { @after.plans == old @after.plans }

  // A building that's carried changes only where it's put and where it stood.
  claim if @work is :carry(building) and building.is_building() {
    if @before.at(cell).is_building() {
      @after == @before
    } else {
      every other: Cell {
        left = if @before.at(other) == building { @ground_under(other) } else { @before.at(other) }
        @after.at(other) == (if other == cell { building } else { left })
      }
    }
  }

  // Moving a building that the player added to a puzzle spoils no other cell of that puzzle.
  claim if @work is :carry(building) and building.is_building() and @puzzle_start is some(start) {
    every other: Cell {
      other == cell
        or start.at(other).is_building()
        or @after.at(other) == @before.at(other)
        or @after.at(other) == start.at(other)
    }
  }

  @move_to(cell)
  match @work {
    :clear => @after.clear(cell)
    :paint(:cobbles) if @after.at(cell) is :stream | :bridge => @after.put(cell, :bridge)
    :paint(tile) => @after.put(cell, tile)
    :carry(building) => {
      // A building doesn't flatten what it's carried over.
      @after = @before
      @after.put(cell, building)
      if @before.site_of(building) is some(site) { @after.put(site, @ground_under(site)) }
    }
  }
}

// The cells to reach on the way to `goal`. A fast pointer skips some, and paint has to fill them
// in.
pub fn Stroke.way_to(self, goal: Cell) -> List<Cell> {
  if @work is :carry(_) { [goal] } else { grid.line(@cell, goal) }
}
